# loopcheck
Finds the connections that a Linux server's event loop forgot. It reads the server's epoll lists
through /proc, including lists inside others, and compares them with its open descriptors over
several samples. It reports:

- **forgotten:** a channel that's in no list, isn't registered for input, or is only in a list that
  the loop doesn't hear.
- **disarmed:** a one-time (EPOLLONESHOT) entry that fired and hasn't been rearmed.
- **stale:** an entry whose descriptor number is closed, or now means something else.

## Running it
Run it as the server's user, or as root, on Linux 4.13 or later. To try it on a faulty server:

    stet build -o tmp/loopcheck
    python3 demo/dispatch.py &
    sleep 1; tmp/loopcheck $!

It prints something like this:

    Process 5499 (python3): 5 samples in a row, 1s apart
    Lists: 3 with 4 entries
    forgotten: descriptor 6: no list has it (TCP 127.0.0.1:44945 with 127.0.0.1:56124, 14 bytes unread)
    disarmed: entry 7 in list 3 (data 0x7): it fired once and hasn't been rearmed (TCP 127.0.0.1:44945 with 127.0.0.1:56136, 14 bytes unread)
    stale: entry 8 in list 3 (data 0x8): descriptor 8 now means something else (ordinary file, inode 5308773); its object is open as descriptor 9 (TCP 127.0.0.1:44945 with 127.0.0.1:56140, 14 bytes unread)
    3 findings, 0 uncertain.

| Option | Meaning |
|-|-|
| `-n`, `--samples N` | Report what's wrong in N samples in a row. The default is 5. |
| `-i`, `--interval TIME` | The pause between samples, such as `200ms`. The default is `1s`. |
| `--loop FD` | A list that the server waits on. Repeat it for each. Without it, every list that isn't inside another counts, so one that was dropped from its outer list goes unnoticed. |
| `-w`, `--watch` | After the report, keep sampling until the server stops, and print each finding with the time as it's confirmed and as it's cleared. |

It exits with 0 for no findings, 1 if any was certain, 3 if all were uncertain, and 2 if it couldn't
inspect the process. A sample of 20,000 descriptors takes about 0.3 s.

## What /proc can't show
- An entry names its object by device and inode. Lists, eventfds and timers all share one inode, and
  pseudo-terminals share or reuse theirs. Findings about these are marked `[uncertain: …]`. Their
  entries that look right are listed as uncertain matches. Any of those may really be for a list that
  has moved to another number, so while the loop has one, a connection in a list that it doesn't seem
  to hear is uncertain.
- What happens between samples is unseen. A one-time entry that's being handled at every sample
  looks as if it was never rearmed. More samples make that less likely, and with `-n 1` even a
  connection that has just been accepted can be reported.
- Only one process is read. A socket that another process listens to looks forgotten, and an entry
  that another process added to a shared list looks stale.

## What's proved, and what's tested
Proved, for any samples:
- A problem is reported exactly when it was found in each of the required last samples, for an object
  with the same device and inode. It's certain only if it was certain in all of them.
- An entry is found stale if its number is closed or has another device or inode. No other entry is
  certainly stale, unless it has its own list's number.
- Nothing that was sampled as an ordinary file is reported as forgotten.
- Only a socket, a pipe or a serial line can be certainly forgotten. A finding about an entry is
  uncertain if the process has a list, a notifier, a pseudo-terminal or another such look-alike with
  that entry's device and inode.
- A readable socket that's in no list is found, unless it's taken for a standard stream. A socket
  isn't called forgotten under a descriptor that has an entry for input in a list that the loop hears.

Only tested: reading /proc, telling an object's kind, working out which lists the loop hears, finding
disarmed entries and the other forgotten channels, passing each step's results to the next, noticing
an exit, the watch, and all the wording.
The tests compare the findings on random servers with a model of the kernel, and test/kernel.py runs
the built program on real epoll lists. Btrfs, overlayfs, FUSE and serial lines were only tried in the
model.

The build checks that the program reads files, but doesn't write them, use the network or run other
programs. That it leaves a connection's input unread is tested.
