# loopcheck
loopcheck finds out why a Linux server has stopped hearing one connection while it serves the rest.

An event-driven server keeps an epoll *list* in the kernel, with an *entry* for each descriptor that it
wants to hear about. A list that the server waits on is a *loop*, and other lists can be nested inside
it. loopcheck reads those lists through /proc, and compares them with the server's open descriptors
over several samples. It never stops or changes the server. It reports three sorts of finding:

- A connection is **forgotten** if it's in no list, isn't registered for input, or is only in a list
  that the loop doesn't hear. One that's forgotten in some of the samples and disarmed in the rest
  counts too, with the latest cause that it had.
- A one-time (EPOLLONESHOT) entry is **disarmed** if it fired and hasn't been rearmed.
- An entry is **stale** if its descriptor number is closed, or now means something else.

A connection, or *channel*, is anything that input arrives on: a socket, a pipe's reading end, a serial
line, a pseudo-terminal, or a notifier (an eventfd, a timerfd, a signalfd, or an inotify or fanotify
file watch).

## Running it
You need Linux 4.13 or later. Run `loopcheck PID` as the server's user, or as root. To build it and try
it on a faulty server, which stops by itself after 30 seconds, run these lines in this folder:

    stet build -o tmp/loopcheck
    python3 demo/dispatch.py &
    sleep 1; tmp/loopcheck $!

After four seconds it prints a report like this. The id, the ports, the inode and the order of the last
two findings will vary.

    Process 5499 (python3): 5 samples in a row, 1s apart
    Lists: 3 with 4 entries
    forgotten: descriptor 6: no list has it (TCP 127.0.0.1:44945 with 127.0.0.1:56124, 14 bytes unread)
    disarmed: entry 7 in list 3 (data 0x7): it fired once and hasn't been rearmed (TCP 127.0.0.1:44945 with 127.0.0.1:56136, 14 bytes unread)
    stale: entry 8 in list 3 (data 0x8): descriptor 8 now means something else (ordinary file, inode 5308773); its object is open as descriptor 9 (TCP 127.0.0.1:44945 with 127.0.0.1:56140, 14 bytes unread)
    3 findings, 0 uncertain.

Each finding says what's wrong, and then describes the object in parentheses. If /proc can't settle a
finding, its line ends with `[uncertain: …]` and the reason. A line that begins with `Uncertain matches`
isn't a finding. It lists the entries that look right, but that only a number ties to a descriptor.

| Option | Meaning |
|-|-|
| `-n`, `--samples N` | Report what's wrong in N samples in a row. The default is 5. |
| `-i`, `--interval TIME` | The pause between samples, such as `200ms`. The default is `1s`. |
| `--loop FD` | Name a list that the server waits on. Repeat it for each. Without it, every list that isn't inside another counts as a loop. |
| `--connection FD` | Count what's open for reading at this number as a connection, as below. Repeat it for each. |
| `-w`, `--watch` | After the report, keep sampling, and print each finding with the time as it's confirmed and as it's cleared. The watch ends when PID exits, or when a sample finds no list or misses a named loop. |
| `--expect FILE` | Leave out the findings that the file's rules expect, as below. |

| Exit code | Meaning |
|-|-|
| 0 | Nothing was reported. |
| 1 | At least one finding was certain. |
| 3 | There were findings, and all were uncertain. |
| 2 | An option or the rule file was wrong, or the process couldn't be inspected. That includes one that has no list, and one that exits or closes its loop before the first report. |
| 101 | The output couldn't be written. If there were findings, the code is still 1 or 3. |

A watch exits with the worst code of all that it reported. Read [Limits](#limits) before you drive an
alert from these codes.

## Naming a connection
A tunnel, a serial card with its own driver or a Unix socket at descriptor 0 isn't taken for a
connection. If you know its number, name it, as in `loopcheck PID --connection 0 --connection 5`. If
the loop doesn't hear those two, the report has:

    forgotten: descriptor 0: no list has it (Unix socket, inode 8214)
    forgotten: descriptor 5: no list has it (device) [uncertain: /proc can't tell this object from others like it]

- FD is a whole number from 0. A number that's closed, isn't open for reading, or is an epoll list or
  an ordinary file adds nothing, and is no error. The same goes for one that's a connection already,
  and for an object that refuses stat, as a file on FUSE or on a stale NFS mount can.
- A named standard stream is judged as it would be at any other number, so it's heard if a copy is.
  It's reported once, under the lowest of its named numbers.
- /proc can't tell one opening of a device from another. So a device that counts only because it's
  named is heard only through an entry under its own number, and is uncertain when reported. No rule
  of `--expect` matches it.
- A name follows the number, so each sample judges whatever has that number then.

## Saying what's expected
A healthy server can have findings, such as its own pipes or a blocking database connection. To drive
an alert from the exit code, list those in a file, and run `loopcheck PID --expect FILE`:

    # The server's own
    2 forgotten pipe
    1 forgotten eventfd
    any forgotten tcp peer *:5432  # the database

That server's report now ends with `No findings. 4 expected.`, and the exit code is 0. With a third
pipe the code is 1, and it prints:

    forgotten: descriptor 5: no list has it (pipe, inode 8102) [not expected: line 2 allows 2, found 3]
    forgotten: descriptor 6: no list has it (pipe, inode 8103) [not expected: line 2 allows 2, found 3]
    forgotten: descriptor 9: no list has it (pipe, inode 8106) [not expected: line 2 allows 2, found 3]
    3 findings, 0 uncertain. 2 expected.

The file is read once, before any sample. A rule is `COUNT SORT KIND`, with spaces or tabs between its
words. Blank lines, and all from `#` to a line's end, are skipped.

- COUNT is a whole number from 1, or `any`.
- SORT is `forgotten`, `disarmed` or `stale`.
- KIND is `tcp`, `udp`, `unix`, `socket` (only what the report calls just "socket"), `pipe`, `serial`,
  `terminal` (a pseudo-terminal), `eventfd`, `timerfd`, `signalfd` or `watch` (a file watch).
- After `tcp` or `udp` may come `local ADDRESS:PORT`, `peer ADDRESS:PORT`, or both in that order. Either
  part may be `*`. Addresses are numeric, with IPv6 in brackets, and are compared by value. An IPv4
  address equals its mapped IPv6 form. A listening or unconnected socket never matches `peer`.

Rules apply to the findings that have lasted the required samples, certain or not, and a joined one
counts once. They go by the finding's own object in the latest sample, and not by what has taken an
entry's number. If the report can't give that object's kind, no rule matches.

A finding belongs only to the first rule that matches it. It's then expected, unless:

1. **Its input isn't being read.** It's a TCP or UDP socket that had input waiting in each of the
   required last samples, and the amount never fell. A listener's waiting connections count, and a
   peer's close doesn't. It's reported with `[not expected: its input isn't being read]`, and doesn't
   count against its rule.
2. **There are too many.** If a rule has more findings than its COUNT, all are reported, as above.

A watch judges again at every sample. An expected finding begins and ends silently, and is printed as
soon as it stops being expected. A printed one that becomes expected is repeated after the word
`expected`. A change in its note alone prints nothing.

Keep rules narrow, since a wide one can hide a lost connection.

## On a busy server
loopcheck never stops the server, and /proc shows only one list, descriptor or page of a table at a
time. So there's one rule: **what seems wrong or missing is read again, and counts only if it's so
every time.**

- If an entry seems stale or a channel unheard, the sample takes up to 10 further looks at the lists.
  An entry is stale only if every look has it, with its number closed or meaning something else. A
  channel is unheard only if all the looks together have no entry that hears it. Above 5,000
  descriptors or entries there are fewer looks: 50,000 divided by that size, and at least 2.
- If a socket that a finding may describe is in no table, /proc/PID/net is read up to 10 more times,
  or until it holds still.
- A descriptor or a file that's missing is asked for again, so an exec from any thread is no exit.

## Limits
### A lost connection can give code 0
**It isn't taken for a connection.**
- Of devices, only pseudo-terminals and the usual serial lines count. A serial card or a network serial
  port with another driver, a tunnel or an input device has to be named.
- A Unix socket, a pipe or a terminal at descriptor 0, 1 or 2, or a copy of one, is taken for a standard
  stream, and has to be named too.
- A connection may have another number after a restart. Its old name then does nothing, and you get no
  warning.
- Naming a POSIX message queue or a seccomp listener adds nothing. The first looks like an ordinary file,
  and the second like an empty list.

**It seems to be heard.**
- Without `--loop`, a list that was dropped from its outer list counts as a loop. So does a nested list's
  second descriptor, even if the entry for that list isn't for input.
- An old entry can hide a device or a terminal that's reopened at the same number, if a copy or a child
  keeps that entry alive. The only sign may be the line of uncertain matches.
- An old entry can also hide a terminal that hung up and was opened again, if the dead descriptor is
  still in the list.
- An entry for EPOLLRDNORM alone is taken to hear a device, though its driver may not signal that.

**It doesn't seem to last.**
- A connection that's disarmed in all the required samples isn't reported if its entry's data changes,
  since new data means that it was rearmed. That's so even if it's only ever rearmed for output.
- The count for a forgotten eventfd or pseudo-terminal starts again if a copy at a lower number comes
  or goes.
- A sample can miss a forgotten connection that moves to another number while it's being read. It can
  also miss a stale entry for an eventfd, a timer or a list, if another of those has its number at any look.

**A rule of `--expect` hides it.**
- A wide rule, such as `any forgotten tcp`, hides a lost connection that sends nothing.
- Waiting input is seen only for TCP and UDP, so a rule for pipes or Unix sockets hides one however much
  it holds.
- A socket that a sample doesn't find in /proc/PID/net is just a "socket" with no input, so a `socket`
  rule can hide its input. That happens to a TCP connection that has been reset or is shut both ways, to
  a socket from another network namespace, and to one that all 11 readings of a changing table skip.

**The watch has already ended.**
- A watch ends if the server's only list is closed, however briefly, when a sample is taken.
- If PID is a thread's id, a watch ends when that thread does, and says that the process has exited.

### A healthy server can give a false alarm
These can give code 1:
- A channel that the server reads without epoll, such as a blocking database connection, is reported. So
  an idle Node server has two findings, for pipes of its runtime. Use `--expect` for these.
- A connection that's registered only for output is forgotten, even if the server is just holding back
  its peer for longer than the samples last.
- What happens between samples is unseen. A one-time entry that's being handled at every sample looks as
  if it was never rearmed. More samples make that less likely, and with `-n 1` even a connection that has
  just been accepted, or is about to be closed, can be reported.
- A server that changes at just the wrong moment in every look fools that sample. A false finding needs
  that in all the required samples.
- Only one process is read. A socket that another process listens to looks forgotten, and an entry that
  another process added to a shared list looks stale.
- A nested list that only another process still has open is noticed by its stale entry. If an eventfd or
  the like has taken that entry's number, the list's connections look certainly forgotten.
- A few rare objects, such as a Landlock ruleset, look like an empty list. `--loop` can't tell if it was
  given one, so even a process that doesn't use epoll can then get certain findings.

These give code 3:
- /proc doesn't show the copies of a timer, a signalfd, a file watch or /dev/tty, so each counts by
  itself, named or not. Each is reported as forgotten, even if another copy is heard.

### A real fault can give code 3, and not 1
- An entry names its object by device and inode. Lists, eventfds and timers all share one inode, and
  pseudo-terminals share or reuse theirs, so findings about these are uncertain.
- An uncertain match may really be for a list that has moved to another number. So while the loop has
  one, a connection in a list that it doesn't seem to hear is uncertain.
- A disk gives a deleted file's inode to the next one, so a run of short-lived named pipes looks like
  one that lasts. Findings about a named pipe, or anything else in a file system, are uncertain. A
  serial line that the server has open is the exception.
- If no list has an entry, the process may not use epoll. Every finding is then uncertain, even on a real
  server that has forgotten all its connections. One entry in any list, even a library's, lifts that
  doubt, and so does `--loop`.
- One sample that a busy server has fooled is enough to make a finding uncertain.

### The output can mislead
- A watch that's ended by a signal, such as Ctrl-C, loses its exit code.
- A list that has two descriptors looks like two lists, and `Lists:` shows both. So findings of one
  sort about entries with the same number, identity and data are joined, as in
  `entry 5 in lists 3, 7 (data 0x5)`. Lists that really are separate are joined too, so one line may
  call for a mend in each.
- Each descriptor of a list has its own count of samples. So if a list moves to another number, a watch
  clears its findings and prints them again later.
- A disarmed entry that's matched by number alone is taken, by the report and by the rules, to be for
  the object that has its number now.

### A sample can be slow
- A sample of 20,000 descriptors takes about 0.3 s, or up to 0.9 s if something seems wrong in it.
- Other processes' sockets slow each sample. With 51,000, one took about a second.
- A table of sockets that's both long and changing has to be read several times. With 19,000 bound UDP
  sockets as findings, and another process binding more as fast as it could, two samples took 3 to 7 s.

## What's proved, and what's tested
In short, it's proved which findings follow from a run of samples, which of them are certain, and which
exit code the first report gives. Reading /proc, the watch and the printed words are only tested.

### Proved
These hold for any samples, with or without `--loop` and `--connection`. They start from a sample as
its looks left it, and stop at the list of findings and the exit code. They use these words:
- An *identity* is a device and an inode.
- A *look-alike* is an object that may share its identity with others. That's anything but a socket, a
  pipe, a serial line, an ordinary file or a folder.
- An entry is *for input* if it asks for EPOLLIN, or for EPOLLRDNORM on anything but a list, an eventfd,
  a timer or a signalfd.
- A *round* takes one sample, and works out which findings have lasted.

In one sample:
- **Entries.** An entry is found disarmed exactly if it's one-time and has no events left. It's found
  stale exactly if it has a twin, which is another entry in that list with the same number and
  identity, or if its number is closed, has another identity or is its own list's and no look took it
  to be passing. After a look, any that's still stale has a twin, or was stale both before and in that
  look. The finding is uncertain exactly if there's a twin, the process has a look-alike with that
  identity, or the object is on a disk or a mounted file system and isn't an open serial line. An entry
  that only matches a look-alike is among the uncertain matches.
- **Lists.** The lists that count as heard are exactly the loops, and those that entries for input
  lead to from them, going by the entries' numbers, at any depth.
- **Channels.** A channel is found unheard exactly if it can be read, is named or isn't taken for a
  standard stream, and has no entry for input in a heard list. It then counts as disarmed exactly if it
  has a disarmed entry, and otherwise as forgotten, with the cause that its entries show. An entry may be
  under any copy that /proc shows, or for a socket, a pipe, a serial line or a folder, under a number
  that it has lost. Anything at a named number is a channel, but for a list, an ordinary file or what
  refused stat, none of which is ever found forgotten.
- **Names.** Naming more numbers loses nothing that was found, and changes no cause or doubt. All that
  it adds is about descriptors that weren't connections before. A finding's number is its own
  descriptor's, or a named copy's.
- **Doubt.** Only a serial line, or a socket or a pipe that's on no disk or mounted file system, can
  be certainly forgotten. Even that is uncertain if:
  - a list that could be heard has an entry for input with its identity, under any number;
  - such a list has a stale entry for input that may be for another list; or
  - there's no entry at all, and no loop was named.

  Otherwise it's certain, unless an entry with its identity seems to be for something else, such as a
  pipe's writing end, or is disarmed and has a twin or a look-alike.

Over several samples:
- Each round takes one new sample, and refuses it only if it has no list or a named loop isn't one.
- A round returns exactly those of its sample's findings that were also in each of the required last
  samples. A finding is certain exactly if it was certain in all of them.
- An unheard channel's forgotten and disarmed samples add up. It's returned, with its latest cause,
  exactly if it was forgotten in at least one. Otherwise only its entry can be.
- Findings count as the same only if they have one sort and one identity. An entry must also keep its
  list, its number, its data and its place among that list's equal findings. A forgotten look-alike or
  folder must be found under the same number.
- **It isn't proved that a channel that stays unheard is reported.** "A lost connection can give
  code 0" says when one is missed.
- The first report is given the findings of the round that completes `--samples`, for the process,
  the loops and the connections that were named. Without `--watch`, the exit code is that of those
  findings that aren't expected, or 2 if the inspection failed. Without `--expect`, none is expected.

In joining a round's findings:
- Findings in different lists are joined exactly if they agree in sort, number, identity, data and
  their place among one list's equal findings. Two in one list never are.
- None is lost or made up. A joined finding names exactly the lists whose own findings it joins, and
  is certain exactly if one of those is.

In applying rules, where whether a rule fits an object's sort, kind and addresses is only tested:
- Each joined finding is either expected or reported. No rule adds or drops one, or changes its
  certainty.
- A finding belongs to the first rule that fits its object, and is never judged by an object with
  another identity.
- No rule hides more findings than its COUNT, or one whose input counts as not being read. Any other
  that belongs to a rule is expected, unless that rule has too many. Then its note is given that rule's
  line, its COUNT and the number found.
- Input counts as not being read exactly if each of the required last samples saw some waiting on that
  TCP or UDP socket, and it never fell. Finding the socket and its amount, without a peer's close, is
  only tested.
- The file is read at most once, and if it's refused, no sample is taken.

### Only tested
- Tests check how /proc is read, how an object's kind and identity and the mounts are told, and that an
  exit is noticed. Of this, it's only proved that what stat calls an ordinary file has that kind, unless
  its fdinfo has a list's or a notifier's lines.
- Tests check that a sample is true of a busy server. A model's server changes between any two reads of
  /proc, up to nine times in a sample, while other sockets open and close or its threads end and exec.
  test/busy.py runs the built program on real busy servers, and slow/busy.sh does so at length.
- Tests check that the rules above match what the kernel does. Random servers in a model of the kernel
  are inspected over one to five samples, with and without `--loop`, and the findings are compared with
  what the model knows. test/kernel.py runs the built program on real epoll lists, and sends input to see
  which entries wake a loop. Btrfs, overlayfs, FUSE, serial lines and tunnels were only tried in the model.
- Tests check that naming hides nothing over several samples and in joining. Random servers are inspected
  over one to three samples with more and fewer numbers named, and the findings are compared.

These are only tested too:
- An FD and the rule file's lines are read rightly, and bad ones get their errors.
- The right descriptors are taken for standard streams. It's proved that each looks just like 0, 1 or 2.
- A channel is reported once and under its lowest number, and an uncertain finding gives the right reason.
- A disarmed entry with a twin makes its forgotten connection uncertain.
- A list's equal entries get as many findings as there are of them.
- Samples are an interval apart, and the watch, its exit code and all that's printed are as described. That
  includes that it's each round's findings that a watch joins and judges.
- Inspecting opens no named pipe, and leaves a server's input and pending events as they were.

### Checked by the build
The program reads files, but doesn't write them, use the network, call C or run other programs. The
function that follows a link in /proc/PID/fd only stats it. No rule above relies on a check at run time.
