# Reviews

## 2027-01-08, of 97cf052
The built program was run on small Python servers, on a real kernel. In each, list 3 is the loop and
hears one healthy socket at 4. Options are the defaults unless they're given.

### Bugs, worst first
Each ends in `No findings.` and exit code 0 while a channel goes unheard.

1. **A rule hides a UDP socket's unread input when other sockets come and go.**
   - Input: a UDP socket at 5 is bound to 127.0.0.1, is in no list, and holds a datagram that's never
     read. The loop hears 200 more. Another process binds UDP sockets on 127.0.0.1 as fast as it can,
     and closes all but its newest 200. Run with `-i 1ms` and the one rule `any forgotten udp`.
   - Right: the finding, with `[not expected: its input isn't being read]`, and code 1, every time. The
     input waited throughout and never fell (NOTES.md, rule 10).
   - Got: `No findings. 1 expected.` and code 0 in 84 of 900 runs. Without the other process, all 300
     runs were right. With 200 unread sockets at the default interval, one was hidden in 1 of 20 runs
     at just 100 new sockets a second.
   - It raises false alarms too. With 200 idle, forgotten UDP sockets, that rule and 1,000 new sockets a
     second, 2 of 20 runs gave code 1. A watch prints such a socket as `(socket, inode …)`, and then as
     expected, and did so for Unix sockets too. README.md allows for a socket that a sample doesn't
     find, but these were unchanged and in the server's own namespace. It wasn't seen with TCP.

2. **A one-time entry for output hides a connection that's never registered for input.**
   - Input: a TCP connection at 7 has 14 bytes unread, and its only entry is `EPOLLOUT | EPOLLONESHOT`.
     The server repeats: sleep 1.5 s, wait on the list so that the entry fires, sleep 1.5 s, rearm it
     with the same events.
   - Right: a finding about 7, and code 1. Its input couldn't wake the loop in any sample. By rule 7,
     such an entry never hides a forgotten connection, and by rule 1, what stays wrong is reported.
   - Got: `No findings.` and code 0, also with `--loop 3 --connection 7`. A 15 s watch printed no
     finding. With `-n 1`, it's `forgotten` at one moment and `disarmed` at another.
   - The same happens if, every 2 s, the server rearms for output with new data, such as a count of its
     writes, and the entry fires at once.

3. **A passing copy at a lower number hides a forgotten pseudo-terminal or eventfd.**
   - Input: /dev/ptmx, or an eventfd, stays open at 9 and is in no list. The server repeats: sleep 0.3 s,
     `dup(9)`, which gives 5, sleep 0.3 s, close 5. Run with `-i 200ms`.
   - Right: one uncertain `forgotten` finding, and code 3. The same object was unheard at the same number
     in every sample (rule 1, and TICKET.md if 9 is named). A socket in its place is reported, and so is
     a terminal that's a named standard stream.
   - Got: `No findings.` and code 0, with or without `--connection 9`.

4. **`--connection` does nothing for a POSIX message queue.**
   - Input: `mq_open` with O_RDWR gives descriptor 5. A message waits in it, and it's in no list. Run
     with `-n 2 --connection 5`.
   - Right: a `forgotten` finding for 5. Whatever is open for reading at a named number counts, but for
     a list or an ordinary file. A queue is neither: epoll accepts it, and its message woke the list
     when that was tried. This bears on the open question in NOTES.md.
   - Got: `No findings.` and code 0. A disarmed entry's line calls the queue an `ordinary file`.

### For the owner to decide
README.md or NOTES.md names each of these gaps. Each was seen, and could hurt.

Code 0 while a channel goes unheard:
- A watch ends with `the process has closed its loop` if the server takes 0.1 s to replace its only
  list. The server ran on, and then forgot a connection. README.md says "until the server stops".
- Without `--loop`, a connection in a list that was dropped from the loop isn't reported. Nor is one in
  a nested list that has a second descriptor, and an entry that isn't for input.
- A named device or terminal is closed and opened anew at the same number, while a copy or a child keeps
  the old entry alive. The new one is unheard, and the only sign is the line of uncertain matches.
- A name for a closed number or an ordinary file gives no warning.
- A TCP connection that the server has shut for writing, and whose peer then sends 14 bytes and closes,
  is just a "socket". So `any forgotten socket` hides it, though the bytes can still be read. A `unix`
  rule hides waiting input too.

Code 1 with nothing wrong:
- A one-time connection that's served and rearmed 20 times a second, but is always busy, is certainly
  `disarmed`.
- A connection that wakes the loop is certainly forgotten, if only a child still has its nested list and
  an eventfd has taken that list's number.
- An entry that a child adds to a shared list is certainly stale.
- `--loop` takes a Landlock ruleset for a list, and a process with no epoll gets certain findings.

Two rules that may disagree:
- An unheard Unix socket moves from 0 to 5 between two samples. `-n 2` gives `No findings.`, and adding
  `--connection 0` reports descriptor 5, a sample sooner than it would be otherwise. NOTES.md chooses
  this, but rule 12 says that a name never brings a finding early.

### Tried, with no bug found
- The ticket's cases 3, 4, 7 and 8, and odd or huge values for the options.
- Naming an unattached tunnel, a pidfd, an io_uring, a userfaultfd, a perf counter, and a named pipe that
  was opened through a link.
- Lists five deep with a disarmed link, a process name with `)`, a line break and bad UTF-8, a file that
  looks like fdinfo, a server that exits early, and loopcheck on itself.
- Rule files that are empty, cut short, linked, piped in, replaced during a watch, or have CR LF and a
  byte-order mark. A watch in which findings start and stop being expected.
- 19,900 each of nested lists, named loops, named folders and stale eventfd entries. Each took under
  0.5 s for two samples.

If the output can't be written, as on /dev/full, a healthy server gets a message and code 101, which
README.md doesn't list.

Not tried: serial lines, an attached tunnel, MPTCP, FUSE, NFS, other users or namespaces, and old kernels.
