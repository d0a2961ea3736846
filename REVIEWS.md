# Reviews
Of the bugs below, these are still open: the first review's 3 and 4, and the second's 5. The last
case of the first review's 2, with new data at each rearming, is a limit that README.md gives.

## 2027-01-08, of 97cf052
The built program was run on small Python servers, on a real kernel. In each, list 3 is the loop and
hears one healthy socket at 4. Options are the defaults unless they're given.

### Bugs, worst first
Each ends in `No findings.` and exit code 0 while a channel goes unheard.

1. **A rule hides a UDP socket's unread input when other sockets come and go.**
   - Input: a UDP socket at 5 is bound to 127.0.0.1, is in no list, and holds a datagram that's never
     read. The loop hears 200 more. Another process binds UDP sockets on 127.0.0.1 as fast as it can,
     and closes all but its newest 200. Run with `-i 1ms` and the one rule `any forgotten udp`.
   - Right: the finding, with `[not expected: its input isn't being read]`, and code 1, every time. The
     input waited throughout and never fell (NOTES.md, rule 10).
   - Got: `No findings. 1 expected.` and code 0 in 84 of 900 runs. Without the other process, all 300
     runs were right. With 200 unread sockets at the default interval, one was hidden in 1 of 20 runs
     at just 100 new sockets a second.
   - It raises false alarms too. With 200 idle, forgotten UDP sockets, that rule and 1,000 new sockets a
     second, 2 of 20 runs gave code 1. A watch prints such a socket as `(socket, inode …)`, and then as
     expected, and did so for Unix sockets too. README.md allows for a socket that a sample doesn't
     find, but these were unchanged and in the server's own namespace. It wasn't seen with TCP.

2. **A one-time entry for output hides a connection that's never registered for input.**
   - Input: a TCP connection at 7 has 14 bytes unread, and its only entry is `EPOLLOUT | EPOLLONESHOT`.
     The server repeats: sleep 1.5 s, wait on the list so that the entry fires, sleep 1.5 s, rearm it
     with the same events.
   - Right: a finding about 7, and code 1. Its input couldn't wake the loop in any sample. By rule 7,
     such an entry never hides a forgotten connection, and by rule 1, what stays wrong is reported.
   - Got: `No findings.` and code 0, also with `--loop 3 --connection 7`. A 15 s watch printed no
     finding. With `-n 1`, it's `forgotten` at one moment and `disarmed` at another.
   - The same happens if, every 2 s, the server rearms for output with new data, such as a count of its
     writes, and the entry fires at once.

3. **A passing copy at a lower number hides a forgotten pseudo-terminal or eventfd.**
   - Input: /dev/ptmx, or an eventfd, stays open at 9 and is in no list. The server repeats: sleep 0.3 s,
     `dup(9)`, which gives 5, sleep 0.3 s, close 5. Run with `-i 200ms`.
   - Right: one uncertain `forgotten` finding, and code 3. The same object was unheard at the same number
     in every sample (rule 1, and TICKET.md if 9 is named). A socket in its place is reported, and so is
     a terminal that's a named standard stream.
   - Got: `No findings.` and code 0, with or without `--connection 9`.

4. **`--connection` does nothing for a POSIX message queue.**
   - Input: `mq_open` with O_RDWR gives descriptor 5. A message waits in it, and it's in no list. Run
     with `-n 2 --connection 5`.
   - Right: a `forgotten` finding for 5. Whatever is open for reading at a named number counts, but for
     a list or an ordinary file. A queue is neither: epoll accepts it, and its message woke the list
     when that was tried. This bears on the open question in NOTES.md.
   - Got: `No findings.` and code 0. A disarmed entry's line calls the queue an `ordinary file`.

### For the owner to decide
README.md or NOTES.md names each of these gaps. Each was seen, and could hurt.

Code 0 while a channel goes unheard:
- A watch ends with `the process has closed its loop` if the server takes 0.1 s to replace its only
  list. The server ran on, and then forgot a connection. README.md says "until the server stops".
- Without `--loop`, a connection in a list that was dropped from the loop isn't reported. Nor is one in
  a nested list that has a second descriptor, and an entry that isn't for input.
- A named device or terminal is closed and opened anew at the same number, while a copy or a child keeps
  the old entry alive. The new one is unheard, and the only sign is the line of uncertain matches.
- A name for a closed number or an ordinary file gives no warning.
- A TCP connection that the server has shut for writing, and whose peer then sends 14 bytes and closes,
  is just a "socket". So `any forgotten socket` hides it, though the bytes can still be read. A `unix`
  rule hides waiting input too.

Code 1 with nothing wrong:
- A one-time connection that's served and rearmed 20 times a second, but is always busy, is certainly
  `disarmed`.
- A connection that wakes the loop is certainly forgotten, if only a child still has its nested list and
  an eventfd has taken that list's number.
- An entry that a child adds to a shared list is certainly stale.
- `--loop` takes a Landlock ruleset for a list, and a process with no epoll gets certain findings.

Two rules that may disagree:
- An unheard Unix socket moves from 0 to 5 between two samples. `-n 2` gives `No findings.`, and adding
  `--connection 0` reports descriptor 5, a sample sooner than it would be otherwise. NOTES.md chooses
  this, but rule 12 says that a name never brings a finding early.

### Tried, with no bug found
- The ticket's cases 3, 4, 7 and 8, and odd or huge values for the options.
- Naming an unattached tunnel, a pidfd, an io_uring, a userfaultfd, a perf counter, and a named pipe that
  was opened through a link.
- Lists five deep with a disarmed link, a process name with `)`, a line break and bad UTF-8, a file that
  looks like fdinfo, a server that exits early, and loopcheck on itself.
- Rule files that are empty, cut short, linked, piped in, replaced during a watch, or have CR LF and a
  byte-order mark. A watch in which findings start and stop being expected.
- 19,900 each of nested lists, named loops, named folders and stale eventfd entries. Each took under
  0.5 s for two samples.

If the output can't be written, as on /dev/full, a healthy server gets a message and code 101, which
README.md doesn't list.

Not tried: serial lines, an attached tunnel, MPTCP, FUSE, NFS, other users or namespaces, and old kernels.

## 2027-01-08, a second review, of 3b0f43c
The code is the same as above. This review looked mostly at servers that change while a sample is being
taken, and at what other processes can do to the answer. It used the built program on a real kernel.
List 3 is the loop and hears a healthy socket at 4, and options are the defaults unless they're given.

### Bugs, worst first

1. **A connection that's heard at every moment is reported as certainly forgotten.**
   - Input: 5,000 UDP sockets at 5 to 5004 are in list 3, for input, and 5005 is a second loop. Every
     2 ms, the server picks 100 of the first 1,000 at random and hands each to the other list. It adds
     the socket to its new list before it deletes it from the old one.
   - Right: `No findings.` and code 0. Each socket is always in a loop for input (NOTES.md, rule 5).
     README.md's gap about what happens between samples doesn't apply, since nothing is ever wrong.
   - Got: lines such as `forgotten: descriptor 900: no list has it (UDP 127.0.0.1:46376)`, with no doubt,
     and code 1 in 11 of 21 runs. With `--loop 3 --loop 5005`, it was 5 of 9. With the server stopped
     by SIGSTOP at 40 different moments, `-n 1` never had a finding.
   - It takes a busy server. With the lists at 3 and 5 and all the sockets moving, it was 4 of 21 runs at
     `-n 2`, and none of 15 at the default. With 2 handed over in place of 100, it was none of 21 at `-n 2`.

2. **Entries that are never stale are taken for stale, so a timer makes a lost connection uncertain.**
   - Input: a TCP connection at 7 has 14 bytes unread and is in no list. The loop hears 2,000 idle UDP
     sockets. The server repeats: create a timerfd, add it to list 3, sleep 10 ms, delete it from the
     list, close it, sleep 10 ms.
   - Right: one certain finding, and code 1. The server never has a stale entry or a nested list. Stopped
     at 40 different moments, it got code 1 from `-n 1` each time.
   - Got: code 3 in 19 of 21 runs, with a doubt such as `a stale entry may be for a nested list that has
     it`. An alert on code 1 would stay quiet. With 20 idle sockets, all 21 runs were right.
   - Such entries also get reported, against rule 1. A healthy server with those 2,000 sockets repeats:
     `dup` the first few, a random number up to 200, add each copy to the list, sleep 10 ms, and delete and
     then close each. At `-n 3`, 2 of 30 runs gave code 1, one with 10 certain `stale` findings.

3. **A watch ends with `the process has exited`, and code 0, while the server runs on.**
   - Input: a server has 8 idle threads, and its list and socket aren't close-on-exec. Another thread,
     not the main one, calls `execv` once, as in a restart in place. Run with `-w -n 2`.
   - Right: the watch goes on, as it does in most runs. The process keeps its id, its list and its entry.
   - Got: that line and code 0, in 1 of 60 runs at `-i 50ms`, and 1 of 60 at `-i 1ms`.
   - To see it more often, have such a thread exec every 20 ms, and run with `-n 50 -i 0s`. Of 300 runs,
     17 said `it exited before the samples were complete`, and 16 said `it has no epoll list open`. When
     the main thread called exec, all 300 were right.

4. **Another process can change what a socket is called, and so make a rule hide it.**
   - Input: a TCP connection at 7 is in no list. Its peer sends 14 bytes, which stay readable, and resets
     it. Another process binds a Unix socket to the abstract name `"\0x\na b c d e f INODE /run/log"`,
     where INODE is the connection's. That needs no privilege. The one rule is `any forgotten unix`.
   - Right: `forgotten: descriptor 7: no list has it (socket, inode …)` and code 1, as it is without the
     other process. It isn't a Unix socket.
   - Got: `No findings. 1 expected.` and code 0. With no rule, it's called `Unix socket /run/log`.

5. **A named standard stream that's /dev/tty is reported once for each copy, and even if a copy is heard.**
   - Input: the server opens /dev/tty once, copies it to 0, 1 and 2, and has it in no list. Run with all
     three named.
   - Right: one finding, under 0 (TICKET.md, and README.md under "Naming a connection"). NOTES.md excepts
     only the copies of timers, signalfds and file watches, and the report calls this a pseudo-terminal.
   - Got: `3 findings, 3 uncertain.` And if it's at 0, with a copy at 7 that wakes list 3, `--connection 0`
     gives a finding and code 3 in place of `No findings.` A heard /dev/tty's unnamed copy is reported too.

### For the owner to decide
Each of these was seen, and could hurt.
- A terminal hangs up, and the server opens it again but doesn't register the new descriptor. The dead one
  stays in the list, edge-triggered. Input then waits on the new one, while the loop is only told of the
  dead one, which reads as ended. The answer is `No findings.` and code 0, since any entry hears a channel.
  This was a pseudo-terminal. NOTES.md has the same rule for a crane's serial line.
- `--connection` does nothing for an object that passes for an empty list. A named seccomp listener with a
  request waiting, in no list, gave `No findings.` and code 0. README.md gives the likeness, but not this.
- Other processes' sockets slow each sample. For a server with five descriptors, one took 0.2 s with 17,000
  UDP sockets elsewhere on the host, 1.3 s with 51,000, and 7 s with 102,000, when a default run took 50 s.
  Just reading /proc/net/udp is as slow. README.md gives only 0.3 s for 20,000 descriptors.
- A thread's id is accepted as PID. When that thread ends, a watch says that the process has exited and
  gives code 0, though the server runs on.
- A watch that's ended by Ctrl-C or SIGTERM dies of the signal, so its exit code says nothing of what it found.

### Tried, with no bug found
- Busy Go, Node and asyncio servers. The only findings were channels of the runtime itself.
- A server killed during a watch, with one thread or nine, 200 times. A watch of constant churn for 30 s,
  which stayed near 4 MB.
- A rule on an unread UDP socket under a flood from three senders, 400 times. 20,000 rules against 19,000
  findings, which took 1.1 s for two samples.
- Netlink, raw and unbound sockets, urgent data, EPOLLPRI and EPOLLEXCLUSIVE, and a disarmed, stale entry
  for a pipe's writing end.
- Control characters in Unix socket names. Rules with zones, short or mixed addresses, signs and NUL.

Still not tried: serial lines, an attached tunnel, MPTCP, FUSE, NFS, other users or namespaces, and old kernels.
