# Notes

## Open questions
- **What counts as a connection?** The spec only rules out ordinary files. We take it to be anything
  that input arrives on: a socket, a pipe's reading end, a serial line, a pseudo-terminal, and the
  kernel's notifiers (eventfd, timerfd, signalfd, inotify and fanotify). One that the server reads
  without epoll, such as a blocking database connection, is reported too, since /proc can't show
  that it's meant.
- **How many samples are required?** The spec doesn't say. It's `--samples`, 5 by default.

## Rules that must always hold
1. Nothing is reported unless it was wrong in each of the required number of samples in a row, for
   the same underlying object. What stays wrong that long is reported.
2. A registration isn't taken for a descriptor's just because their numbers agree. If its number is
   closed, or now means another object, it's reported.
3. A finding about an object that can't be told from others is marked uncertain.
4. An ordinary file is never reported as a forgotten connection.
5. A connection that the loop hears, directly or through nested lists, is never called forgotten.
6. Inspecting a server never changes it or takes its input.
