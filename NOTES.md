# Notes

## Open questions
- Which comes first when /proc/net/udp is both long and changing: two samples of 19,000 findings in two
  seconds, or rules 10 and 15? One reading of 19,000 rows takes a quarter of a second, and then skips
  about one in fifteen. The rules are kept, so those two samples take 3 to 7 s.

## Rules that must always hold
1. Nothing is reported unless it was wrong in each of the required number of samples in a row, for
   the same underlying object. What stays wrong that long is reported, however busy the server is.
2. A registration isn't taken for a descriptor's just because their numbers agree. If its number is
   closed, or now means another object, it's reported.
3. A finding about an object that can't be told from others, or from one that had its inode before
   it, is marked uncertain.
4. An ordinary file is never reported as a forgotten connection.
5. A connection that the loop hears at every moment, directly or through nested lists, is never
   certainly forgotten.
6. Inspecting a server never changes it or takes its input.
7. An entry that can't wake the loop for input never hides a forgotten connection. The exceptions are
   a stale entry for a pipe's writing end, below, and those under "What /proc can't show" in README.md.
8. Joining findings never loses one, and never reports one early: samples from different lists don't
   add up.
9. The program doesn't call C, so that the build can check that it only reads files.
10. No `--expect` rule ever hides a finding whose input isn't being read, or more findings than its
    COUNT.
11. Every finding is either reported or counted as expected, never both. Rules never make one up,
    bring one early or change how certain it is.
12. Naming a descriptor with `--connection` never hides a finding, or brings one early.
13. A named descriptor that the loop hears is never certainly forgotten.
14. An entry that's deleted before its descriptor is closed isn't stale, and casts no doubt as a stale
    one would.
15. Other sockets coming and going don't change what a socket is called, or whether its input counts
    as unread.

Where things change too fast for /proc to show, rules 1, 5, 10 and 13 to 15 have the limits under "On
a busy server" in README.md.

## Other rules
- A connection is anything that input arrives on: a socket, a pipe's reading end, a serial line, a
  pseudo-terminal, or a notifier (eventfd, timerfd, signalfd, inotify or fanotify). A serial line is a
  device with major 4, 166, 188 or 204. So is anything else that's open for reading at a named number,
  but for a list or an ordinary file.
- A named ordinary file adds no finding and is no error. Nor does a named object that refuses stat, as
  a file on FUSE or a stale NFS mount can, since it may be an ordinary file.
- A connection that's registered only for output is forgotten, even if the server is just holding
  back its peer for longer than the samples last.
- A one-time entry that has fired at every sample is as certain as any other finding, even if it was
  only busy.
- The loop doesn't hear through a list that only another process has open, since the server can't ask
  that list which connection is ready.
- Descriptors 0 to 2, and copies of them, aren't called forgotten, unless they're named, or are
  notifiers, or sockets other than Unix ones. The reading end of a pipe that 1 or 2 writes to isn't a
  copy. Before Linux 5.14, a socket counts as a Unix one unless /proc/net lists it under TCP or UDP.
- A channel with several descriptors is reported once, under the lowest that counts. It's heard if any
  entry hears it, even a stale one. But /proc doesn't show the copies of a timer, a signalfd or a file
  watch, so each counts by itself, and no notifier or pseudo-terminal is heard through a stale entry.
- A serial line or a pseudo-terminal that's a named standard stream is judged as it would be at any
  other number, and not as the devices that count only by being named. A named folder is uncertain,
  as all in a file system is. Any other object that counts only by being named, such as a pidfd, is
  judged as those devices are.
- A sample in which a standard stream was forgotten at a named number counts toward its finding, even
  if the socket, pipe or serial line then moves to a number that isn't named. That isn't bringing a
  finding early.
- Each named number of a folder, or of a pseudo-terminal that's a standard stream, has its own count
  of samples. The object is reported once any of them has lasted.
- The FD of `--connection` is decimal digits alone. It may be of any size, and have leading zeros.
- A channel whose entry is disarmed in all the required samples is reported as that, and not also as
  forgotten. If it's forgotten in at least one and disarmed in the rest, it's one `forgotten` finding,
  with the latest cause that it had. A disarmed sample is then certain only if the entry's finding
  is, and no other entry could be hearing the channel.
- A one-time entry that a further look finds rearmed for input isn't disarmed in that sample. An entry
  that's only found by a further look counts in `Lists:`, so a connection that was being handed over
  may count in both lists.
- A disarmed or stale entry whose data has changed was registered anew, so its count starts again.
- A stale entry keeps its count while its number is closed and reused. A forgotten socket, pipe or
  serial line keeps its count if it moves to another number.
- A finding is certain only if it was certain in each of the required samples.
- A pipe or a named pipe is one object, whichever end is open and however often. So a stale entry for
  input on its writing end counts as hearing it, and only that entry is reported.
- Two entries in one list with the same number and identity are both reported as stale and
  uncertain, since at most one of them is current. If their data is the same too, as many are
  reported as were wrong in each of the required samples.
- Findings of one sort, about entries in different lists with the same number, identity and data, are
  one finding, with one line. It names a list, in rising order, once that list's own entry has been
  wrong for the required samples, and is certain if it's certain in any list named. Its words are
  those for the first list where it's certain, or else for the first.
- Two such entries in one list are two findings. The first in each list are joined, and so on.
- A watch clears a joined finding when no list is left to name, and prints nothing if just its lists
  change. A `cleared` line repeats the finding as it was last printed, with the lists that it had then.
- While a list that the loop may hear has a live, stale entry that may be for another list, every
  forgotten connection is uncertain.
- A connection that's only in a list that the loop doesn't hear is certainly forgotten only if the
  loops are named, and none of them has a live entry for a list, a notifier or the like.
- An entry for a list, an eventfd, a timer or a signalfd is for input only if it asks for EPOLLIN.
  For any other kind, EPOLLRDNORM counts too.
- An inotify descriptor that watches nothing isn't a connection, unless it's named.
- An object with no file type that's open to read and write, and of which fdinfo says nothing more,
  is taken for an empty list. In a sample where no list has an entry, every finding is uncertain
  unless `--loop` is given. That doubt is only given if the sample shows no other.
- A process with nothing that looks like a list is refused. If it exits, or closes its loop, before
  the first report, that's an error. After it, a watch just ends.
- An exec, from any thread, is no exit. The counts go on for whatever stays open.
- A later process with the same id is never taken for the server.
- A rule goes by the object that the finding's line describes as its own. So none matches a stale
  entry whose line gives only an inode, or says that another entry has its number too.
- A rule file may have CR LF line ends, a byte-order mark, and any bytes in a comment. Its words are
  in lower case. A COUNT may be of any size, and a port is from 0 to 65535. Both may have leading
  zeros, which an IPv4 address may not. An address has no zone. Only the first bad line is named.
- `0.0.0.0` and `[::]` in a rule are two addresses like any others, and not wildcards. A socket that's
  still connecting, or is closing, has a peer.
- A socket's waiting input is followed from the first sample, whether or not it's a finding yet. With
  `-n 1`, any input that's waiting isn't being read.
- The number after `found` leaves out the rule's findings whose input isn't being read.
- All three numbers in the total have commas. Those in a rule's note have none.
- If `--expect` is given twice, only the last file is read.
- For one sample, a watch prints its `cleared` lines, then its `expected` lines, and then what's new.
  The first two repeat the note that was last printed, even if it has changed since.
