# Notes

## Rules that must always hold
Where /proc can't show enough, or things change too fast for it, these have the limits that README.md
lists.

1. Nothing is reported unless it was wrong in each of the required number of samples in a row, for
   the same underlying object. Samples from different lists don't add up, and neither `--expect` nor
   `--connection` brings a finding early.
2. What stays wrong that long is either reported or counted as expected, never both, however busy the
   server is. Neither joining findings nor naming a descriptor loses one.
3. An entry isn't taken for a descriptor's just because their numbers agree. It's stale if its number
   is closed, or now means another object. One that's deleted before its descriptor is closed isn't
   stale, and casts no doubt as a stale one would.
4. A finding about an object that can't be told from others, or from one that had its inode before
   it, is marked uncertain.
5. An ordinary file is never reported as a forgotten connection.
6. A connection that the loop hears at every moment, directly or through nested lists, is never
   certainly forgotten, whether or not it's named.
7. An entry that can't wake the loop for input never hides a forgotten connection. The exception is a
   stale entry for a pipe's writing end, below.
8. No `--expect` rule makes up a finding or changes how certain it is. None hides more findings than
   its COUNT, or one whose input isn't being read.
9. Other sockets coming and going don't change what a socket is called, or whether its input counts
   as unread. Finding each socket comes before taking a sample quickly.
10. Inspecting a server never changes it or takes its input. The program doesn't call C, so that the
    build can check that it only reads files.

## Other rules
### What counts as a connection
- A serial line is a device with major 4, 166, 188 or 204.
- An inotify descriptor that watches nothing isn't a connection, unless it's named.
- The reading end of a pipe that 1 or 2 writes to isn't a copy of that standard stream.
- Before Linux 5.14, a socket at 0, 1 or 2 counts as a Unix one unless /proc/net lists it under TCP or
  UDP.
- An object with no file type that's open to read and write, and of which fdinfo says nothing more,
  is taken for an empty list.

### What counts as heard
- A channel with several descriptors is reported once, under the lowest that counts.
- The loop doesn't hear through a list that only another process has open, since the server can't ask
  that list which connection is ready.
- A pipe or a named pipe is one object, whichever end is open and however often. So a stale entry for
  input on its writing end counts as hearing it, and only that entry is reported.
- A one-time entry that a further look finds rearmed for input isn't disarmed in that sample. An entry
  that's only found by a further look counts in `Lists:`, so a connection that was being handed over
  may count in both lists.

### Counting samples
- A stale entry keeps its count while its number is closed and reused. A forgotten socket, pipe or
  serial line keeps its count if it moves to another number.
- If entries in one list have the same number, identity and data, as many are reported as were wrong
  in each of the required samples.
- The counts go on through an exec, for whatever stays open.
- A later process with the same id is never taken for the server.

### Doubt
- A connection that's only in a list that the loop doesn't hear is certainly forgotten only if the
  loops are named, and none of them has a live entry for a list, a notifier or the like.
- The doubt that no list has an entry is only given if the sample shows no other.
- Where a channel's disarmed sample counts toward a `forgotten` finding, that sample is certain only if
  the entry's finding is, and no other entry could be hearing the channel.

### Joined findings
- A joined finding names its lists in rising order. Its words are those for the first list where it's
  certain, or else for the first.

### `--connection`
- FD is decimal digits alone. It may be of any size, and have leading zeros.
- A serial line or a pseudo-terminal that's a named standard stream isn't one of the devices that count
  only by being named. Any object but a folder that counts only by being named, such as a pidfd, is
  judged as those devices are.
- A sample in which a standard stream was forgotten at a named number counts toward its finding, even
  if the socket, pipe or serial line then moves to a number that isn't named. That isn't bringing a
  finding early.
- Each named number of a folder, or of a pseudo-terminal that's a standard stream, has its own count
  of samples. The object is reported once any of them has lasted.

### `--expect`
- No rule matches a stale entry whose line says that another entry has its number too.
- A rule file may have CR LF line ends, a byte-order mark, and any bytes in a comment. Its words are
  in lower case. A COUNT may be of any size, and a port is from 0 to 65535. Both may have leading
  zeros, which an IPv4 address may not. An address has no zone. Only the first bad line is named.
- `0.0.0.0` and `[::]` in a rule are two addresses like any others, and not wildcards. A socket that's
  still connecting, or is closing, has a peer.
- A socket's waiting input is followed from the first sample, whether or not it's a finding yet. With
  `-n 1`, any input that's waiting isn't being read.
- If `--expect` is given twice, only the last file is read.

### What's printed
- All three numbers in the total have commas. Those in a rule's note have none.
- A watch clears a joined finding when no list is left to name, and prints nothing if just its lists
  change.
- For one sample, a watch prints its `cleared` lines, then its `expected` lines, and then what's new.
  The first two repeat the finding as it was last printed, with the lists and the note that it had then.
