# Reviews

## 2027-01-07, at 0095bd3

No bug was found. Some cases are listed below for the owner to decide.

### What was tried
All of it was on the built server, over real sockets.
- 150 servers for seven minutes each, against a separate model that goes a second at a time and
  tries every plan. Speeds, keyholes, park directions, bookings, cancels and drops were random. About
  51,000 positions, 3,700 replies to bookings and 680 starts after a kill all matched it.
- The edges of names, points, times, lines and options, and low orbits with points 1 to 60 seconds
  apart.
- A full schedule of the longest passes, which loads in 0.3 seconds. The slowest plan took 32 ms.
- 50 clients booking the same second, 300 connections, and clients that stall, reset or send junk.
- 60 kills and shutdowns while four clients booked and canceled. All that they were told held.
- A save that fails, output that can't be written, and a folder that's cut short, removed, replaced,
  reached through a link, inside another, or saved by the build from before `--park`.

Not tried: a clock that jumps, a power cut, and the hour's limit on a quiet connection.

### For the owner to decide
The first two break the letter of rules 13 and 16, but only after someone has moved files by hand.
1. **A folder that's replaced while the server runs goes unnoticed.** With passes 1 to 3 booked, run
   `mv data old; cp -a old data`. The server still says `booked 4` and `canceled 1`, but saves them
   in `old`. After a restart on `data`, pass 4 is gone and pass 1 is back, with no warning. A second
   server can also start on `data` meanwhile. Should the first one stop, or say `not_saved`?
2. **An index that's one booking old loses that booking quietly.** Book passes 1 to 3, copy
   `schedule`, book pass 4, stop, and put the copy back. The server starts with three passes, and
   deletes `pass-4` as it would after a crash. Should it at least log that?
3. **A backup that's copied over the folder can be refused.** Back up with three passes, book two
   more, stop, and run `cp -a backup/. data/`. The start fails, and says that `schedule` "is missing
   or has been changed", though it's the backup's own. The trouble is `pass-5`. README.md says to put
   back the whole folder, but not to empty it first. A stranger's file called `pass-2027` gets the
   same message, and one called `pass-0` is deleted.
4. **One damaged pass keeps all the others from being tracked.** Cut `pass-1` short, and the server
   won't start, even with `--drop 1`, and even if that pass ended while it was down. Without a
   backup, every member has to book again.
5. **A pass can be refused though another plan would fit,** as NOTES.md says. After README.md's demo
   pass at T, `book b T+12,27000,7800 T+20,27000,7000` gets `collides 1`. It only goes on along the
   same line, and the dish could follow it by staying over the top.
6. **Anyone can keep the others out,** as README.md says. 1,000 one-point passes in the year 9999 make
   every other booking `full`. With `--data`, a restart doesn't clear them, and each needs a `--drop`.
   A client that hangs up before it reads `booked` also blocks its own retry, with `collides`.
7. **A very slow reader can be cut off while it's still reading.** One that asked for 200 of the
   longest plans, and read 1 KB a second, was reset after 129 KB. At 10 KB a second it got them all.
   NOTES.md says that this takes a minute in which it takes nothing.
