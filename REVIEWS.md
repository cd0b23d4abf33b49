# Reviews

## 2027-01-07, at 0095bd3

No bug was found. Some cases are listed below for the owner to decide.

### What was tried
All of it was on the built server, over real sockets.
- 150 servers for seven minutes each, against a separate model that goes a second at a time and
  tries every plan. Speeds, keyholes, park directions, bookings, cancels and drops were random. About
  51,000 positions, 3,700 replies to bookings and 680 starts after a kill all matched it.
- The edges of names, points, times, lines and options, and low orbits with points 1 to 60 seconds
  apart.
- A full schedule of the longest passes, which loads in 0.3 seconds. The slowest plan took 32 ms.
- 50 clients booking the same second, 300 connections, and clients that stall, reset or send junk.
- 60 kills and shutdowns while four clients booked and canceled. All that they were told held.
- A save that fails, output that can't be written, and a folder that's cut short, removed, replaced,
  reached through a link, inside another, or saved by the build from before `--park`.

Not tried: a clock that jumps, a power cut, and the hour's limit on a quiet connection.

### For the owner to decide
The first two break the letter of rules 13 and 16, but only after someone has moved files by hand.
1. **A folder that's replaced while the server runs goes unnoticed.** With passes 1 to 3 booked, run
   `mv data old; cp -a old data`. The server still says `booked 4` and `canceled 1`, but saves them
   in `old`. After a restart on `data`, pass 4 is gone and pass 1 is back, with no warning. A second
   server can also start on `data` meanwhile. Should the first one stop, or say `not_saved`?
2. **An index that's one booking old loses that booking quietly.** Book passes 1 to 3, copy
   `schedule`, book pass 4, stop, and put the copy back. The server starts with three passes, and
   deletes `pass-4` as it would after a crash. Should it at least log that?
3. **A backup that's copied over the folder can be refused.** Back up with three passes, book two
   more, stop, and run `cp -a backup/. data/`. The start fails, and says that `schedule` "is missing
   or has been changed", though it's the backup's own. The trouble is `pass-5`. README.md says to put
   back the whole folder, but not to empty it first. A stranger's file called `pass-2027` gets the
   same message, and one called `pass-0` is deleted.
4. **One damaged pass keeps all the others from being tracked.** Cut `pass-1` short, and the server
   won't start, even with `--drop 1`, and even if that pass ended while it was down. Without a
   backup, every member has to book again.
5. **A pass can be refused though another plan would fit,** as NOTES.md says. After README.md's demo
   pass at T, `book b T+12,27000,7800 T+20,27000,7000` gets `collides 1`. It only goes on along the
   same line, and the dish could follow it by staying over the top.
6. **Anyone can keep the others out,** as README.md says. 1,000 one-point passes in the year 9999 make
   every other booking `full`. With `--data`, a restart doesn't clear them, and each needs a `--drop`.
   A client that hangs up before it reads `booked` also blocks its own retry, with `collides`.
7. **A very slow reader can be cut off while it's still reading.** One that asked for 200 of the
   longest plans, and read 1 KB a second, was reset after 129 KB. At 10 KB a second it got them all.
   NOTES.md says that this takes a minute in which it takes nothing.

## 2027-01-07, a second look, at dd00a6e

No bug was found. Five more cases are listed below for the owner to decide.

### What was tried
This looked where the review above didn't. All of it was on the built server, over real sockets.
- A clock that jumps, by shifting the time that one server saw. 300 servers went through jumps ahead
  and gaps of up to ten hours, with speeds down to 1, in 1970 and around 2038 and 2106. All 36,000
  positions, over 3,600 restarts, matched a separate model that goes a second at a time. Also a
  start in 1970 on today's folder, and a clock set back during a pass.
- Power cuts, by replaying the server's own system calls with any unsynced part lost or torn. It
  started on all 139 folders that two runs could leave, and kept what clients had been told.
- 1,120 runs in which a file call failed, once or from then on, or the server was killed at it. No
  reply was untrue, and no start that failed dropped a pass, unless it was killed or said that it
  couldn't tell. Also a slow disk, one that stalls for 70 seconds, and running out of open files.
- A real hour with 256 connections. The quiet ones were closed on time, a waiting client then got
  in, and two watchers got every second of a 3,600-point pass.
- 7,200 passes of low orbits, measuring how far the dish is from the satellite between commands.
- New clients during a flood, 20,000 short connections, clients that hang up straight after sending,
  the log of a burst of 20,000 bookings, and three servers starting at once on a new folder.

Not tried: a real power cut, a network file system, and a client that vanishes without a reset.

### For the owner to decide
8. **An ordinary stop can leave a pass whose key nobody has.** With `--data`, send SIGTERM while a
   booking is being saved. The server finishes the save, logs it and exits with 0, but closes the
   connection without `booked`. After the restart the member's retry gets `collides`, and only
   `--drop` clears it. With a client booking one pass after another, 27 of 30 stops did this.
   README.md allows it, since the change was never answered. Should a stop send that reply?
9. **Whether a jumped-over pass stays done depends on other members.** Book pass 1 an hour ahead and
   pass 2 two days ahead. Let the clock jump a day, and put it right. Pass 1 is no longer listed, and
   its cancel gets `unknown 1`. Restart, and it's booked again, though the ticket says that such
   passes "stay done". But if pass 2 is canceled before the restart, pass 1 is gone for good, though
   README.md says that takes a change "under that clock". Nothing about the jump is logged.
10. **Saving one point can nearly double the miss.** Take a 400 km orbit that peaks at 83 degrees,
    with a point every second and the default options. It gets `flipped 14`, and the dish is up to
    7.7 degrees off the satellite. An upright plan that leaves out 15 points is 4.3 off at worst.
    That follows README.md's order of choosing, but NOTES.md's "up to about 6 degrees" is too low.
11. **Slower motors need a wider keyhole, and nothing says so.** With both speeds at 300, that orbit
    is `too_fast` whenever it peaks at 70 to 80 degrees, though higher and lower passes are booked.
    At 400, it's 75 to 79. At 300 with `--keyhole 2500`, they're all booked. Should README.md say so?
12. **On a slow disk, a watcher that keeps up can miss positions.** With 100 ms for each sync, and
    five clients that each send four bookings at once, a watcher got only every other second for
    eight seconds. NOTES.md says that positions wait for a save, but not that they're lost.
