# Notes

## Rules that must always hold
1. Flipping a direction points at the same part of the sky, and flipping twice gives it back.
2. The dish never moves faster than its motors can, and no accepted plan asks it to.
3. Accepted passes, with the slew between them, never overlap.
4. My pass is tracked as I predicted it: at each point's time the dish is on that part of the sky,
   unless the point is in the keyhole and was left out.
5. My pass gets the best plan. It leaves out as few points as it can, then has as few spins as it
   can, and is flipped only if every upright plan is worse by those. So a spin is never a reason for
   `too_fast`, or for leaving out a point. README.md says what a spin is.
6. A pass that the mount can follow is accepted if there's the time and the room for its plan, and
   it can be saved.
7. Nobody else's booking or cancellation changes my pass, and damage to theirs needn't cost me mine.
8. A key can't be guessed. No other client learns anything about it, and no other ordinary account
   on the machine can learn it from the folder.
9. An id means one pass for as long as the server runs, and with `--data` for as long as the folder
   is kept.
10. With `--data`, I'm told `booked` or `canceled` only for a change that's saved where a restart
    will look, unless the folder is moved during that very save. After any stop, crash or power cut,
    a booked pass is there, unchanged, until it's over, canceled or dropped, and a canceled one
    never comes back.
11. A change that can't be saved isn't made, and none is ever kept in part.
12. An ordinary stop never keeps my change without telling me, if I'm reading.
13. The server never quietly starts with passes missing, and a start that fails drops nothing.
14. With `--park` and no pass booked, the dish gets to the park direction, and stays there.

Rules 4 and 5 go by the options when the pass was booked, since a plan is never remade.

## Other rules

### Plans and bookings
- A pass that just misses the zenith turns too fast for either way of pointing, so with
  `--keyhole 0` it's `too_fast`.
- A point exactly at the zenith is commanded only as predicted or as its flip, though any azimuth
  points there. Its flip makes the pass `flipped`. If neither can be reached and it can't be left
  out, the pass is `too_fast`.
- The slew between passes is never a spin.
- A plan is chosen without regard to the passes around it, so a pass gets `collides` or `too_soon`
  even if another plan would fit.
- The slew to the next pass is from where the plan ends. If that's over the top, it takes 30 seconds
  at the default speeds to start a pass just where the dish is looking.
- Two passes can't share a second, even if they point the same way. The first one booked keeps it.
- A name looks like a point if it's three runs of digits joined by two commas, in range or not. A
  space ends a name, and what follows is read as points.
- A booking outlasts its connection. Canceling a pass that's under way frees the dish at once.
- A client that's cut off before it reads `booked` has no key, and its retry `collides` with its own
  pass.
- A booking that gets `not_saved` takes no id.

### The dish
- Unless it was saved, the dish starts at azimuth 0 and elevation 0.
- The motors reach their full speed at once.
- The azimuth has no end stop, so it turns the short way round, and 35900 to 100 is a change of 200.
- Between two commands both axes move evenly, so the dish is off the satellite while it crosses
  points that were left out. For a 400 km orbit that's up to about 8 degrees at the default options,
  10 at speeds of 300 or 400, and 16 at 300 with `--keyhole 2500`.
- A dish that's over the top comes back to park, even if it's looking at the same part of the sky.
- Parking isn't a pass. It has no id, isn't listed, and collides with nothing.
- A slow dish leaves off parking at the last second that gets it to its pass in time. It goes back
  to `parking` if its azimuth comes round to where the park direction is on its way, for as long as
  that can't make it late.

### The clock
- If the clock is set back, the dish waits for it to catch up.
- A jump ahead isn't logged. The passes that it jumps over leave the folder at the next booking or
  cancel, even once the clock is right.
- A start with the clock behind what was saved keeps every saved pass. The dish is where the next
  pass needs it, or where it was saved if there's none. With `--park`, it parks from there.

### The folder
- Other replies and positions wait while a change is being saved. So on a slow disk, a watcher that
  keeps up can still miss positions when several clients make changes at once.
- Every start saves, so a folder that's full or read-only is one that can't be used.
- The index may have a `.new` or an `.old` beside it. The files of passes that are over or canceled
  go at the next change or start.
- A last write that a crash cut short isn't damage. The id of a pass that's `not restored` is given
  again, and of several files that are newer than `schedule`, the start names the highest.
- While the server is down, the dish goes by the old speeds, and the old `--park` or the lack of
  one.
- New speeds have to suit all of a kept plan, even the part that has already been tracked.
- `--drop` acts before the speeds are checked, as a cancel would at that moment. A damaged pass's
  plan is lost, so it goes as if it had been canceled at the last save.
- A start logs each drop, and then how many passes came back. A drop of an id that isn't booked is
  logged and ignored. A pass that ended while the server was down isn't booked, unless it's damaged.
- Pass files that read well but don't fit together, as from two backups, are damaged too. The start
  names the later one, and dropping either will do. Every pass that's dropped at that start then
  counts as damaged.
- The folder may be reached through a link, even one that's made while the server runs. A relative
  `--data` goes by the server's working folder, wherever that has been moved.
- Files in the folder that aren't the server's are left alone. It takes any name that's `pass-` and
  a number from 1 up, with no leading zero, for its own.

### Connections
- Clients take turns, a line each, so one that sends many doesn't hold up the others.
- The 128 KiB limit on a line counts its newline. A last line without its newline is ignored, since
  it may be a booking that was cut short.
- A position waits its turn behind a watcher's replies. If it's still held back a second later, the
  next one takes its place. So a watcher that falls behind misses positions, but never replies.
- The system reports what a client has taken in steps of 128 KB or more, so one that reads long
  replies at 1 KB a second is cut off as if it had taken none.
- At a stop, lines that haven't had their turn get no reply, and change nothing. The system goes on
  delivering replies once the server has gone, but a client that sends more is then reset, and loses
  those that are still on their way.
