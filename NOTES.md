# Notes

## Open questions
None.

## Rules that must always hold
1. Flipping a direction points at the same part of the sky, and flipping twice gives it back.
2. In an accepted plan, neither axis is asked to move further between two commands than it can in
   that time.
3. Accepted passes, with the slew between them, never overlap.
4. My pass is tracked as I predicted it: at each point's time the dish is on that part of the sky,
   unless the point is in the keyhole and was left out.
5. A pass isn't flipped if the mount can follow it as well upright, which means with no more points
   left out and no more spins. README.md says what a spin is.
6. Nobody else's booking or cancellation changes my pass.
7. The dish never moves faster than its motors can.
8. A key can't be guessed, and no client but the one that booked learns anything about it.
9. An id means one pass for as long as the server runs, and with `--data` for as long as the folder
   is kept.
10. A pass that the mount can follow is accepted if there's the time and the room for its plan, and
    it can be saved.
11. My pass gets no more spins than it must: no plan that leaves out as few points has fewer.
12. A spin is never a reason for `too_fast`, or for leaving out a point.
13. With `--data`, once I'm told `booked`, my pass is there, unchanged, after any stop, crash or
    power cut, until it's over, canceled or dropped. Once I'm told `canceled`, it never comes back.
14. A change that can't be saved isn't made, and none is ever kept in part.
15. No other ordinary account on the machine can learn a key from the folder.
16. The server never quietly starts with passes missing, and a start that fails drops nothing.
17. With `--park` and no pass booked, the dish gets to the park direction, and stays there.
18. With `--data`, I'm told `booked` or `canceled` only for a change that's saved where a restart
    will look, unless the folder is moved during that very save.
19. An ordinary stop never keeps my change without telling me, if I'm reading.
20. Damage to someone else's pass needn't cost me mine.

Rules 4, 5, 11 and 12 go by the options when the pass was booked, since a plan is never remade.

## Other rules
- The flip is decided when a pass is booked, since the slew to the next pass depends on it.
- Points in the keyhole may be left out, since a pass that just misses the zenith turns too fast for
  either way of pointing. The client is told how many. With `--keyhole 0`, such a pass is `too_fast`.
- A point exactly at the zenith is commanded only as predicted or as its flip, though any azimuth
  points there. Its flip makes the pass `flipped`. If neither can be reached and it can't be left
  out, the pass is `too_fast`.
- A plan is chosen without regard to the passes around it. It always starts upright, and only the
  best one is tried, so a pass gets `collides` or `too_soon` even if another plan would fit.
- The slew to the next pass is from where the plan ends. If that's over the top, it takes 30 seconds
  at the default speeds to start a pass just where the dish is looking.
- Both axes turn 6 degrees a second unless the operator says otherwise, and reach that speed at once.
- The azimuth has no end stop, so it turns the short way round, and 35900 to 100 is a change of 200.
- Between two commands both axes move evenly, so the dish is off the satellite while it crosses
  points that were left out. For a 400 km orbit that's up to about 8 degrees at the default options,
  10 at speeds of 300 or 400, and 16 at 300 with `--keyhole 2500`.
- Two passes can't share a second, even if they point the same way. The first one booked keeps it.
- Unless it was saved, the dish starts at azimuth 0 and elevation 0, even with `--park`. Without
  `--park`, it slews to the next pass as soon as it's free, and stays where it is if there's none.
- A slow dish leaves off parking early. With an axis slower than 300 a second, a minute may not be
  enough, so in any second when a step toward the park direction would make it late, it heads for
  the pass instead.
- A slow dish that has set off early goes back to `parking` if its azimuth comes round to where the
  park direction is on its way, for as long as that can't make it late.
- A booking outlasts its connection. Canceling a pass that's under way frees the dish at once.
- A pass whose key is lost stays until it's over or dropped. A client that's cut off before it reads
  `booked` has no key, and its retry `collides` with its own pass.
- A booking that gets `not_saved` takes no id.
- Other replies and positions wait while a change is being saved. So on a slow disk, a watcher that
  keeps up can still miss positions when several clients make changes at once.
- Every start saves, so a folder that's full or read-only is one that can't be used.
- New speeds have to suit all of a kept plan, even the part that has already been tracked.
- The log's count of passes that came back leaves out those that were dropped. A pass that ended
  while the server was down isn't booked, so `--drop` ignores it, unless it's damaged.
- Pass files that read well but don't fit together, as from two backups, are damaged too. The start
  names the later one, and dropping either will do. Every pass that's dropped at that start then
  counts as damaged.
- After a start with the clock behind what was saved, the dish is where the next pass needs it, or
  where it was saved if there's none. With `--park`, it parks from there.
- The folder may be reached through a link, even one that's made while the server runs. A relative
  `--data` goes by the server's working folder, wherever that has been moved.
- Files in the folder that aren't the server's are left alone. It takes any name that's `pass-` and
  a number from 1 up, with no leading zero, for its own.
- Members are trusted: there's no sign-in, quota or limit on how far ahead they book.
- If the clock is set back, the dish waits for it to catch up. After it has jumped ahead by mistake,
  the operator restarts the server.
- Passes that the clock jumps over are done, even if it was mistaken, and the jump isn't logged. They
  leave the folder at the next booking or cancel, even once the clock is right, or at a start under
  the mistaken clock. Until then, a restart under the right clock brings them back.
- At a stop, lines that haven't had their turn get no reply, and change nothing. A client that sends
  more once the server has gone is reset, and loses any replies that are still on their way.
- Clients take turns, a line each, so one that sends many doesn't hold up the others.
- The 128 KiB limit on a line counts its newline.
- A position waits its turn behind a watcher's replies. If it's still held back a second later, the
  next one takes its place. So a watcher that falls behind misses positions, but never replies.
- A last line without its newline is ignored, since it may be a booking that was cut short.
- Up to 256 clients are served at once, and more wait. A connection is closed after an hour with no
  traffic, or a minute in which it takes none of what's waiting for it. The system reports that in
  steps of 128 KB or more, so a client that reads long replies at 1 KB a second is cut off too.
