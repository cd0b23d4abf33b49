# Notes

## Open questions
- **What happens to a pass that neither way of pointing can follow?** Flipping a whole pass leaves
  its azimuth changes as they were, so a flip has to happen partway, near the zenith. Even then, a
  pass that misses the zenith by a degree or two turns too fast to hit a point every second. Such a
  pass is accepted with as few points left out as possible, all of them inside the keyhole, and the
  client is told how many. `--keyhole 0` rejects it instead.
- **Should a plan be fitted to the passes around it?** It's chosen alone, and starts upright. So a
  flipped pass needs up to 30 seconds of slew after it, even for a pass that starts just where the
  dish is looking, and one that would fit by starting flipped, or by leaving out more points, gets
  `collides` or `too_soon`. The alternative is to try those plans before rejecting it.
- **What does a point exactly at the zenith mean?** Any azimuth points there, but a plan uses only
  the predicted one or its flip. Using the flip makes the pass `flipped`, even if the dish never
  tilts past vertical. If neither can be reached, the point is left out like any in the keyhole. If it's
  the last point, or with `--keyhole 0`, the pass is `too_fast`, though the dish could point there.
- **What are the mount's limits?** The spec gives none. Both axes turn 6 degrees a second unless the
  operator says otherwise, and reach that speed at once.
- **Does the azimuth have an end stop?** It's taken to have none, so it turns the short way round,
  and 35900 to 100 is a change of 200.
- **Should bookings outlast a restart?** They don't. The mount is simulated, and all is in memory.
- **Who can remove a pass whose key is lost?** Nobody, short of a restart, which drops them all. A
  client that's cut off before it reads `booked` has no key, and its retry `collides` with its own
  pass. The alternative is an operator's key, or one that the client chooses.
- **How much may one member book?** There's no quota, and no limit on how far ahead. So one client
  can take every day for years, or leave the schedule `full` of passes in the year 9000.
- **What if the clock jumps ahead by mistake?** The passes that it jumps over are lost. Once it's put
  right, the dish stands still and passes are `too_soon` until the mistaken time comes, or the server
  is restarted. The alternative is to let the mount's time go back with the clock.
- **Who may connect?** Anyone who can reach the port, so keep it on the club's own network. One
  client can take all 256 connections. If it sends the hardest booking on each, every reply and
  position is held up for about 5 seconds.

## Rules that must always hold
1. Flipping a direction points at the same part of the sky, and flipping twice gives it back.
2. In an accepted plan, neither axis is asked to move further between two commands than it can in
   that time.
3. Accepted passes, with the slew between them, never overlap.
4. My pass is tracked as I predicted it: at each point's time the dish is on that part of the sky,
   unless the point is in the keyhole and was left out.
5. A pass isn't flipped if the mount can follow it as well upright, which means with no more points
   left out and no more spins. README.md says what a spin is.
6. Nobody else's booking or cancellation changes my pass.
7. The dish never moves faster than its motors can.
8. A key can't be guessed, and no client but the one that booked learns anything about it.
9. An id means one pass for as long as the server runs.
10. A pass that the mount can follow is accepted if there's the time and the room for its plan.
11. My pass gets no more spins than it must: no plan that leaves out as few points has fewer.
12. A spin is never a reason for `too_fast`, or for leaving out a point.

## Other rules
- The flip is decided when a pass is booked, since the slew to the next pass depends on it.
- A plan always starts upright, even if starting flipped would shorten the slew to it.
- Between two commands both axes move evenly, so the dish is off the satellite while it crosses
  points that were left out. For a low orbit that's up to about 6 degrees at the default speeds, and
  12 at half of them.
- Two passes can't share a second, even if they point the same way. The first one booked keeps it.
- The dish starts at azimuth 0 and elevation 0. It slews to the next pass as soon as it's free, and
  stays where it is if there's none.
- A booking outlasts its connection. Canceling a pass that's under way frees the dish at once.
- If the clock is set back, the dish waits for it to catch up. If it jumps ahead, the passes that it
  jumps over count as done.
- Clients take turns, a line each, so one that sends many doesn't hold up the others.
- The 128 KiB limit on a line counts its newline.
- A position waits its turn behind a watcher's replies. If it's still held back a second later, the
  next one takes its place. So a watcher that falls behind misses positions, but never replies.
- A last line without its newline is ignored, since it may be a booking that was cut short.
- Up to 256 clients are served at once, and more wait. A connection is closed after an hour with no
  traffic, or a minute in which it takes none of what's waiting for it.
