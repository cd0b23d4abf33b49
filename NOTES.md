# Notes

## Open questions
- **What happens to a pass that neither way of pointing can follow?** Flipping a whole pass leaves
  its azimuth changes as they were, so a flip has to happen partway, near the zenith. Even then, a
  pass that misses the zenith by a degree or two turns too fast to hit a point every second. Such a
  pass is accepted with as few points left out as possible, all of them inside the keyhole, and the
  client is told how many. `--keyhole 0` rejects it instead.
- **What does a point exactly at the zenith mean?** Any azimuth points there, but a plan uses only
  the predicted one or its flip. Using the flip makes the pass `flipped`, even if the dish never
  tilts past vertical. If neither can be reached, the point is left out like any in the keyhole.
- **What are the mount's limits?** The spec gives none. Both axes turn 6 degrees a second unless the
  operator says otherwise, and reach that speed at once.
- **Does the azimuth have an end stop?** It's taken to have none, so it turns the short way round,
  and 35900 to 100 is a change of 200.
- **Should bookings outlast a restart?** They don't. The mount is simulated, and all is in memory.
- **Who may connect?** Anyone who can reach the port, so keep it on the club's own network.

## Rules that must always hold
1. Flipping a direction points at the same part of the sky, and flipping twice gives it back.
2. In an accepted plan, neither axis is asked to move further between two commands than it can in
   that time.
3. Accepted passes, with the slew between them, never overlap.
4. My pass is tracked as I predicted it: at each point's time the dish is on that part of the sky,
   unless the point is in the keyhole and was left out.
5. A pass isn't flipped if the mount can follow it as well upright.
6. Nobody else's booking or cancellation changes my pass.
7. The dish never moves faster than its motors can.
8. A key can't be guessed, and no client but the one that booked learns anything about it.
9. An id means one pass for as long as the server runs.
10. A pass that the mount can follow, and has the time and the room for, is accepted.

## Other rules
- The flip is decided when a pass is booked, since the slew to the next pass depends on it.
- A plan always starts upright, even if starting flipped would shorten the slew to it.
- Of the plans that the mount can follow, the one that leaves out the fewest points wins, and then
  the one that turns over least. The first and last points are never left out.
- Between two commands both axes move evenly, so the dish can be a few degrees off the satellite
  while it crosses points that were left out.
- Two passes can't share a second, even if they point the same way. The first one booked keeps it.
- The dish starts at azimuth 0 and elevation 0. It slews to the next pass as soon as it's free, and
  stays where it is if there's none.
- A booking outlasts its connection. Canceling a pass that's under way frees the dish at once.
- If the clock is set back, the dish waits for it to catch up. If it jumps ahead, the passes that it
  jumps over count as done.
- Clients take turns, a line each, so one that sends many doesn't hold up the others.
- The 128 KiB limit on a line counts its newline.
- A position waits its turn behind a watcher's replies. If it's still held back a second later, the
  next one takes its place. So a watcher that falls behind misses positions, but never replies.
- A last line without its newline is ignored, since it may be a booking that was cut short.
- Up to 256 clients are served at once, and more wait. A connection is closed after an hour with no
  traffic, or a minute in which it takes none of what's waiting for it.
