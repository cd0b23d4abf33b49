# Notes

## Open questions
- **What happens to a pass that neither way of pointing can follow?** Flipping a whole pass leaves
  its azimuth changes as they were, so a flip has to happen partway, near the zenith. Even then, a
  pass that misses the zenith by a degree or two turns too fast to hit a point every second. Such a
  pass is accepted with as few points left out as possible, all of them inside the keyhole, and the
  client is told how many. `--keyhole 0` rejects it instead.
- **What are the mount's limits?** The spec gives none. Both axes turn 6 degrees a second unless the
  operator says otherwise, and reach that speed at once.
- **Does the azimuth have an end stop?** It's taken to have none, so it turns the short way round,
  and 35900 to 100 is a change of 200.
- **Should bookings outlast a restart?** They don't. The mount is simulated, and all is in memory.
- **Who may connect?** Anyone who can reach the port, so keep it on the club's own network.

## Rules that must always hold
1. Flipping a direction points at the same part of the sky, and flipping twice gives it back.
2. In an accepted plan, neither axis is asked to move further between two commands than it can in
   that time.
3. Accepted passes, with the slew between them, never overlap.
4. My pass is tracked as I predicted it: at each point's time the dish is on that part of the sky,
   unless the point is in the keyhole and was left out.
5. A pass isn't flipped if the mount can follow it as well upright.
6. Nobody else's booking or cancellation changes my pass.
7. The dish never moves faster than its motors can.

## Other rules
