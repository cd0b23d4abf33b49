# Over the Top Mount

A TCP server that shares one simulated elevation-over-azimuth mount among a club's tracking
programs. They book passes and watch the dish move. Near the zenith the azimuth can't keep up, so
for each pass the server decides whether to flip over the top. It rejects passes that collide.

## Running it

    stet build
    tmp/main --listen 127.0.0.1:4533 --data data

`--azimuth-speed` and `--elevation-speed` set the motors' limits (600 a second by default).
`--keyhole` is how near the zenith a point has to be before a plan may leave it out (1500 by
default). `--park` is a direction for the dish to rest in between passes. `--data` names a folder
that keeps the bookings across a restart. Flip decisions and rejected bookings are logged to
standard error.

In bash, this books a short pass through the zenith, and watches the dish for 30 seconds. The
azimuth stays at 9000 while the elevation goes from 8000 to 10000.

    exec 3<>/dev/tcp/127.0.0.1/4533
    t=$(($(date +%s) + 20))
    echo "book demo $t,9000,8000 $((t + 4)),9000,8800 $((t + 6)),27000,8800 $((t + 10)),27000,8000" >&3
    echo watch >&3
    head -n 32 <&3

## For the operator

- Keep the port on the club's own network. Members are trusted: there's no sign-in, quota or limit on
  how far ahead they book, so anyone who can reach the port can fill the schedule or take every
  connection. With `--data`, a restart doesn't clear such passes, and each needs a `--drop`.
- Slower motors need a wider keyhole. With both speeds at 300, a 400 km pass that peaks at about 70
  to 80 degrees is `too_fast`, and at 400, one that peaks at about 75 to 80. With `--keyhole 2500`
  they're booked, though the dish is further off the satellite while it crosses the keyhole.
- Without `--data`, nothing is written, so members have to book again after a restart.
- There's no operator's key. A pass whose key is lost stays until it's over, or you drop it.
- If the clock has jumped ahead by mistake, put it right and restart the server. Otherwise the dish
  stands still, and passes are `too_soon`, until the mistaken time comes. The passes that it jumped
  over count as done. With `--data`, that restart brings them back, unless anyone has booked or
  canceled since the jump, or the server was started under the mistaken clock.

### Parking the dish

`--park AZIMUTH,ELEVATION` gives the dish a direction to rest in, such as `--park 0,9000` for
straight up, where the wind catches it least. The azimuth is 0 to 35999 and the elevation 0 to 9000.
Anything else is a bad option. "Between passes", below, says how the dish then moves. Tell the
members before you turn it on, since their programs will see two new states.

With either speed under 300, a slew can take more than a minute, so the dish may be parked for less
of the time. A parked dish also has further to go, which counts if you restart at slower speeds.

### Keeping the bookings

With `--data DIR`, the server keeps its bookings in that folder, which it makes if it's missing.
`booked` and `canceled` are sent only once the change would survive a power cut. A change that was
never answered may be kept or not, but never in part.

If a change can't be saved, as on a full disk, it isn't made. The client gets `not_saved`, and the
log says why. The server goes on tracking and answering, and saves again once it can. If it can't
tell whether a change was saved, it exits with 1 and doesn't answer.

At a SIGTERM or SIGINT, the server finishes a save that's under way, sends the reply to every change
that it has kept, and exits with 0. It waits a second at most for its clients, and leaves the system
to deliver what they have yet to read. A stop has five seconds in all, which leaves four for the
save. After that the signal kills the server, as does a second SIGINT, so a stalled disk can still
leave a change that's kept but never answered.

The folder has a file `pass-ID` for each pass, and an index called `schedule`, which may have a
`.new` or an `.old` beside it. Only the server's account can read them. The files of passes that are
over or canceled go at the next change or start. A full schedule of the longest passes takes about
60 MB, and loads in under a second. To back the folder up, stop the server and copy all of it.

Stop the server before you touch the folder. While DIR doesn't lead to the folder that the server
started on, as after a move, every change gets `not_saved`, even if a copy is in its place. Saving
goes on once that folder is back. But a move during a save may be missed, and so is a change to the
files inside.

### Starting again

Every pass that isn't over comes back with its id, name, key, plan, MODE and SKIPPED, and the log
says how many did. Ids go on from the highest ever given. The dish carries on through the gap at the
old speeds, and by the old `--park` or the lack of one, so it's where it would have been had the
server kept running. A folder from before there was `--park` still opens. But once this server has
started on it, that older one takes it for damaged, so back it up first if you may go back.

The server goes by the clock that it starts with. If that's behind what was saved, every saved pass
is kept, and the dish starts where the next one needs it.

A plan is never remade, so new options apply only to new bookings, and to the dish from then on. If
at the new speeds the mount can't follow a kept plan, or reach its start from the dish or the pass
before, the server doesn't start, and names the earliest such pass. Correct the speeds, or drop it.

`--drop ID` removes a pass for good, as a cancel at that moment would, before the speeds are
checked. It may be repeated, and needs `--data`. Each drop is logged. An id that isn't booked is
logged and ignored.

A pass whose file is damaged, missing or unreadable stops the start, even if it's over. The start
names each such file, and the `--drop` that would give that pass up. Put the file right, or drop the
pass and tell its member. The others then come back as usual. Since its plan is lost, the dish goes
through the gap as if it had been canceled at the last save.

The server also doesn't start if the folder can't be read or written, if another server is using it,
or if `schedule` is damaged. A last write that a crash cut short isn't damage. For a damaged
`schedule`, put back a backup of the whole folder, or start on a new one and tell the members.
Either way, ids that were given since may be given again.

Empty the folder before you put a backup in. A `pass-ID` that's past the next id stops the start,
which names the highest such file and says that it's newer than `schedule`. That's either left from
after the backup, or isn't the server's and should be moved out.

A start may warn `pass not restored, since it isn't in the schedule`, with the next id, and the
pass's name if it can be read. It clears that pass's file away, and the id will be given again. After
a crash or a failed save, that's a booking that nobody was told was `booked`. But if an older
`schedule` was put back, a member has lost that pass, so ask them to book it again.

A start that fails says why on standard error, and exits with 1, or with 2 for a bad option. It
drops nothing, and leaves every booking as it was.

## Protocol

Each command is a line, and replies come in order. A point is `TIME,AZIMUTH,ELEVATION`, in whole
Unix seconds and hundredths of a degree. A predicted azimuth is 0 to 35999, and a predicted
elevation 0 to 9000. In replies, an elevation over 9000 means that the dish is over the top.

| Send | Reply |
|-|-|
| `book NAME POINT...` | `booked ID MODE SKIPPED KEY`, or `rejected REASON` |
| `cancel ID KEY` | `canceled ID`, `unknown ID` if either is wrong, or `not_saved ID` if it couldn't be saved, and the pass stays |
| `list` | `passes COUNT`, then `pass ID NAME START END MODE SKIPPED` for each, earliest first |
| `plan ID` | `plan ID POINT...` with the commanded directions, or `unknown ID` |
| `position` | `position POINT STATE`: `idle`, `parking`, `parked`, `slewing ID`, `waiting ID` or `tracking ID` |
| `watch` | `watching`, then a `position` line every second, between any other replies |
| `unwatch` | `not_watching` |

MODE is `upright` if every command is just as predicted, and `flipped` if any is its point's flip.
SKIPPED is how many points in the keyhole the plan leaves out. Any other line gets
`error bad_command`, or past 128 KiB `error line_too_long`, and ends the connection.

| REASON | Why |
|-|-|
| `collides ID` | It overlaps that pass, or leaves no time to slew between them |
| `too_fast` | The mount can't follow it, upright or flipped |
| `too_soon` | It has begun, or the dish can't get to its start in time |
| `bad_name` | A name is 1 to 64 printable ASCII characters. A space ends it, and what follows is read as points. It can't be three runs of digits joined by two commas, which is a point where the name should be |
| `bad_point`, `out_of_order` | A point is misspelled or out of range, or the times don't rise |
| `no_points`, `too_many_points`, `too_long` | A pass has 1 to 3,600 points, within 24 hours |
| `full` | 1,000 passes are booked already |
| `not_saved` | It would have been accepted, but couldn't be saved |

## Between passes

Without `--park`, the dish slews to the next pass as soon as it's free. If there's none, it stays
where it is, and is `idle`.

With `--park`, it heads for the park direction whenever no pass is under way, and none starts in 60
seconds or less. As in any slew, it goes at full speed on both axes, the short way round. It's
`parking` on the way, and `parked` once its azimuth and elevation are exactly those, so a dish
that's over the top comes back. It's never `idle`. A minute before the next pass it sets off for
that pass's start, and is `slewing`, `waiting` and `tracking` as usual.

Parking never makes the dish late for a booked pass. If the motors are so slow that a minute isn't
enough, it sets off sooner, at the last second that gets it there in time.

Parking isn't a pass. It has no id, isn't listed, and collides with nothing. But `too_soon` goes by
where the dish is when a booking arrives, so leave time for the slew from the park direction. At the
default speeds, 30 seconds is always enough.

## When a pass is flipped

A step between two consecutive commands is a *spin* if the commanded azimuth turns more than 12000,
the short way round, and at least one of the two points was predicted at elevation 4500 or more. The
slew between passes is never a spin.

Of the plans that the mount can follow, the one that leaves out the fewest points wins. After that
comes the one with the fewest spins, and then the one that turns over least, between upright and
flipped. So a spin is never a reason for `too_fast`, or for leaving out a point.

How far the dish is off the satellite isn't weighed, so leaving out one point fewer can nearly double
the miss, as from 4.3 degrees to 7.7.

The server knows only the points, and sparse ones can leave the dish well off the satellite, flipped
or not. With 30 seconds between them, a high pass of a low satellite can be missed by about 13
degrees upright, and 9 flipped. Send a point every few seconds near the zenith.

## What's proved

Plans, by the options when the pass was booked:
- A flip adds 18000 to the azimuth, modulo 36000, and takes the elevation from 18000. Flipping twice
  gives back the original.
- In an accepted plan, neither axis has further to go between two commands than it can in that time.
- Every command is a predicted point or its flip, and only points in the keyhole are left out, never
  the first or the last.
- If any such plan exists, the planner finds one, at any speeds and keyhole. No other leaves out
  fewer points, or as few with fewer spins, or as few of both with fewer turnovers.
- A plan is `flipped` just when one of its commands is a flip, and that's only when every upright
  plan would leave out more points or have more spins. A pass that the mount can follow upright at
  every point, without a spin, is planned just as it was predicted.

Bookings:
- Accepted passes, with the slew between them, never overlap.
- A booking with a valid name and points is accepted unless it's `full`, `too_soon`, `too_fast`,
  `collides` or `not_saved`. It gets the first of those that's true, and `collides` names the
  earliest pass in the way. Only the pass's best plan is tried, and that starts upright.
- A word that could be read as a point is never booked as a name.
- A client that's told `booked` has a pass with its name and key, and with a plan for its points.
- No two passes share an id, and an id is never used again while the server runs.
- While the server runs, a pass stays booked, unchanged, until it's over or is canceled with its id
  and key. The reply is `canceled` just when both are right, unless saving that fails.
- A key is 16 bytes that were drawn from the system's random numbers for that booking.
- Given the same passes and the same dish, other keys would make no difference to the reply to any
  request, unless it's a `cancel` with a right key. That leaves out whether a save fails.

Saving and starting again:
- With `--data`, a client is told `booked` or `canceled` only after saving that change has
  succeeded. It's told `not_saved` only if saving failed, and then the running server's bookings stay
  as they were.
- Turning a pass or the index into bytes, and back, changes nothing.
- If the server starts, the passes that come back are just those that it read from the folder and
  that are neither over nor dropped. Each has its id, name, key, commands, MODE and SKIPPED. New ids
  go on from the highest that the index says was given.
- Passes that came back never overlap, and the dish can follow them all at the new speeds.
- The check that a start makes refuses a pass only if it can't be followed or reached, or its id is
  repeated or was never given. It finds the earliest such pass. A schedule that the server accepted
  passes this check at the same speeds. It never refuses a pass that's dropped.
- Unless the clock is behind, the dish goes no further in the gap than the old speeds allow.

The dish:
- When a command's time comes, the dish is there. While the server runs, it never moves faster than
  its limits.
- It's said to be `tracking` a pass just while that pass is under way.
- With a park direction and no pass booked, it gets there as soon as its speeds allow, and stays.
- Once it's `parking`, it heads for the park direction at full speed, up to a minute before the next
  pass, for as long as it could still get to that pass in time.
- It's `parking` or `parked` just when it has a park direction and is free. It's free if no pass is
  booked, or if the next is over a minute away and another second of parking can't make it late. A
  free dish is `parked` just when it's exactly at the park direction.

The proofs start at a request that has been read, and stop at a reply that has yet to be written as
text. They take the time and the options as given, and say nothing of how long a reply takes.

They also stop short of the disk. So it's only tested that a booking really outlasts a restart: that
a save writes the right files safely, that one which fails leaves no change behind, and that a start
reads them all back. It's also only tested that the server starts whenever it should.

## What's checked at run time

No index or sum in the server's own code can go out of range, which is proved, apart from its
running counts of connections and bookings. The server stops if one of those overflows, if the clock
is outside the years 1970 to 9999, or if it has lost track of an open connection.

## What's only tested

- That a flipped direction is the same part of the sky, against trigonometry.
- That the dish moves evenly between two commands, and slews to a pass at full speed.
- That it starts to park just as a pass ends, and just where it is once it has set off for the next.
- Reading and writing the protocol, which other names are allowed, and which reason is given for bad
  points.
- That `list`, `plan` and `position` report what the mount holds.
- That keys stay out of the log, and have no effect on what others see over the course of a pass.
- The options and their defaults, the log, following the clock, streaming, clients that book at
  once, and shutdown.
- Slow clients and watchers, and the limits on connections, their quiet time and their lines.
- That what a client was told holds after kills, power cuts, and full or failing disks, in
  simulation.
- That the dish is just where it would have been after a restart, parking included, and where it
  starts if the clock is behind.
- That a folder from before there was `--park` opens.
- That a stop sends the reply to every change that it keeps.
- The folder: noticing damage or a move, keeping other accounts and servers out, clearing old passes
  away, and leaving strangers' files alone.
- That dropping the damaged passes brings back the others, and that an old `schedule` is warned of or
  refused.
- What a start that fails says, and that it drops nothing.
- On the built server, by test/run.stet: a full schedule, loading it within ten seconds, half-closed
  connections, that clients take turns, and that slow readers get their replies after a stop.

NOTES.md has the smaller rules.
