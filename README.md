# Over the Top Mount

This TCP server shares one simulated dish among a club's tracking programs. Members book satellite
passes as lists of predicted directions, and watch the dish follow them. The server rejects a pass
that collides with another.

The dish turns in azimuth and tilts in elevation. Near the zenith, in the patch of sky called the
*keyhole*, the azimuth would have to turn faster than its motor can. So the dish may *flip*: it
tilts past vertical with its azimuth turned half round, and sees the same part of the sky. The
server gives each pass a *plan*, which is a list of commanded directions. A plan may flip any point,
and may leave out points in the keyhole. Angles are in hundredths of a degree, and times are in Unix
seconds.

## Try it

Build the server and start it.

    stet build
    tmp/main --listen 127.0.0.1:4533 --data data

In another bash shell, book a short pass through the zenith, and watch the dish for 30 seconds.

    exec 3<>/dev/tcp/127.0.0.1/4533
    t=$(($(date +%s) + 20))
    echo "book demo $t,9000,8000 $((t + 4)),9000,8800 $((t + 6)),27000,8800 $((t + 10)),27000,8000" >&3
    echo watch >&3
    head -n 32 <&3

The pass is flipped, so the azimuth stays at 9000 while the elevation goes over the top. Your key
and times will differ.

    booked 1 flipped 0 cc89a2acde19bc04ac25259d5a869cbf
    watching
    position 1799350467,600,600 slewing 1
    ...
    position 1799350486,9000,8000 tracking 1
    ...
    position 1799350496,9000,10000 tracking 1

## For members

Each command is a line, and replies come in order. A POINT is `TIME,AZIMUTH,ELEVATION`. A predicted
azimuth is 0 to 35999, and a predicted elevation 0 to 9000. In replies, an elevation over 9000 means
that the dish is over the top.

A booked pass gets an ID, and a secret KEY that cancels it. Keep the key, since nobody can look it
up. Its MODE is `flipped` if its plan flips any point, and otherwise `upright`. SKIPPED is how many
points the plan leaves out.

The dish's STATE is `slewing ID` on its way to a pass, `waiting ID` at its start, and `tracking ID`
during it. With no pass booked it stays where it is, and is `idle`. If the operator has chosen a
direction for it to rest in, it's `parking` on the way there and then `parked`, and never `idle`.

| Send | Reply |
|-|-|
| `book NAME POINT...` | `booked ID MODE SKIPPED KEY`, or `rejected REASON` |
| `cancel ID KEY` | `canceled ID`, `unknown ID` if either is wrong, or `not_saved ID` if it couldn't be saved, and the pass stays |
| `list` | `passes COUNT`, then `pass ID NAME START END MODE SKIPPED` for each, earliest first |
| `plan ID` | `plan ID POINT...` with the commanded directions, or `unknown ID` |
| `position` | `position POINT STATE` |
| `watch` | `watching`, then a `position` line every second, between any other replies |
| `unwatch` | `not_watching` |

Any other line gets `error bad_command`, or past 128 KiB `error line_too_long`, and ends the
connection. So does an hour with no traffic, or a minute in which a client takes none of its
replies. Up to 256 clients are served at once, and more wait.

| REASON | Why |
|-|-|
| `collides ID` | It overlaps that pass, or leaves no time to slew between them. |
| `too_fast` | The mount can't follow it, upright or flipped. |
| `too_soon` | It has begun, or the dish can't get to its start from where it is now. At the default speeds, 30 seconds is always enough. |
| `bad_name` | A name is 1 to 64 printable ASCII characters, with no space, and can't look like a point. |
| `bad_point`, `out_of_order` | A point is misspelled or out of range, or the times don't rise. |
| `no_points`, `too_many_points`, `too_long` | A pass has 1 to 3,600 points, within 24 hours. |
| `full` | 1,000 passes are booked already. |
| `not_saved` | It would have been accepted, but couldn't be saved. |

### How a plan is chosen

A step between two commands is a *spin* if the azimuth turns more than 12000, the short way round,
and either point was predicted at elevation 4500 or more. The best plan is the one that leaves out
the fewest points, then has the fewest spins, and then changes least between upright and flipped. It
always starts upright, and no other is tried.

How far the dish is off the satellite isn't weighed, so leaving out one point fewer can nearly
double the miss. Send a point every few seconds near the zenith. With 30 seconds between points, a
high pass of a low satellite can be missed by about 13 degrees upright, and 9 flipped.

## For the operator

| Option | What it does |
|-|-|
| `--listen HOST:PORT` | Clients connect here. |
| `--azimuth-speed N`, `--elevation-speed N` | Each motor turns at most this far a second, from 1 to 18000. The default is 600. |
| `--keyhole N` | The keyhole is the sky less than this far from the zenith, from 0 to 9000. The default is 1500. |
| `--park AZIMUTH,ELEVATION` | The dish rests here between passes. The ranges are those of a predicted point, and `0,9000` is straight up, where the wind catches it least. |
| `--data DIR` | This folder keeps the bookings, and is made if it's missing. Without it, a restart forgets them. |
| `--drop ID` | The start removes this saved pass for good. It may be repeated, and needs `--data`. |

The log goes to standard error, and has each flip decision and rejected booking. A start that fails
says why, drops nothing, and exits with 1, or with 2 for a bad option.

- Keep the port on the club's own network. There's no sign-in, quota or limit on how far ahead
  members book, so anyone who can reach it can fill the schedule or take every connection.
- There's no operator's key. An unwanted pass, or one whose key is lost, stays until it's over or
  you drop it.
- Slower motors need a wider keyhole. At speeds of 300 or 400, some 400 km passes that peak at 70 to
  80 degrees are `too_fast`. With `--keyhole 2500` they're booked, but are followed less closely.
- If the clock has jumped ahead by mistake, put it right and restart. Otherwise the dish stands
  still, and passes are `too_soon`, until the mistaken time comes. With `--data`, the restart brings
  back the passes that it jumped over, unless anyone has booked or canceled since the jump, or the
  server was started under the mistaken clock.

### Parking

Without `--park`, the dish slews to the next pass as soon as it's free. With it, the dish parks
between passes, and sets off a minute before the next. With either speed under 300, it sets off
sooner if it must, so it's never late. Tell the members before you turn parking on, since their
programs will see two new states.

### Saving and stopping

With `--data`, `booked` and `canceled` are sent only once the change would survive a power cut. A
change that was never answered may be kept or not, but never in part. If a save fails, the log says
why, and the server goes on and saves again once it can. If it can't tell whether a change was
saved, it exits with 1 and doesn't answer.

At a SIGTERM or SIGINT, the server finishes a save that's under way, replies to every change that it
has kept, and exits with 0. It has five seconds: four for the save and one for its clients. After
that, or at a second SIGINT, it's killed, so a stalled disk can leave a change kept but unanswered.

The folder has a file `pass-ID` for each pass, and an index called `schedule`. Only the server's
account can read them. A full schedule takes about 60 MB, and loads in under a second.

Stop the server before you touch the folder. While the folder is moved away, every change gets
`not_saved`, even if a copy is in its place. A move during a save may be missed, and so is a change
to the files inside. To back up, copy the whole folder, and empty it before you put a backup in. A
folder from before there was `--park` still opens, but the older server can't read it afterward, so
back it up first.

### Starting again

Every pass that isn't over comes back unchanged, and the dish is where it would have been had the
server kept running. A plan is never remade, so new options apply only to new bookings and to the
dish from then on. The folder has to be writable, and not in use by another server.

| If the start says | Then |
|-|-|
| The mount can't follow or reach a pass. | The new speeds are too slow for it, and a parked dish may have further to go. Correct the speeds, or drop the pass. |
| A `pass-ID` is damaged or unreadable. | Put the file right, or drop the pass and tell its member, even if it's over. The others then come back. |
| `schedule` is damaged. | Put back a backup, or start on a new folder and tell the members. Ids may then be given again. |
| A `pass-ID` is newer than `schedule`. | If it's left from after a backup, empty the folder and put the backup in again. If it isn't the server's, move it out. |
| A pass is `not restored`. | This is a warning, and the file is removed. After a crash or a failed save, nobody was told `booked`. If you put back an older `schedule`, ask the member to book again. |

## What's proved

These hold of every plan, by the options when its pass was booked.
- A flip adds 18000 to the azimuth, modulo 36000, and takes the elevation from 18000. Flipping twice
  gives back the original.
- Neither axis has further to go between two commands than it can in that time.
- Every command is a predicted point or its flip. Only points in the keyhole are left out, and never
  the first or the last.
- If any such plan exists, the planner finds the best. It's called `flipped` just when it flips a
  point, and then every upright plan would leave out more points or have more spins. A pass that can
  be followed upright without a spin is planned just as predicted.

These hold of bookings, while the server runs.
- Accepted passes, with the slew between them, never overlap.
- A booking with a valid name and points is accepted unless it's `full`, `too_soon`, `too_fast`,
  `collides` or `not_saved`. It gets the first of those that's true, and `collides` names the
  earliest pass in the way. A word that could be read as a point is never booked as a name.
- A client that's told `booked` has a pass with its name and key, a plan for its points, and an id
  that no other pass gets. The pass stays unchanged until it's over, or is canceled with that id and
  key. The reply is `canceled` just when both are right, unless saving fails.
- A key is 16 freshly drawn random bytes. Other keys would change no reply, except to a `cancel`
  with a right key. That leaves out whether a save fails.

These hold of saving and starting again.
- With `--data`, a client is told `booked` or `canceled` only after that save has succeeded. It's
  told `not_saved` only if the save failed, and the running server's bookings then stay as they
  were.
- Turning a pass or the index into bytes, and back, changes nothing.
- The passes that come back are just those that were read and are neither over nor dropped. They're
  unchanged, the dish can follow them all, and ids go on from the highest that was saved.
- The start's check of those passes refuses only the earliest that can't be followed or reached, or
  whose id is repeated or was never given. An accepted schedule passes that check at the same
  speeds.
- A pass that was found unreadable stops the start unless it's dropped, and no dropped pass is
  refused.

These hold of the dish.
- It's at each command when its time comes, and is `tracking` a pass just while that's under way.
- It never moves faster than its limits. While the server is down those are the old speeds, unless
  the clock is behind at the restart.
- With a park direction, it's `parking` or `parked` just when it's free, and it then heads there at
  full speed. It's free if no pass is booked, or if the next is over a minute away and another
  second of parking can't make it late. It's `parked` once it's exactly there, and with no pass
  booked it stays.

No index or sum in the server's own code can go out of range, apart from its counts of connections
and bookings, which are checked as it runs. It also stops if the clock is outside the years 1970 to
9999, or if it has lost track of a connection.

## What's only tested

The proofs start at a request that has been read, and stop at a reply that has yet to be written.
They take the clock and the options as given, and stop short of the disk. The rest is only tested,
mostly by running the whole server on a simulated network, disk and clock.

- **Geometry.** Trigonometry confirms that a flip is the same part of the sky. Tests show that the
  dish moves evenly between commands, slews at full speed, and parks and sets off at the right
  second.
- **The protocol.** Tests cover reading and writing lines, which names and points are bad, and that
  `list`, `plan` and `position` report what the mount holds. They show that keys stay out of the log
  and out of what others see.
- **Connections.** Tests cover watching, slow clients, clients that act at once, and the limits on
  connections. They show that a stop replies to every change that it keeps.
- **Saving.** Tests show that what a client was told holds after kills, power cuts and failing
  disks. They cover keeping the folder private and tidy, and noticing that it has moved.
- **Starting.** Tests cover the options, the log, old folders, noticing damage, and what a failed
  start says and leaves. They show that the server starts whenever it should, with the dish in the
  right place, even after the clock has jumped.
- **Size.** test/run.stet runs the built server on real sockets, with a full schedule, many clients
  and slow readers.

`stet prove` checks the proofs, and `stet test --scripts` runs the tests. NOTES.md has the smaller
rules.
