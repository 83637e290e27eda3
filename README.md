# Daylight Turnaround Calculator

This command is for a hiker who plans to walk out and back along one trail. It reads the trail from a
GPX file, and finds the farthest point where you can turn around and still be back before sunset, with
a margin. It times the way home separately, since you have to climb whatever you went down.

## Planning a walk
Build the command, and give it your track, your times and your pace. This hiker sets out at 13:00, and
wants to be back 30 minutes before a sunset at 16:45. They walk a level kilometer in 12 minutes, and
take 10 more for each 100 m up, and 2 more for each 100 m down. Run this in the project's folder:

    stet build -o tmp/turnaround
    tmp/turnaround example/gorge.gpx --start 13:00 --sunset 16:45 --margin 30 \
      --pace 12 --climb 10 --descent 2

It prints this:

    Turn around at  46.54396, 8.00517, elevation 1142 m (between track points 22 and 23 of 31)
    Distance        5.450 km along the trail
    Reach it at     14:24, after 99 m up and 435 m down
    Turn back by    14:24 at the latest
    Back at         16:15 without a rest, 30 min before sunset

So they can walk 5.450 km, and have to start home by 14:24.

| Option | Meaning |
|-|-|
| `--start`, `--sunset` | 24-hour times on the same day |
| `--margin` | whole minutes to have left before sunset |
| `--pace` | minutes per kilometer on level ground, such as `12.5` for 12 min 30 s |
| `--climb`, `--descent` | minutes added per 100 m of climb, and of descent |
| `--min-hill` | optional: a rise or fall of fewer meters than this is jitter. The default is 10 |
| `--rest`, `--rest-every` | optional, and only together: whole minutes of each rest, and of the walking before each, from 1 to 1440 |
| `--stay` | optional: whole minutes at the turnaround, from 0 to 1440. The default is one rest, or 0 without rests |
| `--timetable` | optional: kilometers between the rows of a timetable, at least 0.1, with up to three decimal places |
| `--miles` | optional: answer in miles and feet. It changes only what's printed |

An option that takes a value is refused if it's given twice, even with the same value. `--miles` may
be repeated.

The command exits with 0 if it found a point, 1 if it says that none is safe, 2 for a bad option or
file, and 3 if the answer couldn't be written.

## A day with rests, and a timetable
This plans ten minutes' rest after every fifty and a 20-minute lunch, with a row for each kilometer:

    tmp/turnaround example/gorge.gpx --start 13:00 --sunset 16:45 --margin 30 \
      --pace 12 --climb 10 --descent 2 --rest 10 --rest-every 50 --stay 20 --timetable 1

It prints this:

    Turn around at  46.53611, 7.99843, elevation 1251 m (between track points 19 and 20 of 31)
    Distance        4.433 km along the trail
    Reach it at     14:18, after 89 m up and 316 m down
    Turn back by    14:38 at the latest
    Back at         16:15 with 40 min of rest, 30 min before sunset

    1.000 km  reach 13:15  turn back by 16:02  homeward 16:02
    2.000 km  reach 13:30  turn back by 15:41  homeward 15:41
    3.000 km  reach 13:45  turn back by 15:04  homeward 15:04
    4.000 km  reach 14:11  turn back by 14:43  homeward 14:43
    4.433 km  reach 14:18  turn back by 14:38  homeward 14:38

The way out and the way home each count their walking from 0, time for hills included. A rest that
falls due exactly on reaching a place comes after reaching it, and none is taken at the end of a way.
The stay is taken even at the trail's end. "Reach it at" includes the rests on the way out, "Turn back
by" allows for those on the way home, and "Back at" includes them all and the stay.

There's a row for each multiple below the printed distance, and one for the turnaround. Its times are
rounded down.
- `reach` is when you get there on the way out.
- `turn back by` is the last minute at which you can start home from there and keep your margin, with
  no stay, and with your walking counted from 0 there.
- `homeward` is when you get there on the way home, if you keep to the plan. For the turnaround, it's
  when your stay ends.

**If you're late,** your watch against a row's `reach` says by how much. Add that to the next row's
`reach`, and go on only if that's still before the next row's `turn back by`. Otherwise turn back
where you are, since it would be too late by the time you got there. Say that you pass 3 km at 14:15,
30 minutes late. You'll be at 4 km at 14:41, in time for its 14:43. But you'd reach the turnaround at
14:48, after its 14:38, so turn back at 4 km. If you're less late and get all the way, cut your stay
short to leave by its `turn back by`.

On the way home, go by `homeward`. There `turn back by` can be too generous, since it counts your
walking from 0, and your next rest may be due sooner.

## Miles and feet
`--miles` changes only what's printed, and of that only the distances and heights. The other options
keep their kilometers and meters, and so do the warnings and refusals. For a row at each mile, give
`--timetable 1.609`:

    tmp/turnaround example/gorge.gpx --start 13:00 --sunset 16:45 --margin 30 \
      --pace 12 --climb 10 --descent 2 --timetable 1.609 --miles

It prints this:

    Turn around at  46.54396, 8.00517, elevation 3747 ft (between track points 22 and 23 of 31)
    Distance        3.38 mi along the trail
    Reach it at     14:24, after 326 ft up and 1429 ft down
    Turn back by    14:24 at the latest
    Back at         16:15 without a rest, 30 min before sunset

    1.00 mi  reach 13:24  turn back by 15:52  homeward 15:52
    2.00 mi  reach 13:48  turn back by 15:07  homeward 15:07
    3.00 mi  reach 14:14  turn back by 14:41  homeward 14:41
    3.38 mi  reach 14:24  turn back by 14:24  homeward 14:24

Heights are to the nearest foot, and distances to the nearest hundredth of a mile. But **a distance
is rounded down where walking on to the nearest would eat into your margin,** since a few meters can
bring another rest each way. That's why the turnaround above, at 3.386 mi, shows as 3.38. The same
goes for a row whose `turn back by` would be too late from there, so a mile's row can now and then
show 0.99. Two rows may show the same distance, and a very short walk may show `0.00 mi`.

## Where it turns you around
The turnaround is the farthest safe place among the track points and the whole meters of distance
from the trailhead, counting the rests and the stay. That can leave minutes to spare, where another
meter would bring another rest. It's at least 1 m out, and a shorter track is refused.

The ground between two points is taken as an even slope, even across a gap between segments. Part of
a leg is timed by the filtered heights at its ends, and counts toward the meters up and down. Its
position is on the shortest line on the globe. The elevation that's printed is on an even slope
between the two recorded ones, and is left out if either is missing.

## Elevations
A rise or fall of at least `--min-hill` counts from its foot to its top, however gentle it is.
But a smaller dip on a longer climb is leveled, even if a hill has its foot there: 100, 120, 111 and
126 m count as 26 m up, and not 35. The same holds downhill. Other small ups and downs are leveled
too, so lower the option for clean data on rolling ground. Raise it for a noisy recording, since noise
that spans `--min-hill` is timed as hills, and jitter at a hill's foot or top counts toward its height.

A file can't show whether low humps are real. So if you give no `--min-hill`, the walk to the
turnaround and back is also timed as `--min-hill 3` would time it. If that's at least 10 minutes
longer, a warning gives the difference, rounded up. It changes neither the answer nor the exit code.
Giving any `--min-hill`, even 10, turns it off. It compares walking time alone, so it doesn't count
any further rest that the longer walk would bring.

An elevation is missing if it's left out, empty, `NaN` in any letter case, -9999 or -32768. It's
filled in on an even slope between its neighbors, or from the nearest one at either end of the
track, and you get a warning. A track with no elevations at all is refused.

So is a track whose elevations are all 0, apart from missing ones, since some programs write 0 when
they don't know. For a walk that really is at sea level, give `--climb 0 --descent 0`. A 0 among
other heights is real.

If 10 or more points in a row have the same recorded elevation, and the first and last are at least
1 km apart along the trail, the altimeter may have stuck:

    turnaround: warning: the elevation never changes from track point 7 to 31, so hills may be missed

The ground could really be that flat, so this changes neither the answer nor the exit code. It names
only the first such run, at its full length. A point with a missing elevation neither counts in a run
nor ends it. You get it whether or not there's a turnaround, but not with `--climb 0 --descent 0`. It
comes after the other warnings about the file, and before that of low hills.

## The file
It may be UTF-8, Latin-1, or UTF-16 with a byte-order mark, and the same text gets the same answer in
each. The exception is eight `ÿ` in a row, which are refused in Latin-1, where they're the same bytes
as a wiped block.

A damaged file is refused, with the line of the damage. These all count as damage:
- A comment that holds another `<!--`, or an instruction that holds another `<?`, since a mistyped end
  would hide your points up to the next one. The line is the outer one's. Other comments may hold
  `--` or whole points.
- For the same reason, a CDATA section that holds its element's end tag and then another `<![CDATA[`.
- A track point whose latitude and longitude are both exactly 0, which a receiver with no fix writes.
  Other points on the equator or the prime meridian are fine, and waypoints don't count.
- More than seven bytes of text in one gap between tracks, segments, points or a point's parts, counted
  as UTF-8 would write it. Spaces, tabs, line ends and no-break spaces don't count, even as decimal or
  hexadecimal references, such as `&#9;` or `&#x0D;`.

## Limits
- Other wrong positions and heights are still believed, and can send you too far. A stale fix gets no
  warning, and nor does an altimeter that drifts, or sticks for fewer than 10 points or under 1 km.
- A long leg gets no warning. If points are few, or were cut out, the even slope can miss a hill.
- The whole file is the way out. If it already goes out and back, or has its track twice, the
  turnaround can be on the way home.
- Distance is measured as on a map, on a sphere, which is within about 0.6% of the Earth's true
  shape. It can be 2 minutes short in a 10-hour walk, and that comes out of your margin.
- Sunset is on the start's day, so one that's earlier than the start leaves no time to walk. Where
  the sun sets after midnight, give 23:59.
- The turnaround's coordinates are rounded to five places, which can move them by most of a meter.
  Its distance in kilometers is rounded down.

## What's proved, and what's tested
The proofs run from your track and options, as they were read, to the turnaround and its timetable.
They're about runs that finish, and don't rule out a crash. A place is *safe* if turning there gets
you back with your whole margin, on the trail as the file gives it and the filter levels it.

**These things are proved.**
- The turnaround is safe, counting your rests, your stay and the climbs on the way home. No track
  point or whole meter beyond it is. If you're told that none is safe, none at least 1 m out is.
- Each "turn back by" is the last minute at which you can start home and keep your margin, with your
  walking counted from 0 there. The time back is rounded up, and the other times down, by less than a
  minute. If you keep to the plan, you're never at a row later than the minute of its `turn back by`.
- Jitter alone makes no hill: each step up or down that's timed is part of a slope of at least
  `--min-hill`. A real hill counts from its foot to its top, except that a smaller dip on a longer
  climb is leveled, as is such a bump on a descent. No elevation is moved by as much as `--min-hill`.
- It's safe to turn anywhere up to a distance that's worked out in miles. The exception is a later
  track point at exactly the turnaround's distance, which may be at another height.
- You're warned of low hills and of a stuck altimeter whenever "Elevations" says so, and no hike is
  planned on a track whose elevations are all 0, unless hills take no time.

**These things are only tested.**
- Reading the options and the file is tested, and that includes leaving out waypoints and extensions,
  and refusing damage. Damage that leaves the tags in order can go unnoticed, such as a changed digit,
  or points that were cut out or replaced by spaces.
- The length of a leg on the globe is tested, though every run checks that none is negative. So is the
  agreement of the program's units with the options' minutes, kilometers and meters.
- The printed words and figures are tested, including the position, the elevation and the meters up
  and down. So is the rule that `--miles` changes no printed coordinate, time or warning.
- Tests alone show that a good file gets an answer, that you're warned of missing elevations and of
  gaps, and that each warning comes only when it's due, and in its order.

The tests compare all that's printed with a slow model on random tracks, damage sample files at every
position, and run a track of a million points and the longest timetable that the options allow.

## Working on it
Start at `main` in src/main.stet, which shows the command's steps. NOTES.md has the rules that must
always hold. A module's tests are in it or beside it. Those of the whole command are in src/tests/,
with a file for each subject. To check a change, run `stet prove --thorough`, and then
`stet test --thorough --scripts`.
