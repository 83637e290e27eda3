# Daylight Turnaround Calculator

A command that reads a GPX track, and finds the farthest point where you can turn around and still
be back before sunset, with a margin. It times the way home separately, since what you went down you
have to climb.

    stet build -o tmp/turnaround
    tmp/turnaround example/gorge.gpx --start 13:00 --sunset 16:45 --margin 30 \
      --pace 12 --climb 10 --descent 2

prints

    Turn around at  46.54200, 8.00394, elevation 1177 m (track point 22 of 31)
    Distance        5.212 km along the trail
    Reach it at     14:20, after 99 m up and 400 m down
    Turn back by    14:30 at the latest
    Back at         16:06 without a rest, 39 min before sunset

| Option | Meaning |
|-|-|
| `--start`, `--sunset` | 24-hour times on the same day |
| `--margin` | whole minutes to have left before sunset |
| `--pace` | minutes per kilometer on level ground, such as `12.5` for 12 min 30 s |
| `--climb`, `--descent` | minutes added per 100 m of climb, and of descent |
| `--min-hill` | optional: a rise or fall of fewer meters than this is jitter. The default is 10 |

It exits with 0 if it found a point, 1 if it says that none is safe, 2 for a bad option or file, and
3 if the answer couldn't be written.

## Elevations
A rise or fall of at least `--min-hill` counts from its foot to its top, however gentle it is.
Smaller ups and downs are leveled, so lower the option for clean data on rolling ground, and raise it
for a noisy recording.

A missing elevation is filled in on an even slope between its neighbors, or from the nearest one at
either end of the track, and you get a warning. A track with no elevations at all is refused.

## What's proved, and what's tested
These are proved for the trail's profile, which is its distances and its filtered elevations:
- At the pace given, the chosen point gets you back with the whole margin, even if you wait there
  until the time to turn back. Each leg home is timed in the direction that you walk it.
- No later track point is safe, and none is chosen only if no point beyond the trailhead is safe.
- The time to reach it is rounded down, and the time back is rounded up, by less than a minute.

These are proved of the filter:
- It moves no elevation by as much as `--min-hill`.
- A track whose elevations all differ by less than that comes out level.

The rest is only tested. That includes reading the options and the GPX file, measuring distances,
filling in elevations and printing the answer. It also includes that every real hill counts in full
and that jitter on a hilly track adds nothing, which are compared with a slow model. The whole
command is compared with a model too, and is run on a track of a million points.
