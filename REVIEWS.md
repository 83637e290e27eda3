# Reviews

## 2027-01-06, at c251b38
**No bug found.** The gaps below are for the owner to decide.

### What was tried, on the built program
- 6,000 drawn hikes against a separate model in exact fractions, with poles, the date line, repeated
  points, missing elevations, rests, stays, timetables and both kinds of units. Every answer, exit
  code and warning of low hills agreed. So did the 16 examples and the ticket's 8 cases.
- Tracks inside comments, CDATA, extensions and other namespaces, one GPX file inside another, the
  same file or track twice, odd ways to write a number, five encodings, and a million nested elements.
- The example cut short at every byte, read through a link and a pipe, a file replaced during a run,
  the program piped into itself, and a full disk.
- The edges of the options, rates and margins near the largest that they can hold, a million points,
  and the longest timetable. Nothing panicked, or took more than seconds.

### Gaps that could hurt a hiker
README.md or NOTES.md allows each of these. The worst are first. Unless a case says otherwise, it has
`--start 13:00 --sunset 16:45 --margin 30 --pace 12 --climb 10 --descent 2`, and gets no warning.

1. **Low hills can bring a rest each way without the warning.** Take a 10 km track at 100 m, with four
   9 m humps in its first 2 km, and `--sunset 15:45 --rest 30 --rest-every 60 --stay 0`. It says
   5.000 km, back at 15:00. The humps add under 9 minutes of walking, which is too little for the
   warning, but also two rests. Timed with `--min-hill 3`, that walk ends at 16:09, 24 minutes after
   sunset. The ticket on rests asked for walking time alone. Should the warning count rests after all?
2. **Other placeholders for heights are believed.** With every elevation of example/gorge.gpx set to
   -1, it says the trail's end, back at 15:59. The real walk ends at 17:41. With every elevation but
   the last set to 0, it says 7.223 km, where 5.450 km is safe. Should heights that never change, or
   that are nearly all 0, get a warning?
3. **A recording that wanders overstates the distance that's safe.** Take 4 km of level ground and then
   4 km that drop 1,000 m, which gives 5.833 km. Put 900 points of standing at the trailhead before it,
   scattered by about a meter, and it says 6.732 km. The coordinates are safe, but a hiker who walks
   that far by a map or a watch is back at 17:04. NOTES.md says only that the trail gets longer.
4. **A lost point hides its hill.** With points 3 km apart at 1000, 600, 1000 and 1000 m, it says
   4.875 km. With the second replaced by spaces, it says 8.125 km, and that walk ends at 17:51. The
   owner has already settled that a long leg gets no warning.
5. **A row's `turn back by` isn't safe on the way home.** On level ground with `--sunset 17:00
   --rest 30 --rest-every 60 --stay 0 --timetable 1`, the 5 km row says 15:30. A hiker who passes it
   then on the way home has a rest still to come, and is back at 17:00 with no margin. README.md says
   so, but the timetable that the hiker carries doesn't.
6. **A distance can't tell apart points at the same position.** With points at 0 m and 8,046.7195 m
   out, both at 1000 m, and a third at the second's position at 800 m, `--miles` says 5.00 mi, back at
   16:14. From the third, also at 5.00 mi, it's 16:38. Only the first line says which is meant.

These two err on the safe side:

7. **Ordinary noise adds up to hills on a long recording.** On level ground with a point every 1.4 m,
   8.125 km is safe. Independent normal errors in height with a deviation of 2 m gave 5.974 km and
   210 m up, and of 3 m gave 1.953 km, since the rare extremes are 10 m apart. The warning of low
   hills is printed, and ends by advising a higher `--min-hill` for a noisy recording.
8. **`--miles` isn't always the nearest hundredth, which the ticket asks for.** The example's 3.386 mi
   shows as 3.38. This is the open question in NOTES.md, and its reason holds: in its case, a walk to
   3.11 mi does end after sunset.
