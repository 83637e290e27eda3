# Reviews

## 2027-01-06, at c251b38
**No bug found.** The gaps below are for the owner to decide.

### What was tried, on the built program
- 6,000 drawn hikes against a separate model in exact fractions, with poles, the date line, repeated
  points, missing elevations, rests, stays, timetables and both kinds of units. Every answer, exit
  code and warning of low hills agreed. So did the 16 examples and the ticket's 8 cases.
- Tracks inside comments, CDATA, extensions and other namespaces, one GPX file inside another, the
  same file or track twice, odd ways to write a number, five encodings, and a million nested elements.
- The example cut short at every byte, read through a link and a pipe, a file replaced during a run,
  the program piped into itself, and a full disk.
- The edges of the options, rates and margins near the largest that they can hold, a million points,
  and the longest timetable. Nothing panicked, or took more than seconds.

### Gaps that could hurt a hiker
README.md or NOTES.md allows each of these. The worst are first. Unless a case says otherwise, it has
`--start 13:00 --sunset 16:45 --margin 30 --pace 12 --climb 10 --descent 2`, and gets no warning.

1. **Low hills can bring a rest each way without the warning.** Take a 10 km track at 100 m, with four
   9 m humps in its first 2 km, and `--sunset 15:45 --rest 30 --rest-every 60 --stay 0`. It says
   5.000 km, back at 15:00. The humps add under 9 minutes of walking, which is too little for the
   warning, but also two rests. Timed with `--min-hill 3`, that walk ends at 16:09, 24 minutes after
   sunset. The ticket on rests asked for walking time alone. Should the warning count rests after all?
2. **Other placeholders for heights are believed.** With every elevation of example/gorge.gpx set to
   -1, it says the trail's end, back at 15:59. The real walk ends at 17:41. With every elevation but
   the last set to 0, it says 7.223 km, where 5.450 km is safe. Should heights that never change, or
   that are nearly all 0, get a warning?
3. **A recording that wanders overstates the distance that's safe.** Take 4 km of level ground and then
   4 km that drop 1,000 m, which gives 5.833 km. Put 900 points of standing at the trailhead before it,
   scattered by about a meter, and it says 6.732 km. The coordinates are safe, but a hiker who walks
   that far by a map or a watch is back at 17:04. NOTES.md says only that the trail gets longer.
4. **A lost point hides its hill.** With points 3 km apart at 1000, 600, 1000 and 1000 m, it says
   4.875 km. With the second replaced by spaces, it says 8.125 km, and that walk ends at 17:51. The
   owner has already settled that a long leg gets no warning.
5. **A row's `turn back by` isn't safe on the way home.** On level ground with `--sunset 17:00
   --rest 30 --rest-every 60 --stay 0 --timetable 1`, the 5 km row says 15:30. A hiker who passes it
   then on the way home has a rest still to come, and is back at 17:00 with no margin. README.md says
   so, but the timetable that the hiker carries doesn't.
6. **A distance can't tell apart points at the same position.** With points at 0 m and 8,046.7195 m
   out, both at 1000 m, and a third at the second's position at 800 m, `--miles` says 5.00 mi, back at
   16:14. From the third, also at 5.00 mi, it's 16:38. Only the first line says which is meant.

These two err on the safe side:

7. **Ordinary noise adds up to hills on a long recording.** On level ground with a point every 1.4 m,
   8.125 km is safe. Independent normal errors in height with a deviation of 2 m gave 5.974 km and
   210 m up, and of 3 m gave 1.953 km, since the rare extremes are 10 m apart. The warning of low
   hills is printed, and ends by advising a higher `--min-hill` for a noisy recording.
8. **`--miles` isn't always the nearest hundredth, which the ticket asks for.** The example's 3.386 mi
   shows as 3.38. This is the open question in NOTES.md, and its reason holds: in its case, a walk to
   3.11 mi does end after sunset.

## 2027-01-06, a second review, at 16dde40
**Two bugs found,** both in reading the file. Unless a case says otherwise, it has
`--start 13:00 --sunset 16:45 --margin 30 --pace 12 --climb 10 --descent 2`, and gets no warning.
With those, example/gorge.gpx gives 5.450 km, and a walk to its end and back ends at 17:41.

### Bugs
1. **A comment with a mistyped end hides every point up to the next comment, and the hiker is sent
   too far.** Add two comments to the example, the first with a dash missing:

       sed -e '7i <!-- the car park ->' -e '27i <!-- the last descent -->' example/gorge.gpx

   - The right answer is a refusal, with exit code 2. NOTES.md's rule 6 says that a damaged file is
     refused instead of being read in part. Unlike the damage that README.md says can go unnoticed,
     this can be told from a good file: it isn't well-formed XML, and Python's parser refuses it at
     line 28.
   - The program leaves out the first 20 of the 31 points, exits with 0, and prints this. Those are
     the coordinates of the trail's end, so the hiker is home 56 minutes after sunset.

         Turn around at  46.56000, 7.99674, elevation 821 m (track point 11 of 11, the trail's end)
         Distance        2.473 km along the trail
         Reach it at     13:37, after 0 m up and 400 m down
         Turn back by    15:05 at the latest
         Back at         14:48 without a rest, 117 min before sunset

   - Points are also lost after a comment that ends in `-- >`, `--`, `>`, `—>` or `--!>`, and from
     the middle or the end of the track. With `-->`, the answer is right.
2. **Blank space between points can get a good file refused.** This one is minor. Save the example as
   Latin-1, with its points indented by three no-break spaces:

       LC_ALL=C sed -e 's/UTF-8/ISO-8859-1/' -e 's/^      /\xa0\xa0\xa0/' example/gorge.gpx

   - The right answer is 5.450 km, which the same text gets in UTF-8 and UTF-16. NOTES.md allows
     Latin-1, and between points "blank space and up to seven bytes of other text". These are three
     bytes, whichever they count as.
   - The program exits with 2, saying `6:13: expected a tag, but found text`.
   - It also refuses `ééé` after a point in Latin-1. In UTF-8, it refuses blank space that's written
     as `&#x0D;&#x0A;`, `&#9;&#9;` or `&#32;&#32;`, though it accepts `&#xD;&#xA;`.

### What else was tried, on the built program
- 12,000 copies of the example with metadata, a route, times and extensions, whose tags were cut,
  copied, moved, wrapped or mistyped, against Python's XML parser. None panicked, and the 1,293 that
  both accepted gave the same answer as the parser's points did.
- About 65 odd spellings of options and values, such as `--pace 12:30` and `--timetable 1,609`, and 30
  odd file names. Each was read as written or plainly refused. Closed input, output and error too.
- A 100 MB name, a number of 20 million digits, 300,000 namespaces, three million comments, a million
  empty segments, and a million points in UTF-16 or with two elevations in all. None took 2 seconds.
- README.md's advice for a late hiker, followed in exact fractions through 1,500 drawn timetables on
  level ground. Going on by it never cost as much as a minute of the margin.

### More gaps that could hurt a hiker
These are for the owner to decide, and aren't in the first review's list. The worst are first.

1. **A bad first position hides the real hills.** Put a point at latitude 0, longitude 0 and 0 m before
   the example's, as a receiver with no fix may. It says 8.113 km, at sea, and a hiker who goes by the
   distance walks the whole trail. A stale fix at 46.48, 8.0 and 1478.4 m looks more believable: its
   coordinates are safe, but its 6.187 km ends at 16:49. A long leg gets no warning, as settled.
2. **Heights that stop partway are timed as level.** With no elevations after the example's point 7, it
   says the trail's end, back at 16:05, and warns that hills may be missed. If they instead stay at
   point 7's 1527.1 m, as from a stuck altimeter, it gives the same times with no warning.
3. **Two slips in typing are taken at their word.** `--start 1:00`, meant as the afternoon, gives the
   trail's end, though its "Reach it at 02:54" shows the slip. An option that's given twice takes its
   last value, so a leftover `--sunset 20:00` does too, and the answer doesn't say which sunset it used.
4. **Real hills are cut short where each starts in a small dip.** Take points 100 m apart that rise 15 m
   and fall 9 m in turn, with `--min-hill 10`. It says 7.023 km and 220 m up, after 35 rises of 15 m,
   and that walk ends at 17:30. With no `--min-hill`, it warns of the 75 minutes. README.md's part on
   what's proved allows this, but its "Elevations" and NOTES.md's rule 5 promise foot to top.
5. **With rests, the sphere and the rounded coordinates can cost far more than README.md's "Limits"
   suggests.** On level ground with `--sunset 15:45 --rest 30 --rest-every 60 --stay 0`, it says
   5.000 km, back at 15:00. From 46, 8 toward 46.1, 8, the printed 46.04497 is 0.4 m beyond that. From
   60, 8 toward 60, 8.2, the printed place is 5.018 km out on the Earth's true shape. Either brings a
   rest each way, and ends at 16:01, for a hiker who rests strictly and overlooks "Turn back by". It's
   the case for which miles are rounded down. Should the coordinates be rounded toward home too?
6. **One bad reading can turn the hiker back late,** though NOTES.md says early. With the example's
   point 23 read 36 m too high, at 1177.4 m, it says 5.519 km, and that walk ends at 16:19.
