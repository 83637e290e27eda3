#!/bin/sh
# Runs the built program, $PROGRAM, on a very long and noisy track, and checks its exit codes.
set -eu

# A million points, about 11 cm apart, on 111 km of level ground with up to 4 m of jitter either way.
awk 'BEGIN {
  print "<gpx><trk><trkseg>"
  for (i = 0; i < 1000000; i++)
    printf "<trkpt lat=\"%.6f\" lon=\"8\"><ele>%d</ele><extensions><hr>120</hr></extensions></trkpt>\n",
      46 + i / 1000000, 496 + i * 7 % 9
  print "</trkseg></trk></gpx>"
}' > long.gpx

hiker='--start 08:00 --margin 30 --pace 12'

# Takes the exit code to expect, the file, the sunset and any other options.
run() {
  wanted=$1 file=$2 sunset=$3 code=0
  shift 3
  "$PROGRAM" "$file" $hiker --sunset "$sunset" --climb 10 --descent 2 "$@" 2> err || code=$?
  [ "$code" = "$wanted" ] ||
    { echo "expected exit code $wanted, but got $code: $(cat err)" >&2; exit 1; }
}

expect_text() {
  grep -qF -- "$2" "$1" || { echo "expected '$2' in $1, but got: $(cat "$1")"; exit 1; }
}

# Eight hours at 5 km/h are 20 km each way, which is just over 179,864 steps of 111.195 mm.
run 0 long.gpx 16:30 > out
expect_text out 'between track points 179865 and 179866 of 1000000'
expect_text out '20.000 km along the trail'
expect_text out '12:00, after 0 m up and 0 m down'
expect_text err 'ups and downs under 10 m would add'

# Three hours each way have two rests, and one meter more would bring a third.
run 0 long.gpx 16:30 --rest 10 --rest-every 60 --stay 70 --timetable 0.1 > out
expect_text out '15:50 with 110 min of rest, 40 min before sunset'
expect_text out ' 0.100 km  reach 08:01  turn back by 15:58  homeward 15:48'
expect_text out '15.000 km  reach 11:20  turn back by 12:40  homeward 12:30'
[ "$(grep -c homeward out)" = 150 ]

# Those 20 km are 12.427 mi, and there's no time to walk on to 12.43.
run 0 long.gpx 16:30 --timetable 1.609 --miles > out
expect_text out '12.42 mi along the trail'
expect_text out '12:00, after 0 ft up and 0 ft down'
expect_text out ' 1.00 mi  reach 08:19  turn back by 15:40  homeward 15:40'
[ "$(grep -c homeward out)" = 13 ]

run 1 long.gpx 08:30 > out
expect_text out 'No safe turnaround'

# The same track in Latin-1, with odd blank space and an altimeter that sticks at its second point.
LC_ALL=C sed -e '3,$s/<ele>[0-9]*/<ele>500/' -e "s/^<trkpt/$(printf '\240\240\240')\&#x09;&/" \
  long.gpx > stuck.gpx
run 0 stuck.gpx 16:30 > out
expect_text out '20.000 km along the trail'
expect_text err 'never changes from track point 2 to 1000000,'

head -n 1000 long.gpx > cut.gpx
run 2 cut.gpx 16:30 > out
expect_text err 'the file ends before </trkseg>'

if [ -w /dev/full ]; then
  echo '</trkseg></trk></gpx>' >> cut.gpx
  run 3 cut.gpx 16:30 > /dev/full
  expect_text err 'the answer was lost'
fi

# The longest timetable there can be: a whole day at the fastest pace, to and fro across the Earth.
awk 'BEGIN {
  print "<gpx><trk><trkseg>"
  for (i = 0; i <= 40; i++) printf "<trkpt lat=\"0\" lon=\"%d\"><ele>5</ele></trkpt>\n", i % 2 ? 180 : 1
  print "</trkseg></trk></gpx>"
}' > far.gpx
hiker='--start 00:00 --margin 0 --pace 0.001'
run 0 far.gpx 23:59 --timetable 0.1 |
  awk 'END { print NR - 6 " rows, to " $0 }' > out
expect_text out '7195000 rows, to 719500.000 km  reach 11:59  turn back by 11:59  homeward 11:59'

run 0 far.gpx 23:59 --timetable 0.1 --miles |
  awk 'END { print NR - 6 " rows, to " $0 }' > out
expect_text out '7195000 rows, to 447076.57 mi  reach 11:59  turn back by 11:59  homeward 11:59'
