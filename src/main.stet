// The command, from its options to its exit code.
part options

import cli
import io
import system
import ./altimeter
import ./clock { ClockTime }
import ./gpx { Track }
import ./plan { Turnaround }
import ./report
import ./resting { Rests, Span }
import ./trail
import ./walking { Minutes, Pace, Rate, Station, distances_never_fall, millimeters_per_meter }

const found: u8 = 0
const none_is_safe: u8 = 1
const bad_input: u8 = 2
const output_lost: u8 = 3

fn main() -> u8 {
  claim looks_for_stuck_altimeter()
  claim warns_of_stuck_altimeter()
  claim warns_of_low_hills()
  claim if result == found { has_timed_low_hills() }
  claim if result == found { has_printed_turnaround() }
  claim if result == none_is_safe { has_printed_that_none_is_safe() }

  options = cli.read<Options>("turnaround", reject_repeats: true) catch e { return cli.report(e) }
  hike = options.hike()
  (track, profile) = read_trail(options, hike.pace) catch e {
    return complain(bad_input, e.message)
  }

  choice = plan.last_safe_turnaround(hike, profile)
  give_warnings(options, hike.pace, track, profile, choice)
  (answer, exit_code) = match choice {
    some(turn) => (describe(turn, options, hike, track, profile), found)
    none => (report.no_turnaround(hike), none_is_safe)
  }

  io.write_stdout(answer) catch e { return complain(output_lost, "the answer was lost: {e}") }
  exit_code
}

type Refusal { message: Text }

fn read_trail(options: Options, pace: Pace) -> (Track, List<Station>) {
  claim if succeeds { trail.has_distances_of(result.0.points, result.1) }
  claim if succeeds { distances_never_fall(result.1) and result.1[0].distance == 0 }

  name = options.file.text()
  contents = io.read(options.file.path()) catch e { fail Refusal { message: "{e.unquoted()}" } }
  track = gpx.read(contents) catch e {
    fail Refusal { message: "{name}:{e.line}:{e.column}: {e.message}" }
  }

  min_hill = (options.min_hill else default_min_hill) * millimeters_per_meter
  profile = trail.timeable_profile(track.points, min_hill, pace) catch e {
    fail Refusal { message: "{name}: {e.message}" }
  }

  (track, profile)
}

// Says where the times rest on a guess about the ground. These are all the warnings, in their
// order.
fn give_warnings(
  options: Options,
  pace: Pace,
  track: Track,
  profile: [Station],
  choice: Turnaround?,
) {
  proved require trail.has_distances_of(track.points, profile), distances_never_fall(profile)
  proved require if choice is some(turn) { walking.is_on_trail(profile, turn.place) }

  claim (altimeter.stuck_run called) == (pace.climb > 0 or pace.descent > 0)
  claim (plan.minutes_leveled called) == (options.min_hill is none and choice is not none)
  claim warns_of_stuck_altimeter()
  claim warns_of_low_hills()

  missing = track.points.count(point => point.elevation is none)
  if missing > 0 { warn(report.missing_elevations(missing, track.points.size)) }
  if track.segments > 1 { warn(report.joined_segments(track.segments)) }
  if not pace.ignores_hills() and altimeter.stuck_run(track.points, profile) is some(run) {
    warn(report.stuck_altimeter(run))
  }

  if options.min_hill is none
      and choice is some(turn)
      and plan.minutes_leveled(pace, profile, finer_profile(track), turn.place) is some(minutes) {
    warn(report.low_hills(default_min_hill, minutes))
  }
}

fn finer_profile(track: Track) -> List<Station> {
  trail.profile(track.points, doubtful_min_hill * millimeters_per_meter) catch _ {
    panic("whether a track is refused doesn't depend on the smallest hill")
  }
}

// The report on the turnaround, and then its timetable if one was asked for.
fn describe(
  turn: Turnaround,
  options: Options,
  hike: plan.Hike,
  track: Track,
  profile: [Station],
) -> Text {
  proved require plan.is_safe_turnaround(hike, profile, turn.place)
  proved require distances_never_fall(profile), profile[0].distance == 0

  claim is_whole_report(result, options)

  var text = report.turnaround(hike, track, profile, turn, options.units())
  if options.timetable is some(spacing) {
    rows = plan.timetable(hike, profile, turn.place, spacing.units)
    text.add(report.timetable(hike, profile, rows, options.units()))
  }

  text
}

fn warn(message: Str) { io.print_error("turnaround: warning: {message}") }

fn complain(exit_code: u8, message: Str) -> u8 {
  io.report(exit_code, "turnaround: {system.unquoted_line(message)}")
}

// The rest of this file is what's proved of the whole command. First come the terms of main's own
// claims, and then the rules on what each of its steps is given.

// Unless hills take no time, a track that a hike is planned on is searched for a stuck altimeter.
spec fn looks_for_stuck_altimeter() -> Bool {
  every plan.last_safe_turnaround(hike, _) returned _ {
    (altimeter.stuck_run called) == (hike.pace.climb > 0 or hike.pace.descent > 0)
  }
}

spec fn warns_of_stuck_altimeter() -> Bool {
  after altimeter.stuck_run(_, _) returned some(run) {
    any report.stuck_altimeter(said) returned warning { said == run and warn(warning) called }
  }
}

// Unless the hiker chose the smallest hill, the walk is timed again with lower hills.
spec fn has_timed_low_hills() -> Bool {
  any cli.read<Options>(_, _, _, _, _) returned options {
    (options.min_hill is none) == (plan.minutes_leveled called)
  }
}

// If that's much longer, they're warned.
spec fn warns_of_low_hills() -> Bool {
  after plan.minutes_leveled(_, _, _, _) returned some(minutes) {
    any report.low_hills(_, said) returned warning { said == minutes and warn(warning) called }
  }
}

spec fn has_printed_turnaround() -> Bool {
  any cli.read<Options>(_, _, _, _, _) returned options {
    io.printed() is some(printed) and is_whole_report(printed, options)
  }
}

spec fn is_whole_report(text: [u8], options: Options) -> Bool {
  any report.turnaround(_, _, _, _, _) returned answer {
    if options.timetable is none {
      text == answer.bytes
    } else {
      any report.timetable(_, _, _, _) returned rows { text == answer.bytes + rows.bytes }
    }
  }
}

spec fn has_printed_that_none_is_safe() -> Bool {
  plan.last_safe_turnaround returned none
    and any report.no_turnaround(_) returned answer { io.printed() == answer.bytes }
}

spec fn is_as_asked(hike: plan.Hike, options: Options) -> Bool {
  hike.start == options.start
    and hike.sunset == options.sunset
    and hike.margin == options.margin
    and hike.pace.level == options.pace
    and hike.pace.climb == options.climb
    and hike.pace.descent == options.descent
    and hike.rests?.length == options.rest
    and hike.rests?.interval == options.rest_every
    and hike.stay == (options.stay else options.rest else 0)
}

// Each profile is made from the whole track.
claim before gpx.read(file) {
  any io.read(_, _) returned contents { contents == file }
}

claim before trail.profile(points, _) {
  any gpx.read(_) returned track { identical(track.points, points) }
}

// The turnaround is chosen with the hiker's own times, pace, rests and smallest hill.
claim before plan.last_safe_turnaround(hike, profile) {
  any cli.read<Options>(_, _, _, _, _) returned options {
    is_as_asked(hike, options) and any trail.profile(_, min_hill) returned stations {
      stations == profile and min_hill == (options.min_hill else 10) * 1000
    }
  }
}

// Unless hills take no time, a hike is only planned on a track that has a height other than 0.
claim before plan.last_safe_turnaround(hike, _) {
  (hike.pace.climb == 0 and hike.pace.descent == 0) or any gpx.read(_) returned track {
    any point in track.points { point.elevation is some(height) and height != 0 }
  }
}

// The search for a stuck altimeter is on the track's own profile.
claim before altimeter.stuck_run(points, profile) {
  any trail.profile(same, _) returned stations { identical(same, points) and stations == profile }
}

// Low hills are judged on the chosen walk, against the profile with hills from 3 m.
claim before plan.minutes_leveled(pace, profile, finer, place) {
  (any trail.profile(_, min_hill) returned stations { stations == finer and min_hill == 3000 })
    and any plan.last_safe_turnaround(hike, stations) returned choice {
      hike.pace == pace and stations == profile and choice?.place == place
    }
}

// The answer is worded from the choice of turnaround.
claim before report.turnaround(hike, track, profile, turn, _) {
  (any gpx.read(_) returned read { identical(read, track) })
    and any plan.last_safe_turnaround(asked, stations) returned choice {
      asked == hike and stations == profile and choice == turn
    }
}

claim before report.no_turnaround(hike) {
  any plan.last_safe_turnaround(asked, _) returned choice { asked == hike and choice is none }
}

// So is the timetable, at the spacing that was asked for.
claim before plan.timetable(hike, profile, end, spacing) {
  (any cli.read<Options>(_, _, _, _, _) returned options { options.timetable?.units == spacing })
    and any plan.last_safe_turnaround(asked, stations) returned choice {
      asked == hike and stations == profile and choice?.place == end
    }
}

claim before report.timetable(_, profile, rows, _) {
  any plan.timetable(_, stations, _, _) returned made { stations == profile and made == rows }
}

// Both are in miles and feet exactly when that was asked for.
claim before report.turnaround(_, _, _, _, units) {
  any cli.read<Options>(_, _, _, _, _) returned options { options.miles == (units is :imperial) }
}

claim before report.timetable(hike, _, _, units) {
  any report.turnaround(asked, _, _, _, same) returned _ { asked == hike and same == units }
}
