// The command, from its options to its exit code.
part options

import cli
import io
import system
import ./altimeter
import ./clock { ClockTime }
import ./gpx { Track }
import ./plan { Turnaround }
import ./report
import ./resting { Rests, Span }
import ./trail
import ./walking { Minutes, Pace, Rate, Station, millimeters_per_meter }

const found: u8 = 0
const none_is_safe: u8 = 1
const bad_input: u8 = 2
const output_lost: u8 = 3

fn complain(exit_code: u8, message: Str) -> u8 {
  io.report(exit_code, "turnaround: {system.unquoted_line(message)}")
}

fn warn(message: Str) { io.print_error("turnaround: warning: {message}") }

spec fn is_as_asked(hike: plan.Hike, options: Options) -> Bool {
  hike.start == options.start
    and hike.sunset == options.sunset
    and hike.margin == options.margin
    and hike.pace.level == options.pace
    and hike.pace.climb == options.climb
    and hike.pace.descent == options.descent
    and hike.rests?.length == options.rest
    and hike.rests?.interval == options.rest_every
    and hike.stay == (options.stay else options.rest else 0)
}

fn main() -> u8 {
  // Each profile is made from the whole track.
  claim before gpx.read(file) {
    any io.read(_, _) returned contents { contents == file }
  }

  claim before trail.profile(points, _) {
    any gpx.read(_) returned track { identical(track.points, points) }
  }

  // The turnaround is chosen with the hiker's own times, pace, rests and smallest hill.
  claim before plan.last_safe_turnaround(hike, profile) {
    any cli.read<Options>(_, _, _, _, _) returned options {
      is_as_asked(hike, options) and any trail.profile(_, min_hill) returned stations {
        stations == profile and min_hill == (options.min_hill else 10) * 1000
      }
    }
  }

  // Unless hills take no time, a hike is only planned on a track that has a height other than 0.
  claim before plan.last_safe_turnaround(hike, _) {
    (hike.pace.climb == 0 and hike.pace.descent == 0) or any gpx.read(_) returned track {
      any point in track.points { point.elevation is some(height) and height != 0 }
    }
  }

  // Unless hills take no time, that track is searched for a stuck altimeter, and the hiker is
  // warned.
  claim every plan.last_safe_turnaround(hike, _) returned _ {
    (altimeter.stuck_run called) == (hike.pace.climb > 0 or hike.pace.descent > 0)
  }

  claim before altimeter.stuck_run(points, profile) {
    any trail.profile(same, _) returned stations { identical(same, points) and stations == profile }
  }

  claim after altimeter.stuck_run(_, _) returned some(run) {
    any report.stuck_altimeter(said) returned warning { said == run and warn(warning) called }
  }

  // Unless the hiker chose the smallest hill, the same walk is timed again with hills from 3 m.
  claim if result == found {
    any cli.read<Options>(_, _, _, _, _) returned options {
      (options.min_hill is none) == (plan.minutes_leveled called)
    }
  }

  claim before plan.minutes_leveled(pace, profile, finer, place) {
    (any trail.profile(_, min_hill) returned stations { stations == finer and min_hill == 3000 })
      and any plan.last_safe_turnaround(hike, stations) returned choice {
        hike.pace == pace and stations == profile and choice?.place == place
      }
  }

  // If that's much longer, they're warned.
  claim after plan.minutes_leveled(_, _, _, _) returned some(minutes) {
    any report.low_hills(_, said) returned warning { said == minutes and warn(warning) called }
  }

  // The answer is worded from that choice, and the exit code agrees with it.
  claim before report.turnaround(hike, track, profile, turn, _) {
    (any gpx.read(_) returned read { identical(read, track) })
      and any plan.last_safe_turnaround(asked, stations) returned choice {
        asked == hike and stations == profile and choice == turn
      }
  }

  claim before report.no_turnaround(hike) {
    any plan.last_safe_turnaround(asked, _) returned choice { asked == hike and choice is none }
  }

  // So is the timetable, at the spacing that was asked for.
  claim before plan.timetable(hike, profile, end, spacing) {
    (any cli.read<Options>(_, _, _, _, _) returned options { options.timetable?.units == spacing })
      and any plan.last_safe_turnaround(asked, stations) returned choice {
        asked == hike and stations == profile and choice?.place == end
      }
  }

  claim before report.timetable(_, profile, rows, _) {
    any plan.timetable(_, stations, _, _) returned made { stations == profile and made == rows }
  }

  // Both are in miles and feet exactly when that was asked for.
  claim before report.turnaround(_, _, _, _, units) {
    any cli.read<Options>(_, _, _, _, _) returned options { options.miles == (units is :imperial) }
  }

  claim before report.timetable(hike, _, _, units) {
    any report.turnaround(asked, _, _, _, same) returned _ { asked == hike and same == units }
  }

  claim if result == found {
    any cli.read<Options>(_, _, _, _, _) returned options {
      any report.turnaround(_, _, _, _, _) returned answer {
        if options.timetable is none {
          io.printed() == answer.bytes
        } else {
          any report.timetable(_, _, _, _) returned rows {
            io.printed() == answer.bytes + rows.bytes
          }
        }
      }
    }
  }

  claim if result == none_is_safe {
    plan.last_safe_turnaround returned none
      and any report.no_turnaround(_) returned answer { io.printed() == answer.bytes }
  }

  options = cli.read<Options>("turnaround", reject_repeats: true) catch e { return cli.report(e) }
  name = options.file.text()
  contents = io.read(options.file.path()) catch e { return complain(bad_input, "{e.unquoted()}") }
  track = gpx.read(contents) catch e {
    return complain(bad_input, "{name}:{e.line}:{e.column}: {e.message}")
  }

  min_hill = (options.min_hill else default_min_hill) * millimeters_per_meter
  hike = options.hike()
  profile = trail.timeable_profile(track.points, min_hill, hike.pace) catch e {
    return complain(bad_input, "{name}: {e.message}")
  }

  choice = plan.last_safe_turnaround(hike, profile)
  give_warnings(options, hike.pace, track, profile, choice)

  (answer, exit_code) = match choice {
    some(turn) => {
      var text = report.turnaround(hike, track, profile, turn, options.units())
      if options.timetable is some(spacing) {
        rows = plan.timetable(hike, profile, turn.place, spacing.units)
        text.add(report.timetable(hike, profile, rows, options.units()))
      }

      (text, found)
    }
    none => (report.no_turnaround(hike), none_is_safe)
  }

  io.write_stdout(answer) catch e { return complain(output_lost, "the answer was lost: {e}") }
  exit_code
}

// Says where the times rest on a guess about the ground. These are all the warnings, in their
// order.
fn give_warnings(
  options: Options,
  pace: Pace,
  track: Track,
  profile: [Station],
  choice: Turnaround?,
) {
  missing = track.points.count(point => point.elevation is none)
  if missing > 0 { warn(report.missing_elevations(missing, track.points.size)) }
  if track.segments > 1 { warn(report.joined_segments(track.segments)) }
  if not pace.ignores_hills() and altimeter.stuck_run(track.points, profile) is some(run) {
    warn(report.stuck_altimeter(run))
  }

  if options.min_hill is none
      and choice is some(turn)
      and plan.minutes_leveled(pace, profile, finer_profile(track), turn.place) is some(minutes) {
    warn(report.low_hills(default_min_hill, minutes))
  }
}

fn finer_profile(track: Track) -> List<Station> {
  trail.profile(track.points, doubtful_min_hill * millimeters_per_meter) catch _ {
    panic("whether a track is refused doesn't depend on the smallest hill")
  }
}
