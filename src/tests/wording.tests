// The command's words, as the tests expect them. They're written out here, and never taken from the
// code that prints them.
import server/scenarios { CommandResult }

// The answer when the daylight runs out between two points, so that there's no time to rest.
pub fn out_of_daylight(place: Str, distance: Str, time: Str, up: Int, down: Int) -> Text {
  """
    Turn around at  {place}
    Distance        {distance} km along the trail
    Reach it at     {time}, after {up} m up and {down} m down
    Turn back by    {time} at the latest
    Back at         16:15 without a rest, 30 min before sunset

    """
}

pub fn gorge_answer() -> CommandResult {
  place = "46.54396, 8.00517, elevation 1142 m (between track points 22 and 23 of 31)"
  CommandResult { stdout: out_of_daylight(place, "5.450", "14:24", 99, 435) }
}

// The answer when there's no turnaround, for a hiker with the usual margin and no stay.
pub fn no_time_to_walk(start: Str, sunset: Str) -> CommandResult {
  reason = "a start at {start} leaves no time to walk, with sunset at {sunset}"
  CommandResult { exit_code: 1, stdout: "No safe turnaround: {reason} and a margin of 30 min.\n" }
}

pub fn refusal(message: Str) -> CommandResult {
  CommandResult { exit_code: 2, stderr: "turnaround: {message}\n" }
}

pub const no_fix =
  "this track point is at latitude 0, longitude 0, which a receiver with no fix writes"

fn warning(message: Str) -> Text { "turnaround: warning: {message}\n" }

pub fn missing_warning(missing: Int, points: Int) -> Text {
  warning("no elevation at {missing} of {points} points, so hills may be missed")
}

pub fn segments_warning(segments: Int) -> Text {
  warning("the track has {segments} segments, which were joined by straight lines")
}

pub fn stuck_warning(first: Int, last: Int) -> Text {
  warning("the elevation never changes from track point {first} to {last}, so hills may be missed")
}

pub fn low_hills_warning(minutes: Int) -> Text {
  advice = "lower --min-hill for a clean route, or raise it for a noisy recording"
  warning("ups and downs under 10 m would add {minutes} min if they're real: {advice}")
}
