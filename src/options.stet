// The command line. The comments on `Options` and its fields are the text of --help.
part of main

type LevelRate = Minutes where it > 0, "must be more than 0"
type HillMeters = Int where 1 <= it <= 11_000  // No two elevations are further apart.

// In kilometers, so its units are meters.
type Spacing = Decimal(3) where it >= 0.1, "must be at least 0.1"

const default_min_hill: HillMeters = 10
const doubtful_min_hill: HillMeters = 3  // From here to the default, it could be a hill or jitter.

// Finds the farthest point of a GPX track where you can turn around and be back before sunset.
data Options {
  file: cli.File,
  start: ClockTime,       // when you set out
  sunset: ClockTime,      // when the sun sets, on the same day
  margin: plan.Margin,    // minutes to have left before sunset
  pace: LevelRate,        // minutes per kilometer on level ground
  climb: Rate,            // minutes added per 100 meters of climb
  descent: Rate,          // minutes added per 100 meters of descent
  min_hill: HillMeters?,  // a smaller rise or fall than this is jitter (10 by default)
  rest: Span?,            // minutes that each rest takes
  rest_every: Span?,      // minutes of walking before each rest
  stay: plan.Stay?,       // minutes at the turnaround (one rest by default, or else 0)
  timetable: Spacing?,    // also print your times at every multiple of this distance
  miles: Bool,            // answer in miles and feet (this changes only what's printed)
}
  where rest is none or rest_every is not none, "--rest needs --rest-every",
    rest_every is none or rest is not none, "--rest-every needs --rest"

Options is cli.Cli {
  file as "FILE",
  start as "--start HH:MM",
  sunset as "--sunset HH:MM",
  margin as "--margin MINUTES",
  pace as "--pace MINUTES",
  climb as "--climb MINUTES",
  descent as "--descent MINUTES",
  rest as "--rest MINUTES",
  rest_every as "--rest-every MINUTES",
  stay as "--stay MINUTES",
  timetable as "--timetable KM"
}

fn Options.hike(self) -> plan.Hike {
  pace = Pace { level: @pace, climb: @climb, descent: @descent }
  rests: Rests? = if (@rest, @rest_every) is (some(length), some(interval)) {
    Rests { length, interval }
  } else {
    none
  }

  stay = @stay else @rest else 0
  plan.Hike { start: @start, sunset: @sunset, margin: @margin, pace, rests, stay }
}

fn Options.units(self) -> report.Units {
  if @miles { :imperial } else { :metric }
}
