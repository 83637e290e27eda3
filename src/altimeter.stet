// Finds where the recorded elevation stays the same for so long that the altimeter may be stuck.
import ./gpx { TrackPoint }
import ./walking { Distance, Station }

const fewest_readings = 10
const shortest_run: Distance = 1_000_000

// Readings of the same elevation in a row, by the indexes of the first one's point and the last's.
pub data Run { first: Size, last: Size, readings: Size }

// Returns the first run that's long enough to doubt, at its full length.
pub fn stuck_run(points: [TrackPoint], stations: [Station]) -> Run? {
  var run = Run { first: 0, last: 0, readings: 0 }
  for at, point in points {
    if point.elevation is none { continue }
    if point.elevation == points[run.first].elevation {
      run.last = at
      run.readings += 1
    } else if run.is_long(stations) {
      return run
    } else {
      run = Run { first: at, last: at, readings: 1 }
    }
  }

  if run.is_long(stations) { run } else { none }
}

fn Run.is_long(self, stations: [Station]) -> Bool {
  @readings >= fewest_readings
    and stations[@last].distance - stations[@first].distance >= shortest_run
}
