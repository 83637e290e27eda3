// Finds where the recorded elevation stays the same for so long that the altimeter may be stuck.
import ./gpx { TrackPoint }
import ./walking { Distance, Station, distances_never_fall }

const fewest_readings = 10
const shortest_run: Distance = 1_000_000

// Readings of the same elevation in a row, by the indexes of the first one's point and the last's.
pub data Run { first: Size, last: Size, readings: Size }

spec fn readings_between(points: [TrackPoint], from: Int, to: Int) -> Int {
  if not (0 <= from <= to <= points.size) { return 0 }
  points[from..to].count(point => point.elevation is not none)
}

// Both points have the same elevation, and so has any between them that has one at all.
spec fn never_changes(points: [TrackPoint], first: Int, last: Int) -> Bool {
  0 <= first <= last < points.size
    and points[first].elevation is not none
    and points[last].elevation is not none
    and every at in first..=last {
      points[at].elevation is none or points[at].elevation == points[first].elevation
    }
}

spec fn is_stuck(points: [TrackPoint], stations: [Station], first: Int, last: Int) -> Bool {
  stations.size == points.size
    and never_changes(points, first, last)
    and readings_between(points, first, last + 1) >= 10
    and stations[last].distance - stations[first].distance >= 1_000_000
}

// Returns the first run that's long enough to doubt, at its full length.
pub fn stuck_run(points: [TrackPoint], stations: [Station]) -> Run? {
  proved require stations.size == points.size, distances_never_fall(stations)

  claim if result is some(run) { is_stuck(points, stations, run.first, run.last) }

  // No stuck stretch is missed: each is inside the run that's returned, or comes after it.
  claim every first in 0..points.size {
    every last in first..points.size {
      if is_stuck(points, stations, first, last) {
        result is some(run) and (first > run.last or (run.first <= first and last <= run.last))
      }
    }
  }

  var run = Run { first: 0, last: 0, readings: 0 }
  for at, point in points {
    invariant run.first <= at and run.readings == readings_between(points, run.first, at)
    invariant if run.readings == 0 {
      run.first == 0 and every i in 0..at { points[i].elevation is none }
    } else {
      run.last < at
        and never_changes(points, run.first, run.last)
        and run.readings == readings_between(points, run.first, run.last + 1)
        and every i in run.last + 1..at { points[i].elevation is none }
    }

    // Nothing that begins before this run reaches into it, or is stuck.
    invariant every first in 0..run.first {
      every last in first..points.size {
        if never_changes(points, first, last) {
          last < run.first and not is_stuck(points, stations, first, last)
        }
      }
    }

    if point.elevation is none { continue }
    if point.elevation == points[run.first].elevation {
      run.last = at
      run.readings += 1
    } else if run.is_long(stations) {
      return run
    } else {
      run = Run { first: at, last: at, readings: 1 }
    }
  }

  if run.is_long(stations) { run } else { none }
}

fn Run.is_long(self, stations: [Station]) -> Bool {
  @readings >= fewest_readings
    and stations[@last].distance - stations[@first].distance >= shortest_run
}
