// The tracks that several subjects' tests share, and the ways to write them as files.
import ./model { decimal }

// Each point is given as "latitude longitude elevation", and gets a line of its own from line 2.
pub fn track_file(points: [Text]) -> Text {
  var text = ""
  for point in points {
    [latitude, longitude, meters] = point.words().list() else panic("a point has three parts")
    text.add("<trkpt lat='{latitude}' lon='{longitude}'><ele>{meters}</ele></trkpt>\n")
  }

  "<gpx><trk><trkseg>\n{text}</trkseg></trk></gpx>"
}

pub const plain: List<Text> = ["46 8 500", "46.15 8 500"]
pub const knoll: List<Text> = ["46 8 700", "46.012 8.003 860", "46.025 8.001 815"]

// Twenty humps of 9 m, over 8.9 km.
pub const humps = List.filled_by(41, at => "{decimal(46_000 + 2 * at, 3)} 8 {1000 + at % 2 * 9}")

// A track that runs due north, with a point every 0.009 degrees, which is 1,000.76 m.
pub fn track_north(elevations: [Int]) -> Text {
  track_file(List.filled_by(elevations.size, at => {
    "{decimal(46_500 + 9 * at, 3)} 8 {elevations[at]}"
  }))
}

pub const gorge_file: [u8] = embed "../../example/gorge.gpx"

// README.md's example, with each track point's line rewritten. The points are numbered from 1.
pub fn gorge_with(rewrite: fn(Int, Str) -> Text) -> Text {
  var text = "", number = 0
  for line in gorge_file.utf8_lossy().lines() {
    if line.contains("<trkpt") {
      number += 1
      text.add("{rewrite(number, line)}\n")
    } else {
      text.add("{line}\n")
    }
  }

  text
}
