// Reads the track points of a GPX 1.0 or 1.1 file.
import scan
import ./elements { Element, Reader }
import ./encoding
import ./walking { Elevation, millimeters_per_meter }

pub type Latitude = F64 where -90.0 <= it <= 90.0
pub type Longitude = F64 where -180.0 <= it <= 180.0
pub data Position { latitude: Latitude, longitude: Longitude }
pub data TrackPoint { position: Position, elevation: Elevation? }

// The points of all the file's tracks, in order, and how many segments they came from.
pub data Track { points: List<TrackPoint> = [], segments: Int = 0 }

// The elements that are read, by their names, from the outside in.
table Tag | is_in_track: Bool {
  trk     | false
  trkseg  | true
  trkpt   | true
  ele     | true
}

pub fn read(file: [u8]) -> Track {
  if wiped_at(file) is some(at) {
    intact = encoding.decode(file[..at])
    fail scan.new(intact).error_at(intact.size, "part of the file has been wiped")
  }

  document = encoding.decode(file)
  var reader = Reader(document)
  root = reader.root()

  if root.local_name() != "gpx" { fail reader.error(root, "this isn't a GPX file") }

  var track = Track {}
  each_child(edit reader, root, :trk, (edit in_track, _) => {
    each_child(edit in_track, root, :trkseg, (edit in_segment, _) => {
      size_before = track.points.size
      each_child(edit in_segment, root, :trkpt, (edit in_point, point) => {
        track.points.push(read_point(edit in_point, root, point))
      })

      if track.points.size > size_before { track.segments += 1 }
    })
  })

  reader.finish()
  track
}

// A failed write or memory card leaves a block of zeros or of 0xff, and the tags on either side of
// it may happen to match. Fewer than eight of those can't hide a point. Eight ÿ in Latin-1 are the
// same bytes as such a block, so they're refused too.
fn wiped_at(file: [u8]) -> Size? { file.find_bytes([0x00; 8]) else file.find_bytes([0xff; 8]) }

// GPX's own elements are in the root's namespace, in that of either version of GPX, or in none.
fn is_gpx(element: Element, root: Element) -> Bool {
  namespace = element.namespace else return element.prefix() == root.prefix()
  namespace == root.namespace or namespace.is_empty() or namespace.contains("topografix.com/GPX/1/")
}

// An element whose prefix was never declared may be neither GPX's own nor an extension.
fn is_extension(element: Element, root: Element) -> Bool {
  element.local_name() == "extensions"
    or (element.namespace is not none and not is_gpx(element, root))
}

// Visits the current element's children that have this tag, and passes over the rest.
fn each_child<E>(
  edit reader: Reader,
  root: Element,
  tag: Tag,
  visit: fn(edit Reader, Element) fails E,
) {
  while reader.next_child() is some(child) {
    if child.local_name() == tag.name and is_gpx(child, root) {
      visit(edit reader, child)
    } else {
      pass_over(edit reader, root, child, tag.is_in_track)
    }
  }
}

// Skips an element with all it holds, but fails if that could leave out part of the trail. Inside a
// track, anything with a `lat` but a waypoint may be a misnamed track point. Outside one, it's a
// route point or the like.
fn pass_over(edit reader: Reader, root: Element, outer: Element, is_in_track: Bool) {
  var next: Element? = outer
  while next is some(element) {
    name = element.local_name()
    if is_extension(element, root) {
      reader.skip(element)
    } else if name is "trk" | "trkseg" | "trkpt"
        or (is_in_track and name != "wpt" and element.attributes.has("lat")) {
      fail reader.error(element, "<{element.name}> doesn't belong here")
    }

    next = reader.next_inside(outer)
  }
}

// The order decides which refusal wins. Damage inside a point is reported before a lack of a fix.
fn read_point(edit reader: Reader, root: Element, point: Element) -> TrackPoint {
  position = read_position(reader, point)
  elevation = read_elevation(edit reader, root)
  if position.has_no_fix() {
    reason = "this track point is at latitude 0, longitude 0, which a receiver with no fix writes"
    fail reader.error(point, reason)
  }

  TrackPoint { position, elevation }
}

fn Position.has_no_fix(self) -> Bool { @latitude == 0.0 and @longitude == 0.0 }

fn read_position(reader: Reader, point: Element) -> Position {
  latitude =
    latitude_of(point) else fail reader.error(point, "a track point needs a lat from -90 to 90")
  longitude =
    longitude_of(point) else fail reader.error(point, "a track point needs a lon from -180 to 180")
  Position { latitude, longitude }
}

fn latitude_of(point: Element) -> Latitude? { Latitude.of(try number_attribute(point, "lat")) }
fn longitude_of(point: Element) -> Longitude? { Longitude.of(try number_attribute(point, "lon")) }

fn number_attribute(element: Element, name: Str) -> F64? {
  (try element.attributes.get(name)).trim().to_float()
}

// Reads all that's inside the current point, and leaves it.
fn read_elevation(edit reader: Reader, root: Element) -> Elevation? {
  var elevation: Elevation? = none
  each_child(edit reader, root, :ele, (edit in_element, element) => {
    if elevation is not none {
      fail in_element.error(element, "this point has two elevations")
    }

    meters = in_element.text()
    if is_missing_elevation(meters.trim()) { return }
    elevation = parse_elevation(meters)
      else fail in_element.error(element, "an elevation must be from -1000 to 10000 meters")
  })

  elevation
}

// What devices and elevation maps write when they don't know the height.
fn is_missing_elevation(text: Str) -> Bool {
  if text.to_float() is some(meters) { return meters == -9999.0 or meters == -32_768.0 }
  text.is_blank() or text.equals_no_case_ascii("nan")
}

fn parse_elevation(text: Str) -> Elevation? {
  meters = try text.trim().to_float()
  Elevation.of(try (meters * F64(millimeters_per_meter)).round().to_int())
}
