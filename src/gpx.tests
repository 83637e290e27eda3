import random
import ./encoding { as_latin1, as_utf16_be, as_utf16_le, in_every_encoding }

fn point(latitude: Latitude, longitude: Longitude, elevation: Elevation?) -> TrackPoint {
  TrackPoint { position: Position { latitude, longitude }, elevation }
}

fn in_segment(points: Str) -> Text { "<gpx><trk><trkseg>{points}</trkseg></trk></gpx>" }

fn refusal(document: Str) -> Text {
  _ = read(document) catch e { return e.message }
  "accepted"
}

const from_a_device = """
  <?xml version="1.0" encoding="UTF-8"?>
  <gpx version="1.1" creator="A &amp; B" xmlns="http://www.topografix.com/GPX/1/1" xmlns:x="urn:x">
    <metadata><name>Café</name><bounds minlat="1" minlon="2" maxlat="3" maxlon="4"/></metadata>
    <wpt lat="10" lon="10"><ele>3000</ele></wpt>
    <rte><rtept lat="11" lon="11"><ele>3000</ele></rtept></rte>
    <trk>
      <name><![CDATA[<trkpt lat="12" lon="12"/>]]></name>
      <trkseg>
        <trkpt lat="46.5" lon="-8.25"><time>2026-06-01T09:00:00Z</time><ele> 1200.4 </ele></trkpt>
        <!-- <trkpt lat="13" lon="13"/> -->
        <trkpt lon='-8.5' lat='46.75'>
          <x:ele>3000</x:ele>
          <extensions><ele>3000</ele><x:hr>140</x:hr></extensions>
        </trkpt>
        <extensions><trkpt lat="14" lon="14"/></extensions>
      </trkseg>
      <trkseg/>
    </trk>
    <trk><trkseg><trkpt lat="47" lon="-9"><ele>-3</ele></trkpt></trkseg></trk>
  </gpx>
  """

test "only track points and their own elevations are read" {
  expect read(from_a_device) == Track {
    points: [point(46.5, -8.25, 1_200_400), point(46.75, -8.5, none), point(47.0, -9.0, -3000)],
    segments: 2,
  }
}

test "GPX's elements may have a prefix" {
  points = `<g:trkpt lat="1" lon="2"><g:ele>3</g:ele></g:trkpt>`
  expect read("<g:gpx><g:trk><g:trkseg>{points}</g:trkseg></g:trk></g:gpx>").points
    == [point(1.0, 2.0, 3000)]
}

test "a second prefix for GPX's namespace is GPX too, and any other is an extension" {
  root = each("gpx", "g:gpx")
  first = "<trkpt lat='1' lon='2'><g:ele>3</g:ele></trkpt>"
  second = "<g:trkpt lat='4' lon='5'><x:ele>9</x:ele></g:trkpt>"
  track = "<trk><g:trkseg>{first}<x:trkpt lat='9' lon='9'/>{second}</g:trkseg></trk>"
  expect read("<{root} xmlns='urn:gpx' xmlns:g='urn:gpx' xmlns:x='urn:x'>{track}</{root}>").points
    == [point(1.0, 2.0, 3000), point(4.0, 5.0, none)]
}

const gpx_1_1 = "http://www.topografix.com/GPX/1/1"

fn in_gpx_1_1(tracks: Str) -> Text { "<gpx xmlns='{gpx_1_1}'>{tracks}</gpx>" }

test "a point may declare its own prefix for GPX" {
  second = "<g:trkpt xmlns:g='{gpx_1_1}' lat='4' lon='5'><g:ele>6</g:ele></g:trkpt>"
  expect read(in_gpx_1_1("<trk><trkseg><trkpt lat='1' lon='2'/>{second}</trkseg></trk>")).points
    == [point(1.0, 2.0, none), point(4.0, 5.0, 6000)]
}

test "an extension that declares its own namespace needs no prefix" {
  points = "<trkpt lat='1' lon='2'><ele xmlns='urn:x'>9</ele></trkpt>"
  expect read(in_gpx_1_1("<trk><trkseg>{points}</trkseg></trk>")).points == [point(1.0, 2.0, none)]
}

// The namespace that each prefix stands for. The default one has the prefix "".
type Scope = Map<Text, Text>

const prefixes_to_draw = ["", "a", "b"]

// Files that were put together from others mix GPX's versions, misspell them or leave them out.
const gpx_namespaces = [
  gpx_1_1,
  "http://www.topografix.com/GPX/1/0",
  "https://www.topografix.com/GPX/1/1/",
  "",
]

const other_namespaces = ["urn:x", "http://www.topografix.com/GPX/gpx_style/0/2"]

// Writes an element of one of these namespaces, in any of the ways that XML has to say so.
fn drawn_element(
  edit rng: random.Rng,
  outer: Scope,
  namespaces: [Str],
  name: Str,
  attributes: Str,
  contents: fn(edit random.Rng, Scope) -> Text,
) -> Text {
  var declared = Scope()
  for _ in 0..rng.below(3) {
    declared[prefixes_to_draw[rng.below(3)]] = [gpx_1_1, "urn:x"][rng.below(2)]
  }

  namespace = namespaces[rng.below(namespaces.size)]
  prefix = if namespace.is_empty() { "" } else { prefixes_to_draw[rng.below(3)] }
  if (declared.get(prefix) else outer.get(prefix) else "") != namespace {
    declared[prefix] = namespace
  }

  tag: Text = if prefix.is_empty() { name } else { "{prefix}:{name}" }
  var scope = copy outer, start = "{tag} {attributes}"
  for key, value in declared {
    scope[key] = value
    start.add(if key.is_empty() { " xmlns='{value}'" } else { " xmlns:{key}='{value}'" })
  }

  inside = contents(edit rng, scope)
  if inside.is_empty() { "<{start}/>" } else { "<{start}>{inside}</{tag}>" }
}

// Writes one of GPX's elements, and before it an extension that's named just like it.
fn drawn_pair(
  edit rng: random.Rng,
  outer: Scope,
  name: Str,
  attributes: Str,
  contents: fn(edit random.Rng, Scope) -> Text,
) -> Text {
  decoy = ["", "9"][rng.below(2)]
  drawn_element(edit rng, outer, other_namespaces, name, "lat='9' lon='9'", (edit _, _) => decoy)
    + drawn_element(edit rng, outer, gpx_namespaces, name, attributes, contents)
}

fn drawn_points(edit rng: random.Rng, scope: Scope) -> Text {
  var points = ""
  for at in 1..=3 {
    points += drawn_pair(edit rng, scope, "trkpt", "lat='{at}' lon='0'", (edit inner, in_point) => {
      drawn_pair(edit inner, in_point, "ele", "", (edit _, _) => "{at}")
    })
  }

  points
}

test "the track is the same wherever and however its namespaces are declared" (seed: u64) {
  var rng = random.new(seed)
  document = drawn_element(edit rng, Scope(), gpx_namespaces, "gpx", "", (edit a, in_root) => {
    drawn_pair(edit a, in_root, "trk", "", (edit b, in_track) => {
      drawn_pair(edit b, in_track, "trkseg", "", drawn_points)
    })
  })

  points: List<TrackPoint> = [point(1.0, 0.0, 1000), point(2.0, 0.0, 2000), point(3.0, 0.0, 3000)]
  expect read(document) == Track { points, segments: 1 }
}

test "an empty elevation is a missing one" {
  element = each("", "<ele/>", "<ele> </ele>")
  expect read(in_segment("<trkpt lat='90' lon='-180'>{element}</trkpt>")).points
    == [point(90.0, -180.0, none)]
}

type Meters = Int where -40_000 <= it <= 40_000

test "an elevation is a height, a placeholder or refused, however it's written" (drawn: Meters) {
  meters = each(drawn, -9998, -9999, -10_000, -32_767, -32_768, 32_768, 9999, 0)
  text = each("{meters}", " {meters}\n", "{meters}.000", "{meters}0e-1")
  document = in_segment("<trkpt lat='1' lon='2'><ele>{text}</ele></trkpt>")
  if -1000 <= meters <= 10_000 {
    expect read(document).points == [point(1.0, 2.0, meters * 1000)]
  } else if meters is -9999 | -32_768 {
    expect read(document).points == [point(1.0, 2.0, none)]
  } else {
    expect refusal(document) == "an elevation must be from -1000 to 10000 meters"
  }
}

test "NaN in any letter case is a missing elevation" {
  text = "{each("n", " N")}{each("a", "A")}{each("n ", "N")}"
  expect read(in_segment("<trkpt lat='1' lon='2'><ele>{text}</ele></trkpt>")).points
    == [point(1.0, 2.0, none)]
}

test "Latin-1 and UTF-16 are read too" {
  expected = read(from_a_device)
  expect read(as_latin1(from_a_device)) == expected
  expect read(as_utf16_le(from_a_device)) == expected
  expect read(as_utf16_be(from_a_device)) == expected
}

test "a bad position is refused" {
  bad = each("", "north", "NaN", "inf", "1,5", "180.1", "-180.1")
  expect refusal(in_segment("<trkpt lat='{bad}' lon='0'/>")).contains("needs a lat")
  expect refusal(in_segment("<trkpt lat='0' lon='{bad}'/>")).contains("needs a lon")
  expect refusal(in_segment("<trkpt lat='90.1' lon='0'/>")).contains("needs a lat")
  expect refusal(in_segment("<trkpt lat='0'/>")).contains("needs a lon")
}

const bad_elevations = ["high", "NaNa", "-NaN", "inf", "12 m", "-9999.0001", "10000.1", "1e308"]

test "a bad elevation is refused" {
  expect refusal(in_segment("<trkpt lat='1' lon='2'><ele>{each(bad_elevations)}</ele></trkpt>"))
    == "an elevation must be from -1000 to 10000 meters"
}

const zeros = ["0", "0.0000000", "-0", "-0.0", " +0 ", "0e5"]
const near_zero = ["0.0000001", "-1e-300", "1"]

test "a file is refused at its first track point with no fix, and only if it has one" (seed: u64) {
  var rng = random.new(seed)
  var points = "", first_lost: Int? = none
  for line in 1..=4 {
    (is_on_equator, is_on_meridian) = (rng.below(2) == 0, rng.below(2) == 0)
    lat = if is_on_equator { zeros[rng.below(6)] } else { near_zero[rng.below(3)] }
    lon = if is_on_meridian { zeros[rng.below(6)] } else { near_zero[rng.below(3)] }
    if is_on_equator and is_on_meridian and first_lost is none { first_lost = line }
    elevation = ["", "<ele>0</ele>", "<ele>1500</ele>"][rng.below(3)]
    points.add("<trkpt lat='{lat}' lon='{lon}'>{elevation}</trkpt>\n")
    points.add(["", "</trkseg></trk><wpt lat='0' lon='0'/><trk><trkseg>"][rng.below(2)])
  }

  track = read(in_segment(points)) catch e {
    expect first_lost == e.line and e.message.contains("no fix")
    return
  }

  expect first_lost is none
  expect track.points.size == 4
}

test "a damaged point with no fix is refused for the damage" {
  expect refusal(in_segment("<trkpt lat='0' lon='0'><ele>{each(bad_elevations)}</ele></trkpt>"))
    == "an elevation must be from -1000 to 10000 meters"
  expect refusal(in_segment("<trkpt lat='0' lon='0'><ele>1</ele><ele>2</ele></trkpt>"))
    == "this point has two elevations"
  expect refusal("<gpx><trk><trkpt lat='0' lon='0'/></trk></gpx>") == "<trkpt> doesn't belong here"
}

test "a file that isn't laid out as GPX is refused" {
  expect refusal(each("<kml/>", "<notgpx/>")) == "this isn't a GPX file"
  expect refusal("<gpx><trk><trkpt lat='1' lon='2'/></trk></gpx>") == "<trkpt> doesn't belong here"
  expect refusal(in_segment("<trkpt lat='1' lon='2'><ele>1</ele><ele>2</ele></trkpt>"))
    == "this point has two elevations"
}

test "a point that's misnamed or wrapped in something unknown is refused, and not skipped" {
  hidden = each(
    "<trkPt lat='4' lon='5'><ele>6</ele></trkPt>",
    "<rtept lat='4' lon='5'/>",
    "<undeclared:trkpt lat='4' lon='5'/>",
    "<part><trkpt lat='4' lon='5'/></part>",
  )
  expect refusal(in_segment("<trkpt lat='1' lon='2'/>{hidden}")).ends_with("doesn't belong here")
}

test "what isn't part of the trail is still skipped, wherever it is" {
  other = each(
    "<name>A <b>steep</b> start</name>",
    "<wpt lat='9' lon='9'><ele>9</ele></wpt>",
    "<undeclared:hr>120</undeclared:hr><undeclared:ele>9</undeclared:ele>",
    "<link><extensions><trkpt lat='9' lon='9'/></extensions></link>",
    "<part><x:photo xmlns:x='urn:x' lat='9' lon='9'><trkpt/></x:photo></part>",
  )
  segment = "<trkseg>{other}<trkpt lat='1' lon='2'>{other}</trkpt></trkseg>"
  expect read("<gpx><poi lat='9' lon='9'/>{other}<trk>{other}{segment}</trk></gpx>").points
    == [point(1.0, 2.0, none)]
}

test "one file's track pasted whole inside another file is refused" {
  inner = in_segment("<trkpt lat='1' lon='2'/>")
  expect refusal("<gpx>{inner}<trk><trkseg><trkpt lat='4' lon='5'/></trkseg></trk></gpx>")
    == "<trk> doesn't belong here"
}

// A file may be refused, but if it's read, none of its points may be left out.
fn expect_all_or_refused(file: [u8], points: Int) {
  track = read(file) catch _ { return }
  expect track.points.size == points
}

const point_forms = ["<trkpt lat='1' lon='2'/>", "<trkpt lat='1' lon='2'><ele>3</ele></trkpt>"]

// Any of GPX's names, or a wrong one. Waypoints and extensions are rightly left out, so aren't
// here.
const names_to_draw = [
  "gpx", "metadata", "rte", "rtept", "trk", "trkseg", "trkpt", "ele", "name", "TRK", "part",
  "u:trkpt",
]

// Writes a track's elements from this depth down, and now and then renames or wraps one.
fn mangled(edit rng: random.Rng, depth: Int) -> Text {
  // Each segment keeps one point as it is, since a track with every name changed is no track.
  var name = ["trk", "trkseg", "trkpt"][depth], contents = ""
  if depth == 1 { contents += point_forms[0] }
  if depth < 2 {
    for _ in 0..2 { contents += mangled(edit rng, depth + 1) }
  }

  if rng.below(16) == 0 { name = names_to_draw[rng.below(names_to_draw.size)] }
  position = if depth == 2 { " lat='1' lon='2'" } else { "" }
  var text = "<{name}{position}>{contents}</{name}>"
  if rng.below(12) == 0 {
    for wrapper in rng.sample(names_to_draw, 1 + rng.below(3)) {
      text = "<{wrapper}>{text}</{wrapper}>"
    }
  }

  text
}

test "no renaming or wrapping of a track's elements loses a point" (seed: u64) {
  var rng = random.new(seed)
  for _ in 0..20 {
    expect_all_or_refused("<gpx>{mangled(edit rng, 0)}{mangled(edit rng, 0)}</gpx>", 12)
  }
}

test "no change to one byte loses a point" {
  text = in_segment(point_forms.join("").repeat(2))
  for at in 0..text.size {
    var file = copy text.bytes
    for byte in 0..256 {
      file[at] = u8(byte)
      expect_all_or_refused(file, 4)
    }
  }
}

test "a file that's cut short anywhere is refused" {
  for size in 0..from_a_device.size { expect read(from_a_device.bytes[..size]) fails _ }
}

test "a changed byte never causes a panic or a hang" (position: u16, byte: u8) {
  var file = copy from_a_device.bytes
  file[Int(position) % file.size] = byte
  _ = read(file) catch _ {}
}

// Points as a logger writes them. A wiped block can begin in one's time and end in another's.
fn logged_points(count: Int) -> Text {
  in_segment(
    "<trkpt lat='1' lon='2'><ele>3</ele><time>2026-06-01T09:00:00Z</time></trkpt>\n".repeat(count)
  )
}

test "a file with a wiped block anywhere is refused" {
  blank: u8 = each(0x00, 0xff)
  size = each(8, 512)
  text = logged_points(12)
  file = each(copy text.bytes, as_utf16_le(text))
  for at in 0..=file.size - size {
    expect read(concat([file[..at], List.filled(size, blank), file[at + size..]])) fails _
  }
}

test "points that were overwritten with a disk's filler are refused" {
  point_tag = "<trkpt lat='1' lon='2'/>"
  filler = List.filled(point_tag.size, u8(0xe5))
  expect read(concat(["<gpx><trk><trkseg>", filler, point_tag, "</trkseg></trk></gpx>"])) fails _
}

test "binary data that runs from one point's time to another's is refused" {
  var file = copy logged_points(3).bytes
  start = file.find_bytes("T09") else panic("the points have times")
  for at in start..start + 77 { file[at] = u8([0x1f, 0x8b, 0x08, 0x00][at % 4]) }
  expect read(file) fails _
}

test "any pattern that's written over whole points is refused" (seed: u64) {
  var rng = random.new(seed)
  form = point_forms[rng.below(2)]
  var file = in_segment(form.repeat(5)).into_bytes()
  start = (file.find_bytes(form) else panic("the file has points")) + rng.below(3) * form.size

  // Spaces in place of a point leave a good file, even no-break ones.
  pattern = rng.bytes(1 + rng.below(4))
    .map(byte => if byte.is_space() or byte == 0xa0 { u8('x') } else { byte })
  for at in 0..(1 + rng.below(3)) * form.size { file[start + at] = pattern[at % pattern.size] }
  expect read(file) fails _
  expect read(as_utf16_le(Text.from_latin1(file))) fails _
}

test "a block with a byte that text never has is refused, wherever it lands" (seed: u64) {
  var rng = random.new(seed)
  text = logged_points(8)
  point_size = logged_points(1).size - logged_points(0).size

  // The tags on either side are likeliest to match if it's as long as some number of points.
  var block = rng.bytes((1 + rng.below(3)) * point_size).map(byte => byte | 0x40)
  block[rng.below(block.size)] = u8([rng.below(9), 11, 12, 14 + rng.below(18)][rng.below(4)])
  for at in 0..=text.size - block.size {
    expect read(concat([text.bytes[..at], block, text.bytes[at + block.size..]])) fails _
  }
}

test "a wiped block is reported where it begins" {
  file = concat(["<gpx>\n<name>é", List.filled(8, u8(0xff)), "</name></gpx>"])
  expect read(file) fails scan.ParseError { line: 2, column: 8, .. }

  // In UTF-16, that can be partway through a character.
  expect read(concat([
    [0xfe, 0xff, 0xd8, 0x3d, 0xde],
    List.filled(9, u8(0)),
  ])) fails scan.ParseError { message: "part of the file has been wiped", .. }
}

test "a long name in another encoding isn't taken for a wiped block" {
  name = List.filled_by(64, at => u8(0xc0 + at))
  expect read(concat(["<gpx><name>", name, "</name></gpx>"])) == Track {}
}

// Comments and instructions, each with the ways to mistype its end.
const asides: List<(Text, Text, List<Text>)> = [
  ("<!--", "-->", ["", ">", "->", "--", "-- >", "--!>", "—>", "?>"]),
  ("<?", "?>", ["", ">", "?", "? >", "/>", "-->"]),
]

test "a file with comments is read whole, or refused at the first that's left open" (seed: u64) {
  var rng = random.new(seed)
  (opener, closer, slips) = asides[rng.below(asides.size)]
  bodies = ["", " note ", " a -- b ", "\n<trkpt lat='9' lon='9'/>\n"]

  // Each | is a place for one.
  form = "|<trkpt lat='1' lon='2'>|<ele>|3|</ele><name>|</name><extensions>|</extensions></trkpt>\n"
  var document = "", first_open: Int? = none
  for piece in "|<gpx>|<trk>|<trkseg>{form.repeat(4)}|</trkseg></trk></gpx>".split('|') {
    document.add(piece)
    if rng.below(4) > 0 { continue }
    is_closed = rng.below(5) > 0
    if not is_closed and first_open is none { first_open = 1 + document.count("\n") }
    end = if is_closed { closer } else { slips[rng.below(slips.size)] }
    document.add("{opener}{bodies[rng.below(bodies.size)]}{end}")
  }

  track = read(document) catch e {
    expect first_open == e.line
    return
  }

  expect first_open is none
  expect track.points == List.filled(4, point(1.0, 2.0, 3000))
}

test "a CDATA section that's left open loses no point" {
  (first, second) = (each(0..3), each(3..5))
  end = each("]]>", "", ">", "]>", "]]", "] ]>")
  var points = ""
  for at in 0..5 {
    name = if at == first { "<![CDATA[a{end}" } else if at == second { "<![CDATA[b]]>" } else { "" }
    points.add("<trkpt lat='1' lon='2'><name>{name}</name></trkpt>\n")
  }

  track = read(in_segment(points)) catch e {
    expect end != "]]>" and e.line == first + 1
    return
  }

  expect track.points.size == 5
}

test "a point that has lost the start of its tag is refused, and not passed over as text" {
  point_tag = "<trkpt lat='1' lon='2'/>"
  for lost in 1..point_tag.size {
    expect refusal(in_segment("{point_tag}\n{point_tag[lost..]}\n{point_tag}"))
      == "this > ends a tag that never began"
  }
}

test "a > is allowed in a name, and a line end may be written as a reference" {
  points = "&#13;\n<trkpt lat='1' lon='2'><name>A > B</name></trkpt>&#13;\n"
  expect read(in_segment(points)).points == [point(1.0, 2.0, none)]
}

fn drawn_blank(edit rng: random.Rng) -> Text {
  code = [9, 10, 13, 32, 160][rng.below(5)]
  padding = "0".repeat([0, 1, 30][rng.below(3)])
  match rng.below(5) {
    0 => "&#{padding}{code};"
    1 => "&#x{padding}{code.hex(1)};"
    2 => "&#x{padding}{code.hex(1).upper_ascii()};"
    else => "{Char(u8(code))}"
  }
}

// Some of these look like blank references, and some like UTF-8 when they're saved as Latin-1.
const other_texts = [",", "é", "É", "Â", "Ã©", "\u{85}", "&#33;", "&#20;", "&#xA", "&#;", "&#+9;"]

test "any blank space and seven bytes of other text pass, in every encoding" (seed: u64) {
  var rng = random.new(seed), between = "", other_bytes = 0
  for _ in 0..rng.below(12) {
    if rng.below(3) > 0 {
      between.add(drawn_blank(edit rng))
    } else {
      other = other_texts[rng.below(other_texts.size)]
      between.add(other)
      other_bytes += other.size
    }
  }

  // Each | is a place for it.
  form = "<gpx>|<trk>|<trkseg>|<trkpt lat='1' lon='2'>|<ele>3</ele>|</trkpt>|</trkseg></trk></gpx>"
  pieces = form.split('|').list()
  place = 1 + rng.below(pieces.size - 1)
  before = pieces[..place].join("")
  for file in in_every_encoding(before + between + pieces[place..].join("")) {
    track = read(file) catch e {
      expect other_bytes > 7
      expect "{e.line}:{e.column} {e.message}"
        == "2:{before.size + 1} expected a tag, but found text"
      continue
    }

    expect other_bytes <= 7
    expect track.points == [point(1.0, 2.0, 3000)]
  }
}
