// Which files are refused, and which are accepted. gpx.tests tries the reader on far more damage.
import server/scenarios { CommandResult, write_file }
import ../encoding { as_latin1, as_utf16_le }
import ../main { run, run_on, run_on_file, with_tool }
import ./tracks { gorge_file, gorge_with, knoll, track_file, track_north }
import ./wording { gorge_answer, missing_warning, no_fix, refusal }

test "a bad file is refused" with scenarios {
  with_tool(() => {
    expect run("lost.gpx") == refusal("lost.gpx: no such file or folder")

    write_file("cut.gpx", track_north([100, 200]).trim_suffix("</gpx>"))
    expect run("cut.gpx") == refusal("cut.gpx:4:16: the file ends before </gpx>")

    write_file("one.gpx", track_north([100]))
    expect run("one.gpx") == refusal("one.gpx: its track never leaves the first point")
  })
}

test "a file that's cut short after a whole point is refused" with scenarios {
  with_tool(() => {
    cut = track_file(knoll[..2]).trim_suffix("</trkseg></trk></gpx>")
    expect run_on_file(cut) == refusal("t.gpx:4:1: the file ends before </trkseg>")
  })
}

test "routes and extensions are left out" with scenarios {
  with_tool(() => {
    file = """
      <gpx xmlns="http://www.topografix.com/GPX/1/1" xmlns:x="urn:x">
      <rte><rtept lat="10" lon="10"><ele>3000</ele></rtept></rte>
      <trk><trkseg>
      <trkpt lat="46" lon="8"><ele>700</ele><x:ele>3000</x:ele></trkpt>
      <trkpt lat="46.012" lon="8.003"><ele>860</ele><extensions><ele>3000</ele></extensions></trkpt>
      <trkpt lat="46.025" lon="8.001"><ele>815</ele></trkpt>
      <extensions><trkpt lat="11" lon="11"/></extensions>
      </trkseg></trk></gpx>
      """
    stdout = """
      Turn around at  46.02500, 8.00100, elevation 815 m (track point 3 of 3, the trail's end)
      Distance        2.808 km along the trail
      Reach it at     13:50, after 160 m up and 45 m down
      Turn back by    15:33 at the latest
      Back at         14:32 without a rest, 133 min before sunset

      """
    expect run_on_file(file) == CommandResult { stdout }
  })
}

test "a file that has only a route is refused" with scenarios {
  with_tool(() => {
    file = """
      <gpx><rte>
      <rtept lat="46" lon="8"><ele>700</ele></rtept>
      <rtept lat="46.01" lon="8"><ele>800</ele></rtept>
      </rte></gpx>
      """
    expect run_on_file(file)
      == refusal("t.gpx: it has no track points (waypoints and route points don't count)")
  })
}

test "a track under a meter long is refused" with scenarios {
  with_tool(() => {
    expect run_on(["46 8 10", "46.0000089 8 10"])
      == refusal("t.gpx: its track never leaves the first point")
    expect run_on(["46 8 10", "46.00000899 8 10"]).stdout.contains("0.001 km along the trail")
  })
}

const all_zero = "its elevations are all 0, so the hills can't be timed "
  + "(if it really is level, give --climb 0 --descent 0)"

const beach: List<Text> = ["-0.02 8 0", "-0.01 8 -32768", "-0.000001 8 0"]

test "a track whose elevations are all 0 is refused if hills take time" with scenarios {
  rates = each("", "--climb 0", "--descent 0", "--climb 0.001 --descent 0")
  with_tool(() => { expect run_on(beach, rates) == refusal("t.gpx: {all_zero}") })
}

test "it's accepted if they don't, and a 0 among other heights is real" with scenarios {
  with_tool(() => {
    stdout = """
      Turn around at  0.00000, 8.00000, elevation 0 m (track point 3 of 3, the trail's end)
      Distance        2.223 km along the trail
      Reach it at     13:26, after 0 m up and 0 m down
      Turn back by    15:48 at the latest
      Back at         13:54 without a rest, 171 min before sunset

      """
    stderr = missing_warning(1, 3)
    expect run_on(beach, "--climb 0 --descent 0") == CommandResult { stdout, stderr }
    expect run_on(["46 8 50", "46.01 8 0", "46.02 8 50"]).stdout.contains("50 m up and 50 m down")
    expect run_on(["46 8 0", "46.01 8 0.001"]).exit_code == 0
  })
}

test "a track point with no fix is refused" with scenarios {
  with_tool(() => {
    lost = "<trkpt lat='0.0' lon='0'><ele>0</ele></trkpt>"
    expect run_on_file(gorge_with((at, line) => if at == 1 { "{lost}\n{line}" } else { line }))
      == refusal("t.gpx:7:1: {no_fix}")
  })
}

test "the equator and the prime meridian are fine, and so is a waypoint with no fix"
    with scenarios {
  with_tool(() => {
    file = """
      <gpx><wpt lat="0" lon="0"/><trk><trkseg>
      <trkpt lat="0" lon="0.01"><ele>20</ele></trkpt>
      <trkpt lat="0.01" lon="0"><ele>80</ele></trkpt>
      <trkpt lat="0.02" lon="0"><ele>45</ele></trkpt>
      </trkseg></trk></gpx>
      """
    stdout = """
      Turn around at  0.02000, 0.00000, elevation 45 m (track point 3 of 3, the trail's end)
      Distance        2.684 km along the trail
      Reach it at     13:38, after 60 m up and 35 m down
      Turn back by    15:38 at the latest
      Back at         14:16 without a rest, 149 min before sunset

      """
    expect run_on_file(file) == CommandResult { stdout }
  })
}

fn run_with_notes(first: Str, second: Str) -> CommandResult {
  run_on_file(gorge_with((number, line) => match number {
    1 => "{first}\n{line}"
    21 => "{second}\n{line}"
    else => line
  }))
}

test "a comment or an instruction that runs on into the next one is refused" with scenarios {
  with_tool(() => {
    left_out = "<!-- a wrong turn -- left out: <trkpt lat='0' lon='0'/> -->"
    expect run_with_notes(left_out, "<!-- the last descent -->") == gorge_answer()
    expect run_with_notes("<?note a ?>", "<?note b ?>") == gorge_answer()
    expect run_with_notes("<!-- the car park ->", "<!-- the last descent -->")
      == refusal("t.gpx:7:1: this <!-- isn't closed before the next one")
    expect run_with_notes("<?note a >", "<?note b ?>")
      == refusal("t.gpx:7:1: this <? isn't closed before the next one")
  })
}

test "a CDATA section that runs on into the next one is refused" with scenarios {
  with_tool(() => {
    file = """
      <gpx><trk><trkseg>
      <trkpt lat="46" lon="8"><ele>700</ele><name><![CDATA[car park]></name></trkpt>
      <trkpt lat="46.012" lon="8.003"><ele>860</ele></trkpt>
      <trkpt lat="46.025" lon="8.001"><ele>815</ele><name><![CDATA[hut]]></name></trkpt>
      </trkseg></trk></gpx>
      """
    expect run_on_file(file)
      == refusal("t.gpx:2:45: this <![CDATA[ isn't closed before the next one")
  })
}

test "blank space between points may be written as any reference" with scenarios {
  blank = each("&#x0D;&#x0A;", "&#9;&#9;", "&#32;&#32;", "&#160;&#xa0;", "&#0013;&#x0020;")
  with_tool(() => {
    expect run_on_file(gorge_with((_, line) => line + blank)) == gorge_answer()
  })
}

test "Latin-1 may have no-break spaces between points, or a little text" with scenarios {
  indent = each("\u{a0}", "é").repeat(3)
  text = gorge_with((_, line) => indent + line.trim()).replace("UTF-8", "ISO-8859-1")
  with_tool(() => { expect run_on_file(as_latin1(text)) == gorge_answer() })
}

test "eight ÿ in a row are taken for a wiped block, but only in Latin-1" with scenarios {
  count = each(7, 8)
  text = gorge_file.utf8_lossy().replace("Car park", "ÿ".repeat(count))
  with_tool(() => {
    expect run_on_file(text) == gorge_answer()
    expect run_on_file(as_utf16_le(text)) == gorge_answer()

    wiped = refusal("t.gpx:3:35: part of the file has been wiped")
    expect run_on_file(as_latin1(text.replace("UTF-8", "ISO-8859-1")))
      == if count == 8 { wiped } else { gorge_answer() }
  })
}
