import ./tests/model

// In ten-millionths of a degree, so that most need rounding, and many round to zero.
type FineDegrees = Int where -900_000_000 <= it <= 900_000_000

test "a position is printed to the nearest five places, and zero has no sign" (
  north: FineDegrees,
  east: FineDegrees,
) {
  position = gpx.Position { latitude: F64(north) / 1e7, longitude: F64(east) / 1e7 }
  printed = coordinates(position)
  (latitude, some(longitude)) = printed.cut_text(", ") else panic("a position has two parts")
  for (text, exact) in [(latitude, north), (longitude, east)] {
    units = text.replace(".", "").to_int() else panic("a coordinate is a number")
    expect (units * 100 - exact).abs() <= 50
    expect text == model.decimal(units, 5)
  }
}
