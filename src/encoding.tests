// Other modules' tests encode their files with these too.
pub fn as_latin1(text: Str) -> List<u8> { text.char_list().map(c => u8(Int(c))) }
pub fn as_utf16_le(text: Str) -> List<u8> { marked_units(text).flat_map(unit => unit.le_bytes()) }
pub fn as_utf16_be(text: Str) -> List<u8> { marked_units(text).flat_map(unit => unit.be_bytes()) }

// The text in UTF-16, after a byte-order mark.
fn marked_units(text: Str) -> List<u16> { "\u{feff}{text}".to_utf16() }

// Each file begins with a line that declares its encoding.
pub fn in_every_encoding(document: Str) -> List<List<u8>> {
  text = "<?xml version='1.0' encoding='UTF-8'?>\n{document}"
  [
    concat([text]),
    concat(["\u{feff}", text]),
    as_latin1(text.replace("UTF-8", "ISO-8859-1")),
    as_latin1(text.replace("UTF-8", "latin1")),
    as_utf16_le(text.replace("UTF-8", "UTF-16")),
    as_utf16_be(text.replace("UTF-8", "UTF-16")),
  ]
}

test "a file that says it's Latin-1 is read that way, even if it could be UTF-8" {
  declaration = "<?xml version='1.0' encoding{each("='ISO-8859-1'", " = \"Latin1\" ")}?>"
  expect decode(concat([declaration, [0xe9, 0xa0, 0xa0]])) == "{declaration}é\u{a0}\u{a0}"
}

test "only the declaration says so, and a byte-order mark overrules it" {
  text = each(
    "<?xml version='1.0'?><a encoding='latin1'>é</a>",
    "\u{feff}<?xml version='1.0' encoding='latin1'?>é",
  )
  expect decode(text) == text
}

test "Latin-1 that doesn't say so is still read" {
  text = each("<a>", "<?xml encoding='UTF-8'?>") + each("ééé", "\u{a0}", "ééé\u{a0}\u{a0}")
  expect decode(as_latin1(text)) == text
}

test "a bad byte doesn't turn the rest of a UTF-8 file into Latin-1" {
  text = each("\u{feff}<a>", "<a>\u{a0}\u{a0}")
  expect decode(concat([text, [0xe9]])) == "{text}\u{fffd}"
}
