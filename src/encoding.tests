test "a file that says it's Latin-1 is read that way, even if it could be UTF-8" {
  declaration = "<?xml version='1.0' encoding{each("='ISO-8859-1'", " = \"Latin1\" ")}?>"
  expect decode(concat([declaration, [0xe9, 0xa0, 0xa0]])) == "{declaration}é\u{a0}\u{a0}"
}

test "only the declaration says so, and a byte-order mark overrules it" {
  text = each(
    "<?xml version='1.0'?><a encoding='latin1'>é</a>",
    "\u{feff}<?xml version='1.0' encoding='latin1'?>é",
  )
  expect decode(text) == text
}

test "Latin-1 that doesn't say so is still read" {
  text = each("<a>", "<?xml encoding='UTF-8'?>") + each("ééé", "\u{a0}", "ééé\u{a0}\u{a0}")
  expect decode(text.char_list().map(c => u8(Int(c)))) == text
}

test "a bad byte doesn't turn the rest of a UTF-8 file into Latin-1" {
  text = each("\u{feff}<a>", "<a>\u{a0}\u{a0}")
  expect decode(concat([text, [0xe9]])) == "{text}\u{fffd}"
}
