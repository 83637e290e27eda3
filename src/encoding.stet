// Turns an XML file's bytes into text, whether they're UTF-8, Latin-1 or UTF-16.

pub fn decode(file: [u8]) -> Text {
  if file.be16(0) is some(0xfeff | 0xfffe) { return from_utf16(file) }
  if declares_latin1(file) { return Text.from_latin1(file) }
  if file.utf8() is some(text) { return text }

  // Either it's UTF-8 with a few bad bytes, or it was saved as Latin-1 without saying so.
  if file.starts_with("\u{feff}") or is_mostly_utf8(file) {
    file.utf8_lossy()
  } else {
    Text.from_latin1(file)
  }
}

fn from_utf16(file: [u8]) -> Text {
  is_big_endian = file[0] == 0xfe
  Text.from_utf16(file.chunks(2).filter_map(pair => {
    if is_big_endian { pair.be16(0) } else { pair.le16(0) }
  }))
}

// Some Latin-1 is also good UTF-8, such as é and two no-break spaces, so the bytes can't decide.
fn declares_latin1(file: [u8]) -> Bool {
  declaration = file.trim_start().cut('>').0.strip_prefix("<?xml") else return false
  declaration.utf8_lossy().lower_ascii().split_in(ascii_set("\"'")).any(value => {
    value is "iso-8859-1" | "iso_8859-1" | "iso8859-1" | "latin1" | "latin-1"
  })
}

// Whether more of the characters beyond ASCII are good UTF-8 than aren't.
fn is_mostly_utf8(file: [u8]) -> Bool {
  var good = 0, bad = 0, at = 0
  while at < file.size {
    if file.decode_char(at) is some((_, size)) {
      if size > 1 { good += 1 }
      at += size
    } else {
      bad += 1
      at += 1
    }
  }

  good > bad
}
