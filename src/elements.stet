// Walks through the elements of an XML document, and checks that they nest and are all closed.
//
// It has as much of XML as a GPX track needs. References such as &amp; are left as they're written,
// since only numbers are read from the text.
import scan { ParseError }

const spaces = ascii_set(" \t\r\n")
const name_enders = ascii_set(" \t\r\n<>/=\"'")
const hex_digits = ascii_set("0123456789abcdefABCDEF")
const forbidden = ascii_set_where(byte => byte < ' ' and byte is not '\t' | '\r' | '\n')

// Scripts leave a comma or the like between elements. Any point is longer than this.
const most_stray_bytes = 7

pub data Element {
  name: Text,        // With its prefix, if it has one.
  namespace: Text?,  // Empty if it isn't in one, and none if its prefix was never declared.
  attributes: Map<Text, Text>,
  offset: Size,
  depth: Size,  // How many elements are around it.
}

pub fn Element.prefix(self) -> Str { split_name(@name).0 }
pub fn Element.local_name(self) -> Str { split_name(@name).1 }

// Returns the prefix, which may be empty, and the rest.
fn split_name(name: Str) -> (Str, Str) {
  (prefix, some(rest)) = name.cut(':') else return ("", name)
  (prefix, rest)
}

// `hidden` has each prefix that the element declares, with what it stood for outside the element.
data OpenElement { name: Text, hidden: List<(Text, Text?)> }

// The reader is always inside the elements that it has returned and hasn't yet come to the end of.
pub type Reader {
  scanner: scan.Scanner,
  open: List<OpenElement> = [],
  namespaces: Map<Text, Text> = Map.of_pairs([("", "")]),  // By prefix.
  is_self_closed: Bool = false,  // The innermost open element was written as <name/>.
}

// A byte-order mark is no part of the text, so it doesn't count as a column.
pub fn Reader.new(document: Str) -> Reader {
  Reader { scanner: scan.new(document.trim_prefix("\u{feff}")) }
}

pub fn Reader.error(self, element: Element, message: Str) -> ParseError {
  @scanner.error_at(element.offset, message)
}

// Enters the document's outermost element.
pub fn Reader.root(edit self) -> Element {
  // XML has no control characters, and nearly any block of binary data does.
  if @scanner.text.bytes.find_in(forbidden) is some(at) {
    fail @scanner.error_at(at, "there's a control character here, so the file is damaged")
  }

  @skip_outside_root()
  if @scanner.eat("<!DOCTYPE") {
    // Declarations can define entities, which could hide elements from this reader.
    _ = @scanner.eat_until_one_of(ascii_set("[>"))
    if not @scanner.eat(">") {
      fail @scanner.error("declarations in a DOCTYPE aren't supported")
    }

    @skip_outside_root()
  }

  if not @scanner.rest.starts_with("<") { fail @scanner.error("this isn't an XML file") }
  @start_tag()
}

// Enters the current element's next child. If there are no more, it leaves the current element.
pub fn Reader.next_child(edit self) -> Element? {
  @skip_stray_text()
  @next_tag()
}

// Text between children may be all that's left of a damaged child. So it can't have a >, as one
// that has lost its < would, or be long enough to have been written over one.
fn Reader.skip_stray_text(edit self) {
  if @is_self_closed { return }
  start = @scanner.offset()
  var text = ""
  loop {
    plain_start = @scanner.offset()
    plain = @scanner.eat_until('<')
    if plain.find('>') is some(at) {
      fail @scanner.error_at(plain_start + at, "this > ends a tag that never began")
    }

    text.add(plain)
    marked = @non_tag_markup() else break
    text.add(marked)
  }

  if stray_bytes(text) > most_stray_bytes {
    fail @scanner.error_at(start, "expected a tag, but found text")
  }
}

// Counts all but the spaces, tabs, line ends and no-break spaces, however those are written.
fn stray_bytes(text: Str) -> Int {
  var scanner = scan.new(text.trim()), total = 0
  loop {
    start = scanner.offset()
    code = eat_reference(edit scanner) else Int(scanner.next() else return total)
    if code is not 0x20 | 0x09 | 0x0d | 0x0a | 0xa0 { total += scanner.offset() - start }
  }
}

// If a reference such as &#13; or &#x0D; comes next, consumes it and returns its number.
fn eat_reference(edit scanner: scan.Scanner) -> Int? {
  var ahead = scanner
  if not ahead.eat("&#") { return none }
  radix = if ahead.eat("x") { 16 } else { 10 }
  code = try ahead.eat_while(hex_digits).parse_digits(radix)
  if not ahead.eat(";") { return none }
  scanner = ahead
  code
}

// Enters the next element at any depth inside an open one. If there are no more, it leaves that
// one.
pub fn Reader.next_inside(edit self, outer: Element) -> Element? {
  while @open.size > outer.depth {
    _ = @text_before_tag()
    if @next_tag() is some(inner) { return inner }
  }

  none
}

// Leaves an open element, whatever it holds.
pub fn Reader.skip(edit self, element: Element) {
  while @next_inside(element) is not none {}
}

// Returns the text of the current element, which can't have children, and leaves it.
pub fn Reader.text(edit self) -> Text {
  text = @text_before_tag()
  if @next_tag() is some(child) {
    fail @error(child, "expected text, but found <{child.name}>")
  }

  text
}

// Checks that nothing but comments and the like follows the outermost element.
pub fn Reader.finish(edit self) {
  @skip_outside_root()
  if not @scanner.is_at_end() { fail @scanner.error("there's more after the document's end") }
}

fn Reader.skip_outside_root(edit self) {
  @scanner.skip_while(spaces)
  while @skip_comment_or_instruction() { @scanner.skip_while(spaces) }
}

fn Reader.skip_comment_or_instruction(edit self) -> Bool {
  @skip_unnested("<!--", "-->") or @skip_unnested("<?", "?>")
}

// One whose end was mistyped runs on to the end of the next, and would hide all that's between.
fn Reader.skip_unnested(edit self, opener: Str, closer: Str) -> Bool {
  start = @scanner.offset()
  if @enclosed(opener, closer) is none { return false }

  // The closer is searched too, since it can overlap the next opener, as in <!-->.
  if @scanner.text_since(start + opener.size).contains(opener) {
    fail @scanner.error_at(start, "this {opener} isn't closed before the next one")
  }

  true
}

// If `opener` comes next, consumes as far as `closer` and returns what's between them.
fn Reader.enclosed(edit self, opener: Str, closer: Str) -> Text? {
  start = @scanner.offset()
  if not @scanner.eat(opener) { return none }
  inside: Text = @scanner.eat_until_text(closer)
  if not @scanner.eat(closer) {
    fail @scanner.error_at(start, "this {opener} is never closed")
  }

  inside
}

fn Reader.text_before_tag(edit self) -> Text {
  var text = ""
  if @is_self_closed { return text }
  loop {
    text.add(@scanner.eat_until('<'))
    marked = @non_tag_markup() else return text
    text.add(marked)
  }
}

// If a CDATA section, a comment or an instruction comes next, consumes it and returns the text that
// it adds, which is empty for the last two.
fn Reader.non_tag_markup(edit self) -> Text? {
  if @scanner.rest.get(1) is not some('!' | '?') { return none }  // A shortcut for plain tags.
  if @cdata_section() is some(section) { return section }
  if @skip_comment_or_instruction() { "" } else { none }
}

// A section may quote its own opener. But if that comes after its element's end tag, the section
// has run on into another, and would hide all that's between.
fn Reader.cdata_section(edit self) -> Text? {
  start = @scanner.offset()
  section = try @enclosed("<![CDATA[", "]]>")
  current = @open.last()?.name else panic("text is only read inside the root")
  if section.cut_text("</{current}").1 is some(beyond) and beyond.contains("<![CDATA[") {
    fail @scanner.error_at(start, "this <![CDATA[ isn't closed before the next one")
  }

  section
}

// Returns the element that starts here, or none if the current one ends here.
fn Reader.next_tag(edit self) -> Element? {
  current = @open.last()?.name else panic("tags are only read inside the root")
  if not @is_self_closed {
    start = @scanner.offset()
    if @scanner.is_at_end() { fail @scanner.error("the file ends before </{current}>") }
    if not @scanner.eat("</") { return @start_tag() }
    if @scanner.eat_until_one_of(name_enders) != current or not @scanner.eat_token(">") {
      fail @scanner.error_at(start, "expected </{current}>")
    }
  }

  @leave()
  none
}

fn Reader.start_tag(edit self) -> Element {
  offset = @scanner.offset()
  @scanner.expect_token("<")
  name = @name()
  var attributes = Map<Text, Text>()
  loop {
    @is_self_closed = @scanner.eat_token("/>")
    if @is_self_closed or @scanner.eat_token(">") { break }
    key = @name()
    if attributes.has(key) { fail @scanner.error_at(offset, "<{name}> has {key} twice") }
    @scanner.expect_token("=")
    attributes[key] = @quoted()
  }

  depth = @open.size
  @enter(name, attributes)
  namespace = @namespaces.get(split_name(name).0)
  Element { name, namespace, attributes, offset, depth }
}

// A namespace declaration holds for its own element and all that's inside it.
fn Reader.enter(edit self, name: Str, attributes: Map<Text, Text>) {
  var hidden = List<(Text, Text?)>()
  for key, namespace in attributes {
    prefix = if key == "xmlns" { "" } else { key.strip_prefix("xmlns:") else continue }
    hidden.push((prefix, @namespaces.swap_remove(prefix)))
    @namespaces[prefix] = namespace
  }

  @open.push(OpenElement { name, hidden })
}

fn Reader.leave(edit self) {
  element = @open.pop() else panic("only an open element is left")
  for (prefix, outer) in reverse element.hidden {
    match outer {
      some(namespace) => @namespaces[prefix] = namespace
      none => _ = @namespaces.swap_remove(prefix)
    }
  }

  @is_self_closed = false
}

fn Reader.name(edit self) -> Text {
  name: Text = @scanner.eat_until_one_of(name_enders)
  if name.is_empty() { fail @scanner.error("this tag is malformed or cut short") }
  name
}

fn Reader.quoted(edit self) -> Text {
  @scanner.skip_while(spaces)
  start = @scanner.offset()
  value = @enclosed("\"", "\"")
    else @enclosed("'", "'")
    else fail @scanner.error("expected a value in quotes")

  // Otherwise a lost quote could swallow the tags that follow it.
  if value.has('<') {
    fail @scanner.error_at(start, "a value in quotes can't contain <")
  }

  value
}
