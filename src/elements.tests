// Writes a document's elements as name[key=value](children), and an element <t> as its text.
fn outline(document: Str) -> Text {
  var reader = Reader(document)
  root = reader.root()
  text = outline_of(edit reader, root)
  reader.finish()
  text
}

fn outline_of(edit reader: Reader, element: Element) -> Text {
  if element.name == "t" { return "'{reader.text()}'" }
  if element.name == "skipped" {
    reader.skip(element)
    return "-"
  }

  var text = copy element.name, children = List<Text>()
  for key, value in element.attributes { text.add("[{key}={value}]") }
  while reader.next_child() is some(child) { children.push(outline_of(edit reader, child)) }
  if children.is_empty() { text } else { "{text}({children.join(" ")})" }
}

fn refusal(document: Str) -> Text {
  _ = outline(document) catch e { return "{e.line}:{e.column} {e.message}" }
  "accepted"
}

expect outline("<a/>") == "a"
expect outline("<a>x<b/>y<p:c><d></d ></p:c></a>") == "a(b p:c(d))"
expect outline("<a x=\"1>'\"\n y = '\"/>' />") == "a[x=1>'][y=\"/>]"
expect outline("<a><t> 1<!-- <b> -->2<![CDATA[<3>]]></t><t/>4</a>") == "a(' 12<3>' '')"
expect outline("<a><skipped><b><skipped/></b></skipped><skipped/><c/></a>") == "a(- - c)"
expect outline("<a><!-- <b/> --><![CDATA[<b/>]]><?b <b/> ?></a>") == "a"
expect outline("<a><!-- <?b?> --><?b <!-- c --> ?></a>") == "a"
expect outline("<t><![CDATA[<![CDATA[<!-- </t>]]></t>") == "'<![CDATA[<!-- </t>'"
expect outline("\u{feff}<?xml version='1.0'?>\n<!-- c -->\n<!DOCTYPE a>\n<a/>\n<!-- c -->\n") == "a"

test "a damaged document is refused, with the place and the reason" {
  expect refusal("") == "1:1 this isn't an XML file"
  expect refusal("lat,lon") == "1:1 this isn't an XML file"
  expect refusal("<a>\n<b></a>") == "2:4 expected </b>"
  expect refusal("<a><b/>") == "1:8 the file ends before </a>"
  expect refusal("\u{feff}<a><b/>") == "1:8 the file ends before </a>"
  expect refusal("<a><b") == "1:6 this tag is malformed or cut short"
  expect refusal("<a/><a/>") == "1:5 there's more after the document's end"
  expect refusal("<a><!-- </a>") == "1:4 this <!-- is never closed"
  expect refusal("<a><!-- -><b/><!--></a>") == "1:4 this <!-- isn't closed before the next one"
  expect refusal("<a x=1/>") == "1:6 expected a value in quotes"
  expect refusal("<a x='1' x='2'/>") == "1:1 <a> has x twice"
  expect refusal("<a x='1><b y='/>") == "1:6 a value in quotes can't contain <"
  expect refusal("<a><b/>\nb/></a>") == "2:3 this > ends a tag that never began"
  expect refusal("<a><b/>1234 <!-- -->5678</a>") == "1:8 expected a tag, but found text"
  expect refusal("<t>\n1\u{1a}</t>")
    == "2:2 there's a control character here, so the file is damaged"
  expect refusal("<a>{"\u{85}".repeat(24)}</a>") == "1:4 expected a tag, but found text"
  expect refusal("<t>1<b/></t>") == "1:5 expected text, but found <b>"
  expect refusal("<!DOCTYPE a [<!ENTITY b 'c'>]><a/>")
    == "1:13 declarations in a DOCTYPE aren't supported"
}

test "any amount of blank space may come between elements, and so may a little other text" {
  between = each(" \t\r\n", "&#13;\n", "&#xD;&#xA;", "\u{a0}").repeat(20) + each("", ",", "1234567")
  expect outline("<a><b/>{between}<c/></a>") == "a(b c)"
}

test "deep nesting is skipped without recursion" {
  expect outline("<skipped>{"<a>".repeat(200_000)}{"</a>".repeat(200_000)}</skipped>") == "-"
}
