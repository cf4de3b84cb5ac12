// What came back for one request.
import json { Tree }
import scan
import ./selector

// `status` is none if not even that arrived.
pub data Reply { status: u16?, body: Body }

pub type Body =
  | json(Tree)
  | malformed(place: Text, problem: Text)  // the service is at fault
  | missing(reason: Text)  // it couldn't be had, which says nothing about any promise

// That depth is the most that the library reads.
const options = json.Options { max_depth: 10_000, allow_duplicates: true }

const byte_order_mark = "\u{feff}"

// `may_be_cut` says that only the connection's closing marked the body's end.
pub fn parse_body(bytes: [u8], may_be_cut: Bool = false) -> Body {
  document = json.parse_with(bytes, options) catch e {
    if e.cause != :not_json { return :missing("the body {e.reason}") }

    offset = e.offset else bytes.find_invalid_utf8() else panic("a syntax error has an offset")
    if may_be_cut and is_unfinished(bytes, offset) {
      return :missing("the connection closed before the body's JSON ended")
    }

    return :malformed(position(bytes, offset), syntax_problem(bytes, offset))
  }

  // The library would read it as U+FFFD, which isn't what was sent. Some clients refuse it.
  if find_half_pair(bytes) is some(offset) {
    escape = bytes[offset..offset + unit_escape_size].utf8_lossy()
    return :malformed(position(bytes, offset), "is {escape}, half of a surrogate pair")
  }

  // Clients differ on which of the two values they take, so neither can be trusted.
  if document.root().has_duplicate_names() and find_repeat(document.root()) is some(steps) {
    return :malformed("${steps}", "is in its object twice")
  }

  :json(document.tree() catch e { return :missing("the body {e.reason}") })
}

// Whether the bytes, which go wrong at `offset`, are the start of some JSON. The library faults a
// character, a word or a number that's cut short at its start, so this finishes it and asks again.
fn is_unfinished(bytes: [u8], offset: Size) -> Bool {
  if offset == bytes.size or byte_order_mark.bytes.starts_with(bytes) { return true }

  whole_chars = bytes.trim_partial_char()
  rest = bytes[offset..]
  longer = if whole_chars.size < bytes.size {
    concat([whole_chars, "é"])
  } else if ["true", "false", "null"].first_where(each => each.bytes.starts_with(rest))
      is some(word) {
    concat([bytes[..offset], word])
  } else {
    concat([bytes, "0"])
  }

  _ = json.parse_with(longer, options) catch e { return e.offset == longer.size }
  true
}

fn position(bytes: [u8], offset: Size) -> Text {
  before = (bytes[..offset].strip_prefix(byte_order_mark) else bytes[..offset]).utf8_lossy()
  at = scan.position(before, before.size)
  "line {at.line}, column {at.column} of the body"
}

fn syntax_problem(bytes: [u8], offset: Size) -> Text {
  if bytes.is_empty() { return "is its end, so it's empty" }
  if offset == bytes.size { return "is its end, and the JSON is unfinished" }
  if bytes.decode_char(offset) is none { return "isn't UTF-8" }
  "isn't JSON: {json.quote(bytes[offset..].first_items(20).trim_partial_char().utf8_lossy())}"
}

const unit_escape_size = 6  // of an escape such as \u00e9

// Returns where valid JSON first has an escape for half of a surrogate pair without its other half.
fn find_half_pair(bytes: [u8]) -> Size? {
  var at = 0
  loop {
    at += try bytes[at..].find('\\')
    match escaped_unit(bytes, at) {
      some(0xd800..=0xdbff)
        if escaped_unit(bytes, at + unit_escape_size) is some(0xdc00..=0xdfff) =>
          at += 2 * unit_escape_size
      some(0xd800..=0xdfff) => return at
      else => at += 2
    }
  }
}

fn escaped_unit(bytes: [u8], at: Int) -> Int? {
  escape = try bytes.slice(at, at + unit_escape_size)
  (try escape.strip_prefix(`\u`)).parse_digits(16)
}

// Returns the way from `node` to the first name that an object repeats, such as "[0].id".
fn find_repeat(node: json.Node) -> Text? {
  if node.as_list() is some(items) {
    var index = 0
    for item in items {
      if find_repeat(item) is some(rest) { return selector.item_place("", index) + rest }
      index += 1
    }
  }

  var names = Set<Text>()
  for member in try node.as_object() {
    if names.has(member.name) { return selector.field_place("", member.name) }
    if find_repeat(member.value) is some(rest) {
      return selector.field_place("", member.name) + rest
    }

    names.add(member.name)
  }

  none
}
