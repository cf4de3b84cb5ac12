// A route's path, such as /books/{id}, and how identifiers are put into it.
import web
import ./selector { name_chars }

type Piece = literal(Text) | parameter(Text)

pub type Template { pub readonly text: Text, pieces: List<Piece> }

// The identifier for each of a template's parameters, by name.
pub type Arguments = Map<Text, Text>

pub table Mistake | message: Str {
  not_absolute    | "a path starts with one /"
  bad_character   | "this path has a character that has to be percent-encoded"
  open_escape     | "a % has to have its two digits before a parameter starts"
  bad_parameter   | "a parameter is a name in braces, such as \{id\}"
  dot_segment     | "a path can't have a NUL, or . or .. as a part, even in escapes"
}

const literal_chars =
  ascii_set_where(c => c.is_letter() or c.is_digit() or "-._~!$&'()*+,;=:@/?%[]".has(c))

pub fn parse(text: Str) -> Template fails Mistake {
  if not text.starts_with("/") or text.starts_with("//") { fail Mistake.not_absolute }

  var pieces = List<Piece>(), rest = text
  loop {
    (literal, after_brace) = rest.cut('{')
    if not literal.bytes.all(c => literal_chars.has(c)) { fail Mistake.bad_character }
    pieces.push(:literal(literal))

    (name, some(after_name)) = (after_brace else break).cut('}') else fail Mistake.bad_parameter
    if name.is_empty() or not name.bytes.all(c => name_chars.has(c)) { fail Mistake.bad_parameter }

    // An identifier that finished the escape could spell any character, such as a slash.
    if literal.bytes.last_items(2).has('%') { fail Mistake.open_escape }
    pieces.push(:parameter(name))
    rest = after_name
  }

  template = Template { text, pieces }
  if template.fill(Map.of(template.parameters(), name => (name, "x"))) is none {
    fail Mistake.dot_segment
  }

  template
}

pub fn Template.parameters(self) -> List<Text> {
  claim result.is_empty() == @pieces.all(piece => piece is :literal(_))

  @pieces.filter_map(piece => if piece is :parameter(name) { name } else { none })
}

// Whether the path's query has a parameter of this name, however it's spelled there.
pub fn Template.has_in_query(self, name: Str) -> Bool {
  query = @text.cut('?').1 else return false
  query.split('&').any(pair => {
    written = pair.cut('=').0
    written.percent_decode() == name or written.percent_decode(plus_is_space: true) == name
  })
}

// Adds a parameter to the end of the query. `text` stays as the contract has it.
pub fn Template.with_query(self, name: Str, value: Str) -> Template {
  // Both are percent-encoded, so whatever they hold, they make just one more parameter.
  claim every arguments: Arguments {
    spelled(result.pieces, arguments)
      == spelled(@pieces, arguments)
        + (if @text.has('?') { ['&'] } else { ['?'] })
        + name.bytes.url_coded()
        + ['=']
        + value.bytes.url_coded()
  }

  separator = if @text.has('?') { "&" } else { "?" }
  pair = "{separator}{name.percent_encode()}={value.percent_encode()}"
  Template { text: @text, pieces: @pieces + [Piece.literal(pair)] }
}

// Returns none if an identifier would make the path name something else, as "" or ".." would.
pub fn Template.fill(self, arguments: Arguments) -> Url? {
  // The address is the contract's own text, with each identifier percent-encoded in its place.
  claim if result is some(address) { address == spelled(@pieces, arguments) }

  // No identifier can add or drop a separator, such as / ? # & or =, or name another host.
  claim if result is some(address) {
    separators(Str(address)) == separators(spelled(@pieces, Map()))
      and Str(address).starts_with("/")
      and not Str(address).starts_with("//")
  }

  // It's refused just if an identifier is empty, or the library finds a part such as `..` in it.
  claim every path: Text {
    if path == spelled(@pieces, arguments) {
      (result is none)
        == (below_root(path) is none
          or @pieces.any(piece => piece is :parameter(name) and arguments.get(name) == ""))
    }
  }

  var path = ""
  for done, piece in @pieces {
    invariant path == spelled(@pieces[..done], arguments)
    invariant separators(path) == separators(spelled(@pieces[..done], Map()))

    match piece {
      :literal(text) => path.add(text)
      :parameter(name) => {
        identifier = arguments.get(name) else panic("the parser gives each parameter an argument")
        if identifier.is_empty() { return none }
        path.add(identifier.percent_encode())
      }
    }
  }

  below_root(path)
}

fn below_root(path: Str) -> Url? {
  if path.cut('?').0.split('/').any(is_unsafe_part) { none } else { Url.inside("/", path) }
}

// The HTTP client won't send what a server might decode, even twice, into `..` or a NUL. Those are
// the names that `path_safe` replaces. But it also replaces some that can be sent: an empty one,
// and one with its own mark or with another control character.
fn is_unsafe_part(part: Str) -> Bool {
  decoded = part.percent_decode() else return false
  plain = decoded.bytes.map(c => if c is 1..=31 | 127 | '~' { u8('-') } else { c }).utf8_lossy()
  plain.split('/').any(name => not name.is_empty() and web.path_safe(name) != name)
}

// The address as the HTTP client has to be given it. That adds nothing to the URL's path for "/",
// but would add a slash for "/?a".
pub fn for_client(address: Url) -> Url {
  claim if Str(address).starts_with("/?") { result == Str(address)[1..] } else { result == address }

  if not Str(address).starts_with("/?") { return address }
  Url.of_query(Str(address)[1..]) else panic("an address's query can be sent")
}

// Whether the template has no parameters, and is this address.
pub spec fn Template.is_just(self, address: Str) -> Bool {
  @pieces.all(piece => piece is :literal(_)) and address == spelled(@pieces, Map())
}

spec fn spelled(pieces: [Piece], arguments: Arguments) -> [u8] {
  pieces.flat_map(piece => match piece {
    :literal(text) => text.bytes
    :parameter(name) => (arguments.get(name) else "").bytes.url_coded()
  })
}

spec fn separators(address: [u8]) -> [u8] {
  address.filter(c => c is not 'a'..='z' | 'A'..='Z' | '0'..='9' | '-' | '.' | '_' | '~' | '%')
}
