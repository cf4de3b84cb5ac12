// A route's path, such as /books/{id}, and how identifiers are put into it.
import ./selector { name_chars }

type Piece = literal(Text) | parameter(Text)

pub type Template { pub readonly text: Text, pieces: List<Piece> }

// The identifier for each of a template's parameters, by name.
pub type Arguments = Map<Text, Text>

pub table Mistake | message: Str {
  not_absolute    | "a path starts with one /"
  bad_character   | "this path has a character that has to be percent-encoded"
  bad_parameter   | "a parameter is a name in braces, such as \{id\}"
  dot_segment     | "a path can't have . or .. as a part"
}

const literal_chars =
  ascii_set_where(c => c.is_letter() or c.is_digit() or "-._~!$&'()*+,;=:@/?%[]".has(c))

pub fn parse(text: Str) -> Template fails Mistake {
  if not text.starts_with("/") or text.starts_with("//") { fail Mistake.not_absolute }

  var pieces = List<Piece>(), rest = text
  loop {
    (literal, after_brace) = rest.cut('{')
    if not literal.bytes.all(c => literal_chars.has(c)) { fail Mistake.bad_character }
    pieces.push(:literal(literal))

    (name, some(after_name)) = (after_brace else break).cut('}') else fail Mistake.bad_parameter
    if name.is_empty() or not name.bytes.all(c => name_chars.has(c)) { fail Mistake.bad_parameter }
    pieces.push(:parameter(name))
    rest = after_name
  }

  template = Template { text, pieces }
  if template.fill(Map.of(template.parameters(), name => (name, "x"))) is none {
    fail Mistake.dot_segment
  }

  template
}

pub fn Template.parameters(self) -> List<Text> {
  @pieces.filter_map(piece => if piece is :parameter(name) { name } else { none })
}

// Returns none if an identifier would make the path name something else, as "" or ".." would.
pub fn Template.fill(self, arguments: Arguments) -> Url? {
  var path = ""
  for piece in @pieces {
    match piece {
      :literal(text) => path.add(text)
      :parameter(name) => {
        identifier = arguments.get(name) else panic("the parser gives each parameter an argument")
        if identifier.is_empty() { return none }
        path.add(identifier.percent_encode())
      }
    }
  }

  Url.inside("/", path)
}
