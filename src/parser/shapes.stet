// Reads a type, such as `list of { id: int }`, into one rule for each value that it describes.
import scan { Scanner }
import ../contract { ValueRule }
import ../expectation { Basic, Expectation, Kind }
import ../selector { Selector, Step }
import ./tokens { keyword }

// The first rule is about the value itself, and the others are about what's inside it.
pub type Shape = List<ValueRule> where it.size > 0

pub type Shapes = Map<Text, Shape>

// Reads what follows the word `shape`.
pub fn parse_definition(edit input: Scanner, edit shapes: Shapes) {
  start = tokens.mark(edit input)
  name = tokens.name(edit input, "the shape's name")
  if name[0] is not 'A'..='Z' {
    fail input.error_at(start, "a shape's name starts with a capital")
  }

  if shapes.has(name) {
    fail input.error_at(start, "there's already a shape called {name}")
  }

  input.expect_token("=")
  shapes[name] = parse_type(edit input, shapes)
}

pub fn parse_type(edit input: Scanner, shapes: Shapes) -> Shape {
  start = tokens.mark(edit input)
  if keyword(edit input, "optional") {
    fail input.error_at(start, "`optional` goes first, and only in a field's type")
  }

  is_nullable = keyword(edit input, "nullable")
  is_nonempty = keyword(edit input, "nonempty")
  var shape = parse_plain_type(edit input, shapes)
  if is_nullable { shape[0].expectation.is_nullable = true }
  if is_nonempty { shape[0].expectation.is_nonempty = true }
  shape
}

fn parse_plain_type(edit input: Scanner, shapes: Shapes) -> Shape {
  max_depth 1000

  if input.eat_token("\{") { return parse_fields(edit input, shapes) }

  start = tokens.mark(edit input)
  word = tokens.name(edit input, "a type")
  if word == "list" {
    tokens.expect_keyword(edit input, "of")
    return single(:list) + nested(:each_item, parse_type(edit input, shapes))
  }

  if word == "one" {
    tokens.expect_keyword(edit input, "of")
    var choices: List<Text> = [tokens.quoted(edit input)]
    while input.eat_token("|") { choices.push(tokens.quoted(edit input)) }
    return single(:one_of(choices))
  }

  if Basic.from_name(word) is some(basic) { return single(:basic(basic)) }
  shapes.get(word)
    else fail input.error_at(start, "{word} isn't a type, or a shape that's defined above")
}

fn parse_fields(edit input: Scanner, shapes: Shapes) -> Shape {
  var shape = single(:object), names = Set<Text>()
  while not input.eat_token("\}") {
    start = tokens.mark(edit input)
    name = if input.peek() == '"' {
      tokens.quoted(edit input)
    } else {
      tokens.name(edit input, "a field's name or `\}`")
    }

    if names.has(name) { fail input.error_at(start, "this field is listed twice") }
    names.add(name)

    input.expect_token(":")
    is_optional = keyword(edit input, "optional")
    var field = parse_type(edit input, shapes)
    field[0].expectation.is_optional = is_optional
    shape.append(nested(:field(name), field))
    _ = input.eat_token(",")
  }

  shape
}

fn single(take kind: Kind) -> Shape {
  [ValueRule { selector: Selector {}, expectation: Expectation { kind } }]
}

fn nested(step: Step, shape: Shape) -> List<ValueRule> {
  shape.map(rule => ValueRule {
    ..rule,
    selector: Selector { steps: [step] + rule.selector.steps },
  })
}
