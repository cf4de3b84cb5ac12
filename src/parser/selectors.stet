// Reads selectors, and checks them against a body's type, so that a typo can't pass for a field
// that happens to be absent.
import scan { Scanner }
import ../contract { ValueRule }
import ../expectation { Expectation }
import ../selector { Selector, Step }
import ./tokens

// A selector, and where the contract has it.
pub data Written { selector: Selector, offset: Size }

// Reads a selector that begins with `start`, such as "$".
pub fn parse(edit input: Scanner, start: Str) -> Written {
  offset = tokens.mark(edit input)
  input.expect_token(start)

  var steps = List<Step>()
  loop {
    if input.eat(".") {
      steps.push(:field(tokens.name(edit input, "a field's name")))
    } else if input.eat("[*]") {
      steps.push(:each_item)
    } else if input.eat("[") {
      steps.push(:field(tokens.quoted(edit input)))
      input.expect_token("]")
    } else {
      return Written { selector: Selector { steps }, offset }
    }
  }
}

pub fn parse_single(edit input: Scanner, start: Str) -> Written {
  written = parse(edit input, start)
  if written.selector.picks_many() {
    fail input.error_at(written.offset, "this has to be one value, so it can't have [*]")
  }

  written
}

// Returns what the body's type says of the selected value. `base` is what the selector starts from.
pub fn Written.look_up(
  self,
  input: Scanner,
  shape: [ValueRule],
  base: Selector = Selector {},
) -> Expectation {
  whole = Selector { steps: base.steps + @selector.steps }
  rule = shape.first_where(each => each.selector == whole)
    else fail input.error_at(@offset, "{whole.text_from("$")} isn't in the body's type")
  rule.expectation
}
