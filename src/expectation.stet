// The promise about one value: its type, and whether it may be absent, null or empty.
import json { Tree }
import time
import uuid
import ./evidence { Finding }
import ./selector { Spot }
import ./timestamp
import ./values { presence }

// The types that a contract names by one word.
pub type Basic = text | int | number | bool | date | timestamp | uuid | any

pub type Kind = basic(Basic) | one_of(List<Text>) | list | object

pub data Expectation {
  kind: Kind,
  is_optional: Bool = false,  // it may be absent
  is_nullable: Bool = false,  // it may be null
  is_nonempty: Bool = false,  // it may not be "", [] or {}
}

pub fn Expectation.text(self) -> Text {
  var words = List<Text>()
  if @is_optional { words.push("optional") }
  if @is_nullable { words.push("nullable") }
  if @is_nonempty { words.push("nonempty") }
  words.push(match @kind {
    :basic(basic) => basic.name
    :one_of(choices) => "one of {choices.map(choice => json.quote(choice)).join(" | ")}"
    :list => "list"
    :object => "object"
  })

  words.join(" ")
}

pub fn Expectation.judge(self, spot: Spot) -> Finding {
  // Only a value that's really there, and of the right type, bears the promise out.
  claim if result is :held {
    spot.is_reached and spot.value is some(value) and value is not :null and @kind.accepts(value)
  }

  // Absent, null and empty each answer to their own word in the contract, and to no other.
  claim if spot.is_reached {
    (result is :violated(_, _)) == match presence(spot.value) {
      :absent => not @is_optional
      :null => not @is_nullable
      :empty => @is_nonempty or spot.value is some(value) and not @kind.accepts(value)
      :filled => spot.value is some(value) and not @kind.accepts(value)
    }
  }

  // A violation is at the place that was looked at, and is never a missing parent's fault.
  claim if result is :violated(_, _) { spot.is_reached and values.blames(result, spot) }
  claim if result is :passed_over(_, _) { result == values.pass_over(spot) }

  if not spot.is_reached { return values.pass_over(spot) }
  match spot.value {
    none => if @is_optional { return values.pass_over(spot) }
    some(:null) => if @is_nullable { return values.pass_over(spot) }
    some(value) => if @kind.accepts(value) and not (@is_nonempty and presence(value) == :empty) {
      return :held
    }
  }

  values.fault(spot)
}

fn Kind.accepts(self, value: Tree) -> Bool {
  match self {
    :basic(basic) => basic.accepts(value)
    :one_of(choices) => value is :text(text) and choices.has(text)
    :list => value is :list(_)
    :object => value is :object(_)
  }
}

fn Basic.accepts(self, value: Tree) -> Bool {
  match self {
    :text => value is :text(_)
    :int => value is :number(number) and is_whole(number)
    :number => value is :number(_)
    :bool => value is :bool(_)
    :date => value is :text(text) and time.Date.parse(text) is not none
    :timestamp => value is :text(text) and timestamp.parse(text) is not none
    :uuid => value is :text(text) and uuid.parse(text) is not none
    :any => true
  }
}

// This goes by how the number is written, since many clients can't read 1.0 into an integer.
fn is_whole(number: json.Number) -> Bool { number.source.bytes.all(c => c.is_digit() or c == '-') }
