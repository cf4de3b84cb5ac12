// The words and quoted texts of a contract.
import json
import scan { Scanner }
import ../selector { name_chars }

pub fn keyword(edit input: Scanner, word: Str) -> Bool { input.eat_keyword(word, name_chars) }

pub fn expect_keyword(edit input: Scanner, word: Str) {
  if not keyword(edit input, word) { fail input.error("expected `{word}`") }
}

// Returns where the next token starts, for an error that's only found once it has been read.
pub fn mark(edit input: Scanner) -> Size {
  _ = input.skip_to_token()
  input.offset()
}

pub fn name(edit input: Scanner, what: Str) -> Text {
  word = input.eat_word(name_chars)
  if word.is_empty() { fail input.error("expected {what}") }
  word
}

const quoted_stops = ascii_set("\"\\\n")

// Reads a text in quotes, with JSON's escapes.
pub fn quoted(edit input: Scanner) -> Text {
  start = mark(edit input)
  input.expect_token("\"")
  loop {
    _ = input.eat_until_one_of(quoted_stops)
    if not (input.eat(`\"`) or input.eat(`\\`) or input.eat(`\`)) { break }
  }

  if not input.eat("\"") { fail input.error_at(start, "this text has no closing quote") }
  json.unquote(input.text_since(start))
    else fail input.error_at(start, "this text isn't written as JSON writes one")
}
