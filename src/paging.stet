// The promise that a list comes in pages, and how the pages are asked for.
import json
import ./selector { Selector, name_chars }

// What a page's parameter holds.
pub type Form = cursor(Selector) | number(first: Int) | offset

pub data PageRule { list: Selector, parameter: Text, form: Form }

pub fn PageRule.text(self) -> Text {
  is_plain = @parameter.bytes.all(c => name_chars.has(c))
  "{@list.text_from("$")} is paged by {if is_plain { @parameter } else { json.quote(@parameter) }}"
}
