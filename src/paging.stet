// The promise that a list comes in pages, and how the pages are asked for.
import json
import ./address { Template }
import ./selector { Selector, name_chars }

pub type OnePlace = Selector where not it.picks_many()

// What a page's parameter holds.
pub type Form = cursor(OnePlace) | number(first: Int) | offset

// `path` is the route's own, without the parameter.
pub data PageRule { list: OnePlace, path: Template, parameter: Text, form: Form }

// How much of a listing came before one of its pages.
pub data Progress { pages: Size = 0, items: Size = 0 }

pub fn PageRule.text(self) -> Text {
  is_plain = @parameter.bytes.all(c => name_chars.has(c))
  "{@list.text_from("$")} is paged by {if is_plain { @parameter } else { json.quote(@parameter) }}"
}

pub fn PageRule.first_page(self) -> Template {
  match @form {
    :cursor(_) => @path
    :number(first) => @page("{first}")
    :offset => @page("0")
  }
}

// The path of the page whose parameter has this value.
pub fn PageRule.page(self, value: Str) -> Template { @path.with_query(@parameter, value) }

// The place on a page that says whether there's another.
pub fn PageRule.marker(self) -> Selector {
  if @form is :cursor(cursor) { cursor } else { @list }
}
