// The promise that a list comes in pages, and how the pages are asked for.
import json
import ./address { Template }
import ./selector { Selector, name_chars }

pub type OnePlace = Selector where not it.picks_many()

// A later page is asked for by a parameter, or is at an address that the page before it gives.
pub type Form = by(parameter: Text, Value) | through(OnePlace)

// What a page's parameter holds.
pub type Value = cursor(OnePlace) | number(first: Int) | offset

// `path` is the route's own, without the parameter.
pub data PageRule { list: OnePlace, path: Template, form: Form }

// How much of a listing came before one of its pages. A page that's reached by address may be in
// several listings, so it also has the address at which this one started.
pub data Progress { pages: Size = 0, items: Size = 0, start: Text? = none }
  where @start is none or @pages > 0

pub fn PageRule.text(self) -> Text {
  means = match @form {
    :by(parameter, _) if parameter.bytes.all(c => name_chars.has(c)) => "by {parameter}"
    :by(parameter, _) => "by {json.quote(parameter)}"
    :through(place) => "through {place.text_from("$")}"
  }

  "{@list.text_from("$")} is paged {means}"
}

pub fn PageRule.first_page(self) -> Template {
  match @form {
    :by(_, :cursor(_)) | :through(_) => @path
    :by(parameter, :number(first)) => @path.with_query(parameter, "{first}")
    :by(parameter, :offset) => @path.with_query(parameter, "0")
  }
}

// The place on a page that says whether there's another.
pub fn PageRule.marker(self) -> Selector {
  if @form is :by(_, :cursor(place)) | :through(place) { place } else { @list }
}
