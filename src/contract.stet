// A contract, as the parser hands it on: routes, and what each one promises.
import ./address { Template }
import ./counting { CountRule, UniqueRule }
import ./expectation { Expectation }
import ./link { Link }
import ./ordering { SortRule }
import ./paging { PageRule }
import ./selector { Selector }

pub data Contract { routes: List<Route> }

// A 429 only asks for the request to be made again, so it's never an answer.
pub type Status = Int where 200 <= it <= 599 and it != 429

pub data Route {
  name: Text,
  path: Template,  // with `pages`, that of a listing's first page
  status: Status = 200,

  // The body's promises: one for the body itself, and one for each field and list item within it.
  shape: List<ValueRule> = [],
  paging: PageRule? = none,
  list_rules: List<ListRule> = [],
  links: List<Link> = [],
}

pub data ValueRule { selector: Selector, expectation: Expectation }

pub fn ValueRule.text(self) -> Text { "{@selector.text_from("$")} is {@expectation.text()}" }

pub type ListRule = sorted(SortRule) | unique(UniqueRule) | count(CountRule)

pub fn ListRule.text(self) -> Text {
  match self {
    :sorted(rule) => rule.text()
    :unique(rule) => rule.text()
    :count(rule) => rule.text()
  }
}

// Whether the rule is about the paged list, with all of its pages together.
pub fn Route.spans_pages(self, rule: ListRule) -> Bool {
  paging = @paging else return false
  match rule {
    :sorted(sort) => sort.list == paging.list
    :unique(unique) => unique.list == paging.list
    :count(count) => count.list == paging.list and not count.is_per_page
  }
}

pub spec fn Route.is_paged_by_address(self) -> Bool {
  @paging is some(rule) and rule.form is :through(_)
}

// Returns the paged list, if the selector picks its items or places within them.
pub fn Route.paged_list_of(self, selector: Selector) -> Selector? {
  list = (try @paging).list
  if list.then(:each_item).holds(selector) { list } else { none }
}
