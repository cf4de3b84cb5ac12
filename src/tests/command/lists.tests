// `sorted`, `unique` and `count` on one answer.
import server/scenarios { Peers }
import /src/main { FakeService, check, with_contract }

with scenarios
with Peers = FakeService {}

test "a list's order, duplicates and total are reported" {
  contract = `
    route books GET /books {
      body { items: list of { id: int }, total: int }
      sorted $.items by @.id descending
      unique $.items by @.id
      count $.items = $.total
    }
    `
  Peers.serve("/books", `{"items": [{"id": 2}, {"id": 1}, {"id": 1}], "total": 3}`)
  with_contract(contract, () => {
    expect check().stdout.lines()[8..12] == [
      "  kept      $.items is sorted by @.id descending  (GET /books; 1 checked, 1 tied)",
      "  broken    $.items is unique by @.id",
      "            GET /books: $.items[2].id is the number 1, and so is $.items[1].id",
      "  kept      $.total counts $.items  (GET /books; 1 checked)",
    ]
  })
}

const counted = `
  route a GET /a {
    body { items: optional nullable list of int, total: int }
    count $.items = $.total
  }
  `

test "a total with no list breaks the count" {
  (body, words) = each((`{"items": null, "total": 5}`, "null"), (`{"total": 5}`, "absent"))
  Peers.serve("/a", body)
  with_contract(counted, () => {
    run = check()
    expect run.exit_code == 1
      and run.stdout.contains(
        "broken    $.total counts $.items\n"
          + "            GET /a: $.total is the number 5, but $.items is {words}\n"
      )
  })
}

test "a total of 0 only bears out the count beside an empty list" {
  (body, verdict) = each(
    (`{"items": null, "total": 0}`, "untested  "),
    (`{"total": 0}`, "untested  "),
    (`{"items": [], "total": 0}`, "kept      "),
  )
  Peers.serve("/a", body)
  with_contract(counted, () => {
    run = check()
    expect run.exit_code == 0 and run.stdout.contains("{verdict}$.total counts $.items")
  })
}
