// How the report is laid out, and how it shows the service's text.
import server/scenarios { CommandResult, Peers }
import /src/main { FakeService, books, check, with_contract }

with scenarios
with Peers = FakeService {}

test "each promise is marked, with the request that shows it" {
  Peers.serve("/books", `[{"id": 1}, {"id": "2", "note": null}, {"id": null}, {"id": 4}]`)
  stdout = `
    books: GET /books (1 request)
      kept      the status is 200  (GET /books; 1 checked)
      kept      the body is JSON  (GET /books; 1 checked)
      kept      $ is list  (GET /books; 1 checked)
      kept      $[*] is object  (GET /books; 4 checked)
      broken    $[*].id is int
                GET /books: $[1].id is the text "2"
                GET /books: $[2].id is null
      untested  $[*].note is optional nullable text
                GET /books: $[0].note is absent (and 2 more like it)
                GET /books: $[1].note is null

    4 kept, 1 broken, 1 untested (1 request)

    `
  with_contract(books, () => { expect check() == CommandResult { exit_code: 1, stdout } })
}

test "an empty listing leaves its items untested, which only --strict fails" {
  Peers.serve("/books", "[]")
  with_contract(books, () => {
    expect check().stdout.contains("untested  $[*].id is int\n            GET /books: $ is empty\n")
    expect check().exit_code == 0 and check("--strict").exit_code == 3
  })
}

test "many violations are cut short unless all are asked for" {
  Peers.serve("/books", "[1, 2, 3, 4, 5, 6, 7]")
  with_contract(books, () => {
    expect check().stdout
      .contains("$[4] is the number 5\n            and 2 more, which --all lists\n")
    expect check("--all").stdout.contains("$[6] is the number 7\n")
  })
}

test "the service's text can't drive the terminal or forge a line" {
  Peers.serve("/books", `["\u001b[2J\n  kept \u009b\u202e"]`)
  with_contract(books, () => {
    expect check().stdout.contains(`$[0] is the text "\u001b[2J\n  kept \u009b\u202e"`)
  })
}

test "a name that isn't safe to print is still given exactly" {
  name = each(`\u007f`, `\u202d`, `\u202e`, `\udbff\ude80`)
  Peers.serve("/books", `{"` + name + `": 1, "` + name + `": 2}`)
  with_contract(books, () => {
    expect check().stdout.contains("GET /books: $[\"{name}\"] is in its object twice\n")
  })
}

test "routes are reported in their calling order, and one that wasn't called says why" {
  contract = `
    route orphan GET /orphans/{id} {}
    route review GET /reviews/{id} {}
    route book GET /books/{id} { body list of int  link $[*] to review(id: @) }
    route books GET /books { body list of int  link $[*] to book(id: @) }
    `
  Peers.serve("/books", "[1, 2]")
  Peers.serve("/books/1", "[]")
  Peers.serve("/books/2", "[]")
  with_contract(contract, () => {
    run = check()
    expect run.stdout.lines().filter(line => line.contains(": GET ")) == [
      "books: GET /books (1 request)",
      `book: GET /books/{id} (2 requests)`,
      `review: GET /reviews/{id} (not called, as no identifier was found for it)`,
      `orphan: GET /orphans/{id} (not called, as no chain of links leads to it)`,
    ]
    expect run.stdout.contains("leads to it)\n  untested  the status is 200\n")
  })
}
