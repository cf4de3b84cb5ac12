// `=` and `in` between two answers.
import server/scenarios { Peers }
import /src/main { FakeService, check, path_of, with_contract }

with scenarios
with Peers = FakeService {}

test "answers are checked against each other, each against its own" {
  contract = `
    route books GET /books {
      body list of { id: int, shelf: text }
      link $[*] to book(id: @.id) { @.shelf = book.shelf }
      link $[*] to shelf(name: @.shelf) { @.id in shelf[*] }
    }
    route book GET /books/{id} { body { shelf: nullable text } }
    route shelf GET /shelves/{name} { body list of int }
    `
  Peers.serve("/books", `[{"id": 1, "shelf": "a"}, {"id": 2, "shelf": "b"}]`)
  Peers.serve("/books/1", `{"shelf": "a"}`)
  Peers.serve("/books/2", `{"shelf": null}`)
  Peers.serve("/shelves/a", "[1, 2]")
  Peers.serve("/shelves/b", "[]")
  with_contract(contract, () => {
    expect check().stdout.lines()[7..13] == [
      "  kept      $[*] links to book(id: @.id)  (GET /books and GET /books/1; 2 checked)",
      "  broken    $[*].shelf agrees with book.shelf",
      `            GET /books: $[1].shelf is the text "b", but in GET /books/2, $.shelf is null`,
      "  kept      $[*] links to shelf(name: @.shelf)  (GET /books and GET /shelves/a; 2 checked)",
      "  broken    $[*].id is among shelf[*]",
      "            GET /books: $[1].id is the number 2, but in GET /shelves/b, no $[*] is ($ is an empty list)",
    ]
  })
}

test "an agreement with an answer that can't be used is untested" {
  contract = `
    route books GET /books { body list of int  link $[*] to book(id: @) { @ = book[*]  @ in book[*] } }
    route book GET /books/{id} { body list of int }
    `
  Peers.serve("/books", "[1, 2]")
  Peers.serve("/books/1", "[1")
  gaps: List<Str> = [
    "            GET /books: the body of GET /books/1 isn't JSON",
    "            GET /books: the body of GET /books/2 came with the wrong status",
  ]
  with_contract(contract, () => {
    lines = check().stdout.lines()
    expect lines[7] == "  untested  $[*] agrees with book[*]" and lines[8..10] == gaps
    expect lines[10] == "  untested  $[*] is among book[*]" and lines[11..13] == gaps
  })
}

test "half of a surrogate pair isn't taken for another character" {
  contract = `
    route books GET /books { body list of text  link $[*] to book(id: @) { @ = book } }
    route book GET /books/{id} { body text }
    `
  Peers.serve("/books", `["a\ud83d"]`)
  Peers.serve("/books/a\u{fffd}", `"a\ud83e"`)
  with_contract(contract, () => {
    run = check()
    expect Peers.requests.size == 1 and run.exit_code == 1
    expect run.stdout.lines()[2..4] == [
      "  broken    the body is JSON",
      `            GET /books: line 1, column 4 of the body is \ud83d, half of a surrogate pair`,
    ]
  })
}

test "--all names every value on either side of a `=` that differs from one on the other" {
  contract = `
    route a GET /a { body list of { k: text } link $[*] to b { @.k = b[*].k } }
    route b GET /b { body list of { k: text } }
    `
  Peers.serve("/a", `[{"k":"y"},{"k":"x"}]`)
  Peers.serve("/b", `[{"k":"x"},{"k":"y"},{"k":"y"}]`)
  with_contract(contract, () => {
    run = check("--all")
    expect run.exit_code == 1
      and run.stdout.lines()[7..12] == [
        "  broken    $[*].k agrees with b[*].k",
        `            GET /a: $[0].k is the text "y", but in GET /b, $[0].k is the text "x"`,
        `            GET /a: $[1].k is the text "x", but in GET /b, $[1].k is the text "y"`,
        `            GET /a: $[1].k is the text "x", but in GET /b, $[2].k is the text "y"`,
        "",
      ]
  })
}

test "an item that two sets of identifiers take to two answers is compared with all of each" {
  contract = `
    route l GET /l { body list of { a: text, b: text } link $[*] to x(a: @.a, b: @.b) }
    route x GET /x/{a}-{b} { body { k: int } link $ to y(a: {a}) { @.k = y[*] } }
    route y GET /y/{a} { body list of int }
    `
  Peers.serve("/l", `[{"a":"p-q","b":"r"},{"a":"p","b":"q-r"}]`)
  Peers.serve("/x/p-q-r", `{"k":1}`)
  Peers.serve("/y/p-q", "[1,1]")
  Peers.serve("/y/p", "[1,2,3,3]")
  with_contract(contract, () => {
    run = check()
    expect Peers.requests.map(path_of) == ["/l", "/x/p-q-r", "/y/p-q", "/y/p"]
    expect run.exit_code == 1 and run.stdout.contains(", 1 broken, ")
    expect run.stdout.lines()[15..20] == [
      "  broken    $.k agrees with y[*]",
      "            GET /x/p-q-r: $.k is the number 1, but in GET /y/p, $[1] is the number 2",
      "            GET /x/p-q-r: $.k is the number 1, but in GET /y/p, $[2] is the number 3",
      "            GET /x/p-q-r: $.k is the number 1, but in GET /y/p, $[3] is the number 3",
      "",
    ]
  })
}
