import ./helpers { steps, tree }

// Returns the paths that the items of `body` lead to, or why they lead nowhere.
fn harvested(template: Str, take sources: List<(Text, Source)>, body_text: Str) -> List<Text> {
  link = Link { items: steps(["*"]), target: 0, sources: Map.of_pairs(sources) }
  body = tree(body_text)
  sets: List<Arguments> = [Map.of_pairs([("shop", "north")])]
  link.harvest(address.parse(template), sets, selector.root(body, "/a"))
    .map(harvest => match harvest {
      :lead(lead) => "{lead.place} -> {Str(lead.call.path)}"
      :nothing(:passed_over(place, gap)) => "{place} {gap.name}"
      :nothing(_) => panic("harvesting doesn't judge")
    })
}

fn by_id(body: Str) -> List<Text> {
  harvested(`/books/{id}`, [("id", :field(steps(["id"])))], body)
}

test "texts and numbers are identifiers, just as they're written" {
  expect by_id(`[{"id": "a b"}, {"id": 9007199254740993}, {"id": 0}]`)
    == ["$[0].id -> /books/a%20b", "$[1].id -> /books/9007199254740993", "$[2].id -> /books/0"]
}

test "an item with no usable identifier leads nowhere, and says why" {
  expect by_id(`[{}, {"id": null}, {"id": ""}, {"id": true}, {"id": ".."}, null, 7]`) == [
    "$[0].id absent", "$[1].id null", "$[2].id empty", "$[3].id wrong_type", "$[4].id unsendable",
    "$[5] null", "$[6] wrong_type",
  ]
  expect by_id("[]") == ["$ empty"]
}

test "several identifiers come from the same item, and from its own request" {
  sources: List<(Text, Source)> = [
    ("s", :parameter("shop")),
    ("a", :field(steps(["a"]))),
    ("b", :field(steps(["b"]))),
  ]
  expect harvested(`/{s}/{a}/{b}`, sources, `[{"a": 1, "b": 2}, {"a": 3}, {"a": 5, "b": 6}]`)
    == ["$[0] -> /north/1/2", "$[1].b absent", "$[2] -> /north/5/6"]
}

test "a link is worded as the contract has it" {
  sources: List<(Text, Source)> = [("s", :parameter("shop")), ("a", :field(steps(["a"])))]
  link = Link { items: steps(["*"]), target: 0, sources: Map.of_pairs(sources) }
  expect link.text("b") == `$[*] links to b(s: {shop}, a: @.a)`
  expect Link { ..link, sources: Map() }.text("b") == "$[*] links to b"
}
