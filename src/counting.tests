import ./helpers { steps, tree }

fn unique_ids(body: Str) -> List<Finding> {
  UniqueRule { list: steps([]), key: steps(["id"]) }.check(selector.root(tree(body), "/a"))
}

fn counted(body: Str) -> Finding {
  CountRule { list: steps(["items"]), total: steps(["total"]) }.check(
    selector.root(tree(body), "/a")
  )
}

test "a duplicate names both places, however it's spelled" {
  expect unique_ids(`[{"id": 1}, {"id": "1"}, {"id": 1.0}]`)
    == [:held, :violated("$[2].id", "is the number 1.0, and so is $[0].id")]
}

test "nulls and absent keys aren't duplicates, but empty texts are" {
  expect unique_ids(`[{}, {}, {"id": null}, {"id": null}]`).all(each => each is :passed_over(_, _))
  expect unique_ids(`[{"id": ""}, {"id": ""}]`)
    == [:violated("$[1].id", "is an empty text, and so is $[0].id")]
}

test "one item doesn't show that a list is unique" {
  expect unique_ids(`[{"id": 1}]`) == [:passed_over("$", :lone)]
}

test "a total is compared with its list" {
  expect counted(each(`{"items": [7, 8], "total": 2}`, `{"items": [], "total": 0}`)) == :held
  expect counted(`{"items": [7], "total": 2}`)
    == :violated("$.total", "is the number 2, but $.items is a list of 1 item")
}

test "a null or absent list isn't an empty one, and a null total isn't 0" {
  expect counted(`{"items": null, "total": 0}`) == :passed_over("$.items", :null)
  expect counted(`{"total": 0}`) == :passed_over("$.items", :absent)
  expect counted(`{"items": [], "total": null}`) == :passed_over("$.total", :null)
}

test "keys that differ only by an absent, null or empty part aren't duplicates" {
  keys = [`{}`, `{"x": null}`, `{"x": ""}`, `{"x": []}`, `{"x": {}}`, `{"x": "null"}`, "[]", `""`]
  body = "[{keys.map(key => "\{\"id\": {key}\}").join(",")}]"
  expect unique_ids(body) == List.filled(keys.size - 1, Finding.held)
}

test "a key only repeats within its own list" {
  rule = UniqueRule { list: steps(["*"]), key: steps([]) }
  expect rule.check(selector.root(tree("[[1, 2], [2, 1], [1]]"), "/a"))
    == [:held, :held, :passed_over("$[2]", :lone)]
}

test "a list inside an object that's null or absent can't have any total but 0" {
  rule = CountRule { list: steps(["page", "items"]), total: steps(["total"]) }
  (page, words) = each((`"page": null,`, "null"), ("", "absent"))
  total = each("5", "-1", "0.5")
  expect rule.check(selector.root(tree("\{{page} \"total\": {total}\}"), "/a"))
    == :violated("$.total", "is the number {total}, but $.page is {words}")
  expect rule.check(selector.root(tree("\{{page} \"total\": {each("0", "-0.0", "0e3")}\}"), "/a"))
    is :passed_over("$.page", _)
}

test "a list of the wrong type is left to its type's promise" {
  expect counted(`{"items": "none", "total": 5}`) == :passed_over("$.items", :wrong_type)
}
