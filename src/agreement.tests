import ./helpers { steps, tree }

fn equal(here: [Str], item: Str, there: [Str], body: Str) -> List<Finding> {
  agreement = Agreement { here: steps(here), relation: :equal, there: steps(there) }
  agreement.check_equal(
    selector.root(tree(item), "/a"),
    agreement.holders([selector.root(tree(body), "/b")]),
  )
}

fn among(item: Str, body: Str, there: [Str] = ["*", "id"]) -> Finding {
  agreement = Agreement { here: steps([]), relation: :among, there: steps(there) }
  agreement.check_among(
    selector.root(tree(item), "/a"),
    agreement.candidates("/b", [selector.root(tree(body), "/b")], is_whole: true),
  )
}

const states: List<(Text, Text)> = [
  (`{}`, "absent"),
  (`{"x": null}`, "null"),
  (`{"x": ""}`, "an empty text"),
  (`{"x": []}`, "an empty list"),
  (`{"x": {}}`, "an empty object"),
  (`{"x": 0}`, "the number 0"),
  (`{"x": "0"}`, `the text "0"`),
  (`{"x": false}`, "false"),
]

test "absent, null and each empty value all disagree with each other" {
  (ours, our_words) = states[each(0..states.size)]
  (theirs, their_words) = states[each(0..states.size)]
  if ours == theirs { return }

  violation = Finding.violated("$.x", "is {our_words}, but in GET /b, $.x is {their_words}")
  expect equal(["x"], ours, ["x"], theirs) == [violation]
  expect equal([], ours, [], theirs) == [violation]
}

test "two nulls or two absent fields don't exercise an agreement, but two empty values do" {
  expect equal(["x"], `{}`, ["x"], `{}`) == [:passed_over("$.x", :absent)]
  expect equal(["x"], `{"x": null}`, ["x"], `{"x": null}`) == [:passed_over("$.x", :null)]
  expect equal(["x"], `{"x": ""}`, ["x"], `{"x": ""}`) == [:held]
}

test "the spelling of numbers and the order of fields don't matter" {
  expect equal([], `{"a": 1, "b": [null]}`, [], `{"b": [null], "a": 10e-1}`) == [:held]
  expect equal([], "9007199254740993", [], "9007199254740992") is [:violated(_, _)]
}

test "a difference is named at its innermost place in both answers" {
  expect equal(["a"], `{"a": {"tags": [1]}}`, ["b"], `{"b": {"tags": [1, 2]}}`)
    == [:violated("$.a.tags[1]", "is absent, but in GET /b, $.b.tags[1] is the number 2")]
}

test "a null parent stands for its fields, and one of the wrong type doesn't" {
  expect equal(["a", "x"], `{"a": null}`, ["x"], `{"x": 1}`)
    == [:violated("$.a", "is null, but in GET /b, $.x is the number 1")]
  expect equal(["a", "x"], `{"a": 1}`, ["x"], `{"x": 1}`) == [:passed_over("$.a", :wrong_type)]
  expect equal(["x"], `{"x": 1}`, ["a", "x"], `{"a": 1}`)
    == [:passed_over("$.a in GET /b", :wrong_type)]
}

test "every item of a list has to agree, and no items show nothing" {
  expect equal([], "1", ["*", "id"], `[{"id": 1}, {}]`)
    == [:held, :violated("$", "is the number 1, but in GET /b, $[1].id is absent")]
  expect equal([], "1", ["*", "id"], "[]") == [:passed_over("$ in GET /b", :empty)]
  expect equal([], "1", ["*", "id"], "null") == [:passed_over("$ in GET /b", :null)]
}

test "a value has to be among the other answer's" {
  expect among("2", `[{"id": 1}, {"id": 2.0}]`) == :held
  expect among("2", `[{"id": "2"}]`)
    == :violated("$", "is the number 2, but in GET /b, no $[*].id is")
  expect among("null", `[{"id": null}]`) == :passed_over("$", :null)
}

test "a list that's absent, null or empty has no match, and each is told apart" {
  (body, words) = states[each(0..states.size)]
  expect among("2", body, ["x", "*"])
    == :violated("$", "is the number 2, but in GET /b, no $.x[*] is ($.x is {words})")

  (whole_body, whole_words) = each(("[]", "an empty list"), ("null", "null"))
  expect among("2", whole_body)
    == :violated("$", "is the number 2, but in GET /b, no $[*].id is ($ is {whole_words})")
}

test "a value that's among none names the first place of each kind that had no value" {
  body = `[{"l": [1]}, {"l": null}, {}, {"l": []}, {}, {"l": [null]}]`
  lacks = "$[1].l is null, $[2].l is absent, $[3].l is an empty list"
  expect among("2", body, ["*", "l", "*"])
    == :violated("$", "is the number 2, but in GET /b, no $[*].l[*] is ({lacks})")
  expect among("1", body, ["*", "l", "*"]) == :held
}

test "two values disagree just when the library says that they differ" (
  a: json.Sample,
  b: json.Sample,
) {
  (ours, theirs) = ("[{a.tree().json()}]", "[{b.tree().json()}]")
  expect equal([], ours, [], ours) == [:held]
  expect (equal([], ours, [], theirs) == [:held])
    == (json.normalize(ours) == json.normalize(theirs))
}
