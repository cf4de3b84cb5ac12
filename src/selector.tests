import ./helpers { steps, tree }

fn selected(names: [Str], body_text: Str) -> List<Text> {
  body = tree(body_text)
  steps(names).select(root(body, "/a")).map(spot => {
    value = spot.value.map(found => found.json()) else "absent"
    "{spot.place} {if spot.is_reached { "is" } else { "stops at" }} {value}"
  })
}

test "an absent field, a null and an empty value are three different finds" {
  expect selected(["*", "a"], `[{}, {"a": null}, {"a": ""}]`)
    == ["$[0].a is absent", "$[1].a is null", `$[2].a is ""`]
}

test "a branch that can't go on says where it stopped" {
  expect selected(["*", "a", "*"], `[{}, {"a": null}, {"a": []}, 7, {"a": [1, 2]}]`) == [
    "$[0].a stops at absent",
    "$[1].a stops at null",
    "$[2].a stops at []",
    "$[3] stops at 7",
    "$[4].a[0] is 1",
    "$[4].a[1] is 2",
  ]
}

test "a branch that has stopped isn't taken up by a later step" {
  expect selected(["*", "a"], `{"a": 1}`) == [`$ stops at {"a":1}`]
}

test "a name that could be misread is quoted" {
  expect selected(["a.b", ""], `{"a.b": {"": 1}, "a": {"b": 2}}`) == [`$["a.b"][""] is 1`]
  expect steps(["items", "*", "first name"]).text_from("$") == `$.items[*]["first name"]`
}
