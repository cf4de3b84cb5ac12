import ./helpers { steps, tree }

// Judges the field x of this object.
fn judge_x(expectation: Expectation, object: Str) -> Finding {
  expectation.judge(steps(["x"]).select_one(selector.root(tree(object), "/a")))
}

fn is_a(basic: Basic, value: Str) -> Bool {
  judge_x(Expectation { kind: :basic(basic) }, "\{\"x\": {value}\}") == :held
}

test "each of absent, null and empty is allowed by its own word alone" {
  (is_optional, is_nullable, is_nonempty) =
    (each(true, false), each(true, false), each(true, false))
  text = Expectation { kind: :basic(:text), is_optional, is_nullable, is_nonempty }

  expect judge_x(text, `{}`)
    == if is_optional { :passed_over("$.x", :absent) } else { :violated("$.x", "is absent") }
  expect judge_x(text, `{"x": null}`)
    == if is_nullable { :passed_over("$.x", :null) } else { :violated("$.x", "is null") }
  expect judge_x(text, `{"x": ""}`)
    == if is_nonempty { :violated("$.x", "is an empty text") } else { :held }
  expect judge_x(text, `{"x": "a"}`) == :held
  expect judge_x(text, `{"x": []}`) == :violated("$.x", "is an empty list")
}

test "a field isn't blamed for its parent" {
  any_value = Expectation { kind: :basic(:any) }
  expect judge_x(any_value, "null") == :passed_over("$", :null)
  expect judge_x(any_value, "7") == :passed_over("$", :wrong_type)
}

test "types aren't converted" {
  expect is_a(:int, each("0", "-3", "123456789012345678901234567890"))
  expect not is_a(:int, each("1.0", "1e2", `"1"`, "true"))
  expect is_a(:number, "1.5e3") and not is_a(:number, `"1.5"`)
  expect is_a(:bool, "false") and not is_a(:bool, "0") and not is_a(:text, "1")
  expect is_a(:any, "[]") and not is_a(:any, "null")
}

test "dates and identifiers have to be well formed" {
  expect is_a(:date, `"2024-02-29"`) and not is_a(:date, each(`"2023-02-29"`, `"2024-2-1"`, `""`))
  expect is_a(:uuid, `"123e4567-e89b-12d3-a456-426614174000"`) and not is_a(:uuid, `"123e4567"`)
}

test "a timestamp has a T and a whole offset" {
  expect is_a(:timestamp, each(`"2024-01-02T03:04:05Z"`, `"9999-01-02T03:04:05.678-07:00"`))
  expect not is_a(
    :timestamp,
    each(`"2024-01-02 03:04:05Z"`, `"2024-01-02T03:04:05"`, `"2024-01-02T03:04:05+02"`, `"Z"`),
  )
}

test "a choice has to be one that's listed" {
  state = Expectation { kind: :one_of(["draft", "live"]), is_nullable: true }
  expect judge_x(state, `{"x": "live"}`) == :held
  expect judge_x(state, `{"x": "Live"}`) == :violated("$.x", `is the text "Live"`)
  expect state.text() == `nullable one of "draft" | "live"`
}

test "a timestamp at either end of the calendar may have any offset" {
  expect is_a(
    :timestamp,
    each(`"9999-12-31T23:59:59.9999999-05:00"`, `"0000-01-01T00:00:00+01:00"`),
  )
}
