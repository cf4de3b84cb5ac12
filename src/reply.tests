test "a body that isn't JSON is faulted where it goes wrong" {
  expect parse_body("\{\n \"é\": NaN\}")
    == :malformed("line 2, column 7 of the body", `isn't JSON: "NaN}"`)
  expect parse_body("") == :malformed("line 1, column 1 of the body", "is its end, so it's empty")
  expect parse_body("[1,")
    == :malformed("line 1, column 4 of the body", "is its end, and the JSON is unfinished")
}

test "a byte that isn't UTF-8 is faulted where it is" {
  expect parse_body(['[', '"', 'a', 0xff, '"', ']'])
    == :malformed("line 1, column 4 of the body", "isn't UTF-8")
}

test "a byte-order mark doesn't move a fault" {
  expect parse_body(concat([[0xef, 0xbb, 0xbf], "[1,x]"])) is :malformed(_, `isn't JSON: "x]"`)
}

test "a repeated name is faulted where it is" {
  expect parse_body(`{"a": [{"id": 1}, {"id": 1, "\u0069d": null}]}`)
    == :malformed("$.a[1].id", "is in its object twice")
}

test "a body that may have been cut off isn't held against the service" {
  whole = `{"a": [true, null, -1.5e3, "é\u00e9\n"]}`
  expect parse_body(whole.bytes[..each(0..whole.size)], may_be_cut: true) is :missing(_)
  expect parse_body(each("<html>", "ok"), may_be_cut: true) is :malformed(_, _)
}

test "a body that's too deep to read isn't held against the service" {
  expect parse_body("[".repeat(10_001) + "]".repeat(10_001)) is :missing(_)
}

test "any JSON is read as it was written" (sample: json.Sample) {
  expect parse_body(sample.tree().json()) == :json(sample.tree())
}
