import ./helpers { tree }

test "nothing, null and each empty value have words of their own" {
  expect describe(none) == "absent"
  expect ["null", `""`, "[]", `{}`, `"null"`, "0", "false"].map(text => describe(tree(text))) == [
    "null",
    "an empty text",
    "an empty list",
    "an empty object",
    `the text "null"`,
    "the number 0",
    "false",
  ]
}

test "zero, false and a space aren't empty" {
  expect presence(tree(each("0", "false", `" "`, "[null]", `{"":null}`))) == :filled
}

test "a long text is cut between characters" {
  expect describe(:text("a" + "é".repeat(60))) == "the text \"a{"é".repeat(49)}\"... (121 bytes)"
}
