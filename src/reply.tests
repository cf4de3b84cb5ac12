test "a body that isn't JSON is faulted where it goes wrong" {
  expect parse_body("\{\n \"é\": NaN\}")
    == :malformed("line 2, column 7 of the body", `isn't JSON: "NaN}"`)
  expect parse_body("") == :malformed("line 1, column 1 of the body", "is its end, so it's empty")
  expect parse_body("[1,")
    == :malformed("line 1, column 4 of the body", "is its end, and the JSON is unfinished")
}

test "a byte that isn't UTF-8 is faulted where it is" {
  expect parse_body(['[', '"', 'a', 0xff, '"', ']'])
    == :malformed("line 1, column 4 of the body", "isn't UTF-8")
}

test "a byte-order mark doesn't move a fault" {
  body = each("[1,x]", "[\nx]", "[1,", `"\ud83d"`)
  expect parse_body(concat([[0xef, 0xbb, 0xbf], body])) == parse_body(body)
  expect parse_body("[1,x]") == :malformed("line 1, column 4 of the body", `isn't JSON: "x]"`)
}

test "a repeated name is faulted where it is" {
  expect parse_body(`{"a": [{"id": 1}, {"id": 1, "\u0069d": null}]}`)
    == :malformed("$.a[1].id", "is in its object twice")
}

test "a body that may have been cut off isn't held against the service" {
  whole =
    each("", "\u{feff}") + `{"a": [true, false, null, -1.5e3, 0E+1, "é😀\u00e9\n\ud83d\ude00"]}`
  expect parse_body(whole.bytes[..each(0..whole.size)], may_be_cut: true) is :missing(_)
  expect parse_body(each("<html>", "ok"), may_be_cut: true) is :malformed(_, _)
}

test "a body that's too deep to read isn't held against the service" {
  expect parse_body("[".repeat(10_001) + "]".repeat(10_001)) is :missing(_)
}

test "any JSON is read as it was written" (sample: json.Sample) {
  expect parse_body(sample.tree().json()) == :json(sample.tree())
}

// A piece of a JSON text, and the UTF-16 units that it stands for.
table Piece    | written: Str | units: List<u16> {
  letter       | "u"          | [0x75]
  digits       | "d83d"       | [0x64, 0x38, 0x33, 0x64]
  backslash    | `\\`         | [0x5c]
  quote        | `\"`         | [0x22]
  high         | `\ud83d`     | [0xd83d]
  last_high    | `\uDBFF`     | [0xdbff]
  low          | `\udc00`     | [0xdc00]
  last_low     | `\uDFFF`     | [0xdfff]
  below_halves | `\ud7ff`     | [0xd7ff]
  above_halves | `\ue000`     | [0xe000]
  replacement  | `\ufffd`     | [0xfffd]
}

test "a text or a name is read as just what was sent, or else its body isn't used" (
  pieces: List<Piece>,
) {
  written = "\"{pieces.map(piece => piece.written).join("")}\""
  is_name = each(true, false)
  body = if is_name { "\{{written}: 1\}" } else { written }
  match parse_body(body) {
    :json(:text(text)) => expect text.to_utf16() == pieces.flat_map(piece => piece.units)
    :json(:object(fields)) =>
      expect fields.names[0].to_utf16() == pieces.flat_map(piece => piece.units)
    other => expect other is :malformed(_, _) and json.has_lone_surrogate(body)
  }
}

test "a body that no ending could mend isn't taken for one that was cut off" {
  expect parse_body(`{"a":1}null`, may_be_cut: true)
    == :malformed("line 1, column 8 of the body", `isn't JSON: "null"`)
  expect parse_body(each("[1,2]1", "1.2.3", "2024-01-01"), may_be_cut: true) is :malformed(_, _)
}

type Scrap = open | close | comma | space | quote | zero | one | minus | point | e | nul | half_char

table written(scrap: Scrap) -> List<u8> {
  :open      => ['[']
  :close     => [']']
  :comma     => [',']
  :space     => [' ']
  :quote     => ['"']
  :zero      => ['0']
  :one       => ['1']
  :minus     => ['-']
  :point     => ['.']
  :e         => ['e']
  :nul       => ['n', 'u', 'l']
  :half_char => [0xc3]
}

// Whether the bytes are the start of some JSON. This finishes a token, and then closes each list.
fn can_be_finished(bytes: [u8]) -> Bool {
  endings: List<List<u8>> = [[], ['0'], ['l'], ['"'], [0xa9, '"']]
  endings.any(ending => any depth in 0..=bytes.count(c => c == '[') {
    parse_body(concat([bytes, ending, "]".repeat(depth)])) is :json(_)
  })
}

test "a body may have been cut off just if some ending makes it JSON" (scraps: [Scrap; 5]) {
  bytes = scraps[..each(0..=5)].flat_map(scrap => written(scrap))
  expect (parse_body(bytes, may_be_cut: true) is :malformed(_, _)) == not can_be_finished(bytes)
}
