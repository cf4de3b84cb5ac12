// Why a written place can only be read in one way.
part of selector

// Whether these bytes can come after a turn.
spec fn can_follow(rest: [u8]) -> Bool { rest.size == 0 or rest[0] is '.' | '[' }

proof fn same_way(first: [Turn], second: [Turn]) {
  require written(first) == written(second)
  claim first == second
  decreases first.size

  starts_with_turn(first)
  starts_with_turn(second)
  if first.size > 0 and second.size > 0 {
    starts_with_turn(first[1..])
    starts_with_turn(second[1..])
    same_turn(first[0], written(first[1..]), second[0], written(second[1..]))
    same_way(first[1..], second[1..])
  }
}

proof fn starts_with_turn(way: [Turn]) {
  claim can_follow(written(way)) and (written(way).size == 0) == (way.size == 0)
  claim if way.size > 0 { written(way) == written_turn(way[0]) + written(way[1..]) }
}

proof fn same_turn(a: Turn, after_a: [u8], b: Turn, after_b: [u8]) {
  require can_follow(after_a) and can_follow(after_b)
  require written_turn(a) + after_a == written_turn(b) + after_b
  claim a == b and after_a == after_b

  // Both turns are of one kind, since they open alike.
  opening(a, after_a)
  opening(b, after_b)
  if a is :field(x) and b is :field(y) {
    if is_plain(x) {
      // A plain name runs up to the next turn.
      same_word(x, after_a, y, after_b)
    } else {
      // A quoted name reads back as itself, whatever it holds.
      json.quote_round_trip(['['], x, [']'] + after_a)
      json.quote_round_trip(['['], y, [']'] + after_b)
      prove ['['] + json.quoted(x) + ([']'] + after_a) == ['['] + json.quoted(y) + ([']'] + after_b)
    }
  }

  // A position runs up to its bracket, and different ones have different digits.
  if a is :item(i) and b is :item(j) {
    prove (written_turn(a) + after_a)[1..] == signed_decimal(i) + ([']'] + after_a)
    prove (written_turn(b) + after_b)[1..] == signed_decimal(j) + ([']'] + after_b)
    same_word(signed_decimal(i), [']'] + after_a, signed_decimal(j), [']'] + after_b)
    distinct_ints_print_differently(i, j)
  }
}

// The first two bytes say what kind of turn it is.
proof fn opening(turn: Turn, rest: [u8]) {
  spec text = written_turn(turn) + rest
  claim text.size >= 2
  claim match turn {
    :field(name) => if is_plain(name) { text[0] == '.' } else { text[0] == '[' and text[1] == '"' }
    :item(at) => text[0] == '[' and text[1] != '"' and is_plain(signed_decimal(at))
  }
}

// A name or a number ends at the first byte that can't be a part of it.
proof fn same_word(a: [u8], after_a: [u8], b: [u8], after_b: [u8]) {
  require is_plain(a) and is_plain(b) and a + after_a == b + after_b
  require after_a.size == 0 or after_a[0] is '.' | '[' | ']'
  require after_b.size == 0 or after_b[0] is '.' | '[' | ']'
  claim a == b and after_a == after_b

  if a.size < b.size { prove (a + after_a)[a.size] == b[a.size] }
  if b.size < a.size { prove (b + after_b)[b.size] == a[b.size] }
}
