fn listing(take targets: List<Size>) -> Stop { Stop { needs_identifiers: false, targets } }
fn detail(take targets: List<Size>) -> Stop { Stop { needs_identifiers: true, targets } }

test "a route comes after the one that supplies it, wherever the contract has it" {
  expect calling_order([detail([]), detail([0]), listing([1])]) == [2, 1, 0]
}

test "a cycle is planned once, and only if something leads into it" {
  expect calling_order([listing([1]), detail([2, 1]), detail([1, 0])]) == [0, 1, 2]
  expect calling_order([listing([]), detail([2]), detail([1])]) == [0]
}
