test "the side that faces the knitter" {
  expect [1, 2, 3].map(n => Method.flat_from_right_side.side_of(n)) == [:right, :wrong, :right]
  expect [1, 2, 3].map(n => Method.flat_from_wrong_side.side_of(n)) == [:wrong, :right, :wrong]
  expect [1, 2, 3].map(n => Method.round.side_of(n)) == [:right, :right, :right]
}
