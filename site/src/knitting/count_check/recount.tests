import json
import ../basket { Basket }
import ../examples { Step, follow, front, knit_rows, piece_named }

test "her count can be accepted without a reason" (steps: List<Step>, counted: Stitches) {
  var piece = front()
  follow(edit piece, steps)
  accept_count(edit piece, counted)
  expect piece.stitches() == counted
}

test "her count is accepted even if it's out by more than one entry can hold" {
  var piece = Piece("Ruffle", :round, 9999)
  piece.add_by_hand("Gather", shape(:increase, each(1, 2, 9999), :each_end))
  knit_rows(edit piece, 1)
  accept_count(edit piece, 2)
  expect piece.stitches() == 2
}

test "only the last count that she carries on from leaves a trace" (
  steps: List<Step>,
  earlier: List<Stitches>,
  counted: Stitches,
) {
  var piece = front()
  follow(edit piece, steps)
  var counted_once = copy piece
  accept_count(edit counted_once, counted)
  for count in earlier + [counted] { accept_count(edit piece, count) }
  expect piece == counted_once
}

// The first version saved this, after it had offered an explanation that emptied the needle.
const emptied_needle: [u8] = embed "../golden/emptied_needle.json"

test "a piece that was saved with its needle emptied still loads, and can be recounted" {
  basket = json.decode<Basket>(emptied_needle)
  upgraded = emptied_needle
    .replace(`[1,{"name":"Widen"`, `[1,{"stet_version":2,"name":"Widen"`)
    .replace(`"first_row":1`, `"start":{"row":1}`)
    .replace(`"is_put_away"`, `"reached":{},"stopped":[],"is_put_away"`)
  expect json.encode(basket).bytes == upgraded.trim()

  var piece = piece_named(basket, "Leaf")
  expect piece.register.rows.map(row => row.stitches) == [2, 0, 2]
  accept_count(edit piece, 5)
  expect piece.stitches() == 5
}
