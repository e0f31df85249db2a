// In each of these she missed a decrease on rows 1, 2 and 3, and just one of the ways finds them.
import ../examples { knit_rows, repeating }
import ../work { Work, shape }
import ./search { explain }

const decrease: Work = shape(:decrease, 1, :start)

// Returns the rows of each explanation for three stitches too many, and if they have one origin.
fn runs(piece: Piece) -> List<(List<Int>, Bool)> {
  explain(piece, piece.stitches() + 3).map(
    findings => (findings.map(it => it.suspect.row_number()), have_same_origin(piece, findings))
  )
}

test "only the name joins several rules" {
  var piece = Piece("Front", :round, 40)
  for row in 1..=3 { piece.add_rule(repeating("Neck", decrease, row, 1, 1)) }
  knit_rows(edit piece, 3)
  expect runs(piece) == [([3, 2, 1], false)]
}

test "only the work picks out some of her additions from others of that name" {
  var piece = Piece("Front", :round, 40)
  for row in 1..=3 {
    piece.add_by_hand("Dart", decrease)
    if row == 2 { piece.add_by_hand("Dart", shape(:increase, 5, :middle)) }
    knit_rows(edit piece, 1)
  }

  expect runs(piece) == [([3, 2, 1], false)]
}

test "only the origin follows a rule through a new name" {
  var piece = Piece("Front", :round, 40)
  id = try piece.add_rule(repeating("Neck", decrease, 1, 1, none))
  knit_rows(edit piece, 2)
  piece.change_rule(id, repeating("V-neck", decrease, 1, 1, none))
  knit_rows(edit piece, 1)
  expect runs(piece) == [([3, 2, 1], true)]
}
