import ../examples { knit_rows, sleeve }
import ./search { explain }

test "a miss is made up at the same edge of the fabric" {
  var piece = sleeve()
  missed_at_end = explain(piece, 25)[0][0]
  expect missed_at_end.corrected().work == shape(:increase, 1, :start)
  expect missed_at_end.remedy(piece)?.place == :start
  knit_rows(edit piece, 1)
  expect missed_at_end.remedy(piece)?.place == :end
}
