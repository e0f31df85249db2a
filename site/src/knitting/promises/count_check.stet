// A count check brings the register back to what's on her needle.
import ../count_check/recording { record_mistakes }
import ../count_check/search { explain, may_have_tapped_too_soon }
import ../piece { Piece }
import ../work { Stitches }

pub fn she_ends_on_the_number_that_she_counted(
  take piece: Piece,
  counted: Stitches,
  picked: Size,
  makes_up: Bool,
) -> Bool {
  claim result

  explanations = explain(piece, counted)
  findings = explanations.get(picked) else return true
  record_mistakes(edit piece, findings, makes_up)
  piece.stitches() == counted
}

// She's asked if her needle is still as it was before a tap that changed the count, and only then.
// Ripping out that row brings the register back to her needle.
pub fn a_tap_that_came_too_soon_is_noticed(
  take piece: Piece,
  counted: Stitches,
  now: Moment?,
) -> Bool {
  claim result

  (before, done) = (piece.stitches(), piece.rows_done())
  if not piece.knit(now) { return true }
  may_have_tapped_too_soon(piece, counted) == (counted == before and piece.stitches() != before)
    and piece.ripped_to(done).stitches() == before
}
