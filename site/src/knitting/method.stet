// Whether a piece is knitted flat or in the round, and so which side faces her on each row.
import json { Json }

pub table Method       | label: Str {
  flat_from_right_side | "Flat, row 1 on the right side"
  flat_from_wrong_side | "Flat, row 1 on the wrong side"
  round                | "In the round"
}

pub table Side | label: Str   | initials: Str {
  right        | "Right side" | "RS"
  wrong        | "Wrong side" | "WS"
}

pub Side is Json

pub fn Method.side_of(self, row_number: Int) -> Side {
  is_odd = row_number % 2 == 1
  match self {
    :flat_from_right_side => if is_odd { :right } else { :wrong }
    :flat_from_wrong_side => if is_odd { :wrong } else { :right }
    :round => :right
  }
}

// Flat knitting is turned after every row, and round knitting never is.
pub proof fn sides_alternate(method: Method, row_number: Size) {
  require row_number >= 1

  claim (method.side_of(1) == :wrong) == (method == :flat_from_wrong_side)
  claim (method.side_of(row_number + 1) == method.side_of(row_number)) == (method == :round)
}
