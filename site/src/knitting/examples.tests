// Pieces for the tests of several files.
import ./basket { Basket }
import ./piece { Piece }
import ./rule { Repeat, RowNumber, Rule, Stage, Start }
import ./sample
import ./work { Kind, Place, Stitches, Work, shape }

pub fn repeating(name: Str, work: Work, first_row: RowNumber, gap: Repeat, times: Repeat?) -> Rule {
  Rule { name, work, start: :row(first_row), stages: [Stage { gap, times }] }
}

pub fn reminder(name: Str, start: Start, gap: Repeat = 2, times: Repeat? = 1) -> Rule {
  Rule { name, work: :reminder, start, stages: [Stage { gap, times }] }
}

pub fn until(name: Str, work: Work, start: Start, gap: Repeat, count: Stitches) -> Rule {
  Rule { name, work, start, stages: [Stage { gap, times: none }], until: count }
}

// Its armhole falls on rows 3, 5 and 7, its neck on 5 and 9, and its cable on 1, 5, 9 and so on.
pub fn front() -> Piece {
  var piece = Piece("Front", :flat_from_right_side, 30)
  piece.add_rule(repeating("Armhole", shape(:decrease, 2, :start), 3, 2, 3))
  piece.add_rule(repeating("Neck", shape(:decrease, 1, :end), 5, 4, 2))
  piece.add_rule(repeating("Cable", :cable(:left), 1, 4, none))
  piece
}

// It has 26 stitches, after increases on rows 1, 3 and 5.
pub fn sleeve() -> Piece {
  var piece = Piece("Sleeve", :flat_from_right_side, 20)
  piece.add_rule(repeating("Widen", shape(:increase, 1, :each_end), 1, 2, none))
  knit_rows(edit piece, 5)
  piece
}

pub fn id_of(basket: Basket, name: Str) -> Int {
  basket.pieces.keys().first_where(id => basket.pieces[id].name == name) else panic("no such piece")
}

pub fn piece_named(basket: Basket, name: Str) -> Piece { basket.pieces[id_of(basket, name)] }
pub fn sample_piece(name: Str) -> Piece { piece_named(sample.cardigan(), name) }

pub fn knit_rows(edit piece: Piece, count: Int) {
  for _ in 0..count { expect piece.knit(none) }
}

// Returns the numbers of the rows on which something of this name was worked.
pub fn rows_with(piece: Piece, name: Str) -> List<Int> {
  var numbers = List<Int>()
  for index, row in piece.register.rows {
    if row.entries.any(entry => entry.name == name and not entry.is_skipped) {
      numbers.push(index + 1)
    }
  }

  numbers
}

pub type Few = Int where 1 <= it <= 4

// Something that a knitter may do between the rules, for tests with generated inputs.
pub type Step = knit(rows: Few) | skip(position: Few) | add(Kind, Few, Place)

pub fn follow(edit piece: Piece, steps: [Step]) {
  for step in steps {
    match step {
      :knit(rows) => for _ in 0..rows { piece.knit(none) }
      :skip(position) => if piece.due().get(position - 1) is some(entry) {
        piece.set_skipped(entry.source, true)
      }
      :add(kind, stitches, place) => piece.add_by_hand("Extra", shape(kind, stitches, place))
    }
  }
}
