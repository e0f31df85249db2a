// The half-finished cardigan that a first visit starts on.
import ./basket { Basket }
import ./piece { Piece }
import ./rule { Repeat, Rule, Stage, Start, once }
import ./work { Work, shape }

pub fn cardigan() -> Basket {
  var basket = Basket()
  basket.add(back())
  front = basket.add(left_front())

  first_sleeve = left_sleeve()
  var second_sleeve = first_sleeve.partner("Right sleeve", false)
  knit_up_to(edit second_sleeve, 49)
  basket.add(first_sleeve)
  basket.add(second_sleeve)

  basket.pick_up(front)
  basket
}

fn back() -> Piece {
  var piece = Piece("Back", :flat_from_right_side, 90)
  add(edit piece, "Work in 2×2 rib", :reminder, :row(1), [stage(1, 10)])
  add(edit piece, "Waist", shape(:decrease, 1, :each_end), :row(17), [stage(6, 3)])
  add(edit piece, "Bust", shape(:increase, 1, :each_end), :row(43), [stage(6, 3)])
  add(edit piece, "Underarm", shape(:bind_off, 5, :start), :row(71), [stage(1, 2)])
  add(edit piece, "Armhole", shape(:decrease, 1, :each_end), :row(73), [stage(2, 4), stage(4, 2)])
  add(edit piece, "Shoulder", shape(:bind_off, 10, :start), :row(117), [stage(1, 4)])
  add(edit piece, "Neck", :bind_off_all, :row(121), once())
  knit_up_to(edit piece, 122)
  piece
}

// She has stopped just before a row where the armhole, the neck and the cable all fall due.
fn left_front() -> Piece {
  var piece = Piece("Left front", :flat_from_right_side, 44)
  add(edit piece, "Work in 2×2 rib", :reminder, :row(1), [stage(1, 10)])
  add(edit piece, "Waist", shape(:decrease, 1, :start), :row(17), [stage(6, 3)])
  add(edit piece, "Bust", shape(:increase, 1, :start), :row(43), [stage(6, 3)])
  underarm = add(edit piece, "Underarm", shape(:bind_off, 5, :start), :row(71), once())
  add(edit piece, "Armhole", shape(:decrease, 1, :start), :after_first(underarm, 2), [
    stage(2, 4), stage(4, 2),
  ])
  add(edit piece, "Neck", shape(:decrease, 1, :end), :after_first(underarm, 0), [
    stage(2, 5), stage(4, 8),
  ])
  add(edit piece, "Cable", :cable(:left), :row(13), [stage(6, none)])
  add(edit piece, "Shoulder", shape(:bind_off, 10, :start), :after_first(underarm, 46), [
    stage(2, 2),
  ])
  knit_up_to(edit piece, 79)
  piece
}

// She worked one increase late, and left out the last, so the second sleeve has to do the same.
fn left_sleeve() -> Piece {
  var piece = Piece("Left sleeve", :flat_from_right_side, 42)
  add(edit piece, "Work in 2×2 rib", :reminder, :row(1), [stage(1, 10)])
  add(edit piece, "Widen", shape(:increase, 1, :each_end), :row(13), [stage(8, 10)])
  add(edit piece, "Underarm", shape(:bind_off, 5, :start), :row(97), [stage(1, 2)])
  add(edit piece, "Cap", shape(:decrease, 1, :each_end), :row(99), [stage(2, 14)])
  add(edit piece, "Top", :bind_off_all, :row(127), once())

  knit_up_to(edit piece, 45)
  skip_everything(edit piece)
  knit_up_to(edit piece, 49)
  piece.add_by_hand("Widen", shape(:increase, 1, :each_end))
  knit_up_to(edit piece, 85)
  skip_everything(edit piece)
  knit_up_to(edit piece, 128)
  piece
}

fn stage(gap: Repeat, times: Repeat?) -> Stage { Stage { gap, times } }

fn add(edit piece: Piece, name: Str, work: Work, start: Start, stages: [Stage]) -> ignorable Int {
  piece.add_rule(Rule { name, work, start, stages }) else panic("a rule of the sample was refused")
}

fn skip_everything(edit piece: Piece) {
  for entry in piece.due() { piece.set_skipped(entry.source, true) }
}

fn knit_up_to(edit piece: Piece, row_number: Int) {
  for _ in piece.current_row()..row_number { piece.knit(none) }
}

test "the cardigan has two finished pieces and two on the needles" {
  pieces = cardigan().pieces.values()
  expect pieces.map(it => it.is_finished()) == [true, false, true, false]
  expect pieces.map(it => it.rows_done()) == [121, 78, 127, 48]
  expect pieces.map(it => it.stitches()) == [0, 44 - 5 - 3 - 4, 0, 42 + 8]
}
