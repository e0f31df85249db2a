// The things that a pattern can ask for on a row, and what each does to the stitch count.
import json { Json }

pub const max_stitches = 9999

pub type Stitches = Int where 1 <= it <= max_stitches, "Enter a number of stitches from 1 to 9999."

pub table Kind | verb: Str {
  increase     | "Increase"
  decrease     | "Decrease"
  bind_off     | "Bind off"
}

// A place is named in the order that the row is worked, whichever side is facing.
pub table Place | phrase: Str {
  start         | "at the start"
  end           | "at the end"
  each_end      | "at each end"
  middle        | "in the middle"
  across        | "evenly across"
}

pub fn Place.opposite(self) -> Place {
  match self {
    :start => :end
    :end => :start
    :each_end | :middle | :across => self
  }
}

pub type Lean = left | right

// At `each_end`, `stitches` is the number for one end.
pub data Shaping is Json { kind: Kind, stitches: Stitches, place: Place }

pub type Work = shape(Shaping) | cable(Lean) | reminder | bind_off_all
pub Work is Json

pub data Instruction is Json { name: Text, work: Work }

pub fn Shaping.total(self) -> Int {
  if @place == :each_end { 2 * @stitches } else { @stitches }
}

// Returns how many stitches this work increases, decreases or binds off. Binding off all has no
// number of its own, so the row that it's on counts those.
pub fn Work.stitches_of(self, kind: Kind) -> Int {
  claim result == match self {
    :shape(shaping) if shaping.kind != kind => 0
    :shape(Shaping { stitches, place: :each_end, .. }) => stitches + stitches
    :shape(Shaping { stitches, .. }) => stitches
    :cable(_) | :reminder | :bind_off_all => 0
  }

  if self is :shape(shaping) and shaping.kind == kind { shaping.total() } else { 0 }
}

pub fn Work.change(self) -> Int {
  claim result == @stitches_of(:increase) - @stitches_of(:decrease) - @stitches_of(:bind_off)

  :shape(shaping) = self else return 0
  if shaping.kind == :increase { shaping.total() } else { -shaping.total() }
}

pub fn shape(kind: Kind, stitches: Stitches, place: Place) -> Work {
  :shape(Shaping { kind, stitches, place })
}

expect shape(:increase, 1, :each_end).change() == 2
expect shape(:decrease, 3, :across).change() == -3
expect shape(:bind_off, 5, :start).change() == -5
expect Work.cable(:left).change() == 0
