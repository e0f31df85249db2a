// The basket holds all the knitter's pieces, and remembers which one is in her hands.
import json { Json }
import ./piece { Piece }

pub type Basket {
  pub readonly pieces: Map<Int, Piece> = Map(),
  pub readonly in_hand: Int? = none,
  next_id: Int = 1,
}
  claim every id, _ in @pieces { id < @next_id }

pub Basket is Json

pub fn Basket.new() -> Basket { Basket {} }

// Adds a piece, picks it up and returns its id.
pub fn Basket.add(edit self, take piece: Piece) -> ignorable Int {
  claim every id, other in old @pieces { identical(@pieces.get(id), some(other)) }

  id = @next_id
  @pieces[id] = piece
  @next_id += 1
  @in_hand = id
  id
}

pub fn Basket.pick_up(edit self, id: Int) {
  if @pieces.has(id) { @in_hand = id }
}

pub fn Basket.remove(edit self, id: Int) {
  @pieces.retain((other, _) => other != id)
  if @in_hand == id { @in_hand = @pieces.keys().first() }
}

// This is the only way to change a piece, so nothing that's done to one can reach another.
pub fn Basket.change(edit self, id: Int, change: pure fn(edit Piece)) {
  claim every other, piece in old @pieces {
    other == id or identical(@pieces.get(other), some(piece))
  }

  if edit @pieces.get(id) is some(piece) { change(edit piece) }
}
