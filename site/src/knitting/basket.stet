// The basket holds all the knitter's pieces, and remembers which one is in her hands.
import json { Json }
import ./piece { Piece }

pub type Basket {
  pub readonly pieces: Map<Int, Piece> = Map(),
  pub readonly in_hand: Int? = none,
  next_id: Int = 1,
}
  claim every id, _ in @pieces { id < @next_id }
  claim every method except [change, remove] { @keeps_others(old self, none) }

pub Basket is Json { is_saved = true }

pub fn Basket.new() -> Basket { Basket {} }

// Every piece that there was is still there and unchanged, apart from the one that's named.
pub spec fn Basket.keeps_others(self, before: Basket, named: Int?) -> Bool {
  every id, piece in before.pieces { id == named or identical(@pieces.get(id), some(piece)) }
}

// Adds a piece, picks it up and returns its id.
pub fn Basket.add(edit self, take piece: Piece) -> ignorable Int {
  claim every id, other in old @pieces { identical(@pieces.get(id), some(other)) }
  claim identical(@pieces.get(result), some(old piece)) and @in_hand == result
  claim @pieces.size == (old @pieces).size + 1

  id = @next_id
  @pieces[id] = piece
  @next_id += 1
  @in_hand = id
  id
}

pub fn Basket.pick_up(edit self, id: Int) {
  claim if @pieces.has(id) { @in_hand == id } else { identical(self, old self) }

  if @pieces.has(id) { @in_hand = id }
}

pub fn Basket.remove(edit self, id: Int) {
  claim @keeps_others(old self, id)
  claim every other, _ in @pieces { other != id and (old @pieces).has(other) }
  claim if old @in_hand != id {
    @in_hand == old @in_hand
  } else if @in_hand is some(next) {
    @pieces.has(next)
  } else {
    @pieces.size == 0
  }

  @pieces.retain((other, _) => other != id)
  if @in_hand == id { @in_hand = @pieces.keys().first() }
}

// This is the only way to change a piece, so nothing that's done to one can reach another.
pub fn Basket.change(edit self, id: Int, change: pure fn(edit Piece)) {
  claim every other, piece in old @pieces {
    other == id or identical(@pieces.get(other), some(piece))
  }

  if edit @pieces.get(id) is some(piece) { change(edit piece) }
}
