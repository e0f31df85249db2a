// The measurements that rules wait for, and that she says she has reached.
part of piece

// Returns the measurements that rules are waiting for, each once.
pub fn Piece.awaited(self) -> List<Text> {
  var awaited = List<Text>()
  for id, rule in @rules {
    :measurement(words, _) = rule.start else continue
    if @standing(id) == :waiting and not awaited.has(words) { awaited.push(words) }
  }

  awaited
}

pub fn Piece.reached_on(self, row: Int) -> List<Text> {
  @reached.keys().filter(words => @reached[words] == row)
}

// Records that she has reached a measurement on the current row, unless she had already.
pub fn Piece.reach(edit self, words: Str) {
  claim identical(self, Piece { ..old self, reached: @reached })
  claim @reached.get(words) == ((old @reached).get(words) else @current_row())
  claim every other: Text {
    other == words or @reached.get(other) == (old @reached).get(other)
  }

  if not @reached.has(words) { @reached[words] = @current_row() }
}

// Does nothing once the row that she reached it on has been counted.
pub fn Piece.take_back(edit self, words: Str) {
  claim identical(self, Piece { ..old self, reached: @reached })
  claim if (old @reached).get(words) == @current_row() { not @reached.has(words) }
  claim every other: Text {
    other == words or @reached.get(other) == (old @reached).get(other)
  }

  current_row = @current_row()
  @reached.retain((other, row) => other != words or row < current_row)
}

// They have the same measurements on each row, as far as the last that's given.
spec fn agree_up_to(last_row: Int, one: Map<Text, Size>, other: Map<Text, Size>) -> Bool {
  (every words, row in one { row > last_row or other.get(words) == row })
    and (every words, row in other { row > last_row or one.get(words) == row })
}
