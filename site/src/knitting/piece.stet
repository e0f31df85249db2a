// One piece of knitting: what always holds of it, and how it's begun, knitted and finished. Its
// other jobs each have a part in piece/, and the type's claims bind those too.
import json { Json }
import ./links { flaw_in }
import ./method { Method, Side }
import ./register { EntryIndex, Register }
import ./row { Entry, Row, Source, work_row }
import ./rule { Progress, Rule }
import ./script { Original, Script, is_mirror_of, mirror }
import ./standing { Standing, standing_of }
import ./timing { timing }
import ./work { Instruction, Stitches, Work }

part piece/corrections, piece/departures, piece/due, piece/make_ups
part piece/measurements, piece/ripping, piece/rule_changes

pub type Piece {
  pub name: Text,
  pub readonly method: Method,
  pub readonly register: Register,
  pub readonly rules: Map<Int, Rule> = Map(),
  pub readonly script: Script? = none,
  pub readonly departures: Departures = Departures {},
  pub readonly reached: Map<Text, Size> = Map(),  // The row on which she reached each measurement.
  pub readonly stopped: Map<Int, Size> = Map(),   // The row on which the count ended each rule.
  is_put_away: Bool = false,
  next_rule_id: Int = 1,
}
  // No rule is left waiting for a turn that can't come.
  claim flaw_in(@rules) is none

  // A measurement is only reached on the current row, and once that's counted, only ripping forgets
  // it.
  claim every _, row in @reached { 1 <= row <= @register.rows.size + 1 }
  claim every method except [rip_back] {
    agree_up_to(old @register.rows.size, old @reached, @reached)
  }

  // A rule that the count has ended stays so, unless she rips that row out or changes where it
  // stops.
  claim every id, row in @stopped { @rules.has(id) and 1 <= row <= @register.rows.size }
  claim every method except [rip_back] {
    every id, row in old @stopped {
      @stopped.get(id) == row
        or not @rules.has(id)
        or @rules.get(id)?.until != (old @rules).get(id)?.until
    }
  }

  // Only ripping back and correcting can touch a row that's been knitted.
  claim every method except [rip_back, correct_rows, change_particulars] {
    @register.rows.starts_with(old @register.rows)
  }

  // A make-up doesn't outlast a change that says more of its entry was worked after all.
  claim every method {
    every added in @departures.added {
      if added.makes_up is some(missed) {
        @register.stitches_worked_at(missed) <= (old @register).stitches_worked_at(missed)
      }
    }
  }

  // No row comes to follow one that empties the needle, since a partner would stop there.
  claim every method {
    if (old @register).is_unbroken() { @register.is_unbroken() }
  }

  // Nothing changes a partner's script, or how a piece is knitted while it has rows. Its cast-on
  // then only changes with its particulars.
  claim every method { @script == old @script }
  claim every method {
    if old @register.rows.size > 0 { @method == old @method }
  }
  claim every method except [change_particulars] {
    if old @register.rows.size > 0 { @register.cast_on == old @register.cast_on }
  }

pub Piece is Json

pub fn Piece.new(name: Str, method: Method, cast_on: Stitches) -> Piece {
  Piece { name, method, register: Register(cast_on) }
}

// Returns a new piece that will repeat this one's rows, in place of following its rules.
pub fn Piece.partner(self, name: Str, is_mirrored: Bool) -> Piece {
  claim result.register.cast_on == @register.cast_on and result.rules.size == 0
  claim result.method == @method and result.rows_done() == 0 and not result.is_finished()
  claim result.departures == Departures {} and result.reached.size == 0
  claim if is_mirrored {
    result.script is some(script)
      and is_mirror_of(script.rows, Original(@register.rows, @method != :round))
  }

  claim if not is_mirrored {
    result.script is some(script)
      and script.rows.size == @rows_done()
      and every i in 0..@rows_done() {
        script.rows[i]
          == @register.rows[i].entries
            .filter(entry => not entry.is_skipped)
            .map(entry => Instruction { name: entry.name, work: entry.work })
      }
  }

  worked = Original(@register.rows, @method != :round)
  rows = if is_mirrored { mirror(worked) } else { worked.rows }
  script = Script { original: @name, is_mirrored, rows }
  Piece { name, method: @method, register: Register(@register.cast_on), script }
}

pub fn Piece.rows_done(self) -> Size { @register.rows.size }
pub fn Piece.current_row(self) -> Int { @rows_done() + 1 }
pub fn Piece.side(self) -> Side { @method.side_of(@current_row()) }
pub fn Piece.stitches(self) -> Int { @register.stitches() }
pub fn Piece.is_finished(self) -> Bool { @is_put_away or @stitches() == 0 }

pub fn Piece.progress(self, rule_id: Int) -> Progress { @register.progress(rule_id) }

pub fn Piece.standing(self, rule_id: Int) -> Standing { standing_of(self, rule_id, @rules.size) }
pub fn Piece.next_turn(self, rule_id: Int) -> Int? { @standing(rule_id).next_turn() }

// Records the current row. Returns false if the piece is finished, or the row can't be worked.
pub fn Piece.knit(edit self, now: Moment?) -> ignorable Bool {
  spec done = old @rows_done()
  claim result == (not old @is_finished() and old @planned_row() is not none)
  claim if result {
    @rows_done() == done + 1 and @register.rows[done].entries == old @due()
  }

  claim @register.rows[..done] == old @register.rows

  // What she skipped or added was for this row alone. A row that's refused changes nothing.
  claim if result { @departures == Departures {} } else { identical(self, old self) }
  claim identical(@rules, old @rules)
    and identical(@reached, old @reached)
    and @method == old @method

  // Each rule that the count has ended is noted, with the row on which it first was.
  claim every id: Int {
    if result and @rules.get(id)?.until is not none and timing(old self, id).last is not none {
      @stopped.get(id) == ((old @stopped).get(id) else done + 1)
    } else {
      @stopped.get(id) == (old @stopped).get(id)
    }
  }

  // She ends the row on the count that the screen promised.
  claim if result { @stitches() == (old @planned_row())?.stitches }

  // A correction can change the count that this row began on, so the rules that it ends are noted.
  stopping = @rules.keys().filter(id => @is_stopping(id))
  prove every id: Int { stopping.has(id) == @is_stopping(id) }  // This keeps the search short.
  if @is_finished() or not @register.add_row(@due(), now) { return false }
  for at, ended in stopping {
    invariant every id: Int {
      @stopped.get(id)
        == if stopping[..at].has(id) { some(@register.rows.size) } else { (old @stopped).get(id) }
    }

    @stopped[ended] = @register.rows.size
  }

  @departures = Departures {}
  if @script is some(script) and script.rows.size == @rows_done() { @is_put_away = true }
  true
}

fn Piece.is_stopping(self, id: Int) -> Bool {
  claim result
    == (@rules.get(id)?.until is not none
      and not @stopped.has(id)
      and timing(self, id).last is not none)

  @rules.get(id)?.until is not none and not @stopped.has(id) and @standing(id) is :over(_, _)
}

// Ends the piece with its stitches still live, as on a holder.
pub fn Piece.put_away(edit self) {
  claim @is_finished()
  claim identical(self, Piece { ..old self, is_put_away: @is_put_away })

  @is_put_away = true
}

pub fn Piece.take_up(edit self) {
  claim @is_finished() == (@register.stitches() == 0)
  claim identical(self, Piece { ..old self, is_put_away: @is_put_away })

  @is_put_away = false
}

// Whatever piece it's given, the change keeps its knitted rows, what they were knitted on, and its
// script. The type's own claims can't say that of code that puts another piece in its place.
pub spec fn keeps_knitting(change: pure fn(edit Piece)) -> Bool {
  every piece: Piece {
    if changed(piece, change) returns after { after.carries_on_from(piece) }
  }
}

fn changed(take piece: Piece, change: pure fn(edit Piece)) -> Piece {
  change(edit piece)
  piece
}

spec fn Piece.carries_on_from(self, before: Piece) -> Bool {
  @register.rows.starts_with(before.register.rows)
    and agree_up_to(before.register.rows.size, before.reached, @reached)
    and @script == before.script
    and if before.register.rows.size > 0 {
      @method == before.method and @register.cast_on == before.register.cast_on
    }
}
