// When the count on her needle disagrees with the register, this finds the shaping that could
// explain the difference.
import ../piece { Piece }
import ../register { EntryIndex }
import ../work { Stitches }
import ./finding { Explanation, Finding, Mistake, Suspect, effect_of }
import ./likeness { Origin, has_same_name, has_same_rule_or_work, origin_of }
import ./recording { with_corrections }

// How far back to look, in entries that shape the piece. An overlooked instruction has no limit.
const entries_searched = 12

// There can be dozens of unrelated pairs of misses, so they only fill the list up to this size.
const enough_explanations = 12

// Returns the likeliest kinds of mistake first, and the most recent of each kind.
pub fn explain(piece: Piece, counted: Stitches) -> List<Explanation> {
  claim every explanation in result { with_corrections(piece, explanation)?.stitches() == counted }
  claim every explanation in result { adds_up_to(piece, explanation, counted) }

  difference = counted - piece.stitches()
  if difference == 0 { return [] }
  suspects = latest_shaping(piece, entries_searched)
  misses = as_missed(suspects)
  var found = List<Explanation>()
  for candidate in single_mistakes(suspects) + related_misses(misses) {
    if not found.has(candidate) and gives_count(piece, candidate, counted) { found.push(candidate) }
  }

  // Misses that partly cancel out are too rare to take a pair's place.
  room = enough_explanations - found.count(findings => is_one_way(findings))
  var pairs = List<Explanation>()
  for candidate in pairs_of(misses) {
    invariant every it in pairs { gives_count(piece, it, counted) }

    if pairs.size >= room { break }
    if not found.has(candidate) and gives_count(piece, candidate, counted) { pairs.push(candidate) }
  }

  // These are listed before the pairs, but take none of their room.
  for candidate in overlooked_instructions(piece, difference) {
    invariant every it in found { gives_count(piece, it, counted) }

    if found.has(candidate) or pairs.has(candidate) { continue }
    if gives_count(piece, candidate, counted) { found.push(candidate) }
  }

  found + pairs
}

spec fn adds_up_to(piece: Piece, findings: [Finding], counted: Stitches) -> Bool {
  piece.stitches() + effect_of(findings) == counted
}

// The sum can be right, and yet leave a row in between with too few stitches.
fn gives_count(piece: Piece, findings: [Finding], counted: Stitches) -> Bool {
  claim if result { with_corrections(piece, findings)?.stitches() == counted }
  claim if result { adds_up_to(piece, findings, counted) }

  piece.stitches() + findings.sum(finding => finding.effect()) == counted
    and with_corrections(copy piece, findings)?.stitches() == counted
}

// Goes back a whole row at a time until it has enough entries, or else to the cast-on.
fn latest_shaping(piece: Piece, enough: Int?) -> List<Suspect> {
  var suspects = List<Suspect>()
  for row_index, row in reverse piece.register.rows {
    if enough is some(count) and suspects.size >= count { break }
    for position, entry in row.entries {
      :shape(shaping) = entry.work else continue
      suspects.push(Suspect { index: EntryIndex { row_index, position }, entry, shaping })
    }
  }

  suspects
}

fn as_missed(suspects: [Suspect]) -> List<Finding> {
  worked = suspects.filter(suspect => not suspect.entry.is_skipped)
  worked.map(suspect => Finding { suspect, mistake: :missed })
}

fn single_mistakes(suspects: [Suspect]) -> List<Explanation> {
  var candidates = List<Explanation>()
  for suspect in suspects {
    for mistake in likely_mistakes(suspect) { candidates.push([Finding { suspect, mistake }]) }
  }

  candidates
}

fn likely_mistakes(suspect: Suspect) -> List<Mistake> {
  if suspect.entry.is_skipped { return [:worked_anyway] }
  var mistakes: List<Mistake> = [:missed]
  if suspect.shaping.place == :each_end {
    mistakes += [:one_end_missed(:end), :one_end_missed(:start)]
  }

  // She may have been out by one, or have worked it twice.
  asked = suspect.shaping.stitches
  for number in Set.of([asked - 1, asked + 1, asked * 2]) {
    if Stitches.of(number) is some(stitches) { mistakes.push(:miscounted(stitches)) }
  }

  mistakes
}

// A knitter who overlooks the words "at the same time" misses every recent turn of one instruction,
// and one who is distracted misses a whole row.
fn related_misses(misses: [Finding]) -> List<Explanation> {
  var related = List<Explanation>()
  for index, oldest in misses {
    since = misses[..index + 1]
    entry = oldest.suspect.entry
    same_name = since.filter(miss => has_same_name(miss.suspect.entry, entry))
    also_same_rule_or_work =
      same_name.filter(miss => has_same_rule_or_work(miss.suspect.entry, entry))
    same_row = since.filter(miss => miss.suspect.row_number() == oldest.suspect.row_number())
    for group in [also_same_rule_or_work, same_name, same_row] {
      if group.size > 1 { related.push(group) }
    }
  }

  related
}

// Returns each run of turns of one origin, from its latest back, that adds up to the difference.
fn overlooked_instructions(piece: Piece, difference: Int) -> List<Explanation> {
  var turns = Map<Origin, List<Finding>>()
  for miss in as_missed(latest_shaping(piece, none)) {
    turns.get_or_insert(origin_of(miss.suspect, piece) else continue, []).push(miss)
  }

  var runs = List<Explanation>()
  for _, misses in turns {
    var effect = 0
    for index, oldest in misses {
      effect += oldest.effect()
      if effect == difference { runs.push(misses[..index + 1]) }
    }
  }

  runs
}

fn pairs_of(misses: [Finding]) -> List<Explanation> {
  var pairs = List<Explanation>()
  for index, older in misses {
    for newer in misses[..index] {
      if is_one_way([newer, older]) { pairs.push([newer, older]) }
    }
  }

  pairs
}

// They all leave her with more stitches, or all with fewer.
fn is_one_way(findings: [Finding]) -> Bool {
  findings.all(finding => finding.effect() > 0) or findings.all(finding => finding.effect() < 0)
}

// If the last row holds a recount, the difference that it made isn't just that of knitting it.
pub fn may_have_tapped_too_soon(piece: Piece, counted: Stitches) -> Bool {
  last = piece.register.rows.last() else return false
  counted != piece.stitches()
    and counted == piece.register.stitches_before(piece.rows_done() - 1)
    and not last.has(:recount)
}
