// When the count on her needle disagrees with the register, this finds the shaping that could
// explain the difference.
import ./piece { Addition, Piece }
import ./register { EntryIndex }
import ./row { Entry, Row }
import ./timing { count_once_made_up }
import ./work { Instruction, Kind, Place, Shaping, Stitches, Work, max_stitches, shape }

// How far back to look, in entries that shape the piece. An overlooked instruction has no limit.
const entries_searched = 12

// There can be dozens of unrelated pairs of misses, so they only fill the list up to this size.
const enough_explanations = 12

// An entry and its place in the register.
pub data Suspect { index: EntryIndex, entry: Entry, shaping: Shaping }
  where entry.work == :shape(shaping)

pub fn Suspect.row_number(self) -> Int { @index.row_index + 1 }

pub type Mistake = missed | worked_anyway | one_end_missed(Place) | miscounted(Stitches)

pub data Finding { suspect: Suspect, mistake: Mistake } where could_happen(suspect, mistake)

fn could_happen(suspect: Suspect, mistake: Mistake) -> Bool {
  if mistake is :one_end_missed(place)
      and not (suspect.shaping.place == :each_end and place is :start | :end) {
    return false
  }

  suspect.entry.is_skipped == (mistake == :worked_anyway)
}

// One or more mistakes, newest first, that together account for the whole difference.
pub type Explanation = List<Finding>

// Returns the entry as it would be if it recorded the mistake.
fn Finding.corrected(self) -> Entry {
  claim result.source == @suspect.entry.source
    and result.name == @suspect.entry.name
    and result.is_corrected

  spec asked = @suspect.entry.work.change()
  claim match @mistake {
    :missed => result.change() == 0
    :worked_anyway => result.change() == asked
    :one_end_missed(place) => 2 * result.change() == asked
      and result.work is :shape(worked)
      and worked.place is :start | :end
      and worked.place != place
    :miscounted(stitches) =>
      result.work == :shape(Shaping { ..@suspect.shaping, stitches }) and not result.is_skipped
  }

  entry = Entry { ..@suspect.entry, is_corrected: true }
  shaping = @suspect.shaping
  match @mistake {
    :missed => Entry { ..entry, is_skipped: true }
    :worked_anyway => Entry { ..entry, is_skipped: false }
    :one_end_missed(missed_end) => Entry {
      ..entry,
      work: shape(shaping.kind, shaping.stitches, missed_end.opposite()),
    }
    :miscounted(stitches) => Entry { ..entry, work: shape(shaping.kind, stitches, shaping.place) }
  }
}

fn Finding.effect(self) -> Int { @corrected().change() - @suspect.entry.change() }

// Returns the likeliest kinds of mistake first, and the most recent of each kind.
pub fn explain(piece: Piece, counted: Stitches) -> List<Explanation> {
  claim every explanation in result { with_corrections(piece, explanation)?.stitches() == counted }
  claim every explanation in result { adds_up_to(piece, explanation, counted) }

  difference = counted - piece.stitches()
  if difference == 0 { return [] }
  suspects = latest_shaping(piece, entries_searched)
  misses = as_missed(suspects)
  var found = List<Explanation>()
  for candidate in single_mistakes(suspects) + related_misses(misses) {
    if not found.has(candidate) and gives_count(piece, candidate, counted) { found.push(candidate) }
  }

  // Misses that partly cancel out are too rare to take a pair's place.
  room = enough_explanations - found.count(findings => is_one_way(findings))
  var pairs = List<Explanation>()
  for candidate in pairs_of(misses) {
    invariant every it in pairs { gives_count(piece, it, counted) }

    if pairs.size >= room { break }
    if not found.has(candidate) and gives_count(piece, candidate, counted) { pairs.push(candidate) }
  }

  // These are listed before the pairs, but take none of their room.
  for candidate in overlooked_instructions(piece, difference) {
    invariant every it in found { gives_count(piece, it, counted) }

    if found.has(candidate) or pairs.has(candidate) { continue }
    if gives_count(piece, candidate, counted) { found.push(candidate) }
  }

  found + pairs
}

spec fn adds_up_to(piece: Piece, findings: [Finding], counted: Stitches) -> Bool {
  piece.stitches() + effect_of(findings) == counted
}

spec fn effect_of(findings: [Finding]) -> Int { findings.sum(finding => finding.effect()) }

// The sum can be right, and yet leave a row in between with too few stitches.
fn gives_count(piece: Piece, findings: [Finding], counted: Stitches) -> Bool {
  claim if result { with_corrections(piece, findings)?.stitches() == counted }
  claim if result { adds_up_to(piece, findings, counted) }

  piece.stitches() + findings.sum(finding => finding.effect()) == counted
    and with_corrections(copy piece, findings)?.stitches() == counted
}

// Goes back a whole row at a time until it has enough entries, or else to the cast-on.
fn latest_shaping(piece: Piece, enough: Int?) -> List<Suspect> {
  var suspects = List<Suspect>()
  for row_index, row in reverse piece.register.rows {
    if enough is some(count) and suspects.size >= count { break }
    for position, entry in row.entries {
      :shape(shaping) = entry.work else continue
      suspects.push(Suspect { index: EntryIndex { row_index, position }, entry, shaping })
    }
  }

  suspects
}

fn as_missed(suspects: [Suspect]) -> List<Finding> {
  worked = suspects.filter(suspect => not suspect.entry.is_skipped)
  worked.map(suspect => Finding { suspect, mistake: :missed })
}

fn single_mistakes(suspects: [Suspect]) -> List<Explanation> {
  var candidates = List<Explanation>()
  for suspect in suspects {
    for mistake in likely_mistakes(suspect) { candidates.push([Finding { suspect, mistake }]) }
  }

  candidates
}

fn likely_mistakes(suspect: Suspect) -> List<Mistake> {
  if suspect.entry.is_skipped { return [:worked_anyway] }
  var mistakes: List<Mistake> = [:missed]
  if suspect.shaping.place == :each_end {
    mistakes += [:one_end_missed(:end), :one_end_missed(:start)]
  }

  // She may have been out by one, or have worked it twice.
  asked = suspect.shaping.stitches
  for number in Set.of([asked - 1, asked + 1, asked * 2]) {
    if Stitches.of(number) is some(stitches) { mistakes.push(:miscounted(stitches)) }
  }

  mistakes
}

// A knitter who overlooks the words "at the same time" misses every recent turn of one instruction,
// and one who is distracted misses a whole row.
fn related_misses(misses: [Finding]) -> List<Explanation> {
  var related = List<Explanation>()
  for index, oldest in misses {
    since = misses[..index + 1]
    run = since.filter(miss => miss.suspect.entry.name == oldest.suspect.entry.name)
    turns = run.filter(miss => is_same_instruction(miss.suspect.entry, oldest.suspect.entry))
    row = since.filter(miss => miss.suspect.row_number() == oldest.suspect.row_number())
    for group in [turns, run, row] {
      if group.size > 1 { related.push(group) }
    }
  }

  related
}

// Several rules may share a name. A script doesn't keep their ids, so there only the work can tell.
fn is_same_instruction(entry: Entry, other: Entry) -> Bool {
  if entry.source is :rule(_) and other.source is :rule(_) { return entry.source == other.source }
  entry.work == other.work
}

// The instruction that an entry is a turn of. A script keeps no rule's id, so its instructions go
// by their name and work, and by their order if one row has several that are alike.
type Origin = rule(id: Int) | script(Instruction, alike_before: Size)

fn Suspect.origin(self, piece: Piece) -> Origin? {
  match @entry.source {
    :rule(id) => :rule(id)
    :script(position) => {
      // The entry may have been corrected, so this goes by what the script asked for.
      row = try piece.script?.rows.get(@index.row_index)
      asked = try row.get(position)
      :script(asked, row[..position].count(other => other == asked))
    }
    :by_hand(_) | :recount => none
  }
}

pub fn is_one_instruction(piece: Piece, findings: [Finding]) -> Bool {
  origin = findings.first()?.suspect.origin(piece) else return false
  findings.all(finding => finding.suspect.origin(piece) == origin)
}

// Returns each run of one instruction's turns, from its latest back, that adds up to the
// difference.
fn overlooked_instructions(piece: Piece, difference: Int) -> List<Explanation> {
  var turns = Map<Origin, List<Finding>>()
  for miss in as_missed(latest_shaping(piece, none)) {
    turns.get_or_insert(miss.suspect.origin(piece) else continue, []).push(miss)
  }

  var runs = List<Explanation>()
  for _, misses in turns {
    var effect = 0
    for index, oldest in misses {
      effect += oldest.effect()
      if effect == difference { runs.push(misses[..index + 1]) }
    }
  }

  runs
}

fn pairs_of(misses: [Finding]) -> List<Explanation> {
  var pairs = List<Explanation>()
  for index, older in misses {
    for newer in misses[..index] {
      if is_one_way([newer, older]) { pairs.push([newer, older]) }
    }
  }

  pairs
}

// They all leave her with more stitches, or all with fewer.
fn is_one_way(findings: [Finding]) -> Bool {
  findings.all(finding => finding.effect() > 0) or findings.all(finding => finding.effect() < 0)
}

// Returns the piece with these mistakes written into its register, or none if they can't be true.
pub fn with_corrections(take piece: Piece, findings: [Finding]) -> Piece? {
  claim if result is some(after) {
    is_corrected_by(findings, (old piece).register.rows, after.register.rows)
  }

  claim if result is some(after) {
    identical(after.rules, (old piece).rules)
      and after.departures.skipped == (old piece).departures.skipped
      and after.departures.added == still_due(old piece, after)
      and after.script == (old piece).script
      and after.method == (old piece).method
      and identical(after.reached, (old piece).reached)
      and identical(after.stopped, (old piece).stopped)
  }

  // Recording a further miss withdraws no make-up.
  spec are_misses = every finding in findings { finding.mistake is :missed | :one_end_missed(_) }
  claim if are_misses and result is some(after) {
    after.departures.added == (old piece).departures.added
  }

  // They're entered together, since some of them could leave a row short without the others.
  var entries = piece.register.entries_by_row()
  for finding in findings {
    invariant if are_misses {
      every index, row in piece.register.rows {
        every position, entry in row.entries {
          entries[index][position].change().abs() <= entry.change().abs()
        }
      }
    }

    at = finding.suspect.index
    if (try entries.get(at.row_index)).get(at.position) != finding.suspect.entry { return none }
    entries[at.row_index][at.position] = finding.corrected()
  }

  if not piece.correct_rows(entries) { return none }
  piece
}

// The additions that a correction leaves are her own, and each make-up whose miss is no smaller.
spec fn still_due(before: Piece, after: Piece) -> [Addition] {
  before.departures.added.filter(added => not added.is_withdrawn(before.register, after.register))
}

// Returns the make-ups that recording these mistakes would remove from the current row.
pub fn make_ups_withdrawn(piece: Piece, findings: [Finding]) -> List<Addition> {
  make_ups = piece.make_ups()
  if make_ups.is_empty() { return [] }
  after = with_corrections(copy piece, findings) else return []
  make_ups.filter(added => added.is_withdrawn(piece.register, after.register))
}

// No entry has come or gone, and each is as it was, or as a finding about it says.
pub spec fn is_corrected_by(findings: [Finding], before: [Row], after: [Row]) -> Bool {
  after.size == before.size and every row_index, row in after {
    row.entries.size == before[row_index].entries.size and every position, entry in row.entries {
      entry.source == before[row_index].entries[position].source
        and (entry == before[row_index].entries[position] or any finding in findings {
          finding.suspect.index == (EntryIndex { row_index, position })
            and entry == finding.corrected()
        })
    }
  }
}

// Returns the increase or decrease that would make up for a miss on the current row. It's at the
// same edge of the fabric, which is the row's other end if the other side is facing.
pub fn Finding.remedy(self, piece: Piece) -> Shaping? {
  // She's only told to work what a rule or a script asked for, or she added herself.
  claim (result is not none)
    == (@suspect.shaping.kind != :bind_off
      and @suspect.entry.source is :rule(_) | :script(_) | :by_hand(_)
      and @mistake is :missed | :one_end_missed(_))
  claim if result is some(shaping) { Work.shape(shaping).change() + @effect() == 0 }

  if @suspect.shaping.kind == :bind_off or @suspect.entry.source == :recount { return none }
  place = match @mistake {
    :missed => @suspect.shaping.place
    :one_end_missed(missed_end) => missed_end
    :worked_anyway | :miscounted(_) => return none
  }

  is_same_side = piece.method.side_of(@suspect.row_number()) == piece.side()
  Shaping { ..@suspect.shaping, place: if is_same_side { place } else { place.opposite() } }
}

// Corrects the register. With `makes_up`, it also adds what was missed to the current row.
pub fn record_mistakes(edit piece: Piece, findings: [Finding], makes_up: Bool) {
  spec corrected = with_corrections(old piece, findings)
  claim if corrected is some(after) {
    piece.register == after.register
  } else {
    identical(piece, old piece)
  }

  claim is_corrected_by(findings, (old piece).register.rows, piece.register.rows)
  claim identical(piece.rules, (old piece).rules)
    and piece.departures.skipped == (old piece).departures.skipped
  claim identical(piece.reached, old piece.reached) and identical(piece.stopped, old piece.stopped)
  claim piece.method == old piece.method and piece.script == old piece.script
  claim if makes_up and corrected is not none {
    piece.departures.added == still_due(old piece, piece) + remedies(findings, old piece)
  } else {
    piece.departures.added == still_due(old piece, piece)
  }

  // The make-ups are worth just what the misses were.
  spec are_made_up = makes_up
    and every finding in findings { finding.remedy(old piece) is not none }
  claim if are_made_up and corrected is not none {
    piece.change_added() == (old piece).change_added() - effect_of(findings)
      and count_once_made_up(piece) - piece.stitches()
        == count_once_made_up(old piece) - (old piece).stitches() - effect_of(findings)
  }

  piece = with_corrections(copy piece, findings) else return
  if not makes_up { return }
  for at, finding in findings {
    invariant piece.departures.added
      == still_due(old piece, piece) + remedies(findings[..at], old piece)
    invariant if are_made_up {
      piece.change_added() == (old piece).change_added() - effect_of(findings[..at])
        and piece.make_ups().sum(added => added.work.change())
          == (old piece).make_ups().sum(added => added.work.change()) - effect_of(findings[..at])
    }

    shaping = finding.remedy(piece) else continue
    piece.add_by_hand(finding.suspect.entry.name, :shape(shaping), makes_up: finding.suspect.index)
  }
}

spec fn remedies(findings: [Finding], piece: Piece) -> [Addition] {
  findings.filter_map(it => Addition {
    name: it.suspect.entry.name,
    work: :shape(try it.remedy(piece)),
    makes_up: it.suspect.index,
  })
}

// If the last row holds a recount, the difference that it made isn't just that of knitting it.
pub fn may_have_tapped_too_soon(piece: Piece, counted: Stitches) -> Bool {
  last = piece.register.rows.last() else return false
  counted != piece.stitches()
    and counted == piece.register.stitches_before(piece.rows_done() - 1)
    and not last.has(:recount)
}

// Takes her count on trust. The difference is entered as shaping on the last row, so the sum holds.
// It replaces any earlier recount there, which a partner would otherwise work as well. There's no
// telling which miss she has thought better of, so all the current row's make-ups go.
pub fn accept_count(edit piece: Piece, counted: Stitches) {
  // A piece that's bound off has nothing to count.
  claim if (old piece).stitches() > 0 { piece.stitches() == counted }

  // It changes no entry but the last row's recount.
  spec was = old piece.register.rows
  claim piece.rows_done() == was.size and every i, row in piece.register.rows {
    if i == was.size - 1 {
      row.entries.filter(entry => entry.source != :recount)
        == was[i].entries.filter(entry => entry.source != :recount)
    } else {
      row.entries == was[i].entries
    }
  }

  claim piece.departures.added == (old piece.departures.added).filter(it => it.makes_up is none)
  claim piece.departures.skipped == old piece.departures.skipped
  claim identical(piece.rules, old piece.rules)
  claim identical(piece.reached, old piece.reached) and identical(piece.stopped, old piece.stopped)

  piece.remove_make_ups()
  last = copy piece.register.rows.last() else return piece.cast_on_again(piece.method, counted)
  kept = last.entries.filter(entry => entry.source != :recount)
  earlier_difference = last.entries.sum(entry => entry.change()) - kept.sum(entry => entry.change())
  recount = recount_entries(counted - piece.stitches() + earlier_difference)
  var entries = piece.register.entries_by_row()
  entries[piece.rows_done() - 1] = kept + recount
  _ = piece.correct_rows(entries)
}

// That's one entry, unless the difference is more than an entry can hold.
fn recount_entries(difference: Int) -> List<Entry> {
  claim result.sum(entry => entry.change()) == difference
  claim every entry in result { entry.source == :recount and entry.work is :shape(_) }

  kind: Kind = if difference > 0 { :increase } else { :decrease }
  var entries = List<Entry>(), left = difference.abs()
  while left > 0 {
    invariant entries.sum(entry => entry.change())
      == difference + (if difference > 0 { -left } else { left })

    stitches = min(left, max_stitches)
    entries.push(Entry { source: :recount, name: "Recount", work: shape(kind, stitches, :across) })
    left -= stitches
  }

  entries
}
