// There are three ways to tell that entries belong to one instruction, and they're meant to differ.
// Each finds runs of misses that the other two leave out, as likeness.tests shows. The search uses
// the first two on the recent shaping, and the origin however far back it goes.
import ../piece { Piece }
import ../row { Entry }
import ../work { Instruction }
import ./finding { Finding, Suspect }

// What's one instruction in her pattern may be several rules of one name.
internal fn has_same_name(entry: Entry, other: Entry) -> Bool { entry.name == other.name }

// This tells apart the things that share a name, by what the register says of them. Only a rule's
// entries have an id, so any other goes by its work, including shaping that she added.
internal fn has_same_rule_or_work(entry: Entry, other: Entry) -> Bool {
  if entry.source is :rule(_) and other.source is :rule(_) { return entry.source == other.source }
  entry.work == other.work
}

// An origin is what asked for an entry, even if the rule has since been renamed or the entry
// corrected. A script keeps no rule's id, so its instructions go by their name and work, and by
// their order if one row has several that are alike.
internal type Origin = rule(id: Int) | script(Instruction, alike_before: Size)

// Returns none for an addition or a recount, which nothing asked for.
internal fn origin_of(suspect: Suspect, piece: Piece) -> Origin? {
  match suspect.entry.source {
    :rule(id) => :rule(id)
    :script(position) => {
      row = try piece.script?.rows.get(suspect.index.row_index)
      asked = try row.get(position)
      :script(asked, row[..position].count(other => other == asked))
    }
    :by_hand(_) | :recount => none
  }
}

pub fn have_same_origin(piece: Piece, findings: [Finding]) -> Bool {
  first = findings.first() else return false
  origin = origin_of(first.suspect, piece) else return false
  findings.all(finding => origin_of(finding.suspect, piece) == origin)
}
