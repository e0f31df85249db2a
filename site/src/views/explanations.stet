// The possible reasons for a wrong count, and what she can do about the one that she picks.
import ../knitting/count_check/finding { Explanation, Finding }
import ../knitting/count_check/likeness { have_same_origin }
import ../knitting/count_check/recording { make_ups_withdrawn, record_mistakes }
import ../knitting/piece { Piece }
import ../store
import ../words
import ./withdrawn { Withdrawn }

const first_shown = 4
const turns_spelled_out = 6

pub view Explanations(piece: Piece, explanations: [Explanation], on.close, on.rip: Int) {
  var picked = 0
  var shows_all = false

  <section>
    <h3>"What may have happened"</h3>
    <div role="radiogroup" aria-label="What may have happened">
      for index, explanation in explanations if @shows_all or index < first_shown key index {
        <label class="explanation">
          <input
            type="radio"
            name="explanation"
            checked={index == @picked}
            on.change={@picked = index}
          />
          <span>{sentence(piece, explanation)}</span>
        </label>
      }
    </div>
    if explanations.size > first_shown and not @shows_all {
      <button class="link" on.click={@shows_all = true}>
        "Show {explanations.size - first_shown} more"
      </button>
    }
  </section>
  if explanations.get(@picked) is some(findings) {
    <Remedies piece={piece} findings={findings} on.close={on.close()} on.rip={on.rip(value)}/>
  }
}

view Remedies(piece: Piece, findings: Explanation, on.close, on.rip: Int) {
  live earliest_row = findings[findings.size - 1].suspect.row_number()
  live withdrawn = make_ups_withdrawn(piece, findings)

  fn record(makes_up: Bool) {
    mistakes = copy findings
    if store.rewrite_piece("the correction", it => record_mistakes(edit it, mistakes, makes_up)) {
      on.close()
    }
  }

  <div class="remedies">
    <Withdrawn choice="Recording this" make_ups={@withdrawn} row={piece.current_row()}/>
    if findings.all(finding => finding.remedy(piece) is not none) {
      <button class="primary" on.click={record(true)}>
        "Make it up on row {piece.current_row()}"
      </button>
    }
    <div class="pair">
      <button on.click={record(false)}>"Record it as it is"</button>
      <button on.click={on.rip(@earliest_row)}>"Rip to row {@earliest_row}…"</button>
    </div>
  </div>
}

fn sentence(piece: Piece, findings: [Finding]) -> Text {
  rows = findings.reversed().map(finding => finding.suspect.row_number())

  // A rule that was changed along the way goes by its latest turn's name.
  if findings.size > 1 and have_same_origin(piece, findings) {
    return "{name_of(piece, findings[0])} was missed on {turns_words(rows)}."
  }

  names = findings.map(finding => name_of(piece, finding))
  if findings.size > 1 and rows.all(row => row == rows[0]) {
    "{names.join(" and ")} were missed on row {rows[0]}."
  } else if findings.size > 1 and names.all(name => name == names[0]) {
    "{names[0]} was missed on {words.row_list(rows)}."
  } else {
    findings.map(finding => finding_words(piece, finding)).join(" ")
  }
}

fn turns_words(rows: [Int]) -> Text {
  if rows.size <= turns_spelled_out { return words.row_list(rows) }
  "its {rows.size} turns from row {rows[0]} to row {rows[rows.size - 1]}"
}

// A name isn't enough if two things on one row have shared it.
fn name_of(piece: Piece, finding: Finding) -> Text {
  entry = finding.suspect.entry
  is_shared = piece.register.rows.any(row => row.entries.count(it => it.name == entry.name) > 1)
  if is_shared { "{entry.name} ({words.describe(entry.work).lower_ascii()})" } else { entry.name }
}

fn finding_words(piece: Piece, finding: Finding) -> Text {
  (asked, row) = (finding.suspect.shaping, finding.suspect.row_number())
  if finding.suspect.entry.source == :recount and finding.mistake == :missed {
    return "The recount after row {row} was wrong."
  }

  what: Text = match finding.mistake {
    :missed => "was missed on"
    :worked_anyway => "was worked after all on"
    :one_end_missed(place) => "was missed {place.phrase} of"
    :miscounted(count) =>
      "had {words.stitches(count)}, not {asked.stitches}, {asked.place.phrase} on"
  }

  "{name_of(piece, finding)} {what} row {row}."
}
