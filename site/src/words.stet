// The wording that several screens share.
import ./knitting/work { Work }

pub fn describe(work: Work) -> Text {
  match work {
    :shape(shaping) => "{shaping.kind.verb} {shaping.stitches} {shaping.place.phrase}"
    :cable(lean) => "Cross to the {lean.name}"
    :reminder => "Reminder"
    :bind_off_all => "Bind off all stitches"
  }
}

// Returns a change in the count with its sign, or nothing if there's no change.
pub fn signed(change: Int) -> Text {
  if change > 0 { "+{change}" } else if change < 0 { "−{-change}" } else { "" }
}

pub fn stitches(count: Int) -> Text { count.with_noun("stitch", "stitches") }
pub fn rows(count: Int) -> Text { count.with_noun("row", "rows") }
