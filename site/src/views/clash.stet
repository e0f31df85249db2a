// Another tab can overtake a form that changes something saved. RuleForm and PieceForm meet that in
// the same way, and so should the next form:
//
// - It's drawn by a view that outlasts its piece, and reads the piece from the store as `saved`.
// - It keeps the Subject that it `opened` on, and its `clash` compares that with what's saved.
// - Its `objection` is the clash, or else a flaw in what she has typed, and is shown as a status.
// - A press that meets an objection changes nothing, and the form shows its `refusal` as an alert.
//
// That's for the changes that this tab has heard of. The store refuses over any that it hasn't.
import ../knitting/method { Method }
import ../knitting/piece { Piece }
import ../knitting/rule { Rule }
import ../knitting/work { Stitches }

// What a form saves over. A change to the rest of the piece is no reason to refuse.
pub type Subject = rule(id: Int, Rule) | particulars(name: Text, method: Method, cast_on: Stitches)

pub fn particulars_of(piece: Piece) -> Subject {
  :particulars(piece.name, piece.method, piece.register.cast_on)
}

// Says what another tab has done to the subject, if anything.
pub fn Subject.clash(self, saved: Piece?) -> Text? {
  piece = saved else return "Another tab has deleted this piece."
  match self {
    :rule(id, _) if not piece.rules.has(id) => "Another tab has removed this rule."
    :rule(id, rule) if piece.rules[id] != rule => changed("this rule")
    :particulars(_, _, _) if particulars_of(piece) != self => changed("these particulars")
    :rule(_, _) | :particulars(_, _, _) => none
  }
}

fn changed(what: Str) -> Text {
  "Another tab has changed {what}. Close this form and open it again to see what's saved."
}

pub fn refusal_to_save(objection: Text?) -> Text? { "It can't be saved. {try objection}" }
