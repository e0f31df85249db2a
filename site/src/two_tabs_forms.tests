// A form that's open while another tab changes her knitting.
import test_tabs { BrowserTab, css, open_tab, wait }
import ./helpers {
  card_in_hand, enter, figures, knit, open_basket, open_piece, open_with, preview, remarks,
  store_basket, stored_basket, stored_text, type_cast_on,
}
import ./knitting/basket { Basket }
import ./knitting/count_check/recount { accept_count }
import ./knitting/examples { front, repeating }
import ./knitting/piece { Piece }
import ./knitting/rule { Rule, once }
import ./knitting/work { shape }

with test_tabs

fn refusals(tab: BrowserTab) -> List<Text> { tab.texts(css("dialog [role=alert]")) }

fn cable_rhythms(tab: BrowserTab) -> List<Text> {
  tab.texts(css(".rhythm")).filter(it => it.starts_with("From row 13"))
}

const look_again = "Close this form and open it again to see what's saved."

test "a rule's form doesn't undo another tab's change to it, and shows that once it's reopened" {
  (first, second) = (open_tab("/"), open_tab("/"))
  enter(first, "Rules|Change Cable|Name=Rope")
  enter(second, "Rules|Change Cable|Every … rows=8|Save rule")
  wait(1s)
  (button, verb) = each(("Save rule", "saved"), ("Remove rule", "removed"))
  first.click(button)
  wait(1s)
  for tab in [first, second] {
    expect cable_rhythms(tab) == ["From row 13, every 8 rows to the end"]
  }

  expect refusals(first) == ["It can't be {verb}. Another tab has changed this rule. {look_again}"]
  expect first.value("Name") == "Rope"
  enter(first, "Close|Change Cable")
  expect first.value("Name") == "Cable" and first.value("Every … rows") == "8"
  enter(first, "Name=Rope|Save rule")
  expect first.is_visible("Change Rope") and first.count(css("dialog")) == 0
}

test "a rule's form says if another tab has removed the rule, or its piece" {
  (first, second) = (open_tab("/"), open_tab("/"))
  enter(first, "Rules|Change Cable|Name=Rope")
  (steps, reason) = each(
    ("Rules|Change Cable|Remove rule", "removed this rule"),
    ("Pieces|More for Left front|Delete piece|Delete", "deleted this piece"),
    ("Pieces|Clear all, for a new project|Delete", "deleted this piece"),
  )
  enter(second, steps)
  wait(1s)
  saved = stored_text(second)
  first.click("Save rule")
  expect refusals(first) == ["It can't be saved. Another tab has {reason}."]
  expect stored_text(first) == saved
}

test "a rule's form says so before she presses, and saves once the other tab has undone its change" {
  (first, second) = (open_tab("/"), open_tab("/"))
  enter(first, "Rules|Change Cable|Name=Rope")
  enter(second, "Rules|Change Cable|Every … rows=8|Save rule")
  wait(1s)
  expect preview(first) == ["Another tab has changed this rule. {look_again}"]
  expect refusals(first).is_empty()
  second.click("Undo")
  wait(1s)
  first.click("Save rule")
  expect first.count(css("dialog")) == 0 and first.is_visible("Change Rope")
  expect cable_rhythms(first) == ["From row 13, every 6 rows to the end"]
}

test "a row or another rule is no reason to refuse" {
  (first, second) = (open_tab("/"), open_tab("/"))
  enter(first, "Rules|Change Cable|Name=Rope")
  knit(second, 1)
  enter(second, "Rules|Change Neck|Name=V-neck|Save rule")
  wait(1s)
  first.click("Save rule")
  wait(1s)
  expect first.count(css("dialog")) == 0
  expect second.is_visible("Change Rope") and second.is_visible("Change V-neck")
}

test "renaming a piece doesn't put back its old cast-on" {
  (first, second) = (open_tab("/"), open_tab("/"))
  enter(first, "Pieces|More for Left front|Change particulars|Name=Front")
  enter(second, "Pieces|More for Left front|Change particulars|Stitches cast on=46|Save")
  wait(1s)
  first.click("Save")
  wait(1s)
  for tab in [first, second] {
    expect card_in_hand(tab) == ["Left front", "Row 79, 34 stitches"]
  }

  expect refusals(first)
    == ["It can't be saved. Another tab has changed these particulars. {look_again}"]
  enter(first, "Close|More for Left front|Change particulars")
  expect first.value("Name") == "Left front" and first.value("Stitches cast on") == "46"
}

test "a piece's form says so before she presses, and saves once the other tab has undone its change" {
  (first, second) = (open_tab("/"), open_tab("/"))
  enter(first, "Pieces|More for Left front|Change particulars|Name=Front")
  enter(second, "Pieces|More for Left front|Change particulars|Stitches cast on=46|Save")
  wait(1s)
  expect first.texts(css("dialog [role=status]"))
    == ["Another tab has changed these particulars. {look_again}"]
  expect refusals(first).is_empty()
  second.click("Undo")
  wait(1s)
  first.click("Save")
  expect first.count(css("dialog")) == 0
  expect card_in_hand(first) == ["Front", "Row 79, 32 stitches"]
}

test "a piece's form says if another tab has deleted it, in hand or not" {
  (first, second) = (open_tab("/"), open_tab("/"))
  name = each("Left front", "Back")
  enter(first, "Pieces|More for {name}|Change particulars|Name=Front")
  enter(second, "Pieces|More for {name}|Delete piece|Delete")
  wait(1s)
  first.click("Save")
  expect refusals(first) == ["It can't be saved. Another tab has deleted this piece."]
  expect first.count(css(".pieces strong")) == 3 and first.value("Name") == "Front"
}

test "a form closes if another tab picks up a different piece" {
  (first, second) = (open_tab("/"), open_tab("/"))
  first.click("Rip back")
  expect first.count(css("dialog")) == 1
  open_piece(second, "Right sleeve")
  wait(1s)
  expect first.count(css("dialog")) == 0 and figures(first)[0] == "49"
}

test "a rule can't follow one that another tab has just removed" {
  (tab, other) = (open_with(front()), open_with(front()))
  enter(tab, "Rules|Change Cable|Starts=After a rule's first turn|Which rule=Neck|Rows after it=1")
  enter(other, "Rules|Change Neck|Remove rule")
  expect preview(tab) == ["Cable would have no rule to follow."]
  saved = stored_text(tab)
  tab.click("Save rule")
  expect stored_text(tab) == saved and tab.count(css("dialog")) == 1
}

test "a piece's form follows the rows that another tab knits meanwhile" {
  (first, second) = (open_tab("/"), open_tab("/"))
  type_cast_on(first, "Left front", "13")
  knit(second, 1)
  first.click("Save")
  expect remarks(first)
    == ["It can't be saved. That leaves too few stitches for row 79, which you've knitted."]
  first.type("Stitches cast on", "46")
  expect remarks(first) == ["You'll have 32 stitches, where you had 30."]
  first.click("Save")
  wait(1s)
  expect figures(second) == ["80", "Wrong side", "32", "32"]
}

test "if another tab picks up a different piece, a rule's form closes, and a piece's still saves" {
  (first, second) = (open_tab("/"), open_tab("/"))
  enter(first, "Rules|{each("Change Cable", "Add a rule")}")
  open_piece(second, "Right sleeve")
  wait(1s)
  expect first.count(css("dialog")) == 0

  enter(first, "Pieces|More for Back|Change particulars|Name=Body")
  open_piece(second, "Left front")
  wait(1s)
  first.click("Save")
  expect first.texts(css(".pieces strong"))[..2] == ["Body", "Left front"]
}

// The forms below are open on the piece that's in hand, which is the first, or on its rule Neck.
const neck = 2

table Form    | opens: Str                    | button: Str {
  rename_rule | "Rules|Change Neck|Name=Mine" | "Save rule"
  remove_rule | "Rules|Change Neck"           | "Remove rule"
  add_rule    | "Rules|Add a rule|Name=Mine"  | "Save rule"
  add_shaping | "Add shaping|Note=Mine"       | "Add to row 1"
  particulars | "Pieces|More for Front|Change particulars|Name=Mine" | "Save"
}

// Each field of a rule and of the particulars, and some changes that touch neither.
type Meanwhile =
  | rule_name
  | rule_work
  | rule_start
  | rule_rhythm
  | rule_removed
  | piece_name
  | piece_method
  | piece_recounted
  | other_rule
  | new_rule
  | skip

fn do_meanwhile(edit piece: Piece, change: Meanwhile) {
  rule = copy piece.rules[neck]
  match change {
    :rule_name => piece.change_rule(neck, Rule { ..rule, name: "Theirs" })
    :rule_work => piece.change_rule(neck, Rule { ..rule, work: :reminder })
    :rule_start => piece.change_rule(neck, Rule { ..rule, start: :row(7) })
    :rule_rhythm => piece.change_rule(neck, Rule { ..rule, stages: once() })
    :rule_removed => piece.remove_rule(neck)
    :piece_name => piece.change_particulars("Theirs", piece.method, 30)
    :piece_method => piece.change_particulars("Front", :round, 30)
    :piece_recounted => accept_count(edit piece, 32)
    :other_rule => piece.change_rule(1, rule)
    :new_rule => piece.add_rule(rule)
    :skip => piece.set_skipped(:rule(3), true)
  }
}

fn clashes(form: Form, change: Meanwhile) -> Bool {
  match change {
    :rule_name | :rule_work | :rule_start | :rule_rhythm | :rule_removed =>
      form is :rename_rule | :remove_rule
    :piece_name | :piece_method | :piece_recounted => form == :particulars
    :other_rule | :new_rule | :skip => false
  }
}

// Does just what she asked of the form.
fn carry_out(edit piece: Piece, form: Form) {
  decrease = shape(:decrease, 1, :start)
  match form {
    :rename_rule => piece.change_rule(neck, Rule { ..piece.rules[neck], name: "Mine" })
    :remove_rule => piece.remove_rule(neck)
    :add_rule => piece.add_rule(repeating("Mine", decrease, 1, 2, none))
    :add_shaping => piece.add_by_hand("Mine", decrease)
    :particulars => piece.change_particulars("Mine", piece.method, piece.register.cast_on)
  }
}

test "a form adds just her own change to another tab's, or else refuses and says why" {
  set_time_limit(3m)
  (form, change, is_heard) = (each(Form.all), each(Meanwhile.all), each(true, false))
  var basket = Basket()
  id = basket.add(front())
  tab = open_basket(basket)
  enter(tab, form.opens)
  basket.change(id, it => do_meanwhile(edit it, change))
  store_basket(tab, basket, is_heard: is_heard)

  // The first press only makes this tab catch up.
  if not is_heard { tab.click(form.button) }
  tab.click(form.button)
  is_refused = clashes(form, change)
  if not is_refused { basket.change(id, it => carry_out(edit it, form)) }
  expect stored_basket(tab) == basket
  expect (tab.count(css("dialog")), refusals(tab).size) == if is_refused { (1, 1) } else { (0, 0) }
}
