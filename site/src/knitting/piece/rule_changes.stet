// Adding, changing and removing rules.
part of piece

// Returns the new rule's id, or none if it's refused.
pub fn Piece.add_rule(edit self, rule: Rule) -> ignorable Int? {
  claim (result is none) == (flaw_in(old @rules_with(@unused_rule_id(), rule)) is not none)
  claim identical(self, Piece { ..old self, rules: @rules, next_rule_id: @next_rule_id })
  claim if result is some(id) { @rules.get(id) == rule } else { identical(self, old self) }
  claim every other: Int {
    other == result or @rules.get(other) == (old @rules).get(other)
  }

  // It replaces no rule, and inherits no turn or skip from one that was removed.
  claim if result is some(id) {
    not (old @rules).has(id)
      and not @departures.skipped.has(:rule(id))
      and every row in @register.rows {
        every entry in row.entries { entry.source != :rule(id) }
      }
  }

  id = @unused_rule_id()
  rules = @rules_with(id, rule)
  if flaw_in(rules) is not none { return none }
  (@rules, @next_rule_id) = (rules, id + 1)
  id
}

// Returns false if the change is refused, or there's no such rule.
pub fn Piece.change_rule(edit self, id: Int, rule: Rule) -> ignorable Bool {
  claim result == ((old @rules).has(id) and flaw_in(old @rules_with(id, rule)) is none)
  claim if result and rule.until != (old @rules).get(id)?.until { not @stopped.has(id) }
  claim identical(self, Piece { ..old self, rules: @rules, stopped: @stopped })
  claim if result {
    (old @rules).has(id) and @rules.get(id) == rule
  } else {
    identical(self, old self)
  }

  claim every other: Int { other == id or @rules.get(other) == (old @rules).get(other) }

  rules = @rules_with(id, rule)
  if not @rules.has(id) or flaw_in(rules) is not none { return false }
  if rule.until != @rules[id].until { _ = @stopped.swap_remove(id) }
  @rules = rules
  true
}

// Returns false if another rule follows it.
pub fn Piece.remove_rule(edit self, id: Int) -> ignorable Bool {
  claim result == (flaw_in(old @rules_without(id)) is none)
  claim identical(self, Piece { ..old self, rules: @rules, stopped: @stopped })
  claim if result { not @rules.has(id) } else { identical(self, old self) }
  claim every other: Int { other == id or @rules.get(other) == (old @rules).get(other) }

  rules = @rules_without(id)
  if flaw_in(rules) is not none { return false }
  _ = @stopped.swap_remove(id)
  @rules = rules
  true
}

pub fn Piece.unused_rule_id(self) -> Int {
  // The counter is read from saved data, so it may name an id that's taken.
  var id = @next_rule_id
  while @mentions_rule(id) { id += 1 }
  id
}

fn Piece.mentions_rule(self, id: Int) -> Bool {
  @rules.has(id)
    or @departures.skipped.has(:rule(id))
    or @register.rows.any(row => row.has(:rule(id)))
}

pub fn Piece.rules_with(self, id: Int, rule: Rule) -> Map<Int, Rule> {
  var rules = @rules
  rules[id] = rule
  rules
}

pub fn Piece.rules_without(self, id: Int) -> Map<Int, Rule> {
  var rules = @rules
  rules.retain((other, _) => other != id)
  rules
}
