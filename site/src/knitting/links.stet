// What's wrong, if anything, with the way that a piece's rules follow each other.
import ./rule { Rule }

// Each of these would leave the rules that it lists waiting for ever.
pub type Flaw =
  | no_leader(followers: List<Int>)
  | no_last_turn(leader: Int, followers: List<Int>)
  | circle(List<Int>)

pub fn flaw_in(rules: Map<Int, Rule>) -> Flaw? {
  for id, rule in rules {
    leader = rule.start.leader() else continue
    followed = rules.get(leader) else return :no_leader(followers_of(rules, leader, false))
    if rule.start is :after_last(_, _) and not followed.has_end() {
      return :no_last_turn(leader, followers_of(rules, leader, true))
    }

    // Only a circle can have as many links as there are rules.
    if follow_links(rules, id, rules.size) is some(member) {
      return :circle(circle_of(rules, member))
    }
  }

  none
}

pub fn leader_of(rules: Map<Int, Rule>, id: Int) -> Int? { rules.get(id)?.start.leader() }

fn follow_links(rules: Map<Int, Rule>, id: Int, links: Size) -> Int? {
  var reached = id
  for _ in 0..links { reached = try leader_of(rules, reached) }
  reached
}

fn followers_of(rules: Map<Int, Rule>, leader: Int, only_after_last: Bool) -> List<Int> {
  var followers = List<Int>()
  for id, rule in rules {
    if only_after_last and rule.start is not :after_last(_, _) { continue }
    if rule.start.leader() == leader { followers.push(id) }
  }

  followers
}

fn circle_of(rules: Map<Int, Rule>, member: Int) -> List<Int> {
  var members = List<Int>(), id = member
  while not members.has(id) {
    members.push(id)
    id = leader_of(rules, id) else break
  }

  members.sorted()
}
