// What's wrong, if anything, with the way that a piece's rules follow each other.
import ./rule { Rule }

// Each of these would leave the rules that it lists waiting for ever.
pub type Flaw =
  | no_leader(followers: List<Int>)
  | no_last_turn(leader: Int, followers: List<Int>)
  | circle(List<Int>)

pub fn flaw_in(rules: Map<Int, Rule>) -> Flaw? {
  claim (result is none) == (every id, _ in rules { can_start(rules, id) })

  for id, rule in rules {
    invariant every done, _ in rules { _rest.has(done) or can_start(rules, done) }

    leader = rule.start.leader() else continue
    followed = rules.get(leader) else return :no_leader(followers_of(rules, leader, false))
    if rule.start is :after_last(_, _) and not followed.has_end() {
      return :no_last_turn(leader, followers_of(rules, leader, true))
    }

    // Only a circle can have as many links as there are rules.
    if follow_links(rules, id, rules.size) is some(member) {
      return :circle(circle_of(rules, member))
    }
  }

  none
}

// Its leader is there and has the turn that it waits for, and its chain has a top.
pub spec fn can_start(rules: Map<Int, Rule>, id: Int) -> Bool {
  rule_above(rules, id, rules.size) is none and match rules.get(id)?.start {
    some(:after_first(leader, _)) => rules.has(leader)
    some(:after_last(leader, _)) => rules.get(leader) is some(followed)
      and (followed.until is not none or every stage in followed.stages { stage.times is not none })
    else => true
  }
}

pub spec fn rule_above(rules: Map<Int, Rule>, id: Int, links: Size) -> Int? {
  claim if result is some(above) { Int.min_value() <= above <= Int.max_value() or above == id }

  if links == 0 { return id }
  rule_above(rules, try leader_of(rules, id), links - 1)
}

pub fn leader_of(rules: Map<Int, Rule>, id: Int) -> Int? { rules.get(id)?.start.leader() }

fn follow_links(rules: Map<Int, Rule>, id: Int, links: Size) -> Int? {
  claim result == rule_above(rules, id, links)

  var reached = id
  for followed in 0..links {
    invariant rule_above(rules, reached, links - followed) == rule_above(rules, id, links)

    reached = try leader_of(rules, reached)
  }

  reached
}

fn followers_of(rules: Map<Int, Rule>, leader: Int, only_after_last: Bool) -> List<Int> {
  var followers = List<Int>()
  for id, rule in rules {
    if only_after_last and rule.start is not :after_last(_, _) { continue }
    if rule.start.leader() == leader { followers.push(id) }
  }

  followers
}

fn circle_of(rules: Map<Int, Rule>, member: Int) -> List<Int> {
  var members = List<Int>(), id = member
  for _ in 0..rules.size {
    members.push(id)
    id = leader_of(rules, id) else break
    if id == member { break }
  }

  members.sorted()
}
