// Measures how well some units suit a recipient. Every list here has one item for each kind.

import ./bounds { are_modest, is_modest }
import ./requests { Need, Recipient, max_total, worst_penalty }
import ./rules

// No penalty for one unit is above this.
const top_rate = Int.max_value()

// Returns an i128, since the surplus penalty of a pack that's only being considered has no limit.
fn penalty_for(need: Need, units: Int) -> i128 {
  proved require need.units <= max_total and -max_total <= units <= 2 * max_total
  claim never panics
  claim result == rules.penalty_of(need, units)
  claim 0 <= result <= (need.units + max(units, -units)) * top_rate

  excess = units - need.units
  rate = if excess < 0 { -need.shortage_penalty } else { need.surplus_penalty }
  i128(excess) * rate
}

pub fn penalty(needs: [Need], units: [Int]) -> i128 {
  proved require are_modest(needs) and is_modest(units) and units.size == needs.size
  claim never panics
  claim result == rules.total_penalty(needs, units)

  var total: i128 = 0
  for kind, need in needs {
    invariant total <= (needs[..kind].sum(each => each.units) + units[..kind].sum()) * top_rate

    total += penalty_for(need, units[kind])
  }

  total
}

// Returns how far a recipient's penalty would fall if it gave some units back and took others.
// That's negative if it would rise, and none if the recipient would be over its surplus limit.
pub fn gain(recipient: Recipient, units: [Int], given_back: [Int], taken: [Int]) -> i128? {
  spec needs = recipient.needs
  spec after = rules.traded(units, given_back, taken)

  proved require are_modest(needs) and is_modest(units) and units.size == needs.size
  proved require is_modest(given_back) and given_back.size == needs.size
  proved require is_modest(taken) and taken.size == needs.size
  claim never panics
  claim (result is not none) == rules.is_within_limit(recipient, after)
  claim if result is some(fall) {
    fall == rules.total_penalty(needs, units) - rules.total_penalty(needs, after)
  }

  var fall: i128 = 0, surplus = 0
  for kind, need in recipient.needs {
    invariant fall
      == rules.total_penalty(needs[..kind], units) - rules.total_penalty(needs[..kind], after)
    invariant surplus == rules.total_surplus(needs[..kind], after)
    invariant surplus <= units[..kind].sum() + taken[..kind].sum()
    invariant max(fall, -fall)
      <= (
        needs[..kind].sum(each => each.units) + units[..kind].sum() + given_back[..kind].sum()
          + taken[..kind].sum()
      ) * top_rate

    held = units[kind] - given_back[kind] + taken[kind]
    surplus += max(held - need.units, 0)
    if held != units[kind] {
      fall += penalty_for(need, units[kind]) - penalty_for(need, held)
    }
  }

  if recipient.surplus_limit is some(limit) and surplus > limit { none } else { fall }
}

// A recipient's place in the queue. Its share of its need is `covered` in `needed`.
pub data Turn { recipient: Int, covered: Int, needed: Positive, penalty: i128 }

pub type Positive = Int where it > 0

// A turn for a whole pack. Each unit is weighed by its shortage penalty, and surplus doesn't count.
pub fn Turn.new(recipient: Int, needs: [Need], units: [Int]) -> Turn {
  proved require are_modest(needs) and is_modest(units) and units.size == needs.size
  proved require worst_penalty(needs) <= max_total
  claim never panics
  claim result.recipient == recipient
  claim if worst_penalty(needs) > 0 {
    result.covered == rules.total_covered(needs, units) and result.needed == worst_penalty(needs)
  } else {
    rules.total_covered(needs, units) == 0
  }

  var covered = 0, needed = 0
  for kind, need in needs {
    invariant 0 <= covered <= needed and needed == worst_penalty(needs[..kind])
    invariant covered == rules.total_covered(needs[..kind], units)

    covered += min(units[kind], need.units) * need.shortage_penalty
    needed += need.units * need.shortage_penalty
  }

  // Whoever pays to lack nothing is fully covered. A share of 0 in 0 would tie with every other.
  if needed == 0 { (covered, needed) = (1, 1) }

  Turn { recipient, covered, needed, penalty: penalty(needs, units) }
}

// The worst covered goes first, then the one with the higher penalty, then the one listed first.
pub fn goes_before(a: Turn, b: Turn) -> Bool {
  // Cross-multiplying compares the two shares exactly.
  (i128(a.covered) * b.needed, b.penalty, a.recipient)
    < (i128(b.covered) * a.needed, a.penalty, b.recipient)
}
