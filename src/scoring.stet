// Measures how well some units suit a recipient. Every list here has one item for each kind.
// The units are only those that it's sent, since each need says what it has on hand.

import ./proving/bounds { are_modest, is_modest }
import ./proving/terms
import ./requests {
  Count, Need, Recipient, least_penalty, max_total, still_needed, surplus_on_hand, worst_penalty,
}

// No penalty for one unit is above this.
const top_rate = Int.max_value()

// Leaves out the penalty for the surplus on hand, which no shipment can change.
// Returns an i128, since the surplus penalty of a pack that's only being considered has no limit.
fn penalty_for(need: Need, units: Int) -> i128 {
  proved require need.units <= max_total and 0 <= units <= 2 * max_total
  claim never panics
  claim result == terms.penalty_of(need, units) - terms.surplus_of(need, 0) * need.surplus_penalty
  claim 0 <= result <= (need.units + units) * top_rate

  excess = units - still_needed(need)
  rate = if excess < 0 { -need.shortage_penalty } else { need.surplus_penalty }
  i128(excess) * rate
}

pub fn penalty(needs: [Need], units: [Int]) -> i128 {
  proved require are_modest(needs) and is_modest(units) and units.size == needs.size
  claim never panics
  claim result == terms.total_penalty(needs, units)

  var total: i128 = 0
  for kind, need in needs {
    invariant total
      <= (needs[..kind].sum(each => each.units) + units[..kind].sum()) * top_rate
        + least_penalty(needs[..kind])

    total += penalty_for(need, units[kind]) + i128(surplus_on_hand(need)) * need.surplus_penalty
  }

  total
}

// Returns how far a recipient's penalty would fall if it gave some units back and took others.
// That's negative if it would rise, and none if the recipient has no room for the surplus.
// The room is passed in, since most of a plan's time is spent here.
pub fn gain(
  recipient: Recipient,
  room: Count?,
  units: [Int],
  given_back: [Int],
  taken: [Int],
) -> i128? {
  spec needs = recipient.needs
  spec after = terms.traded(units, given_back, taken)

  proved require are_modest(needs) and is_modest(units) and units.size == needs.size
  proved require terms.is_room_of(recipient, room)
  proved require is_modest(given_back) and terms.is_at_most(given_back, units)
  proved require is_modest(taken) and taken.size == needs.size
  claim never panics
  claim (result is not none) == terms.is_within_limit(recipient, after)
  claim if result is some(fall) {
    fall == terms.total_penalty(needs, units) - terms.total_penalty(needs, after)
  }

  var fall: i128 = 0, added = 0
  for kind, need in recipient.needs {
    invariant fall
      == terms.total_penalty(needs[..kind], units) - terms.total_penalty(needs[..kind], after)
    invariant added
      == terms.total_surplus(needs[..kind], after) - terms.least_surplus(needs[..kind])
    invariant 0 <= added <= units[..kind].sum() + taken[..kind].sum()
    invariant max(fall, -fall)
      <= (
        needs[..kind].sum(each => each.units) + units[..kind].sum() + given_back[..kind].sum()
          + taken[..kind].sum()
      ) * top_rate

    held = units[kind] - given_back[kind] + taken[kind]
    added += max(held - still_needed(need), 0)
    if held != units[kind] {
      fall += penalty_for(need, units[kind]) - penalty_for(need, held)
    }
  }

  if room is some(most) and added > most { none } else { fall }
}

// How much a shipment may add to a recipient's surplus on hand, or none if there's no limit. One
// that's over its limit already has a room of 0, so it still gets what adds no surplus.
pub fn room_of(recipient: Recipient) -> Count? {
  claim never panics
  claim terms.is_room_of(recipient, result)

  limit = try recipient.surplus_limit
  var room = limit
  for need in recipient.needs { room = max(room - surplus_on_hand(need), 0) }

  room
}

// A recipient's place in a queue or a line. Its share of its need is `covered` in `needed`, and of
// two equal shares, the higher `tie_break` goes first. A turn is one of two sorts, which don't mix:
// - For a whole pack, the share is its coverage, and `tie_break` is its whole penalty.
// - For a loose unit, the share is of one kind, and `tie_break` is its penalty for lacking one
//   unit.
pub data Turn { recipient: Int, covered: Int, needed: Positive, tie_break: i128 }

pub type Positive = Int where it > 0

// A turn for a whole pack. Each unit is weighed by its shortage penalty, and surplus doesn't count.
pub fn Turn.new(recipient: Int, needs: [Need], units: [Int]) -> Turn {
  proved require are_modest(needs) and is_modest(units) and units.size == needs.size
  proved require worst_penalty(needs) <= max_total
  claim never panics
  claim result.recipient == recipient and result.tie_break == terms.total_penalty(needs, units)
  claim if worst_penalty(needs) > 0 {
    result.covered == terms.total_covered(needs, units) and result.needed == worst_penalty(needs)
  } else {
    terms.total_covered(needs, units) == 0 and result.covered == 1 and result.needed == 1
  }

  // Calling `penalty` would take a second pass, and a turn is made for every pack that's sent.
  var for_shortage = 0, for_surplus: i128 = 0, needed = 0
  for kind, need in needs {
    invariant 0 <= for_shortage <= needed and needed == worst_penalty(needs[..kind])
    invariant needed - for_shortage == terms.total_covered(needs[..kind], units)
    invariant for_shortage + for_surplus == terms.total_penalty(needs[..kind], units)
    invariant 0 <= for_surplus <= units[..kind].sum() * top_rate + least_penalty(needs[..kind])

    wanted = need.units - need.on_hand
    if units[kind] <= wanted {
      for_shortage += (wanted - units[kind]) * need.shortage_penalty
    } else {
      prove (units[kind] - wanted) * need.surplus_penalty
        <= units[kind] * top_rate + max(-wanted, 0) * need.surplus_penalty
      prove least_penalty(needs[..kind + 1]) <= Int.max_value()
      for_surplus += (i128(units[kind]) - wanted) * need.surplus_penalty
    }

    needed += need.units * need.shortage_penalty
  }

  // Whoever pays to lack nothing is fully covered. A share of 0 in 0 would tie with every other.
  if needed == 0 { needed = 1 }

  Turn { recipient, covered: needed - for_shortage, needed, tie_break: for_surplus + for_shortage }
}

// The smaller share goes first, then the higher `tie_break`, then the one listed first.
pub fn goes_before(a: Turn, b: Turn) -> Bool {
  // Cross-multiplying compares the two shares exactly.
  (i128(a.covered) * b.needed, b.tie_break, a.recipient)
    < (i128(b.covered) * a.needed, a.tie_break, b.recipient)
}
