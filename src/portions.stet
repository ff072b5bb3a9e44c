// Divides the loose units of one kind among the recipients. Every list here has one item for each
// recipient.

import ./proving/terms { at }
import ./queue { Queue }
import ./requests { Count, Need, still_needed }
import ./scoring { Positive, Turn, goes_before }

// What a recipient needs of the kind, and how many units of it are already in its shipment.
pub data Claimant { need: Need, sent: Count }

// A share of a need: `part` in `whole`.
data Level { part: Count, whole: Positive } where part <= whole

// How many units each gets, if they go one at a time to whoever has the smallest share of its need.
pub fn portions_of(supply: Count, claimants: [Claimant]) -> List<Count> {
  claim terminates
  claim never panics
  claim are_wanted(claimants, result) and are_fair(claimants, result)
  claim result.sum() <= supply
  claim result.sum() == supply
    or every who, claimant in claimants { not claimant.wants_more(result[who]) }

  // Needs can be huge, so everyone is first raised to one level. That leaves fewer units than there
  // are recipients, unless nobody wants more.
  level = highest_level(supply, claimants)
  var portions = claimants.map(claimant => claimant.units_to_reach(level))

  // Without its last unit, each is below the level that all who want more have reached.
  proof level_is_fair(claimants, portions, level)

  var left = supply - portions.sum(), queue = queue_of(claimants, portions)
  while left > 0 and queue.pop() is some(first) {
    decreases left
    invariant left >= 0 and left == supply - portions.sum()
    invariant is_queue_of(queue, claimants, portions)

    // The portions are fair at any level, and each unit that goes to the first in line keeps them
    // so.
    invariant are_wanted(claimants, portions) and are_fair(claimants, portions)

    who = first.recipient
    spec before = portions
    proof first_is_next(first, queue, claimants, portions)
    portions[who] += 1
    left -= 1
    proof stays_fair(claimants, before, portions, who)
    if claimants[who].turn(who, portions[who]) is some(turn) { queue.push(turn) }
  }

  portions
}

fn queue_of(claimants: [Claimant], portions: [Count]) -> Queue {
  proved require portions.size == claimants.size
  claim is_queue_of(result, claimants, portions)

  var queue = Queue([])
  for who, claimant in claimants {
    invariant is_queue_of(queue, claimants[..who], portions)

    if claimant.turn(who, portions[who]) is some(turn) { queue.push(turn) }
  }

  queue
}

// The highest level that the supply can raise everyone to. The levels are one unit of the largest
// need apart, so the next would give nobody more than one more unit.
fn highest_level(supply: Count, claimants: [Claimant]) -> Level {
  claim cost_of(claimants, result) <= supply

  whole = max(claimants.map(claimant => claimant.need.units).max() else 1, 1)
  var low = 0, high = whole
  while low < high {
    decreases high - low

    part = high - (high - low) / 2
    if can_reach(supply, claimants, Level { part, whole }) { low = part } else { high = part - 1 }
  }

  Level { part: low, whole }
}

fn can_reach(supply: Count, claimants: [Claimant], level: Level) -> Bool {
  claim never panics
  claim result == (cost_of(claimants, level) <= supply)

  var left = Int(supply)
  for claimant in claimants {
    left -= claimant.units_to_reach(level)
    if left < 0 { return false }
  }

  true
}

fn Claimant.units_to_reach(self, level: Level) -> Count {
  claim never panics
  claim @just_reaches(level, result)

  if @need.shortage_penalty == 0 { return 0 }
  due = @need.units.mul_div(level.part, level.whole, :ceiling) else never
  if due <= @need.on_hand { 0 } else { max(due - @need.on_hand - @sent, 0) }
}

// Its place in the queue once it has a portion, or none if it then wants no more.
fn Claimant.turn(self, recipient: Int, portion: Count) -> Turn? {
  claim never panics
  claim if result is some(turn) {
    turn.recipient == recipient and @has_turn(turn, portion)
  } else {
    not @wants_more(portion)
  }

  if @need.shortage_penalty == 0 or portion >= still_needed(@need) - @sent { return none }
  covered = @need.on_hand + @sent + portion
  Turn { recipient, covered, needed: @need.units, tie_break: @need.shortage_penalty }
}

pub spec fn Claimant.wants_more(self, portion: Int) -> Bool {
  terms.goes_short(@need, @sent + portion)
}

// Whether each recipient has a portion, every unit of which lowers its penalty.
pub spec fn are_wanted(claimants: [Claimant], portions: [Int]) -> Bool {
  portions.size == claimants.size and every who, claimant in claimants {
    portions[who] == 0 or claimant.wants_more(portions[who] - 1)
  }
}

// Whether each recipient, without its last unit, would be in line before all who want more.
pub spec fn are_fair(claimants: [Claimant], portions: [Int]) -> Bool {
  every one, given in claimants {
    every other, waiting in claimants {
      if at(portions, one) > 0 and waiting.wants_more(at(portions, other)) {
        terms.is_first_in_line(
          (one, given.need, given.sent + at(portions, one) - 1),
          (other, waiting.need, waiting.sent + at(portions, other)),
        )
      }
    }
  }
}

// Whether a portion raises it to a level, and one unit fewer wouldn't.
spec fn Claimant.just_reaches(self, level: Level, portion: Int) -> Bool {
  due = @need.units * level.part
  owned = terms.owned(@need, @sent + portion)
  (not @wants_more(portion) or due <= owned * level.whole)
    and (portion == 0 or (@wants_more(portion - 1) and (owned - 1) * level.whole < due))
}

spec fn cost_of(claimants: [Claimant], level: Level) -> Int {
  claimants.sum(claimant => claimant.units_to_reach(level))
}

spec fn Claimant.has_turn(self, turn: Turn, portion: Int) -> Bool {
  @wants_more(portion)
    and turn.covered == terms.owned(@need, @sent + portion)
    and turn.needed == @need.units
    and turn.tie_break == @need.shortage_penalty
}

spec fn is_current(turn: Turn, claimants: [Claimant], portions: [Int]) -> Bool {
  claimants.get(turn.recipient) is some(claimant)
    and claimant.has_turn(turn, at(portions, turn.recipient))
}

// Whether a queue has one turn for each recipient that wants more.
spec fn is_queue_of(turns: Queue, claimants: [Claimant], portions: [Int]) -> Bool {
  turns.has_nobody_twice()
    and (every turn in turns.waiting() { is_current(turn, claimants, portions) })
    and every who, claimant in claimants {
      turns.has(who) or not claimant.wants_more(at(portions, who))
    }
}

// Whether a recipient is in line before all who want more.
spec fn is_next(claimants: [Claimant], portions: [Int], who: Int) -> Bool {
  claimants.get(who) is some(next) and every other, waiting in claimants {
    if waiting.wants_more(at(portions, other)) {
      terms.is_first_in_line(
        (who, next.need, next.sent + at(portions, who)),
        (other, waiting.need, waiting.sent + at(portions, other)),
      )
    }
  }
}

proof fn first_is_next(first: Turn, rest: Queue, claimants: [Claimant], portions: [Int]) {
  require is_current(first, claimants, portions)
  require every turn in rest.waiting() {
    is_current(turn, claimants, portions) and not goes_before(turn, first)
  }

  require every who, claimant in claimants {
    who == first.recipient or rest.has(who) or not claimant.wants_more(at(portions, who))
  }

  claim is_next(claimants, portions, first.recipient)
}

proof fn stays_fair(claimants: [Claimant], before: [Int], after: [Int], served: Int) {
  require are_fair(claimants, before) and is_next(claimants, before, served)
  require every who in 0..claimants.size {
    at(after, who) == at(before, who) + if who == served { 1 } else { 0 }
  }

  claim are_fair(claimants, after)
}

proof fn level_is_fair(claimants: [Claimant], portions: [Count], level: Level) {
  require every who, claimant in claimants { claimant.just_reaches(level, at(portions, who)) }
  claim are_fair(claimants, portions)
}
