// The recipients that are waiting for a turn, with the smallest share first. Serving, trades with
// the stock and loose units use this queue. Swaps, passing on and stand-ins use the market's lines.

import ./scoring { Turn, goes_before }

pub type Queue { turns: Heap<Turn> }
  claim is_heap(@turns.items(), goes_before)

pub spec fn Queue.waiting(self) -> [Turn] { @turns.items() }

pub spec fn Queue.has(self, recipient: Int) -> Bool {
  any turn in @waiting() { turn.recipient == recipient }
}

pub spec fn Queue.has_nobody_twice(self) -> Bool { has_nobody_twice(@waiting()) }

spec fn has_nobody_twice(turns: [Turn]) -> Bool {
  opaque

  every who: Int { turns.count(turn => turn.recipient == who) <= 1 }
}

pub fn Queue.new(take turns: List<Turn>) -> Queue {
  claim is_permutation(result.waiting(), old turns)
  claim every turn in old turns { result.has(turn.recipient) }
  claim if are_distinct(old turns) { result.has_nobody_twice() }

  proof distinct_has_nobody_twice(turns)
  Queue { turns: Heap.of(turns, goes_before) }
}

pub fn Queue.is_empty(self) -> Bool { @turns.is_empty() }

pub fn Queue.unordered(self) -> [Turn] {
  claim is_permutation(result, @waiting())

  @turns.unordered()
}

pub fn Queue.push(edit self, turn: Turn) {
  claim is_permutation(@waiting(), (old self).waiting() + [turn])
  claim every who: Int { @has(who) == (who == turn.recipient or (old self).has(who)) }
  claim if (old self).has_nobody_twice() and not (old self).has(turn.recipient) {
    @has_nobody_twice()
  }

  @turns.push(turn, goes_before)
}

// Removes a turn whose share of its need is the smallest.
pub fn Queue.pop(edit self) -> Turn? {
  claim if result is some(first) {
    is_permutation(@waiting() + [first], (old self).waiting())
      and every turn in @waiting() { first.covered * turn.needed <= turn.covered * first.needed }
  } else {
    (old self).waiting().size == 0 and @waiting().size == 0
  }

  claim if result is some(first) {
    every turn in @waiting() { not goes_before(turn, first) }
  }

  claim every who: Int {
    (old self).has(who) == (@has(who) or (result is some(first) and first.recipient == who))
  }

  claim if (old self).has_nobody_twice() and result is some(first) {
    @has_nobody_twice() and not @has(first.recipient)
  }

  proof is_an_order(@waiting())
  first = try @turns.pop(goes_before)
  proof leaves_no_second_turn(@waiting(), first, (old self).waiting())
  first
}

// The same, unless a turn from outside the queue goes before all that are waiting.
pub fn Queue.pop_or(edit self, outsider: Turn?) -> Turn? {
  proved require @has_nobody_twice() and (outsider is not some(turn) or not @has(turn.recipient))
  claim @has_nobody_twice()
  claim if result is some(first) {
    not @has(first.recipient)
      and (every turn in @waiting() { not goes_before(turn, first) })
      and (outsider is not some(turn) or not goes_before(turn, first))
      and if outsider == first {
        identical(self, old self)
      } else {
        is_permutation(@waiting() + [first], (old self).waiting())
          and every who: Int { (old self).has(who) == (@has(who) or first.recipient == who) }
      }
  } else {
    outsider is none and (old self).waiting().size == 0 and @waiting().size == 0
  }

  turn = outsider else return @pop()
  if @turns.peek() is some(first) and goes_before(first, turn) { @pop() } else { turn }
}

proof fn is_an_order(turns: [Turn]) { claim is_strict_weak_order(turns, goes_before) }

proof fn leaves_no_second_turn(rest: [Turn], first: Turn, all: [Turn]) {
  require is_permutation(rest + [first], all)
  claim if has_nobody_twice(all) {
    has_nobody_twice(rest) and every turn in rest { turn.recipient != first.recipient }
  }

  prove all.count(turn => turn.recipient == first.recipient)
    == rest.count(turn => turn.recipient == first.recipient) + 1
}

spec fn are_distinct(turns: [Turn]) -> Bool {
  every i in 0..turns.size {
    every j in 0..i { turns[j].recipient != turns[i].recipient }
  }
}

proof fn distinct_has_nobody_twice(turns: [Turn]) {
  claim if are_distinct(turns) { has_nobody_twice(turns) }

  last = turns.last() else return
  distinct_has_nobody_twice(turns[..turns.size - 1])
  prove if are_distinct(turns) {
    turns[..turns.size - 1].count(turn => turn.recipient == last.recipient) == 0
  }
}
