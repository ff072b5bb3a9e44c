// The recipients that are waiting for a turn. Every stage uses this queue, so they all serve the
// worst covered first.

import ./scoring { Turn, goes_before }

pub type Queue { turns: Heap<Turn> }
  claim is_heap(@turns.items(), goes_before)

pub spec fn Queue.waiting(self) -> [Turn] { @turns.items() }

pub spec fn Queue.has(self, recipient: Int) -> Bool {
  any turn in @waiting() { turn.recipient == recipient }
}

pub fn Queue.new(take turns: List<Turn>) -> Queue {
  claim is_permutation(result.waiting(), old turns)
  claim every turn in old turns { result.has(turn.recipient) }

  proof is_an_order(turns)
  Queue { turns: Heap.of(turns, goes_before) }
}

pub fn Queue.push(edit self, turn: Turn) {
  claim is_permutation(@waiting(), (old self).waiting() + [turn])
  claim every who: Int { @has(who) == (who == turn.recipient or (old self).has(who)) }

  proof is_an_order(@waiting() + [turn])
  @turns.push(turn, goes_before)
}

// Removes a turn whose share of its need is the smallest.
pub fn Queue.pop(edit self) -> Turn? {
  claim if result is some(first) {
    is_permutation(@waiting() + [first], (old self).waiting())
      and every turn in @waiting() { first.covered * turn.needed <= turn.covered * first.needed }
  } else {
    (old self).waiting().size == 0 and @waiting().size == 0
  }

  claim every who: Int {
    (old self).has(who) == (@has(who) or (result is some(first) and first.recipient == who))
  }

  proof is_an_order(@waiting())
  @turns.pop(goes_before)
}

proof fn is_an_order(turns: [Turn]) { claim is_strict_weak_order(turns, goes_before) }
