// Sends whole packs, one at a time, to whichever recipient is worst covered.

import ./ledger { Ledger, can_be_scored, giving_makes_no_need, helping_improves }

// A pack type that would help a recipient. `gain` is how much it would when it was last scored.
data Candidate { pack: Int, gain: i128, units: Int, may_open: Bool }

// The larger gain is the more useful. Ties go to the smaller pack and then to a sealed-only one,
// since that leaves the most for others.
fn is_more_useful(a: Candidate, b: Candidate) -> Bool {
  (b.gain, a.units, a.may_open, a.pack) < (a.gain, b.units, b.may_open, b.pack)
}

// Sends packs until none that's in stock would help anyone.
pub fn serve(edit ledger: Ledger) {
  claim never panics
  claim ledger.has_no_helpful_pack()
  claim identical(ledger, old ledger) or ledger.has_improved_since(old ledger)

  recipients = ledger.recipients()
  var candidates = recipients.map(each => candidates_for(ledger, each))
  var queue = ledger.queue_of(recipients.filter(each => not candidates[each].is_empty()))
  while queue.pop() is some(turn) {
    decreases (ledger.total_penalty(), queue.waiting().size)
    invariant identical(ledger, old ledger) or ledger.has_improved_since(old ledger)
    invariant ledger.has_everyone_in(queue)
    invariant every heap in candidates { lists_only_packs(heap, ledger) }
    invariant candidates.size == ledger.holdings.size
    invariant every who in 0..ledger.holdings.size {
      misses_none(candidates[who], ledger, who) and (queue.has(who) or candidates[who].is_empty())
    }

    recipient = turn.recipient
    pack = most_useful(ledger, recipient, edit candidates[recipient]) else continue
    spec before = ledger
    ledger.send(recipient, pack)
    proof giving_makes_no_need(before, ledger)
    proof helping_improves(before, ledger, recipient)
    queue.push(ledger.turn(recipient))
  }
}

spec fn lists(candidates: Heap<Candidate>, pack: Int) -> Bool {
  any candidate in candidates.items() { candidate.pack == pack }
}

spec fn lists_only_packs(candidates: Heap<Candidate>, ledger: Ledger) -> Bool {
  every candidate in candidates.items() { ledger.has_pack(candidate.pack) }
}

// Whether every pack that can help a recipient is among its candidates.
spec fn misses_none(candidates: Heap<Candidate>, ledger: Ledger, recipient: Int) -> Bool {
  every pack in 0..ledger.packs_left.size {
    if ledger.can_help(recipient, pack) { lists(candidates, pack) }
  }
}

fn candidates_for(ledger: Ledger, recipient: Int) -> Heap<Candidate> {
  proved require ledger.has_recipient(recipient)
  claim never panics
  claim misses_none(result, ledger, recipient) and lists_only_packs(result, ledger)

  proof can_be_scored(ledger, recipient)
  var candidates = Heap<Candidate>()
  for pack, pack_type in ledger.request.packs {
    invariant every done in 0..pack {
      if ledger.can_help(recipient, done) { lists(candidates, done) }
    }

    gain = useful_gain(ledger, recipient, pack) else continue
    units = pack_type.contents.sum()
    may_open = pack_type.seal is :may_open
    candidates.push(Candidate { pack, gain, units, may_open }, is_more_useful)
  }

  candidates
}

// A pack's gain can only fall as a recipient gets more. So if the first candidate's gain hasn't
// changed, it's still the best, and the others needn't be scored again.
fn most_useful(ledger: Ledger, recipient: Int, edit candidates: Heap<Candidate>) -> Int? {
  proved require ledger.has_recipient(recipient)
  proved require misses_none(candidates, ledger, recipient) and lists_only_packs(candidates, ledger)
  claim misses_none(candidates, ledger, recipient) and lists_only_packs(candidates, ledger)
  claim if result is some(pack) {
    ledger.has_room(recipient, none, pack) and ledger.can_help(recipient, pack)
  } else {
    candidates.size == 0
  }

  loop {
    decreases (
      candidates.size,
      candidates.items().count(each => each.gain != ledger.fall(recipient, none, each.pack)),
    )
    invariant misses_none(candidates, ledger, recipient) and lists_only_packs(candidates, ledger)

    first = copy try candidates.peek()
    match useful_gain(ledger, recipient, first.pack) {
      some(gain) if gain == first.gain => return first.pack
      some(gain) => candidates.replace_first(Candidate { ..first, gain }, is_more_useful)
      none => candidates.pop(is_more_useful)
    }
  }
}

// Returns none unless the pack is in stock, fits the surplus limit and lowers the penalty.
fn useful_gain(ledger: Ledger, recipient: Int, pack: Int) -> i128? {
  proved require ledger.has_recipient(recipient) and ledger.has_pack(pack)
  claim (result is not none) == ledger.can_help(recipient, pack)
  claim if result is some(gain) {
    ledger.has_room(recipient, none, pack) and gain == ledger.fall(recipient, none, pack)
  }

  if ledger.packs_left[pack] == 0 { return none }
  gain = try ledger.gain_from(recipient, pack)
  if gain > 0 { gain } else { none }
}
