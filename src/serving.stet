// Sends whole packs, one at a time, to whichever recipient is worst covered.

import ./ledger { Ledger, giving_makes_no_need, helping_improves, only_changes }
import ./lines { Offer }
import ./market { Market, stays_true }
import ./proving/terms
import ./waitlist { Waitlist, others_keep_their_places }

// A pack type that would help a recipient. `gain` is how much it would when it was last scored.
data Candidate { pack: Int, gain: i128, units: Int, may_open: Bool }

// The larger gain is the more useful. Ties go to the smaller pack and then to a sealed-only one,
// since that leaves the most for others.
fn is_more_useful(a: Candidate, b: Candidate) -> Bool {
  (b.gain, a.units, a.may_open, a.pack) < (a.gain, b.units, b.may_open, b.pack)
}

// Sends packs until none that's in stock would help anyone.
pub fn serve(edit ledger: Ledger, edit market: Market) {
  proved require market.is_true_of(ledger)
  claim never panics
  claim ledger.has_no_helpful_pack() and market.is_true_of(ledger)
  claim identical(ledger, old ledger) or ledger.has_improved_since(old ledger)

  var waitlist = Waitlist(ledger, edit market, offers_in_stock(ledger), market.changed.keys())
  var candidates = Map<Int, Heap<Candidate>>()
  while waitlist.pop(ledger, market) is some(turn) {
    decreases (ledger.total_penalty(), waitlist.queue_size())
    invariant market.is_true_of(ledger) and waitlist.is_true_of(ledger, market.changed)
    invariant are_offers_in_stock(waitlist.offers, ledger)
    invariant every who, each in candidates {
      ledger.has_recipient(who) and are_candidates(each, ledger, who)
    }

    recipient = turn.recipient
    edit listed = candidates.get_or_insert_by(recipient, () => candidates_for(ledger, recipient))
    pack = most_useful(ledger, recipient, edit listed) else continue
    spec (before, changed) = (ledger, market.changed)
    serve_one(edit ledger, edit market, recipient, pack)
    prove every who, each in candidates { are_candidates(each, ledger, who) } by {
      still_candidates(each, before, ledger, who)
    }

    proof others_keep_their_places(waitlist, recipient, before, ledger, changed, market.changed)
    waitlist.rejoin(ledger, edit market, recipient)
    if ledger.packs_left[pack] == 0 { waitlist.withdraw(ledger, edit market, :take_one(pack)) }
  }
}

// The offer of one more pack, for each type that's in stock.
fn offers_in_stock(ledger: Ledger) -> List<Offer> {
  claim never panics
  claim are_offers_in_stock(result, ledger)

  var offers = List<Offer>()
  for pack, count in ledger.packs_left {
    if count > 0 { offers.push(:take_one(pack)) }
  }

  offers
}

spec fn are_offers_in_stock(offers: [Offer], ledger: Ledger) -> Bool {
  (every offer in offers {
    offer is :take_one(pack) and terms.at(ledger.packs_left, pack) > 0
  }) and every pack, count in ledger.packs_left { count == 0 or offers.has(:take_one(pack)) }
}

// The spec's rule for serving is proved here, of every pack that's sent.
fn serve_one(edit ledger: Ledger, edit market: Market, recipient: Int, pack: Int) {
  proved require market.is_true_of(ledger)
  proved require is_worst_covered(ledger, recipient) and is_most_useful(ledger, recipient, pack)
  claim ledger.has_only_given_since(old ledger) and ledger.has_improved_since(old ledger)
  claim only_changes((old ledger).holdings, ledger.holdings, recipient)
  claim market.is_true_of(ledger)
  claim every who: Int {
    market.changed.has(who) == (who == recipient or (old market.changed).has(who))
  }

  claim every each, count in ledger.packs_left {
    each == pack or count == (old ledger).packs_left[each]
  }

  market.note_change(ledger, recipient, pack)
  ledger.send(recipient, pack)
  proof stays_true(market, old ledger, ledger)
  proof helping_improves(old ledger, ledger, recipient)
}

// Whether nobody that a pack in stock could help has a smaller share of its need.
spec fn is_worst_covered(ledger: Ledger, recipient: Int) -> Bool {
  every who in 0..ledger.holdings.size {
    every pack in 0..ledger.packs_left.size {
      if ledger.can_help(who, pack) { ledger.is_no_better_covered(recipient, who) }
    }
  }
}

// Whether a pack can help a recipient, and no other in stock would lower its penalty more.
spec fn is_most_useful(ledger: Ledger, recipient: Int, pack: Int) -> Bool {
  ledger.can_help(recipient, pack) and every other in 0..ledger.packs_left.size {
    if ledger.can_help(recipient, other) {
      ledger.fall(recipient, none, other) <= ledger.fall(recipient, none, pack)
    }
  }
}

spec fn lists(candidates: Heap<Candidate>, pack: Int) -> Bool {
  any candidate in candidates.items() { candidate.pack == pack }
}

// Whether the candidates are in order, and none has a gain that's too low.
spec fn are_sound(candidates: Heap<Candidate>, ledger: Ledger, recipient: Int) -> Bool {
  is_heap(candidates.items(), is_more_useful) and every candidate in candidates.items() {
    ledger.has_pack(candidate.pack)
      and ledger.fall(recipient, none, candidate.pack) <= candidate.gain
  }
}

// Whether they also include every pack that can help the recipient.
spec fn are_candidates(candidates: Heap<Candidate>, ledger: Ledger, recipient: Int) -> Bool {
  are_sound(candidates, ledger, recipient) and every pack in 0..ledger.packs_left.size {
    if ledger.can_help(recipient, pack) { lists(candidates, pack) }
  }
}

proof fn still_candidates(
  candidates: Heap<Candidate>,
  earlier: Ledger,
  later: Ledger,
  recipient: Int,
) {
  require later.has_only_given_since(earlier) and later.has_recipient(recipient)
  require are_candidates(candidates, earlier, recipient)
  claim are_candidates(candidates, later, recipient)

  giving_makes_no_need(earlier, later)
  prove every pack in 0..later.packs_left.size {
    later.fall(recipient, none, pack) <= earlier.fall(recipient, none, pack)
  } by {
    terms.gain_falls(
      later.request.recipients[recipient].needs,
      earlier.holdings[recipient].units,
      later.holdings[recipient].units,
      later.request.packs[pack].contents,
    )
  }
}

proof fn is_an_order(candidates: [Candidate]) {
  claim is_strict_weak_order(candidates, is_more_useful)
}

fn candidates_for(ledger: Ledger, recipient: Int) -> Heap<Candidate> {
  proved require ledger.has_recipient(recipient)
  claim never panics
  claim are_candidates(result, ledger, recipient)

  var candidates = Heap<Candidate>()
  for pack, pack_type in ledger.request.packs {
    invariant are_sound(candidates, ledger, recipient)
    invariant every done in 0..pack {
      if ledger.can_help(recipient, done) { lists(candidates, done) }
    }

    gain = useful_gain(ledger, recipient, pack) else continue
    units = pack_type.contents.sum()
    may_open = pack_type.seal is :may_open
    candidates.push(Candidate { pack, gain, units, may_open }, is_more_useful)
  }

  candidates
}

// A pack's gain can only fall as a recipient gets more. So if the first candidate's gain hasn't
// changed, it's still the best, and the others needn't be scored again.
fn most_useful(ledger: Ledger, recipient: Int, edit candidates: Heap<Candidate>) -> Int? {
  proved require ledger.has_recipient(recipient)
  proved require are_candidates(candidates, ledger, recipient)
  claim are_candidates(candidates, ledger, recipient)
  claim if result is some(pack) {
    is_most_useful(ledger, recipient, pack)
  } else {
    candidates.size == 0
  }

  loop {
    decreases (
      candidates.size,
      candidates.items().count(each => each.gain != ledger.fall(recipient, none, each.pack)),
    )
    invariant are_candidates(candidates, ledger, recipient)

    first = copy try candidates.peek()
    proof is_an_order(candidates.items())
    proof heap_root_is_minimum(candidates.items(), is_more_useful)
    match useful_gain(ledger, recipient, first.pack) {
      some(gain) if gain == first.gain => return first.pack
      some(gain) => candidates.replace_first(Candidate { ..first, gain }, is_more_useful)
      none => candidates.pop(is_more_useful)
    }
  }
}

// Returns none unless the pack is in stock, fits the surplus limit and lowers the penalty.
fn useful_gain(ledger: Ledger, recipient: Int, pack: Int) -> i128? {
  proved require ledger.has_recipient(recipient) and ledger.has_pack(pack)
  claim (result is not none) == ledger.can_help(recipient, pack)
  claim if result is some(gain) { gain == ledger.fall(recipient, none, pack) }

  if ledger.packs_left[pack] == 0 { return none }
  gain = try ledger.gain_from(recipient, pack)
  if gain > 0 { gain } else { none }
}
