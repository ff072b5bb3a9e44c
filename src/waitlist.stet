// Finds whose turn it is: the worst covered of all who'd gain by any of several offers. Serving and
// trades with the stock both use this. market.stet says when it's the right way.

part proving/waitlist_terms

import ./ledger { Ledger, first_is_worst_covered, only_changes, stays_ahead }
import ./lines { Offer, gains_by, is_offer }
import ./market { Market, gains_by_any }
import ./queue { Queue }
import ./scoring { Turn, goes_before }

// The recipients that the market counts as changed wait in `queue`. The others wait in the market's
// lines, and only the first of them, the `hopeful`, is looked at.
pub type Waitlist { pub readonly offers: List<Offer>, queue: Queue, hopeful: Turn? }

// `queued` has to include each changed recipient that would gain by one of the offers. It may have
// other changed ones too, if the caller would rather find that out when their turn comes.
pub fn Waitlist.new(
  ledger: Ledger,
  edit market: Market,
  take offers: List<Offer>,
  queued: [Int],
) -> Waitlist {
  proved require market.is_true_of(ledger) and every offer in offers { is_offer(ledger, offer) }
  proved require queued.all_distinct(who => who) and every who in queued { market.changed.has(who) }
  proved require every who: Int {
    if market.changed.has(who) and gains_by_any(ledger, who, offers) { queued.has(who) }
  }

  claim market.is_true_of(ledger) and identical(market.changed, old market.changed)
  claim identical(result.offers, old offers) and result.is_true_of(ledger, market.changed)

  hopeful = first_hopeful(ledger, edit market, offers)
  Waitlist { offers, queue: ledger.queue_of(queued), hopeful }
}

pub fn Waitlist.is_empty(self) -> Bool { @queue.is_empty() and @hopeful is none }

// Those in the queue that would gain by an offer.
pub fn Waitlist.queued_gainers(self, ledger: Ledger, offer: Offer) -> Set<Int> {
  proved require @is_in_step_with(ledger) and is_offer(ledger, offer)
  claim never panics

  var gainers = Set<Int>()
  for turn in @queue.unordered() {
    if gains_by(ledger, turn.recipient, offer) { gainers.add(turn.recipient) }
  }

  gainers
}

// Removes the recipient whose turn it is. If it takes a pack, the caller has it `rejoin`. If none
// of the offers would help it, there's nothing more to do.
pub fn Waitlist.pop(edit self, ledger: Ledger, market: Market) -> Turn? {
  proved require @is_true_of(ledger, market.changed)
  claim identical(@offers, old @offers)
  claim every who: Int {
    if gains_by_any(ledger, who, @offers) {
      result is some(first) and ledger.is_no_better_covered(first.recipient, who)
    }
  }

  claim if result is some(first) { @is_true_without(first.recipient, ledger, market.changed) }
  claim if result is some(first) and not gains_by_any(ledger, first.recipient, @offers) {
    @is_true_of(ledger, market.changed) and @queue_size() < (old self).queue_size()
  }

  turn = try @queue.pop_or(@hopeful)
  proof first_is_worst_covered(ledger, turn, @queue, @hopeful)
  turn
}

// Puts a recipient back after its turn, in its new place. It's inline because it runs for every
// pack.
pub inline fn Waitlist.rejoin(edit self, ledger: Ledger, edit market: Market, recipient: Int) {
  proved require market.is_true_of(ledger) and market.changed.has(recipient)
  proved require @is_true_without(recipient, ledger, market.changed)
  claim market.is_true_of(ledger) and identical(market.changed, old market.changed)
  claim identical(@offers, old @offers) and @is_true_of(ledger, market.changed)

  @queue.push(ledger.turn(recipient))
  if @hopeful is some(turn) and turn.recipient == recipient {
    @hopeful = first_hopeful(ledger, edit market, @offers)
  }
}

// Stops waiting for one of the offers, as when its pack type has run out.
pub fn Waitlist.withdraw(edit self, ledger: Ledger, edit market: Market, offer: Offer) {
  proved require market.is_true_of(ledger) and @is_true_of(ledger, market.changed)
  claim market.is_true_of(ledger) and identical(market.changed, old market.changed)
  claim @is_true_of(ledger, market.changed)
  claim every each: Offer {
    @offers.has(each) == (each != offer and (old @offers).has(each))
  }

  @offers.retain(each => each != offer)
  @hopeful = first_hopeful(ledger, edit market, @offers)
}

fn first_hopeful(ledger: Ledger, edit market: Market, offers: [Offer]) -> Turn? {
  proved require market.is_true_of(ledger) and every offer in offers { is_offer(ledger, offer) }
  claim never panics
  claim market.is_true_of(ledger) and identical(market.changed, old market.changed)
  claim is_first_hopeful(result, ledger, market.changed, offers)

  var hopeful: Turn? = none
  for offer in offers {
    turn = market.first_unchanged(ledger, offer) else continue
    if hopeful is some(first) {
      proof stays_ahead(ledger, first, turn)
      proof stays_ahead(ledger, turn, first)
    }

    if hopeful is not some(first) or goes_before(turn, first) { hopeful = turn }
  }

  hopeful
}
