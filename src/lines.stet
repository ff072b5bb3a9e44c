// The recipients that make one offer, in the order in which they'd get it. A line lasts from round
// to round, so finding who is first takes no look at the crowd behind.

part proving/line_terms

import ./ledger { Ledger }
import ./requests { Count }
import ./scoring { Turn, goes_before }

// `take_one` is one more pack that would help, and `trade` is a trade that would do no harm.
pub type Offer = take_one(Int) | trade(Trade)

pub data Trade { given: Int, taken: Int }

// A recipient's place in a line, as it stood when it joined. `held` is how many it has of the pack
// that it would give up, if any.
pub data Bid { turn: Turn, would_gain: Bool, held: Count }

// Those that would gain go first, as in serving. The others' coverage may never change, so among
// them the one with the most packs to give goes first, so identical recipients take turns.
fn outbids(a: Bid, b: Bid) -> Bool {
  if a.would_gain != b.would_gain { return a.would_gain }
  if not a.would_gain and a.held != b.held { return a.held > b.held }
  goes_before(a.turn, b.turn)
}

fn gain_by(ledger: Ledger, recipient: Int, offer: Offer) -> i128? {
  proved require ledger.has_recipient(recipient) and is_offer(ledger, offer)
  claim never panics
  claim (result is some(gain) and gain > 0) == would_gain(ledger, recipient, offer)
  claim offer is :take_one(_)
    or (result is some(gain) and gain >= 0) == makes(ledger, recipient, offer)

  match offer {
    :take_one(pack) => ledger.gain_from(recipient, pack)
    :trade(trade) if trade.given == trade.taken => none
    :trade(trade) => ledger.gain_from_trade(recipient, trade.given, trade.taken)
  }
}

pub fn gains_by(ledger: Ledger, recipient: Int, offer: Offer) -> Bool {
  proved require ledger.has_recipient(recipient) and is_offer(ledger, offer)
  claim result == would_gain(ledger, recipient, offer)

  gain_by(ledger, recipient, offer) is some(gain) and gain > 0
}

// Returns none if the recipient doesn't make the offer as it stands.
pub fn bid_of(ledger: Ledger, recipient: Int, offer: Offer) -> Bid? {
  proved require ledger.has_recipient(recipient) and is_offer(ledger, offer)
  claim never panics
  claim (result is not none) == makes(ledger, recipient, offer)
  claim if result is some(bid) {
    bid.turn.recipient == recipient and is_true(bid, ledger, offer)
  }

  gain = try gain_by(ledger, recipient, offer)
  if gain < 0 or (gain == 0 and offer is :take_one(_)) { return none }

  held = if offer is :trade(trade) { ledger.holdings[recipient].packs[trade.given] } else { 0 }
  Bid { turn: ledger.turn(recipient), would_gain: gain > 0, held }
}

// A recipient that changes joins again, and its old bids are dropped when they come to the front,
// or when the line is tidied. `tidied_size` is how many bids were left the last time that it was.
pub type Line { bids: Heap<Bid>, tidied_size: Size }
  claim is_heap(@bids.items(), outbids)

// A short line isn't worth tidying.
const few_bids = 16

pub fn Line.new() -> Line {
  claim every count: Int { result.has_only(count) }

  Line { bids: Heap(), tidied_size: 0 }
}

pub fn Line.is_empty(self) -> Bool { @bids.is_empty() }

pub fn Line.join(edit self, ledger: Ledger, offer: Offer, bid: Bid) {
  proved require @has_only(ledger.holdings.size) and is_offer(ledger, offer)
  proved require is_true(bid, ledger, offer)
  claim never panics
  claim @has_only(ledger.holdings.size) and @lists(ledger, offer, bid.turn.recipient)
  claim every who: Int {
    if (old self).lists(ledger, offer, who) { @lists(ledger, offer, who) }
  }

  if @bids.size > 2 * @tidied_size + few_bids { @tidy(ledger, offer) }
  @bids.push(bid, outbids)
}

// Leaves one bid for each recipient that still makes the offer, so memory doesn't grow by the
// round.
fn Line.tidy(edit self, ledger: Ledger, offer: Offer) {
  proved require @has_only(ledger.holdings.size) and is_offer(ledger, offer)
  claim never panics
  claim @has_only(ledger.holdings.size)
  claim every who: Int {
    if (old self).lists(ledger, offer, who) { @lists(ledger, offer, who) }
  }

  recipients = Set.of(@bids.unordered().map(bid => bid.turn.recipient)).into_list()
  var bids = List<Bid>()
  for done, recipient in recipients {
    invariant every bid in bids { is_true(bid, ledger, offer) }
    invariant every who in recipients[..done] {
      not makes(ledger, who, offer) or any bid in bids { bid.turn.recipient == who }
    }

    if bid_of(ledger, recipient, offer) is some(bid) { bids.push(bid) }
  }

  proof is_an_order(bids)
  @tidied_size = bids.size
  @bids = Heap.of(bids, outbids)
}

// The first bid that's still true. Any ahead of it whose recipient is excluded is dropped too.
pub fn Line.first(edit self, ledger: Ledger, offer: Offer, excluded: Set<Int>) -> Bid? {
  proved require @has_only(ledger.holdings.size) and is_offer(ledger, offer)
  claim never panics
  claim @has_only(ledger.holdings.size)
  claim if result is some(bid) {
    is_true(bid, ledger, offer) and not excluded.has(bid.turn.recipient)
  }

  claim every who: Int {
    if (old self).lists(ledger, offer, who) and not excluded.has(who) {
      @lists(ledger, offer, who) and leads(result, ledger, offer, who)
    }
  }

  loop {
    decreases @bids.size
    invariant every who: Int {
      if (old self).lists(ledger, offer, who) and not excluded.has(who) {
        @lists(ledger, offer, who)
      }
    }

    bid = copy try @bids.peek()
    recipient = bid.turn.recipient
    if not excluded.has(recipient) and is_still_true(bid, ledger, offer) {
      proof root_leads(self, ledger, offer, bid)
      return bid
    }

    @drop_first(ledger, offer)
  }
}

fn is_still_true(bid: Bid, ledger: Ledger, offer: Offer) -> Bool {
  proved require ledger.has_recipient(bid.turn.recipient) and is_offer(ledger, offer)
  claim result == is_true(bid, ledger, offer)

  current = bid_of(ledger, bid.turn.recipient, offer) else return false
  current == bid
}

fn Line.drop_first(edit self, ledger: Ledger, offer: Offer) {
  spec first = (old @bids).items()[0]

  proved require @bids.size > 0 and @has_only(ledger.holdings.size)
  claim @bids.size < old @bids.size and @has_only(ledger.holdings.size)
  claim every who: Int {
    if (old self).lists(ledger, offer, who) {
      @lists(ledger, offer, who) or (first.turn.recipient == who and is_true(first, ledger, offer))
    }
  }

  proof is_an_order(@bids.items())
  @bids.pop(outbids)
}
