// The recipients that make one offer, in the order in which they'd get it. A line lasts from round
// to round, so finding who is first takes no look at the crowd behind.

import ./ledger { Ledger }
import ./requests { Count }
import ./scoring { Turn, goes_before }

// `take_one` is one more pack that would help, and `trade` is a trade that would do no harm.
pub type Offer = take_one(Int) | trade(Trade)

pub data Trade { given: Int, taken: Int }

// A recipient's place in a line, as it stood when it joined. `held` is how many it has of the pack
// that it would give up, if any.
pub data Bid { turn: Turn, would_gain: Bool, held: Count }

// Those that would gain go first, as in serving. The others' coverage may never change, so among
// them the one with the most packs to give goes first, which makes twins take turns.
fn outbids(a: Bid, b: Bid) -> Bool {
  if a.would_gain != b.would_gain { return a.would_gain }
  if not a.would_gain and a.held != b.held { return a.held > b.held }
  goes_before(a.turn, b.turn)
}

pub spec fn makes(ledger: Ledger, recipient: Int, offer: Offer) -> Bool {
  match offer {
    :take_one(pack) => ledger.would_help(recipient, pack)
    :trade(trade) => ledger.has_pack(trade.taken)
      and trade.taken != trade.given
      and ledger.would_accept(recipient, trade.given, trade.taken)
  }
}

pub spec fn would_gain(ledger: Ledger, recipient: Int, offer: Offer) -> Bool {
  makes(ledger, recipient, offer)
    and (offer is not :trade(trade) or ledger.fall(recipient, trade.given, trade.taken) > 0)
}

// Whether a bid is the one that its recipient would make now.
pub spec fn is_true(bid: Bid, ledger: Ledger, offer: Offer) -> Bool {
  ledger.is_current(bid.turn)
    and makes(ledger, bid.turn.recipient, offer)
    and bid.would_gain == would_gain(ledger, bid.turn.recipient, offer)
    and bid.held
      == if offer is :trade(trade) { ledger.held(bid.turn.recipient, trade.given) } else { 0 }
}

fn gain_by(ledger: Ledger, recipient: Int, offer: Offer) -> i128? {
  match offer {
    :take_one(pack) => ledger.gain_from(recipient, pack)
    :trade(trade) => ledger.gain_from_trade(recipient, trade.given, trade.taken)
  }
}

pub fn gains_by(ledger: Ledger, recipient: Int, offer: Offer) -> Bool {
  gain_by(ledger, recipient, offer) is some(gain) and gain > 0
}

// Returns none if the recipient doesn't make the offer as it stands.
pub fn bid_of(ledger: Ledger, recipient: Int, offer: Offer) -> Bid? {
  gain = try gain_by(ledger, recipient, offer)
  if gain < 0 or (gain == 0 and offer is :take_one(_)) { return none }

  held = if offer is :trade(trade) { ledger.holdings[recipient].packs[trade.given] } else { 0 }
  Bid { turn: ledger.turn(recipient), would_gain: gain > 0, held }
}

// A recipient that changes joins again, and its old bids are dropped when they come to the front,
// or when the line is tidied. `tidied_size` is how many bids were left the last time that it was.
pub type Line { offer: Offer, bids: Heap<Bid>, tidied_size: Size }

// A short line isn't worth tidying.
const few_bids = 16

pub spec fn Line.lists(self, ledger: Ledger, recipient: Int) -> Bool {
  any bid in @bids.items() {
    bid.turn.recipient == recipient and is_true(bid, ledger, @offer)
  }
}

pub fn Line.new(offer: Offer) -> Line { Line { offer, bids: Heap(), tidied_size: 0 } }

pub fn Line.is_empty(self) -> Bool { @bids.is_empty() }

pub fn Line.join(edit self, ledger: Ledger, bid: Bid) {
  if @bids.size > 2 * @tidied_size + few_bids { @tidy(ledger) }
  @bids.push(bid, outbids)
}

// Leaves one bid for each recipient that still makes the offer, so memory doesn't grow by the
// round.
fn Line.tidy(edit self, ledger: Ledger) {
  recipients = Set.of(@bids.unordered().map(bid => bid.turn.recipient))
  @bids = Heap.of(recipients.filter_map(each => bid_of(ledger, each, @offer)), outbids)
  @tidied_size = @bids.size
}

// The first bid that's still true. Any ahead of it whose recipient is excluded is dropped too.
pub fn Line.first(edit self, ledger: Ledger, is_excluded: fn(Int) -> Bool) -> Bid? {
  loop {
    bid = copy try @bids.peek()
    recipient = bid.turn.recipient
    if not is_excluded(recipient) and bid_of(ledger, recipient, @offer) == bid { return bid }
    @bids.pop(outbids)
  }
}
