// Trades with the stock. Each pack goes to the worst covered of all who'd gain by trading for it.

import ./ledger { Ledger, helping_improves, is_progress, only_changes }
import ./lines { Offer, Trade, gains_by, is_offer, would_gain }
import ./market { Market, gains_by_any, stays_true }
import ./proving/terms
import ./requests { Count }
import ./scoring { Turn, goes_before }
import ./waitlist { Waitlist, others_keep_their_places }

// Who may trade: anyone, or only those whose turn goes before a given one.
pub type Traders = anyone | ahead_of(Turn)

fn Traders.include(self, turn: Turn) -> Bool {
  match self {
    :anyone => true
    :ahead_of(last) => goes_before(turn, last)
  }
}

// Each trader gives up a pack for one from the stock that suits it better. They all wait in one
// list, whichever pack they'd give up.
pub fn trade(
  edit ledger: Ledger,
  edit market: Market,
  edit offered: List<Count>,
  wanted: Int,
  traders: Traders,
) -> Bool {
  proved require ledger.has_pack(wanted) and market.is_true_of(ledger)
  proved require terms.is_at_most(offered, ledger.packs_left)
  claim market.is_true_of(ledger) and terms.is_at_most(offered, ledger.packs_left)
  claim is_progress(old ledger, ledger, result)
  claim result or identical(market.changed, old market.changed)

  if offered[wanted] == 0 { return false }

  offers = trades_for(ledger, wanted)
  gainers = market.changed_gainers(ledger, offers)
  var waitlist = Waitlist(ledger, edit market, offers, gainers.keys())
  if waitlist.is_empty() { return false }

  var sweep = Sweep(ledger, waitlist, 0)
  var has_changed = false
  while offered[wanted] > 0 and sweep.find_pack(ledger, edit market, waitlist) is some(preferred) {
    decreases (ledger.total_penalty(), waitlist.queue_size())
    invariant is_progress(old ledger, ledger, has_changed) and market.is_true_of(ledger)
    invariant terms.is_at_most(offered, ledger.packs_left) and ledger.has_pack(sweep.pack)

    // Everyone who'd gain by any of these trades is waiting, so the first is the worst covered.
    invariant waitlist.is_true_of(ledger, market.changed)
    invariant are_trades_for(waitlist.offers, ledger, wanted)

    turn = waitlist.pop(ledger, market) else break
    if not traders.include(turn) { break }

    trader = turn.recipient
    given = pack_to_give(ledger, trader, waitlist.offers, preferred) else continue
    spec (before, changed) = (ledger, market.changed)
    offered[wanted] -= 1
    trade_one(edit ledger, edit market, trader, given, wanted)
    proof others_keep_their_places(waitlist, trader, before, ledger, changed, market.changed)
    waitlist.rejoin(ledger, edit market, trader)
    sweep.note(trader, is_keen: gains_by(ledger, trader, waitlist.offers[preferred]))
    has_changed = true
  }

  has_changed
}

// One pass through the pack types to give up, which stays at each `pack` for as long as anyone
// would gain by trading it. Going back to an earlier one would spend the room that a trade has
// made, before serving could use it. `keen` is those in the waitlist's queue that would gain by
// this one.
type Sweep { pack: Int, keen: Set<Int> }

fn Sweep.new(ledger: Ledger, waitlist: Waitlist, pack: Int) -> Sweep {
  proved require waitlist.is_in_step_with(ledger) and 0 <= pack < waitlist.offers.size

  Sweep { pack, keen: waitlist.queued_gainers(ledger, waitlist.offers[pack]) }
}

// Moves past the pack types that nobody would gain by trading. Returns none if that's all the rest.
fn Sweep.find_pack(edit self, ledger: Ledger, edit market: Market, waitlist: Waitlist) -> Int? {
  proved require market.is_true_of(ledger) and waitlist.is_in_step_with(ledger)
  proved require 0 <= @pack < waitlist.offers.size
  claim market.is_true_of(ledger) and identical(market.changed, old market.changed)
  claim 0 <= @pack < waitlist.offers.size and (result is none or result == @pack)

  while @keen.is_empty() and market.first_unchanged(ledger, waitlist.offers[@pack]) is none {
    decreases waitlist.offers.size - @pack

    if @pack + 1 == waitlist.offers.size { return none }
    self = Sweep(ledger, waitlist, @pack + 1)
  }

  @pack
}

fn Sweep.note(edit self, trader: Int, is_keen: Bool) {
  if is_keen { @keen.add(trader) } else { @keen.swap_remove(trader) }
}

// The offer to trade each pack type for one that's wanted.
fn trades_for(ledger: Ledger, wanted: Int) -> List<Offer> {
  claim are_trades_for(result, ledger, wanted)

  List.filled_by(ledger.packs_left.size, given => Offer.trade(Trade { given, taken: wanted }))
}

spec fn are_trades_for(offers: [Offer], ledger: Ledger, wanted: Int) -> Bool {
  offers.size == ledger.packs_left.size
    and every given, offer in offers { offer == :trade(Trade { given, taken: wanted }) }
}

// The preferred pack type if a recipient would gain by trading that, and otherwise the first
// listed.
fn pack_to_give(ledger: Ledger, recipient: Int, trades: [Offer], preferred: Int) -> Int? {
  proved require ledger.has_recipient(recipient) and 0 <= preferred < trades.size
  proved require every offer in trades { is_offer(ledger, offer) }
  claim if result is some(given) {
    0 <= given < trades.size and would_gain(ledger, recipient, trades[given])
  } else {
    not gains_by_any(ledger, recipient, trades)
  }

  if gains_by(ledger, recipient, trades[preferred]) { return preferred }
  trades.find_where(offer => gains_by(ledger, recipient, offer))
}

// The rule for who gets a pack from the stock by trading is proved here, of every such trade.
fn trade_one(edit ledger: Ledger, edit market: Market, trader: Int, given: Int, wanted: Int) {
  proved require market.is_true_of(ledger) and terms.at(ledger.packs_left, wanted) > 0
  proved require would_gain(ledger, trader, :trade(Trade { given, taken: wanted }))
  proved require every who: Int {
    every other in 0..ledger.packs_left.size {
      if would_gain(ledger, who, :trade(Trade { given: other, taken: wanted })) {
        ledger.is_no_better_covered(trader, who)
      }
    }
  }

  claim market.is_true_of(ledger) and ledger.has_improved_since(old ledger)
  claim only_changes((old ledger).holdings, ledger.holdings, trader)
  claim every who: Int {
    market.changed.has(who) == (who == trader or (old market.changed).has(who))
  }

  claim every pack, count in ledger.packs_left {
    count >= (old ledger).packs_left[pack] - if pack == wanted { 1 } else { 0 }
  }

  market.note_change(ledger, trader, wanted)
  ledger.trade(trader, given, wanted)
  proof stays_true(market, old ledger, ledger)
  proof helping_improves(old ledger, ledger, trader)
}
