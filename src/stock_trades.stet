// Trades with the stock. Each pack goes to the worst covered of all who'd gain by trading for it.

import ./ledger { Ledger, helping_improves, is_progress, only_changes }
import ./lines { Offer, Trade, gains_by, is_offer, would_gain }
import ./market { Market, gains_by_any, stays_true }
import ./proving/terms
import ./requests { Count }
import ./scoring { Turn, goes_before }
import ./waitlist { Waitlist, others_keep_their_places }

// Each trader gives up a pack for one from the stock that suits it better. They all wait in one
// queue, whichever pack they'd give up. If there's a `bar`, only those who go before it may trade.
pub fn trade(
  edit ledger: Ledger,
  edit market: Market,
  edit offered: List<Count>,
  wanted: Int,
  bar: Turn?,
) -> Bool {
  proved require ledger.has_pack(wanted) and market.is_true_of(ledger)
  proved require terms.is_at_most(offered, ledger.packs_left)
  claim market.is_true_of(ledger) and terms.is_at_most(offered, ledger.packs_left)
  claim is_progress(old ledger, ledger, result)
  claim result or identical(market.changed, old market.changed)

  if offered[wanted] == 0 { return false }

  offers = trades_for(ledger, wanted)
  gainers = market.changed_gainers(ledger, offers)
  var waitlist = Waitlist(ledger, edit market, offers, gainers.keys())
  var has_changed = false

  // Each pack type is given up for as long as anyone would gain by that. Going back to an earlier
  // one would spend the room that a trade has made, before serving could use it.
  for usual, offer in offers {
    invariant is_progress(old ledger, ledger, has_changed) and market.is_true_of(ledger)
    invariant has_changed or identical(market.changed, old market.changed)
    invariant terms.is_at_most(offered, ledger.packs_left) and offered[wanted] > 0
    invariant waitlist.is_true_of(ledger, market.changed) and identical(waitlist.offers, offers)

    if waitlist.is_empty() { break }

    var keen = waitlist.queued_gainers(ledger, offer)
    while not keen.is_empty() or market.first_unchanged(ledger, offer) is not none {
      decreases (ledger.total_penalty(), waitlist.queue_size())
      invariant is_progress(old ledger, ledger, has_changed) and market.is_true_of(ledger)
      invariant has_changed or identical(market.changed, old market.changed)
      invariant terms.is_at_most(offered, ledger.packs_left) and offered[wanted] > 0
      invariant waitlist.is_true_of(ledger, market.changed) and identical(waitlist.offers, offers)

      turn = waitlist.pop(ledger, market) else break
      if bar is some(last) and not goes_before(turn, last) { return has_changed }

      trader = turn.recipient
      given = pack_to_give(ledger, trader, offers, usual) else continue
      spec (before, changed) = (ledger, market.changed)
      offered[wanted] -= 1
      trade_one(edit ledger, edit market, trader, given, wanted)
      has_changed = true
      if offered[wanted] == 0 { return true }

      proof others_keep_their_places(waitlist, trader, before, ledger, changed, market.changed)
      waitlist.rejoin(ledger, edit market, trader)
      if gains_by(ledger, trader, offer) { keen.add(trader) } else { keen.swap_remove(trader) }
    }
  }

  has_changed
}

// The offer to trade each pack type for one that's wanted.
fn trades_for(ledger: Ledger, wanted: Int) -> List<Offer> {
  claim result.size == ledger.packs_left.size
  claim every given, offer in result { offer == :trade(Trade { given, taken: wanted }) }

  List.filled_by(ledger.packs_left.size, given => Offer.trade(Trade { given, taken: wanted }))
}

// The usual pack type if a recipient would gain by trading that, and otherwise the first listed.
fn pack_to_give(ledger: Ledger, recipient: Int, trades: [Offer], usual: Int) -> Int? {
  proved require ledger.has_recipient(recipient) and 0 <= usual < trades.size
  proved require every offer in trades { is_offer(ledger, offer) }
  claim if result is some(given) {
    0 <= given < trades.size and would_gain(ledger, recipient, trades[given])
  } else {
    not gains_by_any(ledger, recipient, trades)
  }

  if gains_by(ledger, recipient, trades[usual]) { return usual }
  trades.find_where(offer => gains_by(ledger, recipient, offer))
}

// The rule for who gets a pack from the stock by trading is proved here, of every such trade.
fn trade_one(edit ledger: Ledger, edit market: Market, trader: Int, given: Int, wanted: Int) {
  proved require market.is_true_of(ledger) and terms.at(ledger.packs_left, wanted) > 0
  proved require would_gain(ledger, trader, :trade(Trade { given, taken: wanted }))
  proved require every who: Int {
    every other in 0..ledger.packs_left.size {
      if would_gain(ledger, who, :trade(Trade { given: other, taken: wanted })) {
        ledger.is_no_better_covered(trader, who)
      }
    }
  }

  claim market.is_true_of(ledger) and ledger.has_improved_since(old ledger)
  claim only_changes((old ledger).holdings, ledger.holdings, trader)
  claim every who: Int {
    market.changed.has(who) == (who == trader or (old market.changed).has(who))
  }

  claim every pack, count in ledger.packs_left {
    count >= (old ledger).packs_left[pack] - if pack == wanted { 1 } else { 0 }
  }

  market.note_change(ledger, trader, wanted)
  ledger.trade(trader, given, wanted)
  proof stays_true(market, old ledger, ledger)
  proof helping_improves(old ledger, ledger, trader)
}
