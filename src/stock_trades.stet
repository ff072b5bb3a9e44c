// Trades with the stock. Each pack goes to the worst covered of all who'd gain by trading for it.

import ./ledger {
  Ledger, first_is_worst_covered, helping_improves, is_progress, only_changes, stays_in_step,
}
import ./lines { Offer, Trade, gains_by, is_offer, would_gain }
import ./market { Market, gains_by_any, is_first_hopeful, stays_true }
import ./proving/terms
import ./queue { Queue }
import ./requests { Count }
import ./scoring { Turn, goes_before }

// Each trader gives up a pack for one from the stock that suits it better. They all wait in one
// queue, whichever pack they'd give up. If there's a `bar`, only those who go before it may trade.
pub fn trade(
  edit ledger: Ledger,
  edit market: Market,
  edit offered: List<Count>,
  wanted: Int,
  bar: Turn?,
) -> Bool {
  proved require ledger.has_pack(wanted) and market.is_true_of(ledger)
  proved require terms.is_at_most(offered, ledger.packs_left)
  claim market.is_true_of(ledger) and terms.is_at_most(offered, ledger.packs_left)
  claim is_progress(old ledger, ledger, result)
  claim result or identical(market.changed, old market.changed)

  if offered[wanted] == 0 { return false }

  offers = trades_for(ledger, wanted)
  var traders = market.changed_gainers(ledger, offers)
  var queue = ledger.queue_of(traders.keys()), hopeful = market.first_hopeful(ledger, offers)
  var has_changed = false

  // Each pack type is given up for as long as anyone would gain by that. Going back to an earlier
  // one would spend the room that a trade has made, before serving could use it.
  for usual, offer in offers {
    invariant is_progress(old ledger, ledger, has_changed) and market.is_true_of(ledger)
    invariant has_changed or identical(market.changed, old market.changed)
    invariant terms.is_at_most(offered, ledger.packs_left) and offered[wanted] > 0
    invariant are_waiting(ledger, market.changed, offers, queue, hopeful)
    invariant every who: Int {
      if traders.has(who) { market.changed.has(who) }
    }

    if queue.is_empty() and hopeful is none { break }

    var keen = traders.filter(each => gains_by(ledger, each, offer))
    while not keen.is_empty() or market.first_unchanged(ledger, offer) is not none {
      decreases (ledger.total_penalty(), queue.waiting().size)
      invariant is_progress(old ledger, ledger, has_changed) and market.is_true_of(ledger)
      invariant has_changed or identical(market.changed, old market.changed)
      invariant terms.is_at_most(offered, ledger.packs_left) and offered[wanted] > 0
      invariant are_waiting(ledger, market.changed, offers, queue, hopeful)
      invariant every who: Int {
        if traders.has(who) { market.changed.has(who) }
      }

      turn = queue.pop_or(hopeful) else break
      if bar is some(last) and not goes_before(turn, last) { return has_changed }

      trader = turn.recipient
      given = pack_to_give(ledger, trader, offers, usual) else continue
      proof first_is_worst_covered(ledger, turn, queue, hopeful)
      spec before = ledger
      offered[wanted] -= 1
      trade_one(edit ledger, edit market, trader, given, wanted)
      has_changed = true
      if offered[wanted] == 0 { return true }

      proof stays_in_step(queue, before, ledger, trader)
      proof others_gain_alike(before, ledger, trader, offers)
      queue.push(ledger.turn(trader))
      if hopeful == turn { hopeful = market.first_hopeful(ledger, offers) }
      prove is_first_hopeful(hopeful, ledger, market.changed, offers)
      prove are_waiting(ledger, market.changed, offers, queue, hopeful)

      traders.add(trader)
      if gains_by(ledger, trader, offer) { keen.add(trader) } else { keen.swap_remove(trader) }
    }
  }

  has_changed
}

// Whether each recipient that would gain by one of some offers is in the queue if it has changed,
// and otherwise no further on than the hopeful.
spec fn are_waiting(
  ledger: Ledger,
  changed: Set<Int>,
  offers: [Offer],
  queue: Queue,
  hopeful: Turn?,
) -> Bool {
  ledger.is_in_step_with(queue)
    and is_first_hopeful(hopeful, ledger, changed, offers)
    and every who: Int {
      if queue.has(who) {
        changed.has(who)
      } else {
        not changed.has(who) or not gains_by_any(ledger, who, offers)
      }
    }
}

proof fn others_gain_alike(earlier: Ledger, later: Ledger, trader: Int, offers: [Offer]) {
  require identical(later.request, earlier.request)
    and only_changes(earlier.holdings, later.holdings, trader)
  claim every who: Int {
    who == trader or gains_by_any(later, who, offers) == gains_by_any(earlier, who, offers)
  }

  claim every turn: Turn {
    turn.recipient == trader or later.is_current(turn) == earlier.is_current(turn)
  }

  claim every turn: Turn {
    every who: Int {
      who == trader or later.is_ahead(turn, who) == earlier.is_ahead(turn, who)
    }
  }
}

// The offer to trade each pack type for one that's wanted.
fn trades_for(ledger: Ledger, wanted: Int) -> List<Offer> {
  claim result.size == ledger.packs_left.size
  claim every given, offer in result { offer == :trade(Trade { given, taken: wanted }) }

  List.filled_by(ledger.packs_left.size, given => Offer.trade(Trade { given, taken: wanted }))
}

// The usual pack type if a recipient would gain by trading that, and otherwise the first listed.
fn pack_to_give(ledger: Ledger, recipient: Int, trades: [Offer], usual: Int) -> Int? {
  proved require ledger.has_recipient(recipient) and 0 <= usual < trades.size
  proved require every offer in trades { is_offer(ledger, offer) }
  claim if result is some(given) {
    0 <= given < trades.size and would_gain(ledger, recipient, trades[given])
  } else {
    not gains_by_any(ledger, recipient, trades)
  }

  if gains_by(ledger, recipient, trades[usual]) { return usual }
  trades.find_where(offer => gains_by(ledger, recipient, offer))
}

// The rule for who gets a pack from the stock by trading is proved here, of every such trade.
fn trade_one(edit ledger: Ledger, edit market: Market, trader: Int, given: Int, wanted: Int) {
  proved require market.is_true_of(ledger) and terms.at(ledger.packs_left, wanted) > 0
  proved require would_gain(ledger, trader, :trade(Trade { given, taken: wanted }))
  proved require every who: Int {
    every other in 0..ledger.packs_left.size {
      if would_gain(ledger, who, :trade(Trade { given: other, taken: wanted })) {
        ledger.is_no_better_covered(trader, who)
      }
    }
  }

  claim market.is_true_of(ledger) and ledger.has_improved_since(old ledger)
  claim only_changes((old ledger).holdings, ledger.holdings, trader)
  claim every who: Int {
    market.changed.has(who) == (who == trader or (old market.changed).has(who))
  }

  claim every pack, count in ledger.packs_left {
    count >= (old ledger).packs_left[pack] - if pack == wanted { 1 } else { 0 }
  }

  market.note_change(ledger, trader, wanted)
  ledger.trade(trader, given, wanted)
  proof stays_true(market, old ledger, ledger)
  proof helping_improves(old ledger, ledger, trader)
}
