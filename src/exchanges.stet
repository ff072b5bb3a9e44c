// Improves on what serving chose. No exchange raises anyone's penalty. Each function that can
// move a pack returns whether it did.

import ./ledger { Ledger, helping_improves, only_changes }
import ./market { Market, Trade, helps, is_harmless, stays_true }
import ./requests { Count }
import ./rules

// Takes back the packs that no longer lower their holder's penalty, because of what it got later.
// Only a recipient that has changed can have one. Any that hasn't one is listed in the market
// again.
pub fn take_back_spares(edit ledger: Ledger, edit market: Market) -> Bool {
  proved require market.is_true_of(ledger)
  claim market.is_true_of(ledger)
  claim result or (ledger.has_no_spares() and market.changed.is_empty())
  claim if result {
    ledger.has_hurt_nobody_since(old ledger) and ledger.packs_sent() < (old ledger).packs_sent()
  } else {
    identical(ledger, old ledger)
  }

  var has_changed = false
  recipients = market.changed.keys()
  for done, recipient in recipients {
    invariant market.is_true_of(ledger)
    invariant every who in recipients[done..] { market.changed.has(who) }
    invariant has_changed or every who: Int {
      if market.changed.has(who) { recipients[done..].has(who) }
    }

    spec before = ledger
    if take_back_from(edit ledger, recipient) {
      proof stays_true(market, market, before, ledger)
      has_changed = true
    } else {
      market.relist(ledger, recipient)
    }
  }

  has_changed
}

fn take_back_from(edit ledger: Ledger, recipient: Int) -> Bool {
  proved require ledger.has_recipient(recipient)
  claim only_changes((old ledger).holdings, ledger.holdings, recipient)
  claim if result {
    ledger.has_hurt_nobody_since(old ledger) and ledger.packs_sent() < (old ledger).packs_sent()
  } else {
    identical(ledger, old ledger) and ledger.has_no_spare(recipient)
  }

  var has_changed = false
  for pack in 0..ledger.packs_left.size {
    invariant has_changed or every done in 0..pack {
      not ledger.holds(recipient, done)
        or rules.is_useful(
          ledger.request.recipients[recipient].needs,
          ledger.holdings[recipient].units,
          ledger.request.packs[done].contents,
        )
    }

    while ledger.holdings[recipient].packs[pack] > 0
        and is_harmless(ledger.gain_without(recipient, pack)) {
      decreases ledger.packs_sent()

      ledger.take_back(recipient, pack)
      has_changed = true
    }
  }

  has_changed
}

// Either someone is better off and nobody is worse off, or nothing has changed.
pub spec fn is_progress(before: Ledger, after: Ledger, has_changed: Bool) -> Bool {
  if has_changed { after.has_improved_since(before) } else { identical(after, before) }
}

// Tries each pack type in place of each other one, once serving has offered the whole stock. The
// market goes out of date as packs move, so every exchange is scored again just before it's made.
pub fn exchange(edit ledger: Ledger, edit market: Market) -> Bool {
  proved require market.is_true_of(ledger)
  claim never panics
  claim market.is_true_of(ledger)
  claim is_progress(old ledger, ledger, result)
  claim result or identical(market.changed, old market.changed)

  // Exchanges take only these from the stock, so a pack that goes back waits for the next serving.
  var offered = copy ledger.packs_left
  var has_changed = false
  for wanted in 0..ledger.packs_left.size {
    for other in 0..ledger.packs_left.size {
      if trade(edit ledger, edit market, edit offered, wanted, other) { has_changed = true }
      if pass_on(edit ledger, edit market, edit offered, wanted, other) { has_changed = true }
    }
  }

  has_changed
}

// Each trader gives up a pack for one that suits it better. That comes from the stock while there
// is any, and then from a holder that takes the trader's pack in its place.
fn trade(
  edit ledger: Ledger,
  edit market: Market,
  edit offered: List<Count>,
  wanted: Int,
  given: Int,
) -> Bool {
  proved require ledger.has_pack(wanted) and ledger.has_pack(given) and market.is_true_of(ledger)
  proved require rules.is_at_most(offered, ledger.packs_left)
  claim market.is_true_of(ledger) and rules.is_at_most(offered, ledger.packs_left)
  claim is_progress(old ledger, ledger, result)
  claim result or identical(market.changed, old market.changed)

  in_return = Trade { given: wanted, taken: given }
  if not can_supply(ledger, market, offered, in_return) { return false }

  var queue = ledger.queue_of(market.makers_of(:want(Trade { given, taken: wanted })))
  var has_changed = false
  while can_supply(ledger, market, offered, in_return) and queue.pop() is some(turn) {
    decreases (ledger.total_penalty(), queue.waiting().size)

    // Each trade helps the trader, and hurts nobody.
    invariant is_progress(old ledger, ledger, has_changed)
    invariant ledger.has_everyone_in(queue) and market.is_true_of(ledger)
    invariant rules.is_at_most(offered, ledger.packs_left)

    trader = turn.recipient
    if not helps(ledger.gain_from_trade(trader, given, wanted)) { continue }

    spec before = ledger
    if offered[wanted] > 0 {
      offered[wanted] -= 1
      ledger.trade(trader, given, wanted)
      market.note_change(trader)
    } else {
      partner = market.partner_for(ledger, trader, in_return) else continue
      ledger.swap_packs(trader, partner, given, wanted)
      market.note_change(trader)
      market.note_change(partner)
    }

    proof helping_improves(before, ledger, trader)
    queue.push(ledger.turn(trader))
    has_changed = true
  }

  has_changed
}

// Whether the pack that a holder would give up can be taken from the stock, or else has run out and
// some holder may accept the trade.
fn can_supply(ledger: Ledger, market: Market, offered: [Count], trade: Trade) -> Bool {
  offered[trade.given] > 0
    or (ledger.packs_left[trade.given] == 0 and market.has_any(:accept(trade)))
}

// Each taker gets a pack that has run out, from a holder that takes another from the stock instead.
fn pass_on(
  edit ledger: Ledger,
  edit market: Market,
  edit offered: List<Count>,
  wanted: Int,
  spare: Int,
) -> Bool {
  proved require ledger.has_pack(wanted) and ledger.has_pack(spare) and market.is_true_of(ledger)
  proved require rules.is_at_most(offered, ledger.packs_left)
  claim market.is_true_of(ledger) and rules.is_at_most(offered, ledger.packs_left)
  claim is_progress(old ledger, ledger, result)
  claim result or identical(market.changed, old market.changed)

  in_return = Trade { given: wanted, taken: spare }
  if ledger.packs_left[wanted] > 0 or not can_free(market, offered, in_return) { return false }

  var queue = ledger.queue_of(market.makers_of(:take_one(wanted))), has_changed = false
  while can_free(market, offered, in_return) and queue.pop() is some(turn) {
    decreases (ledger.total_penalty(), queue.waiting().size)
    invariant ledger.has_everyone_in(queue) and market.is_true_of(ledger)
    invariant rules.is_at_most(offered, ledger.packs_left)

    taker = turn.recipient
    if not helps(ledger.gain_from(taker, wanted)) { continue }

    partner = market.partner_for(ledger, taker, in_return) else continue
    spec before = ledger
    spec unnoted = market
    offered[spare] -= 1
    ledger.trade(partner, wanted, spare)
    prove offered[wanted] < ledger.packs_left[wanted]
    prove rules.is_at_most(offered, ledger.packs_left)
    ledger.send(taker, wanted)
    prove rules.is_at_most(offered, ledger.packs_left)
    market.note_change(partner)
    market.note_change(taker)
    proof stays_true(market, unnoted, before, ledger)
    proof helping_improves(before, ledger, taker)
    queue.push(ledger.turn(taker))
    has_changed = true
  }

  has_changed
}

// Whether some holder may accept a trade, and can take its new pack from the stock.
fn can_free(market: Market, offered: [Count], trade: Trade) -> Bool {
  offered[trade.taken] > 0 and market.has_any(:accept(trade))
}
