// Sends sealed-only packs in place of those that may be opened, where they do as well. Serving
// prefers them too, but an exchange takes or gives up whichever pack it tries first.

import ./ledger { Ledger }
import ./lines { Offer, Trade }
import ./market { Market, stays_true }
import ./proving/terms
import ./requests { PackType, max_total }

// Returns whether it moved any pack.
pub fn save_openable_packs(edit ledger: Ledger, edit market: Market) -> Bool {
  proved require market.is_true_of(ledger) and market.changed.is_empty()
  claim never panics
  claim market.is_true_of(ledger) and has_saved(old ledger, ledger, result)
  claim result or ledger.has_none_to_save()

  var has_changed = false
  for given, shipped in ledger.request.packs {
    invariant has_saved(old ledger, ledger, has_changed)
    invariant has_changed
      or every done in 0..given { is_done(ledger, done, ledger.packs_left.size) }

    for taken, left in ledger.request.packs {
      invariant has_changed or (market.changed.is_empty() and is_done(ledger, given, taken))

      if ledger.packs_left[taken] == 0 or not would_save(left, shipped) { continue }
      if replace_packs(edit ledger, edit market, Trade { given, taken }) { has_changed = true }
    }
  }

  has_changed
}

// Whether none of the first few pack types could save one of type `given`.
spec fn is_done(ledger: Ledger, given: Int, few: Int) -> Bool {
  every who in 0..ledger.holdings.size {
    every taken in 0..few { not ledger.can_save(who, given, taken) }
  }
}

// Either as many packs are out, more of them sealed-only, and nobody is worse off, or nothing has
// changed.
pub spec fn has_saved(before: Ledger, after: Ledger, has_changed: Bool) -> Bool {
  if has_changed {
    after.has_hurt_nobody_since(before)
      and after.packs_sent() == before.packs_sent()
      and after.sealed_left() < before.sealed_left()
  } else {
    identical(after, before)
  }
}

fn would_save(taken: PackType, given: PackType) -> Bool {
  proved require taken.contents.sum() <= max_total and given.contents.sum() <= max_total
  claim never panics
  claim result == terms.would_save(taken, given)

  taken.seal is :sealed_only
    and given.seal is :may_open
    and taken.contents.sum() <= given.contents.sum()
}

// Makes a trade with the stock as often as anyone accepts it.
fn replace_packs(edit ledger: Ledger, edit market: Market, trade: Trade) -> Bool {
  proved require market.is_true_of(ledger) and ledger.would_save(trade.taken, trade.given)
  claim never panics
  claim market.is_true_of(ledger) and has_saved(old ledger, ledger, result)
  claim result or identical(market.changed, old market.changed)
  claim if not result and market.changed.is_empty() {
    every who in 0..ledger.holdings.size { not ledger.can_save(who, trade.given, trade.taken) }
  }

  offer = Offer.trade(trade)
  market.catch_up(ledger, offer)
  var has_changed = false
  while ledger.packs_left[trade.taken] > 0 and market.first(ledger, offer) is some(bid) {
    decreases ledger.sealed_left()
    invariant market.is_true_of(ledger) and market.lists_all(ledger, offer)
    invariant has_saved(old ledger, ledger, has_changed)

    holder = bid.turn.recipient
    spec before = ledger
    market.note_change(ledger, holder, trade.taken)
    ledger.trade(holder, trade.given, trade.taken)
    proof stays_true(market, before, ledger)
    market.list(ledger, holder, offer)
    has_changed = true
  }

  has_changed
}
