// Improves on what serving chose. No exchange raises anyone's penalty. Each public function
// returns whether it moved a pack.

import ./ledger { Ledger, hurting_nobody_keeps_total, is_progress, only_changes }
import ./market { Market, stays_true }
import ./proving/terms
import ./requests { Count }
import ./scoring { Turn, goes_before }
import ./stock_trades { trade }
import ./swaps { pass_on, swap_packs }

// One that gives a pack back may be served another and give one back again, until the stock is
// gone. So before the next serving, those who are worse covered may trade for the pack types that
// were just served.
pub fn take_back_and_trade(
  edit ledger: Ledger,
  edit market: Market,
  stock_before_serving: [Count],
) -> Bool {
  proved require market.is_true_of(ledger) and stock_before_serving.size == ledger.packs_left.size
  claim market.is_true_of(ledger)
  claim result or (ledger.has_no_spares() and market.changed.is_empty())
  claim if result {
    ledger.has_hurt_nobody_since(old ledger)
      and (ledger.has_improved_since(old ledger) or ledger.packs_sent() < (old ledger).packs_sent())
  } else {
    identical(ledger, old ledger)
  }

  var offered = copy ledger.packs_left
  (givers, keepers) = take_back_spares(edit ledger, market)

  // The givers are likely to change again at once, so listing them now would be wasted work.
  market.relist(ledger, keepers)
  if givers.is_empty() { return false }

  proof hurting_nobody_keeps_total(old ledger, ledger)
  best_giver = best_covered(ledger, givers)
  for wanted, count in stock_before_serving {
    if offered[wanted] < count {
      _ = trade(edit ledger, edit market, edit offered, wanted, :ahead_of(best_giver))
    }
  }

  true
}

fn best_covered(ledger: Ledger, recipients: [Int]) -> Turn {
  proved require recipients.size > 0 and ledger.has_all(recipients)

  var best = ledger.turn(recipients[0])
  for recipient in recipients[1..] {
    turn = ledger.turn(recipient)
    if goes_before(best, turn) { best = turn }
  }

  best
}

// Takes back the packs that no longer lower their holder's penalty, because of what it got later.
// Only a recipient that has changed can have one. Of those, it returns the ones that gave a pack
// back, and the ones that kept all theirs.
fn take_back_spares(edit ledger: Ledger, market: Market) -> (List<Int>, List<Int>) {
  proved require market.is_true_of(ledger)
  claim market.is_true_of(ledger) and terms.is_at_most((old ledger).packs_left, ledger.packs_left)
  claim ledger.has_all(result.0) and every who in result.1 { ledger.has_no_spare(who) }
  claim if result.0.is_empty() {
    identical(ledger, old ledger)
      and every who: Int { market.changed.has(who) == result.1.has(who) }
  } else {
    ledger.has_hurt_nobody_since(old ledger) and ledger.packs_sent() < (old ledger).packs_sent()
  }

  var givers = List<Int>(), keepers = List<Int>()
  for recipient in market.changed {
    invariant market.is_true_of(ledger) and ledger.has_all(givers)
    invariant every who in keepers { ledger.has_no_spare(who) and not _rest.has(who) }
    invariant not givers.is_empty() or every who: Int {
      keepers.has(who) == (market.changed.has(who) and not _rest.has(who))
    }

    spec before = ledger
    if take_back_from(edit ledger, recipient) {
      proof stays_true(market, before, ledger)
      givers.push(recipient)
    } else {
      keepers.push(recipient)
    }
  }

  (givers, keepers)
}

fn take_back_from(edit ledger: Ledger, recipient: Int) -> Bool {
  proved require ledger.has_recipient(recipient)
  claim only_changes((old ledger).holdings, ledger.holdings, recipient)
  claim terms.is_at_most((old ledger).packs_left, ledger.packs_left)
  claim every pack: Int {
    if ledger.holds(recipient, pack) { (old ledger).holds(recipient, pack) }
  }

  claim if result {
    ledger.has_hurt_nobody_since(old ledger) and ledger.packs_sent() < (old ledger).packs_sent()
  } else {
    identical(ledger, old ledger) and ledger.has_no_spare(recipient)
  }

  var has_changed = false
  for pack in 0..ledger.packs_left.size {
    invariant has_changed or every done in 0..pack {
      not ledger.holds(recipient, done)
        or terms.is_useful(
          ledger.request.recipients[recipient].needs,
          ledger.holdings[recipient].units,
          ledger.request.packs[done].contents,
        )
    }

    while ledger.holdings[recipient].packs[pack] > 0 and ledger.gain_without(recipient, pack) >= 0 {
      decreases ledger.packs_sent()

      ledger.take_back(recipient, pack)
      has_changed = true
    }
  }

  has_changed
}

// Tries each pack type in place of each other one, once serving has offered the whole stock.
pub fn exchange(edit ledger: Ledger, edit market: Market) -> Bool {
  proved require market.is_true_of(ledger)
  claim never panics
  claim market.is_true_of(ledger)
  claim is_progress(old ledger, ledger, result)
  claim result or identical(market.changed, old market.changed)

  // Exchanges take only these from the stock, so a pack that goes back waits for the next serving.
  var offered = copy ledger.packs_left
  var has_changed = false
  for wanted in 0..ledger.packs_left.size {
    invariant is_progress(old ledger, ledger, has_changed)

    if trade(edit ledger, edit market, edit offered, wanted, :anyone) { has_changed = true }
    if ledger.packs_left[wanted] > 0 { continue }

    // Each exchange below keeps this line up to date, as well as its own.
    market.catch_up(ledger, :take_one(wanted))
    for other in 0..ledger.packs_left.size {
      invariant market.is_true_of(ledger) and market.lists_all(ledger, :take_one(wanted))
      invariant is_progress(old ledger, ledger, has_changed)

      if other == wanted { continue }
      if swap_packs(edit ledger, edit market, wanted, other) { has_changed = true }
      if pass_on(edit ledger, edit market, edit offered, wanted, other) { has_changed = true }
    }
  }

  has_changed
}
