// Improves on what serving chose. No exchange raises anyone's penalty, so none can undo the order
// in which recipients were served. Each function here returns whether it changed anything.

import ./ledger { Ledger, helping_improves }
import ./offers { Offers, Trade, helps, is_harmless }

// Takes back the packs that no longer lower their holder's penalty, because of what it got later.
pub fn take_back_spares(edit ledger: Ledger) -> Bool {
  claim result or ledger.has_no_spares()
  claim if result {
    ledger.has_hurt_nobody_since(old ledger) and ledger.packs_sent() < (old ledger).packs_sent()
  } else {
    identical(ledger, old ledger)
  }

  var has_changed = false
  for recipient in 0..ledger.holdings.size {
    for pack in 0..ledger.packs_left.size {
      while ledger.holdings[recipient].packs[pack] > 0
          and is_harmless(ledger.gain_without(recipient, pack)) {
        decreases ledger.packs_sent()

        ledger.take_back(recipient, pack)
        has_changed = true
      }
    }
  }

  has_changed
}

// Either someone is better off and nobody is worse off, or nothing has changed.
pub spec fn is_progress(before: Ledger, after: Ledger, has_changed: Bool) -> Bool {
  if has_changed { after.has_improved_since(before) } else { identical(after, before) }
}

// Tries each pack type in place of each other one. The market goes out of date as packs move, so
// every exchange is scored again just before it's made.
pub fn exchange(edit ledger: Ledger, edit offers: Offers) -> Bool {
  claim never panics
  claim is_progress(old ledger, ledger, result)

  market = offers.market(ledger)
  var has_changed = false
  for wanted in 0..ledger.packs_left.size {
    for other in 0..ledger.packs_left.size {
      willing = market.willing.get(Trade { given: wanted, taken: other }) else []
      var partners = Partners { given: wanted, taken: other, willing }

      if market.traders.get(Trade { given: other, taken: wanted }) is some(traders) {
        if trade(edit ledger, traders, edit partners) { has_changed = true }
      }

      if market.takers.get(wanted) is some(takers) {
        if pass_on(edit ledger, takers, edit partners) { has_changed = true }
      }
    }
  }

  has_changed
}

// Each trader gives up a pack for one that suits it better. That comes from the stock while there
// is any, and then from a holder that takes the trader's pack in its place.
fn trade(edit ledger: Ledger, traders: [Int], edit partners: Partners) -> Bool {
  proved require ledger.has_all(traders) and partners.are_in(ledger)
  claim partners.are_in(ledger)
  claim is_progress(old ledger, ledger, result)

  (given, wanted) = (partners.taken, partners.given)
  if ledger.packs_left[wanted] == 0 and partners.willing.is_empty() { return false }

  var queue = ledger.queue_of(traders), has_changed = false
  while queue.pop() is some(turn) {
    decreases (ledger.total_penalty(), queue.waiting().size)

    // Each trade helps the trader, and hurts nobody.
    invariant is_progress(old ledger, ledger, has_changed)
    invariant ledger.has_everyone_in(queue) and partners.are_in(ledger)

    trader = turn.recipient
    if not helps(ledger.gain_from_trade(trader, given, wanted)) { continue }

    spec before = ledger
    if ledger.packs_left[wanted] > 0 {
      ledger.trade(trader, given, wanted)
    } else {
      partner = partners.next_for(ledger, trader) else continue
      ledger.swap_packs(trader, partner, given, wanted)
    }

    proof helping_improves(before, ledger, trader)
    queue.push(ledger.turn(trader))
    has_changed = true
  }

  has_changed
}

// Each taker gets a pack that has run out, from a holder that takes another from the stock instead.
fn pass_on(edit ledger: Ledger, takers: [Int], edit partners: Partners) -> Bool {
  proved require ledger.has_all(takers) and partners.are_in(ledger)
  claim is_progress(old ledger, ledger, result)

  (spare, wanted) = (partners.taken, partners.given)
  if partners.willing.is_empty() { return false }
  if ledger.packs_left[wanted] > 0 or ledger.packs_left[spare] == 0 { return false }

  var queue = ledger.queue_of(takers), has_changed = false
  while ledger.packs_left[spare] > 0 and queue.pop() is some(turn) {
    decreases (ledger.total_penalty(), queue.waiting().size)
    invariant is_progress(old ledger, ledger, has_changed)
    invariant ledger.has_everyone_in(queue) and partners.are_in(ledger)

    taker = turn.recipient
    if not helps(ledger.gain_from(taker, wanted)) { continue }

    partner = partners.next_for(ledger, taker) else continue
    spec before = ledger
    ledger.trade(partner, wanted, spare)
    ledger.send(taker, wanted)
    proof helping_improves(before, ledger, taker)
    queue.push(ledger.turn(taker))
    has_changed = true
  }

  has_changed
}

// The recipients that would be no worse off with a pack of type `taken` in place of a `given`.
type Partners { given: Int, taken: Int, willing: List<Int> }

spec fn Partners.are_in(self, ledger: Ledger) -> Bool {
  ledger.has_pack(@given) and ledger.has_pack(@taken) and ledger.has_all(@willing)
}

// Finds one that's still willing, other than the recipient who is asking.
fn Partners.next_for(edit self, ledger: Ledger, asker: Int) -> Int? {
  proved require @are_in(ledger)
  claim @are_in(ledger)
  claim if result is some(partner) {
    partner != asker
      and ledger.holds(partner, @given)
      and ledger.has_room(partner, @given, @taken)
      and ledger.fall(partner, @given, @taken) >= 0
  }

  for index in reverse 0..@willing.size {
    partner = @willing[index]
    if partner == asker { continue }
    if is_harmless(ledger.gain_from_trade(partner, @given, @taken)) { return partner }
    _ = @willing.swap_remove(index)
  }

  none
}
