// Improves on what serving chose. No exchange raises anyone's penalty, so none can undo the order
// in which recipients were served. Each function here returns whether it changed anything.

import ./ledger { Ledger }
import ./scoring { goes_before }

// Takes back the packs that no longer lower their holder's penalty, because of what it got later.
pub fn take_back_spares(edit ledger: Ledger) -> Bool {
  var has_changed = false
  for recipient in 0..ledger.holdings.size {
    for pack in 0..ledger.packs_left.size {
      while ledger.holdings[recipient].packs[pack] > 0
          and is_harmless(ledger.gain_without(recipient, pack)) {
        ledger.take_back(recipient, pack)
        has_changed = true
      }
    }
  }

  has_changed
}

// Tries each pack type in place of each other one.
pub fn exchange(edit ledger: Ledger) -> Bool {
  // These go out of date as packs move, so every exchange is scored again just before it's made.
  recipients = ledger.recipients()
  holders = List.filled_by(ledger.packs_left.size, pack => {
    recipients.filter(each => ledger.holdings[each].packs[pack] > 0)
  })

  var has_changed = false
  for wanted in 0..holders.size {
    takers = recipients.filter(each => helps(ledger.gain_from(each, wanted)))
    for other in 0..holders.size {
      if other == wanted { continue }

      traders = holders[other].filter(each => helps(ledger.gain_from_trade(each, other, wanted)))
      if trade(edit ledger, traders, holders[wanted], other, wanted) { has_changed = true }
      if pass_on(edit ledger, takers, holders[wanted], other, wanted) { has_changed = true }
    }
  }

  has_changed
}

// Each trader gives up a pack for one that suits it better. That comes from the stock while there
// is any, and then from a holder that takes the trader's pack in its place.
fn trade(edit ledger: Ledger, traders: [Int], holders: [Int], given: Int, wanted: Int) -> Bool {
  if traders.is_empty() { return false }

  var partners = Partners(ledger, holders, wanted, given)
  var queue = ledger.queue_of(traders), has_changed = false
  while queue.pop(goes_before) is some(turn) {
    trader = turn.recipient
    if not helps(ledger.gain_from_trade(trader, given, wanted)) { continue }

    if ledger.packs_left[wanted] > 0 {
      ledger.trade(trader, given, wanted)
    } else {
      partner = partners.next_for(ledger, trader) else continue
      ledger.take_back(trader, given)
      ledger.trade(partner, wanted, given)
      ledger.send(trader, wanted)
    }

    queue.push(ledger.turn(trader), goes_before)
    has_changed = true
  }

  has_changed
}

// Each taker gets a pack that has run out, from a holder that takes another from the stock instead.
fn pass_on(edit ledger: Ledger, takers: [Int], holders: [Int], spare: Int, wanted: Int) -> Bool {
  if takers.is_empty() or ledger.packs_left[wanted] > 0 or ledger.packs_left[spare] == 0 {
    return false
  }

  var partners = Partners(ledger, holders, wanted, spare)
  if partners.willing.is_empty() { return false }

  var queue = ledger.queue_of(takers), has_changed = false
  while ledger.packs_left[spare] > 0 and queue.pop(goes_before) is some(turn) {
    taker = turn.recipient
    if not helps(ledger.gain_from(taker, wanted)) { continue }

    partner = partners.next_for(ledger, taker) else continue
    ledger.trade(partner, wanted, spare)
    ledger.send(taker, wanted)
    queue.push(ledger.turn(taker), goes_before)
    has_changed = true
  }

  has_changed
}

// The recipients that would be no worse off with a pack of type `taken` in place of a `given`.
type Partners { given: Int, taken: Int, willing: List<Int> }

fn Partners.new(ledger: Ledger, holders: [Int], given: Int, taken: Int) -> Partners {
  willing = holders.filter(each => is_harmless(ledger.gain_from_trade(each, given, taken)))
  Partners { given, taken, willing }
}

// Finds one that's still willing, other than the recipient who is asking.
fn Partners.next_for(edit self, ledger: Ledger, asker: Int) -> Int? {
  for index in reverse 0..@willing.size {
    partner = @willing[index]
    if partner == asker { continue }
    if is_harmless(ledger.gain_from_trade(partner, @given, @taken)) { return partner }
    _ = @willing.swap_remove(index)
  }

  none
}

fn helps(gain: i128?) -> Bool { gain is some(fall) and fall > 0 }

fn is_harmless(gain: i128?) -> Bool { gain is some(fall) and fall >= 0 }
