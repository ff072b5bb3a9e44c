// Improves on what serving chose. No exchange raises anyone's penalty, so none can undo the order
// in which recipients were served. Each function here returns whether it changed anything.

import ./ledger { Ledger }
import ./scoring { goes_before }

// Takes back the packs that no longer lower their holder's penalty, because of what it got later.
pub fn take_back_spares(edit ledger: Ledger) -> Bool {
  var has_changed = false
  for recipient in 0..ledger.holdings.size {
    for pack in 0..ledger.packs_left.size {
      while ledger.holdings[recipient].packs[pack] > 0
          and is_harmless(ledger.gain_without(recipient, pack)) {
        ledger.take_back(recipient, pack)
        has_changed = true
      }
    }
  }

  has_changed
}

// Tries each pack type in place of each other one.
pub fn exchange(edit ledger: Ledger) -> Bool {
  // These go out of date as packs move, so every exchange is scored again just before it's made.
  recipients = ledger.recipients()
  holders = List.filled_by(ledger.packs_left.size, pack => {
    recipients.filter(each => ledger.holdings[each].packs[pack] > 0)
  })

  var has_changed = false
  for wanted in 0..holders.size {
    for other in 0..holders.size {
      if other == wanted { continue }
      if trade_with_stock(edit ledger, holders[other], other, wanted) { has_changed = true }
    }
  }

  has_changed
}

// A recipient returns a pack to the stock, and takes one that suits it better.
fn trade_with_stock(edit ledger: Ledger, holders: [Int], given: Int, wanted: Int) -> Bool {
  if ledger.packs_left[wanted] == 0 { return false }

  var has_changed = false
  var queue =
    ledger.queue_of(holders.filter(each => helps(ledger.gain_from_trade(each, given, wanted))))
  while ledger.packs_left[wanted] > 0 and queue.pop(goes_before) is some(turn) {
    if not helps(ledger.gain_from_trade(turn.recipient, given, wanted)) { continue }
    ledger.trade(turn.recipient, given, wanted)
    queue.push(ledger.turn(turn.recipient), goes_before)
    has_changed = true
  }

  has_changed
}

fn helps(gain: i128?) -> Bool { gain is some(fall) and fall > 0 }

fn is_harmless(gain: i128?) -> Bool { gain is some(fall) and fall >= 0 }
