// Gives everyone the units that a draft gave them, in whole packs where it can.

import ./ledger { Ledger }
import ./loose_units
import ./requests { Count, PackType }

// `ledger` starts with everything in stock.
pub fn carry_out(edit ledger: Ledger, draft: Ledger) {
  send_sealed_packs(edit ledger, draft)
  pack_portions(edit ledger, draft)
  loose_units.open_packs(edit ledger)
  send_rest_loose(edit ledger, draft)
  loose_units.close_unused_packs(edit ledger)
}

fn send_sealed_packs(edit ledger: Ledger, draft: Ledger) {
  for recipient, holding in draft.holdings {
    for pack, count in holding.packs { ledger.send_many(recipient, pack, count) }
  }
}

fn pack_portions(edit ledger: Ledger, draft: Ledger) {
  for pack in packing_order(ledger.request.packs) {
    contents = draft.request.packs[pack].contents
    if contents.all(count => count == 0) { continue }

    for recipient in 0..ledger.holdings.size {
      rest = List.filled_by(contents.size, kind => still_due(ledger, draft, recipient, kind))
      count = loose_units.packs_filled(rest, contents, ledger.packs_left[pack])
      ledger.send_many(recipient, pack, count)
    }
  }
}

// The pack types with the most units come first, then sealed-only ones, and then those listed
// first.
fn packing_order(types: [PackType]) -> List<Int> {
  List
    .filled_by(types.size, pack => pack)
    .sorted_by(pack => (-types[pack].contents.sum(), types[pack].seal is :may_open))
}

fn send_rest_loose(edit ledger: Ledger, draft: Ledger) {
  for kind in 0..ledger.loose_left.size {
    counts = List.filled_by(ledger.holdings.size, who => still_due(ledger, draft, who, kind))
    loose_units.send_portions(edit ledger, kind, counts)
  }
}

// What remains of a recipient's portion of one kind.
fn still_due(ledger: Ledger, draft: Ledger, recipient: Int, kind: Int) -> Count {
  draft.holdings[recipient].units[kind] - ledger.holdings[recipient].units[kind]
}
