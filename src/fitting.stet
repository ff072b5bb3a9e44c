// The steps that only a draft takes, in deciding everyone's units when opening to fit.

import ./ledger { Ledger }
import ./loose_units
import ./requests { Count }
import ./scoring

// Makes the whole pool loose.
pub fn open_all(edit draft: Ledger) {
  for pack, pack_type in draft.request.packs {
    if pack_type.seal is :may_open { draft.open(pack, draft.packs_left[pack]) }
  }
}

// Replaces sealed packs with spare units wherever that lowers a penalty, unless anyone goes short.
pub fn give_back_surplus(edit draft: Ledger) {
  if loose_units.units_lacking(draft).any(count => count > 0) { return }

  for recipient in 0..draft.holdings.size {
    for pack in 0..draft.packs_left.size {
      while replacement_for(draft, recipient, pack) is some(units) {
        give_back(edit draft, recipient, pack, units)
      }
    }
  }
}

// The units that a recipient would go short of without one of its packs. It's none unless they're
// spare, and would suit it better than the pack.
fn replacement_for(draft: Ledger, recipient: Int, pack: Int) -> List<Count>? {
  holding = draft.holdings[recipient]
  if holding.packs[pack] == 0 { return none }

  who = draft.request.recipients[recipient]
  contents = draft.request.packs[pack].contents
  var units = List<Count>()
  for kind, need in who.needs {
    kept = holding.units[kind] - contents[kind]
    lack = if need.shortage_penalty > 0 { max(need.units - kept, 0) } else { 0 }
    if lack > draft.loose_left[kind] { return none }
    units.push(lack)
  }

  gain = try scoring.gain(who, holding.units, contents, units)
  if gain > 0 { units } else { none }
}

fn give_back(edit draft: Ledger, recipient: Int, pack: Int, replacement: [Count]) {
  draft.take_back(recipient, pack)
  for kind, count in replacement {
    if count > 0 { draft.send_loose(recipient, kind, count) }
  }
}
