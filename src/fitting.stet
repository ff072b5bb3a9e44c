// The steps that only a draft takes, in deciding everyone's units when opening to fit.

import ./ledger { Ledger, can_be_scored, has_units_of, only_changes }
import ./loose_units
import ./proving/draft_terms {
  can_replace, has_opened_all, lack_without, lacks_nothing, part_of_stock_is_modest,
  replacing_wastes_nothing,
}
import ./proving/terms { at }
import ./requests { Count, still_needed }
import ./scoring

// Makes the whole pool loose.
pub fn open_all(edit draft: Ledger) {
  proved require draft.has_sent_nothing()
  claim never panics
  claim has_opened_all(draft)

  for pack, pack_type in draft.request.packs {
    invariant every done in 0..pack {
      if draft.may_open(done) { draft.packs_left[done] == 0 }
    }

    if pack_type.seal is :may_open { draft.open(pack, draft.packs_left[pack]) }
  }
}

// Replaces sealed packs with spare units wherever that lowers a penalty, unless anyone goes short.
pub fn give_back_surplus(edit draft: Ledger) {
  proved require draft.wastes_nothing()
  claim terminates
  claim never panics
  claim draft.wastes_nothing()
  claim if lacks_nothing(old draft) { lacks_nothing(draft) } else { identical(draft, old draft) }
  claim every who in 0..draft.holdings.size { draft.penalty(who) <= (old draft).penalty(who) }

  if loose_units.units_lacking(draft).any(count => count > 0) { return }

  for recipient in 0..draft.holdings.size {
    for pack in 0..draft.packs_left.size {
      while replacement_for(draft, recipient, pack) is some(units) {
        decreases draft.penalty(recipient)
        invariant draft.wastes_nothing() and lacks_nothing(draft)

        give_back(edit draft, recipient, pack, units)
      }
    }
  }
}

// The units that a recipient would go short of without one of its packs. It's none unless they're
// spare, and would suit it better than the pack.
fn replacement_for(draft: Ledger, recipient: Int, pack: Int) -> List<Count>? {
  proved require draft.has_recipient(recipient) and draft.has_pack(pack)
  claim never panics
  claim if result is some(units) { can_replace(draft, recipient, pack, units) }

  holding = draft.holdings[recipient]
  if holding.packs[pack] == 0 { return none }

  proof has_units_of(draft, recipient, pack)
  who = draft.request.recipients[recipient]
  contents = draft.request.packs[pack].contents
  var units = List<Count>()
  for kind, need in who.needs {
    invariant units.size == kind and every done, count in units {
      count <= draft.loose_left[done] and count == lack_without(draft, recipient, pack, done)
    }

    kept = holding.units[kind] - contents[kind]
    lack = if need.shortage_penalty > 0 { max(still_needed(need) - kept, 0) } else { 0 }
    if lack > draft.loose_left[kind] { return none }
    units.push(lack)
  }

  proof can_be_scored(draft, recipient)
  proof part_of_stock_is_modest(draft, units)
  gain = try scoring.gain(who, draft.rooms[recipient], holding.units, contents, units)
  if gain > 0 { units } else { none }
}

fn give_back(edit draft: Ledger, recipient: Int, pack: Int, replacement: [Count]) {
  proved require can_replace(draft, recipient, pack, replacement)
  proved require draft.wastes_nothing() and lacks_nothing(draft)
  claim never panics
  claim draft.wastes_nothing() and lacks_nothing(draft)
  claim draft.penalty(recipient) < (old draft).penalty(recipient)
  claim only_changes((old draft).holdings, draft.holdings, recipient)

  draft.take_back(recipient, pack)
  send_units(edit draft, recipient, replacement)
  proof replacing_wastes_nothing(old draft, draft, recipient, pack, replacement)
}

fn send_units(edit draft: Ledger, recipient: Int, units: [Count]) {
  proved require draft.has_recipient(recipient) and terms.is_at_most(units, draft.loose_left)
  proved require every kind, count in units { count <= draft.lack(recipient, kind) }
  claim never panics
  claim has_added(old draft, draft, recipient, units)

  for kind, count in units {
    invariant has_added(old draft, draft, recipient, units[..kind])

    if count > 0 { draft.send_loose(recipient, kind, count) }
  }
}

// Whether these loose units, by kind, have gone from the stock to one recipient.
spec fn has_added(earlier: Ledger, later: Ledger, recipient: Int, units: [Int]) -> Bool {
  only_changes(earlier.holdings, later.holdings, recipient)
    and earlier.holdings.get(recipient) is some(before)
    and later.holdings.get(recipient) is some(after)
    and after.packs == before.packs
    and every kind in 0..later.loose_left.size {
      at(after.units, kind) == at(before.units, kind) + at(units, kind)
        and at(after.loose, kind) == at(before.loose, kind) + at(units, kind)
        and later.loose_left[kind] == at(earlier.loose_left, kind) - at(units, kind)
    }
}
