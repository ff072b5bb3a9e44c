// The terms for the claims about loose units, with the tie-breaks in NOTES.md. None of this is
// compiled, and none of it calls the code that it judges.

import ./ledger { Ledger }
import ./rules

// These two say that a running total, by kind, is up to date.
pub spec fn is_obtainable(ledger: Ledger, units: [Int]) -> Bool {
  units.size == ledger.loose_left.size
    and every kind, count in units { count == ledger.obtainable(kind) }
}

pub spec fn is_lacking(ledger: Ledger, units: [Int]) -> Bool {
  units.size == ledger.loose_left.size
    and every kind, count in units { count == ledger.total_lack(kind) }
}

// Whether a recipient lacks none of the kinds that can still be had.
pub spec fn has_all_it_can(ledger: Ledger, recipient: Int, obtainable: [Int]) -> Bool {
  every kind, count in obtainable { count <= 0 or not ledger.goes_short(recipient, kind) }
}

// Whether a recipient lacks a kind that can be had, and no other such kind comes before it.
pub spec fn is_most_urgent(ledger: Ledger, recipient: Int, obtainable: [Int], kind: Int) -> Bool {
  ledger.goes_short(recipient, kind)
    and rules.at(obtainable, kind) > 0
    and every other, count in obtainable {
      if count > 0 and ledger.goes_short(recipient, other) {
        (shortage_penalty(ledger, recipient, other), ledger.lack(recipient, other), kind)
          <= (shortage_penalty(ledger, recipient, kind), ledger.lack(recipient, kind), other)
      }
    }
}

pub spec fn shortage_penalty(ledger: Ledger, recipient: Int, kind: Int) -> Int {
  who = ledger.request.recipients.get(recipient) else return 0
  need = who.needs.get(kind) else return 0
  need.shortage_penalty
}

// Whether a pack could supply a kind, and none of the first few pack types comes before it.
pub spec fn is_best_to_open(ledger: Ledger, kind: Int, pack: Int, first_few: Int) -> Bool {
  kinds = ledger.loose_left.size
  supply(ledger, pack, kind) > 0 and every other in 0..first_few {
    if supply(ledger, other, kind) > 0 {
      (unwanted_in(ledger, pack, kinds), supply(ledger, other, kind), pack)
        <= (unwanted_in(ledger, other, kinds), supply(ledger, pack, kind), other)
    }
  }
}

// The units of a kind that opening one pack would give, or 0 if none can be opened.
pub spec fn supply(ledger: Ledger, pack: Int, kind: Int) -> Int {
  pack_type = ledger.request.packs.get(pack) else return 0
  if rules.at(ledger.packs_left, pack) > 0 { rules.yield_of(pack_type, kind) } else { 0 }
}

// The units in a pack, of the first few kinds, that nobody would get if it were opened now.
pub spec fn unwanted_in(ledger: Ledger, pack: Int, kinds: Int) -> Int {
  if kinds <= 0 { return 0 }
  pack_type = ledger.request.packs.get(pack) else return 0
  kind = kinds - 1
  wanted = max(ledger.total_lack(kind) - rules.at(ledger.loose_left, kind), 0)
  unwanted_in(ledger, pack, kind) + max(rules.at(pack_type.contents, kind) - wanted, 0)
}

pub spec fn could_stay_closed(ledger: Ledger, pack: Int) -> Bool {
  ledger.request.packs.get(pack) is some(pack_type)
    and rules.at(ledger.opened, pack) > 0
    and rules.would_fill(ledger.loose_left, pack_type.contents)
}
