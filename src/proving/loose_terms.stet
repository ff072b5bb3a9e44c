// The terms for the claims about loose units, with the tie-breaks in NOTES.md. None of this is
// compiled, and none of it calls the code that it judges.

import ../ledger { Ledger }
import ./terms

// Whether these are the units of each kind that the recipients lack between them.
pub spec fn is_lacking(ledger: Ledger, units: [Int]) -> Bool {
  units.size == ledger.loose_left.size
    and every kind, count in units { count == ledger.total_lack(kind) }
}

// Whether a kind has enough loose units for everyone, or no pack is left to open for it.
pub spec fn has_opened_enough(ledger: Ledger, kind: Int) -> Bool {
  ledger.total_lack(kind) <= terms.at(ledger.loose_left, kind)
    or terms.has_none_to_open(ledger.request.packs, ledger.packs_left, kind)
}

// Whether each recipient, without its last loose unit of a kind, would be in line before all who
// still go short.
pub spec fn is_shared_fairly(ledger: Ledger, kind: Int) -> Bool {
  every one, given in ledger.holdings {
    every other, waiting in ledger.holdings {
      if terms.at(given.loose, kind) > 0 and ledger.goes_short(other, kind) {
        terms.is_first_in_line(
          (one, terms.need_of(ledger.request, one, kind), terms.at(given.units, kind) - 1),
          (other, terms.need_of(ledger.request, other, kind), terms.at(waiting.units, kind)),
        )
      }
    }
  }
}

// Whether a kind is also used up, if anyone still goes short of it.
pub spec fn is_settled(ledger: Ledger, kind: Int) -> Bool {
  is_shared_fairly(ledger, kind) and (not ledger.is_lacked(kind) or ledger.obtainable(kind) <= 0)
}

pub spec fn has_sent_none(ledger: Ledger, kind: Int) -> Bool {
  every holding in ledger.holdings { terms.at(holding.loose, kind) == 0 }
}

// Whether these loose units of a kind, by recipient, have gone from the stock to the recipients.
pub spec fn has_sent(earlier: Ledger, later: Ledger, kind: Int, counts: [Int]) -> Bool {
  terms.at(later.loose_left, kind) == terms.at(earlier.loose_left, kind) - counts.sum()
    and later.total_lack(kind) == earlier.total_lack(kind) - counts.sum()
    and later.holdings.size == earlier.holdings.size
    and every who, holding in later.holdings {
      terms.at(holding.units, kind)
        == terms.at(earlier.holdings[who].units, kind) + terms.at(counts, who)
    }
}

// Whether nothing has moved but units of one kind.
pub spec fn only_moves(earlier: Ledger, later: Ledger, kind: Int) -> Bool {
  identical(later.request, earlier.request)
    and identical(later.packs_left, earlier.packs_left)
    and every other in 0..later.loose_left.size {
      other == kind or is_unmoved(earlier, later, other)
    }
}

spec fn is_unmoved(earlier: Ledger, later: Ledger, kind: Int) -> Bool {
  terms.at(later.loose_left, kind) == terms.at(earlier.loose_left, kind)
    and later.holdings.size == earlier.holdings.size
    and every who, holding in later.holdings {
      terms.at(holding.units, kind) == terms.at(earlier.holdings[who].units, kind)
        and terms.at(holding.loose, kind) == terms.at(earlier.holdings[who].loose, kind)
    }
}

// Sharing out one kind undoes nothing that was true of the others.
pub proof fn others_stay(earlier: Ledger, later: Ledger, moved: Int) {
  require only_moves(earlier, later, moved)
  claim every kind in 0..later.loose_left.size {
    if kind != moved {
      (not is_settled(earlier, kind) or is_settled(later, kind))
        and (not has_sent_none(earlier, kind) or has_sent_none(later, kind))
        and (not has_opened_enough(earlier, kind) or has_opened_enough(later, kind))
    }
  }
}

// Whether a pack could supply a kind, and none of the first few pack types comes before it.
pub spec fn is_best_to_open(ledger: Ledger, kind: Int, pack: Int, first_few: Int) -> Bool {
  supply(ledger, pack, kind) > 0 and every other in 0..first_few {
    if supply(ledger, other, kind) > 0 {
      (waste_of(ledger, pack, kind), supply(ledger, other, kind), pack)
        <= (waste_of(ledger, other, kind), supply(ledger, pack, kind), other)
    }
  }
}

// The units of a kind that opening one pack would give, or 0 if none can be opened.
pub spec fn supply(ledger: Ledger, pack: Int, kind: Int) -> Int {
  pack_type = ledger.request.packs.get(pack) else return 0
  if terms.at(ledger.packs_left, pack) > 0 { terms.yield_of(pack_type, kind) } else { 0 }
}

// The units that nobody would get, if a kind's whole shortage were filled from one pack type.
pub spec fn waste_of(ledger: Ledger, pack: Int, kind: Int) -> Int {
  shortage = ledger.total_lack(kind) - terms.at(ledger.loose_left, kind)
  units = supply(ledger, pack, kind)
  if units <= 0 { return 0 }
  unwanted_in(ledger, pack, shortage.ceil_div(units), ledger.loose_left.size)
}

// The units in some packs, of the first few kinds, that nobody would get if they were opened now.
pub spec fn unwanted_in(ledger: Ledger, pack: Int, count: Int, kinds: Int) -> Int {
  if kinds <= 0 { return 0 }
  pack_type = ledger.request.packs.get(pack) else return 0
  kind = kinds - 1
  wanted = max(ledger.total_lack(kind) - terms.at(ledger.loose_left, kind), 0)
  unwanted_in(ledger, pack, count, kind)
    + max(terms.at(pack_type.contents, kind) * count - wanted, 0)
}

pub spec fn could_stay_closed(ledger: Ledger, pack: Int) -> Bool {
  ledger.request.packs.get(pack) is some(pack_type)
    and terms.at(ledger.opened, pack) > 0
    and terms.would_fill(ledger.loose_left, pack_type.contents)
}

pub spec fn is_used_up_if_lacked(ledger: Ledger, kind: Int) -> Bool {
  not ledger.is_lacked(kind)
    or (terms.at(ledger.loose_left, kind) == 0
      and terms.has_none_to_open(ledger.request.packs, ledger.packs_left, kind))
}
