// The terms for the claims about carrying out a draft, and the lemmas that show that it can be
// done. None of this is compiled.

import ../ledger { Holding, Ledger }
import ../requests { PackType }
import ./draft_terms { has_opened_all, is_draft }
import ./loose_terms { has_opened_enough }
import ./terms { at, is_at_most, openable, packed }

// Whether everyone has the packs that a draft gives it, and no more units. Any other pack that it
// has isn't empty.
pub spec fn follows(ledger: Ledger, draft: Ledger) -> Bool {
  identical(ledger.request, draft.request) and every who, holding in ledger.holdings {
    drafted = draft.holdings[who]
    is_at_most(holding.units, drafted.units) and every pack, count in holding.packs {
      count == drafted.packs[pack]
        or (count > drafted.packs[pack] and has_units(ledger.request.packs[pack].contents))
    }
  }
}

pub spec fn has_units(contents: [Int]) -> Bool {
  any count in contents { count > 0 }
}

spec fn due(ledger: Ledger, draft: Ledger, recipient: Int, kind: Int) -> Int {
  holding = ledger.holdings.get(recipient) else return 0
  drafted = draft.holdings.get(recipient) else return 0
  at(drafted.units, kind) - at(holding.units, kind)
}

pub spec fn has_all_of(ledger: Ledger, draft: Ledger, kind: Int) -> Bool {
  every who in 0..ledger.holdings.size { due(ledger, draft, who, kind) == 0 }
}

// Whether everyone has the packs that a draft gives it, and exactly the same units.
pub spec fn carries_out(ledger: Ledger, draft: Ledger) -> Bool {
  follows(ledger, draft)
    and every kind in 0..ledger.loose_left.size { has_all_of(ledger, draft, kind) }
}

// Whether a pack in stock has units, and fits wholly inside what remains of a recipient's portion.
pub spec fn can_carry(ledger: Ledger, draft: Ledger, recipient: Int, pack: Int) -> Bool {
  at(ledger.packs_left, pack) > 0
    and ledger.request.packs.get(pack) is some(pack_type)
    and has_units(pack_type.contents)
    and every kind, count in pack_type.contents { count <= due(ledger, draft, recipient, kind) }
}

pub spec fn is_of_no_use(ledger: Ledger, draft: Ledger, pack: Int) -> Bool {
  every who in 0..ledger.holdings.size { not can_carry(ledger, draft, who, pack) }
}

// Whether a sealed-only pack type has the same contents as one that may be opened.
pub spec fn is_sealed_duplicate(types: [PackType], duplicate: Int, pack: Int) -> Bool {
  types.get(duplicate) is some(sealed)
    and types.get(pack) is some(other)
    and sealed.seal is :sealed_only
    and other.seal is :may_open
    and sealed.contents == other.contents
}

// Whether nobody has a pack whose sealed-only duplicate is in stock.
pub spec fn sends_sealed_first(ledger: Ledger) -> Bool {
  every who in 0..ledger.holdings.size {
    every pack in 0..ledger.packs_left.size {
      every other, count in ledger.packs_left {
        if ledger.holds(who, pack) and is_sealed_duplicate(ledger.request.packs, other, pack) {
          count == 0
        }
      }
    }
  }
}

// Whether all that's been sent is a draft's packs, up to one recipient's packs of one type.
pub spec fn holds_drafted_packs(ledger: Ledger, draft: Ledger, recipient: Int, pack: Int) -> Bool {
  identical(ledger.request, draft.request) and every who, holding in ledger.holdings {
    (every count in holding.loose { count == 0 }) and every each, count in holding.packs {
      count == if (who, each) < (recipient, pack) { draft.holdings[who].packs[each] } else { 0 }
    }
  }
}

pub proof fn drafted_packs_fit(ledger: Ledger, draft: Ledger, recipient: Int, pack: Int) {
  spec count = draft.holdings[recipient].packs[pack]

  require holds_drafted_packs(ledger, draft, recipient, pack) and ledger.has_opened_nothing()
  require ledger.has_recipient(recipient) and ledger.has_pack(pack)

  claim count <= ledger.packs_left[pack]
  claim terms.is_within_limit(
    ledger.request.recipients[recipient],
    ledger.units_with(recipient, pack, count),
  )

  prove every kind, units in ledger.request.packs[pack].contents {
    units * count <= due(ledger, draft, recipient, kind)
  } by {
    terms.packed_grows(
      ledger.request.packs,
      ledger.holdings[recipient].packs,
      draft.holdings[recipient].packs,
      kind,
    )
  }

  has_room_within(ledger, draft, recipient, pack, count)
}

proof fn sum_of_gaps(lower: [Holding], higher: [Holding], gaps: [Int], count: fn(Holding) -> Int) {
  require lower.size == gaps.size and higher.size == gaps.size
  require every who, gap in gaps { gap == count(higher[who]) - count(lower[who]) }
  claim gaps.sum() == higher.sum(count) - lower.sum(count)

  last = gaps.size - 1
  if last >= 0 {
    sum_of_gaps(lower[..last], higher[..last], gaps[..last], count)
  }
}

// Packs that fit in a portion are within its recipient's limit, since the draft is.
pub proof fn has_room_within(ledger: Ledger, draft: Ledger, recipient: Int, pack: Int, count: Int) {
  spec after = ledger.units_with(recipient, pack, count)

  require identical(ledger.request, draft.request)
  require ledger.has_recipient(recipient) and ledger.has_pack(pack)
  require every kind, units in ledger.request.packs[pack].contents {
    units * count <= due(ledger, draft, recipient, kind)
  }

  claim terms.is_within_limit(ledger.request.recipients[recipient], after)
  claim is_at_most(after, draft.holdings[recipient].units)

  terms.surplus_at_most(
    ledger.request.recipients[recipient].needs,
    after,
    draft.holdings[recipient].units,
  )
}

pub proof fn starts_to_follow(ledger: Ledger, draft: Ledger) {
  require has_opened_all(draft) and holds_drafted_packs(ledger, draft, draft.holdings.size, 0)
  claim follows(ledger, draft) and sends_sealed_first(ledger)
}

pub proof fn has_only_sealed_packs(draft: Ledger) {
  require has_opened_all(draft)
  claim every pack, count in draft.packs_left {
    if draft.may_open(pack) {
      count == 0 and every holding in draft.holdings { at(holding.packs, pack) == 0 }
    }
  }
}

// Giving goods out never lets a pack carry a portion that it couldn't before.
pub proof fn uses_only_run_out(earlier: Ledger, later: Ledger, draft: Ledger) {
  require later.has_only_given_since(earlier)
  claim every who in 0..later.holdings.size {
    every pack in 0..later.packs_left.size {
      if can_carry(later, draft, who, pack) { can_carry(earlier, draft, who, pack) }
    }
  }
}

// What remains of the portions is all lacked, and enough units are loose for it.
pub proof fn due_is_at_hand(ledger: Ledger, draft: Ledger, kind: Int, counts: [Int]) {
  require is_draft(draft) and follows(ledger, draft)
  require ledger.has_kind(kind) and has_opened_enough(ledger, kind)
  require counts.size == ledger.holdings.size
  require every who, count in counts { count == due(ledger, draft, who, kind) }
  claim every who, count in counts { count <= ledger.lack(who, kind) }
  claim counts.sum() <= ledger.loose_left[kind]

  types = ledger.request.packs
  prove every who, count in counts { count <= ledger.lack(who, kind) } by {
    terms.packed_grows(types, draft.holdings[who].packs, ledger.holdings[who].packs, kind)
  }

  prove counts.sum() <= ledger.total_lack(kind)
  sum_of_gaps(ledger.holdings, draft.holdings, counts, holding => at(holding.units, kind))
  leaves_no_more_sealed(ledger, draft)
  sealed_or_openable(types, ledger.packs_left, draft.packs_left, kind)
  terms.openable_when_none(types, ledger.packs_left, kind)
}

pub proof fn leaves_no_more_sealed(ledger: Ledger, draft: Ledger) {
  require follows(ledger, draft)
  claim every pack, count in ledger.packs_left {
    ledger.may_open(pack) or count <= draft.packs_left[pack]
  }
}

// The units in some packs are in the sealed-only ones, or in the others.
proof fn sealed_or_openable(types: [PackType], counts: [Int], sealed: [Int], kind: Int) {
  require every pack, pack_type in types {
    if pack_type.seal is :may_open {
      at(sealed, pack) == 0
    } else {
      at(counts, pack) <= at(sealed, pack)
    }
  }

  claim packed(types, counts, kind) <= packed(types, sealed, kind) + openable(types, counts, kind)

  if types.size > 0 {
    sealed_or_openable(types[..types.size - 1], counts, sealed, kind)
  }
}
