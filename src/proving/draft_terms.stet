// The terms for the claims about a draft, and the lemmas about them. A draft's loose units are the
// recipients' portions. None of this is compiled.

import ../ledger { Ledger, only_changes }
import ./bounds
import ./loose_terms { has_sent_none, is_settled }
import ./terms { at, is_at_most, is_useful, traded }

// Whether a draft could be carried out.
pub spec fn is_draft(draft: Ledger) -> Bool { has_opened_all(draft) and draft.wastes_nothing() }

// Whether it also shares the pool fairly, and leaves nothing in stock that would help.
pub spec fn is_finished_draft(draft: Ledger) -> Bool {
  is_draft(draft)
    and (every kind in 0..draft.loose_left.size { is_settled(draft, kind) })
    and (lacks_nothing(draft) or has_placed_all(draft))
}

pub spec fn has_opened_all(draft: Ledger) -> Bool {
  every pack, count in draft.opened {
    if draft.may_open(pack) { count == draft.request.packs[pack].stock }
  }
}

pub spec fn lacks_nothing(draft: Ledger) -> Bool {
  every who in 0..draft.holdings.size {
    every kind in 0..draft.loose_left.size { not draft.goes_short(who, kind) }
  }
}

// Whether no pack in stock would help anyone, even without its portion.
pub spec fn has_placed_all(draft: Ledger) -> Bool {
  every who, holding in draft.holdings {
    every pack, count in draft.packs_left {
      count == 0
        or not terms.would_help(
          draft.request.recipients[who],
          traded(holding.units, holding.loose, []),
          draft.request.packs[pack].contents,
        )
    }
  }
}

pub proof fn portions_come_second(placed: Ledger, draft: Ledger) {
  require placed.has_no_helpful_pack()
  require every kind in 0..placed.loose_left.size { has_sent_none(placed, kind) }
  require draft.has_only_filled_since(placed) and draft.packs_left == placed.packs_left
  claim has_placed_all(draft)

  prove every who, holding in draft.holdings {
    traded(holding.units, holding.loose, []) == placed.holdings[who].units
  }
}

// The units of a kind that a recipient would go short of without one of its packs.
pub spec fn lack_without(draft: Ledger, recipient: Int, pack: Int, kind: Int) -> Int {
  need = terms.need_of(draft.request, recipient, kind)
  kept = at(draft.units_after(recipient, pack, none), kind)
  if need.shortage_penalty > 0 { terms.shortage_of(need, kept) } else { 0 }
}

// Whether some units are spare, are all that a recipient would go short of without a pack, and
// would lower its penalty in that pack's place.
pub spec fn can_replace(draft: Ledger, recipient: Int, pack: Int, units: [Int]) -> Bool {
  draft.holds(recipient, pack)
    and is_at_most(units, draft.loose_left)
    and (every kind, count in units { count == lack_without(draft, recipient, pack, kind) })
    and terms.total_penalty(
      draft.request.recipients[recipient].needs,
      traded(draft.holdings[recipient].units, draft.request.packs[pack].contents, units),
    ) < draft.penalty(recipient)
}

pub proof fn part_of_stock_is_modest(draft: Ledger, units: [Int]) {
  require is_at_most(units, draft.loose_left) and every count in units { count >= 0 }
  claim bounds.is_modest(units)

  bounds.part_is_modest(draft.request, units)
}

pub proof fn replacing_wastes_nothing(
  earlier: Ledger,
  later: Ledger,
  recipient: Int,
  pack: Int,
  units: [Int],
) {
  spec before = earlier.holdings[recipient]
  spec after = later.holdings[recipient]

  require can_replace(earlier, recipient, pack, units)
  require earlier.wastes_nothing() and lacks_nothing(earlier)
  require identical(later.request, earlier.request)
  require only_changes(earlier.holdings, later.holdings, recipient)
  require is_at_most(after.packs, before.packs)
  require after.units == traded(before.units, earlier.request.packs[pack].contents, units)
  require after.loose == traded(before.loose, [], units)

  claim later.wastes_nothing() and lacks_nothing(later)
  claim later.penalty(recipient) < earlier.penalty(recipient)

  // The recipient has no more of any kind, so it would miss its other packs at least as much.
  needs = earlier.request.recipients[recipient].needs
  prove every kind in 0..needs.size { not earlier.goes_short(recipient, kind) }
  prove is_at_most(after.units, before.units)
  prove every each in earlier.request.packs {
    if is_useful(needs, before.units, each.contents) {
      is_useful(needs, after.units, each.contents)
    }
  } by {
    terms.loss_rises(needs, after.units, before.units, each.contents)
  }
}
