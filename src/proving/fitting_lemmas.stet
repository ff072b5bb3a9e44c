// Shows that a plan that opens to fit keeps the rules in NOTES.md. None of this is compiled.

import ../ledger { Ledger }
import ../requests { Count, Need, PackType, Recipient }
import ./draft_terms { has_placed_all, is_finished_draft, lacks_nothing }
import ./loose_terms { could_stay_closed, is_settled, is_shared_fairly }
import ./packing_terms {
  carries_out, has_only_sealed_packs, has_units, is_sealed_duplicate, leaves_no_more_sealed,
  sends_sealed_first,
}
import ./plan_terms { is_finished, shares_pool_fairly }
import ./terms {
  at, goes_short, has_only_useful_loose, is_at_most, is_useful, penalty_of, total_penalty, traded,
  would_accept, would_help,
}

// Whether a ledger has carried out a finished draft.
spec fn is_fitted(ledger: Ledger, draft: Ledger) -> Bool {
  is_finished_draft(draft) and carries_out(ledger, draft)
}

pub proof fn keeps_the_rules(ledger: Ledger, draft: Ledger) {
  require is_fitted(ledger, draft) and sends_sealed_first(ledger)
  require every pack in 0..ledger.opened.size { not could_stay_closed(ledger, pack) }
  claim is_finished(ledger)
  claim every kind in 0..ledger.loose_left.size { shares_pool_fairly(ledger, kind) }

  wastes_nothing(ledger, draft)
  prove every kind in 0..ledger.loose_left.size {
    shares_pool_fairly(ledger, kind)
      and is_shared_fairly(ledger, kind)
      and loose_terms.is_used_up_if_lacked(ledger, kind)
  } by {
    shares_fairly(ledger, draft, kind)
    terms.openable_when_none(ledger.request.packs, ledger.packs_left, kind)
  }

  prove every who in 0..ledger.holdings.size {
    every pack in 0..ledger.packs_left.size { not ledger.can_help(who, pack) }
  } by {
    leaves_no_helpful_pack(ledger, draft, who, pack)
  }

  prove every who in 0..ledger.holdings.size {
    every given in 0..ledger.packs_left.size {
      every taken in 0..ledger.packs_left.size { not ledger.can_save(who, given, taken) }
    }
  } by {
    leaves_none_to_save(ledger, draft, who, given, taken)
  }
}

spec fn fits_in(portion: [Int], contents: [Int]) -> Bool {
  has_units(contents) and every kind, count in contents { 0 <= count <= at(portion, kind) }
}

proof fn has_same_units(ledger: Ledger, draft: Ledger) {
  require carries_out(ledger, draft)
  claim every who, holding in ledger.holdings { holding.units == draft.holdings[who].units }
}

// A pack that the draft didn't give a recipient is part of its portion.
proof fn extra_pack_fits(ledger: Ledger, draft: Ledger, who: Int, pack: Int) {
  spec drafted = draft.holdings[who]
  spec contents = ledger.request.packs[pack].contents

  require carries_out(ledger, draft) and ledger.has_recipient(who) and ledger.has_pack(pack)

  claim ledger.holdings[who].packs[pack] == drafted.packs[pack] or fits_in(drafted.loose, contents)

  if ledger.holdings[who].packs[pack] == drafted.packs[pack] { return }
  prove every kind, count in contents { count <= drafted.loose[kind] } by {
    terms.packed_grows(ledger.request.packs, drafted.packs, ledger.holdings[who].packs, kind)
  }
}

// So is every unit that it gets from the pool.
proof fn pool_is_in_portions(ledger: Ledger, draft: Ledger, kind: Int) {
  require is_fitted(ledger, draft) and ledger.has_kind(kind)
  claim every who, holding in ledger.holdings {
    holding.loose[kind]
      <= terms.from_pool(ledger.request, holding.packs, holding.loose, kind)
      <= draft.holdings[who].loose[kind]
  } by {
    openable_is_extra(ledger.request.packs, holding.packs, draft.holdings[who].packs, kind)
  }
}

proof fn openable_is_extra(types: [PackType], counts: [Int], sealed: [Int], kind: Int) {
  require every pack, pack_type in types {
    if pack_type.seal is :may_open {
      at(sealed, pack) == 0
    } else {
      at(sealed, pack) <= at(counts, pack)
    }
  }

  claim terms.packed(types, sealed, kind) + terms.openable(types, counts, kind)
    <= terms.packed(types, counts, kind)

  if types.size > 0 {
    openable_is_extra(types[..types.size - 1], counts, sealed, kind)
  }
}

proof fn shares_fairly(ledger: Ledger, draft: Ledger, kind: Int) {
  require is_fitted(ledger, draft) and ledger.has_kind(kind)
  claim shares_pool_fairly(ledger, kind) and is_settled(ledger, kind)

  has_same_units(ledger, draft)
  pool_is_in_portions(ledger, draft, kind)
  prove is_settled(draft, kind)
  prove is_shared_fairly(ledger, kind)
  if ledger.is_lacked(kind) { uses_up(ledger, draft, kind) }
}

// While anyone goes short, no sealed pack carries a portion. So all of the portions come from the
// pool, and they use up a kind that's lacked.
proof fn uses_up(ledger: Ledger, draft: Ledger, kind: Int) {
  require is_fitted(ledger, draft) and ledger.has_kind(kind) and draft.is_lacked(kind)
  claim ledger.obtainable(kind) <= 0

  types = ledger.request.packs
  prove every pack, count in ledger.packs_left {
    if not ledger.may_open(pack) { draft.packs_left[pack] <= count }
  } by {
    adds_no_sealed_pack(ledger, draft, pack)
  }

  has_same_units(ledger, draft)
  openable_is_extra(types, ledger.packs_left, draft.packs_left, kind)
  terms.openable_when_none(types, draft.packs_left, kind)
}

proof fn adds_no_sealed_pack(ledger: Ledger, draft: Ledger, pack: Int) {
  require is_fitted(ledger, draft) and has_placed_all(draft)
  require ledger.has_pack(pack) and not ledger.may_open(pack)
  claim draft.packs_left[pack] <= ledger.packs_left[pack]

  if draft.packs_left[pack] == 0 { return }
  contents = ledger.request.packs[pack].contents
  prove every who, drafted in draft.holdings {
    ledger.holdings[who].packs[pack] == drafted.packs[pack]
  } by {
    extra_pack_fits(ledger, draft, who, pack)
    stand_in_would_have_helped(
      ledger.request.recipients[who],
      drafted.units,
      drafted.loose,
      contents,
      contents,
    )
  }
}

proof fn wastes_nothing(ledger: Ledger, draft: Ledger) {
  require is_fitted(ledger, draft)
  claim ledger.wastes_nothing()

  has_same_units(ledger, draft)
  prove every kind in 0..ledger.loose_left.size {
    every who, holding in ledger.holdings { holding.loose[kind] <= draft.holdings[who].loose[kind] }
  } by {
    pool_is_in_portions(ledger, draft, kind)
  }

  prove every who, drafted in draft.holdings {
    every pack, pack_type in ledger.request.packs {
      if ledger.holds(who, pack) {
        is_useful(ledger.request.recipients[who].needs, drafted.units, pack_type.contents)
      }
    }
  } by {
    extra_pack_fits(ledger, draft, who, pack)
    portion_is_useful(
      ledger.request.recipients[who].needs,
      drafted.units,
      drafted.loose,
      pack_type.contents,
    )
  }
}

proof fn leaves_no_helpful_pack(ledger: Ledger, draft: Ledger, who: Int, pack: Int) {
  require is_fitted(ledger, draft) and ledger.has_recipient(who) and ledger.has_pack(pack)
  claim not ledger.can_help(who, pack)

  if ledger.packs_left[pack] == 0 { return }
  recipient = ledger.request.recipients[who]
  units = draft.holdings[who].units
  contents = ledger.request.packs[pack].contents
  has_same_units(ledger, draft)
  if ledger.may_open(pack) or lacks_nothing(draft) {
    prove every kind, count in contents { count == 0 or not ledger.goes_short(who, kind) } by {
      shares_fairly(ledger, draft, kind)
      terms.openable_when_none(ledger.request.packs, ledger.packs_left, kind)
    }

    no_kind_gains(recipient.needs, units, traded(units, [], contents))
  } else {
    leaves_no_more_sealed(ledger, draft)
    terms.more_is_helped_less(
      recipient,
      traded(units, draft.holdings[who].loose, []),
      units,
      contents,
    )
  }
}

// A sealed pack that could stand in for part of a portion would have been placed first, unless
// packs went back. Then nobody goes short, so only one with the same contents would do, and those
// are sent first.
proof fn leaves_none_to_save(ledger: Ledger, draft: Ledger, who: Int, given: Int, taken: Int) {
  require is_fitted(ledger, draft) and sends_sealed_first(ledger)
  claim not ledger.can_save(who, given, taken)

  if not ledger.can_save(who, given, taken) { return }
  recipient = ledger.request.recipients[who]
  drafted = draft.holdings[who]
  types = ledger.request.packs
  has_same_units(ledger, draft)
  has_only_sealed_packs(draft)
  extra_pack_fits(ledger, draft, who, given)
  if has_placed_all(draft) {
    stand_in_would_have_helped(
      recipient,
      drafted.units,
      drafted.loose,
      types[given].contents,
      types[taken].contents,
    )
  } else {
    prove every kind in 0..recipient.needs.size { not draft.goes_short(who, kind) }
    only_a_duplicate_does_as_well(
      recipient.needs,
      drafted.units,
      drafted.loose,
      types[given].contents,
      types[taken].contents,
    )
  }
}

// If no kind's penalty falls, the total doesn't, and it rises if any kind's does.
proof fn no_kind_gains(needs: [Need], before: [Int], after: [Int]) {
  require every kind, need in needs {
    penalty_of(need, at(before, kind)) <= penalty_of(need, at(after, kind))
  }

  claim total_penalty(needs, before) <= total_penalty(needs, after)
  claim total_penalty(needs, before) < total_penalty(needs, after) or every kind, need in needs {
    penalty_of(need, at(before, kind)) == penalty_of(need, at(after, kind))
  }

  if needs.size > 0 { no_kind_gains(needs[..needs.size - 1], before, after) }
}

proof fn portion_is_useful(needs: [Need], units: [Int], portion: [Int], contents: [Int]) {
  require units.size == needs.size and contents.size == needs.size
  require has_only_useful_loose(needs, portion, units)
  claim if fits_in(portion, contents) { is_useful(needs, units, contents) }

  if not fits_in(portion, contents) { return }
  prove every kind, count in contents {
    count == 0
      or penalty_of(needs[kind], units[kind]) < penalty_of(needs[kind], units[kind] - count)
  }

  no_kind_gains(needs, units, traded(units, contents, []))
}

// A pack that would do in place of part of a portion would have helped before there was a portion.
proof fn stand_in_would_have_helped(
  recipient: Recipient,
  units: [Int],
  portion: [Count],
  given: [Int],
  taken: [Count],
) {
  require units.size == recipient.needs.size and given.size == units.size
  require has_only_useful_loose(recipient.needs, portion, units)
  claim if fits_in(portion, given) and would_accept(recipient, units, given, taken) {
    would_help(recipient, traded(units, portion, []), taken)
  }

  if not fits_in(portion, given) { return }
  without = traded(units, given, [])
  portion_is_useful(recipient.needs, units, portion, given)
  prove traded(without, [], taken) == traded(units, given, taken)
  terms.more_is_helped_less(recipient, traded(units, portion, []), without, taken)
}

proof fn only_a_duplicate_does_as_well(
  needs: [Need],
  units: [Int],
  portion: [Int],
  given: [Int],
  taken: [Count],
) {
  require units.size == needs.size and given.size == needs.size and taken.size == needs.size
  require has_only_useful_loose(needs, portion, units) and fits_in(portion, given)
  require every kind, need in needs { not goes_short(need, units[kind]) }
  require total_penalty(needs, traded(units, given, taken)) <= total_penalty(needs, units)
  require taken.sum() <= given.sum()
  claim taken == given

  no_kind_gains(needs, units, traded(units, given, taken))
  prove is_at_most(given, taken)
}
