// Gives everyone the units that a draft gave them, in whole packs where it can.

import ./ledger { Ledger }
import ./loose_units
import ./proving/draft_terms { is_draft }
import ./proving/loose_terms { could_stay_closed, has_opened_enough, others_stay, only_moves }
import ./proving/packing_terms {
  can_carry, carries_out, drafted_packs_fit, due_is_at_hand, follows, has_all_of, has_room_within,
  holds_drafted_packs, is_of_no_use, is_sealed_duplicate, sends_sealed_first, starts_to_follow,
  uses_only_run_out,
}
import ./requests { Count, PackType, max_total }

// `ledger` starts with everything in stock.
pub fn carry_out(edit ledger: Ledger, draft: Ledger) {
  proved require identical(ledger.request, draft.request) and is_draft(draft)
  proved require ledger.has_sent_nothing() and ledger.has_opened_nothing()
  claim terminates
  claim never panics
  claim carries_out(ledger, draft) and sends_sealed_first(ledger)
  claim every pack in 0..ledger.opened.size { not could_stay_closed(ledger, pack) }

  send_sealed_packs(edit ledger, draft)
  pack_portions(edit ledger, draft)
  loose_units.open_packs(edit ledger)
  send_rest_loose(edit ledger, draft)
  loose_units.close_unused_packs(edit ledger)
}

fn send_sealed_packs(edit ledger: Ledger, draft: Ledger) {
  proved require identical(ledger.request, draft.request) and is_draft(draft)
  proved require ledger.has_sent_nothing() and ledger.has_opened_nothing()
  claim never panics
  claim follows(ledger, draft) and sends_sealed_first(ledger)

  for recipient, holding in draft.holdings {
    for pack, count in holding.packs {
      invariant holds_drafted_packs(ledger, draft, recipient, pack)

      proof drafted_packs_fit(ledger, draft, recipient, pack)
      ledger.send_many(recipient, pack, count)
    }
  }

  proof starts_to_follow(ledger, draft)
}

fn pack_portions(edit ledger: Ledger, draft: Ledger) {
  proved require follows(ledger, draft) and sends_sealed_first(ledger)
  claim never panics
  claim follows(ledger, draft) and sends_sealed_first(ledger)

  order = packing_order(ledger.request.packs)
  for place, pack in order {
    invariant follows(ledger, draft) and sends_sealed_first(ledger)
    invariant every done in order[..place] { is_of_no_use(ledger, draft, done) }

    spec before = ledger
    pack_in(edit ledger, draft, pack)
    proof uses_only_run_out(before, ledger, draft)
  }
}

// The pack types with the most units come first, then sealed-only ones, and then those listed
// first.
fn packing_order(types: [PackType]) -> List<Int> {
  proved require every pack in types { pack.contents.sum() <= max_total }
  claim never panics
  claim every pack in result { 0 <= pack < types.size }
  claim every place, pack in result {
    every other in 0..types.size {
      if is_sealed_duplicate(types, other, pack) { result[..place].has(other) }
    }
  }

  List
    .filled_by(types.size, pack => pack)
    .sorted_by(pack => (-types[pack].contents.sum(), types[pack].seal is :may_open))
}

// Sends each recipient in turn as many packs of one type as fit in what remains of its portion.
fn pack_in(edit ledger: Ledger, draft: Ledger, pack: Int) {
  proved require follows(ledger, draft) and ledger.has_pack(pack)
  claim never panics
  claim follows(ledger, draft) and has_only_packed(old ledger, ledger, draft, pack)
  claim is_of_no_use(ledger, draft, pack)

  contents = draft.request.packs[pack].contents
  if contents.all(count => count == 0) { return }

  for recipient in 0..ledger.holdings.size {
    invariant follows(ledger, draft) and has_only_packed(old ledger, ledger, draft, pack)
    invariant every done in 0..recipient { not can_carry(ledger, draft, done, pack) }

    rest = List.filled_by(contents.size, kind => still_due(ledger, draft, recipient, kind))
    count = loose_units.packs_filled(rest, contents, ledger.packs_left[pack])
    spec before = ledger
    proof has_room_within(ledger, draft, recipient, pack, count)
    prove if count > 0 { can_carry(ledger, draft, recipient, pack) }
    proof uses_only_run_out(old ledger, ledger, draft)
    ledger.send_many(recipient, pack, count)
    proof uses_only_run_out(before, ledger, draft)
  }
}

// Whether goods have only gone out, and the only new packs are of one type, where it could carry
// part of a portion.
spec fn has_only_packed(earlier: Ledger, later: Ledger, draft: Ledger, pack: Int) -> Bool {
  later.has_only_given_since(earlier) and every who in 0..later.holdings.size {
    every each in 0..later.packs_left.size {
      if later.holds(who, each) {
        earlier.holds(who, each) or (each == pack and can_carry(earlier, draft, who, pack))
      }
    }
  }
}

fn send_rest_loose(edit ledger: Ledger, draft: Ledger) {
  proved require is_draft(draft) and follows(ledger, draft)
  proved require every kind in 0..ledger.loose_left.size { has_opened_enough(ledger, kind) }
  claim never panics
  claim carries_out(ledger, draft) and ledger.has_only_filled_since(old ledger)

  for kind in 0..ledger.loose_left.size {
    // Everyone has its whole portion of the kinds that are done.
    invariant every done in 0..kind { has_all_of(ledger, draft, done) }
    invariant every later in kind..ledger.loose_left.size { has_opened_enough(ledger, later) }

    spec before = ledger
    send_rest_of(edit ledger, draft, kind)
    proof others_stay(before, ledger, kind)
  }
}

fn send_rest_of(edit ledger: Ledger, draft: Ledger, kind: Int) {
  proved require is_draft(draft) and follows(ledger, draft)
  proved require ledger.has_kind(kind) and has_opened_enough(ledger, kind)
  claim never panics
  claim ledger.has_only_filled_since(old ledger) and only_moves(old ledger, ledger, kind)
  claim follows(ledger, draft) and has_all_of(ledger, draft, kind)

  counts = List.filled_by(ledger.holdings.size, who => still_due(ledger, draft, who, kind))
  proof due_is_at_hand(ledger, draft, kind, counts)
  loose_units.send_portions(edit ledger, kind, counts)
}

// What remains of a recipient's portion of one kind.
fn still_due(ledger: Ledger, draft: Ledger, recipient: Int, kind: Int) -> Count {
  draft.holdings[recipient].units[kind] - ledger.holdings[recipient].units[kind]
}
