// The terms that the package's claims are written in. None of this is compiled, and none of it
// calls the code that it judges.

import ../requests { Count, Need, PackType, Recipient, Request }

// An item of a list of counts, where a missing one counts as 0.
pub spec fn at(counts: [Int], index: Int) -> Int { counts.get(index) else 0 }

// What a recipient has of each kind after it gives some units back and takes others.
pub spec fn traded(units: [Int], given_back: [Int], taken: [Int]) -> [Int] {
  claim result.size == units.size
  claim every kind in 0..units.size {
    result[kind] == units[kind] - at(given_back, kind) + at(taken, kind)
  }

  range_list(0, units.size).map(kind => at(units, kind) - at(given_back, kind) + at(taken, kind))
}

// What a recipient needs of a kind, where a missing one needs nothing.
pub spec fn need_of(request: Request, recipient: Int, kind: Int) -> Need {
  nothing = Need { units: 0, shortage_penalty: 0, surplus_penalty: 0 }
  who = request.recipients.get(recipient) else return nothing
  who.needs.get(kind) else nothing
}

// All that a recipient has of a kind. Here and below, `units` is only what it's sent.
pub spec fn owned(need: Need, units: Int) -> Int { need.on_hand + units }

pub spec fn shortage_of(need: Need, units: Int) -> Int { max(need.units - owned(need, units), 0) }

pub spec fn surplus_of(need: Need, units: Int) -> Int { max(owned(need, units) - need.units, 0) }

pub spec fn penalty_of(need: Need, units: Int) -> Int {
  shortage_of(need, units) * need.shortage_penalty + surplus_of(need, units) * need.surplus_penalty
}

pub spec fn total_penalty(needs: [Need], units: [Int]) -> Int {
  claim result >= 0

  last = needs.last() else return 0
  total_penalty(needs[..needs.size - 1], units) + penalty_of(last, at(units, needs.size - 1))
}

pub spec fn total_surplus(needs: [Need], units: [Int]) -> Int {
  last = needs.last() else return 0
  total_surplus(needs[..needs.size - 1], units) + surplus_of(last, at(units, needs.size - 1))
}

// A recipient's surplus if it's sent nothing.
pub spec fn least_surplus(needs: [Need]) -> Int { needs.sum(need => surplus_of(need, 0)) }

// A recipient's penalty if it's sent nothing.
pub spec fn starting_penalty(needs: [Need]) -> Int { needs.sum(need => penalty_of(need, 0)) }

// The units that a recipient has, each weighed by its shortage penalty. Surplus doesn't count.
pub spec fn total_covered(needs: [Need], units: [Int]) -> Int {
  last = needs.last() else return 0
  total_covered(needs[..needs.size - 1], units)
    + (last.units - shortage_of(last, at(units, needs.size - 1))) * last.shortage_penalty
}

// A recipient whose units on hand are over its limit may keep that surplus, but gets no more.
pub spec fn is_within_limit(recipient: Recipient, units: [Int]) -> Bool {
  if recipient.surplus_limit is some(limit) {
    total_surplus(recipient.needs, units) <= max(limit, least_surplus(recipient.needs))
  } else {
    true
  }
}

pub spec fn is_room_of(recipient: Recipient, room: Count?) -> Bool {
  limit = recipient.surplus_limit else return room is none
  room is some(most) and most == max(limit - least_surplus(recipient.needs), 0)
}

// Whether a recipient's penalty, and its surplus of each kind, fit in an Int.
pub spec fn can_report(needs: [Need], units: [Int]) -> Bool {
  total_penalty(needs, units) <= Int.max_value()
    and every kind, need in needs { surplus_of(need, at(units, kind)) <= Int.max_value() }
}

// The units of one kind that are inside some packs. `counts` goes by pack type.
pub spec fn packed(types: [PackType], counts: [Int], kind: Int) -> Int {
  last = types.last() else return 0
  packed(types[..types.size - 1], counts, kind)
    + at(counts, types.size - 1) * at(last.contents, kind)
}

pub spec fn starting_units(request: Request, kind: Int) -> Int {
  request.packs.sum(pack => pack.stock * at(pack.contents, kind)) + at(request.loose, kind)
}

pub proof fn packed_when_empty(types: [PackType], counts: [Int], kind: Int) {
  require every pack in 0..types.size { at(counts, pack) == 0 }
  claim packed(types, counts, kind) == 0
}

// Adding packs of one type adds their contents.
pub proof fn packed_after_adding(
  types: [PackType],
  before: [Int],
  after: [Int],
  pack: Int,
  count: Int,
  kind: Int,
) {
  require 0 <= pack
  require every each in 0..types.size {
    at(after, each) == at(before, each) + if each == pack { count } else { 0 }
  }

  claim packed(types, after, kind)
    == packed(types, before, kind)
      + if pack < types.size { count * at(types[pack].contents, kind) } else { 0 }

  if types.size > 0 {
    packed_after_adding(types[..types.size - 1], before, after, pack, count, kind)
  }
}

// More packs hold more units, by at least those in the extra packs of any one type.
pub proof fn packed_grows(types: [PackType], fewer: [Int], more: [Int], kind: Int) {
  require every pack in 0..types.size { at(fewer, pack) <= at(more, pack) }
  claim packed(types, fewer, kind) <= packed(types, more, kind)
  claim every pack, pack_type in types {
    packed(types, fewer, kind) + (at(more, pack) - at(fewer, pack)) * at(pack_type.contents, kind)
      <= packed(types, more, kind)
  }

  if types.size > 0 { packed_grows(types[..types.size - 1], fewer, more, kind) }
}

pub proof fn surplus_at_most(needs: [Need], lower: [Int], higher: [Int]) {
  require every kind, need in needs {
    at(lower, kind) <= max(at(higher, kind), need.units - need.on_hand)
  }

  claim total_surplus(needs, lower) <= total_surplus(needs, higher)
}

// Whether a recipient's penalty would be higher without one pack of these contents.
pub spec fn is_useful(needs: [Need], units: [Int], contents: [Int]) -> Bool {
  total_penalty(needs, units) < total_penalty(needs, traded(units, contents, []))
}

pub spec fn has_only_useful_packs(
  request: Request,
  recipient: Recipient,
  packs: [Int],
  units: [Int],
) -> Bool {
  every pack, pack_type in request.packs {
    if at(packs, pack) > 0 { is_useful(recipient.needs, units, pack_type.contents) }
  }
}

// Whether the only kinds that have changed are shortages, which have shrunk.
pub spec fn only_fills(needs: [Need], before: [Int], after: [Int]) -> Bool {
  every kind, need in needs {
    at(before, kind) == at(after, kind)
      or at(before, kind) < at(after, kind) <= need.units - need.on_hand
  }
}

// A recipient that refused a trade still does once its shortages have shrunk.
pub proof fn filled_accepts_less(
  recipient: Recipient,
  before: [Int],
  after: [Int],
  given: [Int],
  taken: [Int],
) {
  require recipient.needs.size <= before.size and before.size == after.size
  require only_fills(recipient.needs, before, after)
  claim if would_accept(recipient, after, given, taken) {
    would_accept(recipient, before, given, taken)
  }

  // The trade now gains no more, and makes no less surplus.
  trade_gain_falls(recipient.needs, before, after, given, taken)
  surplus_at_most(recipient.needs, traded(before, given, taken), traded(after, given, taken))
}

proof fn trade_gain_falls(needs: [Need], before: [Int], after: [Int], given: [Int], taken: [Int]) {
  require needs.size <= before.size
    and before.size == after.size
    and only_fills(needs, before, after)
  claim total_penalty(needs, after) - total_penalty(needs, traded(after, given, taken))
    <= total_penalty(needs, before) - total_penalty(needs, traded(before, given, taken))

  last = needs.last() else return
  kind = needs.size - 1
  trade_gain_falls(needs[..kind], before, after, given, taken)
  change = at(taken, kind) - at(given, kind)
  if change >= 0 {
    penalty_is_convex(last, before[kind], after[kind], change)
  } else if before[kind] != after[kind] {
    loss_when_short(last, before[kind], -change)
    loss_when_short(last, after[kind], -change)
  }
}

// Filling a shortage doesn't change what it would cost to lose a pack.
pub proof fn filling_keeps_worth(needs: [Need], before: [Int], after: [Int], contents: [Int]) {
  require needs.size <= before.size and before.size == after.size
  require every count in contents { count >= 0 }
  require only_fills(needs, before, after)
  claim total_penalty(needs, traded(after, contents, [])) - total_penalty(needs, after)
    == total_penalty(needs, traded(before, contents, [])) - total_penalty(needs, before)

  last = needs.last() else return
  kind = needs.size - 1
  filling_keeps_worth(needs[..kind], before, after, contents)
  if before[kind] != after[kind] {
    loss_when_short(last, before[kind], at(contents, kind))
    loss_when_short(last, after[kind], at(contents, kind))
  }
}

proof fn loss_when_short(need: Need, units: Int, lost: Int) {
  require owned(need, units) <= need.units and lost >= 0
  claim penalty_of(need, units - lost) - penalty_of(need, units) == lost * need.shortage_penalty
}

// Whether one more pack of these contents would fit a recipient's limit and lower its penalty.
pub spec fn would_help(recipient: Recipient, units: [Int], contents: [Int]) -> Bool {
  after = traded(units, [], contents)
  is_within_limit(recipient, after)
    and total_penalty(recipient.needs, after) < total_penalty(recipient.needs, units)
}

// Whether a recipient would be within its limit, and no worse off, with one pack in place of
// another.
pub spec fn would_accept(recipient: Recipient, units: [Int], given: [Int], taken: [Int]) -> Bool {
  after = traded(units, given, taken)
  is_within_limit(recipient, after)
    and total_penalty(recipient.needs, after) <= total_penalty(recipient.needs, units)
}

// Whether sending one pack in place of another would keep a pack that may be opened, without
// sending more units.
pub spec fn would_save(taken: PackType, given: PackType) -> Bool {
  taken.seal is :sealed_only
    and given.seal is :may_open
    and taken.contents.sum() <= given.contents.sum()
}

pub spec fn is_at_most(lower: [Int], higher: [Int]) -> Bool {
  lower.size == higher.size and every index in 0..lower.size { lower[index] <= higher[index] }
}

// A pack that didn't help a recipient still doesn't once the recipient has more.
pub proof fn more_is_helped_less(
  recipient: Recipient,
  lower: [Int],
  higher: [Int],
  contents: [Int],
) {
  require is_at_most(lower, higher) and recipient.needs.size <= lower.size
  require every count in contents { count >= 0 }
  claim if would_help(recipient, higher, contents) { would_help(recipient, lower, contents) }

  gain_falls(recipient.needs, lower, higher, contents)
  surplus_at_most(recipient.needs, traded(lower, [], contents), traded(higher, [], contents))
}

pub proof fn gain_falls(needs: [Need], lower: [Int], higher: [Int], contents: [Int]) {
  require is_at_most(lower, higher) and needs.size <= lower.size
  require every count in contents { count >= 0 }
  claim total_penalty(needs, higher) - total_penalty(needs, traded(higher, [], contents))
    <= total_penalty(needs, lower) - total_penalty(needs, traded(lower, [], contents))

  last = needs.last() else return
  kind = needs.size - 1
  gain_falls(needs[..kind], lower, higher, contents)
  penalty_is_convex(last, lower[kind], higher[kind], at(contents, kind))
}

// The less a recipient has, the more it would cost it to lose a pack.
pub proof fn loss_rises(needs: [Need], lower: [Int], higher: [Int], contents: [Int]) {
  require is_at_most(lower, higher) and needs.size <= lower.size
  require every count in contents { count >= 0 }
  claim total_penalty(needs, traded(higher, contents, [])) - total_penalty(needs, higher)
    <= total_penalty(needs, traded(lower, contents, [])) - total_penalty(needs, lower)

  last = needs.last() else return
  kind = needs.size - 1
  lost = at(contents, kind)
  loss_rises(needs[..kind], lower, higher, contents)
  penalty_is_convex(last, lower[kind] - lost, higher[kind] - lost, lost)
}

proof fn penalty_is_convex(need: Need, lower: Int, higher: Int, more: Int) {
  require lower <= higher and more >= 0
  claim penalty_of(need, higher) - penalty_of(need, higher + more)
    <= penalty_of(need, lower) - penalty_of(need, lower + more)
}

// Whether one more unit of a kind would lower a recipient's penalty.
pub spec fn goes_short(need: Need, units: Int) -> Bool {
  owned(need, units) < need.units and need.shortage_penalty > 0
}

// Whether a loose unit would go to one recipient before another. Each is given by its place in the
// list, its need for the kind and the units of it that it's sent.
pub spec fn is_first_in_line(one: (Int, Need, Int), other: (Int, Need, Int)) -> Bool {
  (place, need, units) = one
  (other_place, other_need, other_units) = other
  (owned(need, units) * other_need.units, other_need.shortage_penalty, place)
    <= (owned(other_need, other_units) * need.units, need.shortage_penalty, other_place)
}

// The units of one kind that are inside those of some packs that may be opened.
pub spec fn openable(types: [PackType], counts: [Int], kind: Int) -> Int {
  last = types.last() else return 0
  openable(types[..types.size - 1], counts, kind)
    + at(counts, types.size - 1) * yield_of(last, kind)
}

// The units of one kind that a recipient has from the pool: loose, or in packs that may be opened.
pub spec fn from_pool(request: Request, packs: [Int], loose: [Int], kind: Int) -> Int {
  at(loose, kind) + openable(request.packs, packs, kind)
}

// The units of one kind that can be had by opening one pack.
pub spec fn yield_of(pack: PackType, kind: Int) -> Int {
  if pack.seal is :may_open { at(pack.contents, kind) } else { 0 }
}

pub proof fn openable_after_adding(
  types: [PackType],
  before: [Int],
  after: [Int],
  pack: Int,
  count: Int,
  kind: Int,
) {
  require 0 <= pack
  require every each in 0..types.size {
    at(after, each) == at(before, each) + if each == pack { count } else { 0 }
  }

  claim openable(types, after, kind)
    == openable(types, before, kind)
      + if pack < types.size { count * yield_of(types[pack], kind) } else { 0 }

  if types.size > 0 {
    openable_after_adding(types[..types.size - 1], before, after, pack, count, kind)
  }
}

// Whether no pack in stock could be opened for a kind.
pub spec fn has_none_to_open(types: [PackType], counts: [Int], kind: Int) -> Bool {
  every pack, pack_type in types { at(counts, pack) == 0 or yield_of(pack_type, kind) == 0 }
}

pub proof fn openable_when_none(types: [PackType], counts: [Int], kind: Int) {
  require every count in counts { count >= 0 }
  claim openable(types, counts, kind) >= 0
  claim (openable(types, counts, kind) == 0) == has_none_to_open(types, counts, kind)

  if types.size > 0 { openable_when_none(types[..types.size - 1], counts, kind) }
}

// Whether each kind that a recipient gets loose is one that it pays to lack, and has no surplus of.
pub spec fn has_only_useful_loose(needs: [Need], loose: [Int], units: [Int]) -> Bool {
  every kind, need in needs {
    at(loose, kind) == 0
      or (need.shortage_penalty > 0 and owned(need, at(units, kind)) <= need.units)
  }
}

pub spec fn would_fill(loose: [Int], contents: [Int]) -> Bool {
  every kind, count in contents { count <= at(loose, kind) }
}

pub proof fn penalty_for_nothing(needs: [Need], units: [Int]) {
  require every kind in 0..needs.size { at(units, kind) == 0 }
  claim total_penalty(needs, units) == starting_penalty(needs)
}

pub proof fn filling_lowers_penalty(needs: [Need], before: [Int], after: [Int]) {
  require only_fills(needs, before, after)
  claim total_penalty(needs, after) <= total_penalty(needs, before)
}
