// Shows that the numbers in an accepted request are small enough to work with. None of this is
// compiled.

import ../requests { Need, PackType, Request, least_penalty, max_total }
import ./terms { at, packed, starting_units }

pub spec fn is_modest(units: [Int]) -> Bool {
  (every count in units { 0 <= count <= max_total }) and units.sum() <= max_total
}

pub spec fn are_modest(needs: [Need]) -> Bool {
  (every need in needs { need.units <= max_total })
    and needs.sum(need => need.units) <= max_total
    and least_penalty(needs) <= Int.max_value()
}

// Any part of the starting stock is modest.
pub proof fn part_is_modest(request: Request, units: [Int]) {
  require request.is_aligned() and request.is_small_enough() and units.size == request.kinds.size
  require every kind, count in units { 0 <= count <= starting_units(request, kind) }
  claim is_modest(units)

  part_of_first_kinds(request, units, units.size)
}

// The total of the first few counts.
spec fn first(counts: [Int], few: Int) -> Int {
  claim if few >= counts.size { result == counts.sum() }
  claim if 0 <= few <= counts.size { result == counts[..few].sum() }

  if few <= 0 { 0 } else { first(counts, few - 1) + at(counts, few - 1) }
}

proof fn part_of_first_kinds(request: Request, units: [Int], few: Int) {
  require 0 <= few <= units.size
  require every kind, count in units { count <= starting_units(request, kind) }
  claim first(units, few)
    <= first(request.loose, few) + request.packs.sum(pack => pack.stock * first(pack.contents, few))

  if few > 0 {
    part_of_first_kinds(request, units, few - 1)
    one_more_kind(request.packs, few)
  }
}

proof fn one_more_kind(packs: [PackType], few: Int) {
  require few > 0
  claim packs.sum(pack => pack.stock * first(pack.contents, few))
    == packs.sum(pack => pack.stock * first(pack.contents, few - 1))
      + packs.sum(pack => pack.stock * at(pack.contents, few - 1))
}

pub proof fn stock_is_modest(request: Request, kind: Int) {
  require request.is_aligned() and request.is_small_enough() and 0 <= kind < request.kinds.size
  claim starting_units(request, kind) <= max_total
}

// Some packs hold at least the units of those of one type.
pub proof fn packed_at_least(types: [PackType], counts: [Int], kind: Int) {
  require every count in counts { count >= 0 }
  claim packed(types, counts, kind) >= 0
  claim every pack, pack_type in types {
    at(counts, pack) * at(pack_type.contents, kind) <= packed(types, counts, kind)
  }

  if types.size > 0 { packed_at_least(types[..types.size - 1], counts, kind) }
}
