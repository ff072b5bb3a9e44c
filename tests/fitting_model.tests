// A slow and plain version of opening to fit, after its first step. It moves one unit or pack at a
// time, and calls none of the package's code.

import mixedpacks { Count, PackType, Request }
import ./loose_model { topped_up }
import ./model { is_better, lacks, plus, units_in }

// `packs` and `portions` go by recipient, and a portion is what isn't yet in one of its packs.
pub data Sharing { packs: List<List<Int>>, portions: List<List<Int>> }

// The same request, with every pack that may be opened given as loose units.
pub fn pooled(request: Request) -> Request {
  stocks = request.packs.map(pack => if pack.seal == :may_open { Int(pack.stock) } else { 0 })
  inside = units_in(request, stocks)
  Request {
    ..request,
    packs: request.packs.filter(pack => pack.seal == :sealed_only),
    loose: List.filled_by(
      inside.size,
      kind => Count(inside[kind] + (request.loose.get(kind) else 0)),
    ),
  }
}

// What each recipient ends with, given the sealed packs that the first step placed.
pub fn opened_to_fit(request: Request, placed: [List<Int>]) -> Sharing {
  units = topped_up(request, placed).units
  portions = List.filled_by(units.size, who => plus(units[who], units_in(request, placed[who]), -1))
  var sharing = Sharing { packs: placed, portions }
  goes_short =
    List.filled_by(units.size, who => lacks(request.recipients[who], units[who]).sum() > 0)
  if not goes_short.has(true) {
    for who in 0..units.size {
      for pack in 0..request.packs.size { give_back(request, edit sharing, who, pack) }
    }
  }

  var types = List.filled_by(request.packs.size, pack => pack)
  types.sort_by(pack => request.packs[pack].seal == :may_open)
  types.sort_by(pack => -request.packs[pack].contents.sum())
  for pack in types {
    for who in 0..units.size { pack_up(request.packs[pack], edit sharing, who, pack) }
  }

  sharing
}

fn spare(request: Request, sharing: Sharing) -> List<Int> {
  var left = pooled(request).loose.map(count => Int(count))
  for portion in sharing.portions { left = plus(left, portion, -1) }
  left
}

fn holds(units: [Int], part: [Int]) -> Bool { plus(units, part, -1).all(count => count >= 0) }

fn give_back(request: Request, edit sharing: Sharing, who: Int, pack: Int) {
  while sharing.packs[who][pack] > 0 {
    before = plus(units_in(request, sharing.packs[who]), sharing.portions[who])
    without = plus(before, request.packs[pack].contents, -1)
    missing = lacks(request.recipients[who], without)
    if not holds(spare(request, sharing), missing) { return }
    if not is_better(request.recipients[who], before, plus(without, missing)) { return }

    sharing.packs[who][pack] -= 1
    sharing.portions[who] = plus(sharing.portions[who], missing)
  }
}

fn pack_up(pack_type: PackType, edit sharing: Sharing, who: Int, pack: Int) {
  while pack_type.contents.sum() > 0
      and sharing.packs.sum(packs => packs[pack]) < pack_type.stock
      and holds(sharing.portions[who], pack_type.contents) {
    sharing.packs[who][pack] += 1
    sharing.portions[who] = plus(sharing.portions[who], pack_type.contents, -1)
  }
}
