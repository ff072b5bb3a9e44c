// A slow and plain version of the rules for loose units in NOTES.md. It keeps no running totals,
// and calls none of the package's code.

import mixedpacks { Request }
import ./model { lacks, owned, plus, stock_of, units_in }

// `units` is all that each recipient is sent, by kind.
pub data Goods {
  units: List<List<Int>>,
  packs_left: List<Int>,
  loose_left: List<Int>,
  opened: List<Int>,
}

// Where the goods end up, given the whole packs that each recipient was sent.
pub fn topped_up(request: Request, sent: [List<Int>]) -> Goods {
  var goods = Goods {
    units: sent.map(packs => units_in(request, packs)),
    packs_left: stock_of(request, sent),
    loose_left: List.filled_by(request.kinds.size, kind => Int(request.loose.get(kind) else 0)),
    opened: List.filled(request.packs.size, 0),
  }

  for kind in 0..request.kinds.size {
    open_for(request, edit goods, kind)
    while goods.loose_left[kind] > 0 and next_recipient(request, goods, kind) is some(who) {
      goods.loose_left[kind] -= 1
      goods.units[who][kind] += 1
    }
  }

  for pack, pack_type in request.packs {
    while goods.opened[pack] > 0
        and plus(goods.loose_left, pack_type.contents, -1).all(count => count >= 0) {
      open(request, edit goods, pack, -1)
    }
  }

  goods
}

// Floats are exact enough for the small requests that this is given.
fn next_recipient(request: Request, goods: Goods, kind: Int) -> Int? {
  List
    .filled_by(goods.units.size, who => who)
    .filter(who => lacks(request.recipients[who], goods.units[who])[kind] > 0)
    .min_by(who => {
      need = request.recipients[who].needs[kind]
      units = owned(request.recipients[who], goods.units[who], kind)
      (F64(units) / F64(need.units), -need.shortage_penalty)
    })
}

fn open_for(request: Request, edit goods: Goods, kind: Int) {
  while spare(request, goods)[kind] < 0 and pack_to_open(request, goods, kind) is some(pack) {
    while spare(request, goods)[kind] < 0 and goods.packs_left[pack] > 0 {
      open(request, edit goods, pack, 1)
    }
  }
}

fn open(request: Request, edit goods: Goods, pack: Int, count: Int) {
  goods.packs_left[pack] -= count
  goods.opened[pack] += count
  goods.loose_left = plus(goods.loose_left, request.packs[pack].contents, count)
}

// The loose units that would be left if everyone had all that they want. Negative means too few.
fn spare(request: Request, goods: Goods) -> List<Int> {
  var left = copy goods.loose_left
  for who, units in goods.units { left = plus(left, lacks(request.recipients[who], units), -1) }
  left
}

// The pack types that could be opened for a kind.
fn suppliers(request: Request, goods: Goods, kind: Int) -> List<Int> {
  List.filled_by(request.packs.size, pack => pack).filter(pack => {
    request.packs[pack].seal == :may_open
      and request.packs[pack].contents[kind] > 0
      and goods.packs_left[pack] > 0
  })
}

fn pack_to_open(request: Request, goods: Goods, kind: Int) -> Int? {
  suppliers(request, goods, kind).min_by(pack => {
    contents = request.packs[pack].contents
    var left = spare(request, goods)
    while left[kind] < 0 { left = plus(left, contents) }
    (left.sum(count => max(count, 0)), -contents[kind])
  })
}
