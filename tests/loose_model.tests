// A slow and plain version of the rules for loose units in NOTES.md. It keeps no running totals,
// and calls none of the package's code.

import mixedpacks { Request }
import ./model { plus, shortage, units_in, worst_covered }

// `units` is all that each recipient has, by kind.
pub data Goods {
  units: List<List<Int>>,
  packs_left: List<Int>,
  loose_left: List<Int>,
  opened: List<Int>,
}

// Where the goods end up, given the whole packs that each recipient was sent.
pub fn topped_up(request: Request, sent: [List<Int>]) -> Goods {
  var goods = Goods {
    units: sent.map(packs => units_in(request, packs)),
    packs_left: List.filled_by(request.packs.size, pack => {
      request.packs[pack].stock - sent.sum(packs => packs[pack])
    }),
    loose_left: List.filled_by(request.kinds.size, kind => Int(request.loose.get(kind) else 0)),
    opened: List.filled(request.packs.size, 0),
  }

  while next_recipient(request, goods) is some(who) { take_turn(request, edit goods, who) }

  for pack, pack_type in request.packs {
    while goods.opened[pack] > 0
        and plus(goods.loose_left, pack_type.contents, -1).all(count => count >= 0) {
      open(request, edit goods, pack, -1)
    }
  }

  goods
}

fn next_recipient(request: Request, goods: Goods) -> Int? {
  worst_covered(request, goods.units, who => kind_for(request, goods, who) is not none)
}

fn take_turn(request: Request, edit goods: Goods, who: Int) {
  kind = kind_for(request, goods, who) else panic("it can be helped")
  portion = portion_for(request, goods, who, kind)
  if goods.loose_left[kind] == 0 {
    pack = pack_to_open(request, goods, kind) else panic("the kind can be had")
    while goods.loose_left[kind] < portion and goods.packs_left[pack] > 0 {
      open(request, edit goods, pack, 1)
    }
  }

  count = min(portion, goods.loose_left[kind])
  goods.loose_left[kind] -= count
  goods.units[who][kind] += count
}

fn portion_for(request: Request, goods: Goods, who: Int, kind: Int) -> Int {
  everyone = List.filled_by(goods.units.size, each => each)
  in_packs = suppliers(request, goods, kind)
    .sum(pack => { goods.packs_left[pack] * request.packs[pack].contents[kind] })

  left = goods.loose_left[kind] + in_packs
  var portion = request.recipients[who].needs.sum(need => need.units) / 1000
  if everyone.sum(each => wanted_by(request, goods, each)[kind]) > left {
    portion = min(portion, left / everyone.size)
  }

  portion.clamp(1, wanted_by(request, goods, who)[kind])
}

fn open(request: Request, edit goods: Goods, pack: Int, count: Int) {
  goods.packs_left[pack] -= count
  goods.opened[pack] += count
  goods.loose_left = plus(goods.loose_left, request.packs[pack].contents, count)
}

// A recipient's shortage of each kind, where that costs it something.
fn wanted_by(request: Request, goods: Goods, who: Int) -> List<Int> {
  recipient = request.recipients[who]
  short = shortage(recipient, goods.units[who])
  List.filled_by(short.size, kind => {
    if recipient.needs[kind].shortage_penalty > 0 { short[kind] } else { 0 }
  })
}

fn kind_for(request: Request, goods: Goods, who: Int) -> Int? {
  wanted = wanted_by(request, goods, who)
  List
    .filled_by(wanted.size, kind => kind)
    .filter(kind => {
      wanted[kind] > 0
        and (goods.loose_left[kind] > 0 or not suppliers(request, goods, kind).is_empty())
    })
    .min_by(kind => (-request.recipients[who].needs[kind].shortage_penalty, -wanted[kind]))
}

// The pack types that could be opened for a kind.
fn suppliers(request: Request, goods: Goods, kind: Int) -> List<Int> {
  List.filled_by(request.packs.size, pack => pack).filter(pack => {
    request.packs[pack].seal == :may_open
      and request.packs[pack].contents[kind] > 0
      and goods.packs_left[pack] > 0
  })
}

fn pack_to_open(request: Request, goods: Goods, kind: Int) -> Int? {
  // The loose units that would be left if everyone had all that they want. Negative means too few.
  var spare = copy goods.loose_left
  for who in 0..goods.units.size { spare = plus(spare, wanted_by(request, goods, who), -1) }

  suppliers(request, goods, kind).min_by(pack => {
    contents = request.packs[pack].contents
    (plus(spare, contents).sum(count => max(count, 0)), -contents[kind])
  })
}
