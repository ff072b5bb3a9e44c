// A slow and plain version of the spec, which calls none of the package's code.

import mixedpacks { Count, Recipient, Request }

pub fn ints(counts: [Count]) -> List<Int> { counts.map(count => Int(count)) }

// The units of each kind in some packs.
pub fn units_in(request: Request, packs: [Int]) -> List<Int> {
  var units = List.filled(request.kinds.size, 0)
  for pack, count in packs { units = plus(units, request.packs[pack].contents, count) }
  units
}

pub fn plus(units: [Int], more: [Int], times: Int = 1) -> List<Int> {
  List.filled_by(units.size, kind => units[kind] + more[kind] * times)
}

// All that a recipient has of a kind once it's sent some units.
pub fn owned(recipient: Recipient, units: [Int], kind: Int) -> Int {
  recipient.needs[kind].on_hand + units[kind]
}

pub fn shortage(recipient: Recipient, units: [Int]) -> List<Int> {
  List.filled_by(units.size, kind => {
    max(recipient.needs[kind].units - owned(recipient, units, kind), 0)
  })
}

// A recipient's shortage of each kind, where that costs it something.
pub fn lacks(recipient: Recipient, units: [Int]) -> List<Int> {
  var short = shortage(recipient, units)
  for kind, need in recipient.needs {
    if need.shortage_penalty == 0 { short[kind] = 0 }
  }

  short
}

pub fn surplus(recipient: Recipient, units: [Int]) -> List<Int> {
  List.filled_by(units.size, kind => {
    max(owned(recipient, units, kind) - recipient.needs[kind].units, 0)
  })
}

pub fn penalty(recipient: Recipient, units: [Int]) -> i128 {
  var total: i128 = 0
  for kind, count in shortage(recipient, units) {
    total += i128(count) * recipient.needs[kind].shortage_penalty
  }

  for kind, count in surplus(recipient, units) {
    total += i128(count) * recipient.needs[kind].surplus_penalty
  }

  total
}

pub fn fits(recipient: Recipient, units: [Int]) -> Bool {
  limit = recipient.surplus_limit else return true
  extra = surplus(recipient, units)
  extra.sum() <= limit or extra == surplus(recipient, List.filled(units.size, 0))
}

pub fn is_better(recipient: Recipient, before: [Int], after: [Int]) -> Bool {
  fits(recipient, after) and penalty(recipient, after) < penalty(recipient, before)
}

// The lower rank is served first. Floats are exact enough for the small requests that this is
// given.
pub type Rank = (F64, Int, Int)

pub fn rank_of(request: Request, who: Int, units: [Int]) -> Rank {
  recipient = request.recipients[who]
  short = shortage(recipient, units)
  missing = F64(
    List.filled_by(short.size, kind => short[kind] * recipient.needs[kind].shortage_penalty).sum()
  )
  needed = F64(recipient.needs.sum(need => need.units * need.shortage_penalty))
  (-missing / needed, -Int(penalty(recipient, units)), who)
}

// Of the recipients that can be helped, the one that's served next.
pub fn worst_covered(request: Request, units: [List<Int>], can_be_helped: fn(Int) -> Bool) -> Int? {
  List
    .filled_by(units.size, who => who)
    .filter(can_be_helped)
    .min_by(who => rank_of(request, who, units[who]))
}

fn most_useful(request: Request, stock: [Int], recipient: Recipient, units: [Int]) -> Int? {
  List
    .filled_by(stock.size, pack => pack)
    .filter(pack => {
      stock[pack] > 0 and is_better(recipient, units, plus(units, request.packs[pack].contents))
    })
    .min_by(pack => {
      contents = request.packs[pack].contents
      may_open = request.packs[pack].seal == :may_open
      (Int(penalty(recipient, plus(units, contents))), contents.sum(), may_open)
    })
}

// The packs of each type that nobody has been sent.
pub fn stock_of(request: Request, sent: [List<Int>]) -> List<Int> {
  List.filled_by(
    request.packs.size,
    pack => request.packs[pack].stock - sent.sum(packs => packs[pack]),
  )
}

// The packs that each recipient has once the worst covered has been served again and again.
pub fn served(request: Request) -> List<List<Int>> {
  var sent = List.filled(request.recipients.size, List.filled(request.packs.size, 0))
  serve(request, edit sent)
  sent
}

pub fn serve(request: Request, edit sent: List<List<Int>>) {
  loop {
    stock = stock_of(request, sent)
    units = sent.map(packs => units_in(request, packs))
    best = List.filled_by(sent.size, who => {
      most_useful(request, stock, request.recipients[who], units[who])
    })

    next = worst_covered(request, units, who => best[who] is not none) else return
    pack = best[next] else panic("it can be helped")
    sent[next][pack] += 1
  }
}
