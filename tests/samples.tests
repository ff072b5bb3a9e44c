// Ways to make requests for the tests.

import mixedpacks { Count, Need, PackType, Recipient, Request }
import random

pub fn sealed(contents: [Count], stock: Count) -> PackType {
  PackType { name: "sealed", contents, stock, seal: :sealed_only }
}

pub fn openable(contents: [Count], stock: Count) -> PackType {
  PackType { name: "openable", contents, stock, seal: :may_open }
}

// A recipient that pays 2 for each unit too few, and 1 for each unit too many.
pub fn needing(needs: [Count], surplus_limit: Count? = none) -> Recipient {
  Recipient("shop", needs, 2, 1, surplus_limit)
}

// The same recipient, with these units on hand.
pub fn having(take recipient: Recipient, on_hand: [Count]) -> Recipient {
  for kind, count in on_hand { recipient.needs[kind].on_hand = count }
  recipient
}

// It needs grams of rice, and vaccines that each cost 100 times as much to lack.
pub fn small_clinic() -> Recipient {
  rice = Need { units: 50_000, shortage_penalty: 1, surplus_penalty: 1 }
  vaccines = Need { units: 500, shortage_penalty: 100, surplus_penalty: 1 }
  Recipient { name: "clinic", needs: [rice, vaccines], surplus_limit: 0 }
}

pub fn request_of(packs: [PackType], recipients: [Recipient], loose: [Count] = []) -> Request {
  kinds = List.filled_by(recipients[0].needs.size, kind => "kind {kind}")
  Request { kinds, packs, recipients, loose }
}

// The numbers are small, so that ties, zeros and scarce stock are all common.
pub fn small_request(edit rng: random.Rng) -> Request {
  kinds = List.filled_by(rng.below(5), kind => "kind {kind}")
  packs = List.filled_by(rng.below(6), index => PackType {
    name: "pack {index}",
    contents: kinds.map(_ => Count(rng.below(4))),
    stock: rng.below(7),
    seal: if rng.below(2) == 0 { :sealed_only } else { :may_open },
  })

  recipients = List.filled_by(rng.below(6), index => Recipient {
    name: "recipient {index}",
    needs: kinds.map(_ => Need {
      units: rng.below(10),
      shortage_penalty: rng.below(4),
      surplus_penalty: rng.below(3),
    }),
    surplus_limit: if rng.below(2) == 0 { none } else { rng.below(5) },
  })

  loose = if rng.below(2) == 0 { List<Count>() } else { kinds.map(_ => Count(rng.below(4))) }
  Request { kinds, packs, recipients, loose }
}

// One seed makes many requests, since few of them reach the rarer moves.
pub fn small_requests(seed: u64) -> List<Request> {
  var rng = random.new(seed)
  List.filled_by(40, _ => small_request(edit rng))
    + List.filled_by(30, _ => with_units_on_hand(small_request(edit rng), edit rng))
}

// Most needs get some units on hand, and a few get more than they need.
pub fn with_units_on_hand(take request: Request, edit rng: random.Rng) -> Request {
  for edit recipient in request.recipients {
    for edit need in recipient.needs {
      most = [0, need.units / 2, need.units, 2 * need.units + 2][rng.below(4)]
      need.on_hand = rng.below(most + 1)
    }
  }

  request
}

// A few recipients, some of them twins, compete for tens of packs, so that many are exchanged.
pub fn contested_request(edit rng: random.Rng) -> Request {
  kinds = 2 + rng.below(2)
  packs = List.filled_by(3 + rng.below(3), _ => {
    contents = List.filled_by(kinds, _ => Count(rng.below(5)))
    stock = rng.below(25)
    if rng.below(4) == 0 { openable(contents, stock) } else { sealed(contents, stock) }
  })

  limit: Count? = if rng.below(4) == 0 { none } else { Count(rng.below(6)) }
  var recipients = List<Recipient>()
  for _ in 0..2 + rng.below(3) {
    recipient = needing(List.filled_by(kinds, _ => Count(rng.below(50))), limit)
    recipients += List.filled(1 + rng.below(2), recipient)
  }

  request_of(packs, recipients)
}

// Few whole packs suit these recipients, so most of what they get is loose. `scale` multiplies the
// needs and the stock.
pub fn loose_request(edit rng: random.Rng, scale: Int) -> Request {
  kinds = List.filled_by(3, kind => "kind {kind}")
  packs = List.filled_by(4, index => PackType {
    name: "pack {index}",
    contents: kinds.map(_ => Count(rng.below(6))),
    stock: rng.below(3 * scale),
    seal: if index == 1 { :sealed_only } else { :may_open },
  })

  recipients = List.filled_by(3, index => Recipient {
    name: "recipient {index}",
    needs: kinds.map(_ => Need {
      units: if rng.below(3) == 0 { 0 } else { rng.below(7 * scale) },
      shortage_penalty: rng.below(3),
      surplus_penalty: 1,
    }),
    surplus_limit: 0,
  })

  Request { kinds, packs, recipients, loose: kinds.map(_ => Count(rng.below(3 * scale))) }
}

// Sealed packs often leave these recipients a surplus, and the pool often has units to spare. One
// pack type that may be opened has the same contents as a sealed one.
pub fn well_stocked_request(edit rng: random.Rng) -> Request {
  kinds = 1 + rng.below(3)
  var packs = List.filled_by(4, index => {
    contents = List.filled_by(kinds, _ => Count(rng.below(6)))
    if index == 0 { openable(contents, rng.below(9)) } else { sealed(contents, rng.below(4)) }
  })

  packs.insert(rng.below(5), openable(packs[2].contents, rng.below(9)))
  recipients = List.filled_by(4, _ => Recipient {
    name: "recipient",
    needs: List.filled_by(kinds, _ => Need {
      units: rng.below(14),
      shortage_penalty: rng.below(8),
      surplus_penalty: rng.below(3),
    }),
    surplus_limit: if rng.below(4) == 0 { rng.below(4) } else { none },
  })

  request_of(packs, recipients, List.filled_by(kinds, _ => Count(rng.below(20))))
}
