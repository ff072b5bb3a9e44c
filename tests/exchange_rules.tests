// Checks the exchanges in whole plans against the plain models, on generated requests.

import mixedpacks { PackType, Plan, Recipient, Request, share_out }
import random
import ./exchange_model { placed }
import ./model { fits, ints, is_better, penalty, plus, units_in, worst_covered }
import ./outcomes { packs_sent }
import ./samples { contested_request, request_of, sealed, small_requests, with_units_on_hand }

test "every pack ends where the plain model puts it" (seed: u64) {
  var rng = random.new(seed)
  contested = List.filled_by(3, _ => contested_request(edit rng))
  later = with_units_on_hand(contested_request(edit rng), edit rng)
  for request in contested + [later] + small_requests(seed) {
    expect share_out(request).shipments.map(shipment => ints(shipment.packs)) == placed(request)
  }
}

// Serving gives every prized pack to a holder that then trades it in. Three rivals want those, and
// may have been served fillers that they'd gladly trade for them. A passer would take one too, so
// as to pass its own pack on. The pack types are in any order.
fn freeing_request(edit rng: random.Rng) -> Request {
  freed = 1 + rng.below(4)
  rivals = List.filled_by(3, _ => {
    Recipient("rival", [5 + 5 * rng.below(3), 0, 2 * rng.below(3), 0], 1 + rng.below(3), 1, 0)
  })

  bystanders = [
    Recipient("passer", [5, 0, 0, 5], 2, 1, 0),
    Recipient("taker", [0, 0, 0, 5], 1, 1, 0),
  ]
  holders = List.filled(freed, Recipient("holder", [6, 2, 0, 0], 9, 1, 2))
  var packs: List<PackType> = [
    PackType { ..sealed([5, 0, 0, 0], freed), name: "prized" },
    sealed([3, 1, 0, 0], 2 * freed),
    sealed([0, 0, 2, 0], rng.below(5)),
    sealed([0, 0, 0, 5], rng.below(2)),
  ]

  rng.shuffle(edit packs)
  request_of(packs, rivals + bystanders + holders)
}

test "freed packs go to the worst covered, whichever exchange wants them" (seed: u64) {
  var rng = random.new(seed)
  request = freeing_request(edit rng)
  freed = request.packs.find_where(pack => pack.name == "prized") else panic("it's listed")
  contents = request.packs[freed].contents
  var units = model.served(request).map(packs => units_in(request, packs))
  plan = share_out(request)
  for _ in 0..request.packs[freed].stock {
    winner = worst_covered(request, units, who => {
      is_better(request.recipients[who], units[who], plus(units[who], contents))
    }) else panic("more are wanted than are freed")

    // A later exchange may move the pack again, but not so as to hurt the winner.
    units[winner] = plus(units[winner], contents)
    expect plan.shipments[winner].penalty
      <= model.penalty(request.recipients[winner], units[winner])
  }
}

test "nobody ends with a higher penalty than serving gave it" (seed: u64) {
  for request in small_requests(seed) {
    sent = packs_sent(share_out(request))
    for who, served in model.served(request) {
      recipient = request.recipients[who]
      before = penalty(recipient, units_in(request, served))
      expect penalty(recipient, units_in(request, sent[who])) <= before
    }
  }
}

test "no exchange that would help is left untried" (seed: u64) {
  for request in small_requests(seed) {
    plan = share_out(request)
    for wanted in 0..request.packs.size {
      for other in 0..request.packs.size {
        if other != wanted { expect_no_exchange(request, plan, wanted, other) }
      }
    }
  }
}

fn expect_no_exchange(request: Request, plan: Plan, wanted: Int, other: Int) {
  for who, recipient in request.recipients {
    has_partner = List.filled_by(plan.shipments.size, each => each).any(each => {
      each != who
        and gain_from_trade(request, plan, each, wanted, other) is some(gain)
        and gain >= 0
    })

    if gain_from_trade(request, plan, who, other, wanted) is some(gain) and gain > 0 {
      expect plan.packs_left[wanted] == 0 and not has_partner
    }

    units = units_in(request, plan.shipments[who].packs)
    if is_better(recipient, units, plus(units, request.packs[wanted].contents)) {
      expect plan.packs_left[other] == 0 or not has_partner
    }
  }
}

fn gain_from_trade(request: Request, plan: Plan, who: Int, given: Int, taken: Int) -> i128? {
  recipient = request.recipients[who]
  packs = plan.shipments[who].packs
  before = units_in(request, packs)
  after = plus(plus(before, request.packs[given].contents, -1), request.packs[taken].contents)
  if packs[given] == 0 or not fits(recipient, after) { return none }
  penalty(recipient, before) - penalty(recipient, after)
}
