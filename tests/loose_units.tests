import mixedpacks { Count, Need, Recipient, Request, share_out }
import random
import ./loose_model { Goods, topped_up }
import ./model { ints }
import ./outcomes { loose_sent, packs_sent, units_sent }
import ./rules { expect_in_turn }
import ./samples {
  loose_request, needing, openable, request_of, sealed, small_clinic, small_requests,
  with_units_on_hand,
}

test "whole packs go first, and one is opened for the rest" {
  plan = share_out(request_of([openable([4, 2], 5)], [needing([9, 5], 0)]))
  shipment = plan.shipments[0]
  expect shipment.packs == [2] and shipment.loose == [1, 1] and shipment.penalty == 0
  expect plan.opened == [1] and plan.packs_left == [2] and plan.loose_left == [3, 1]
}

test "a sealed-only pack stays closed, however great the need" {
  plan = share_out(request_of([sealed([4], 5)], [Recipient("clinic", [3], 1_000_000, 0, 0)]))
  expect plan.opened == [0] and plan.packs_left == [5] and plan.shipments[0].shortage == [3]
}

test "units that are already loose are used before a pack is opened" {
  plan = share_out(request_of([openable([9], 1)], [needing([2], 0)], [3]))
  expect plan.opened == [0] and plan.loose_left == [1]
}

test "scarce loose units go to the worst covered" {
  expect loose_sent(share_out(request_of([], [needing([10]), needing([30])], [20]))) == [[5], [15]]

  // The first recipient already has 4 of its 6 in a pack.
  recipients = [needing([6], 0), needing([3], 0)]
  expect loose_sent(share_out(request_of([sealed([4], 1)], recipients, [2]))) == [[0], [2]]
}

test "a tie for a loose unit goes to the higher shortage penalty, and then to the first listed" {
  (small, keen) = (needing([10], 0), Recipient("keen", [30], 5, 1, 0))
  expect loose_sent(share_out(request_of([], [small, needing([30], 0)], [9]))) == [[3], [6]]
  expect loose_sent(share_out(request_of([], [small, keen], [9]))) == [[2], [7]]

  plan = share_out(request_of([sealed([12], 1)], [small, keen], [9]))
  expect packs_sent(plan) == [[0], [1]]
  expect loose_sent(plan) == [[5], [4]]
}

test "a tie for a loose unit goes by the shortage penalty for that kind" {
  cheap = Need { units: 1, shortage_penalty: 1, surplus_penalty: 0 }
  first = Recipient {
    name: "first",
    needs: [cheap, Need { ..cheap, shortage_penalty: 9 }],
    surplus_limit: 0,
  }

  expect loose_sent(share_out(request_of([], [first, needing([1, 1])], [1, 1]))) == [[0, 1], [1, 0]]
}

test "loose units of one kind don't count against a recipient in another" {
  first = needing([each(1, 2), each(1, 2)])
  expect loose_sent(share_out(request_of([], [first, needing([1, 1])], [1, 1]))) == [[1, 1], [0, 0]]
}

test "nothing is opened for a shortage that costs nothing" {
  expect share_out(request_of([openable([4], 1)], [Recipient("shop", [3], 0, 0)])).opened == [0]
}

test "the pack that's opened is the one that leaves the least over" {
  packs = [openable([2, 0, 2], 1), openable([2, 2, 0], 1)]
  plan = share_out(request_of(packs, [needing([2, 0, 0], 0), needing([0, 2, 0], 0)]))
  expect plan.opened == [0, 1] and plan.loose_left == [0, 0, 0]
}

test "a few large packs are opened in place of hundreds of small ones that waste more" {
  plan =
    share_out(request_of([openable([1, 1], 600), openable([50, 2], 12)], [needing([600, 0], 0)]))
  expect plan.opened == [0, 12] and plan.loose_left == [0, 24]
  expect plan.shipments[0].units == [600, 0]
}

test "when the thriftiest pack type runs out, the next is chosen for what's still short" {
  packs = [openable([100, 60], 6), openable([1, 1], 600), openable([50, 2], 11)]
  expect share_out(request_of(packs, [needing([600, 0], 0)])).opened == [0, 50, 11]
}

test "wasteful pack types aren't opened just because each has a small stock" {
  packs = List.filled(30, openable([1, 1], 20)) + [openable([50, 2], 12)]
  expect share_out(request_of(packs, [needing([600, 0], 0)])).loose_left == [0, 24]
}

test "filling one shortage leaves no more loose than any plentiful pack type would" (seed: u64) {
  var rng = random.new(seed)
  shortage = 1 + rng.below(10.pow(1 + rng.below(12)))

  // Every pack has kinds that the recipient refuses, so it can only be opened.
  packs = List.filled_by(2 + rng.below(4), _ => {
    openable(List.filled_by(3, _ => Count(1 + rng.below(10.pow(rng.below(4))))), shortage)
  })

  plan = share_out(request_of(packs, [needing([0, shortage, 0], 0)]))
  expect plan.shipments[0].penalty == 0
  for pack in packs {
    expect plan.loose_left.sum()
      <= shortage.ceil_div(pack.contents[1]) * pack.contents.sum() - shortage
  }
}

test "units that have been sent are no longer counted as wanted when a pack is chosen" {
  // The loose units meet the need for the first kind, so the first pack's would be left over.
  packs = [openable([3, 2, 0], 1), openable([0, 2, 1], 1)]
  plan = share_out(request_of(packs, [needing([3, 0, 0], 0), needing([3, 1, 0], 0)], [6, 0, 0]))
  expect plan.opened == [0, 1] and plan.loose_left == [0, 1, 1]
}

test "of two packs that leave the same over, the one with more of the wanted kind is opened" {
  recipients = List.filled(3, needing([1], 0))
  expect share_out(request_of([openable([2], 2), openable([3], 2)], recipients)).opened == [0, 1]
  expect share_out(request_of([openable([3], 2), openable([2], 2)], recipients)).opened == [1, 0]
}

test "of two packs that are alike, the one listed first is opened" {
  plan = share_out(request_of([openable([2], 1), openable([2], 1)], [needing([1], 0)]))
  expect plan.opened == [1, 0]
}

test "a pack stays closed if one that's opened later covers for it" {
  plan = share_out(request_of([openable([2, 0], 1), openable([5, 5], 1)], [needing([1, 1], 0)]))
  expect plan.opened == [0, 1] and plan.loose_left == [4, 4]
}

test "billions of packs are opened and shared out at once" {
  billion = 1_000_000_000
  recipients = [needing([billion, 0], 0), needing([3 * billion, 0], 0)]
  plan = share_out(request_of([openable([1, 1], 2 * billion)], recipients))
  expect plan.opened == [2 * billion]
  expect plan.shipments[0].loose == [billion / 2, 0]
    and plan.shipments[1].loose == [3 * billion / 2, 0]
}

test "the largest needs get their exact shares of the loose units" {
  tenth = 10.pow(17)
  plan = share_out(request_of([], [needing([tenth], 0), needing([3 * tenth], 0)], [2 * tenth]))
  expect loose_sent(plan) == [[5 * 10.pow(16)], [15 * 10.pow(16)]]
}

test "two clinics that need a tonne of rice each get half of the vaccines" {
  rice = Need { units: 1_000_000, shortage_penalty: 1, surplus_penalty: 1 }
  vaccines = Need { units: 500, shortage_penalty: each(1, 100), surplus_penalty: 1 }
  clinic = Recipient { name: "clinic", needs: [rice, vaccines], surplus_limit: none }
  expect loose_sent(share_out(request_of([], [clinic, clinic], [2_000_000, 500])))
    == [[1_000_000, 250], [1_000_000, 250]]
}

test "three identical recipients share a scarce kind, however much they need of another" {
  recipients = List.filled(3, needing([725_627, 489], 0))
  plan = share_out(request_of([openable([25_000, 0], 61)], recipients, [2_857_839, 166]))
  expect units_sent(plan) == [[725_627, 56], [725_627, 55], [725_627, 55]]
}

test "a clinic that's a sack of rice behind its twin gets half of the loose vaccines" {
  plan = share_out(request_of([sealed([25_000, 0], 3)], List.filled(2, small_clinic()), [0, 500]))
  expect packs_sent(plan) == [[2], [1]]
  expect loose_sent(plan) == [[0, 250], [0, 250]]
}

// Identical recipients, whose kinds are counted in very different units. Every pack has a kind that
// they refuse, so it can only be opened.
fn twins_request(edit rng: random.Rng) -> Request {
  twins = 2 + rng.below(4)
  penalties = List.filled_by(3, _ => Count(1 + rng.below(3)))
  wanted = penalties.map(shortage_penalty => {
    Need { units: 1 + rng.below(10.pow(1 + rng.below(9))), shortage_penalty, surplus_penalty: 1 }
  })

  needs = wanted + [Need { units: 0, shortage_penalty: 0, surplus_penalty: 1 }]
  packs = List.filled_by(2, _ => {
    openable(needs.map(need => Count(1 + rng.below(1 + need.units / 9))), rng.below(9 * twins))
  })

  twin = Recipient { name: "twin", needs, surplus_limit: 0 }
  loose = needs.map(need => Count(rng.below(1 + need.units * twins)))
  request_of(packs, List.filled(twins, twin), loose)
}

test "identical recipients get the same loose units, but for rounding" (seed: u64) {
  var rng = random.new(seed)
  request = twins_request(edit rng)
  sent = loose_sent(share_out(request))
  for kind in 0..request.kinds.size {
    expect sent.all(one => sent.all(other => one[kind] - other[kind] <= 1))
  }
}

// The needs, the whole packs and the loose stock of each kind are of any size, up to 10^16.
fn uneven_request(edit rng: random.Rng) -> Request {
  sizes = List.filled_by(3, _ => 10.pow(1 + rng.below(16)))
  packs = List.filled_by(2, index => {
    contents = sizes.map(size => Count(rng.below(2) * rng.below(size / 2)))
    if index == 0 { sealed(contents, rng.below(4)) } else { openable(contents, rng.below(4)) }
  })

  recipients = List.filled_by(2 + rng.below(5), _ => Recipient {
    name: "recipient",
    needs: sizes.map(size => {
      Need {
        units: rng.below(size) >> rng.below(9),
        shortage_penalty: rng.below(4),
        surplus_penalty: 1,
      }
    }),
    surplus_limit: 0,
  })

  request_of(packs, recipients, sizes.map(size => Count(rng.below(size))))
}

test "nobody gets a loose unit while another has a smaller share of that kind" (seed: u64) {
  var rng = random.new(seed)
  first = uneven_request(edit rng)
  for request in [first, with_units_on_hand(first, edit rng)] {
    plan = share_out(request)
    for who, shipment in plan.shipments {
      for kind, count in shipment.loose {
        if count > 0 { expect_in_turn(request, plan, who, kind) }
      }
    }
  }
}

test "loose units agree with the plain model" (seed: u64) {
  for request in small_requests(seed) { expect_as_modeled(request) }

  var rng = random.new(seed)
  for _ in 0..20 { expect_as_modeled(loose_request(edit rng, 1)) }
  for _ in 0..10 {
    expect_as_modeled(with_units_on_hand(loose_request(edit rng, 2), edit rng))
  }
}

test "thousands of loose units agree with the plain model" {
  var rng = random.new(each(u64(0), 1, 2, 3, 4, 5, 6, 7, 8, 9, 10, 11))
  expect_as_modeled(loose_request(edit rng, 600))
}

fn expect_as_modeled(request: Request) {
  plan = share_out(request)
  goods = Goods {
    units: plan.shipments.map(shipment => ints(shipment.units)),
    packs_left: ints(plan.packs_left),
    loose_left: ints(plan.loose_left),
    opened: ints(plan.opened),
  }

  expect goods == topped_up(request, plan.shipments.map(shipment => ints(shipment.packs)))
}
