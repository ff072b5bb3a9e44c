// A large recipient can take thousands of rounds of exchanges to settle, and those mustn't each
// cost a look at everyone else. These tests catch that by running out of time, so don't give them
// more with `set_time_limit`.

import mixedpacks { Count, Opening, Recipient, Request, share_out }
import random
import ./rules { expect_rules }
import ./samples { having, needing, openable, request_of, sealed }

test "a depot that settles slowly isn't slowed by thousands of shops" {
  packs = [sealed([1, 2], 1_000_000), sealed([1, 1], 1_000_000)]
  shops = List.filled(5000, needing([5, 8], 3))
  plan = share_out(request_of(packs, [needing([200_000, 200_000], 3)] + shops))
  expect plan.shipments.all(shipment => shipment.penalty == 0)
}

// The depots pass packs on to each other for thousands of rounds.
fn passing_depots() -> Request {
  packs = [sealed([5, 3, 0], 10_000), sealed([0, 1, 2], 1_000_000), sealed([0, 4, 0], 200_000)]
  request_of(packs, [
    needing([800_000, 900_000, 500_000], 5),
    needing([500_000, 400_000, 900_000], 5),
  ])
}

test "two depots aren't slowed by thousands of shops" {
  var request = passing_depots()
  request.recipients += List.filled(10_000, needing([0, 7, 1], 5))
  plan = share_out(request, each(Opening.all))
  expect plan.shipments[2..].all(shipment => shipment.penalty <= 3)
}

// The first depot frees one pack in each round, and the second is served it.
fn freeing_depots() -> Request {
  var freer = needing([100_000, 100_000, 100_000], 3)
  freer.needs[2].shortage_penalty = 0
  taker = having(needing([1_000_000, 1_000_000, 0], 0), [800_000, 800_000, 0])
  request_of([sealed([1, 2, 0], 50_000), sealed([1, 1, 1], 1_000_000)], [freer, taker])
}

// It lacks just a few units, so it wants what the depots do, but is better covered.
fn nearly_stocked_shop(edit rng: random.Rng) -> Recipient {
  needs = List.filled_by(3, _ => Count(1000 * rng.below(2)))
  having(needing(needs, Count(rng.below(6))), needs.map(need => Count(max(need - rng.below(9), 0))))
}

test "a crowd doesn't slow the depots, whichever of their packs it waits for" {
  var rng = random.new(u64(each(0..4)))
  var request = if each(true, false) { passing_depots() } else { freeing_depots() }
  request.recipients += List.filled_by(5000, _ => nearly_stocked_shop(edit rng))
  rng.shuffle(edit request.recipients)
  expect_rules(request, share_out(request))
}

fn recipient_of(edit rng: random.Rng, kinds: Int, size: Int) -> Recipient {
  needs = List.filled_by(kinds, _ => Count(size / 5 + rng.below(size)))
  Recipient("shop", needs, 2 + rng.below(4), 1, Count(rng.below(11)))
}

// A few depots and a crowd of shops. The stock runs from too little to far too much.
fn lopsided_request(edit rng: random.Rng) -> Request {
  kinds = 3 + rng.below(4)
  depots = List.filled_by(1 + rng.below(5), _ => recipient_of(edit rng, kinds, 200_000))
  shops = List.filled_by(3000, _ => recipient_of(edit rng, kinds, 10))
  largest_stock = 10_000 << rng.below(6)
  packs = List.filled_by(12, index => {
    contents = List.filled_by(kinds, _ => Count(rng.below(7)))
    stock = rng.below(largest_stock)
    if index % 2 == 0 { sealed(contents, stock) } else { openable(contents, stock) }
  })

  request_of(packs, depots + shops)
}

test "recipients of very different sizes are planned within the limit, whatever the stock" {
  var rng = random.new(u64(each(0..12)))
  request = lopsided_request(edit rng)
  expect_rules(request, share_out(request))
}

test "thousands of huge needs share their loose units within the limit" {
  var rng = random.new(1)
  recipients = List.filled_by(2000, _ => recipient_of(edit rng, 2, 10.pow(1 + rng.below(15))))
  request = request_of([], recipients, [10.pow(16), 10.pow(9)])
  expect_rules(request, share_out(request))
}

test "opening to fit isn't slowed by the number of packs that may be opened" {
  var rng = random.new(1)
  stock = each(10.pow(12), 10.pow(15))
  packs = List.filled_by(20, index => {
    contents = List.filled_by(4, _ => Count(rng.below(7)))
    if index % 4 == 0 { sealed(contents, 500) } else { openable(contents, stock) }
  })

  request = request_of(packs, List.filled_by(1000, _ => recipient_of(edit rng, 4, 10.pow(12))))
  expect_rules(request, share_out(request, :to_fit))
}
