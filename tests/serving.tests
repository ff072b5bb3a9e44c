import mixedpacks { Need, Recipient, Request, share_out }
import random
import ../src/ledger { Ledger }
import ../src/market { Market }
import ../src/serving
import ./model
import ./outcomes { packs_sent }
import ./samples { needing, openable, request_of, sealed, small_clinic, small_requests }

fn served(request: Request) -> List<List<Int>> {
  var ledger = Ledger(request), market = Market(ledger)
  serving.serve(edit ledger, edit market)
  ledger.holdings.map(holding => holding.packs.map(count => Int(count)))
}

test "a plan gives the packs, the units, the shortage, the surplus and what's left" {
  plan = share_out(request_of([sealed([2, 1], 9)], [needing([3, 3], 1)]))
  shipment = plan.shipments[0]
  expect shipment.packs == [2] and shipment.units == [4, 2] and plan.packs_left == [7]
  expect shipment.shortage == [0, 1] and shipment.surplus == [1, 0] and shipment.penalty == 3
}

test "a request that's refused gives no plan" {
  expect share_out(request_of([sealed([1], 1)], [needing([1, 1])])) fails :contents_mismatch(_)
}

test "scarce packs are shared in proportion to need" {
  expect served(request_of([sealed([1], 20)], [needing([10]), needing([30])])) == [[5], [15]]
}

test "a sack of rice in grams doesn't outweigh every box of vaccines" {
  packs = [sealed([25_000, 0], 3), sealed([0, 50], 10)]
  plan = share_out(request_of(packs, List.filled(2, small_clinic())))
  expect packs_sent(plan) == [[2, 3], [1, 7]]
}

test "listing a need that costs nothing to lack wins no more packs" {
  pens = Need { units: 10, shortage_penalty: 2, surplus_penalty: 1 }
  padding = Need { units: 1000, shortage_penalty: 0, surplus_penalty: 1 }
  padded = Recipient { name: "padded", needs: [pens, padding], surplus_limit: 0 }
  plan = share_out(request_of([sealed([1, 0], 10)], [padded, needing([10, 0], 0)]))
  expect packs_sent(plan) == [[5], [5]]
}

// Adds a kind that nobody stocks, so that it can't affect a tie between packs. Some recipients pay
// nothing to lack it.
fn with_flour(take request: Request, seed: u64, units_in_a_kilo: Int) -> Request {
  var rng = random.new(seed)
  request.kinds.push("flour")
  if not request.loose.is_empty() { request.loose.push(0) }
  for edit pack in request.packs { pack.contents.push(0) }
  for edit recipient in request.recipients {
    recipient.needs.push(Need {
      units: rng.below(10) * units_in_a_kilo,
      shortage_penalty: rng.below(3) * 10 / units_in_a_kilo,
      surplus_penalty: 0,
    })
  }

  request
}

test "the unit that a kind is counted in doesn't change who gets the packs" (seed: u64) {
  for request in small_requests(seed) {
    in_kilos = share_out(with_flour(request, seed, 1))
    in_tenths = share_out(with_flour(request, seed, 10))
    expect packs_sent(in_kilos) == packs_sent(in_tenths)
  }
}

test "a pack that leaves the penalty as it was stays in stock" {
  expect served(request_of([sealed([3], 1)], [needing([1])])) == [[0]]
  expect served(request_of([sealed([3], 1)], [Recipient("keen", [1], 3, 1)])) == [[1]]
}

test "a sealed-only pack goes before an equal one that could be opened" {
  expect served(request_of([openable([2], 1), sealed([2], 1)], [needing([2])])) == [[0, 1]]
}

test "serving agrees with the plain model" (seed: u64) {
  for request in small_requests(seed) { expect served(request) == model.served(request) }
}
