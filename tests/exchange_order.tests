// When several recipients want an exchange that only some can have, the worst covered gets it.

import mixedpacks { Count, Need, Opening, PackType, Recipient, Request, share_out }
import random
import ../src/exchanges
import ../src/ledger { Ledger }
import ../src/market { Market }
import ./exchange_model { exchanged, placed }
import ./model { ints, is_better, plus, units_in, worst_covered }
import ./outcomes { penalties }
import ./samples {
  contested_request, needing, request_of, sealed, small_requests, with_units_on_hand,
}

test "the last pack in stock is traded to the worst covered" {
  // Serving gives each a 5 and a 3, and leaves one 3. No pack has the second kind.
  packs = [sealed([5, 0], 2), sealed([3, 0], 3)]
  (better, worse) = (Recipient("better", [6, 1], 9, 1), Recipient("worse", [6, 2], 9, 1))
  expect share_out(request_of(packs, [better, worse])).shipments[1].packs == [0, 2]
  expect share_out(request_of(packs, [worse, better])).shipments[0].packs == [0, 2]
}

test "a run of packs that are passed on doesn't all go to the best covered" {
  packs = [sealed([2, 1, 2], 5), sealed([5, 0, 0], 20), sealed([3, 0, 2], 20)]
  twins = List.filled(2, needing([40, 40, 100], 0))
  request = request_of(packs, twins + [needing([20, 50, 60], 0), needing([100, 20, 0], 0)])
  expect share_out(request, each(Opening.all)).shipments[3].packs[1] <= 17
}

test "one that has just swapped is in line for a pack that's passed on" {
  packs = [sealed([2, 1, 1], 1), sealed([0, 2, 2], 1), sealed([0, 4, 0], 1), sealed([0, 0, 1], 1)]
  recipients = [needing([0, 1, 1]), needing([0, 3, 3]), needing([0, 5, 2])]
  expect penalties(share_out(request_of(packs, recipients), each(Opening.all))) == [2, 4, 4]
}

test "one that has just made an exchange is in line for the next swap" {
  packs = [sealed([2, 1], 1), sealed([1, 4], 3), sealed([0, 3], 2), sealed([1, 3], 2)]
  recipients = [needing([3, 7]), needing([7, 9]), needing([1, 6]), needing([1, 4])]
  expect penalties(share_out(request_of(packs, recipients), each(Opening.all))) == [4, 6, 0, 2]
}

test "every pack ends where the plain model puts it" (seed: u64) {
  var rng = random.new(seed)
  contested = List.filled_by(3, _ => contested_request(edit rng))
  later = with_units_on_hand(contested_request(edit rng), edit rng)
  for request in contested + [later] + small_requests(seed) {
    expect share_out(request).shipments.map(shipment => ints(shipment.packs)) == placed(request)
  }
}

// Where the pack that everyone wants comes from.
type Source = stock | swap | passed_on

// It does as well with a plain pack as with a prized one.
fn easygoing(packs: Count) -> Recipient {
  plain_need = Need { units: packs, shortage_penalty: 2, surplus_penalty: 0 }
  prized_need = Need { units: 2 * packs, shortage_penalty: 1, surplus_penalty: 0 }
  Recipient { name: "easygoing", needs: [plain_need, prized_need], surplus_limit: 0 }
}

// Three rivals would each like several prized packs. Unless those are in stock, a fourth recipient
// has them all. Returns the request, and the packs that each recipient starts with.
fn contest(edit rng: random.Rng, source: Source) -> (Request, List<List<Int>>) {
  supply = 1 + rng.below(6)
  plain_needs = List.filled_by(3, _ => 1 + rng.below(4))
  var recipients = plain_needs.map(need => Recipient("rival", [need, 2 + rng.below(9)], 3, 1))
  var held: List<List<Int>> =
    plain_needs.map(need => [if source is :passed_on { 0 } else { need }, 0])
  if source is not :stock {
    recipients.push(easygoing(supply))
    held.push([0, supply])
  }

  plain_stock = if source is :passed_on { supply } else { plain_needs.sum() }
  (request_of([sealed([1, 0], plain_stock), sealed([0, 2], supply)], recipients), held)
}

fn ledger_with(request: Request, held: [List<Int>]) -> Ledger {
  var ledger = Ledger(request)
  for who, packs in held {
    for pack, count in packs {
      for _ in 0..count { ledger.send(who, pack) }
    }
  }

  ledger
}

fn market_of(ledger: Ledger) -> Market {
  var market = Market(ledger)
  for who in ledger.recipients() { market.relist(ledger, who) }
  market
}

test "each scarce exchange goes to whoever is then worst covered" (seed: u64) {
  var rng = random.new(seed)
  for source in Source.all {
    (request, held) = contest(edit rng, source)
    var ledger = ledger_with(request, held), market = market_of(ledger)
    _ = exchanges.exchange(edit ledger, edit market)

    expect ledger.holdings.map(holding => ints(holding.packs)) == exchanged(request, held)
  }
}

test "the stock is traded to the worst covered, whichever pack it would give up" {
  packs = [sealed([2, 2], 8), sealed([1, 0], 10), sealed([0, 1], 10)]
  request = request_of(packs, [needing([20, 20]), needing([40, 40])])
  held: List<List<Int>> = each([[0, 10, 0], [0, 0, 10]], [[0, 0, 10], [0, 10, 0]])
  var ledger = ledger_with(request, held), market = market_of(ledger)
  expect exchanges.exchange(edit ledger, edit market)
  expect ledger.holdings.map(holding => holding.packs[0]) == [2, 6]
}

test "a trade takes a pack from the stock before it takes one from another recipient" {
  packs = [sealed([1, 0], 1), sealed([1, 1], 2)]
  request = request_of(packs, [Recipient("keen", [1, 1], 1, 0), Recipient("willing", [1, 0], 1, 0)])
  var ledger = ledger_with(request, [[1, 0], [0, 1]]), market = market_of(ledger)
  expect exchanges.exchange(edit ledger, edit market)
  expect ledger.holdings[0].packs == [0, 1] and ledger.holdings[1].packs == [0, 1]
}

test "a pack that a trade frees goes to a recipient with nothing, in any order of pack types" {
  packs = [sealed([3, 1, 0], 2), sealed([5, 0, 0], 1), sealed([0, 0, 2], 1)]
  recipients = [
    Recipient("A", [6, 2, 0], 9, 1, 2),
    Recipient("B", [5, 0, 2], 3, 1, 0),
    needing([5, 0, 0], 0),
  ]
  order = each([0, 1, 2], [0, 2, 1], [1, 0, 2], [1, 2, 0], [2, 0, 1], [2, 1, 0])
  plan = share_out(request_of(order.map(pack => packs[pack]), recipients))
  for who, expected in [[2, 0, 0], [0, 0, 1], [0, 1, 0]] {
    expect plan.shipments[who].packs == order.map(pack => expected[pack])
  }
}

// Serving gives every prized pack to a holder that then trades it in. Three rivals want those, and
// may have been served fillers that they'd gladly trade for them. A passer would take one too, so
// as to pass its own pack on. The pack types are in any order.
fn freeing_request(edit rng: random.Rng) -> Request {
  freed = 1 + rng.below(4)
  rivals = List.filled_by(3, _ => {
    Recipient("rival", [5 + 5 * rng.below(3), 0, 2 * rng.below(3), 0], 1 + rng.below(3), 1, 0)
  })

  bystanders = [
    Recipient("passer", [5, 0, 0, 5], 2, 1, 0),
    Recipient("taker", [0, 0, 0, 5], 1, 1, 0),
  ]
  holders = List.filled(freed, Recipient("holder", [6, 2, 0, 0], 9, 1, 2))
  var packs: List<PackType> = [
    PackType { ..sealed([5, 0, 0, 0], freed), name: "prized" },
    sealed([3, 1, 0, 0], 2 * freed),
    sealed([0, 0, 2, 0], rng.below(5)),
    sealed([0, 0, 0, 5], rng.below(2)),
  ]

  rng.shuffle(edit packs)
  request_of(packs, rivals + bystanders + holders)
}

test "freed packs go to the worst covered, whichever exchange wants them" (seed: u64) {
  var rng = random.new(seed)
  request = freeing_request(edit rng)
  freed = request.packs.find_where(pack => pack.name == "prized") else panic("it's listed")
  contents = request.packs[freed].contents
  var units = model.served(request).map(packs => units_in(request, packs))
  plan = share_out(request)
  for _ in 0..request.packs[freed].stock {
    winner = worst_covered(request, units, who => {
      is_better(request.recipients[who], units[who], plus(units[who], contents))
    }) else panic("more are wanted than are freed")

    // A later exchange may move the pack again, but not so as to hurt the winner.
    units[winner] = plus(units[winner], contents)
    expect plan.shipments[winner].penalty
      <= model.penalty(request.recipients[winner], units[winner])
  }
}
