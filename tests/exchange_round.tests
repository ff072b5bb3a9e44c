// Runs one round of exchanges on a ledger that's set up by hand, without any serving.

import mixedpacks { Count, Need, Recipient, Request }
import random
import ../src/exchanges
import ../src/ledger { Ledger }
import ../src/market { Market }
import ./exchange_model { exchanged }
import ./model { ints }
import ./samples { needing, request_of, sealed }

// Where the pack that everyone wants comes from.
type Source = stock | swap | passed_on

// It does as well with a plain pack as with a prized one.
fn easygoing(packs: Count) -> Recipient {
  plain_need = Need { units: packs, shortage_penalty: 2, surplus_penalty: 0 }
  prized_need = Need { units: 2 * packs, shortage_penalty: 1, surplus_penalty: 0 }
  Recipient { name: "easygoing", needs: [plain_need, prized_need], surplus_limit: 0 }
}

// Three rivals would each like several prized packs. Unless those are in stock, a fourth recipient
// has them all. Returns the request, and the packs that each recipient starts with.
fn contest(edit rng: random.Rng, source: Source) -> (Request, List<List<Int>>) {
  supply = 1 + rng.below(6)
  plain_needs = List.filled_by(3, _ => 1 + rng.below(4))
  var recipients = plain_needs.map(need => Recipient("rival", [need, 2 + rng.below(9)], 3, 1))
  var held: List<List<Int>> =
    plain_needs.map(need => [if source is :passed_on { 0 } else { need }, 0])
  if source is not :stock {
    recipients.push(easygoing(supply))
    held.push([0, supply])
  }

  plain_stock = if source is :passed_on { supply } else { plain_needs.sum() }
  (request_of([sealed([1, 0], plain_stock), sealed([0, 2], supply)], recipients), held)
}

fn ledger_with(request: Request, held: [List<Int>]) -> Ledger {
  var ledger = Ledger(request)
  for who, packs in held {
    for pack, count in packs {
      for _ in 0..count { ledger.send(who, pack) }
    }
  }

  ledger
}

fn market_of(ledger: Ledger) -> Market {
  var market = Market(ledger)
  market.relist(ledger, ledger.recipients())
  market
}

test "each scarce exchange goes to whoever is then worst covered" (seed: u64) {
  var rng = random.new(seed)
  for source in Source.all {
    (request, held) = contest(edit rng, source)
    var ledger = ledger_with(request, held), market = market_of(ledger)
    _ = exchanges.exchange(edit ledger, edit market)

    expect ledger.holdings.map(holding => ints(holding.packs)) == exchanged(request, held)
  }
}

test "the stock is traded to the worst covered, whichever pack it would give up" {
  packs = [sealed([2, 2], 8), sealed([1, 0], 10), sealed([0, 1], 10)]
  request = request_of(packs, [needing([20, 20]), needing([40, 40])])
  held: List<List<Int>> = each([[0, 10, 0], [0, 0, 10]], [[0, 0, 10], [0, 10, 0]])
  var ledger = ledger_with(request, held), market = market_of(ledger)
  expect exchanges.exchange(edit ledger, edit market)
  expect ledger.holdings.map(holding => holding.packs[0]) == [2, 6]
}

test "a trade takes a pack from the stock before it takes one from another recipient" {
  packs = [sealed([1, 0], 1), sealed([1, 1], 2)]
  request = request_of(packs, [Recipient("keen", [1, 1], 1, 0), Recipient("willing", [1, 0], 1, 0)])
  var ledger = ledger_with(request, [[1, 0], [0, 1]]), market = market_of(ledger)
  expect exchanges.exchange(edit ledger, edit market)
  expect ledger.holdings[0].packs == [0, 1] and ledger.holdings[1].packs == [0, 1]
}
