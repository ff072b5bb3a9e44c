import mixedpacks { Count, Recipient, Request, share_out }
import ./samples { needing, request_of, sealed }

fn packs_sent(request: Request) -> List<List<Count>> {
  share_out(request).shipments.map(shipment => shipment.packs)
}

test "a pack that later ones made useless is taken back" {
  // The mixed pack is the best first choice, but the other two then cover everything.
  packs = [sealed([2, 2], 1), sealed([3, 0], 1), sealed([0, 3], 1)]
  expect packs_sent(request_of(packs, [Recipient("shop", [3, 3], 1, 0)])) == [[0, 1, 1]]
}

test "a pack is traded for one in stock that fits better" {
  // Serving gives 5 and 3, which is 2 too many.
  packs = [sealed([5], 1), sealed([3], 2)]
  expect packs_sent(request_of(packs, [Recipient("shop", [6], 9, 1)])) == [[0, 2]]
}

test "a pack that's traded in goes to someone else who needs it" {
  packs = [sealed([5, 0], 1), sealed([3, 1], 2)]
  first = Recipient("first", [6, 2], 9, 1)
  expect packs_sent(request_of(packs, [first, needing([5, 0], 0)])) == [[0, 2], [1, 0]]
}
