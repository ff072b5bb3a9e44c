// A large recipient can take thousands of rounds of exchanges to settle, and those mustn't each
// cost a look at everyone else. These tests rely on the limit on a test's steps, which is the same
// on every machine, so don't give them a `set_time_limit`.

import mixedpacks { share_out }
import ./samples { needing, request_of, sealed }

test "a depot that settles slowly isn't slowed by thousands of shops" {
  packs = [sealed([1, 2], 1_000_000), sealed([1, 1], 1_000_000)]
  shops = List.filled(5000, needing([5, 8], 3))
  plan = share_out(request_of(packs, [needing([200_000, 200_000], 3)] + shops))
  expect plan.shipments.all(shipment => shipment.penalty == 0)
}
