// Examples of opening to fit.

import mixedpacks { Count, Plan, Request, share_out }
import ./rules { expect_rules }
import ./samples { needing, openable, request_of, sealed }

fn fitted(request: Request) -> Plan {
  plan = share_out(request, opening: :to_fit)
  expect_rules(request, plan)
  plan
}

fn packs_sent(plan: Plan) -> List<List<Count>> { plan.shipments.map(shipment => shipment.packs) }

fn loose_sent(plan: Plan) -> List<List<Count>> { plan.shipments.map(shipment => shipment.loose) }

test "a box is opened for three schools, but only if that's asked for" {
  request = request_of([openable([100], 1)], List.filled(3, needing([34])))
  plan = fitted(request)
  expect plan.opened == [1] and loose_sent(plan) == [[34], [33], [33]]
  expect packs_sent(share_out(request)) == [[1], [0], [0]]
}

test "mixed packs are opened for recipients that each need one kind" {
  plan = fitted(request_of([openable([6, 6], 2)], [needing([12, 0]), needing([0, 12])]))
  expect plan.opened == [2] and loose_sent(plan) == [[12, 0], [0, 12]]
}

test "sealed packs are placed first, and count when the pool is divided" {
  plan = fitted(request_of([openable([8], 1), sealed([6], 1)], [needing([10]), needing([10])]))
  expect packs_sent(plan) == [[0, 1], [0, 0]] and loose_sent(plan) == [[1], [7]]
}

test "a caller that doesn't ask can still take a request apart, and pass share_out by name" {
  Request { kinds, packs, recipients, loose } = request_of([openable([5], 1)], [needing([4])])
  plans = [Request { kinds, packs, recipients, loose }].map(share_out)
  expect packs_sent(plans[0]) == [[1]]
}
