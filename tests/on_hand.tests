// Recipients that already have some units.

import mixedpacks { Count, Need, Opening, Recipient }
import ./outcomes { packs_sent, penalties, planned, units_sent }
import ./samples { having, needing, openable, request_of, sealed, small_clinic }

test "units on hand count toward the need, and aren't part of the shipment" {
  plan = planned(request_of([sealed([5], 3)], [having(needing([12]), [7])]))
  shipment = plan.shipments[0]
  expect shipment.packs == [1] and shipment.units == [5] and plan.packs_left == [2]
  expect shipment.shortage == [0] and shipment.surplus == [0] and shipment.penalty == 0
}

test "a shop that has most of its need doesn't take the last pack from one that has nothing" {
  packs = [sealed([10], 1)]
  plan = planned(request_of(packs, [having(needing([100]), [80]), needing([10])]))
  expect units_sent(plan) == [[0], [10]]
  expect plan.shipments[0].shortage == [20] and plan.shipments[0].penalty == 40
  expect units_sent(planned(request_of(packs, [needing([20]), needing([10])]))) == [[10], [0]]
}

test "units on hand count in a recipient's share when loose units are divided" {
  plan = planned(request_of([], [having(needing([20]), [10]), needing([10])], [10]))
  expect units_sent(plan) == [[3], [7]]
}

test "a pack and the units on hand can make a surplus together" {
  plan = planned(request_of([sealed([5, 5], 1)], [having(needing([6, 5]), [3, 0])]))
  shipment = plan.shipments[0]
  expect shipment.packs == [1] and shipment.surplus == [2, 0] and shipment.penalty == 2
}

test "in coverage, a unit on hand is weighed by its shortage penalty" {
  cheap = Need { units: 10, shortage_penalty: 1, surplus_penalty: 1 }
  costly = Need { ..cheap, shortage_penalty: 9 }
  shop = Recipient { name: "shop", needs: [costly, cheap], surplus_limit: none }
  plan = planned(request_of([sealed([2, 2], 1)], [having(shop, [5, 0]), having(shop, [0, 8])]))
  expect units_sent(plan) == [[0, 0], [2, 2]] and penalties(plan) == [55, 72]
}

test "having one kind on hand can cost a recipient all of another" {
  clinics = [having(small_clinic(), [50_000, 0]), small_clinic()]
  plan = planned(request_of([sealed([0, 50], 10)], clinics), each(Opening.all))
  expect packs_sent(plan) == [[0], [10]] and penalties(plan) == [50_000, 50_000]
}

test "a box goes whole to the school that has nothing, or is opened to level all three" {
  school = needing([50])
  request = request_of([openable([100], 1)], [having(school, [30]), having(school, [10]), school])
  whole = planned(request).shipments[2]
  expect whole.packs == [1] and whole.surplus == [50]

  fitted = planned(request, :to_fit)
  expect fitted.opened == [1] and units_sent(fitted) == [[17], [37], [46]]
}

test "a sealed pack goes back if spare units and those on hand meet the need" {
  request = request_of([sealed([5], 1)], [having(needing([10]), [7])], [3])
  plan = planned(request)
  expect plan.shipments[0].packs == [1] and plan.shipments[0].surplus == [2]
  expect plan.loose_left == [3]

  fitted = planned(request, :to_fit)
  expect fitted.shipments[0].loose == [3] and fitted.packs_left == [1]
}

test "packs are opened only for what the units on hand leave short" {
  recipients = [having(needing([6]), [6]), having(needing([6]), [5])]
  plan = planned(request_of([openable([4], 2)], recipients))
  expect units_sent(plan) == [[0], [1]] and penalties(plan) == [0, 0]
  expect plan.opened == [1] and plan.packs_left == [1] and plan.loose_left == [3]
}

test "the second delivery in README.md differs from one whose needs were reduced by hand" {
  packs = [sealed([10], 2)]
  shops = [having(needing([100]), [70]), having(needing([20]), [2])]
  expect units_sent(planned(request_of(packs, shops))) == [[0], [20]]
  expect units_sent(planned(request_of(packs, [needing([30]), needing([18])]))) == [[10], [10]]
}

test "a surplus on hand is reported, and isn't passed to a recipient that lacks it" {
  plan = planned(request_of([], [having(needing([2]), [9]), needing([4])]), each(Opening.all))
  expect units_sent(plan) == [[0], [0]] and plan.loose_left == [0]
  expect plan.shipments[0].surplus == [7] and penalties(plan) == [7, 8]
}

test "a surplus on hand doesn't count in coverage, but its penalty settles a tie" {
  recipients = [having(needing([4, 4]), [4, 0]), having(needing([4, 4]), [99, 0])]
  expect units_sent(planned(request_of([sealed([0, 4], 1)], recipients))) == [[0, 0], [0, 4]]
}

test "a surplus on hand counts toward the limit, whatever its kind" {
  (limit, sent) = each((3, 0), (4, 1))
  request = request_of([sealed([0, 5], 1)], [having(needing([2, 4], Count(limit)), [5, 0])])
  expect planned(request, each(Opening.all)).shipments[0].packs == [sent]
}

test "a recipient that's over its limit already gets only what adds no surplus" {
  packs = [sealed([1, 9], 1), sealed([0, 4], 3)]
  request = request_of(packs, [having(needing([2, 11], 1), [5, 0])], [9, 1])
  shipment = planned(request, each(Opening.all)).shipments[0]
  expect shipment.packs == [0, 2] and shipment.loose == [0, 1] and shipment.surplus == [3, 0]
}
