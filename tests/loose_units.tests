import mixedpacks { Count, Need, Recipient, Request, share_out }
import ./samples { needing, openable, request_of, sealed }

fn loose_sent(request: Request) -> List<List<Count>> {
  share_out(request).shipments.map(shipment => shipment.loose)
}

test "whole packs go first, and one is opened for the rest" {
  plan = share_out(request_of([openable([4, 2], 5)], [needing([9, 5], 0)]))
  shipment = plan.shipments[0]
  expect shipment.packs == [2] and shipment.loose == [1, 1] and shipment.penalty == 0
  expect plan.opened == [1] and plan.packs_left == [2] and plan.loose_left == [3, 1]
}

test "a sealed-only pack stays closed, however great the need" {
  plan = share_out(request_of([sealed([4], 5)], [Recipient("clinic", [3], 1_000_000, 0, 0)]))
  expect plan.opened == [0] and plan.packs_left == [5] and plan.shipments[0].shortage == [3]
}

test "units that are already loose are used before a pack is opened" {
  plan = share_out(request_of([openable([9], 1)], [needing([2], 0)], [3]))
  expect plan.opened == [0] and plan.loose_left == [1]
}

test "scarce loose units go to the worst covered" {
  expect loose_sent(request_of([], [needing([10]), needing([30])], [20])) == [[5], [15]]

  // The first recipient already has 4 of its 6 in a pack.
  recipients = [needing([6], 0), needing([3], 0)]
  expect loose_sent(request_of([sealed([4], 1)], recipients, [2])) == [[0], [2]]
}

test "a recipient's turn goes to the kind that costs it most to lack" {
  cheap = Need { units: 1, shortage_penalty: 1, surplus_penalty: 0 }
  first = Recipient {
    name: "first",
    needs: [cheap, Need { ..cheap, shortage_penalty: 9 }],
    surplus_limit: 0,
  }

  expect loose_sent(request_of([], [first, needing([1, 1])], [1, 1])) == [[0, 1], [1, 0]]
}

test "nothing is opened for a shortage that costs nothing" {
  expect share_out(request_of([openable([4], 1)], [Recipient("shop", [3], 0, 0)])).opened == [0]
}

test "the pack that's opened is the one that leaves the least over" {
  packs = [openable([2, 0, 2], 1), openable([2, 2, 0], 1)]
  plan = share_out(request_of(packs, [needing([2, 0, 0], 0), needing([0, 2, 0], 0)]))
  expect plan.opened == [0, 1] and plan.loose_left == [0, 0, 0]
}

test "a pack stays closed if one that's opened later covers for it" {
  plan = share_out(request_of([openable([2, 0], 1), openable([5, 5], 1)], [needing([1, 1], 0)]))
  expect plan.opened == [0, 1] and plan.loose_left == [4, 4]
}

test "a huge need is shared out in portions of a thousandth" {
  billion = 1_000_000_000
  recipients = [needing([billion, 0], 0), needing([3 * billion, 0], 0)]
  plan = share_out(request_of([openable([1, 1], 2 * billion)], recipients))
  expect plan.opened == [2 * billion]
  expect plan.shipments[0].loose == [billion / 2, 0]
    and plan.shipments[1].loose == [3 * billion / 2, 0]
}
