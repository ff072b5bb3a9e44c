// Examples of whole plans, in which several recipients want an exchange that only some can have.

import mixedpacks { Opening, Recipient, share_out }
import ./outcomes { packs_sent, penalties, planned }
import ./samples { needing, request_of, sealed }

test "the last pack in stock is traded to the worst covered" {
  // Serving gives each a 5 and a 3, and leaves one 3. No pack has the second kind.
  packs = [sealed([5, 0], 2), sealed([3, 0], 3)]
  (better, worse) = (Recipient("better", [6, 1], 9, 1), Recipient("worse", [6, 2], 9, 1))
  expect share_out(request_of(packs, [better, worse])).shipments[1].packs == [0, 2]
  expect share_out(request_of(packs, [worse, better])).shipments[0].packs == [0, 2]
}

test "a run of packs that are passed on doesn't all go to the best covered" {
  packs = [sealed([2, 1, 2], 5), sealed([5, 0, 0], 20), sealed([3, 0, 2], 20)]
  twins = List.filled(2, needing([40, 40, 100], 0))
  request = request_of(packs, twins + [needing([20, 50, 60], 0), needing([100, 20, 0], 0)])
  expect share_out(request, each(Opening.all)).shipments[3].packs[1] <= 17
}

test "one that has just swapped is in line for a pack that's passed on" {
  packs = [sealed([2, 1, 1], 1), sealed([0, 2, 2], 1), sealed([0, 4, 0], 1), sealed([0, 0, 1], 1)]
  recipients = [needing([0, 1, 1]), needing([0, 3, 3]), needing([0, 5, 2])]
  expect penalties(share_out(request_of(packs, recipients), each(Opening.all))) == [2, 4, 4]
}

test "one that has just made an exchange is in line for the next swap" {
  packs = [sealed([2, 1], 1), sealed([1, 4], 3), sealed([0, 3], 2), sealed([1, 3], 2)]
  recipients = [needing([3, 7]), needing([7, 9]), needing([1, 6]), needing([1, 4])]
  expect penalties(share_out(request_of(packs, recipients), each(Opening.all))) == [4, 6, 0, 2]
}

test "a pack that a trade frees goes to a recipient with nothing, in any order of pack types" {
  packs = [sealed([3, 1, 0], 2), sealed([5, 0, 0], 1), sealed([0, 0, 2], 1)]
  recipients = [
    Recipient("A", [6, 2, 0], 9, 1, 2),
    Recipient("B", [5, 0, 2], 3, 1, 0),
    needing([5, 0, 0], 0),
  ]
  order = each([0, 1, 2], [0, 2, 1], [1, 0, 2], [1, 2, 0], [2, 0, 1], [2, 1, 0])
  plan = share_out(request_of(order.map(pack => packs[pack]), recipients))
  for who, expected in [[2, 0, 0], [0, 0, 1], [0, 1, 0]] {
    expect plan.shipments[who].packs == order.map(pack => expected[pack])
  }
}

test "of two holders that would swap their one pack at no loss, the worse covered does" {
  recipients = [needing([0, 1]), needing([0, 4]), needing([1, 2])]
  plan = planned(request_of([sealed([0, 2], 3), sealed([1, 1], 1)], recipients), each(Opening.all))
  expect packs_sent(plan) == [[1, 0], [2, 0], [0, 1]] and penalties(plan) == [1, 0, 2]
}

test "of two holders that could pass a pack on, the one that gains by it does" {
  recipients = [needing([4, 2]), needing([0, 3]), needing([2, 4], 0)]
  plan = planned(request_of([sealed([1, 2], 2), sealed([2, 1], 3)], recipients), each(Opening.all))
  expect packs_sent(plan) == [[0, 2], [1, 0], [1, 0]] and penalties(plan) == [0, 3, 6]
  expect plan.packs_left == [0, 1]
}
