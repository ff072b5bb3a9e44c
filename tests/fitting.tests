// Examples of opening to fit.

import mixedpacks { Recipient, Request, share_out }
import ./outcomes { loose_sent, packs_sent, penalties, planned, units_sent }
import ./samples { needing, openable, request_of, sealed }

test "a box is opened for three schools, but only if that's asked for" {
  request = request_of([openable([100], 1)], List.filled(3, needing([34])))
  plan = planned(request, :to_fit)
  expect plan.opened == [1] and loose_sent(plan) == [[34], [33], [33]]
  expect packs_sent(share_out(request)) == [[1], [0], [0]]
}

test "mixed packs are opened for recipients that each need one kind" {
  plan = planned(request_of([openable([6, 6], 2)], [needing([12, 0]), needing([0, 12])]), :to_fit)
  expect plan.opened == [2] and loose_sent(plan) == [[12, 0], [0, 12]]
}

test "sealed packs are placed first, and count when the pool is divided" {
  packs = [openable([8], 1), sealed([6], 1)]
  plan = planned(request_of(packs, [needing([10]), needing([10])]), :to_fit)
  expect packs_sent(plan) == [[0, 1], [0, 0]] and loose_sent(plan) == [[1], [7]]
}

test "sealed packs go back if spare units can replace them" {
  plan = planned(request_of([sealed([5], 2)], [needing([3]), needing([4])], [7]), :to_fit)
  expect loose_sent(plan) == [[3], [4]] and plan.packs_left == [2]
}

test "with too few spare units for both, the one listed first gives its pack back" {
  plan = planned(request_of([sealed([5], 2)], [needing([3]), needing([4])], [6]), :to_fit)
  expect packs_sent(plan) == [[0], [1]] and loose_sent(plan) == [[3], [0]]
  expect plan.packs_left == [1] and plan.loose_left == [3]
}

test "a pack whose surplus costs nothing doesn't go back" {
  recipients = [Recipient("easy", [3], 2, 0), needing([4])]
  plan = planned(request_of([sealed([5], 2)], recipients, [6]), :to_fit)
  expect packs_sent(plan) == [[1], [0]] and loose_sent(plan) == [[0], [4]]
  expect plan.packs_left == [1] and plan.loose_left == [2]
}

test "no pack goes back while anyone goes short, even of another kind" {
  recipients = [needing([3, 0]), needing([0, 2])]
  short = planned(request_of([sealed([5, 0], 1)], recipients, [9, 1]), :to_fit)
  expect packs_sent(short) == [[1], [0]] and loose_sent(short) == [[0, 0], [0, 1]]
  expect short.loose_left == [9, 0]

  enough = planned(request_of([sealed([5, 0], 1)], recipients, [9, 2]), :to_fit)
  expect loose_sent(enough) == [[3, 0], [0, 2]]
  expect enough.packs_left == [1] and enough.loose_left == [6, 0]
}

test "a shortage that costs nothing doesn't keep a pack out, and isn't replaced" {
  var recipient = needing([3, 9])
  recipient.needs[1].shortage_penalty = 0
  plan = planned(request_of([sealed([5, 2], 1)], [recipient], [3, 1]), :to_fit)
  expect loose_sent(plan) == [[3, 0]] and plan.packs_left == [1]
}

test "packs of one type go back for as long as they qualify" {
  packs = [sealed([2, 1], 4)]
  expect packs_sent(planned(request_of(packs, [needing([8, 1])], [8, 0]), :to_fit)) == [[1]]
  expect packs_sent(planned(request_of(packs, [needing([8, 1])], [5, 0]), :to_fit)) == [[2]]
}

test "a portion travels in whole packs where it can" {
  recipients = [needing([50, 50], 0), needing([4, 4], 0)]
  plan = planned(request_of([openable([10, 10], 5)], recipients), :to_fit)
  expect packs_sent(plan) == [[4], [0]] and loose_sent(plan) == [[6, 6], [4, 4]]
  expect plan.opened == [1]
}

test "a recipient can get sealed packs, a whole pack from the pool and loose units" {
  recipients = [needing([30], 0), needing([5], 0)]
  plan = planned(request_of([openable([10], 2), sealed([6], 2)], recipients), :to_fit)
  expect packs_sent(plan) == [[1, 2], [0, 0]] and loose_sent(plan) == [[5], [5]]
  expect plan.opened == [1, 0] and plan.packs_left == [0, 0] and plan.loose_left == [0]
}

test "a sealed pack that went back can carry another recipient's portion" {
  packs = [openable([2], 4), openable([5], 2), sealed([5], 1)]
  plan = planned(request_of(packs, [Recipient("keen", [4], 9, 1), needing([7])]), :to_fit)
  expect packs_sent(plan) == [[2, 0, 0], [1, 0, 1]] and loose_sent(plan) == [[0], [0]]
  expect plan.opened == [0, 0, 0] and plan.packs_left == [1, 2, 0]
}

test "a smaller pack that may be opened is served first by default, and shared if opening to fit" {
  recipients = [Recipient("A", [4], 1, 1), Recipient("B", [2], 1, 1, 0)]
  request = request_of([sealed([5], 3), openable([3], 1)], recipients)
  whole = planned(request)
  expect packs_sent(whole) == [[0, 1], [0, 0]] and loose_sent(whole) == [[0], [0]]

  fitted = planned(request, :to_fit)
  expect packs_sent(fitted) == [[1, 0], [0, 0]] and loose_sent(fitted) == [[0], [2]]
  expect fitted.loose_left == [1]
}

test "placing the sealed packs first can spoil a plan that's perfect by default" {
  packs = [sealed([5, 5], 1), openable([10, 0], 1)]
  request = request_of(packs, [needing([10, 0]), needing([5, 5])])
  expect units_sent(planned(request)) == [[10, 0], [5, 5]]

  fitted = planned(request, :to_fit)
  expect packs_sent(fitted) == [[1, 0], [0, 0]] and loose_sent(fitted) == [[5, 0], [5, 0]]
  expect fitted.opened == [0, 1] and penalties(fitted) == [5, 10]
}

test "a sealed pack that went back isn't traded for, even if it's an exact fit" {
  recipients = [Recipient("keen", [2], 9, 1), needing([4])]
  request = request_of([sealed([4], 1), sealed([7], 1)], recipients, [2])
  expect packs_sent(planned(request)) == [[1, 0], [0, 1]]

  fitted = planned(request, :to_fit)
  expect packs_sent(fitted) == [[0, 0], [0, 1]] and loose_sent(fitted) == [[2], [0]]
  expect fitted.packs_left == [1, 0]
}

test "a pack with no units carries no portion" {
  packs = [openable([0], Int.max_value()), sealed([0], Int.max_value())]
  plan = planned(request_of(packs, [needing([5])], [5]), :to_fit)
  expect plan.packs_left == [Int.max_value(), Int.max_value()] and loose_sent(plan) == [[5]]
}

test "10^16 packs that may be opened are shared within the time limit" {
  recipients = [needing([10.pow(17)]), needing([3 * 10.pow(17)])]
  plan = planned(request_of([openable([10], 10.pow(16))], recipients), :to_fit)
  expect packs_sent(plan) == [[25 * 10.pow(14)], [75 * 10.pow(14)]] and plan.opened == [0]
}

test "a caller that doesn't ask can still take a request apart, and pass share_out by name" {
  Request { kinds, packs, recipients, loose } = request_of([openable([5], 1)], [needing([4])])
  plans = [Request { kinds, packs, recipients, loose }].map(share_out)
  expect packs_sent(plans[0]) == [[1]]
}
