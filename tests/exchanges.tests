// Examples of whole plans, for each kind of exchange.

import mixedpacks { Opening, Recipient, share_out }
import ./outcomes { packs_sent, penalties, planned, units_sent }
import ./samples { needing, openable, request_of, sealed }

test "a pack that later ones made useless is taken back" {
  // The mixed pack is the best first choice, but the other two then cover everything.
  packs = [sealed([2, 2], 1), sealed([3, 0], 1), sealed([0, 3], 1)]
  expect packs_sent(share_out(request_of(packs, [Recipient("shop", [3, 3], 1, 0)]))) == [[0, 1, 1]]
}

test "a pack is traded for one in stock that fits better" {
  // Serving gives 5 and 3, which is 2 too many.
  packs = [sealed([5], 1), sealed([3], 2)]
  expect packs_sent(share_out(request_of(packs, [Recipient("shop", [6], 9, 1)]))) == [[0, 2]]
}

test "a pack that's traded in goes to someone else who needs it" {
  packs = [sealed([5, 0], 1), sealed([3, 1], 2)]
  first = Recipient("first", [6, 2], 9, 1)
  expect packs_sent(share_out(request_of(packs, [first, needing([5, 0], 0)]))) == [[0, 2], [1, 0]]
}

test "two recipients swap packs when one gains and the other loses nothing" {
  packs = [sealed([2, 0], 1), sealed([1, 1], 1)]
  recipients = [needing([9, 9]), needing([2, 0])]
  expect packs_sent(share_out(request_of(packs, recipients))) == [[0, 1], [1, 0]]
}

test "a pack is passed on when its holder does as well with one from the stock" {
  packs = [sealed([2, 0], 1), sealed([1, 1], 2)]
  recipients = [needing([2, 1], 0), needing([2, 0], 0)]
  expect packs_sent(share_out(request_of(packs, recipients))) == [[0, 1], [1, 0]]
}

test "nobody is made worse off to help someone else more" {
  packs = [sealed([3, 0], 1), sealed([1, 1], 1)]
  recipients = [needing([99, 99]), Recipient("second", [3, 0], 50, 0)]
  expect packs_sent(share_out(request_of(packs, recipients))) == [[1, 0], [0, 1]]
}

// In these three, the second recipient can only be helped by opening a pack.
test "a trade doesn't take a pack that may be opened when a sealed-only one would do" {
  packs = [sealed([5], 1), openable([3], 1), sealed([3], 2)]
  expect penalties(share_out(request_of(packs, [Recipient("shop", [6], 9, 1), needing([2], 0)])))
    == [0, 0]
}

test "a trade doesn't give up a sealed-only pack and keep an equal one that may be opened" {
  packs = [sealed([4], 1), openable([4], 1), sealed([3], 2)]
  expect penalties(share_out(request_of(packs, [Recipient("shop", [10], 9, 1), needing([1], 0)])))
    == [0, 0]
}

test "of two spare packs, the one that may be opened goes back" {
  packs = [sealed([2, 2], 1), openable([2, 2], 1), sealed([3, 0], 2), sealed([0, 3], 2)]
  recipients = [Recipient("shop", [8, 8], 1, 0), needing([1, 1], 0)]
  expect penalties(share_out(request_of(packs, recipients))) == [0, 0]
}

test "exchanges are one pack for one, so an exact fit can stay in stock" {
  request = request_of([sealed([5, 0], 100), sealed([1, 1], 100)], [needing([50, 50], 0)])
  plan = planned(request, each(Opening.all))
  expect packs_sent(plan) == [[10, 0]] and units_sent(plan) == [[50, 0]]
  expect penalties(plan) == [100]
}
