// Whole packs can't promise that identical recipients end level, but no exchange should favor one.

import mixedpacks { Count, Opening, Recipient, Request, share_out }
import random
import ./outcomes { penalties }
import ./samples { needing, request_of, sealed }

test "two twins share the passing on of their packs" {
  packs = [sealed([4, 0], 100), sealed([1, 3], 100)]
  recipients = List.filled(2, needing([100, 300], 0)) + [needing([300, 60], 0)]
  found = penalties(share_out(request_of(packs, recipients), each(Opening.all)))
  expect found[..2].all(penalty => 330 <= penalty <= 390) and found[2] == 0
}

test "three twins share the passing on of their packs" {
  packs = [sealed([4, 0], 120), sealed([1, 3], 200)]
  recipients = List.filled(3, needing([100, 300], 0)) + [needing([300, 60], 0)]
  found = penalties(share_out(request_of(packs, recipients), each(Opening.all)))
  expect found[..3].all(penalty => 370 <= penalty <= 430) and found[3] == 0
}

test "two twins share the swaps that cost them nothing" {
  var keen = needing([100, 100])
  keen.needs[0].shortage_penalty = 3
  packs = [sealed([1, 0], 28), sealed([0, 1], 28)]
  plan =
    share_out(request_of(packs, List.filled(2, needing([100, 100])) + [keen]), each(Opening.all))
  expect plan.shipments[2].units[1] == 0
  expect (plan.shipments[0].units[0] - plan.shipments[1].units[0]).abs() <= 1
}

// The twins do as well with either pack type, and the last recipient prefers the first. If the
// second runs out it has to swap, and otherwise it has packs passed on.
fn asking_request(edit rng: random.Rng) -> Request {
  twins = List.filled(2 + rng.below(4), Recipient("twin", [5 + rng.below(20), 0, 0], 2, 0))
  asker = Recipient("asker", [rng.below(2) * 40, 1 + rng.below(40), 0], 2, 0)
  packs = [sealed([1, 1, 0], rng.below(60)), sealed([1, 0, 1], rng.below(200))]
  request_of(packs, twins + [asker])
}

test "holders that are alike give up as many packs as each other, but for one" (seed: u64) {
  var rng = random.new(seed)
  request = asking_request(edit rng)
  twins = copy share_out(request).shipments[..request.recipients.size - 1]
  expect twins.all(one => twins.all(other => one.packs[0] <= other.packs[0] + 1))
}

fn scarce_request(needs: [Count], limit: Count) -> Request {
  packs = [sealed([3, 3], 300), sealed([1, 2], 200), sealed([6, 1], 300)]
  request_of(packs, List.filled(2, needing(needs, limit)))
}

test "a twin that has to trade gets its turns, while the other is served and gives packs back" {
  found = penalties(share_out(scarce_request([1000, 1500], Count(each(2..=9))), each(Opening.all)))
  expect found.all(penalty => 1500 <= penalty <= 1600)
}

// Which twin is left to trade depends on the last few units that each has room for.
test "twins end nearly level, whatever room each is left with" {
  needs = [Count(each(995..1005)), Count(each(1300, 1500))]
  found = penalties(share_out(scarce_request(needs, Count(each(0..10))), :last_resort))
  expect (found[0] - found[1]).abs() <= 100
}
