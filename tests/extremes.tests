// Requests at the edges: the largest numbers that are allowed, and long lists.

import mixedpacks { Count, Need, Opening, PackType, Recipient, Request, share_out }
import random
import ./model
import ./rules { expect_rules }
import ./samples { having, needing, openable, request_of, sealed, with_units_on_hand }

const largest = 1_000_000_000_000_000_000

test "a request with nothing in it has an empty plan" {
  plan = share_out(Request { kinds: [], packs: [], recipients: [] })
  expect plan.shipments.is_empty() and plan.packs_left.is_empty() and plan.loose_left.is_empty()
}

test "with no recipients, the whole stock is left as it was" {
  request = Request { kinds: ["S", "M"], packs: [openable([2, 3], 4)], recipients: [] }
  plan = share_out(request, each(Opening.all))
  expect plan.shipments.is_empty() and plan.opened == [0]
  expect plan.packs_left == [4] and plan.loose_left == [0, 0]
}

test "an empty pack is neither sent nor opened" {
  plan = share_out(request_of([openable([0], Int.max_value())], [needing([5])]))
  expect plan.packs_left == [Int.max_value()] and plan.shipments[0].shortage == [5]
}

test "the largest stock can go to the largest need" {
  plan = share_out(request_of([sealed([largest], 1)], [Recipient("all", [largest], 1, 1)]))
  expect plan.shipments[0].units == [largest] and plan.shipments[0].penalty == 0
}

test "a surplus whose penalty wouldn't fit in an Int is still weighed" {
  plan =
    share_out(request_of([openable([largest], 1)], [Recipient("one", [1], 1, Int.max_value())]))
  expect plan.shipments[0].loose == [1] and plan.loose_left == [largest - 1]
}

test "a waste that wouldn't fit in an Int is still weighed" {
  packs = [openable([1, largest / 4], 1), openable([1, 1], largest / 4)]
  expect share_out(request_of(packs, [needing([largest / 4, 0], 0)])).opened == [0, largest / 4]
}

test "units on hand don't count toward the largest totals" {
  stocked = having(Recipient("stocked", [1, 1, 4], 1, 0, 0), [Int.max_value(), Int.max_value(), 1])
  request = request_of([sealed([1, 1, 1], 1)], [stocked], [largest - 9, 3, 3])
  shipment = share_out(request, each(Opening.all)).shipments[0]
  expect shipment.units == [0, 0, 3] and shipment.penalty == 0
  expect shipment.surplus == [Int.max_value() - 1, Int.max_value() - 1, 0]
}

test "units on hand don't excuse a need that's too large" {
  expect share_out(
    request_of([], [having(needing([largest]), [largest])])
  ) fails :penalty_too_large("shop")
  expect share_out(
    request_of([], [having(needing([largest + 1]), [largest])])
  ) fails :needs_too_large
}

test "a penalty for units on hand is refused only if the plan's own wouldn't fit in an Int" {
  opening = each(Opening.all)
  strict = Recipient("strict", [1, 5], 1, Int.max_value())
  plan = share_out(request_of([], [having(strict, [2, 0])], [0, 5]), opening)
  expect plan.shipments[0].penalty == Int.max_value()

  on_hand: List<Count> = each([2, 0], [3, 5], [2, 6], [Int.max_value(), Int.max_value()])
  expect share_out(
    request_of([], [having(strict, on_hand)], [0, 4]),
    opening,
  ) fails :penalty_too_large("strict")
}

test "a surplus is refused only if the plan's own wouldn't fit in an Int" {
  opening = each(Opening.all)
  full = having(Recipient("full", [1, 1], 1, 0), [Int.max_value(), 0])
  plan = share_out(request_of([sealed([1, 1], 9)], [full]), opening)
  expect plan.shipments[0].surplus == [Int.max_value(), 0]
  expect share_out(request_of([sealed([2, 1], 9)], [full]), opening) fails :penalty_too_large(
    "full"
  )
}

fn refusal_of(request: Request, opening: Opening) -> Text {
  _ = share_out(request, opening) catch problem { return "{problem}" }
  "not refused"
}

test "a refusal for a surplus that costs nothing doesn't blame just the penalty" {
  opening = each(Opening.all)
  request =
    request_of([sealed([9, 5], 2)], [having(Recipient("Ann", [5, 10], 2, 0), [Int.max_value(), 0])])

  expect share_out(request, opening) fails :penalty_too_large("Ann")
  expect refusal_of(request, opening)
    == "recipient Ann's penalty or surplus could be more than 10^18"
}

fn one_of(edit rng: random.Rng, counts: [Count]) -> Count { counts[rng.below(counts.size)] }

// The stocks are small, since whole packs are sent one at a time.
fn huge_request(edit rng: random.Rng) -> Request {
  amounts: List<Count> = [0, 1, 7, 1_000_000_007, largest / 50, largest / 41]
  packs = List.filled_by(3, _ => PackType {
    name: "pack",
    contents: List.filled_by(2, _ => one_of(edit rng, amounts)),
    stock: rng.below(4),
    seal: if rng.below(2) == 0 { :sealed_only } else { :may_open },
  })

  recipients = List.filled_by(3, _ => Recipient {
    name: "recipient",
    needs: List.filled_by(2, _ => {
      units = one_of(edit rng, amounts)
      Need {
        units,
        shortage_penalty: one_of(edit rng, [0, 1, largest / 2 / max(units, 1)]),
        surplus_penalty: one_of(edit rng, [0, 1, Int.max_value()]),
      }
    }),
    surplus_limit: one_of(edit rng, [0, largest / 50, Int.max_value()]),
  })

  request_of(packs, recipients, List.filled_by(2, _ => one_of(edit rng, amounts)))
}

test "plans with huge numbers keep the rules" (seed: u64) {
  var rng = random.new(seed)
  request = huge_request(edit rng)
  for opening in Opening.all { expect_rules(request, share_out(request, opening)) }
}

test "plans with huge numbers on hand keep the rules, if their penalties fit in an Int" (
  seed: u64,
) {
  var rng = random.new(seed)
  request = with_units_on_hand(huge_request(edit rng), edit rng)
  at_fault = request.recipients.filter(who => model.penalty(who, [0, 0]) > Int.max_value())
  for opening in Opening.all {
    plan = share_out(request, opening) catch problem {
      expect at_fault.any(who => problem == :penalty_too_large(who.name))
      continue
    }

    expect_rules(request, plan)
  }
}

test "a refusal for units on hand names both figures, whichever is too large" (seed: u64) {
  var rng = random.new(seed)
  on_hand = one_of(edit rng, [0, largest, Int.max_value()])
  rate = one_of(edit rng, [0, 1, 10, Int.max_value()])
  recipient = having(Recipient("Ann", [rng.below(9), 10], 2, rate), [on_hand, 0])
  request = request_of([sealed([rng.below(9), 5], 2)], [recipient])
  for opening in Opening.all {
    message = refusal_of(request, opening)
    if message == "not refused" { continue }
    expect message == "recipient Ann's penalty or surplus could be more than 10^18"
  }
}

test "a plan for hundreds of recipients keeps the rules, with too little stock or too much" {
  var rng = random.new(7)
  stock = each(150, 600)
  packs = List.filled_by(10, index => {
    contents = List.filled_by(6, _ => Count(rng.below(5)))
    if index % 2 == 0 { sealed(contents, stock) } else { openable(contents, stock) }
  })

  recipients = List.filled_by(300, _ => {
    needing(List.filled_by(6, _ => Count(rng.below(40))), Count(rng.below(12)))
  })

  request = request_of(packs, recipients)
  later = with_units_on_hand(request, edit rng)
  for opening in Opening.all {
    expect_rules(request, share_out(request, opening))
    expect_rules(later, share_out(later, opening))
  }
}
