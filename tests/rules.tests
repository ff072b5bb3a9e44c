// Checks whole plans against the rules in NOTES.md, with the plain model's arithmetic.

import mixedpacks { Plan, Request, share_out }
import ./model { is_better, owned, penalty, plus, units_in }
import ./samples { small_requests }

test "every plan keeps the rules" (seed: u64) {
  for request in small_requests(seed) { expect_rules(request, share_out(request)) }
}

pub fn expect_rules(request: Request, plan: Plan) {
  expect_nothing_lost(request, plan)
  expect_true_reports(request, plan)
  expect_no_unwanted_packs(request, plan)
  expect_no_unwanted_opening(request, plan)
  expect_no_help_left(request, plan)
  expect_no_stand_in_left(request, plan)
}

// Without its last unit of a kind, a recipient's share of its need for that kind would be no larger
// than that of anyone who pays to lack it.
pub fn expect_in_turn(request: Request, plan: Plan, who: Int, kind: Int) {
  recipient = request.recipients[who]
  without_last = owned(recipient, plan.shipments[who].units, kind) - 1
  for other, rival in request.recipients {
    if rival.needs[kind].shortage_penalty == 0 { continue }
    expect i128(without_last) * rival.needs[kind].units
      <= i128(owned(rival, plan.shipments[other].units, kind)) * recipient.needs[kind].units
  }
}

fn expect_nothing_lost(request: Request, plan: Plan) {
  for pack, pack_type in request.packs {
    sent = plan.shipments.sum(shipment => shipment.packs[pack])
    expect sent + plan.opened[pack] + plan.packs_left[pack] == pack_type.stock
  }

  var total = plus(units_in(request, plan.packs_left), plan.loose_left)
  for shipment in plan.shipments { total = plus(total, shipment.units) }
  if not request.loose.is_empty() { total = plus(total, request.loose, -1) }
  expect total == units_in(request, request.packs.map(pack => pack.stock))
}

fn expect_true_reports(request: Request, plan: Plan) {
  expect plan.shipments.size == request.recipients.size
  for who, recipient in request.recipients {
    shipment = plan.shipments[who]
    units = plus(units_in(request, shipment.packs), shipment.loose)
    expect shipment.recipient == recipient.name and shipment.units == units
    expect shipment.shortage == model.shortage(recipient, units)
    expect shipment.surplus == model.surplus(recipient, units)
    expect shipment.penalty == penalty(recipient, units)
  }
}

fn expect_no_unwanted_packs(request: Request, plan: Plan) {
  for who, recipient in request.recipients {
    units = plan.shipments[who].units
    expect model.fits(recipient, units)
    for pack, count in plan.shipments[who].packs {
      if count == 0 { continue }
      expect is_better(recipient, plus(units, request.packs[pack].contents, -1), units)
    }
  }
}

fn expect_no_unwanted_opening(request: Request, plan: Plan) {
  for pack, pack_type in request.packs {
    if plan.opened[pack] == 0 { continue }
    expect pack_type.seal == :may_open
    expect plus(plan.loose_left, pack_type.contents, -1).any(count => count < 0)
  }

  for who, shipment in plan.shipments {
    for kind, need in request.recipients[who].needs {
      if shipment.loose[kind] == 0 { continue }
      expect shipment.surplus[kind] == 0 and need.shortage_penalty > 0
    }
  }
}

fn expect_no_help_left(request: Request, plan: Plan) {
  openable = List.filled_by(request.packs.size, pack => {
    if request.packs[pack].seal == :may_open { plan.packs_left[pack] } else { 0 }
  })

  obtainable = plus(units_in(request, openable), plan.loose_left)
  for who, recipient in request.recipients {
    units = plan.shipments[who].units
    for pack, count in plan.packs_left {
      if count == 0 { continue }
      expect not is_better(recipient, units, plus(units, request.packs[pack].contents))
    }

    for kind, need in recipient.needs {
      if owned(recipient, units, kind) < need.units and need.shortage_penalty > 0 {
        expect obtainable[kind] == 0
      }
    }
  }
}

fn expect_no_stand_in_left(request: Request, plan: Plan) {
  for who, shipment in plan.shipments {
    for given, shipped in request.packs {
      if shipment.packs[given] == 0 or shipped.seal == :sealed_only { continue }
      for taken, left in request.packs {
        if plan.packs_left[taken] == 0 or left.seal == :may_open { continue }
        if left.contents.sum() > shipped.contents.sum() { continue }

        recipient = request.recipients[who]
        units = plus(plus(shipment.units, shipped.contents, -1), left.contents)
        expect not model.fits(recipient, units) or penalty(recipient, units) > shipment.penalty
      }
    }
  }
}
