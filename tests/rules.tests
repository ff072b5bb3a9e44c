// Checks whole plans against the rules in NOTES.md, with the plain model's arithmetic.

import mixedpacks { Plan, Request, share_out }
import ./model { is_better, penalty, plus, units_in }
import ./samples { small_requests }

test "every plan keeps the rules" (seed: u64) {
  for request in small_requests(seed) { expect_rules(request, share_out(request)) }
}

pub fn expect_rules(request: Request, plan: Plan) {
  expect_nothing_lost(request, plan)
  expect_true_reports(request, plan)
  expect_no_unwanted_packs(request, plan)
  expect_no_help_left(request, plan)
}

fn expect_nothing_lost(request: Request, plan: Plan) {
  for pack, pack_type in request.packs {
    sent = plan.shipments.sum(shipment => shipment.packs[pack])
    expect sent + plan.packs_left[pack] == pack_type.stock
  }

  var total = units_in(request, plan.packs_left)
  for shipment in plan.shipments { total = plus(total, shipment.units) }
  expect total == units_in(request, request.packs.map(pack => pack.stock))
}

fn expect_true_reports(request: Request, plan: Plan) {
  expect plan.shipments.size == request.recipients.size
  for who, recipient in request.recipients {
    shipment = plan.shipments[who]
    units = units_in(request, shipment.packs)
    expect shipment.recipient == recipient.name and shipment.units == units
    expect shipment.shortage == model.shortage(recipient, units)
    expect shipment.surplus == model.surplus(recipient, units)
    expect shipment.penalty == penalty(recipient, units)
  }
}

fn expect_no_unwanted_packs(request: Request, plan: Plan) {
  for who, recipient in request.recipients {
    units = plan.shipments[who].units
    expect model.fits(recipient, units)
    for pack, count in plan.shipments[who].packs {
      if count == 0 { continue }
      expect is_better(recipient, plus(units, request.packs[pack].contents, -1), units)
    }
  }
}

fn expect_no_help_left(request: Request, plan: Plan) {
  for who, recipient in request.recipients {
    units = plan.shipments[who].units
    for pack, count in plan.packs_left {
      if count == 0 { continue }
      expect not is_better(recipient, units, plus(units, request.packs[pack].contents))
    }
  }
}
