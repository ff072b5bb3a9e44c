// Shows what a surplus on hand can do to a plan. None of this is compiled.

import ../ledger { Ledger }
import ../plans { Plan, can_report_all, describes }
import ../requests { Count, Need, least_penalty, worst_penalty }
import ./bounds
import ./promises { has_too_much_on_hand, sends_nobody_over_limit }
import ./terms { at, least_surplus, starting_penalty, starting_units, surplus_of, total_surplus }

// No penalty is above the one for getting nothing, and nobody is sent more than the whole stock.
pub proof fn nothing_else_overflows(ledger: Ledger) {
  require ledger.wastes_nothing()
  claim can_report_all(ledger) or has_too_much_on_hand(ledger.request)

  request = ledger.request
  if has_too_much_on_hand(request) { return }
  prove every who, recipient in request.recipients {
    terms.can_report(recipient.needs, ledger.holdings[who].units)
  } by {
    starting_penalty_at_most(recipient.needs)
    prove every kind, count in ledger.holdings[who].units {
      count <= starting_units(request, kind)
    } by {
      bounds.packed_at_least(request.packs, ledger.packs_left, kind)
    }
  }
}

proof fn starting_penalty_at_most(needs: [Need]) {
  claim starting_penalty(needs) <= worst_penalty(needs) + least_penalty(needs)
  claim least_penalty(needs) == 0 or any need in needs { need.on_hand > need.units }

  if needs.size > 0 { starting_penalty_at_most(needs[..needs.size - 1]) }
}

pub proof fn nothing_else_passes_a_limit(ledger: Ledger, plan: Plan) {
  require plan.shipments.size == ledger.holdings.size
  require every who, shipment in plan.shipments {
    describes(shipment, ledger.request.recipients[who], ledger.holdings[who])
  }

  claim sends_nobody_over_limit(ledger.request, plan)

  prove every who, shipment in plan.shipments {
    if ledger.request.recipients[who].surplus_limit is some(limit)
        and shipment.surplus.sum() > limit {
      every kind, count in shipment.surplus { count == 0 or at(shipment.units, kind) == 0 }
    }
  } by {
    surplus_adds_up(ledger.request.recipients[who].needs, shipment.units, shipment.surplus)
  }
}

// The total surplus is above the one on hand, if any unit is sent of a kind that's in surplus.
proof fn surplus_adds_up(needs: [Need], units: [Count], surplus: [Int]) {
  require surplus.size == needs.size
  require every kind, need in needs { surplus[kind] == surplus_of(need, at(units, kind)) }
  claim surplus.sum() == total_surplus(needs, units) and least_surplus(needs) <= surplus.sum()
  claim least_surplus(needs) < surplus.sum()
    or every kind, count in surplus { count == 0 or at(units, kind) == 0 }

  last = needs.size - 1
  if last >= 0 { surplus_adds_up(needs[..last], units, surplus[..last]) }
}
