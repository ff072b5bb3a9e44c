// Ways to get a plan, and to read one figure of it for every recipient.

import mixedpacks { Count, Opening, Plan, Request, share_out }
import ./rules { expect_rules }

// A request's plan, which has been checked against the rules.
pub fn planned(request: Request, opening: Opening = :last_resort) -> Plan {
  plan = share_out(request, opening)
  expect_rules(request, plan)
  plan
}

pub fn packs_sent(plan: Plan) -> List<List<Count>> { plan.shipments.map(each => each.packs) }

pub fn loose_sent(plan: Plan) -> List<List<Count>> { plan.shipments.map(each => each.loose) }

pub fn units_sent(plan: Plan) -> List<List<Count>> { plan.shipments.map(each => each.units) }

pub fn penalties(plan: Plan) -> List<Int> { plan.shipments.map(each => each.penalty) }
