// What the caller gets back. Each list follows the order of the request's own.

import ./ledger { Holding, Ledger, can_be_scored }
import ./proving/bounds { are_modest, is_modest }
import ./proving/terms
import ./requests { Count, Need, Problem, Recipient, still_needed, surplus_on_hand }
import ./scoring

// The units that the recipient has on hand count only in `shortage`, `surplus` and `penalty`.
pub data Shipment {
  recipient: Text,
  packs: List<Count>,     // Whole packs, by pack type.
  loose: List<Count>,     // Loose units, by kind.
  units: List<Count>,     // All that it gets, in packs or loose, by kind.
  shortage: List<Count>,  // By kind.
  surplus: List<Count>,   // By kind.
  penalty: Int,
}

pub data Plan {
  shipments: List<Shipment>,  // One for each recipient, even if it gets nothing.
  opened: List<Count>,        // Packs to open, by pack type.
  packs_left: List<Count>,    // Whole packs that stay in stock, by pack type.
  loose_left: List<Count>,    // Loose units that stay in stock, by kind.
}

// Refuses a plan if units on hand give it a surplus or a penalty that doesn't fit in an Int. That
// depends on what's sent, so checking it with the request would refuse some that do have a plan.
pub fn check(ledger: Ledger) fails Problem {
  claim never panics
  claim succeeds == can_report_all(ledger)

  for who, recipient in ledger.request.recipients {
    proof can_be_scored(ledger, who)
    if not can_report(recipient.needs, ledger.holdings[who].units) {
      fail :penalty_too_large(recipient.name)
    }
  }
}

fn can_report(needs: [Need], units: [Count]) -> Bool {
  proved require are_modest(needs) and is_modest(units) and units.size == needs.size
  claim never panics
  claim result == terms.can_report(needs, units)

  for kind, need in needs {
    if surplus_on_hand(need) > Int.max_value() - units[kind] { return false }
  }

  scoring.penalty(needs, units) <= Int.max_value()
}

pub spec fn can_report_all(ledger: Ledger) -> Bool {
  every who, recipient in ledger.request.recipients {
    terms.can_report(recipient.needs, ledger.holdings[who].units)
  }
}

pub fn plan_of(ledger: Ledger) -> Plan {
  proved require can_report_all(ledger)
  claim never panics
  claim result.opened == ledger.opened and result.packs_left == ledger.packs_left
  claim result.loose_left == ledger.loose_left and result.shipments.size == ledger.holdings.size
  claim every who, shipment in result.shipments {
    describes(shipment, ledger.request.recipients[who], ledger.holdings[who])
  }

  claim every kind in 0..ledger.loose_left.size {
    result.shipments.sum(shipment => terms.at(shipment.units, kind))
      == ledger.holdings.sum(holding => terms.at(holding.units, kind))
  }

  recipients = ledger.request.recipients
  prove every who, holding in ledger.holdings {
    are_modest(recipients[who].needs) and is_modest(holding.units)
  } by {
    can_be_scored(ledger, who)
  }

  Plan {
    shipments: List.filled_by(recipients.size, i => shipment_of(recipients[i], ledger.holdings[i])),
    opened: ledger.opened,
    packs_left: ledger.packs_left,
    loose_left: ledger.loose_left,
  }
}

fn shipment_of(recipient: Recipient, holding: Holding) -> Shipment {
  proved require are_modest(recipient.needs) and is_modest(holding.units)
  proved require holding.units.size == recipient.needs.size
  proved require terms.can_report(recipient.needs, holding.units)
  claim never panics
  claim describes(result, recipient, holding)

  needs = recipient.needs
  units = holding.units
  Shipment {
    recipient: recipient.name,
    packs: holding.packs,
    loose: holding.loose,
    units,
    shortage: List.filled_by(
      needs.size,
      kind => Count(max(still_needed(needs[kind]) - units[kind], 0)),
    ),
    surplus: List.filled_by(needs.size, kind => {
      Count(max(units[kind] - still_needed(needs[kind]), 0) + surplus_on_hand(needs[kind]))
    }),
    penalty: Int(scoring.penalty(needs, units)),
  }
}

pub spec fn describes(shipment: Shipment, recipient: Recipient, holding: Holding) -> Bool {
  needs = recipient.needs
  shipment.recipient == recipient.name
    and shipment.packs == holding.packs
    and shipment.loose == holding.loose
    and shipment.units == holding.units
    and shipment.penalty == terms.total_penalty(needs, holding.units)
    and shipment.shortage.size == needs.size
    and shipment.surplus.size == needs.size
    and every kind, need in needs {
      units = terms.at(holding.units, kind)
      shipment.shortage[kind] == terms.shortage_of(need, units)
        and shipment.surplus[kind] == terms.surplus_of(need, units)
    }
}
