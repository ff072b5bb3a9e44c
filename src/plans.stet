// What the caller gets back. Each list follows the order of the request's own.

import ./ledger { Holding, Ledger }
import ./requests { Count, Recipient }
import ./scoring

pub data Shipment {
  recipient: Text,
  packs: List<Count>,     // Whole packs, by pack type.
  loose: List<Count>,     // Loose units, by kind.
  units: List<Count>,     // All that it gets, in packs or loose, by kind.
  shortage: List<Count>,  // By kind.
  surplus: List<Count>,   // By kind.
  penalty: Int,
}

pub data Plan {
  shipments: List<Shipment>,  // One for each recipient, even if it gets nothing.
  opened: List<Count>,        // Packs to open, by pack type.
  packs_left: List<Count>,    // Whole packs that stay in stock, by pack type.
  loose_left: List<Count>,    // Loose units that stay in stock, by kind.
}

pub fn plan_of(ledger: Ledger) -> Plan {
  recipients = ledger.request.recipients
  Plan {
    shipments: List.filled_by(recipients.size, i => shipment_of(recipients[i], ledger.holdings[i])),
    opened: ledger.opened,
    packs_left: ledger.packs_left,
    loose_left: ledger.loose_left,
  }
}

fn shipment_of(recipient: Recipient, holding: Holding) -> Shipment {
  needs = recipient.needs
  units = holding.units
  Shipment {
    recipient: recipient.name,
    packs: holding.packs,
    loose: holding.loose,
    units,
    shortage: List.filled_by(needs.size, kind => Count(max(needs[kind].units - units[kind], 0))),
    surplus: List.filled_by(needs.size, kind => Count(max(units[kind] - needs[kind].units, 0))),
    penalty: Int(scoring.penalty(needs, units)),
  }
}
