// Times one large request, planned both ways. The request is the same on every run.
// Arguments: RECIPIENTS PACK_TYPES KINDS LARGEST_NEED SUPPLY_PERCENT

import mixedpacks { Count, Need, Opening, PackType, Recipient, Request, Seal, share_out }
import random

data Shape { recipients: Int, pack_types: Int, kinds: Int, largest_need: Int, supply_percent: Int }

fn request_of(shape: Shape) -> Request {
  var rng = random.new(1)
  kinds = List.filled_by(shape.kinds, kind => "kind {kind}")
  recipients = List.filled_by(shape.recipients, index => Recipient {
    name: "recipient {index}",
    needs: kinds.map(_ => Need {
      units: rng.below(shape.largest_need + 1),
      shortage_penalty: 2 + rng.below(4),
      surplus_penalty: 1 + rng.below(2),
    }),
    surplus_limit: rng.below(shape.largest_need + 1),
  })

  needed = recipients.sum(recipient => recipient.needs.sum(need => need.units))
  units_per_type = needed * shape.supply_percent / 100 / shape.pack_types
  packs = List.filled_by(shape.pack_types, index => {
    var contents = List.filled(shape.kinds, Count(0))
    for _ in 0..4 { contents[rng.below(shape.kinds)] += 1 + rng.below(5) }

    seal = if index % 2 == 0 { Seal.sealed_only } else { Seal.may_open }
    PackType { name: "pack {index}", contents, stock: units_per_type / contents.sum(), seal }
  })

  Request { kinds, packs, recipients }
}

fn main() -> u8 {
  numbers = Env.args().map(arg => arg.to_int())
  [
    some(recipients),
    some(pack_types),
    some(kinds),
    some(largest_need),
    some(supply_percent),
  ] = numbers else {
    Log.line("usage: RECIPIENTS PACK_TYPES KINDS LARGEST_NEED SUPPLY_PERCENT")
    return 2
  }

  request = request_of(Shape { recipients, pack_types, kinds, largest_need, supply_percent })
  for opening in Opening.all { time_plan(request, opening) }
  0
}

fn time_plan(request: Request, opening: Opening) {
  start = Clock.monotonic()
  plan = share_out(request, opening)
  elapsed = Clock.monotonic() - start

  sent = plan.shipments.sum(shipment => shipment.packs.sum())
  penalty = plan.shipments.sum(shipment => shipment.penalty)
  Console.print(
    "{opening.name}: {sent} packs sent, {plan.opened.sum()} opened, penalty {penalty}, in {elapsed}"
  )
}
