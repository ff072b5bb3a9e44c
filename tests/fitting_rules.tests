// Checks opening to fit on generated requests.

import mixedpacks { Plan, Request, share_out }
import random
import ./fitting_model { Sharing, opened_to_fit, pooled }
import ./loose_model { topped_up }
import ./model { ints, plus, units_in }
import ./outcomes { units_sent }
import ./rules { expect_in_turn, expect_rules }
import ./samples { loose_request, small_requests, well_stocked_request, with_units_on_hand }

fn requests_of(seed: u64) -> List<Request> {
  var rng = random.new(seed)
  small_requests(seed)
    + List.filled_by(10, _ => loose_request(edit rng, 2))
    + List.filled_by(30, _ => well_stocked_request(edit rng))
    + List.filled_by(5, _ => with_units_on_hand(loose_request(edit rng, 2), edit rng))
    + List.filled_by(15, _ => with_units_on_hand(well_stocked_request(edit rng), edit rng))
}

// The packs that each recipient gets if it doesn't ask to open to fit, and there's no pool.
fn placed_without_pool(request: Request) -> List<List<Int>> {
  share_out(Request { ..pooled(request), loose: [] }).shipments.map(shipment => {
    var packs = ints(shipment.packs)
    for pack, pack_type in request.packs {
      if pack_type.seal == :may_open { packs.insert(pack, 0) }
    }

    packs
  })
}

test "every plan that opens to fit keeps the rules" (seed: u64) {
  for request in requests_of(seed) { expect_rules(request, share_out(request, :to_fit)) }
}

test "opening to fit agrees with the plain model" (seed: u64) {
  for request in requests_of(seed) {
    plan = share_out(request, :to_fit)
    sharing = Sharing {
      packs: plan.shipments.map(shipment => ints(shipment.packs)),
      portions: plan.shipments.map(shipment => ints(shipment.loose)),
    }

    expect sharing == opened_to_fit(request, placed_without_pool(request))
    expect ints(plan.opened) == topped_up(request, sharing.packs).opened
  }
}

test "everyone gets the same units as if the packs that may be opened were loose" (seed: u64) {
  for request in requests_of(seed) {
    expect units_sent(share_out(request, :to_fit))
      == units_sent(share_out(pooled(request), :to_fit))
  }
}

test "the pool makes no surplus, and none of it goes out of turn" (seed: u64) {
  for request in requests_of(seed) {
    plan = share_out(request, :to_fit)
    for who, shipment in plan.shipments {
      openable = List.filled_by(request.packs.size, pack => {
        if request.packs[pack].seal == :may_open { shipment.packs[pack] } else { 0 }
      })

      for kind, count in plus(units_in(request, openable), shipment.loose) {
        if count == 0 { continue }
        expect shipment.surplus[kind] == 0
        expect_in_turn(request, plan, who, kind)
      }
    }
  }
}
