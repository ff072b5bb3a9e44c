// What `share_out` claims of every plan. These are the rules in NOTES.md.

import ../plans { Plan, Shipment }
import ../requests { Recipient, Request }
import ./terms { at, packed, shortage_of, starting_units, surplus_of, total_penalty, would_help }

// Whether units on hand would make a recipient's penalty too large for an Int if it got nothing, or
// its surplus of a kind too large if it got the whole stock.
pub spec fn has_too_much_on_hand(request: Request) -> Bool {
  any recipient in request.recipients {
    (any need in recipient.needs { need.on_hand > need.units })
      and (terms.starting_penalty(recipient.needs) > Int.max_value()
        or any kind, need in recipient.needs {
          surplus_of(need, starting_units(request, kind)) > Int.max_value()
        })
  }
}

// Every list in the plan has an item for each recipient, pack type or kind.
pub spec fn is_complete(request: Request, plan: Plan) -> Bool {
  kinds = request.kinds.size
  packs = request.packs.size
  plan.shipments.size == request.recipients.size
    and plan.opened.size == packs
    and plan.packs_left.size == packs
    and plan.loose_left.size == kinds
    and every shipment in plan.shipments {
      shipment.packs.size == packs
        and shipment.loose.size == kinds
        and shipment.units.size == kinds
        and shipment.shortage.size == kinds
        and shipment.surplus.size == kinds
    }
}

pub spec fn loses_no_unit(request: Request, plan: Plan) -> Bool {
  every kind in 0..request.kinds.size {
    shipped = plan.shipments.sum(shipment => at(shipment.units, kind))
    remaining = packed(request.packs, plan.packs_left, kind) + at(plan.loose_left, kind)
    shipped + remaining == starting_units(request, kind)
  }
}

pub spec fn loses_no_pack(request: Request, plan: Plan) -> Bool {
  every pack, pack_type in request.packs {
    shipped = plan.shipments.sum(shipment => at(shipment.packs, pack))
    shipped + at(plan.opened, pack) + at(plan.packs_left, pack) == pack_type.stock
  }
}

// Each shipment's figures are those of the packs and loose units that it lists.
pub spec fn reports_true_figures(request: Request, plan: Plan) -> Bool {
  every who, recipient in request.recipients {
    plan.shipments.get(who) is some(shipment) and is_true_report(request, recipient, shipment)
  }
}

spec fn is_true_report(request: Request, recipient: Recipient, shipment: Shipment) -> Bool {
  shipment.recipient == recipient.name
    and shipment.penalty == total_penalty(recipient.needs, shipment.units)
    and every kind, need in recipient.needs {
      units = packed(request.packs, shipment.packs, kind) + at(shipment.loose, kind)
      at(shipment.units, kind) == units
        and at(shipment.shortage, kind) == shortage_of(need, units)
        and at(shipment.surplus, kind) == surplus_of(need, units)
    }
}

// Nobody's surplus is above its limit, or above its surplus on hand if that's more.
pub spec fn keeps_within_limits(request: Request, plan: Plan) -> Bool {
  every who, recipient in request.recipients {
    plan.shipments.get(who) is some(shipment) and terms.is_within_limit(recipient, shipment.units)
  }
}

// A shipment reports more surplus than its recipient's limit only if it sends no unit of any kind
// that's in surplus.
pub spec fn sends_nobody_over_limit(request: Request, plan: Plan) -> Bool {
  every who, recipient in request.recipients {
    if plan.shipments.get(who) is some(shipment)
        and recipient.surplus_limit is some(limit)
        and shipment.surplus.sum() > limit {
      every kind, count in shipment.surplus { count == 0 or at(shipment.units, kind) == 0 }
    }
  }
}

pub spec fn keeps_seals(request: Request, plan: Plan) -> Bool {
  every pack, pack_type in request.packs {
    if pack_type.seal is :sealed_only { at(plan.opened, pack) == 0 }
  }
}

// Without any one of its packs, a recipient's penalty would be higher.
pub spec fn sends_only_useful_packs(request: Request, plan: Plan) -> Bool {
  every who, recipient in request.recipients {
    plan.shipments.get(who) is some(shipment)
      and terms.has_only_useful_packs(request, recipient, shipment.packs, shipment.units)
  }
}

// No whole pack that stays in stock would fit a recipient's limit and lower its penalty.
pub spec fn leaves_no_helpful_pack(request: Request, plan: Plan) -> Bool {
  every who, recipient in request.recipients {
    every pack, pack_type in request.packs {
      if at(plan.packs_left, pack) > 0 and plan.shipments.get(who) is some(shipment) {
        not would_help(recipient, shipment.units, pack_type.contents)
      }
    }
  }
}

// If a shortage costs a recipient anything, no unit of that kind is left loose, or in a pack that
// may be opened.
pub spec fn leaves_no_helpful_unit(request: Request, plan: Plan) -> Bool {
  every who, recipient in request.recipients {
    every kind, need in recipient.needs {
      if plan.shipments.get(who) is some(shipment)
          and terms.goes_short(need, at(shipment.units, kind)) {
        at(plan.loose_left, kind) == 0
          and terms.has_none_to_open(request.packs, plan.packs_left, kind)
      }
    }
  }
}

// No pack that may be opened is shipped whole, if a sealed-only one that stays in stock has no more
// units and would do as well in its place.
pub spec fn saves_openable_packs(request: Request, plan: Plan) -> Bool {
  every who, recipient in request.recipients {
    every given, shipped in request.packs {
      every taken, left in request.packs {
        if plan.shipments.get(who) is some(shipment)
            and at(shipment.packs, given) > 0
            and at(plan.packs_left, taken) > 0
            and terms.would_save(left, shipped) {
          not terms.would_accept(recipient, shipment.units, shipped.contents, left.contents)
        }
      }
    }
  }
}

// Nobody's penalty is higher than if it had been sent nothing.
pub spec fn harms_nobody(request: Request, plan: Plan) -> Bool {
  every who, recipient in request.recipients {
    if plan.shipments.get(who) is some(shipment) {
      shipment.penalty <= terms.starting_penalty(recipient.needs)
    }
  }
}

pub spec fn wastes_no_loose_unit(request: Request, plan: Plan) -> Bool {
  every who, recipient in request.recipients {
    if plan.shipments.get(who) is some(shipment) {
      terms.has_only_useful_loose(recipient.needs, shipment.loose, shipment.units)
    }
  }
}

// Without its last loose unit of a kind, a recipient would be in line before all who still go
// short.
pub spec fn shares_loose_units_fairly(request: Request, plan: Plan) -> Bool {
  every kind in 0..request.kinds.size {
    every one, given in plan.shipments {
      every other, waiting in plan.shipments {
        need = terms.need_of(request, one, kind)
        other_need = terms.need_of(request, other, kind)
        if at(given.loose, kind) > 0 and terms.goes_short(other_need, at(waiting.units, kind)) {
          terms.is_first_in_line(
            (one, need, at(given.units, kind) - 1),
            (other, other_need, at(waiting.units, kind)),
          )
        }
      }
    }
  }
}

// Nobody gets a unit from the pool, loose or in a whole pack, and ends with a surplus of that kind.
pub spec fn makes_no_surplus_from_pool(request: Request, plan: Plan) -> Bool {
  every kind in 0..request.kinds.size {
    every given in plan.shipments {
      if terms.from_pool(request, given.packs, given.loose, kind) > 0 {
        at(given.surplus, kind) == 0
      }
    }
  }
}

// Without its last unit of a kind from the pool, loose or in a whole pack, a recipient would be in
// line before all who still go short.
pub spec fn shares_pool_in_turn(request: Request, plan: Plan) -> Bool {
  every kind in 0..request.kinds.size {
    every one, given in plan.shipments {
      every other, waiting in plan.shipments {
        need = terms.need_of(request, one, kind)
        other_need = terms.need_of(request, other, kind)
        if terms.from_pool(request, given.packs, given.loose, kind) > 0
            and terms.goes_short(other_need, at(waiting.units, kind)) {
          terms.is_first_in_line(
            (one, need, at(given.units, kind) - 1),
            (other, other_need, at(waiting.units, kind)),
          )
        }
      }
    }
  }
}

// The loose units that are left over wouldn't fill any pack that was opened.
pub spec fn opens_no_pack_in_vain(request: Request, plan: Plan) -> Bool {
  every pack, pack_type in request.packs {
    at(plan.opened, pack) == 0 or not terms.would_fill(plan.loose_left, pack_type.contents)
  }
}
