// The terms for the claims about a ledger that's about to become a plan. None of this is compiled.

import ../ledger { Ledger }
import ./loose_terms { could_stay_closed, is_shared_fairly, is_used_up_if_lacked }
import ./terms { at }

// Whether a ledger is fit to be made a plan, whichever way its packs were opened.
pub spec fn is_finished(ledger: Ledger) -> Bool {
  ledger.wastes_nothing()
    and ledger.has_no_helpful_pack()
    and ledger.has_none_to_save()
    and (every pack in 0..ledger.opened.size { not could_stay_closed(ledger, pack) })
    and every kind in 0..ledger.loose_left.size {
      is_shared_fairly(ledger, kind) and is_used_up_if_lacked(ledger, kind)
    }
}

// Whether all that a recipient gets from the pool is of a kind that it has no surplus of, and came
// in its turn.
pub spec fn shares_pool_fairly(ledger: Ledger, kind: Int) -> Bool {
  every one, given in ledger.holdings {
    need = terms.need_of(ledger.request, one, kind)
    if terms.from_pool(ledger.request, given.packs, given.loose, kind) > 0 {
      terms.surplus_of(need, at(given.units, kind)) == 0
        and every other, waiting in ledger.holdings {
          if ledger.goes_short(other, kind) {
            terms.is_first_in_line(
              (one, need, at(given.units, kind) - 1),
              (other, terms.need_of(ledger.request, other, kind), at(waiting.units, kind)),
            )
          }
        }
    }
  }
}
