// Shares out packs with fixed assortments among recipients who need different mixes.

pub module

import ./src/exchanges
import ./src/fitting
import ./src/ledger {
  Ledger, filling_leaves_none_to_save, giving_makes_no_need, hurting_nobody_keeps_total,
}
import ./src/loose_units
import ./src/market { Market }
import ./src/packing
import ./src/plans
import ./src/proving/draft_terms { is_finished_draft, portions_come_second }
import ./src/proving/fitting_lemmas
import ./src/proving/on_hand_lemmas
import ./src/proving/plan_terms { is_finished, shares_pool_fairly }
import ./src/proving/promises
import ./src/requests
import ./src/serving
import ./src/stand_ins

pub type Count = requests.Count
pub type Need = requests.Need
pub type Opening = requests.Opening
pub type PackType = requests.PackType
pub type Plan = plans.Plan
pub type Problem = requests.Problem
pub type Recipient = requests.Recipient
pub type Request = requests.Request
pub type Seal = requests.Seal
pub type Shipment = plans.Shipment

// Decides who gets what. With `opening: :to_fit`, the units in the packs that may be opened are
// shared as if they were loose. The same arguments always give the same plan.
pub fn share_out(request: Request, opening: Opening = :last_resort) -> Plan fails Problem {
  claim terminates
  claim never panics
  claim if succeeds { request.is_aligned() and request.has_small_totals() }
  claim if fails and request.is_aligned() and request.has_small_totals() {
    promises.has_too_much_on_hand(request)
  }

  claim if succeeds { promises.is_complete(request, result) }
  claim if succeeds { promises.loses_no_unit(request, result) }
  claim if succeeds { promises.loses_no_pack(request, result) }
  claim if succeeds { promises.reports_true_figures(request, result) }
  claim if succeeds { promises.keeps_within_limits(request, result) }
  claim if succeeds { promises.sends_nobody_over_limit(request, result) }
  claim if succeeds { promises.keeps_seals(request, result) }
  claim if succeeds { promises.sends_only_useful_packs(request, result) }
  claim if succeeds { promises.leaves_no_helpful_pack(request, result) }
  claim if succeeds { promises.leaves_no_helpful_unit(request, result) }
  claim if succeeds { promises.saves_openable_packs(request, result) }
  claim if succeeds { promises.harms_nobody(request, result) }
  claim if succeeds { promises.wastes_no_loose_unit(request, result) }
  claim if succeeds { promises.shares_loose_units_fairly(request, result) }
  claim if succeeds { promises.opens_no_pack_in_vain(request, result) }
  claim if succeeds and opening is :to_fit { promises.makes_no_surplus_from_pool(request, result) }
  claim if succeeds and opening is :to_fit { promises.shares_pool_in_turn(request, result) }

  requests.check(request)

  ledger = match opening {
    :last_resort => open_as_last_resort(request)
    :to_fit => open_to_fit(request)
  }

  proof on_hand_lemmas.nothing_else_overflows(ledger)
  plans.check(ledger)
  plan = plans.plan_of(ledger)
  proof on_hand_lemmas.nothing_else_passes_a_limit(ledger, plan)
  plan
}

fn open_as_last_resort(request: Request) -> Ledger {
  proved require request.is_aligned() and request.is_small_enough()
  claim terminates
  claim never panics
  claim identical(result.request, request) and is_finished(result)

  var ledger = Ledger(request)
  place_whole_packs(edit ledger)
  spec before = ledger
  loose_units.top_up(edit ledger)
  proof giving_makes_no_need(before, ledger)
  proof filling_leaves_none_to_save(before, ledger)
  ledger
}

fn open_to_fit(request: Request) -> Ledger {
  proved require request.is_aligned() and request.is_small_enough()
  claim terminates
  claim never panics
  claim identical(result.request, request) and is_finished(result)
  claim every kind in 0..request.kinds.size { shares_pool_fairly(result, kind) }

  draft = draft_of(request)
  var ledger = Ledger(request)
  packing.carry_out(edit ledger, draft)
  proof fitting_lemmas.keeps_the_rules(ledger, draft)
  ledger
}

// A draft decides everyone's units. It opens all that it may, so only sealed-only packs are placed,
// and the loose units that it gives a recipient are its portion.
fn draft_of(request: Request) -> Ledger {
  proved require request.is_aligned() and request.is_small_enough()
  claim terminates
  claim never panics
  claim identical(result.request, request) and is_finished_draft(result)

  var draft = Ledger(request)
  fitting.open_all(edit draft)
  place_whole_packs(edit draft)
  spec placed = draft
  loose_units.fill_shortages(edit draft)
  proof portions_come_second(placed, draft)
  fitting.give_back_surplus(edit draft)
  draft
}

// An exchange can free a pack, or make room for one, so this goes round until nothing changes. That
// has to happen, since each move lowers the total penalty, or else leaves it and sends fewer packs,
// or else leaves both and takes a sealed-only pack from the stock.
fn place_whole_packs(edit ledger: Ledger) {
  claim never panics
  claim ledger.has_no_spares() and ledger.has_no_helpful_pack() and ledger.has_none_to_save()
  claim ledger.has_hurt_nobody_since(old ledger)

  var market = Market(ledger)
  loop {
    decreases (ledger.total_penalty(), ledger.packs_sent(), ledger.sealed_left())

    stock_before_serving = copy ledger.packs_left
    serving.serve(edit ledger, edit market)
    spec served = ledger
    if exchanges.take_back_and_trade(edit ledger, edit market, stock_before_serving) {
      proof hurting_nobody_keeps_total(served, ledger)
      continue
    }

    if exchanges.exchange(edit ledger, edit market) { continue }
    if not stand_ins.save_openable_packs(edit ledger, edit market) { return }
    proof hurting_nobody_keeps_total(served, ledger)
  }
}
