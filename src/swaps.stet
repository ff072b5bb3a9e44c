// Exchanges for a pack type that has run out, in which a holder gives up one of its own.

import ./ledger { Ledger, ahead_is_no_better_covered, helping_improves, is_progress }
import ./lines { Offer, Trade, held_for, is_offer, makes, would_gain }
import ./market { Market, stays_true }
import ./proving/terms
import ./requests { Count }

// Each trader gets a pack that has run out, from a holder that takes the trader's in its place.
pub fn swap_packs(edit ledger: Ledger, edit market: Market, wanted: Int, given: Int) -> Bool {
  proved require ledger.has_pack(wanted) and ledger.has_pack(given) and market.is_true_of(ledger)
  proved require market.lists_all(ledger, :take_one(wanted))
  claim market.is_true_of(ledger) and ledger.packs_left == old ledger.packs_left
  claim market.lists_all(ledger, :take_one(wanted))
  claim is_progress(old ledger, ledger, result)
  claim result or identical(market.changed, old market.changed)

  if ledger.packs_left[wanted] > 0 { return false }

  asked = Offer.trade(Trade { given, taken: wanted })
  in_return = Offer.trade(Trade { given: wanted, taken: given })
  market.catch_up(ledger, in_return)
  if not market.has_any(in_return) { return false }

  market.catch_up(ledger, asked)
  var has_changed = false
  while next_pair(ledger, edit market, asked, in_return) is some((trader, holder)) {
    decreases ledger.total_penalty()
    invariant is_progress(old ledger, ledger, has_changed) and market.is_true_of(ledger)
    invariant has_changed or identical(market.changed, old market.changed)
    invariant ledger.packs_left == old ledger.packs_left
    invariant market.lists_all(ledger, asked) and market.lists_all(ledger, in_return)
    invariant market.lists_all(ledger, :take_one(wanted))

    spec before = ledger
    market.note_change(ledger, trader, wanted)
    market.note_change(ledger, holder, given)
    ledger.swap_packs(trader, holder, given, wanted)
    proof stays_true(market, before, ledger)
    proof helping_improves(before, ledger, trader)
    list_pair(ledger, edit market, trader, holder, asked)
    list_pair(ledger, edit market, trader, holder, in_return)
    list_pair(ledger, edit market, trader, holder, :take_one(wanted))
    has_changed = true
  }

  has_changed
}

// Each taker gets a pack that has run out, from a holder that takes another from the stock instead.
pub fn pass_on(
  edit ledger: Ledger,
  edit market: Market,
  edit offered: List<Count>,
  wanted: Int,
  spare: Int,
) -> Bool {
  proved require ledger.has_pack(wanted) and ledger.has_pack(spare) and market.is_true_of(ledger)
  proved require terms.is_at_most(offered, ledger.packs_left)
  proved require market.lists_all(ledger, :take_one(wanted))
  claim market.is_true_of(ledger) and terms.is_at_most(offered, ledger.packs_left)
  claim market.lists_all(ledger, :take_one(wanted))
  claim is_progress(old ledger, ledger, result)
  claim result or identical(market.changed, old market.changed)

  if ledger.packs_left[wanted] > 0 or offered[spare] == 0 { return false }

  asked = Offer.take_one(wanted)
  in_return = Offer.trade(Trade { given: wanted, taken: spare })
  if not market.has_any(asked) { return false }

  market.catch_up(ledger, in_return)
  var has_changed = false
  while offered[spare] > 0
      and next_pair(ledger, edit market, asked, in_return) is some((taker, holder)) {
    decreases ledger.total_penalty()
    invariant is_progress(old ledger, ledger, has_changed) and market.is_true_of(ledger)
    invariant has_changed or identical(market.changed, old market.changed)
    invariant terms.is_at_most(offered, ledger.packs_left)
    invariant market.lists_all(ledger, asked) and market.lists_all(ledger, in_return)

    spec before = ledger
    offered[spare] -= 1
    market.note_change(ledger, taker, wanted)
    market.note_change(ledger, holder, spare)
    ledger.trade(holder, wanted, spare)
    prove offered[wanted] < ledger.packs_left[wanted]
    prove terms.is_at_most(offered, ledger.packs_left)
    ledger.send(taker, wanted)
    prove terms.is_at_most(offered, ledger.packs_left)
    proof stays_true(market, before, ledger)
    proof helping_improves(before, ledger, taker)
    list_pair(ledger, edit market, taker, holder, asked)
    list_pair(ledger, edit market, taker, holder, in_return)
    has_changed = true
  }

  has_changed
}

// Puts the two parties to an exchange back in line for an offer.
fn list_pair(ledger: Ledger, edit market: Market, one: Int, other: Int, offer: Offer) {
  proved require market.is_true_of(ledger) and is_offer(ledger, offer)
  proved require ledger.has_recipient(one) and ledger.has_recipient(other)
  proved require every who: Int {
    who == one or who == other or market.lists(ledger, offer, who)
  }

  claim market.has_kept(old market, ledger) and market.lists_all(ledger, offer)

  market.list(ledger, one, offer)
  market.list(ledger, other, offer)
}

// Who gets what's asked, and the holder that obliges it.
fn next_pair(ledger: Ledger, edit market: Market, asked: Offer, in_return: Offer) -> (Int, Int)? {
  proved require market.is_true_of(ledger)
    and is_offer(ledger, asked)
    and is_offer(ledger, in_return)
  proved require market.lists_all(ledger, asked) and market.lists_all(ledger, in_return)
  claim market.has_kept(old market, ledger)
  claim if result is some((asker, holder)) { is_fair_pair(ledger, asked, in_return, asker, holder) }

  if not market.has_any(asked) or not market.has_any(in_return) { return none }

  first = try market.first(ledger, asked)
  if not first.would_gain { return none }
  proof ahead_is_no_better_covered(ledger, first.turn)
  if market.first_besides(ledger, in_return, first.turn.recipient) is some(holder) {
    proof ahead_is_no_better_covered(ledger, holder.turn)
    return (first.turn.recipient, holder.turn.recipient)
  }

  // Nobody but the first can be the holder, so the second gets its turn.
  only = try market.first(ledger, in_return)
  second = try market.first_besides(ledger, asked, only.turn.recipient)
  proof ahead_is_no_better_covered(ledger, second.turn)
  if second.would_gain { (second.turn.recipient, only.turn.recipient) } else { none }
}

spec fn can_pair(ledger: Ledger, asked: Offer, in_return: Offer, asker: Int, holder: Int) -> Bool {
  asker != holder and would_gain(ledger, asker, asked) and makes(ledger, holder, in_return)
}

// Whether the asker is the worst covered that any holder could oblige, and no other holder that
// could oblige it has a better right.
spec fn is_fair_pair(
  ledger: Ledger,
  asked: Offer,
  in_return: Offer,
  asker: Int,
  holder: Int,
) -> Bool {
  can_pair(ledger, asked, in_return, asker, holder)
    and (every who: Int {
      every other: Int {
        if can_pair(ledger, asked, in_return, who, other) {
          ledger.is_no_better_covered(asker, who)
        }
      }
    })
    and every other: Int {
      if can_pair(ledger, asked, in_return, asker, other) {
        if would_gain(ledger, other, in_return) {
          would_gain(ledger, holder, in_return) and ledger.is_no_better_covered(holder, other)
        } else {
          would_gain(ledger, holder, in_return)
            or held_for(ledger, holder, in_return) >= held_for(ledger, other, in_return)
        }
      }
    }
}
