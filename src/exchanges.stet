// Improves on what serving chose. No exchange raises anyone's penalty. Each function that can
// move a pack returns whether it did.

import ./ledger {
  Ledger, ahead_is_no_better_covered, first_is_worst_covered, helping_improves,
  hurting_nobody_keeps_total, only_changes, stays_in_step,
}
import ./lines { Offer, Trade, gains_by, held_for, is_offer, makes, would_gain }
import ./market { Market, gains_by_any, is_first_hopeful, stays_true }
import ./queue { Queue }
import ./requests { Count }
import ./rules
import ./scoring { Turn, goes_before }

// One that gives a pack back may be served another and give one back again, until the stock is
// gone. So before the next serving, those who are worse covered may trade for the pack types that
// were just served. `unserved` is the stock before that.
pub fn take_back_and_trade(edit ledger: Ledger, edit market: Market, unserved: [Count]) -> Bool {
  proved require market.is_true_of(ledger) and unserved.size == ledger.packs_left.size
  claim market.is_true_of(ledger)
  claim result or (ledger.has_no_spares() and market.changed.is_empty())
  claim if result {
    ledger.has_hurt_nobody_since(old ledger)
      and (ledger.has_improved_since(old ledger) or ledger.packs_sent() < (old ledger).packs_sent())
  } else {
    identical(ledger, old ledger)
  }

  var offered = copy ledger.packs_left
  if not take_back_spares(edit ledger, edit market) { return false }

  proof hurting_nobody_keeps_total(old ledger, ledger)
  bar = best_covered(ledger, market.changed.keys())
  for wanted, count in unserved {
    if offered[wanted] < count {
      _ = trade(edit ledger, edit market, edit offered, wanted, bar)
    }
  }

  true
}

fn best_covered(ledger: Ledger, recipients: [Int]) -> Turn? {
  proved require ledger.has_all(recipients)

  var best: Turn? = none
  for recipient in recipients {
    turn = ledger.turn(recipient)
    if best is not some(last) or goes_before(last, turn) { best = turn }
  }

  best
}

// Takes back the packs that no longer lower their holder's penalty, because of what it got later.
// Only a recipient that has changed can have one. Any that hasn't one is listed in the market
// again, so only those who gave a pack back are left as changed.
fn take_back_spares(edit ledger: Ledger, edit market: Market) -> Bool {
  proved require market.is_true_of(ledger)
  claim market.is_true_of(ledger) and rules.is_at_most((old ledger).packs_left, ledger.packs_left)
  claim result or (ledger.has_no_spares() and market.changed.is_empty())
  claim if result {
    ledger.has_hurt_nobody_since(old ledger) and ledger.packs_sent() < (old ledger).packs_sent()
  } else {
    identical(ledger, old ledger)
  }

  var has_changed = false
  recipients = market.changed.keys()
  for done, recipient in recipients {
    invariant market.is_true_of(ledger)
    invariant every who in recipients[done..] { market.changed.has(who) }
    invariant has_changed or every who: Int {
      if market.changed.has(who) { recipients[done..].has(who) }
    }

    spec before = ledger
    if take_back_from(edit ledger, recipient) {
      proof stays_true(market, before, ledger)
      has_changed = true
    } else {
      market.relist(ledger, recipient)
    }
  }

  has_changed
}

fn take_back_from(edit ledger: Ledger, recipient: Int) -> Bool {
  proved require ledger.has_recipient(recipient)
  claim only_changes((old ledger).holdings, ledger.holdings, recipient)
  claim rules.is_at_most((old ledger).packs_left, ledger.packs_left)
  claim every pack: Int {
    if ledger.holds(recipient, pack) { (old ledger).holds(recipient, pack) }
  }

  claim if result {
    ledger.has_hurt_nobody_since(old ledger) and ledger.packs_sent() < (old ledger).packs_sent()
  } else {
    identical(ledger, old ledger) and ledger.has_no_spare(recipient)
  }

  var has_changed = false
  for pack in 0..ledger.packs_left.size {
    invariant has_changed or every done in 0..pack {
      not ledger.holds(recipient, done)
        or rules.is_useful(
          ledger.request.recipients[recipient].needs,
          ledger.holdings[recipient].units,
          ledger.request.packs[done].contents,
        )
    }

    while ledger.holdings[recipient].packs[pack] > 0
        and is_harmless(ledger.gain_without(recipient, pack)) {
      decreases ledger.packs_sent()

      ledger.take_back(recipient, pack)
      has_changed = true
    }
  }

  has_changed
}

// Either someone is better off and nobody is worse off, or nothing has changed.
pub spec fn is_progress(before: Ledger, after: Ledger, has_changed: Bool) -> Bool {
  if has_changed { after.has_improved_since(before) } else { identical(after, before) }
}

// Tries each pack type in place of each other one, once serving has offered the whole stock.
pub fn exchange(edit ledger: Ledger, edit market: Market) -> Bool {
  proved require market.is_true_of(ledger)
  claim never panics
  claim market.is_true_of(ledger)
  claim is_progress(old ledger, ledger, result)
  claim result or identical(market.changed, old market.changed)

  // Exchanges take only these from the stock, so a pack that goes back waits for the next serving.
  var offered = copy ledger.packs_left
  var has_changed = false
  for wanted in 0..ledger.packs_left.size {
    invariant is_progress(old ledger, ledger, has_changed)

    if trade(edit ledger, edit market, edit offered, wanted, none) { has_changed = true }
    if ledger.packs_left[wanted] > 0 { continue }

    // Each exchange below keeps this line up to date, as well as its own.
    market.catch_up(ledger, :take_one(wanted))
    for other in 0..ledger.packs_left.size {
      invariant market.is_true_of(ledger) and market.lists_all(ledger, :take_one(wanted))
      invariant is_progress(old ledger, ledger, has_changed)

      if other == wanted { continue }
      if swap_packs(edit ledger, edit market, wanted, other) { has_changed = true }
      if pass_on(edit ledger, edit market, edit offered, wanted, other) { has_changed = true }
    }
  }

  has_changed
}

// Each trader gives up a pack for one from the stock that suits it better. They all wait in one
// queue, whichever pack they'd give up. If there's a `bar`, only those who go before it may trade.
fn trade(
  edit ledger: Ledger,
  edit market: Market,
  edit offered: List<Count>,
  wanted: Int,
  bar: Turn?,
) -> Bool {
  proved require ledger.has_pack(wanted) and market.is_true_of(ledger)
  proved require rules.is_at_most(offered, ledger.packs_left)
  claim market.is_true_of(ledger) and rules.is_at_most(offered, ledger.packs_left)
  claim is_progress(old ledger, ledger, result)
  claim result or identical(market.changed, old market.changed)

  if offered[wanted] == 0 { return false }

  offers = trades_for(ledger, wanted)
  var traders = market.changed_gainers(ledger, offers)
  var queue = ledger.queue_of(traders.keys()), hopeful = market.first_hopeful(ledger, offers)
  var has_changed = false

  // Each pack type is given up for as long as anyone would gain by that. Going back to an earlier
  // one would spend the room that a trade has made, before serving could use it.
  for usual, offer in offers {
    invariant is_progress(old ledger, ledger, has_changed) and market.is_true_of(ledger)
    invariant has_changed or identical(market.changed, old market.changed)
    invariant rules.is_at_most(offered, ledger.packs_left) and offered[wanted] > 0
    invariant are_waiting(ledger, market.changed, offers, queue, hopeful)
    invariant every who: Int {
      if traders.has(who) { market.changed.has(who) }
    }

    if queue.is_empty() and hopeful is none { break }

    var keen = traders.filter(each => gains_by(ledger, each, offer))
    while not keen.is_empty() or market.first_unchanged(ledger, offer) is not none {
      decreases (ledger.total_penalty(), queue.waiting().size)
      invariant is_progress(old ledger, ledger, has_changed) and market.is_true_of(ledger)
      invariant has_changed or identical(market.changed, old market.changed)
      invariant rules.is_at_most(offered, ledger.packs_left) and offered[wanted] > 0
      invariant are_waiting(ledger, market.changed, offers, queue, hopeful)
      invariant every who: Int {
        if traders.has(who) { market.changed.has(who) }
      }

      turn = queue.pop_or(hopeful) else break
      if bar is some(last) and not goes_before(turn, last) { return has_changed }

      trader = turn.recipient
      given = pack_to_give(ledger, trader, offers, usual) else continue
      proof first_is_worst_covered(ledger, turn, queue, hopeful)
      spec before = ledger
      offered[wanted] -= 1
      trade_one(edit ledger, edit market, trader, given, wanted)
      has_changed = true
      if offered[wanted] == 0 { return true }

      proof stays_in_step(queue, before, ledger, trader)
      proof others_gain_alike(before, ledger, trader, offers)
      queue.push(ledger.turn(trader))
      if hopeful == turn { hopeful = market.first_hopeful(ledger, offers) }
      prove is_first_hopeful(hopeful, ledger, market.changed, offers)
      prove are_waiting(ledger, market.changed, offers, queue, hopeful)

      traders.add(trader)
      if gains_by(ledger, trader, offer) { keen.add(trader) } else { keen.swap_remove(trader) }
    }
  }

  has_changed
}

// Whether each recipient that would gain by one of some offers is in the queue if it has changed,
// and otherwise no further on than the hopeful.
spec fn are_waiting(
  ledger: Ledger,
  changed: Set<Int>,
  offers: [Offer],
  queue: Queue,
  hopeful: Turn?,
) -> Bool {
  ledger.is_in_step_with(queue)
    and is_first_hopeful(hopeful, ledger, changed, offers)
    and every who: Int {
      if queue.has(who) {
        changed.has(who)
      } else {
        not changed.has(who) or not gains_by_any(ledger, who, offers)
      }
    }
}

proof fn others_gain_alike(earlier: Ledger, later: Ledger, trader: Int, offers: [Offer]) {
  require identical(later.request, earlier.request)
    and only_changes(earlier.holdings, later.holdings, trader)
  claim every who: Int {
    who == trader or gains_by_any(later, who, offers) == gains_by_any(earlier, who, offers)
  }

  claim every turn: Turn {
    turn.recipient == trader or later.is_current(turn) == earlier.is_current(turn)
  }

  claim every turn: Turn {
    every who: Int {
      who == trader or later.is_ahead(turn, who) == earlier.is_ahead(turn, who)
    }
  }
}

// The offer to trade each pack type for one that's wanted.
fn trades_for(ledger: Ledger, wanted: Int) -> List<Offer> {
  claim result.size == ledger.packs_left.size
  claim every given, offer in result { offer == :trade(Trade { given, taken: wanted }) }

  List.filled_by(ledger.packs_left.size, given => Offer.trade(Trade { given, taken: wanted }))
}

// The usual pack type if a recipient would gain by trading that, and otherwise the first listed.
fn pack_to_give(ledger: Ledger, recipient: Int, trades: [Offer], usual: Int) -> Int? {
  proved require ledger.has_recipient(recipient) and 0 <= usual < trades.size
  proved require every offer in trades { is_offer(ledger, offer) }
  claim if result is some(given) {
    0 <= given < trades.size and would_gain(ledger, recipient, trades[given])
  } else {
    not gains_by_any(ledger, recipient, trades)
  }

  if gains_by(ledger, recipient, trades[usual]) { return usual }
  trades.find_where(offer => gains_by(ledger, recipient, offer))
}

// The rule for who gets a pack from the stock by trading is proved here, of every such trade.
fn trade_one(edit ledger: Ledger, edit market: Market, trader: Int, given: Int, wanted: Int) {
  proved require market.is_true_of(ledger) and rules.at(ledger.packs_left, wanted) > 0
  proved require would_gain(ledger, trader, :trade(Trade { given, taken: wanted }))
  proved require every who: Int {
    every other in 0..ledger.packs_left.size {
      if would_gain(ledger, who, :trade(Trade { given: other, taken: wanted })) {
        ledger.is_no_better_covered(trader, who)
      }
    }
  }

  claim market.is_true_of(ledger) and ledger.has_improved_since(old ledger)
  claim only_changes((old ledger).holdings, ledger.holdings, trader)
  claim every who: Int {
    market.changed.has(who) == (who == trader or (old market.changed).has(who))
  }

  claim every pack, count in ledger.packs_left {
    count >= (old ledger).packs_left[pack] - if pack == wanted { 1 } else { 0 }
  }

  market.note_change(ledger, trader, wanted)
  ledger.trade(trader, given, wanted)
  proof stays_true(market, old ledger, ledger)
  proof helping_improves(old ledger, ledger, trader)
}

// Each trader gets a pack that has run out, from a holder that takes the trader's in its place.
fn swap_packs(edit ledger: Ledger, edit market: Market, wanted: Int, given: Int) -> Bool {
  proved require ledger.has_pack(wanted) and ledger.has_pack(given) and market.is_true_of(ledger)
  proved require market.lists_all(ledger, :take_one(wanted))
  claim market.is_true_of(ledger) and ledger.packs_left == old ledger.packs_left
  claim market.lists_all(ledger, :take_one(wanted))
  claim is_progress(old ledger, ledger, result)
  claim result or identical(market.changed, old market.changed)

  if ledger.packs_left[wanted] > 0 { return false }

  asked = Offer.trade(Trade { given, taken: wanted })
  in_return = Offer.trade(Trade { given: wanted, taken: given })
  market.catch_up(ledger, in_return)
  if not market.has_any(in_return) { return false }

  market.catch_up(ledger, asked)
  var has_changed = false
  while next_pair(ledger, edit market, asked, in_return) is some((trader, holder)) {
    decreases ledger.total_penalty()
    invariant is_progress(old ledger, ledger, has_changed) and market.is_true_of(ledger)
    invariant has_changed or identical(market.changed, old market.changed)
    invariant ledger.packs_left == old ledger.packs_left
    invariant market.lists_all(ledger, asked) and market.lists_all(ledger, in_return)
    invariant market.lists_all(ledger, :take_one(wanted))

    spec before = ledger
    market.note_change(ledger, trader, wanted)
    market.note_change(ledger, holder, given)
    ledger.swap_packs(trader, holder, given, wanted)
    proof stays_true(market, before, ledger)
    proof helping_improves(before, ledger, trader)
    list_pair(ledger, edit market, trader, holder, asked)
    list_pair(ledger, edit market, trader, holder, in_return)
    list_pair(ledger, edit market, trader, holder, :take_one(wanted))
    has_changed = true
  }

  has_changed
}

// Each taker gets a pack that has run out, from a holder that takes another from the stock instead.
fn pass_on(
  edit ledger: Ledger,
  edit market: Market,
  edit offered: List<Count>,
  wanted: Int,
  spare: Int,
) -> Bool {
  proved require ledger.has_pack(wanted) and ledger.has_pack(spare) and market.is_true_of(ledger)
  proved require rules.is_at_most(offered, ledger.packs_left)
  proved require market.lists_all(ledger, :take_one(wanted))
  claim market.is_true_of(ledger) and rules.is_at_most(offered, ledger.packs_left)
  claim market.lists_all(ledger, :take_one(wanted))
  claim is_progress(old ledger, ledger, result)
  claim result or identical(market.changed, old market.changed)

  if ledger.packs_left[wanted] > 0 or offered[spare] == 0 { return false }

  asked = Offer.take_one(wanted)
  in_return = Offer.trade(Trade { given: wanted, taken: spare })
  if not market.has_any(asked) { return false }

  market.catch_up(ledger, in_return)
  var has_changed = false
  while offered[spare] > 0
      and next_pair(ledger, edit market, asked, in_return) is some((taker, holder)) {
    decreases ledger.total_penalty()
    invariant is_progress(old ledger, ledger, has_changed) and market.is_true_of(ledger)
    invariant has_changed or identical(market.changed, old market.changed)
    invariant rules.is_at_most(offered, ledger.packs_left)
    invariant market.lists_all(ledger, asked) and market.lists_all(ledger, in_return)

    spec before = ledger
    offered[spare] -= 1
    market.note_change(ledger, taker, wanted)
    market.note_change(ledger, holder, spare)
    ledger.trade(holder, wanted, spare)
    prove offered[wanted] < ledger.packs_left[wanted]
    prove rules.is_at_most(offered, ledger.packs_left)
    ledger.send(taker, wanted)
    prove rules.is_at_most(offered, ledger.packs_left)
    proof stays_true(market, before, ledger)
    proof helping_improves(before, ledger, taker)
    list_pair(ledger, edit market, taker, holder, asked)
    list_pair(ledger, edit market, taker, holder, in_return)
    has_changed = true
  }

  has_changed
}

// Puts the two parties to an exchange back in line for an offer.
fn list_pair(ledger: Ledger, edit market: Market, one: Int, other: Int, offer: Offer) {
  proved require market.is_true_of(ledger) and is_offer(ledger, offer)
  proved require ledger.has_recipient(one) and ledger.has_recipient(other)
  proved require every who: Int {
    who == one or who == other or market.lists(ledger, offer, who)
  }

  claim market.has_kept(old market, ledger) and market.lists_all(ledger, offer)

  market.list(ledger, one, offer)
  market.list(ledger, other, offer)
}

// Who gets what's asked, and the holder that obliges it.
fn next_pair(ledger: Ledger, edit market: Market, asked: Offer, in_return: Offer) -> (Int, Int)? {
  proved require market.is_true_of(ledger)
    and is_offer(ledger, asked)
    and is_offer(ledger, in_return)
  proved require market.lists_all(ledger, asked) and market.lists_all(ledger, in_return)
  claim market.has_kept(old market, ledger)
  claim if result is some((asker, holder)) { is_fair_pair(ledger, asked, in_return, asker, holder) }

  if not market.has_any(asked) or not market.has_any(in_return) { return none }

  first = try market.first(ledger, asked)
  if not first.would_gain { return none }
  proof ahead_is_no_better_covered(ledger, first.turn)
  if market.first_besides(ledger, in_return, first.turn.recipient) is some(holder) {
    proof ahead_is_no_better_covered(ledger, holder.turn)
    return (first.turn.recipient, holder.turn.recipient)
  }

  // Nobody but the first can be the holder, so the second gets its turn.
  only = try market.first(ledger, in_return)
  second = try market.first_besides(ledger, asked, only.turn.recipient)
  proof ahead_is_no_better_covered(ledger, second.turn)
  if second.would_gain { (second.turn.recipient, only.turn.recipient) } else { none }
}

pub spec fn can_pair(
  ledger: Ledger,
  asked: Offer,
  in_return: Offer,
  asker: Int,
  holder: Int,
) -> Bool {
  asker != holder and would_gain(ledger, asker, asked) and makes(ledger, holder, in_return)
}

// Whether the asker is the worst covered that any holder could oblige, and no other holder that
// could oblige it has a better right.
spec fn is_fair_pair(
  ledger: Ledger,
  asked: Offer,
  in_return: Offer,
  asker: Int,
  holder: Int,
) -> Bool {
  can_pair(ledger, asked, in_return, asker, holder)
    and (every who: Int {
      every other: Int {
        if can_pair(ledger, asked, in_return, who, other) {
          ledger.is_no_better_covered(asker, who)
        }
      }
    })
    and every other: Int {
      if can_pair(ledger, asked, in_return, asker, other) {
        if would_gain(ledger, other, in_return) {
          would_gain(ledger, holder, in_return) and ledger.is_no_better_covered(holder, other)
        } else {
          would_gain(ledger, holder, in_return)
            or held_for(ledger, holder, in_return) >= held_for(ledger, other, in_return)
        }
      }
    }
}

fn is_harmless(gain: i128?) -> Bool { gain is some(fall) and fall >= 0 }
