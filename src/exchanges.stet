// Improves on what serving chose. No exchange raises anyone's penalty. Each function that can
// move a pack returns whether it did.

import ./ledger { Ledger, helping_improves, only_changes }
import ./lines { Offer, Trade, gains_by }
import ./market { Market, stays_true }
import ./requests { Count }
import ./rules
import ./scoring { Turn, goes_before }

// One that gives a pack back may be served another and give one back again, until the stock is
// gone. So before the next serving, those who are worse covered may trade for the pack types that
// were just served. `unserved` is the stock before that.
pub fn take_back_and_trade(edit ledger: Ledger, edit market: Market, unserved: [Count]) -> Bool {
  proved require market.is_true_of(ledger) and unserved.size == ledger.packs_left.size
  claim market.is_true_of(ledger)
  claim result or (ledger.has_no_spares() and market.changed.is_empty())
  claim if result {
    ledger.has_hurt_nobody_since(old ledger) and ledger.packs_sent() < (old ledger).packs_sent()
  } else {
    identical(ledger, old ledger)
  }

  var offered = copy ledger.packs_left
  if not take_back_spares(edit ledger, edit market) { return false }

  bar = best_covered(ledger, market.changed.keys())
  for wanted, count in unserved {
    if offered[wanted] < count {
      _ = trade(edit ledger, edit market, edit offered, wanted, bar)
    }
  }

  true
}

fn best_covered(ledger: Ledger, recipients: [Int]) -> Turn? {
  var best: Turn? = none
  for recipient in recipients {
    turn = ledger.turn(recipient)
    if best is not some(last) or goes_before(last, turn) { best = turn }
  }

  best
}

// Takes back the packs that no longer lower their holder's penalty, because of what it got later.
// Only a recipient that has changed can have one. Any that hasn't one is listed in the market
// again, so only those who gave a pack back are left as changed.
fn take_back_spares(edit ledger: Ledger, edit market: Market) -> Bool {
  proved require market.is_true_of(ledger)
  claim market.is_true_of(ledger)
  claim result or (ledger.has_no_spares() and market.changed.is_empty())
  claim if result {
    ledger.has_hurt_nobody_since(old ledger) and ledger.packs_sent() < (old ledger).packs_sent()
  } else {
    identical(ledger, old ledger)
  }

  var has_changed = false
  recipients = market.changed.keys()
  for done, recipient in recipients {
    invariant market.is_true_of(ledger)
    invariant every who in recipients[done..] { market.changed.has(who) }
    invariant has_changed or every who: Int {
      if market.changed.has(who) { recipients[done..].has(who) }
    }

    spec before = ledger
    if take_back_from(edit ledger, recipient) {
      proof stays_true(market, market, before, ledger)
      has_changed = true
    } else {
      market.relist(ledger, recipient)
    }
  }

  has_changed
}

fn take_back_from(edit ledger: Ledger, recipient: Int) -> Bool {
  proved require ledger.has_recipient(recipient)
  claim only_changes((old ledger).holdings, ledger.holdings, recipient)
  claim if result {
    ledger.has_hurt_nobody_since(old ledger) and ledger.packs_sent() < (old ledger).packs_sent()
  } else {
    identical(ledger, old ledger) and ledger.has_no_spare(recipient)
  }

  var has_changed = false
  for pack in 0..ledger.packs_left.size {
    invariant has_changed or every done in 0..pack {
      not ledger.holds(recipient, done)
        or rules.is_useful(
          ledger.request.recipients[recipient].needs,
          ledger.holdings[recipient].units,
          ledger.request.packs[done].contents,
        )
    }

    while ledger.holdings[recipient].packs[pack] > 0
        and is_harmless(ledger.gain_without(recipient, pack)) {
      decreases ledger.packs_sent()

      ledger.take_back(recipient, pack)
      has_changed = true
    }
  }

  has_changed
}

// Either someone is better off and nobody is worse off, or nothing has changed.
pub spec fn is_progress(before: Ledger, after: Ledger, has_changed: Bool) -> Bool {
  if has_changed { after.has_improved_since(before) } else { identical(after, before) }
}

// Tries each pack type in place of each other one, once serving has offered the whole stock.
pub fn exchange(edit ledger: Ledger, edit market: Market) -> Bool {
  proved require market.is_true_of(ledger)
  claim never panics
  claim market.is_true_of(ledger)
  claim is_progress(old ledger, ledger, result)
  claim result or identical(market.changed, old market.changed)

  // Exchanges take only these from the stock, so a pack that goes back waits for the next serving.
  var offered = copy ledger.packs_left
  var has_changed = false
  for wanted in 0..ledger.packs_left.size {
    if trade(edit ledger, edit market, edit offered, wanted, none) { has_changed = true }
    if ledger.packs_left[wanted] > 0 { continue }

    // Each exchange below keeps this line up to date, as well as its own.
    market.catch_up(ledger, :take_one(wanted))
    for other in 0..ledger.packs_left.size {
      if other == wanted { continue }
      if swap_packs(edit ledger, edit market, wanted, other) { has_changed = true }
      if pass_on(edit ledger, edit market, edit offered, wanted, other) { has_changed = true }
    }
  }

  has_changed
}

// Each trader gives up a pack for one from the stock that suits it better. They all wait in one
// queue, whichever pack they'd give up. If there's a `bar`, only those who go before it may trade.
fn trade(
  edit ledger: Ledger,
  edit market: Market,
  edit offered: List<Count>,
  wanted: Int,
  bar: Turn?,
) -> Bool {
  proved require ledger.has_pack(wanted) and market.is_true_of(ledger)
  proved require rules.is_at_most(offered, ledger.packs_left)
  claim market.is_true_of(ledger) and rules.is_at_most(offered, ledger.packs_left)
  claim is_progress(old ledger, ledger, result)
  claim result or identical(market.changed, old market.changed)

  if offered[wanted] == 0 { return false }

  offers = List.filled_by(offered.size, given => Offer.trade(Trade { given, taken: wanted }))
  var traders = market.changed_gainers(ledger, offers)
  var queue = ledger.queue_of(traders.keys()), hopeful = market.first_hopeful(ledger, offers)
  var has_changed = false

  // Each pack type is given up for as long as anyone would gain by that. Going back to an earlier
  // one would spend the room that a trade has made, before serving could use it.
  for usual, offer in offers {
    if queue.is_empty() and hopeful is none { break }

    var keen = traders.filter(each => gains_by(ledger, each, offer))
    while not keen.is_empty() or market.first_hopeful(ledger, [offer]) is not none {
      decreases (ledger.total_penalty(), queue.waiting().size)

      turn = queue.pop_or(hopeful) else break
      if bar is some(last) and not goes_before(turn, last) { return has_changed }

      trader = turn.recipient
      given = pack_to_give(ledger, trader, wanted, usual) else continue
      spec before = ledger
      offered[wanted] -= 1
      ledger.trade(trader, given, wanted)
      market.note_change(ledger, trader, wanted)
      proof helping_improves(before, ledger, trader)
      has_changed = true
      if offered[wanted] == 0 { return true }

      queue.push(ledger.turn(trader))
      if traders.add(trader) { hopeful = market.first_hopeful(ledger, offers) }
      if gains_by(ledger, trader, offer) { keen.add(trader) } else { keen.swap_remove(trader) }
    }
  }

  has_changed
}

// The usual pack type if a recipient would gain by trading that, and otherwise the first listed.
fn pack_to_give(ledger: Ledger, recipient: Int, wanted: Int, usual: Int) -> Int? {
  if gains_by(ledger, recipient, :trade(Trade { given: usual, taken: wanted })) { return usual }
  for given in 0..ledger.packs_left.size {
    if gains_by(ledger, recipient, :trade(Trade { given, taken: wanted })) { return given }
  }

  none
}

// The same for a pack that has run out, from a holder that takes the trader's pack in its place.
fn swap_packs(edit ledger: Ledger, edit market: Market, wanted: Int, given: Int) -> Bool {
  proved require ledger.has_pack(wanted) and ledger.has_pack(given) and market.is_true_of(ledger)
  claim market.is_true_of(ledger) and ledger.packs_left == old ledger.packs_left
  claim is_progress(old ledger, ledger, result)
  claim result or identical(market.changed, old market.changed)

  if ledger.packs_left[wanted] > 0 { return false }

  asked = Offer.trade(Trade { given, taken: wanted })
  in_return = Offer.trade(Trade { given: wanted, taken: given })
  market.catch_up(ledger, in_return)
  if not market.has_any(in_return) { return false }

  market.catch_up(ledger, asked)
  var has_changed = false
  while next_pair(ledger, edit market, asked, in_return) is some((trader, holder)) {
    decreases ledger.total_penalty()
    invariant is_progress(old ledger, ledger, has_changed) and market.is_true_of(ledger)

    spec before = ledger
    ledger.swap_packs(trader, holder, given, wanted)
    market.note_exchange(ledger, trader, wanted, [asked, in_return, :take_one(wanted)])
    market.note_exchange(ledger, holder, given, [asked, in_return, :take_one(wanted)])
    proof helping_improves(before, ledger, trader)
    has_changed = true
  }

  has_changed
}

// Each taker gets a pack that has run out, from a holder that takes another from the stock instead.
fn pass_on(
  edit ledger: Ledger,
  edit market: Market,
  edit offered: List<Count>,
  wanted: Int,
  spare: Int,
) -> Bool {
  proved require ledger.has_pack(wanted) and ledger.has_pack(spare) and market.is_true_of(ledger)
  proved require rules.is_at_most(offered, ledger.packs_left)
  claim market.is_true_of(ledger) and rules.is_at_most(offered, ledger.packs_left)
  claim is_progress(old ledger, ledger, result)
  claim result or identical(market.changed, old market.changed)

  if ledger.packs_left[wanted] > 0 or offered[spare] == 0 { return false }

  asked = Offer.take_one(wanted)
  in_return = Offer.trade(Trade { given: wanted, taken: spare })
  if not market.has_any(asked) { return false }

  market.catch_up(ledger, in_return)
  var has_changed = false
  while offered[spare] > 0
      and next_pair(ledger, edit market, asked, in_return) is some((taker, holder)) {
    decreases ledger.total_penalty()
    invariant market.is_true_of(ledger) and rules.is_at_most(offered, ledger.packs_left)

    spec before = ledger
    offered[spare] -= 1
    ledger.trade(holder, wanted, spare)
    ledger.send(taker, wanted)
    market.note_exchange(ledger, taker, wanted, [asked, in_return])
    market.note_exchange(ledger, holder, spare, [asked, in_return])
    proof helping_improves(before, ledger, taker)
    has_changed = true
  }

  has_changed
}

// The first that would gain by what's asked and that another would oblige, and the first such
// other.
fn next_pair(ledger: Ledger, edit market: Market, asked: Offer, in_return: Offer) -> (Int, Int)? {
  if not market.has_any(asked) or not market.has_any(in_return) { return none }

  var asker = try market.first(ledger, asked)
  if not asker.would_gain { return none }
  if market.first_besides(ledger, in_return, asker.turn.recipient) is some(holder) {
    return (asker.turn.recipient, holder.turn.recipient)
  }

  // Nobody but the first can be a holder, so the second gets its turn.
  only = try market.first(ledger, in_return)
  asker = try market.first_besides(ledger, asked, only.turn.recipient)
  if asker.would_gain { (asker.turn.recipient, only.turn.recipient) } else { none }
}

fn is_harmless(gain: i128?) -> Bool { gain is some(fall) and fall >= 0 }
