// Lists who would want or accept each move. A large recipient can take thousands of rounds to
// settle, so the lines are kept from round to round, and only those who've changed are scored
// again.
//
// A recipient that has changed may be missing from a line. There are two ways to allow for that:
// - For one or two offers, as in a swap, a passing on or a stand-in, `catch_up` those lines, and
//   `list` each party again after its move. Only this finds a holder that accepts without gaining.
// - For an offer of every pack type, as in serving or trading with the stock, use a Waitlist. It
//   keeps the changed in one queue, so that they don't have to join every line after every pack.

part proving/market_terms

import ./ledger { Ledger }
import ./lines {
  Bid, Line, Offer, Trade, bid_of, gains_by, is_offer, is_true, keeps_place, leads, makes,
  would_gain,
}
import ./scoring { Turn }

// `changed` is the recipients whose packs have moved since all their offers were listed.
// `changed_holders` has those of them that may hold each pack type.
pub type Market {
  pub readonly changed: Set<Int>,
  changed_holders: List<Set<Int>>,
  lines: Map<Offer, Line>,
}

// Starts with nobody listed.
pub fn Market.new(ledger: Ledger) -> Market {
  claim result.is_true_of(ledger)

  changed_holders = List.filled_by(ledger.packs_left.size, pack => holders_of(ledger, pack))
  Market { changed: Set.of(ledger.recipients()), changed_holders, lines: Map() }
}

fn holders_of(ledger: Ledger, pack: Int) -> Set<Int> {
  proved require ledger.has_pack(pack)
  claim never panics
  claim every who: Int { result.has(who) == ledger.holds(who, pack) }

  var holders = Set<Int>()
  for recipient, holding in ledger.holdings {
    invariant every who: Int {
      holders.has(who) == (who < recipient and ledger.holds(who, pack))
    }

    if holding.packs[pack] > 0 { holders.add(recipient) }
  }

  holders
}

// Notes that a recipient is about to take a pack, and perhaps give one up.
pub fn Market.note_change(edit self, ledger: Ledger, recipient: Int, taken: Int) {
  proved require @is_true_of(ledger) and ledger.has_recipient(recipient) and ledger.has_pack(taken)
  claim never panics
  claim @is_true_of(ledger) and @has_same_lines_as(old self) and @expects(recipient, taken)
  claim every who: Int {
    @changed.has(who) == (who == recipient or (old @changed).has(who))
  }

  claim every who: Int {
    every pack: Int {
      if (old self).expects(who, pack) { @expects(who, pack) }
    }
  }

  // One that's already a changed holder of this pack type is already among the changed.
  is_first_change = @changed_holders[taken].add(recipient) and @changed.add(recipient)
  if is_first_change {
    add_holder(edit @changed_holders, recipient, ledger.holdings[recipient].packs)
  }
}

fn add_holder(edit holders: [Set<Int>], recipient: Int, packs: [Int]) {
  proved require packs.size == holders.size
  claim never panics
  claim every pack in 0..holders.size {
    every who: Int {
      holders[pack].has(who)
        == ((old holders)[pack].has(who) or (who == recipient and packs[pack] > 0))
    }
  }

  for done, count in packs {
    if count > 0 { holders[done].add(recipient) }
  }
}

fn remove_holder(edit holders: [Set<Int>], recipient: Int) {
  claim never panics
  claim every pack in 0..holders.size {
    every who: Int {
      holders[pack].has(who) == ((old holders)[pack].has(who) and who != recipient)
    }
  }

  for done in 0..holders.size { holders[done].swap_remove(recipient) }
}

// Puts a recipient in line for an offer, if it makes it.
pub fn Market.list(edit self, ledger: Ledger, recipient: Int, offer: Offer) {
  proved require @is_true_of(ledger) and ledger.has_recipient(recipient) and is_offer(ledger, offer)
  claim never panics
  claim @has_kept(old self, ledger) and @lists(ledger, offer, recipient)

  bid = bid_of(ledger, recipient, offer) else return
  @lines.get_or_insert(offer, Line()).join(ledger, offer, bid)
}

// Brings one offer's line up to date, which is far less work than listing everyone's offers again.
pub fn Market.catch_up(edit self, ledger: Ledger, offer: Offer) {
  proved require @is_true_of(ledger) and is_offer(ledger, offer)
  claim never panics
  claim @has_kept(old self, ledger) and @lists_all(ledger, offer)

  recipients = @changed_for(ledger, offer).keys()
  for done, recipient in recipients {
    invariant @has_kept(old self, ledger)
    invariant every who in recipients[..done] { @lists(ledger, offer, who) }

    @list(ledger, recipient, offer)
  }
}

// Brings all of some recipients' offers up to date, so that they no longer count as changed.
pub fn Market.relist(edit self, ledger: Ledger, recipients: [Int]) {
  proved require @is_true_of(ledger) and every who in recipients { ledger.has_no_spare(who) }
  claim never panics
  claim @is_true_of(ledger)
  claim every who: Int {
    @changed.has(who) == ((old @changed).has(who) and not recipients.has(who))
  }

  for recipient in recipients { @relist_one(ledger, recipient) }
}

fn Market.relist_one(edit self, ledger: Ledger, recipient: Int) {
  proved require @is_true_of(ledger) and ledger.has_no_spare(recipient)
  claim never panics
  claim @is_true_of(ledger)
  claim every who: Int {
    @changed.has(who) == (who != recipient and (old @changed).has(who))
  }

  @list_offers(ledger, recipient)
  remove_holder(edit @changed_holders, recipient)
  @changed.swap_remove(recipient)
}

fn Market.list_offers(edit self, ledger: Ledger, recipient: Int) {
  proved require @is_true_of(ledger) and ledger.has_recipient(recipient)
  claim never panics
  claim @has_kept(old self, ledger) and every offer: Offer { @lists(ledger, offer, recipient) }

  packs = ledger.holdings[recipient].packs
  for given, count in packs {
    invariant every offer: Offer {
      if comes_before(offer, given, 0) { @lists(ledger, offer, recipient) }
    }

    @list(ledger, recipient, :take_one(given))
    if count == 0 { continue }

    for taken in 0..packs.size {
      invariant @has_kept(old self, ledger) and @lists(ledger, :take_one(given), recipient)
      invariant every offer: Offer {
        if comes_before(offer, given, taken) { @lists(ledger, offer, recipient) }
      }

      @list(ledger, recipient, :trade(Trade { given, taken }))
    }
  }
}

// Whether anyone may be in line for an offer. It's quick, since nobody is scored.
pub fn Market.has_any(self, offer: Offer) -> Bool {
  @lines.get(offer) is some(line) and not line.is_empty()
}

// The first in line for an offer.
pub fn Market.first(edit self, ledger: Ledger, offer: Offer) -> Bid? {
  proved require @is_true_of(ledger) and is_offer(ledger, offer) and @lists_all(ledger, offer)
  claim never panics
  claim @has_kept(old self, ledger)
  claim if result is some(bid) { is_true(bid, ledger, offer) }
  claim every who: Int {
    if makes(ledger, who, offer) { leads(result, ledger, offer, who) }
  }

  edit line = try @lines.get(offer)
  line.first(ledger, offer, Set())
}

// The same, but for one recipient, which keeps its place.
pub fn Market.first_besides(edit self, ledger: Ledger, offer: Offer, recipient: Int) -> Bid? {
  proved require @is_true_of(ledger) and is_offer(ledger, offer) and @lists_all(ledger, offer)
  claim never panics
  claim @has_kept(old self, ledger)
  claim if result is some(bid) {
    is_true(bid, ledger, offer) and bid.turn.recipient != recipient
  }

  claim every who: Int {
    if who != recipient and makes(ledger, who, offer) { leads(result, ledger, offer, who) }
  }

  edit line = try @lines.get(offer)
  first = try line.first(ledger, offer, Set())
  if first.turn.recipient != recipient { return first }

  second = line.first(ledger, offer, Set.of([recipient]))
  line.join(ledger, offer, first)
  second
}

// The worst covered of those that haven't changed, and that would gain by an offer.
pub fn Market.first_unchanged(edit self, ledger: Ledger, offer: Offer) -> Turn? {
  proved require @is_true_of(ledger) and is_offer(ledger, offer)
  claim never panics
  claim @is_true_of(ledger) and identical(@changed, old @changed)
  claim if result is some(turn) {
    ledger.is_current(turn)
      and not @changed.has(turn.recipient)
      and would_gain(ledger, turn.recipient, offer)
  }

  claim every who: Int {
    if not @changed.has(who) and would_gain(ledger, who, offer) {
      result is some(turn) and ledger.is_ahead(turn, who)
    }
  }

  edit line = try @lines.get(offer)
  bid = try line.first(ledger, offer, @changed)
  if bid.would_gain { bid.turn } else { none }
}

// Those that have changed, and would gain by one of some offers.
pub fn Market.changed_gainers(self, ledger: Ledger, offers: [Offer]) -> Set<Int> {
  proved require @is_true_of(ledger) and every offer in offers { is_offer(ledger, offer) }
  claim never panics
  claim every who: Int {
    if result.has(who) { @changed.has(who) and ledger.has_recipient(who) }
  }

  claim every who: Int {
    if @changed.has(who) and gains_by_any(ledger, who, offers) { result.has(who) }
  }

  var gainers = Set<Int>()
  for offer in offers {
    add_gainers(edit gainers, ledger, @changed_for(ledger, offer), offer)
  }

  gainers
}

fn add_gainers(edit gainers: Set<Int>, ledger: Ledger, recipients: Set<Int>, offer: Offer) {
  proved require is_offer(ledger, offer) and every who: Int {
    if recipients.has(who) { ledger.has_recipient(who) }
  }

  claim every who: Int {
    gainers.has(who)
      == ((old gainers).has(who) or (recipients.has(who) and would_gain(ledger, who, offer)))
  }

  for recipient in recipients {
    if gains_by(ledger, recipient, offer) { gainers.add(recipient) }
  }
}

// Those that have changed, and might make an offer.
fn Market.changed_for(self, ledger: Ledger, offer: Offer) -> read Set<Int> {
  proved require @is_true_of(ledger) and is_offer(ledger, offer)
  claim every who: Int {
    if result.has(who) { @changed.has(who) and ledger.has_recipient(who) }
  }

  claim every who: Int {
    if @changed.has(who) and makes(ledger, who, offer) { result.has(who) }
  }

  if offer is :trade(trade) { @changed_holders[trade.given] } else { @changed }
}
