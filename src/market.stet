// Lists who would want or accept each move. A large recipient can take thousands of rounds to
// settle, so the lists are kept from round to round, and only those who've changed are scored
// again.

import ./ledger { Ledger }

// `take_one` is one more pack that would help. The others give up one pack type for another: `want`
// if that would help, and `accept` if it would do no harm.
pub type Offer = take_one(Int) | want(Trade) | accept(Trade)

pub data Trade { given: Int, taken: Int }

// The recipients that make each offer.
type Listings = Map<Offer, Set<Int>>

// `changed` is the recipients whose packs have moved since their offers were listed.
pub type Market {
  pub readonly changed: Set<Int>,
  by_recipient: List<List<Offer>>,
  by_offer: Listings,
}
  claim every who: Int {
    if @changed.has(who) { 0 <= who < @by_recipient.size }
  }
  claim every offer: Offer {
    every who: Int {
      if lists(@by_offer, offer, who) { 0 <= who < @by_recipient.size }
    }
  }

spec fn lists(by_offer: Listings, offer: Offer, recipient: Int) -> Bool {
  by_offer.get(offer) is some(makers) and makers.has(recipient)
}

// Whether each recipient that hasn't changed has no spare pack, and is listed for every pack that
// would help it and every trade that it would accept.
pub spec fn Market.is_true_of(self, ledger: Ledger) -> Bool {
  opaque

  claim if result { @by_recipient.size == ledger.holdings.size }

  @by_recipient.size == ledger.holdings.size and every who in 0..ledger.holdings.size {
    @changed.has(who)
      or (ledger.has_no_spare(who) and every offer: Offer {
        if must_list(ledger, who, offer) { lists(@by_offer, offer, who) }
      })
  }
}

// No claim relies on the lists of trades that are wanted.
spec fn must_list(ledger: Ledger, recipient: Int, offer: Offer) -> Bool {
  match offer {
    :take_one(pack) => ledger.would_help(recipient, pack)
    :want(_) => false
    :accept(trade) => ledger.has_pack(trade.taken)
      and trade.taken != trade.given
      and ledger.would_accept(recipient, trade.given, trade.taken)
  }
}

// A market stays true through a move, if it notes everyone whose holding the move changed.
pub proof fn stays_true(noted: Market, unnoted: Market, earlier: Ledger, later: Ledger) {
  require unnoted.is_true_of(earlier) and noted.has_only_noted_since(unnoted)
  require identical(later.request, earlier.request) and every who, holding in later.holdings {
    noted.changed.has(who) or identical(holding, earlier.holdings[who])
  }

  claim noted.is_true_of(later)
}

pub spec fn Market.has_only_noted_since(self, earlier: Market) -> Bool {
  identical(self, Market { ..earlier, changed: @changed }) and every who: Int {
    if earlier.changed.has(who) { @changed.has(who) }
  }
}

// Starts with nobody listed.
pub fn Market.new(ledger: Ledger) -> Market {
  claim result.is_true_of(ledger)

  Market {
    changed: Set.of(ledger.recipients()),
    by_recipient: List.filled(ledger.holdings.size, List<Offer>()),
    by_offer: Map(),
  }
}

pub fn Market.note_change(edit self, recipient: Int) {
  proved require 0 <= recipient < @by_recipient.size
  claim @has_only_noted_since(old self) and @changed.has(recipient)

  @changed.add(recipient)
}

// Brings a recipient's offers up to date.
pub fn Market.relist(edit self, ledger: Ledger, recipient: Int) {
  proved require @is_true_of(ledger) and ledger.has_no_spare(recipient)
  claim never panics
  claim @is_true_of(ledger)
  claim every who: Int {
    @changed.has(who) == (who != recipient and (old @changed).has(who))
  }

  offers = offers_of(ledger, recipient)
  unlist(edit @by_offer, @by_recipient[recipient], recipient)
  list(edit @by_offer, offers, recipient)
  @by_recipient[recipient] = offers
  @changed.swap_remove(recipient)
}

fn list(edit by_offer: Listings, offers: [Offer], recipient: Int) {
  claim every offer: Offer {
    every who: Int {
      lists(by_offer, offer, who)
        == (lists(old by_offer, offer, who) or (who == recipient and offers.has(offer)))
    }
  }

  for done, each in offers {
    invariant every offer: Offer {
      every who: Int {
        lists(by_offer, offer, who)
          == (lists(old by_offer, offer, who) or (who == recipient and offers[..done].has(offer)))
      }
    }

    by_offer.get_or_insert(each, Set()).add(recipient)
  }
}

fn unlist(edit by_offer: Listings, offers: [Offer], recipient: Int) {
  claim lists_others_alike(old by_offer, by_offer, recipient)

  for each in offers {
    invariant lists_others_alike(old by_offer, by_offer, recipient)

    if edit by_offer.get(each) is some(makers) { makers.swap_remove(recipient) }
  }
}

spec fn lists_others_alike(before: Listings, after: Listings, recipient: Int) -> Bool {
  every offer: Offer {
    every who: Int {
      who == recipient or lists(after, offer, who) == lists(before, offer, who)
    }
  }
}

pub fn Market.has_any(self, offer: Offer) -> Bool {
  @by_offer.get(offer) is some(makers) and not makers.is_empty()
}

// The recipients that are listed for an offer. Any that has changed may no longer make it.
pub fn Market.makers_of(self, offer: Offer) -> List<Int> {
  claim every who in result { 0 <= who < @by_recipient.size }
  claim every who: Int {
    if lists(@by_offer, offer, who) { result.has(who) }
  }

  makers = @by_offer.get(offer) else return []
  makers.keys()
}

// Everyone that a pack in stock could help, and perhaps some others.
pub fn Market.hopefuls(self, ledger: Ledger) -> List<Int> {
  proved require @is_true_of(ledger)
  claim ledger.has_all(result) and result.all_distinct(who => who)
  claim every who in 0..ledger.holdings.size {
    if ledger.can_be_helped(who) { result.has(who) }
  }

  var hopefuls = Set.of(@changed.keys())
  for pack, count in ledger.packs_left {
    invariant every who: Int {
      hopefuls.has(who)
        == (@changed.has(who) or any done in 0..pack {
          ledger.packs_left[done] > 0 and lists(@by_offer, :take_one(done), who)
        })
    }

    if count > 0 and @by_offer.get(:take_one(pack)) is some(takers) { hopefuls.add_all(takers) }
  }

  hopefuls.into_list()
}

// Finds a recipient that would still accept a trade, other than the one who is asking.
pub fn Market.partner_for(edit self, ledger: Ledger, asker: Int, trade: Trade) -> Int? {
  proved require @is_true_of(ledger)
  proved require ledger.has_pack(trade.given) and ledger.has_pack(trade.taken)
  claim never panics
  claim @is_true_of(ledger) and identical(@changed, old @changed)
  claim if result is some(partner) {
    partner != asker and ledger.would_accept(partner, trade.given, trade.taken)
  }

  edit willing = @by_offer.get(:accept(trade)) else return none
  for index in reverse 0..willing.size {
    partner = copy willing.key_at(index)
    if partner == asker { continue }
    if is_harmless(ledger.gain_from_trade(partner, trade.given, trade.taken)) { return partner }
    willing.swap_remove(partner)
  }

  none
}

fn offers_of(ledger: Ledger, recipient: Int) -> List<Offer> {
  proved require ledger.has_recipient(recipient)
  claim every offer: Offer {
    if must_list(ledger, recipient, offer) { result.has(offer) }
  }

  holding = ledger.holdings[recipient]
  var offers = List<Offer>()
  for given, count in holding.packs {
    invariant every offer: Offer {
      if must_list(ledger, recipient, offer) and comes_before(offer, given, 0) { offers.has(offer) }
    }

    if helps(ledger.gain_from(recipient, given)) { offers.push(:take_one(given)) }
    if count == 0 { continue }

    for taken in 0..holding.packs.size {
      invariant not ledger.would_help(recipient, given) or offers.has(:take_one(given))
      invariant every offer: Offer {
        if must_list(ledger, recipient, offer) and comes_before(offer, given, taken) {
          offers.has(offer)
        }
      }

      if taken == given { continue }
      gain = ledger.gain_from_trade(recipient, given, taken)
      if helps(gain) { offers.push(:want(Trade { given, taken })) }
      if is_harmless(gain) { offers.push(:accept(Trade { given, taken })) }
    }
  }

  offers
}

spec fn comes_before(offer: Offer, given: Int, taken: Int) -> Bool {
  match offer {
    :take_one(pack) => pack < given
    :want(trade) | :accept(trade) => (trade.given, trade.taken) < (given, taken)
  }
}

pub fn helps(gain: i128?) -> Bool { gain is some(fall) and fall > 0 }

pub fn is_harmless(gain: i128?) -> Bool { gain is some(fall) and fall >= 0 }
