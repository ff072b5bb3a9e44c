// The terms that claims about a market are written in, and the lemmas about them. None of this is
// compiled.

part of market

// Whether a recipient is in line for an offer as it now stands, if it makes it.
pub spec fn Market.lists(self, ledger: Ledger, offer: Offer, recipient: Int) -> Bool {
  not makes(ledger, recipient, offer)
    or (@lines.get(offer) is some(line) and line.lists(ledger, offer, recipient))
}

pub spec fn Market.lists_all(self, ledger: Ledger, offer: Offer) -> Bool {
  every who: Int { @lists(ledger, offer, who) }
}

// Whether a recipient has changed, and may hold a pack type.
pub spec fn Market.expects(self, recipient: Int, pack: Int) -> Bool {
  @changed_holders.get(pack) is some(holders) and holders.has(recipient)
}

// Whether each recipient that hasn't changed has no spare pack and is in line for all its offers,
// and each that has is expected to hold the packs that it does.
pub spec fn Market.is_true_of(self, ledger: Ledger) -> Bool {
  opaque

  claim if result {
    every who: Int {
      if @changed.has(who) { ledger.has_recipient(who) }
    }
  }

  @changed_holders.size == ledger.packs_left.size
    and (every offer: Offer {
      if @lines.get(offer) is some(line) { line.has_only(ledger.holdings.size) }
    })
    and (every who: Int {
      if @changed.has(who) { ledger.has_recipient(who) }
    })
    and (every who: Int {
      every pack: Int {
        if @changed.has(who) {
          not ledger.holds(who, pack) or @expects(who, pack)
        } else {
          not @expects(who, pack)
        }
      }
    })
    and every who in 0..ledger.holdings.size {
      @changed.has(who)
        or (ledger.has_no_spare(who) and every offer: Offer { @lists(ledger, offer, who) })
    }
}

pub spec fn Market.has_same_lines_as(self, earlier: Market) -> Bool {
  identical(@lines, earlier.lines)
}

// Whether the market is still true, and nobody has changed or lost a place.
pub spec fn Market.has_kept(self, earlier: Market, ledger: Ledger) -> Bool {
  @is_true_of(ledger) and identical(@changed, earlier.changed) and every offer: Offer {
    every who: Int {
      if earlier.lists(ledger, offer, who) { @lists(ledger, offer, who) }
    }
  }
}

pub spec fn gains_by_any(ledger: Ledger, recipient: Int, offers: [Offer]) -> Bool {
  any offer in offers { would_gain(ledger, recipient, offer) }
}

spec fn comes_before(offer: Offer, given: Int, taken: Int) -> Bool {
  match offer {
    :take_one(pack) => pack < given
    :trade(trade) => (trade.given, trade.taken) < (given, taken)
  }
}

// A market stays true through a move that it was told of, and the others keep their places.
pub proof fn stays_true(market: Market, earlier: Ledger, later: Ledger) {
  require market.is_true_of(earlier) and identical(later.request, earlier.request)
  require every who in 0..later.holdings.size {
    market.changed.has(who) or later.has_left_alone(earlier, who)
  }

  require every who: Int {
    every pack: Int {
      if later.holds(who, pack) { earlier.holds(who, pack) or market.expects(who, pack) }
    }
  }

  claim market.is_true_of(later)
  claim every offer: Offer {
    every who: Int {
      if later.has_left_alone(earlier, who) and market.lists(earlier, offer, who) {
        market.lists(later, offer, who)
      }
    }
  }

  prove every offer: Offer {
    every who: Int {
      if later.has_left_alone(earlier, who) and market.lists(earlier, offer, who) {
        market.lists(later, offer, who)
      }
    }
  } by {
    if market.lines.get(offer) is some(line) and later.has_left_alone(earlier, who) {
      keeps_place(line, earlier, later, offer, who)
    }
  }
}
