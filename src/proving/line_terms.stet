// The terms that claims about offers and lines are written in, and the lemmas about them. None of
// this is compiled.

part of lines

pub spec fn is_offer(ledger: Ledger, offer: Offer) -> Bool {
  match offer {
    :take_one(pack) => ledger.has_pack(pack)
    :trade(trade) => ledger.has_pack(trade.given) and ledger.has_pack(trade.taken)
  }
}

pub spec fn makes(ledger: Ledger, recipient: Int, offer: Offer) -> Bool {
  match offer {
    :take_one(pack) => ledger.would_help(recipient, pack)
    :trade(trade) => ledger.has_pack(trade.taken)
      and trade.taken != trade.given
      and ledger.would_accept(recipient, trade.given, trade.taken)
  }
}

pub spec fn would_gain(ledger: Ledger, recipient: Int, offer: Offer) -> Bool {
  makes(ledger, recipient, offer)
    and (offer is not :trade(trade) or ledger.fall(recipient, trade.given, trade.taken) > 0)
}

pub spec fn held_for(ledger: Ledger, recipient: Int, offer: Offer) -> Int {
  if offer is :trade(trade) { ledger.held(recipient, trade.given) } else { 0 }
}

// Whether a bid is the one that its recipient would make now.
pub spec fn is_true(bid: Bid, ledger: Ledger, offer: Offer) -> Bool {
  ledger.is_current(bid.turn)
    and makes(ledger, bid.turn.recipient, offer)
    and bid.would_gain == would_gain(ledger, bid.turn.recipient, offer)
    and bid.held == held_for(ledger, bid.turn.recipient, offer)
}

// Whether there's a bid, and a recipient that makes the same offer has no better right to it.
pub spec fn leads(first: Bid?, ledger: Ledger, offer: Offer, recipient: Int) -> Bool {
  bid = first else return false
  if would_gain(ledger, recipient, offer) {
    bid.would_gain and ledger.is_ahead(bid.turn, recipient)
  } else {
    bid.would_gain or bid.held >= held_for(ledger, recipient, offer)
  }
}

// Whether every bid is from one of the first so many recipients.
pub spec fn Line.has_only(self, recipients: Int) -> Bool {
  opaque

  every bid in @bids.items() { 0 <= bid.turn.recipient < recipients }
}

// Whether a recipient is in the line as it now stands.
pub spec fn Line.lists(self, ledger: Ledger, offer: Offer, recipient: Int) -> Bool {
  opaque

  claim if result { makes(ledger, recipient, offer) and not @is_empty() }

  any bid in @bids.items() {
    bid.turn.recipient == recipient and is_true(bid, ledger, offer)
  }
}

// A recipient keeps its place while its holding stays the same.
pub proof fn keeps_place(line: Line, earlier: Ledger, later: Ledger, offer: Offer, recipient: Int) {
  require later.has_left_alone(earlier, recipient)
  claim makes(later, recipient, offer) == makes(earlier, recipient, offer)
  claim if line.lists(earlier, offer, recipient) { line.lists(later, offer, recipient) }
}

proof fn is_an_order(bids: [Bid]) { claim is_strict_weak_order(bids, outbids) }

proof fn root_leads(line: Line, ledger: Ledger, offer: Offer, root: Bid) {
  require line.bids.size > 0 and identical(line.bids.items()[0], root)
  claim every who: Int {
    if line.lists(ledger, offer, who) { leads(root, ledger, offer, who) }
  }
}
