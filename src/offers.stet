// Finds who would want or accept each exchange.

import ./ledger { Holding, Ledger }

// A pack type that a recipient would give up, and the one that it would take in its place.
pub data Trade { given: Int, taken: Int }

// The exchanges that one recipient would make while it has this holding.
data Offer { holding: Holding, wants: List<Int>, helpful: List<Trade>, harmless: List<Trade> }

// Scoring every trade is most of a plan's work, and the later rounds change few holdings. So each
// recipient's offer is kept until its holding changes.
pub type Offers { by_recipient: Map<Int, Offer> }

pub fn Offers.new() -> Offers { Offers { by_recipient: Map() } }

// The recipients that would make each exchange. A helpful trade is among the harmless ones too.
pub data Market {
  takers: Map<Int, List<Int>> = Map(),
  traders: Map<Trade, List<Int>> = Map(),
  willing: Map<Trade, List<Int>> = Map(),
}

pub spec fn lists_only_recipients(market: Market, ledger: Ledger) -> Bool {
  (every _, takers in market.takers { ledger.has_all(takers) })
    and (every _, traders in market.traders { ledger.has_all(traders) })
    and every _, willing in market.willing { ledger.has_all(willing) }
}

pub fn Offers.market(edit self, ledger: Ledger) -> Market {
  claim lists_only_recipients(result, ledger)

  var market = Market {}
  for recipient, holding in ledger.holdings {
    invariant lists_only_recipients(market, ledger)

    edit offer = @by_recipient.get_or_insert_by(recipient, () => offer_of(ledger, recipient))
    if offer.holding != holding { offer = offer_of(ledger, recipient) }

    for pack in offer.wants { market.takers.get_or_insert(pack, []).push(recipient) }
    for trade in offer.helpful { market.traders.get_or_insert(trade, []).push(recipient) }
    for trade in offer.harmless { market.willing.get_or_insert(trade, []).push(recipient) }
  }

  market
}

fn offer_of(ledger: Ledger, recipient: Int) -> Offer {
  proved require ledger.has_recipient(recipient)

  holding = ledger.holdings[recipient]
  var offer = Offer { holding, wants: [], helpful: [], harmless: [] }
  for given, count in holding.packs {
    if helps(ledger.gain_from(recipient, given)) { offer.wants.push(given) }
    if count == 0 { continue }

    for taken in 0..holding.packs.size {
      if taken == given { continue }
      gain = ledger.gain_from_trade(recipient, given, taken)
      if helps(gain) { offer.helpful.push(Trade { given, taken }) }
      if is_harmless(gain) { offer.harmless.push(Trade { given, taken }) }
    }
  }

  offer
}

pub fn helps(gain: i128?) -> Bool { gain is some(fall) and fall > 0 }

pub fn is_harmless(gain: i128?) -> Bool { gain is some(fall) and fall >= 0 }
