// Lists who would want or accept each move. A large recipient can take thousands of rounds to
// settle, so the lines are kept from round to round, and only those who've changed are scored
// again.

import ./ledger { Ledger }
import ./lines { Bid, Line, Offer, Trade, bid_of, gains_by, makes }
import ./scoring { Turn, goes_before }

// `changed` is the recipients whose packs have moved since all their offers were listed.
// `changed_holders` has those of them that may hold each pack type.
pub type Market {
  pub readonly changed: Set<Int>,
  changed_holders: List<Set<Int>>,
  lines: Map<Offer, Line>,
}

// Whether a recipient is in line for an offer as it now stands, if it makes it.
spec fn Market.lists(self, ledger: Ledger, recipient: Int, offer: Offer) -> Bool {
  not makes(ledger, recipient, offer)
    or (@lines.get(offer) is some(line) and line.lists(ledger, recipient))
}

// Whether each recipient that hasn't changed has no spare pack, and is listed for every pack that
// would help it and every trade that it would accept.
pub spec fn Market.is_true_of(self, ledger: Ledger) -> Bool {
  opaque

  every who in 0..ledger.holdings.size {
    @changed.has(who)
      or (ledger.has_no_spare(who) and every offer: Offer { @lists(ledger, who, offer) })
  }
}

// A market stays true through a move, if it notes everyone whose holding the move changed.
pub proof fn stays_true(noted: Market, unnoted: Market, earlier: Ledger, later: Ledger) {
  require unnoted.is_true_of(earlier) and noted.has_only_noted_since(unnoted)
  require identical(later.request, earlier.request) and every who, holding in later.holdings {
    noted.changed.has(who) or identical(holding, earlier.holdings[who])
  }

  claim noted.is_true_of(later)
}

pub spec fn Market.has_only_noted_since(self, earlier: Market) -> Bool {
  identical(self, Market { ..earlier, changed: @changed }) and every who: Int {
    if earlier.changed.has(who) { @changed.has(who) }
  }
}

// Starts with nobody listed.
pub fn Market.new(ledger: Ledger) -> Market {
  claim result.is_true_of(ledger)

  changed_holders = List.filled_by(ledger.packs_left.size, pack => {
    Set.of(ledger.recipients().filter(who => ledger.holdings[who].packs[pack] > 0))
  })

  Market { changed: Set.of(ledger.recipients()), changed_holders, lines: Map() }
}

// Notes that a recipient has just taken a pack, and may have given one up.
pub fn Market.note_change(edit self, ledger: Ledger, recipient: Int, taken: Int) {
  claim @has_only_noted_since(old self) and @changed.has(recipient)

  @changed_holders[taken].add(recipient)
  if not @changed.add(recipient) { return }
  for pack, count in ledger.holdings[recipient].packs {
    if count > 0 { @changed_holders[pack].add(recipient) }
  }
}

// The same, and keeps it in line for the offers that are being taken up.
pub fn Market.note_exchange(
  edit self,
  ledger: Ledger,
  recipient: Int,
  taken: Int,
  offers: [Offer],
) {
  @note_change(ledger, recipient, taken)
  for offer in offers { @list(ledger, recipient, offer) }
}

// Brings one offer's line up to date, which is far less work than listing everyone's offers again.
pub fn Market.catch_up(edit self, ledger: Ledger, offer: Offer) {
  for recipient in @changed_for(offer).keys() { @list(ledger, recipient, offer) }
}

// Puts a recipient in line for an offer, if it makes it.
fn Market.list(edit self, ledger: Ledger, recipient: Int, offer: Offer) {
  bid = bid_of(ledger, recipient, offer) else return
  @lines.get_or_insert(offer, Line(offer)).join(ledger, bid)
}

// Brings all of a recipient's offers up to date.
pub fn Market.relist(edit self, ledger: Ledger, recipient: Int) {
  proved require @is_true_of(ledger) and ledger.has_no_spare(recipient)
  claim never panics
  claim @is_true_of(ledger)
  claim every who: Int {
    @changed.has(who) == (who != recipient and (old @changed).has(who))
  }

  packs = ledger.holdings[recipient].packs
  for given, count in packs {
    @changed_holders[given].swap_remove(recipient)
    @list(ledger, recipient, :take_one(given))
    if count == 0 { continue }

    for taken in 0..packs.size {
      if taken != given { @list(ledger, recipient, :trade(Trade { given, taken })) }
    }
  }

  @changed.swap_remove(recipient)
}

// Whether anyone may be in line for an offer. It's quick, since nobody is scored.
pub fn Market.has_any(self, offer: Offer) -> Bool {
  @lines.get(offer) is some(line) and not line.is_empty()
}

// The first in line for an offer.
pub fn Market.first(edit self, ledger: Ledger, offer: Offer) -> Bid? {
  edit line = try @lines.get(offer)
  line.first(ledger, _ => false)
}

// The same, but for one recipient, which keeps its place.
pub fn Market.first_besides(edit self, ledger: Ledger, offer: Offer, recipient: Int) -> Bid? {
  first = try @first(ledger, offer)
  if first.turn.recipient != recipient { return first }

  edit line = try @lines.get(offer)
  second = line.first(ledger, each => each == recipient)
  line.join(ledger, first)
  second
}

// The worst covered of those that haven't changed, and that would gain by one of some offers.
pub fn Market.first_hopeful(edit self, ledger: Ledger, offers: [Offer]) -> Turn? {
  var hopeful: Turn? = none
  for offer in offers {
    edit line = @lines.get(offer) else continue
    bid = line.first(ledger, each => @changed.has(each)) else continue
    if not bid.would_gain { continue }
    if hopeful is not some(turn) or goes_before(bid.turn, turn) { hopeful = bid.turn }
  }

  hopeful
}

// Those that have changed, and would gain by one of some offers.
pub fn Market.changed_gainers(self, ledger: Ledger, offers: [Offer]) -> Set<Int> {
  var gainers = Set<Int>()
  for offer in offers {
    for recipient in @changed_for(offer) {
      if gains_by(ledger, recipient, offer) { gainers.add(recipient) }
    }
  }

  gainers
}

// Those that have changed, and might make an offer.
fn Market.changed_for(self, offer: Offer) -> read Set<Int> {
  if offer is :trade(trade) { @changed_holders[trade.given] } else { @changed }
}
