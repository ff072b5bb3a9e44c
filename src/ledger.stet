// Records where every pack and unit is. Goods only move through the methods here, and the other
// modules just choose the moves. Recipients, pack types and kinds are positions in the request.

import ./queue { Queue }
import ./requests { Count, Request, worst_penalty }
import ./rules { at, is_within_limit, packed, starting_units, traded }
import ./scoring { Turn }

// What one recipient has. `packs` goes by pack type, and the others by kind. `units` counts both
// the loose units and those in the packs.
pub data Holding { packs: List<Count>, loose: List<Count>, units: List<Count> }

pub type Ledger {
  pub readonly request: read Request,
  pub readonly holdings: List<Holding>,
  pub readonly packs_left: List<Count>,
  pub readonly loose_left: List<Count>,
  pub readonly opened: List<Count>,
  no_units: List<Count>,
}
  claim @request.is_aligned() and @holdings.size == @request.recipients.size
  claim @packs_left.size == @request.packs.size and @opened.size == @request.packs.size
  claim @loose_left.size == @request.kinds.size and @no_units.size == @request.kinds.size
  claim every count in @no_units { count == 0 }
  claim every holding in @holdings { is_counted(@request, holding) }

  // Every pack is with a recipient, opened or in stock.
  claim every pack in 0..@request.packs.size {
    @holdings.sum(holding => at(holding.packs, pack)) + @opened[pack] + @packs_left[pack]
      == @request.packs[pack].stock
  }

  // Every unit is with a recipient or in stock.
  claim every kind in 0..@request.kinds.size {
    @holdings.sum(holding => at(holding.units, kind))
        + packed(@request.packs, @packs_left, kind)
        + @loose_left[kind]
      == starting_units(@request, kind)
  }

  claim every who, holding in @holdings { is_within_limit(@request.recipients[who], holding.units) }
  claim every pack, count in @opened { count == 0 or @request.packs[pack].seal is :may_open }

// Whether a holding's units are those of its packs, plus its loose ones.
pub spec fn is_counted(request: Request, holding: Holding) -> Bool {
  holding.packs.size == request.packs.size
    and holding.loose.size == request.kinds.size
    and holding.units.size == request.kinds.size
    and every kind in 0..request.kinds.size {
      holding.units[kind] == packed(request.packs, holding.packs, kind) + holding.loose[kind]
    }
}

// Starts with everything in stock.
pub fn Ledger.new(request: Request) -> Ledger {
  proved require request.is_aligned()
  claim identical(result.request, request) and result.has_opened_nothing()
  claim every who, holding in result.holdings {
    (every count in holding.loose { count == 0 })
      and result.penalty(who) == worst_penalty(request.recipients[who].needs)
  } by {
    rules.penalty_for_nothing(request.recipients[who].needs, holding.units)
  }

  no_packs = List.filled(request.packs.size, Count(0))
  no_units = List.filled(request.kinds.size, Count(0))
  nothing = Holding { packs: no_packs, loose: no_units, units: no_units }
  packs_left = request.packs.map(pack => pack.stock)

  prove every kind in 0..request.kinds.size {
    packed(request.packs, no_packs, kind) == 0
      and packed(request.packs, packs_left, kind) + at(request.loose, kind)
        == starting_units(request, kind)
  } by {
    rules.packed_when_empty(request.packs, no_packs, kind)
    rules.packed_when_full(request.packs, packs_left, kind)
  }

  prove every recipient in request.recipients { is_within_limit(recipient, no_units) } by {
    rules.no_surplus(recipient.needs, no_units)
  }

  Ledger {
    request,
    holdings: List.filled(request.recipients.size, nothing),
    packs_left,
    loose_left: if request.loose.is_empty() { no_units } else { request.loose },
    opened: no_packs,
    no_units,
  }
}

pub fn Ledger.recipients(self) -> List<Int> { List.filled_by(@holdings.size, each => each) }

pub fn Ledger.turn(self, recipient: Int) -> Turn {
  Turn(recipient, @request.recipients[recipient].needs, @holdings[recipient].units)
}

pub fn Ledger.queue_of(self, recipients: [Int]) -> Queue {
  claim every who: Int { result.has(who) == recipients.has(who) }

  Queue(recipients.map(recipient => @turn(recipient)))
}

// Whether every pack that's been sent lowers its holder's penalty.
pub spec fn Ledger.has_no_spares(self) -> Bool {
  every who, holding in @holdings {
    rules.has_only_useful_packs(@request, @request.recipients[who], holding.packs, holding.units)
  }
}

pub spec fn Ledger.penalty(self, recipient: Int) -> Int {
  claim result >= 0

  who = @request.recipients.get(recipient) else return 0
  holding = @holdings.get(recipient) else return 0
  rules.total_penalty(who.needs, holding.units)
}

// Whether nobody's penalty is higher than it was earlier, and nobody's loose units have changed.
pub spec fn Ledger.has_hurt_nobody_since(self, earlier: Ledger) -> Bool {
  identical(@request, earlier.request) and every who, holding in @holdings {
    @penalty(who) <= earlier.penalty(who) and holding.loose == earlier.holdings[who].loose
  }
}

pub spec fn Ledger.total_penalty(self) -> Int {
  claim result >= 0

  range_list(0, @holdings.size).sum(who => @penalty(who))
}

pub spec fn Ledger.packs_sent(self) -> Int {
  claim result >= 0

  @holdings.sum(holding => holding.packs.sum())
}

pub spec fn Ledger.has_improved_since(self, earlier: Ledger) -> Bool {
  @has_hurt_nobody_since(earlier) and @total_penalty() < earlier.total_penalty()
}

pub proof fn hurting_nobody_keeps_total(earlier: Ledger, later: Ledger) {
  require later.has_hurt_nobody_since(earlier)
  claim later.total_penalty() <= earlier.total_penalty()

  sum_le(range_list(0, later.holdings.size), who => later.penalty(who), who => earlier.penalty(who))
}

// A move that helps one recipient and hurts nobody lowers the total, which is why the loops end.
pub proof fn helping_improves(earlier: Ledger, later: Ledger, helped: Int) {
  require later.has_hurt_nobody_since(earlier) and later.penalty(helped) < earlier.penalty(helped)
  claim later.has_improved_since(earlier)

  spec everyone = range_list(0, later.holdings.size)
  sum_differs_at(
    everyone,
    helped,
    who => later.penalty(who),
    who => if who == helped { earlier.penalty(who) } else { later.penalty(who) },
  )
  sum_le(
    everyone,
    who => if who == helped { earlier.penalty(who) } else { later.penalty(who) },
    who => earlier.penalty(who),
  )
}

// How far a recipient's penalty would fall if it gave back one pack and took another.
pub spec fn Ledger.fall(self, recipient: Int, given: Int?, taken: Int?) -> Int {
  who = @request.recipients.get(recipient) else return 0
  @penalty(recipient) - rules.total_penalty(who.needs, @units_after(recipient, given, taken))
}

pub spec fn Ledger.has_opened_nothing(self) -> Bool {
  every count in @opened { count == 0 }
}

// Whether a pack type would fit a recipient's limit and lower its penalty, if it were in stock.
pub spec fn Ledger.would_help(self, recipient: Int, pack: Int) -> Bool {
  @request.recipients.get(recipient) is some(who)
    and @holdings.get(recipient) is some(holding)
    and @request.packs.get(pack) is some(pack_type)
    and rules.would_help(who, holding.units, pack_type.contents)
}

pub spec fn Ledger.can_help(self, recipient: Int, pack: Int) -> Bool {
  at(@packs_left, pack) > 0 and @would_help(recipient, pack)
}

pub spec fn Ledger.has_no_helpful_pack(self) -> Bool {
  every who in 0..@holdings.size {
    every pack in 0..@packs_left.size { not @can_help(who, pack) }
  }
}

// The units of a kind that are loose in stock, or in packs that may be opened.
pub spec fn Ledger.obtainable(self, kind: Int) -> Int {
  at(@loose_left, kind) + rules.openable(@request.packs, @packs_left, kind)
}

pub spec fn Ledger.goes_short(self, recipient: Int, kind: Int) -> Bool {
  @lack(recipient, kind) > 0
}

// How many more units of a kind would each lower a recipient's penalty.
pub spec fn Ledger.lack(self, recipient: Int, kind: Int) -> Int {
  who = @request.recipients.get(recipient) else return 0
  need = who.needs.get(kind) else return 0
  holding = @holdings.get(recipient) else return 0
  if need.shortage_penalty > 0 { rules.shortage_of(need, at(holding.units, kind)) } else { 0 }
}

pub spec fn Ledger.total_lack(self, kind: Int) -> Int {
  claim result >= 0

  range_list(0, @holdings.size).sum(who => @lack(who, kind))
}

pub spec fn Ledger.is_lacked(self, kind: Int) -> Bool {
  any who in 0..@holdings.size { @goes_short(who, kind) }
}

pub spec fn Ledger.has_no_spare_loose(self) -> Bool {
  every who, holding in @holdings {
    rules.has_only_useful_loose(@request.recipients[who].needs, holding.loose, holding.units)
  }
}

// Whether no whole pack has been sent or taken back, and nobody has lost a unit or is worse off.
pub spec fn Ledger.has_only_filled_since(self, earlier: Ledger) -> Bool {
  identical(@request, earlier.request)
    and (every pack in 0..@request.packs.size {
      @packs_left[pack] + @opened[pack] == earlier.packs_left[pack] + earlier.opened[pack]
    })
    and every who, holding in @holdings {
      rules.is_at_most(earlier.holdings[who].units, holding.units)
        and @penalty(who) <= earlier.penalty(who)
    }
}

// Whether everyone has at least the units that they had earlier, and the stock has no more packs.
pub spec fn Ledger.has_only_given_since(self, earlier: Ledger) -> Bool {
  identical(@request, earlier.request)
    and rules.is_at_most(@packs_left, earlier.packs_left)
    and @holdings.size == earlier.holdings.size
    and every who, holding in @holdings {
      rules.is_at_most(earlier.holdings[who].units, holding.units)
    }
}

// Giving goods out never makes another pack helpful.
pub proof fn giving_makes_no_need(earlier: Ledger, later: Ledger) {
  require later.has_only_given_since(earlier)
  claim every who in 0..later.holdings.size {
    every pack in 0..later.packs_left.size {
      if later.can_help(who, pack) { earlier.can_help(who, pack) }
    }
  }

  prove every who in 0..later.holdings.size {
    every pack in 0..later.packs_left.size {
      if later.would_help(who, pack) { earlier.would_help(who, pack) }
    }
  } by {
    rules.more_is_helped_less(
      later.request.recipients[who],
      earlier.holdings[who].units,
      later.holdings[who].units,
      later.request.packs[pack].contents,
    )
  }
}

// What a recipient would have after it gave back one pack and took another. Either may be none.
pub spec fn Ledger.units_after(self, recipient: Int, given: Int?, taken: Int?) -> [Int] {
  holding = @holdings.get(recipient) else return []
  traded(holding.units, contents_of(@request, given), contents_of(@request, taken))
}

spec fn contents_of(request: Request, pack: Int?) -> [Int] {
  index = pack else return []
  pack_type = request.packs.get(index) else return []
  pack_type.contents
}

pub spec fn Ledger.has_room(self, recipient: Int, given: Int?, taken: Int) -> Bool {
  @request.recipients.get(recipient) is some(who)
    and is_within_limit(who, @units_after(recipient, given, taken))
}

// How far one more pack would lower a recipient's penalty, or none if its surplus limit forbids it.
pub fn Ledger.gain_from(self, recipient: Int, pack: Int) -> i128? {
  claim if result is not none { @has_room(recipient, none, pack) }
  claim if result is some(fall) { fall == @fall(recipient, none, pack) }
  claim (result is some(fall) and fall > 0) == @would_help(recipient, pack)

  contents = @request.packs[pack].contents
  scoring.gain(@request.recipients[recipient], @holdings[recipient].units, @no_units, contents)
}

// How far a recipient's penalty would fall without one of its packs.
pub fn Ledger.gain_without(self, recipient: Int, pack: Int) -> i128? {
  claim result is some(fall) and fall == @fall(recipient, pack, none)
  claim result is some(fall)
    and (fall < 0) == rules.is_useful(
      @request.recipients[recipient].needs,
      @holdings[recipient].units,
      @request.packs[pack].contents,
    )

  contents = @request.packs[pack].contents
  who = @request.recipients[recipient]
  units = @holdings[recipient].units
  proof rules.surplus_at_most(who.needs, traded(units, contents, @no_units), units)
  scoring.gain(who, units, contents, @no_units)
}

// The same for taking one pack in place of another. It's none if the recipient hasn't that other.
pub fn Ledger.gain_from_trade(self, recipient: Int, given: Int, taken: Int) -> i128? {
  claim if result is some(fall) {
    @has_room(recipient, given, taken) and fall == @fall(recipient, given, taken)
  }

  holding = @holdings[recipient]
  if holding.packs[given] == 0 { return none }

  packs = @request.packs
  scoring.gain(
    @request.recipients[recipient],
    holding.units,
    packs[given].contents,
    packs[taken].contents,
  )
}

// Moves one pack from the stock to a recipient.
pub fn Ledger.send(edit self, recipient: Int, pack: Int) {
  proved require @has_room(recipient, none, pack)
  claim @has_only_given_since(old self)
  claim @has_exchanged(old self, recipient, none, pack)
  claim only_changes(old @holdings, @holdings, recipient)

  edit holding = @holdings[recipient]
  add_packs(@request, edit @packs_left, pack, -1)
  add_packs(@request, edit holding.packs, pack, 1)
  add_units(edit holding.units, @request.packs[pack].contents, 1)
  proof rules.surplus_at_most(
    @request.recipients[recipient].needs,
    holding.units,
    (old self).units_after(recipient, none, pack),
  )
}

// Moves one pack from a recipient to the stock.
pub fn Ledger.take_back(edit self, recipient: Int, pack: Int) {
  claim @has_exchanged(old self, recipient, pack, none)
  claim @packs_sent() == (old self).packs_sent() - 1
  claim only_changes(old @holdings, @holdings, recipient)
  claim every taken: Int {
    if (old self).has_room(recipient, pack, taken) { @has_room(recipient, none, taken) }
  }

  edit holding = @holdings[recipient]
  add_packs(@request, edit @packs_left, pack, 1)
  add_packs(@request, edit holding.packs, pack, -1)
  add_units(edit holding.units, @request.packs[pack].contents, -1)
  proof rules.surplus_at_most(
    @request.recipients[recipient].needs,
    holding.units,
    (old @holdings)[recipient].units,
  )
}

pub fn Ledger.trade(edit self, recipient: Int, given: Int, taken: Int) {
  proved require @has_room(recipient, given, taken)
  claim @has_exchanged(old self, recipient, given, taken)
  claim only_changes(old @holdings, @holdings, recipient)

  @take_back(recipient, given)
  @send(recipient, taken)
}

// One recipient gives another a pack, and takes one of its packs in return.
pub fn Ledger.swap_packs(edit self, one: Int, other: Int, given: Int, taken: Int) {
  proved require one != other and @has_room(one, given, taken) and @has_room(other, taken, given)
  claim @has_exchanged(old self, one, given, taken)
    and @has_exchanged(old self, other, taken, given)
  claim every who, holding in @holdings {
    who == one or who == other or identical(holding, (old @holdings)[who])
  }

  @take_back(one, given)
  @trade(other, taken, given)
  @send(one, taken)
}

// Turns packs in stock into loose units.
pub fn Ledger.open(edit self, pack: Int, count: Count) {
  proved require @may_open(pack)
  claim every kind in 0..@loose_left.size { @obtainable(kind) == (old self).obtainable(kind) }

  add_packs(@request, edit @packs_left, pack, -count)
  @opened[pack] += count
  add_units(edit @loose_left, @request.packs[pack].contents, count)
}

pub spec fn Ledger.may_open(self, pack: Int) -> Bool {
  @request.packs.get(pack) is some(pack_type) and pack_type.seal is :may_open
}

// Undoes `open`.
pub fn Ledger.leave_closed(edit self, pack: Int, count: Count) {
  claim every kind in 0..@loose_left.size { @obtainable(kind) == (old self).obtainable(kind) }

  add_packs(@request, edit @packs_left, pack, count)
  @opened[pack] -= count
  add_units(edit @loose_left, @request.packs[pack].contents, -count)
}

// Moves loose units from the stock to a recipient.
pub fn Ledger.send_loose(edit self, recipient: Int, kind: Int, count: Count) {
  proved require count <= @lack(recipient, kind)
  claim every each in 0..@loose_left.size {
    @total_lack(each) == (old self).total_lack(each) - if each == kind { count } else { 0 }
  } by {
    sum_differs_at(
      range_list(0, @holdings.size),
      recipient,
      who => @lack(who, each),
      who => (old self).lack(who, each),
    )
  }

  claim if (old self).has_no_spares() { @has_no_spares() }
  claim if (old self).has_no_spare_loose() { @has_no_spare_loose() }
  claim @has_only_filled_since(old self)

  edit holding = @holdings[recipient]
  @loose_left[kind] -= count
  holding.loose[kind] += count
  holding.units[kind] += count

  spec needs = @request.recipients[recipient].needs
  spec before = (old @holdings)[recipient].units
  proof rules.filling_lowers_penalty(needs, before, holding.units)
  prove every pack in @request.packs {
    rules.is_useful(needs, holding.units, pack.contents)
      == rules.is_useful(needs, before, pack.contents)
  } by {
    rules.filling_keeps_worth(needs, before, holding.units, pack.contents)
  }
}

// Whether a recipient has given back one pack and taken another since earlier. Either may be none.
pub spec fn Ledger.has_exchanged(
  self,
  earlier: Ledger,
  recipient: Int,
  given: Int?,
  taken: Int?,
) -> Bool {
  @holdings.get(recipient) is some(holding)
    and earlier.holdings.get(recipient) is some(before)
    and holding.units == earlier.units_after(recipient, given, taken)
    and holding.loose == before.loose
}

pub spec fn only_changes(before: [Holding], after: [Holding], recipient: Int) -> Bool {
  after.size == before.size
    and every who, holding in after { who == recipient or identical(holding, before[who]) }
}

fn add_packs(request: Request, edit counts: List<Count>, pack: Int, count: Int) {
  proved require request.is_aligned() and counts.size == request.packs.size
  claim 0 <= pack < counts.size and counts.size == old counts.size
  claim counts.sum() == (old counts).sum() + count
  claim every each in 0..counts.size {
    counts[each] == (old counts)[each] + if each == pack { count } else { 0 }
  }

  claim every kind in 0..request.kinds.size {
    packed(request.packs, counts, kind)
      == packed(request.packs, old counts, kind) + request.packs[pack].contents[kind] * count
  } by {
    rules.packed_after_adding(request.packs, old counts, counts, pack, count, kind)
  }

  claim every kind in 0..request.kinds.size {
    rules.openable(request.packs, counts, kind)
      == rules.openable(request.packs, old counts, kind)
        + rules.yield_of(request.packs[pack], kind) * count
  } by {
    rules.openable_after_adding(request.packs, old counts, counts, pack, count, kind)
  }

  counts[pack] += count
}

fn add_units(edit units: [Count], contents: [Count], times: Int) {
  claim every kind in 0..units.size {
    units[kind] == (old units)[kind] + at(contents, kind) * times
  }

  for kind in 0..units.size { units[kind] += contents[kind] * times }
}
