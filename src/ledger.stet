// Records where every pack and unit is. Goods only move through the methods here, and the other
// modules just choose the moves. Recipients, pack types and kinds are positions in the request.

part proving/ledger_terms

import ./proving/bounds { are_modest, is_modest }
import ./proving/terms { at, is_within_limit, packed, starting_units, traded }
import ./queue { Queue }
import ./requests { Count, Request, max_total, worst_penalty }
import ./scoring { Turn, goes_before }

// What one recipient is sent. `packs` goes by pack type, and the others by kind. `units` counts
// both the loose units and those in the packs. Units on hand aren't here, so nothing can move them.
pub data Holding { packs: List<Count>, loose: List<Count>, units: List<Count> }

pub type Ledger {
  pub readonly request: read Request,
  pub readonly holdings: List<Holding>,
  pub readonly packs_left: List<Count>,
  pub readonly loose_left: List<Count>,
  pub readonly opened: List<Count>,
  pub readonly rooms: List<Count?>,  // The most surplus that each recipient may be sent.
  no_units: List<Count>,
}
  claim @request.is_aligned() and @request.is_small_enough()
  claim @holdings.size == @request.recipients.size
  claim @packs_left.size == @request.packs.size and @opened.size == @request.packs.size
  claim @loose_left.size == @request.kinds.size and @no_units.size == @request.kinds.size
  claim every count in @no_units { count == 0 }
  claim @rooms.size == @request.recipients.size
  claim every who, room in @rooms { terms.is_room_of(@request.recipients[who], room) }
  claim every holding in @holdings { is_counted(@request, holding) }

  // Every pack is with a recipient, opened or in stock.
  claim every pack in 0..@request.packs.size {
    @holdings.sum(holding => at(holding.packs, pack)) + @opened[pack] + @packs_left[pack]
      == @request.packs[pack].stock
  }

  // Every unit is with a recipient or in stock.
  claim every kind in 0..@request.kinds.size {
    @holdings.sum(holding => at(holding.units, kind))
        + packed(@request.packs, @packs_left, kind)
        + @loose_left[kind]
      == starting_units(@request, kind)
  }

  claim every who, holding in @holdings { is_within_limit(@request.recipients[who], holding.units) }
  claim every pack, count in @opened { count == 0 or @request.packs[pack].seal is :may_open }

// Whether a holding's units are those of its packs, plus its loose ones.
pub spec fn is_counted(request: Request, holding: Holding) -> Bool {
  holding.packs.size == request.packs.size
    and holding.loose.size == request.kinds.size
    and holding.units.size == request.kinds.size
    and every kind in 0..request.kinds.size {
      holding.units[kind] == packed(request.packs, holding.packs, kind) + holding.loose[kind]
    }
}

// Starts with everything in stock.
pub fn Ledger.new(request: Request) -> Ledger {
  proved require request.is_aligned() and request.is_small_enough()
  claim identical(result.request, request) and result.has_opened_nothing()
  claim result.has_sent_nothing()
  claim every who, holding in result.holdings {
    (every count in holding.loose { count == 0 })
      and result.penalty(who) == terms.starting_penalty(request.recipients[who].needs)
  } by {
    terms.penalty_for_nothing(request.recipients[who].needs, holding.units)
  }

  no_packs = List.filled(request.packs.size, Count(0))
  no_units = List.filled(request.kinds.size, Count(0))
  nothing = Holding { packs: no_packs, loose: no_units, units: no_units }
  packs_left = request.packs.map(pack => pack.stock)

  prove every kind in 0..request.kinds.size {
    packed(request.packs, no_packs, kind) == 0
      and packed(request.packs, packs_left, kind) + at(request.loose, kind)
        == starting_units(request, kind)
  } by {
    terms.packed_when_empty(request.packs, no_packs, kind)
  }

  Ledger {
    request,
    holdings: List.filled(request.recipients.size, nothing),
    packs_left,
    loose_left: if request.loose.is_empty() { no_units } else { request.loose },
    opened: no_packs,
    rooms: request.recipients.map(scoring.room_of),
    no_units,
  }
}

pub fn Ledger.recipients(self) -> List<Int> { List.filled_by(@holdings.size, each => each) }

// It's inline because a turn is made for every pack that's sent.
pub inline fn Ledger.turn(self, recipient: Int) -> Turn {
  proved require @has_recipient(recipient)
  claim never panics
  claim result.recipient == recipient and @is_current(result)

  proof can_be_scored(self, recipient)
  Turn(recipient, @request.recipients[recipient].needs, @holdings[recipient].units)
}

pub fn Ledger.queue_of(self, recipients: [Int]) -> Queue {
  proved require @has_all(recipients)
  claim if recipients.all_distinct(who => who) { @is_in_step_with(result) }
  claim every who: Int { result.has(who) == recipients.has(who) }

  Queue(recipients.map(recipient => @turn(recipient)))
}

// How far one more pack would lower a recipient's penalty, or none if its surplus limit forbids it.
pub fn Ledger.gain_from(self, recipient: Int, pack: Int) -> i128? {
  proved require @has_recipient(recipient) and @has_pack(pack)
  claim never panics
  claim if result is not none { @has_room(recipient, none, pack) }
  claim if result is some(fall) { fall == @fall(recipient, none, pack) }
  claim (result is some(fall) and fall > 0) == @would_help(recipient, pack)

  proof can_be_scored(self, recipient)
  contents = @request.packs[pack].contents
  who = @request.recipients[recipient]
  scoring.gain(who, @rooms[recipient], @holdings[recipient].units, @no_units, contents)
}

// How far a recipient's penalty would fall without one of its packs.
pub fn Ledger.gain_without(self, recipient: Int, pack: Int) -> i128 {
  proved require @holds(recipient, pack)
  claim never panics
  claim result == @fall(recipient, pack, none)
  claim (result < 0) == terms.is_useful(
    @request.recipients[recipient].needs,
    @holdings[recipient].units,
    @request.packs[pack].contents,
  )

  proof can_be_scored(self, recipient)
  proof has_units_of(self, recipient, pack)
  contents = @request.packs[pack].contents
  who = @request.recipients[recipient]
  units = @holdings[recipient].units

  // Losing a pack adds no surplus, so the limit never forbids it.
  proof terms.surplus_at_most(who.needs, traded(units, contents, @no_units), units)
  scoring.gain(who, @rooms[recipient], units, contents, @no_units) else never
}

// The same for taking one pack in place of another. It's none if the recipient hasn't that other,
// or its surplus limit forbids the trade.
pub fn Ledger.gain_from_trade(self, recipient: Int, given: Int, taken: Int) -> i128? {
  proved require @has_recipient(recipient) and @has_pack(given) and @has_pack(taken)
  claim never panics
  claim if result is some(fall) {
    @holds(recipient, given)
      and @has_room(recipient, given, taken)
      and fall == @fall(recipient, given, taken)
  }

  claim if @would_accept(recipient, given, taken) { result is not none }

  holding = @holdings[recipient]
  if holding.packs[given] == 0 { return none }

  proof can_be_scored(self, recipient)
  proof has_units_of(self, recipient, given)
  packs = @request.packs
  scoring.gain(
    @request.recipients[recipient],
    @rooms[recipient],
    holding.units,
    packs[given].contents,
    packs[taken].contents,
  )
}

// Moves one pack from the stock to a recipient.
pub fn Ledger.send(edit self, recipient: Int, pack: Int) {
  proved require at(@packs_left, pack) > 0 and @has_room(recipient, none, pack)
  claim never panics
  claim @has_only_given_since(old self)
  claim @has_exchanged(old self, recipient, none, pack)
  claim @packs_sent() == (old self).packs_sent() + 1
  claim every each, count in @packs_left {
    count == (old @packs_left)[each] - if each == pack { 1 } else { 0 }
  }

  claim @sealed_left() == (old self).sealed_left() - if @may_open(pack) { 0 } else { 1 }
  claim only_changes(old @holdings, @holdings, recipient)

  proof can_be_scored(self, recipient)
  edit holding = @holdings[recipient]
  add_packs(@request, edit @packs_left, pack, -1)
  add_packs(@request, edit holding.packs, pack, 1)
  add_units(edit holding.units, @request.packs[pack].contents, 1)
  proof terms.surplus_at_most(
    @request.recipients[recipient].needs,
    holding.units,
    (old self).units_after(recipient, none, pack),
  )
}

// Moves any number of packs of one type from the stock to a recipient, in one step.
pub fn Ledger.send_many(edit self, recipient: Int, pack: Int, count: Count) {
  proved require @has_recipient(recipient) and @has_pack(pack) and count <= @packs_left[pack]
  proved require is_within_limit(
    @request.recipients[recipient],
    @units_with(recipient, pack, count),
  )
  claim never panics
  claim @has_only_given_since(old self) and only_changes(old @holdings, @holdings, recipient)
  claim @holdings[recipient].units == (old self).units_with(recipient, pack, count)
  claim @holdings[recipient].loose == (old @holdings)[recipient].loose
  claim @packs_left[pack] == (old @packs_left)[pack] - count
  claim every each, held in @holdings[recipient].packs {
    held == (old @holdings)[recipient].packs[each] + if each == pack { count } else { 0 }
  }

  prove every kind, units in @request.packs[pack].contents {
    @holdings[recipient].units[kind] + units * count <= max_total
  } by {
    bounds.packed_at_least(@request.packs, @packs_left, kind)
    bounds.stock_is_modest(@request, kind)
  }

  edit holding = @holdings[recipient]
  add_packs(@request, edit @packs_left, pack, -count)
  add_packs(@request, edit holding.packs, pack, count)
  add_units(edit holding.units, @request.packs[pack].contents, count)
  proof terms.surplus_at_most(
    @request.recipients[recipient].needs,
    holding.units,
    (old self).units_with(recipient, pack, count),
  )
}

// Moves one pack from a recipient to the stock.
pub fn Ledger.take_back(edit self, recipient: Int, pack: Int) {
  proved require @holds(recipient, pack)
  claim never panics
  claim @has_exchanged(old self, recipient, pack, none)
  claim @packs_sent() == (old self).packs_sent() - 1
  claim if @may_open(pack) { @sealed_left() == (old self).sealed_left() }
  claim only_changes(old @holdings, @holdings, recipient)
  claim every taken: Int {
    if (old self).has_room(recipient, pack, taken) { @has_room(recipient, none, taken) }
  }

  proof has_units_of(self, recipient, pack)
  edit holding = @holdings[recipient]
  add_packs(@request, edit @packs_left, pack, 1)
  add_packs(@request, edit holding.packs, pack, -1)
  add_units(edit holding.units, @request.packs[pack].contents, -1)
  proof terms.surplus_at_most(
    @request.recipients[recipient].needs,
    holding.units,
    (old @holdings)[recipient].units,
  )
}

pub fn Ledger.trade(edit self, recipient: Int, given: Int, taken: Int) {
  proved require @holds(recipient, given) and at(@packs_left, taken) > 0
  proved require @has_room(recipient, given, taken)
  claim at(@packs_left, given) > 0 and @packs_sent() == (old self).packs_sent()
  claim every pack, count in @packs_left {
    count + (if pack == taken { 1 } else { 0 })
      == (old @packs_left)[pack] + (if pack == given { 1 } else { 0 })
  }

  claim if @would_save(taken, given) { @sealed_left() < (old self).sealed_left() }
  claim @has_exchanged(old self, recipient, given, taken)
  claim only_changes(old @holdings, @holdings, recipient)

  @take_back(recipient, given)
  @send(recipient, taken)
}

// One recipient gives another a pack, and takes one of its packs in return.
pub fn Ledger.swap_packs(edit self, one: Int, other: Int, given: Int, taken: Int) {
  proved require one != other and @holds(one, given) and @holds(other, taken)
  proved require @has_room(one, given, taken) and @has_room(other, taken, given)
  claim @packs_left == old @packs_left
  claim @has_exchanged(old self, one, given, taken)
    and @has_exchanged(old self, other, taken, given)
  claim every who, holding in @holdings {
    who == one or who == other or identical(holding, (old @holdings)[who])
  }

  @take_back(one, given)
  @trade(other, taken, given)
  @send(one, taken)
}

// Turns packs in stock into loose units.
pub fn Ledger.open(edit self, pack: Int, count: Count) {
  proved require @may_open(pack) and count <= @packs_left[pack]
  claim never panics
  claim every kind in 0..@loose_left.size { @obtainable(kind) == (old self).obtainable(kind) }

  prove every kind, units in @request.packs[pack].contents {
    @loose_left[kind] + units * count <= max_total
  } by {
    bounds.packed_at_least(@request.packs, @packs_left, kind)
    bounds.stock_is_modest(@request, kind)
  }

  add_packs(@request, edit @packs_left, pack, -count)
  @opened[pack] += count
  add_units(edit @loose_left, @request.packs[pack].contents, count)
}

// Undoes `open`.
pub fn Ledger.leave_closed(edit self, pack: Int, count: Count) {
  proved require @has_pack(pack) and count <= @opened[pack]
  proved require every kind, units in @request.packs[pack].contents {
    units * count <= @loose_left[kind]
  }

  claim never panics
  claim every kind in 0..@loose_left.size { @obtainable(kind) == (old self).obtainable(kind) }

  add_packs(@request, edit @packs_left, pack, count)
  @opened[pack] -= count
  add_units(edit @loose_left, @request.packs[pack].contents, -count)
}

// Moves loose units from the stock to a recipient.
pub fn Ledger.send_loose(edit self, recipient: Int, kind: Int, count: Count) {
  proved require 0 < count <= @lack(recipient, kind) and count <= at(@loose_left, kind)
  claim never panics
  claim every each in 0..@loose_left.size {
    @total_lack(each) == (old self).total_lack(each) - if each == kind { count } else { 0 }
  } by {
    sum_differs_at(
      range_list(0, @holdings.size),
      recipient,
      who => @lack(who, each),
      who => (old self).lack(who, each),
    )
  }

  claim if (old self).has_no_spares() { @has_no_spares() }
  claim if (old self).has_no_spare_loose() { @has_no_spare_loose() }
  claim @has_only_filled_since(old self)

  proof bounds.packed_at_least(@request.packs, @holdings[recipient].packs, kind)
  edit holding = @holdings[recipient]
  @loose_left[kind] -= count
  holding.loose[kind] += count
  holding.units[kind] += count

  spec needs = @request.recipients[recipient].needs
  spec before = (old @holdings)[recipient].units
  proof terms.filling_lowers_penalty(needs, before, holding.units)
  prove every pack in @request.packs {
    terms.is_useful(needs, holding.units, pack.contents)
      == terms.is_useful(needs, before, pack.contents)
  } by {
    terms.filling_keeps_worth(needs, before, holding.units, pack.contents)
  }
}

fn add_packs(request: Request, edit counts: List<Count>, pack: Int, count: Int) {
  proved require request.is_aligned() and counts.size == request.packs.size
  proved require 0 <= pack < counts.size and 0 <= counts[pack] + count <= Int.max_value()
  claim never panics
  claim counts.size == old counts.size
  claim counts.sum() == (old counts).sum() + count
  claim every each in 0..counts.size {
    counts[each] == (old counts)[each] + if each == pack { count } else { 0 }
  }

  claim every kind in 0..request.kinds.size {
    packed(request.packs, counts, kind)
      == packed(request.packs, old counts, kind) + request.packs[pack].contents[kind] * count
  } by {
    terms.packed_after_adding(request.packs, old counts, counts, pack, count, kind)
  }

  claim every kind in 0..request.kinds.size {
    terms.openable(request.packs, counts, kind)
      == terms.openable(request.packs, old counts, kind)
        + terms.yield_of(request.packs[pack], kind) * count
  } by {
    terms.openable_after_adding(request.packs, old counts, counts, pack, count, kind)
  }

  counts[pack] += count
}

fn add_units(edit units: [Count], contents: [Count], times: Int) {
  proved require contents.size == units.size
  proved require every kind, count in units {
    0 <= count + contents[kind] * times <= Int.max_value()
  }

  claim never panics
  claim every kind in 0..units.size {
    units[kind] == (old units)[kind] + at(contents, kind) * times
  }

  for kind in 0..units.size { units[kind] += contents[kind] * times }
}
