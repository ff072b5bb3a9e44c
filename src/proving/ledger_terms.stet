// The terms that claims about a ledger are written in, and the lemmas about them. None of this is
// compiled.

part of ledger

pub spec fn Ledger.has_recipient(self, recipient: Int) -> Bool { 0 <= recipient < @holdings.size }

pub spec fn Ledger.has_all(self, recipients: [Int]) -> Bool {
  every recipient in recipients { @has_recipient(recipient) }
}

// Whether a turn gives the share of its need and the penalty that its recipient has now.
pub spec fn Ledger.is_current(self, turn: Turn) -> Bool {
  opaque

  claim if result { @has_recipient(turn.recipient) }

  @has_recipient(turn.recipient)
    and turn.tie_break == @penalty(turn.recipient)
    and if @needed(turn.recipient) > 0 {
      turn.covered == @covered(turn.recipient) and turn.needed == @needed(turn.recipient)
    } else {
      @covered(turn.recipient) == 0
        and @needed(turn.recipient) == 0
        and turn.covered == 1
        and turn.needed == 1
    }
}

pub spec fn Ledger.is_in_step_with(self, turns: Queue) -> Bool {
  turns.has_nobody_twice() and every turn in turns.waiting() { @is_current(turn) }
}

pub spec fn Ledger.has_pack(self, pack: Int) -> Bool { 0 <= pack < @packs_left.size }

pub spec fn Ledger.has_kind(self, kind: Int) -> Bool { 0 <= kind < @loose_left.size }

pub spec fn Ledger.holds(self, recipient: Int, pack: Int) -> Bool {
  @holdings.get(recipient) is some(holding) and at(holding.packs, pack) > 0
}

pub spec fn Ledger.held(self, recipient: Int, pack: Int) -> Int {
  holding = @holdings.get(recipient) else return 0
  at(holding.packs, pack)
}

// These two weigh each unit by the recipient's shortage penalty for its kind.
pub spec fn Ledger.needed(self, recipient: Int) -> Int {
  who = @request.recipients.get(recipient) else return 0
  worst_penalty(who.needs)
}

pub spec fn Ledger.covered(self, recipient: Int) -> Int {
  who = @request.recipients.get(recipient) else return 0
  holding = @holdings.get(recipient) else return 0
  terms.total_covered(who.needs, holding.units)
}

// Whether one recipient's share of its need is no larger than another's.
pub spec fn Ledger.is_no_better_covered(self, one: Int, other: Int) -> Bool {
  @covered(one) * @needed(other) <= @covered(other) * @needed(one)
}

// The same, for a turn's share.
pub spec fn Ledger.is_ahead(self, turn: Turn, other: Int) -> Bool {
  opaque

  turn.covered * @needed(other) <= @covered(other) * turn.needed
}

pub spec fn Ledger.penalty(self, recipient: Int) -> Int {
  claim result >= 0

  who = @request.recipients.get(recipient) else return 0
  holding = @holdings.get(recipient) else return 0
  terms.total_penalty(who.needs, holding.units)
}

// What a recipient would have after it gave back one pack and took another. Either may be none.
pub spec fn Ledger.units_after(self, recipient: Int, given: Int?, taken: Int?) -> [Int] {
  holding = @holdings.get(recipient) else return []
  traded(holding.units, contents_of(@request, given), contents_of(@request, taken))
}

// What a recipient would have with some more packs of one type.
pub spec fn Ledger.units_with(self, recipient: Int, pack: Int, count: Int) -> [Int] {
  holding = @holdings.get(recipient) else return []
  traded(holding.units, [], contents_of(@request, pack).map(units => units * count))
}

spec fn contents_of(request: Request, pack: Int?) -> [Int] {
  index = pack else return []
  pack_type = request.packs.get(index) else return []
  pack_type.contents
}

pub spec fn Ledger.has_room(self, recipient: Int, given: Int?, taken: Int) -> Bool {
  @request.recipients.get(recipient) is some(who)
    and is_within_limit(who, @units_after(recipient, given, taken))
}

// How far a recipient's penalty would fall if it gave back one pack and took another.
pub spec fn Ledger.fall(self, recipient: Int, given: Int?, taken: Int?) -> Int {
  who = @request.recipients.get(recipient) else return 0
  @penalty(recipient) - terms.total_penalty(who.needs, @units_after(recipient, given, taken))
}

// Whether a pack type would fit a recipient's limit and lower its penalty, if it were in stock.
pub spec fn Ledger.would_help(self, recipient: Int, pack: Int) -> Bool {
  @request.recipients.get(recipient) is some(who)
    and @holdings.get(recipient) is some(holding)
    and @request.packs.get(pack) is some(pack_type)
    and terms.would_help(who, holding.units, pack_type.contents)
}

pub spec fn Ledger.can_help(self, recipient: Int, pack: Int) -> Bool {
  at(@packs_left, pack) > 0 and @would_help(recipient, pack)
}

pub spec fn Ledger.can_be_helped(self, recipient: Int) -> Bool {
  any pack in 0..@packs_left.size { @can_help(recipient, pack) }
}

// Whether a recipient holds one pack, and would fit its limit and be no worse off with another
// instead.
pub spec fn Ledger.would_accept(self, recipient: Int, given: Int, taken: Int) -> Bool {
  @holds(recipient, given)
    and @has_room(recipient, given, taken)
    and @fall(recipient, given, taken) >= 0
}

pub spec fn Ledger.would_save(self, taken: Int, given: Int) -> Bool {
  @request.packs.get(taken) is some(left)
    and @request.packs.get(given) is some(shipped)
    and terms.would_save(left, shipped)
}

// Whether a recipient would accept a sealed-only pack from the stock for one that may be opened.
pub spec fn Ledger.can_save(self, recipient: Int, given: Int, taken: Int) -> Bool {
  at(@packs_left, taken) > 0
    and @would_save(taken, given)
    and @would_accept(recipient, given, taken)
}

pub spec fn Ledger.has_none_to_save(self) -> Bool {
  every who in 0..@holdings.size {
    every given in 0..@packs_left.size {
      every taken in 0..@packs_left.size { not @can_save(who, given, taken) }
    }
  }
}

pub spec fn Ledger.sealed_left(self) -> Int {
  claim result >= 0

  range_list(0, @packs_left.size)
    .sum(pack => if @may_open(pack) { 0 } else { at(@packs_left, pack) })
}

pub spec fn Ledger.may_open(self, pack: Int) -> Bool {
  @request.packs.get(pack) is some(pack_type) and pack_type.seal is :may_open
}

// The units of a kind that are loose in stock, or in packs that may be opened.
pub spec fn Ledger.obtainable(self, kind: Int) -> Int {
  at(@loose_left, kind) + terms.openable(@request.packs, @packs_left, kind)
}

// How many more units of a kind would each lower a recipient's penalty.
pub spec fn Ledger.lack(self, recipient: Int, kind: Int) -> Int {
  who = @request.recipients.get(recipient) else return 0
  need = who.needs.get(kind) else return 0
  holding = @holdings.get(recipient) else return 0
  if need.shortage_penalty > 0 { terms.shortage_of(need, at(holding.units, kind)) } else { 0 }
}

pub spec fn Ledger.goes_short(self, recipient: Int, kind: Int) -> Bool {
  @lack(recipient, kind) > 0
}

pub spec fn Ledger.total_lack(self, kind: Int) -> Int {
  claim result >= 0

  range_list(0, @holdings.size).sum(who => @lack(who, kind))
}

pub spec fn Ledger.is_lacked(self, kind: Int) -> Bool {
  any who in 0..@holdings.size { @goes_short(who, kind) }
}

pub spec fn Ledger.total_penalty(self) -> Int {
  claim result >= 0

  range_list(0, @holdings.size).sum(who => @penalty(who))
}

pub spec fn Ledger.packs_sent(self) -> Int {
  claim result >= 0

  @holdings.sum(holding => holding.packs.sum())
}

// Whether every pack that's been sent lowers its holder's penalty.
pub spec fn Ledger.has_no_spares(self) -> Bool {
  every who, holding in @holdings {
    terms.has_only_useful_packs(@request, @request.recipients[who], holding.packs, holding.units)
  }
}

pub spec fn Ledger.has_no_spare(self, recipient: Int) -> Bool {
  @request.recipients.get(recipient) is some(who)
    and @holdings.get(recipient) is some(holding)
    and terms.has_only_useful_packs(@request, who, holding.packs, holding.units)
}

pub spec fn Ledger.has_no_helpful_pack(self) -> Bool {
  every who in 0..@holdings.size {
    every pack in 0..@packs_left.size { not @can_help(who, pack) }
  }
}

pub spec fn Ledger.has_no_spare_loose(self) -> Bool {
  every who, holding in @holdings {
    terms.has_only_useful_loose(@request.recipients[who].needs, holding.loose, holding.units)
  }
}

// Whether all that's been sent does its holder good, and nobody is worse off than with nothing.
pub spec fn Ledger.wastes_nothing(self) -> Bool {
  @has_no_spares() and @has_no_spare_loose() and every who, recipient in @request.recipients {
    @penalty(who) <= terms.starting_penalty(recipient.needs)
  }
}

pub spec fn Ledger.has_sent_nothing(self) -> Bool {
  every holding in @holdings {
    (every count in holding.packs { count == 0 }) and every count in holding.loose { count == 0 }
  }
}

pub spec fn Ledger.has_opened_nothing(self) -> Bool {
  every count in @opened { count == 0 }
}

pub spec fn only_changes(before: [Holding], after: [Holding], recipient: Int) -> Bool {
  after.size == before.size
    and every who, holding in after { who == recipient or identical(holding, before[who]) }
}

pub spec fn Ledger.has_left_alone(self, earlier: Ledger, recipient: Int) -> Bool {
  identical(@request, earlier.request)
    and identical(@holdings.get(recipient), earlier.holdings.get(recipient))
}

// Whether a recipient has given back one pack and taken another since earlier. Either may be none.
pub spec fn Ledger.has_exchanged(
  self,
  earlier: Ledger,
  recipient: Int,
  given: Int?,
  taken: Int?,
) -> Bool {
  @holdings.get(recipient) is some(holding)
    and earlier.holdings.get(recipient) is some(before)
    and holding.units == earlier.units_after(recipient, given, taken)
    and holding.loose == before.loose
    and every pack: Int {
      if @holds(recipient, pack) { taken == pack or earlier.holds(recipient, pack) }
    }
}

// Whether nobody's penalty is higher than it was earlier, and nobody's loose units have changed.
pub spec fn Ledger.has_hurt_nobody_since(self, earlier: Ledger) -> Bool {
  identical(@request, earlier.request) and every who, holding in @holdings {
    @penalty(who) <= earlier.penalty(who) and holding.loose == earlier.holdings[who].loose
  }
}

pub spec fn Ledger.has_improved_since(self, earlier: Ledger) -> Bool {
  @has_hurt_nobody_since(earlier) and @total_penalty() < earlier.total_penalty()
}

// Either someone is better off and nobody is worse off, or nothing has changed.
pub spec fn is_progress(before: Ledger, after: Ledger, has_changed: Bool) -> Bool {
  if has_changed { after.has_improved_since(before) } else { identical(after, before) }
}

// Whether everyone has at least the units that they had earlier, and the stock has no more packs.
pub spec fn Ledger.has_only_given_since(self, earlier: Ledger) -> Bool {
  identical(@request, earlier.request)
    and terms.is_at_most(@packs_left, earlier.packs_left)
    and @holdings.size == earlier.holdings.size
    and every who, holding in @holdings {
      terms.is_at_most(earlier.holdings[who].units, holding.units)
    }
}

// Whether no whole pack has been sent or taken back, and nobody has lost a unit, gained a surplus
// or is worse off.
pub spec fn Ledger.has_only_filled_since(self, earlier: Ledger) -> Bool {
  identical(@request, earlier.request)
    and (every pack in 0..@request.packs.size {
      @packs_left[pack] + @opened[pack] == earlier.packs_left[pack] + earlier.opened[pack]
    })
    and every who, holding in @holdings {
      terms.is_at_most(earlier.holdings[who].units, holding.units)
        and terms.only_fills(
          @request.recipients[who].needs,
          earlier.holdings[who].units,
          holding.units,
        )
        and holding.packs == earlier.holdings[who].packs
        and @penalty(who) <= earlier.penalty(who)
    }
}

pub proof fn hurting_nobody_keeps_total(earlier: Ledger, later: Ledger) {
  require later.has_hurt_nobody_since(earlier)
  claim later.total_penalty() <= earlier.total_penalty()
}

// A move that helps one recipient and hurts nobody lowers the total, which is why the loops end.
pub proof fn helping_improves(earlier: Ledger, later: Ledger, helped: Int) {
  require later.has_hurt_nobody_since(earlier) and later.penalty(helped) < earlier.penalty(helped)
  claim later.has_improved_since(earlier)

  spec everyone = range_list(0, later.holdings.size)
  sum_differs_at(
    everyone,
    helped,
    who => later.penalty(who),
    who => if who == helped { earlier.penalty(who) } else { later.penalty(who) },
  )
}

// Giving goods out never makes another pack helpful.
pub proof fn giving_makes_no_need(earlier: Ledger, later: Ledger) {
  require later.has_only_given_since(earlier)
  claim every who in 0..later.holdings.size {
    every pack in 0..later.packs_left.size {
      if later.can_help(who, pack) { earlier.can_help(who, pack) }
    }
  }

  prove every who in 0..later.holdings.size {
    every pack in 0..later.packs_left.size {
      if later.would_help(who, pack) { earlier.would_help(who, pack) }
    }
  } by {
    terms.more_is_helped_less(
      later.request.recipients[who],
      earlier.holdings[who].units,
      later.holdings[who].units,
      later.request.packs[pack].contents,
    )
  }
}

// Filling shortages never makes another trade acceptable.
pub proof fn filling_leaves_none_to_save(earlier: Ledger, later: Ledger) {
  require later.has_only_filled_since(earlier) and later.has_only_given_since(earlier)
  require earlier.has_none_to_save()
  claim later.has_none_to_save()

  prove every who in 0..later.holdings.size {
    every given in 0..later.packs_left.size {
      every taken in 0..later.packs_left.size {
        if later.would_accept(who, given, taken) { earlier.would_accept(who, given, taken) }
      }
    }
  } by {
    terms.filled_accepts_less(
      later.request.recipients[who],
      earlier.holdings[who].units,
      later.holdings[who].units,
      later.request.packs[given].contents,
      later.request.packs[taken].contents,
    )
  }
}

// A recipient's needs, its units and every pack are small enough to score.
pub proof fn can_be_scored(ledger: Ledger, recipient: Int) {
  require ledger.has_recipient(recipient)
  claim are_modest(ledger.request.recipients[recipient].needs)
  claim is_modest(ledger.holdings[recipient].units) and is_modest(ledger.no_units)
  claim every pack in ledger.request.packs { is_modest(pack.contents) }

  bounds.part_is_modest(ledger.request, ledger.holdings[recipient].units)
}

// A recipient has been sent at least the units in any pack that it holds.
pub proof fn has_units_of(ledger: Ledger, recipient: Int, pack: Int) {
  require ledger.holds(recipient, pack)
  claim every kind, count in ledger.request.packs[pack].contents {
    count <= ledger.holdings[recipient].units[kind]
  } by {
    bounds.packed_at_least(ledger.request.packs, ledger.holdings[recipient].packs, kind)
  }
}

// The first few recipients lack no more of a kind than all that they need.
pub proof fn lack_is_modest(ledger: Ledger, kind: Int, few: Int) {
  require 0 <= few <= ledger.holdings.size
  claim range_list(0, few).sum(who => ledger.lack(who, kind))
    <= ledger.request.recipients[..few].sum(recipient => recipient.needs.sum(need => need.units))
    <= max_total

  if few > 0 { lack_is_modest(ledger, kind, few - 1) }
}

// A turn is ahead of everyone that a later turn is.
pub proof fn stays_ahead(ledger: Ledger, first: Turn, later: Turn) {
  claim every who: Int {
    if not goes_before(later, first) and ledger.is_ahead(later, who) { ledger.is_ahead(first, who) }
  }
}

// Nobody who is waiting, in the queue or behind the outsider, is worse covered than the recipient
// whose turn has come.
pub proof fn first_is_worst_covered(ledger: Ledger, first: Turn, turns: Queue, outsider: Turn?) {
  require ledger.is_current(first) and ledger.is_in_step_with(turns)
  require every turn in turns.waiting() { not goes_before(turn, first) }
  require outsider is not some(turn) or not goes_before(turn, first)
  claim every who: Int {
    if who == first.recipient
        or turns.has(who)
        or (outsider is some(turn) and ledger.is_ahead(turn, who)) {
      ledger.is_no_better_covered(first.recipient, who)
    }
  }
}

// A turn that's current stands for its recipient.
pub proof fn ahead_is_no_better_covered(ledger: Ledger, turn: Turn) {
  require ledger.is_current(turn)
  claim every who: Int {
    if ledger.is_ahead(turn, who) { ledger.is_no_better_covered(turn.recipient, who) }
  }
}
