// Fills the shortages that whole packs left, with loose units, and opens packs to get more.

import ./bounds
import ./ledger { Ledger, lack_is_modest, only_changes }
import ./loose_rules {
  could_stay_closed, has_all_it_can, is_best_to_open, is_lacking, is_most_urgent, is_obtainable,
  shortage_penalty, supply, unwanted_in,
}
import ./requests { Count, max_total }
import ./rules
import ./scoring { Positive }

// A turn gives one unit, or this fraction of the recipient's whole need if that's more. Otherwise
// a need that's counted in grams or tablets could take billions of turns.
const turns_for_a_whole_need = 1000

// Sends loose units to the worst-covered recipient, until there are none that anyone lacks.
pub fn top_up(edit ledger: Ledger) {
  proved require ledger.has_opened_nothing()
  claim if (old ledger).has_no_spares() { ledger.has_no_spares() }
  claim if (old ledger).has_no_spare_loose() { ledger.has_no_spare_loose() }
  claim ledger.has_only_given_since(old ledger) and ledger.has_only_filled_since(old ledger)
  claim every pack in 0..ledger.opened.size { not could_stay_closed(ledger, pack) }
  claim every kind in 0..ledger.loose_left.size {
    if ledger.is_lacked(kind) {
      ledger.loose_left[kind] == 0
        and rules.has_none_to_open(ledger.request.packs, ledger.packs_left, kind)
    }
  } by {
    rules.openable_when_none(ledger.request.packs, ledger.packs_left, kind)
  }

  fill_shortages(edit ledger)
  close_unused_packs(edit ledger)
}

fn fill_shortages(edit ledger: Ledger) {
  claim terminates
  claim never panics
  claim if (old ledger).has_no_spares() { ledger.has_no_spares() }
  claim if (old ledger).has_no_spare_loose() { ledger.has_no_spare_loose() }
  claim ledger.has_only_filled_since(old ledger)
  claim every kind in 0..ledger.loose_left.size {
    if ledger.is_lacked(kind) { ledger.obtainable(kind) <= 0 }
  }

  var lacking = units_lacking(ledger), obtainable = units_obtainable(ledger)
  var queue = ledger.queue_of(ledger.recipients())
  while queue.pop() is some(turn) {
    decreases (lacking.sum(), queue.waiting().size)
    invariant ledger.has_everyone_in(queue) and ledger.has_only_filled_since(old ledger)
    invariant is_obtainable(ledger, obtainable) and is_lacking(ledger, lacking)
    invariant every who in 0..ledger.holdings.size {
      queue.has(who) or has_all_it_can(ledger, who, obtainable)
    }

    recipient = turn.recipient
    kind = most_urgent_kind(ledger, recipient, obtainable) else continue
    largest = largest_portion(turn.needed, obtainable[kind], lacking[kind], ledger.holdings.size)
    portion = min(largest, lack(ledger, recipient, kind))
    count = send_portion(edit ledger, recipient, kind, portion, lacking)
    spec lacked = lacking.sum()
    lacking[kind] -= count
    prove 0 <= lacking.sum() < lacked
    obtainable[kind] -= count
    queue.push(ledger.turn(recipient))
  }
}

// A thousandth of a need for grams can be all the vaccines that there are. So when a kind won't go
// round, a turn takes no more than an equal share of what's left, and the last units go one by one.
fn largest_portion(whole_need: Int, obtainable: Int, lacking: Int, recipients: Positive) -> Count {
  usual = whole_need / turns_for_a_whole_need
  max(if obtainable < lacking { min(usual, obtainable / recipients) } else { usual }, 1)
}

// Returns how many units it sent, which is less than the portion if the loose ones run out.
fn send_portion(
  edit ledger: Ledger,
  recipient: Int,
  kind: Int,
  portion: Count,
  lacking: [Int],
) -> Count {
  proved require 0 < portion <= ledger.lack(recipient, kind) and ledger.obtainable(kind) > 0
  proved require is_lacking(ledger, lacking)
  claim result > 0
  claim if (old ledger).has_no_spares() { ledger.has_no_spares() }
  claim if (old ledger).has_no_spare_loose() { ledger.has_no_spare_loose() }
  claim ledger.has_only_filled_since(old ledger)
  claim only_changes((old ledger).holdings, ledger.holdings, recipient)
  claim every each in 0..ledger.loose_left.size {
    sent = if each == kind { Int(result) } else { 0 }
    ledger.obtainable(each) == (old ledger).obtainable(each) - sent
      and ledger.total_lack(each) == (old ledger).total_lack(each) - sent
  }

  if ledger.loose_left[kind] == 0 { open_packs(edit ledger, kind, portion, lacking) }

  count = min(portion, ledger.loose_left[kind])
  ledger.send_loose(recipient, kind, count)
  count
}

// How many more units of a kind would each lower a recipient's penalty.
fn lack(ledger: Ledger, recipient: Int, kind: Int) -> Count {
  proved require ledger.has_recipient(recipient) and ledger.has_kind(kind)
  claim never panics
  claim result == ledger.lack(recipient, kind)

  need = ledger.request.recipients[recipient].needs[kind]
  if need.shortage_penalty == 0 { return 0 }
  max(need.units - ledger.holdings[recipient].units[kind], 0)
}

fn units_lacking(ledger: Ledger) -> List<Int> {
  claim never panics
  claim is_lacking(ledger, result)

  List.filled_by(ledger.loose_left.size, kind => total_lack(ledger, kind))
}

fn total_lack(ledger: Ledger, kind: Int) -> Int {
  proved require ledger.has_kind(kind)
  claim never panics
  claim result == ledger.total_lack(kind)

  var total = 0
  for recipient in 0..ledger.holdings.size {
    invariant total == range_list(0, recipient).sum(who => ledger.lack(who, kind))

    proof lack_is_modest(ledger, kind, recipient + 1)
    total += lack(ledger, recipient, kind)
  }

  total
}

// The units of each kind that are loose, or in packs that may be opened.
fn units_obtainable(ledger: Ledger) -> List<Int> {
  claim never panics
  claim is_obtainable(ledger, result)

  var units = ledger.loose_left.map(count => Int(count))
  for pack, pack_type in ledger.request.packs {
    invariant units.size == ledger.loose_left.size and every kind, count in units {
      count
        == ledger.loose_left[kind]
          + rules.openable(ledger.request.packs[..pack], ledger.packs_left, kind)
    }

    if pack_type.seal is :sealed_only { continue }
    prove every kind, count in pack_type.contents {
      units[kind] + count * ledger.packs_left[pack] <= max_total
    } by {
      bounds.openable_at_most(ledger.request.packs, ledger.packs_left, kind, pack + 1)
      bounds.stock_is_modest(ledger.request, kind)
    }

    for kind, count in pack_type.contents { units[kind] += count * ledger.packs_left[pack] }
  }

  units
}

// The kind with the highest shortage penalty, and among those the one that the recipient lacks
// most.
fn most_urgent_kind(ledger: Ledger, recipient: Int, obtainable: [Int]) -> Int? {
  proved require ledger.has_recipient(recipient) and obtainable.size == ledger.loose_left.size
  claim never panics
  claim if result is some(kind) {
    is_most_urgent(ledger, recipient, obtainable, kind)
  } else {
    has_all_it_can(ledger, recipient, obtainable)
  }

  var best: Int? = none, best_urgency = (0, 0)
  for kind, need in ledger.request.recipients[recipient].needs {
    invariant if best is some(so_far) {
      is_most_urgent(ledger, recipient, obtainable[..kind], so_far)
        and best_urgency.0 == shortage_penalty(ledger, recipient, so_far)
        and best_urgency.1 == ledger.lack(recipient, so_far)
    } else {
      best_urgency == (0, 0) and has_all_it_can(ledger, recipient, obtainable[..kind])
    }

    missing = lack(ledger, recipient, kind)
    urgency = (Int(need.shortage_penalty), Int(missing))
    if missing > 0 and obtainable[kind] > 0 and urgency > best_urgency {
      best = kind
      best_urgency = urgency
    }
  }

  best
}

// Opens packs of one type, enough for a portion of a kind if the stock has that many.
fn open_packs(edit ledger: Ledger, kind: Int, portion: Count, lacking: [Int]) {
  proved require is_lacking(ledger, lacking) and portion > 0
  proved require ledger.has_kind(kind)
    and ledger.loose_left[kind] == 0
    and ledger.obtainable(kind) > 0

  pack = best_pack_to_open(ledger, kind, lacking) else panic("an obtainable unit is in some pack")
  enough = portion.ceil_div(ledger.request.packs[pack].contents[kind])
  ledger.open(pack, min(enough, ledger.packs_left[pack]))
}

// Of the packs that could supply a kind, the one with the fewest units that nobody would get, and
// among those the one with the most of that kind.
fn best_pack_to_open(ledger: Ledger, kind: Int, lacking: [Int]) -> Int? {
  proved require is_lacking(ledger, lacking)
  claim if result is some(pack) {
    is_best_to_open(ledger, kind, pack, ledger.packs_left.size)
  } else {
    rules.has_none_to_open(ledger.request.packs, ledger.packs_left, kind)
  }

  var best: Int? = none, best_cost = (0, 0)
  for pack, pack_type in ledger.request.packs {
    invariant if best is some(so_far) {
      so_far < pack
        and is_best_to_open(ledger, kind, so_far, pack)
        and best_cost.0 == unwanted_in(ledger, so_far, ledger.loose_left.size)
        and best_cost.1 == -supply(ledger, so_far, kind)
    } else {
      rules.has_none_to_open(ledger.request.packs[..pack], ledger.packs_left, kind)
    }

    contents = pack_type.contents
    if pack_type.seal is :sealed_only or ledger.packs_left[pack] == 0 or contents[kind] == 0 {
      continue
    }

    cost = (leftovers(ledger, pack, lacking), -contents[kind])
    if best is none or cost < best_cost {
      best = pack
      best_cost = cost
    }
  }

  best
}

fn leftovers(ledger: Ledger, pack: Int, lacking: [Int]) -> Int {
  proved require ledger.has_pack(pack) and is_lacking(ledger, lacking)
  claim never panics
  claim result == unwanted_in(ledger, pack, ledger.loose_left.size)

  var total = 0
  for kind, count in ledger.request.packs[pack].contents {
    invariant 0 <= total <= ledger.request.packs[pack].contents[..kind].sum()

    total += max(count - max(lacking[kind] - ledger.loose_left[kind], 0), 0)
  }

  total
}

// A pack that's opened for one kind can also cover what an earlier one was opened for.
fn close_unused_packs(edit ledger: Ledger) {
  claim every pack in 0..ledger.opened.size { not could_stay_closed(ledger, pack) }
  claim ledger.has_only_filled_since(old ledger)
  claim every kind in 0..ledger.loose_left.size {
    ledger.obtainable(kind) == (old ledger).obtainable(kind)
  }

  for pack in 0..ledger.opened.size {
    invariant every done in 0..pack { not could_stay_closed(ledger, done) }

    ledger.leave_closed(pack, unused_packs(ledger, pack))
  }
}

// How many of the opened packs of one type the loose units would fill.
fn unused_packs(ledger: Ledger, pack: Int) -> Count {
  spec contents = ledger.request.packs[pack].contents

  proved require ledger.has_pack(pack)
  claim result <= ledger.opened[pack]
  claim every kind, count in contents { count * result <= ledger.loose_left[kind] }
  claim result == ledger.opened[pack]
    or any kind, count in contents { ledger.loose_left[kind] - count * result < count }

  var unused = ledger.opened[pack]
  for kind, count in ledger.request.packs[pack].contents {
    if count > 0 { unused = min(unused, ledger.loose_left[kind] / count) }
  }

  unused
}
