// Fills the shortages that whole packs left, with loose units, and opens packs to get more.

import ./ledger { Ledger, lack_is_modest }
import ./portions { Claimant, portions_of }
import ./proving/loose_terms {
  could_stay_closed, has_opened_enough, has_sent, has_sent_none, is_best_to_open, is_lacking,
  is_settled, is_shared_fairly, is_used_up_if_lacked, only_moves, others_stay, supply, unwanted_in,
  waste_of,
}
import ./proving/terms
import ./requests { Count, still_needed }

// Opens packs and sends loose units, until there are none that anyone lacks.
pub fn top_up(edit ledger: Ledger) {
  proved require ledger.has_opened_nothing()
  proved require every kind in 0..ledger.loose_left.size { has_sent_none(ledger, kind) }
  claim every kind in 0..ledger.loose_left.size { is_shared_fairly(ledger, kind) }
  claim if (old ledger).has_no_spares() { ledger.has_no_spares() }
  claim if (old ledger).has_no_spare_loose() { ledger.has_no_spare_loose() }
  claim ledger.has_only_given_since(old ledger) and ledger.has_only_filled_since(old ledger)
  claim every pack in 0..ledger.opened.size { not could_stay_closed(ledger, pack) }
  claim every kind in 0..ledger.loose_left.size { is_used_up_if_lacked(ledger, kind) } by {
    terms.openable_when_none(ledger.request.packs, ledger.packs_left, kind)
  }

  open_packs(edit ledger)
  fill_shortages(edit ledger)
  close_unused_packs(edit ledger)
}

pub fn fill_shortages(edit ledger: Ledger) {
  proved require every kind in 0..ledger.loose_left.size {
    has_sent_none(ledger, kind) and has_opened_enough(ledger, kind)
  }

  claim terminates
  claim never panics
  claim if (old ledger).has_no_spares() { ledger.has_no_spares() }
  claim if (old ledger).has_no_spare_loose() { ledger.has_no_spare_loose() }
  claim ledger.has_only_filled_since(old ledger)
  claim every kind in 0..ledger.loose_left.size { is_settled(ledger, kind) }

  for kind in 0..ledger.loose_left.size {
    invariant every later in kind..ledger.loose_left.size {
      has_sent_none(ledger, later) and has_opened_enough(ledger, later)
    }

    spec before = ledger
    share_kind(edit ledger, kind)
    proof others_stay(before, ledger, kind)
  }
}

fn share_kind(edit ledger: Ledger, kind: Int) {
  proved require ledger.has_kind(kind)
    and has_sent_none(ledger, kind)
    and has_opened_enough(ledger, kind)
  claim never panics
  claim if (old ledger).has_no_spares() { ledger.has_no_spares() }
  claim if (old ledger).has_no_spare_loose() { ledger.has_no_spare_loose() }
  claim ledger.has_only_filled_since(old ledger) and only_moves(old ledger, ledger, kind)
  claim is_settled(ledger, kind)

  proof terms.openable_when_none(ledger.request.packs, ledger.packs_left, kind)
  if ledger.loose_left[kind] == 0 { return }

  claimants = List.filled_by(ledger.holdings.size, who => Claimant {
    need: ledger.request.recipients[who].needs[kind],
    sent: ledger.holdings[who].units[kind],
  })

  send_portions(edit ledger, kind, portions_of(ledger.loose_left[kind], claimants))
  prove if ledger.is_lacked(kind) { ledger.total_lack(kind) > 0 }
  prove if ledger.is_lacked(kind) { ledger.loose_left[kind] == 0 }
}

pub fn send_portions(edit ledger: Ledger, kind: Int, counts: [Count]) {
  proved require ledger.has_kind(kind) and counts.sum() <= ledger.loose_left[kind]
  proved require counts.size == ledger.holdings.size
  proved require every who, count in counts { count <= ledger.lack(who, kind) }
  claim never panics
  claim if (old ledger).has_no_spares() { ledger.has_no_spares() }
  claim if (old ledger).has_no_spare_loose() { ledger.has_no_spare_loose() }
  claim ledger.has_only_filled_since(old ledger) and only_moves(old ledger, ledger, kind)
  claim has_sent(old ledger, ledger, kind, counts)

  for recipient, count in counts {
    invariant ledger.has_only_filled_since(old ledger) and only_moves(old ledger, ledger, kind)
    invariant has_sent(old ledger, ledger, kind, counts[..recipient])

    if count > 0 { ledger.send_loose(recipient, kind, count) }
  }
}

// How many more units of a kind would each lower a recipient's penalty.
fn lack(ledger: Ledger, recipient: Int, kind: Int) -> Count {
  proved require ledger.has_recipient(recipient) and ledger.has_kind(kind)
  claim never panics
  claim result == ledger.lack(recipient, kind)

  need = ledger.request.recipients[recipient].needs[kind]
  if need.shortage_penalty == 0 { return 0 }
  max(still_needed(need) - ledger.holdings[recipient].units[kind], 0)
}

pub fn units_lacking(ledger: Ledger) -> List<Int> {
  claim never panics
  claim is_lacking(ledger, result)

  List.filled_by(ledger.loose_left.size, kind => total_lack(ledger, kind))
}

fn total_lack(ledger: Ledger, kind: Int) -> Int {
  proved require ledger.has_kind(kind)
  claim never panics
  claim result == ledger.total_lack(kind)

  var total = 0
  for recipient in 0..ledger.holdings.size {
    invariant total == range_list(0, recipient).sum(who => ledger.lack(who, kind))

    proof lack_is_modest(ledger, kind, recipient + 1)
    total += lack(ledger, recipient, kind)
  }

  total
}

// Opens packs until each kind has enough loose units for everyone, or no more can be had.
pub fn open_packs(edit ledger: Ledger) {
  claim terminates
  claim never panics
  claim ledger.has_only_filled_since(old ledger)
  claim every kind in 0..ledger.loose_left.size { has_opened_enough(ledger, kind) }

  lacking = units_lacking(ledger)
  for kind in 0..lacking.size {
    invariant is_lacking(ledger, lacking) and ledger.has_only_filled_since(old ledger)

    while ledger.loose_left[kind] < lacking[kind]
        and best_pack_to_open(ledger, kind, lacking) is some(pack) {
      decreases max(lacking[kind] - ledger.loose_left[kind], 0)
      invariant every done in 0..kind { has_opened_enough(ledger, done) }

      spec loose = ledger.loose_left[kind]
      ledger.open(pack, min(packs_to_fill(ledger, pack, kind, lacking), ledger.packs_left[pack]))

      // At least one pack with this kind in it was opened, which is why the loop ends.
      prove ledger.loose_left[kind] > loose
    }
  }
}

// How many packs of one type would fill a kind's whole shortage, whether or not they're in stock.
fn packs_to_fill(ledger: Ledger, pack: Int, kind: Int, lacking: [Int]) -> Count {
  (lacking[kind] - ledger.loose_left[kind]).ceil_div(ledger.request.packs[pack].contents[kind])
}

// Of the pack types that could supply a kind, the one that would waste least in filling its whole
// shortage, and among those the one with the most of that kind. A type is judged as if there were
// enough of it, or else it would look thrifty just for being nearly out of stock.
fn best_pack_to_open(ledger: Ledger, kind: Int, lacking: [Int]) -> Int? {
  proved require is_lacking(ledger, lacking)
  proved require ledger.has_kind(kind) and ledger.loose_left[kind] < lacking[kind]
  claim if result is some(pack) {
    is_best_to_open(ledger, kind, pack, ledger.packs_left.size)
  } else {
    terms.has_none_to_open(ledger.request.packs, ledger.packs_left, kind)
  }

  var best: Int? = none, best_cost = (i128(0), 0)
  for pack, pack_type in ledger.request.packs {
    invariant if best is some(so_far) {
      so_far < pack
        and is_best_to_open(ledger, kind, so_far, pack)
        and best_cost.0 == waste_of(ledger, so_far, kind)
        and best_cost.1 == -supply(ledger, so_far, kind)
    } else {
      terms.has_none_to_open(ledger.request.packs[..pack], ledger.packs_left, kind)
    }

    contents = pack_type.contents
    if pack_type.seal is :sealed_only or ledger.packs_left[pack] == 0 or contents[kind] == 0 {
      continue
    }

    count = packs_to_fill(ledger, pack, kind, lacking)
    cost = (leftovers(ledger, pack, count, lacking), -contents[kind])
    if best is none or cost < best_cost {
      best = pack
      best_cost = cost
    }
  }

  best
}

fn leftovers(ledger: Ledger, pack: Int, count: Count, lacking: [Int]) -> i128 {
  proved require ledger.has_pack(pack) and is_lacking(ledger, lacking)
  claim never panics
  claim result == unwanted_in(ledger, pack, count, ledger.loose_left.size)

  var total: i128 = 0
  for kind, units in ledger.request.packs[pack].contents {
    invariant 0 <= total <= ledger.request.packs[pack].contents[..kind].sum() * Int.max_value()

    total += max(i128(units) * count - max(lacking[kind] - ledger.loose_left[kind], 0), 0)
  }

  total
}

// A pack that's opened for one kind can also cover what an earlier one was opened for.
pub fn close_unused_packs(edit ledger: Ledger) {
  claim every pack in 0..ledger.opened.size { not could_stay_closed(ledger, pack) }
  claim ledger.has_only_filled_since(old ledger)
  claim every kind in 0..ledger.loose_left.size {
    ledger.obtainable(kind) == (old ledger).obtainable(kind)
  }

  for pack in 0..ledger.opened.size {
    invariant every done in 0..pack { not could_stay_closed(ledger, done) }

    contents = ledger.request.packs[pack].contents
    ledger.leave_closed(pack, packs_filled(ledger.loose_left, contents, ledger.opened[pack]))
  }
}

// How many packs of these contents some units would fill, up to a number of packs.
pub fn packs_filled(units: [Count], contents: [Count], most: Count) -> Count {
  proved require units.size == contents.size
  claim result <= most
  claim every kind, count in contents { count * result <= units[kind] }
  claim result == most or any kind, count in contents { units[kind] - count * result < count }

  var filled = most
  for kind, count in contents {
    if count > 0 { filled = min(filled, units[kind] / count) }
  }

  filled
}
