// What the caller gives: the stock, and who needs what.

// A number of units or packs, or a penalty for one unit.
pub type Count = Int where it >= 0

// The largest total that a request may have. It leaves an Int room to add a few such totals.
pub const max_total = 1_000_000_000_000_000_000

pub type Seal = sealed_only | may_open

// `contents` has the units of each kind in one pack, and `stock` is the number of packs.
pub data PackType { name: Text, contents: List<Count>, stock: Count, seal: Seal }

// What a recipient needs of one kind, and what each unit too few or too many costs it. `units` is
// the whole need, and `on_hand` is the units that it already has, which count toward that.
pub data Need { units: Count, shortage_penalty: Count, surplus_penalty: Count, on_hand: Count = 0 }

// `surplus_limit` is the most surplus units that it accepts, of all kinds together, or none if it
// accepts any number.
pub data Recipient { name: Text, needs: List<Need>, surplus_limit: Count? }

// A pack's contents, a recipient's needs and `loose` each have one item for each of the `kinds`, in
// the same order. `loose` is the units that are in stock outside any pack, and may be left out.
pub data Request {
  kinds: List<Text>,
  packs: List<PackType>,
  recipients: List<Recipient>,
  loose: List<Count> = [],
}

// When the packs that may be opened are opened. It's given beside a Request and not in it, since a
// new field would stop a caller's pattern for a Request from building.
pub type Opening = last_resort | to_fit

// Why a request was refused. A Text is the name of the pack type or the recipient that's at fault.
// `penalty_too_large` also stands for units on hand that make a surplus too large to report, since
// a new case would stop a caller's `match` from building.
pub type Problem =
  | contents_mismatch(Text)
  | needs_mismatch(Text)
  | loose_mismatch
  | pack_too_large(Text)
  | stock_too_large
  | needs_too_large
  | penalty_too_large(Text)

Problem is Shown {
  fn text(self) -> Text {
    match self {
      :contents_mismatch(pack) => "pack {pack} has to give one count for each kind"
      :needs_mismatch(recipient) => "recipient {recipient} has to give one need for each kind"
      :loose_mismatch => "the loose stock has to be empty, or give one count for each kind"
      :pack_too_large(pack) => "pack {pack} holds more than 10^18 units"
      :stock_too_large => "the stock has more than 10^18 units"
      :needs_too_large => "the recipients need more than 10^18 units"
      :penalty_too_large(recipient) =>
        "recipient {recipient}'s penalty or surplus could be more than 10^18"
    }
  }
}

// Makes a recipient whose penalties are the same for every kind.
pub fn Recipient.new(
  name: Str,
  needs: [Count],
  shortage_penalty: Count,
  surplus_penalty: Count,
  surplus_limit: Count? = none,
) -> Recipient {
  Recipient {
    name,
    needs: needs.map(units => Need { units, shortage_penalty, surplus_penalty }),
    surplus_limit,
  }
}

// These two are a recipient's shortage and surplus of a kind if it's sent nothing.
pub fn still_needed(need: Need) -> Count { max(need.units - need.on_hand, 0) }

pub fn surplus_on_hand(need: Need) -> Count { max(need.on_hand - need.units, 0) }

// Whether each list that goes by kind has an item for every kind.
pub spec fn Request.is_aligned(self) -> Bool {
  (every pack in @packs { pack.contents.size == @kinds.size })
    and (every recipient in @recipients { recipient.needs.size == @kinds.size })
    and (@loose.size == 0 or @loose.size == @kinds.size)
}

// Units on hand play no part in these totals.
pub spec fn Request.has_small_totals(self) -> Bool {
  is_stock_small_enough(self) and are_needs_small_enough(@recipients)
}

pub spec fn Request.is_small_enough(self) -> Bool {
  @has_small_totals()
    and every recipient in @recipients { least_penalty(recipient.needs) <= Int.max_value() }
}

spec fn is_stock_small_enough(request: Request) -> Bool {
  request.loose.sum() + units_in(request.packs) <= max_total
    and every pack in request.packs { pack.contents.sum() <= max_total }
}

spec fn are_needs_small_enough(recipients: [Recipient]) -> Bool {
  units_needed(recipients) <= max_total
    and every recipient in recipients { worst_penalty(recipient.needs) <= max_total }
}

spec fn units_in(packs: [PackType]) -> Int { packs.sum(pack => pack.contents.sum() * pack.stock) }

spec fn units_needed(recipients: [Recipient]) -> Int {
  recipients.sum(recipient => recipient.needs.sum(need => need.units))
}

// A recipient's penalty if it had no units at all.
pub spec fn worst_penalty(needs: [Need]) -> Int {
  needs.sum(need => need.units * need.shortage_penalty)
}

// The penalty for a recipient's surplus on hand, which no shipment can lower.
pub spec fn least_penalty(needs: [Need]) -> Int {
  needs.sum(need => max(need.on_hand - need.units, 0) * need.surplus_penalty)
}

// Refuses a request whose lists don't line up, or whose totals could overflow.
pub fn check(request: Request) fails Problem {
  claim succeeds == (request.is_aligned() and request.is_small_enough())

  check_alignment(request)
  check_stock(request)
  check_needs(request.recipients)
  for recipient in request.recipients { check_surplus_on_hand(recipient) }
}

fn check_alignment(request: Request) fails Problem {
  claim succeeds == request.is_aligned()

  kinds = request.kinds.size
  for pack in request.packs {
    if pack.contents.size != kinds { fail :contents_mismatch(pack.name) }
  }

  for recipient in request.recipients {
    if recipient.needs.size != kinds { fail :needs_mismatch(recipient.name) }
  }

  if not request.loose.is_empty() and request.loose.size != kinds { fail :loose_mismatch }
}

fn check_stock(request: Request) fails Problem {
  claim succeeds == is_stock_small_enough(request)

  var stock = total_of(request.loose) else fail :stock_too_large
  for index, pack in request.packs {
    invariant stock == request.loose.sum() + units_in(request.packs[..index]) and stock <= max_total

    units = total_of(pack.contents) else fail :pack_too_large(pack.name)
    stock = add_to_total(stock, units, pack.stock) else fail :stock_too_large
  }
}

// But for a surplus on hand, no recipient's penalty ever goes above the one for having nothing.
fn check_needs(recipients: [Recipient]) fails Problem {
  claim succeeds == are_needs_small_enough(recipients)

  var units = 0
  for index, recipient in recipients {
    var penalty = 0
    for kind, need in recipient.needs {
      invariant penalty == worst_penalty(recipient.needs[..kind]) and penalty <= max_total
      invariant units
          == units_needed(recipients[..index]) + recipient.needs[..kind].sum(each => each.units)
        and units <= max_total

      units = add_to_total(units, need.units) else fail :needs_too_large
      penalty = add_to_total(penalty, need.units, need.shortage_penalty)
        else fail :penalty_too_large(recipient.name)
    }
  }
}

// No plan could report a penalty that doesn't fit in an Int, and working one out could overflow.
fn check_surplus_on_hand(recipient: Recipient) fails Problem {
  claim succeeds == (least_penalty(recipient.needs) <= Int.max_value())

  var penalty = 0
  for kind, need in recipient.needs {
    invariant penalty == least_penalty(recipient.needs[..kind])

    penalty = Int.of(i128(surplus_on_hand(need)) * need.surplus_penalty + penalty)
      else fail :penalty_too_large(recipient.name)
  }
}

fn total_of(counts: [Count]) -> Count? {
  claim if result is some(total) {
    total == counts.sum() and total <= max_total
  } else {
    counts.sum() > max_total
  }

  var total = 0
  for count in counts { total = try add_to_total(total, count) }
  total
}

// Returns none if the sum is over max_total.
fn add_to_total(total: Count, count: Count, times: Count = 1) -> Count? {
  sum = i128(count) * times + total
  if sum <= max_total { Count(sum) } else { none }
}
