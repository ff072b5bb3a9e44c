fn two_kinds(packs: [PackType], recipients: [Recipient], loose: [Count] = []) -> Request {
  Request { kinds: ["S", "M"], packs, recipients, loose }
}

fn carton(contents: [Count], stock: Count) -> PackType {
  PackType { name: "carton", contents, stock, seal: :may_open }
}

test "a request whose lists line up is accepted, even an empty one" {
  expect check(two_kinds([carton([1, 2], 3)], [Recipient("Ann", [4, 5], 2, 1)], [0, 1])) succeeds
  expect check(Request { kinds: [], packs: [], recipients: [] }) succeeds
}

test "a list that's too short or too long is refused" {
  counts = List.filled(each(1, 3), Count(1))
  expect check(two_kinds([carton(counts, 1)], [])) fails :contents_mismatch("carton")
  expect check(two_kinds([], [Recipient("Ann", counts, 1, 1)])) fails :needs_mismatch("Ann")
  expect check(two_kinds([], [], counts)) fails :loose_mismatch
}

// The claims use this constant too, so they'd follow a slip in it.
expect max_total == 10.pow(18)

test "the stock may reach the largest total, and not pass it" {
  full = carton([1, 9], max_total / 10)
  expect check(two_kinds([full], [])) succeeds
  expect check(two_kinds([full], [], [0, 1])) fails :stock_too_large
  expect check(two_kinds([], [], [max_total, 1])) fails :stock_too_large
  expect check(two_kinds([full, carton([1, 0], 1)], [])) fails :stock_too_large
  expect check(two_kinds([carton([9, 9], Int.max_value())], [])) fails :stock_too_large
  expect check(two_kinds([carton([max_total, 1], 0)], [])) fails :pack_too_large("carton")
}

test "needs and penalties may reach the largest total, and not pass it" {
  half = Recipient("Ann", [max_total / 2, 0], 2, Int.max_value())
  expect check(two_kinds([], [half, half])) succeeds
  expect check(two_kinds([], [half, half, Recipient("Bo", [0, 1], 0, 0)])) fails :needs_too_large

  costly = Recipient("Cy", [max_total / 2, 1], 2, 0)
  expect check(two_kinds([], [costly])) fails :penalty_too_large("Cy")
}

fn message(problem: Problem) -> Text { "{problem}" }

test message {
  :contents_mismatch("box") => "pack box has to give one count for each kind"
  :needs_mismatch("Ann")    => "recipient Ann has to give one need for each kind"
  :loose_mismatch           => "the loose stock has to be empty, or give one count for each kind"
  :pack_too_large("box")    => "pack box holds more than 10^18 units"
  :stock_too_large          => "the stock has more than 10^18 units"
  :needs_too_large          => "the recipients need more than 10^18 units"
  :penalty_too_large("Ann") => "recipient Ann's penalty or surplus could be more than 10^18"
}
