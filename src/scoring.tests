const nothing = [0, 0]

fn school(surplus_limit: Int? = none) -> Recipient {
  pens = Need { units: 4, shortage_penalty: 5, surplus_penalty: 1 }
  books = Need { units: 2, shortage_penalty: 7, surplus_penalty: 3 }
  Recipient { name: "school", needs: [pens, books], surplus_limit }
}

fn gain_for(recipient: Recipient, units: [Int], given_back: [Int], taken: [Int]) -> i128? {
  gain(recipient, room_of(recipient), units, given_back, taken)
}

test "each kind's shortage and surplus has its own penalty" {
  expect penalty(school().needs, [0, 0]) == 4 * 5 + 2 * 7
  expect penalty(school().needs, [4, 2]) == 0
  expect penalty(school().needs, [6, 1]) == 2 * 1 + 1 * 7
  expect penalty(school().needs, [3, 4]) == 1 * 5 + 2 * 3
}

test "a gain weighs the shortage that's filled against the surplus that's made" {
  expect gain_for(school(), [3, 2], nothing, [1, 1]) == 5 - 3
  expect gain_for(school(), [3, 2], nothing, [1, 2]) == 5 - 6
  expect gain_for(school(), [6, 0], [3, 0], [1, 2]) == 2 + 14
}

test "the surplus limit is on all kinds together, and may be reached" {
  expect gain_for(school(3), [5, 0], nothing, [1, 3]) is not none
  expect gain_for(school(2), [5, 0], nothing, [1, 3]) is none
  expect gain_for(school(2), [5, 0], [1, 0], [1, 3]) is not none
}

test "the smaller share goes first, and a surplus doesn't count toward it" {
  needs = school().needs
  expect goes_before(Turn(1, needs, [0, 99]), Turn(0, needs, [3, 0]))

  // One pen is 5 in 34 of the school's need.
  large = Recipient("large", [680, 0], 1, 1).needs
  expect goes_before(Turn(1, large, [99, 0]), Turn(0, needs, [1, 0]))
  expect goes_before(Turn(1, needs, [1, 0]), Turn(0, large, [101, 0]))
}

test "a tie goes to the higher penalty, and then to the first listed" {
  needs = school().needs
  expect goes_before(
    Turn(1, Recipient("large", [680, 0], 1, 1).needs, [100, 0]),
    Turn(0, needs, [1, 0]),
  )
  expect goes_before(Turn(0, needs, [1, 0]), Turn(1, needs, [1, 0]))
  expect not goes_before(Turn(1, needs, [1, 0]), Turn(0, needs, [1, 0]))
}

test "a recipient that pays to lack nothing counts as fully covered" {
  content = each(Recipient("content", [0, 0], 1, 1), Recipient("easygoing", [7, 20], 0, 1)).needs
  expect goes_before(Turn(1, school().needs, [4, 1]), Turn(0, content, [0, 0]))
  expect not goes_before(Turn(0, content, [0, 9]), Turn(1, school().needs, [4, 1]))
}
