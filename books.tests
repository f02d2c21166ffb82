import ./samples { church, day, expense, gift }

test "each record's purpose is found" {
  gifts = [gift("ann", "camp", 1), gift("bo", "building", 1)]
  expenses = [expense("slates", "roof", 1)]
  books = Books(church, gifts, expenses)
  expect books.gift_purposes == [4, 0] and books.expense_purposes == [1]
}

test "a misspelled purpose is refused, and not left to general funds" {
  expect Books(church, [gift("ann", "rooof", 1)], []) fails :unknown_gift_purpose("ann", "rooof")
  expect Books(church, [], [expense("tar", "Roof", 1)]) fails :unknown_expense_purpose(
    "tar",
    "Roof",
  )
}

test "a record that's listed twice is refused, since it would count twice" {
  ann = gift("ann", "roof", 1)
  tar = expense("tar", "roof", 1)
  expect Books(church, [ann, gift("bo", "roof", 1), ann], []) fails :duplicate_gift("ann")
  expect Books(church, [], [tar, expense("nails", "roof", 1), tar]) fails :duplicate_expense("tar")

  // Gifts and expenses may be numbered separately.
  _ = Books(church, [gift("1", "roof", 1)], [expense("1", "roof", 1)])
}

test "a gift may be for a single day, but no less" {
  one_day = Gift { ..gift("ann", "roof", 1), first_day: day(6, 2), last_day: day(6, 2) }
  _ = Books(church, [one_day], [])
  expect Books(church, [Gift { ..one_day, last_day: day(6, 1) }], []) fails :ends_before_it_starts(
    "ann"
  )
}

test "the expenses may add up to the largest Int, but no more" {
  huge = expense("dome", "roof", Int.max_value() - 1)
  _ = Books(church, [], [huge, expense("tar", "roof", 1)])
  expect Books(church, [], [huge, expense("tar", "roof", 2)]) fails :expenses_too_large
}

test "each problem's message names the record, and says what's wrong with it" {
  expect "{Problem.duplicate_purpose("roof")}" == `the purpose "roof" is listed twice`
  expect "{Problem.unknown_parent("roof", "hall")}"
    == `the purpose "roof" is a part of "hall", which isn't listed`
  expect "{Problem.circular_purpose("roof")}" == `the purpose "roof" is a part of itself`
  expect "{Problem.duplicate_gift("ann")}" == `the gift "ann" is listed twice`
  expect "{Problem.unknown_gift_purpose("ann", "hall")}"
    == `the gift "ann" is for "hall", which isn't a listed purpose`
  expect "{Problem.ends_before_it_starts("ann")}"
    == `the gift "ann" has its last day before its first`
  expect "{Problem.duplicate_expense("tar")}" == `the expense "tar" is listed twice`
  expect "{Problem.unknown_expense_purpose("tar", "hall")}"
    == `the expense "tar" is for "hall", which isn't a listed purpose`
  expect "{Problem.expenses_too_large}"
    == "the expenses add up to more cents than a 64-bit number holds"
}
