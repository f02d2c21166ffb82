// What the bookkeeping program passes in.

import time { Date }

// An amount of money.
pub type Cents = Int where it >= 0, "an amount can't be negative"

// A date that the caller passes. A year such as 26 was mistyped, and would come before any gift's
// last day.
pub type Day = Date where it.year >= 1000, "a year can't be below 1000"

// Something that money can be given for, such as "roof", which is a part of "building".
pub data Purpose {
  name: Text,
  // The purpose that this is a part of. There may be several at the top, which have none.
  parent: Text? = none,
}

// A fraction from 0 to 1, such as 1/2 or 35/100.
pub data Share { numerator: Int, denominator: Int }
  where denominator > 0 and 0 <= numerator <= denominator, "a share has to be from 0 to 1"

// Money that was given on conditions.
pub data Gift {
  id: Text,
  // It may pay for this purpose, and for any part of it.
  purpose: Text,
  // How much of it there is to spend.
  amount: Cents,
  // The date of the earliest expense that it may pay for, or none if there's no limit.
  first_day: Day? = none,
  // The date of the latest expense that it may pay for, or none if it never expires.
  last_day: Day? = none,
  // The most that it may pay of any one expense.
  share: Share = Share { numerator: 1, denominator: 1 },
}

// A cost that has to be funded.
pub data Expense {
  id: Text,
  purpose: Text,
  date: Day,
  amount: Cents,
  // The day when it was entered in the books. If that's after its date, the bill is late, and stays
  // open until its entry day is closed. A gift's first and last days still go by `date`.
  entry_day: Day? = none,
}

// Why the input was refused. A case names the record that needs correcting.
pub type Problem =
  | duplicate_purpose(Text)
  | unknown_parent(purpose: Text, parent: Text)
  | circular_purpose(Text)
  | duplicate_gift(Text)
  | unknown_gift_purpose(gift: Text, purpose: Text)
  | ends_before_it_starts(Text)
  | duplicate_expense(Text)
  | unknown_expense_purpose(expense: Text, purpose: Text)
  | expenses_too_large

Problem is Shown {
  fn text(self) -> Text {
    match self {
      :duplicate_purpose(name) => "the purpose \"{name}\" is listed twice"
      :unknown_parent(purpose, parent) =>
        "the purpose \"{purpose}\" is a part of \"{parent}\", which isn't listed"
      :circular_purpose(name) => "the purpose \"{name}\" is a part of itself"
      :duplicate_gift(id) => "the gift \"{id}\" is listed twice"
      :unknown_gift_purpose(gift, purpose) =>
        "the gift \"{gift}\" is for \"{purpose}\", which isn't a listed purpose"
      :ends_before_it_starts(id) => "the gift \"{id}\" has its last day before its first"
      :duplicate_expense(id) => "the expense \"{id}\" is listed twice"
      :unknown_expense_purpose(expense, purpose) =>
        "the expense \"{expense}\" is for \"{purpose}\", which isn't a listed purpose"
      :expenses_too_large => "the expenses add up to more cents than a 64-bit number holds"
    }
  }
}

// A payment that's already in the books, from the gift with one id toward the expense with another.
pub data Booking { gift: Text, expense: Text, amount: Cents }

// Why the booked payments were refused. A case names the ids that are at fault.
pub type BookingProblem =
  | unknown_gift(gift: Text, expense: Text)
  | unknown_expense(gift: Text, expense: Text)
  | not_closed(gift: Text, expense: Text)
  | booked_twice(gift: Text, expense: Text)
  | outside_purpose(gift: Text, expense: Text)
  | outside_dates(gift: Text, expense: Text)
  // `most` is the most that the gift's share lets it pay toward that expense.
  | above_share(gift: Text, expense: Text, most: Cents)
  | more_than_gift(Text)
  | more_than_expense(Text)

BookingProblem is Shown {
  fn text(self) -> Text {
    match self {
      :unknown_gift(gift, expense) => "{payment(gift, expense)} is from a gift that isn't listed"
      :unknown_expense(gift, expense) =>
        "{payment(gift, expense)} is for an expense that isn't listed"
      :not_closed(gift, expense) => "{payment(gift, expense)} is for an expense that isn't closed"
      :booked_twice(gift, expense) => "{payment(gift, expense)} is booked twice"
      :outside_purpose(gift, expense) => "{payment(gift, expense)} is outside the gift's purpose"
      :outside_dates(gift, expense) => "{payment(gift, expense)} is outside the gift's dates"
      :above_share(gift, expense, most) =>
        "{payment(gift, expense)} is above the gift's share, which is at most {dollars(most)}"
      :more_than_gift(id) => "the payments from \"{id}\" add up to more than the gift"
      :more_than_expense(id) => "the payments toward \"{id}\" add up to more than the expense"
    }
  }
}

fn payment(gift: Str, expense: Str) -> Text { "the payment from \"{gift}\" toward \"{expense}\"" }

fn dollars(cents: Cents) -> Text { "${cents / 100}.{(cents % 100).zero_pad(2)}" }
