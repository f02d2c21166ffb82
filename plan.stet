// What the bookkeeping program gets back.

import ./records { Cents }

// Which gifts cover which costs.
pub data Plan {
  // A report for each gift, in the order that the gifts were passed.
  gifts: List<GiftReport>,
  // What general funds pay of each expense, in the order that the expenses were passed.
  general: List<Cents>,
  // What general funds pay in all.
  general_total: Cents,
}

// What became of one gift.
pub data GiftReport {
  id: Text,
  spent: Cents,
  unspent: Cents,
  // One for each expense that the gift pays toward, in the order that the expenses were passed.
  payments: List<Payment>,
}

// What a gift pays toward one expense.
pub data Payment {
  // The expense's position in the list that was passed, counting from 0.
  expense: Size,
  amount: Cents,
}

// A year whose first months are closed.
pub data Closing {
  // The whole year, with each closed expense funded as it was booked.
  plan: Plan,
  // One for each gift, in the order that the gifts were passed.
  gifts: List<GiftClosing>,
  // The smallest changes to the booked payments that would make the year as good as a fresh plan,
  // in the order of the expenses and then of the gifts. They're advice, and aren't in `plan`.
  corrections: List<Correction>,
  // How much less general money the year would use with all of the corrections booked.
  freed: Cents,
}

// Where one gift stands on the closing day.
pub data GiftClosing {
  id: Text,
  // The part of its report's `spent` that's for closed expenses.
  spent_on_closed: Cents,
  // All of its report's `unspent` if its last day is on or before the closing day, or else zero.
  lapsed: Cents,
}

// A change to what the gift with one id pays toward the closed expense with another.
pub data Correction {
  gift: Text,
  expense: Text,
  // The cents to add to that payment, or if it's negative, to take off.
  change: Int,
}
