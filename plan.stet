// What the bookkeeping program gets back.

import ./records { Cents }

// Which gifts cover which costs.
pub data Plan {
  // A report for each gift, in the order that the gifts were passed.
  gifts: List<GiftReport>,
  // What general funds pay of each expense, in the order that the expenses were passed.
  general: List<Cents>,
  // What general funds pay in all.
  general_total: Cents,
}

// What became of one gift.
pub data GiftReport {
  id: Text,
  spent: Cents,
  unspent: Cents,
  // One for each expense that the gift pays toward, in the order that the expenses were passed.
  payments: List<Payment>,
}

// What a gift pays toward one expense.
pub data Payment {
  // The expense's position in the list that was passed, counting from 0.
  expense: Size,
  amount: Cents,
}
