// Checks that the caller's records make sense together, and looks up the purposes that they name.

import ./input_rules
import ./purpose_tree { PurposeTree, is_at }
import ./records { Expense, Gift, Problem, Purpose }

pub type Books {
  pub readonly tree: PurposeTree,
  pub readonly gifts: [Gift],
  pub readonly expenses: [Expense],
  // Where each gift's purpose is in the tree.
  pub readonly gift_purposes: List<Size>,
  // Where each expense's purpose is in the tree.
  pub readonly expense_purposes: List<Size>,
}
  claim @gift_purposes.size == @gifts.size, @expense_purposes.size == @expenses.size
  claim every g in 0..@gifts.size { is_at(@tree.purposes, @gifts[g].purpose, @gift_purposes[g]) }
  claim every e in 0..@expenses.size {
    is_at(@tree.purposes, @expenses[e].purpose, @expense_purposes[e])
  }
  claim every gift in @gifts { not input_rules.ends_before_it_starts(gift) }
  claim not input_rules.is_too_large(@expenses)

pub fn Books.new(purposes: [Purpose], gifts: [Gift], expenses: [Expense]) -> Books fails Problem {
  claim if succeeds {
    result.tree.purposes == purposes and result.gifts == gifts and result.expenses == expenses
  }

  claim succeeds == input_rules.fit_together(purposes, gifts, expenses)
  claim if fails problem { input_rules.records_have(purposes, gifts, expenses, problem) }

  tree = PurposeTree(purposes)
  check_gifts(gifts)
  check_expenses(expenses)

  var gift_purposes = List<Size>(), expense_purposes = List<Size>()
  for gift in gifts {
    purpose = tree.find(gift.purpose) else fail :unknown_gift_purpose(gift.id, gift.purpose)
    gift_purposes.push(purpose)
  }

  for expense in expenses {
    purpose =
      tree.find(expense.purpose) else fail :unknown_expense_purpose(expense.id, expense.purpose)
    expense_purposes.push(purpose)
  }

  Books { tree, gifts, expenses, gift_purposes, expense_purposes }
}

// The same books, with gifts and expenses that differ only in their amounts. No expense may grow.
pub fn Books.with_amounts(self, gifts: [Gift], expenses: [Expense]) -> Books {
  proved require gifts.size == @gifts.size, expenses.size == @expenses.size
  proved require every g in 0..gifts.size {
    gifts[g] == Gift { ..@gifts[g], amount: gifts[g].amount }
  }

  proved require every e in 0..expenses.size {
    expenses[e].purpose == @expenses[e].purpose and expenses[e].amount <= @expenses[e].amount
  }

  claim result.tree.purposes == @tree.purposes, result.gifts == gifts, result.expenses == expenses
  claim never panics

  prove expenses.sum(expense => expense.amount) <= @expenses.sum(expense => expense.amount)
  Books { ..self, gifts, expenses }
}

fn check_gifts(gifts: [Gift]) fails Problem {
  claim if succeeds { input_rules.are_sound_gifts(gifts) }
  claim if fails problem { input_rules.gifts_have(gifts, problem) }

  var ids = Set<Text>()
  for at, gift in gifts {
    invariant every id in ids {
      any i in 0..at { gifts[i].id == id }
    }

    if ids.has(gift.id) { fail :duplicate_gift(gift.id) }
    ids.add(gift.id)

    if gift.first_day is some(first) and gift.last_day is some(last) and last < first {
      fail :ends_before_it_starts(gift.id)
    }
  }
}

// Every total in a plan is a part of the expenses' total, so they all fit if that one does.
fn check_expenses(expenses: [Expense]) fails Problem {
  claim if succeeds { input_rules.are_sound_expenses(expenses) }
  claim if fails problem { input_rules.expenses_have(expenses, problem) }

  var ids = Set<Text>(), total = 0
  for at, expense in expenses {
    invariant every i in 0..at { ids.has(expenses[i].id) }
    invariant every id in ids {
      any i in 0..at { expenses[i].id == id }
    }

    invariant total == expenses[..at].sum(earlier => earlier.amount)

    if ids.has(expense.id) { fail :duplicate_expense(expense.id) }
    ids.add(expense.id)
    total = total.checked_add(expense.amount) else fail :expenses_too_large
  }
}
