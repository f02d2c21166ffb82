// Which records have to be accepted, and what each refusal has to mean. Only claims use these.

import ./records { Expense, Gift, Problem, Purpose }
import ./rules

pub spec fn is_listed(purposes: [Purpose], name: Str) -> Bool {
  any purpose in purposes { purpose.name == name }
}

// Whether going from parent to parent leads back to this purpose.
pub spec fn is_circular(purposes: [Purpose], purpose: Purpose) -> Bool {
  purpose.parent is some(parent) and rules.is_part_of(purposes, parent, purpose.name, purposes.size)
}

pub spec fn form_a_tree(purposes: [Purpose]) -> Bool {
  (every j in 0..purposes.size {
    every i in 0..j { purposes[i].name != purposes[j].name }
  })
    and (every purpose in purposes {
      if purpose.parent is some(parent) { is_listed(purposes, parent) }
    })
    and every purpose in purposes { not is_circular(purposes, purpose) }
}

pub spec fn ends_before_it_starts(gift: Gift) -> Bool {
  gift.first_day is some(first) and gift.last_day is some(last) and last < first
}

pub spec fn is_too_large(expenses: [Expense]) -> Bool {
  expenses.sum(expense => expense.amount) >= 1 << 63
}

pub spec fn are_sound_gifts(gifts: [Gift]) -> Bool {
  (every j in 0..gifts.size {
    every i in 0..j { gifts[i].id != gifts[j].id }
  }) and every gift in gifts { not ends_before_it_starts(gift) }
}

pub spec fn are_sound_expenses(expenses: [Expense]) -> Bool {
  (every j in 0..expenses.size {
    every i in 0..j { expenses[i].id != expenses[j].id }
  }) and not is_too_large(expenses)
}

pub spec fn fit_together(purposes: [Purpose], gifts: [Gift], expenses: [Expense]) -> Bool {
  form_a_tree(purposes)
    and are_sound_gifts(gifts)
    and are_sound_expenses(expenses)
    and (every gift in gifts { is_listed(purposes, gift.purpose) })
    and every expense in expenses { is_listed(purposes, expense.purpose) }
}

// Whether the records really have this problem, in the one that it names.
pub spec fn records_have(
  purposes: [Purpose],
  gifts: [Gift],
  expenses: [Expense],
  problem: Problem,
) -> Bool {
  match problem {
    :unknown_gift_purpose(id, purpose) => not is_listed(purposes, purpose)
      and any gift in gifts { gift.id == id and gift.purpose == purpose }
    :unknown_expense_purpose(id, purpose) => not is_listed(purposes, purpose)
      and any expense in expenses { expense.id == id and expense.purpose == purpose }
    else => purposes_have(purposes, problem)
      or gifts_have(gifts, problem)
      or expenses_have(expenses, problem)
  }
}

pub spec fn purposes_have(purposes: [Purpose], problem: Problem) -> Bool {
  match problem {
    :duplicate_purpose(name) => any j in 0..purposes.size {
      purposes[j].name == name and any i in 0..j { purposes[i].name == name }
    }
    :unknown_parent(name, parent) => not is_listed(purposes, parent) and any purpose in purposes {
      purpose.name == name and purpose.parent is some(named) and named == parent
    }
    :circular_purpose(name) => any purpose in purposes {
      purpose.name == name and is_circular(purposes, purpose)
    }
    else => false
  }
}

pub spec fn gifts_have(gifts: [Gift], problem: Problem) -> Bool {
  match problem {
    :duplicate_gift(id) => any j in 0..gifts.size {
      gifts[j].id == id and any i in 0..j { gifts[i].id == id }
    }
    :ends_before_it_starts(id) => any gift in gifts {
      gift.id == id and ends_before_it_starts(gift)
    }
    else => false
  }
}

pub spec fn expenses_have(expenses: [Expense], problem: Problem) -> Bool {
  match problem {
    :duplicate_expense(id) => any j in 0..expenses.size {
      expenses[j].id == id and any i in 0..j { expenses[i].id == id }
    }
    :expenses_too_large => is_too_large(expenses)
    else => false
  }
}
