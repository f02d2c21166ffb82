// Matches expenses to gifts that were given for particular purposes.

import ./books { Books }
import ./eligibility { Eligibility }
import ./funding { Funding }
import ./plan { Plan }
import ./priority
import ./records { Expense, Gift, Problem, Purpose }

// Finds which gifts should cover which expenses. It keeps nothing between calls.
export fn allocate(purposes: [Purpose], gifts: [Gift], expenses: [Expense]) -> Plan fails Problem {
  books = Books(purposes, gifts, expenses)
  eligibility = Eligibility(books)
  var funding = Funding(books)
  for gift in priority.most_urgent_first(books) {
    for expense in eligibility.expenses(gift) {
      wanted = min(funding.unfunded[expense], funding.room(books, gift, expense))
      amount = min(funding.unspent[gift], wanted)
      if amount > 0 { funding.pay(gift, expense, amount) }
    }
  }

  funding.to_plan(books)
}
