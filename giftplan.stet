// Matches expenses to gifts that were given for particular purposes.

import ./books { Books }
import ./plan { Plan }
import ./records { Expense, Gift, Problem, Purpose }
import ./search

// Finds which gifts should cover which expenses. The plan uses the least general money that the
// gifts' conditions allow, and favors the gifts that expire soonest. Nothing is kept between calls.
export fn allocate(purposes: [Purpose], gifts: [Gift], expenses: [Expense]) -> Plan fails Problem {
  books = Books(purposes, gifts, expenses)
  search.fund(books).to_plan(books)
}
