// Runs the search, and checks its plan. The check is proved always to pass. It's kept as a second
// guard, whose own proof doesn't depend on the search's.
//
// This can't be in search.stet, which test/failed_check.sh replaces to make the check fail.

import ./books { Books }
import ./plan { Plan }
import ./rules
import ./search

pub fn best_plan(books: Books) -> Plan {
  claim rules.is_valid(books.tree.purposes, books.gifts, books.expenses, result)
  claim every report in result.gifts { rules.is_tidy(report) }
  claim rules.is_cheapest(books.tree.purposes, books.gifts, books.expenses, result)
  claim rules.favors_expiring(books.tree.purposes, books.gifts, books.expenses, result)
  claim never panics
  claim terminates

  (plan, certificate) = search.best_plan(books)
  if not certificate.certifies(books, plan) { panic("the search made a plan that breaks a rule") }
  plan
}
