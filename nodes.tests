import ./records { Gift }
import ./samples { church, day, gift, slates_and_pump }

fn nodes_as_of(closing_day: Date) -> Nodes {
  gifts = [
    Gift { ..gift("ann", "roof", 1), last_day: day(4, 30) },
    gift("bo", "roof", 1),
    Gift { ..gift("cy", "roof", 1), last_day: day(3, 31) },
  ]

  expenses = slates_and_pump()
  Nodes(Books(church, gifts, expenses), closing_day)
}

test "gifts share their deadline's node once they've both expired" {
  (closing_day, expected) = each((day(4, 29), [3, 4, 5]), (day(4, 30), [3, 4, 3]))
  nodes = nodes_as_of(closing_day)
  for g, node in expected { expect nodes.deadline_of(g) == node }
}

test "only a link from a gift to an expense stands for a payment" {
  nodes = nodes_as_of(day(1, 31))
  (g, e) = (each(0..3), each(0..2))
  expect nodes.gift_and_expense(nodes.gift(g), nodes.expense(e)) == (g, e)
  expect nodes.gift_and_expense(nodes.deadline_of(g), nodes.gift(g)) is none
  expect nodes.gift_and_expense(nodes.expense(e), nodes.funded) is none
}
