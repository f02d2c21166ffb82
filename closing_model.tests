// Compares close_books with slow models of the rules in README.md. They share no code with it, but
// take the plan for a year with nothing closed from `allocate`, which model.tests checks.

import random
import time { Date }
import ./giftplan { close_books }
import ./model { Year, checked_spending, limit, random_year }
import ./plan { Closing, Plan }
import ./records { Booking, Expense, Gift }
import ./samples { booking, day }

// `booked` has a row for each gift, and a column for each expense.
data Ledger { year: Year, closing_day: Date, booked: List<List<Int>> }

// The day that decides which month an expense is closed with.
fn day_in_books(expense: Expense) -> Date { max(expense.date, expense.entry_day else expense.date) }

fn Ledger.is_closed(self, e: Size) -> Bool { day_in_books(@year.expenses[e]) <= @closing_day }

// Lists the payments in a drawn order, along with some of zero.
fn Ledger.close(self, edit rng: random.Rng) -> Closing {
  var bookings = List<Booking>()
  for g, row in @booked {
    for e, cents in row {
      if cents != 0 or (@is_closed(e) and rng.below(8) == 0) {
        bookings.push(booking("{g}", "{e}", cents))
      }
    }
  }

  rng.shuffle(edit bookings)
  close_books(@year.purposes, @year.gifts, @year.expenses, @closing_day, bookings)
}

// The treasurer books anything from nothing to all that's allowed, with no plan in mind.
fn random_ledger(edit rng: random.Rng, gift_count: Size, expense_count: Size, most: Int) -> Ledger {
  year = random_year(edit rng, gift_count, expense_count, most)
  closing_day = day(1 + rng.below(9), 14 + rng.below(3))
  var booked = List.filled(gift_count, List.filled(expense_count, 0))
  for _ in 0..rng.below(3 * gift_count * expense_count) {
    (g, e) = (rng.below(gift_count), rng.below(expense_count))
    if day_in_books(year.expenses[e]) > closing_day { continue }
    left = min(
      year.gifts[g].amount - booked[g].sum(),
      year.expenses[e].amount - booked.sum(row => row[e]),
    )
    room = min(left, limit(year.gifts[g], year.expenses[e]) - booked[g][e])
    booked[g][e] += if rng.below(2) == 0 { room } else { rng.below(room + 1) }
  }

  Ledger { year, closing_day, booked }
}

fn as_table(plan: Plan) -> List<List<Int>> {
  plan.gifts.map(report => {
    var row = List.filled(plan.general.size, 0)
    for payment in report.payments { row[payment.expense] = payment.amount }
    row
  })
}

// A drawn gift expires on the 15th of a month up to November, if at all. Those that have expired by
// the closing day all count as expiring in month 0.
fn Ledger.expiry_month(self, gift: Gift) -> Int {
  last = gift.last_day else return 12
  if last <= @closing_day { 0 } else { last.month }
}

// What's spent of the gifts that have expired by each month. The last is of all the gifts.
fn Ledger.spent_by_month(self, paid: [List<Int>]) -> List<Int> {
  var totals = List.filled(13, 0)
  for g, gift in @year.gifts {
    for month in @expiry_month(gift)..=12 { totals[month] += paid[g].sum() }
  }

  totals
}

fn size_of(closing: Closing) -> Int {
  closing.corrections.sum(correction => correction.change.abs())
}

test "closed expenses are as booked, and the others as allocate plans them alone" (seed: u64) {
  var rng = random.new(seed)
  (gift_count, expense_count) = (1 + rng.below(20), 1 + rng.below(60))
  ledger = random_ledger(edit rng, gift_count, expense_count, 20)
  closing = ledger.close(edit rng)
  _ = checked_spending(ledger.year, closing.plan)

  open = List<Size>.filled_by(expense_count, e => e).filter(e => not ledger.is_closed(e))
  var rest = Year { ..ledger.year, expenses: open.map(e => ledger.year.expenses[e]) }
  for g, row in ledger.booked { rest.gifts[g].amount -= row.sum() }
  var expected = copy ledger.booked
  for g, row in as_table(rest.plan()) {
    for at, e in open { expected[g][e] = row[at] }
  }

  expect as_table(closing.plan) == expected
  for g, gift in ledger.year.gifts {
    has_expired = (gift.last_day else day(12, 31)) <= ledger.closing_day
    expect closing.gifts[g].id == gift.id
    expect closing.gifts[g].spent_on_closed == ledger.booked[g].sum()
    expect closing.gifts[g].lapsed == if has_expired { gift.amount - expected[g].sum() } else { 0 }
  }
}

test "booked corrections are accepted, and make the year as good as a fresh plan" (seed: u64) {
  var rng = random.new(seed)
  (gift_count, expense_count) = (1 + rng.below(30), 1 + rng.below(80))

  // With the last of these, the expenses may add up to nearly the most that's accepted.
  most = [3, 1_000, 1_000_000_000_000, Int.max_value() / max(expense_count, 4)][rng.below(4)]
  var ledger = random_ledger(edit rng, gift_count, expense_count, most)
  before = ledger.close(edit rng)
  expect ledger.close(edit rng) == before

  var previous = (-1, -1)
  for correction in before.corrections {
    (e, g) = (correction.expense.to_int() else never, correction.gift.to_int() else never)
    expect previous < (e, g) and correction.change != 0 and ledger.is_closed(e)
    ledger.booked[g][e] += correction.change
    previous = (e, g)
  }

  after = ledger.close(edit rng)
  expect ledger.spent_by_month(as_table(after.plan))
    == ledger.spent_by_month(as_table(ledger.year.plan()))
  expect before.freed == before.plan.general_total - after.plan.general_total
  expect after.corrections == [] and after.freed == 0

  // There are corrections just when booking them gains something.
  expect (before.corrections == [])
    == (ledger.spent_by_month(as_table(before.plan)) == ledger.spent_by_month(as_table(after.plan)))
}

test "an entry day changes nothing, unless it keeps its bill open" (seed: u64) {
  var rng = random.new(seed)
  (gift_count, expense_count) = (1 + rng.below(20), 1 + rng.below(60))
  ledger = random_ledger(edit rng, gift_count, expense_count, 20)
  var plain = copy ledger
  for edit expense in plain.year.expenses {
    if expense.entry_day is some(entered) and not expense.date <= ledger.closing_day < entered {
      expense.entry_day = none
    }
  }

  expect plain.close(edit rng) == ledger.close(edit rng)
}

// Tries every amount for each pair from this one on. Returns the least change to what's booked, of
// any plan that spends as much as `goal` by each month.
fn least_change(ledger: Ledger, goal: [Int], pair: Int, edit paid: List<List<Int>>) -> Int? {
  year = ledger.year
  if pair == year.gifts.size * year.expenses.size {
    for month, spent in ledger.spent_by_month(paid) {
      if spent < goal[month] { return none }
    }

    return 0
  }

  (g, e) = (pair / year.expenses.size, pair % year.expenses.size)
  left =
    min(year.gifts[g].amount - paid[g].sum(), year.expenses[e].amount - paid.sum(row => row[e]))
  var changes = List<Int>()
  for amount in 0..=min(left, limit(year.gifts[g], year.expenses[e])) {
    paid[g][e] = amount
    rest = least_change(ledger, goal, pair + 1, edit paid) else continue
    changes.push(rest + if ledger.is_closed(e) { (amount - ledger.booked[g][e]).abs() } else { 0 })
  }

  paid[g][e] = 0
  changes.min()
}

test "in a tiny year, the corrections are the smallest of all that would do" (seed: u64) {
  var rng = random.new(seed)
  for _ in 0..5 {
    ledger = random_ledger(edit rng, 3, 3, 3)
    goal = ledger.spent_by_month(as_table(ledger.year.plan()))
    var paid = List.filled(3, List.filled(3, 0))
    expect least_change(ledger, goal, 0, edit paid) == size_of(ledger.close(edit rng))
  }
}

// A pipe's opposite is beside it, at its position with the last bit flipped.
data Pipe { from: Size, to: Size, room: Int, cost: Int }

fn add_pipe(edit pipes: List<Pipe>, from: Size, to: Size, room: Int, cost: Int) {
  if room > 0 {
    pipes.extend([Pipe { from, to, room, cost }, Pipe { from: to, to: from, room: 0, cost: -cost }])
  }
}

// Fills the cheapest path from the first node to the last, found by Bellman and Ford's method.
// Returns false if there's none.
fn fill_cheapest(edit pipes: List<Pipe>, end: Size) -> Bool {
  var costs = List<Int?>.filled(end + 1, none)
  var through = List.filled(end + 1, 0)
  var has_changed = true
  costs[0] = 0
  while has_changed {
    has_changed = false
    for at, pipe in pipes {
      so_far = costs[pipe.from] else continue
      if pipe.room > 0 and so_far + pipe.cost < (costs[pipe.to] else Int.max_value()) {
        costs[pipe.to] = so_far + pipe.cost
        through[pipe.to] = at
        has_changed = true
      }
    }
  }

  if costs[end] is none { return false }
  var path = List<Int>(), node = copy end
  while node != 0 {
    path.push(through[node])
    node = pipes[through[node]].from
  }

  amount = path.map(at => pipes[at].room).min() else never
  for at in path {
    pipes[at].room -= amount
    pipes[at ^ 1].room += amount
  }

  true
}

// Plans the year from nothing, by the textbook minimum-cost flow. Using a gift that expires a month
// later costs more than any changes that one path could make.
fn least_change_by_flow(ledger: Ledger) -> Int {
  year = ledger.year
  first_expense = 1 + year.gifts.size
  end = first_expense + year.expenses.size
  var pipes = List<Pipe>()
  for g, gift in year.gifts {
    add_pipe(edit pipes, 0, 1 + g, gift.amount, 1_000 * ledger.expiry_month(gift))
    for e, expense in year.expenses {
      (booked, cost) = (ledger.booked[g][e], Int(ledger.is_closed(e)))
      add_pipe(edit pipes, 1 + g, first_expense + e, booked, -cost)
      add_pipe(edit pipes, 1 + g, first_expense + e, limit(gift, expense) - booked, cost)
    }
  }

  for e, expense in year.expenses {
    add_pipe(edit pipes, first_expense + e, end, expense.amount, 0)
  }

  while fill_cheapest(edit pipes, end) {}

  // It's as if every booked cent were taken off, and the flow refunded those that it keeps.
  var change = ledger.booked.sum(row => row.sum())
  for at in 0..pipes.size by 2 {
    if pipes[at].from != 0 { change += pipes[at].cost * pipes[at + 1].room }
  }

  change
}

test "with dozens of gifts, the corrections are as small as a textbook flow makes them" (
  seed: u64,
) {
  var rng = random.new(seed)
  gift_count = 2 + rng.below(25)
  expense_count = gift_count + rng.below(2 * gift_count)
  most = [3, 20, 1_000][rng.below(3)]
  ledger = random_ledger(edit rng, gift_count, expense_count, most)
  expect size_of(ledger.close(edit rng)) == least_change_by_flow(ledger)
}
