// Compares the library with three slow models, which share no code with it.

import random
import ./giftplan { allocate }
import ./plan { Plan }
import ./records { Expense, Gift, Purpose, Share }
import ./samples { day }

pub data Year { purposes: List<Purpose>, gifts: List<Gift>, expenses: List<Expense> }

pub fn Year.plan(self) -> Plan { allocate(@purposes, @gifts, @expenses) }

// Anything from one chain to a flat list. A purpose's name is its path from the top, with a letter
// for each level, so the models need no tree.
fn random_purposes(edit rng: random.Rng, count: Size) -> List<Purpose> {
  reach = 1 + rng.below(count)
  tops = [0, 0, 2, 9][rng.below(4)]
  var purposes: List<Purpose> = [Purpose { name: "a" }]
  for at in 1..count {
    letter = "abcdefghijklmnopqrstuvwxyz"[at..at + 1]
    above = purposes[max(0, at - 1 - rng.below(reach))].name
    purposes.push(
      if rng.below(10) < tops {
        Purpose { name: letter }
      } else {
        Purpose { name: "{above}{letter}", parent: some(above) }
      }
    )
  }

  purposes
}

pub fn random_year(edit rng: random.Rng, gift_count: Size, expense_count: Size, most: Int) -> Year {
  count = 1 + rng.below(min(2 * gift_count, 26))
  purposes = random_purposes(edit rng, count)
  var year = Year { purposes, gifts: [], expenses: [] }
  rng.shuffle(edit year.purposes)
  for at in 0..gift_count {
    first = 1 + rng.below(6)
    last = first + rng.below(6)
    denominator = 1 + rng.below(4)
    year.gifts.push(Gift {
      id: "{at}",
      purpose: purposes[if rng.below(3) == 0 { 0 } else { rng.below(count) }].name,
      amount: rng.below(2 * most + 1),
      first_day: if rng.below(2) == 0 { none } else { day(first, 15) },
      last_day: if rng.below(3) == 0 { none } else { day(last, 15) },
      share: Share { numerator: max(denominator - rng.below(3), rng.below(2)), denominator },
    })
  }

  // Anything from none of the expenses to all have an entry day, on either side of their date.
  entered = [0, 1, 5, 10][rng.below(4)]
  for at in 0..expense_count {
    year.expenses.push(Expense {
      id: "{at}",
      purpose: purposes[rng.below(count)].name,
      date: day(1 + rng.below(8), 14 + rng.below(3)),
      amount: rng.below(most + 1),
      entry_day: if rng.below(10) < entered {
        day(1 + rng.below(10), 14 + rng.below(3))
      } else {
        none
      },
    })
  }

  year
}

// The most that a donor's conditions let the gift pay toward the expense.
pub fn limit(gift: Gift, expense: Expense) -> Int {
  if not expense.purpose.starts_with(gift.purpose) { return 0 }
  if not (gift.first_day else expense.date) <= expense.date { return 0 }
  if not expense.date <= (gift.last_day else expense.date) { return 0 }
  expense.amount * gift.share.numerator / gift.share.denominator
}

fn favored_first(gifts: [Gift]) -> List<Gift> {
  gifts.sorted_by(gift => (gift.last_day else day(12, 31), -gift.purpose.size))
}

// Checks that the plan keeps every condition and adds up, and returns what each gift spends, with
// the most favored first.
pub fn checked_spending(year: Year, plan: Plan) -> List<Int> {
  var funded = copy plan.general
  expect plan.gifts.map(report => report.id) == year.gifts.map(gift => gift.id)
  for at, report in plan.gifts {
    expect report.spent + report.unspent == year.gifts[at].amount
    expect report.spent == report.payments.sum(payment => payment.amount)
    for n, payment in report.payments {
      expect n == 0 or report.payments[n - 1].expense < payment.expense
      expect 0 < payment.amount <= limit(year.gifts[at], year.expenses[payment.expense])
      funded[payment.expense] += payment.amount
    }
  }

  expect funded == year.expenses.map(expense => expense.amount)
  expect plan.general_total == plan.general.sum()
  favored_first(year.gifts).map(gift => plan.gifts.sum(report => {
    if report.id == gift.id { Int(report.spent) } else { 0 }
  }))
}

// Tries every amount for each pair of a gift and an expense, from this pair on. The best spends the
// most in all, and then the most of the first gift, of the second, and so on.
fn best_of_all(
  year: Year,
  pair: Int,
  edit spent: List<Int>,
  edit funded: List<Int>,
) -> (Int, List<Int>) {
  var best = (spent.sum(), copy spent)
  if pair == spent.size * funded.size { return best }

  (g, e) = (pair / funded.size, pair % funded.size)
  left = min(year.gifts[g].amount - spent[g], year.expenses[e].amount - funded[e])
  for amount in 0..=min(left, limit(year.gifts[g], year.expenses[e])) {
    spent[g] += amount
    funded[e] += amount
    outcome = best_of_all(year, pair + 1, edit spent, edit funded)
    if outcome > best { best = outcome }
    spent[g] -= amount
    funded[e] -= amount
  }

  best
}

test "in a tiny year, the plan is the best of all possible plans" (seed: u64) {
  var rng = random.new(seed)
  for _ in 0..10 {
    year = random_year(edit rng, 3, 4, 3)
    var spent = List.filled(3, 0), funded = List.filled(4, 0)
    (_, best) =
      best_of_all(Year { ..year, gifts: favored_first(year.gifts) }, 0, edit spent, edit funded)
    expect checked_spending(year, year.plan()) == best
  }
}

// The most that these gifts can spend, by the max-flow min-cut theorem. Each gift is held back
// either by its own amount or by what the expenses let it pay, and this tries every such split.
fn most_spendable(gifts: [Gift], expenses: [Expense]) -> Int {
  var least = Int.max_value()
  for split in 0..1 << gifts.size {
    var bound = 0, allowed = List.filled(expenses.size, 0)
    for g, gift in gifts {
      if (split >> g) & 1 == 0 {
        bound += gift.amount
      } else {
        for e, expense in expenses { allowed[e] += limit(gift, expense) }
      }
    }

    for e, expense in expenses { bound += min(expense.amount, allowed[e]) }
    least = min(least, bound)
  }

  least
}

test "in a larger year, each gift spends all that the more favored ones leave possible" (
  seed: u64,
) {
  var rng = random.new(seed)
  expense_count = 4 + rng.below(16)
  most = [10, 1_000, 1_000_000_000_000][rng.below(3)]
  year = random_year(edit rng, 7, expense_count, most)
  spending = checked_spending(year, year.plan())
  gifts = favored_first(year.gifts)
  for count in 1..=gifts.size {
    expect spending[..count].sum() == most_spendable(gifts[..count], year.expenses)
  }
}

test "each gift spends all that it can, even where whole blocks are passed over" (seed: u64) {
  var rng = random.new(seed)
  expense_count = 300 + rng.below(500)
  var year = random_year(edit rng, 5, expense_count, 1_000)
  for edit gift in year.gifts { gift.amount *= expense_count / 10 }
  spending = checked_spending(year, year.plan())
  gifts = favored_first(year.gifts)
  for count in 1..=gifts.size {
    expect spending[..count].sum() == most_spendable(gifts[..count], year.expenses)
  }
}

// Sends up to `most` from a node to the last one, by any path that has room. Returns what it sent.
fn send(edit room: List<List<Int>>, edit seen: List<Bool>, node: Size, most: Int) -> Int {
  if node == room.size - 1 { return most }
  seen[node] = true
  for next in reverse 0..room.size {
    if seen[next] or room[node][next] == 0 { continue }
    limit_here = min(most, room[node][next])
    sent = send(edit room, edit seen, next, limit_here)
    room[node][next] -= sent
    room[next][node] += sent
    if sent > 0 { return sent }
  }

  0
}

// What each gift spends when they take turns, by the textbook maximum flow on a table of all pairs.
// The nodes are the gifts, then the expenses, and then one that all the money ends at.
fn spending_in_turn(gifts: [Gift], expenses: [Expense]) -> List<Int> {
  end = gifts.size + expenses.size
  var room = List.filled(end + 1, List.filled(end + 1, 0))
  for e, expense in expenses {
    room[gifts.size + e][end] = expense.amount
    for g, gift in gifts { room[g][gifts.size + e] = limit(gift, expense) }
  }

  var spent = List.filled(gifts.size, 0)
  for g, gift in gifts {
    loop {
      var seen = List.filled(end + 1, false)
      sent = send(edit room, edit seen, g, gift.amount - spent[g])
      if sent == 0 { break }
      spent[g] += sent
    }
  }

  spent
}

test "with dozens of gifts, each spends what a textbook maximum flow gives it" (seed: u64) {
  var rng = random.new(seed)
  gift_count = 8 + rng.below(53)

  // Most has to be rearranged when the gifts add up to about as much as the expenses.
  expense_count = gift_count + rng.below(2 * gift_count)
  most = [3, 20, 1_000][rng.below(3)]
  year = random_year(edit rng, gift_count, expense_count, most)
  expect checked_spending(year, year.plan())
    == spending_in_turn(favored_first(year.gifts), year.expenses)
}

test "a gift that has no rival pays its earliest expenses first" (seed: u64) {
  var rng = random.new(seed)
  year = random_year(edit rng, 3, 12, 10)
  for gift in year.gifts {
    plan = allocate(year.purposes, [gift], year.expenses)
    var left = gift.amount
    for e in List<Size>.filled_by(12, at => at).sorted_by(at => year.expenses[at].date) {
      due = min(left, limit(gift, year.expenses[e]))
      expect plan.general[e] == year.expenses[e].amount - due
      left -= due
    }
  }
}

test "the order of the purposes and expenses doesn't change what a gift spends" (seed: u64) {
  var rng = random.new(seed)
  year = random_year(edit rng, 40, 100, 1_000)
  var shuffled = copy year
  rng.shuffle(edit shuffled.expenses)
  rng.shuffle(edit shuffled.purposes)
  expect checked_spending(year, year.plan()) == checked_spending(shuffled, shuffled.plan())
}

test "entry days don't change a fresh plan" (seed: u64) {
  var rng = random.new(seed)
  year = random_year(edit rng, 20, 60, 20)
  var plain = copy year
  for edit expense in plain.expenses { expense.entry_day = none }
  expect year.plan() == plain.plan()
}
