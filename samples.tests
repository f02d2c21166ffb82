// Short ways for tests to write records, and to read answers.

import time { Date }
import ./books { Books }
import ./plan { Closing, GiftReport, Payment, Plan }
import ./records { Booking, Cents, Expense, Gift, Purpose, Share }

pub const church: List<Purpose> = [
  Purpose { name: "building" },
  Purpose { name: "roof", parent: "building" },
  Purpose { name: "boiler", parent: "building" },
  Purpose { name: "youth" },
  Purpose { name: "camp", parent: "youth" },
]

// A day in 2026.
pub fn day(month: Int, number: Int) -> Date {
  Date.of(2026, month, number) else panic("tests use real dates")
}

pub fn gift(id: Str, purpose: Str, amount: Cents) -> Gift { Gift { id, purpose, amount } }

// It may pay half of each youth expense.
pub fn grant(amount: Cents) -> Gift {
  Gift { ..gift("Grant", "youth", amount), share: Share { numerator: 1, denominator: 2 } }
}

pub fn expense(id: Str, purpose: Str, amount: Cents, date: Date = day(3, 1)) -> Expense {
  Expense { id, purpose, date, amount }
}

pub fn booking(gift_id: Str, expense_id: Str, amount: Cents) -> Booking {
  Booking { gift: gift_id, expense: expense_id, amount }
}

// Either gift can pay for the slates, but only the one that expires can pay for the pump.
pub fn works_and_roof(amount: Cents = 1_000_00) -> List<Gift> {
  [Gift { ..gift("Works", "building", amount), last_day: day(6, 30) }, gift("Roof", "roof", amount)]
}

pub fn slates_and_pump() -> List<Expense> {
  [expense("Slates", "roof", 1_000_00, day(1, 10)), expense("Pump", "boiler", 600_00, day(2, 12))]
}

// Writes out a plan whose totals add up. Each gift has a list of (expense, amount).
pub fn plan_of(books: Books, payments: [List<(Size, Cents)>]) -> Plan {
  var reports = List<GiftReport>(), general = books.expenses.map(cost => cost.amount)
  for g, pairs in payments {
    spent = pairs.sum(((_, amount)) => amount)
    for (e, amount) in pairs { general[e] -= amount }
    reports.push(GiftReport {
      id: books.gifts[g].id,
      spent,
      unspent: books.gifts[g].amount - spent,
      payments: pairs.map(((e, amount)) => Payment { expense: e, amount }),
    })
  }

  Plan { gifts: reports, general_total: general.sum(), general }
}

// Returns what each gift pays, as (expense, amount).
pub fn payments(plan: Plan) -> List<List<(Int, Int)>> {
  plan.gifts.map(report => report.payments.map(paid => (Int(paid.expense), Int(paid.amount))))
}

// Returns the corrections, as (gift, expense, change), and what they free.
pub fn advice(year: Closing) -> (List<(Text, Text, Int)>, Int) {
  (year.corrections.map(fix => (fix.gift, fix.expense, fix.change)), year.freed)
}
