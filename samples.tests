// Short ways for tests to write records.

import time { Date }
import ./records { Cents, Expense, Gift, Purpose }

pub const church: List<Purpose> = [
  Purpose { name: "building" },
  Purpose { name: "roof", parent: "building" },
  Purpose { name: "boiler", parent: "building" },
  Purpose { name: "youth" },
  Purpose { name: "camp", parent: "youth" },
]

// A day in 2026.
pub fn day(month: Int, number: Int) -> Date {
  Date.of(2026, month, number) else panic("tests use real dates")
}

pub fn gift(id: Str, purpose: Str, amount: Cents) -> Gift { Gift { id, purpose, amount } }

pub fn expense(id: Str, purpose: Str, amount: Cents, date: Date = day(3, 1)) -> Expense {
  Expense { id, purpose, date, amount }
}
