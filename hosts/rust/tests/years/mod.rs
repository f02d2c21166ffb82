//! Draws records for the tests of large years.
use stet_giftplan::{Expense, Gift, Purpose, Share, TimeDate};

/// Purposes are numbered, with 0 at the top and four parts to each.
const PURPOSES: i64 = 85;

/// The test's year has 12 months of 28 days.
pub const DAYS: i64 = 336;

pub fn day(number: i64) -> TimeDate {
    TimeDate { year: 2026, month: 1 + number / 28, day: 1 + number % 28 }
}

pub fn gift(id: i64, purpose: i64, amount: i64) -> Gift {
    Gift::with_defaults(id.to_string(), purpose.to_string(), amount)
}

pub fn expense(id: i64, purpose: i64, on: i64, amount: i64) -> Expense {
    Expense::with_defaults(id.to_string(), purpose.to_string(), day(on), amount)
}

pub struct Dice(pub u64);

impl Dice {
    pub fn below(&mut self, limit: i64) -> i64 {
        self.0 = self.0.wrapping_mul(6364136223846793005).wrapping_add(1442695040888963407);
        (self.0 >> 33) as i64 % limit
    }
}

pub fn purposes() -> Vec<Purpose> {
    (0..PURPOSES)
        .map(|n| Purpose {
            name: n.to_string(),
            parent: (n > 0).then(|| ((n - 1) / 4).to_string()),
        })
        .collect()
}

/// The gifts add up to about as much as the expenses, which is when most has to be rearranged.
pub fn mixed(gift_count: i64, expense_count: i64, longest: i64) -> (Vec<Gift>, Vec<Expense>) {
    let mut dice = Dice(1);
    let gifts: Vec<_> = (0..gift_count)
        .map(|id| {
            let first = dice.below(DAYS);
            let last = first + dice.below(longest);
            let among = [1, 5, 21, PURPOSES][dice.below(4) as usize];
            Gift {
                first_day: Some(day(first)),
                last_day: (last < DAYS).then(|| day(last)),
                share: Share { numerator: 1, denominator: 1 + dice.below(3) },
                ..gift(id, dice.below(among), dice.below(100_000 * expense_count / gift_count))
            }
        })
        .collect();
    let expenses: Vec<_> = (0..expense_count)
        .map(|id| expense(id, dice.below(PURPOSES), dice.below(DAYS), dice.below(100_000)))
        .collect();
    (gifts, expenses)
}
