//! A small bookkeeping program, which prints how a year's expenses are funded.
use stet_giftplan::{allocate, Expense, Gift, Purpose, Share, TimeDate};

fn main() -> Result<(), Box<dyn std::error::Error>> {
    let purposes = [
        purpose("building", None),
        purpose("roof", Some("building")),
        purpose("boiler", Some("building")),
        purpose("youth", None),
    ];
    let gifts = [
        gift("Ann's gift", "roof", 3_000_00),
        Gift { last_day: Some(day(12, 31)), ..gift("Bo's gift", "building", 2_000_00) },
        Gift {
            last_day: Some(day(6, 30)),
            share: Share { numerator: 1, denominator: 2 },
            ..gift("Youth grant", "youth", 1_000_00)
        },
    ];
    let expenses = [
        expense("Slates", "roof", day(2, 10), 2_500_00),
        expense("Spring retreat", "youth", day(4, 18), 640_25),
        expense("Summer camp", "youth", day(7, 20), 900_00),
        expense("Boiler repair", "boiler", day(11, 3), 1_800_00),
    ];

    let plan = allocate(&purposes, &gifts, &expenses)?;

    for report in &plan.gifts {
        println!(
            "{}: {} spent, {} left",
            report.id,
            dollars(report.spent),
            dollars(report.unspent)
        );
        for payment in &report.payments {
            print_line(&expenses[payment.expense], payment.amount);
        }
    }

    println!("General funds: {}", dollars(plan.general_total));
    for (expense, &cents) in expenses.iter().zip(&plan.general) {
        if cents > 0 {
            print_line(expense, cents);
        }
    }

    Ok(())
}

fn print_line(expense: &Expense, cents: i64) {
    println!("  {}  {:<16}{:>9}", expense.date, expense.id, dollars(cents));
}

fn dollars(cents: i64) -> String {
    format!("${}.{:02}", cents / 100, cents % 100)
}

fn day(month: i64, day: i64) -> TimeDate {
    TimeDate { year: 2026, month, day }
}

fn purpose(name: &str, parent: Option<&str>) -> Purpose {
    Purpose { name: name.into(), parent: parent.map(String::from) }
}

/// A gift with no dates, which may pay the whole of an expense.
fn gift(id: &str, purpose: &str, cents: i64) -> Gift {
    Gift::with_defaults(id.into(), purpose.into(), cents)
}

fn expense(id: &str, purpose: &str, date: TimeDate, cents: i64) -> Expense {
    Expense { id: id.into(), purpose: purpose.into(), date, amount: cents }
}
