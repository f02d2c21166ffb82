//! A small bookkeeping program, which prints how a year's expenses are funded, and then
//! closes a month.
use stet_giftplan::{
    allocate, close_books, Booking, Expense, Gift, Plan, Purpose, Share, TimeDate,
};

fn main() -> Result<(), Box<dyn std::error::Error>> {
    let purposes = [
        purpose("building", None),
        purpose("roof", Some("building")),
        purpose("boiler", Some("building")),
        purpose("youth", None),
    ];
    let gifts = [
        gift("Ann's gift", "roof", 3_000_00),
        Gift { last_day: Some(day(12, 31)), ..gift("Bo's gift", "building", 2_000_00) },
        Gift {
            last_day: Some(day(6, 30)),
            share: Share { numerator: 1, denominator: 2 },
            ..gift("Youth grant", "youth", 1_000_00)
        },
    ];
    let expenses = [
        expense("Slates", "roof", day(2, 10), 2_500_00),
        expense("Spring retreat", "youth", day(4, 18), 640_25),
        expense("Summer camp", "youth", day(7, 20), 900_00),
        expense("Boiler repair", "boiler", day(11, 3), 1_800_00),
    ];

    print_plan(&allocate(&purposes, &gifts, &expenses)?, &expenses);

    // In February nobody knew about the boiler, so all of Bo's gift went toward the slates.
    let closing_day = day(2, 28);
    let booked =
        [booking("Bo's gift", "Slates", 2_000_00), booking("Ann's gift", "Slates", 500_00)];
    let year = close_books(&purposes, &gifts, &expenses, &closing_day, &booked)?;

    println!("\nClosed through {closing_day}");
    print_plan(&year.plan, &expenses);
    for gift in &year.gifts {
        let (spent, lapsed) = (dollars(gift.spent_on_closed), dollars(gift.lapsed));
        println!("{}: {spent} on closed expenses, {lapsed} lapsed", gift.id);
    }

    println!("Corrections would free {}", dollars(year.freed));
    for correction in &year.corrections {
        let sign = if correction.change < 0 { '-' } else { '+' };
        let amount = dollars(correction.change.abs());
        println!("  {} on {}: {sign}{amount}", correction.gift, correction.expense);
    }

    Ok(())
}

fn print_plan(plan: &Plan, expenses: &[Expense]) {
    for report in &plan.gifts {
        println!(
            "{}: {} spent, {} left",
            report.id,
            dollars(report.spent),
            dollars(report.unspent)
        );
        for payment in &report.payments {
            print_line(&expenses[payment.expense], payment.amount);
        }
    }

    println!("General funds: {}", dollars(plan.general_total));
    for (expense, &cents) in expenses.iter().zip(&plan.general) {
        if cents > 0 {
            print_line(expense, cents);
        }
    }
}

fn print_line(expense: &Expense, cents: i64) {
    println!("  {}  {:<16}{:>9}", expense.date, expense.id, dollars(cents));
}

fn dollars(cents: i64) -> String {
    format!("${}.{:02}", cents / 100, cents % 100)
}

fn day(month: i64, day: i64) -> TimeDate {
    TimeDate { year: 2026, month, day }
}

fn purpose(name: &str, parent: Option<&str>) -> Purpose {
    Purpose { name: name.into(), parent: parent.map(String::from) }
}

/// A gift with no dates, which may pay the whole of an expense.
fn gift(id: &str, purpose: &str, cents: i64) -> Gift {
    Gift::with_defaults(id.into(), purpose.into(), cents)
}

fn expense(id: &str, purpose: &str, date: TimeDate, cents: i64) -> Expense {
    Expense { id: id.into(), purpose: purpose.into(), date, amount: cents, entry_day: None }
}

fn booking(gift: &str, expense: &str, cents: i64) -> Booking {
    Booking { gift: gift.into(), expense: expense.into(), amount: cents }
}
