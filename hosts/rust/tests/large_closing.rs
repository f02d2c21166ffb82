//! Closes years of 200 gifts and 5,000 expenses, in shapes that need many corrections. The test
//! prints its times, with `--nocapture`.
mod years;

use std::time::{Duration, Instant};
use stet_giftplan::{allocate, close_books, Booking, Closing, Expense, Gift, Share, TimeDate};
use years::{day, expense, gift, mixed, purposes, Dice, DAYS};

const GIFTS: i64 = 200;
const EXPENSES: i64 = 5_000;
const EVERY_MONTH: [i64; 12] = [1, 2, 3, 4, 5, 6, 7, 8, 9, 10, 11, 12];

/// A treasurer should wait no longer than this, unless the year is built to be hard.
const TIME_LIMIT: Duration = Duration::from_secs(2);

/// The years that are built to be hard take about a second. This leaves room for a slow machine.
const HARD_LIMIT: Duration = Duration::from_secs(5);

/// Closes the year through each of these months, once for each way that `ways_to_book` gives to book
/// its closed expenses. Each closing has to pass `check`, and to finish within the limit.
fn time_closings(
    name: &str,
    gifts: &[Gift],
    expenses: &[Expense],
    months: &[i64],
    limit: Duration,
    ways_to_book: impl Fn(Vec<Expense>) -> Vec<Vec<Booking>>,
    check: impl Fn(Closing),
) {
    let purposes = purposes();
    let mut slowest = Duration::ZERO;
    for &month in months {
        let closing_day = day(28 * month - 1);
        let closed = expenses.iter().filter(|e| is_closed(e, closing_day)).cloned().collect();
        for booked in ways_to_book(closed) {
            let start = Instant::now();
            let year = close_books(&purposes, gifts, expenses, &closing_day, &booked).unwrap();
            slowest = slowest.max(start.elapsed());
            check(year);
        }
    }

    println!("{name}: {slowest:.2?} at most");
    assert!(slowest < limit, "{name} took {slowest:.2?}");
}

/// Closes the year through each of these months, with nothing booked and with poor bookings.
fn close_months(name: &str, gifts: &[Gift], expenses: &[Expense], months: &[i64], limit: Duration) {
    let fresh = allocate(&purposes(), gifts, expenses).unwrap();
    time_closings(
        name,
        gifts,
        expenses,
        months,
        limit,
        |closed| vec![vec![], planned_alone(gifts, &closed), scattered(gifts, &closed)],
        |year| assert_eq!(year.plan.general_total - year.freed, fresh.general_total),
    );
}

fn is_closed(expense: &Expense, closing_day: TimeDate) -> bool {
    expense.date.max(expense.entry_day.unwrap_or(expense.date)) <= closing_day
}

/// Books the best plan for the closed expenses, as if there were no others.
fn planned_alone(gifts: &[Gift], closed: &[Expense]) -> Vec<Booking> {
    let plan = allocate(&purposes(), gifts, closed).unwrap();
    let payments = plan.gifts.iter().flat_map(|report| {
        report.payments.iter().map(|payment| Booking {
            gift: report.id.clone(),
            expense: closed[payment.expense].id.clone(),
            amount: payment.amount,
        })
    });
    payments.collect()
}

/// Books each gift in turn, the latest to expire first, for a drawn part of what expenses still need.
fn scattered(gifts: &[Gift], closed: &[Expense]) -> Vec<Booking> {
    let mut dice = Dice(2);
    let mut gifts = gifts.to_vec();
    gifts.sort_by_key(|gift| gift.last_day.map(|last| (-last.month, -last.day)));
    let mut needs: Vec<_> = closed.iter().map(|expense| expense.amount).collect();
    let mut booked = vec![];
    for gift in &mut gifts {
        for (expense, need) in closed.iter().zip(&mut needs) {
            let share = expense.amount * gift.share.numerator / gift.share.denominator;
            let amount = dice.below(1 + share.min(*need)).min(gift.amount);
            if amount > 0 && dice.below(4) == 0 && may_pay(gift, expense) {
                gift.amount -= amount;
                *need -= amount;
                booked.push(Booking { gift: gift.id.clone(), expense: expense.id.clone(), amount });
            }
        }
    }
    booked
}

fn may_pay(gift: &Gift, expense: &Expense) -> bool {
    let mut purpose: i64 = expense.purpose.parse().unwrap();
    let wanted = gift.purpose.parse().unwrap();
    while purpose > wanted {
        purpose = (purpose - 1) / 4;
    }
    purpose == wanted
        && gift.first_day.map_or(true, |first| first <= expense.date)
        && gift.last_day.map_or(true, |last| expense.date <= last)
}

/// Gifts for one purpose that each have their own last day, late in the year, and so may pay most of
/// the expenses. They add up to about as much as those do.
fn crowd(gift_count: i64, expense_count: i64, parts: i64) -> (Vec<Gift>, Vec<Expense>) {
    let mut dice = Dice(3);
    let gifts = (0..gift_count).map(|id| Gift {
        last_day: Some(day(DAYS - 1 - id)),
        share: Share { numerator: 1, denominator: parts },
        ..gift(id, 1, dice.below(100_000 * expense_count / gift_count))
    });
    let gifts = gifts.collect();
    let expenses = (0..expense_count).map(|id| {
        let within = if id % 10 == 0 { DAYS } else { DAYS - gift_count };
        expense(id, 1, dice.below(within), dice.below(100_000))
    });
    (gifts, expenses.collect())
}

/// A gift starts on each day, and is just enough for that day's expenses, with `spare` cents over.
/// Money that was booked to a later day has to come back one gift at a time.
fn stairs(spare: i64) -> (Vec<Gift>, Vec<Expense>) {
    let mut dice = Dice(5);
    let expenses: Vec<_> =
        (0..EXPENSES).map(|id| expense(id, 1, dice.below(GIFTS), dice.below(100_000))).collect();
    let gifts = (0..GIFTS).map(|on| {
        let due: i64 = expenses.iter().filter(|e| e.date == day(on)).map(|e| e.amount).sum();
        Gift { first_day: Some(day(on)), ..gift(on, 1, due + spare) }
    });
    (gifts.collect(), expenses)
}

/// Enters one bill in so many on the same day of a later month, up to `months` later.
fn enter_late(expenses: &mut [Expense], one_in: usize, months: i64) {
    let mut dice = Dice(7);
    for expense in expenses.iter_mut().step_by(one_in) {
        let month = expense.date.month + dice.below(months);
        let (year, month) = (2026 + month / 12, 1 + month % 12);
        expense.entry_day = Some(TimeDate { year, month, ..expense.date });
    }
}

#[test]
fn a_large_church_is_closed_through_any_month_within_two_seconds() {
    for (name, longest) in [("long gifts", DAYS), ("short gifts", 30)] {
        let (gifts, expenses) = mixed(GIFTS, EXPENSES, longest);
        close_months(name, &gifts, &expenses, &EVERY_MONTH, TIME_LIMIT);
    }
}

#[test]
fn late_bills_leave_open_expenses_among_the_closed_ones() {
    for (one_in, months) in [(10, 2), (2, 12)] {
        let (gifts, mut expenses) = mixed(GIFTS, EXPENSES, DAYS);
        enter_late(&mut expenses, one_in, months);
        close_months(&format!("one in {one_in} late"), &gifts, &expenses, &[1, 6, 12], TIME_LIMIT);
    }
}

#[test]
fn every_gift_may_pay_most_of_the_expenses() {
    let (mut gifts, expenses) = crowd(GIFTS, EXPENSES, 1);
    close_months("a crowd", &gifts, &expenses, &[2, 12], TIME_LIMIT);
    gifts.iter_mut().for_each(|gift| gift.amount *= 3);
    close_months("a crowd with money to spare", &gifts, &expenses, &[4, 8, 12], TIME_LIMIT);
}

#[test]
fn every_gift_pays_a_little_of_every_expense() {
    let (gifts, expenses) = crowd(GIFTS, EXPENSES, 150);

    // This year mostly waits for memory, so a busy machine slows it far more than the others.
    close_months("small shares", &gifts, &expenses, &[2, 12], 2 * HARD_LIMIT);
}

#[test]
fn each_gift_is_just_enough_for_its_own_day() {
    for spare in [0, 1] {
        let (gifts, expenses) = stairs(spare);
        close_months(&format!("stairs, {spare} over"), &gifts, &expenses, &[6, 12], HARD_LIMIT);
    }
}

/// Each gift of the chain has two days, and has to make way for the one before. A cent is left
/// unfunded at each step, so money for the first bill finds a longer path each time.
#[test]
fn a_chain_of_gifts_beside_a_crowd() {
    let (mut gifts, mut expenses) = crowd(GIFTS / 2, EXPENSES - GIFTS / 2, 80);
    gifts.extend((1..GIFTS / 2).map(|on| Gift {
        first_day: Some(day(on - 1)),
        last_day: Some(day(on)),
        ..gift(-on, 2, 1_000_00)
    }));
    gifts.push(Gift { last_day: Some(day(DAYS - 1)), ..gift(-1_000, 0, 500_00) });
    expenses.extend((0..GIFTS / 2).map(|on| expense(-1 - on, 2, on, 1_000_01)));
    close_months("a chain and a crowd", &gifts, &expenses, &[2, 12], HARD_LIMIT);
}

/// Each gift may pay its own day's expenses and the next day's, and is just enough for its own.
#[test]
fn two_day_gifts_with_half_of_the_bills_late_and_some_left_unbooked() {
    let (mut gifts, mut expenses) = stairs(0);
    for (on, gift) in (0..).zip(&mut gifts) {
        gift.last_day = Some(day(on + 1));
    }
    enter_late(&mut expenses, 2, 12);

    time_closings(
        "two-day gifts",
        &gifts,
        &expenses,
        &EVERY_MONTH,
        TIME_LIMIT,
        |mut closed| {
            closed.retain(|expense| !expense.id.ends_with('1'));
            vec![planned_alone(&gifts, &closed)]
        },
        |year| assert_eq!(year.freed, year.plan.general_total),
    );
}
