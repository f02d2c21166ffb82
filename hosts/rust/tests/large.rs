//! Runs years that are far larger than a church's, in shapes that make the search work hard. Each
//! has to be planned within a time limit. The test prints its times, with `--nocapture`.
mod years;

use std::time::{Duration, Instant};
use stet_giftplan::{allocate, Expense, Gift, Plan, Share};
use years::{day, expense, gift, mixed, purposes, Dice, DAYS};

const GIFTS: i64 = 2_000;
const EXPENSES: i64 = 50_000;

/// A plan should take seconds, and not minutes. This leaves room for a slow or busy machine.
const TIME_LIMIT: Duration = Duration::from_secs(30);

fn timed_plan(name: &str, gifts: &[Gift], expenses: &[Expense]) -> Plan {
    let purposes = purposes();
    let start = Instant::now();
    let plan = allocate(&purposes, gifts, expenses).unwrap();
    let time = start.elapsed();
    println!("{name}: {} gifts, {} expenses, {time:.2?}", gifts.len(), expenses.len());
    assert!(time < TIME_LIMIT, "{name} took {time:.0?}");

    let mut funded = plan.general.clone();
    for payment in plan.gifts.iter().flat_map(|report| &report.payments) {
        funded[payment.expense] += payment.amount;
    }
    assert!(funded.into_iter().eq(expenses.iter().map(|expense| expense.amount)));
    plan
}

fn mixed_year(name: &str, gift_count: i64, expense_count: i64, longest: i64) {
    let (gifts, expenses) = mixed(gift_count, expense_count, longest);
    timed_plan(name, &gifts, &expenses);
}

#[test]
fn gifts_with_all_kinds_of_conditions() {
    mixed_year("a large church", 200, 5_000, DAYS);
    mixed_year("long gifts", GIFTS, EXPENSES, DAYS);
    mixed_year("short gifts, in long chains", GIFTS, EXPENSES, 10);
}

#[test]
fn every_broad_gift_has_to_make_way_for_a_narrow_one() {
    let each = 100 * EXPENSES / GIFTS;
    let broad = (0..GIFTS / 2).map(|id| Gift { last_day: Some(day(9)), ..gift(id, 0, each) });
    let narrow = (GIFTS / 2..GIFTS).map(|id| gift(id, 1, each));
    let gifts: Vec<_> = broad.chain(narrow).collect();
    let expenses: Vec<_> = (0..EXPENSES).map(|id| expense(id, 1 + id % 2, id % 2, 100)).collect();
    assert_eq!(timed_plan("making way", &gifts, &expenses).general_total, 0);
}

#[test]
fn many_small_gifts_pay_a_few_large_bills() {
    let broad = (0..5_000).map(|id| Gift { last_day: Some(day(9)), ..gift(id, 0, 100) });
    let narrow = (5_000..11_000).map(|id| gift(id, 1, 100));
    let gifts: Vec<_> = broad.chain(narrow).collect();
    let expenses = [expense(0, 1, 0, 500_000), expense(1, 2, 1, 500_001)];
    assert_eq!(timed_plan("an appeal", &gifts, &expenses).general_total, 1);
}

#[test]
fn every_gift_pays_a_little_of_every_expense() {
    let share = Share { numerator: 1, denominator: 150 };
    let gifts: Vec<_> = (0..200).map(|id| Gift { share, ..gift(id, 0, 400_000) }).collect();
    let expenses: Vec<_> = (0..5_000).map(|id| expense(id, 1, id % DAYS, 15_000)).collect();
    assert_eq!(timed_plan("small shares", &gifts, &expenses).general_total, 0);
}

/// Each gift has two days, and pays the first one's bill, so the last bill is left unfunded. Money
/// that's given for the first bill can only be used by moving every one of these gifts along.
fn chain(bill: i64) -> (Vec<Gift>, Vec<Expense>) {
    let gifts = (0..DAYS - 1).map(|on| Gift {
        first_day: Some(day(on)),
        last_day: Some(day(on + 1)),
        ..gift(-1 - on, 2, 1_000_00)
    });
    let expenses = (0..DAYS).map(|on| expense(-1 - on, if on == 0 { 9 } else { 2 }, on, bill));
    (gifts.collect(), expenses.collect())
}

#[test]
fn a_chain_of_gifts_does_not_hold_up_the_gifts_for_another_purpose() {
    let (mut gifts, mut expenses) = chain(1_000_00);
    gifts.push(Gift { last_day: Some(day(DAYS - 1)), ..gift(-1_000, 9, 500_00) });
    gifts.extend((0..1_600).map(|id| gift(id, 1, 16_000_00)));
    expenses.extend((0..49_000).map(|id| expense(id, 1, id % DAYS, 500_00)));
    assert_eq!(timed_plan("beside a chain", &gifts, &expenses).general_total, 500_00);
}

/// Draws a crowd of gifts that add up to more than their expenses, and puts a chain beside it in
/// each way that it can meet them: not at all, with room at its far end, or with room at each step.
fn crowded_years(gift_count: i64, expense_count: i64) {
    let mut dice = Dice(gift_count as u64);

    // The first is for the chain's first bill alone. The second pays an expense of the crowd's, and
    // can make way for them by paying that bill instead.
    let apart = Gift { last_day: Some(day(DAYS - 1)), ..gift(-1_000, 9, 500_00) };
    let bridge = Gift { last_day: Some(day(0)), ..gift(-1_000, 0, 500_00) };
    for (name, link, short_by) in
        [("apart", &apart, 0), ("far end", &bridge, 0), ("each step", &bridge, 1)]
    {
        let (mut gifts, mut expenses) = chain(1_000_00 + short_by);
        gifts.push(link.clone());
        expenses.insert(0, expense(-1_000, 1, 0, 500_00));

        // Some expenses are voided, and so are for nothing.
        let mut total = 0;
        for id in 0..expense_count {
            let amount = if dice.below(50) == 0 { 0 } else { dice.below(1 << 30) };
            expenses.push(expense(id, 5 + dice.below(4), dice.below(DAYS), amount));
            total += amount;
        }

        let least_share = [1, 2, 4][dice.below(3) as usize];
        gifts.extend((0..gift_count).map(|id| Gift {
            first_day: (dice.below(2) == 0).then(|| day(dice.below(DAYS / 4))),
            share: Share { numerator: 1, denominator: 1 + dice.below(least_share) },
            ..gift(id, 1, total / gift_count * (50 + dice.below(130)) / 100)
        }));
        timed_plan(&format!("a crowd and a chain, {name}"), &gifts, &expenses);
    }
}

#[test]
fn a_crowd_of_gifts_that_each_pay_many_expenses() {
    crowded_years(1_600, 40_000);
}

#[test]
fn a_crowd_of_gifts_as_large_as_their_expenses() {
    crowded_years(7_000, 7_000);
}

#[test]
fn a_crowd_of_gifts_for_one_large_bill() {
    crowded_years(20_000, 1);
}
