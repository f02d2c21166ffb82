//! Checks what only a caller in Rust can see: how values and errors cross into the library.
use std::fmt::Debug;
use stet_giftplan::{
    allocate, close_books, stet, Booking, BookingProblem, CloseBooksFailure, Closing, Correction,
    Expense, Gift, Payment, Plan, Problem, Purpose, Share, TimeDate,
};

fn roof() -> [Purpose; 1] {
    [Purpose { name: "roof".into(), parent: None }]
}

fn gift(amount: i64) -> Gift {
    Gift::with_defaults("Ann".into(), "roof".into(), amount)
}

fn expense(amount: i64) -> Expense {
    let date = TimeDate { year: 2026, month: 2, day: 28 };
    Expense { id: "Slates".into(), purpose: "roof".into(), date, amount, entry_day: None }
}

fn allocate_one(gift: Gift, expense: Expense) -> Result<Plan, stet::Error<Problem>> {
    allocate(&roof(), &[gift], &[expense])
}

/// Returns the message of a call that has to be rejected before it starts.
fn rejection<T: Debug, E: Debug>(outcome: Result<T, stet::Error<E>>) -> String {
    match outcome {
        Err(stet::Error::Call(error)) if error.kind == stet::ErrorKind::InvalidArgument => {
            error.to_string()
        }
        other => panic!("expected a rejection, and got {other:?}"),
    }
}

#[test]
fn the_largest_amounts_come_back_to_the_cent() {
    let plan = allocate(&roof(), &[gift(i64::MAX - 1)], &[expense(i64::MAX)]).unwrap();
    assert_eq!(plan.gifts[0].payments, [Payment { expense: 0, amount: i64::MAX - 1 }]);
    assert_eq!(plan.general_total, 1);
}

#[test]
fn a_problem_arrives_as_its_own_type_with_a_message() {
    let error = allocate(&roof(), &[], &[expense(1), expense(1)]).unwrap_err();
    assert!(matches!(&error, stet::Error::Failed(Problem::DuplicateExpense(id)) if id == "Slates"));
    assert_eq!(error.to_string(), "the expense \"Slates\" is listed twice");
}

#[test]
fn a_gifts_days_cross_exactly() {
    let on = |day| TimeDate { year: 2028, month: 2, day };
    let gift = Gift { first_day: Some(on(27)), last_day: Some(on(28)), ..gift(9) };
    let expenses =
        [26, 27, 28, 29].map(|day| Expense { id: day.to_string(), date: on(day), ..expense(1) });
    assert_eq!(allocate(&roof(), &[gift], &expenses).unwrap().general, [1, 0, 0, 1]);
}

#[test]
fn an_empty_year_has_an_empty_plan() {
    let plan = allocate(&[], &[], &[]).unwrap();
    assert!(plan.gifts.is_empty() && plan.general.is_empty() && plan.general_total == 0);
}

#[test]
fn a_negative_amount_is_rejected() {
    assert!(rejection(allocate_one(gift(-1), expense(1))).contains("an amount can't be negative"));
    assert!(rejection(allocate_one(gift(1), expense(-1))).contains("an amount can't be negative"));
}

#[test]
fn a_share_outside_0_to_1_is_rejected() {
    for (numerator, denominator) in [(3, 2), (-1, 2), (0, 0), (-1, -2)] {
        let gift = Gift { share: Share { numerator, denominator }, ..gift(1) };
        assert!(rejection(allocate_one(gift, expense(1))).contains("a share has to be from 0 to 1"));
    }
}

#[test]
fn a_date_that_does_not_exist_is_rejected() {
    let date = TimeDate { year: 2026, month: 2, day: 29 };
    assert!(rejection(allocate_one(gift(1), Expense { date, ..expense(1) }))
        .contains("expenses[0].date"));

    let starts = Gift { first_day: Some(date), ..gift(1) };
    assert!(rejection(allocate_one(starts, expense(1))).contains("gifts[0].first_day"));
    let ends = Gift { last_day: Some(date), ..gift(1) };
    assert!(rejection(allocate_one(ends, expense(1))).contains("gifts[0].last_day"));
}

/// Closes February, with this much of the gift booked toward the slates.
fn close(
    gifts: &[Gift],
    cost: i64,
    amount: i64,
) -> Result<Closing, stet::Error<CloseBooksFailure>> {
    let booked = [Booking { gift: "Ann".into(), expense: "Slates".into(), amount }];
    close_books(&roof(), gifts, &[expense(cost)], &expense(cost).date, &booked)
}

#[test]
fn the_largest_corrections_come_back_with_their_signs() {
    let expiring = Gift { id: "Bo".into(), last_day: Some(expense(0).date), ..gift(i64::MAX) };
    let year = close(&[gift(i64::MAX), expiring], i64::MAX, i64::MAX).unwrap();
    let on_slates =
        |gift: &str, change| Correction { gift: gift.into(), expense: "Slates".into(), change };
    assert_eq!(year.corrections, [on_slates("Ann", -i64::MAX), on_slates("Bo", i64::MAX)]);
    assert_eq!((year.gifts[0].spent_on_closed, year.gifts[1].lapsed), (i64::MAX, i64::MAX));
}

#[test]
fn a_closing_tells_a_fault_in_the_bookings_from_one_in_the_records() {
    let error = close(&[gift(5)], 9, 6).unwrap_err();
    assert_eq!(error.to_string(), "the payments from \"Ann\" add up to more than the gift");
    let problem = CloseBooksFailure::BookingProblem(BookingProblem::MoreThanGift("Ann".into()));
    assert!(matches!(error, stet::Error::Failed(failure) if failure == problem));

    let error = close(&[gift(5), gift(5)], 9, 1).unwrap_err();
    let problem = CloseBooksFailure::Problem(Problem::DuplicateGift("Ann".into()));
    assert!(matches!(error, stet::Error::Failed(failure) if failure == problem));
}

#[test]
fn a_payment_above_its_share_is_refused_with_the_most_in_cents() {
    let grant = [Gift { share: Share { numerator: 1, denominator: 2 }, ..gift(1_000_00) }];
    let error = close(&grant, 600_25, 320_12).unwrap_err();
    assert!(error.to_string().ends_with("above the gift's share, which is at most $300.12"));
    let stet::Error::Failed(CloseBooksFailure::BookingProblem(problem)) = error else {
        panic!("expected a fault in the bookings")
    };
    let (gift, expense) = ("Ann".into(), "Slates".into());
    assert_eq!(problem, BookingProblem::AboveShare { gift, expense, most: 300_12 });
}

#[test]
fn a_negative_payment_or_a_closing_day_that_does_not_exist_is_rejected() {
    let no_day = TimeDate { year: 2026, month: 2, day: 29 };
    assert!(rejection(close(&[gift(5)], 9, -1)).contains("an amount can't be negative"));
    assert!(rejection(close_books(&[], &[], &[], &no_day, &[])).contains("closing_day"));
}

#[test]
fn an_entry_day_crosses_exactly() {
    let march = |day| TimeDate { year: 2026, month: 3, day };
    let late = [Expense { entry_day: Some(march(6)), ..expense(3) }];
    let general = [5, 6].map(|day| {
        close_books(&roof(), &[gift(5)], &late, &march(day), &[]).unwrap().plan.general_total
    });
    assert_eq!(general, [0, 3]);
}

#[test]
fn both_calls_reject_an_entry_day_that_does_not_exist() {
    // One would be late, and the other ahead of time.
    for (month, day) in [(2, 30), (1, 32)] {
        let bill = Expense { entry_day: Some(TimeDate { year: 2026, month, day }), ..expense(1) };
        assert!(rejection(allocate_one(gift(1), bill.clone())).contains("expenses[0].entry_day"));

        let outcome = close_books(&roof(), &[gift(1)], &[bill], &expense(1).date, &[]);
        assert!(rejection(outcome).contains("expenses[0].entry_day"));
    }
}

/// The roof's gift ends in June, and the slates are from August 20 of this year.
fn august_bill(year: i64) -> (Gift, Expense) {
    let last_day = Some(TimeDate { year: 2026, month: 6, day: 30 });
    let date = TimeDate { year, month: 8, day: 20 };
    (Gift { last_day, ..gift(1_000_00) }, Expense { date, ..expense(600_00) })
}

#[test]
fn a_year_from_1000_on_is_taken_as_it_is_written() {
    for (year, general) in [(2026, 600_00), (1000, 0), (9999, 600_00)] {
        let (gift, bill) = august_bill(year);
        assert_eq!(allocate(&roof(), &[gift], &[bill]).unwrap().general_total, general);
    }

    let day = TimeDate { year: 1000, month: 1, day: 1 };
    let gifts = [Gift { first_day: Some(day), last_day: Some(day), ..gift(5) }];
    let expenses = [Expense { date: day, entry_day: Some(day), ..expense(3) }];
    assert_eq!(close_books(&roof(), &gifts, &expenses, &day, &[]).unwrap().freed, 3);
}

#[test]
fn both_calls_reject_a_year_below_1000_and_say_where_it_is() {
    let (gift, bill) = august_bill(2026);
    for year in [0, 26, 999] {
        let on = |month, day| TimeDate { year, month, day };
        let starts = Gift { first_day: Some(on(1, 1)), ..gift.clone() };
        let ends = Gift { last_day: Some(on(6, 30)), ..gift.clone() };
        let entered = Expense { entry_day: Some(on(9, 1)), ..bill.clone() };
        let says = |message: String, place| {
            assert!(message.contains(place), "{message}");
            assert!(message.contains("a year can't be below 1000"), "{message}");
        };

        for (gift, bill, place) in [
            (gift.clone(), august_bill(year).1, "expenses[0].date"),
            (starts, bill.clone(), "gifts[0].first_day"),
            (ends, bill.clone(), "gifts[0].last_day"),
            (gift.clone(), entered, "expenses[0].entry_day"),
        ] {
            says(rejection(allocate_one(gift.clone(), bill.clone())), place);
            says(rejection(close_books(&roof(), &[gift], &[bill], &expense(0).date, &[])), place);
        }

        for closing_day in [on(1, 31), on(12, 31)] {
            let outcome = close_books(&roof(), &[gift.clone()], &[bill.clone()], &closing_day, &[]);
            says(rejection(outcome), "closing_day");
        }
    }
}

#[test]
fn both_calls_reject_a_year_above_9999_and_say_where_it_is() {
    let january = |year, day| TimeDate { year, month: 1, day };
    let gifts = [gift(500_00)];
    let slates = |year| [Expense { date: january(year, 10), ..expense(500_00) }];
    assert!(rejection(allocate(&roof(), &gifts, &slates(10_000))).contains("expenses[0].date"));

    let outcome = close_books(&roof(), &gifts, &slates(10_000), &january(2026, 31), &[]);
    assert!(rejection(outcome).contains("expenses[0].date"));
    let outcome = close_books(&roof(), &gifts, &slates(2026), &january(10_000, 1), &[]);
    assert!(rejection(outcome).contains("closing_day"));
}

#[test]
#[ignore = "needs the broken search that test/failed_check.sh builds"]
fn a_plan_that_fails_the_check_aborts_just_that_call() {
    match allocate(&roof(), &[gift(5)], &[expense(3)]) {
        Err(stet::Error::Call(error)) => {
            assert_eq!(error.kind, stet::ErrorKind::Aborted);
            assert!(error.to_string().contains("the search made a plan that breaks a rule"));
        }
        other => panic!("expected an abort, and got {other:?}"),
    }

    // With no gifts, even the broken search finds the best plan.
    assert_eq!(allocate(&roof(), &[], &[expense(3)]).unwrap().general_total, 3);
}
