# giftplan

This library matches a church's expenses to gifts that were given for particular purposes. It frees
as much general money as the donors' conditions allow, and uses the gifts that expire soonest first.

Your Rust program keeps the books, and the library keeps nothing between calls. `allocate` plans a
whole year. `close_books` plans around the months that you've booked, and offers corrections to them.

## Plan a year
Build the crate, and run the small caller in hosts/rust:

    stet release giftplan.stet --lib rust -o dist/rust
    cargo run --manifest-path hosts/rust/Cargo.toml

For a program of your own, add the dependency `stet_giftplan = { path = "dist/rust" }`, with the path
as seen from your Cargo.toml. Save this as src/main.rs, and run it with `cargo run`.

```rust
use stet_giftplan::{allocate, Expense, Gift, Purpose, Share, TimeDate};

fn main() -> Result<(), Box<dyn std::error::Error>> {
    let purposes = [
        Purpose { name: "youth".into(), parent: None },
        Purpose { name: "camp".into(), parent: Some("youth".into()) },
    ];
    let gifts = [Gift {
        id: "Youth grant".into(),
        purpose: "youth".into(),
        amount: 1_000_00,
        first_day: None,
        last_day: Some(TimeDate { year: 2026, month: 6, day: 30 }),
        share: Share { numerator: 1, denominator: 2 },
    }];
    let expenses = [Expense {
        id: "Tents".into(),
        purpose: "camp".into(),
        date: TimeDate { year: 2026, month: 4, day: 18 },
        amount: 640_25,
        entry_day: None,
    }];

    let plan = allocate(&purposes, &gifts, &expenses)?;
    for report in &plan.gifts {
        for payment in &report.payments {
            println!("{} pays {} toward {}", report.id, payment.amount, expenses[payment.expense].id);
        }
    }
    println!("General funds pay {}", plan.general_total);
    Ok(())
}
```

It prints these lines. All amounts are in cents.

```text
Youth grant pays 32012 toward Tents
General funds pay 32013
```

A gift may pay for its purpose and any part of it, for expenses dated from `first_day` to `last_day`,
both included. Its `share` is the most that it pays of each expense, rounded down. `plan.gifts` has a
report for each gift, and `plan.general` has what general funds pay of each expense. Both are in your
order. NOTES.md has the finer rules, such as how ties are broken.

**The examples below continue this program.** Paste each just above `Ok(())`, after those before it.

## Close a month
`allocate` plans afresh, so it may change a month that you've already reported. `close_books` takes
the same records, with each gift at its full amount, and also a closing day and the booked payments.

```rust
use stet_giftplan::{close_books, Booking};

// Only $300 of the tents was booked to the grant, which could pay $20.12 more.
let booked = [Booking { gift: "Youth grant".into(), expense: "Tents".into(), amount: 300_00 }];
let april = TimeDate { year: 2026, month: 4, day: 30 };
let year = close_books(&purposes, &gifts, &expenses, &april, &booked)?;
assert_eq!(year.plan.general_total, 340_25);
assert_eq!((year.gifts[0].spent_on_closed, year.gifts[0].lapsed), (300_00, 0));
assert_eq!((year.corrections[0].change, year.freed), (20_12, 20_12));
```

An expense is closed once its date, and its entry day if it has one, are on or before the closing
day. It's funded by just its booked payments, and general funds pay the rest. The open expenses are
planned from what's left of each gift, and `year.plan` covers both kinds. A gift has expired if its
last day is on or before the closing day, and its unspent money has then `lapsed`.

`year.corrections` are the fewest cents to add to booked payments, or take off them, that would make
the year as good as a fresh plan. They're only advice, and aren't in `year.plan`.

- Book all of them or none, since a part of the list may be refused or do harm. Add each `change` to
  the payment from its `gift` toward its `expense`, as a pair can't be booked twice.
- They may free nothing, and only spend more of the gifts that expire sooner.
- They count all expired gifts as expiring together, so they never just change whose money lapses.
  One expired gift may still make way for another, if that frees general money or lets less lapse.

## Enter a late bill
If a bill arrives after its month is closed, give it an `entry_day`. It stays open until that day is
closed, so book its payments with the month when it was entered. You may still be told to change
other booked payments, if that frees a gift to pay it.

```rust
// This time the bill for April's tents wasn't entered until May 6, so nothing is booked for it.
let may_6 = TimeDate { year: 2026, month: 5, day: 6 };
let late = [Expense { entry_day: Some(may_6), ..expenses[0].clone() }];
let year = close_books(&purposes, &gifts, &late, &april, &[])?;
assert_eq!((year.plan.gifts[0].spent, year.gifts[0].spent_on_closed), (320_12, 0));
assert!(year.corrections.is_empty());
```

A gift's first and last days still go by the bill's own `date`. An entry day on or before that date
changes nothing, and no entry day changes the plan from `allocate`.

## Take a refund off a closed expense
A refund lowers what each gift may pay, so payments that you've already booked may be refused.

1. Take the refund off the expense's `amount`. Don't enter it as an expense of its own.
2. If the expense's booked payments now add up to more than it does, lower them until they don't.
   Until then, you may be refused with `MoreThanExpense`, which has no figure.
3. Close again. If you're refused with `AboveShare`, lower the payment that it names to its `most`.
   That's the most cents that the gift's share lets it pay toward that expense, and the message has
   it in dollars. You're told of one payment at a time, so repeat this until you're accepted.
4. What you took off a payment is back in its gift. The corrections show any better use for it. If
   you've already carried that year forward, carry each gift's new `unspent` forward instead.

```rust
use stet_giftplan::{stet, BookingProblem, CloseBooksFailure};

// The grant was booked for $320.12 of the tents, and then $40 was refunded.
let mut booked = [Booking { gift: "Youth grant".into(), expense: "Tents".into(), amount: 320_12 }];
let refunded = [Expense { amount: 600_25, ..expenses[0].clone() }];
let refusal = close_books(&purposes, &gifts, &refunded, &april, &booked).unwrap_err();
if let stet::Error::Failed(CloseBooksFailure::BookingProblem(problem)) = refusal {
    if let BookingProblem::AboveShare { most, .. } = problem {
        booked[0].amount = most;
    }
}
let year = close_books(&purposes, &gifts, &refunded, &april, &booked)?;
assert_eq!((booked[0].amount, year.plan.general_total), (300_12, 300_13));
```

## Start a new year
No call sees two years, so none can notice a bill that's charged in both. Keep to this rule.

**A bill is in just one year's records: the year of its entry day if it's late, and otherwise of its
date.** It keeps its own date. Carry forward each gift's `unspent` from a closing with no open expense,
since an open one's planned payments are already off that figure. Include the expired gifts that the
church still holds, as they may yet pay a late bill. A gift keeps its days and its share.

Here a $1,000 grant pays half of youth expenses until December 31, 2026. The bus was $200 in May. The
tents were $640.25 on December 20, but weren't entered until January 8, so they're in 2027's records.

```rust
let date = |year, month, day| TimeDate { year, month, day };
let grant = Gift { last_day: Some(date(2026, 12, 31)), ..gifts[0].clone() };
let from_grant = |bill: &Expense, amount| {
    [Booking { gift: grant.id.clone(), expense: bill.id.clone(), amount }]
};

// The records of 2026 have just the bus, so closing December leaves nothing open.
let bus = Expense::with_defaults("Bus".into(), "youth".into(), date(2026, 5, 1), 200_00);
let booked = from_grant(&bus, 100_00);
let old = close_books(&purposes, &[grant.clone()], &[bus], &date(2026, 12, 31), &booked)?;
assert_eq!((old.plan.gifts[0].unspent, old.gifts[0].lapsed), (900_00, 900_00));

// The records of 2027 have what's left of the grant, and the tents with their own date.
let carried = Gift { amount: old.plan.gifts[0].unspent, ..grant.clone() };
let entry_day = Some(date(2027, 1, 8));
let tents = Expense { date: date(2026, 12, 20), entry_day, ..expenses[0].clone() };
let booked = from_grant(&tents, 320_12);
let new = close_books(&purposes, &[carried], &[tents], &date(2027, 1, 31), &booked)?;
assert_eq!(new.plan.gifts[0].unspent, 579_88);
```

## Errors
You're told of one fault at a time, and your program carries on. `stet::Error::Failed` holds one of
the following, which names the records at fault. `close_books` wraps it in a `CloseBooksFailure`.

- A `Problem` means that your records don't fit together. A name or an id is listed twice, a purpose
  isn't listed or is a part of itself, a gift ends before it starts, or the expenses add up to more
  than 2^63 - 1 cents.
- A `BookingProblem` names a payment whose gift or expense isn't listed, whose expense isn't closed,
  whose pair is booked twice, or that's outside its gift's purpose, dates or share. Or it names a gift
  or an expense that the payments add up to more than. A payment of zero is excused from purpose,
  dates and share.

`stet::Error::Call` has a `kind`.

- `InvalidArgument` means a negative amount, a share outside 0 to 1, a date that doesn't exist, or a
  year outside 1000 to 9999. Every value is checked, even an entry day that would change nothing. The
  message says where the fault is, as in `expenses[0].date` or `closing_day`.
- `Aborted` means a fault in the library, the compiler or the machine. Each plan and each list of
  corrections is checked before it's returned, and you get this in place of one that breaks a rule.
  For a plan, the message is "the search made a plan that breaks a rule".

## Limits
- A correction that frees nothing may be reversed when later bills come in. You may be told to move a
  roof bill to a building gift that expires sooner, and to move it back once a boiler bill needs that
  gift.
- A gift that arrives late in the year can bring corrections to earlier months, unless you give it a
  `first_day`.
- Lapsed money isn't final. A correction or a late bill may still spend it, on an expense within the
  gift's dates. If some went back to its donor, pass a smaller gift.
- Shares add up, so two gifts that each pay half may pay the whole of an expense. Pass each grant as
  one gift, even if it came in installments.
- A mistyped year such as 2062 or 1026 can't be noticed, and is taken as it's written.

## Times
These times are for a year of up to 200 gifts and 5,000 expenses. `allocate` usually takes about
10 ms, and under a second for the hardest years that we could make. `close_books` usually takes about
0.1 s, and about a second for the most tangled bookings. If nearly every gift pays under 1% of nearly
every expense, it can take 1.5 s, and over 3 s on a busy machine.

No time is promised for a larger year. It can take minutes and gigabytes of memory, and may be slow
to close even if it's quick to plan.

## What's proved, and what's tested
The proofs cover every input that isn't an `InvalidArgument`, from after it has crossed from Rust
until the result crosses back. They suppose that memory doesn't run out, and that Stet's standard
library does what it says.

**These are proved of both calls.**
- You're refused just when your records or payments have a fault that's listed under "Errors", and
  the refusal is true of the records that it names.
- No gift is spent outside its purpose, dates or share, or beyond its amount. Its report accounts for
  every cent, in the order of your expenses, with no payment of zero and no expense twice.
- Gifts and general funds together pay each expense's exact amount.
- No plan that keeps those rules, and leaves any closed expenses as you booked them, uses less general
  money. Whatever day you pick, none spends more of the gifts that expire by then.
- Checking your input and making the plan always end, and never panic. That covers all of `allocate`.

**These are also proved of `close_books`.**
- Each gift pays just what you booked toward each closed expense, and `spent_on_closed` is that total.
- A gift's `lapsed` is all of its `unspent` if it has expired, and otherwise zero.
- A bill that's entered after the closing day is never counted as closed, and no payment toward it is
  accepted.
- The `most` in an `AboveShare` is within the gift's share of that expense, and one cent more isn't.

**The corrections are checked on every call,** by a check that's proved to pass no list that breaks
these rules.
- If you book them all and close through the same day again, they're accepted, general funds pay
  exactly `freed` less, and nothing is left to correct.
- The year is then as good as a fresh plan, though its payments may differ. It uses as little general
  money, and spends as much of the gifts that expire by the closing day, and by each later day.
- No list of fewer cents would make the year as good, counting those added and those taken off. So
  there are none unless booking them gains something.
- They name only closed expenses, with no pair twice and none of zero, in the order of your expenses
  and then of your gifts.

**These are only tested.**
- The search for corrections ends with a list that passes its check. If it didn't, `close_books` would
  give `Aborted` or never end. The list's size is compared with two slow models.
- The corrections are the same in whatever order you pass the payments.
- Ties are broken as NOTES.md says. The sorting of the gifts is proved, and what each then spends is
  compared with three slow models.
- A gift pays its earliest expenses first, when nothing needs rearranging.
- `close_books` plans the open expenses just as `allocate` would on their own, ties included.
- An entry day changes no answer unless it keeps its bill open.
- The steps for a refund lead to a closing that's accepted, and the examples on this page run.
- Values and errors cross to and from Rust intact, bad values get an `InvalidArgument`, and each
  message has the right words and figures.
- Years of 200 gifts and 5,000 expenses close within 2 seconds, or 5 to 10 if they're built to be hard.

To check all of this, run `stet prove --thorough` and then `stet test --thorough --scripts`.

## Where things are
| File | What it has |
|-|-|
| giftplan.stet | `allocate`, `close_books` and their claims |
| proved.stet | What's proved of late bills, and of booking the corrections and closing again |
| input_rules.stet, rules.stet, booking_rules.stet, closing_rules.stet | The terms that those claims use |
| records.stet, plan.stet | What's passed in, and what comes back |
| books.stet, purpose_tree.stet, bookings.stet | The checks on input |
| search.stet | The search, which uses priority, eligibility, funding, heights and floors |
| audit.stet, certificate.stet | The check that a plan is valid and the best |
| checked.stet | The search and then that check, which both calls use |
| closing.stet | The plan around what's booked |
| corrections.stet | The corrections, which nearest, nodes and network find, and prices checks |
| proofs/ | Each module's lemmas, the shared ones in spending.stet, and saved proofs in found/ |
| samples.tests | The helpers that the tests share |
| model.tests, closing_model.tests | The slow models |
| hosts/rust/ | The small caller and its tests, which test/hosts.sh runs |
