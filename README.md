# giftplan

A library for Rust that matches a church's expenses to gifts given for particular purposes. It frees
as much general money as the donors' conditions allow, and uses the gifts that expire soonest first.
You pass in the purposes, the gifts and the year's expenses, and get back a report for each gift and
the cost that's left to general funds. It keeps nothing between calls. Once you've booked some
months, a second call keeps them as they are, and offers the smallest corrections.

## Use it
Build the crate, and run the small caller in hosts/rust:

    stet release giftplan.stet --lib rust -o dist/rust
    cargo run --manifest-path hosts/rust/Cargo.toml

In your own program, add the dependency `stet_giftplan = { path = "dist/rust" }`, with the path as
seen from your Cargo.toml.

```rust
use stet_giftplan::{allocate, Expense, Gift, Purpose, Share, TimeDate};

fn main() -> Result<(), Box<dyn std::error::Error>> {
    let purposes = [
        Purpose { name: "youth".into(), parent: None },
        Purpose { name: "camp".into(), parent: Some("youth".into()) },
    ];
    let gifts = [Gift {
        id: "Youth grant".into(),
        purpose: "youth".into(),
        amount: 1_000_00,
        first_day: None,
        last_day: Some(TimeDate { year: 2026, month: 6, day: 30 }),
        share: Share { numerator: 1, denominator: 2 },
    }];
    let expenses = [Expense {
        id: "Tents".into(),
        purpose: "camp".into(),
        date: TimeDate { year: 2026, month: 4, day: 18 },
        amount: 640_25,
        entry_day: None,
    }];

    let plan = allocate(&purposes, &gifts, &expenses)?;
    for report in &plan.gifts {
        for payment in &report.payments {
            // Youth grant pays 32012 toward Tents
            println!("{} pays {} toward {}", report.id, payment.amount, expenses[payment.expense].id);
        }
    }
    println!("General funds pay {}", plan.general_total); // 32013
    Ok(())
}
```

- Amounts are in cents. A gift's `amount` is what there is to spend in this year's records. "Start a
  new year" says what to carry forward.
- A gift may pay for its purpose and any part of it, for expenses dated from `first_day` to
  `last_day`, both included. Its `share` is the most that it pays of each expense, rounded down.
- Pass each grant as one gift, even if it came in installments. Shares add up, so two gifts that
  each pay half may pay the whole of an expense.
- `plan.gifts` and `plan.general` are in the order of your gifts and your expenses.
- Records that don't fit together, such as an id that's listed twice or a purpose that isn't listed,
  give `stet::Error::Failed(Problem)`, which names the record. A negative amount, a share outside 0
  to 1, a date that doesn't exist or a year below 1000 gives `stet::Error::Call`, whose `kind` is
  `InvalidArgument`. Its message says where that is, as in `expenses[0].date` or `closing_day`.
- So a year that's typed as 26 is refused. Other mistyped years, such as 2062 or 1026 for 2026, can't
  be noticed, and are taken as they're written.
- Each plan is also checked before it's returned, and is proved always to pass. If a fault in the
  compiler or the machine made one fail, you'd get `stet::Error::Call` in its place, with the `kind`
  `Aborted` and the message "the search made a plan that breaks a rule". Your program carries on.

A year of up to 200 gifts and 5,000 expenses usually takes about 10 ms, and the hardest that we could
make take under a second. No time is promised for more gifts or more expenses than that. Larger years
can take minutes, and gigabytes of memory.

## Close a month
`allocate` plans afresh, so it may change a month that you've already reported. `close_books` takes
the same records, with each gift at its full amount, and also a closing day and the booked payments.

```rust
use stet_giftplan::{close_books, Booking};

// With the records above, $300 of the tents was booked to the grant.
let booked = [Booking { gift: "Youth grant".into(), expense: "Tents".into(), amount: 300_00 }];
let april = TimeDate { year: 2026, month: 4, day: 30 };
let year = close_books(&purposes, &gifts, &expenses, &april, &booked)?;

println!("General funds pay {}", year.plan.general_total); // 34025
for gift in &year.gifts {
    // Youth grant: 30000 on closed expenses, 0 lapsed
    println!("{}: {} on closed expenses, {} lapsed", gift.id, gift.spent_on_closed, gift.lapsed);
}
for correction in &year.corrections {
    // Youth grant on Tents: +2012
    println!("{} on {}: {:+}", correction.gift, correction.expense, correction.change);
}
println!("They would free {}", year.freed); // 2012
```

- An expense dated on or before the closing day is closed, unless it was entered after that day. It's
  funded by just its booked payments, and the rest of it by general funds. The others are planned
  from what's left of each gift.
- `year.plan` covers the whole year. A gift's unspent money has `lapsed` if its last day is on or
  before the closing day.
- `year.corrections` are the fewest cents to add to booked payments, or take off them, that would make
  the year as good as a fresh plan. They aren't in `year.plan`. They may free nothing, and only spend
  more of the gifts that expire sooner. They may spend money that has lapsed, on expenses within its
  dates. If some went back to its donor, pass a smaller gift.
- For corrections, all gifts whose last day is on or before the closing day count as expiring
  together. So you're never told to correct just to change whose money lapses. One expired gift may
  still have to make way for another, if that frees general money or lets less lapse in all.
- Book all of the corrections or none, since a part of the list may be refused or do harm. Add each to
  its pair's payment, as a pair can't be booked twice.
- A refusal is `stet::Error::Failed(CloseBooksFailure)`, which holds a `Problem` as above or a
  `BookingProblem`. That names a payment whose gift or expense isn't listed, whose expense isn't
  closed, that's booked twice, or that's outside its gift's purpose, dates or share. Or it names a
  gift or an expense that the payments add up to more than. A payment of zero breaks no donor's
  condition, and a negative one is an `InvalidArgument`.

A year of up to 200 gifts and 5,000 expenses is usually closed in about 0.1 s, and one whose bookings
are as tangled as we could make them in about a second. If nearly all 200 gifts each pay under 1% of
nearly every expense, it can take 1.5 s, and over 3 s on a busy machine. No time is promised for more
gifts or more expenses than that. Larger years can take minutes and gigabytes, even ones that
`allocate` plans quickly.

## Enter a late bill
If a bill arrives after its month is closed, give it an `entry_day`. It stays open until that day is
closed, so you aren't told to add it to a month that you've already reported. You may still be told
to change that month's other payments, if that frees a gift to pay the late bill.

```rust
// This time the bill for April's tents wasn't entered until May 6, so nothing is booked for it.
let may_6 = TimeDate { year: 2026, month: 5, day: 6 };
let late = [Expense { entry_day: Some(may_6), ..expenses[0].clone() }];
let year = close_books(&purposes, &gifts, &late, &april, &[])?;

println!("The grant pays {}", year.plan.gifts[0].spent); // 32012
println!("{} of that is on closed expenses", year.gifts[0].spent_on_closed); // 0
println!("There are {} corrections", year.corrections.len()); // 0
```

- Until its entry day is closed, a late bill is planned with the other open expenses. No correction
  names it, and a payment toward it is refused. Book its payments with the month when it was entered.
  If that's in the next year, the bill belongs in that year's records alone.
- A gift's first and last days still go by the bill's own `date`. A gift that ends on June 30 may pay
  a June bill that's entered in July, and one that starts on July 1 may not.
- What a gift is planned to pay toward a late bill isn't `lapsed`. So entering one may take back money
  that an earlier closing said had lapsed.
- An entry day on or before the expense's date changes nothing, and `allocate` ignores entry days.
  Both calls give `InvalidArgument` for one that doesn't exist, or whose year is below 1000.

## Take a refund off a closed expense
A refund lowers what each gift may pay, so payments that you've already booked may be refused.

1. Take the refund off the expense's `amount`. Don't enter it as an expense of its own.
2. If the expense's booked payments now add up to more than it does, lower them until they don't.
   Until then, you may be refused with `MoreThanExpense`, which has no figure.
3. Close again. If you're refused with `AboveShare`, lower the payment that it names to its `most`.
   That's the most cents that the gift's share lets it pay toward that expense, and the message has
   it in dollars. You're told of one payment at a time, so repeat this until you're accepted.
4. What you took off a payment is back in its gift. The corrections show any better use for it. If
   you've already carried that year forward, carry each gift's new `unspent` forward instead.

```rust
use stet_giftplan::{stet, BookingProblem, CloseBooksFailure};

// The grant was booked for $320.12 of the tents, and then $40 was refunded.
let mut booked = [Booking { gift: "Youth grant".into(), expense: "Tents".into(), amount: 320_12 }];
let refunded = [Expense { amount: 600_25, ..expenses[0].clone() }];
let refusal = close_books(&purposes, &gifts, &refunded, &april, &booked).unwrap_err();
println!("{refusal}"); // ... is above the gift's share, which is at most $300.12

if let stet::Error::Failed(CloseBooksFailure::BookingProblem(problem)) = refusal {
    if let BookingProblem::AboveShare { most, .. } = problem {
        booked[0].amount = most; // 30012
    }
}
let year = close_books(&purposes, &gifts, &refunded, &april, &booked)?;
println!("General funds pay {}", year.plan.general_total); // 30013
```

## Start a new year
No call sees two years, so none can notice a bill that's charged in both. Keep to this rule.

**A bill is in just one year's records: the year of its entry day if it's late, and otherwise of its
date.** It keeps its own date. Carry forward each gift's `unspent` from a closing with no open expense,
since an open one's planned payments are already off that figure. Include the expired gifts that the
church still holds, as they may yet pay a late bill. A gift keeps its days and its share.

Here a $1,000 grant pays half of youth expenses until December 31, 2026. The bus was $200 in May. The
tents were $640.25 on December 20, but weren't entered until January 8, so they're in 2027's records.

```rust
let date = |year, month, day| TimeDate { year, month, day };
let grant = Gift { last_day: Some(date(2026, 12, 31)), ..gifts[0].clone() };
let from_grant = |bill: &Expense, amount| {
    [Booking { gift: grant.id.clone(), expense: bill.id.clone(), amount }]
};

// The records of 2026 have just the bus, so closing December leaves nothing open.
let bus = Expense::with_defaults("Bus".into(), "youth".into(), date(2026, 5, 1), 200_00);
let booked = from_grant(&bus, 100_00);
let old = close_books(&purposes, &[grant.clone()], &[bus], &date(2026, 12, 31), &booked)?;
println!("Carry forward {}", old.plan.gifts[0].unspent); // 90000, though it has all lapsed

// The records of 2027 have what's left of the grant, and the tents with their own date.
let carried = Gift { amount: old.plan.gifts[0].unspent, ..grant.clone() };
let entry_day = Some(date(2027, 1, 8));
let tents = Expense { date: date(2026, 12, 20), entry_day, ..expenses[0].clone() };
let booked = from_grant(&tents, 320_12);
let new = close_books(&purposes, &[carried], &[tents], &date(2027, 1, 31), &booked)?;
println!("The grant has {} left", new.plan.gifts[0].unspent); // 57988
```

## What's proved, and what's tested
Both calls first reject a negative amount, a share outside 0 to 1, a date that doesn't exist or a year
below 1000. That's checked on every call, by code that the compiler makes from the types in
records.stet, and which is only tested. The proofs cover every input that passes it.

**These are proved of `allocate`.** input_rules.stet and rules.stet have their exact wording.
- Every call ends with a plan or a `Problem`. It never panics or loops forever.
- You get a plan just when your records fit together: no name or id is listed twice, each purpose
  that's named is listed, none is a part of itself, no gift ends before it starts, and the expenses
  add up to at most 2^63 - 1 cents.
- A `Problem` is true of the record that it names. If there are several, you're told of one.
- No gift is spent outside its purpose, dates or share, or beyond its amount. Its payments add up to
  what its report says is spent, and that and the unspent part add up to the gift.
- A report lists no payment of zero and no expense twice, and is in the order of your expenses.
- Gifts and general funds together pay each expense's exact amount.
- No plan that keeps those rules uses less general money.
- Whatever day you pick, no such plan spends more of the gifts that expire by then.

**These are proved of `close_books`.** booking_rules.stet and closing_rules.stet have their exact
wording.
- You're refused just when your records don't fit together, or your payments have a fault that's
  listed under "Close a month". A refusal is true of the records that it names.
- The `most` in an `AboveShare` is within the gift's share of that expense, and one cent more isn't.
- Each gift pays just what you booked toward each closed expense. The whole year's plan keeps the
  rules above for gifts, reports and expenses.
- No plan that keeps those rules and your closed payments uses less general money, or spends more of
  the gifts that expire by any day.
- A bill that's entered after the closing day is never counted as closed, and no payment toward it is
  accepted. proved.stet has that wording.
- Each gift's `spent_on_closed` is what you booked from it. Its `lapsed` is all of its `unspent` if its
  last day is on or before the closing day, and otherwise zero.
- Checking the payments and making the plan always end, and never panic. That the whole call does is
  only tested, since the search for corrections isn't proved. If that went wrong, you'd get `Aborted`
  and no plan, or the call might never end.

**The corrections are checked on every call,** by a check that's proved to pass no list that breaks
these rules.
- If you book them all and close through the same day again, they're accepted, general funds pay
  exactly `freed` less, and nothing is left to correct. proved.stet has that wording.
- The year is then as good as a fresh plan: it uses as little general money, and spends as much of the
  gifts that expire by the closing day, and by each later day. Its payments may differ from those that
  `allocate` gives.
- If there are any, booking them frees general money, or spends more of the gifts that expire by the
  closing day or by some later one.
- No list of fewer cents would make the year as good, counting those added and those taken off.
- They name only closed expenses, with no pair twice and none of zero, in the order of your expenses
  and then of your gifts. So they never name a bill that's entered after the closing day.

**Where the proofs stop.** They begin once your arguments have crossed from Rust, and end before the
result crosses back. They suppose that memory doesn't run out, and that Stet's standard library does
what it says. They say nothing of how long a call takes.

**These are only tested:**
- That among gifts that expire together, the one whose purpose is deeper in the tree is used first,
  and then the one that's listed first. Sorting them that way is proved. What each then spends is
  compared with three slow models, on random years of up to 60 gifts.
- That a gift pays its earliest expenses first, when nothing needs rearranging.
- That `close_books` plans the open expenses just as `allocate` would on their own, ties included.
- That an entry day changes no answer at all, ties included, unless it keeps its bill open.
- That the search for corrections always ends with a list that passes its check, and the same one in
  whatever order the payments are passed. Its size is also compared with every possible plan for 3
  gifts, and with a textbook minimum-cost flow for up to 26.
- That the steps for a refund always lead to a closing that's accepted.
- The wording of a `Problem`'s or a `BookingProblem`'s message, including its figure in dollars.
- How values and errors pass to and from Rust. That includes `InvalidArgument`, which is checked at
  run time, and `Aborted`, which test/failed_check.sh brings about with a broken search.
- That years of 200 gifts and 5,000 expenses finish soon. Each closing in the tests has 2 seconds, or
  5 to 10 if it's built to be hard.

## Where things are
| File | What it has |
|-|-|
| giftplan.stet | `allocate`, `close_books` and their claims |
| proved.stet | What's proved of late bills, and of booking the corrections and closing again |
| input_rules.stet, rules.stet, booking_rules.stet, closing_rules.stet | The terms that those claims use |
| records.stet, plan.stet | What's passed in, and what comes back |
| books.stet, purpose_tree.stet, bookings.stet | The checks on input |
| search.stet | The search, which uses priority, eligibility, funding, heights and floors |
| audit.stet, certificate.stet | The check that a plan is valid and the best |
| closing.stet | The plan around what's booked |
| corrections.stet | The corrections, which nearest and network find, and prices checks |
| proofs/ | Each module's lemmas, and saved proofs in found/ |
| hosts/rust/ | The small caller and its tests, which test/hosts.sh runs |
