// Checks the payments that are already in the books, and starts a plan from them.

import time { Date }
import ./booking_rules { booked_for, booked_from, booked_toward }
import ./books { Books }
import ./eligibility { ends_before, starts_by }
import ./funding { Funding, share_limit }
import ./input_rules
import ./records { Booking, BookingProblem, Cents, Expense }
import ./rules

part proofs/bookings

// A late bill stays open until the day when it was entered is closed too.
pub fn is_closed(expense: Expense, closing_day: Date) -> Bool {
  expense.date <= closing_day and (expense.entry_day else expense.date) <= closing_day
}

// Returns a plan in progress that has just the booked payments.
pub fn enter(books: Books, closing_day: Date, booked: [Booking]) -> Funding fails BookingProblem {
  proved require input_rules.are_sound_gifts(books.gifts),
    input_rules.are_sound_expenses(books.expenses)
  claim succeeds == booking_rules.can_be_booked(
    books.tree.purposes, books.gifts, books.expenses, closing_day, booked,
  )
  claim if fails problem {
    booking_rules.bookings_have(
      books.tree.purposes, books.gifts, books.expenses, closing_day, booked, problem,
    )
  }

  claim if succeeds {
    has_just(books, result, booked) and is_lawful(books, closing_day, result)
  }

  claim never panics
  claim terminates

  gift_at = positions(books.gifts.map(gift => gift.id))
  expense_at = positions(books.expenses.map(expense => expense.id))

  var funding = Funding(books), seen = Set<(Size, Size)>()
  for at, booking in booked {
    invariant has_just(books, funding, booked[..at])
    invariant is_lawful(books, closing_day, funding)
    invariant every i in 0..at {
      booking_rules.is_sound(
        books.tree.purposes,
        books.gifts,
        books.expenses,
        closing_day,
        booked[i],
      )
    }

    invariant booking_rules.has_no_pair_twice(booked[..at])
    invariant are_seen(books, booked[..at], seen)

    g = gift_at.get(booking.gift) else fail :unknown_gift(booking.gift, booking.expense)
    e = expense_at.get(booking.expense) else fail :unknown_expense(booking.gift, booking.expense)
    if not is_closed(books.expenses[e], closing_day) {
      fail :not_closed(booking.gift, booking.expense)
    }

    if seen.has((g, e)) { fail :booked_twice(booking.gift, booking.expense) }
    seen.add((g, e))

    if booking.amount > 0 {
      check_payment(books, funding, g, e, booking.amount)
      funding.pay(g, e, booking.amount)
    }
  }

  funding
}

// Each payment is compared with what's left, so no sum can overflow.
fn check_payment(books: Books, funding: Funding, g: Size, e: Size, amount: Cents)
    fails BookingProblem {
  proved require g < books.gifts.size, e < books.expenses.size, funding.is_for(books), amount > 0
  claim succeeds
    == (rules.is_allowed(books.tree.purposes, books.gifts[g], books.expenses[e], amount)
      and amount <= funding.unfunded[e]
      and amount <= funding.unspent[g])

  gift = books.gifts[g]
  expense = books.expenses[e]
  if not books.tree.is_within(books.expense_purposes[e], books.gift_purposes[g]) {
    fail :outside_purpose(gift.id, expense.id)
  }

  if not starts_by(gift, expense) or ends_before(gift, expense) {
    fail :outside_dates(gift.id, expense.id)
  }

  // This comes before the share, so that a gift which may pay the whole is never said to be above
  // it.
  if amount > funding.unfunded[e] { fail :more_than_expense(expense.id) }

  most = share_limit(books, g, e)
  if amount > most { fail :above_share(gift.id, expense.id, most) }
  if amount > funding.unspent[g] { fail :more_than_gift(gift.id) }
}

fn positions(ids: [Text]) -> Map<Text, Size> {
  claim every id, at in result { at < ids.size and ids[at] == id }
  claim every at in 0..ids.size { result.has(ids[at]) }
  claim never panics

  var found = Map<Text, Size>()
  for at, id in ids { found[id] = at }
  found
}
