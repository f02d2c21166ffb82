// Why booked payments are accepted just when they're sound, and are entered to the cent.

part of bookings

// The plan in progress has these payments, and no others.
pub spec fn has_just(books: Books, funding: Funding, booked: [Booking]) -> Bool {
  funding.is_for(books)
    and (every g in 0..books.gifts.size {
      funding.unspent[g] == books.gifts[g].amount - booked_from(booked, books.gifts[g])
    })
    and (every e in 0..books.expenses.size {
      funding.unfunded[e] == books.expenses[e].amount - booked_toward(booked, books.expenses[e])
    })
    and every g in 0..books.gifts.size {
      every e in 0..books.expenses.size {
        funding.pays(g, e) == booked_for(booked, books.gifts[g], books.expenses[e])
      }
    }
}

// Each payment is for a closed expense, and keeps its donor's conditions.
pub spec fn is_lawful(books: Books, closing_day: Date, funding: Funding) -> Bool {
  every g in 0..books.gifts.size {
    every e in 0..books.expenses.size {
      funding.pays(g, e) == 0
        or (booking_rules.is_closed(books.expenses[e], closing_day)
          and rules.is_allowed(
            books.tree.purposes,
            books.gifts[g],
            books.expenses[e],
            funding.pays(g, e),
          ))
    }
  }
}

spec fn are_seen(books: Books, booked: [Booking], seen: Set<(Size, Size)>) -> Bool {
  every g: Size {
    every e: Size {
      if g < books.gifts.size and e < books.expenses.size {
        seen.has((g, e)) == any i in 0..booked.size {
          booking_rules.is_between(booked[i], books.gifts[g].id, books.expenses[e].id)
        }
      }
    }
  }
}
