// A plan that's still being worked on. Gifts and expenses are known by their positions.

import ./books { Books }
import ./plan { GiftReport, Payment, Plan }
import ./records { Cents }
import ./rules

part proofs/funding

pub data Payer { gift: Size, amount: Cents }

pub type Funding {
  // What each gift has left.
  pub readonly unspent: List<Cents>,
  // What each expense still needs.
  pub readonly unfunded: List<Cents>,
  // The gifts that pay something toward each expense, in order. One bill may have thousands.
  pub readonly payers: List<List<Payer>>,
  // The gifts' and the expenses' whole amounts.
  pub readonly given: ProofOnly<List<Cents>>,
  pub readonly costs: ProofOnly<List<Cents>>,
}
  claim @unspent.size == @given.size, @unfunded.size == @costs.size, @payers.size == @costs.size
  claim every e in 0..@costs.size { are_payers(@payers[e], @given.size) }

  // No cent is made or lost.
  claim every g in 0..@given.size { @unspent[g] + spent_by(@payers, g) == @given[g] }
  claim every e in 0..@costs.size {
    @unfunded[e] + @payers[e].sum(payer => payer.amount) == @costs[e]
  }

pub spec fn Funding.is_for(self, books: Books) -> Bool {
  @given.size == books.gifts.size
    and @costs.size == books.expenses.size
    and (every g in 0..@given.size { @given[g] == books.gifts[g].amount })
    and every e in 0..@costs.size { @costs[e] == books.expenses[e].amount }
}

pub spec fn Funding.pays(self, gift: Int, expense: Int) -> Int {
  claim result >= 0

  if 0 <= expense < @payers.size { paid_by(@payers[expense], gift) } else { 0 }
}

// Only what this gift pays toward this expense has changed, and by this much.
pub spec fn differ_by(
  before: Funding,
  after: Funding,
  gift: Int,
  expense: Int,
  change: Int,
) -> Bool {
  after.given == before.given
    and after.costs == before.costs
    and (every g in 0..after.given.size {
      after.unspent[g] == before.unspent[g] - if g == gift { change } else { 0 }
    })
    and (every e in 0..after.costs.size {
      after.unfunded[e] == before.unfunded[e] - if e == expense { change } else { 0 }
    })
    and every g in 0..after.given.size {
      every e in 0..after.costs.size {
        after.pays(g, e) == before.pays(g, e) + if g == gift and e == expense { change } else { 0 }
      }
    }
}

// The most that the gift's share lets it pay toward the expense.
pub spec fn share_of(books: Books, gift: Int, expense: Int) -> Int {
  opaque

  require 0 <= gift < books.gifts.size, 0 <= expense < books.expenses.size
  claim result >= 0

  share = books.gifts[gift].share
  books.expenses[expense].amount * share.numerator / share.denominator
}

pub spec fn Funding.is_within_shares(self, books: Books) -> Bool {
  @is_for(books) and every g in 0..books.gifts.size {
    every e in 0..books.expenses.size { @pays(g, e) <= share_of(books, g, e) }
  }
}

// The plan says just what this does, and adds up.
pub spec fn Funding.is_written_as(self, books: Books, plan: Plan) -> Bool {
  @is_for(books)
    and plan.gifts.size == books.gifts.size
    and plan.general == @unfunded
    and rules.funds_exactly(books.expenses, plan)
    and every g in 0..books.gifts.size {
      has_totals(plan.gifts[g], books, g, @unspent[g])
        and has_payments(plan.gifts[g], @payers, g, @payers.size)
    }
}

// Begins with nothing paid.
pub fn Funding.new(books: Books) -> Funding {
  claim result.is_for(books), result.unspent == result.given
  claim every g in 0..books.gifts.size {
    every e in 0..books.expenses.size { result.pays(g, e) == 0 }
  }

  claim never panics

  unspent = books.gifts.map(gift => gift.amount)
  unfunded = books.expenses.map(expense => expense.amount)
  Funding {
    given: proof_only(unspent),
    costs: proof_only(unfunded),
    unspent,
    unfunded,
    payers: List.filled(books.expenses.size, List<Payer>()),
  }
}

pub fn Funding.paid(self, gift: Size, expense: Size) -> Cents {
  proved require expense < @costs.size
  claim result == @pays(gift, expense)
  claim never panics

  payers = @payers[expense]
  at = place_of(payers, gift)
  if at < payers.size and payers[at].gift == gift { payers[at].amount } else { 0 }
}

// Returns where the gift is among an expense's payers, or else where it would go.
pub fn place_of(payers: [Payer], gift: Size) -> Size {
  proved require are_in_order(payers)
  claim result <= payers.size
  claim every at in 0..payers.size { (at < result) == (payers[at].gift < gift) }
  claim paid_by(payers, gift)
    == if result < payers.size and payers[result].gift == gift { payers[result].amount } else { 0 }
  claim never panics

  payers.partition_point(payer => payer.gift < gift)
}

// Returns the most that the gift's share lets it pay toward the expense. It's inline because the
// search asks this at every step.
pub inline fn share_limit(books: Books, gift: Size, expense: Size) -> Cents {
  proved require gift < books.gifts.size, expense < books.expenses.size
  claim result == share_of(books, gift, expense)
  claim never panics

  share = books.gifts[gift].share
  books.expenses[expense].amount.mul_div(share.numerator, share.denominator, :floor) else never
}

// Returns how much more the gift's share lets it pay toward the expense.
pub fn Funding.room(self, books: Books, gift: Size, expense: Size) -> Cents {
  proved require gift < books.gifts.size, expense < books.expenses.size, expense < @costs.size
  proved require @pays(gift, expense) <= share_of(books, gift, expense)
  claim result == share_of(books, gift, expense) - @pays(gift, expense)
  claim never panics

  share_limit(books, gift, expense) - @paid(gift, expense)
}

pub fn Funding.pay(edit self, gift: Size, expense: Size, amount: Cents) {
  require amount > 0
  proved require gift < @given.size, expense < @costs.size
  proved require amount <= @unspent[gift], amount <= @unfunded[expense]
  claim differ_by(old self, self, gift, expense, amount)
  claim never panics

  @unspent[gift] -= amount
  @unfunded[expense] -= amount
  edit payers = @payers[expense]
  at = place_of(payers, gift)
  if at < payers.size and payers[at].gift == gift {
    payers[at].amount += amount
  } else {
    payers.insert(at, Payer { gift, amount })
  }
}

pub fn Funding.take_back(edit self, gift: Size, expense: Size, amount: Cents) {
  proved require gift < @given.size, expense < @costs.size, 0 < amount <= @pays(gift, expense)
  claim differ_by(old self, self, gift, expense, -amount)
  claim never panics

  edit payers = @payers[expense]
  at = place_of(payers, gift)
  payers[at].amount -= amount
  if payers[at].amount == 0 { _ = payers.remove(at) }
  @unspent[gift] += amount
  @unfunded[expense] += amount
}

// Leaves whatever is still unfunded to general funds.
pub fn Funding.to_plan(self, books: Books) -> Plan {
  proved require @is_for(books)
  claim @is_written_as(books, result)
  claim never panics

  var reports = List<GiftReport>()
  for at, gift in books.gifts {
    invariant reports.size == at

    unspent = @unspent[at]
    reports.push(GiftReport { id: gift.id, spent: gift.amount - unspent, unspent, payments: [] })
  }

  for expense, payers in @payers {
    invariant reports.size == books.gifts.size
    invariant every g in 0..reports.size { has_totals(reports[g], books, g, @unspent[g]) }
    invariant every g in 0..reports.size { has_payments(reports[g], @payers, g, expense) }

    spec before = reports
    for done, payer in payers {
      invariant reports.size == books.gifts.size
      invariant every g in 0..reports.size { has_totals(reports[g], books, g, @unspent[g]) }
      invariant every g in 0..reports.size {
        is_extended(before[g], reports[g], expense, paid_by(payers[..done], g))
      }

      prove paid_by(payers[..done], payer.gift) == 0
      reports[payer.gift].payments.push(Payment { expense, amount: payer.amount })
    }

    prove every g in 0..reports.size { has_payments(reports[g], @payers, g, expense + 1) } by {
      one_more_expense(before[g], reports[g], @payers, g, expense)
    }
  }

  prove every e in 0..@costs.size {
    reports.sum(report => rules.paid(report, e)) + @unfunded[e] == @costs[e]
  } by {
    sum_by_gift(@payers[e], reports.size)
    prove every g in 0..reports.size { rules.paid(reports[g], e) == paid_by(@payers[e], g) }
  }

  prove @unfunded.sum() <= books.expenses.sum(expense => expense.amount)
  Plan { gifts: reports, general: @unfunded, general_total: @unfunded.sum() }
}
