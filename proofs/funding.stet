// Why the payments that are kept by expense come out the same when they're reported by gift.

part of funding

// Each is one of the gifts, pays something, and is listed once, in order.
spec fn are_payers(payers: [Payer], gift_count: Int) -> Bool {
  (every payer in payers { payer.gift < gift_count and payer.amount > 0 }) and are_in_order(payers)
}

pub spec fn are_in_order(payers: [Payer]) -> Bool {
  every j in 0..payers.size {
    every i in 0..j { payers[i].gift < payers[j].gift }
  }
}

pub spec fn paid_by(payers: [Payer], gift: Int) -> Int {
  claim result >= 0

  payers.sum(payer => if payer.gift == gift { payer.amount } else { 0 })
}

pub spec fn spent_by(payers: [List<Payer>], gift: Int) -> Int {
  claim result >= 0

  payers.sum(list => paid_by(list, gift))
}

pub spec fn has_totals(report: GiftReport, books: Books, g: Int, unspent: Int) -> Bool {
  require 0 <= g < books.gifts.size

  report.id == books.gifts[g].id
    and report.unspent == unspent
    and report.spent + unspent == books.gifts[g].amount
}

// The report lists what the gift pays toward the first `count` expenses.
pub spec fn has_payments(report: GiftReport, payers: [List<Payer>], g: Int, count: Int) -> Bool {
  opaque

  0 <= count <= payers.size
    and rules.is_tidy(report)
    and (every payment in report.payments { payment.expense < count })
    and (every e in 0..count { rules.paid(report, e) == paid_by(payers[e], g) })
    and report.payments.sum(payment => payment.amount) == spent_by(payers[..count], g)
}

// The report has gained one payment of this amount, or none if it's zero.
spec fn is_extended(before: GiftReport, after: GiftReport, expense: Int, amount: Int) -> Bool {
  if amount == 0 { return after.payments == before.payments }
  count = before.payments.size
  after.payments.size == count + 1
    and after.payments[..count] == before.payments
    and after.payments[count].expense == expense
    and after.payments[count].amount == amount
}

proof fn one_more_expense(
  before: GiftReport,
  after: GiftReport,
  payers: [List<Payer>],
  g: Int,
  expense: Int,
) {
  require has_payments(before, payers, g, expense), 0 <= expense < payers.size
  require is_extended(before, after, expense, paid_by(payers[expense], g))
  claim has_payments(after, payers, g, expense + 1)
}

proof fn sum_by_gift(payers: [Payer], gift_count: Int) {
  require gift_count >= 0, every payer in payers { payer.gift < gift_count }
  claim range_list(0, gift_count).sum(g => paid_by(payers, g)) == payers.sum(payer => payer.amount)

  if payers.last() is some(last) {
    earlier = payers[..payers.size - 1]
    sum_by_gift(earlier, gift_count)
    prove every n in 0..=gift_count {
      range_list(0, n).sum(g => paid_by(payers, g))
        == range_list(0, n).sum(g => paid_by(earlier, g))
          + if last.gift < n { last.amount } else { 0 }
    }
  }
}

pub proof fn lists_the_payers(funding: Funding, expense: Int) {
  require 0 <= expense < funding.costs.size
  claim every payer in funding.payers[expense] {
    payer.gift < funding.given.size and funding.pays(payer.gift, expense) > 0
  }

  claim every g in 0..funding.given.size {
    funding.pays(g, expense) == 0 or any payer in funding.payers[expense] { payer.gift == g }
  }
}

pub proof fn adds_up_by_expense(funding: Funding, g: Int) {
  require 0 <= g < funding.given.size
  claim funding.given[g] - funding.unspent[g]
    == range_list(0, funding.costs.size).sum(e => funding.pays(g, e))
}

pub proof fn adds_up_by_gift(funding: Funding, e: Int) {
  require 0 <= e < funding.costs.size
  claim funding.costs[e] - funding.unfunded[e]
    == range_list(0, funding.given.size).sum(g => funding.pays(g, e))

  sum_by_gift(funding.payers[e], funding.given.size)
}

// The plan's reports say what the plan in progress does.
pub proof fn reports_agree(funding: Funding, books: Books, plan: Plan) {
  require funding.is_written_as(books, plan)
  claim every report in plan.gifts { rules.is_tidy(report) }
  claim every g in 0..books.gifts.size {
    every e in 0..books.expenses.size { rules.paid(plan.gifts[g], e) == funding.pays(g, e) }
  }

  claim every report in plan.gifts {
    report.spent == report.payments.sum(payment => payment.amount)
      and every payment in report.payments { payment.expense < books.expenses.size }
  }
}
