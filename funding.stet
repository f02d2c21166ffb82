// A plan that's still being worked on. Gifts and expenses are known by their positions.

import ./books { Books }
import ./plan { GiftReport, Payment, Plan }
import ./records { Cents }

pub data Payer { gift: Size, amount: Cents }

pub type Funding {
  // What each gift has left.
  pub readonly unspent: List<Cents>,
  // What each expense still needs.
  pub readonly unfunded: List<Cents>,
  // The gifts that pay something toward each expense.
  pub readonly payers: List<List<Payer>>,
}

// Begins with nothing paid.
pub fn Funding.new(books: Books) -> Funding {
  Funding {
    unspent: books.gifts.map(gift => gift.amount),
    unfunded: books.expenses.map(expense => expense.amount),
    payers: List.filled(books.expenses.size, List<Payer>()),
  }
}

pub fn Funding.paid(self, gift: Size, expense: Size) -> Cents {
  @payers[expense].first_where(payer => payer.gift == gift)?.amount else 0
}

// Returns how much more the gift's share lets it pay toward the expense.
pub fn Funding.room(self, books: Books, gift: Size, expense: Size) -> Cents {
  share = books.gifts[gift].share
  limit =
    books.expenses[expense].amount.mul_div(share.numerator, share.denominator, :floor) else never
  limit - @paid(gift, expense)
}

pub fn Funding.pay(edit self, gift: Size, expense: Size, amount: Cents) {
  require amount > 0

  @unspent[gift] -= amount
  @unfunded[expense] -= amount
  edit payers = @payers[expense]
  if payers.find_where(payer => payer.gift == gift) is some(at) {
    payers[at].amount += amount
  } else {
    payers.push(Payer { gift, amount })
  }
}

pub fn Funding.take_back(edit self, gift: Size, expense: Size, amount: Cents) {
  edit payers = @payers[expense]
  at = payers.find_where(payer => payer.gift == gift) else panic("only a payer takes money back")
  payers[at].amount -= amount
  if payers[at].amount == 0 { _ = payers.swap_remove(at) }
  @unspent[gift] += amount
  @unfunded[expense] += amount
}

// Leaves whatever is still unfunded to general funds.
pub fn Funding.to_plan(self, books: Books) -> Plan {
  var reports = List<GiftReport>()
  for at, gift in books.gifts {
    unspent = @unspent[at]
    reports.push(GiftReport { id: gift.id, spent: gift.amount - unspent, unspent, payments: [] })
  }

  for expense, payers in @payers {
    for payer in payers {
      reports[payer.gift].payments.push(Payment { expense, amount: payer.amount })
    }
  }

  Plan { gifts: reports, general: @unfunded, general_total: @unfunded.sum() }
}
