// Bills with a deadline, and their accounts for one week.

import ../claims/due_books { all_dues, are_carried_over, are_paid_down_from, is_balanced }
import ./units { Count, Money, Sum }

// The game's own number for a kind of due, such as school fees. Several dues may share one.
pub type Label = Int

// A due, as a week brings it.
pub data Due {
  label: Label,
  amount: Sum,
  // 0 means this week.
  weeks_to_deadline: Count = 0,
  // What it grows by in each week after the deadline's, while any of it is owed.
  late_fee: Sum = 0,
  // The weeks after the deadline until it's pressing, and its creditor can force a sale. With
  // none, it's never pressing.
  patience: Count? = none,
}

// A due, as a household carries it.
pub data OpenDue {
  label: Label,
  // What's left of its amount, and of its fees so far.
  owed: Money,
  // Counted from the next week to be played. It's negative once the deadline has passed.
  weeks_to_deadline: Int = 0,
  late_fee: Sum = 0,
  // Counted from the deadline, as in a Due.
  patience: Count? = none,
}

// What happened to one due in one week.
pub data DueLine {
  label: Label,
  // The late fee that was added at the start of the week.
  fee: Money,
  paid: Money,
  // What's still owed.
  left: Money,
}

// A due during a week.
pub data Account {
  // As it stood before the week's fee.
  due: OpenDue,
  fee: Money,
  paid: Money = 0,
  left: Money,
  is_put_off: Bool = false,
}

// Opens the week's accounts, in order of arrival, and charges the late fees.
pub fn open_accounts(carried: [OpenDue], brought: [Due]) -> List<Account> {
  claim result.map(account => account.due) == all_dues(carried, brought)
  claim every account in result { is_balanced(account) and not account.is_put_off }
  claim result.all(account => account.paid == 0) and result.sum(account => account.paid) == 0

  carried.map(due => Account.open(due)) + brought.map(due => Account.open(due.on_arrival()))
}

fn Due.on_arrival(self) -> OpenDue {
  OpenDue {
    label: @label,
    owed: @amount,
    weeks_to_deadline: @weeks_to_deadline,
    late_fee: @late_fee,
    patience: @patience,
  }
}

fn Account.open(due: OpenDue) -> Account {
  is_late = due.weeks_to_deadline < 0 and due.owed > 0
  fee = if is_late { due.late_fee } else { 0 }
  Account { due, fee, left: due.owed + fee }
}

pub fn Account.is_pressing(self) -> Bool {
  @due.patience is some(weeks) and @due.weeks_to_deadline <= -weeks
}

// Some of the week's dues.
pub type Group =
  // Those that are paid with the week's bills.
  | payable
  | pressing
  | labeled(Label)

pub fn Account.is_in(self, group: Group) -> Bool {
  match group {
    :payable => @due.weeks_to_deadline <= 0 and not @is_put_off
    :pressing => @is_pressing()
    :labeled(label) => @due.label == label
  }
}

// The total for claims, whose arithmetic can't overflow.
pub spec fn total_left(accounts: [Account], group: Group) -> Int {
  accounts.sum(account => if account.is_in(group) { account.left } else { 0 })
}

// A week may bring any number of dues, so their total needn't fit in 64 bits.
pub fn owed_on(accounts: [Account], group: Group) -> i128 {
  claim result == total_left(accounts, group)

  accounts.sum(account => if account.is_in(group) { i128(account.left) } else { 0 })
}

// Pays up to `budget` toward a group, and returns how much that was. Pressing dues go first, then
// the earliest deadline, and then the first to arrive.
pub fn pay_toward(edit accounts: List<Account>, group: Group, budget: Money) -> Money {
  claim result == min(budget, old total_left(accounts, group))
  claim are_paid_down_from(accounts, old accounts)
  claim accounts.sum(account => account.paid)
    == (old accounts).sum(account => account.paid) + result
  claim every at, account in accounts {
    before = (old accounts)[at]
    account.is_put_off == before.is_put_off
      and account.paid <= before.paid + if before.is_in(group) { result } else { 0 }
  }

  claim result > 0 or accounts == old accounts

  var queue = List.filled_by(accounts.size, at => at)
  queue.retain(at => accounts[at].is_in(group))
  queue.sort_by(at => (not accounts[at].is_pressing(), accounts[at].due.weeks_to_deadline))

  var paid = 0
  for position, at in queue {
    invariant 0 <= paid <= budget
    invariant total_left(accounts, group) + paid == old total_left(accounts, group)
    invariant paid == budget or every earlier in queue[..position] { accounts[earlier].left == 0 }

    amount = min(accounts[at].left, budget - paid)
    accounts[at].left -= amount
    accounts[at].paid += amount
    paid += amount
  }

  paid
}

// Returns whether any due was put off.
pub fn put_off(edit accounts: List<Account>, label: Label) -> Bool {
  claim result or accounts == old accounts
  claim accounts.size == old accounts.size and every at, account in accounts {
    before = (old accounts)[at]
    is_affected = before.due.label == label and before.can_be_put_off()
    account == Account { ..before, is_put_off: before.is_put_off or is_affected }
  }

  var has_put_off = false
  for edit account in accounts {
    if account.due.label == label and account.can_be_put_off() {
      account.is_put_off = true
      has_put_off = true
    }
  }

  has_put_off
}

fn Account.can_be_put_off(self) -> Bool { @left > 0 and @is_in(:payable) and not @is_pressing() }

pub fn Account.line(self) -> DueLine {
  DueLine { label: @due.label, fee: @fee, paid: @paid, left: @left }
}

// The dues that the household takes into the next week.
pub fn carry_over(accounts: [Account]) -> List<OpenDue> {
  spec dues = accounts.map(account => account.due)
  spec lines = accounts.map(account => account.line())

  claim are_carried_over(result, dues, lines)

  var carried = List<OpenDue>()
  for account in accounts {
    if account.left == 0 { continue }
    weeks_to_deadline = account.due.weeks_to_deadline - 1
    carried.push(OpenDue { ..account.due, owed: account.left, weeks_to_deadline })
  }

  carried
}
