// What a week's dues should come to, worked out from their terms and the player's choices. Only
// claims use these terms.

import ../farm/dues { Account, Due, DueLine, OpenDue }
import ../farm/week { Choice }

// The week's dues, old and new, in order of arrival and before their fees.
pub spec fn all_dues(carried: [OpenDue], brought: [Due]) -> [OpenDue] {
  carried + brought.map(due => OpenDue {
    label: due.label,
    owed: due.amount,
    weeks_to_deadline: due.weeks_to_deadline,
    late_fee: due.late_fee,
    patience: due.patience,
  })
}

pub spec fn fee_on(due: OpenDue) -> Int {
  if due.owed == 0 or due.weeks_to_deadline >= 0 { 0 } else { due.late_fee }
}

// It got the right fee, and every coin of that and of the due is paid or left.
pub spec fn is_balanced(account: Account) -> Bool {
  account.fee == fee_on(account.due)
    and account.paid + account.left == account.due.owed + account.fee
}

pub spec fn is_out_of_patience(due: OpenDue) -> Bool {
  due.patience is some(weeks) and due.weeks_to_deadline + weeks <= 0
}

// Each due has an account that balances, in the same order, and none that's pressing is put off.
pub spec fn are_accounts_of(accounts: [Account], dues: [OpenDue]) -> Bool {
  opaque
  accounts.size == dues.size and every at, account in accounts {
    account.due == dues[at]
      and is_balanced(account)
      and not (account.is_put_off and is_out_of_patience(account.due))
  }
}

// Each due has a line, in the same order, with the right fee and every coin paid or left.
pub spec fn are_lines_of(lines: [DueLine], dues: [OpenDue]) -> Bool {
  opaque
  lines.size == dues.size and every at, line in lines {
    line.label == dues[at].label
      and line.fee == fee_on(dues[at])
      and line.paid + line.left == dues[at].owed + line.fee
  }
}

// Its deadline hasn't come, or the player has put it off.
pub spec fn can_wait(due: OpenDue, choices: [Choice]) -> Bool {
  due.weeks_to_deadline > 0
    or (choices.has(:put_off_dues(due.label)) and not is_out_of_patience(due))
}

// `next` has just the dues of which something is left, in order, on the same terms and a week on.
pub spec fn are_carried_over(next: [OpenDue], dues: [OpenDue], lines: [DueLine]) -> Bool {
  line = lines.last() else return next.is_empty()
  earlier = lines[..lines.size - 1]
  if line.left == 0 { return are_carried_over(next, dues, earlier) }

  due = dues.get(earlier.size) else return false
  carried = next.last() else return false
  carried.label == due.label
    and carried.owed == line.left
    and carried.weeks_to_deadline == due.weeks_to_deadline - 1
    and carried.late_fee == due.late_fee
    and carried.patience == due.patience
    and are_carried_over(next[..next.size - 1], dues, earlier)
}

// Since `earlier`, coins have only moved from what's left to what's paid.
pub spec fn are_paid_down_from(accounts: [Account], earlier: [Account]) -> Bool {
  accounts.size == earlier.size and every at, account in accounts {
    account.due == earlier[at].due
      and account.fee == earlier[at].fee
      and account.paid + account.left == earlier[at].paid + earlier[at].left
      and account.left <= earlier[at].left
  }
}
