// Squares what one poet was paid for one round with what they're now due.
import ./money { Aed }
import ./policy { Overpayments }

pub type Settlement {
  pub readonly paid: Aed,
  pub readonly due: Aed,
  pub readonly top_up: Aed,
  pub readonly repayment: Aed,
  pub readonly protected: Aed,  // What the policy lets the poet keep beyond their due.
  pub readonly forgiven: Aed,   // What they keep beyond that, because it was written off.
}
  // Every dirham is accounted for, and the poet ends up with at least their due.
  claim @paid + @top_up - @repayment == @due + @protected + @forgiven
  claim @top_up >= 0 and @repayment >= 0 and @protected >= 0 and @forgiven >= 0
  // Money only moves toward the amount that's due.
  claim @top_up == max(@due - @paid, 0)

// `written_off` is all that the academy has ever given up collecting from the poet for the round.
pub fn settle(
  paid: Aed,
  due: Aed,
  at_fault: Bool,
  overpayments: Overpayments,
  written_off: Aed = 0,
) -> Settlement {
  proved require written_off >= 0
  claim result.paid == paid and result.due == due
  claim follows_policy(paid, due, result.repayment + result.forgiven, at_fault, overpayments)
  claim result.forgiven == min(written_off, result.repayment + result.forgiven)

  excess = max(paid - due, 0)
  protected: Aed = match overpayments {
    _ if at_fault => 0
    :keep => excess
    :keep_up_to(limit) => min(excess, limit)
    :repay => 0
  }

  forgiven = min(excess - protected, written_off)
  repayment = excess - protected - forgiven
  Settlement { paid, due, top_up: max(due - paid, 0), repayment, protected, forgiven }
}

// Whether a repayment takes back all that the policy leaves unprotected, and nothing more.
pub spec fn follows_policy(
  paid: Aed,
  due: Aed,
  repayment: Aed,
  at_fault: Bool,
  overpayments: Overpayments,
) -> Bool {
  left = paid.units - repayment.units
  if at_fault or overpayments is :repay {
    left == min(paid.units, due.units)
  } else if overpayments is :keep_up_to(limit) {
    left == min(paid.units, due.units + limit.units)
  } else {
    left == paid.units
  }
}
