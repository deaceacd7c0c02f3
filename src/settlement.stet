// Squares what one poet was paid for one round with what they're now due.
import ./money { Aed }
import ./policy { Overpayments }

pub type Settlement {
  pub readonly paid: Aed,
  pub readonly due: Aed,
  pub readonly top_up: Aed,
  pub readonly repayment: Aed,
  pub readonly protected: Aed,  // What the poet keeps beyond their due.
}
  // Every dirham is accounted for, and the poet ends up with at least their due.
  claim @paid + @top_up - @repayment == @due + @protected
  claim @top_up >= 0 and @repayment >= 0 and @protected >= 0
  // Money only moves toward the amount that's due.
  claim @top_up == max(@due - @paid, 0)

pub fn settle(paid: Aed, due: Aed, at_fault: Bool, overpayments: Overpayments) -> Settlement {
  claim result.paid == paid and result.due == due
  claim follows_policy(paid, due, result.repayment, at_fault, overpayments)

  excess = max(paid - due, 0)
  protected: Aed = match overpayments {
    _ if at_fault => 0
    :keep => excess
    :keep_up_to(limit) => min(excess, limit)
    :repay => 0
  }

  Settlement { paid, due, top_up: max(due - paid, 0), repayment: excess - protected, protected }
}

// Whether a repayment takes back all that the policy leaves unprotected, and nothing more.
pub spec fn follows_policy(
  paid: Aed,
  due: Aed,
  repayment: Aed,
  at_fault: Bool,
  overpayments: Overpayments,
) -> Bool {
  left = paid.units - repayment.units
  if at_fault or overpayments is :repay {
    left == min(paid.units, due.units)
  } else if overpayments is :keep_up_to(limit) {
    left == min(paid.units, due.units + limit.units)
  } else {
    left == paid.units
  }
}
