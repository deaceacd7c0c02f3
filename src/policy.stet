// How the academy puts things right.
import json { Json }
import ./money { Amount }

// The choices about innocent poets have no defaults, since each one decides who keeps money.
pub data Policy is Json {
  overpayments: Overpayments,
  later_results: LaterResults,
  certificate_cost: Amount = 0,  // What it costs the academy to issue one.
}

// What becomes of money that an innocent poet was paid for a round, beyond what they're now due.
pub type Overpayments = keep | keep_up_to(Amount) | repay

// What becomes of an innocent poet's result in a round that they no longer qualify for.
pub type LaterResults = stand | struck
