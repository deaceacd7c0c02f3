// How the academy treats poets who did nothing wrong. Neither choice has a default, since each one
// decides who keeps money.
import json { Json }
import ./money { Amount }

pub data Policy is Json { overpayments: Overpayments, later_results: LaterResults }

// What becomes of money that an innocent poet was paid for a round, beyond what they're now due.
pub type Overpayments = keep | keep_up_to(Amount) | repay

// What becomes of an innocent poet's result in a round that they no longer qualify for.
pub type LaterResults = stand | struck
