// A payment service for the simulated machine. Some of its payments are slow, and the demo's job is
// to find out which, and why.

import probes/assembly { Function, link }
import probes/machine { Machine }
import probes/words { Memory }

// A payment is a record in memory. Each worker has one, and fills it in again for each payment.
pub const merchant_offset = 0
pub const coupon_offset = 8  // The address of a discount, or 0 if there's none.

const discount_address = 4096
const first_payment_address = 4160
const payment_bytes = 16
const workers = 12

const functions: List<Function> = [
  // worker(payment, seed) makes up payments forever.
  Function {
    name: "worker",
    code: [
      :label("next"),
      :compute(1, :r(1), :multiply, :n(48_271)),
      :compute(1, :r(1), :remainder, :n(2_147_483_647)),
      :compute(2, :r(1), :remainder, :n(5)),
      :compute(2, :r(2), :add, :n(101)),
      :store(:word, :r(0), :r(2)),
      :compute(2, :r(1), :bit_and, :n(discount_address)),
      :compute(3, :r(0), :add, :n(coupon_offset)),
      :store(:word, :r(3), :r(2)),
      :call(2, "handle_payment", [:r(0), :r(1)]),
      :sleep(:n(5000)),
      :jump("next"),
    ],
  },
  // handle_payment(payment, luck)
  Function {
    name: "handle_payment",
    code: [
      :compute(2, :r(1), :remainder, :n(4)),
      :call(2, "check_fraud", [:r(2)]),
      :load(2, :word, :r(0)),
      :call(2, "call_bank", [:r(2), :r(1)]),
      :call(2, "write_ledger", [:r(1)]),
    ],
  },
  // check_fraud(links) checks an account, and then the chain of accounts that are linked to it.
  Function {
    name: "check_fraud",
    code: [
      :work(:n(60)),
      :jump_if(:r(0), "linked"),
      :ret(:n(0)),
      :label("linked"),
      :compute(0, :r(0), :subtract, :n(1)),
      :call(0, "check_fraud", [:r(0)]),
    ],
  },
  // call_bank(merchant, luck). One time in seven, merchant 104's bank stalls.
  Function {
    name: "call_bank",
    code: [
      :compute(2, :r(1), :remainder, :n(900)),
      :compute(2, :r(2), :add, :n(300)),
      :compute(3, :r(1), :remainder, :n(7)),
      :jump_if(:r(3), "wait"),
      :compute(3, :r(0), :not_equal, :n(104)),
      :jump_if(:r(3), "wait"),
      :compute(2, :r(2), :multiply, :n(40)),
      :label("wait"),
      :sleep(:r(2)),
    ],
  },
  // write_ledger(luck)
  Function { name: "write_ledger", code: [:compute(0, :r(0), :remainder, :n(150)), :work(:r(0))] },
]

pub fn start() -> Machine {
  var service = Machine(link(functions), Memory(4096))
  if not service.memory.store(discount_address, 15) { panic("the discount is inside the memory") }
  for n in 0..workers {
    service.spawn("worker", [first_payment_address + n * payment_bytes, 1 + n * 7919])
  }

  service
}
