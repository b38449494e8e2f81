// Runs the mail house's day, and prints a checksum and the heap's report.
import pretenure { Heap }

import ./day { Plan }

fn chosen_plan() -> Plan? {
  match Env.args() {
    [] => Plan {}
    [mailings, addresses] => {
      count = try Size.of(try addresses.to_int())
      Plan {
        mailings: try Size.of(try mailings.to_int()),
        addresses: count,
        suppressed: count / 10,
      }
    }
    else => none
  }
}

fn main() -> u8 {
  plan = chosen_plan() else {
    Log.line("usage: bench [MAILINGS ADDRESSES]")
    return 2
  }

  var heap = Heap.new()
  checksum = day.run(edit heap, plan)
  Console.print("The checksum is {checksum}.\n\n{heap.report()}")
  0
}
