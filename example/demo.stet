// Calls the library directly, as another Stet program would.

import ../src/reinsurance/reinsurance { Building, Contract, Layer, Line, Losses, Program, settle }

fn main() {
  losses = Losses([
    Building { id: "mill", region: :biobio, occupancy: :industrial, loss: 900 },
    Building { id: "house", region: :maule, occupancy: :residential, loss: 100 },
  ])
  placement = [Line { reinsurer: "Andes Re", share: 80 }]
  layer = Layer { attachment: 300, limit: 500, placement }
  program = Program { contracts: [Contract { name: "Catastrophe", cover: :catastrophe([layer]) }] }

  settlement = settle(losses, program)
  for name, account in settlement.reinsurers { Console.print("{name} pays {account.recovery}") }
  Console.print("The insurer keeps {settlement.retained}")
}
