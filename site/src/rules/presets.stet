// Common shapes of plan to start from. Each pays $15,000 for a quarter at quota.
import ./plan { Plan, Tier }

pub table Preset | title: Str {
  accelerator    | "Accelerator with a cap"
  cliff          | "Cliff at 80%"
  staircase      | "Staircase of bonuses"
  straight       | "Straight line"
}

pub fn Preset.plan(self) -> Plan {
  match self {
    :accelerator => Plan {
      tiers: [
        Tier { from: 40, rate: 200_00 },
        Tier { from: 100, step: 3_000_00, rate: 300_00 },
        Tier { from: 125, rate: 450_00 },
      ],
      cap: 34_000_00,
    }
    :cliff => Plan { tiers: [Tier { from: 80, step: 10_000_00, rate: 250_00 }] }
    :staircase => Plan {
      tiers: [
        Tier { from: 50, step: 4_000_00 },
        Tier { from: 75, step: 5_000_00 },
        Tier { from: 100, step: 6_000_00 },
        Tier { from: 125, step: 7_000_00 },
        Tier { from: 150, step: 8_000_00 },
      ],
    }
    :straight => Plan { tiers: [Tier { from: 0, rate: 150_00 }] }
  }
}

expect Preset.all.all(preset => preset.plan().pay_at(100) == 15_000_00)
expect Preset.all.all(preset => not preset.plan().is_retroactive)
