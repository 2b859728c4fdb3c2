fn about(town_asks: Amount, requested: Amount, included: Amount, separate: Amount) -> Doubt? {
  find(Town { requested: town_asks, villages: [Village { requested, included, separate }] })[0]
}

// The town has spoken for all of it, or has no room to include more.
expect about(1000, 400, 300, 100) is none
expect about(1000, 400, 0, 400) is none
expect about(1000, 100, 0, 400) is none
expect about(300, 400, 300, 0) is none
expect about(0, 400, 0, 0) is none

expect about(1000, 400, 0, 0) == Doubt { reason: :undeclared, at_stake: 400 }
expect about(1000, 400, 300, 0) == Doubt { reason: :undeclared, at_stake: 100 }
expect about(350, 400, 300, 0) == Doubt { reason: :undeclared, at_stake: 50 }

expect about(1000, 200, 300, 0) == Doubt { reason: :outdated, at_stake: 100 }
expect about(1000, 350, 300, 100) == Doubt { reason: :outdated, at_stake: 50 }
expect about(1000, 0, 300, 100) == Doubt { reason: :outdated, at_stake: 300 }
