fn holding(amount: Amount) -> Supply { Supply { held: amount } }

// The town asks for 1,000, which includes 300 of the 400 that its village asks for.
fn palo(at_town: Supply, at_village: Supply) -> Town {
  village = Village { requested: 400, included: 300, supply: at_village }
  Town { requested: 1000, supply: at_town, villages: [village] }
}

test "an included need is counted once, in the town's row" {
  town = palo(Supply {}, Supply {})
  expect town.balance().need == 1000 and town.villages[0].balance().need == 100
  expect town.total() is Balance { requested: 1400, overlap: 300, need: 1100, open: 1100, .. }
}

test "an included need can be met at either place" {
  expect palo(holding(1000), holding(100)).total().unmet == 0
  expect palo(holding(700), holding(400)).total().unmet == 0
  expect palo(holding(1000), holding(400)).total() is Balance { unmet: 0, surplus: 300, .. }
}

test "a surplus doesn't meet a need that wasn't included" {
  expect palo(holding(5000), Supply {}).total() is Balance { unmet: 100, surplus: 4000, .. }
  expect palo(Supply {}, holding(5000)).total() is Balance { unmet: 700, surplus: 4600, .. }
}

test "a delivery displaces a pledge, and never the other way" {
  total = palo(Supply { pledged: 1000, in_transit: 50 }, holding(250)).total()
  expect total is Balance { delivered: 250, unmet: 850, in_transit: 50, pledged: 800, open: 0, .. }
}

test "a town that includes more than the village asks for keeps its own figure" {
  town = Town { requested: 1000, villages: [Village { requested: 200, included: 300 }] }
  expect town.total() is Balance { overlap: 200, need: 1000, .. }
}

type Few = Int where 0 <= it <= 12
data Drawn { requested: Few, included: Few, held: Few, in_transit: Few, pledged: Few }

fn Drawn.village(self) -> Village {
  supply = Supply { held: @held / 3, in_transit: @in_transit / 3, pledged: @pledged / 3 }
  Village { requested: @requested, included: @included, supply }
}

test "a pledge to a village helps for as long as there's room, and no longer" (
  own: Drawn,
  first: Drawn,
  others: List<Drawn>,
  extra: Few,
) {
  villages = [first.village()] + others.map(other => other.village())
  var town = Town { requested: own.requested, supply: own.village().supply, villages }
  (room, open) = (town.villages[0].room(town.balance()), town.total().open)
  town.villages[0].supply.pledged += extra
  expect town.total().open == open - min(extra, room)
}

test "a village waits for its overlap until it's there, whatever its town has" {
  expect palo(holding(1000), Supply {}).total() is Balance { unmet: 100, waiting: 300, .. }
  expect palo(Supply {}, holding(100)).total().waiting == 300
  expect palo(Supply {}, Supply { held: 250, in_transit: 150 }).total().waiting == 150
  expect palo(Supply {}, holding(5000)).total().waiting == 0
}

test "goods on the road lower what a village can receive, and pledges don't" {
  supply = Supply { held: 100, in_transit: 50, pledged: 250 }
  expect palo(holding(1000), supply).villages[0].can_receive() == 250
}
