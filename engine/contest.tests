import ./market { Auction }
import ./plan { Plan }
import ./samples { Case, Sample, any_sample }
import ./scores { plain_ratings }
import ./strategy { Strategy }
import ../tests/helpers { steady }

fn expect_plain_winner(sample: Sample) {
  expect fast_best(sample.day, sample.merchant, Lineup.of(sample.strategies))
    == best_of(plain_ratings(sample.day, sample.merchant, sample.strategies))
}

test "the winner is the one that plain replays of them all would give" (seed: u32) {
  expect_plain_winner(any_sample(seed, most_strategies: 110))
}

test "a generated day has the plain replays' winner" (case: Case) {
  expect_plain_winner(case.sample())
}

// Every bid from Rp 1,000 to Rp 8,999 buys just the evening's auction, and the going rate is far
// above most of them.
const day = Day.new([
  Auction { second: 9 * 3600, price: 9000, sale_chance: 1 },
  Auction { second: 20 * 3600, price: 1000, sale_chance: 1 },
])

const shop = Merchant { budget: 9000, profit_per_item: 20_000 }

test "an outsider wins from any place in any heat" {
  size = lanes * (groups_per_heat + 1) + 1
  position = each(0, lanes, lanes * groups_per_heat - 1, lanes * groups_per_heat, size - 1)
  strategies = List.filled_by(size, at => steady(if at == position { 1000 } else { 9000 }))
  expect fast_best(day, shop, Lineup.of(strategies)).position == position
}

test "a tie goes to the first strategy, though the favorites have already set its score" {
  strategies = [steady(1000)] + List.filled(2 * lanes, steady(8999))
  expect fast_best(day, shop, Lineup.of(strategies)).position == 0
}

test "a tied outsider wins by its drift from any place, in the lanes or beside a bid beyond them" {
  var weights: [Size; hours_per_day] = [0; hours_per_day]
  (weights[0], weights[20]) = (1, 8)
  size = lanes * (groups_per_heat + 1) + 1
  position = each(1, lanes * groups_per_heat - 1, size - 1)

  // Half of these are dropped after the morning, so the winner may have to change lanes.
  var strategies = List.filled_by(size, at => steady(if at % 2 == 0 { 8999 } else { 20_000 }))
  strategies[0] = steady(each(8999, 3_000_000_000))
  strategies[position] = Strategy { ..steady(1000), plan: Plan { weights } }

  best = fast_best(day, shop, Lineup.of(strategies))
  expect (best.position, best.rating.drift) == (position, 20 * 1000 + 4 * 8000)
}

test "strategies that spent it all in the morning are dropped before the evening" {
  lineup = Lineup.of(List.filled(lanes, steady(8999)) + List.filled(lanes, steady(20_000)))
  best = fast_best(day, shop, lineup)
  expect (best.position, best.rating.score.expected_profit) == (0, 19_000)

  targets = lineup.plans.map(plan => targets_of(plan, shop))
  outlook = Outlook.of(day, shop)
  worth = shop.budget + 19_000
  race: ProofOnly<Race> = proof_only(Race { field: Field { day, merchant: shop, lineup }, worth })

  var groups = groups_of(lineup, shop)
  for hour in 0..20 {
    drop_hopeless(edit groups, outlook, F32(worth), hour, race)
    run_hour(edit groups, day, shop, hour, targets, race)
  }

  expect groups[0].is_full() and groups[1].running == 0

  // The heats drop them too, when they're left to run the day.
  var finishers = groups_of(lineup, shop)
  run_heats(edit finishers, day, shop, targets, outlook, F32(worth), race)
  expect running_lanes(finishers) == running_lanes(groups)
}

test "closing ranks keeps every running lane, in as few groups as possible" (running: List<u32>) {
  masks = running.first_items(6)
  var groups = groups_of(Lineup.of(List.filled_by(masks.size * lanes, steady)), shop)
  for number, edit group in groups { group.running = masks[number] }

  before = running_lanes(groups)
  count = close_ranks(edit groups)
  expect count == before.size.ceil_div(lanes)
  expect running_lanes(groups[..count]) == before and running_lanes(groups[count..]).is_empty()
}

fn running_lanes(groups: [Group]) -> List<(Size, Int)> {
  var found = List<(Size, Int)>()
  for group in groups {
    for lane in 0..lanes {
      if (group.running >> lane) & 1 == 1 { found.push((group.position[lane], group.bid[lane])) }
    }
  }

  found.sorted()
}
