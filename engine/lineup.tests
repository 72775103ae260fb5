test "a lineup holds each plan once, and gives its strategies back" (
  plans: [Plan; 3],
  picks: List<(Strategy, u8)>,
) {
  strategies = picks.map(((strategy, pick)) => Strategy { ..strategy, plan: plans[pick % 3] })
  lineup = Lineup.of(strategies)
  expect lineup.strategies() == strategies
  expect lineup.plans.size == Set.of(strategies.map(strategy => strategy.plan)).size
}
