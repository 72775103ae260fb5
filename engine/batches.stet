// Rates any number of strategies on a day, in batches of lanes that can each have a core.

import parallel
import ./lanes { Field, bids_are_in_range, fits_in_lanes, group_keeps_up, groups_of, lanes }
import ./lineup { Lineup }
import ./market { Day, Merchant, hours_per_day }
import ./scores { Rating, are_ratings_of, plain_ratings }
import ./strategy { Strategy }
import ./targets { targets_of }

// The groups in a batch take turns at each hour, while it's in their core's cache.
const batches = 32

pub fn fast_ratings(day: Day, merchant: Merchant, strategies: [Strategy]) -> List<Rating> {
  claim are_ratings_of(result, day, merchant, strategies)

  batch_size = max(strategies.size.ceil_div(batches), 1).round_up(lanes)
  parts = strategies.chunks(batch_size).list()
  rated = parallel.map(parts, batch => batch_ratings(day, merchant, batch))
  proof batches_join(rated, parts, day, merchant)
  rated.flatten()
}

fn batch_ratings(day: Day, merchant: Merchant, strategies: [Strategy]) -> List<Rating> {
  claim are_ratings_of(result, day, merchant, strategies)

  lineup = Lineup.of(strategies)
  if not fits_in_lanes(lineup, merchant) { return plain_ratings(day, merchant, strategies) }

  targets = lineup.plans.map(plan => targets_of(plan, merchant))
  var groups = groups_of(lineup, merchant)
  spec field = Field { day, merchant, lineup }
  spec start = groups
  for hour in 0..hours_per_day {
    // Each lane is where the rules put its strategy at the start of the hour.
    invariant every number, group in groups { field.is_after(start[number], group, hour) }

    for number, edit group in groups {
      invariant every i, each in groups { field.is_after(start[i], each, hour + Int(i < number)) }

      spec before = group
      proof bids_are_in_range(field, group, hour)
      group.advance(day, merchant, hour, targets)
      proof group_keeps_up(field, before, group, hour, targets)
    }
  }

  prove every at, strategy in strategies {
    groups[at / lanes].lane(at % lanes) == field.lane(at, hours_per_day)
      and lineup.at(at) == strategy
  }

  List.filled_by(strategies.size, at => groups[at / lanes].rating(at % lanes, merchant))
}

proof fn batches_join(rated: [List<Rating>], parts: [[Strategy]], day: Day, merchant: Merchant) {
  require rated.size == parts.size,
    every at, ratings in rated { are_ratings_of(ratings, day, merchant, parts[at]) }
  decreases parts.size
  claim are_ratings_of(
    rated.flat_map(ratings => ratings),
    day,
    merchant,
    parts.flat_map(part => part),
  )

  if parts.size > 0 {
    batches_join(rated[..parts.size - 1], parts[..parts.size - 1], day, merchant)
  }
}
