// How each rule does over a whole schedule. A `rule_index` means the same rule on every flight.

import ./cost { Effort }
import ./fraction { Fraction, Term }
import ./odds { Odds, TooTangled, WeightedOdds }
import ./schedule { ScheduledFlight, Times }
import ./score { Boarding, Rating }

// A flight, and how each rule does on it. The groups aren't kept, since every rule would hold its
// own copy of every passenger in the schedule.
pub data RatedFlight { name: Text, times: Times, passengers: Int, ratings: List<Rating> }

// Whether the flight has the numbers that it would have alone.
pub spec fn RatedFlight.is_for(self, scheduled: ScheduledFlight) -> Bool {
  @name == scheduled.name and @times == scheduled.times and any boardings: [Boarding] {
    score.are_for(boardings, scheduled.flight)
      and @ratings == boardings.map(boarding => boarding.rating)
  }
}

pub spec fn are_for(rated_flights: [RatedFlight], scheduled_flights: [ScheduledFlight]) -> Bool {
  rated_flights.size == scheduled_flights.size
    and every at, rated in rated_flights { rated.is_for(scheduled_flights[at]) }
}

pub fn rate(scheduled: ScheduledFlight) -> RatedFlight {
  claim result.is_for(scheduled)

  RatedFlight {
    name: scheduled.name,
    times: scheduled.times,
    passengers: scheduled.flight.passenger_count(),
    ratings: score.try_rules(scheduled.flight).map(boarding => boarding.rating),
  }
}

// Whether both of a rule's values are the means of every flight's own, weighted by departures.
spec fn is_mean(rating: Rating, rated_flights: [RatedFlight], rule_index: Int) -> Bool {
  rated_flights.size > 0
    and rated_flights.all(rated => 0 <= rule_index < rated.ratings.size)
    and rating.name == rated_flights[0].ratings[rule_index].name
    and rating.disturbances.is_mean_of(rated_flights.map(rated => {
      Term { weight: rated.times, value: rated.ratings[rule_index].disturbances }
    }))
    and rating.blockages.is_mean_of(rated_flights.map(rated => {
      Term { weight: rated.times, value: rated.ratings[rule_index].blockages }
    }))
}

pub spec fn are_means(ratings: [Rating], rated_flights: [RatedFlight]) -> Bool {
  ratings.size == rated_flights.first()?.ratings.size
    and every rule_index, rating in ratings { is_mean(rating, rated_flights, rule_index) }
}

fn rating_of(rated_flights: [RatedFlight], rule_index: Int) -> Rating {
  claim is_mean(result, rated_flights, rule_index)

  Rating {
    name: rated_flights[0].ratings[rule_index].name,
    disturbances: fraction.mean(rated_flights.map(rated => {
      Term { weight: rated.times, value: rated.ratings[rule_index].disturbances }
    })),
    blockages: fraction.mean(rated_flights.map(rated => {
      Term { weight: rated.times, value: rated.ratings[rule_index].blockages }
    })),
  }
}

// Returns each rule's expected values for one departure, drawn at random from all of them.
pub fn ratings(rated_flights: [RatedFlight]) -> List<Rating> {
  claim are_means(result, rated_flights)

  List.filled_by(rated_flights[0].ratings.size, rule_index => rating_of(rated_flights, rule_index))
}

// Returns the odds of one departure, drawn at random from all of them, or fails with the first
// flight whose odds can't be counted.
pub fn odds_of(scheduled_flights: [ScheduledFlight], rule_index: Int, effort: Effort) -> Odds {
  // Every flight is counted as it would be alone, and one that can't be isn't just left out.
  claim if succeeds { last odds.of_any(_) returned mixed and result == mixed }
  claim before odds.of_any(counted) {
    counted.size == scheduled_flights.size and every at, scheduled in scheduled_flights {
      counted[at].times == scheduled.times
        and odds.of_boarding(
          scheduled.flight.rules[rule_index].call_groups(scheduled.flight.parties),
          effort,
        ) returns own
        and counted[at].odds == own
    }
  }

  odds.of_any(scheduled_flights.map(scheduled => {
    groups = scheduled.flight.rules[rule_index].call_groups(scheduled.flight.parties)
    counted = odds.of_boarding(groups, effort) catch tangle {
      fail TooTangled { ..tangle, flight_name: scheduled.name }
    }

    WeightedOdds { times: scheduled.times, odds: counted }
  }))
}

spec fn is_first_worst(worst: Int, rated_flights: [RatedFlight], rule_index: Int) -> Bool {
  0 <= worst < rated_flights.size
    and rated_flights.all(rated => 0 <= rule_index < rated.ratings.size)
    and every at, rated in rated_flights {
      order = rated.ratings[rule_index].disturbances.versus(
        rated_flights[worst].ratings[rule_index].disturbances
      )
      if at < worst { order < 0 } else { order <= 0 }
    }
}

// Returns the index of the flight with the most expected disturbances, or the first that ties.
pub fn worst_flight(rated_flights: [RatedFlight], rule_index: Int) -> Int {
  require rated_flights.size > 0,
    every rated in rated_flights { 0 <= rule_index < rated.ratings.size }
  claim is_first_worst(result, rated_flights, rule_index)

  var worst = 0
  for at, rated in rated_flights {
    invariant if at == 0 {
      worst == 0
    } else {
      is_first_worst(worst, rated_flights[..at], rule_index)
    }

    (most, own) = (
      rated_flights[worst].ratings[rule_index].disturbances,
      rated.ratings[rule_index].disturbances,
    )
    if most.is_less_than(own) {
      prove every earlier in rated_flights[..at] {
        earlier.ratings[rule_index].disturbances.versus(own) < 0
      } by {
        fraction.order_is_transitive(earlier.ratings[rule_index].disturbances, most, own)
      }

      worst = at
    }
  }

  worst
}

// Returns how many more disturbances the flight expects under this rule than under its own best.
pub fn RatedFlight.could_save(self, rule_index: Int) -> Fraction {
  claim any own_best in @ratings {
    own_best.is_as_good_as_all(@ratings)
      and result.is_difference_of(@ratings[rule_index].disturbances, own_best.disturbances)
  }

  own_best = @ratings[score.first_best(@ratings)]
  @ratings[rule_index].disturbances.minus(own_best.disturbances)
}
