// How each rule does over a whole schedule. A rule is given by its index, which is the same on
// every flight.

import ./cost { Effort }
import ./fraction { Fraction, Term }
import ./odds { Departures, Odds, TooTangled }
import ./schedule { Entry, Times }
import ./score { Rating, Score }

// A flight, and how each rule does on it. The groups aren't kept, since every rule would hold its
// own copy of every passenger in the schedule.
pub data Rated { name: Text, times: Times, passengers: Int, ratings: List<Rating> }

// Whether the flight has the numbers that it would have alone.
pub spec fn Rated.is_for(self, entry: Entry) -> Bool {
  @name == entry.name and @times == entry.times and any scores: [Score] {
    score.are_for(scores, entry.flight) and @ratings == scores.map(scored => scored.rating)
  }
}

pub spec fn are_for(flights: [Rated], entries: [Entry]) -> Bool {
  flights.size == entries.size and every at, flight in flights { flight.is_for(entries[at]) }
}

pub fn rate(entry: Entry) -> Rated {
  claim result.is_for(entry)

  Rated {
    name: entry.name,
    times: entry.times,
    passengers: entry.flight.passenger_count(),
    ratings: score.score_rules(entry.flight).map(scored => scored.rating),
  }
}

// Whether both of a rule's values are the means of every flight's own, weighted by departures.
spec fn is_mean(rating: Rating, flights: [Rated], rule: Int) -> Bool {
  flights.size > 0
    and flights.all(flight => 0 <= rule < flight.ratings.size)
    and rating.name == flights[0].ratings[rule].name
    and rating.disturbances.is_mean_of(flights.map(flight => {
      Term { weight: flight.times, value: flight.ratings[rule].disturbances }
    }))
    and rating.blockages.is_mean_of(flights.map(flight => {
      Term { weight: flight.times, value: flight.ratings[rule].blockages }
    }))
}

pub spec fn are_means(ratings: [Rating], flights: [Rated]) -> Bool {
  ratings.size == flights.first()?.ratings.size
    and every rule, rating in ratings { is_mean(rating, flights, rule) }
}

fn rating_of(flights: [Rated], rule: Int) -> Rating {
  claim is_mean(result, flights, rule)

  Rating {
    name: flights[0].ratings[rule].name,
    disturbances: fraction.mean(flights.map(flight => {
      Term { weight: flight.times, value: flight.ratings[rule].disturbances }
    })),
    blockages: fraction.mean(flights.map(flight => {
      Term { weight: flight.times, value: flight.ratings[rule].blockages }
    })),
  }
}

// Returns each rule's expected values for one departure, drawn at random from all of them.
pub fn ratings(flights: [Rated]) -> List<Rating> {
  claim are_means(result, flights)

  List.filled_by(flights[0].ratings.size, rule => rating_of(flights, rule))
}

// The first flight whose odds weren't counted.
pub data TangledFlight { name: Text, tangle: TooTangled }

// Returns the odds of one departure, drawn at random from all of them.
pub fn odds_of(entries: [Entry], rule: Int, effort: Effort) -> Odds {
  // Every flight is counted as it would be alone, and one that can't be isn't just left out.
  claim if succeeds { last odds.of_any(_) returned mixed and result == mixed }
  claim before odds.of_any(counted) {
    counted.size == entries.size and every at, entry in entries {
      counted[at].times == entry.times
        and odds.of_boarding(
          entry.flight.rules[rule].call_groups(entry.flight.parties),
          effort,
        ) returns own
        and counted[at].odds == own
    }
  }

  odds.of_any(entries.map(entry => {
    groups = entry.flight.rules[rule].call_groups(entry.flight.parties)
    counted = odds.of_boarding(groups, effort) catch tangle {
      fail TangledFlight { name: entry.name, tangle }
    }

    Departures { times: entry.times, odds: counted }
  }))
}

spec fn is_first_worst(worst: Int, flights: [Rated], rule: Int) -> Bool {
  0 <= worst < flights.size
    and flights.all(flight => 0 <= rule < flight.ratings.size)
    and every at, flight in flights {
      order = flight.ratings[rule].disturbances.versus(flights[worst].ratings[rule].disturbances)
      if at < worst { order < 0 } else { order <= 0 }
    }
}

// Returns the index of the flight with the most expected disturbances, or the first that ties.
pub fn worst_flight(flights: [Rated], rule: Int) -> Int {
  require flights.size > 0, every flight in flights { 0 <= rule < flight.ratings.size }
  claim is_first_worst(result, flights, rule)

  var worst = 0
  for at, flight in flights {
    invariant if at == 0 { worst == 0 } else { is_first_worst(worst, flights[..at], rule) }

    (most, own) = (flights[worst].ratings[rule].disturbances, flight.ratings[rule].disturbances)
    if most.is_less_than(own) {
      prove every earlier in flights[..at] {
        earlier.ratings[rule].disturbances.versus(own) < 0
      } by {
        fraction.order_is_transitive(earlier.ratings[rule].disturbances, most, own)
      }

      worst = at
    }
  }

  worst
}

// Returns how many more disturbances the flight expects under this rule than under its own best.
pub fn Rated.could_save(self, rule: Int) -> Fraction {
  claim any own_best in @ratings {
    @ratings.all(other => own_best.is_as_good_as(other))
      and result.is_difference_of(@ratings[rule].disturbances, own_best.disturbances)
  }

  own_best = @ratings[score.first_best(@ratings)]
  @ratings[rule].disturbances.minus(own_best.disturbances)
}
