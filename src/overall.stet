// How each rule does over a whole schedule. A rule is given by its index, which is the same on
// every flight.

import ./cost { Effort }
import ./fraction { Fraction, Term }
import ./odds { Departures, Odds, TooTangled }
import ./schedule { Entry, Times }
import ./score { Rating }

// A flight, and how each rule does on it. The groups aren't kept, since every rule would hold its
// own copy of every passenger in the schedule.
pub data Rated { name: Text, times: Times, passengers: Int, ratings: List<Rating> }

pub fn rate(entry: Entry) -> Rated {
  Rated {
    name: entry.name,
    times: entry.times,
    passengers: entry.flight.passenger_count(),
    ratings: score.score_rules(entry.flight).map(scored => scored.rating),
  }
}

fn rating_of(flights: [Rated], rule: Int) -> Rating {
  Rating {
    name: flights[0].ratings[rule].name,
    disturbances: fraction.mean(flights.map(flight => {
      Term { weight: flight.times, value: flight.ratings[rule].disturbances }
    })),
    blockages: fraction.mean(flights.map(flight => {
      Term { weight: flight.times, value: flight.ratings[rule].blockages }
    })),
  }
}

// Returns each rule's expected values for one departure, drawn at random from all of them.
pub fn ratings(flights: [Rated]) -> List<Rating> {
  List.filled_by(flights[0].ratings.size, rule => rating_of(flights, rule))
}

// The first flight whose odds weren't counted.
pub data TangledFlight { name: Text, tangle: TooTangled }

// Returns the odds of one departure, drawn at random from all of them.
pub fn odds_of(entries: [Entry], rule: Int, effort: Effort) -> Odds {
  odds.of_any(entries.map(entry => {
    groups = entry.flight.rules[rule].call_groups(entry.flight.parties)
    counted = odds.of_boarding(groups, effort) catch tangle {
      fail TangledFlight { name: entry.name, tangle }
    }

    Departures { times: entry.times, odds: counted }
  }))
}

// Returns the index of the flight with the most expected disturbances, or the first that ties.
pub fn worst_flight(flights: [Rated], rule: Int) -> Int {
  var worst = 0
  for at, flight in flights {
    if flights[worst].ratings[rule].disturbances.is_less_than(flight.ratings[rule].disturbances) {
      worst = at
    }
  }

  worst
}

// Returns how many more disturbances the flight expects under this rule than under its own best.
pub fn Rated.could_save(self, rule: Int) -> Fraction {
  own_best = @ratings[score.first_best(@ratings)]
  @ratings[rule].disturbances.minus(own_best.disturbances)
}
