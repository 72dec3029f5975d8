// Few values, so that ties are common.
type Small = Int where 0 <= it <= 3

test "the best have the fewest disturbances, then the fewest blockages, and all who tie are named" (
  results: List<(Small, Small)>,
) {
  ratings = results.map(((disturbances, blockages)) => Rating {
    name: "{(disturbances, blockages)}",
    disturbances: Fraction.of(disturbances, 2),
    blockages: Fraction.of(blockages, 6),
  })

  lowest = results.sorted().first() else return
  expect best(ratings).map(rating => rating.name)
    == results.filter(result => result == lowest).map(result => "{result}")
}
