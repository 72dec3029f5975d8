import ./fixtures { party_in }

// The parties are separated by commas.
fn linked(parties: Str) -> List<List<Int>> {
  clusters_in(parties.split(',').map(names => party_in(names)))
    .map(cluster => cluster.parties)
    .sorted()
}

test "each side of each row is a cluster" {
  expect linked("1A, 1C, 1D, 1E, 2A, 2B, 2C, 2F") == [[0, 1], [2, 3], [4, 5, 6]]
}

test "a party links the rows and sides where it sits beside strangers" {
  expect linked("1A, 1C 1D 2B, 1F, 2C, 3A, 3B") == [[0, 1, 2, 3], [4, 5]]
}

test "a family that fills one side links nothing to it" {
  expect linked("1A 1B 1C 1D, 1F, 2A 2B") == [[0, 1]]
}
