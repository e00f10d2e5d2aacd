import ./catalogue { jam_jar }
import ./helpers/sorting { lump }

test "a joined piece weighs what its parts do, and is as long as the longest" {
  expect jam_jar.grams() == 220 and jam_jar.length() == 12
  expect jam_jar.grams_of(:steel) == 20 and jam_jar.grams_of(:paper) == 0
}

test "crushing a jam jar gives three shards and a squashed cap" {
  fragments = jam_jar.crushed()
  expect fragments.map(piece => (piece.form, piece.grams(), piece.length()))
    == [(:shard, 66, 2), (:shard, 66, 2), (:shard, 68, 2), (:squashed, 20, 4)]
  expect fragments[3].name == "cap"
}

test "a speck of glass is too light to split" {
  speck = lump(:glass, 2, 1)
  expect speck.crushed().map(piece => (piece.grams(), piece.length())) == [(2, 1)]
}

test "crushing never makes anything longer" (piece: Piece) {
  expect piece.crushed().all(fragment => fragment.length() <= piece.length())
}
