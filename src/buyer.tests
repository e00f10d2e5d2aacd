import ./catalogue { jam_jar }
import ./helpers/sorting { lump }
import ./rubbish { Grams }

const glassworks = Buyer { material: :glass, purity: 95, coins_per_kg: 20 }

test "a bin that's exactly pure enough is paid for its glass alone" {
  expect glassworks.payment([lump(:glass, 9500), lump(:muck, 500)]) == 190
}

test "one gram more of muck, and it earns nothing and doesn't look pure enough" {
  contents = [lump(:glass, 9500), lump(:muck, 501)]
  expect glassworks.payment(contents) == 0
  expect glassworks.weigh(contents).purity() == 94
}

test "an empty bin has no purity, and earns nothing" {
  expect glassworks.weigh([]).purity() is none
  expect not glassworks.accepts([]) and glassworks.payment([]) == 0
}

test "a cap that's still on its jar counts against the bin" {
  expect glassworks.weigh([jam_jar]) == Weighing { wanted: 200, total: 220 }
  expect glassworks.payment([jam_jar]) == 0
}

test "adding muck never raises the payment" (contents: List<Piece>, grams: Grams) {
  expect glassworks.payment(contents + [lump(:muck, grams)]) <= glassworks.payment(contents)
}
