// What a bin is worth.
import ./machine { Percent }
import ./rubbish { Material, Piece }

pub type Price = Int where 1 <= it <= 1000

// Buys one bin of `material`, if at least `purity` percent of its weight is that material.
pub data Buyer { material: Material, purity: Percent, coins_per_kg: Price }

// A bin on the scales.
pub data Weighing { wanted: Int, total: Int }

// The wanted part of a joined piece counts for the bin, and the rest counts against it.
pub fn Buyer.weigh(self, contents: [Piece]) -> Weighing {
  Weighing {
    wanted: contents.sum(piece => piece.grams_of(@material)),
    total: contents.sum(piece => piece.grams()),
  }
}

// This rounds down, so that a bin that just misses is never shown as pure enough.
// An empty bin has no purity.
pub fn Weighing.purity(self) -> Int? {
  claim (result is none) == (@total == 0)
  claim if result is some(percent) and 0 <= @wanted <= @total {
    percent * @total <= @wanted * 100 < (percent + 1) * @total
  }

  if @total == 0 { none } else { @wanted * 100 / @total }
}

pub fn Buyer.accepts(self, contents: [Piece]) -> Bool {
  spec wanted = contents.sum(piece => piece.grams_of(@material))
  spec total = contents.sum(piece => piece.grams())
  claim result == (total > 0 and wanted * 100 >= total * @purity)
  claim 0 <= wanted <= total

  @weigh(contents).purity() is some(purity) and purity >= @purity
}

// Pays for the wanted material alone, in whole coins.
pub fn Buyer.payment(self, contents: [Piece]) -> Int {
  spec wanted = contents.sum(piece => piece.grams_of(@material))
  spec total = contents.sum(piece => piece.grams())
  claim result == if wanted * 100 >= total * @purity { wanted * @coins_per_kg / 1000 } else { 0 }

  // Sorting never costs the station money, and padding a bin never earns it any.
  claim 0 <= result * 1000 <= wanted * @coins_per_kg

  if @accepts(contents) { @weigh(contents).wanted * @coins_per_kg / 1000 } else { 0 }
}
