// Finds the pieces that reached the wrong bin, and follows one of them back up the line.
import ./belt { Place }
import ./line { Line }
import ./morning { Load, Morning, Stop, has_true_trail }
import ./rubbish { Piece }

// Stands for `count` pieces of one kind in one bin, which all came the same way.
pub data Stray { load: Load, bin: Size, count: Int = 1 }

// In a buyer's bin, this is the weight that the buyer doesn't want. In the tip, it's the weight
// that one of the day's buyers does.
pub fn misplaced_grams(line: Line, bin: Size, piece: Piece) -> Int {
  if line.buyer_at(bin) is some(buyer) { return piece.grams() - piece.grams_of(buyer.material) }
  piece.parts
    .filter(part => line.buyers.any(buyer => buyer.material == part.material))
    .sum(part => part.grams)
}

pub fn is_stray(line: Line, bin: Size, piece: Piece) -> Bool {
  claim result == match line.buyer_at(bin) {
    some(buyer) => piece.parts.any(part => part.material != buyer.material)
    none => piece.parts.any(part => line.buyers.any(buyer => buyer.material == part.material))
  }

  misplaced_grams(line, bin, piece) > 0
}

spec fn has_strayed(line: Line, load: Load) -> Bool {
  load.now.place is :bin(bin) and is_stray(line, bin, load.now.piece)
}

spec fn is_real(morning: Morning, stray: Stray) -> Bool {
  morning.loads.has(stray.load)
    and stray.load.now.place == :bin(stray.bin)
    and has_strayed(morning.line, stray.load)
}

// Those in a bin that isn't pure enough so far come first, and then the heaviest.
pub fn strays(morning: Morning) -> List<Stray> {
  claim every stray in result { is_real(morning, stray) }
  claim result.sum(stray => stray.count)
    == morning.loads.count(load => has_strayed(morning.line, load))

  var found = List<Stray>()
  for load in morning.loads {
    :bin(bin) = load.now.place else continue
    if not is_stray(morning.line, bin, load.now.piece) { continue }

    title = load.now.piece.title()
    if found.find_where(stray => stray.bin == bin and stray.load.now.piece.title() == title)
        is some(at) {
      found[at].count += 1
    } else {
      found.push(Stray { load, bin })
    }
  }

  found.sorted_by(stray => {
    grams = stray.count * misplaced_grams(morning.line, stray.bin, stray.load.now.piece)
    (not is_impure(morning, stray.bin), -grams)
  })
}

fn is_impure(morning: Morning, bin: Size) -> Bool {
  morning.line.buyer_at(bin) is some(buyer) and not buyer.accepts(morning.pieces_at(:bin(bin)))
}

pub type Inquiry {
  pub readonly morning: Morning,  // as it was when the inquiry began
  pub readonly strays: List<Stray>,
  pub readonly chosen: Size,
  pub readonly stop: Size,  // how far along the chosen stray's trail the player is looking
}
  claim every stray in @strays { is_real(@morning, stray) }
  claim @chosen < @strays.size and @stop <= @strays[@chosen].load.past.size
  claim every method { @morning == old @morning and @strays == old @strays }

// Starts where a stray landed, in the bin at `near` if that has one. It's none if nothing has
// strayed.
pub fn Inquiry.open(morning: Morning, near: Place) -> Inquiry? {
  claim (result is not none) == morning.loads.any(load => has_strayed(morning.line, load))
  claim if result is some(opened) { opened.morning == morning }
  claim if result is some(opened) {
    opened.strays.sum(stray => stray.count)
      == morning.loads.count(load => has_strayed(morning.line, load))
  }

  found = strays(morning)
  if found.is_empty() { return none }
  chosen = found.find_where(stray => stray.load.now.place == near) else 0
  Inquiry { morning, strays: found, chosen, stop: found[chosen].load.past.size }
}

pub fn Inquiry.stray(self) -> read Stray { @strays[@chosen] }

pub fn Inquiry.trail(self) -> List<Stop> { @stray().load.past + [@stray().load.now] }

pub fn Inquiry.change_stray(edit self, offset: Int) {
  @chosen = (@chosen + offset).floor_mod(@strays.size)
  @stop = @strays[@chosen].load.past.size
}

pub fn Inquiry.rewind(edit self) {
  claim @chosen == old @chosen and @stop == max(old @stop - 1, 0)

  if @stop > 0 { @stop -= 1 }
}

pub fn Inquiry.advance(edit self) {
  claim @chosen == old @chosen and @stop == min(old @stop + 1, @strays[@chosen].load.past.size)

  if @stop < @stray().load.past.size { @stop += 1 }
}

// The stray as it was at this stop. Before a crusher, that's the item that it was part of.
pub fn Inquiry.followed(self) -> Load {
  claim has_true_trail(@morning.line, @morning.delivery, result) and result.past.size == @stop
  spec load = @strays[@chosen].load
  claim (result.past + [result.now]).is_prefix_of(load.past + [load.now])

  trail = @trail()
  Load { item: @stray().load.item, past: copy trail[..@stop], now: trail[@stop] }
}

// The whole station at that moment. Item 0 reaches the first pad at step 1, and nothing ever waits.
pub fn Inquiry.scene(self) -> Morning { @morning.at_step(@stray().load.item + 1 + @stop) }

pub type Standing = pure_enough | not_pure_enough | spoiled

// How the stray's bin stood when the inquiry began. The tip isn't judged.
pub fn Inquiry.standing(self) -> Standing? {
  // A spoiled bin earns nothing, and no step changes a morning that's over.
  claim if result == :spoiled { @morning.is_over() and @morning.worth(@stray().bin) == 0 }

  // Every buyer's bin is judged, and is called pure enough just when it is.
  spec place = Place.bin(@stray().bin)
  claim match @morning.line.buyer_at(@stray().bin) {
    none => result is none
    some(buyer) => {
      wanted = @morning.material_at(place, buyer.material)
      total = @morning.grams_at(place)
      result is not none
        and (result == :pure_enough) == (total > 0 and wanted * 100 >= total * buyer.purity)
    }
  }

  bin = @stray().bin
  buyer = try @morning.line.buyer_at(bin)
  if buyer.accepts(@morning.pieces_at(:bin(bin))) {
    :pure_enough
  } else if @morning.is_over() {
    :spoiled
  } else {
    :not_pure_enough  // What has yet to land may still save it.
  }
}
