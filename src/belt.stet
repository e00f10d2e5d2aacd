// The shape of the belt. Every pad is a place for a machine, with a chute below it. A chute on the
// main belt leads to a bin or to a side belt, and each belt ends in a bin.
//
//     pad 0 ═════════▶ pad 2 ═══╗
//       ║                ║      ║
//     pad 1 ═══╗         ║      ║
//       ║      ║         ║      ║
//     bin 0  bin 1     bin 2  bin 3

pub type Place = pad(Size) | bin(Size)

// `column` is the bin that the pad is drawn above.
pub data Pad { column: Size, is_on_side_belt: Bool, chute: Place, onward: Place }

pub type Belt { pub readonly pads: List<Pad> }
  // Rubbish comes in at pad 0, and every pad leads to later ones or to bins.
  claim @pads.size >= 1
  claim every index, pad in @pads { leads_on(pad, index, @pads.size) }

spec fn leads_on(pad: Pad, index: Int, pad_count: Int) -> Bool {
  is_ahead(pad.chute, index, pad_count) and is_ahead(pad.onward, index, pad_count)
}

spec fn is_ahead(place: Place, index: Int, pad_count: Int) -> Bool {
  match place {
    :pad(pad) => index < pad < pad_count
    :bin(bin) => bin <= pad_count
  }
}

pub spec fn Belt.has(self, place: Place) -> Bool {
  match place {
    :pad(pad) => pad < @pads.size
    :bin(bin) => bin < @bin_count()
  }
}

// The pads, and then the bins.
pub spec fn Belt.places(self) -> [Place] {
  List.filled_by(@pads.size, pad => Place.pad(pad))
    + List.filled_by(@bin_count(), bin => Place.bin(bin))
}

pub proof fn counted_once(belt: Belt, here: Place, grams: Int) {
  require belt.has(here)
  claim belt.places().sum(place => if here == place { grams } else { 0 }) == grams

  spec at = match here {
    :pad(pad) => pad
    :bin(bin) => belt.pads.size + bin
  }

  sum_differs_at(belt.places(), at, place => if here == place { grams } else { 0 }, _ => 0)
}

// Takes the number of pads on the side belt below each pad of the main belt.
pub fn Belt.new(side_pads: [Size]) -> Belt {
  require not side_pads.is_empty()

  var pads = List<Pad>()
  for index, count in side_pads {
    // Until the last, each pad of the main belt leads to one that's still to be added.
    invariant every at, pad in pads {
      leads_on(pad, at, pads.size + min(side_pads.size - index, 1))
    }

    first = pads.size
    last = first + count
    pads.push(Pad {
      column: first,
      is_on_side_belt: false,
      chute: if count == 0 { :bin(first) } else { :pad(first + 1) },
      onward: if index == side_pads.size - 1 { :bin(last + 1) } else { :pad(last + 1) },
    })

    for column in first..last {
      invariant pads.size == column + 1
      invariant every at, pad in pads { leads_on(pad, at, last + min(side_pads.size - index, 2)) }

      onward: Place = if column == last - 1 { :bin(last) } else { :pad(pads.size + 1) }
      pads.push(Pad { column, is_on_side_belt: true, chute: :bin(column), onward })
    }
  }

  Belt { pads }
}

pub fn Belt.bin_count(self) -> Size { @pads.size + 1 }

test "a side belt hangs below its pad, and ends in a bin of its own" {
  expect Belt.new([1, 0]).pads == [
    Pad { column: 0, is_on_side_belt: false, chute: :pad(1), onward: :pad(2) },
    Pad { column: 0, is_on_side_belt: true, chute: :bin(0), onward: :bin(1) },
    Pad { column: 2, is_on_side_belt: false, chute: :bin(2), onward: :bin(3) },
  ]
}

test "there's one way to each place, and no way back" (first: u8, rest: List<u8>) {
  belt = Belt.new(([first] + rest).map(count => Size(count % 4)))
  exits = belt.pads.flat_map(pad => [pad.chute, pad.onward])
  for bin in 0..belt.bin_count() { expect exits.count(exit => exit == :bin(bin)) == 1 }
  for pad in 1..belt.pads.size {
    expect exits.find(:pad(pad)) is some(exit) and exit / 2 < pad
  }
}
