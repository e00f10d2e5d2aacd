// Moves the cursor among the pads and the bins, as they lie on the screen.
import ./belt { Belt, Place }

pub type Direction = left | right | up | down

type Level = main_belt | side_belt | floor

// At an edge, the cursor stays where it is.
pub fn moved(belt: Belt, from: Place, direction: Direction) -> Place {
  (level, column) = locate(belt, from)
  places = List.filled_by(belt.pads.size, pad => Place.pad(pad))
    + List.filled_by(belt.bin_count(), bin => Place.bin(bin))

  ahead = places.filter(place => {
    (other_level, other_column) = locate(belt, place)
    match direction {
      :left => other_level == level and other_column < column
      :right => other_level == level and other_column > column
      :up => Int(other_level) < Int(level)
      :down => Int(other_level) > Int(level)
    }
  })

  ahead.min_by(place => {
    (other_level, other_column) = locate(belt, place)
    ((other_column - column).abs(), (Int(other_level) - Int(level)).abs())
  }) else from
}

fn locate(belt: Belt, place: Place) -> (Level, Size) {
  match place {
    :pad(index) => {
      pad = belt.pads[index]
      (if pad.is_on_side_belt { :side_belt } else { :main_belt }, pad.column)
    }
    :bin(bin) => (:floor, bin)
  }
}

test "the cursor keeps to its belt going across, and to its column going down" {
  belt = Belt.new([1, 0])
  expect moved(belt, :pad(0), :right) == :pad(2) and moved(belt, :pad(2), :right) == :pad(2)
  expect moved(belt, :pad(0), :down) == :pad(1) and moved(belt, :pad(1), :down) == :bin(0)
  expect moved(belt, :pad(2), :down) == :bin(2) and moved(belt, :bin(3), :up) == :pad(2)
  expect moved(belt, :bin(1), :up) == :pad(1) and moved(belt, :bin(0), :left) == :bin(0)
}
