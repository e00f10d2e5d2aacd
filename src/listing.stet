// What's listed for a pad or a bin. This knows nothing about the screen.
import ./belt { Place }
import ./inquiry
import ./line { Line }
import ./machine { Verdict }
import ./morning { Morning, arrivals }
import ./rubbish { Piece }

// A piece at a pad is marked with what the pad does to it, and one in a bin with whether it
// strayed.
pub type Mark = verdict(Verdict) | stray | in_its_place

// One kind of piece.
pub data Entry { mark: Mark, piece: Piece, count: Int }

pub fn entries(morning: Morning, place: Place) -> List<Entry> {
  match place {
    :pad(pad) => pad_entries(morning.line, morning.delivery, pad)
    :bin(bin) => bin_entries(morning, bin)
  }
}

// All that reaches this pad in a whole morning. This isn't given the step, so it's the same at
// each.
fn pad_entries(line: Line, delivery: [Piece], pad: Size) -> List<Entry> {
  pieces =
    arrivals(line, delivery, pad).sorted_by(piece => (Int(piece.parts[0].material), piece.grams()))
  tally(pieces).map(((piece, count)) => {
    Entry { mark: :verdict(line.verdict(pad, piece)), piece, count }
  })
}

// Strays come first.
fn bin_entries(morning: Morning, bin: Size) -> List<Entry> {
  pieces =
    morning.pieces_at(:bin(bin)).sorted_by(piece => not inquiry.is_stray(morning.line, bin, piece))
  tally(pieces).map(((piece, count)) => {
    mark: Mark = if inquiry.is_stray(morning.line, bin, piece) { :stray } else { :in_its_place }
    Entry { mark, piece, count }
  })
}

// Counts the pieces that are alike, in the order that they first appear.
fn tally(pieces: [Piece]) -> List<(Piece, Int)> {
  var counts = Map<Piece, Int>()
  for piece in pieces { counts.increment(piece) }
  counts.map((piece, count) => (piece, count))
}

// A longer list gives up one of these places on each page, to say how to turn it.
pub const places_on_page = 10

// `kinds_after` is how many are on later pages.
pub data Page { entries: List<Entry>, kinds_after: Size }

pub fn page_count(kinds: Size) -> Size {
  if kinds <= places_on_page { 1 } else { kinds.ceil_div(places_on_page - 1) }
}

pub fn page(all: [Entry], number: Size) -> Page {
  require number < page_count(all.size)

  room = if page_count(all.size) == 1 { places_on_page } else { places_on_page - 1 }
  end = min((number + 1) * room, all.size)
  Page { entries: copy all[number * room..end], kinds_after: all.size - end }
}
