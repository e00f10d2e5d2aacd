// What's listed for a pad or a bin. This knows nothing about the screen.
import ./belt { Place }
import ./inquiry
import ./line { Line }
import ./machine { Verdict }
import ./morning { Morning, arrivals }
import ./rubbish { Piece }

// A piece at a pad is marked with what the pad does to it, and one in a bin with whether it
// strayed.
pub type Mark = verdict(Verdict) | stray | in_its_place

// One kind of piece.
pub data Entry { mark: Mark, piece: Piece, count: Int }

pub fn entries(morning: Morning, place: Place) -> List<Entry> {
  match place {
    :pad(pad) => pad_entries(morning.line, morning.delivery, pad)
    :bin(bin) => bin_entries(morning, bin)
  }
}

// All that reaches this pad in a whole morning. This isn't given the step, so it's the same at
// each.
fn pad_entries(line: Line, delivery: [Piece], pad: Size) -> List<Entry> {
  spec arrived = arrivals(line, delivery, pad)
  claim every piece in arrived { result.any(entry => entry.piece == piece) }
  claim every at, entry in result { result[..at].all(earlier => earlier.piece != entry.piece) }
  claim every entry in result {
    entry.count > 0
      and entry.count == arrived.count(piece => piece == entry.piece)
      and entry.mark == :verdict(line.verdict(pad, entry.piece))
  }

  pieces =
    arrivals(line, delivery, pad).sorted_by(piece => (Int(piece.parts[0].material), piece.grams()))
  tally(pieces).map(((piece, count)) => {
    Entry { mark: :verdict(line.verdict(pad, piece)), piece, count }
  })
}

// Strays come first.
fn bin_entries(morning: Morning, bin: Size) -> List<Entry> {
  pieces =
    morning.pieces_at(:bin(bin)).sorted_by(piece => not inquiry.is_stray(morning.line, bin, piece))
  tally(pieces).map(((piece, count)) => {
    mark: Mark = if inquiry.is_stray(morning.line, bin, piece) { :stray } else { :in_its_place }
    Entry { mark, piece, count }
  })
}

// Counts the pieces that are alike, in the order that they first appear.
fn tally(pieces: [Piece]) -> List<(Piece, Int)> {
  claim every piece in pieces { result.any(kind => kind.0 == piece) }
  claim every at, kind in result { result[..at].all(earlier => earlier.0 != kind.0) }
  claim every kind in result {
    kind.1 > 0 and kind.1 == pieces.count(piece => piece == kind.0)
  }

  var counts = Map<Piece, Int>()
  for piece in pieces { counts.increment(piece) }
  counts.map((piece, count) => (piece, count))
}

// A longer list gives up one of these places on each page, to say how to turn it.
pub const places_on_page = 10

// `kinds_after` is how many are on later pages.
pub data Page { entries: List<Entry>, kinds_after: Size }

pub fn page_count(kinds: Size) -> Size {
  if kinds <= places_on_page { 1 } else { kinds.ceil_div(places_on_page - 1) }
}

pub fn page(all: [Entry], number: Size) -> Page {
  require number < page_count(all.size)
  claim if all.size <= 10 { result.entries == all } else { 1 <= result.entries.size <= 9 }

  room = if page_count(all.size) == 1 { places_on_page } else { places_on_page - 1 }
  end = min((number + 1) * room, all.size)
  Page { entries: copy all[number * room..end], kinds_after: all.size - end }
}

// Read one after another, the pages are the whole list, with nothing left out or shown twice.
pub proof fn pages_make_the_list(all: [Entry]) {
  claim range_list(0, page_count(all.size)).flat_map(number => page(all, number).entries) == all

  if all.size > 10 { first_pages(all, page_count(all.size)) }
}

proof fn first_pages(all: [Entry], count: Size) {
  require all.size > 10, count <= page_count(all.size)
  claim range_list(0, count).flat_map(number => page(all, number).entries)
    == all[..min(count * 9, all.size)]

  if count > 0 { first_pages(all, count - 1) }
}
