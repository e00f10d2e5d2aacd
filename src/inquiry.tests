import ./catalogue
import ./days { week }
import ./helpers/sorting { finished }

fn stray_titles(day: Size) -> List<Text> {
  strays(finished(week[day].line, week[day].delivery))
    .map(stray => "{stray.count} {stray.load.now.piece.title()}")
}

test "good rubbish in the tip has strayed, and muck there hasn't" {
  expect stray_titles(0) == ["3 bolt"]
}

test "the strays that spoil a bin are listed by their weight" {
  expect stray_titles(1) == ["2 food tin", "1 grit", "1 scent bottle", "2 tea bag", "2 crown cap"]
}

test "a stray that spoils a bin comes before a heavier one in the tip" {
  var line = week[0].line
  line.put(:bin(0), 0)
  line.put(:bin(1), 1)
  expect strays(finished(line, week[0].delivery)).map(stray => stray.load.now.piece.name)
    == ["grit", "food tin", "beer bottle", "wine bottle"]
}

test "a jar has strayed into the glass bin if its cap is still on" {
  var line = week[2].line
  line.clear(:pad(0))
  line.clear(:pad(1))
  expect strays(finished(line, week[2].delivery))
    .any(stray => stray.bin == 3 and stray.load.now.piece.is_joined())
}

test "only a joined piece's wrong part is misplaced" {
  line = week[2].line
  expect [0, 1, 3].map(bin => misplaced_grams(line, bin, catalogue.jam_jar)) == [220, 200, 20]
  expect misplaced_grams(line, 0, catalogue.binder) == 80
}

test "a shard rewinds through the crusher into the jar that it came from" {
  var inquiry =
    Inquiry.open(finished(week[2].line, week[2].delivery), :pad(0)) else panic("shards stray")
  var titles = List<Text>()
  for _ in 0..5 {
    titles.push(inquiry.followed().now.piece.title())
    inquiry.rewind()
  }

  expect titles == ["jar shard", "jar shard", "jar shard", "jam jar", "jam jar"]
}

test "there's nothing to follow before anything has landed" {
  expect Inquiry.open(Morning.new(week[0].line, week[0].delivery), :pad(0)) is none
}

test "at every stop, the piece that's followed is in the scene exactly once" (
  day: u8,
  swaps: List<u8>,
) {
  index = day % week.size
  var line = week[index].line
  for swap in swaps {
    line.put(:pad(swap / 8 % line.belt.pads.size), swap % line.machines.size)
  }

  var inquiry = Inquiry.open(finished(line, week[index].delivery), :pad(0)) else return
  for _ in inquiry.strays.map(stray => stray.bin) {
    for _ in inquiry.trail() {
      followed = inquiry.followed()
      expect inquiry.scene().loads.count(load => load == followed) == 1
      inquiry.rewind()
    }

    expect inquiry.followed().now.place == :pad(0)
    inquiry.change_stray(1)
  }
}
