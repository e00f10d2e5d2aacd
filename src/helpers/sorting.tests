// Pieces and mornings for the tests.
import ../belt { Pad }
import ../line { Line }
import ../morning { Morning, Stop }
import ../rubbish { Centimetres, Grams, Material, Part, Piece }

pub fn lump(material: Material, grams: Grams, length: Centimetres = 10) -> Piece {
  Piece.single(Part { name: "lump", material, grams, length })
}

// The morning once this whole cartload has gone down this line.
pub fn finished(line: Line, delivery: [Piece]) -> Morning {
  var morning = Morning.new(line, copy delivery)
  morning.finish()
  morning
}

// What the screen should say that a pad did. This checks the game's Verdict, so it's kept apart.
pub table Fate | arrow: Str | words: Str {
  rode_on      | "→"        | "rode on"
  dropped      | "↓"        | "dropped"
  crushed      | "✕"        | "crushed"
}

// Tells what a pad did to a piece from its next stop, and not from the machine.
pub fn fate(pad: Pad, here: Stop, next: Stop) -> Fate {
  if next.place == pad.chute { return :dropped }
  if next.piece != here.piece { :crushed } else { :rode_on }
}
