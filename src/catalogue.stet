// What the village throws away.
import ./rubbish { Centimetres, Grams, Material, Part, Piece }

fn part(name: Str, material: Material, grams: Grams, length: Centimetres) -> Part {
  Part { name, material, grams, length }
}

fn item(name: Str, material: Material, grams: Grams, length: Centimetres) -> Piece {
  Piece.single(part(name, material, grams, length))
}

fn joined(name: Str, take body: Part, take fitting: Part) -> Piece {
  Piece { name, parts: [body, fitting] }
}

pub const food_tin = item("food tin", :steel, 60, 11)
pub const bolt = item("bolt", :steel, 40, 2)
pub const crown_cap = item("crown cap", :steel, 5, 3)
pub const frying_pan = item("frying pan", :steel, 600, 28)

pub const wine_bottle = item("wine bottle", :glass, 450, 30)
pub const beer_bottle = item("beer bottle", :glass, 240, 22)
pub const scent_bottle = item("scent bottle", :glass, 90, 7)
pub const glass_stopper = item("stopper", :glass, 60, 3)

pub const newspaper = item("newspaper", :paper, 140, 35)
pub const leaflet = item("leaflet", :paper, 15, 21)

pub const pop_bottle = item("pop bottle", :plastic, 35, 28)
pub const yoghurt_pot = item("yoghurt pot", :plastic, 10, 8)
pub const bucket = item("bucket", :plastic, 300, 30)

pub const drink_can = item("drink can", :aluminium, 15, 12)
pub const foil_tray = item("foil tray", :aluminium, 12, 14)

pub const grit = item("grit", :muck, 120, 2)
pub const stone = item("stone", :muck, 180, 4)
pub const tea_bag = item("tea bag", :muck, 12, 4)
pub const brick = item("brick", :muck, 700, 20)
pub const cabbage = item("cabbage", :muck, 260, 14)

pub const jam_jar = joined("jam jar", part("jar", :glass, 200, 12), part("cap", :steel, 20, 7))
pub const binder = joined("binder", part("cover", :paper, 220, 32), part("clip", :steel, 80, 24))

pub const crisp_tube =
  joined("crisp tube", part("tube", :paper, 40, 24), part("base", :steel, 15, 8))

pub const toy_truck =
  joined("toy truck", part("cab", :plastic, 160, 18), part("axle", :steel, 40, 8))

pub const kettle =
  joined("kettle", part("body", :aluminium, 320, 20), part("handle", :plastic, 80, 12))
