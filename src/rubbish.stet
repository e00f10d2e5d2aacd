// What rubbish is made of, and what crushing does to it.

pub table Material | title: Str  | symbol: Str {
  steel            | "Steel"     | "■"
  glass            | "Glass"     | "◆"
  paper            | "Paper"     | "≡"
  plastic          | "Plastic"   | "●"
  aluminium        | "Aluminium" | "▲"
  muck             | "Muck"      | "*"
}

pub type Grams = Int where 1 <= it <= 1_000_000
pub type Centimetres = Int where 1 <= it <= 1000

pub data Part { name: Text, material: Material, grams: Grams, length: Centimetres }
pub type Parts = List<Part> where 1 <= it.size <= 8

pub type Form = whole | squashed | shard

// One thing on the belt. If it has several parts, they're joined and travel together.
pub data Piece { name: Text, parts: Parts, form: Form = :whole }

pub const shard_length = 2
const shard_count = 3

pub fn Piece.single(part: Part, form: Form = :whole) -> Piece {
  Piece { name: part.name, parts: [part], form }
}

pub fn Piece.grams(self) -> Int {
  // Every gram is of one material, and of no other.
  claim result == Material.all.sum(material => @grams_of(material))

  @parts.sum(part => part.grams)
}

pub fn Piece.grams_of(self, material: Material) -> Int {
  claim result == @parts.filter(part => part.material == material).sum(part => part.grams)

  @parts.sum(part => part.grams_of(material))
}

fn Part.grams_of(self, material: Material) -> Int {
  if @material == material { @grams } else { 0 }
}

// A joined piece is as long as its longest part.
pub fn Piece.length(self) -> Int {
  claim @parts.all(part => part.length <= result) and @parts.any(part => part.length == result)

  var longest = @parts[0].length
  for part in @parts { longest = max(longest, part.length) }
  longest
}

pub fn Piece.title(self) -> Text {
  match @form {
    :whole => @name
    :squashed => "crushed {@name}"
    :shard => "{@name} shard"
  }
}

pub fn Piece.is_joined(self) -> Bool { @parts.size > 1 }

// Frees the parts. Glass breaks into shards, and anything else is squashed to half its length.
pub fn Piece.crushed(self) -> List<Piece> {
  claim result.sum(fragment => fragment.grams()) == @grams()
  claim every material: Material {
    result.sum(fragment => fragment.grams_of(material)) == @grams_of(material)
  }

  // Every part is crushed, wherever it was in the piece.
  claim result == @parts.flat_map(part => part.crushed())
  claim result.all(fragment => fragment.parts.size == 1)

  var fragments = List<Piece>()
  for at, part in @parts {
    invariant every material: Material {
      fragments.sum(fragment => fragment.grams_of(material))
        == @parts[..at].sum(done => done.grams_of(material))
    }

    fragments.append(part.crushed())
  }

  fragments
}

fn Part.crushed(self) -> List<Piece> {
  claim result.sum(fragment => fragment.grams()) == @grams
  claim every material: Material {
    result.sum(fragment => fragment.grams_of(material)) == @grams_of(material)
  }

  // What the help promises: three small shards, or else half the length, rounded up.
  claim result.size == if @material == :glass and @grams >= 3 { 3 } else { 1 }
  claim every fragment in result {
    if @material == :glass {
      fragment.form == :shard and fragment.length() == min(@length, 2)
    } else {
      fragment.form == :squashed and @length <= fragment.length() * 2 <= @length + 1
    }
  }

  if @material != :glass {
    return [Piece.single(Part { ..self, length: @length.ceil_div(2) }, :squashed)]
  }

  length = min(@length, shard_length)
  if @grams < shard_count { return [Piece.single(Part { ..self, length }, :shard)] }

  // The last shard takes the grams that don't divide evenly.
  share = @grams / shard_count
  shard = Piece.single(Part { ..self, length, grams: share }, :shard)
  [shard, shard, Piece.single(Part { ..self, length, grams: @grams - 2 * share }, :shard)]
}
