// The things on the studio's shelves, and which of them can stand in for which.

pub type Shape = long | boxy | flat | round | soft | runny

// From 0, which is dry, to 3, which is glue.
pub type Stickiness = Int where 0 <= it <= 3

pub table Prop | title: Str       | shape: Shape | stickiness: Stickiness {
  tube         | "cardboard tube" | :long        | 0
  roll         | "kitchen roll"   | :long        | 0
  baguette     | "baguette"       | :long        | 0
  carton       | "big carton"     | :boxy        | 0
  shoebox      | "shoebox"        | :boxy        | 0
  cloth        | "red cloth"      | :flat        | 0
  paper        | "newspaper"      | :flat        | 0
  pancake      | "syrupy pancake" | :flat        | 1
  ball         | "tennis ball"    | :round       | 0
  tape         | "sticky tape"    | :round       | 2
  cushion      | "cushion"        | :soft        | 0
  wool         | "wool"           | :soft        | 0
  glue         | "glue"           | :runny       | 3
  honey        | "honey"          | :runny       | 2
}

pub const count = 14

expect Prop.all.size == count

// The table's order decides which prop space grabs when nothing else does.
pub fn Prop.is_listed_before(self, other: Prop) -> Bool { Int(self) < Int(other) }

// What a part of a model wants a prop for.
pub type Quality = shape | stickiness

pub fn Prop.is_like(self, other: Prop, quality: Quality) -> Bool {
  match quality {
    :shape => @shape == other.shape
    :stickiness => @stickiness > 0 and (@stickiness - other.stickiness).abs() <= 1
  }
}

test "a stand-in has the same shape" {
  expect Prop.all.filter(prop => prop.is_like(:tube, :shape)) == [:tube, :roll, :baguette]
  expect Prop.all.filter(prop => prop.is_like(:ball, :shape)) == [:ball, :tape]
}

test "a pancake is sticky enough to replace tape, but not glue" {
  expect Prop.all.filter(prop => prop.is_like(:glue, :stickiness)) == [:tape, :glue, :honey]
  expect Prop.all.filter(prop => prop.is_like(:tape, :stickiness))
    == [:pancake, :tape, :glue, :honey]
}
