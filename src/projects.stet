// The presenter's craft book: all that she knows how to make.
import ./props { Prop, Quality }

// These are in order, from the closest to the castle to the furthest from it.
pub table Project | title: Str {
  castle          | "model castle"
  lighthouse      | "lighthouse"
  ship            | "pirate ship"
  robot           | "robot"
  theater         | "puppet theater"
  dog_bed         | "dog bed"
  cat_basket      | "cat basket"
  hat             | "party hat"
  sculpture       | "modern sculpture"
}

pub fn Project.is_closer_than(self, other: Project) -> Bool {
  claim result == Project.all[..Int(other)].has(self)

  Int(self) < Int(other)
}

// `ideal` is the prop that the book calls for, and `quality` is what a stand-in has to share with
// it.
pub data Part { name: Text, ideal: Prop, quality: Quality }

pub fn Part.accepts(self, prop: Prop) -> Bool {
  claim if @quality == :shape { result == (prop.shape == @ideal.shape) }

  // Nothing dry is ever trusted to hold a model together.
  claim if result and @quality == :stickiness {
    prop.stickiness > 0 and @ideal.stickiness - 1 <= prop.stickiness <= @ideal.stickiness + 1
  }

  // Nor does she give up on a project while something that's sticky enough is left.
  claim if @quality == :stickiness and prop.stickiness > 0 {
    result or prop.stickiness < @ideal.stickiness - 1 or prop.stickiness > @ideal.stickiness + 1
  }

  prop.is_like(@ideal, @quality)
}

fn shaped(name: Str, ideal: Prop) -> Part { Part { name, ideal, quality: :shape } }
fn sticky(name: Str, ideal: Prop) -> Part { Part { name, ideal, quality: :stickiness } }

// She fetches the parts in this order.
pub fn Project.parts(self) -> List<Part> {
  match self {
    :castle => [
      shaped("keep", :carton),
      shaped("west tower", :tube),
      shaped("east tower", :roll),
      shaped("flag", :cloth),
      sticky("mortar", :glue),
    ]
    :lighthouse => [
      shaped("rock", :carton),
      shaped("tower", :tube),
      shaped("sea", :cloth),
      shaped("lamp", :ball),
      sticky("cement", :glue),
    ]
    :ship => [
      shaped("hull", :carton),
      shaped("mast", :tube),
      shaped("mainsail", :cloth),
      shaped("topsail", :paper),
      sticky("rigging", :tape),
    ]
    :robot => [
      shaped("body", :carton),
      shaped("wiring", :wool),
      shaped("head", :shoebox),
      shaped("eye", :ball),
      sticky("welding", :glue),
    ]
    :theater => [
      shaped("stage", :carton),
      shaped("curtain", :cloth),
      shaped("wig", :wool),
      shaped("backdrop", :paper),
      shaped("puppet", :ball),
    ]
    :dog_bed => [
      shaped("bedstead", :carton),
      shaped("mattress", :cushion),
      shaped("pillow", :wool),
      shaped("blanket", :cloth),
    ]
    :cat_basket => [shaped("basket", :shoebox), shaped("lining", :wool)]
    :hat => [shaped("cone", :paper), shaped("pompom", :wool)]
    :sculpture => []  // Anything is art, so she's never left without a project.
  }
}
