// What the presenter says. She never admits to anything.
import ./plans { Plan }
import ./presenter { Event }
import ./projects { Project }
import ./props { Prop }

pub data Remark { text: Text, is_excuse: Bool }

fn chat(text: Str) -> Remark { Remark { text, is_excuse: false } }
fn excuse(text: Str) -> Remark { Remark { text, is_excuse: true } }

pub fn greeting() -> Remark {
  chat("Hello! Today we're making a model castle. Everything is laid out, so nothing can go wrong.")
}

// `turn` chooses among the ways of saying the same thing, and `plan` is her plan after the event.
pub fn about(event: Event, plan: Plan, turn: Size) -> Remark {
  match event {
    :picked_up(prop) => chat(picking_up(prop, turn))
    :attached(prop) => attaching(prop, plan, turn)
    :looked_in_vain(prop) => excuse("And the {prop.title} is... not here. {good_riddance(prop)}")
    :saw_taken(prop) => excuse(seeing_it_go(prop, turn))
    :found_moved(prop) => excuse(finding_it_moved(prop, turn))
    :turned_up(prop) =>
      excuse("And the {prop.title} is back, after a rest. Always rest your {prop.title}.")
    :rescued(prop) => excuse(puppy_on_the_air(prop, turn))
    :heard_bark => excuse(covering_a_bark(turn))
    :finished => signing_off(plan.project)
  }
}

fn one_of(lines: [Text], turn: Size) -> Text { lines[turn % lines.size] }

fn picking_up(prop: Prop, turn: Size) -> Text {
  one_of(
    [
      "Now, take your {prop.title}.",
      "Next, the {prop.title}. Do ask a grown-up first.",
      "Here's the {prop.title}. You'll all have this at home.",
      "Ah, the {prop.title}. Lovely.",
      "I'll just hold up the {prop.title}, so that you can all see.",
    ],
    turn,
  )
}

fn attaching(prop: Prop, plan: Plan, turn: Size) -> Remark {
  part = plan.part_of(prop) else return excuse("The {prop.title} goes on the side, for luck.")
  chat(
    one_of(
      [
        "Press down firmly, and there's our {part.name}.",
        "A fold here, a tuck there, and that's the {part.name}.",
        "On it goes. Have you ever seen a finer {part.name}?",
        "That's the {part.name}. It's supposed to lean.",
        "Count to five, let go slowly... and we have our {part.name}.",
      ],
      turn,
    )
  )
}

fn seeing_it_go(prop: Prop, turn: Size) -> Text {
  one_of(
    [
      "My assistant is removing the {prop.title}, just as we rehearsed.",
      "At this stage, hand your {prop.title} to a dog.",
      "There goes the {prop.title}, off to be recycled.",
      "That was the decoy {prop.title}. Every crafter keeps one.",
      "Drop it. DROP it... is what I said about the whole {prop.title} idea.",
    ],
    turn,
  )
}

fn finding_it_moved(prop: Prop, turn: Size) -> Text {
  one_of(
    [
      "The {prop.title} is over there, where the light is better.",
      "I like to keep my {prop.title} moving. It stays fresher.",
      "There's the {prop.title}. Slightly damp, as it should be.",
    ],
    turn,
  )
}

fn puppy_on_the_air(prop: Prop, turn: Size) -> Text {
  one_of(
    [
      "If you saw a dog with the {prop.title}, please adjust your set.",
      "That's our safety inspector, testing the {prop.title}. It has passed.",
      "The {prop.title} is going back on its shelf after its walk.",
      "And that's how NOT to carry your {prop.title}. Thank you, both.",
    ],
    turn,
  )
}

fn covering_a_bark(turn: Size) -> Text {
  one_of(
    [
      "That's just the pipes. It's an old building.",
      "Woof! That was me. I get so excited about cardboard.",
      "Bless you, camera two.",
      "That noise means that it's setting nicely.",
      "Rough? Yes, it is a little rough at this stage.",
    ],
    turn,
  )
}

table good_riddance(prop: Prop) -> Str {
  :tube     => "Good! A tube is mostly hole anyway."
  :roll     => "Good! It's in the kitchen. The clue is in the name."
  :baguette => "Good! We mustn't play with our food."
  :carton   => "Good! I want you to think outside the box."
  :shoebox  => "Good! The shoes needed it more."
  :cloth    => "Good! Red is so loud on television."
  :paper    => "Good! No news is good news."
  :pancake  => "I flipped it earlier, and it hasn't come down yet."
  :ball     => "It was out. I saw chalk."
  :tape     => "Good! Nobody can ever find the end."
  :cushion  => "Good! Comfort is the enemy of art."
  :wool     => "I've given it back to the sheep."
  :glue     => "Good! Glue is for people who lack confidence."
  :honey    => "The bees have asked for it back, and quite right too."
}

fn signing_off(project: Project) -> Remark {
  if project == :castle { return chat("And there it is: one model castle. Goodbye!") }
  excuse("And there it is: one {project.title}, exactly as promised. Goodbye!")
}

table announcement(project: Project) -> Str {
  :castle     => "So it's a castle, as I said at the start. Do keep up."
  :lighthouse => "It's a lighthouse, of course: the castle of the sea."
  :ship       => "As you've all guessed by now, this is a pirate ship."
  :robot      => "We're making a robot. You may have misheard me."
  :theater    => "Surprise! It's a puppet theater. That was acting."
  :dog_bed    => "Hundreds of you have written in to ask for a dog bed."
  :cat_basket => "It's a cat basket. I've always preferred cats."
  :hat        => "We're making a party hat, because I am having such fun."
  :sculpture  => "It's a modern sculpture. It's about loss."
}

// Adds what she has to say about a change of plan: the new project, new names for the props that
// she has already picked up, and each stand-in that she hasn't announced before.
pub fn Remark.explain_change(edit self, before: Plan, after: Plan, picked_up: [Prop]) {
  if after.project != before.project { @text.add(" {announcement(after.project)}") }

  var renamed = List<Text>(), recast = List<Text>()
  for at, part in after.project.parts() {
    prop = after.cast[at]
    if before.part_of(prop) == part { continue }

    if picked_up.has(prop) {
      renamed.push("the {before.part_of(prop)?.name else prop.title} was the {part.name}")
    } else if prop != part.ideal {
      virtue = match part.quality {
        :shape => "Much better shape"
        :stickiness => "Just as sticky"
      }

      recast.push(" For the {part.name}, I always use the {prop.title}. {virtue}!")
    } else if after.project == before.project {
      recast.push(" The {prop.title} is our {part.name}, naturally.")
    }
  }

  if not renamed.is_empty() { @text.add(" Yes, {listed(renamed)} all along.") }
  @text.add(recast.join(""))
}

// Returns "a, b and c".
pub fn listed(items: [Text]) -> Text {
  if items.size < 2 { return items.join("") }
  last = items.size - 1
  "{items[..last].join(", ")} and {items[last]}"
}
