# Puppy on the Air

A television presenter is making a model castle. You are the studio puppy, and would prefer a dog
bed, or on some days a lighthouse, a pirate ship, a robot or a puppet theater. Carry off her props
while the live camera points elsewhere, and she'll improvise:

> And the glue is... not here. Good! Glue is for people who lack confidence. For the mortar, I
> always use the honey. Just as sticky!

An episode takes about three minutes, and ends with her finished object and a transcript of her
excuses. `n` then opens the next one's titles, and `r` tries the same puzzle again, as often as you
like and at no cost in stars. When you quit, even by Ctrl-C, the report of every try that you
finished is left in your terminal.

## Running it

    stet build
    tmp/main                    # a random episode, which wishes for the dog bed
    tmp/main --episode 7        # the same shelves and puzzle every time
    tmp/main --wish ship        # or bed, lighthouse, robot or theater
    tmp/main --tied glue,tube   # any shelf names, or none

The options can be combined. `--wish` and `--tied` apply only to the first episode and its retries,
and ties that leave the wish with no par are refused.

It needs a terminal of at least 80 by 24 that can show emoji.

| Key | What it does |
|-|-|
| arrows, `wasd` or `hjkl` | trot |
| space | grab the prop underfoot or beside you, or drop it |
| `b` | bark, which stalls her and turns her toward you |
| `c` | pause, and read her craft book |
| `f` | turn fast forward on or off |
| Page Up, Page Down or the wheel | scroll her subtitles |
| `r` | retry the same puzzle, which asks first during a show: `y` restarts, and `n` carries on |
| `q` | quit, which asks first during a show: `y` leaves, and `n` carries on |

Hide props in a den (`~~`). Keep them out of the live shot (`//`) and the next one (`--`). Her sight
is the dots. She makes the first project in her book that she believes she can finish, so doom all
that are above your wish (🐶). Steal too much, and the cat gets a basket.

Her subtitles stay where you scroll them until she says a new line, and then return to their end and
follow her again. They also open at their end when you come back from the craft book, or from a
terminal that was too small. For the wheel, point at them.

Each episode has two props tied to their shelves, marked as in `{glue}`, which she can use and you
can't take. Par is the fewest thefts that will do. A win gets one star, a second if you grabbed no
more different props than par, and a third if neither she nor the live camera ever saw you grab or
carry one.

A par doesn't promise that there's time to win, since the cameras can stay on a shelf until she has
emptied it. An episode for which no pair of ties is known to leave time starts anyway, with a true
par. Of episodes 0 to 10,000 with each wish, the only one with no known win is
`--episode 271 --wish lighthouse`.

## What's proved

These hold in every try at an episode, whatever the puppy does. The show's clock runs in beats,
eight to a second.

**Her plan**
- She's always making the first project in her book that she can finish with the props that she
  believes are available. What she has picked up always counts as available.
- Of the ways to make it, she chooses one that wastes the fewest props that she has picked up, and
  then one with the fewest stand-ins.
- A prop can stand in for another exactly when it has the same shape. For a part that sticks things
  together, it has to be sticky instead, and at most one level more or less sticky.

**The props**
- No prop plays two parts, goes on the model twice or vanishes. A finished object has all of its
  parts.
- Once she has picked a prop up, it stays in her hands or on the model, and can't be stolen. Nothing
  comes off the model.
- A prop lies where it is until she picks it up from that spot, or the puppy grabs it from a step
  away at most. The puppy keeps it until it drops it or is caught.

**What she knows**
- She sees exactly a wedge of four steps ahead and one step all around, and never into a den. Nor
  does she ever set foot in one.
- She comes to believe that a prop is missing only when she has gone to fetch it and it's in a den
  or the puppy's mouth, or when she sees it being grabbed or carried.
- She comes to believe that a prop is back, or has moved, only when it's really there, and she sees
  it, has just looked for it, or is told that the puppy was caught with it.
- When she looks for a prop, she finds it if it's lying anywhere outside a den.
- She never overlooks a prop in her sight, whether it's lying or carried, even as she finishes. If
  it's grabbed from a spot in her sight she knows at once, even if she can't see the puppy.

**Trotting and grabbing**
- The puppy moves only for a trot, at once or in the next beat. Once it has grabbed a prop, it moves
  only for a trot that was asked for after that grab.
- Of the props that it could get, a grab prefers one that's underfoot to one that's a step away, and
  within each of those, one that the puppy has already taken.
- "Took" never rises while a prop that the puppy has already taken lies underfoot.

**Cameras and barks**
- While the show is on, the puppy never takes or keeps a prop in the live shot. If it's caught, it
  has to sit, the prop goes back on its shelf, and she knows that. Nothing else makes it sit.
- A puppy with an empty mouth that isn't sitting gets a prop whenever it grabs, if the show is on,
  an untied one is within a step of it, and both are out of the live shot.
- A camera is marked as next before it goes live, and only the passing of time changes the cameras.
- A bark turns her toward the puppy, and holds her up for three more seconds of the show. While
  she's held up she doesn't walk, search, build or finish, though she still sees.

**Par, ties and stars**
- Every puzzle has a true par: there are that many untied props without which she'd choose the wish,
  and nobody ever wins having taken fewer. That there's time to steal them isn't proved.
- Ties are refused for having no par only if no choice of thefts would make her choose the wish.
- A simulated show only counts toward an episode's ties if it was won at par.
- A tied prop stays on its shelf until she picks it up.
- A prop counts as taken exactly when it has been in the puppy's mouth, so "took" never falls.
- The puppy starts unseen, and is seen from the moment that it's caught on camera or she sees a prop
  grabbed or carried. Nothing else makes it seen, and that's never undone.
- There are stars exactly when she has finished the wish: three if it was at par and unseen, one if
  it was neither, and otherwise two.

**The transcript**
- No line is lost or rewritten once it has been recorded, and nothing changes after the show ends.

**Carried props on the screen**
- The spot that's chosen for the picture of the puppy's prop is never in the live shot, and is in
  her sight only if the puppy is too.
- Neither that spot nor the one for what she holds has a lying prop, the model, the puppy or the
  presenter on it, and the two are never the same.

**Retrying and leaving**
- While `q` or `r` is asking, no time passes in the show and no key changes it, even the key that
  answers, unless that's `y` to `r`.
- A retry starts the show exactly as a first try does. Only `n` on the closing screen changes the
  episode's number or its puzzle.
- Only the end of a show changes the list of reports to be printed, so `r` and `n` lose none. That
  finishing a show adds its report and keeps the earlier ones is only tested, as is the printing.

### Where the proofs stop

Most are about the state of an episode, before and after each beat or move (`Broadcast.apply` and
src/rules.stet). None covers which key makes which move, which keys a screen listens for, the
clock's pace, or the drawing itself. They take as given the floor plan, the cameras' shots, the
props' shapes and stickiness, and the parts in her book. They don't rule out a panic.

## What's only tested

- That the book's order is the order of closeness to the castle.
- Which spots the cameras can see, and how long a camera's warning lasts.
- That a waiting step is still taken after a drop, or a space that gets nothing.
- That turning to the front to finish takes her just one beat.
- That the puppy takes at most eight steps a second, sits for 2.5 seconds, and can bark every ten.
- That she can walk to every open spot, faces the way that she walks, and builds at the table.
- That a prop in a den changes nothing that she does or says until she looks for it.
- That she always finds some project (for all 16,384 sets of props), that the show ends wherever
  the props are left, and that a player has time to win episodes 1 to 40 at par.
- Which wish and ties an episode has, and that its two ties spoil one of the smallest winning sets.
- What `--wish` and `--tied` accept, and that they only apply to the first episode.
- The verdicts and their hints, and how the wish, the ties, par and the stars are shown and printed.
- What she says, that each mishap and change of plan gets an excuse, and that the printed
  transcript has them all.
- That a carried prop is drawn on the first side that will do, and left off only if none will.
- Where `q` and `r` act, ask or do nothing, which keys answer them, and that the player comes back
  to the screen that they left.
- That a retry resets the beat's timer and the scrolling too, so that the same keys at the same
  moments give the same screens and stars as on a first try.
- That the reports are printed once each, oldest first, after `q`, Ctrl-C or a signal.
- The keys, the pauses and the screen, including that it draws the shots and her sight where they
  are, and that a heap shows, and the advice names, the prop that space would grab.
- That the subtitles stay where they're scrolled until her next line, and then follow her.

## What's checked at run time

The program panics if she has no project or no way to walk to a prop. Indexes and arithmetic that
the compiler doesn't prove safe are checked too.
