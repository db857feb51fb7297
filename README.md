# Puppy on the Air

This is a puzzle game for the terminal. A television presenter is making a model castle. You are the
studio puppy, and would prefer a dog bed, or on some days a lighthouse, a pirate ship, a robot or a
puppet theater. Carry off her props while the live camera points elsewhere, and she'll improvise:

> And the glue is... not here. Good! Glue is for people who lack confidence. For the mortar, I
> always use the honey. Just as sticky!

An episode takes about three minutes, and ends with her finished object and a transcript of her
excuses. You win if she has made what you wished for.

## A first episode

You need a terminal of at least 80 by 24 that can show emoji.

    stet build
    tmp/main --episode 10

Among other things, the titles say:

    🐶 is you. You would prefer a lighthouse.
    Par is 2. Tied down: glue, roll.

Her castle needs two long props for its towers, but a lighthouse needs only one. There are three in
the studio, and the roll is tied down. So press space to go on the air, and hide the tube (📜) and
then the baguette (🥖) in a den (`~~`), each before she comes for it. A bark will buy you time. She
makes a lighthouse out of the roll, and says that she meant to.

## How to play

| Key | What it does |
|-|-|
| arrows, `wasd` or `hjkl` | trot |
| space | grab the prop underfoot or beside you, or drop it |
| `b` | bark, which stalls her and turns her toward you |
| `c` | pause, and read her craft book |
| `f` | turn fast forward on or off |
| Page Up, Page Down or the wheel | scroll her subtitles |
| `r` | try the same puzzle again, as often as you like and at no cost in stars |
| `n` | go on to the next episode, once this one has ended |
| `q` | quit |

During a show, `r` and `q` ask first. Press `y` to go ahead, or `n` to carry on with the show.

**Choose what to steal.** She makes the first project in her craft book that she believes she can
finish, so doom all that are above your wish (🐶). Each episode has two props tied to their shelves,
marked as in `{glue}`, which she can use and you can't take. If you steal too much, the cat may get
a basket, but a prop counts again if you drop it where she'll see it.

**Get it to a den.** She'll find a prop that's left anywhere but in a den (`~~`). If you carry one
into the live shot (`//`) you lose it, so watch for the shot that's next (`--`). The dots show what
she can see.

**Earn the stars.** A win gets one star. Par is the fewest thefts that will do, and "took" counts
the different props that you've grabbed, even those that you dropped or lost. You get a second star
if you took no more than par, and a third if neither she nor the live camera ever saw you grab or
carry a prop. Barking costs nothing, and nor does being seen with an empty mouth.

Par doesn't promise that there's time to win, since the cameras can stay on a shelf until she has
emptied it. An episode for which no pair of ties is known to leave time starts anyway.

**Read her excuses.** Her subtitles stay where you scroll them until she says a new line, or you
come back from the craft book or a terminal that was too small. For the wheel, point at them. When
you quit, even by Ctrl-C, the report of every try that you finished is left in your terminal.

## Choosing an episode

    tmp/main                    # a random episode, which wishes for the dog bed
    tmp/main --episode 7        # the same shelves and puzzle every time
    tmp/main --wish ship        # or bed, lighthouse, robot or theater
    tmp/main --tied glue,tube   # any shelf names, or none

The options can be combined. `--wish` and `--tied` apply only to the first episode and its retries,
and ties that leave the wish with no par are refused.

## What's proved, and what's only tested

The proofs cover how she chooses what to make, how she learns where the props are, and that par and
the stars are counted truly. What you see and read, which key does what, and whether there's time to
win are only tested. `stet prove` checks the proofs, and `stet test --scripts` runs the tests.

What's proved holds in every try, whatever the puppy does. The show's clock runs in beats, eight to
a second.

### Her plan

These rules are proved:
- She's always making the first project in her book that she can finish with the props that she
  believes are available. Those include all that she has picked up.
- She makes it in a way that wastes the fewest props that she has picked up, and then has the fewest
  stand-ins.
- A prop can stand in for another exactly when it has the same shape. For a part that sticks things
  together, it has to be sticky instead, and at most one level more or less sticky.

It's only tested that her book is in order of closeness to the castle, that she finds a project for
each of the 16,384 sets of props, and that the show ends wherever the props are left. The same goes
for how she walks and builds, and that she can reach every open spot.

### What she knows

These rules are proved:
- She sees exactly a wedge of four steps ahead and one step all around. She never sees into a den,
  or sets foot in one.
- She comes to miss a prop only when she goes to fetch it and it's in a den or the puppy's mouth, or
  when she sees it grabbed or carried.
- She comes to believe that a prop is back, or has moved, only when it's really there, and she sees
  it, has just looked for it, or is told that the puppy was caught with it.
- When she looks for a prop, she finds it if it's lying anywhere outside a den.
- She never overlooks a prop that's lying or carried in her sight, even as she finishes. If one is
  grabbed from a spot in her sight she knows at once, even if she can't see the puppy.

It's only tested that a prop in a den changes nothing that she does or says until she looks for it.

### The props

These rules are proved:
- No prop plays two parts, goes on the model twice or vanishes, and a finished object has all of its
  parts.
- A prop lies where it is until she picks it up from that spot, or the puppy grabs it from a step
  away at most. A tied one stays on its shelf until she picks it up.
- What she has picked up can't be stolen, and nothing comes off the model. What the puppy has
  grabbed stays in its mouth until it drops it or is caught.

### The puppy

These rules are proved:
- It moves only for a trot, at once or in the next beat. Once it has grabbed a prop, it moves only
  for a trot that was asked for after that grab.
- During a show, a grab succeeds if the puppy has an empty mouth and isn't sitting, an untied prop
  is within a step, and both are out of the live shot.
- A grab prefers a prop that's underfoot, and then one that the puppy has already taken. "Took"
  never rises while one that it has already taken lies underfoot.
- A bark turns her toward the puppy, and holds her up for three more seconds, in which she sees but
  doesn't walk, search, build or finish.

It's only tested that the puppy takes at most eight steps a second, that it can bark every ten
seconds, and that a waiting step is still taken after a drop or a grab that gets nothing.

### The cameras

These rules are proved:
- During a show, the puppy never takes or keeps a prop in the live shot. If it's caught, it has to
  sit, the prop goes back on its shelf, and she knows that. Nothing else makes it sit.
- A camera is marked as next before it goes live, and only the passing of time changes the cameras.

It's only tested which spots the cameras see, how long their warning lasts, and that a caught puppy
sits for 2.5 seconds.

### Par and the stars

These rules are proved:
- Every puzzle has a true par: there are that many untied props without which she'd choose the wish,
  and nobody ever wins having taken fewer. Ties are refused for having no par only if no thefts
  would make her choose the wish.
- A simulated puppy tries out an episode's ties, and its show counts only if it was won at par.
- A prop counts as taken exactly when it has been in the puppy's mouth, so "took" never falls.
- The puppy is unseen until it's caught on camera or she sees a prop grabbed or carried, and is seen
  from then on.
- There are stars exactly when she has finished the wish: three if it was at par and unseen, one if
  it was neither, and otherwise two.

It's only tested that a player has time to win episodes 1 to 40 at par, which wish and ties an
episode has, and what `--wish` and `--tied` accept and apply to.

### Retrying and leaving

These rules are proved:
- While `q` or `r` is asking, no time passes in the show and no key changes it, even the key that
  answers, unless that's `y` to `r`.
- A retry starts the show exactly as a first try does. Only `n` on the closing screen changes the
  episode's number or its puzzle.
- Only the end of a show changes the list of reports to be printed, so `r` and `n` lose none.

It's only tested where `q` and `r` ask, which keys answer them, and that a retry also resets the
beat's timer and the scrolling. It's also only tested that each finished try adds its report, and
that the reports are printed once each, oldest first, after `q`, Ctrl-C or a signal.

### Her words and the screen

These rules are proved:
- No line is lost or rewritten once it has been recorded, and nothing changes after the show ends.
- The spot that's chosen for the picture of the puppy's prop is never in the live shot, and is in
  her sight only if the puppy is too.
- Neither that spot nor the one for what she holds has a lying prop, the model, the puppy or the
  presenter on it, and the two are never the same.

All else that you see and read is only tested. That includes her excuse for each mishap and change
of plan, the printed transcript, the verdicts, the subtitles' scrolling and the drawing of the shots
and her sight. It also includes that a heap shows, and the advice names, what space would grab.

### Where the proofs stop

Most of the proofs are about the state of an episode, before and after each beat or move. None
covers which key makes which move, which keys a screen listens for, the clock's pace, or the drawing
itself. They take as given the floor plan, the cameras' shots, the props' shapes and stickiness, and
the parts in her book.

They don't rule out a panic. As it runs, the program checks that she has a project and a way to walk
to each prop, along with any index or arithmetic that the compiler hasn't proved safe.
