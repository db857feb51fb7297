# Puppy on the Air

A television presenter is making a model castle. You are the studio puppy, and would prefer a dog
bed. Carry off her props while the live camera points elsewhere, and she'll improvise:

> And the glue is... not here. Good! Glue is for people who lack confidence. For the mortar, I
> always use the honey. Just as sticky!

An episode takes about three minutes, and ends with her finished object and a transcript of her
excuses. Both are left in your terminal if you quit there.

## Running it

    stet build
    tmp/main                # a random episode
    tmp/main --episode 7    # the same shelves every time

It needs a terminal of at least 80 by 24 that can show emoji.

| Key | What it does |
|-|-|
| arrows, `wasd` or `hjkl` | trot |
| space | grab the prop beside you, or drop it |
| `b` | bark, which stalls her and turns her toward you |
| `c` | pause, and read her craft book |
| `f` | turn fast forward on or off |
| `q` | quit |

Hide props in a den (`~~`). Keep them out of the live shot (`//`) and the next one (`--`). Her sight
is the dots. She makes the first project in her book that she believes she can finish, so doom all
that are above the dog bed. That takes five well-chosen thefts. Steal too much, and the cat gets a
basket.

## What's proved

Whatever the puppy does:

- Her plan can be finished with the props that she believes are available, and no project that's
  earlier in her book can.
- No prop plays two parts or goes on the model twice, and none vanishes or can be stolen once she
  has picked it up. A finished object has all of its parts.
- A stand-in has the same shape as the prop that it replaces. If it's there to stick things, it's
  sticky instead, and within one step of that prop's stickiness.
- She comes to believe that a prop is missing only when she has gone to fetch it and it's hidden or
  in the puppy's mouth, or when she sees the puppy carrying it. While the show is on, she never
  overlooks the latter.
- While the show is on, the puppy never takes or keeps a prop in the live shot. A camera is marked
  as next before it goes live.

## What's only tested

- That the book's order is the order of closeness to the castle.
- Which spots she and the cameras can see, and how long a camera's warning lasts.
- That she always finds some project (for all 16,384 sets of props), that the show ends, and that
  a player has time to win it.
- What she says, and that the transcript has every excuse.
- The screen and the keys.

Indexes and arithmetic that the compiler doesn't prove safe are checked at run time.
