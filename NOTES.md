# Notes

## Rules that must always hold
A *try* is one show of an episode. The rules about the presenter and the props hold within each.

1. The presenter is always making the closest project that she can finish with the props that she
   believes are available.
2. No prop is used twice. Once she has picked one up it stays hers, and none comes off the model.
3. She learns that a prop is missing only by looking for it, or by seeing it taken. She learns that
   one is back, or has moved, only by seeing it, looking for it, or being told of its rescue.
4. A stand-in has the shape, or nearly the stickiness, of the prop that it replaces.
5. The puppy never gets away with carrying a prop in the live camera's shot.
6. Whatever has been stolen, once the puppy leaves her alone the show ends, with a finished object
   and every excuse that she made.
7. The picture of the puppy's prop is never in the live shot, and no carried prop's picture hides a
   lying prop.
8. Asking about `q` or `r` changes nothing in the show, unless `y` answers `r`: no time passes, and
   nobody moves, grabs or barks.
9. Every try that the player finishes leaves its whole report in the terminal, exactly once.
10. Every episode that starts has a true par: some set of that many untied props makes the wish her
    closest project, and nobody ever wins having taken fewer.
11. A tied prop stays on its shelf until she picks it up.
12. The stars tell the truth. Within a try, took never falls, and "seen" never goes back to
    "unseen".
13. A retry is the same puzzle from the very start: the same moves at the same moments give the same
    show, and the same stars, as on a first try.
14. Once the puppy has grabbed a prop, it moves only for a trot key pressed after that grab.
15. Space never raises took while a prop that the puppy has already taken lies underfoot.
16. She never finishes while overlooking a prop that's in her sight.

## Other rules
These are the ones that neither SPEC.md nor README.md gives.

### An episode's puzzle
- Odd episodes wish for the dog bed. Episodes 2, 4, 6 and 8 wish for the lighthouse, pirate ship,
  robot and puppet theater, and that repeats every eight. A random episode is odd.
- An episode's number alone decides its shelves and its camera work.
- Its number and its wish decide its two tied props. Of the pairs that spoil at least one of the
  smallest winning sets, in a shuffled order, it gets the first with which a simulated puppy wins at
  par, barking and taking four steps a second. If there's none, it gets the first of them all.
  Episodes 1 to 40 can all be won at par at that pace, and have at least twelve different pairs.
- The simulated puppy never counts on space to prefer a prop that it has already taken. It gives up
  on a winning set if it has to take a prop back from on top of an untied one that isn't in that set
  and comes earlier in src/props.stet. That rule stays so that each episode keeps its puzzle.
- In `--wish` and `--tied`, an unknown name, a repeated prop or ties that leave no par are refused
  before the screen is taken, with one line and status 2. Chosen ties need nothing but a par.

### The presenter
- "Closest" means closest to the castle that she promised, and not to her latest plan: the more of
  the castle's parts a project has a use for, the closer it is. Equally close ones go by the order
  of her craft book. So if a lost prop turns up, she goes back toward the castle.
- A new plan may rename a prop that's on the model, so that a tower "was the mast all along". What
  she has picked up and can't use is decoration.
- She sees over any furniture, and takes in all that's in her sight at once, with an excuse for each
  prop that isn't as she believed. An empty shelf tells her nothing until she goes for its prop.
- If she has to turn to the front to finish, that takes a beat, in which she sees as at any other
  moment. If that gives her a closer project, she announces it and carries on.

### The puppy
- It carries one prop at a time. With an empty mouth it may go anywhere, even into the live shot.
- A step that's asked for too soon is taken in the next beat, unless a grab gets a prop first.
- Space passes over props that are tied or in the live shot. It prefers one that's underfoot to one
  that's a step away, then one that the puppy has already taken in this try, and then goes by the
  order in src/props.stet. A heap shows the prop that space would grab from it, so a tied one is at
  the bottom. The advice names what space will grab. If only tied props are within reach of an empty
  mouth, it says so, unless the puppy is in disgrace.

### The screen
- The shelves and the craft book both put a tied prop in braces, for the whole episode.
- The cameras and the presenter judge a carried prop at the puppy's spot. It's drawn on the first of
  right, left, up and down that the puppy could stand on, is out of the live shot, is out of her
  sight unless she sees the puppy too, and has neither a lying prop nor the presenter on it. If no
  side will do, it's left off the floor, and the line of advice still names it.
- What she holds is drawn on the first side, in that order, that she could stand on and that has no
  lying prop, no puppy and no picture of the puppy's prop. If there's none, it's left off too.
- A bark's WOOF covers whatever is just above the puppy for a second.

### Pausing, leaving and retrying
- The show has no time limit. It waits while the book is open, a question is up, or the terminal is
  too small.
- In the studio or the craft book, `q` asks "Leave the show? y leaves, n carries on." and `r` asks
  "Start again? y restarts, n carries on." `y` then quits with status 0, or retries. `n`, Esc, space
  or a trot key takes the question away and does nothing else, so the player is back on the same
  screen at the same speed. Other keys do nothing, even `q` and `r`. If the terminal shrinks, the
  question is there again when it grows.
- Nothing else asks. On the closing screen, `q` and `r` act at once. On the titles and while the
  terminal is too small, `q` quits at once and `r` does nothing. Ctrl-C and signals never ask.
- A retry opens the titles just as they first opened, with the same number, wish, ties, par and
  shelves. Nothing else of the show carries over, and fast forward is off.

### The reports
- A loser's verdict names the wish, and says whether she had enough left for a closer project, or
  had given up on something that it needed.
- The line of tied props is wrapped like the rest of a report, if `--tied` makes it too long.
- Each printed report is under a line such as "EPISODE 7", even for a retry, with a blank line
  between reports. An unfinished try prints nothing.
