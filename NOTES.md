# Notes

## Open question
- Should the simulated puppy count on space to give back a prop that it dropped on another? For now
  it doesn't, so that episodes 0, 44 and 53 have the ties that the owner named. If it did, it would
  win those at par with an earlier pair: paper and tube, glue and tube, and glue and wool. Episodes
  1 to 40 keep their own ties either way. To let it, remove `is_muddled` from src/rehearsal.stet.

## Rules that must always hold
A *try* is one show of an episode. The rules about the presenter and the props hold within each.

1. The presenter is always making the closest project that she can finish with the props that she
   believes are available.
2. No prop is used twice. Once she has picked one up it stays hers, and none comes off the model.
3. She learns that a prop is missing only by looking for it, or by seeing it taken. She learns that
   one is back, or has moved, only by seeing it, looking for it, or being told of its rescue.
4. A stand-in has the shape, or nearly the stickiness, of the prop that it replaces.
5. The puppy never gets away with carrying a prop in the live camera's shot.
6. Whatever has been stolen, once the puppy leaves her alone the show ends, with a finished object
   and every excuse that she made.
7. The picture of the puppy's prop is never in the live shot, and no carried prop's picture hides a
   lying prop.
8. Asking about `q` or `r` changes nothing in the show, unless `y` answers `r`: no time passes, and
   nobody moves, grabs or barks.
9. Every try that the player finishes leaves its whole report in the terminal, exactly once.
10. Every episode that starts has a true par: some set of that many untied props makes the wish her
    closest project, and nobody ever wins having taken fewer.
11. A tied prop stays on its shelf until she picks it up.
12. The stars tell the truth. Within a try, took never falls, and "seen" never goes back to
    "unseen".
13. A retry is the same puzzle from the very start: the same moves at the same moments give the same
    show, and the same stars, as on a first try.
14. Once the puppy has grabbed a prop, it moves only for a trot key pressed after that grab.
15. Space never raises took while a prop that the puppy has already taken lies underfoot.
16. She never finishes while overlooking a prop that's in her sight.

## Other rules
- Odd episodes wish for the dog bed. Episodes 2, 4, 6 and 8 wish for the lighthouse, pirate ship,
  robot and puppet theater, and that repeats every eight. A random episode is odd.
- The player wins exactly when she finishes the wish. A loser's verdict names the wish, and says
  whether she had enough left for a closer project, or had given up on something that it needed.
- An episode's number and wish decide its two tied props. They spoil at least one of the smallest
  winning sets. The pair is the first, in a shuffled order, with which a simulated puppy wins at
  par, barking and taking four steps a second. If there's none, the episode starts anyway, with the
  first pair and a true par. Episodes 1 to 40 can all be won at par at that pace, and have at least
  twelve different pairs. The shelves and the camera work depend on neither the wish nor the ties.
- The simulated puppy gives up on a winning set if it has to take a prop back from on top of an
  untied one that isn't in that set and comes earlier in src/props.stet.
- Space passes over a tied prop, and a prop that's dropped on one is drawn on top. If only tied
  props are within reach of an empty mouth, the advice says so, unless the puppy is in disgrace.
- The shelves and the craft book put a tied prop in braces, as in {glue}, for the whole episode.
- Par is the fewest untied props whose absence makes the wish her closest project. "Took" counts
  the different props that the puppy has grabbed, even those that it dropped or lost.
- A loss gets no stars. A win gets one, another if took is no more than par, and another if the
  puppy stayed unseen. It's seen once it's caught on camera, or she sees a prop grabbed or carried,
  even one that she'd given up on. A bark or an empty mouth costs nothing.
- The report's line of tied props is wrapped like the rest of it, if `--tied` makes it too long.
- `--wish` and `--tied` apply only to the run's first episode and its retries. An unknown name, a
  repeated prop or ties that leave no par are refused before the screen is taken, with one line and
  status 2. Chosen ties only need a par, and may leave too little time to win.
- "Closest" means closest to the castle that she promised, and not to her latest plan: the more of
  the castle's parts a project has a use for, the closer it is. Ties go by the order of her craft
  book. So if a lost prop turns up, she goes back toward the castle.
- A prop on the model counts as available. It never comes off, but a new plan may rename it, so that
  a tower "was the mast all along". It still plays one part.
- The puppy carries one prop at a time, and takes at most eight steps in a second of the show. A
  step that's asked for too soon is taken in the next beat, unless a grab gets a prop first. A drop,
  or a space that gets nothing, leaves it waiting.
- The cameras and the presenter judge a carried prop at the puppy's spot. It's drawn on the first of
  right, left, up and down that the puppy could stand on, is out of the live shot, is out of her
  sight unless she sees the puppy too, and has neither a lying prop nor the presenter on it. If no
  side will do, it's left off the floor, and the line of advice still names it.
- What she holds is drawn on the first side, in that order, that she could stand on and that has no
  lying prop, no puppy and no picture of the puppy's prop. If there's none, it's left off too.
- A grab takes a prop that's underfoot, or else one beside the puppy that's out of the live shot.
  Within each of those, it prefers one that the puppy has already taken in this try, and then goes
  by the order in src/props.stet. A heap shows the prop that space would grab from it, and the
  advice names what space will grab.
- A puppy that's caught on camera with a prop sits for 2.5 seconds. The prop goes back on its
  shelf, and the presenter is told so. With an empty mouth it may go anywhere.
- She sees four steps ahead in a wedge, over any furniture, and one step all around. Nobody sees
  into a den. She sees a prop taken if she sees the spot that it's grabbed from, or sees the puppy
  carry it.
- Only the puppy can go into a den.
- Walking past an empty shelf tells her nothing. When she goes there for its prop, she looks around
  the whole set, and finds it if it's lying anywhere outside a den.
- A prop that she has given up on counts again once it's lying in her sight. She takes in all that
  she can see at once, with an excuse for each prop that isn't as she believed.
- If she has to turn to the front to finish, that takes a beat, in which she takes in what's in her
  sight as at any other moment. If that gives her a closer project, she announces it and carries on.
- Among the ways to make a project, she first uses the most props that she has already picked up,
  and then the fewest stand-ins. What she has picked up and can't use is decoration.
- A bark stalls her for three seconds, and the puppy can bark every ten. Its WOOF covers
  whatever is just above the puppy for a second.
- The show has no time limit. It waits while the book is open, `q` or `r` is asking, or the terminal
  is too small.
- In the studio or the craft book, `q` asks "Leave the show? y leaves, n carries on." `y` quits with
  status 0. `n`, Esc, space or a trot key takes the question away and does nothing else, so the
  player is back on the same screen at the same speed. Other keys do nothing, even `q` and `r`.
- On the titles, on the closing screen and while the terminal is too small, `q` quits at once. If
  the terminal shrinks while `q` is asking, the question is there again when it grows. Ctrl-C and
  signals never ask.
- `r` opens the titles of the episode that's being played, just as they first opened, with the same
  number, wish, ties, par and shelves. Nothing else of the show carries over, and fast forward is
  off. There's no limit on retries, and they cost no stars.
- On the closing screen, `r` acts at once. In the studio or the craft book, it asks "Start again? y
  restarts, n carries on." `y` retries, and other keys and a shrinking terminal act as they do when
  `q` asks. On the titles and while the terminal is too small, `r` does nothing.
- `n` on the closing screen opens the next episode's titles. When the program ends, by `q`,
  Ctrl-C or a signal, it prints the report of each try finished in that run, oldest first. Each is
  under a line such as "EPISODE 7", even for a retry, with a blank line between reports. An
  episode that's finished twice leaves both reports, and an unfinished try prints nothing.
