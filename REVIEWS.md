# Reviews

## 2027-01-08, at 4889c6a

One small bug, which doesn't spoil a game. No panic, lost report or wrong star was seen.

### What was tried
- The built program in a terminal: bad options, a held key, space mashed for a whole show, sizes
  from 1 by 1 to 250 by 70, Ctrl-Z in a show and during a question, and finishing, `r`, finishing
  again, `n` and SIGTERM while `r` was asking. Both reports were printed, in order.
- Sixty whole shows of random thefts, drops and barks through a `Session` at 80 by 24, with every
  wish. No text was cut off, and each report scrolled to its last line.
- The ties of episodes 0 to 10,000 with each wish. All 50,005 puzzles can be won at par at four
  steps a second, though 174 of them needed another order of thefts or other moments to bark than
  the program's simulated puppy uses. Choosing the ties never took more than 0.15 seconds.

### Bug: some episodes' ties aren't the pair that NOTES.md says
- **Input:** `--episode 0`.
- **Right answer:** "Tied down: cushion, tape." NOTES.md says that the pair is the first, in the
  shuffled order, "with which a simulated puppy wins at par", and this is the first such pair.
- **What it did:** "Par is 4. Tied down: paper, tube." With that pair, the simulated puppy wins only
  by taking five props, the shoebox among them, whichever smallest set it goes for.
- **How far it goes:** 170 of the 50,005 puzzles, of which 42 are an episode's own, such as 44, 53
  and 745. A player can still win each of the 170 at par. So the harm is only that the rule doesn't
  give the assurance that it says, and following it would change those episodes' puzzles.

### For the owner to decide
1. **Should README.md still name `--episode 271 --wish lighthouse` as having no known win?** It can
   be won with three stars at four steps a second. Bark at 2.75, 12.875, 23 and 33 seconds. Grab the
   tube at 27.75 and drop it in a den at 33.5, and then the baguette at 39.5 and 43. That was
   replayed as keys through a `Session`. So the limit has no example left among episodes 0 to
   10,000. The sentence is unchanged, since the ticket asked for it.
2. **Should a grab cancel a step that's still waiting?** NOTES.md says that it doesn't, and that can
   cost a star. In `--episode 1`, stand at (19, 4) at 0:03, and press `a`, `a` and space within one
   beat, as a held key would. The puppy grabs the tube off camera at (18, 4), then steps into the
   live shot with no further key, and is caught and "seen".
3. **Should the puppy be able to take back a prop that it dropped on another?** The titles advise
   dropping a prop when a camera is about to go live. In `--episode 1`, drop the cushion on the
   baguette. Space then grabs the baguette, as the advice says, and took goes from 1 to 2. Until she
   picks up the baguette, the only way back to the cushion is that extra theft, which can cost the
   star for par.

## 2027-01-08, at 839c584

No new bug. This review looked where the one above didn't, and left its bug and questions as they
are.

### What was tried
- The built program in a terminal: several keys arriving together around both questions, such as
  `ry`, `rqy` and `rc`, and clicks, the wheel and pasted text. Also redirected input and output,
  `TERM=dumb`, `NO_COLOR`, `LC_ALL=C`, and empty, misspelled or unprintable names in the options.
- The clock against real time, for 20 seconds each: idle, in fast forward, and under a stream of
  mouse events or redraws. It kept pace.
- SIGHUP, SIGINT and SIGQUIT during a retry, which each printed the finished try's report once, and
  closing the terminal, which ended the program at once.
- Twelve ties in episode 4294967295, whose titles, book and report all fit 80 by 24. Three hundred
  launches with no options gave 290 different episodes, all odd.
- Whether her words match what she makes, in 4,000 shows of random thefts, returns and barks that
  ended in all nine projects. A separate script followed her 98,259 lines. Each change of project
  and each stand-in was announced, and each report had the right materials, decorations, verdict,
  stars and excuses.
- The last beat of a show, which the proved rules about her sight leave out. See question 1.

### For the owner to decide
1. **Should she notice a returned prop as she turns to say goodbye?** The titles say "If you take
   too much, drop it where she'll see it", and NOTES.md says that such a prop "counts again once
   it's lying in her sight". But if she comes back to the table with nothing left to fetch, she
   faces the front and finishes without taking in what's there, which can cost a win.
   - In `--episode 16`, hide the pancake, tape, glue, honey, ball and cushion. She has all of the
     puppet theater but the ball when she gives up on it, at 2:10. Fetch the ball, and drop it in
     front of the table at (10, 8), at 2:17. At 2:19 she finishes a cat basket with the ball in her
     sight, and there are no stars.
   - With the same keys and a bark just before that last beat, she faces the same way from the same
     spot, sees the ball and makes the theater. Both were replayed through a `Session`.
   - It isn't listed as a bug, since README.md promises this only "while the show is on", and the
     screen never shows her sight on the ball.
2. **Should her subtitles return to the latest line by themselves?** In `--episode 1`, turn the
   wheel up one notch over them at 0:40. At 1:12 they still show her first lines, so the player
   misses what she says, and only the scrollbar hints at why. Opening and closing the book brings
   them back. Neither README.md nor the key hints say that they scroll.
