# Notes

## Open questions
The brief doesn't settle these. Each says what the app does for now.

- **May the last hint spell the answer?** The last step of a recipe makes the answer, but a solver mustn't see that early. So a hint says what its step does, and leaves the letters blank if they're the answer.
- **Does someone who gives up without trying count?** Yes, like anyone else who gives up. Someone who never finishes doesn't count.
- **Can a clue be edited?** No, since its results would then be about different words. Its author reworks it as a new clue, with a rating of its own. Those who saw the first one may recognize the answer, and still count.
- **Does the app judge the words?** No. It checks letters, and not whether CAR is a fair reading of "vehicle". It warns an author whose clue has its own answer in it, but lets her post it.
- **Is one account one person?** The app assumes so. Anyone with a second email address can get a second account, and rate a clue again, even their own.

## Rules that always hold
1. A clue is accepted only if its recipe produces exactly the answer's letters.
2. A solver sees a clue's answer and its comments only after solving it or giving up. That goes for staff and admins too.
3. Each solver affects a clue's rating once. A result can't be changed or taken back.
4. An author never affects her own clue's rating.
5. Hints are uncovered one at a time and in order, and neither a hint nor a wrong guess can be taken back.
6. A posted clue's words, answer and recipe never change.
7. Only a clue's author, and those who have finished it, can comment on it.
8. Nobody posts, solves or comments in someone else's name.

## Who may do what
- **A visitor** can join or sign in, and sees no clues.
- **A member** posts clues, and test-solves other people's. Until they finish a clue, they see its words, its author, the answer's length, its rating, and their own hints and guesses.
- **A clue's author** sees all of it, with each finisher's result and the most common wrong answers. She can close it to new solvers and reopen it, and can delete it until someone has tried it.
- **A comment's writer** can delete it.
- **Staff** can also take a clue down and restore it, delete any comment that they can see, and invite or disable members.
- **Admins** can also give out roles.
