# Notes

## Open questions
None.

## Rules that always hold
1. A clue is accepted only if its recipe produces exactly the answer's letters, and only a Pick, Hidden, Trim or Take out loses any.
2. A solver sees a clue's answer and its comments only after solving it or giving up. That goes for staff and admins too, and until then no search tells her anything about the answer.
3. Each solver affects a clue's rating once. A result can't be changed or taken back.
4. An author never affects her own clue's rating.
5. Hints are uncovered one at a time and in order, and neither a hint nor a wrong guess can be taken back.
6. A posted clue's words, answer and recipe never change.
7. Only a clue's author, and those who have finished it, can comment on it.
8. Nobody posts, solves or comments from someone else's account.
9. Nobody begins a closed clue, and only staff make a move in one that's taken down.
10. A clue's pattern and number of steps are its solution's, and each score is worked out from that number.
11. A solver counts once toward each wrong answer.
12. No new comment leaves its writer with more than 50 on that clue, even if two are sent at once.
13. A comment is removed only by its writer, its clue's author or staff.
14. Deleting a comment or clearing a member changes no result or rating, and shows nobody an answer or a comment that she hasn't earned. A clue that someone has tried is never deleted.
15. Every letter that a Quote, Pick or Hidden gives is in the posted clue, in that order.
16. Until a solver has finished, no hint shows her the answer by striking out or singling out letters, or has a cue that spells it.
17. A search finds, once each, all the clues on the shelf that it matches by their words and authors alone. Matching answers only adds to those, and doesn't change their order.
18. Searching changes no attempt, result or rating.
19. An invitation never works if its sender has been disabled or demoted since she sent it, apart from those sent before senders were recorded.

## Who may do what
- **A visitor** can join or sign in, and sees no clues.
- **A member** posts clues, and test-solves other people's. Until they finish a clue, they see its words, its author, the answer's length, its rating, and their own hints and guesses.
- **A clue's author** sees all of it, with each finisher's result and the most common wrong answers. She can close it to new solvers and reopen it, and can delete it until someone has tried it. She can delete any comment on it, even staff's, and even while it's closed or taken down.
- **A comment's writer** can delete it, as long as she can see its clue.
- **Staff** can also take a clue down and restore it, even their own after an admin took it down. They can delete any comment that they can see, invite or disable members, and clear the posts of a disabled member whom they could enable.
- **Admins** can also give out roles.

## Other rules
- **Accounts.** Each counts as one person. Two members may have the same name, and a member may post any number of clues.
- **A name** has up to 100 characters. It wraps wherever it's shown, but is cut short in her own header, and never covers a control or makes a page scroll sideways.
- **Invitations.** One belongs to whoever last sent it, even if someone else has since changed its role. Disabling her, or lowering her role, withdraws all of hers that haven't been accepted. Those invitees leave People, and can be invited afresh. Enabling or promoting her brings none back.
- **Letters.** Case, accents, apostrophes and `. , ! ?` are ignored in answers, recipes and guesses, and so are spaces and hyphens when they're compared. A digit or a letter of another alphabet is refused.
- **Sizes.** An answer has up to 50 letters, a recipe 20 steps, a clue 200 characters, an author's note 500 and a comment 2,000. The letters that she types for a Word, a Scramble or a Hidden are also limited to 50, but a Quote or a piece that the app works out may have more.
- **Recipes.** Each needs a Word or a Quote, and at least one step of wordplay. Every piece but the last is used exactly once. A scramble has to change the order, and an insertion goes between two letters. Reversing a palindrome is allowed.
- **A Quote** is whole words that stand side by side in the clue, at the first place where they do. A word is a run of letters or digits, which apostrophes don't break, so "who's" is one and "half-term" is two. It's refused if it has part of a word, a digit or another alphabet's letter, or spells exactly the answer. The same words may be quoted twice.
- **A Pick** takes a Quote, and keeps the first, last, outer or middle letters of each word, or the odd or even letters of the whole Quote, counted from 1. A one-letter word gives its letter once. The middle is one letter of an odd length, and two of an even.
- **A Hidden** takes a Quote, and keeps an unbroken run that takes a letter from every word and leaves at least one over. If several runs would do, the first is marked.
- **A Trim** removes the first, last, outer or middle letters of any piece, taken as one word.
- **A Take out** removes one piece from another, at any place where it's an unbroken run. Until she picks a place, the page keeps to the first that makes the answer, or else the first, in whatever order she types. A place that she picked stays, even after a reload, and so does a rework's or an older page's draft's. The page takes over again if she picks another piece, or if there are other places and hers is no longer among them. Which piece comes out of which is filled in once, when the step is added.
- **The composer** shows each step's piece, or says at that step what's wrong, even after an earlier mistake. It doesn't complain of a step in which she hasn't yet typed. A Quote takes the place of a new recipe's empty Word. A step that makes no letters is refused.
- **Words aren't judged.** The app checks letters, and not whether CAR is a fair reading of "vehicle". It warns an author if whole words of her clue spell its answer, but lets her post it.
- **Reworking.** A clue is never edited. Its author reworks it as a new clue, with a rating of its own, and those who saw the first one still count.
- **Cues.** A step's cue and the definition are optional, and have to be quoted from the clue. Each is marked where it first appears as whole words, or else where it first appears, and here an apostrophe ends a word. Like a Quote, each has to have the clue's own spaces and punctuation between its words. The definition and the author's note are shown with the answer.
- **Enumerations** such as (3,5) come from the answer. One that's typed after a clue is dropped. Brackets are one only if what's in them begins and ends with a digit, spaces aside, and could fit some answer, so (-5) and (1066) stay. An apostrophe that touches a number on each side adds them, so (1'5) means (6). To end a clue with a number such as (18), type the enumeration after it.
- **A dropped enumeration that differs from the answer's,** in its lengths or its hyphens, gets a warning in the composer once she has typed a valid answer. That names hers as she typed it, and the answer's. She may still post.
- **Drafts** stay on the device, and My clues links to each. If a rework's first clue is deleted, what she changed can still be read and copied, but not continued.
- **Guesses.** An empty one, one of the wrong length, or one that she has already tried, is refused and costs nothing. After 30 wrong guesses she can only take hints or give up. The message that a guess missed goes once she types again or takes a hint, and the box is never marked as wrong.
- **Hints.** A hint says what its step does, and leaves the letters blank if they're the answer. A Trim or Take out shows the removed letters struck through, and a Pick or Hidden marks its letters in the clue.
- **A hint strikes out and marks nothing** if it's blank, if it uses a blank piece, if its struck letters would spell the answer, or if the letters marked in the clue would then spell it, as CAR and PET from two Hiddens might. Any kind of step leaves out a cue that spells the answer, and doesn't mark it in the clue, however long ago the clue was posted. The author and finishers see everything.
- **Scores.** A solve scores 60 times the share of the steps that were uncovered, rounded down, plus 10 for each of the first three wrong guesses. Giving up scores 100, even without trying. Someone who never finishes doesn't count.
- **Ratings.** A rating is the mean score, and is shown from the first result. Its author sees it marked as early until the third. The levels are Gentle, Moderate, Tricky, Tough and Fiendish, and begin at 0, 20, 40, 60 and 80.
- **Wrong answers.** The author sees the ten that most solvers gave, without names. Those who are still trying count.
- **Comments** show how their writer did on the clue. They can't be edited. A member may have 50 on one clue, and so may its author. One more is refused and stays in its box, and deleting one makes room. Those that were saved before there was a limit stay, even above it.
- **Clearing a member's posts** asks first. It deletes her comments on every clue, and her clues that nobody has tried, even those that are closed or taken down. It takes down her other clues. A hint, an accepted guess or a give-up counts as trying. Whoever clears her needn't have finished any. Attempts and other people's comments stay. Doing it twice is no error, and enabling her brings nothing back, though staff can restore each clue that was taken down. The question says that what's deleted can't be restored. Up to 5,000 comments and 1,000 clues go all at once. More go in batches, comments first, so if the page is closed before it says that it's done, press the button again.
- **The board** leaves out a member's own clues, and begins with the least tested.
- **A search** finds the clues on the open shelf that every one of its words matches, and reads only its first 200 bytes. Each word may match the clue's words, its author's name or, if she has finished the clue, its answer. The shelves' counts ignore the search.
- **A word matches an answer** if, read as a guess is, its letters are an unbroken run of the answer's, even across a space or a hyphen. One with no letters, or with a character that a guess can't have, matches none. A found clue's card shows its answer, in capitals without accents and with its spaces and hyphens, just when some word matches that answer, even if the word is in the clue too.
- **A closed clue** stays open to those who had made a move on it. Staff can follow a link to it, and see what any solver sees before her first move, but nobody can begin it. **One that's taken down** is seen only by its author and staff, and keeps its results. Staff can still solve it, unless it's closed to them.
