# Notes

## Rules that always hold
1. **Recipes.** A clue is accepted only if its recipe produces exactly the answer's letters, and only a Pick, Hidden, Trim or Take out loses any. Every letter that a Quote, Pick or Hidden gives is in the posted clue, in that order.
2. **Spoilers.** A solver sees a clue's answer and its comments only after solving it or giving up. That goes for staff and admins too, whatever they delete or clear.
3. **Results.** Each solver affects a clue's rating once, and its author never does. A solver counts once toward each wrong answer. No result, hint or wrong guess can be changed or taken back, even by deleting a comment or clearing a member.
4. **Accounts.** Nobody posts, solves or comments from someone else's account.
5. **A posted clue's** words, answer and recipe never change. Its pattern and number of steps are its solution's, and each score is worked out from that number.
6. **A clue that someone has tried** is never deleted. A hint, an accepted guess or a give-up counts as trying.
7. **A closed clue** can't be begun by anyone, but stays open to those who had tried it. Staff can follow a link to it, and see what any solver sees before her first move.
8. **A clue that's taken down** is seen only by its author and staff. Only staff make a move in it, and not if it's closed to them.
9. **Hints** are uncovered one at a time and in order, and none shows the answer to a solver who hasn't finished. So for her:
   - a hint's letters are blank if they're the answer
   - a cue that spells the answer is left out, and isn't marked in the clue
   - a hint strikes out and marks nothing if it's blank, if it uses a blank piece, if its struck letters would spell the answer, or if the letters marked in the clue would then spell it, as CAR and PET from two Hiddens might.
10. **A search** changes nothing, and tells her nothing about the answer of a clue that she hasn't finished. It finds the clues on the open shelf that every one of its words matches, once each and in the shelf's own order. Each word may match the clue's words, its author's name or, if she has finished the clue, its answer.
11. **Comments** are added only by a clue's author and those who have finished it, and are never edited.
    - No new one leaves its writer with more than 50 on that clue, even if two are sent at once. One that's refused stays in its box, and deleting another makes room. Older data may have more than 50, and those stay.
    - One is removed only by its writer while she can see its clue, by staff who can read it or who clear its writer, or by its clue's author. The author can remove any, even staff's, and even while the clue is closed or taken down.
12. **An invitation** never works if its sender has been disabled or demoted since she sent it, even once she's enabled or promoted again. Its invitee leaves People, and can be invited afresh. Its sender is whoever last sent it, even if someone else has since changed its role. README.md's limits have the one exception, for older builds' invitations.

## Other rules

### Who may do what
- **A visitor** can join or sign in, and sees no clues.
- **A member** who hasn't finished a clue sees its words, its author, the answer's length, its rating, and her own hints and guesses.
- **A clue's author** sees all of it. She can close it and reopen it, and can delete it while it's untried.
- **Staff** can also take a clue down and restore it, even their own after an admin took it down. They can invite or disable members, and clear the posts of a disabled member whom they could enable.
- **Admins** can also give out roles.

### Writing a clue
- **Letters.** Case, accents, apostrophes and `. , ! ?` are ignored in answers, recipes and guesses, and so are spaces and hyphens when they're compared. A digit or a letter of another alphabet is refused.
- **Sizes.** An answer has up to 50 letters, a recipe 20 steps, a clue 200 characters, an author's note 500 and a comment 2,000. The letters that she types for a Word, a Scramble or a Hidden are also limited to 50, but a Quote or a piece that the app works out may have more.
- **A recipe** needs a Word or a Quote, and at least one step of wordplay. A step that makes no letters is refused. A Put inside goes between two letters, and reversing a palindrome is allowed.
- **A Quote** is whole words that stand side by side in the clue, at the first place where they do. A word is a run of letters or digits, which apostrophes don't break, so "who's" is one and "half-term" is two. It's refused if it has part of a word, a digit or another alphabet's letter, or spells exactly the answer. The same words may be quoted twice.
- **A Pick** takes a Quote, and keeps the first, last, outer or middle letters of each word, or the odd or even letters of the whole Quote, counted from 1. A one-letter word gives its letter once. The middle is one letter of an odd length, and two of an even.
- **A Hidden** takes a Quote, and keeps an unbroken run that takes a letter from every word and leaves at least one over. If several runs would do, the first is marked.
- **A Trim** removes the first, last, outer or middle letters of any piece, taken as one word.
- **A Take out** removes one piece from another, at any place where it's an unbroken run. Until she picks a place, the page keeps to the first that makes the answer, or else the first, in whatever order she types. A place that she picked stays, even after a reload, and so does a rework's or an older page's draft's. The page takes over again if she picks another piece, or if there are other places and hers is no longer among them.
- **The composer** shows each step's piece, or says at that step what's wrong, even after an earlier mistake. It doesn't complain of a step in which she hasn't yet typed. It fills in a step's pieces, and a Put inside's place, once, when the step is added. A Quote takes the place of a new recipe's empty Word.
- **Words aren't judged.** The app checks letters, and not whether CAR is a fair reading of "vehicle". It warns an author if whole words of her clue spell its answer, but lets her post it.
- **A rework** is posted as a new clue, with a rating of its own, toward which the first clue's solvers count too.
- **Cues.** A step's cue and the definition are optional, and have to be quoted from the clue. Each is marked where it first appears as whole words, or else where it first appears, and here an apostrophe ends a word. Like a Quote, each has to have the clue's own spaces and punctuation between its words. The definition and the author's note are shown with the answer.
- **Enumerations** such as (3,5) come from the answer. One that's typed after a clue is dropped. Brackets are one only if what's in them begins and ends with a digit, spaces aside, and could fit some answer, so (-5) and (1066) stay. An apostrophe that touches a number on each side adds them, so (1'5) means (6). To end a clue with a number such as (18), type the enumeration after it. If a dropped one differs from a valid answer's, in its lengths or its hyphens, the composer names hers as she typed it, and the answer's. She may still post.
- **Drafts** stay on the device, and My clues links to each. If a rework's first clue is deleted, what she changed can still be read and copied, but not continued.

### Solving
- **The board** leaves out a member's own clues, and begins with the least tested. It reads only the first 200 bytes of a search, which the shelves' counts ignore.
- **A search's word matches an answer** if, read as a guess is, its letters are an unbroken run of the answer's, even across a space or a hyphen. One with no letters, or with a character that a guess can't have, matches none. A found clue's card shows its answer, in capitals without accents and with its spaces and hyphens, just when some word matches that answer, even if the word is in the clue too.
- **Guesses.** An empty one, one of the wrong length, or one that she has already tried, is refused and costs nothing. After 30 wrong guesses she can only take hints or give up. The message that a guess missed goes once she types again or takes a hint, and the box is never marked as wrong.
- **A step that's shown** says what it does. A Trim or Take out has the removed letters struck through, and a Pick or Hidden marks its letters in the clue.
- **Scores.** A solve scores 60 times the share of the steps that were uncovered, rounded down, plus 10 for each of the first three wrong guesses. Giving up scores 100, even without trying. Someone who never finishes doesn't count.
- **Ratings.** A rating is the mean score, and is shown from the first result. Its author sees it marked as early until the third. The levels are Gentle, Moderate, Tricky, Tough and Fiendish, and begin at 0, 20, 40, 60 and 80.
- **Wrong answers** are shown to the author without names, and include those of solvers who are still trying.

### Members
- **A name** has up to 100 characters. It wraps wherever it's shown, but is cut short in her own header, and never covers a control or makes a page scroll sideways. On a comment, it's followed by how she did on the clue.
- **Clearing a member's posts** asks first, and says that what's deleted can't be restored. It reaches clues that are closed or taken down, and whoever clears her needn't have finished any. Doing it twice is no error, and enabling her brings nothing back, though staff can restore each clue that was taken down. Up to 5,000 comments and 1,000 clues go all at once. More go in batches, comments first, so if the page is closed before it says that it's done, press the button again.
