# Reviews

## 2027-01-09, of 2b30e85

Two small bugs, and one gap in the rules that can do real harm (the first under "For the owner to decide"). I found no way to get an answer or a comment early from one account, no wrong rating, and no lost data.

### What I tried
- **The built server:** strangers and members on routes that aren't theirs, another member's idempotency key, 32 racing solves and give-ups, 80 racing comments, invitations over a taken address or a higher rank, and a kill and restart.
- **Odd text and numbers** in clues, answers, Quotes, searches, pages and places: accents, ligatures, soft hyphens, other spaces and apostrophes, control characters, and the largest integers.
- **Size:** searches of 20,000 finished clues (under 0.1 seconds), 1,500 longest comments on one clue, and floods of clues until the server refused more.
- **The page:** 3,000 random composer edits and reloads, random clicks in Chromium, drafts in two tabs and across reworks, double clicks, lost replies, typing during a save, bad addresses, and a clue taken down while it's open.

### Bugs
1. **A cue or a definition is marked inside another word, though the clue has it as whole words.**
   - Input: post "Boot a casino no no" for TABOO, as the Word ABOOT and a Scramble, with the definition "no no", and open its page.
   - Right: the last two words are underlined. NOTES.md says that each "is marked where it first appears as whole words".
   - Seen: "Boot a casi**no no** no". So too "Run a marath**on and on** and on" and "Al**so so** so, after a fashion". A solver's hint with the cue "no no" marks "Casi**no no** no upset", which points her at the wrong letters.
2. **A search finds nothing if its words are parted by a no-break or full-width space.**
   - Input: Ann posts "Mad rats". Bo searches his board for "ann rats", with U+00A0 as the space, as pasted text may have, or U+3000, as a Japanese keyboard types.
   - Right: it's found. NOTES.md says that a clue is found when every word matches its words or its author, and the box looks just as it does with a plain space.
   - Seen: no cards. With a plain space it's found, and so is "mad rats" with U+00A0.

### For the owner to decide
README.md or NOTES.md allows each of these, or names the gap. I saw each, and the worst comes first.

1. **One member can fill the server with clues, and staff can't get the room back.** With STET_MEMORY=1G, Cy posted 26,334 copies of the `longest_pieces` clue in test/largest.py, each with a full note, in 20 seconds. Her posts were then refused (507), and another member's board failed (503). Once she was disabled and cleared, members' boards worked, but the admin's failed until a restart. After that the server still used 684 MB of the 768 MB at which it stops saving. Only their author can delete those clues. When "no limit on clues" was settled, the known cost was a slower board. Should there be a limit, or should clearing delete the clues that nobody has tried?
2. **A second account gets round the brief's rules.** Ann joined again as ann+1@example.com, gave up on her own clue, and made its rating 100. Giving up that way also shows anyone's answer and comments.
3. **Staff can't read or remove an author's abuse on a clue that she has closed,** unless they had begun it. Sam was refused both the comments and a give-up. He can only take the whole clue down, or disable her and clear all her posts.
4. **Anyone can be "Admin".** A member joined under that name, and her comment was shown under it.
5. **Staff can undo an admin's takedown of their own clue.** Sam restored his, and members could open it again.
6. **Someone who has seen a clue counts again when it's reposted.** A member gave up on STAR, solved the same clue posted anew at the first guess, and rated it 0.
7. **Hints hide only marks that spell exactly the answer.** For RUSSIA in "Some Prussian land", two Words with the cues "rus" and "sia" color "russia" in the clue, though that as one cue is left out. For CARPET in "Cheap scar petty", Hiddens mark both "car" and "pet" if a Pick has first marked the C of "Cheap". Those hints show the same letters as their pieces, so little is lost.
8. **An apostrophe ends a word for a cue, but not for a Quote.** In "Cat's act upset cat", the definition "cat" is marked in "Cat's", and the author can't choose the last word. In "I'm told I saw", the cue "I" is marked in "I'm".
9. **Text has to be typed just as it's saved.** The Quote "dirty room" "isn't in the clue" if the clue has a comma or two spaces between those words. A search for "Mad rats (4)", as its card shows it, finds nothing.
