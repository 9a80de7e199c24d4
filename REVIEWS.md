# Reviews

## 2027-01-09, of 2b30e85

Two small bugs, and one gap in the rules that can do real harm (the first under "For the owner to decide"). I found no way to get an answer or a comment early from one account, no wrong rating, and no lost data.

### What I tried
- **The built server:** strangers and members on routes that aren't theirs, another member's idempotency key, 32 racing solves and give-ups, 80 racing comments, invitations over a taken address or a higher rank, and a kill and restart.
- **Odd text and numbers** in clues, answers, Quotes, searches, pages and places: accents, ligatures, soft hyphens, other spaces and apostrophes, control characters, and the largest integers.
- **Size:** searches of 20,000 finished clues (under 0.1 seconds), 1,500 longest comments on one clue, and floods of clues until the server refused more.
- **The page:** 3,000 random composer edits and reloads, random clicks in Chromium, drafts in two tabs and across reworks, double clicks, lost replies, typing during a save, bad addresses, and a clue taken down while it's open.

### Bugs
1. **A cue or a definition is marked inside another word, though the clue has it as whole words.**
   - Input: post "Boot a casino no no" for TABOO, as the Word ABOOT and a Scramble, with the definition "no no", and open its page.
   - Right: the last two words are underlined. NOTES.md says that each "is marked where it first appears as whole words".
   - Seen: "Boot a casi**no no** no". So too "Run a marath**on and on** and on" and "Al**so so** so, after a fashion". A solver's hint with the cue "no no" marks "Casi**no no** no upset", which points her at the wrong letters.
2. **A search finds nothing if its words are parted by a no-break or full-width space.**
   - Input: Ann posts "Mad rats". Bo searches his board for "ann rats", with U+00A0 as the space, as pasted text may have, or U+3000, as a Japanese keyboard types.
   - Right: it's found. NOTES.md says that a clue is found when every word matches its words or its author, and the box looks just as it does with a plain space.
   - Seen: no cards. With a plain space it's found, and so is "mad rats" with U+00A0.

### For the owner to decide
README.md or NOTES.md allows each of these, or names the gap. I saw each, and the worst comes first.

1. **One member can fill the server with clues, and staff can't get the room back.** With STET_MEMORY=1G, Cy posted 26,334 copies of the `longest_pieces` clue in test/largest.py, each with a full note, in 20 seconds. Her posts were then refused (507), and another member's board failed (503). Once she was disabled and cleared, members' boards worked, but the admin's failed until a restart. After that the server still used 684 MB of the 768 MB at which it stops saving. Only their author can delete those clues. When "no limit on clues" was settled, the known cost was a slower board. Should there be a limit, or should clearing delete the clues that nobody has tried?
2. **A second account gets round the brief's rules.** Ann joined again as ann+1@example.com, gave up on her own clue, and made its rating 100. Giving up that way also shows anyone's answer and comments.
3. **Staff can't read or remove an author's abuse on a clue that she has closed,** unless they had begun it. Sam was refused both the comments and a give-up. He can only take the whole clue down, or disable her and clear all her posts.
4. **Anyone can be "Admin".** A member joined under that name, and her comment was shown under it.
5. **Staff can undo an admin's takedown of their own clue.** Sam restored his, and members could open it again.
6. **Someone who has seen a clue counts again when it's reposted.** A member gave up on STAR, solved the same clue posted anew at the first guess, and rated it 0.
7. **Hints hide only marks that spell exactly the answer.** For RUSSIA in "Some Prussian land", two Words with the cues "rus" and "sia" color "russia" in the clue, though that as one cue is left out. For CARPET in "Cheap scar petty", Hiddens mark both "car" and "pet" if a Pick has first marked the C of "Cheap". Those hints show the same letters as their pieces, so little is lost.
8. **An apostrophe ends a word for a cue, but not for a Quote.** In "Cat's act upset cat", the definition "cat" is marked in "Cat's", and the author can't choose the last word. In "I'm told I saw", the cue "I" is marked in "I'm".
9. **Text has to be typed just as it's saved.** The Quote "dirty room" "isn't in the clue" if the clue has a comma or two spaces between those words. A search for "Mad rats (4)", as its card shows it, finds nothing.

## 2027-01-09, of a90460a

The code is the same as in the review above, so its findings stand, and I looked elsewhere. Three more small bugs, and two more gaps for the owner. I too found no early answer or comment, no wrong rating and no panic.

### What I tried
All of it was on the built server, with the page in Chromium.
- **Sessions:** two members sharing a browser and pressing Back, a session that ends and is followed by the same member, another or a new one, a change of password, a wrong code to join, and nine tabs at once.
- **Invitations:** to someone who then joins by herself, is disabled or is invited again, from an admin who is then removed, and with several forms of SITE_URL. Also an ADMIN_EMAIL that a member already has.
- **Mail:** a relay that is down and comes back, and one that refuses, defers or hangs on some addresses. The other mail all arrived.
- **Saved data:** a log that is cut short, changed or missing, a missing folder with DATA_THERE, and a second server on one folder. Each was refused or warned of. I didn't try a backup, since `stet deploy` needs a tool that wasn't installed.
- **The page:** long and odd names at widths from 320 to 1,200, a recipe built in an unusual order, brackets that resemble an enumeration, comments and notes at their limits, double clicks and a held key on a hint, a search on a slow or dead network, a guess across a restart, and both tables' sorting.
- **Size:** the longest pieces as hints and as a rework, and My clues with 10,000 (each under 2 seconds), 25 live boards of those during 200 give-ups, and posts padded to 900 KB.

### Bugs
1. **A negative number in brackets is dropped from the end of a clue.**
   - Input: post "Mad rats, below zero (-5)" for STAR, as the Word RATS and a Reverse.
   - Right: "Mad rats, below zero (-5) (4)". No answer has the enumeration (-5), and NOTES.md says that "brackets that could fit no answer" stay.
   - Seen: the preview and the posted clue say "Mad rats, below zero (4)", with no warning, and a posted clue can't be edited. "(,4,)" is dropped too.
2. **One member's long name pushes other people's pages off the screen.**
   - Input: join with the name "margaret.featherstonehaugh@crosswordsociety.example.org", and post a clue. Bo opens it in a window 390 pixels wide.
   - Right: the name wraps or is cut short, as a long clue wraps. A name may have 100 characters.
   - Seen: his Guess button is off the right edge, and both that page and his board scroll sideways. With a name of 100 W's they do so at 1,200 pixels too, her card runs under the next one, and on a comment her name runs across the Delete button. Her own header overflows with just "Margaret Featherstonehaugh" at 800 pixels.
3. **A Take out that's added before its letters are typed can miss the place that makes the answer.**
   - Input: at /write, type a clue, the answer STAR and the Word STARS. Press Word and then Take out, and then type S in step 2.
   - Right: "STAR(S) → STAR", as she gets if she types S before pressing Take out. NOTES.md says that the page "chooses the first place that makes the answer", and she hasn't chosen one herself.
   - Seen: "(S)TARS → TARS", and "The recipe makes TARS and not STAR", until she changes the place by hand.

### For the owner to decide
Neither README.md nor NOTES.md rules these out. I saw both.

1. **One member can spoil every clue's rating for good.** Cy gave up on 500 untested clues in 0.3 seconds. After she was disabled and cleared, all 500 were still rated 100, and one that Bo then solved unaided was rated 50. Ann could no longer delete them. Her report also kept Cy's name, "Ann is a fraud", and her wrong guess, STUPID, and no screen lets anyone change a name. Should clearing a member take her out of ratings and reports? That would change rules 3 and 14.
2. **A removed admin can come back by an invitation that she sent earlier.** Al invited a second address as an admin, and was then disabled. The link still worked, and made an admin, who may disable all the others. The invitation is listed at /people, but not who sent it. Should disabling someone end her open invitations?
