# Crossword Clue Workshop

This is a web app where crossword constructors get fresh eyes on their wordplay clues. A constructor posts a clue with its answer and a *recipe*, which is its wordplay as a list of steps. The app checks the recipe against the answer, letter by letter. Other members then test the clue: they guess, uncover the steps as hints or give up, and then comment. She gets a difficulty rating and the most common wrong answers.

A recipe starts from words of her own, or words quoted from the clue. Its steps join, scramble, reverse or trim them, put one inside another or take it out, and pick or find letters in a quote. Solvers choose clues from the *board*, whose search finds one by its words or its author, and by its answer for those who have solved it or given up.

## Try it
You need Stet, and Node 22.15 or later. The app needs no settings to start.

1. Start it from this folder, and open http://127.0.0.1:8081.

       stet run --watch

2. Press **Create an account**. Enter the email `ann@example.com`, the name `ann` and the password `a-password`, and press **Join**. The mail with your code is printed in the terminal. Enter that code, and press **Join** again.
3. Press **Write**. Enter the clue `Rats turned celebrity`, the answer `STAR`, and `RATS` as step 1's letters. Press **Reverse**, and the preview says "Every letter checks out." Press **Post for testing**.
4. Press **Sign out**, and join in the same way as `bo@example.com`, with the name `bo`.
5. Press **Solve**, and open Ann's clue. Press **Uncover step 1**, which shows RATS. Type `STAR`, and press **Guess**. The page says "You solved it after 1 hint."
6. Read the rating at the top of the clue, which has changed from Unrated to **Moderate**. Sign out, sign in as Ann and open the clue from **My clues** to see its figure. That's **30** of 100, since Bo needed one of the two steps.

Anyone can join. To have staff, set ADMIN_EMAIL and ADMIN_PASSWORD, and give out roles at /people. Admins can demote or disable each other. SPEC.md is the owner's brief, and NOTES.md has the rules in detail.

## Its limits
- **One account is taken to be one person.** Anyone can get a second, even from the same mailbox by adding +1 to the address. With it she can give up on a clue to see its answer and comments early, rate a clue again or rate her own, or come back after she's been disabled.
- **A cleared member's results still count.** If she gave up on many clues, their ratings keep that, and their authors' reports keep her name and her wrong guesses.
- **Names needn't be unique,** so one member can pass for another, or for "Admin". Only the Author badge and the staff's list of addresses tell them apart.
- **Invitations from older builds have no recorded sender,** so they aren't withdrawn when that person is disabled or demoted. Delete any that you don't trust at /people, or send them again.
- **A sender's invitations are all withdrawn in the change that disables or demotes her.** That takes 3 seconds for 99,000. A server whose memory is full may refuse it if she has over 1,000, and then nothing changes until it's given more.
- **There's no limit on clues.** Each slows the board a little, even once it's taken down, and 50,000 take it 0.3 seconds. A script can fill the server's memory with them, which makes the board fail. Clearing its posts gives back the memory of those that nobody has tried. One that has been tried stays, even if that was from the flooder's second account.
- **A cue or a definition can be marked inside another word** if its words overlap an earlier match, as "no no" is in "Boot a casino no no".
- **A search can find nothing** if its words are parted by a no-break or full-width space, or if it includes the enumeration.
- **Staff can't read the comments on a closed clue** that they hadn't begun.
- **A clue's text may hold control characters.**

## What's proved, and what's only tested

The brief has three rules, and each is proved.
1. **A clue is accepted only if its recipe produces exactly the answer's letters.** That's proved of every clue that's posted. Ignoring case and accents in what was typed is only tested.
2. **A solver sees the answer and the comments only after solving the clue or giving up.** That's proved of a clue's page, its hints, its comments, a guess and the board. It's only tested that no other route gives them away.
3. **Each solver affects a clue's rating once, and its author never does.** That's proved of every change to the data, and of the rating on a clue's page. The figures on the board and in My clues are only tested.

The proofs are about what the server saves and sends. How the page shows that is only tested.

The rest of this section is the full account. To *finish* a clue is to solve it or give up, and a *piece* is the letters that one step makes.

**Posting.** It's proved that:
- a recipe passes the check just when it has wordplay, each step makes its piece correctly, each scramble moves a letter, every piece but the last is used once, and the last is the answer
- a saved clue has the answer's letters, the steps and the note that were typed, and its recipe produces exactly those letters
- a clue whose recipe passes is accepted, if its fields are within their limits, the app finds its cues, Quotes and definition in it, and no Quote is the answer
- a saved cue or definition is part of the clue
- only a Word or a Quote brings in letters, and only a Pick, Hidden, Trim or Take out loses any
- a Quote's letters come from a part of the clue and aren't the answer, and a Pick or Hidden gives only letters from that part, in the same order.

It's only tested that a Quote is whole words of A to Z. Dividing it into those words is only tested too, as is finding a cue, Quote or definition in the clue. So are ignoring case and accents, where an answer's spaces and hyphens go, dropping a typed enumeration such as (3,5) and nothing else, warning when it isn't the answer's, starting a rework from the posted clue, and the wording of complaints.

**Moves.** It's proved that an accepted guess solves a clue just when it has the letters of that clue's answer, that a hint never solves it, and that a move changes nobody else's attempt. Someone who may move is never refused a give-up, her next hint, or a new guess of the right length while she has guesses left.

**Spoilers.** It's proved that a clue's page has its solution just for its author and those who have finished it, and that nobody else gets its comments, even by finishing another clue. For someone who hasn't finished, it's proved that:
- her hints are the recipe's first steps, each with its piece and its cue, but a piece or a cue that spells the answer is left out
- a hint whose piece is left out doesn't say where that piece is hidden or cut from. Neither it, nor a hint that uses that piece, strikes out or singles out any letters
- the letters that one hint strikes out don't spell the answer, and nor do all those that her hints single out in the clue, taken together
- of the solution, her page tells her only the answer's word lengths, the number of steps, the steps that she has uncovered, and what was left out of those
- a guess that misses tells her only that, and the answer's length, and one that's refused doesn't tell her whether it was right
- her board doesn't depend on that clue's solution, whatever she searches for.

These hold back only what spells exactly the answer. Hints can still make it plain, as CAR and PET do for CARPET, and two cues may spell it between them. It's only tested that the right letters are struck or singled out, and that those singled out are read in the clue's order.

The compiler checks that only four functions can open a saved solution or comment, apart from the check that a clue matches its solution. It's only tested that no other route passes on what they open. Nothing checks whether a reply's timing gives a secret away.

**Searching.** It's proved that an answer on a card is that clue's own, and is shown only to someone who has finished that clue or wrote it. It's also proved that a search's filter keeps, once each, the clues that match by their words and authors alone, and that which of two comes first doesn't depend on the search. The compiler checks that a search can't change the data. It's only tested that the filter is given the right clues and the search's words, that a match in an answer finds the clue and shows the answer, that nothing else is found, that the pages are right, and that a long search costs about as much as a short one.

**Ratings.** It's proved of every change to the data that an author never attempts her own clue, that nobody moves in someone else's attempt, that a finished attempt never changes, and that a clue's totals are the sums of its attempts, of which each solver has at most one. It's also proved that the scores and levels are those in NOTES.md, and that the rating on a clue's page is its own totals' rounded mean. More hints or wrong guesses never lower a solve's score, and a solve scores less than giving up. The figures on the board and in My clues are only tested.

**The author's report.** It's proved that only she gets it, and that it has each finisher's result once. It lists the ten wrong answers that most solvers gave, or all if there are fewer, with the commonest first and ties in alphabetical order. Each count is the number of solvers who gave that answer. The finishers' names are only tested.

**Closed and taken-down clues.** It's proved that just the people whom NOTES.md names can open such a clue's page, give up on it or comment on it, and that nobody else can guess, take a hint, read its comments or find it on the board. Staff can take down any clue. It's proved of every change that nobody begins a closed clue, and that only staff move in one that's taken down. That the board leaves nothing out, and its orders and counts, are only tested.

**Other changes.** It's proved of every change that:
- a posted clue's words and solution stay as they are
- a clue's pattern and number of steps stay those of its solution, and an attempt's number of steps stays its clue's
- hints go up one at a time, no hint or guess is taken back, and no solver has the same wrong guess twice
- only the people whom NOTES.md names can close, delete or take down a clue, and one that someone has tried is never deleted
- only a clue's author and its finishers add comments, and no new comment leaves its writer with more than 50 on that clue
- only a comment's writer, its clue's author or staff remove it.

**Comments.** It's proved that someone who may comment is refused just when she already has 50 on that clue. Deleting a comment works just for those who may remove it and can see it, which always includes its clue's author, and changes nothing else. It's only tested that an accepted comment is saved as it was written, that the list leaves none out, and that the right people get the Delete button.

**Clearing a member's posts.** It's proved that:
- it works just for a disabled member, and just for staff who outrank her, or for another admin if she's one
- each call either leaves none of her comments, none of her untried clues and none of her other clues up, or else clears some and says that there's more to do
- it only deletes her comments and her untried clues, with their solutions, and takes down her other clues. So every result and rating stays, and nobody earns an answer or a comment.

It's only tested that those are the people who could enable her, that the page calls until it's done, that it works on a server whose memory is full and gives the room back, and that 40,000 long comments and 10,000 clues go in under a second.

**Invitations.** It's proved of every change that nobody records an invitation in someone else's name. The compiler checks that only one route disables a member, and that only two change a role. It's only tested that an invitation's sender is recorded, and that disabling or demoting her withdraws just her open ones.

**Checked as it runs.** Only staff can set someone else's name, which is checked at each change. Rows that another build saved are outside the proofs, so a build that starts on them checks their solutions, patterns, step counts, wrong guesses and totals.

**The rest.** Everything in the browser is only tested. So are the colors that trace letters to their words, accounts, and what happens in a race, a crash or a bad network. src/model.tests also compares the server with a plain model of the rules, on generated actions, and share/recipe_model.tests, src/search_model.tests, src/invitation_model.tests and src/take_out_model.tests do the same for recipes, hints, searches, invitations and a Take out's place.

The proofs take Stet's store and sign-in on trust, and say nothing of a call that panics, which saves nothing.

## The code
- share/ runs on both sides. Start at recipes.stet, which says what a recipe means, and entries.stet, which vets what a constructor types.
- src/ is the server. state.stet has the data and names its rules, access.stet says who may see and do what, and secrecy.stet has the proofs that replies keep secrets.
- site/ is the page, which starts in site/src/app.stet.
- The .tests files are the tests. They share the helpers in src/helpers/ and the clues in share/samples.tests.

These commands check it.
- `stet test` runs the tests, and `stet prove` proves the claims.
- `stet test --scripts` also runs the scripts in test/, which need Python 3 and Chromium. They try the built server on the largest clues, the longest searches, older builds' clues, comments and invitations, and floods to clear.
- `stet test src/composer.tests --browser` also checks that a long Quote fits a phone, and `stet test src/board.tests --browser` that the search box and a long answer do. `stet test src/names.tests --browser` checks long names on every page, and takes four minutes.
- slow/old_flood.py floods an older build, and has this one clear that away. It takes three minutes, so run it by hand.

The page uses Stet's look, data tables, pagination, tabs, dialogs, toasts, drafts, avatars and icons. It leaves extra/tree_view, since a recipe is read in order with nothing to fold or select, and extra/sortable, since most drags would put a step before a piece that it needs.

## Putting it online
Stet's pages are experimental.

After changing a saved type, run `stet accept`. Back up before you deploy, since a build that doesn't record invitations' senders refuses this one's data. For a hosting service, run `stet release --verify --target x86_64-linux-gnu` and then `stet deploy docker`, which adds a Dockerfile and out/backup. Ship everything in out/, and give it these settings. `stet doc DEPLOY BACKUPS` has the rest.
- HOST=0.0.0.0 serves other machines, and PORT is 8080 by default. HOSTS lists the names that people call it by, separated by commas, such as notes.example.com or a router's nas.lan or nas.fritz.box. The server refuses any other, apart from an address or a local name such as localhost.
- STET_BEHIND_PROXY=https says that a proxy in front of it handles TLS. With no proxy, as on a local network, set it to `none`. Passwords and cookies then travel unencrypted.
- DATA is the folder that it saves in, which has to be on a disk that lasts. After the first start, set DATA_THERE=1, so that it won't start empty if that disk is missing. Back it up with `out/backup --from FOLDER --to NEW_FOLDER`, and never with cp.
- ADMIN_EMAIL and ADMIN_PASSWORD add an admin. Use an address that's yours, since its mail can reset the password. If no admin can sign in, a new address adds another.
- SMTP is the mail relay's HOST:PORT, and SMTP_LOGIN is user:password@HOST if it needs a login. MAIL_FROM is the sender's address, and SITE_URL is where a mail's links lead. Nobody can join a built server without these, unless SMTP=log has it print the mail.
