# Crossword Clue Workshop

A web app where crossword constructors get fresh eyes on their wordplay clues. A constructor builds a clue's recipe from words that she joins, scrambles, reverses or puts inside one another, and the app checks it against the answer letter by letter. Test solvers guess, uncover the steps as hints or give up, and then comment. She gets a difficulty rating and the most common wrong answers.

    stet run --watch    # serves it at http://127.0.0.1:8081, and prints the code to join with
    stet test           # checks the code and runs its tests
    stet prove          # proves its claims

It needs no settings to start, and Node 22.15 or later to develop. Anyone can join. To have staff, set ADMIN_EMAIL and ADMIN_PASSWORD, and give out roles at /people. Admins can demote or disable each other. NOTES.md has the rules, and the questions that the brief leaves open.

## What's proved, and what's only tested

**Recipes.** It's proved that if the check passes a recipe, each step makes its piece from earlier ones, the last piece is the answer, and the answer has just the letters that the recipe's words brought in. That check is run on every solution that's saved. That it passes every good recipe is only tested, and so is the reading of typed text into letters and steps.

**Spoilers.** It's proved that the two functions that give out a solution and comments give them only to a clue's author and to those who have finished it. It's also proved that:
- for anyone else, the list of comments is the same whatever has been written, and until they take a hint, the clue's page is the same whatever its solution is
- a solver gets no more hints than she has uncovered, and no hint's letters are the answer
- a guess that's accepted solves the clue just when it has the letters that it's compared with.

The compiler checks that only those functions, and the ones for hints and guesses, can open a saved solution or comment. That hints are the right steps, that a guess is compared with the right answer, and that no other route gives a secret away are only tested.

**Ratings.** It's proved of every change to the data that an author never attempts her own clue, that nobody moves in someone else's attempt, that a finished attempt never changes, and that a clue's totals are the sums of its attempts, of which each solver has at most one. It's also proved that a rating is those totals' rounded mean, that more hints or wrong guesses never lower a solve's score, and that a solve scores less than giving up. The exact scores and the levels are only tested.

**Other changes.** It's proved of every change that a posted clue's words and solution stay as they are, that hints go up one at a time, and that only the people whom NOTES.md names can close, delete or take down a clue, or add or remove a comment.

**Only tested:** everything on the page, the list of common wrong answers, who can see a closed or taken-down clue, accounts, and what happens in a race, a crash or a bad network. The proofs take Stet's store on trust.

Nothing limits how many clues or comments a member posts, though staff can disable one who floods the workshop.

## The code
- share/ runs on both sides. Start at recipes.stet, which says what a recipe means.
- src/ is the server. state.stet has the data and names its rules, and access.stet says who may see and do what.
- site/ is the page, which starts in site/src/app.stet.
- The .tests files are the tests. `stet test --scripts` also runs the built server, which needs Python 3 and Chromium.

The page uses Stet's look, data tables, pagination, tabs, dialogs, drafts, avatars and icons. It leaves extra/tree_view, since a recipe is read in order with nothing to fold or select, and extra/sortable, since most drags would put a step before a piece that it needs.

## Putting it online
Stet's pages are experimental.

After changing a saved type, run `stet accept`. For a hosting service, run `stet release --verify --target x86_64-linux-gnu` and then `stet deploy docker`, which adds a Dockerfile and out/backup. Ship everything in out/, and give it these settings. `stet doc DEPLOY BACKUPS` has the rest.
- HOST=0.0.0.0 serves other machines, and PORT is 8080 by default. HOSTS lists the names that people call it by, separated by commas, such as notes.example.com or a router's nas.lan or nas.fritz.box. The server refuses any other, apart from an address or a local name such as localhost.
- STET_BEHIND_PROXY=https says that a proxy in front of it handles TLS. With no proxy, as on a local network, set it to `none`. Passwords and cookies then travel unencrypted.
- DATA is the folder that it saves in, which has to be on a disk that lasts. After the first start, set DATA_THERE=1, so that it won't start empty if that disk is missing. Back it up with `out/backup --from FOLDER --to NEW_FOLDER`, and never with cp.
- ADMIN_EMAIL and ADMIN_PASSWORD add an admin. Use an address that's yours, since its mail can reset the password. If no admin can sign in, a new address adds another.
- SMTP is the mail relay's HOST:PORT, and SMTP_LOGIN is user:password@HOST if it needs a login. MAIL_FROM is the sender's address, and SITE_URL is where a mail's links lead. Nobody can join a built server without these, unless SMTP=log has it print the mail.
