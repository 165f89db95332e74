# Now Serving Whom

A guessing game for friends. The clerk secretly builds a sorting rule from a menu, such as most vowels first, with ties settled by last letter. The others each hand in a word, and the app calls the tickets in that order. The middle ticket earns a point, and after six rounds everyone names the rule for a bonus.

Friends join by a code or a link, and play on their own screens, together or over several days. A small group can add walk-in tickets, and anyone can practice alone. SPEC.md is the brief, and NOTES.md has the rules in full.

## Starting it

    stet run --watch    # serves it at http://127.0.0.1:8081, and prints the codes that it would mail
    stet prove          # proves the claims
    stet test --scripts # runs the tests, and then tries the built server

These need Node 22.15 or later, and the scripts need Python 3 and Chromium. The built server starts with no settings, but nobody can sign up until it can send mail (below), or has SMTP=log to print it.

## What's proved, and what's only tested

The proofs take Stet's store on trust. "All are in" leaves out a player who is away.

**Proved for every change that the server can make** (src/state.stet, src/fair_play.stet):
- The clerk can't alter the rule after starting.
- No round is called until all its tickets are in, and no game is finished until all its guesses are.
- A player hands in only their own ticket, for the open round, and only their own guess, before the answer is shown.
- A round that has been called never changes, and nor do the clerk and the players of a game that has started.
- Only the clerk starts a game from its waiting room, calls it off, removes another player or marks them away.

**Proved of the functions that decide:**
- A round's queue has every ticket that was handed in, and no player is called for a word that isn't theirs (src/access.stet).
- Sorting follows the first test, then the second, then the alphabet, and exactly the words in the middle score (share/calling.stet). Measuring a word, such as counting its vowels, is only tested. That a saved round is in its own rule's order is checked on every save.
- What the server sends for a game's screen doesn't depend on anyone else's uncalled word, on their guess before the finish, or, unless you're the clerk, on the rule before the game is over (src/secrecy.stet). The order of the called tickets is of course a clue. That the other calls give none of these away is only tested.
- First place goes to exactly those whose total nobody beat (src/standings.stet). Adding up the points and the bonus is only tested.

**Only tested:** that a valid move is accepted and the game goes on, that strangers are kept out, accounts, the lists of games, lost replies, crashes and restarts, and all that the page shows.

## Finding your way
- share/ has the menu, the calling order and the scoring, which both sides use.
- src/ is the server. Start with game.stet and state.stet, and then access.stet, which says who may see and do what.
- site/ is the page, which starts in site/src/app.stet.

The page uses Stet's look, data table, dialogs, toasts, tabs, tooltips, avatars and icons. The rule is chosen with the browser's own select, and not with the menus or combobox widget, since its twelve options need no markup or search, and a phone has a good picker for it.

## Putting it online
Stet's pages are experimental, and `stet doc KNOWN.pages` lists their known bugs.

For a hosting service, run `stet release --verify --target x86_64-linux-gnu` and then `stet deploy docker`, which adds a Dockerfile and out/backup. Ship everything in out/, and give it these settings. `stet doc DEPLOY BACKUPS` has the rest.
- HOST=0.0.0.0 serves other machines, and PORT is 8080 by default. HOSTS lists the names that people call it by, separated by commas, such as notes.example.com or a router's nas.lan or nas.fritz.box. The server refuses any other, apart from an address or a local name such as localhost.
- STET_BEHIND_PROXY=https says that a proxy in front of it handles TLS. With no proxy, as on a local network, set it to `none`. Passwords and cookies then travel unencrypted.
- DATA is the folder that it saves in, which has to be on a disk that lasts. After the first start, set DATA_THERE=1, so that it won't start empty if that disk is missing. Back it up with `out/backup --from FOLDER --to NEW_FOLDER`, and never with cp.
- SMTP is the mail relay's HOST:PORT, and SMTP_LOGIN is user:password@HOST if it needs a login. MAIL_FROM is the sender's address, and SITE_URL is where a mail's links lead.
