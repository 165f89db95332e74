# Now Serving Whom

A guessing game for friends. The clerk secretly builds a sorting rule from a menu, such as most vowels first, with ties settled by last letter. The others each hand in a word, and the app calls the tickets in that order. The middle ticket earns a point, and after six rounds everyone names the rule for a bonus.

Friends join by a code or a link, and play on their own screens, together or over several days. A small group can add walk-in tickets, and anyone can practice alone. In a match, everyone has a turn as clerk, and the best average wins. A clerk sees the rules of their latest games, to help them choose a fresh one. SPEC.md is the brief, and NOTES.md has the rules in full.

## Starting it

    stet run --watch    # serves it at http://127.0.0.1:8081, and prints the codes that it would mail
    stet prove          # proves the claims
    stet test --scripts # runs the tests, and then tries the built server

These need Node 22.15 or later. The tests need Chromium too, and the scripts Python 3. The built server starts with no settings, but nobody can sign up until it can send mail (below), or has SMTP=log to print it.

## What's proved, and what's only tested

The proofs take Stet's store and its sign-in on trust. They say nothing of a call that panics, or of what an earlier release saved. They stop at what the server sends, so none is about the page, except for the choice of a clerk's hint.

Below, "all are in" means that nobody is missing but players who are away. A round also needs two players' tickets, or the only player's, and the finish needs one guess.

**Proved for every change that the server can make** (src/state.stet, src/fair_play.stet, src/validity.stet):
- A game has up to 12 players, and none of them twice. It starts with a rule, a player and two tickets a round.
- After the start, its clerk, rule, players and chosen number of walk-ins never change.
- A player hands in only their own ticket, for the open round, and only their own guess, before the answer is shown.
- A round is called as soon as all its tickets are in, and a game is finished as soon as all its guesses are. Neither happens sooner.
- In a game of two or more players, each round that's called has tickets from two different players.
- A saved round follows its own game's rule: the first test, then the second, then the alphabet. Each player who handed in a ticket is called once, for that word. The twelve tests are defined again for this, apart from the code that sorts and measures (share/calling.stet, share/letters.stet).
- A round that has been called never changes, and none is added to a game that's called off.
- A game saves the moment that it ends, and that never changes.
- Only the clerk starts a game from its waiting room, removes another player or lets them back in.
- Nobody is put in a game by someone else, or gets back in after a removal that the clerk hasn't undone. Joining a match counts as joining its games.
- Only the clerk marks another away or calls a game off, until the round or the guessing has been open for 48 hours. Then a player who has handed theirs in may mark a missing player away, and may call it off if every other player is away. The start and each call begin those hours again, and nothing else moves them.

**Proved of a match, for every change too** (src/fair_matches.stet, src/match_validity.stet):
- Its members are its first game's clerk and then the players, in the order of that game's line. That the line is in joining order is only tested.
- It has its first game's number of walk-ins. That and its list of members never change. Nobody makes another leave, and a leaver never comes back.
- A later game starts with just the other members who haven't left, nobody away, and the match's walk-ins.
- The next clerk is the first member who hasn't left or had their turn. Nobody is the clerk twice, and a match never has two games under way.
- A turn is only passed or skipped while the match is waiting for it. Its member may pass, the host may skip them, and so may any member once it has waited 48 hours. A leaver may do none of that. The match saves who did it. Those hours begin as the turn does, and nothing else moves them.
- A match is over exactly when no game is under way, and no turn is left or too few members remain. From then on its members, turns and games never change.

**Proved of the calls that there are today:**
- Joining, removing a player, letting them back in, starting, handing in, guessing, stepping away or back, marking away and calling off are accepted exactly when the rules allow, and save what was asked (src/lobby.stet, src/turns.stet, src/absence.stet). Turning what was typed into a word is only tested. So is that the checks on every save, below, never refuse a fair move.
- A game leaves its waiting room only with players from the line that the clerk's page sent. That the page sends the line that it showed is only tested.
- Those in a game are sent its called words in order, each with its player's name, and each player's points. Just the middle tickets score, with any that have the same word. At the finish they're sent the game's rule, and each player's name, guess, bonus, total and place (src/games.stet, src/standings.stet).
- The rest of what they're sent is only tested. That includes the open round's number, the names in the running scores, who has handed in or is away, their own uncalled word, and the rule that's shown to the clerk during play or to everyone after a call-off.
- A result on the first screen has the right total for its game, and names exactly the players with the highest total (src/my_games.stet).
- Someone who isn't in a game is sent only an invitation, which says whether they were removed. Once it starts, they're refused.
- Passing, skipping and leaving a match are accepted exactly when the rules allow. A later game is started only by the member whose turn it is, with the rule that they chose (src/match_turns.stet). That their start is accepted, within their limits, is only tested.
- A match's screen is sent to exactly its remaining members (src/matches.stet). Its table counts each of the match's finished games once, and nothing else, and has each member's totals, sum, number of games and place, by exact averages. It names no winner unless at least two members, counting leavers, were players in a finished game. Its winners are then exactly the remaining members with the highest average (src/match_table.stet). That a game's screen and the first screen name the same winners is only tested. So are "Only one member got to play", the average's two decimals, and the list of turns.
- Someone is sent at most five recent rules. Each is its game's own rule, with its clerk's name, and they were that clerk, or a player in a game that's now over (src/recent_rules.stet). That they're the latest five that count, newest first, is only tested.
- A hint is chosen exactly when a listed rule has the chosen first test. It's about the whole rule exactly when that's listed, and names the first line that matches (site/src/repeat_hint.stet). The rest is only tested: that it follows the list and the choice on the screen, its wording, that it's shown, and that it never stops a start.
- What someone is sent about a game or a match is the same whatever the secrets are (src/secrecy.stet). That covers its screen, its time left, the lists, the recent rules and every refusal, even in a practice game or one that's called off. The secrets are:
  - anyone else's word, until it's called
  - anyone else's guess, unless the game was finished
  - unless you're the clerk, the rule until the game is over, and who else was removed.
- That proof leaves out how long a reply takes, and the code of a newly opened game. It also leaves out the calls about accounts, but the compiler checks that they never look inside a secret (src/routes.stet).
- Starting, handing in, guessing, going away and calling off copy no secret to where others can see it, except by calling a round. That the other calls copy none is only tested. The calling order is meant to be a clue to the rule, and it isn't proved that the choice of walk-ins' words gives no other.

**Checked on every save, but not proved:** that a match that began with three or more tickets a round never calls fewer, that a round has its game's number of walk-ins or one more if it would otherwise have two tickets in such a match, that identical words are called in the order that their players joined, that a clerk isn't also a player, that the guesses come after exactly six rounds, that a match has up to 13 members and none of them twice, that nobody opens more than 500 games in a day, and that nobody sets another's name.

**Only tested:** the limits on calls and on open games, that leaving and opening a game and opening a match work, the clerk's list of who was removed, when a player's or a member's buttons appear, the walk-ins' words, reading a typed code, that each label on the menu names the right test, accounts and email addresses, which games and matches are listed and in what order, lost replies, races, crashes and restarts, and all that the page shows or keeps in the browser. That every screen fits with the longest names, and that the results open at the top, are measured in Chromium (src/small_screens.tests).

## Finding your way
- share/ has the menu, the calling order and the scoring, which both sides use.
- src/ is the server. Start with game.stet, saved_match.stet and state.stet, and then access.stet, which says who may see and do what.
- site/ is the page, which starts in site/src/app.stet.

The page uses Stet's look, data table, dialogs, toasts, tabs, tooltips, avatars and icons. The rule is chosen with the browser's own select, and not with the menus or combobox widget, since its twelve options need no markup or search, and a phone has a good picker for it. On a phone, a match's table is the browser's own `<details>` for each member, since the data table's rows can't open, and its cards are too tall to take in at a glance. Recent rules are a plain list of links, with nothing to sort or filter. An unsent rule is kept in a storage slot and not by drafts.Autosave, which would leave that secret on the device after a sign-out.

## Putting it online
Stet's pages are experimental, and `stet doc KNOWN.pages` lists their known bugs.

For a hosting service, run `stet release --verify --target x86_64-linux-gnu` and then `stet deploy docker`, which adds a Dockerfile and out/backup. Ship everything in out/, and give it these settings. `stet doc DEPLOY BACKUPS` has the rest.
- HOST=0.0.0.0 serves other machines, and PORT is 8080 by default. HOSTS lists the names that people call it by, separated by commas, such as notes.example.com or a router's nas.lan or nas.fritz.box. The server refuses any other, apart from an address or a local name such as localhost.
- STET_BEHIND_PROXY=https says that a proxy in front of it handles TLS. With no proxy, as on a local network, set it to `none`. Passwords and cookies then travel unencrypted.
- DATA is the folder that it saves in, which has to be on a disk that lasts. After the first start, set DATA_THERE=1, so that it won't start empty if that disk is missing. Back it up with `out/backup --from FOLDER --to NEW_FOLDER`, and never with cp.
- SMTP is the mail relay's HOST:PORT, and SMTP_LOGIN is user:password@HOST if it needs a login. MAIL_FROM is the sender's address, and SITE_URL is where a mail's links lead.
