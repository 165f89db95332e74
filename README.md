# Now Serving Whom

This is a guessing game that friends play in their browsers, together or over several days. One of them is the clerk, and secretly builds a sorting rule from a menu, such as most vowels first, with ties settled by last letter. The others each hand in a word as a ticket, and the app calls the tickets in the rule's order. With that rule, fig, banana and pear are called as banana, pear, fig, and pear earns a point for being in the middle. After six rounds, everyone names the rule. The whole rule earns 3 more points, and its first test alone earns 2.

SPEC.md is the brief, and NOTES.md has the rest of the rules.

## Playing a first game
You need Stet, and Node 22.15 or later.

1. Start the server from this folder, and wait until it prints `ready 8080`. It saves everything in data/, and Ctrl-C stops it.

       stet run

2. Open http://127.0.0.1:8080, and press **Create an account**. Enter `ann@example.com` as the email, `Ann` as the name and `a-password` as the password, and press **Join**.
3. No mail is sent. The server prints your code instead, in lines that end like these:

       mail: not sent, to "ann@example.com": "Your code to join"
       mail:   6kwz-8vrs-nm6e

   Enter the code that yours printed, and press **Join** again.
4. Press **Practice**. The Machine is the clerk, with a random rule, and you queue with four walk-ins, which are tickets with random words.
5. Type `fig`, and press **Hand it in**. The board calls the five tickets, and you score if yours is third. Play the other rounds with `pear`, `kiwi`, `plum`, `lime` and `mango`.
6. Choose the two tests that you think explain the calls, and press **Hand in my guess**. You then see the rule, and your score out of 9.

To play with friends, press **Open a game**, give them its code or its link, and start once they're in line. **Open a match** gives everyone a turn as clerk, and the best average wins. Friends on other machines need the settings under "Putting it online".

## What's proved, and what's only tested
`stet prove` checks the proofs, and `stet test --scripts` runs the tests, which need Chromium and Python 3.

### Proved
The proofs take Stet's store and sign-in on trust. They say nothing of a call that panics, or of what an earlier release saved.

**No change that the server saves can break these rules of a game** (src/store_rules.stet, src/validity.stet):
- A game has up to 12 players, and starts with at least one player and two tickets a round. Its clerk, rule, players and chosen walk-ins are then fixed.
- Nobody joins, hands in a ticket or guesses for someone else, and nobody guesses after the answer is shown.
- Only the clerk starts a game, removes a player or lets them back in. Only the clerk marks another away or calls the game off, until a player has been kept waiting for 48 hours.
- A round is called, or a game finished, just when nobody is missing but players who are away. A round also needs two players' tickets, or the only player's, and the finish needs one guess.
- Each player's ticket is called once, as it was handed in, by the first test, then the second, then the alphabet. A called round never changes.

**Nor can it break these rules of a match** (src/store_rules.stet, src/match_validity.stet):
- Its members are its first game's people. Each leaves only by choice, and for good.
- They're the clerk in turn, once at most, with one game under way at a time. A later game's players are just the other members who remain.
- A turn is only given up by its member, the host, or another member after 48 hours.
- It's over just when no game is under way or can follow, and then it never changes.

**Today's calls do what they should:**
- Joining, removing, letting back in, starting from a waiting room, handing in, guessing, going away and calling off are accepted just when the rules allow. So are passing, skipping and leaving a match.
- A game never starts from its waiting room with a player who wasn't in the line that the clerk's page sent.
- Those in a game are sent its true calls and points, and at the finish its rule, guesses, totals, places and winners. Anyone else gets an invitation at most (src/games.stet, src/my_games.stet).
- A match's screen is sent to just its remaining members. Its table counts each finished game once, and places them by exact averages. Its winners are those in first place, and there are none unless two members played (src/matches.stet, src/match_table.stet).
- Each recent rule is really the rule of a game that you were in. The page picks the right hint for the list and the choice that it has (src/recent_rules.stet, site/src/repeat_hint.stet).

**Secrets stay secret** (src/secrecy.stet). Nothing that you're sent about a game or a match, even a refusal, depends on another's uncalled word, or on their guess unless the game was finished. Unless you're the clerk, nor does it depend on the rule before the game is over, or on who else was removed. Starting, handing in, guessing, going away and calling off copy no secret to where others can see it, except by calling a round. This leaves out how long a reply takes, a new game's code, and whether the walk-ins' words give a clue.

### Checked on every save, but not proved
The server refuses to save a change that breaks one of these rules.
- Nobody sets another's name, or opens more than 500 games in a day.
- A round has the right number of walk-ins, and a match that began with three or more tickets a round never calls fewer.
- Identical words are called in the order that their players joined.
- A clerk isn't also a player, the guesses come after exactly six rounds, and a match has up to 13 different members.

### Only tested
Everything else is only tested, including these:
- All that the page shows or keeps in the browser is tested, such as when a button appears and which line Start sends. Chromium measures that each screen fits.
- So are the other parts of a reply, such as who has handed in, the rule that's shown before the finish, and which games, matches and recent rules are listed, in what order.
- So are accounts, reading a typed word or code, the menu's labels, the walk-ins' words and the limits on calls and open games.
- Tests show that opening a game or a match, leaving a waiting room and starting a later game work, and that the checks above refuse no fair move.
- They also cover lost replies, races, crashes and restarts.

## Finding your way
- share/ has the menu, the calling order and the scoring, which both sides use.
- src/ is the server. Start with game.stet, saved_match.stet and state.stet, which say what's saved, and then access.stet, which says who may see and do what.
- site/ is the page, which starts in site/src/app.stet. `stet run --watch` serves it at http://127.0.0.1:8081, and follows your edits.
- AGENTS.md says where a change belongs, and what it has to pass.

The page uses Stet's look, data table, dialogs, toasts, tabs, tooltips, avatars and icons. The rule is chosen with the browser's own select, and not with the menus or combobox widget, since its twelve options need no markup or search, and a phone has a good picker for it. On a phone, a match's table is the browser's own `<details>` for each member, since the data table's rows can't open, and its cards are too tall to take in at a glance. Recent rules are a plain list of links, with nothing to sort or filter. An unsent rule is kept in a storage slot and not by drafts.Autosave, which would leave that secret on the device after a sign-out.

## Putting it online
Stet's pages are still experimental. For a hosting service, run `stet release --verify --target x86_64-linux-gnu` and then `stet deploy docker`, which adds a Dockerfile and out/backup. Ship everything in out/, and give it these settings.
- HOST=0.0.0.0 serves other machines, and PORT is 8080 by default. HOSTS lists the names that people call it by, separated by commas, such as game.example.com. The server refuses any other, apart from an address or a local name such as localhost.
- STET_BEHIND_PROXY=https says that a proxy in front of it handles TLS. With no proxy, as on a local network, set it to `none`. Passwords and cookies then travel unencrypted.
- DATA is the folder that it saves in, which has to be on a disk that lasts. After the first start, set DATA_THERE=1, so that it won't start empty if that disk is missing. Back it up with `out/backup --from FOLDER --to NEW_FOLDER`, and never with cp.
- SMTP is the mail relay's HOST:PORT, and SMTP_LOGIN is user:password@HOST if it needs a login. MAIL_FROM is the sender's address, and SITE_URL is where a mail's links lead.

Nobody can sign up or reset a password until the built server can send mail. On your own machine, SMTP=log prints each mail instead. That's refused once other machines can reach the server, even through a proxy, so you then need a real relay.
