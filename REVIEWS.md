# Reviews

## 2027-01-08, at 9159a55
I found two small bugs, both on the page. I found no wrong call, score or winner, no leaked secret and no lost data.

### What I tried
- **The built server:** 9,000 random steps over 1,120 games and 269 matches, with tickets, guesses and double starts sent at once, strangers' calls, and a kill every 700 steps. The calling order, the recent rules and both lists of games always agreed with a model written in Python.
- **The built page, in Chromium:** a match of 13 with odd and repeated names, from 320 to 1280 pixels wide. Reloads, Back and sign-out with an unsent rule, guess or word. Dialogs left open as the game moved on. A slow first load, typing during a slow save, and Start while the server was down.
- **Scenes:** the end of the 48 hours after a restart, an offline ticket, and random steps in four members' tabs. Also accented words, and codes with stray text.

### Bugs, worst first
1. **A long name pushes the board off a phone's screen.**
   - Input: finish a game with a player named "Maria Fernanda Rodriguez Lopez", who then presses "Be the next clerk". Someone else opens the finished game on a screen 390 pixels wide.
   - Right answer: it fits the screen, since NOTES.md allows any name of up to 30 characters.
   - What it did: "Go to Maria Fernanda Rodriguez Lopez's new game" runs out of the board and is cut off, the board's text is off center, and the page scrolls sideways by 47 pixels. "Alexandra Featherstonehaugh" gives 23. In a match, "Go to …'s game" does the same. With a clerk named with 30 Ws, so do the guessing, the results and the next clerk's turn, by up to 116 pixels.
2. **A code with "#" in front of it is refused.**
   - Input: a waiting room has the code P7WJ78. Type `#P7WJ78` in "Game code" on the first screen, and press Join.
   - Right answer: it joins, as `p7w-J78` does. NOTES.md says that a code's "case, spaces and punctuation don't matter".
   - What it did: "There's no game to join with that code. It may have started without you." `P7W#J78` gets the same.

### For the owner to decide
Each of these follows the rules as they're written.
- **A leaver can hand a match to someone who solved nothing.** Ann, Bo, Cy and Di play with no walk-ins. Bo, Cy and Di score 2 each in Ann's game, and Di leaves. The later games have two tickets a round, so both players get all six middles. Ann guesses wrong twice and wins with 6.00. Bo and Cy each name the whole rule in their later game, and lose with 5.50. A waiting room warns about two tickets, but a later clerk gets no warning and can't add a walk-in. Should the match end there, or gain a walk-in?
- **A match's clerk can wipe out a game after seeing its scores.** Bo called his off after the sixth round, and nobody's points from it counted. The host can likewise skip every remaining turn at once, which ends the match on the table as it stands. Should either be limited?
- **"Recent rules" shows a clerk's rule that's still secret,** in the open, as the ticket's case 5 asks. That game's own screen keeps it folded, in case players are looking. Should this line be folded too?
- **A game that I'm still playing in isn't in "Recent rules",** as the open question in NOTES.md says. I'd keep that, since listing it would give its rule away.
- **One name can garble the others.** After a name that starts with U+202E (right-to-left override), the rest of "Waiting for …" reads backward. Should names be allowed such characters?

## 2027-01-08, second review, at e480bdf
I looked where the first review didn't, and found no new bug. The code hasn't changed since, so its two bugs and five points are still open.

### What I tried
All of it was on the built server, with the page in Chromium.
- **Upgrades:** data saved by four earlier releases, with single games at every stage, opened by today's. No game changed, the recent rules were right, and the games under way could be finished.
- **Accounts:** joining from an invitation, with a taken address, a wrong code or a reload. Resetting and changing a password. A player signing in on the clerk's browser after her session ended, which showed him nothing of her rule. A mail relay that refuses or stalls on some addresses.
- **The page:** ten tabs at once, two devices, sign-out with a second tab open, double clicks, presses before the script had loaded, and Back between two games. Open screens against freshly loaded ones through a match, with names such as `</script>`. The keyboard, dark mode, and plain HTTP on a local network.
- **Size and damage:** after 21 matches of 13, with every member's first screen open, the slowest query that I timed took 28 ms and a restart took under a second. A second server on the same data was refused. So was a log that had lost whole writes, and one that lacked its last byte started with a warning.

### For the owner to decide
None of these breaks a written rule. The first three can change who wins.
- **In a match of two, the second member can always win.** Ann hosts Bo, with walk-ins. Bo scores 0 in her game, and passes his turn. The match is over, and Bo wins with 0.00, since Ann never got to play and so has no place. Should a match have a winner if only one member has a place?
- **A match's clerk can take a rival's bonus.** Cy leads Di by 9 to 8, and each gets six middles in Bo's game. Once the other guesses are in, Bo marks Cy away. The game ends at once, Cy's right guess is refused, and Di leads by 17 to 15, where Cy would have had 18. The results say only "No guess". NOTES.md gives no grace period, but in a match the clerk is a rival too. Should the clerk have to wait there, or the results say who did it?
- **Two players who agree on their words can't miss.** With three tickets, two identical words always hold the middle. Bo and Cy handed in the same words, guessed wrong, and won with 6 each. Di named the whole rule, and got 3. Should identical words all score?
- **Arrow keys in "First test" can replace the second test.** Choose Longest first → First letter, A to Z, and press Down eight times in the closed first list. The rule is now Most repeats first → Fewest vowels first, since the first test passed through "First letter" on the way. The screen shows that, but doesn't point it out, and a guess was handed in that way. Should the chosen second test come back?
- **A second device doesn't follow my guess.** Bo has the guessing open on two devices, and hands in Most repeats first → Shortest first on one. The other says so, but until a reload its lists stay on Longest first → Most vowels first, which he never chose. "Change my guess" is on, and one press hands that in. Should untouched lists follow the saved guess?
- **On a phone, a game can end out of sight.** A player who is down at the menu when the last guess comes in is left among the old calls. In a game of twelve, the winner was 5,600 pixels above. Should the results open at the top?
