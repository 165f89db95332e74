# Reviews

## 2027-01-08, at 9159a55
I found two small bugs, both on the page. I found no wrong call, score or winner, no leaked secret and no lost data.

### What I tried
- **The built server:** 9,000 random steps over 1,120 games and 269 matches, with tickets, guesses and double starts sent at once, strangers' calls, and a kill every 700 steps. The calling order, the recent rules and both lists of games always agreed with a model written in Python.
- **The built page, in Chromium:** a match of 13 with odd and repeated names, from 320 to 1280 pixels wide. Reloads, Back and sign-out with an unsent rule, guess or word. Dialogs left open as the game moved on. A slow first load, typing during a slow save, and Start while the server was down.
- **Scenes:** the end of the 48 hours after a restart, an offline ticket, and random steps in four members' tabs. Also accented words, and codes with stray text.

### Bugs, worst first
1. **A long name pushes the board off a phone's screen.**
   - Input: finish a game with a player named "Maria Fernanda Rodriguez Lopez", who then presses "Be the next clerk". Someone else opens the finished game on a screen 390 pixels wide.
   - Right answer: it fits the screen, since NOTES.md allows any name of up to 30 characters.
   - What it did: "Go to Maria Fernanda Rodriguez Lopez's new game" runs out of the board and is cut off, the board's text is off center, and the page scrolls sideways by 47 pixels. "Alexandra Featherstonehaugh" gives 23. In a match, "Go to …'s game" does the same. With a clerk named with 30 Ws, so do the guessing, the results and the next clerk's turn, by up to 116 pixels.
2. **A code with "#" in front of it is refused.**
   - Input: a waiting room has the code P7WJ78. Type `#P7WJ78` in "Game code" on the first screen, and press Join.
   - Right answer: it joins, as `p7w-J78` does. NOTES.md says that a code's "case, spaces and punctuation don't matter".
   - What it did: "There's no game to join with that code. It may have started without you." `P7W#J78` gets the same.

### For the owner to decide
Each of these follows the rules as they're written.
- **A leaver can hand a match to someone who solved nothing.** Ann, Bo, Cy and Di play with no walk-ins. Bo, Cy and Di score 2 each in Ann's game, and Di leaves. The later games have two tickets a round, so both players get all six middles. Ann guesses wrong twice and wins with 6.00. Bo and Cy each name the whole rule in their later game, and lose with 5.50. A waiting room warns about two tickets, but a later clerk gets no warning and can't add a walk-in. Should the match end there, or gain a walk-in?
- **A match's clerk can wipe out a game after seeing its scores.** Bo called his off after the sixth round, and nobody's points from it counted. The host can likewise skip every remaining turn at once, which ends the match on the table as it stands. Should either be limited?
- **"Recent rules" shows a clerk's rule that's still secret,** in the open, as the ticket's case 5 asks. That game's own screen keeps it folded, in case players are looking. Should this line be folded too?
- **A game that I'm still playing in isn't in "Recent rules",** as the open question in NOTES.md says. I'd keep that, since listing it would give its rule away.
- **One name can garble the others.** After a name that starts with U+202E (right-to-left override), the rest of "Waiting for …" reads backward. Should names be allowed such characters?
