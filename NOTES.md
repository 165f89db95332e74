# Notes

## Open questions
- Every screen is to fit with no sideways scrolling, but a match's table has a column for each finished game. On a screen wider than a phone, five or more can need more room than there is, whatever the names. The table then scrolls inside its card, and the page doesn't. Should it turn into the phone's lines instead?

## Rules that always hold

### Who may see and do what
- A visitor can only create an account, sign in or reset a password. Nobody is in charge of the site.
- Anyone who is signed in can open a game, and is its clerk.
- Whoever has a game's code can see its clerk's name, how many have joined and whether it's a match's, and can join unless they were removed, until it starts. They see nothing else of it unless they're in it.
- A code's case, spaces and punctuation never matter.
- Only the clerk starts a game, removes someone else from its waiting room or lets them back in.
- No player marks another away or calls a game off before its round or its guessing has been open for 48 hours. The clerk can do both at any time.
- After 48 hours, a player who has handed theirs in can mark a missing player away, and can call the game off if every other player is away. They get no early sight of the rule.
- The clerk never hands in a ticket or a guess, and never scores.
- Nobody is put in a game by someone else, or gets back in after a removal that the clerk hasn't undone. Joining a match counts as joining its games.
- Nobody hands in a ticket or a guess for someone else.
- Nobody sees another person's email address.

### Secrets
- Nobody sees my word until all the round's tickets are in, not even the clerk. They see only that I've handed one in.
- Only the clerk sees the rule until the game is over.
- Nobody sees my guess until all the guesses are in.
- Only the clerk sees who was removed. Anyone else is only told of their own removal.

### Fair play
- A game never starts with a player whom the clerk's screen didn't show when they pressed Start.
- The clerk can't alter the rule after starting.
- The clerk, the players and the number of walk-ins stay the same once the game has started, apart from a match's extra walk-in (below). Nobody is in a game twice.
- I have one ticket in each round, and it's called just as I handed it in.
- Calls follow the first test, then the second, then the alphabet.
- The middle ticket earns a point. With an even count, both middle tickets do.
- In a game of two or more players, no round is called on one player's ticket alone, however many walk-ins there are.
- Otherwise a round is called, or a game finished, as soon as all are in. One guess is enough, if the other players are away.
- A round that has been called never changes, and none is added to a game that's called off.
- The guesses come after exactly six rounds, and nobody guesses after seeing the answer.

### Recent rules
- Each rule that's listed is really that game's rule, and I was in that game. Nobody else sees my list or my hint.
- A hint appears just when my choice matches a listed rule or its first test, and it never stops me from starting.

### Matches
- A match's table counts each of its finished games once, and nothing else.
- A match has winners only if at least two members, counting leavers, were players in a finished game of it. They're then exactly the remaining members with the highest average, on every screen that names them.
- Nobody is a match's clerk twice or out of turn, and it never has two games under way.
- Nobody is in a match's game unless they joined that match themselves, and hadn't left when the game started.
- The first game's Start fixes the members, their turns and the number of walk-ins. The host's turn is first, and the others follow in joining order.
- In a match that began with three or more tickets a round, a round that would be called with just two gets one more walk-in, for that round alone, so it has three. No other round gains a walk-in.
- A later game's players are all the other members who haven't left, with nobody away. The host has no extra powers in it.
- Only its members see a match, and not once they've left.
- Until they start, whoever has the turn can pass, and the host can skip them. No other member can before that turn has waited 48 hours.
- A start, pass or skip is for the turn that was on the screen, and is refused if that has moved on.
- Nobody leaves a match for someone else, or comes back. A leaver loses their turn and any host's powers, but stays in a game that's under way, and can open their earlier games.
- A match is over when no game is under way, and either no turn is left or too few members remain to start a game. After that nobody can leave, and the result never changes.

## Other rules
- A word is 1 to 20 letters from A to Z, and there's no dictionary. Capitals and accents are dropped, so "Café" is "cafe".
- The vowels are a, e, i, o and u, and never y.
- A rule's two tests measure different things, since otherwise the second would settle nothing.
- A word that was called in an earlier round can't be handed in again in that game.
- Identical words in a round share their place, so if one is in the middle, they all score.
- Naming the whole rule earns 3 points, and naming just its first test earns 2. The second test alone earns nothing.
- I can change my ticket or my guess until the last one is in.
- A game has up to 12 players, and needs at least one player and two tickets a round to start.
- If someone has joined since the clerk pressed Start, it's refused, and the chosen rule and walk-ins stay on the screen. If someone has only left, it goes ahead.
- On a phone, the clerk's waiting room has the line above the rule and Start.
- Wherever I build a rule as clerk, "Recent rules" has those of my five latest games, newest first by when each was opened. Each line names the clerk, gives both tests and links to the game. With none, there's no list.
- That list counts single games, a match's games and called-off games, even if I was away, and may have a rule twice. It leaves out practice games, those that never started or started without me, and those that I'm still playing in, whose rule is a secret from me.
- The hint names the newest listed game with my whole rule, or failing that, the newest with my first test as its first. If I was its clerk, it says "your own game". The rule that's first offered is random, and gets a hint like any other.
- The clerk can add up to four walk-ins to each round. Their words are drawn at random as it's called. They take places in the queue, but earn nothing, so a round may have no scorer.
- I can step away, or the clerk can mark me away, with no grace period. "All are in" leaves me out until I come back. That goes for the guesses too, so I can lose my bonus.
- The 48 hours run from the start or from the latest call, or from when the game was opened if it was saved with no such time. A new ticket or a return doesn't reset them. A player who handed in and then stepped away still counts as having handed in.
- A player's "Mark away" and "Call off this game" appear only when they can be used. An open screen gets them as the 48 hours end, or at the latest when it's next opened.
- A ticket that I handed in before stepping away is still called, and handing in another brings me back. If everyone is away and nothing has been handed in, the game waits.
- The screen says that a round needs a second player's ticket while just one is in, and before that if fewer than two players are here. An away dialog only offers to go on if two other players are here.
- A code has six characters, since friends read it aloud. A pasted link will do for one, and whatever follows a "?" or "#" after the whole code is left out.
- Someone who left a waiting room by choice can join it again. Removing someone who isn't in the line changes nothing.
- A removal is for that game only. Until it starts, its screen says "The clerk removed you from this game.", and not that they're invited, and then the game is hidden as from any stranger. "Let back in" only allows them to join again.
- Players with the same total share their place, so a game can have several winners.
- A game that's called off has no winner. Its rule is shown, but the tickets and guesses that were still hidden never are.
- If a game is finished or called off while I have it open, its results open at the top. That happens once, so later changes don't move my screen, and nor does going back to them.
- In a practice game the app is the clerk, with a random rule and four walk-ins. Each person has one under way at a time, and nobody else can join it.
- What I cross out on the menu stays in my browser until the game is over, even if I sign out. It doesn't limit my guess.
- My browser keeps a rule that I'm building, with its walk-ins, or a guess that I haven't handed in. Signing out erases those.
- The first screen lists my unfinished games, and the results of the 20 that ended last. Older ones stay at their addresses. A game that's called off before its first call isn't listed.
- After a game that isn't a match's, the first to offer is the next clerk. Everyone in the old game sees an invitation until the new one starts.
- I can be the clerk of up to 20 unfinished games, and open up to 500 in any 24 hours, counting practice games and those that I start in a match. A game has no deadline, and is kept for good.
- A name is any text of up to 30 characters that isn't blank. It needn't be unique, and can be changed. Old games then show the new one.
- With any name, every screen fits a window of 320 pixels or more, with no sideways scrolling and each button's whole label readable, apart from the large table in the open question. Long names wrap, in mid-word if need be, except on a phone's closed line of a match's table, which cuts them short.
- My account can make 250 calls at once and then 50 a second, and any more are refused. The queries that keep my screens up to date have the same allowance again, and wait.

### Other rules of a match
- The invitation and the waiting room both say that joining is for the whole match, since typing a code on the first screen joins at once.
- Until its first game starts, a match is just that waiting room, which is listed among my games. Calling it off cancels the match, which then has no screen and no result.
- A match has its first game's code. A member who is skipped or passes still plays, and everyone in the match sees who skipped them. Passing, skipping and leaving each ask first.
- A turn's 48 hours run from when it became theirs: the end of the last game, or the pass, skip or leaving of the member before. Anyone else's leaving doesn't reset them. "Skip" appears only when it can be used.
- The next clerk's line and "Aim for the middle" count the extra walk-in, and the host's waiting room mentions it. It doesn't count toward starting a game or keeping a match going, and never stands in for a second player. Rounds that an earlier release called with two tickets stay so.
- If a limit on games refuses my start, the turn stays mine.
- If the host leaves, nobody takes over. A clerk who leaves is still the clerk of their game that's under way, and it counts.
- An average is over the finished games in which they were a player, even if away. It's shown to two decimals, with a half rounded up, but compared exactly. Equal averages share a place, as in 1, 1, 3.
- Someone with no such game has no place, so a match may have no winner. Nor has someone who left, whose row keeps their scores and says "Left".
- If a match ends and just one member was a player in a finished game, its screen adds "Only one member got to play." Their row keeps its place and average, though they haven't won. That goes for matches that ended under an earlier release too.
- On a phone, the table has one line for each member, with their place, name and average. A tap shows their sum, and their total in each finished game that they played. Once the match is over, it's above the turns.
- Each game that's over says where its match is now: whose turn it is, which game is under way, or who won. It tells a leaver none of that.
- The first screen lists my unfinished matches, beginning with those where it's my turn as clerk, and the winners of the 20 that ended last. Older ones stay at their addresses.
