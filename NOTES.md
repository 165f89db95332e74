# Notes

## Open questions
There are none.

## Rules that always hold

### Who may see and do what
- A visitor can only create an account, sign in or reset a password. Nobody is in charge of the site.
- Anyone who is signed in can open a game, and is its clerk.
- Whoever has a game's code can see its clerk's name and how many have joined, and can join unless they were removed, until it starts. They see nothing else of it unless they're in it.
- Only the clerk starts a game, removes someone else from its waiting room or lets them back in.
- No player marks another away or calls a game off before its round or its guessing has been open for 48 hours. The clerk can do both at any time.
- After 48 hours, a player who has handed theirs in can mark a missing player away, and can call the game off if every other player is away. They get no early sight of the rule.
- The clerk never hands in a ticket or a guess, and never scores.
- Nobody is put in a game by someone else, or gets back in after a removal that the clerk hasn't undone.
- Nobody hands in a ticket or a guess for someone else.
- Nobody sees another person's email address.

### Secrets
- Nobody sees my word until all the round's tickets are in, not even the clerk. They see only that I've handed one in.
- Only the clerk sees the rule until the game is over.
- Nobody sees my guess until all the guesses are in.
- Only the clerk sees who was removed. Anyone else is only told of their own removal.

### Fair play
- A game never starts with a player whom the clerk's screen didn't show when they pressed Start.
- The clerk can't alter the rule after starting.
- The clerk, the players and the number of walk-ins stay the same once the game has started. Nobody is in a game twice.
- I have one ticket in each round, and it's called just as I handed it in.
- Calls follow the first test, then the second, then the alphabet.
- The middle ticket earns a point. With an even count, both middle tickets do.
- In a game of two or more players, no round is called on one player's ticket alone, however many walk-ins there are.
- Otherwise a round is called, or a game finished, as soon as all are in. One guess is enough, if the other players are away.
- A round that has been called never changes, and none is added to a game that's called off.
- The guesses come after exactly six rounds, and nobody guesses after seeing the answer.

## Other rules
- A word is 1 to 20 letters from A to Z, and there's no dictionary. Capitals and accents are dropped, so "Café" is "cafe".
- The vowels are a, e, i, o and u, and never y.
- A rule's two tests measure different things, since otherwise the second would settle nothing.
- A word that was called in an earlier round can't be handed in again in that game.
- Identical words in a round share their place, so if one is in the middle, they all score.
- Naming the whole rule earns 3 points, and naming just its first test earns 2. The second test alone earns nothing.
- I can change my ticket or my guess until the last one is in.
- A game has up to 12 players, and needs at least one player and two tickets a round to start.
- If someone has joined since the clerk pressed Start, it's refused, and the chosen rule and walk-ins stay on the screen. If someone has only left, it goes ahead.
- The clerk can add up to four walk-ins to each round. Their words are drawn at random as it's called. They take places in the queue, but earn nothing, so a round may have no scorer.
- I can step away, or the clerk can mark me away, with no grace period. "All are in" leaves me out until I come back. That goes for the guesses too, so I can lose my bonus.
- The 48 hours run from the start or from the latest call, or from when the game was opened if it was saved with no such time. A new ticket or a return doesn't reset them. A player who handed in and then stepped away still counts as having handed in.
- A player's "Mark away" and "Call off this game" appear only when they can be used. An open screen gets them as the 48 hours end, or at the latest when it's next opened.
- A ticket that I handed in before stepping away is still called, and handing in another brings me back. If everyone is away and nothing has been handed in, the game waits.
- The screen says that a round needs a second player's ticket while just one is in, and before that if fewer than two players are here. An away dialog only offers to go on if two other players are here.
- A code has six characters, since friends read it aloud. Its case, spaces and punctuation don't matter, and a pasted link will do for one.
- Someone who left a waiting room by choice can join it again. Removing someone who isn't in the line changes nothing.
- A removal is for that game only. Until it starts, the invitation says "The clerk removed you from this game.", and then the game is hidden as from any stranger. "Let back in" only allows them to join again.
- Players with the same total share their place, so a game can have several winners.
- A game that's called off has no winner. Its rule is shown, but the tickets and guesses that were still hidden never are.
- In a practice game the app is the clerk, with a random rule and four walk-ins. Each person has one under way at a time, and nobody else can join it.
- What I cross out on the menu stays in my browser until the game is over, even if I sign out. It doesn't limit my guess.
- My browser keeps a rule that I'm building, with its walk-ins, or a guess that I haven't handed in. Signing out erases those.
- The first screen lists my unfinished games, and the results of the 20 that ended last. Older ones stay at their addresses. A game that's called off before its first call isn't listed.
- After a game, the first to offer is the next clerk. Everyone in the old game sees an invitation until the new one starts.
- I can be the clerk of up to 20 unfinished games, and open up to 500 in any 24 hours, counting practice games. A game has no deadline, and is kept for good.
- A name is any text of up to 30 characters that isn't blank. It needn't be unique, and can be changed. Old games then show the new one.
- My account can make 250 calls at once and then 50 a second, and any more are refused. The queries that keep my screens up to date have the same allowance again, and wait.
