# Notes

## Open questions
The brief is silent on these, so each has an answer for now.
- **What if two players hand in the same word?** No test can part them, and refusing the second would give away the first. So they share their place: if one is in the middle, both score. In a queue of three or four, two friends who agree on a word therefore always score. Instead, the earlier ticket could go first.
- **How big is the bonus?** Naming the whole rule earns 3 points, and naming just its first test earns 2, since six rounds may never show the second. The second test alone earns nothing.
- **What does "all are in" mean if someone has walked off?** A player can step away, or the clerk can mark them away. The game doesn't wait for them until they come back.
- **What if the clerk walks off too?** Rounds are called without them. But only they can mark someone else away, so if a player has also gone, the game waits, and the others have to open a new one.
- **Does a word have to be real?** There's no dictionary, so that's left to the friends.
- **Does the clerk name the rule, or score?** No. "Everyone" is taken to mean the players.
- **Is a six-character code enough to keep strangers out?** There are about 309 million, and one account can try about 100 a second. So it would take five weeks to try them all, but with 100 waiting rooms open it would find one in about nine hours, and sooner with more accounts. Two more characters would make that 676 times as long.
- **Should a removed stranger stay out?** They can join again, even while the clerk's Start is on its way, and can't be removed after that. If the clerk calls the game off and presses "Be the next clerk", they're invited too. The only sure way to lose them is to open a game from the first screen. Instead, a removal could last, and Start could be refused if the line has changed since the clerk looked.
- **Should one player be able to go on alone?** If everyone has stepped away for the night, the first one back can play all the remaining rounds and end the game. With no walk-ins their lone ticket is always the middle, so they can win 9 to 0. Instead, a round could wait for two tickets.
- **Should the guesses wait for someone who is away?** The brief says that everyone names the rule, but a player who is away when the others have guessed never does. The clerk can mark anyone away who is still thinking, with no delay. Instead, there could be a grace period.
- **Should names be told apart?** Two players can have the same one, or be called "Walk-in" or "The Machine". A name can also be made of invisible characters, or have one that reverses text. Instead, such names could be refused.
- **How many games may someone open, and are they kept for good?** Up to 500 a day, and nothing is ever removed. That's a few MB a day for each account, and anyone with an email address can make one. Instead, old games could expire.

## Rules that always hold

### Who may see and do what
- A visitor can only create an account, sign in or reset a password. Nobody is in charge of the site.
- Anyone who is signed in can open a game, and is its clerk.
- Whoever has a game's code can see its clerk's name and how many have joined, and can join, until it starts. They see nothing else of it unless they're in it.
- Only the clerk starts a game, removes someone else from its waiting room, marks someone else away or calls it off. The clerk never hands in a ticket or a guess.
- Nobody hands in a ticket or a guess for someone else.
- Nobody sees another person's email address.

### Secrets
- Nobody sees my word until all the round's tickets are in, not even the clerk. They see only that I've handed one in.
- Only the clerk sees the rule until the game is over.
- Nobody sees my guess until all the guesses are in.

### Fair play
- The clerk can't alter the rule after starting.
- The clerk, the players and the number of walk-ins stay the same once the game has started. Nobody is in a game twice.
- I have one ticket in each round, and it's called just as I handed it in.
- Calls follow the first test, then the second, then the alphabet.
- The middle ticket earns a point. With an even count, both middle tickets do.
- A round is called, or a game finished, as soon as all are in.
- A round that has been called never changes, and none is added to a game that's called off.
- The guesses come after exactly six rounds, and nobody guesses after seeing the answer.

## Other rules
- A word is 1 to 20 letters from A to Z. Capitals and accents are dropped, so "Café" is "cafe".
- The vowels are a, e, i, o and u, and never y.
- A rule's two tests measure different things, since otherwise the second would settle nothing.
- A word that was called in an earlier round can't be handed in again in that game.
- I can change my ticket or my guess until the last one is in.
- A game has up to 12 players, and needs at least one player and two tickets a round to start.
- The clerk can add up to four walk-ins to each round. Their words are drawn at random as it's called. They take places in the queue, but earn nothing, so a round may have no scorer.
- A ticket that I handed in before stepping away is still called, and handing in another brings me back. If everyone is away and nothing has been handed in, the game waits.
- A code's case, spaces and punctuation don't matter, and a pasted link will do for one.
- Someone who was removed from a waiting room can join it again.
- Players with the same total share their place, so a game can have several winners.
- A game that's called off has no winner. Its rule is shown, but the tickets and guesses that were still hidden never are.
- In a practice game the app is the clerk, with a random rule and four walk-ins. Each person has one under way at a time, and nobody else can join it.
- What I cross out on the menu stays in my browser until the game is over, even if I sign out. It doesn't limit my guess.
- My browser keeps a rule that I'm building, with its walk-ins, or a guess that I haven't handed in. Signing out erases those.
- The first screen lists my unfinished games, and the results of the 20 that ended last. Older ones stay at their addresses. A game that's called off before its first call isn't listed.
- After a game, the first to offer is the next clerk. Everyone in the old game sees an invitation until the new one starts.
- I can be the clerk of up to 20 unfinished games, and open up to 500 in any 24 hours, counting practice games. A game has no deadline.
- A name has up to 30 characters, needn't be unique, and can be changed. Old games then show the new one.
- My account can make 250 calls at once and then 50 a second, and any more are refused. The queries that keep my screens up to date have the same allowance again, and wait.
