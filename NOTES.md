# Notes

There are no open questions about the spec.

## Rules that always hold

### Who may see and do what
- A visitor can only create an account, sign in or reset a password. Anyone who is signed in can open a game, and is its clerk. Nobody is in charge of the site.
- Until a game starts, whoever has its code can join, unless they were removed. They can see its clerk's name, how many have joined and whether it's a match's, and nothing else unless they're in it. A code's case, spaces and punctuation never matter.
- Nobody joins, hands in a ticket, guesses or leaves a match for someone else. Joining a match counts as joining its games.
- Only the clerk starts a game, and they never hand in a ticket or a guess, or score.
- Only the clerk removes someone from a waiting room, sees who was removed, or lets them back in. A removal is for that game only, and lasts until the clerk undoes it, which only allows them to join again.
- The clerk can mark a player away or call the game off at any time. A player can only do so once they've handed theirs in, and the round or the guessing has been open for 48 hours. They can then mark a missing player away, and can call the game off if every other player is away.

### Secrets
- Nobody sees my word until all the round's tickets are in, or my guess until all the guesses are, not even the clerk. They see only that I've handed one in. If the game is called off first, they never see it.
- Only the clerk sees the rule until the game is over.
- Each of my recent rules is really the rule of a game that I was in. Nobody else sees that list, or my hint.
- Nobody sees another person's email address.

### Fair play
- A game has up to 12 players, none of them twice, and needs at least one player and two tickets a round to start. It never starts with a player whom the clerk's screen didn't show when they pressed Start.
- The clerk, the rule, the players and the chosen number of walk-ins stay the same once the game has started.
- I have one ticket in each round, and it's called just as I handed it in.
- Calls follow the first test, then the second, then the alphabet. The middle ticket earns a point, and with an even count both middle tickets do.
- A round is called, or a game finished, as soon as nobody is missing but players who are away. In a game of two or more, a round also needs two players' tickets, however many walk-ins there are. One guess is enough.
- A round that has been called never changes, and none is added to a game that's called off.
- The guesses come after exactly six rounds, and nobody guesses after seeing the answer.
- A hint appears just when my choice matches a recent rule or its first test, and it never stops me from starting.

### Matches
- The first game's Start fixes the members, their turns and the number of walk-ins. The host's turn is first, and the others follow in joining order.
- Nobody is a match's clerk twice or out of turn, and it never has two games under way.
- A later game's players are just the other members who haven't left, with nobody away. The host has no extra powers in it.
- Until they start, whoever has the turn can pass, and the host can skip them. No other member can before that turn has waited 48 hours. A start, pass or skip is for the turn that was on the screen, and is refused if that has moved on.
- In a match that began with three or more tickets a round, a round that would be called with just two gets one extra walk-in. No other round gains one, and it doesn't count toward the two tickets that a game needs to start.
- Only its remaining members see a match. A leaver never comes back, and loses their turn and any host's powers, which nobody takes over. They stay in a game that's under way, even as its clerk, and can open their earlier games.
- A match is over when no game is under way, and either no turn is left or too few members remain to start a game. After that nobody can leave, and the result never changes.
- Its table counts each of its finished games once, and nothing else.
- It has winners only if at least two members, counting leavers, were players in a finished game of it. They're then exactly the remaining members with the highest average, on every screen that names them.

## Other rules

### Starting a game
- A code has six characters, since friends read it aloud. A pasted link will do for one, and whatever follows a "?" or "#" after the whole code is left out.
- With just two tickets a round, the clerk's waiting room warns that both always score.
- If someone has joined since the clerk pressed Start, it's refused, and the chosen rule and walk-ins stay on the screen. If someone has only left, it goes ahead.
- Someone who was removed sees "The clerk removed you from this game." in place of the invitation, and once it starts, it's hidden as from any stranger. Removing someone who isn't in the line changes nothing.
- A rule's two tests measure different things, since otherwise the second would settle nothing. The rule that's first offered is random.
- Wherever I build a rule as clerk, "Recent rules" has those of my five latest games, newest first by when each was opened, with each one's clerk and a link to it. It counts a match's games and called-off games, even if I was away, and may have a rule twice. It leaves out practice games, those that never started or started without me, and those that I'm still playing in.
- The hint names the newest listed game with my whole rule, or failing that, the newest with my first test as its first. If I was its clerk, it says "your own game".
- After a game that isn't a match's, the first to offer is the next clerk. Everyone in the old game sees an invitation until the new one starts.
- I can be the clerk of up to 20 unfinished games, and open up to 500 in any 24 hours, counting practice games and those that I start in a match. A game has no deadline, and is kept for good.

### Playing
- A word is 1 to 20 letters from A to Z, and there's no dictionary. Capitals and accents are dropped, so "Café" is "cafe". The vowels are a, e, i, o and u, and never y.
- A word that was called in an earlier round can't be handed in again in that game. Identical words in a round share their place, so if one is in the middle, they all score.
- I can change my ticket or my guess until the last one is in.
- The clerk can add up to four walk-ins to each round. Their words are drawn at random as it's called. They take places in the queue, but earn nothing, so a round may have no scorer.
- Naming just the rule's second test earns nothing.
- Players with the same total share their place, so a game can have several winners. One that's called off has none, but its rule is shown.
- Each person has one practice game under way at a time, and nobody else can join it.

### Being away
- I can step away, or be marked away, with no grace period, so I can lose my bonus. A ticket or a guess that I handed in first still counts, and handing in another brings me back. If everyone is away and nothing has been handed in, the game waits.
- The screen says that a round needs a second player's ticket while just one is in, and before that if fewer than two players are here. An away dialog only offers to go on if two other players are here.
- A game's 48 hours run from its start or its latest call, or from when it was opened if it was saved with no such time. A turn's run from when it became that member's. Nothing else resets either. "Mark away", "Call off this game" and "Skip" appear only when they can be used, and an open screen gets them as the hours end.

### Matches
- Until its first game starts, a match is just that game's waiting room, and it keeps that code. The invitation and the room both say that joining is for the whole match. Calling the room off cancels the match, which then has no screen and no result.
- A member who passes or is skipped still plays, and everyone in the match sees who skipped them. Passing, skipping and leaving each ask first. If a limit on games refuses my start, the turn stays mine.
- The next clerk's line and "Aim for the middle" count the extra walk-in, and the host's waiting room mentions it.
- An average is over the finished games in which they were a player, even if away. It's shown to two decimals, with a half rounded up, but compared exactly. Equal averages share a place, as in 1, 1, 3.
- Someone with no such game has no place. Nor has someone who left, whose row keeps their scores and says "Left".
- If a match ends and just one member was a player in a finished game, its screen adds "Only one member got to play." Their row keeps its place and average, though they haven't won.
- Each game that's over says where its match is now: whose turn it is, which game is under way, or who won. It tells a leaver none of that.

### Screens and accounts
- The first screen lists my unfinished games and matches, beginning with those that wait for me, and the 20 of each that ended last. Older ones stay at their addresses. A game that's called off before its first call isn't listed.
- If a game ends while I have it open, its results open at the top. Later changes don't move my screen, and nor does going back to them.
- What I cross out on the menu stays in my browser until the game is over, even if I sign out, and doesn't limit my guess. The browser also keeps a rule that I'm building, with its walk-ins, or a guess that I haven't handed in, but signing out erases those.
- With any name, every screen fits a window of 320 pixels or more, with each button's whole label readable. Nothing scrolls sideways but a match's wide table, inside its card. Long names wrap, in mid-word if need be, except on a phone's closed line of that table, which cuts them short.
- On a phone, the clerk's waiting room has the line above the rule and Start. A match's table has one line for each member, with their place, name and average, and a tap shows their sum and each game's total. Once the match is over, it's above the turns.
- A name is any text of up to 30 characters that isn't blank. It needn't be unique, and can be changed. Old games then show the new one.
- My account can make 250 calls at once and then 50 a second, and any more are refused. The queries that keep my screens up to date have the same allowance again, and wait.
