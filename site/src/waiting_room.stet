// A game before it starts.
import browser
import icons { Icon }
import router
import widgets/toasts
import ../../share/terms
import ../../src/games { GameView, Invitation }
import ../../src/lobby
import ./absence_buttons { CallOffButton }
import ./board { Board }
import ./people { PersonRow }
import ./rule_builder { RuleBuilder }
import ./welcome { HowToPlay }

const match_notice = "Joining is for the whole match, with a turn as clerk for everyone."

pub view InvitationCard(invitation: Invitation) {
  caption = if invitation.is_removed { "Game" } else { "You're invited to game" }

  <Board caption={caption} text={invitation.code}>
    <h1>"{invitation.clerk} is at the window"</h1>
    <p>"{invitation.player_count.with_noun("player", "players")} in line so far."</p>
    if invitation.is_removed {
      <p>{terms.removed_notice}</p>
    } else if invitation.is_full {
      <p>"This game is full."</p>
    } else {
      if invitation.is_in_match { <p>{match_notice}</p> }
      <button class="primary" on.click={await Server.lobby.join(invitation.code)}>
        "Join the line"
      </button>
    }
  </Board>
  <section class="card stack"><h2>"How to play"</h2><HowToPlay/></section>
}

pub view WaitingRoom(game: GameView) {
  <h1 class="sr-only">"Waiting room"</h1>
  <Board caption="Friends join with this code" text={game.code}>
    if game.is_in_match { <p>{match_notice}</p> }
    <button on.click={copy_link(game.code)}><Icon name={icons.link}/>"Copy the link"</button>
  </Board>
  if game.is_clerk {
    <ClerksDesk game={game}/>
  } else {
    <div class="desk">
      <section class="card stack">
        <h2>"{game.clerk} is choosing a secret rule"</h2>
        <HowToPlay/>
      </section>
      <Line game={game}/>
    </div>
  }
}

view ClerksDesk(game: GameView) {
  <div class="desk side-first">
    <div class="stack">
      <Line game={game}/>
      if not game.removed.is_empty() { <Removed game={game}/> }
    </div>
    <div class="work">
      <RuleBuilder
        kept_as={game.code}
        player_count={game.players.size}
        on.start={
          seen = game.players.map(player => player.id)
          await Server.lobby.start(game.code, seen, value.rule, walk_ins: value.walk_ins)
        }
      >
        if game.is_in_match {
          <p class="muted">"That number of walk-ins holds for every game of the match."</p>
          <p class="muted">
            "If you start with three or more tickets, a round that drops to two gets one more walk-in."
          </p>
        }
      </RuleBuilder>
    </div>
    <div class="stack"><CallOffButton game={game}/></div>
  </div>
}

action copy_link(code: Text) {
  skip if running

  link: Text = "{browser.window.origin}/games/{code}"
  if await Clipboard.write(link) {
    toasts.show("Link copied.", kind: :success)
  } else {
    toasts.show("This browser wouldn't copy it. The link is {link}", duration: 0s)
  }
}

view Line(game: GameView) {
  <section class="card stack">
    <h2>"In line ({game.players.size})"</h2>
    if game.players.is_empty() {
      <p class="empty">"Nobody yet. Send your friends the code."</p>
    }
    <ul class="list people">
      for player in game.players {
        <PersonRow name={player.name}>
          if game.is_clerk {
            <button
              class="ghost small"
              aria-label="Remove {player.name}"
              on.click={await Server.lobby.remove_player(game.code, player.id)}
            >
              "Remove"
            </button>
          } else if player.is_me {
            <button class="ghost small" on.click={leave(game.code)}>"Leave"</button>
          }
        </PersonRow>
      }
    </ul>
  </section>
}

view Removed(game: GameView) {
  <section class="card stack removed">
    <hgroup>
      <h2>"Removed"</h2><p>"Only you see this. If you let someone back in, they can join again."</p>
    </hgroup>
    <ul class="list people">
      for person in game.removed {
        <PersonRow name={person.name}>
          <button
            class="ghost small"
            aria-label="Let back in {person.name}"
            on.click={await Server.lobby.let_back_in(game.code, person.id)}
          >
            "Let back in"
          </button>
        </PersonRow>
      }
    </ul>
  </section>
}

action leave(code: Text) {
  skip if running

  await Server.lobby.leave(code)
  router.push("/")
}
