// The first screen, where a game is opened or joined.
import calls
import icons { Icon }
import router
import ../../share/codes
import ../../src/games
import ../../src/lobby
import ../../src/my_games
import ../../src/my_matches
import ./game_lists { CurrentGames, CurrentMatches, PastGames, PastMatches }
import ./layout { Shell }
import ./new_game_button { NewGameButton }
import ./welcome { HowToPlay }

view HomeScreen() at "/" in Shell {
  live current = await Server.my_games.current()
  live past = await Server.my_games.past()
  live current_matches = await Server.my_matches.current()
  live past_matches = await Server.my_matches.past()

  <hgroup>
    <h1>"Take a ticket"</h1>
    <p>"Hand in a word, hear the order, and work out the clerk's secret rule."</p>
  </hgroup>
  if not @current.is_empty() { <CurrentGames games={@current}/> }
  if not @current_matches.is_empty() { <CurrentMatches listed={@current_matches}/> }
  <section class="ways-in" aria-label="Start playing">
    <JoinCard/><ClerkCard/><MatchCard/><PracticeCard/>
  </section>
  if not @past_matches.is_empty() { <PastMatches listed={@past_matches}/> }
  if not @past.is_empty() { <PastGames games={@past}/> }
  <section><h2>"How to play"</h2><HowToPlay/></section>
}

view JoinCard() {
  action join(code: Text) {
    skip if running

    tidied = codes.tidy(code)
    visit = await Server.games.visit(tidied) catch error {
      fail if error.kind is :not_found {
        calls.invalid(error.message, field: "code")
      } else {
        error
      }
    }

    if visit is :invited(_) { await Server.lobby.join(tidied) }
    router.push("/games/{tidied}")
  }

  <div class="card">
    <h2><Icon name={icons.tickets}/>"Join the line"</h2>
    <p class="muted">"Enter the code that your clerk gave you."</p>
    <form on.submit={join(form)}>
      <div>
        <input
          name="code"
          aria-label="Game code"
          placeholder="Code"
          required
          autocomplete="off"
          autocapitalize="characters"
          spellcheck="false"
        />
      </div>
      <button class="primary">"Join"</button>
    </form>
  </div>
}

view ClerkCard() {
  <div class="card">
    <h2><Icon name={icons.stamp}/>"Be the clerk"</h2>
    <p class="muted">"Pick a secret rule, and watch your friends puzzle over it."</p>
    <NewGameButton opens={:single_game}>"Open a game"</NewGameButton>
  </div>
}

view MatchCard() {
  <div class="card">
    <h2><Icon name={icons.trophy}/>"Play a match"</h2>
    <p class="muted">"Everyone takes a turn as clerk, and the best average wins."</p>
    <NewGameButton opens={:first_of_match}>"Open a match"</NewGameButton>
  </div>
}

view PracticeCard() {
  <div class="card">
    <h2><Icon name={icons.bot}/>"Play alone"</h2>
    <p class="muted">"The Machine picks a rule, and you queue with four walk-ins."</p>
    <NewGameButton opens={:practice}>"Practice"</NewGameButton>
  </div>
}
