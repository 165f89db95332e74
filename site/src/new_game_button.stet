// The button that opens a game and goes to it.
import router
import ../../src/lobby
import ../../src/practice

pub type NewGame = single_game | first_of_match | next_after(code: Text) | practice

pub view NewGameButton(opens: NewGame, children: view(), ...button) {
  <button ... on.click={await open_and_go(opens)}>children()</button>
}

fn open_and_go(game: NewGame) {
  code = match game {
    :single_game => await Server.lobby.open()
    :first_of_match => await Server.lobby.open_match()
    :next_after(last_code) => await Server.lobby.open_next(last_code)
    :practice => await Server.practice.start()
  }

  router.push("/games/{code}")
}
