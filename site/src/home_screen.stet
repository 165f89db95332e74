// The first screen, where a game is opened.
import widgets/toasts
import ../../src/lobby
import ./layout { Shell }
import ./welcome { HowToPlay }

view HomeScreen() at "/" in Shell {
  <h1>"Take a ticket"</h1>
  <button
    class="primary"
    on.click={
      code = await Server.lobby.open()
      toasts.show("Opened {code}.")
    }
  >
    "Open a game"
  </button>
  <section><h2>"How to play"</h2><HowToPlay/></section>
}
