// The first screen, where a game is hosted.
import ../../src/account
import ../../src/lobby
import ./layout { Layout }

view HomeScreen() at "/" in Layout {
  live name = await Server.account.my_name()
  var code: Text? = none

  <h1>"Hello, {@name}"</h1>
  <button class="primary" on.click={@code = await Server.lobby.host()}>"Host a game"</button>
  if @code is some(code) { <p>"Your game's code is {code}."</p> }
  <button on.click={Server.sign_out("/")}>"Sign out"</button>
}
