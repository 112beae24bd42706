// The first screen, where a game is hosted or joined.
import icons { Icon }
import router
import ../../src/account
import ../../src/history
import ../../src/lobby
import ./layout { Shell }
import ./my_games { MyGames }
import ./rules { HowToPlay }

view HomeScreen() at "/" in Shell {
  live name = await Server.account.my_name()
  live games = await Server.history.mine()

  <main class="flow">
    <hgroup>
      <h1>"Hello, {@name}"</h1>
      <p>"The cabbage is boiled and the jars are washed. Who's playing?"</p>
    </hgroup>
    <div class="columns">
      <HostCard/>
      <JoinCard/>
    </div>
    <MyGames games={@games}/>
    <section>
      <h2>"How to play"</h2>
      <HowToPlay/>
    </section>
  </main>
}

view HostCard() {
  <div class="card stack">
    <h2>"Host a game"</h2>
    <p class="muted">"Share a link with your friends, or add bots and practice."</p>
    <div class="row">
      <button
        class="primary"
        on.click={
          code = await Server.lobby.host()
          router.push("/games/{code}")
        }
      >
        <Icon name={icons.flask_conical}/>
        "Set up a table"
      </button>
    </div>
  </div>
}

view JoinCard() {
  <div class="card stack">
    <h2>"Join a game"</h2>
    <p class="muted">"Type the six letters on your host's screen."</p>
    <form
      class="row"
      on.submit={
        code = await Server.lobby.sit_down(form)
        form.reset()
        router.push("/games/{code}")
      }
    >
      <div>
        <input
          name="typed_code"
          aria-label="Game code"
          placeholder="Game code"
          autocomplete="off"
          autocapitalize="characters"
          spellcheck="false"
          required
        />
      </div>
      <button>"Join"</button>
    </form>
  </div>
}
