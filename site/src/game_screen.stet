// One game, from the invitation to the reveal.
import ../../src/board { Doorstep }
import ../../src/lobby
import ./glassware { Jar }
import ./layout { Shell }
import ./lobby_view { Lobby }
import ./play_view { Play }
import ./reveal_view { Reveal }

view GameScreen(code: Text) at "/games/{code}" in Shell {
  live visit = await Server.board.visit(code)

  match @visit {
    :outside(doorstep) => <Invitation doorstep={doorstep}/>
    :inside(board) if board.stage is :lobby => <Lobby board={board}/>
    :inside(board) if board.results is some(results) => <Reveal board={board} results={results}/>
    :inside(board) => <Play board={board}/>
  }
}

view Invitation(doorstep: Doorstep) {
  <title>"{doorstep.host_name}'s game"</title>
  <main class="flow narrow">
    <div class="card stack invitation">
      <Jar/>
      <h1>"{doorstep.host_name}'s game"</h1>
      if doorstep.why_closed is some(reason) {
        <p class="muted">{reason}</p>
        <a class="button" href="/">"Back to your games"</a>
      } else {
        <p class="muted">
          "{doorstep.player_count} at the table so far, and there's a jar for you."
        </p>
        <button class="primary" on.click={_ = await Server.lobby.sit_down(doorstep.code)}>
          "Take a seat"
        </button>
      }
    </div>
  </main>
}
