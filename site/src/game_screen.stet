// One game, from the invitation to the reveal.
import drafts
import tab
import ../../src/board { Board, Doorstep }
import ../../src/lobby
import ../../src/tips
import ../../src/whispers
import ./board_questions { confidants }
import ./chat { focus_box_for }
import ./game_title { GameTitle }
import ./glassware { Jar }
import ./last_call { LastCall, last_call_clock }
import ./layout { Shell }
import ./lobby_view { CallOffButton, LobbyHeader, LobbyTable }
import ./notebook { Notebook }
import ./play_view { PlayHeader, PlayTable }
import ./reveal_view { Hindsight, Pairs, Podium }
import ./rules { HowToPlay }
import ./talk_tabs { TalkTabs }
import ./testimony { Testimony }

view GameScreen(code: Text) at "/games/{code}" in Shell {
  live visit = await Server.board.visit(code)

  match @visit {
    :outside(doorstep) => <Invitation doorstep={doorstep}/>
    :inside(board) => <Kitchen board={board}/>
  }
}

// Every stage is drawn in this one frame, so the talk is never replaced, and whoever is
// typing there keeps their words, their caret and their phone's keyboard.
view Kitchen(board: Board) {
  var confidant: Text? = none
  live counted = Server.whispers.unread(board.code)
  live unread = @counted else []
  live told = Server.tips.known(board.code)
  live known = @told else []
  live clock = last_call_clock(board)

  // A hidden tab doesn't follow changes, and that's when its title matters.
  task keep_title_fresh {
    run while not tab.visible and (board.stage is not :over or not confidants(board).is_empty())

    loop {
      await sleep(5s)
      Server.refresh()
    }
  }

  <GameTitle board={board} unread={@unread} clock={@clock}/>
  <main class="flow">
    match board.results {
      some(results) => <Podium board={board} results={results}/>
      none if board.stage is :lobby => <LobbyHeader board={board}/>
      none => <PlayHeader board={board}/>
    }
    if board.has_last_call { <LastCall board={board} clock={@clock}/> }
    <div class="kitchen">
      match board.results {
        some(results) => <Pairs results={results}/>
        none if board.stage is :lobby => <LobbyTable board={board}/>
        none => <PlayTable
          board={board}
          unread={@unread}
          on.whisper={
            @confidant = value
            focus_box_for(value)
          }
        />
      }
      if board.stage is not :lobby { <Testimony board={board} known={@known}/> }
      <div class="stack aside">
        if board.results is some(results) {
          <Hindsight board={board} known={@known} results={results}/>
        } else if board.stage.is_in_play() and board.is_playing {
          <Notebook board={board}/>
        }
        <TalkTabs board={board} known={@known} unread={@unread} confidant={edit @confidant}/>
      </div>
    </div>
    if board.stage is :lobby {
      <section>
        <h2>"While you wait"</h2>
        <HowToPlay/>
      </section>
    } else if board.stage.is_in_play() and board.is_host {
      <div class="row"><CallOffButton code={board.code}/></div>
    }
  </main>
}

view Invitation(doorstep: Doorstep) {
  <title>"{doorstep.host_name}'s game"</title>
  <main class="flow narrow">
    <div class="card stack invitation">
      <Jar/>
      <h1>"{doorstep.host_name}'s game"</h1>
      if doorstep.why_closed is some(reason) {
        <p class="muted">{reason}</p>
        <a class="button" href="/">"Back to your games"</a>
      } else {
        <p class="muted">
          "{doorstep.player_count} at the table so far, and there's a jar for you."
        </p>
        <button class="primary" on.click={_ = await Server.lobby.sit_down(doorstep.code)}>
          "Take a seat"
        </button>
      }
    </div>
    <drafts.UnsavedDrafts/>  // what they'd half typed, if they've left the table or been removed
  </main>
}
