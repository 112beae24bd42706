// A game before the deal, while its players gather.
import browser
import calls
import icons { Icon }
import router
import widgets/dialog
import widgets/toasts
import ../../share/limits { max_players, min_players }
import ../../src/board { Board, Seat }
import ../../src/bots
import ../../src/deal
import ../../src/lobby
import ./glassware { Jar }

pub view LobbyHeader(board: Board) {
  <header>
    <hgroup>
      <h1>"{board.host_name}'s game"</h1>
      <p>"For {min_players} to {max_players} players. An even number is best."</p>
    </hgroup>
    <Exits board={board}/>
  </header>
}

pub view LobbyTable(board: Board) {
  <div class="stack">
    <CodeCard code={board.code}/>
    <DealRow board={board}/>
    <ul class="shelf" aria-label="Players">
      for seat in board.seats { <LobbySeat board={board} seat={seat}/> }
      for _vacancy in board.seats.size..min_players {
        <li class="vacant"><Jar/><span class="muted">"Empty seat"</span></li>
      }
    </ul>
  </div>
}

view CodeCard(code: Text) {
  action copy_link() {
    skip if running

    link = "{browser.window.location.origin}/games/{code}"
    if await Clipboard.write(link) {
      toasts.show("The link is copied.", kind: :success)
    } else {
      toasts.show("It couldn't be copied. Share this page's address.", kind: :warning)
    }
  }

  <div class="card code-card">
    <div><small class="muted">"Friends join with this code"</small><p class="code">{code}</p></div>
    <button on.click={copy_link()}><Icon name={icons.link}/>"Copy the link"</button>
  </div>
}

view LobbySeat(board: Board, seat: Seat) {
  <li class="card">
    <Jar/>
    <strong>{seat.name}</strong>
    <span class="row">
      if seat.is_me { <span class="badge primary">"You"</span> }
      if seat.is_bot { <span class="badge"><Icon name={icons.bot}/>"Bot"</span> }
      if seat.is_host { <span class="badge">"Host"</span> }
    </span>
    if board.is_host and not seat.is_me {
      <button
        class="ghost icon small remove"
        aria-label="Remove {seat.name}"
        on.click={await Server.lobby.remove_player(board.code, seat.id)}
      >
        <Icon name={icons.x}/>
      </button>
    }
  </li>
}

view DealRow(board: Board) {
  live players = board.seats.map(seat => seat.id)
  live missing = min_players - board.seats.size

  action add_bot() {
    queue if running

    await Server.bots.add(board.code)
  }

  <div class="row">
    <p class="muted" role="status">
      if @missing > 0 {
        "It takes {@missing.with_noun("more player", "more players")}."
      } else if board.seats.size % 2 == 1 {
        "With {board.seats.size} players, one will end up without a partner."
      } else if board.is_host {
        "Is everyone here? Nobody can join after the deal."
      } else {
        "{board.host_name} will deal when everyone's here."
      }
    </p>
    if board.is_host {
      <button class="end" disabled={board.seats.size >= max_players} on.click={add_bot()}>
        <Icon name={icons.bot}/>
        "Add a bot"
      </button>
      <button
        class="primary"
        disabled={@missing > 0}
        on.click={
          // allow(unchecked-edit): the host watches people arrive, so only an unseen one matters.
          await Server.deal.start(board.code, calls.Seen.of(@players))
        }
      >
        "Deal the jars"
      </button>
    }
  </div>
}

view Exits(board: Board) {
  <div class="row">
    if board.is_playing {
      <button class="ghost" on.click={await Server.lobby.stand_up(board.code)}>
        if board.is_host { "Host without playing" } else { "Leave" }
      </button>
    } else {
      <button class="ghost" on.click={_ = await Server.lobby.sit_down(board.code)}>
        "Take a seat"
      </button>
    }
    if board.is_host { <CallOffButton code={board.code}/> }
  </div>
}

pub view CallOffButton(code: Text) {
  <button
    class="ghost"
    on.click={
      detail = "It will be gone for everyone."
      if await dialog.confirm(
        "Call off this game?",
        detail: detail,
        accept: "Call it off",
        is_destructive: true,
      ) {
        await Server.lobby.call_off(code)
        router.push("/")
      }
    }
  >
    "Call off the game"
  </button>
}
