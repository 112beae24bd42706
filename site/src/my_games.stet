// The lists of someone's games, on the first screen.
import widgets/relative_time { RelativeTime }
import ../../share/chemistry { Color, color_of, signed }
import ../../src/history { History, Outcome }
import ./glassware { Jar, Tube }

pub view MyGames(games: History) {
  if not games.open.is_empty() {
    <section>
      <h2>"Your games"</h2>
      <ul class="list open">
        for game in games.open {
          <li>
            <Jar/>
            <div>
              <a href="/games/{game.code}">"{game.host_name}'s game"</a>
              <small>{game.player_count.with_noun("player", "players")}</small>
            </div>
            <span class="badge primary">{game.stage.title()}</span>
          </li>
        }
      </ul>
    </section>
  }
  if not games.past.is_empty() {
    <section>
      <h2>"Past games"</h2>
      <ul class="list past">
        for game in games.past {
          <li>
            <Tube color={final_color(game.outcome)}/>
            <div>
              <a class="outcome" href="/games/{game.code}">{describe(game.outcome)}</a>
              <small>
                "{game.host_name}'s game, " <RelativeTime at={game.ended} is_past={true}/>
              </small>
            </div>
          </li>
        }
      </ul>
    </section>
  }
}

fn final_color(outcome: Outcome) -> Color? {
  :paired(_, _, total) = outcome else return none
  color_of(total)
}

fn describe(outcome: Outcome) -> Text {
  match outcome {
    :paired(1, partner, total) => "You won with {partner}, at {signed(total)}"
    :paired(place, partner, total) => "You and {partner} totaled {signed(total)}, in place {place}"
    :odd_one_out => "You were left without a partner"
    :only_hosted => "You hosted"
  }
}
