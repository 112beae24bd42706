// A game that's over: who won, what was in each jar, and who fibbed.
import router
import ../../share/chemistry { color_of, contents, signed }
import ../../src/board { Board }
import ../../src/lobby
import ../../src/results { OpenJar, Results, Standing }
import ../../src/tips { KnownTip }
import ./board_questions { join_names }
import ./glassware { Jar, Tube, tint_class }
import ./standings { Standings }
import ./tipping { is_shown_false }

pub view Podium(board: Board, results: Results) {
  live winners = results.standings.filter(standing => standing.place == 1)

  <div class="card podium">
    <hgroup>
      <p>"{board.host_name}'s game"</p>
      <h1>{headline(@winners)}</h1>
    </hgroup>
    for pair in @winners key pair.first.id { <WinningPair pair={pair}/> }
    <Rematch board={board}/>
  </div>
}

pub view Pairs(results: Results) {
  <div class="card stack">
    <h2>"The pairs"</h2>
    <Standings results={results}/>
  </div>
}

pub view Hindsight(board: Board, known: List<KnownTip>, results: Results) {
  live false_tips = known.count(tip => is_shown_false(board, tip))

  <div class="card stack">
    if results.jars.first_where(jar => jar.is_me) is some(mine) {
      <MyJar mine={mine} jars={results.jars}/>
    }
    <h2>"The fibs"</h2>
    <p>{fib_summary(board, @false_tips)}</p>
    if not known.is_empty() {
      <p>"{@false_tips.with_noun("false tip", "false tips")} in {known.size}."</p>
    }
  </div>
}

fn headline(winners: [Standing]) -> Text {
  [only] = winners else return "{winners.size} pairs share the win!"
  if only.first.is_me { return "You and {only.second.name} win!" }
  if only.second.is_me { return "You and {only.first.name} win!" }
  "{only.first.name} and {only.second.name} win!"
}

view Rematch(board: Board) {
  if board.is_host {
    <button
      class="primary"
      on.click={
        code = await Server.lobby.rematch(board.code)
        router.push("/games/{code}")
      }
    >
      "Play again"
    </button>
  } else if board.rematch_code is some(code) {
    <a class="button primary" href="/games/{code}">"Join the rematch"</a>
  }
}

view WinningPair(pair: Standing) {
  <div class="equation">
    <Term jar={pair.first}/>
    <span class="sign">"+"</span>
    <Term jar={pair.second}/>
    <span class="sign">"="</span>
    <div class="term {tint_class(color_of(pair.total))}">
      <Tube color={color_of(pair.total)}/>
      <strong class="tinted">{signed(pair.total)}</strong>
      <small class="muted">
        if pair.total == 0 { "neutral" } else { "the closest" }
      </small>
    </div>
  </div>
}

view Term(jar: OpenJar) {
  <div class="term">
    <Jar strength={jar.strength}/>
    <strong>{jar.name}</strong>
    <small class="muted">"{contents(jar.strength)}, {signed(jar.strength)}"</small>
  </div>
}

view MyJar(mine: OpenJar, jars: List<OpenJar>) {
  live others = jars.filter(jar => not jar.is_me)
  live closest = @others.map(jar => (jar.strength + mine.strength).abs()).min()
  live matches = @others.filter(jar => (jar.strength + mine.strength).abs() == @closest)

  <h2>"Your jar"</h2>
  <div class="my-jar">
    <Jar strength={mine.strength}/>
    <p>
      "You had {contents(mine.strength)}, at {signed(mine.strength)}. "
      "Nobody suited you better than {join_names(@matches.map(jar => "{jar.name}"))}."
    </p>
  </div>
}

fn fib_summary(board: Board, false_tips: Int) -> Text {
  sides = board.tests.flat_map(it => [(copy it.first, it.color), (copy it.second, it.color)])
  reports = sides.filter(((tester, _)) => tester.said is not none)
  if reports.is_empty() { return "Nobody reported a thing." }

  fibbers =
    reports.filter(((tester, color)) => tester.said != color).map(((tester, _)) => tester.id)
  if fibbers.is_empty() {
    return "Every report was true.{if false_tips == 0 { " What an honest table!" } else { "" }}"
  }

  counts = board.seats.map(seat => (copy seat.name, fibbers.count(id => id == seat.id)))
  ranked = counts.filter(((_, count)) => count > 0).sorted_by(((_, count)) => -count)
  tallies = ranked.map(((name, count)) => "{name} told {count}")
  "{fibbers.size.with_noun("fib", "fibs")} in {reports.size.with_noun("report", "reports")}. {join_names(tallies)}."
}
