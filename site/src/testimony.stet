// Who tested with whom, and what each of them said. Once the game is over, it has the truth too.
import ../../share/chemistry { Color }
import ../../share/stage { round_count }
import ../../src/board { Board, Test, Tester }
import ../../src/tips { KnownTip }
import ./glassware { tint_class }
import ./test_map { TestMap }
import ./tipping { TipBesideTest, is_about }

pub view Testimony(board: Board, known: List<KnownTip>) {
  live is_over = board.stage is :over

  <div class="card stack">
    <h2>
      if @is_over { "What really happened" } else { "What's been said" }
    </h2>
    if board.tests.is_empty() {
      <p class="empty">
        if @is_over {
          "Nobody tested at all."
        } else {
          "Nobody has tested yet. Reports will show up here, and they may not be true."
        }
      </p>
    } else {
      <div class="testimony">
        <TestMap board={board}/>
        <div class="stack">
          for round in reverse 1..=round_count {
            tests = board.tests.filter(it => it.round == round)
            if tests.is_empty() { continue }
            <div>
              <h3>"Round {round}"</h3>
              <ul>
                for made in tests key made.first.id {
                  <TestRow board={board} known={known} made={made}/>
                }
              </ul>
            </div>
          }
        </div>
      </div>
    }
  </div>
}

view TestRow(board: Board, known: List<KnownTip>, made: Test) {
  live truth = if board.stage is :over { made.color } else { none }

  <li class="test-row">
    <Word tester={made.first} truth={@truth}/>
    <span class="between">
      if @truth is some(color) {
        <span class="swatch {tint_class(color)}">{color.name}</span>
      } else if made.first.said is some(one) and made.second.said is some(other) and one != other {
        <span class="badge warning">"Someone fibs"</span>
      } else {
        <span class="muted">"+"</span>
      }
    </span>
    <Word tester={made.second} truth={@truth}/>
    for tip in known.filter(it => is_about(it, made)) key (tip.from, tip.to) {
      <TipBesideTest board={board} tip={tip}/>
    }
  </li>
}

view Word(tester: Tester, truth: Color?) {
  <span class="word">
    <strong>{tester.name}</strong>
    if tester.said is some(said) {
      <small class="tinted {tint_class(said)}">
        if truth is none {
          "says {said.name}"
        } else if truth == said {
          "said {said.name}"
        } else {
          <b>"fibbed “{said.name}”"</b>
        }
      </small>
    } else {
      <small class="muted">
        if truth is none { "hasn't said" } else { "kept quiet" }
      </small>
    }
  </span>
}
