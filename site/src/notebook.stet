// A player's private record of their tests, and what those suggest about their own jar.
import icons { Icon }
import ../../share/chemistry { Color, color_of, signed, strongest }
import ../../src/board { Board, Test }
import ./board_questions { my_tests, their_side }
import ./glassware { Tube, tint_class }
import ./move_card { Telling }
import ./odds

pub view Notebook(board: Board) {
  live tests = my_tests(board)

  <div class="card stack notebook">
    <header class="row">
      <h2>"Your notebook"</h2>
      <span class="badge end"><Icon name={icons.lock}/>"Only you"</span>
    </header>
    if @tests.is_empty() {
      <p class="muted">
        "The colors that you see will be noted here, with a guess at your own jar."
      </p>
    } else {
      <ul>
        for mine in @tests key mine.round { <Entry board={board} mine={mine}/> }
      </ul>
      <Hunch chances={chances_for(board)}/>
    }
  </div>
}

view Entry(board: Board, mine: Test) {
  color = mine.color else return

  <li>
    <Tube color={color}/>
    <div>
      <p class="entry">
        <strong class="tinted {tint_class(color)}">{color.name}</strong>
        " with {their_side(mine).name} in round {mine.round}"
      </p>
      // This round's test has its buttons at the top of the screen.
      if board.stage != :round(mine.round) { <Telling code={board.code} mine={mine}/> }
    </div>
  </li>
}

fn chances_for(board: Board) -> List<F64> {
  // A second test with the same partner adds nothing.
  var by_partner = Map<Text, Color>()
  for mine in my_tests(board) {
    if mine.color is some(color) { by_partner[their_side(mine).id] = color }
  }

  odds.of_each_strength(by_partner.values(), board.seats.size - 1 - by_partner.size)
}

view Hunch(chances: List<F64>) {
  live tallest = chances.max_by(chance => chance) else 1.0
  live acid = chances[..strongest].sum().to_fixed(0)
  live base = chances[strongest + 1..].sum().to_fixed(0)

  <div>
    <h3>"What's in your jar?"</h3>
    <p class="muted hunch">
      "By your tests alone, it's {@acid}% likely an acid and {@base}% a base."
    </p>
    <ol class="bars" aria-label="The chance of each strength">
      for i, chance in chances key i {
        strength = i - strongest
        <li class={tint_class(color_of(strength))}>
          <span class="chance" aria-hidden="true">"{chance.to_fixed(0)}%"</span>
          <span class="bar" style.height="{(3.5 * chance / @tallest).round_to(2)}rem"></span>
          <small>
            {signed(strength)}<span class="sr-only">"is {chance.to_fixed(0)}% likely"</span>
          </small>
        </li>
      }
    </ol>
  </div>
}
