// The table from above, with a line for each test. Each half of a line has the color that the
// player at that end reported, until the reveal gives the whole line its true one.
import browser
import ../../share/chemistry { Color, color_of, signed }
import ../../share/name { Name }
import ../../share/stage { round_count }
import ../../src/board { Board, Test }
import ./glassware { JarShape, tint_class }

data Point { x: F64, y: F64 }

const center = Point { x: 190.0, y: 180.0 }
const radius = 135.0
const full_turn = 6.283185307179586

// The first seat is at the top, and the rest follow clockwise.
fn seat_point(seat: Int, count: Int) -> Point {
  angle = full_turn * F64(seat) / F64(count)
  Point { x: center.x + radius * angle.sin(), y: center.y - radius * angle.cos() }
}

// A line bows toward the middle, which keeps it clear of the jars. Each round's bows by a different
// amount, so that a repeated test doesn't hide the first.
fn bend_point(from: Point, to: Point, round: Int) -> Point {
  (dx, dy) = (to.x - from.x, to.y - from.y)
  sideways = 17.0 * (F64(round) - F64(round_count + 1) / 2.0) / (dx * dx + dy * dy).sqrt()
  Point {
    x: 0.3 * (from.x + to.x) + 0.4 * center.x - dy * sideways,
    y: 0.3 * (from.y + to.y) + 0.4 * center.y + dx * sideways,
  }
}

fn Point.text(self) -> Text { "{@x.to_fixed(0)} {@y.to_fixed(0)}" }

pub view TestMap(board: Board) {
  <figure>
    <svg viewBox="0 0 380 370" role="img" aria-label="Who has tested with whom">
      <circle class="tabletop" cx={center.x} cy={center.y} r={radius}/>
      for i, made in board.tests key i { <TestLine board={board} made={made}/> }
      for i, seat in board.seats {
        at = seat_point(i, board.seats.size)
        strength = board.results?.jars.get(i)?.strength
        <g
          class={tint_class(strength.map(color_of))}
          transform="translate({at.text()}) scale(0.62) translate(-30 -36)"
        >
          <JarShape label={strength.map(signed) else "?"}/>
        </g>
        <NameLabel name={seat.name} jar={at}/>
      }
    </svg>
    <figcaption class="muted">
      if board.stage is :over {
        "Each line is a test, in its true color."
      } else {
        "Each line is a test. Its ends show what each player says."
      }
    </figcaption>
  </figure>
}

// At a full table there's room for a label this wide, so long as it reaches no further than this
// toward the middle, where the next jar is.
const widest_label = 96.0
const inward_reach = 30.0
const margin = 3.0

// A name is never cut short, since any part may be what tells two apart. A long one grows away from
// the middle, and is squeezed if it has to be. Only the browser knows how wide its font is.
view NameLabel(name: Name, jar: Point) {
  var full_width = 0.0

  half = min(@full_width, widest_label) / 2.0
  squeeze = widest_label / max(@full_width, widest_label)
  side = (jar.x - center.x).clamp(-1.0, 1.0)
  x = jar.x + side * max(0.0, half - inward_reach)
  at = Point {
    x: x.clamp(margin + half, 2.0 * center.x - margin - half),
    y: if jar.y < center.y - 1.0 { jar.y - 28.0 } else { jar.y + 37.0 },
  }

  <text
    class="name"
    transform="translate({at.text()}) scale({squeeze.to_fixed(3)} 1)"
    on.mount={@full_width = element.get_computed_text_length()}
  >
    {name}
  </text>
}

view TestLine(board: Board, made: Test) {
  first = board.seats.find_where(seat => seat.id == made.first.id) else return
  second = board.seats.find_where(seat => seat.id == made.second.id) else return
  (from, to) = (seat_point(first, board.seats.size), seat_point(second, board.seats.size))
  bend = if first < second {
    bend_point(from, to, made.round)
  } else {
    bend_point(to, from, made.round)
  }

  colors = if board.stage is :over {
    (made.color, made.color)
  } else {
    (made.first.said, made.second.said)
  }

  <Half end={from} far_end={to} bend={bend} color={colors.0}/>
  <Half end={to} far_end={from} bend={bend} color={colors.1}/>
  <g class="round" transform="translate({bend.text()})">
    <circle r="8"/><text y="4">"{made.round}"</text>
  </g>
}

view Half(end: Point, far_end: Point, bend: Point, color: Color?) {
  pull = Point { x: bend.x + (end.x - far_end.x) / 4.0, y: bend.y + (end.y - far_end.y) / 4.0 }

  <path class="half {tint_class(color)}" d="M{end.text()} Q{pull.text()} {bend.text()}"/>
}
