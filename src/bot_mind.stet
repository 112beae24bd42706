// How a bot chooses a move. It goes by the same board that a person in its seat would be shown.
import ../share/chemistry { Color }
import ../share/stage { Round }
import ./board { Board, Seat, Test }
import ./game { PlayerId }

pub type Move =
  | invite(PlayerId)
  | accept(PlayerId)
  | decline(PlayerId)
  | report(Round, Color)
  | get_ready

// This is none while the bot has to wait for someone else.
pub fn next_move(shown: Board) -> Move? {
  me = try shown.seats.first_where(seat => seat.is_me)
  if not shown.stage.is_in_play() { return none }
  if unreported(shown) is some(mine) { return :report(mine.round, tale(try mine.color)) }
  if me.partner is not none { return finish(me) }
  if shown.stage is :pairing { choose_partner(shown, me) } else { find_test(shown, me) }
}

fn finish(me: Seat) -> Move? {
  if me.is_ready { none } else { some(:get_ready) }
}

fn unreported(shown: Board) -> Test? {
  shown.tests.first_where(it => [it.first, it.second].any(side => side.is_me and side.said is none))
}

// A bot usually hides a perfect match. It may say any color of any test, or that would be a tell.
fn tale(seen: Color) -> Color {
  is_fib = if seen is :purple { Random.below(3) < 2 } else { Random.below(5) == 0 }
  if not is_fib { return seen }
  fibs = Color.all.filter(color => color != seen)
  fibs[Random.below(fibs.size)]
}

// A bot tests with whoever asks. It lets people choose first, and then turns to the other bots.
fn find_test(shown: Board, me: Seat) -> Move? {
  free = free_seats(shown)
  if inviter(free) is some(from) { return :accept(from.id) }
  if free.any(seat => seat.asking is :i_invite_them) { return none }
  if free.any(seat => not seat.is_bot and not seat.is_ready) { return none }

  bots = free.filter(seat => seat.is_bot)
  fewest = bots.map(seat => tests_with(shown, seat).size).min() else return finish(me)
  least_known = bots.filter(seat => tests_with(shown, seat).size == fewest)
  :invite(least_known[Random.below(least_known.size)].id)
}

// A bot holds out for a perfect match if it has found one, until it's turned down. Otherwise it
// takes whoever asks.
fn choose_partner(shown: Board, me: Seat) -> Move? {
  free = free_seats(shown)
  matches = free.filter(seat => tests_with(shown, seat).any(it => it.color == some(:purple)))
  if inviter(matches) is some(from) { return :accept(from.id) }

  is_hopeful = not matches.is_empty() and not matches.any(seat => seat.asking is :they_declined)
  if not is_hopeful and inviter(free) is some(from) { return :accept(from.id) }
  if is_hopeful and matches.all(seat => seat.asking is :nobody) {
    // Two bots who only turned to each other later would show that they'd had other matches.
    return :invite(matches.first_where(seat => seat.is_bot)?.id else matches[0].id)
  }

  if not me.is_ready { return :get_ready }
  :decline((try inviter(free)).id)
}

fn free_seats(shown: Board) -> List<Seat> {
  shown.seats.filter(seat => not seat.is_me and seat.partner is none)
}

// People come before bots.
fn inviter(seats: [Seat]) -> Seat? {
  seats.filter(seat => seat.asking is :they_invite_me).min_by(seat => seat.is_bot)
}

fn tests_with(shown: Board, other: Seat) -> List<Test> {
  shown.tests.filter(it => {
    (it.first.is_me and it.second.id == other.id) or (it.second.is_me and it.first.id == other.id)
  })
}
