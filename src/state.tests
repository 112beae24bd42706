// These tests break each of State's rules on purpose. The mutations never do, so nothing else
// would notice if a rule were weakened or removed.
import ../share/stage { Stage }
import ./fair_play { the_server }
import ./game { Invitation, Mix, Player, Report }
import ./samples { game_code, sample_game, sample_jars }

// Ann hosts, and plays with Bo, Cy and Di.
fn game_at(stage: Stage) -> Game {
  Game { ..sample_game(stage, ["ann", "bo", "cy", "di"]), host_name: "Ann" }
}

// Everyone has an account, and there are no games.
fn accounts() -> State {
  var db = State {}
  for name in ["Ann", "Bo", "Cy", "Di", "Ed", "Mal"] { db.names.insert(name.lower_ascii(), name) }
  db
}

fn jars_of(strength: Strength) -> Private<Jars> { sample_jars(game_at(:round(1)), [strength; 4]) }

fn with_game(game: Game) -> State {
  var db = accounts()
  db.games.insert(game_code, game)
  if game.stage is not :lobby { db.jars.insert(game_code, jars_of(1)) }
  db
}

// Whether the rules let `actor` make this change. Every test here comes down to this.
fn allows_change(actor: Str, before: State, change: fn(edit State)) -> Bool {
  var after = copy before, tx = saved_state.fake_tx(actor, Moment.epoch())
  change(edit after)
  saved_state.run_rules(before, after, edit tx)
  tx.broken_rule is none
}

// The same, for a State that has just this game.
fn allows(actor: Str, start: Game, change: fn(edit State)) -> Bool {
  allows_change(actor, with_game(start), change)
}

fn allows_edit(actor: Str, start: Game, make_edit: fn(edit Game)) -> Bool {
  var edited = copy start
  make_edit(edit edited)
  allows(actor, start, db => db.games.put(game_code, edited))
}

fn allows_deal(actor: Str, start: Game, holders: [Text]) -> Bool {
  allows(actor, start, db => {
    db.games.put(game_code, Game { ..start, stage: :round(1) })
    db.jars.put(game_code, Private(game_code, Map.of(holders, id => (Text(id), Strength(2)))))
  })
}

test "nobody sets someone else's name" {
  expect allows("ann", game_at(:lobby), db => db.names.put("ann", "Annie"))
  expect not allows("bo", game_at(:lobby), db => db.names.put("ann", "Annie"))
}

test "only its host opens, deals or calls off a game" {
  (lobby, actor) = (game_at(:lobby), each("ann", "bo"))
  fresh = Game { ..lobby, players: Map() }
  expect allows(actor, lobby, db => db.games.put("OTHER", fresh)) == (actor == "ann")
  expect not allows(actor, lobby, db => db.games.put("OTHER", lobby))
  expect not allows(actor, lobby, db => db.games.put("OTHER", Game {
    ..fresh,
    mixes: [ann_with_bo],
  }))

  expect allows(actor, lobby, db => db.games.remove(game_code)) == (actor == "ann")
  expect allows_deal(actor, lobby, lobby.players.keys()) == (actor == "ann")
  expect not allows_edit(actor, lobby, it => it.host_id = "bo")
  expect not allows(actor, game_at(:over), db => db.games.remove(game_code))
}

test "nobody opens a game with 20 unfinished, or after finishing 200 in a day" {
  (stage, count, age, is_allowed) = each(
    (Stage.lobby, 19, 0s, true),
    (Stage.lobby, 20, 48h, false),
    (Stage.over, 199, 0s, true),
    (Stage.over, 200, 24h - 1ms, false),
    (Stage.over, 200, 24h, true),
  )
  var before = accounts()
  for i in 0..count {
    before.games.insert("{i}", Game { ..game_at(stage), stage_began: Moment.epoch() - age })
  }

  opened = Game { ..game_at(:lobby), players: Map() }
  expect allows_change("ann", before, db => db.games.insert(game_code, opened)) == is_allowed
}

test "people choose to sit down, and nobody comes or goes after the deal" {
  (lobby, dealt, actor) = (game_at(:lobby), game_at(:round(1)), each("ann", "bo", "cy", "ed"))
  expect allows_edit(actor, lobby, it => it.players["ed"] = Player { name: "Ed" })
    == (actor == "ed")
  expect allows_edit(actor, lobby, it => it.players.retain((id, _) => id != "bo"))
    == (actor is "ann" | "bo")
  expect not allows_edit(actor, dealt, it => it.players["ed"] = Player { name: "Ed" })
  expect not allows_edit(actor, dealt, it => it.players.retain((id, _) => id != "bo"))
}

test "only its host links a game to a rematch, and only once it's over" {
  (actor, stage) = (each("ann", "bo"), each(Stage.pairing, Stage.over))
  expect allows_edit(actor, game_at(stage), it => it.rematch_code = "OTHER")
    == (actor == "ann" and stage is :over)
}

test "the seats keep their order, before the deal and after" {
  start = game_at(each(Stage.lobby, Stage.round(1)))
  reversed = Map.of(start.players.keys().reversed(), id => (Text(id), Player { name: id }))
  expect not allows_edit("ann", start, it => it.players = reversed)
}

test "a newcomer takes the last seat, and nobody jumps into one that's left" {
  lobby = game_at(:lobby)
  expect not allows_edit("bo", lobby, it => { _ = it.players.swap_remove("bo") })
  expect not allows_edit("ed", lobby, it => {
    it.players = Map.of(["ed"], id => (Text(id), Player { name: "Ed" }))
    for id, player in lobby.players { it.players[id] = player }
  })
}

test "only the host seats a bot, and nobody can be turned into one" {
  (lobby, actor) = (game_at(:lobby), each("ann", "bo"))
  bot = Player { name: "Fizz", is_bot: true }
  expect allows_edit(actor, lobby, it => it.players["bot:Fizz"] = bot) == (actor == "ann")
  expect not allows_edit(actor, lobby, it => it.players["bo"] = bot)
}

test "no stage is skipped or played twice" {
  expect allows_edit("ann", game_at(:round(4)), it => it.stage = :pairing)
  expect not allows_edit("ann", game_at(:round(4)), it => it.stage = each(:round(3), :over))
  expect not allows_edit("ann", game_at(:round(3)), it => it.stage = :pairing)
}

test "only the host ends a stage early, until it has lasted ten minutes" {
  (actor, lasted) = (each("ann", "bo", "mal", the_server), each(10m - 1ms, 10m))
  start = Game { ..game_at(:round(1)), stage_began: Moment.epoch() - lasted }
  expect allows_edit(actor, start, it => it = game_at(:round(2)))
    == (actor == "ann" or (actor == "bo" and lasted == 10m))
}

test "a host who plays cuts the pairing off short only with 60 seconds' notice, or after ten minutes" {
  (lasted, notice) = (each(10m - 1ms, 10m), each(none, some(60s - 1ms), some(60s)))
  start = Game {
    ..game_at(:pairing),
    stage_began: Moment.epoch() - lasted,
    last_call: notice.map(time => Moment.epoch() - time),
  }

  ended = Game { ..game_at(:over), last_call: start.last_call }
  expect allows_edit("ann", start, it => it = ended) == (lasted == 10m or notice == some(60s))
  expect allows_edit("bo", start, it => it = ended) == (lasted == 10m)
}

test "no notice is due from a host with no seat, or from one who's the last to be ready" {
  expect allows_edit("ed", Game { ..game_at(:pairing), host_id: "ed" }, it => it.stage = :over)
  start = Game { ..game_at(:pairing), ready: ["bo", "cy", "di"] }
  expect allows_edit("ann", start, it => it = game_at(:over))
}

test "only a host who plays gives a last call, and only at the pairing off" {
  (host_id, actor) = (each("ann", "ed"), each("ann", "bo", "ed", the_server))
  stage = each(Stage.lobby, Stage.round(4), Stage.pairing, Stage.over)
  expect allows_edit(actor, Game { ..game_at(stage), host_id }, it => it.last_call = Moment.epoch())
    == (host_id == "ann" and actor == "ann" and stage is :pairing)
}

test "a last call is never backdated, moved or taken back" {
  (now, earlier) = (Moment.epoch(), Moment.epoch() - 1ms)
  expect not allows_edit("ann", game_at(:pairing), it => it.last_call = earlier)
  called = Game { ..game_at(:pairing), last_call: earlier }
  expect not allows_edit("ann", called, it => it.last_call = each(some(now), none))

  opened = Game { ..game_at(:lobby), players: Map(), last_call: earlier }
  expect not allows("ann", called, db => db.games.put("OTHER", opened))
}

test "a last call changes nobody's invitation, readiness or partner, even the host's" {
  bo_invites_ann = Invitation { stage: :pairing, from: "bo", to: "ann" }
  start = Game { ..game_at(:pairing), invitations: [bo_invites_ann] }
  moved = each(
    Game { ..start, invitations: [Invitation { ..bo_invites_ann, is_declined: true }] },
    Game { ..start, ready: ["ann"] },
    Game { ..start, mixes: [Mix { stage: :pairing, first: "bo", second: "ann" }] },
  )
  expect allows_edit("ann", start, it => it = moved)
  expect not allows_edit("ann", start, it => it = Game { ..moved, last_call: Moment.epoch() })
}

test "a stage's clock starts with it, and is never moved" {
  earlier = Moment.epoch() - 10m
  expect not allows_edit("ann", game_at(:round(1)), it => it.stage_began = earlier)
  start = Game { ..game_at(:round(1)), stage_began: earlier }
  expect not allows_edit("ann", start, it => it.stage = :round(2))
}

test "the last player who isn't ready can end a stage, and nobody can for them" {
  (start, actor) =
    (Game { ..game_at(:round(1)), ready: ["ann", "bo", "cy"] }, each("cy", "di", the_server))
  expect allows_edit(actor, start, it => it = game_at(:round(2))) == (actor == "di")
}

test "pairing off counts as being ready, but a test doesn't" {
  stage = each(Stage.round(4), Stage.pairing)
  invitation = Invitation { stage, from: "cy", to: "di" }
  start = Game { ..game_at(stage), ready: ["ann", "bo", "cy"], invitations: [invitation] }
  ended = Game { ..game_at(stage.next()), mixes: [Mix { stage, first: "cy", second: "di" }] }
  expect allows_edit("di", start, it => it = ended) == (stage is :pairing)
}

test "only a player says whether they're ready, and that's for one stage" {
  (waiting, actor) = (game_at(:round(1)), each("ann", "bo", the_server))
  ready = Game { ..waiting, ready: ["bo"] }
  expect allows_edit(actor, waiting, it => it = ready) == (actor == "bo")
  expect allows_edit(actor, ready, it => it = waiting) == (actor == "bo")
  expect not allows_edit("ann", ready, it => it.stage = :round(2))
}

test "nobody puts off the bots' turn, until they've taken it" {
  (due, actor) = (Moment.epoch() + 1s, each("ann", "bo", the_server))
  start = Game { ..game_at(:round(1)), bots_due: due }
  expect allows_edit(actor, start, it => it.bots_due = due - 1ms)
  expect allows_edit(actor, start, it => it.bots_due = each(some(due + 1ms), none))
    == (actor == the_server)
}

test "a jar never changes once it's dealt" {
  expect allows_deal("ann", game_at(:lobby), ["ann", "bo", "cy", "di"])
  expect not allows("ann", game_at(:round(1)), db => db.jars.put(game_code, jars_of(2)))
  expect not allows("ann", game_at(:round(1)), db => db.jars.remove(game_code))
}

test "a deal takes four players or more" {
  var start = game_at(:lobby)
  start.players.retain((id, _) => id != "di")
  expect not allows_deal("ann", start, ["ann", "bo", "cy"])
}

test "each player is dealt one jar, and nobody else is" {
  holders: List<Text> = ["ann", "bo", "cy"]
  expect not allows_deal("ann", game_at(:lobby), holders)
  expect not allows_deal("ann", game_at(:lobby), holders + ["ed"])
  expect not allows_deal("ann", game_at(:lobby), holders + ["di", "ed"])
}

test "jars come with the deal, and go with the game" {
  expect not allows_edit("ann", game_at(:lobby), it => it.stage = :round(1))
  expect not allows("ann", game_at(:lobby), db => db.jars.put(game_code, jars_of(2)))
  expect not allows("ann", game_at(:round(1)), db => db.games.remove(game_code))
  expect allows("ann", game_at(:round(1)), db => {
    db.games.remove(game_code)
    db.jars.remove(game_code)
  })
}

const ann_invites_bo = Invitation { stage: :round(2), from: "ann", to: "bo" }
const bo_says_no = Invitation { ..ann_invites_bo, is_declined: true }
const ann_with_bo = Mix { stage: :round(2), first: "ann", second: "bo" }

test "nobody invites or declines in someone else's name" {
  actor = each("ann", "bo", "cy")
  expect allows_edit(actor, game_at(:round(2)), it => it.invitations.push(ann_invites_bo))
    == (actor == "ann")
  invited = Game { ..game_at(:round(2)), invitations: [ann_invites_bo] }
  expect allows_edit(actor, invited, it => it.invitations = [bo_says_no]) == (actor == "bo")
  expect not allows_edit(actor, game_at(:round(2)), it => it.invitations.push(bo_says_no))
}

test "nobody cancels someone else's invitation" {
  invited = Game { ..game_at(:round(2)), invitations: [ann_invites_bo] }
  actor = each("ann", "bo", "cy", the_server)
  expect allows_edit(actor, invited, it => it.invitations.clear()) == (actor == "ann")
}

test "an invitation lapses when one of its two mixes, and not when others do" {
  tester = each("ann", "bo", "cy")
  di_invites = Invitation { stage: :round(2), from: "di", to: tester }
  start = Game { ..game_at(:round(2)), invitations: [ann_invites_bo, di_invites] }
  expect allows_edit(tester, start, it => {
    it.mixes.push(Mix { stage: :round(2), first: "di", second: tester })
    it.invitations.clear()
  }) == (tester != "cy")
}

test "an invitation ends with its stage" {
  invited = Game { ..game_at(:round(2)), invitations: [ann_invites_bo] }
  expect not allows_edit("ann", invited, it => it.stage = :round(3))
  expect allows_edit("ann", invited, it => it = game_at(:round(3)))
}

test "a test needs both players' consent" {
  (uninvited, actor) = (game_at(:round(2)), each("ann", "bo", "cy"))
  invited = Game { ..uninvited, invitations: [ann_invites_bo] }
  expect allows_edit(actor, invited, it => it.mixes.push(ann_with_bo)) == (actor == "bo")
  expect not allows_edit(actor, uninvited, it => it.mixes.push(ann_with_bo))
}

test "only those with a jar mix, and only while the game is being played" {
  (stage, guest) = (each(Stage.lobby, Stage.round(2), Stage.pairing, Stage.over), each("bo", "ed"))
  start = Game { ..game_at(stage), invitations: [Invitation { stage, from: "ann", to: guest }] }
  expect allows_edit(guest, start, it => it.mixes.push(Mix { stage, first: "ann", second: guest }))
    == (guest == "bo" and stage.is_in_play())
}

test "the server consents for a bot, but never for a person" {
  var start = Game { ..game_at(:round(2)), invitations: [ann_invites_bo] }
  expect not allows_edit(the_server, start, it => it.mixes.push(ann_with_bo))
  start.players["bo"] = Player { name: "Fizz", is_bot: true }
  expect allows_edit(the_server, start, it => it.mixes.push(ann_with_bo))
  expect not allows_edit("ann", start, it => it.mixes.push(ann_with_bo))
}

test "an invitation isn't consent once it's declined, or for another stage or partner" {
  other = each(
    Invitation { ..ann_invites_bo, is_declined: true },
    Invitation { ..ann_invites_bo, stage: :round(1) },
    Invitation { ..ann_invites_bo, to: "cy" },
  )
  start = Game { ..game_at(:round(2)), invitations: [other] }
  expect not allows_edit("bo", start, it => it.mixes.push(ann_with_bo))
}

const ann_says_pink = Report { round: 2, by: "ann", color: :pink }

test "a player reports only their own tests, and each only once" {
  (tested, actor) = (Game { ..game_at(:round(3)), mixes: [ann_with_bo] }, each("ann", "bo"))
  expect allows_edit(actor, tested, it => it.reports.push(ann_says_pink)) == (actor == "ann")
  expect not allows_edit("cy", tested, it => it.reports.push(Report { ..ann_says_pink, by: "cy" }))
  expect not allows_edit("ann", tested, it => it.reports.push(Report { ..ann_says_pink, round: 1 }))

  reported = Game { ..tested, reports: [ann_says_pink] }
  expect not allows_edit("ann", reported, it => it.reports.push(Report {
    ..ann_says_pink,
    color: :green,
  }))
}

test "a report isn't repeated, or made in two colors at once" {
  tested = Game { ..game_at(:round(3)), mixes: [ann_with_bo] }
  second = each(ann_says_pink, Report { ..ann_says_pink, color: :green })
  expect not allows_edit("ann", tested, it => it.reports = [ann_says_pink, second])
  expect not allows_edit(
    "bo",
    Game { ..tested, reports: [ann_says_pink] },
    it => it.reports.push(second),
  )
}

test "what has happened is never changed or taken back" {
  start = Game { ..game_at(:round(2)), mixes: [ann_with_bo], reports: [ann_says_pink] }
  expect not allows_edit("ann", start, it => it.mixes.clear())
  expect not allows_edit("ann", start, it => it.reports.clear())

  two_tests = Game { ..start, mixes: [Mix { ..ann_with_bo, stage: :round(1) }, ann_with_bo] }
  expect not allows_edit("ann", two_tests, it => it.mixes.reverse())

  finished = Game { ..game_at(:over), mixes: [ann_with_bo] }
  expect not allows_edit("ann", finished, it => it.reports.push(ann_says_pink))
}

test "people talk only in their own name, and only in their own games" {
  (actor, author) = (each("bo", "mal"), each("bo", "mal"))
  hello = Message {
    author_id: author,
    author_name: if author == "bo" { "Bo" } else { "Mal" },
    text: "Hello",
  }

  expect allows(actor, game_at(:lobby), db => db.messages.put((game_code, "1"), hello))
    == (actor == "bo" and author == "bo")
}

test "the name that others see is the one on the account" {
  (lobby, name) = (game_at(:lobby), each("Ann", "Ed"))
  hello = Message { author_id: "ann", author_name: name, text: "Hello" }
  expect allows("ann", lobby, db => db.messages.put((game_code, "1"), hello)) == (name == "Ann")
  expect allows_edit("ed", lobby, it => it.players["ed"] = Player { name }) == (name == "Ed")
  expect allows_edit("ed", lobby, it => it.host_name = name) == (name == "Ann")

  empty = Game { ..lobby, players: Map() }
  seated = Game { ..lobby, players: Map.of(["ann"], id => (Text(id), Player { name })) }
  for opened in [Game { ..empty, host_name: name }, seated] {
    expect allows("ann", lobby, db => db.games.put("OTHER", opened)) == (name == "Ann")
  }
}

test "a message goes only with its game, or if 200 are left" {
  (count, is_called_off) = (each(200, 201), each(false, true))
  var before = with_game(game_at(:lobby))
  for i in 0..count {
    before.messages.insert((game_code, "{i}"), Message {
      author_id: "bo",
      author_name: "Bo",
      text: "Hi",
    })
  }

  expect allows_change("ann", before, db => {
    db.messages.remove((game_code, "0"))
    if is_called_off { db.games.remove(game_code) }
  }) == (count == 201 or is_called_off)
}

// ## Conversations

const bo_and_cy: ConversationKey = (game_code, "bo", "cy")

// Bo and Cy have said this to each other.
fn with_conversation(game: Game, said: Conversation) -> State {
  var db = with_game(game)
  db.conversations.insert(bo_and_cy, Private(game_code, said))
  db
}

fn allows_saying(
  actor: Str,
  said: Conversation,
  make_edit: fn(edit Conversation),
  game: Game = game_at(:round(2)),
) -> Bool {
  var edited = copy said
  make_edit(edit edited)
  before = with_conversation(game, said)
  allows_change(actor, before, db => db.conversations.put(bo_and_cy, Private(game_code, edited)))
}

fn whispers_from(sender: Str, count: Int) -> Conversation {
  var said = Conversation {}
  for _ in 0..count { said.add_whisper(sender, "Psst") }
  said
}

test "only its two players begin a conversation, once the jars are dealt" {
  (actor, stage) =
    (each("ann", "bo", "cy", the_server), each(Stage.lobby, Stage.round(1), Stage.over))
  said = Private(game_code, whispers_from(actor, 1))
  expect allows(actor, game_at(stage), db => db.conversations.put(bo_and_cy, said))
    == (actor is "bo" | "cy" and stage is not :lobby)
}

test "a conversation is between two people with seats, who have no second one" {
  var start = game_at(:round(1))
  start.players["di"] = Player { name: "Fizz", is_bot: true }
  key: ConversationKey = each(
    (game_code, "bo", "bo"),
    (game_code, "cy", "bo"),
    (game_code, "bo", "di"),
    (game_code, "bo", "mal"),
    ("OTHER", "bo", "cy"),
  )
  expect not allows(
    "bo",
    start,
    db => db.conversations.put(key, Private(game_code, whispers_from("bo", 1))),
  )
}

test "a conversation goes with its game, and no sooner" {
  (removes_game, removes_it) = (each(false, true), each(false, true))
  before = with_conversation(game_at(:round(1)), whispers_from("bo", 1))
  is_allowed = allows_change("ann", before, db => {
    if removes_game {
      db.games.remove(game_code)
      db.jars.remove(game_code)
    }

    if removes_it { db.conversations.remove(bo_and_cy) }
  })

  expect is_allowed == (removes_game == removes_it)
}

test "people whisper only in their own name, and only the oldest of 50 whispers is dropped" {
  said = whispers_from("bo", each(2, 49, 50))
  expect allows_saying("cy", said, it => it.add_whisper("cy", "Hi"))
  expect not allows_saying("cy", said, it => it.add_whisper("bo", "Hi"))
  expect not allows_saying("bo", said, it => it.whispers[0].text = "Edited")
  expect not allows_saying("bo", said, it => it.whispers.clear())
  expect not allows_saying("bo", said, it => {
    it.add_whisper("bo", "Hi")
    _ = it.whispers.remove(0)
  })
}

test "only a player says what they've read" {
  var said = whispers_from("bo", 3)
  said.read_through["cy"] = 2
  (actor, mark) = (each("bo", "cy"), each(1, 3, 4))
  expect allows_saying(actor, said, it => it.read_through["cy"] = mark)
    == (actor == "cy" and mark == 3)
  expect not allows_saying(actor, said, it => it.read_through.clear())
}

test "a player tips only their own tests, once to each listener, and for good" {
  mixes = [
    Mix { stage: :round(1), first: "ann", second: "bo" },
    Mix { stage: :round(2), first: "bo", second: "di" },
    Mix { stage: :round(3), first: "cy", second: "bo" },
    Mix { stage: :round(4), first: "ann", second: "di" },
  ]

  var said = Conversation {}
  said.add_tip("bo", 1, :pink)
  (actor, stage, round) = (each("bo", "cy"), each(Stage.pairing, Stage.over), each(1..=4))
  tested = Game { ..game_at(stage), mixes }
  expect allows_saying(actor, said, it => it.add_tip("bo", round, :green), game: tested)
    == (actor == "bo" and stage is :pairing and round == 2)
  expect not allows_saying(actor, said, it => it.tips[0].color = :green)
  expect not allows_saying(actor, said, it => it.tips.clear())
}
