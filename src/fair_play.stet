// How a game may change. State.rules asks these of every change, with the game as it `was` and as
// it is `now`, and the `actor` who made the change. They use none of the moves' own helpers, so a
// slip in one of those can't get into its rule too.
import server/saved_state { Tx }
import ../share/stage { Stage }
import ./game { Game, Invitation, Mix, Report }
import ./state { State }

// ## Hosting and sitting down

pub fn keep_table_rules(before: State, after: State, edit tx: Tx) {
  (actor, at) = (tx.user_id, tx.now)

  var kept = tx.keeps_rule(
    "only its host opens, deals, calls off or rematches a game",
    after.games.all_changes(before.games, (_, was, now) => host_decides(was, now, actor)),
  )
  proved require kept

  kept = tx.keeps_rule(
    "nobody opens a game with 20 unfinished, or after finishing 200 in a day",
    after.games.all_changes(
      before.games,
      (_, was, now) => was is not none or now is none or may_open_another(before, actor, at),
    ),
  )
  proved require kept

  kept = tx.keeps_rule(
    "people choose to sit down, and nobody comes or goes after the deal",
    all_edits(before, after, (was, now) => seats_are_fair(was, now, actor)),
  )
  proved require kept

  kept = tx.keeps_rule(
    "people host and sit down under their own names",
    after.games.all_changes(
      before.games,
      (_, was, now) => names_are_true(was, now, after.names.get(actor)),
    ),
  )
  proved require kept
}

fn host_decides(old_game: Game?, new_game: Game?, actor: Str) -> Bool {
  match (old_game, new_game) {
    (none, some(now)) => now.host_id == actor and is_fresh(now)
    (some(was), none) => was.host_id == actor and was.stage is not :over
    (some(was), some(now)) => {
      is_dealt = was.stage is :lobby and now.stage is not :lobby
      is_rematched = now.rematch_code != was.rematch_code
      now.host_id == was.host_id
        and (actor == was.host_id or not is_dealt)
        and ((actor == was.host_id and was.stage is :over) or not is_rematched)
    }
    (none, none) => true
  }
}

// A new game mustn't bring with it what the other rules would have refused.
fn is_fresh(now: Game) -> Bool {
  now.stage is :lobby
    and now.players.all((id, player) => id == now.host_id or player.is_bot)
    and now.invitations.is_empty()
    and now.ready.is_empty()
    and now.mixes.is_empty()
    and now.reports.is_empty()
    and now.last_call is none
}

// Games stay in memory for good, so this bounds what one account can add in a day.
fn may_open_another(before: State, actor: Str, at: Moment) -> Bool {
  before.games.count_by(it => it.open_by_host, actor) < 20
    and before.finished_today(actor, at) < 200
}

// The order of the seats decides how those left over are paired, and `==` on a Map ignores it.
fn seats_are_fair(was: Game, now: Game, actor: Str) -> Bool {
  if now.stage is not :lobby {
    return now.players == was.players and now.players.keys() == was.players.keys()
  }

  stayed = was.players.keys().filter(id => now.players.has(id))
  if not now.players.keys().starts_with(stayed) { return false }

  now.players.all((id, player) => match was.players.get(id) {
    some(seated) => seated == player
    none => actor == if player.is_bot { was.host_id } else { id }
  }) and was.players.all((id, _) => now.players.has(id) or id == actor or actor == was.host_id)
}

// The others see a name and not an id. `own_name` is the one on the actor's account.
fn names_are_true(old_game: Game?, new_game: Game?, own_name: Text?) -> Bool {
  now = new_game else return true
  host_name = if old_game is some(was) { some(was.host_name) } else { own_name }
  host_name == now.host_name and now.players.all((id, player) => {
    player.is_bot or own_name == player.name or (old_game is some(was) and was.players.has(id))
  })
}

// ## The pace

pub fn keep_pace_rules(before: State, after: State, edit tx: Tx) {
  (actor, at) = (tx.user_id, tx.now)

  var kept = tx.keeps_rule(
    "no stage is skipped or played twice",
    all_edits(before, after, stages_are_in_order),
  )
  proved require kept

  kept = tx.keeps_rule(
    "a stage ends when all are ready, when the host says, or after ten minutes when a player does",
    all_edits(before, after, (was, now) => stage_ends_fairly(was, now, actor, at)),
  )
  proved require kept

  kept = tx.keeps_rule(
    "for ten minutes, nobody who plays cuts the pairing off short without 60 seconds' notice",
    all_edits(before, after, (was, now) => table_is_warned(was, now, actor, at)),
  )
  proved require kept

  kept = tx.keeps_rule(
    "a host who plays gives the last call, once, at the pairing off, and it's no other move",
    all_edits(before, after, (was, now) => last_call_is_fair(was, now, actor, at)),
  )
  proved require kept

  kept = tx.keeps_rule(
    "only a player says whether they're ready",
    all_edits(before, after, (was, now) => readiness_is_own(was, now, actor)),
  )
  proved require kept

  kept = tx.keeps_rule(
    "nobody puts off the bots' turn",
    all_edits(before, after, (was, now) => bots_keep_their_turn(was, now, actor)),
  )
  proved require kept
}

fn stages_are_in_order(was: Game, now: Game) -> Bool {
  now.stage.position() - was.stage.position() is 0 | 1
}

// A stage's clock starts when the stage does, since that decides when a player may end it. `at` is
// the time of the change.
fn stage_ends_fairly(was: Game, now: Game, actor: Str, at: Moment) -> Bool {
  if now.stage == was.stage { return now.stage_began == was.stage_began }
  has_stalled = was.players.has(actor) and at >= was.stage_began + 10m
  now.stage_began == at and (actor == was.host_id or has_stalled or nobody_waits(was, now, actor))
}

// The change that ends a stage also clears `ready`, so the actor's own word can't be seen there.
fn nobody_waits(was: Game, now: Game, actor: Str) -> Bool {
  was.players.all((id, _) => {
    if was.stage is :pairing and has_mixed(now, :pairing, id) { return true }
    not has_just_mixed(was, now, id) and (was.ready.has(id) or speaks_for(was, actor, id))
  })
}

// A host who plays has a stake in the pairing off. So in its first ten minutes, they can only cut
// it short once the table has had 60 seconds' notice.
fn table_is_warned(was: Game, now: Game, actor: Str, at: Moment) -> Bool {
  is_cut_short =
    was.stage is :pairing and now.stage != was.stage and not nobody_waits(was, now, actor)
  if not is_cut_short or not was.players.has(actor) { return true }
  at >= was.stage_began + 10m or (was.last_call is some(given) and at >= given + 60s)
}

// A last call has the time at which it was really given, and never another.
fn last_call_is_fair(was: Game, now: Game, actor: Str, at: Moment) -> Bool {
  if now.last_call == was.last_call { return true }
  was.last_call is none
    and now.last_call == some(at)
    and was.stage is :pairing
    and actor == was.host_id
    and was.players.has(actor)
    and now.stage == was.stage
    and now.invitations == was.invitations
    and now.ready == was.ready
    and now.mixes == was.mixes
}

// Only a player says whether they're ready, but a new test or a new stage undoes it.
pub fn readiness_is_own(was: Game, now: Game, actor: Str) -> Bool {
  if now.stage != was.stage { return now.ready.is_empty() }
  now.ready.all(id => was.ready.has(id) or speaks_for(was, actor, id))
    and was.ready.all(
      id => now.ready.has(id) or speaks_for(was, actor, id) or has_just_mixed(was, now, id)
    )
}

// Once the bots have a turn coming, nobody can delay it or take it away.
fn bots_keep_their_turn(was: Game, now: Game, actor: Str) -> Bool {
  due = was.bots_due else return true
  actor == the_server or (now.bots_due is some(next) and next <= due)
}

// ## Inviting, mixing and reporting

pub fn keep_move_rules(before: State, after: State, edit tx: Tx) {
  actor = tx.user_id

  var kept = tx.keeps_rule(
    "nobody invites or declines in someone else's name",
    all_edits(before, after, (was, now) => invitations_are_own(was, now, actor)),
  )
  proved require kept

  kept = tx.keeps_rule(
    "nobody cancels someone else's invitation",
    all_edits(before, after, (was, now) => invitations_stand(was, now, actor)),
  )
  proved require kept

  kept = tx.keeps_rule(
    "a test or a chosen pair needs both players' consent",
    all_edits(before, after, (was, now) => both_consent(was, now, actor)),
  )
  proved require kept

  kept = tx.keeps_rule(
    "a player reports only their own tests, and each only once",
    all_edits(before, after, (was, now) => reports_are_own(was, now, actor)),
  )
  proved require kept

  kept = tx.keeps_rule(
    "what has happened is never changed or taken back",
    all_edits(before, after, history_is_kept),
  )
  proved require kept
}

// An invitation comes from its sender, and a no from the guest of one that was open.
pub fn invitations_are_own(was: Game, now: Game, actor: Str) -> Bool {
  now.invitations.all(it => {
    if was.invitations.has(it) { return true }
    if not it.is_declined { return speaks_for(was, actor, it.from) }
    speaks_for(was, actor, it.to) and was.invitations.has(Invitation { ..it, is_declined: false })
  })
}

// An invitation stands until its sender takes it back, its guest says no, either of them mixes, or
// the stage ends.
pub fn invitations_stand(was: Game, now: Game, actor: Str) -> Bool {
  if now.stage != was.stage { return now.invitations.is_empty() }
  was.invitations.all(it => {
    no = Invitation { ..it, is_declined: true }
    now.invitations.has(it)
      or speaks_for(was, actor, it.from)
      or (speaks_for(was, actor, it.to) and now.invitations.has(no))
      or has_just_mixed(was, now, it.from)
      or has_just_mixed(was, now, it.to)
  })
}

pub fn both_consent(was: Game, now: Game, actor: Str) -> Bool {
  now.mixes.all(
    mix => was.mixes.has(mix)
      or (consents(was, mix, mix.first, mix.second, actor)
        and consents(was, mix, mix.second, mix.first, actor))
  )
}

// A player consents by making the change, or by an open invitation to that partner for that stage.
// It takes a seat, in a game that's being played.
fn consents(was: Game, mix: Mix, player: Str, partner: Str, actor: Str) -> Bool {
  invitation = Invitation { stage: mix.stage, from: player, to: partner, is_declined: false }
  mix.stage == was.stage
    and was.stage is :round(_) | :pairing
    and was.players.has(player)
    and (speaks_for(was, actor, player) or was.invitations.has(invitation))
}

// A new report is the actor's own, and the only one that they've made of a test that they were in.
pub fn reports_are_own(was: Game, now: Game, actor: Str) -> Bool {
  every i in was.reports.size..now.reports.size {
    speaks_for(was, actor, now.reports[i].by)
      and is_first_word(now, now.reports[..i], now.reports[i])
  }
}

fn is_first_word(now: Game, earlier: [Report], report: Report) -> Bool {
  has_mixed(now, :round(report.round), report.by)
    and not earlier.any(it => it.round == report.round and it.by == report.by)
}

// Mixes and reports are only ever added at the end, and not once the game is over.
pub fn history_is_kept(was: Game, now: Game) -> Bool {
  if was.stage is :over { return now.mixes == was.mixes and now.reports == was.reports }
  now.mixes.starts_with(was.mixes) and now.reports.starts_with(was.reports)
}

// ## What those share

// Whether `rule` is true of each game that a change edited, as it was and as it is now.
fn all_edits(before: State, after: State, rule: fn(Game, Game) -> Bool) -> Bool {
  after.games.all_changes(before.games, (_, old_game, new_game) => {
    if old_game is some(was) and new_game is some(now) { rule(was, now) } else { true }
  })
}

// The actor in a change that's made for no user, as the bots' turns are.
pub const the_server = ""

fn speaks_for(was: Game, actor: Str, player: Str) -> Bool {
  actor == player or (actor == the_server and was.players.get(player)?.is_bot == true)
}

fn has_mixed(now: Game, stage: Stage, player: Str) -> Bool {
  now.mixes.any(mix => mix.stage == stage and (mix.first == player or mix.second == player))
}

fn has_just_mixed(was: Game, now: Game, player: Str) -> Bool {
  now.mixes.any(mix => (mix.first == player or mix.second == player) and not was.mixes.has(mix))
}
