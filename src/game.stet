// One game, as it's saved.
import calls
import ../share/chemistry { Color }
import ../share/limits { max_players, notice_seconds }
import ../share/name { Name }
import ../share/stage { Round, Stage }
import ./bot_pace

// A person's is their account's id, and a bot's is made from its name.
pub type PlayerId = Text

pub data Player { name: Text, is_bot: Bool = false }

pub data Invitation { stage: Stage, from: PlayerId, to: PlayerId, is_declined: Bool = false }

// Two players who agreed to mix. In a round that's a test, and at the pairing off it's for good.
pub data Mix { stage: Stage, first: PlayerId, second: PlayerId } where first != second

pub fn Mix.has(self, id: Str) -> Bool { @first == id or @second == id }

pub fn Mix.other_than(self, id: Str) -> PlayerId {
  if @first == id { @second } else { @first }
}

// Whether these two would have someone mixing twice in one stage.
fn clash(a: Mix, b: Mix) -> Bool {
  a.stage == b.stage
    and (a.first == b.first or a.first == b.second or a.second == b.first or a.second == b.second)
}

// What a player told the table about their test, which needn't be true.
pub data Report { round: Round, by: PlayerId, color: Color }

pub data Game {
  host_id: PlayerId,
  host_name: Text,
  created: Moment,
  players: Map<PlayerId, Player> = Map(),  // in the order they sat down
  stage: Stage = :lobby,
  stage_began: Moment,
  invitations: List<Invitation> = [],  // in this stage
  ready: List<PlayerId> = [],          // for the next stage
  mixes: List<Mix> = [],               // oldest first
  reports: List<Report> = [],
  bots_due: Moment? = none,  // when its bots next look for a move
  rematch_code: Text? = none,
  last_call: Moment? = none,             // when the host gave it, at the pairing off
  heard: Map<PlayerId, Moment> = Map(),  // when the whole table last heard from each

  // When the first last sent, took back or declined an invitation with the second. It's as secret
  // as the invitation.
  heard_in_private: Map<(PlayerId, PlayerId), Moment> = Map(),
}
  where players.size <= max_players
    // Nobody joins two tests in one round, or two final pairs.
    and every i in 0..mixes.size {
      every j in 0..i { not clash(mixes[i], mixes[j]) }
    }

// The host needn't have a seat.
pub fn Game.has_member(self, id: Str) -> Bool { id == @host_id or @players.has(id) }

// The host, and the other players who aren't bots.
pub fn Game.members(self) -> List<PlayerId> {
  [@host_id] + @players.keys().filter(id => id != @host_id and not @is_bot(id))
}

pub fn Game.is_bot(self, id: Str) -> Bool { @players.get(id)?.is_bot == true }

pub fn Game.name_of(self, id: Str) -> Name { Name(@players.get(id)?.name else "Someone") }

// Whether they have yet to mix in this stage.
pub fn Game.is_free(self, id: Str) -> Bool {
  not @mixes.any(mix => mix.stage == @stage and mix.has(id))
}

// Someone who has paired off for good has nothing left to do.
pub fn Game.is_ready(self, id: Str) -> Bool {
  @ready.has(id) or (@stage is :pairing and not @is_free(id))
}

// A host who plays could win by ending the pairing off, so they have to warn the table first.
pub fn Game.takes_last_call(self) -> Bool { @stage is :pairing and @players.has(@host_id) }

// From then on, any player may end the stage.
pub fn Game.stalls_at(self) -> Moment { @stage_began + 10m }

// How much longer a last call holds the host back, or none if there hasn't been one.
pub fn Game.notice_left(self, now: Moment) -> Duration? {
  end = min((try @last_call) + 1s * notice_seconds, @stalls_at())
  if now >= end { 0s } else { end - now }
}

pub fn Game.is_inviting(self, from: Str, to: Str) -> Bool {
  @invitations.has(Invitation { stage: @stage, from, to })
}

pub fn Game.reported_color(self, round: Round, id: Str) -> Color? {
  @reports.first_where(report => report.round == round and report.by == id)?.color
}

// A game that was saved before these times were kept has none, until it's next played.
pub fn Game.last_heard_at_table(self, id: Str) -> Moment { @heard.get(id) else @stage_began }

// This is only for what the whole table may know of, since everyone sees the player's note go.
pub fn Game.hear_from(edit self, id: Str, now: Moment) {
  if @players.has(id) { @heard[id] = now }
}

pub fn Game.hear_in_private(edit self, from: Str, to: Str, now: Moment) {
  @heard_in_private[(from, to)] = now
}

// Returns why nobody can sit down, or none if they can.
pub fn Game.why_closed(self) -> Text? {
  if @stage is not :lobby { return already_dealt }
  if @players.size >= max_players { return "The table is full." }
  none
}

pub fn Game.check_not_dealt(self) {
  if @stage is not :lobby { fail calls.invalid(already_dealt) }
}

const already_dealt = "The jars have already been dealt."

pub fn Game.check_dealt(self) {
  if @stage is :lobby { fail calls.invalid("The jars haven't been dealt yet.") }
}

pub fn Game.check_in_play(self) {
  @check_dealt()
  if @stage is :over { fail calls.invalid("This game is over.") }
}

// Refuses a move from a screen that's out of date.
pub fn Game.check_stage(self, seen: Stage) {
  @check_in_play()
  if @stage != seen {
    fail calls.invalid("Too late: the game has moved on to {@stage.title().lower_ascii()}.")
  }
}

pub fn Game.begin_next_stage(edit self, now: Moment) {
  // Those who were only waiting, for the deal or for the others, weren't being quiet.
  @heard = Map.of(
    @players.keys(),
    id => (copy id, if @stage is :lobby or @is_ready(id) { now } else { @last_heard_at_table(id) }),
  )
  @stage = @stage.next()
  @stage_began = now
  @invitations.clear()
  @ready.clear()
  @wake_bots(now)
}

pub fn Game.set_ready(edit self, id: Str, is_ready: Bool) {
  @ready.retain(other => other != id)
  if is_ready { @ready.push(id) }
}

// A move may have been the last that the stage was waiting for, or may need a bot's answer.
pub fn Game.follow_move(edit self, now: Moment) {
  claim never panics

  if @players.all((id, _) => @is_ready(id)) { @begin_next_stage(now) } else { @wake_bots(now) }
}

// A turn that's already coming keeps its time.
fn Game.wake_bots(edit self, now: Moment) {
  soon = bot_pace.next_turn(@stage, @stage_began, now)
  if @players.any((_, player) => player.is_bot) { @bots_due = min(@bots_due else soon, soon) }
}
