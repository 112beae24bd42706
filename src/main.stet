// Starts the server, which embeds the built page. Its settings are HOST, PORT, HOSTS, DATA and
// STET_BEHIND_PROXY, and it needs none of them.

import cores
import settings
import system
import server/backend
import server/built_page
import server/compression
import server/config
import server/earlier_pages
import server/http
import server/private_rows
import server/saved_state
import ./access
import ./board
import ./bots
import ./deal
import ./dealer { Dealer }
import ./disclosure  // so that its proof is checked
import ./fair_conversation
import ./fair_jars
import ./history
import ./privacy  // so that its proof is checked
import ./quiet
import ./routes
import ./secrecy  // so that its proof is checked
import ./state { database }
import ./tips
import ./whispers

// Nothing else can look inside a jar or a conversation, or make one up to compare with a saved one.
claim never uses private_rows.read_as except [
  access.own_sight,
  access.bot_sight,
  fair_jars.holders,
  access.conversation,
  access.tips_told,
  fair_conversation.contents,
]

claim never uses private_rows.Private.new except [deal.Deal.save, access.save_conversation]
claim never uses fair_conversation.contents except [state.State.rules]
claim never uses fair_jars.holders except [state.State.invariants]

// What a bot has seen is only for choosing its moves, so no query or mutation can learn it.
claim never uses access.bot_sight except [bots.keep_playing]

// These are the only exports that look at the jars, and secrecy.stet has a proof for each.
claim never uses access.own_sight except [board.visit, history.mine]

// No other file's exports call them, so a move can't copy a color to where others would see it.
claim never uses board.visit except [board.add_routes]
claim never uses history.mine except [history.add_routes]

// These are the only exports that look inside a conversation, and privacy.stet has proofs for each.
claim never uses access.conversation except [
  whispers.lines,
  whispers.unread,
  whispers.send,
  whispers.mark_read,
  tips.give,
  quiet.notes,
]

claim never uses access.save_conversation except [whispers.send, whispers.mark_read, tips.give]
claim never uses access.tips_told except [tips.known]

// No other file's exports call those that read one, and nor do the bots.
claim never uses whispers.lines except [whispers.add_routes]
claim never uses whispers.unread except [whispers.add_routes]
claim never uses tips.known except [tips.add_routes]
claim never uses quiet.notes except [quiet.add_routes]

fn main() {
  system.private_file_modes()  // so that this machine's other users can't read what it saves
  host = settings.host("HOST") else "127.0.0.1"
  port = settings.port("PORT") else 8080
  routes.config().validate(host)  // so that a bad setting stops it before it upgrades the data
  var page = built_page.load()
  with saved_state.Store = database.open(state.store_options), Dealer = dealer.AtRandom {} {
    // After a deploy, a returning visitor then downloads only what has changed in the scripts.
    earlier_pages.remember(edit page, database.upload_folder().path)

    // Up to four cores serve requests. They share what's provided above, and each has its own
    // copy of anything that's created inside this call (stet doc SERVICE.cores).
    cores.each(config.core_count(port), _ => {
      http.serve(
        host,
        port,
        routes.config(),
        routes.identify,
        backend.error_response,
        store: database.upkeep(),
        router => {
          routes.add(edit router)

          router.public_page("GET /*", page)
          router.health("/healthz", () => true)
        },
        order: compression.Gzipped(),
      )
    })
  }
}
