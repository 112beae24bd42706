# Pink, Purple or Green

A pairing game for 4 to 12 friends, each on their own phone or computer. Everyone is dealt a jar with a hidden strength, from a sour acid to a base. For four rounds, pairs agree to mix samples in cabbage juice, see the color in private, and tell the table the truth or a fib. Then everyone pairs off, and the pair closest to neutral wins.

Players get a private notebook with the odds for their own jar, a map of who said what, and a chat. Any two can also whisper, which stays private for good, or trade tips about their tests. A host who plays has to give a last call, 60 seconds before cutting the pairing off short. A card says when its player has been quiet for two minutes or more. The reveal shows every jar, every tip and every fib. Bots can fill a table, so you can try it alone: create an account, set up a table, and add three.

    stet run --watch    # serves it at http://127.0.0.1:8081, with no settings and no data
    stet prove          # proves the claims
    stet test --scripts # runs the tests, which need Node 22.15 or later, Chromium and Python 3

NOTES.md has the rules in full, and what was decided where SPEC.md is silent.

## What's proved, and what's tested

Each proof trusts Stet's libraries, such as the store and the sign-in, and stops at what the server sends. None is about the page. An *export* is a call that a page can make to the server, and a *note* is a card's "Quiet for 2 min".

**Proved for every change that the server can save,** whether a person or a bot makes it (src/state.stet and the src/fair_*.stet files). No change may skip these proofs.
- A test or a chosen pair needs both players' consent, given for that partner and that stage. The server gives a bot's.
- Nobody hosts, sits down, invites, declines, reports, talks or gets ready in someone else's name. A player reports only their own tests, each once.
- An invitation stands until its sender takes it back, its guest says no, either of them mixes, or the stage ends.
- A stage ends only when the host ends it, when a player does after ten minutes, or when someone moves and everyone else is ready or paired off. For this, all the bots count as one player. No stage is skipped or played twice.
- In the pairing off's first ten minutes, a host who plays can cut it short only from 60 seconds after a last call. Only such a host gives one, and only at that stage. It's never backdated, moved or taken back, and it changes nobody's invitation, readiness or partner.
- The seats stay in the order that people sat down. Only the host deals, and nobody comes or goes after that. A dealt game has 4 to 12 players, and one jar for each. A new release also checks those numbers for the games that are already saved.
- A jar never changes once it's dealt, and a test, a chosen pair or a report is never changed or taken back. A host can still call off a whole game before the reveal.
- A line of table talk is never edited. It's deleted only with its game, or when the game has more than 200.
- Only its two players change a conversation, and both are people with seats in a dealt game. Neither whispers, tips or reads in the other's name. A conversation goes with its game, and no sooner.
- A whisper is never edited, and a new one pushes out only the oldest of 50. A tip is never changed or dropped. It comes before the reveal, is about its sender's own test with someone other than the listener, and is their first to that listener about that test.
- No person's change delays or cancels a turn that the bots have coming.
- Nobody opens a game while they host 20 unfinished ones, or after finishing 200 in a day. Counting those games is only tested.

**Proved about secrets** (src/secrecy.stet, src/privacy.stet, and the claims in src/main.stet):
- Once the jars are dealt, only two exports can look in them: a game's screen, and a person's list of games. Until a game is over, each sends the same reply or refusal for any two deals in which the viewer's own tests have the same colors. So neither gives away a strength, or another test's color. The deal saves the strengths in the jars and nowhere else.
- A bot is shown only the colors of its own tests, and no export can ask what a bot was shown. Its moves do depend on those colors, as a person's would, so its reports and its choice of a partner can hint at them.
- The function that makes a game's screen ignores invitations between other players. Someone who isn't in a game doesn't get that screen, its table talk, its countdown or its notes.
- Only seven exports can look inside a conversation: the six for whispers and tips, and the notes on who is quiet. Only a conversation's two players can learn from them what was said in it, or whether anything was. The one exception is the list of tips at the reveal, which shows nothing of what was whispered or read.
- Those seven answer the same for any deal, so they can't show whether a tip is true. What someone else has read makes no difference to their answers either.
- The notes that you see don't change when one player invites another, says no or takes an invitation back, so long as you're neither of them. That leaves out a move by someone who is inviting you, and one that makes a test or a pair or ends the stage. Reading a conversation doesn't count as being heard from.
- **None of this covers timing.** The bots' pace and the page's traffic are only tested, and "What timing can still show" has the rest.

**Proved about what's accepted** (src/moves.stet, src/pace.stet, src/lobby.stet, src/deal.stet, src/talk.stet, src/whispers.stet and src/tips.stet):
- A player can invite any other while both are free, and accept an open invitation. They can say no or take an invitation back, and then it can't be accepted.
- A tester's first report of a test is accepted in any color until the reveal, and is saved as they gave it.
- The last player's Ready ends the stage. Any player can end one after ten minutes. The host can always end a round. A host with no seat can always end the pairing off, and one who plays can always give a last call and end it 60 seconds later.
- Inviting, answering, taking back or reporting never ends a stage for a person who wasn't ready, unless they've paired off for good.
- Anyone who is signed in and has the code can sit down while there's room, and the host's deal is saved if the table is as they saw it.
- When Play again works, it leads to a game of the host's that isn't over, and the old game links to it.
- From the deal on, a person with a seat can whisper to any other. A tip that the rules above allow is accepted in any color. Each is saved as it was given, and whispering, tipping and reading change nothing but that one conversation.
- Being quiet makes no difference to whether a move is accepted, to who may end a stage, or to the screen that a bot goes by. A line of talk changes nothing in a game but the times at which its players were heard from.
- These are about calls that don't panic, that is, stop on an internal error. The functions in src/mixing.stet that invite, accept and report are proved never to.

**Proved about the screen that the server sends** (src/board.stet, src/disclosure.stet, src/results.stet, src/scoring.stet and src/quiet.stet):
- Every player and the host always get it. At the pairing off, it says whether there's been a last call. It lists every test and what its testers reported. Both testers see the color, which is pink below zero, purple at zero and green above. At the reveal everyone sees every color, and every strength as it was dealt.
- It offers the game's rematch just while that still exists, under the same host.
- The reveal lists each pair who chose each other, the rest paired in the order they sat down, and no others. Nobody is in two pairs, and at most one player is in none.
- A pair's total is the sum of its two jars, and it wins just if no other pair is closer to zero.
- A quiet note is only sent in a round or the pairing off, about another person who hasn't said that they're ready. It says at least two minutes, and never more than have passed since the table last heard from them. Keeping track of when that was is only tested.

**Checked whenever a game changes:** that nobody is in two tests in one round, or two chosen pairs (src/game.stet). It's also proved that inviting and accepting never break that.

**Only tested:**
- That no other reply or refusal gives an invitation away, and that strangers are kept out of the other exports.
- That no other export gives away that a conversation exists. The proofs only keep them from looking inside one.
- That a line of table talk is accepted, and shown to the table in order.
- That two players are shown their whole conversation in order, their unread counts, and that the reveal lists every tip. src/model.tests checks these too.
- The seats on a game's screen, the seconds that are left of a last call, places after the first, a person's list of games, that a new test clears its testers' readiness, and that the last pair to choose ends the game. src/model.tests compares these with a plain model, on generated games.
- What starts a quiet player's count again, that each note which is due is sent with the right minutes, and that a final pair has none. src/model.tests checks these too. No scene can give a device a wrong clock, but the notes never read it.
- That the deal is even, that the host can ask for one with as few as 4 players or as many as 12, that there are four rounds, that the message which goes is the oldest, and that someone under the limits can open a game.
- The bots' choices and how often they fib, that they never hold up a game, and that nobody can keep them too busy to answer others.
- That the bots get ready, answer and pair off as soon for one deal as for another. src/bots.tests compares generated deals, to a tenth of a second.
- That nobody can take a bot's name or another person's, even in another case or with extra spaces, and the limit on an account's calls.
- The notebook's odds, and everything that the page shows, such as a last call's banner, that a quiet note moves no button, the names on the map, which tips are marked false, and when a conversation counts as read.
- That what's half typed stays in its own box, through a reload or Back too, and goes at a sign-out. src/typing.tests compares generated visits with a plain model.
- That a right-to-left name leaves what's round it in order. The scenes look for the marks that isolate it, and don't measure what's drawn.
- That other people's whispers, tips, reading and invitations make no difference to when a page gets its replies, during a last call or as a quiet note changes.
- Races, lost replies and restarts.

### What timing can still show
Just watching a page's traffic doesn't show when others move in private. But anyone with an account who times the server, as from a script, can still tell **when something was saved**, in these ways.
- **Following a query that takes the time.** Those are the countdown, the quiet notes and whether one may move on. The server runs a followed query again after every save, and replies if its answer has changed. The page doesn't follow these, but a script can. With a last call in a practice game of its own, it hears of most saves within about 0.01 seconds, for a minute, and can then start another. The other two show a save in the two seconds after their answer changes. So this works at any stage of any game, and needs no seat in it.
- **Timing its own calls.** Saves take turns, so a call may take a little longer while someone else's is being saved. That needs no game at all.
- **Timing a bot in a round.** Any invitation, no or Ready starts the bots' pause of 0.3 seconds, so a bot that answers sooner shows that someone else at that table has just moved. Whispers and tips don't start it.

A save may be a whisper, a tip, reading one, an invitation, a no, a bot's turn or any other change, in any game on the server. None of these says whose it was, whom it was for or what it said. But on a server with one table, a save with nothing to show for it is probably a private move at that table.

The server also does a little more work in a bots' turn that has an invitation in it. That was too little to see in 72 games with 11 bots, where they were ready after 0.30 to 0.32 seconds with or without a purple test.

## Finding your way
- src/game.stet is a game as it's saved, src/mixing.stet has the moves, and src/board.stet is what one person is shown. src/access.stet says who may see and do what.
- src/conversation.stet is two players' whispers and tips as they're saved, and src/whispers.stet and src/tips.stet have their exports.
- src/quiet.stet says who has gone quiet. The times are saved with the game, or for whispers and tips with their conversation.
- site/ is the page, which starts in site/src/app.stet. share/ has what both sides use.
- The .tests files are the tests, and src/party.tests has their helpers.

The page uses Stet's look, dialogs, toasts, tabs, drafts, icons, avatars, relative times and, for the final ranking, extra/data_table. The reports and a person's games are short lists with nothing to sort, so they don't use that table. The sign-in card keeps to the look's segmented buttons in place of widgets/tabs. A last call is the look's alert, since a toast goes away, and it counts from the server's seconds, since a relative time goes by the device's clock. A quiet note is the look's badge, and shows the server's minutes for the same reason.

## Putting it online
Stet's pages are experimental. For a hosting service, run `stet release --verify --target x86_64-linux-gnu` and then `stet deploy docker`, which adds a Dockerfile and out/backup. Ship everything in out/, and give it these settings.
- HOST=0.0.0.0 serves other machines, and PORT is 8080 by default. HOSTS lists the names that people call it by, separated by commas, such as game.example.com. The server refuses any other, apart from an address or a local name such as localhost.
- STET_BEHIND_PROXY=https says that a proxy in front of it handles TLS. With no proxy, as on a local network, set it to `none`. Passwords and cookies then travel unencrypted.
- DATA is the folder that it saves in, which has to be on a disk that lasts. After the first start, set DATA_THERE=1, so that it won't start empty if that disk is missing. Back it up with `out/backup --from FOLDER --to NEW_FOLDER`, and never with cp.

Anyone can create an account. The server sends no mail and has no admin, so a lost password can't be reset. Whoever can read DATA can read the jars and the whispers. Finished games are kept for good with their conversations, in memory as well as on disk.

The game is for friends, and has two limits that matter if strangers can reach it.
- **Anyone may create any number of accounts,** up to 600 an hour from one address, and every other limit is for one account. Each can add about 60 MB of finished games a day by itself, and try 40 codes a second. A full table's 66 conversations can hold about 5 MB more, so twelve accounts together can add about 1 GB a day, and more if they have others to host for them. So someone with many can fill the server, or find a table and read its talk, though not its other players' whispers.
- **A name may imitate another with letters that look alike.** Ann with a Cyrillic А is a separate account that looks the same, and could be sent a whisper that's meant for her. The host can remove a double before the deal.
