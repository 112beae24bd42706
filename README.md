# Pink, Purple or Green

This is a bluffing game for 4 to 12 friends, each on their own phone or computer. Everyone is dealt a jar with a hidden strength, from a sour acid to a base, and looks for the player who cancels them out. For four rounds, pairs agree to test their mixture in cabbage juice. Only those two see the color, and they may tell the table the truth or a fib. Players can also talk, whisper, and tip each other off about their tests. Then everyone pairs off, and the pair closest to neutral wins.

## Play a first game
Bots can fill a table, so you can try it alone. With Stet installed, run this in the project's folder. It needs no settings.

    stet run --watch

1. Open http://127.0.0.1:8081. Type `Ann` for a name and `a-password` for a password, and press **Create my account**.
2. Press **Set up a table**, then **Add a bot** three times, and then **Deal the jars**.
3. Press **Invite to test** on Bunsen's card. The tube turns pink if your two jars total below zero, green if they're above, and purple if they cancel out.
4. Tell the table a color if you like, and press **Ready for round 2**.
5. Play three more rounds in the same way, with any bot. Your notebook works out the odds for your own jar.
6. Choose a free bot with **Invite to pair off**, or **Accept and pair** if it has asked you, and confirm with **Pair off**. The reveal shows who won, every jar and every fib.

To play with friends, [put it online](#putting-it-online), set up a table and send them its link. NOTES.md has the rules in full.

## What's proved, and what's only tested
A proof covers every game that could be played, and a test covers the ones that it tries. The proofs trust Stet's libraries, such as the store and the sign-in, and stop at what the server sends. **Everything that the page does is only tested,** and so are races, lost replies, restarts and any rule that isn't called proved here.

### Nobody can cheat
These are proved of every change that the server can save, whether a person or a bot makes it.
- Nobody hosts, sits down, moves, talks, whispers or tips in someone else's name.
- A test or a chosen pair needs both players' consent, for that partner and that stage. An invitation stands until one of its two ends it or mixes, or the stage ends.
- Only the host deals. There are then 4 to 12 players with a jar each, and neither the seats nor the jars change.
- A player reports only their own tests, each once, and tips each listener at most once about each.
- No test, chosen pair, report or tip is changed or taken back, though the host can call off a whole game before the reveal. Talk and whispers are never edited, and go only with their game or to make room.

That nobody is in two tests in one round, or two chosen pairs, is checked whenever a game changes. It's only tested that the deal is even, and that nobody can take another person's name or a bot's.

### Secrets stay secret
- It's proved that until the reveal, a game's screen and a person's list of games give away no strength, and no color but those of the viewer's own tests. No other call can look in the jars once they're dealt.
- It's proved that only its two players can learn what a conversation holds, apart from its tips at the reveal. Nothing there shows whether a tip is true, or what the other has read.
- It's proved that a game's screen is made without regard to invitations between other players. Nor do those change who is shown as quiet, unless the move makes a test or a pair, ends the stage, or comes from someone who is inviting you.
- It's proved that a bot is shown only its own tests' colors. Its reports and its choice of partner can hint at them, as a person's would.
- It's proved that someone who isn't in a game gets neither its screen nor its table talk.

It's only tested that no other reply gives away an invitation, or that a conversation exists, and that strangers are kept out of the other calls. **No proof covers timing.** The tests check that the bots move as soon for one deal as for another, and that others' private moves don't change when a page gets its replies. [Timing can still show](#what-timing-can-still-show) a little.

### You get your turn
- It's proved that no stage is skipped or played twice. One ends only when everyone is ready, when the host ends it, or when a player does after ten minutes, and each of those works. For this, all the bots count as one player.
- It's proved that in the pairing off's first ten minutes, a host who plays can cut it short only from 60 seconds after a last call.
- It's proved that an invitation, an answer, a report, a whisper or a tip that the rules allow is accepted and saved as it was given, unless the server stops on an internal error. Whispers and tips change nothing in the play, and being quiet costs nobody a move.
- It's proved that nobody can put off a turn that the bots have coming.

It's only tested that there are four rounds, that a new test clears its testers' readiness, and that the last pair to choose ends the game. So are the bots' choices, and that they never hold up a game.

### What you're shown is true
- It's proved that the server lists every test with its reports, and gives both testers the right color. At the reveal, it gives everyone every color and every strength as it was dealt.
- It's proved that the reveal lists the pairs who chose each other, and the rest paired in the order they sat down. A pair wins just if no other is closer to zero.
- It's proved that a rematch is offered just while it exists, and that the server never calls a player quiet for longer than the table has gone without hearing from them.

The seats, the places after the first, the seconds of a last call, what ends a player's quiet, the lines of a conversation, the unread counts and the lists of tips and games are only tested, against a plain model on generated games. The table talk, the notebook's odds and the keeping of half-typed words have tests of their own.

## Working on it
    stet prove           # proves the claims
    stet test --scripts  # runs the tests, which need Node 22.15 or later, Chromium and Python 3

The server is in src/, the page is in site/, and share/ has what both use. AGENTS.md says where things are, and what to keep in mind when you change them.

The page uses Stet's look, dialogs, toasts, tabs, drafts, icons, avatars, relative times and, for the final ranking, extra/data_table. The other lists are short and have nothing to sort, so they don't use that table. The sign-in card uses the look's segmented buttons in place of tabs. A last call is an alert, since a toast goes away. It and the quiet notes count by the server's clock, since a relative time goes by the device's.

## Putting it online
Stet's pages are experimental. For a hosting service, run `stet release --verify --target x86_64-linux-gnu` and then `stet deploy docker`, which adds a Dockerfile and out/backup. Ship everything in out/, and give it these settings.
- HOST=0.0.0.0 serves other machines, and PORT is 8080 by default. HOSTS lists the names that people call it by, separated by commas, such as game.example.com. The server refuses any other, apart from an address or a local name such as localhost.
- STET_BEHIND_PROXY=https says that a proxy in front of it handles TLS. With no proxy, as on a local network, set it to `none`. Passwords and cookies then travel unencrypted.
- DATA is the folder that it saves in, which has to be on a disk that lasts. After the first start, set DATA_THERE=1, so that it won't start empty if that disk is missing. Back it up with `out/backup --from FOLDER --to NEW_FOLDER`, and never with cp.

The server sends no mail and has no admin, so a lost password can't be reset. Whoever can read DATA can read the jars and the whispers. Finished games are kept for good with their conversations, in memory as well as on disk.

## Its limits
The game is for friends. The first two of these matter if strangers can reach it.

### Anyone may create any number of accounts
One address can create 600 an hour, and every other limit is for one account. It's proved that nobody opens a game once they're counted as hosting 20 unfinished ones, or finishing 200 in a day. The counting and the limit on an account's calls are only tested. Each account can still add about 60 MB of finished games a day by itself, and try 40 codes a second. A full table's 66 conversations can hold about 5 MB more, so twelve accounts together can add about 1 GB a day, and more if they have others to host for them. So someone with many can fill the server, or find a table and read its talk, though not its other players' whispers.

### A name may imitate another
Letters that look alike are allowed. Ann with a Cyrillic А is a separate account that looks the same, and could be sent a whisper that's meant for her. The host can remove a double before the deal.

### What timing can still show
Just watching a page's traffic doesn't show when others move in private. But anyone with an account who times the server from a script can tell **when something was saved,** in three ways.
- They can follow a query that takes the time, such as a last call's countdown, which the server runs again after every save. With a practice game of their own, that shows most saves within about 0.01 seconds, at any stage of any game.
- They can time their own calls, which may take a little longer while someone else's is being saved.
- They can time a bot in a round. One that answers in under 0.3 seconds shows that someone else at that table has just invited, answered or got ready.

None of these says whose save it was, whom it was for or what it said. But on a server with one table, a save with nothing to show for it is probably a private move there. A bots' turn that has an invitation in it also takes a little more work, though that was too little to see in 72 games with 11 bots.
