# Notes

## Open questions about the spec
Each has been decided for now, as it says here. The first four allow a harm, so they need the owner's answer before a release.

- **May a host who plays cut the pairing off short?** Today they may, and can win by it. A host who has paired at +1 presses "Don't wait", and two players who were about to pair at 0 are paired by seat instead. The alternative is to make a playing host wait ten minutes too, which slows a table where someone has left.
- **May a bot's moves give its colors away?** Today they do. A bot says no at the pairing off only if it saw purple with someone who's still free, which can tell an outsider the color of a test. And when a bot reports purple, it never was. The alternative is for bots to bluff in both at random, which makes them poorer partners.
- **May anyone create any number of accounts?** Today one address can create 600 an hour, and every limit is for one account. Each can add about 60 MB of finished games a day, which are kept for good, and try 40 codes a second. So someone with many can fill the server, or find a table and read its talk. The alternatives are accounts by invitation, deleting old games, and longer codes.
- **May a name imitate another with letters that look alike?** Today it may: Ann with a Cyrillic А is a separate account that looks the same. The host can remove a double before the deal. The alternative is to show a seat number beside each name.
- **Does the host play, and do they know the strengths?** The host has a seat unless they give it up before the deal. The server picks the strengths, so the host knows no more than anyone else.
- **What are the strengths?** Whole numbers from −5 to +5, each picked at random, so two jars may be the same and a jar may have no perfect match. A deal always has at least one acid and one base.
- **Is it a secret who tested with whom?** No. Everyone at the table sees that, as they would in a kitchen. Only the color is private, and so is an invitation until it's accepted.
- **What if someone won't pair off?** Choosing a partner takes both players' consent. Whoever is still single at the reveal is paired off in the order they sat down, so that they can still win. With an odd number, the last of them has no partner and can't win.
- **What about a tie?** Every pair that's equally close to neutral wins. −1 and +1 are equally close.

## Rules that must always hold

### Who may see and do what
- **A visitor** may read how to play, create an account and sign in.
- **Anyone who is signed in** may host a game. With a game's code they see who hosts it, how many have sat down and whether there's room, and may take a seat until the deal. They see nothing else of it.
- **A player** sees who is at the table, who tested with whom, every report and the table talk. They see the colors of their own tests and the invitations that they sent or got. They sit down, invite, answer, report and talk only in their own name. They may move on a game that has stalled.
- **The host** may also seat bots and remove players before the deal, deal, move the game on, and call it off before the reveal. The host sees no secret that a player wouldn't.
- Nobody is in charge of the site, and there are no roles outside a game.

### The game
1. Nobody sees a strength before the end, not even their own.
2. A jar never changes once it's dealt.
3. A test needs both players' consent, given for that round.
4. Nobody joins two tests in one round.
5. A test is pink when the two strengths total below zero, green above zero, and purple at exactly zero.
6. Until the end, only the two who made a test see its color.
7. A player may report any color for their own test, true or not, or say nothing. Nobody reports for anyone else.
8. A test, a report or a final pair is never changed or taken back.
9. There are exactly four rounds, then the pairing off, then the reveal. No stage is skipped or played twice.
10. Nobody ends up in two final pairs.
11. The pair whose total is closest to zero wins.
12. The seats are in the order that people sat down. Nobody joins or leaves once the jars are dealt.
13. A dealt game has 4 to 12 players, and one jar for each.
14. An invitation stands until its sender takes it back or replaces it, its guest says no, either of the two mixes, or the stage ends.
15. Only a player says whether they're ready. A new test clears both testers' readiness, and pairing off counts as being ready.
16. A stage ends when every player is ready. The host may end it early, and so may any player once it has lasted ten minutes. Nothing ends by the clock alone.
17. However often someone moves, the bots still get their turns. Only a bot's no can be kept waiting.

## Other rules that a user would notice
- An account is a name of up to 16 characters and a password. No two names are the same, whatever their case. A new name can't be a bot's or You, or have two spaces in a row. There is no mail, so a lost password can't be reset.
- One person can host up to 20 unfinished games. Someone who has hosted or played 200 that ended in the last 24 hours can't open another, but can still join one.
- An account can make 20 calls a second, after a burst of 100.
- A code is six letters, and its case and spacing don't matter. A player whom the host has removed can sit down again with it.
- A player has one invitation out at a time. Two who invite each other mix at once.
- The same two may test again in a later round.
- A test can be reported at any time until the reveal, once by each tester.
- The host may seat bots, which see just what a person would. A bot tests with whoever asks, and turns to other bots only once every person has tested or is ready. It reports every test, always fibs about purple, and fibs about one other test in five.
- At the pairing off, a bot holds out for a free partner with whom it saw purple, and asks the first such by seat. If it has none, or that one is still free and has said no, it takes whoever asks.
- Table talk is open before, during and after a game. A message has up to 280 characters, and a game keeps its last 200.
- The first screen lists every unfinished game that someone is in, and their last 20 finished ones. An older one still opens by its link.
- After the reveal, the host can open a rematch. It has the same bots, and the other players are offered a link to it. Play again leads to that same game until it's over or called off, and then opens a new one.
- While a game's tab is in the background, its title keeps up with the stage and any invitation, as often as the browser allows.
