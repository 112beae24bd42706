# Notes

## Rules that must always hold
A line that begins "Today" says how its rule is carried out, and a ticket may change it.

### Who may see and do what
- **A visitor** may read how to play, sign in, and create any number of accounts, since the game is for friends.
- **Anyone who is signed in** may host a game. With a game's code they see who hosts it, how many have sat down and whether there's room, and may take a seat until the deal. They see nothing else of it.
- **A player** sees who is at the table, who tested with whom, every report and the table talk. They see the colors of their own tests, and the invitations, whispers and tips that they sent or got. They sit down, invite, answer, report, talk, whisper and tip only in their own name.
- **The host** has a seat unless they give it up before the deal. They may also seat bots and remove players before the deal, deal, move the game on, and call it off at any time before the reveal. The server picks the strengths, and the host sees no secret that a player wouldn't.
- Nobody is in charge of the site, and there are no roles outside a game.

### The game
1. A dealt game has 4 to 12 players, and one jar for each. The seats are in the order that people sat down, and nobody joins or leaves after the deal.
2. A jar never changes once it's dealt, and nobody sees a strength before the end, not even their own.
3. A test needs both players' consent, given for that round. Nobody joins two tests in one round, or ends up in two final pairs.
4. An invitation stands until its sender takes it back or replaces it, its guest says no, either of the two mixes, or the stage ends.
5. A test is pink when the two strengths total below zero, green above zero, and purple at exactly zero.
6. Until the end, only the two who made a test see its color. Who tested with whom is no secret, but an invitation is until it's accepted.
7. A player may report any color for their own test, true or not, or say nothing.
8. A test, a report or a final pair is never changed or taken back.
9. The pair whose total is closest to zero wins, and so does every pair that's equally close. −1 and +1 are equally close.
10. **A rematch** starts with no whispers or tips, and a game never offers one that has been called off.
    - Today, the host opens it after the reveal, with the same bots. The other players are offered a link to it, which goes within five seconds if it's called off. Play again leads to that same game until it's over or called off, and then opens a new one.

### The pace
11. There are exactly four rounds, then the pairing off, then the reveal. No stage is skipped or played twice.
12. Only a player says whether they're ready. A new test clears both testers' readiness, and pairing off counts as being ready.
13. A stage ends when every player is ready. The host may end it early, subject to the last call, and so may any player, the host included, once it has lasted ten minutes. Nothing ends by the clock alone.
14. **The last call.** In the pairing off's first ten minutes, a host who has a seat may end it only from 60 seconds after giving the whole table a last call. Only such a host gives one, and only at that stage. It's never taken back or moved, even by a second one or a restart, and it changes nobody's invitation, readiness or partner.
    - Today, everyone at the table sees it, with the seconds until the host may end the pairing off. Those are fewer than 60 if the ten minutes are up sooner.
15. **The bots' pace.** However often someone moves, the bots still get their turns. How soon a bot moves or gets ready tells nobody what it saw, or whom it has invited.
    - Today, the table sees them move one at a time in a round. At the pairing off they all move at once, on a beat of 0.3 seconds, so they're all ready by the first.

### Whispers and tips
16. They pass only between two people who have seats, from the deal on, and go with a game that's called off. Bots, and a host with no seat, neither send nor get them.
17. Nobody but its two players learns of a whisper, ever, or of a tip before the reveal. That goes for the host too. Other people's whispers and tips make no difference to when a page gets its replies, and at the pairing off nor do their invitations. README.md says what timing can still show.
18. A whisper has up to 280 characters, isn't blank, and is never edited. Each two people have one conversation in a game, which keeps its last 50 whispers, and never pushes out anything else.
19. Until the reveal, a player may tip anyone but their partner in that test a color for one of their own tests, true or not. There's one tip for each sender, test and listener, and it's never changed, taken back or dropped.
20. Before the reveal, nothing shows a tip's listener whether it's true. At the reveal, everyone at the table sees every tip, and which were false.
21. Nobody is told what someone else has read.
22. Whispering, tipping and reading change nothing in the play: no invitation, readiness, report, pair, clock or bot's turn.

### Quiet notes
23. Being quiet changes nothing in the play. It costs nobody a turn, and gives nobody a right to end a stage sooner.
24. The minutes are the same after a reload or a restart, whatever a device's clock says.
25. A note gives away no secret. An invitation, a no, a whisper or a tip starts its sender's count again only for the player who gets it. Reading counts for nobody.

### Half-typed words
26. After a reload or Back, what someone had half typed in a game is in its own box, or is quoted to them. It's never in another conversation's box, never sent by itself, and never shown to another account. What was sent doesn't come back.
    - Today, it keeps its box and its caret through every stage, whatever arrives, and never carries over into another game. It stays on the device until it's sent or discarded, its typist signs out, or six months pass. Its box says that it was typed earlier, and another tab offers to continue it. If the game has been called off, or the player has lost their seat, it's quoted at the game's link.

## Other rules that a user would notice

### Accounts and tables
- An account is a name of up to 16 characters and a password. No two names are the same, whatever their case. A new name can't be a bot's or You, or have two spaces in a row.
- An account can make 20 calls a second, after a burst of 100.
- One person can host up to 20 unfinished games. Someone who has hosted or played 200 that ended in the last 24 hours can't open another, but can still join one.
- A code is six letters, and its case and spacing don't matter. A player whom the host has removed can sit down again with it.
- The first screen lists every unfinished game that someone is in, and their last 20 finished ones. An older one still opens by its link.

### Playing
- A strength is a whole number from −5 to +5, picked at random, so two jars may be the same and a jar may have no perfect match. A deal always has at least one acid and one base.
- A player has one invitation out at a time. Two who invite each other mix at once, and the same two may test again in a later round.
- A test can be reported at any time until the reveal, once by each tester.
- Those who are still single at the reveal can win too, in the pairs that they're given. With an odd number, the last of them to sit down has no partner and can't win.

### Bots
- A bot sees just what a person would. It tests with whoever asks, and turns to other bots only once every person has tested or is ready. It reports every test. At random, it tells the truth about one purple test in three, and fibs about one other test in five.
- At the pairing off, a bot holds out for a free partner with whom it saw purple, and asks the first such by seat, with bots before people. If it has none, or that one is still free and has said no, it takes whoever asks. What its reports, its no and its choice of partner suggest about its tests is fair to read, as a person's would be.

### Talking
- Table talk is open before, during and after a game. A message has up to 280 characters, and a game keeps its last 200.
- A game's screen always opens on the table talk. A conversation is opened from the talk, or until the reveal from a player's card. Nothing that arrives switches it, and its box always says who will read it.
- A whisper of nothing but spaces is blank, whatever kind of spaces they are.
- A tip is apart from the report, and may differ from it and from tips to others. It's sent from the conversation, after a warning that everyone will see it at the reveal. It shows there, in order, and beside its test, marked as private. "Someone fibs", the map and the notebook's odds ignore tips, and "The fibs" counts them apart from reports.
- A player sees how many whispers and tips from each other player they haven't read, not counting whispers that were dropped. Only having that conversation open in a tab that's showing reads them, so seeing a tip beside its test doesn't. The counts are the same on every device.

### Who has gone quiet
- During the rounds and the pairing off, a card says "Quiet for 2 min" once its player hasn't been heard from in that game for two minutes. It counts whole minutes, rounded down, and from 60 says "Quiet for over an hour". A host with no seat sees the notes too. There's none on a bot's card, on the viewer's own, or for a player who's ready.
- A note comes, counts up and goes within five seconds, with no reload, and moves no button.
- The count starts at the deal. It starts again for the whole table with a report, a line of talk, Ready, "I'm not ready", a last call or anyone's "Don't wait", and for both players with a test. Having the game open, a refused move and anything in another game don't count.
- Taking back an open invitation counts for its guest alone. So does replacing it, so that the guest can't tell which happened.
- A new stage starts the count again for those who were ready, and for the others it runs on. In a game that was saved before there were notes, it starts from the beginning of the stage that the game was then in.

### The screen
- Wherever a name is shown, the words, numbers and other names round it keep their order, even if it's written from right to left. The map shows each name in full, squeezed if it's too wide.
- While a game's tab is in the background, its title keeps up with the stage, any invitation and any last call, as often as the browser allows. If there's no invitation or last call, it says how many whispers and tips are unread.
