# Reviews

## 2027-01-09, at 59ceb54

**No bug found.** Three gaps that README.md or NOTES.md names could hurt a player, and are below for the owner to decide.

### For the owner to decide

1. **A bot's Ready shows the whole table whether it saw purple.**
   - Seat Ann, Bo, Cy, Di and one bot. Bo tests with the bot, and nobody else does. Ann moves on to the pairing off, and Di watches the bot's card.
   - Its Ready badge comes after 0.31 s if that test was pink or green, and after 0.62 s if it was purple, even when the bot reported pink. That held in 9 games of 9 on Di's page in Chromium. In 40 more by calls, with three tests each, the delay always told whether any was purple.
   - So Di can learn that Bo and the bot are a perfect match, and that the bot has invited him. Rule 6 keeps both secret, and NOTES.md calls only a bot's no fair to read. README.md left timing out of what's proved.
2. **A player can tell when others whisper, though not who or what.**
   - Ann gives a last call, and Cy has the game open with his browser's network panel showing. Bo whispers to Di at 7.4, 14.9 and 22.3 s.
   - Cy's page gets a reply about every two seconds, and got one off that beat within 0.01 s of each whisper. Nothing shows on his screen.
   - Rule 22 says that nobody else learns of a whisper, and README.md leaves out when a reply comes. It's a weak sign: any other save on the server would look the same, and one reply came off the beat with no whisper.
3. **The host sees a busy player as quiet.** This is NOTES.md's open question.
   - Cy whispers to Di and sends an invitation to Di or Bo every 25 seconds, and does nothing public.
   - Just after his sixth invitation, Ann's screen said "Quiet for 4 min" on his card, the same as for Ed, who had done nothing. It did so while Di saw no note on Cy.
   - The ticket's aim is that the host doesn't press "Don't wait" on someone in the middle of their turn, and inviting is most of a turn. But counting it for everyone would give the invitation away.

### Small things
- A right-to-left name turns its strength round in "The pairs": علی at +1 is drawn with "(1+)" on the name's left.
- Once the host calls off a rematch, the old game still offers "Join the rematch". It leads to "There's no game with that code. It may have been called off."

### What was tried, and held
All of it was against the built server, by calls and in Chromium.
- **Quiet notes,** for ten real minutes, in a game saved by the build before them: at 320 px, with `Date.now` an hour fast, through a kill and a minute offline, and past a player's "Don't wait" at ten minutes. Notes of an hour or more weren't tried.
- **Races and restarts:** six games of 4 to 12 seats, some with bots, with about 6,900 random moves made at once and two kills in each. No accepted tip or report was lost, nobody tested twice in a round, and every color and place was right.
- **The data:** a second server on the same folder, and a journal cut in half, both refuse to start.
- **Strangers:** twelve calls on someone else's game were refused. Sending 32 codes at a time through the live connection doesn't get round the limit on guesses.
- **The page:** double clicks on Invite, Accept and Ready, typing on while a line is sent over a slow network, a dialog overtaken by a new stage or a withdrawn invitation, Back from a rematch, 230 lines of talk and 60 whispers, and another account signing in after a half-typed whisper.
- **Text:** 34 odd names, and blank, invisible and longest whispers.

## 2027-01-09, a second look, at 3a50231

**One bug,** a small one that loses typing. The three gaps above are still open, and the second is wider than it says.

### The bug

1. **A reload loses what's half typed in any conversation but the open one, with no notice.**
   - **Input:** deal a game to Ann, Bo, Cy and Di. Bo presses Whisper on Cy's card, and types "pair with me" without sending it. He chooses "The table" in the talk, and reloads the page.
   - **Right answer:** a notice quotes "pair with me". NOTES.md says "What's half typed stays with its own conversation" and "After a reload, a half-typed whisper is quoted in a notice". The words were still in Cy's box just before the reload.
   - **What it did:** there was no notice, and Cy's box was empty. That was so in Chromium at 1280 and 390 px. He does get the notice if Cy's conversation is the open one.
   - It's the same if he opens Di's conversation in place of the table's, or goes to his account and then Back in place of reloading.
   - With "pair with me" typed to Cy and then "not you" to Di, the notice quotes only "not you", so it looks complete.
   - Half-typed table talk is lost in the same way if a whisper's conversation is open. If the table's is open, it's put back in its box.

### For the owner to decide
- **Gap 2 above needs no last call in the game that's being watched.** Cy gave one in a practice game of his own with three bots, and watched that page's traffic. In round 1 of his real game, Bo whispered to Di at 7.4, 14.9, 22.3 and 29.6 s. The practice page got a reply off its two-second beat within 0.01 s of each, and at no other time. So Cy can watch at any stage, a minute for each practice game. It still doesn't say who or what, and any other save would look the same.

### What was tried, and held
This was against the built server, by calls and in Chromium, apart from the notes.
- **Taps and clicks that another player's move overtakes,** 0.1 to 0.6 s after it, at 320 to 768 px. None of 30 made a test or a report that wasn't meant.
- **Failures:** whispers and talk that fail in an outage after their conversation is left, an Accept that arrives a round late, and a game that's called off or revealed under a dialog. Each got a notice, and nothing wrong was saved.
- **Accounts:** a password changed on another device stops an open page from getting whispers, and signing in again keeps its typing. Back after signing out shows no game. Wrong passwords are slowed after five.
- **An upgrade from before last calls and whispers** (7dc7abf), with games in the lobby, a round, the pairing off and the reveal. Screens, talk and lists were unchanged, and the old build then refused the newer data.
- **A release on plain HTTP under a host name,** as on a local network, from joining to the reveal. `stet deploy docker` needs a tool that isn't installed, so out/backup wasn't tried.
- **Limits:** 30 tables opened at once gave 20, and eight Play agains at once gave one game. With 20 games of 12 bots running, another game's bot answered in 0.3 s.
- **The page:** a full table with wide names and 280-character lines, in the dark theme, a hidden tab's title from a round to the reveal, a removed player who sits down again, and mistyped links.
- **Quiet notes** at 59 minutes, an hour and three days, in a scene with a simulated clock.
