# Reviews

## 2027-01-09, at 59ceb54

**No bug found.** Three gaps that README.md or NOTES.md names could hurt a player, and are below for the owner to decide.

### For the owner to decide

1. **A bot's Ready shows the whole table whether it saw purple.**
   - Seat Ann, Bo, Cy, Di and one bot. Bo tests with the bot, and nobody else does. Ann moves on to the pairing off, and Di watches the bot's card.
   - Its Ready badge comes after 0.31 s if that test was pink or green, and after 0.62 s if it was purple, even when the bot reported pink. That held in 9 games of 9 on Di's page in Chromium. In 40 more by calls, with three tests each, the delay always told whether any was purple.
   - So Di can learn that Bo and the bot are a perfect match, and that the bot has invited him. Rule 6 keeps both secret, and NOTES.md calls only a bot's no fair to read. README.md left timing out of what's proved.
2. **A player can tell when others whisper, though not who or what.**
   - Ann gives a last call, and Cy has the game open with his browser's network panel showing. Bo whispers to Di at 7.4, 14.9 and 22.3 s.
   - Cy's page gets a reply about every two seconds, and got one off that beat within 0.01 s of each whisper. Nothing shows on his screen.
   - Rule 22 says that nobody else learns of a whisper, and README.md leaves out when a reply comes. It's a weak sign: any other save on the server would look the same, and one reply came off the beat with no whisper.
3. **The host sees a busy player as quiet.** This is NOTES.md's open question.
   - Cy whispers to Di and sends an invitation to Di or Bo every 25 seconds, and does nothing public.
   - Just after his sixth invitation, Ann's screen said "Quiet for 4 min" on his card, the same as for Ed, who had done nothing. It did so while Di saw no note on Cy.
   - The ticket's aim is that the host doesn't press "Don't wait" on someone in the middle of their turn, and inviting is most of a turn. But counting it for everyone would give the invitation away.

### Small things
- A right-to-left name turns its strength round in "The pairs": علی at +1 is drawn with "(1+)" on the name's left.
- Once the host calls off a rematch, the old game still offers "Join the rematch". It leads to "There's no game with that code. It may have been called off."

### What was tried, and held
All of it was against the built server, by calls and in Chromium.
- **Quiet notes,** for ten real minutes, in a game saved by the build before them: at 320 px, with `Date.now` an hour fast, through a kill and a minute offline, and past a player's "Don't wait" at ten minutes. Notes of an hour or more weren't tried.
- **Races and restarts:** six games of 4 to 12 seats, some with bots, with about 6,900 random moves made at once and two kills in each. No accepted tip or report was lost, nobody tested twice in a round, and every color and place was right.
- **The data:** a second server on the same folder, and a journal cut in half, both refuse to start.
- **Strangers:** twelve calls on someone else's game were refused. Sending 32 codes at a time through the live connection doesn't get round the limit on guesses.
- **The page:** double clicks on Invite, Accept and Ready, typing on while a line is sent over a slow network, a dialog overtaken by a new stage or a withdrawn invitation, Back from a rematch, 230 lines of talk and 60 whispers, and another account signing in after a half-typed whisper.
- **Text:** 34 odd names, and blank, invisible and longest whispers.
