# Pink, Purple or Green

A pairing game for 4 to 12 friends, each on their own phone or computer. Everyone is dealt a jar with a hidden strength, from a sour acid to a base. For four rounds, pairs agree to mix samples in cabbage juice, see the color in private, and tell the table the truth or a fib. Then everyone pairs off, and the pair closest to neutral wins.

Players get a private notebook with the odds for their own jar, a map of who said what, and a chat. The reveal shows every jar and every fib. Bots can fill a table, so you can try it alone: create an account, set up a table, and add three.

    stet run --watch    # serves it at http://127.0.0.1:8081, with no settings and no data
    stet prove          # proves the claims
    stet test --scripts # runs the tests, which need Node 22.15 or later, Chromium and Python 3

NOTES.md has the rules in full, and what was decided where SPEC.md is silent.

## What's proved, and what's tested

**Proved for every change that the server can save,** whether a person or a bot makes it (src/state.stet and src/fair_play.stet):
- A test or a chosen pair needs both players' consent, given for that partner and that stage. The server gives a bot's.
- Nobody invites, declines, reports or talks in someone else's name, and a player reports only their own tests.
- A jar never changes once it's dealt, and a test, a chosen pair or a report is never changed or taken back. A host can still call off a whole game before the reveal.
- No stage is skipped or played twice. Only the host deals, and nobody comes or goes after that.

**Proved for the function that decides.** That the rest of the app calls it and shows its answer is only tested.
- Until a game is over, what the server sends for its screen is the same for any two deals in which the viewer's own tests have the same colors (src/secrecy.stet). So it gives away no strength, and no other test's color.
- Both testers see their test's color, which is pink below zero, purple at zero and green above (src/sight.stet).
- A player can invite any other while both are free, and an open invitation between two free players can be accepted. Neither move ever puts someone in two tests in one round, or in two chosen pairs (src/mixing.stet). That limit is also checked whenever a game changes.
- A final pair's total is the sum of its two jars, and it wins just if no other pair is closer to zero (src/results.stet).

The compiler also checks that only two functions, both in src/access.stet, can open the table of jars.

**Only tested:**
- That no other query or refusal gives a secret away, that invitations stay private, and that strangers are kept out.
- That the deal is even, how those who are left over are paired, and when a stage ends.
- The bots' choices, the notebook's odds, and everything that the page shows.
- Races, lost replies and restarts.

## Finding your way
- src/game.stet is a game as it's saved, src/mixing.stet has the moves, and src/board.stet is what one person is shown. src/access.stet says who may see and do what.
- site/ is the page, which starts in site/src/app.stet. share/ has what both sides use.
- The .tests files are the tests, and src/party.tests has their helpers.

The page uses Stet's look, dialogs, toasts, icons, avatars, relative times and, for the final ranking, extra/data_table. The reports and a person's games are short lists with nothing to sort, so they don't use that table. The sign-in card keeps to the look's segmented buttons in place of widgets/tabs.

## Putting it online
Stet's pages are experimental. For a hosting service, run `stet release --verify --target x86_64-linux-gnu` and then `stet deploy docker`, which adds a Dockerfile and out/backup. Ship everything in out/, and give it these settings.
- HOST=0.0.0.0 serves other machines, and PORT is 8080 by default. HOSTS lists the names that people call it by, separated by commas, such as game.example.com. The server refuses any other, apart from an address or a local name such as localhost.
- STET_BEHIND_PROXY=https says that a proxy in front of it handles TLS. With no proxy, as on a local network, set it to `none`. Passwords and cookies then travel unencrypted.
- DATA is the folder that it saves in, which has to be on a disk that lasts. After the first start, set DATA_THERE=1, so that it won't start empty if that disk is missing. Back it up with `out/backup --from FOLDER --to NEW_FOLDER`, and never with cp.

Anyone can create an account. The server sends no mail and has no admin, so a lost password can't be reset. Whoever can read DATA can read the jars. Finished games are kept for good, in memory as well as on disk.
