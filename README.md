# The Cheese Cave

This is a shelf-pushing game that two to five friends play in the browser, live or a turn a day. They take turns pushing cheeses onto three racks, which age them at different speeds. A full rack drops its farthest cheese off to market, where it earns up to ten points for being near its best age. Only its owner knows that age, so the art is to sell your own on time, and a rival's too soon.

A cheese's **worth** is what it would earn if it were sold now. A **match** has one game for each player, with a break between games, and the highest total wins. Computer players can fill spare seats, and a finished game can be replayed with every secret showing.

## Play a first game
Start the server from this folder. It needs no settings.

    stet run --watch

1. Open http://127.0.0.1:8081, press **Create an account**, fill in the form with any email address, and press **Join**.
2. The server prints the code that it would have mailed you. Enter that, and press **Join** again.
3. Press **Play the computer**. On your turn, pick a cheese from your hand, and press **Push** beside a rack.
4. Once your hand is empty, push crates until the last cheese is sold. The player with the most points wins.

To play with friends, open a cave and send them its link. The page's **How to play** has the rules in full.

You can also try the scoring by itself. This sells a cheese that's best at 8, at three different ages:

    $ stet eval share/cheese.stet 'points(each(5, 8, 20), 8)'
    points(each(5, 8, 20), 8)
        5 => 7
        8 => 10
        20 => 0

## What's proved
`stet prove` shows that these hold for every input. They're about the server, and the sums that the page uses.

- **Scores.** A sale earns its owner ten points minus the difference between the two ages, and never less than zero. Scores, totals, places and the results in a record follow from the sales alone. A cheese's worth is exactly what its owner gains if the next push sells it.
- **The start.** A game starts with just the players whom the host asked for, in an order that one random draw decides. Each gets a full hand, and each best age is drawn separately, from 3 to 12.
- **Pushes.** A push is accepted exactly when it's legal, comes from the player whose turn it is, and names the current game and turn. A game changes in no other way, apart from the computer's legal pushes. The racks age only when a round ends, no cheese is lost or sold twice, and no best age changes.
- **The end.** Until the last cheese is sold, the player whose turn it is has a move, and each push brings the end nearer.
- **Time.** The computer never plays for a person until they say that they're away, or their full time has passed.
- **Matches.** The games are played in order, a finished one never changes, and each player has each place in the order once. A break ends as soon as every person is ready or away, and otherwise not until one turn's time after the last sale. Nobody can press Ready for someone else.
- **Seats.** Only the host can start or close a cave, or remove someone else. A person is seated only by their own request, and never twice, and only a cave's current code works. A waiting rematch isn't replaced, and asking for it never gives a seat to someone whom it lists as removed. Nobody opens a cave once they're found to have finished 500 games in 24 hours.
- **Strangers.** Asking to see a cave without a seat gets the same answer as for one that doesn't exist. An invitation shows that a game has started, and nothing about how it's going.
- **Secrets.** Until a cheese is sold, only its owner is told its best age, and not before its game starts. Someone who doesn't know that age gets a worth only once it's 0 for any best age. The computer's moves never depend on a person's best ages.

### Where the proofs stop
- They assume that Stet's store and random numbers work as they say, and that the server has room to save. Neither they nor the checks at each save cover what another release saved.
- A person's moves can hint at their best ages. A computer player's can show whether one of its own is early (3 to 7) or late (8 to 12), and no more.
- They say nothing of how long a reply takes, or how large it is. Whoever can read the data folder can read every best age, even those of a match's later games, which are all drawn at its start.
- The proofs about secrets cover today's five queries about caves, pushes and the computer's turns, so a new export needs its own. The compiler stops other code from reading a best age, or finding one out by an index, a comparison or a trial push. But the functions that src/main.stet lists may read them, and are held only by their proofs.
- New code in src/state.stet could still compare two secret rows, or hand them out. Only src/secrecy.tests would notice, and only if that showed in a reply in its one game or its one match.

## What's only tested
These have tests but no proof. `stet test --scripts` runs them, and needs Node 22.15 or later, Chromium and Python 3.

- **The page.** The tests check what it shows and sends, and what it puts into the proved sums. They cover titles, the invitation box, narrow screens, large text and a device whose clock is wrong. That a shown name has no direction controls is also checked on every call.
- **Chance.** Every order of play is equally likely, and an invitation can't be guessed.
- **Deadlines.** The computer does move when a turn is due, and a break does end when its time is up, even after an outage. The computer goes by its hints, and beats random play.
- **The lobby.** Someone who is removed can't use their old code, and the other players do get into a rematch. The tests also cover each refusal, the limit of 20 caves and the counting of a day's games.
- **Who sees what.** A player is shown all of their own best ages, caves and record. No other route tells a rival or an admin an unsold best age, or shows a stranger a cave.
- **Old data.** Games from earlier releases still open, and their rematches still keep out whoever was removed.
- **Accounts and failures.** Signing in works, and no request crashes. Races, lost replies and restarts do no harm. The generated requests never get to set a password by a mailed link, or to withdraw an invitation to the site, so those have only plain tests.
- **Size.** The scripts in test/ play a five-player match and 500 games in a row through the built server.

## Where things are
- share/ has the game itself, which the server and the page both use. It starts in game.stet.
- src/ is the server, with the tests that drive it and the page. state.stet and cave_rules.stet have the saved data and its rules, access.stet says who may see and do what, and secrecy.stet has the proofs about secrets.
- site/ is the page, which starts in site/src/app.stet. It uses Stet's look, data tables, dialogs, tabs, toasts and tooltips. It leaves out extra/sortable, which lets a row be dropped anywhere, since a cheese can only go on a rack's near end.
- NOTES.md has the rules that must always hold, and what was decided where SPEC.md is silent.

## Putting it online
Stet's pages are experimental. After a change to the saved types, run `stet accept` before a release. Back up the data before the first release that has matches, and before the first that lists who was removed from a cave, since earlier ones can't open it afterwards.

For a hosting service, run `stet release --verify --target x86_64-linux-gnu` and then `stet deploy docker`, which adds a Dockerfile and out/backup. Ship everything in out/, and give it these settings. `stet doc DEPLOY BACKUPS` has the rest.
- HOST=0.0.0.0 serves other machines, and PORT is 8080 by default. HOSTS lists the names that people call it by, separated by commas, such as cheese.example.com or a router's nas.lan or nas.fritz.box. The server refuses any other, apart from an address or a local name such as localhost.
- STET_BEHIND_PROXY=https says that a proxy in front of it handles TLS. With no proxy, as on a local network, set it to `none`. Passwords and cookies then travel unencrypted.
- DATA is the folder that it saves in, which has to be on a disk that lasts. After the first start, set DATA_THERE=1, so that it won't start empty if that disk is missing. Back it up with `out/backup --from FOLDER --to NEW_FOLDER`, and never with cp.
- SMTP is the mail relay's HOST:PORT, and SMTP_LOGIN is user:password@HOST if it needs a login. MAIL_FROM is the sender's address, and SITE_URL is where a mail's links lead. Nobody can join a built server without these, unless SMTP=log has it print its mail.
- ADMIN_EMAIL and ADMIN_PASSWORD add an admin. Use an address that's yours, since its mail can reset the password. If no admin can sign in, a new address adds another.

Anyone can create an account. Admins give roles at /people, and can demote or disable each other. Staff can invite members and disable them.

Finished games are kept in memory for good, at a few KB each. An account can add about 500 a day, so watch the memory that the server uses. Near STET_MEMORY, it refuses changes that add data.

Time while the server is down counts against the player whose turn it is.
