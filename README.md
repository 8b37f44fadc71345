# The Cheese Cave

A shelf-pushing game for two to five players, in the browser. Friends take turns pushing cheeses onto three racks, which age them at different speeds. A full rack drops its farthest cheese off to market, where it earns up to ten points for being near its best age. Only its owner knows that age.

A host opens a cave and sends a link, and the order of play is drawn at the start. Play live or a turn a day, fill spare seats with computer players, and replay a finished game with every secret showing.

A cheese on a rack shows its **worth**, which is what it would earn if it were sold now, and the scores add those up apart from the points. A worth gives a best age away, so during a game you see just your own, and a rival's only once it's 0 for any best age. A replay shows everyone's.

The draw matters, so a host can choose a **match** in place of one game. It has a game for each player, with new best ages each time, and whoever went first goes last in the next. Between games there's a break, which ends when everyone has pressed Ready or is away, or else after one turn's time. The highest total wins, and games won settle a tie. Each game goes in the players' records as it ends, and the match after its last sale.

    stet run --watch       # serves it at http://127.0.0.1:8081, with no settings
    stet test --scripts    # runs the tests, which need Node 22.15 or later, Chromium and Python 3
    stet prove             # proves the claims

Create an account with any address. `stet run` prints the code that it would mail you. Then press **Play the computer** to try a game alone. A built server needs mail settings before anyone can join (see below), or `SMTP=log` to print its mail.

## What's proved
These hold for every input, as long as Stet's store and random numbers work as they say, and the server has room to save. They're about the server, and the sums that the page uses. What the page puts into those sums and shows on the screen is only tested, and so is that no request crashes.

- **Scoring.** A sale earns ten points minus the difference between the two ages, and never less than zero. A player's score is the sum of their own cheeses' sales, whoever pushed them out. Places and standings follow the scores, and a person's record has their own score and place.
- **Worth.** A cheese's worth is exactly what its owner gains if the next push sells it. To someone who doesn't know its best age, it has a worth only once that's 0 for any best age. A crate has none. A player's "on the racks" adds up all their cheeses there, and is left out if they have none or a worth is unknown. Worth never counts in a score, a match's total, a place or a record.
- **The order.** A game starts with exactly the players who were waiting, each once. One random draw shuffles them, and has nothing to do with any best age. That the draw is fair is only tested.
- **The deal.** Each player gets a hand of the chosen size. Every cheese, in every game of a match, has its best age drawn separately, from 3 to 12. That's saved as its owner's secret, and nowhere else.
- **A push** puts its piece on the near end of one rack, and drops the farthest only if that rack was full. The racks age by one, two and three steps when a round ends, and at no other time. No cheese is lost, copied or sold twice. A player can push any cheese in their hand onto any rack, and no other cheese. A crate needs an empty hand, and a rack that has a cheese.
- **A game ends.** Until the last cheese is sold, the player whose turn it is has a move, and each push brings the end nearer.
- **A match's order.** In each later game, the player who went first goes last and the others move up. Each player has each place in the order exactly once.
- **A match's games** are played in order, from the first to one for each player. Each begins with empty racks and full hands, only once the last is over, and a finished one never changes. From its start to its last sale, a match always has a deadline. When the server acts on one, it plays a turn or begins the next game. That it does act is only tested.
- **A break** ends as soon as every person is ready or away, and otherwise not until one turn's time after the last sale. The next game's first player gets their full time. A player can press Ready during a break, for that break alone. Nobody else can press it for them, and it's never taken back.
- **A match's result.** A total is the sum of the player's own cheeses' sales in its games. Places go by total and then by games won, where a shared first place is a win. A match in a person's record has their own total and place.
- **A started game** only changes by one legal push at a time, even through code that's added later. A sale uses the best age that was dealt for that game, and a best age never changes. The game keeps its players and their order, and can't be deleted.
- **Turns.** The server accepts a push exactly when it's legal, comes from the player whose turn it is, and names the current game and turn. It saves that very move, so the same push can't be accepted twice. A push that the player didn't send is marked as the computer's.
- **Time.** The computer never plays for a person who isn't away until their full 2 minutes, day or week has passed, by the server's clock. Time while the server is down counts too. Nobody else can say that a person is away, or back.
- **Seats.** Only the host can start or close a cave, add a computer player or remove someone else. A game only starts if its players are still those that the host asked to start with. The host is listed first until the start, and is always the person who opened the cave. A person is only seated by their own request, and never twice. Joining by a code only works if it's the cave's current one. That someone who is removed can't come back with their old code is only tested.
- **A rematch** isn't replaced while it's waiting. A request for it is either refused or seats the asker there, and never gives a seat to someone whom it lists as removed. A cave lists everyone whom its host has put out of a seat, and never forgets one. Removals from before there was such a list are only tested, and so is that the other players do get in.
- **A day's games.** No cave is opened by someone who is found to have finished 500 games in the last 24 hours. Counting them is only tested.
- **Strangers.** Asking to see a cave without a seat in it gets the same answer as for one that doesn't exist. A person's list of unfinished caves has none that they aren't in. An invitation shows that a game or a match has started, and nothing about how it's going.
- **Secrets.** Until a cheese is sold, only its owner is told its best age, and not before its game starts. Apart from the moves that players choose, nothing else that you're shown of a cave, your list of caves, an invitation or your record depends on it. A push reveals just the best age of the cheese that it sells, and a refused push reveals none.
- **The computer's moves** don't depend on any person's best ages, even when it plays for them. A computer player does go by whether each of its own cheeses is early (3 to 7) or late (8 to 12). A rival can work that much out from its moves, and no more.

### Where the proofs stop
- A person's own moves can hint at their best ages.
- All of a match's best ages are drawn and saved when it starts, and a later game's stay hidden until it begins.
- The proofs about secrets say nothing of how long a reply takes or how large it looks on the network, and whoever can read the server's data folder can read every best age.
- They cover the five queries about caves that there are today, pushes and the computer's turns. The compiler stops other code from reading a best age, indexing it, making up a row to compare it with, or trying out a push or a turn, even in src/turns.stet. Outside src/state.stet, it stops code from getting at the saved rows at all, so two can't be compared.
- **Still permitted:** new code in src/state.stet could compare two rows, or hand them out. Only src/secrecy.tests would notice, and only if that shows in a reply in its one game or its one match. The functions that src/main.stet lists may read best ages, and are held only by their proofs. So give a new export its own proof.
- The server also checks its rules about saved games whenever it saves. Neither that nor the proofs cover what another release saved.

## What's only tested
- That every order is equally likely. src/order.tests tries every draw for every size of game, and src/dealing.tests counts the orders of 300 starts. Most other scenes fix the draw, so that they know whose turn it is.
- That games from before there were draws or matches are unchanged, and that an older rematch still keeps out whoever was removed from it, on data which those releases saved.
- That no other export, even a new one, tells a rival or an admin about an unsold best age. src/secrecy.tests plays a game twice with one age changed, and compares their replies from every route but the push that would sell it. It does the same for a match in its first break, with the next game's ages changed. test/known_leaks.py adds a comparison or a trial push to a copy of the code, and expects the compiler to refuse each.
- That the computer does move once a turn is due, goes by its hints, and beats random play.
- That a break does end when its time is up, even after an outage. src/breaks.tests also compares a match with a plain model, on generated actions.
- That a player is shown all of their own best ages and caves, and the rest of their record, including that it lists every game and match.
- The rest of how invitations and rematches work, what each refusal in the lobby is, and the limit of 20 caves. src/caves.tests compares the server with a plain model, on generated actions.
- That an invitation can't be guessed, and that the other routes show a stranger or an admin nothing of a cave.
- Races, lost replies and crashes, including a push that races the computer. Two searches send generated requests, and one of them plays on to a rematch. Neither gets to set a password by a mailed link, or to withdraw an invitation to the site, so those have only plain tests.
- Accounts, and everything that the page shows and sends, including which turn and which players it says that the person saw. That covers the worths in a game and in a replay, a match's table, the badges and a phone's layout, each screen's title and the mark on Caves, what's typed in the invitation box, a device whose clock is wrong or jumps, and names that are long or read from right to left. That a shown name has no direction controls is also checked on every call.
- That nothing covers an age, on screens from 195 pixels wide. test/large_text.py enlarges the text in Chromium, and test/device_clock.py changes the device's clock there. The compiler also stops the page from reading the device's time of day, except to say how long ago a game ended.
- test/largest_game.py plays a five-player game and a five-player match through the built server, and checks each sale. test/busiest_day.py plays 500 games in a row, and a match that runs into both limits.

## Where things are
- share/ has the game itself, in game.stet, rack.stet and cheese.stet, and a match's scoring in tally.stet. The server and the page both use it. Only the page uses worth.stet, so no worth is sent or saved. progress.stet has the proofs that a game ends, and those about a match's order.
- src/ is the server. state.stet and cave_rules.stet have the saved data and its rules, cave.stet and breaks.stet take a match from game to game, access.stet says who may see and do what, and secrecy.stet has the proofs about secrets.
- site/ is the page, which starts in site/src/app.stet. It uses Stet's look, data tables, dialogs, tabs, toasts and tooltips. It leaves out extra/sortable, which lets a row be dropped anywhere in a list, since a cheese can only go on a rack's near end.
- NOTES.md has the rules that must hold, and what was decided where the brief is silent.
- Anyone can create an account. Admins give roles at /people, and can demote or disable each other. Staff can invite members and disable them.

## Putting it online
Stet's pages are experimental. After a change to the saved types, run `stet accept` before a release. Back up the data before the first release that has matches, and before the first that lists who was removed from a cave, since earlier ones can't open it afterwards.

For a hosting service, run `stet release --verify --target x86_64-linux-gnu` and then `stet deploy docker`, which adds a Dockerfile and out/backup. Ship everything in out/, and give it these settings. `stet doc DEPLOY BACKUPS` has the rest.
- HOST=0.0.0.0 serves other machines, and PORT is 8080 by default. HOSTS lists the names that people call it by, separated by commas, such as notes.example.com or a router's nas.lan or nas.fritz.box. The server refuses any other, apart from an address or a local name such as localhost.
- STET_BEHIND_PROXY=https says that a proxy in front of it handles TLS. With no proxy, as on a local network, set it to `none`. Passwords and cookies then travel unencrypted.
- DATA is the folder that it saves in, which has to be on a disk that lasts. After the first start, set DATA_THERE=1, so that it won't start empty if that disk is missing. Back it up with `out/backup --from FOLDER --to NEW_FOLDER`, and never with cp.
- Finished games are kept in memory for good, at a few KB each. An account can add about 500 a day, and anyone can create one, so watch the memory that it uses. Near STET_MEMORY, the server refuses changes that add data.
- ADMIN_EMAIL and ADMIN_PASSWORD add an admin. Use an address that's yours, since its mail can reset the password. If no admin can sign in, a new address adds another.
- SMTP is the mail relay's HOST:PORT, and SMTP_LOGIN is user:password@HOST if it needs a login. MAIL_FROM is the sender's address, and SITE_URL is where a mail's links lead.
