# The Cheese Cave

A shelf-pushing game for two to five players, in the browser. Friends take turns pushing cheeses onto three racks, which age them at different speeds. A full rack drops its farthest cheese off to market, where it earns up to ten points for being near its best age. Only its owner knows that age.

A host opens a cave and sends a link. Play live or a turn a day, fill spare seats with computer players, and replay a finished game with every secret showing.

    stet run --watch       # serves it at http://127.0.0.1:8081, with no settings
    stet test --scripts    # runs the tests, which need Node 22.15 or later, Chromium and Python 3
    stet prove             # proves the claims

Create an account with any address. `stet run` prints the code that it would mail you. Then press **Play the computer** to try a game alone. A built server needs mail settings before anyone can join (see below), or `SMTP=log` to print its mail.

## What's proved
These hold for every input, given that Stet's store works as it says.

- **Scoring.** A sale earns ten points minus the difference between the two ages, and never less than zero. The points go to the cheese's owner.
- **A push** puts its piece on the near end of one rack, and drops the farthest only if that rack was full. The racks age by one, two and three steps when a round ends, and at no other time. No cheese is lost, copied or sold twice. A player can push any cheese in their hand onto any rack, and no other cheese.
- **Every saved change,** including any that's added later, leaves a started game as it was or moves it on by one legal push. A sale uses the best age that was dealt, and a best age never changes. A started game keeps its players and can't be deleted.
- **Turns.** A push is made by the player whose turn it is, or is marked as the computer's once that turn is due. A player who isn't away gets the host's full time limit, and nobody else can mark them as away.
- **The host.** Nobody else can start or close a cave, or add or remove another player.
- **Secrets.** None of the five queries about caves depends on a best age that belongs to someone else, until a sale copies it into the game. A turn copies only the best age of the cheese that it sells. The computer's move doesn't depend on any person's best ages, even when it plays for them. A computer player's move depends only on whether each of its own cheeses is best before 8.

## What's only tested
- The deal: that hands and racks have the right sizes, and that each best age is saved as its player's.
- Crates, that there's always a move, that every game ends, and who comes in which place.
- That a stranger or an admin can't see a cave, and how invitations and rematches work.
- That a push from an old screen is refused, and that one which is sent twice is made once. The tests include races, lost replies and crashes.
- That the computer moves when it should, and beats random play.
- Everything that the page shows. test/largest_game.py also plays a five-player game through the built server, and checks each sale.

Whoever can read the server's data folder can read every best age.

## Where things are
- share/ has the game itself, in game.stet, rack.stet and cheese.stet. The server and the page both use it.
- src/ is the server. state.stet and cave_rules.stet have the saved data and its rules, access.stet says who may see and do what, and secrecy.stet has the proofs about secrets.
- site/ is the page, which starts in site/src/app.stet. It uses Stet's look, data tables, dialogs, tabs, toasts and tooltips. It leaves out extra/sortable, which lets a row be dropped anywhere in a list, since a cheese can only go on a rack's near end.
- NOTES.md has the rules that must hold, and what was decided where the brief is silent.
- Anyone can create an account. Admins give roles at /people, and can demote or disable each other. Staff can invite members and disable them.

## Putting it online
Stet's pages are experimental. After a change to the saved types, run `stet accept` before a release.

For a hosting service, run `stet release --verify --target x86_64-linux-gnu` and then `stet deploy docker`, which adds a Dockerfile and out/backup. Ship everything in out/, and give it these settings. `stet doc DEPLOY BACKUPS` has the rest.
- HOST=0.0.0.0 serves other machines, and PORT is 8080 by default. HOSTS lists the names that people call it by, separated by commas, such as notes.example.com or a router's nas.lan or nas.fritz.box. The server refuses any other, apart from an address or a local name such as localhost.
- STET_BEHIND_PROXY=https says that a proxy in front of it handles TLS. With no proxy, as on a local network, set it to `none`. Passwords and cookies then travel unencrypted.
- DATA is the folder that it saves in, which has to be on a disk that lasts. After the first start, set DATA_THERE=1, so that it won't start empty if that disk is missing. Back it up with `out/backup --from FOLDER --to NEW_FOLDER`, and never with cp.
- ADMIN_EMAIL and ADMIN_PASSWORD add an admin. Use an address that's yours, since its mail can reset the password. If no admin can sign in, a new address adds another.
- SMTP is the mail relay's HOST:PORT, and SMTP_LOGIN is user:password@HOST if it needs a login. MAIL_FROM is the sender's address, and SITE_URL is where a mail's links lead.
