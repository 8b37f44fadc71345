# Notes

## Rules that must always hold

### The game
- Nobody but its owner can find out a cheese's best age until it's sold. That includes the host, the site's staff and the computer players.
- A move that the computer makes for a person says nothing about their best ages. A computer player's moves never narrow one of its own to fewer than five ages.
- A cheese's best age never changes once it's dealt.
- A cheese leaves a rack only when a push drops it off the far end of that rack, and only if the rack was full.
- No cheese is lost, copied or sold twice.
- A sale earns the cheese's owner ten points minus the difference between its age and its best age, and never less than zero.
- A worth that's shown is exactly what that cheese would earn if the next push sold it. It's only shown to someone who could work it out from what they may already see.
- Worth is never counted in a score, a match's total, a place or a record.
- At the end of each round, the cheeses on the three racks age by one, two and three steps. They age at no other time.
- Players push in turn, once each, and only from their own hand. Nobody else can push for them, apart from the computer when they're away or out of time.
- The time left that's shown, for a turn or a break, is the server's, whatever the device's clock does.
- A push is never made twice, or on a board that the player hasn't seen.
- Until the game is over, the player whose turn it is has a move.
- A person only gets a seat by asking for it, and never has two in one cave.
- Nothing that's typed in the invitation box breaks the page, and only a cave's current code shows its invitation.
- Someone who is removed from a waiting rematch can't get back in without its new invitation, or draw the others away from it.
- A game has exactly the players that its host was shown, each once.
- The server draws the order of play at the start. Every order is equally likely, and it says nothing about any best age. Nobody can choose it, learn it before the start, or have it drawn again.
- Whatever the order, a player's hand, best ages, turns and points are their own.
- Once a game has started, its players and their order stay the same, and it can't be deleted.

### A match
- Every rule of a game holds in each game of a match. Its players and settings are fixed at the start, and its order is drawn just once.
- It has one game for each player, and each player has each place in the order exactly once.
- A player's total is the sum of their own cheeses' sales in its games.
- It always goes on to its end. No game is skipped, dealt twice, or started early while a person is neither ready nor away. No limit holds it up.
- Only a person can say that they're ready. That can't be taken back, and counts only for the break in which they pressed it.
- Nobody sees even their own best ages before their game starts, and no game reveals anything about another's.
- A finished game never changes.

### Who may see and do what
- **A visitor** can read how to play, create an account and sign in.
- **Anyone who is signed in** can open a cave. With a cave's invitation, they can see its name, its settings and who is in it, and take a free seat before it starts. Without one, they can't tell that it exists.
- **A player** sees their cave's racks, turns, sales and scores, and their own best ages. They can pass on the invitation, leave before the start, push on their turn, press Ready in a break, open any finished game of their match, and have the computer play for them while they're away.
- **The host** is the player who opened the cave, wherever they're drawn. Only they can add a computer player, remove a player, close the cave or start the game. After the start, they're a player like any other.
- **Staff and admins** look after accounts. They have no more rights in a cave than anyone else.

## Other rules
- A cave seats two to five players. Each rack holds one more piece than there are players.
- A hand has 4, 6 or 8 cheeses, all dealt at the start. A turn's limit is 2 minutes, 1 day or 1 week.
- The server draws each best age at random, from 3 to 12. A cheese's name says nothing about it, and nor do the other cheeses.
- Computer players are in the draw for the order. A rematch and a practice game each have a draw of their own. A game that was started before there were draws keeps its order.
- A round ends after the last player in the order has pushed. The first gets their full time from the start.
- Before the start, players are listed as they joined, with the host first. From then on they're listed as they were drawn, on an invitation too. A game's scores and journal follow that game's own order, which the journal gives at its top, above the newest turn.
- A cheese that's sold by a round's last push is sold before that round's ageing.
- A cheese on a rack shows its worth, and a player's line in the scores has the total of theirs, if they have any there. Crates and cheeses in the hand show none. A replay shows everyone's as they stood at each turn.
- A worth would give a best age away, so during a game a rival's cheese shows none until age 22, from when it's worth 0 whatever its best age. A rival's line has a total only if all their cheeses on the racks are that old.
- Crates end the game. Once the hands are empty, the players go on taking turns until the last cheese is sold.
- A crate can only be pushed once the player's hand is empty, and onto a rack that still has a cheese. It earns nothing.
- Equal scores share a place, and a shared first place counts as a win.
- When a turn's time runs out, the computer plays that one turn. It isn't told the best ages of a person whom it plays for.
- A computer player is told only whether each of its own cheeses is early (3 to 7) or late (8 to 12). A rival may work that much out from its moves, and no more.
- The computer takes two seconds over a turn. After an outage, it plays just the turn that's overdue, and the next player gets their full time.
- The time left isn't shown until the server has told the page the time. Setting the device's clock makes no difference to it. After the device has slept, it's right again within five seconds, if the server can be reached.
- A push that arrives after the time limit still counts if the computer hasn't moved yet.
- A screen's title begins with "Your turn" when it's your turn in any cave, and with "Ready?" when any match is waiting for your Ready. A cave's own title speaks for that cave alone. A tab that's in the background checks every ten seconds, or as often as its browser allows.
- Whenever a cave needs you, the Caves link has a mark, and a screen reader calls it "Caves (you're needed)". The screens that have no such link say nothing: those for signing in, for a forgotten password and for an address that doesn't exist.
- A visitor's tab on the rules is titled "How to play".
- Each player in a cave has a color, and a badge with a symbol that nobody else there has. Both are theirs from the start to the cave's last sale.
- Every age shows whole, on the racks and at the market, on a screen as narrow as 195 pixels, and on one of 390 with text at up to 200%. The racks and their badges shrink to fit, and the page doesn't scroll sideways.
- The scores, the standings and a match's table mark the reader with "(you)". The table of sales has the badges of each cheese's owner and of who pushed it out.
- A full waiting room says so, and shows its invitation again when a seat is free.
- A person's name is shown without any invisible characters that would change the direction of the text after it.
- Nobody can be in more than 20 caves that are waiting or being played. A match is one of them until its last sale.
- Finished games are kept for good, and anyone may sign up. README.md warns about the memory that this takes.
- Someone who has finished 500 games in the last 24 hours can't open a cave or host a rematch, but can join one. Each game of a match counts from when it ends.
- The host can't leave a cave, but can close it before the start.
- The invitation box takes a code in either case, with hyphens, spaces or nothing between its groups. It takes a link with or without a final slash, and ignores anything from a "?" or "#" on. Anything else gets a sentence at the box. Twelve letters or digits that aren't a cave's code get "That invitation doesn't work."
- Removing a person changes the cave's invitation, and the old one stops working for everyone.
- The first player to ask for a rematch hosts it, with the same settings and computer players. While it's waiting, the others who ask join it, and are refused if it's full. Once it has started or closed, the next to ask opens another.
- Someone who was removed from a waiting rematch and asks for it is told so, and no cave is opened. Its new invitation seats them, and asking then takes them to that seat. If they leave it, they need the invitation again. A removal counts even if they had just left.
- Earlier releases didn't record who was removed. So a waiting rematch that had a removal then takes nobody without its invitation, and says so.
- A rematch's waiting room lists its computer players after the host, as Pip, Nibbles, Crumb and Squeak, however the last game was drawn.

### Matches
- A cave holds one game unless its host chooses a match. Caves from before there were matches hold one game.
- For each later game, the player who went first goes last, and the others move up.
- Each game starts with empty racks and best ages of its own. The server draws them all when the match starts, and keeps each game's hidden until it begins.
- A break ends as soon as every person is ready or away, or else one turn's time after the last sale. The next game's first player gets their full time from when it really starts.
- Being away lasts from game to game. Someone who comes back during a break is waited for, unless they've pressed Ready.
- A Ready that arrives outside its own break is refused, and so is a push that was meant for another game.
- Places go by total, and then by games won. Players who are still equal share a place, and a shared first place counts as a win, of a game or of a match.
- A page that's showing a break moves on to the next game. One on which a finished game was opened stays there, and says when the player is needed.
- A match is one card on the home screen, even once it's over. The record has each game as it ends, and the match after its last sale.
- Play again is only offered after the last game, and opens another match.
