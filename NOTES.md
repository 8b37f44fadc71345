# Notes

## Rules that must always hold

### The game
- Nobody but its owner can find out a cheese's best age until it's sold. That includes the host, the site's staff and the computer players. A best age never changes once it's dealt.
- A move that the computer makes for a person says nothing about their best ages. A computer player's moves never narrow one of its own to fewer than five ages.
- A cheese leaves a rack only when a push drops it off the far end, and only if the rack was full. No cheese is lost, copied or sold twice.
- A sale earns the cheese's owner ten points minus the difference between its age and its best age, and never less than zero.
- A worth is exactly what that cheese would earn if the next push sold it, and never counts in a score, a total, a place or a record. It's only shown to someone who could work it out. So a player sees their own, a rival's from age 22, when it's 0 for any best age, and everyone's in a replay. Crates and cheeses in the hand have none. The scores add up a player's worths only if they have a cheese on the racks, and all of theirs there show one.
- A round ends after the last player in the order has pushed, and after that push's sale. The cheeses on the three racks then age by one, two and three steps, and at no other time.
- Players push in turn, once each, and only from their own hand. Nobody else can push for them, apart from the computer when they're away or out of time.
- A push is never made twice, or on a board that the player hasn't seen, such as another game's.
- Until the game is over, the player whose turn it is has a move.
- The server draws the order of play at the start of each cave, among people and computer players alike. Every order is equally likely, and says nothing about any best age. Nobody can choose it, learn it early or have it drawn again. Whatever the order, a player's hand, best ages, turns and points are their own.
- A game has exactly the players that its host was shown, each once. Once it has started, they and their order stay the same, and it can't be deleted.
- The time left that's shown, for a turn or a break, is the server's, whatever the device's clock does. It isn't shown until the server has told the page the time. After the device has slept, it's right again within five seconds, if the server can be reached.

### A match
- Every rule of a game holds in each game of a match. Its players and settings are fixed at the start.
- It has one game for each player, and its order is drawn just once. In each later game, whoever went first goes last and the others move up, so each player has each place exactly once.
- A player's total is the sum of their own cheeses' sales in its games.
- It always goes on to its end. No game is skipped, dealt twice, or started early while a person is neither ready nor away. No limit holds it up, and a finished game never changes.
- Only a person can say that they're ready. That can't be taken back, and is refused outside the break that it was meant for.
- Each game has empty racks and best ages of its own. Nobody sees even their own before their game starts, and no game reveals anything about another's.

### Seats and invitations
- A person only gets a seat by asking for it, and never has two in one cave.
- Only a cave's current code shows its invitation. Removing a person changes the code for everyone.
- Someone who is removed from a waiting rematch, even just after leaving it, can't get back in without its new invitation, or draw the others away. If they ask for it while they have no seat there, they're told that they were removed. An old rematch that had a removal before removals were listed takes nobody without its invitation, and says so.
- Nothing that's typed in the invitation box breaks the page. It takes a code in either case, with hyphens, spaces or nothing between its groups. It takes a link with or without a final slash, and ignores anything from a "?" or "#" on. A code that isn't a cave's gets "That invitation doesn't work.", and anything else gets a sentence at the box.

### Who may see and do what
- **A visitor** can read how to play, create an account and sign in.
- **Anyone who is signed in** can open a cave. With a cave's invitation, they can see its name, its settings and who is in it, and take a free seat before it starts. Without one, they can't tell that it exists.
- **A player** sees their cave's racks, turns, sales and scores, and their own best ages. They can pass on the invitation, leave before the start, push on their turn, press Ready in a break, open any finished game of their match, and have the computer play for them while they're away.
- **The host** is the player who opened the cave, wherever they're drawn, and can't leave it. Only they can add a computer player, remove a player, close the cave or start the game. After the start, they're a player like any other.
- **Staff and admins** look after accounts. They have no more rights in a cave than anyone else.

## Other rules

### Playing
- The host chooses hands of 4, 6 or 8 cheeses, and 2 minutes, 1 day or 1 week for a turn. A cave holds one game unless they choose a match.
- Each rack holds one more piece than there are players. A cheese's name says nothing about its best age.
- A crate can only be pushed once the player's hand is empty, and onto a rack that still has a cheese. It earns nothing.
- Places go by points, and in a match then by games won. Players who are still equal share a place, and a shared first place counts as a win.
- A game's first player gets their full time from when it really starts. When a turn's time runs out, the computer plays that one turn, though a late push still counts if it hasn't moved yet. After an outage, it plays just the turn that's overdue, and the next player gets their full time.
- The computer takes two seconds over a turn.
- Being away lasts from game to game. Someone who comes back during a break is waited for, unless they've pressed Ready.

### Caves
- Nobody can be in more than 20 caves that are waiting or being played. A match is one of them until its last sale.
- The limit of 500 games in 24 hours stops someone from opening a cave or hosting a rematch, but not from joining one. Each game of a match counts from when it ends.
- A rematch is offered after a cave's last game. The first player to ask hosts it, with the same settings and computer players. While it's waiting, the others who ask join it, and are refused if it's full. Once it has started or closed, the next to ask opens another.

### Screens
- Players are listed as they joined, with the host first, and a rematch's computer players next, as Pip, Nibbles, Crumb and Squeak. From the start they're listed as they were drawn, on an invitation too. A game's scores and journal follow that game's own order, which the journal gives above the newest turn.
- A screen's title begins with "Your turn" or "Ready?" when any cave needs you for that, and the Caves link then has a mark, which a screen reader calls "Caves (you're needed)". A cave's own title speaks for that cave alone, and screens with no Caves link say nothing. A tab in the background checks every ten seconds, or as often as its browser allows.
- A visitor's tab on the rules is titled "How to play".
- Each player in a cave has a color, and a badge with a symbol that nobody else there has, from the start to the last sale. The table of sales has the badges of each cheese's owner and of who pushed it out. The scores, the standings and a match's table mark the reader with "(you)".
- Every age shows whole, on the racks and at the market, on a screen as narrow as 195 pixels, and on one of 390 with text at up to 200%. The racks and their badges shrink to fit, and the page doesn't scroll sideways.
- A full waiting room says so, and shows its invitation again when a seat is free.
- A person's name is shown without any invisible characters that would change the direction of the text after it.
- A page that's showing a break moves on to the next game. One on which a finished game was opened stays there, and says when the player is needed.
- A match is one card on the home screen, even once it's over. The record has each game as it ends, and the match after its last sale.
