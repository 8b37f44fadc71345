# Notes

## Open questions
The brief leaves these open. Each has been decided as it says here.

- **How does a game end, if a cheese can only leave by being pushed?** Once the hands are empty, the players go on taking turns, and push empty crates until the last cheese is sold. So every cheese is scored, and none is taken off a rack in any other way.
- **Who picks a cheese's best age?** The server draws each one at random, from 3 to 12. A cheese's name says nothing about it, and nor do the other cheeses.
- **What if a friend stops playing?** Each turn has a time limit, which the host picks. When it runs out, the computer plays that one turn for them.
- **How much may the computer know, when its moves give away whatever it knows?** Secrecy comes before strength. When it plays for a person, it isn't told their best ages, which costs them about eight points in fifty if it plays their whole game. A computer player is told only whether each of its own cheeses is early (3 to 7) or late (8 to 12), which costs it about one. A rival can work that much out from its moves, and not only now and then: in a trial, a script knew it for 359 of 360 cheeses before they were sold. With no hints at all, it would be a far weaker opponent.
- **Should the host always go first?** They do, and it's the worst seat. In games between computer players, the first seat averages fewer points than the last: about one in forty-five with two players, six with three, and two with five. The alternative is to draw the order at the start.
- **How long is a finished game kept?** For good, so that records and replays are whole. To keep one account from filling the server, it can't open a cave after 500 games in a day. Many accounts together still could. The alternatives are to drop old games, or to let people join only by invitation.

## Rules that must always hold

### The game
- Nobody but its owner can find out a cheese's best age until it's sold. That includes the host, the site's staff and the computer players.
- A move that the computer makes for a person says nothing about their best ages. A computer player's moves never narrow one of its own to fewer than five ages.
- A cheese's best age never changes once it's dealt.
- A cheese leaves a rack only when a push drops it off the far end of that rack, and only if the rack was full.
- No cheese is lost, copied or sold twice.
- A sale earns the cheese's owner ten points minus the difference between its age and its best age, and never less than zero.
- At the end of each round, the cheeses on the three racks age by one, two and three steps. They age at no other time.
- Players push in turn, once each, and only from their own hand. Nobody else can push for them, apart from the computer when they're away or out of time.
- A push is never made twice, or on a board that the player hasn't seen.
- Until the game is over, the player whose turn it is has a move.
- A person only gets a seat by asking for it, and never has two in one cave.
- A game only starts with the players that its host was shown, in that order.
- Once a game has started, its players stay the same, and it can't be deleted.

### Who may see and do what
- **A visitor** can read how to play, create an account and sign in.
- **Anyone who is signed in** can open a cave. With a cave's invitation, they can see its name, its settings and who is in it, and take a free seat before it starts. Without one, they can't tell that it exists.
- **A player** sees their cave's racks, turns, sales and scores, and their own best ages. They can pass on the invitation, leave before the start, push on their turn, and have the computer play for them while they're away.
- **The host** is the player who opened the cave. Only they can add a computer player, remove a player, close the cave or start the game. After the start, they're a player like any other.
- **Staff and admins** look after accounts. They have no more rights in a cave than anyone else.

## Other rules
- A cave seats two to five players. Each rack holds one more piece than there are players.
- A hand has 4, 6 or 8 cheeses, all dealt at the start. A turn's limit is 2 minutes, 1 day or 1 week.
- Turns go in the order that the players joined, with the host first.
- A cheese that's sold by a round's last push is sold before that round's ageing.
- A crate can only be pushed once the player's hand is empty, and onto a rack that still has a cheese. It earns nothing.
- Equal scores share a place, and a shared first place counts as a win.
- The computer takes two seconds over a turn. After an outage, it plays just the turn that's overdue, and the next player gets their full time.
- The time that's shown for a turn goes by the server's clock, even if the device's is wrong.
- A push that arrives after the time limit still counts if the computer hasn't moved yet.
- A tab's title says when it's your turn. One that's in the background checks every ten seconds, or as often as its browser allows.
- A person's name is shown without any invisible characters that would change the direction of the text after it.
- Nobody can be in more than 20 caves that are waiting or being played.
- Someone who has finished 500 games in the last 24 hours can't open a cave or host a rematch, but can join one.
- The host can't leave a cave, but can close it before the start.
- Removing a person changes the cave's invitation, and the old one stops working for everyone.
- The first player to ask for a rematch hosts it, with the same settings and computer players. Others who ask join it, unless it has started, closed or had a person removed. They then open one of their own. While it's full, they're refused.
