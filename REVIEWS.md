# Reviews

## 2027-01-09, at 648c6c4
Two bugs, both in the page. I found none in scoring, secrets, access or saved data.

### What I tried
All of it was on the built server and in Chromium, apart from long waits, which were scenes.
- Matches for two, three and five, pushed by clicks, with the server killed partway. At every turn, each player's racks, worths and scores matched a model of my own. So did the match's totals, and every turn of every replay.
- A stranger on every route about a cave, odd ids and codes, and staff acting on an admin's invitation.
- Three pushes at once on every turn of a match, and ten Readys or requests for a rematch at once. Removing a player while the seats change, and starting a practice game on a bad network.
- Names that are equal, invisible, right to left or full of markup, screens from 320 to 1280 pixels wide, a record of 3,010 games, and a server that runs out of memory.

### Bugs
1. **The time left goes wrong if the device's clock changes during a turn.**
   - Input: on a device whose clock is an hour fast, open your turn in a cave with 2-minute turns. Then set the clock right, as a device does by itself when it syncs. I did that by shifting `Date.now` in the tab.
   - Right answer: "1:17 left" when the server's deadline is 77 seconds away. NOTES.md says that the time shown goes by the server's clock, even if the device's is wrong.
   - What it did: it showed "1:57 left" before the change, and then "1 h 2 min left", still so with 77 seconds to go. A player who trusts that loses the turn to the computer. If the clock began an hour slow, it shows "0:00 left" instead.
2. **The box for an invitation code panics on a link that ends in a slash.**
   - Input: on the home screen, put a working link with a slash at its end, such as `SITE/join/7wgx-fcdv-zcrg/`, in "Invitation code", and press "Find the cave". The site's bare address `SITE/`, a single space and a full stop do the same.
   - Right answer: the link shows the invitation, as it does in the address bar, since the box takes whole links. The others get a sentence that says what's wrong, as any other bad code does.
   - What it did: the page threw "this address has data that doesn't fit in it, such as an empty part of its path", and showed only "Something went wrong."
   - In the same box, a working link with `?fbclid=abc` after it gets "That invitation doesn't work. Ask the host for a new one." That link works in the address bar too. The right code typed without its hyphens gets the same message.

### For the owner to decide
README.md or NOTES.md gives each of these as a rule or a gap. I saw each one happen.
- **You can't see how your rivals stand during a game,** which is what the ticket on worth was for. Showing their worths would give away their best ages. It's the open question in NOTES.md.
- **A stranger can fill the server, and pushes are then refused.** With STET_MEMORY=64M, about 60 new accounts played 5,740 of the largest games in under six minutes. Pushes in running matches then got "This site has no room to save that." A small game still finished once that load had stopped. Nothing can delete a finished game.
- **Someone who stops coming holds up every one of their turns, and nobody can leave.** With a week for a turn, a two-player match made two turns a week. The computer never takes the seat over, and the match stays among everyone's 20 caves.
- **Time while the server is down counts against the player.** It went down five seconds into a 2-minute turn. When it came back three minutes later, the computer played that turn.
- **A computer player's move shows whether its cheese is early or late.** In 68 quick games for two, its opening cheese was always best at 3 to 7 on the cool rack, and at 8 to 12 on the mild one. SPEC.md says that a best age stays private. No person's is affected.

### Too small to count as bugs
- "Everyone now pushes crates" appears as soon as your own hand is empty, while later players in that round still have a cheese.
- A rival who is called "You" reads as the reader in the journal. One whose name is only U+202E has no name at all, as in "Sold 's Brie".
