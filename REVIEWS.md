# Reviews

## 2027-01-09, at 648c6c4
Two bugs, both in the page. I found none in scoring, secrets, access or saved data.

### What I tried
All of it was on the built server and in Chromium, apart from long waits, which were scenes.
- Matches for two, three and five, pushed by clicks, with the server killed partway. At every turn, each player's racks, worths and scores matched a model of my own. So did the match's totals, and every turn of every replay.
- A stranger on every route about a cave, odd ids and codes, and staff acting on an admin's invitation.
- Three pushes at once on every turn of a match, and ten Readys or requests for a rematch at once. Removing a player while the seats change, and starting a practice game on a bad network.
- Names that are equal, invisible, right to left or full of markup, screens from 320 to 1280 pixels wide, a record of 3,010 games, and a server that runs out of memory.

### Bugs
1. **The time left goes wrong if the device's clock changes during a turn.**
   - Input: on a device whose clock is an hour fast, open your turn in a cave with 2-minute turns. Then set the clock right, as a device does by itself when it syncs. I did that by shifting `Date.now` in the tab.
   - Right answer: "1:17 left" when the server's deadline is 77 seconds away. NOTES.md says that the time shown goes by the server's clock, even if the device's is wrong.
   - What it did: it showed "1:57 left" before the change, and then "1 h 2 min left", still so with 77 seconds to go. A player who trusts that loses the turn to the computer. If the clock began an hour slow, it shows "0:00 left" instead.
2. **The box for an invitation code panics on a link that ends in a slash.**
   - Input: on the home screen, put a working link with a slash at its end, such as `SITE/join/7wgx-fcdv-zcrg/`, in "Invitation code", and press "Find the cave". The site's bare address `SITE/`, a single space and a full stop do the same.
   - Right answer: the link shows the invitation, as it does in the address bar, since the box takes whole links. The others get a sentence that says what's wrong, as any other bad code does.
   - What it did: the page threw "this address has data that doesn't fit in it, such as an empty part of its path", and showed only "Something went wrong."
   - In the same box, a working link with `?fbclid=abc` after it gets "That invitation doesn't work. Ask the host for a new one." That link works in the address bar too. The right code typed without its hyphens gets the same message.

### For the owner to decide
README.md or NOTES.md gives each of these as a rule or a gap. I saw each one happen.
- **You can't see how your rivals stand during a game,** which is what the ticket on worth was for. Showing their worths would give away their best ages. It's the open question in NOTES.md.
- **A stranger can fill the server, and pushes are then refused.** With STET_MEMORY=64M, about 60 new accounts played 5,740 of the largest games in under six minutes. Pushes in running matches then got "This site has no room to save that." A small game still finished once that load had stopped. Nothing can delete a finished game.
- **Someone who stops coming holds up every one of their turns, and nobody can leave.** With a week for a turn, a two-player match made two turns a week. The computer never takes the seat over, and the match stays among everyone's 20 caves.
- **Time while the server is down counts against the player.** It went down five seconds into a 2-minute turn. When it came back three minutes later, the computer played that turn.
- **A computer player's move shows whether its cheese is early or late.** In 68 quick games for two, its opening cheese was always best at 3 to 7 on the cool rack, and at 8 to 12 on the mild one. SPEC.md says that a best age stays private. No person's is affected.

### Too small to count as bugs
- "Everyone now pushes crates" appears as soon as your own hand is empty, while later players in that round still have a cheese.
- A rival who is called "You" reads as the reader in the journal. One whose name is only U+202E has no name at all, as in "Sold 's Brie".

## 2027-01-09, a second review, at 53966d0
Two more bugs, both in the page, and again none in scoring, secrets, access or saved data. The code hasn't changed since the review above, so its two bugs are still open.

### What I tried
I looked where that review didn't. All of it was on the built server and in Chromium.
- Upgrading from the releases before draws and before matches, with a game half played and its old page still open. Starting on a data file that's cut short or has a bit changed, which the server refuses.
- Joining with odd addresses and bad passwords, accepting an invitation to the site, and signing in again in the middle of a game. A mail relay that's down over a restart, plain HTTP under a local name, and an ADMIN_EMAIL that's demoted, disabled, invited or a member's.
- A 50-second outage with the tab showing and with it hidden, Back after signing out, and the time left after Back or on a slow network. Dialogs that go stale, odd `?game=` values, and sorting and paging the record and the sales.
- Some 5,000 random clicks and keys by three people in four tabs, with no panic.
- 800 five-player matches playing themselves at once, with three kills. The computer kept to its two seconds, and a push showed on a rival's screen in 0.3 seconds. Over another 600 matches, the draw, the deal and the wins were even between host and guest.
- Large text, page zoom, dark mode, high contrast, and playing by keyboard.

`stet release` passes. I couldn't try its `--verify`, `stet deploy docker` or out/backup, which need tools that weren't installed.

### Bugs
1. **On a phone with larger text, the owners' badges hide the cheeses' ages.**
   - Input: open a three-player game with cheeses on the racks, 390 pixels wide, with the browser's text size at 150% (24 pixels). I set that by Chromium's `--blink-settings=defaultFontSize=24`. A width of 260, which is that phone at 150% page zoom, does the same.
   - Right answer: every age can be read, as it can with that text size on a laptop. Each move depends on the ages, and nothing else on the screen gives a rival's until it's next to be sold.
   - What it did: each badge covered about half of its cheese's age, with five players too. At 200%, no age showed at all, and the badges overlapped each other. They already clip the digits at 125%, or at the usual size on a phone 320 pixels wide.
2. **A tab that's on How to play or Record never says that it's your turn.**
   - Input: Bo takes a seat in a cave with 2-minute turns, and presses "How to play" while he waits. Ann starts the game, and his turn comes.
   - Right answer: the title says "Your turn", as it does on the home screen. NOTES.md says that a tab's title says when it's your turn, and names no screens. If only the home screen and the cave's own were meant, that rule has to say so.
   - What it did: 15 and 115 seconds into his turn, the title was still "How to play", and nothing on the page told him. The computer then played his turn. A second tab, on Record, was as silent.

### For the owner to decide
NOTES.md gives each of these as a rule. I saw each one happen.
- **Someone who is removed from a rematch can take it over.** Ann opened one and removed Bo. Bo asked for a rematch again, which opened a cave of his own. Cy's request to join the rematch then seated him in Bo's cave, and not in Ann's, which was still waiting.
- **A slip on "Let the computer play for me" costs the turn.** Three seconds into my turn, I switched it on, and off again 0.6 seconds later. The computer had already pushed my Brie, since its two seconds count from the start of the turn.
- **A guest who leaves before being removed keeps a working invitation.** Only a removal changes the code, so the host can't shut them out until they've taken a seat again.

### Too small to count as bugs
- For someone who is away, the title says "Your turn" while the page says "The computer is playing for you."
- In high contrast, the cheese that's picked in the hand loses its name.
- After a push by keyboard, the focus is lost, and the next Tab goes to the journal, past the hand and the racks.
