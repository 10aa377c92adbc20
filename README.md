# Directions for a Century Hence

A treasure game for one to six teams of two, played over TCP with any line-by-line client. One person is enough, since the server can play the other seats.

    stet build
    tmp/main --listen 127.0.0.1:9000

Each player connects, as with `nc 127.0.0.1 9000`, and types `join NAME TEAM` and then `ready`. `help` lists the commands, and `phrases` lists what a note can say. The server's `--help` has options for the number of rounds (4), the time to bury (5m) and to dig (3m), and a seed. It hosts one game, and saves nothing.

Host it for friends who trust each other. Anyone who can connect can take seats, and the server doesn't stop signalling, or one person playing in two teams.

## A round
One ready person in a team of two starts a countdown. The round begins when everyone is ready, or after two minutes, and every team of two is in it. If the countdown is called off, because no ready player has a teammate any more, everyone seated is told.

1. **The island surfaces,** and only each team's burier sees it. They write up to four lines that together pick out exactly one square, and bury a chest there. With `--seed 1`, the first island takes this note:

       write south of the statue
       write west of the palm
       write 4 paces from the tower
       bury J9

2. **A century passes.** The coast wears, landmarks topple into ruins, and look-alikes appear. "The tower" now means every tower.
3. **Everyone digs,** twice each and in secret, as in `dig J9`. A partner has the whole note, and rivals have one line, torn off at random. `read TEAM` marks what you hold on the new map. Sharp lines help your partner, but any of them may be the one that your rivals get.
4. **The reckoning** shows each note on both maps, and where each line drifted. It then lists where everyone dug. The teams that found a chest share its 60 doubloons.

       "west of the palm" (torn off): NO LONGER TRUE
           covered 15 squares then, and 11 now
           a look-alike palm appeared on J9
           the palm on N9 toppled into a ruin
           a look-alike palm appeared on J10
           lost J9 K9 L9 M9

A player who missed the reckoning can type `reckoning` to see it. The scores follow it, without the players who have gone. A team that lost its last seat as the round ended is listed once more, as "(gone)". Partners then change places. After the last round, the richest of the teams that played wins.

## Losing your connection
Joining gives you a key, and `rejoin KEY` takes your seat back. A lost connection is awaited for a minute. Its seat is then freed, though never before its round ends.

If no seated person is connected by then, the seat is kept until 30 minutes after the loss, and so are the hands, scores, round number and reckoning. As soon as anyone rejoins or tries to join, each seat that's still kept gets one last minute. `quit` gives up your seat for good, once your round is over.

## Onlookers
If you have a seat but your team isn't in the round, you can puzzle along. Once the digging begins, you're shown the island and each team's torn line, and `look` shows them again. `read TEAM`, `try PHRASE` and `ideas SQUARE` answer you as they would a rival. You can't bury or dig, the round doesn't wait for you, and its players aren't told that you looked.

While chests are being buried you get only the clock and who is awaited, since the old map is for the buriers alone. So when only hands have digs, the reckoning comes along with your map, and you get no time to puzzle.

## Hired hands
`hire polly red` seats a hand that the server plays, and `dismiss polly` frees its seat, unless its team is in a round. Anyone who has a seat may do either, for any team. A hand is always ready and moves at once, but only a person can ask for a round. The hands leave with the last person. A team loses its score when its last hand is dismissed and no person is in it, even if it was winning.

A hand buries inland, with four lines that each cover at least five squares, and settles for less only if the island has no such note. It digs on the two squares that best fit its teammate's note, or without one, along the sharpest torn line. We measured 10,000 chests that teams of two hands buried on the built server:

| Who digs | Finds the chest | The aim |
|-|-|-|
| The hand's teammate, also a hand | 82% | at least 60% |
| A rival, on two random squares of the torn line | 16% | at most 25% |

To repeat that, run `PROGRAM=tmp/main PORT=9000 test/hands.py 2000`. A whole round with eleven hands took about 6 ms.

## What's proved
The proofs share these limits:
- None rules out a panic.
- They cover the rule that accepts a note, a dig or a key. That what you type reaches that rule is only tested, as is keeping your draft as you wrote it.
- They cover what each command, check of the clock and lost connection does to rounds, reckonings, seats and purses. That no other code changes those is only tested.
- They take the game's numbers from the code. That it's two digs, four lines and a two-minute countdown is only tested.
- They take the server's word for who is ready and who has gone. That you're ready only if you asked for this round, and that a lost connection's time is counted from when it was lost, is only tested.

**Notes and maps**
- A burier who hasn't yet buried or passed has a note accepted if, and only if, it has a line and fits the chest's square and no other on the old map.
- While a round lasts, no command and no check of the clock moves or removes a chest, takes back a dig, or changes a sealed note or either map.
- On any map, a phrase covers just the land that it describes, from any landmark of the right kind. The shore is just the land that the sea or the map's edge touches. Adding landmarks never takes a square away from a phrase.
- Each round is played on a newly raised island, and then on what the sea made of that island. The sea takes only shore, and leaves each landmark on the remaining land as itself or a ruin. That it changes anything, and how much, is only tested.
- Without `--seed`, each island, and each century's changes to it, start from a random seed, one of at least 2^62. That no two share a seed is only tested.

**Secrets**
- Once the island is back, a team holds its own note whole, and one line of each rival's. A random number drawn at the burial chooses that line.
- Until the reckoning, `look`, the news of each stage, and the reply to any move, even a refusal, depend only on what that player may know (src/secrecy.stet). That's the map that they play on, their own draft and digs, the lines that they hold, and what's public: the teams, scores, clock and who is still awaited. It's never where a chest lies or where anyone else dug.
- A connection looks and moves only as its own player, and gets only that player's news. A command's reply goes only to whoever typed it. Others get at most an announcement, such as "is done", who hired or dismissed whom, or that their seat was rejoined.
- A seated player who asks for the reckoning is sent the latest one, in the words that announced it, and nobody else is sent anything for it. It changes only as a round ends, so it holds nothing of a round that's still being played. It's forgotten only when every seat has been freed, and always then.
- It's only tested that no secret gets into `who`, a greeting or an announcement, is added to a reply on its way out, or decides when an announcement is made. Nothing checks how long a reply takes.

**Digs and scores**
- A player with a chest to look for gets two digs, on different squares, unless they give them up. Nobody gets more.
- A chest's finders are just the teams that dug on its square, not counting its own burier's digs, and their equal shares add up to the whole chest.
- Each round is reckoned once, and each purse then grows by just its team's shares. Otherwise a purse only changes when a new voyage empties it, or goes with the team's last seat. No purse outlasts that seat.
- The scores that a reckoning records are the purses of the round's teams, even one that has just gone, and of every other team that's still seated. Between rounds, each check of the clock, including the one that ends a round, leaves no seat to a player who has gone, unless it's kept. How the scores are then listed is only tested.
- The winners are just the richest of the teams that were in a round of this voyage, and held a seat from then until its last round ended. Counting a voyage's rounds, and putting the winners' names in its last line, are only tested.

**Seats and time**
- No two players share a seat. No command gives a player's seat to a connection that didn't send their key, and until the seat is freed, that key works on any connection that has no seat. A key is at least 128 random bits. That nobody else is shown it is only tested.
- While a round lasts, its players keep their seats, even if they've gone.
- While no seated person is connected, no check of the clock frees a lost connection's seat, or changes its key, until 30 minutes after the loss, unless it has been given its last minute. Any `join`, or a `rejoin` that succeeds, gives each kept seat that minute, and no other command touches one. No command prolongs the minute. That the seat is freed when the minute or the 30 are up is only tested.
- After each check of the clock between rounds, if you're ready, connected and have a teammate, a countdown is running and hasn't run out. It starts at two minutes, and is never put off. No round starts before it has run out, unless every person is ready or gone.
- A check of the clock calls off the countdown if, and only if, no team of two has a ready person, or no seated person is connected. No round starts then either. The game reports each countdown that ends without a round, once. That every seated person is then sent word of it is only tested.
- Nothing puts off a stage's deadline. Checking the clock ends the stage if its deadline has passed, and no move is made in a stage whose deadline has passed. A move for one stage does nothing in the other.
- A stage doesn't end early while it's waiting for a connected player. That it waits for just those who can still bury or dig is only tested.

**Onlookers**
- An onlooker has no chest and no digs. Until the reckoning, what they're shown of a round depends only on what's public and, once the digging begins, on the later map and the torn lines. The old map plays no part in it.
- Carrying out anyone's `look`, or any move that an onlooker tries, changes nothing in the game and sends nothing to anyone else.
- An onlooker's moves are refused, except for `read`, `try` and `ideas` during a round. During the digging, those three get a rival's answers. It's proved that an answer is worded alike for both, but only tested that the onlooker isn't sent a refusal in its place. What their `look` lists is only tested too.

**Hired hands**
- A hand's moves are worked out from a random number and from what its seat may know, as under Secrets, and from nothing else.
- It buries and digs only through the code that takes a person's moves, and only for its own seat. So the proofs above about notes, digs and purses cover hands too.
- The server never moves for a person. It's proved that it takes a hand's turn only for a hand's seat, but only tested that it makes no other move by itself.
- The note that a hand chooses has four different lines, and picks out just its square. That it always finds one is only tested, as is where it digs.
- After a check of the clock, a stage goes on only if it's waiting for a person. That the hands have made all of their moves by then is only tested.
- No round starts without a ready person in a team of two, and every round starts with a person among its players. Between rounds, each check of the clock frees every hand's seat if no person has one.
- A hand has no key. Hiring displaces nobody, and dismissing frees only the seat of the hand that was named, and never one in the round. When either is allowed is otherwise only tested.

## What's checked at run time
Names and options are checked as they're read. So are a few of the server's own assumptions, as it goes: that stages come in order, that a hand finds a note and has each of its moves accepted, and that a reckoning has at most six teams, each with a purse and two players. One of those that failed would be a panic.

## What's only tested
Beside the parts named above: reading commands, the wording and the drawn maps, ideas, the drift report, the list of digs, who is in a round, partners changing places, when `look` mentions `reckoning` or `hire`, how well hands play, that they leave a seed's maps alone, when people's seats are freed while someone is connected, a connection's limits, and checking the clock each second.

In src/state.tests, a round is played in two worlds that differ in one secret, and all that every connection is sent is compared. There too, a lookout checks each verdict and each repeated reckoning in long games where players come and go at random. In other such games, everyone is cut off at many points and has to get their voyage back, the scores after each reckoning are compared with `look`, and each player has to know whether a countdown is running from what they were sent. In test/voyage.py, twelve bots play the built server and check it against a separate model of the phrases. In test/hands.py, that model checks the notes, first digs and pay of eleven hands. In test/onlooker.py, an onlooker follows five teams, and what she's shown is checked against that model and against what a rival is shown.
