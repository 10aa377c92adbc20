# Notes
README.md explains the terms and gives the main rules. There are no open questions about the spec.

## What must always hold
1. My note is accepted only if it picks out exactly one square, my chest's, on the day that I write it.
2. Once my chest is buried, it never moves, and its note never changes.
3. A phrase covers every landmark that fits it. The one that the burier meant counts no more than a look-alike.
4. In every round, the sea changes the island between the burying and the digging. Unless the host gives a seed, no map helps anyone to foresee its next choices.
5. My partner gets my whole note, and a rival or an onlooker gets one line of it, chosen by chance. Until the digging is over, nothing that anyone else is sent gives away where my chest is or where I dug, unless I signal it myself, and only the round's buriers see the old map.
6. A chest is shared equally by the teams that dug on its square, whoever typed first. I can't dig up the one that I buried, and nobody gets extra digs. My team's score grows by just its shares, once each round.
7. Every winner played in this voyage, and no team that played in it and is still here is richer.
8. A reckoning that I ask for is the one that everyone was sent, and tells me nothing about a round that's still being played.
9. A player who stalls or vanishes can't hold up a round for ever. No move is made in a stage once its deadline has passed, and a move for one stage does nothing in the other.
10. While I'm ready, connected and have a teammate, the next round is at most two minutes away. Every countdown that I'm told of ends, while I stay connected, in a round or in word that it's off.
11. Nobody else can take my seat during a round. Only my key takes it, and nobody can guess that. If I lose my connection, and nobody else is there or tries to join, my key gets my seat and score back for 30 minutes.
12. A hand buries, digs and is paid by the same rules as I am. Its moves depend only on chance, and on what a person in its seat would have been shown by then, so it never peeks at a chest, a note, a dig or a map. Hands never hold up a round, start one by themselves, or outstay the last person.
13. Nothing that I do to follow a round as an onlooker changes it, its scores or when it ends, or has anything sent to its players.

## Other rules
### Joining and leaving
- The first player to join a team buries first, and a newcomer to a team of one takes the free role.
- Commands and names ignore case, and a typo doesn't close the connection. There's no chat, since a burier could just name the square.
- Between rounds, a person who has no teammate is told how to hire one on `look`, joining and rejoining, and after a reckoning. A teammate who is away still counts.
- A team loses its score, and its standing as one that played, when its last seat is freed, and a new voyage starts both again. Once no person has a seat, the voyage is abandoned.

### Lost connections
- `rejoin KEY` works until the seat is freed, and closes any older connection. Nothing waits for a player who has quit, or for a kept seat, which is listed as away.
- A kept seat's last minute starts with a successful `rejoin`, or with a `join` that's seated or is refused for a taken name or a lack of room. A wrong key starts none, and nor does a `join` that isn't well formed, which is a typo. The minute is always whole, even if it runs past the 30, and further attempts don't prolong it. The seat is awaited for that minute and then freed, whoever is connected, but not before its round ends.

### Time
- A countdown lasts while any team of two has a ready person, even one who is away, and the next starts afresh. None runs, and no round starts, while no seated person is connected. Word that it's off comes once, after any announcement of the cause.
- A stage ends early once nobody is awaited. One that's longer than 30 seconds gives a warning 30 seconds before its end.
- A line that arrives at or after a deadline is taken in whatever comes next. So a late `bury`, `pass`, `dig` or `done` is refused.

### Chests and notes
- A chest can go on any land, even under a landmark. Two chests can share a square, since refusing would give the first away, and one dig finds both. A chest that the sea covers can still be dug up, though no phrase covers its square.
- A note may repeat a line, or be padded with lines that narrow nothing. All rivals and onlookers get the same torn line, which is the whole of a one-line note.
- "Halfway" needs two different landmarks, and a square exactly midway. "Within" includes the landmark's own square. A direction crosses water. Whatever topples is a ruin, and all ruins look alike.
- A burier who passes or runs out of time buries nothing, but the team still digs. A digger gives up the rest of their digs with `done`.

### Reckonings and scores
- For a line that drifted, the reckoning names every square that it lost or gained. It also lists each change to a kind of landmark that the line names, even one that made no difference.
- The digs follow the last team's report, each player's in the order dug. Teams are in the report's order, with that round's burier first.
- `reckoning` repeats the latest one word for word, whoever has left since, with any line that named the winners and without the scores. Any seated player may ask at any time, and only they are sent it. It's kept until the next one, or until every seat has been freed. Between rounds, `look`, joining and rejoining mention it while it's kept, but the scores that follow it don't.
- Those scores show the seats once the players who have gone have lost theirs. A team of that round whose last seat went with it is listed that once, in its place by score, as "(gone)". It can still win if that round was the last.
- Teams that finish level tie. The standings list every team, even one that hasn't played and so can't win.

### Onlookers
- On joining, rejoining and `look`, and with the news of each stage, an onlooker is told that a round is under way. During the digging, the legend, the map and a rival's line for each team follow. The clock and who is awaited come last. They aren't told how to bury or dig, and they're sent the reckoning.
- During the burying, their `read`, `try` and `ideas` get a partner's "Only buriers see the island before it sinks." Their other moves, and anyone's moves between rounds, get "You aren't in a round. Type `look`."

### Hired hands
- A hand can be hired at any time, with the limits and refusals of `join`, and has no key. Everyone seated is told of a hiring or a dismissal. A team of two hands plays like any other.
- A hand moves as each stage opens, with no announcement. It always buries, with four different lines, and its squares and notes vary. It uses both digs whenever it has any. As a partner with a note, it takes the two squares that fit the most lines today. Otherwise it takes the squares of the rivals' torn lines, starting with the line that covers the fewest today, and then any land. Chance settles ties.
- `--seed` repeats the maps, with hands or without. It doesn't repeat the hands' choices.
