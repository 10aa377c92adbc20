# Notes

## Open questions
- **Should a `join` that isn't well formed give kept seats their last minute?** A join does so even if it's "refused for its name or team". That's taken to mean a name that's taken, or a team that has no room. `join`, or `join Ann! red`, is treated as a typo, since no kept seat is what stops it.

## What must always hold
1. My note is accepted only if it picks out exactly one square, my chest's, on the day that I write it.
2. Once my chest is buried, it never moves, and its note never changes.
3. A phrase covers every landmark that fits it. The one that the burier meant counts no more than a look-alike.
4. My partner gets my whole note, and a rival or an onlooker gets one line of it, chosen by chance. Until the digging is over, nothing that anyone else is sent gives away where my chest is or where I dug, unless I signal it myself, and only the round's buriers see the old map. Unless the host gives a seed, no map helps anyone to foresee the sea's next choices.
5. A chest is shared equally by the teams that dug on its square, whoever typed first. I can't dig up the one that I buried, and nobody gets extra digs. My team's purse grows by just its shares, once each round.
6. A player who stalls or vanishes can't hold up a round for ever, and nobody else can take my seat during one. Only my key takes it, and nobody can guess that.
7. No move is made in a stage once its deadline has passed, and a move for one stage does nothing in the other.
8. In every round, the sea changes the island between the burying and the digging.
9. Every winner played in this voyage, and no team that played in it and is still here is richer.
10. A reckoning that I ask for is the one that everyone was sent, and tells me nothing about a round that's still being played.
11. A hired hand's moves depend only on chance, and on what a person in its seat would have been shown by then. It never peeks at a chest, a note, a dig or a map.
12. A hand buries, digs and is paid by the same rules as I am.
13. Hands never hold up a round, start one by themselves, or outstay the last person.
14. Nothing that I do to follow a round as an onlooker changes it, its scores or when it ends.
15. The round's players aren't sent anything because I looked.
16. If nobody else is there or tries to join, my key gets my seat and score back for 30 minutes.
17. While I'm ready, connected and have a teammate, the next round is at most two minutes away.
18. Every countdown that I'm told of ends, while I stay connected, in a round or in word that it's off.

## Other rules
- Players are friends who trust each other, so the server needn't keep strangers out or stop signalling.
- The island is remade for each round.
- Whatever topples is a ruin, and all ruins look alike.
- A chest that the sea covers stays, and can be dug up, though no phrase covers its square.
- A round needs a ready person who has a teammate, ready or not. It begins when everyone is ready, or two minutes after there is such a person, and no hand is waited for. That countdown lasts while any team of two has a ready person, even one who is away, and the next starts afresh. If it ends without a round, every seated person is told so once, after any announcement of the cause. Every team that has two players is then in the round, ready or not, and even if both are hands. The others look on, and see the reckoning.
- An onlooker is a seated person whose team isn't in the current round. On joining, rejoining and `look`, and with the news of each stage, they're told that a round is under way. During the digging, the legend, the map and a rival's line for each team follow. The clock and who is awaited come last. They aren't told how to bury or dig.
- During the digging, an onlooker's `read`, `try` and `ideas` get a rival's replies. During the burying, an onlooker has no legend or map, and those three get a partner's "Only buriers see the island before it sinks." Their other moves, and anyone's moves between rounds, get "You aren't in a round. Type `look`."
- The first player to join a team buries first, and a newcomer to a team of one takes the free role. Commands and names ignore case.
- A chest can go on any land, even under a landmark. Two chests can share a square, since refusing would give the first away, and one dig finds both.
- A note may repeat a line, or be padded with lines that narrow nothing. That bluff costs the burier their spare lines. If a note has only one line, rivals hold all of it.
- All rivals and onlookers get the same torn line.
- For a line that drifted, the reckoning names every square that it lost or gained. It also lists each change to a kind of landmark that the line names, even one that made no difference.
- After the last team's report, a reckoning lists where each player of the round dug, in the order dug. Teams are in the report's order, with that round's burier first.
- `reckoning` repeats the latest one word for word, whoever has left since, without the scores, and with the line that named the winners if there was one. Any seated player may ask at any time, and only they are sent it. It's kept until the next one, or until every seat has been freed.
- Between rounds, `look`, joining and rejoining mention `reckoning` while one is kept. The scores that follow the reckoning itself don't.
- The scores that follow a reckoning show the seats as they are once those who have gone have lost theirs. A team of that round whose last seat went with it is listed that once, in its place by score, as "(gone)". It can still win if that round was the last.
- "Halfway" needs two different landmarks, and a square exactly midway. "Within" includes the landmark's own square. A direction crosses water.
- A burier who passes or runs out of time buries nothing, but the team still digs. A digger gives up the rest of their digs with `done`.
- A stage ends early once nobody is awaited. One that's longer than 30 seconds gives a warning 30 seconds before its end.
- A line that arrives at or after a deadline is taken in whatever comes next. So a late `bury`, `pass`, `dig` or `done` is refused.
- A lost connection is awaited for a minute, and a player who quits isn't awaited. Their seat is then freed, but not before their round ends. Until then `rejoin KEY` takes it back, and closes any older connection.
- If a lost connection's seat would be freed while no seated person is connected, it's kept until 30 minutes after the loss, with the hands, scores, round number and reckoning. Nothing waits for a kept seat, and it's listed as away. No countdown runs, and no round starts, while no seated person is connected.
- A successful `rejoin`, or a `join` that's seated or refused for a taken name or a lack of room, gives every kept seat one last minute, even if that runs past the 30. It's awaited for that minute and then freed, whoever is connected, but not before its round ends. Further attempts don't prolong it. A wrong key, or a `join` that isn't well formed, starts no last minute.
- Only a team that was in at least one round of this voyage can win, and those that finish level tie. The standings still list every team.
- A team loses its score, and its standing as one that played, when its last seat is freed. A hand's seat counts, so dismissing a team's last hand does that too. Both start again with each voyage. Once no person has a seat, every hand's seat is freed, and the voyage is abandoned.
- Any seated person may hire a hand at any time, for any team, with the limits and refusals of `join`. A hand has no key. Any of them may dismiss any hand, unless its team is in the current round. Everyone seated is told of both.
- Between rounds, a person who has no teammate is told how to hire one on `look`, joining and rejoining, and after a reckoning. A teammate who is away still counts.
- A hand moves as each stage opens, with no announcement. It always buries, with four different lines, and its squares and notes vary. A hand should find its hand teammate's chest at least 6 times in 10, and a rival who digs on two random squares of the torn line at most 1 time in 4.
- A hand uses both digs whenever it has any. As a partner with a note, it takes the two squares that fit the most lines today. Otherwise it takes the squares of the rivals' torn lines, starting with the line that covers the fewest today, and then any land. Chance settles ties.
- `--seed` repeats the maps, with hands or without. It doesn't repeat the hands' choices.
- There's no chat, since a burier could just name the square.
- A connection is closed for a wrong key, a line of over 256 bytes, 64 KB of unsent output, or silence for an hour longer than a round can last. A typo doesn't close it.
