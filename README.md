# Directions for a Century Hence

A treasure game for one to six teams of two, played over TCP with any line-by-line client.

    stet build
    tmp/main --listen 127.0.0.1:9000

Each player connects, as with `nc 127.0.0.1 9000`, and types `join NAME TEAM` and then `ready`. `help` lists the commands, and `phrases` lists what a note can say. The server's `--help` has options for the number of rounds (4), the time to bury (5m) and to dig (3m), and a seed. It hosts one game, and saves nothing.

## A round
1. **The island surfaces,** and only each team's burier sees it. They write up to four lines that together pick out exactly one square, and bury a chest there. With `--seed 1`, the first island takes this note:

       write south of the statue
       write west of the palm
       write 4 paces from the tower
       bury J9

2. **A century passes.** The coast wears, landmarks topple into ruins, and look-alikes appear. "The tower" now means every tower.
3. **Everyone digs,** twice each and in secret, as in `dig J9`. A partner has the whole note, and rivals have one line, torn off at random. `read TEAM` marks what you hold on the new map. Sharp lines help your partner, but any of them may be the one that your rivals get.
4. **The reckoning** shows each note on both maps, and where each line drifted. The teams that found a chest share its 60 doubloons.

       "west of the palm" (torn off): NO LONGER TRUE
           covered 15 squares then, and 11 now
           a look-alike palm appeared on J9
           the palm on N9 toppled into a ruin
           a look-alike palm appeared on J10
           lost J9 K9 L9 M9

Partners then change places. The richest team after the last round wins.

## What's proved
- A note passes the check if, and only if, it has a line and fits the chest's square and no other on the old map. Every chest in a round has such a note.
- Nothing that's done in a round moves or removes a buried chest, or changes its note or either map.
- On any map, a phrase about landmarks covers just the land that it describes from any landmark of the right kind. Adding landmarks never takes a square away from it.
- A round gives out no note before the island sinks. After that it gives a team its own note whole, and one line of each rival's. It never gives a partner the old map to play on, or anyone the later map early.
- Nobody has more than two digs. A chest's finders are just the teams that dug on its square, not counting its own burier's digs, and their equal shares add up to the whole chest.
- No two players share a seat, and freeing seats spares the teams that are named as playing.
- Checking the clock never puts off a stage's deadline, and ends the stage if its deadline has passed.

## What's only tested
Which land is shore, what the sea does, reading commands, the drift report, adding up scores, rejoining by key, and checking the clock each second. So is everything between a round and the sockets: the wording, and that each player is sent only their own seat's view. In test/voyage.py, twelve bots play the built server and check it against a separate model of the phrases.
