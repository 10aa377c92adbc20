# Directions for a Century Hence

This is the server for a treasure game, which friends play over TCP with any line-by-line client, such as `nc`. You bury a chest on an island, and write directions to it from the landmarks. Then the island sinks for a century and comes back changed, and everyone digs. Your teammate has all of your directions, but your rivals have only one line of them.

There's room for six teams of two. One person is enough, since the server can play the others.

## Your first round
Build the server and start it. The seed makes your island the same as the one below.

    stet build
    tmp/main --listen 127.0.0.1:9000 --seed 1

In another terminal, connect with `nc 127.0.0.1 9000`, and type these lines:

    join ann red
    hire polly red
    ready
    write south of the statue
    write west of the palm
    write 4 paces from the tower
    bury J9

`join` gives Ann a *seat*, which is one of the two places in team red. `hire` fills the other with a *hand*, a player whose moves the server makes. `ready` brings up the island. Each `write` adds a line to your *note*, and marks the squares that fit it so far. After three lines only J9 is left, so you can bury there.

The century passes and Polly digs at once. You're then sent the *reckoning*, the report that ends a round. Part of it reads:

    "west of the palm": NO LONGER TRUE
        covered 15 squares then, and 11 now
        a look-alike palm appeared on J9
        the palm on N9 toppled into a ruin
        a look-alike palm appeared on J10
        lost J9 K9 L9 M9

Chance decides which line is marked "(torn off)", and whether Polly finds the chest. Type `ready` again, and she'll bury one for you to find. `help` lists the commands, and `phrases` lists what a note can say.

## How to play
A *voyage* is a whole game, of four rounds unless the host says otherwise. In each round one member of a team is the *burier* and the other is the *partner*, and they change places for the next. After the last round, the richest of the teams that played wins.

A round needs a person who has typed `ready` and has a teammate. It begins when everyone is ready, or after a countdown of two minutes, and every team of two is in it. If no ready player has a teammate any more, the countdown is called off, and everyone seated is told.

1. **A new island surfaces,** and only the buriers see it. Each writes up to four lines that together pick out exactly one square, and buries a chest there.
2. **A century passes.** The coast wears, landmarks topple into ruins, and look-alikes appear. "The tower" now means every tower.
3. **Everyone digs,** twice each and in secret, as in `dig J9`. A partner has the whole note, and rivals have one line, torn off at random. `read TEAM` marks what you hold on the new map. A line that fits few squares helps your partner, but it may be the one that your rivals get. You can't dig up a chest that you buried.
4. **The reckoning** shows each note on both maps, where each line drifted, and where everyone dug. The teams that found a chest share its 60 doubloons, which are the score. If you missed it, type `reckoning`.

### Hired hands
Anyone who has a seat may `hire` a hand for any team, or free its seat with `dismiss NAME`, unless its team is in a round. A hand is always ready and moves at once, but only a person can ask for a round. The hands leave with the last person. Dismissing the last member of a team wipes out its score, even if it was winning.

A hand buries inland, with lines that each cover at least five squares, unless the island has no such note. A teammate who is also a hand should find that chest at least 6 times in 10, and a rival who digs on two random squares of the torn line at most 1 time in 4. Over 10,000 chests, we measured 82% and 16%.

### Onlookers
If you have a seat but your team isn't in the round, you're an *onlooker*. Once the digging begins, you're shown the island and each team's torn line, and `read TEAM`, `try PHRASE` and `ideas SQUARE` answer you as they would a rival. You can't bury or dig, and the round doesn't wait for you. You never see the old map before the reckoning, so when only hands have digs, you get no time to puzzle.

### Losing your connection
Joining gives you a secret *key*, and `rejoin KEY` takes your seat back on a new connection. The game waits a minute for you. Your seat is then freed, though never before your round ends.

If no seated person is connected by then, the seat is kept until 30 minutes after the loss, and so are the hands, scores, round number and reckoning. As soon as anyone rejoins or tries to join, each seat that's still kept gets one last minute. `quit` gives up your seat for good, once your round is over.

## Hosting
The server hosts one game, and saves nothing. Host it for friends who trust each other, since anyone who can connect can take seats, and nothing stops signalling, or one person playing in two teams.

`--rounds` sets the length of a voyage. `--bury-time` and `--dig-time` set the time for the round's two *stages*, which is five minutes and three by default. `--seed` repeats the same islands, so leave it out of a real game.

A connection is closed for a wrong key, a line of over 256 bytes, 64 KB of unsent output, or silence for an hour longer than a round can last.

## What's proved
`stet prove` proves these of the code that applies each rule, for every input. No proof rules out a panic.

- **Notes.** When it's your turn to bury, your note is accepted just if it picks out your square and no other. A phrase covers just the land that it describes, from any landmark of the right kind.
- **Islands.** Each round has a new island, and the sea takes only its shore. While the round lasts, no chest moves, and no sealed note or map changes.
- **Secrets.** Your team holds its whole note, and one random line of each rival's. Until the reckoning, `look`, the news of each stage and the reply to any move depend only on what you may know, and never on where a chest lies or where others dug.
- **Digs.** With a chest to look for, you get all of your digs, and nobody gets extra. The teams that dug on a chest share it equally, and its burier's digs don't count.
- **Scores.** Each round pays each team just its shares, once. The winners are the richest of the teams that played in the voyage and still had a seat as it ended.
- **Reckonings.** `reckoning` sends you, and only you, the latest one in the words that announced it.
- **Seats.** Only your key, which is 128 random bits, takes your seat. You keep the seat while your round lasts. While nobody is connected or tries to join, a lost connection keeps it for 30 minutes.
- **Time.** Between rounds, if you're ready, connected and have a teammate, a countdown of two minutes is running, and nothing puts it off. No move is made after its stage's deadline.
- **Onlookers.** An onlooker's `look`, and any move that they try, change nothing and send nothing to anyone else.
- **Hands.** A hand's moves depend only on chance and on what its seat may know, and go through the same rules as yours. No stage waits for hands alone, and no round starts without a ready person.

## What's only tested
`stet test --scripts` tests these, with scripted rounds, long random games, and bots that play the built server.

- **Input.** What you type reaches the right rule, your draft stays as you wrote it, and you're ready only if you asked.
- **Wording.** The replies, maps, ideas, drift reports, scores and winners are written out correctly, and everyone hears when a countdown is called off.
- **Other leaks.** No secret or key gets out through `who`, a greeting or an announcement, or is added to a reply on its way. Nothing checks how long a reply takes.
- **The numbers and the turns.** It's two digs and four lines, a voyage has the right number of rounds, partners change places, and the sea always changes something.
- **The clock.** It's checked each second, a lost connection is timed from its loss, a stage waits for the right players, and a kept seat is freed after its 30 minutes.
- **Hands and onlookers.** Hands always find a note and play as well as they should, hiring is refused when it should be, and an onlooker is shown what a rival is.
- **The rest of the server.** Connections keep to their limits, and only commands, lost connections and the clock change the game.

NOTES.md has the finer rules, and AGENTS.md is a guide to the code.
