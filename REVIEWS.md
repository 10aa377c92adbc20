# Reviews

## 2027-01-08, after onlookers were added (a61aeef)
**No bug was found.** All of this was tried on the built server:
- **Onlookers:** each kind of move in both stages, joining in mid-round, rejoining, losing the seat, and hiring. One who flooded the server and never read delayed a player's replies by under 2 ms.
- **Odd input:** lines of 256 and 257 bytes, half a line while news arrives, control bytes, non-ASCII text, huge numbers, lines that look like HTTP, and extreme options.
- **The real clock:** the countdown, the warning, rejoining after 57 and 62 seconds, and a `bury` that waited past its deadline while the server was paused.
- **Random play:** about 295,000 commands from seven connections that joined, hired, quit and rejoined, with 1,144 reckonings. Burials and the reach of onlookers' torn lines matched the model in test/voyage.py. The shares matched the listed digs, and each sole winner was the richest.
- **Hands:** 90,000 rounds with eleven of them. All 495,000 chests were inland, with lines of at least five squares. Nothing panicked, and memory stayed under 4 MB.

### For the owner to decide
Each follows NOTES.md, so none counts as a bug, but each could hurt a player. All were seen with `--seed 1`. "Ann buries" means `write 6 paces south of the statue` and `bury J9`.

1. **An onlooker may get no time at all to puzzle along.** This is the open question in NOTES.md. The ticket asks for the island at each stage, but during the burying an onlooker has only a sentence and a clock, for up to five minutes. It's worst when only hands have digs. Ann joins red, hires Polly for red and is ready, and then Eve joins green. Eve's `try inland` gets "Only buriers see the island before it sinks." Ann buries, and Eve is sent the map and the reckoning together. Should onlookers see the old map, though they could then pass it to a partner?
2. **A minute offline can cost the whole voyage.** Ann plays with Polly alone, wins 60 doubloons, and loses her connection in round 2's digging, with three minutes on the clock. After 57 seconds her key still works. After 62 seconds it gets "No seat has that key.", and `who` gets "Nobody has joined yet." Should a seat be kept for longer when no other person is waiting?
3. **A player who is losing to hands can dismiss them and win.** With `--rounds 2`, Ann hires Polly for red, and Flint and Gunn for blue. Blue led by 90 to 30 after round 1. She dismissed both, played round 2 and found nothing, and was told "Team red wins!" Should a team of hands keep its score until the voyage ends?
4. **Nobody is told when a countdown is called off.** Ann hires Polly for red, Cy joins blue, and Ann is ready. She's told that the island surfaces in 2:00. Cy dismisses Polly, and Ann is sent only "* cy dismissed polly.", so she waits for a round that doesn't come. Only `look` shows that the clock has gone. Should that be announced?

## 2027-01-08, a second look (ae39bcb)
**One small bug was found.** All of this was tried on the built server:
- **Seats and turns:** about 187,000 random commands, with 684 reckonings. After each, the standings, the stage, who is awaited, the hints and who sees a map were compared with a separate model of those rules. Only the bug below differed.
- **What the maps and reports say:** 1,320 rounds with one to six teams, and notes of one to four lines. Drafts after `write` and `erase`, the `*`, `?` and `X` marks, `ideas`, `try`, every stated cause of drift, and both digs of each hand matched a model. So did the pay for 334 chests under the sea, and in 100 rounds where chests shared a square.
- **Connections:** eight sending the same key at once, 8,000 that were reset together, 3,000 `reckoning` requests sent before reading, rejoining a full server, half-closing, a port in use, and restarting after a kill.

### Bug
1. **A player whose teammate left during the round isn't told so, or how to hire another, after the reckoning.**
   - **Input:** with `--seed 1`, Ann and Bob join red and are ready. Ann types `write 6 paces south of the statue`, `bury J9` and `quit`. Bob types `dig J9`, `done` and `ready`. It's the same if Ann's connection is lost for over a minute.
   - **Right answer:** the scores after the reckoning show "bob, who needs a partner", and then "Type `hire NAME red` for a partner." NOTES.md frees Ann's seat when her round ends, and promises that hint after a reckoning to a person with no teammate. Its exception for a teammate who is away doesn't fit, since Ann can't come back: her key now gets "No seat has that key."
   - **What happened:** Bob is shown "red: 60 doubloons (ann [away] and bob)", "Type `ready` for round 2 of 4." and "Waiting for bob.", with no hint. His `ready` gets "You're ready.", and no round or countdown follows. His `look` does show that he needs a partner, with the hint. In the random games, the hint was missing all 175 times that a teammate had quit during the round.

### For the owner to decide
The four questions above are still open. This one also follows NOTES.md:

5. **A teammate who stays connected but walks away stops the voyage.** Ann and Bob are the only people, and red has 60 after round 1. Ann is ready, and Bob types nothing. After 135 seconds there was still no countdown. She can't dismiss him, hire for red or change teams, and hiring a rival team starts nothing. She can quit and leave her score behind, or wait for his connection to be closed for silence, which by NOTES.md takes 68 minutes. Should one ready person in a whole team start the countdown?
