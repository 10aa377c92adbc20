# Reviews

## 2027-01-08, after onlookers were added (a61aeef)
**No bug was found.** All of this was tried on the built server:
- **Onlookers:** each kind of move in both stages, joining in mid-round, rejoining, losing the seat, and hiring. One who flooded the server and never read delayed a player's replies by under 2 ms.
- **Odd input:** lines of 256 and 257 bytes, half a line while news arrives, control bytes, non-ASCII text, huge numbers, lines that look like HTTP, and extreme options.
- **The real clock:** the countdown, the warning, rejoining after 57 and 62 seconds, and a `bury` that waited past its deadline while the server was paused.
- **Random play:** about 295,000 commands from seven connections that joined, hired, quit and rejoined, with 1,144 reckonings. Burials and the reach of onlookers' torn lines matched the model in test/voyage.py. The shares matched the listed digs, and each sole winner was the richest.
- **Hands:** 90,000 rounds with eleven of them. All 495,000 chests were inland, with lines of at least five squares. Nothing panicked, and memory stayed under 4 MB.

### For the owner to decide
Each follows NOTES.md, so none counts as a bug, but each could hurt a player. All were seen with `--seed 1`. "Ann buries" means `write 6 paces south of the statue` and `bury J9`.

1. **An onlooker may get no time at all to puzzle along.** This is the open question in NOTES.md. The ticket asks for the island at each stage, but during the burying an onlooker has only a sentence and a clock, for up to five minutes. It's worst when only hands have digs. Ann joins red, hires Polly for red and is ready, and then Eve joins green. Eve's `try inland` gets "Only buriers see the island before it sinks." Ann buries, and Eve is sent the map and the reckoning together. Should onlookers see the old map, though they could then pass it to a partner?
2. **A minute offline can cost the whole voyage.** Ann plays with Polly alone, wins 60 doubloons, and loses her connection in round 2's digging, with three minutes on the clock. After 57 seconds her key still works. After 62 seconds it gets "No seat has that key.", and `who` gets "Nobody has joined yet." Should a seat be kept for longer when no other person is waiting?
3. **A player who is losing to hands can dismiss them and win.** With `--rounds 2`, Ann hires Polly for red, and Flint and Gunn for blue. Blue led by 90 to 30 after round 1. She dismissed both, played round 2 and found nothing, and was told "Team red wins!" Should a team of hands keep its score until the voyage ends?
4. **Nobody is told when a countdown is called off.** Ann hires Polly for red, Cy joins blue, and Ann is ready. She's told that the island surfaces in 2:00. Cy dismisses Polly, and Ann is sent only "* cy dismissed polly.", so she waits for a round that doesn't come. Only `look` shows that the clock has gone. Should that be announced?
