# Notes

## Open questions
- **Is a new chest buried on the map where the last one was dug up?** Here it isn't. A partner who had dug on that map could solve the next note on it, and the sea's changes wouldn't matter. So the island surfaces remade for each round, and only the buriers see it before it sinks.
- **Is a toppled arch still "the arch"?** Here it isn't. Whatever topples becomes a ruin, and all ruins look alike.
- **What if the sea takes a chest's square?** The chest stays there, and can still be dug up. But phrases cover only dry land, so the diggers have to work it out.

## What must always hold
1. My note is accepted only if it picks out exactly one square, my chest's, on the day that I write it.
2. Once my chest is buried, it never moves, and its note never changes.
3. A phrase covers every landmark that fits it. The one that the burier meant counts no more than a look-alike.
4. My partner gets my whole note, and a rival gets one line of it. Until the digging is over, nobody is shown where my chest is, and only buriers see the old map.
5. A chest is shared equally by the teams that dug on its square, whoever typed first. I can't dig up the one that I buried, and nobody gets extra digs.
6. A player who stalls or vanishes can't hold up a round for ever, and nobody else can take my seat during one.
