# Directions for a Century Hence

A treasure game for teams of two, played over TCP with any line-by-line client. SPEC.md describes it.
