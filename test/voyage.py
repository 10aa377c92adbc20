#!/usr/bin/env python3
"""Twelve bots play a voyage on the built server, among a crowd of idle connections.

The bots see only what a player sees. They read the drawn maps with their own model of the
phrases, and check each acceptance, clue, report and score against it.
"""
import random
import re

from server import Client, running_server

ROUNDS = 6
TEAMS = [f"team{number}".ljust(16, "x") for number in range(6)]
KINDS = dict(P="palm", B="boulder", C="cairn", S="statue", T="tower", A="arch", R="ruin")
COMPASS = dict(north=(0, -1), northeast=(1, -1), east=(1, 0), southeast=(1, 1),
               south=(0, 1), southwest=(-1, 1), west=(-1, 0), northwest=(-1, -1))
rng = random.Random(1)


def name_of(square):
    return f"{chr(ord('A') + square[0])}{square[1] + 1}"


def names_of(squares):
    return [name_of(square) for square in sorted(squares, key=lambda square: square[::-1])]


def listed(squares):
    names = names_of(squares)
    more = f" and {len(names) - 12} more" if len(names) > 12 else ""
    return " ".join(names[:12]) + more or "no square"


class Island:
    """A drawn map, and the squares of each phrase, found by walking out from every landmark."""

    def __init__(self, text):
        rows = re.findall(r"^[ \d]\d (~.*)$", text, re.M)[:12]
        ground = {(x, y): row[2 * x] for y, row in enumerate(rows) for x in range(16)}
        self.land = {square for square, symbol in ground.items() if symbol != "~"}
        self.phrases = {}
        landmarks = {square: KINDS[symbol] for square, symbol in ground.items() if symbol in KINDS}
        for (x, y), kind in landmarks.items():
            for paces in range(1, 16):
                far = "1 pace" if paces == 1 else f"{paces} paces"
                for direction, (dx, dy) in COMPASS.items():
                    square = (x + dx * paces, y + dy * paces)
                    self.add(f"{direction} of the {kind}", square)
                    self.add(f"{far} {direction} of the {kind}", square)
                for square in self.land:
                    distance = max(abs(square[0] - x), abs(square[1] - y))
                    if distance <= paces:
                        self.add(f"within {far} of the {kind}", square)
                    if distance == paces:
                        self.add(f"{'beside' if paces == 1 else far + ' from'} the {kind}", square)
            for (x2, y2), other in landmarks.items():
                if (x, y) != (x2, y2) and (x + x2) % 2 == 0 and (y + y2) % 2 == 0:
                    plural = "arches" if kind == "arch" else kind + "s"
                    ends = f"two {plural}" if kind == other else f"the {kind} and the {other}"
                    self.add(f"halfway between {ends}", ((x + x2) // 2, (y + y2) // 2))
        for x, y in self.land:
            is_inland = all((x + dx, y + dy) in self.land for dx, dy in COMPASS.values())
            self.add("inland" if is_inland else "on the shore", (x, y))

    def add(self, phrase, square):
        if square in self.land:
            self.phrases.setdefault(phrase, set()).add(square)

    def read(self, note):
        return self.land.intersection(*(self.phrases.get(line, set()) for line in note))

    def best_guesses(self, note):
        squares = rng.sample(sorted(self.land), len(self.land))
        return sorted(squares, key=lambda at: -sum(at in self.read([line]) for line in note))[:2]


def bury(burier, island):
    """Tries notes until one is accepted, and returns it with the chest's square."""
    while True:
        square = rng.choice(sorted(island.land))
        true_lines = sorted(line for line, squares in island.phrases.items()
                            if square in squares and len(squares) < 50)
        note = rng.sample(true_lines, 4)
        burier.send("\n".join([f"write {line}" for line in note] + [f"bury {name_of(square)}"]))
        is_accepted = "is sealed" in burier.until("is sealed|Not buried")
        assert is_accepted == (island.read(note) == {square}), note
        if is_accepted:
            return square, note
        burier.send("\n".join(["erase 1"] * len(note)))


def dig(team, burier, partner, chests):
    """Checks a team's clues and digs by them. Returns the later map, and whose chests it hit."""
    partner_saw = partner.until("You have 2 digs")
    before, after = partner_saw.split("the island surfaces ===")[1].split("The island sinks")
    assert "~" not in before
    assert re.findall(r"^  \d\. (.*) \(", after, re.M) == chests[team][1]
    torn = dict(re.findall(r"Torn from team (\w+)'s note: (.*) \(", after))
    assert set(torn) == set(TEAMS) - {team}
    assert all(line in chests[owner][1] for owner, line in torn.items())

    later = Island(after)
    best_line = min(torn.values(), key=lambda line: len(later.read([line]) or later.land))
    burier.until("You have 2 digs")
    found = set()
    for player, clue in [(partner, chests[team][1]), (burier, [best_line])]:
        player.holes = later.best_guesses(clue)
        for square in player.holes:
            player.send(f"dig {name_of(square)}")
            found |= {owner for owner in TEAMS
                      if chests[owner][0] == square and (player is partner or owner != team)}
    return later, found


def check_drift(report, note, old, later):
    """Checks that the report names just the squares that each line lost and gained."""
    for line, section in zip(note, re.split(r'^"', report, flags=re.M)[1:], strict=True):
        then, now = old.read([line]), later.read([line])
        for word, squares in [("lost", then - now), ("gained", now - then)]:
            rows = re.findall(rf"^    {word} (.*)$", section, re.M)
            assert " ".join(rows).split() == names_of(squares), section


def check_repeat(players, report):
    """Has everyone ask at once for the reckoning, which is the report without its scores."""
    told = re.split(r"\nThe scores so far:\n|^  \w+: \d+ doubloons", report, flags=re.M)[0]
    for player in players:
        player.until("Waiting for")
        player.send("reckoning\nhelp")
    for player in players:
        assert player.until("Commands:") == f"=== The reckoning{told}Commands:\n"
        player.until("quit")


def play_round(pairs, scores):
    players = [player for pair in pairs.values() for player in pair]
    for player in players:
        player.send("ready")
    chests = {}
    for team, (burier, _) in pairs.items():
        old = Island(burier.until("You bury").split("the island surfaces ===")[1])
        chests[team] = bury(burier, old)
    found = {}
    for team, (burier, partner) in pairs.items():
        later, found[team] = dig(team, burier, partner, chests)

    [report] = {player.until("Type `ready`").split("The reckoning")[1] for player in players}
    for owner, (square, note) in chests.items():
        part = report.split(f"{owner}'s chest lies on {name_of(square)} ")[1].split("--- Team")[0]
        assert f"the whole note picks out {listed(later.read(note))}." in part
        verdicts = re.findall(r": (still true|NO LONGER TRUE)$", part, re.M)
        assert [verdict == "still true" for verdict in verdicts] == [
            square in later.read([line]) for line in note]
        check_drift(part, note, old, later)
        finders = [team for team in TEAMS if owner in found[team]]
        for team in finders:
            scores[team] += 60 // len(finders)
    digs = "".join(f"{player.name} ({team}): {' '.join(map(name_of, player.holes))}\n"
                   for team, pair in pairs.items() for player in pair)
    assert f"\n\n--- The digs ---\n{digs}\n" in report
    assert all(f"{team}: {score} doubloons" in report for team, score in scores.items())
    check_repeat(players, report)
    return report


def play_voyage():
    pairs = {team: [Client(), Client()] for team in TEAMS}
    for team, pair in pairs.items():
        for letter, player in zip("ab", pair):
            player.name = f"{letter}{team[:15]}"
            player.send(f"join {player.name} {team}")
            player.until("Waiting for")
    scores = dict.fromkeys(TEAMS, 0)
    reports = []
    for _ in range(ROUNDS):
        reports.append(play_round(pairs, scores))
        for pair in pairs.values():
            pair.reverse()
    assert "The voyage is over." in reports[-1] and sum(scores.values()) > 0
    return reports


def main():
    with running_server("--rounds", str(ROUNDS), "--seed", "1"):
        crowd = [Client() for _ in range(100)]
        play_voyage()
        for latecomer in crowd:
            latecomer.send("join late comers")
            assert "~" not in latecomer.until("no room for another team")


if __name__ == "__main__":
    main()
