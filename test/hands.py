#!/usr/bin/env python3
"""One person plays a long voyage with eleven hands on the built server.

Each hand's note, digs and pay are read from the reckonings, and checked against voyage.py's model
of the phrases. An argument sets the number of rounds, for a closer measure of the hands' play.
"""
import re
import sys

from server import Client, running_server
from voyage import TEAMS, Island, name_of

ROUNDS = int(sys.argv[1]) if len(sys.argv) > 1 else 60
PERSON = f"a{TEAMS[0][:15]}"


def square_at(name):
    return ord(name[0]) - ord("A"), int(name[1:]) - 1


def read_chests(report):
    """Returns the later map, and each team's square, note and torn line, having checked the note."""
    rows = "\n".join(re.findall(r"^[ \d]\d ~.*$", report, re.M)[:12])
    old, later = Island(rows), Island(re.sub(r"^.{40}", "", rows, flags=re.M))
    chests = {}
    for team, name, part in re.findall(r"(\w+)'s chest lies on (\w+) ---(.*?)\n\n", report, re.S):
        note = re.findall(r'^"(.*)"', part, re.M)
        assert len(note) == len(set(note)) == 4 and old.read(note) == {square_at(name)}, part
        [torn] = re.findall(r'^"(.*)" \(torn off\)', part, re.M)
        chests[team] = square_at(name), note, torn
    return later, chests


def first_choices(team, is_partner, later, chests):
    """The squares on which the rules let a hand dig first."""
    if is_partner and team in chests:
        areas = [later.read([line]) for line in chests[team][1]]
        fits = {square: sum(square in area for area in areas) for square in later.land}
        return {square for square in fits if fits[square] == max(fits.values())}
    areas = [later.read([torn]) for owner, (_, _, torn) in chests.items() if owner != team]
    fewest = min((len(area) for area in areas if area), default=None)
    return set().union(*(area for area in areas if len(area) == fewest)) or later.land


def check_round(report, scores):
    """Returns, for each chest of a team of hands, whether the partner found it and a rival's odds."""
    later, chests = read_chests(report)
    digs = re.findall(r"^(\w+) \((\w+)\): (.*)$", report.split("\n--- The digs ---\n")[1], re.M)
    assert [team for _, team, _ in digs] == [team for team in TEAMS for _ in range(2)]
    finders = {owner: set() for owner in chests}
    for index, (name, team, holes) in enumerate(digs):
        is_partner = index % 2 == 1
        if name == PERSON:
            assert holes == "none"
            continue
        assert is_partner or team in chests
        first, second = map(square_at, holes.split())
        assert first != second and first in first_choices(team, is_partner, later, chests), report
        for owner, (square, _, _) in chests.items():
            if name_of(square) in holes.split() and (is_partner or owner != team):
                finders[owner].add(team)

    for teams in finders.values():
        for team in teams:
            scores[team] += 60 // len(teams)
    assert all(f"{team}: {score} doubloons" in report for team, score in scores.items())

    results = []
    for team in TEAMS[1:]:
        square, _, torn = chests[team]
        area = later.read([torn])
        results.append((team in finders[team], min(1, 2 / len(area)) if square in area else 0))
    return results


def play_voyage():
    person = Client()
    person.send(f"join {PERSON} {TEAMS[0]}")
    for letter, team in [(letter, team) for team in TEAMS for letter in "ab"][1:]:
        person.send(f"hire {letter}{team[:15]} {team}")
        person.until("hired")

    scores = dict.fromkeys(TEAMS, 0)
    results = []
    for _ in range(ROUNDS):
        person.send("ready\npass\ndone")
        person.until("The reckoning")
        report = person.until("Type `ready`")
        results += check_round(report, scores)
    assert "The voyage is over." in report

    by_partner, by_rival = (sum(column) / len(results) for column in zip(*results))
    print(f"of {len(results)} chests, partners found {by_partner:.1%}, rivals {by_rival:.1%}")
    assert by_partner >= 0.6 and by_rival <= 0.25


def main():
    with running_server("--rounds", str(ROUNDS)):
        play_voyage()


if __name__ == "__main__":
    main()
