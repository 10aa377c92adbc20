#!/usr/bin/env python3
"""An onlooker follows the fullest rounds that leave her a seat, on the built server.

One person plays with nine hands. What the onlooker is shown is checked against what that rival is
shown, and against voyage.py's model of the phrases. An argument sets the number of rounds.
"""
import re
import sys

from server import Client, running_server
from voyage import TEAMS, Island, name_of

ROUNDS = int(sys.argv[1]) if len(sys.argv) > 1 else 10
PLAYING = TEAMS[:5]
UNDER_WAY = "A round is under way. If your team has two players, it will be in the next.\n"


def ask(client, line):
    """Returns all that the client is sent up to the end of the line's reply."""
    client.send(f"{line}\nend")
    return client.until("isn't a command").rsplit("That isn't a command.", 1)[0]


def starred(reply):
    rows = re.findall(r"^[ \d]\d (~.*)$", reply, re.M)
    return {(x // 2, y) for y, row in enumerate(rows) for x, mark in enumerate(row) if mark == "*"}


def follow_round(player, onlooker):
    ask(onlooker, "ready")
    rivals_view = ask(player, "ready\npass").split("comes back changed ===\n")[1]
    burying, view = ask(onlooker, "").split("comes back changed ===\n")
    assert UNDER_WAY in burying and "~" not in burying

    later = Island(view)
    assert view.startswith(UNDER_WAY) and later.phrases == Island(rivals_view).phrases
    pattern = r"^(?:Torn from team|Team) .*$"
    reports = re.findall(pattern, view, re.M)
    assert len(reports) == len(PLAYING) and view.splitlines()[15:-1] == reports
    assert reports[1:] == [line for line in re.findall(pattern, rivals_view, re.M)
                           if PLAYING[0] not in line]

    torn = re.findall(r"^Torn from team (\w+)'s note: (.*) \(", view, re.M)
    for team, line in torn:
        for question in [f"read {team}", f"try {line}"]:
            assert starred(ask(onlooker, question)) == later.read([line])
    questions = [f"ideas {name_of(square)}" for square in sorted(later.land)]
    questions += [f"read {team}" for team in TEAMS[1:]] + ["try within 15 paces of the ruin"]
    replies = [ask(onlooker, question) for question in questions]
    assert ask(player, "") == ""
    assert replies == [ask(player, question) for question in questions]
    assert "The reckoning" in ask(player, "done")


def follow_voyage():
    player, onlooker = Client(), Client()
    ask(player, f"join a{TEAMS[0][:15]} {TEAMS[0]}")
    for letter, team in [(letter, team) for team in PLAYING for letter in "ab"][1:]:
        ask(player, f"hire {letter}{team[:15]} {team}")
    ask(onlooker, f"join a{TEAMS[5][:15]} {TEAMS[5]}")
    for _ in range(ROUNDS):
        follow_round(player, onlooker)


def main():
    with running_server():
        follow_voyage()


if __name__ == "__main__":
    main()
