#!/usr/bin/env python3
# Runs the built program, $PROGRAM, on a large season of five against five, in the current folder.
# With no limit on hops and every result undone, two bans have to give exactly the ratings of the
# season played again without those matches. An argument sets the number of matches.
import json
import os
import random
import subprocess
import sys

MATCHES = int(sys.argv[1]) if len(sys.argv) > 1 else 50_000
PLAYERS = [f"p{number}" for number in range(MATCHES // 10)]
BANS = [PLAYERS[:10], PLAYERS[10:20]]


# Plays one match, which the first five players win, and returns its seats.
def play(players, ratings):
    means = [sum(ratings[player] for player in team) / 5 for team in (players[:5], players[5:])]
    gain = int(32 * (1 - 1 / (1 + 10 ** ((means[1] - means[0]) / 400))) + 0.5)
    seats = []
    for index, player in enumerate(players):
        before = ratings[player]
        ratings[player] += gain if index < 5 else -gain
        team, place = ("red", 1) if index < 5 else ("blue", 2)
        seats.append(dict(player=player, team=team, place=place, before=before, after=ratings[player]))
    return seats


def annul(cheaters):
    options = [word for cheater in cheaters for word in ("--cheater", cheater)]
    command = [os.environ["PROGRAM"], "annul", ".", "--all-matches", "--json", *options]
    return json.loads(subprocess.run(command, check=True, stdout=subprocess.PIPE).stdout)


policy = dict.fromkeys(["opponents", "teammates", "partners"], "undo_both")
policy.update(max_hops=MATCHES, deduct_from_innocents=True)
with open("rules.json", "w") as file:
    json.dump(dict(elo=dict(k=32), tiers=[], policy=policy), file)

rng = random.Random(1)
cheaters = set(BANS[0] + BANS[1])
live, fair = dict.fromkeys(PLAYERS, 1500), dict.fromkeys(PLAYERS, 1500)
with open("matches.jsonl", "w") as file:
    for number in range(MATCHES):
        players = rng.sample(PLAYERS, 10)
        print(json.dumps(dict(id=f"m{number}", seats=play(players, live))), file=file)
        if cheaters.isdisjoint(players):
            play(players, fair)

assert live != fair
for ban in BANS:
    for adjustment in annul(ban)["adjustments"]:
        live[adjustment["player"]] += adjustment["points"]

wrong = [player for player in PLAYERS if player not in cheaters and live[player] != fair[player]]
assert not wrong, f"{len(wrong)} ratings are wrong, such as that of {wrong[0]}"
assert annul(sorted(cheaters))["adjustments"] == []
