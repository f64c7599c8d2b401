#!/usr/bin/env python3
# Runs the built program, $PROGRAM, on a large season of five against five, in the current folder.
# With no limit on hops and every result undone, two bans have to give exactly the ratings of the
# season played again without those matches. An appeal for all of the cheaters then has to return
# exactly the partners' gains, and banning them again has to retake those, with a replay. The first
# ban is also planned with min_points, which has to leave out just the noise. An argument sets the
# number of matches.
import json
import os
import random
import subprocess
import sys

MATCHES = int(sys.argv[1]) if len(sys.argv) > 1 else 50_000
PLAYERS = [f"p{number}" for number in range(MATCHES // 10)]
BANS = [PLAYERS[:10], PLAYERS[10:20]]


# Plays one match, which the first five players win, and returns its seats.
def play(players, ratings):
    means = [sum(ratings[player] for player in team) / 5 for team in (players[:5], players[5:])]
    gain = int(32 * (1 - 1 / (1 + 10 ** ((means[1] - means[0]) / 400))) + 0.5)
    seats = []
    for index, player in enumerate(players):
        before = ratings[player]
        ratings[player] += gain if index < 5 else -gain
        team, place = ("red", 1) if index < 5 else ("blue", 2)
        seats.append(dict(player=player, team=team, place=place, before=before, after=ratings[player]))
        if index % 5 < 2:
            seats[-1]["party"] = "duo"
    return seats


def run(*words):
    command = [os.environ["PROGRAM"], *words, ".", "--json"]
    return json.loads(subprocess.run(command, check=True, stdout=subprocess.PIPE).stdout)


def annul(cheaters, command="annul"):
    return run(command, "--all-matches", *(f"--cheater={cheater}" for cheater in cheaters))


# The points of each entry that has the role partner, by player and match.
def as_partners(repair):
    return {
        (adjustment["player"], entry["match"]): entry["points"]
        for adjustment in repair["adjustments"]
        for entry in adjustment["entries"]
        if entry.get("role") == "partner"
    }


def write_rules(**settings):
    policy = dict.fromkeys(["opponents", "teammates", "partners"], "undo_both")
    policy.update(max_hops=MATCHES, deduct_from_innocents=True, **settings)
    with open("rules.json", "w") as file:
        json.dump(dict(elo=dict(k=32), tiers=[], policy=policy), file)


rng = random.Random(1)
cheaters = set(BANS[0] + BANS[1])
live, fair = dict.fromkeys(PLAYERS, 1500), dict.fromkeys(PLAYERS, 1500)
refunded = set()  # They lost a match that had one of the first ban's cheaters.
with open("matches.jsonl", "w") as file:
    for number in range(MATCHES):
        players = rng.sample(PLAYERS, 10)
        print(json.dumps(dict(id=f"m{number}", seats=play(players, live))), file=file)
        if cheaters.isdisjoint(players):
            play(players, fair)
        elif any(player in BANS[0] for player in players):
            refunded.update(players[5:])

assert live != fair
write_rules(min_points=3)
shortened = annul(BANS[0], "plan")["adjustments"]
write_rules()
taken = {}
for ban in BANS:
    repair = annul(ban)
    if ban == BANS[0]:
        assert len(shortened) < len(repair["adjustments"]) and shortened == [
            each
            for each in repair["adjustments"]
            if abs(each["points"]) >= 3 or each["is_partner"] or each["player"] in refunded
        ]
    taken.update((seat, -points) for seat, points in as_partners(repair).items() if points < 0)
    for adjustment in repair["adjustments"]:
        live[adjustment["player"]] += adjustment["points"]

wrong = [player for player in PLAYERS if player not in cheaters and live[player] != fair[player]]
assert not wrong, f"{len(wrong)} ratings are wrong, such as that of {wrong[0]}"
assert annul(sorted(cheaters))["adjustments"] == []

appeal = run("appeal", *(f"--player={cheater}" for cheater in cheaters))
assert taken and as_partners(appeal) == taken
assert {each["player"] for each in appeal["adjustments"]} == {player for player, _ in taken}
assert all(each["points"] >= 0 for each in appeal["adjustments"])
again = annul(sorted(cheaters))
retaken = {seat: points for seat, points in taken.items() if seat[0] not in cheaters}
assert as_partners(again) == {seat: -points for seat, points in retaken.items()}
assert {each["player"] for each in again["adjustments"]} == {player for player, _ in retaken}
assert all(each["points"] <= 0 for each in again["adjustments"])

# The replay makes up for much of each gain, so the ban takes about what the appeal gave.
given = sum(each["points"] for each in appeal["adjustments"] if each["player"] not in cheaters)
charged = -sum(each["points"] for each in again["adjustments"])
assert abs(charged - given) < given / 10
