#!/usr/bin/env python3
# Plans a ban on 30,000 cheaters with the built program, $PROGRAM, in the current folder. It has to
# take about as long whatever min_points is. An argument sets the number of matches.
import json
import os
import random
import subprocess
import sys

MATCHES = int(sys.argv[1]) if len(sys.argv) > 1 else 100_000
PLAYERS = [str(76561190000000000 + number) for number in range(2 * MATCHES)]


# Returns the seconds of processor time that the plan takes, which other load hardly changes.
def time_to_plan(cheaters, min_points):
    with open("rules.json", "w") as file:
        json.dump(dict(elo=dict(k=32), tiers=[], policy=dict(max_hops=0, min_points=min_points)), file)
    command = [os.environ["PROGRAM"], "plan", ".", "--all-matches", "--json"]
    command += [f"--cheater={cheater}" for cheater in cheaters]
    start = os.times().children_user
    subprocess.run(command, check=True, stdout=subprocess.DEVNULL)
    return os.times().children_user - start


rng = random.Random(1)
ratings = {}
with open("matches.jsonl", "w") as file:
    for number in range(MATCHES):
        seats = []
        for index, player in enumerate(rng.sample(PLAYERS, 10)):
            team, place, gain = ("red", 1, 16) if index < 5 else ("blue", 2, -16)
            before = ratings.get(player, 1500)
            ratings[player] = before + gain
            seats.append(dict(player=player, team=team, place=place, before=before, after=before + gain))
        print(json.dumps(dict(id=f"m{number}", seats=seats)), file=file)

cheaters = rng.sample(sorted(ratings), 30_000)
at_zero = time_to_plan(cheaters, 0)
for min_points in [20, 1_000_000]:
    seconds = time_to_plan(cheaters, min_points)
    print(f"{seconds:.1f} s at {min_points}, and {at_zero:.1f} s at 0")
    assert seconds < 2 * at_zero + 0.5
