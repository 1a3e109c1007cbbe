#!/usr/bin/env python3
"""Runs the built program on a simulated season of full size, whose true effects are known."""
import os
import random
import statistics
import subprocess

TEAMS, ROSTER, GAMES, STINTS, POSSESSIONS = 30, 15, 1230, 25, 8
rng = random.Random(1)
rosters = [[f"t{team:02}p{n:02}" for n in range(ROSTER)] for team in range(TEAMS)]
truth = {player: rng.gauss(0, 0.04) for roster in rosters for player in roster}


def lineup(team):
    """Team 0 has a pair who always play together. Team 1 has a star who needs one of two partners."""
    roster = rosters[team]
    if team > 1:
        return rng.sample(roster, 5)
    if team == 0:
        fixed, others = roster[:2], roster[2:]
    else:
        fixed, others = [roster[0], rng.choice(roster[1:3])], roster[3:]
    return fixed + rng.sample(others, 3) if rng.random() < 0.4 else rng.sample(others, 5)


def simulate():
    for game in range(GAMES):
        home, away = rng.sample(range(TEAMS), 2)
        for _ in range(STINTS):
            offense, defense = lineup(home), lineup(away)
            for _ in range(POSSESSIONS):
                mean = 1.1 + sum(truth[p] for p in offense) - sum(truth[p] for p in defense)
                margin = 2 if rng.random() < mean / 2 else 0
                yield f"g{game},{' '.join(offense)},{' '.join(defense)},{margin}\n"
                offense, defense = defense, offense


def report_on(rows):
    with open("season.csv", "w") as file:
        file.writelines(["game,offense,defense,margin\n", *rows])
    command = [os.environ["PROGRAM"], "season.csv", "--penalties", "1,600,100000", "--seed", "7"]
    return subprocess.run(command, check=True, stdout=subprocess.PIPE, text=True).stdout


rows = list(simulate())
report = report_on(rows)
summary, validation, groups, pools, effects = (part.splitlines() for part in report.split("\n\n"))
assert summary == ["1230 games, 246000 possessions, 450 players"], summary

# In theory the best penalty is the noise's variance over the effects', which is about 1 / 0.04^2.
assert [line.split()[0] for line in validation if line.endswith("chosen")] == ["600"], validation

assert groups[2:] == [
    "group 1: t00p00 t00p01",
    "  always play together",
    "group 2: t01p00 t01p01 t01p02",
    "  in every possession, [t01p00] = [t01p01] + [t01p02]",
], groups
assert pools[2:] == ["pool 1: everyone"], pools

estimates = {line.split()[0]: float(line.split()[1]) for line in effects[2:]}
assert estimates["t00p00"] == estimates["t00p01"]
assert list(estimates.values()) == sorted(estimates.values(), reverse=True)

# The true effects have a variance of 16, in points per 100 possessions. The fit explains most of it.
missed = statistics.mean((estimates[player] - 100 * truth[player]) ** 2 for player in truth)
assert missed < 4, missed

rng.shuffle(rows)
if hasattr(os, "sched_setaffinity"):
    os.sched_setaffinity(0, {min(os.sched_getaffinity(0))})
assert report_on(rows) == report, "shuffled rows on one core gave another report"
