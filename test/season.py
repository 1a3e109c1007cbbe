#!/usr/bin/env python3
"""Runs the built program on a simulated season of full size, whose true effects are known."""
import os
import random
import statistics
import subprocess
from collections import Counter
from decimal import Decimal, getcontext
from operator import mul

TEAMS, ROSTER, GAMES, STINTS, POSSESSIONS = 30, 15, 1230, 25, 8
rng = random.Random(1)
rosters = [[f"t{team:02}p{n:02}" for n in range(ROSTER)] for team in range(TEAMS)]
truth = {player: rng.gauss(0, 0.04) for roster in rosters for player in roster}


def lineup(team):
    """Team 0 has a pair who always play together. Team 1 has a star who needs one of two partners."""
    roster = rosters[team]
    if team > 1:
        return rng.sample(roster, 5)
    if team == 0:
        fixed, others = roster[:2], roster[2:]
    else:
        fixed, others = [roster[0], rng.choice(roster[1:3])], roster[3:]
    return fixed + rng.sample(others, 3) if rng.random() < 0.4 else rng.sample(others, 5)


def simulate():
    for game in range(GAMES):
        home, away = rng.sample(range(TEAMS), 2)
        for _ in range(STINTS):
            offense, defense = lineup(home), lineup(away)
            for _ in range(POSSESSIONS):
                mean = 1.1 + sum(truth[p] for p in offense) - sum(truth[p] for p in defense)
                margin = 2 if rng.random() < mean / 2 else 0
                yield f"g{game},{' '.join(offense)},{' '.join(defense)},{margin}\n"
                offense, defense = defense, offense


def run_on(rows, penalties, *flags, **options):
    with open("season.csv", "w") as file:
        file.writelines(["game,offense,defense,margin\n", *rows])
    command = [os.environ["PROGRAM"], "season.csv", "--penalties", penalties, "--seed", "7", *flags]
    return subprocess.run(command, stdout=subprocess.PIPE, text=True, **options)


def report_on(rows, penalties="1,600,100000", *flags):
    return run_on(rows, penalties, *flags, check=True).stdout


def normal_equations(rows, players):
    """Returns X'X and X'y, with the baseline last."""
    column = {player: at for at, player in enumerate(players)}
    size = len(players) + 1
    gram, moments = [[0] * size for _ in range(size)], [0] * size
    for cells, repeats in Counter(tuple(row.split(",")[1:]) for row in rows).items():
        entries = [(column[p], sign) for ids, sign in zip(cells, (1, -1)) for p in ids.split()]
        entries.append((size - 1, 1))
        for i, sign in entries:
            moments[i] += repeats * sign * int(cells[2])
            for j, other_sign in entries:
                gram[i][j] += repeats * sign * other_sign
    return gram, moments


def precise_fit(gram, moments, penalty):
    """Gaussian elimination with 36 digits, a column at a time."""
    getcontext().prec = 36
    size = len(gram)
    upper, scaled = [], []
    for j, values in enumerate(gram + [moments]):
        column = []
        for i in range(min(j, size)):
            column.append(values[i] - sum(map(mul, scaled[i], column), Decimal(0)))
        scaled.append([value / upper[i][i] for i, value in enumerate(column)])
        if j < size:
            diagonal = values[j] + (Decimal(penalty) if j < size - 1 else 0)
            upper.append(column + [diagonal - sum(map(mul, scaled[j], column))])
    weights = scaled[size]
    for j in reversed(range(size)):
        for i in range(j):
            weights[i] -= scaled[j][i] * weights[j]
    return weights


rows = list(simulate())
report = report_on(rows)
summary, validation, groups, pools, effects = (part.splitlines() for part in report.split("\n\n"))
assert summary == ["1230 games, 246000 possessions, 450 players"], summary

# In theory the best penalty is the noise's variance over the effects', which is about 1 / 0.04^2.
assert [line.split()[0] for line in validation if line.endswith("chosen")] == ["600"], validation

assert groups[2:] == [
    "group 1: t00p00 t00p01",
    "  always play together",
    "group 2: t01p00 t01p01 t01p02",
    "  in every possession, [t01p00] = [t01p01] + [t01p02]",
], groups
assert pools[2:] == ["pool 1: everyone"], pools

estimates = {line.split()[0]: float(line.split()[1]) for line in effects[2:]}
assert estimates["t00p00"] == estimates["t00p01"]
assert list(estimates.values()) == sorted(estimates.values(), reverse=True)

# The true effects have a variance of 16, in points per 100 possessions. The fit explains most of it.
missed = statistics.mean((estimates[player] - 100 * truth[player]) ** 2 for player in truth)
assert missed < 4, missed

# Every printed effect and count is right, at the chosen penalty and at the smallest that's accepted.
players = sorted(truth)
gram, moments = normal_equations(rows, players)
smallest = f"{max(gram[at][at] for at in range(len(players)))}e-11"
for penalty, text in [("600", report), (smallest, report_on(rows, smallest))]:
    weights = precise_fit(gram, moments, penalty)
    printed = {line.split()[0]: line.split()[1:3] for line in text.split("\n\n")[-1].splitlines()[2:]}
    for at, player in enumerate(players):
        effect, count = printed[player]
        assert Decimal(effect) == round(100 * weights[at], 2), (penalty, player, effect, weights[at])
        assert int(count) == gram[at][at], (player, count)

# A minimum drops the lines of the players below it, and nothing else.
counts = {player: gram[at][at] for at, player in enumerate(players)}
minimum = sorted(counts.values())[134]
kept = [line.split() for line in effects[2:] if counts[line.split()[0]] >= minimum]
above, ranking = report_on(rows, "1,600,100000", "--min-possessions", str(minimum)).rsplit("\n\n", 1)
*ranked, last = ranking.splitlines()[2:]
assert above == report.rsplit("\n\n", 1)[0], above
assert [line.split() for line in ranked] == kept, ranked
assert last == f"Left out: {len(players) - len(kept)} players with fewer than {minimum} possessions.", last

# With --split, each end has a pool and its own groups. At the smallest penalty, shared effects and
# the pools' levels are only right if the penalty settled them: each end's effects add up to zero.
split_smallest = f"{max(gram[at][at] for at in range(len(players))) // 2}e-11"
for penalties in ["1,600", split_smallest]:
    sections = [part.splitlines()[2:] for part in report_on(rows, penalties, "--split").split("\n\n")]
    assert sections[2][::2] == [
        "group 1: t00p00(off) t00p01(off)",
        "group 2: t00p00(def) t00p01(def)",
        "group 3: t01p00(off) t01p01(off) t01p02(off)",
        "group 4: t01p00(def) t01p01(def) t01p02(def)",
    ], sections[2]
    others = "everyone except t00p00 t00p01 t01p00 t01p01 t01p02"
    assert sections[3] == [f"pool 1: offense of {others}", f"pool 2: defense of {others}"], sections[3]
    printed = {line.split()[0]: [float(cell) for cell in line.split()[1:6]] for line in sections[4]}
    for at, player in enumerate(players):
        assert printed[player][3:] == [gram[at][at] / 2] * 2, (player, printed[player])
    for end in (1, 2):
        assert printed["t00p00"][end] == printed["t00p01"][end]
        assert abs(statistics.mean(cells[end] for cells in printed.values())) <= 0.005
    if penalties == "1,600":
        assert sections[1][3].split()[::3] == ["600", "chosen"], sections[1]
        # The single effect is about half of net.
        gap = statistics.mean(abs(printed[player][0] / 2 - estimates[player]) for player in players)
        assert gap < 0.5, gap

# A newcomer's one short-handed possession marks nobody else who wasn't marked before.
extra = f"g0,{' '.join(rosters[2][:3])} new,{' '.join(rosters[3][:5])},2\n"
sections = [part.splitlines()[2:] for part in report_on(rows + [extra]).split("\n\n")]
trio = " ".join(rosters[1][:3])
assert sections[2][2:5] == [f"group 2: new {trio}", "  tied to the level of pool 1", f"group 3: {trio}"]
assert sections[3] == [f"pool 1: everyone except new {trio}"], sections[3]
marked = sorted(line.split()[0] for line in sections[4] if len(line.split()) > 3)
assert marked == ["new"] + rosters[0][:2] + rosters[1][:3], marked

# Too many players are refused at once: when hyphens make each lineup a player, or all are in one row.
joined = [row.replace(" ", "-") for row in rows]
crowded = [f"g1,{' '.join(map(str, range(1_000_000)))},a,2\n", "g2,a,b,0\n"]
for misread in (joined, crowded):
    count = len({player for row in misread for side in row.split(",")[1:3] for player in side.split()})
    refused = run_on(misread, "600", stderr=subprocess.PIPE, timeout=30)
    assert (refused.returncode, refused.stdout) == (1, ""), refused
    assert f" {count} players, but at most 10000 can be fitted" in refused.stderr, refused

rng.shuffle(rows)
if hasattr(os, "sched_setaffinity"):
    os.sched_setaffinity(0, {min(os.sched_getaffinity(0))})
assert report_on(rows) == report, "shuffled rows on one core gave another report"
