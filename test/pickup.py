#!/usr/bin/env python3
"""Runs the built program on pickup leagues, which have fewer lineups than players."""
import math
import os
import random
import resource
import subprocess

rng = random.Random(1)


def matchup(players):
    playing = rng.sample(players, 10)
    return playing[:5], playing[5:]


def report_on(games, *flags, cpu_seconds=None):
    """Each game is a list of matchups, in which each side has four possessions."""
    lines = ["game,offense,defense,margin\n"]
    for game, matchups in enumerate(games):
        for sides in matchups:
            for offense, defense in [sides, sides[::-1]] * 4:
                lines.append(f"g{game},{' '.join(offense)},{' '.join(defense)},{rng.choice([0, 0, 2, 2, 3])}\n")

    def limit():
        if cpu_seconds:
            resource.setrlimit(resource.RLIMIT_CPU, (cpu_seconds, cpu_seconds))

    command = [os.environ["PROGRAM"], "-", "--penalties", "100", *flags]
    ran = subprocess.run(command, input="".join(lines), stdout=subprocess.PIPE, text=True, preexec_fn=limit)
    assert ran.returncode == 0, f"exit code {ran.returncode}, with {cpu_seconds} s of CPU time allowed"
    return ran.stdout


def allowance(players, *flags):
    """Ten times the CPU time that these players take with twenty matchups a game, on this machine."""
    before = os.times().children_user
    report_on([[matchup(players) for _ in range(20)] for _ in range(len(players) * 2 // 3)], *flags)
    return math.ceil(10 * (os.times().children_user - before))


def findings(report):
    return [section.splitlines()[2:] for section in report.split("\n\n")[2:-1]]


# The 1,600 distinct rows are independent, so the baseline and the effects have 1,600 fewer equations.
players = [f"p{number}" for number in range(1200)]
games = [[matchup(players)] for _ in range(800)]
report = report_on(games, "--split", cpu_seconds=allowance(players, "--split"))
played = sorted({player for [sides] in games for side in sides for player in side})
effects = [f"{player}({end})" for end in ("off", "def") for player in played]
assert findings(report) == [
    [f"group 1: {' '.join(effects)}", f"  their appearances are tied by {len(effects) + 1 - 1600} exact equations"]
], findings(report)


def leagues(players):
    """Yields other kinds of league that have too few lineups to compare everyone."""
    count = len(players) * 2 // 3

    def pickup(among, games):
        return [[matchup(among)] for _ in range(games)]

    yield "random sides", pickup(players, count)
    yield "nearly enough games", pickup(players, len(players) - 20)
    yield "two leagues", pickup(players[::2], count // 2) + pickup(players[1::2], count // 2)
    yield "regulars who often play", pickup(players[:100], 300) + pickup(players, count * 3 // 4)
    yield "short-handed sides", [[(a[: rng.choice([4, 5])], b)] for [(a, b)] in pickup(players, count)]

    squads = [rng.sample(players, 11) for _ in range(count // 2)]
    yield "substitutes", [[(squad[:5], squad[6:]), (squad[1:6], squad[6:])] for squad in squads]

    teams = [rng.sample(players, 5) for _ in range(count)]
    meetings = [rng.sample(teams, 2) for _ in range(4 * count)]
    yield "teams that stay together", [[(a, b)] for a, b in meetings if not set(a) & set(b)]


# None is much slower than a full season, and in each, a pair who always play together are named.
players = players[:600]
for flags in ([], ["--split"]):
    seconds = allowance(players, *flags)
    for kind, games in leagues(players):
        print(kind, *flags, flush=True)
        paired = [[(a[:3] + ["x", "y"], b)] for a, b in (matchup(players) for _ in range(10))]
        groups = findings(report_on(games + paired, *flags, cpu_seconds=seconds))[0]
        pair = ": x(off) y(off)" if flags else ": x y"
        assert any(a.endswith(pair) and b == "  always play together" for a, b in zip(groups, groups[1:])), groups
