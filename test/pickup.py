#!/usr/bin/env python3
"""Runs the built program on pickup leagues, which have fewer lineups than players."""
import math
import os
import random
import resource
import subprocess

rng = random.Random(1)


def matchup(players):
    playing = rng.sample(players, 10)
    return playing[:5], playing[5:]


def report_on(games, *flags, cpu_seconds=None):
    """Each game is a list of matchups, in which each side has four possessions."""
    lines = ["game,offense,defense,margin\n"]
    for game, matchups in enumerate(games):
        for sides in matchups:
            for offense, defense in [sides, sides[::-1]] * 4:
                lines.append(f"g{game},{' '.join(offense)},{' '.join(defense)},{rng.choice([0, 0, 2, 2, 3])}\n")

    def limit():
        if cpu_seconds:
            resource.setrlimit(resource.RLIMIT_CPU, (cpu_seconds, cpu_seconds))

    command = [os.environ["PROGRAM"], "-", "--penalties", "100", *flags]
    ran = subprocess.run(command, input="".join(lines), stdout=subprocess.PIPE, text=True, preexec_fn=limit)
    assert ran.returncode == 0, f"exit code {ran.returncode}, with {cpu_seconds} s of CPU time allowed"
    return ran.stdout


def allowance(players, *flags):
    """Ten times the CPU time that these players take with twenty matchups a game, on this machine."""
    before = os.times().children_user
    report_on([[matchup(players) for _ in range(20)] for _ in range(len(players) * 2 // 3)], *flags)
    return math.ceil(10 * (os.times().children_user - before))


def findings(report):
    return [section.splitlines()[2:] for section in report.split("\n\n")[2:-1]]


# The 1,600 distinct rows are independent, so the baseline and the effects have 1,600 fewer equations.
players = [f"p{number}" for number in range(1200)]
games = [[matchup(players)] for _ in range(800)]
report = report_on(games, "--split", cpu_seconds=allowance(players, "--split"))
played = sorted({player for [sides] in games for side in sides for player in side})
effects = [f"{player}({end})" for end in ("off", "def") for player in played]
assert findings(report) == [
    [f"group 1: {' '.join(effects)}", f"  their appearances are tied by {len(effects) + 1 - 1600} exact equations"]
], findings(report)
