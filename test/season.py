#!/usr/bin/env python3
"""Runs the built program on a simulated season of full size, whose true effects are known."""
import os
import random
import re
import statistics
import subprocess
import unittest
from collections import Counter
from decimal import Decimal, getcontext
from operator import mul

TEAMS, ROSTER, GAMES, STINTS, POSSESSIONS = 30, 15, 1230, 25, 8
rng = random.Random(1)
rosters = [[f"t{team:02}p{n:02}" for n in range(ROSTER)] for team in range(TEAMS)]
truth = {player: rng.gauss(0, 0.04) for roster in rosters for player in roster}


def lineup(team):
    """Team 0 has a pair who always play together. Team 1 has a star who needs one of two partners."""
    roster = rosters[team]
    if team > 1:
        return rng.sample(roster, 5)
    if team == 0:
        fixed, others = roster[:2], roster[2:]
    else:
        fixed, others = [roster[0], rng.choice(roster[1:3])], roster[3:]
    return fixed + rng.sample(others, 3) if rng.random() < 0.4 else rng.sample(others, 5)


def simulate():
    for game in range(GAMES):
        home, away = rng.sample(range(TEAMS), 2)
        for _ in range(STINTS):
            offense, defense = lineup(home), lineup(away)
            for _ in range(POSSESSIONS):
                mean = 1.1 + sum(truth[p] for p in offense) - sum(truth[p] for p in defense)
                margin = 2 if rng.random() < mean / 2 else 0
                yield f"g{game},{' '.join(offense)},{' '.join(defense)},{margin}\n"
                offense, defense = defense, offense


def run_on(rows, penalties, *flags, **options):
    with open("season.csv", "w") as file:
        file.writelines(["game,offense,defense,margin\n", *rows])
    command = [os.environ["PROGRAM"], "season.csv", "--penalties", penalties, "--seed", "7", *flags]
    return subprocess.run(command, stdout=subprocess.PIPE, text=True, **options)


def table_of(lines):
    """Returns a dictionary for each row, by the columns' titles. What follows them is its note."""
    titles = re.split(" {2,}", lines[0].strip()) + ["note"]
    return [dict(zip(titles, re.split(" {2,}", line.strip()) + [""])) for line in lines[1:]]


class Report:
    """A run's report, in its sections. Every season here has both groups and pools."""

    def __init__(self, rows, penalties, *flags, **options):
        self.text = run_on(rows, penalties, *flags, check=True, **options).stdout
        *self.above_ranking, ranking = (part.splitlines() for part in self.text.split("\n\n"))
        self.summary, validation, groups, pools = self.above_ranking
        self.scores = table_of([line for line in validation[1:] if not line.startswith("The ")])
        self.groups, self.pools = groups[2:], pools[2:]
        self.left_out = ranking.pop() if "--min-possessions" in flags else None
        self.ranking = table_of(ranking[1:])

    def chosen(self, *titles):
        return [[score[title] for title in titles] for score in self.scores if score["note"] == "chosen"]

    def column(self, title, kind=float):
        """Returns each ranked player's cell, in order."""
        return {line["player"]: kind(line[title]) for line in self.ranking}


def normal_equations(rows, players):
    """Returns X'X and X'y, with the baseline last."""
    column = {player: at for at, player in enumerate(players)}
    size = len(players) + 1
    gram, moments = [[0] * size for _ in range(size)], [0] * size
    for cells, repeats in Counter(tuple(row.split(",")[1:]) for row in rows).items():
        entries = [(column[p], sign) for ids, sign in zip(cells, (1, -1)) for p in ids.split()]
        entries.append((size - 1, 1))
        for i, sign in entries:
            moments[i] += repeats * sign * int(cells[2])
            for j, other_sign in entries:
                gram[i][j] += repeats * sign * other_sign
    return gram, moments


def precise_fit(gram, moments, penalty):
    """Gaussian elimination with 36 digits, a column at a time."""
    getcontext().prec = 36
    size = len(gram)
    upper, scaled = [], []
    for j, values in enumerate(gram + [moments]):
        column = []
        for i in range(min(j, size)):
            column.append(values[i] - sum(map(mul, scaled[i], column), Decimal(0)))
        scaled.append([value / upper[i][i] for i, value in enumerate(column)])
        if j < size:
            diagonal = values[j] + (Decimal(penalty) if j < size - 1 else 0)
            upper.append(column + [diagonal - sum(map(mul, scaled[j], column))])
    weights = scaled[size]
    for j in reversed(range(size)):
        for i in range(j):
            weights[i] -= scaled[j][i] * weights[j]
    return weights


PENALTIES = "1,600,100000"
season = list(simulate())
players = sorted(truth)
gram, moments = normal_equations(season, players)
possessions = {player: gram[at][at] for at, player in enumerate(players)}
busiest = max(possessions.values())
single = Report(season, PENALTIES)


class SingleEffects(unittest.TestCase):
    def test_everything_is_counted(self):
        self.assertEqual(single.summary, ["1230 games, 246000 possessions, 450 players"])

    def test_the_penalty_that_theory_gives_is_chosen(self):
        # That's the noise's variance over the effects', which is about 1 / 0.04^2.
        self.assertEqual(single.chosen("penalty"), [["600"]])

    def test_the_pair_and_the_trio_are_the_groups(self):
        expected = [
            "group 1: t00p00 t00p01",
            "  always play together",
            "group 2: t01p00 t01p01 t01p02",
            "  in every possession, [t01p00] = [t01p01] + [t01p02]",
        ]
        self.assertEqual(single.groups, expected)

    def test_everyone_is_in_one_pool(self):
        self.assertEqual(single.pools, ["pool 1: everyone"])

    def test_the_pair_share_their_effect_equally(self):
        effects = single.column("effect")
        self.assertEqual(effects["t00p00"], effects["t00p01"])

    def test_the_best_come_first(self):
        effects = list(single.column("effect").values())
        self.assertEqual(effects, sorted(effects, reverse=True))

    def test_the_fit_explains_most_of_the_true_effects(self):
        # Their variance is 16, in points per 100 possessions.
        effects = single.column("effect")
        self.assertLess(statistics.mean((effects[player] - 100 * truth[player]) ** 2 for player in players), 4)

    def test_every_number_is_right_at_the_chosen_penalty(self):
        self.check_every_number(single, "600")

    def test_every_number_is_right_at_the_smallest_accepted_penalty(self):
        smallest = f"{busiest}e-11"
        self.check_every_number(Report(season, smallest), smallest)

    def check_every_number(self, report, penalty):
        weights = precise_fit(gram, moments, penalty)
        expected = {player: round(100 * weight, 2) for player, weight in zip(players, weights)}
        self.assertEqual(report.column("effect", Decimal), expected)
        self.assertEqual(report.column("possessions", int), possessions)

    def test_shuffled_rows_on_one_core_give_the_same_report(self):
        def use_one_core():
            if hasattr(os, "sched_setaffinity"):
                os.sched_setaffinity(0, {min(os.sched_getaffinity(0))})

        shuffled = rng.sample(season, len(season))
        self.assertEqual(Report(shuffled, PENALTIES, preexec_fn=use_one_core).text, single.text)


class Minimum(unittest.TestCase):
    @classmethod
    def setUpClass(cls):
        cls.minimum = sorted(possessions.values())[134]
        cls.kept = [line for line in single.ranking if possessions[line["player"]] >= cls.minimum]
        cls.report = Report(season, PENALTIES, "--min-possessions", str(cls.minimum))

    def test_nothing_above_the_ranking_changes(self):
        self.assertEqual(self.report.above_ranking, single.above_ranking)

    def test_just_the_lines_of_those_below_it_are_dropped(self):
        self.assertEqual(self.report.ranking, self.kept)

    def test_those_left_out_are_counted(self):
        count = len(players) - len(self.kept)
        self.assertEqual(self.report.left_out, f"Left out: {count} players with fewer than {self.minimum} possessions.")


class SplitChecks:
    """What holds with --split, at any penalties."""

    @classmethod
    def setUpClass(cls):
        cls.report = Report(season, cls.penalties, "--split")

    def test_each_end_has_its_own_groups(self):
        expected = [
            "group 1: t00p00(off) t00p01(off)",
            "group 2: t00p00(def) t00p01(def)",
            "group 3: t01p00(off) t01p01(off) t01p02(off)",
            "group 4: t01p00(def) t01p01(def) t01p02(def)",
        ]
        self.assertEqual(self.report.groups[::2], expected)

    def test_each_end_has_a_pool(self):
        others = "everyone except t00p00 t00p01 t01p00 t01p01 t01p02"
        self.assertEqual(self.report.pools, [f"pool 1: offense of {others}", f"pool 2: defense of {others}"])

    def test_half_of_each_players_possessions_are_at_each_end(self):
        halves = {player: count / 2 for player, count in possessions.items()}
        self.assertEqual(self.report.column("off possessions"), halves)
        self.assertEqual(self.report.column("def possessions"), halves)

    def test_the_pair_share_each_effect_equally(self):
        for end in ("offense", "defense"):
            effects = self.report.column(end)
            self.assertEqual(effects["t00p00"], effects["t00p01"], end)

    def test_each_ends_effects_add_up_to_zero(self):
        for end in ("offense", "defense"):
            self.assertLessEqual(abs(statistics.mean(self.report.column(end).values())), 0.005, end)


class SplitAtTheChosenPenalties(SplitChecks, unittest.TestCase):
    penalties = "1,600"

    def test_the_penalty_that_theory_gives_is_chosen_for_both_ends(self):
        self.assertEqual(self.report.chosen("offense penalty", "defense penalty"), [["600", "600"]])

    def test_the_single_effect_is_about_half_of_net(self):
        nets, effects = self.report.column("net"), single.column("effect")
        self.assertLess(statistics.mean(abs(nets[player] / 2 - effects[player]) for player in players), 0.5)


class SplitAtTheSmallestPenalty(SplitChecks, unittest.TestCase):
    """Here the shared effects and the pools' levels are only right if the penalty settled them."""

    penalties = f"{busiest // 2}e-11"


class ShortHandedNewcomer(unittest.TestCase):
    trio = " ".join(rosters[1][:3])

    @classmethod
    def setUpClass(cls):
        extra = f"g0,{' '.join(rosters[2][:3])} new,{' '.join(rosters[3][:5])},2\n"
        cls.report = Report(season + [extra], PENALTIES)

    def test_the_newcomer_and_the_trio_are_tied_to_the_pool(self):
        expected = [f"group 2: new {self.trio}", "  tied to the level of pool 1", f"group 3: {self.trio}"]
        self.assertEqual(self.report.groups[2:5], expected)

    def test_everyone_else_stays_in_the_pool(self):
        self.assertEqual(self.report.pools, [f"pool 1: everyone except new {self.trio}"])

    def test_nobody_else_gains_a_mark(self):
        marked = sorted(line["player"] for line in self.report.ranking if line["note"])
        self.assertEqual(marked, ["new"] + rosters[0][:2] + rosters[1][:3])


class TooManyPlayers(unittest.TestCase):
    def test_hyphens_that_make_each_lineup_a_player_are_refused_at_once(self):
        self.check_refused([row.replace(" ", "-") for row in season])

    def test_a_million_players_in_one_row_are_refused_at_once(self):
        self.check_refused([f"g1,{' '.join(map(str, range(1_000_000)))},a,2\n", "g2,a,b,0\n"])

    def check_refused(self, rows):
        count = len({player for row in rows for side in row.split(",")[1:3] for player in side.split()})
        refused = run_on(rows, "600", stderr=subprocess.PIPE, timeout=30)
        self.assertEqual((refused.returncode, refused.stdout), (1, ""))
        self.assertIn(f" {count} players, but at most 10000 can be fitted", refused.stderr)


unittest.main()
