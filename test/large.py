#!/usr/bin/env python3
"""Runs the built program on a large imaginary farm, and checks its files against the truth.
It then answers every withheld row and unconfirmed tree with a true finding, and runs it again.

The optional arguments are the number of plots, the length of a plot's side, and the years.
"""
import csv
import os
import random
import subprocess
import sys

plots, side, years = map(int, sys.argv[1:]) if sys.argv[1:] else (4, 32, 12)
rng = random.Random(1)
varieties = ["Amelonado", "ICS 1", "IMC 67", "SCA 6", "PA 150"]
spots = [(row, position) for row in range(1, side + 1) for position in range(1, side + 1)]


def new_tree(girth):
    return {"id": rng.random(), "variety": rng.choice(varieties), "girth": girth}


def walk():
    lines = [spots[start:start + side] for start in range(0, len(spots), side)]
    if rng.random() < 0.3:
        lines = list(zip(*lines))
    lines = lines[::rng.choice([1, -1])]
    step, turn = rng.choice([1, -1]), rng.choice([1, -1])
    return [spot for count, line in enumerate(lines) for spot in line[::step * turn ** count]]


def write(name, header, rows):
    with open(name, "w", newline="") as file:
        csv.writer(file).writerows([header.split(",")] + rows)


def read(folder, name):
    with open(f"{folder}/{name}", newline="") as file:
        return list(csv.DictReader(file))


planted, rows, truths = [], [], []
for plot in (f"P{number}" for number in range(plots)):
    standing = {spot: new_tree(rng.uniform(25, 60)) for spot in spots if rng.random() > 0.03}
    for spot in spots:
        planting = [standing[spot]["variety"], 1995] if spot in standing else ["", ""]
        planted.append([plot, *spot, *planting])
    for year in range(2010, 2010 + years):
        lists_gaps, number = rng.random() < 0.3, 0
        for spot in walk():
            if rng.random() < 0.03:
                standing.pop(spot, None)
            if spot not in standing and rng.random() < 0.2:
                standing[spot] = new_tree(2)
            tree = standing.get(spot)
            if not tree and not lists_gaps:
                continue
            number += 1
            if tree:
                tree["girth"] += rng.uniform(2, 4.5) if tree["girth"] < 20 else rng.uniform(0.5, 2.5)
                girth = round(tree["girth"] * rng.gauss(1, 0.015), 1)
                rows.append([plot, year, number, tree["variety"], girth, rng.randrange(60), ""])
            else:
                rows.append([plot, year, number, "", "", "", "dead"])
            truths.append((plot, spot, tree and tree["id"]))

write("map.csv", "plot,row,position,variety,planted", planted)
write("sheets.csv", "plot,year,number,variety,girth_cm,pods,status", rows)


def convert(folder, *options):
    """Returns the harvests, the withheld rows and the trees by id, once they've been checked."""
    subprocess.run(
        [os.environ["PROGRAM"], "--map", "map.csv", *options, "--out", folder, "sheets.csv"],
        check=True,
    )

    harvests, withheld = read(folder, "harvests.csv"), read(folder, "withheld.csv")
    listed_gaps = [gap for gap in read(folder, "gaps.csv") if gap["how"] == "listed"]
    trees = {tree["tree"]: tree for tree in read(folder, "trees.csv")}

    lines = sorted(int(row["line"]) for row in harvests + withheld + listed_gaps)
    assert lines == list(range(2, len(rows) + 2)), "every row is in exactly one file"
    source_pods = sum(row[5] or 0 for row in rows)
    assert sum(int(row["pods"] or 0) for row in harvests + withheld) == source_pods
    assert len({(row["tree"], row["year"]) for row in harvests}) == len(harvests)

    real_trees, misplaced = {}, 0
    for row in harvests:
        plot, spot, real = truths[int(row["line"]) - 2]
        tree = trees[row["tree"]]
        if (plot, spot) == (tree["plot"], (int(tree["row"]), int(tree["position"]))):
            real_trees.setdefault(row["tree"], set()).add(real)
        else:
            misplaced += 1

    replacements = sum(tree["origin"] != "map" for tree in trees.values())
    merged = sum(len(real) > 1 for real in real_trees.values())
    print(f"{len(withheld)} withheld, {misplaced} misplaced, {merged} of {replacements} merged")
    assert len(withheld) < len(rows) / 20
    assert misplaced < len(rows) / 1000
    assert merged < replacements / 100
    return harvests, withheld, trees


harvests, withheld, trees = convert("records")
doubted = {int(row["line"]) - 2 for row in withheld}
for row in harvests:
    tree = trees[row["tree"]]
    if tree["origin"] == "unconfirmed" and tree["since"] == row["year"]:
        doubted.add(int(row["line"]) - 2)

findings, seen = {}, set()
for at, (plot, spot, real) in enumerate(truths):
    if at in doubted:
        word = "" if not real else "same" if real in seen else "new" if rows[at][4] < 10 else ""
        findings[at] = [*rows[at][:3], *spot, word]
    seen.add(real)

write("found.csv", "plot,year,number,row,position,tree", list(findings.values()))
harvests, still_withheld, trees = convert("checked", "--findings", "found.csv")
assert len(still_withheld) < len(withheld) / 4

reported = [list(line.values()) for line in read("checked", "findings.csv")]
assert [line[:6] for line in reported] == [list(map(str, line)) for line in findings.values()]
assert sum(line[6] == "used" for line in reported) > 0.9 * len(findings)

places = [(row["line"], trees[row["tree"]]) for row in harvests]
places += [(row["line"], row) for row in still_withheld + read("checked", "gaps.csv")]
placed = {int(line) - 2: place for line, place in places if line and place["row"]}
for at, line in zip(findings, reported):
    spot = [placed[at]["row"], placed[at]["position"]] if at in placed else None
    assert spot == (None if line[6] == "sheet_held" else line[3:5]), "it's at its pin, or held"
