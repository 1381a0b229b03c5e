#!/usr/bin/env python3
"""Runs the built program on a large plot whose last sheet has its year dragged down the column.

The optional argument is the length of the plot's side.
"""
import csv
import os
import random
import subprocess
import sys

side = int(sys.argv[1]) if sys.argv[1:] else 30
rng = random.Random(1)
trees = [(rng.choice("ABCD"), rng.randrange(25, 61)) for _ in range(side * side)]

with open("map.csv", "w") as file:
    print("plot,row,position,variety,planted", file=file)
    for at, (variety, _) in enumerate(trees):
        print(f"E,{at // side + 1},{at % side + 1},{variety},1995", file=file)

with open("sheets.csv", "w") as file:
    print("plot,year,number,variety,girth_cm,pods,status", file=file)
    for age in range(4):
        for at, (variety, girth) in enumerate(trees):
            year = 2010 + age + (at if age == 3 else 0)
            print(f"E,{year},{at + 1},{variety},{girth + age},5,", file=file)

command = [os.environ["PROGRAM"], "--map", "map.csv", "--out", "records", "sheets.csv"]
subprocess.run(command, check=True, stdout=subprocess.DEVNULL, timeout=30)


def column(name, title):
    with open(f"records/{name}", newline="") as file:
        return [line[title] for line in csv.DictReader(file)]


assert column("withheld.csv", "reason") == ["too_few_rows"] * len(trees)
assert column("trees.csv", "fate") == ["standing"] * len(trees)
assert len(column("harvests.csv", "tree")) == 3 * len(trees)
