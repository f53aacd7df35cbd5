"""Checks a finished SVG against the files that it was made from, using none of the program's code.

python3 check_picture.py PICTURE STRATEGIES SCORES
"""
import csv
import itertools
import sys
from decimal import Decimal
from xml.etree import ElementTree

STRONG = Decimal("0.7")

root = ElementTree.parse(sys.argv[1]).getroot()
styles = {row["strategy"]: row["style"] for row in csv.DictReader(open(sys.argv[2]))}
scores = {frozenset((row["a"], row["b"])): Decimal(row["similarity"])
          for row in csv.DictReader(open(sys.argv[3]))}


def group(name):
    return root.find(f"{{*}}g[@class='{name}']")


def point(element, x, y):
    return int(Decimal(element.get(x)) * 100), int(Decimal(element.get(y)) * 100)


def turn(a, b, c):
    return (b[0] - a[0]) * (c[1] - a[1]) - (b[1] - a[1]) * (c[0] - a[0])


def listed(name):
    rows = [[text.text for text in row.findall("{*}text")] for row in group(name)]
    pairs = [frozenset(row[1:]) for row in rows]
    assert [Decimal(row[0]) for row in rows] == [scores[pair] for pair in pairs]
    assert [scores[pair] for pair in pairs] == sorted((scores[pair] for pair in pairs), reverse=True)
    assert len(set(pairs)) == len(pairs), "a pair is listed twice"
    return set(pairs)


dots = group("mesh").findall("{*}circle")
name_at = {point(dot, "cx", "cy"): dot.find("{*}title").text.rsplit(" (", 1)[0] for dot in dots}
assert len(dots) == len(styles) and sorted(name_at.values()) == sorted(styles)

fills = {(styles[name_at[point(dot, "cx", "cy")]], dot.get("fill")) for dot in dots}
assert len(fills) == len(set(styles.values())) == len({fill for _, fill in fills})

lines = [(point(line, "x1", "y1"), point(line, "x2", "y2"))
         for line in group("mesh").findall("{*}line")]
links = {frozenset((name_at[a], name_at[b])) for a, b in lines}
assert len(lines) == len(links) == 3 * len(styles) - 6

for (a, b), (c, d) in itertools.combinations(lines, 2):
    assert turn(a, b, c) * turn(a, b, d) >= 0 or turn(c, d, a) * turn(c, d, b) >= 0, "links cross"
for (a, b), dot in itertools.product(lines, name_at):
    assert turn(a, b, dot) != 0 or not min(a, b) < dot < max(a, b), "a link runs through a dot"

strong = {pair for pair, score in scores.items() if score >= STRONG}
assert listed("omitted-list") == strong - links
assert listed("mixed-list") == {pair for pair in strong & links
                                if len({styles[name] for name in pair}) == 2}
