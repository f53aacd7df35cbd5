"""Checks a finished SVG against the files that it was made from, using none of the program's code.

python3 check_picture.py PICTURE STRATEGIES SCORES
"""
import collections
import csv
import functools
import itertools
import math
import sys
from decimal import Decimal
from xml.etree import ElementTree

STRONG = Decimal("0.7")

# Arial's widths for the letters in the samples' names, in thousandths of the font's size.
ARIAL = {letter: width for width, letters in [
    (222, "ijl"), (278, "ft"), (333, "r-"), (500, "cksvxyz"), (556, "abdeghnopqu0123456789_"),
    (722, "w"), (833, "m")] for letter in letters}


def read_scores(path):
    header, *rows = csv.reader(open(path))
    if header == ["a", "b", "similarity"]:
        cells = rows
    else:
        cells = [(row[0], name, cell) for row in rows for name, cell in zip(header[1:], row[1:])]
    return {frozenset((a, b)): Decimal(cell) for a, b, cell in cells if a != b and cell}


def group(name):
    return root.find(f"{{*}}g[@class='{name}']")


def title(element):
    return element.find("{*}title").text


def point(element, x, y):
    return int(Decimal(element.get(x)) * 100), int(Decimal(element.get(y)) * 100)


root = ElementTree.parse(sys.argv[1]).getroot()
styles = {row["strategy"]: row["style"] for row in csv.DictReader(open(sys.argv[2]))}
names = list(styles)
scores = read_scores(sys.argv[3])

rings = group("mesh").findall("{*}circle[@class='ring']")
dots = [circle for circle in group("mesh").findall("{*}circle") if circle not in rings]
dot_of = {title(dot).rsplit(" (", 1)[0]: dot for dot in dots}
name_at = {point(dot, "cx", "cy"): name for name, dot in dot_of.items()}

lines = group("mesh").findall("{*}line")
segments = [(point(line, "x1", "y1"), point(line, "x2", "y2")) for line in lines]
line_of = {frozenset((name_at[a], name_at[b])): line for (a, b), line in zip(segments, lines)}
links = set(line_of)


def mixes_styles(pair):
    return len({styles[name] for name in pair}) == 2


def shown(score):
    """The fewest places, from three up, that leave it on its own side of STRONG."""
    roundings = (round(score, places) for places in itertools.count(3))
    return next(f"{near + 0:f}" for near in roundings if (near >= STRONG) == (score >= STRONG))


def ring_of(dot):
    return next((ring for ring in rings if point(ring, "cx", "cy") == point(dot, "cx", "cy")), None)


def outer_radius(dot):
    ring = ring_of(dot)
    return float(dot.get("r")) if ring is None else float(ring.get("r")) + 1


def check_dots():
    assert len(dots) == len(names) and sorted(name_at.values()) == sorted(names)

    # Each entry of the legend is a dot, and then its text.
    legend = {text.text: dot.get("fill") for dot, text in zip(root, root[1:])
              if dot.tag.endswith("circle")}
    counts = collections.Counter(styles.values())
    assert len(legend) == len(set(legend.values())) == len(counts)
    for name, style in styles.items():
        assert title(dot_of[name]) == f"{name} ({style})"
        assert dot_of[name].get("fill") == legend[f"{style} ({counts[style]})"]


def check_labels():
    labels = group("mesh").findall("{*}text[@class='name']")
    assert sorted(label.text for label in labels) == sorted(names)
    for label in labels:
        dot = dot_of[label.text]
        right = float(label.get("x")) - float(dot.get("cx"))
        down = float(label.get("y")) - 5 - float(dot.get("cy"))
        radius = outer_radius(dot)
        farthest = max(radius + 11, math.hypot(radius + 0.5, radius + 8.5))
        assert math.hypot(right, down) < farthest + 1, f"{label.text} isn't beside its own dot"
        away = "start" if right > 1 else "end" if right < -1 else "middle"
        assert label.get("text-anchor") == away, f"{label.text} runs over its dot"


def distance(label, dot, radius):
    """From the edge of a name, as a browser draws it, to the edge of a dot."""
    width = sum(ARIAL[letter] for letter in label.text) * 14 / 1000
    left = float(label.get("x")) - width * {"start": 0, "middle": 0.5, "end": 1}[label.get("text-anchor")]
    top = float(label.get("y")) - 13
    x, y = float(dot.get("cx")), float(dot.get("cy"))
    return math.hypot(max(left - x, 0, x - left - width), max(top - y, 0, y - top - 16)) - radius


def check_nearest():
    radii = {dot: outer_radius(dot) for dot in dots}
    for label in group("mesh").findall("{*}text[@class='name']"):
        own = dot_of[label.text]
        nearest_other = min(distance(label, dot, radii[dot]) for dot in dots if dot is not own)
        assert distance(label, own, float(own.get("r"))) < nearest_other, \
            f"{label.text} is nearer to another dot"


def check_links():
    assert len(lines) == len(links) == 3 * len(names) - 6
    for pair, line in line_of.items():
        first, second = sorted(pair, key=names.index)
        assert title(line) == f"{first} and {second}: {shown(scores[pair])}"
        loudness = "weak" if scores[pair] < STRONG else "mixed" if mixes_styles(pair) else "strong"
        assert line.get("class") == loudness


def turn(a, b, c):
    return (b[0] - a[0]) * (c[1] - a[1]) - (b[1] - a[1]) * (c[0] - a[0])


def check_crossings():
    assert not any("couldn't be spread" in text for text in root.itertext())
    for (a, b), (c, d) in itertools.combinations(segments, 2):
        assert turn(a, b, c) * turn(a, b, d) >= 0 or turn(c, d, a) * turn(c, d, b) >= 0, "links cross"
    for (a, b), dot in itertools.product(segments, name_at):
        assert turn(a, b, dot) != 0 or not min(a, b) < dot < max(a, b), "a link runs through a dot"


def total(name, others):
    return sum(scores[frozenset((name, other))] for other in others)


def first_four():
    """Follows NOTES.md. Of equals, max returns the first."""
    def grown(members):
        while len(members) < 4:
            members.append(max((name for name in names if name not in members),
                               key=lambda name: total(name, members)))
        return members

    return max((grown([name]) for name in names),
               key=lambda four: sum(total(name, four[:at]) for at, name in enumerate(four)))


def check_growth():
    """Grows the mesh again, and expects the drawn links of each strategy as it joins. Returns its triangles."""
    joined = set(first_four())
    assert all(frozenset(pair) in links for pair in itertools.combinations(joined, 2))
    faces = {frozenset(corners) for corners in itertools.combinations(joined, 3)}

    @functools.cache
    def candidates(face):
        return sorted((total(name, face), -at) for at, name in enumerate(names) if name not in joined)

    def best_for(face):
        while names[-candidates(face)[-1][1]] in joined:
            candidates(face).pop()
        return candidates(face)[-1]

    while len(joined) < len(names):
        greatest, negated_position = max(best_for(face) for face in faces)
        name = names[-negated_position]
        host = frozenset(other for other in joined if frozenset((name, other)) in links)
        assert host in faces and total(name, host) == greatest, f"{name} isn't in its best triangle"
        faces.remove(host)
        faces.update(host - {corner} | {name} for corner in host)
        joined.add(name)
    return faces


def check_border_and_shading(faces):
    place = {name: at for at, name in name_at.items()}

    def strong_links(face):
        return sum(scores[frozenset(pair)] >= STRONG for pair in itertools.combinations(face, 2))

    # The border holds all the other triangles, so it's the largest.
    border = max(faces, key=lambda face: abs(turn(*(place[name] for name in face))))
    assert strong_links(border) == min(map(strong_links, faces)), "the border isn't a weakest triangle"

    shaded = {}
    for polygon in group("mesh").findall("{*}polygon"):
        corners = (corner.split(",") for corner in polygon.get("points").split())
        face = frozenset(name_at[int(Decimal(x) * 100), int(Decimal(y) * 100)] for x, y in corners)
        shaded[face] = polygon.get("class")
    assert shaded == {face: "strong" if len({styles[name] for name in face}) == 1 else "mixed"
                      for face in faces - {border} if strong_links(face) == 3}


def listed(list_class):
    pairs = []
    for row in group(list_class):
        score, *tags = row.findall("{*}text")
        pair = frozenset(tag.text for tag in tags)
        assert score.text == shown(scores[pair])
        assert score.get("class") == ("score mixed" if mixes_styles(pair) else "score")
        assert [dot.get("fill") for dot in row.findall("{*}circle")] \
            == [dot_of[tag.text].get("fill") for tag in tags], "a row has the wrong color"
        pairs.append(pair)

    assert [scores[pair] for pair in pairs] == sorted((scores[pair] for pair in pairs), reverse=True)
    assert len(set(pairs)) == len(pairs), "a pair is listed twice"
    return set(pairs)


def check_lists():
    strong = {pair for pair, score in scores.items() if score >= STRONG}
    assert listed("omitted-list") == strong - links
    assert listed("mixed-list") == {pair for pair in strong & links if mixes_styles(pair)}


check_dots()
check_labels()
check_nearest()
check_links()
check_crossings()
check_border_and_shading(check_growth())
check_lists()
