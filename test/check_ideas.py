"""Groups the strategies again, using none of the program's code, and checks a table and a picture.

python3 check_ideas.py TABLE PICTURE STRATEGIES SCORES [--lead NAME]...
"""
import csv
import itertools
import sys
from decimal import Decimal
from xml.etree import ElementTree

STRONG = Decimal("0.7")

table, picture, strategies_path, scores_path, *options = sys.argv[1:]
named = options[1::2]
styles = {row["strategy"]: row["style"] for row in csv.DictReader(open(strategies_path))}
names = list(styles)

header, *rows = csv.reader(open(scores_path))
if header != ["a", "b", "similarity"]:
    rows = [(row[0], name, cell) for row in rows for name, cell in zip(header[1:], row[1:])]
score = {pair: Decimal(cell) for a, b, cell in rows for pair in [(a, b), (b, a)] if a != b}


def find_ideas():
    """Follows the notes. Of equals, max returns the first, and sorted keeps their order."""
    def standing(name):
        strong = [score[name, other] for other in left if other != name and score[name, other] >= STRONG]
        return len(strong), sum(strong)

    leads = list(named)
    left = [name for name in names
            if name not in named and all(score[name, lead] < STRONG for lead in named)]
    while left:
        lead = max(left, key=standing)
        leads.append(lead)
        left = [name for name in left if name != lead and score[name, lead] < STRONG]

    others = {name: [] for name in names if name in leads}
    for name in names:
        if name not in leads:
            others[max(others, key=lambda lead: score[name, lead])].append(name)
    ideas = [[lead] + sorted(others[lead], key=lambda name: -score[name, lead]) for lead in others]
    return sorted(ideas, key=lambda members: -len(members))


def style_of(members):
    claimed = [styles[name] for name in members]
    return next((style for style in claimed if 2 * claimed.count(style) > len(claimed)), "")


def also_like(name, members):
    alike = [other for other in names if other not in members and score[name, other] >= STRONG]
    if not alike:
        return ","
    other = max(alike, key=lambda other: score[name, other])
    return f"{other},{score[name, other].normalize():f}"


def check_table():
    lines = ["idea,strategy,style,lead,similarity,idea_style,odd,also_like,also_similarity"]
    for number, members in enumerate(ideas, 1):
        lead, style = members[0], style_of(members)
        for name in members:
            similarity = "" if name == lead else f"{score[name, lead].normalize():f}"
            odd = "no" if styles[name] == style else "yes"
            lines.append(f"{number},{name},{styles[name]},{lead},{similarity},{style},{odd},{also_like(name, members)}")
    assert open(table, newline="").read() == "\n".join(lines) + "\n"


def texts(element):
    return [text.text for text in element.findall("{*}text")]


def check_picture():
    root = ElementTree.parse(picture).getroot()
    shared = [members for members in ideas if len(members) > 1]
    cards = root.findall("{*}g[@class='idea']")
    assert [[texts(row)[1] for row in card.findall("{*}g")] for card in cards] == shared
    assert [texts(row) for row in root.find("{*}g[@class='lone-list']")] == ideas[len(shared):]
    for card, members in zip(cards, shared):
        lowest = min(score[pair] for pair in itertools.combinations(members, 2))
        shown = Decimal(texts(card)[2].removeprefix("Lowest score: "))
        assert shown == lowest.quantize(shown)

    # A number belongs to the dot that it's drawn on.
    mesh = root.find("{*}g[@class='mesh']")
    dots = [dot for dot in mesh.findall("{*}circle") if dot.get("class") != "ring"]
    numbers = {}
    for text in mesh.findall("{*}text"):
        if text.get("class") != "name":
            x, y = float(text.get("x")), float(text.get("y"))
            [dot] = [dot for dot in dots
                     if abs(float(dot.get("cx")) - x) < 1 and abs(float(dot.get("cy")) - y) < 5]
            numbers[dot.find("{*}title").text.rsplit(" (", 1)[0]] = int(text.text)
    assert numbers == {name: at for at, members in enumerate(shared, 1) for name in members}


ideas = find_ideas()
check_table()
check_picture()
