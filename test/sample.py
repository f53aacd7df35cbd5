"""Writes strategies.csv and scores.csv for made-up backtests: python3 sample.py COUNT [SEED [PLACES]]

Each strategy's returns follow one hidden idea, and some claim a style that isn't that idea's.
"""
import itertools
import random
import sys

STYLES = {"Trend": "trend", "Mean reversion": "revert", "Carry": "carry", "Value": "value",
          "Volatility": "vol", "Event": "event"}
MARKETS = ["us", "eu", "jp", "em", "fx", "oil", "gold", "bond"]
DAYS = 120

count = int(sys.argv[1])
rng = random.Random(int(sys.argv[2]) if len(sys.argv) > 2 else 1)
places = int(sys.argv[3]) if len(sys.argv) > 3 else 3


def noise():
    return [rng.gauss(0, 1) for _ in range(DAYS)]


def standardized(returns):
    mean = sum(returns) / DAYS
    size = sum((day - mean) ** 2 for day in returns) ** 0.5
    return [(day - mean) / size for day in returns]


market = noise()
ideas = [(style, noise())
         for style in itertools.islice(itertools.cycle(STYLES), max(3, round(count ** 0.5) - 1))]
backtests = []
for number in range(1, count + 1):
    style, idea = rng.choice(ideas)
    if rng.random() < 0.2:
        style = rng.choice(list(STYLES))
    own = rng.uniform(0.3, 1.1)
    returns = [0.4 * m + i + own * e for m, i, e in zip(market, idea, noise())]
    name = f"{STYLES[style]}-{rng.choice(MARKETS)}-{number}"
    backtests.append((name, style, standardized(returns)))

with open("strategies.csv", "w") as out:
    print("strategy,style", file=out)
    for name, style, _ in backtests:
        print(f"{name},{style}", file=out)

with open("scores.csv", "w") as out:
    print("a,b,similarity", file=out)
    for (a, _, xs), (b, _, ys) in itertools.combinations(backtests, 2):
        print(f"{a},{b},{sum(x * y for x, y in zip(xs, ys)):.{places}f}", file=out)
