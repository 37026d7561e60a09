"""A script's random numbers, and a count of what they led to."""
import os
import random
from collections import Counter

CASE_COUNT = int(os.environ.get("CASES", 80))

rng = random.Random(1)

# How often each kind of case came up, so that a change to a generator can't lose one unnoticed.
seen = Counter()


def check_coverage(kinds):
    assert all(seen[kind] >= 10 for kind in kinds), seen
