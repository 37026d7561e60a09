"""Runs the built program as an analyst would."""
import json
import os
import subprocess
from contextlib import contextmanager


def run(case, *options, timeout=None):
    command = [os.environ["PROGRAM"], *options, "-"]
    return subprocess.check_output(command, input=json.dumps(case), text=True, timeout=timeout)


def json_report(case, *options, timeout=None):
    return json.loads(run(case, "--json", *options, timeout=timeout))


def verdict_given(case, market, figure, low, high):
    """Enters an answer for a requested figure as README.md says to, and screens the market again."""
    keys = ["one_at_least", "each_at_most"] if figure.get("others") == "largest" else ["low", "high"]
    answer = dict(zip(keys, [float(low), float(high)]))

    def answered(entry):
        is_asked = entry.get("firm") == figure.get("firm") and entry["segment"] == figure["segment"]
        return entry | answer if is_asked else entry

    part = "sales" if "firm" in figure else "others"
    report = json_report({**case, part: [answered(entry) for entry in case[part]]})
    return next(each["verdict"] for each in report["markets"] if each["name"] == market["name"])


@contextmanager
def shown_on_failure(case):
    try:
        yield case
    except Exception:
        print(f"in the case {json.dumps(case)}")
        raise
