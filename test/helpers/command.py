"""Runs the built command, whose path is in PROGRAM, and reads its answers."""
import functools
import json
import math
import os
import resource
import shlex
import subprocess
import tempfile
from fractions import Fraction

from .rosters import make_year

CUT_SHORT = "# The search was cut short, so a better plan may exist."


def write_files(squad, roster, folder="."):
    for name, document in [("squad.json", squad), ("roster.json", roster)]:
        with open(os.path.join(folder, name), "w") as file:
            file.write(json.dumps(document))


def write_plan(lines):
    with open("plan.txt", "w") as file:
        file.write("\n".join(lines))


def measure(command, arguments, limit, folder="."):
    """Returns the lines that were printed and the CPU seconds, which a busy machine hardly changes."""
    def set_limit():
        if limit is not None:
            resource.setrlimit(resource.RLIMIT_CPU, (limit, limit))

    before = resource.getrusage(resource.RUSAGE_CHILDREN)
    words = [os.path.abspath(os.environ["PROGRAM"]), command, "squad.json", "roster.json", *arguments]
    done = subprocess.run(words, cwd=folder, capture_output=True, text=True, preexec_fn=set_limit)
    after = resource.getrusage(resource.RUSAGE_CHILDREN)
    seconds = after.ru_utime + after.ru_stime - before.ru_utime - before.ru_stime
    assert done.returncode == 0, f"exit code {done.returncode} after {seconds:.1f} s of {limit}: {done.stderr}"
    return done.stdout.splitlines(), seconds


@functools.cache
def full_limit():
    """In CPU seconds. It follows the machine's speed at checking a large year, and is about 15."""
    with tempfile.TemporaryDirectory() as folder:
        write_files(*make_year(40, ["any"] * 3), folder)
        return math.ceil(80 * measure("check", [], 60, folder)[1])


def run(command, *arguments, limit=None):
    """Runs the command on the files as they are, and returns the lines that it printed."""
    lines, seconds = measure(command, arguments, limit)
    print(command, *arguments, f"took {seconds:.1f} s", f"of {limit}" if limit else "", flush=True)
    return lines


def run_in_time(command, squad, roster, *arguments, share=1):
    """Runs it on this squad and roster, and fails if that takes over its share of the full limit."""
    write_files(squad, roster)
    return run(command, *arguments, limit=math.ceil(share * full_limit()))


def trades_in(lines):
    """Each trade in a listing, as its volunteers and the shifts that they give up."""
    heads = [shlex.split(line) for line in lines if not line.startswith((" ", "There", "No trade"))]
    return [list(zip(words[0::2], words[1::2], strict=True)) for words in heads]


def moves_in(lines):
    return [line for line in lines if line.startswith(" ")]


def served(trades):
    return sum(map(len, trades))


def list_year(teams, wishes, *changes, options=()):
    """Lists the trades of a year from `make_year`, after these changes, within the full limit."""
    print(teams, "teams want", *wishes, *[change.__name__ for change in changes], flush=True)
    squad, roster = make_year(teams, wishes)
    for change in changes:
        change(squad, roster)

    return trades_in(run_in_time("list", squad, roster, *options))


def plan_and_apply(squad, roster):
    """Returns the plan's trades, and whether it's said to be the best. Every offer has to be in play."""
    share = Fraction(2, 3)
    lines = run_in_time("plan", squad, roster, share=share)
    trades = trades_in(line for line in lines if not line.startswith("#"))
    is_best = lines[-1] != CUT_SHORT
    assert lines[-1 if is_best else -2] == f"# Offers served: {served(trades)} of {len(roster['offers'])}"

    write_plan(lines)
    assert run_in_time("apply-plan", squad, roster, "plan.txt", share=share)[1:] == moves_in(lines)
    return trades, is_best
