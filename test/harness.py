# How the scripts that time the built program, $PROGRAM, run it and report on it.
import os
import resource
import subprocess
import sys

SECONDS = 10

failures = {}  # the first for each game, by its name


def expect(name, holds, problem):
    if not holds:
        failures.setdefault(name, problem)


# This counts the program's own time, since the other scripts are running too.
def limit_time():
    resource.setrlimit(resource.RLIMIT_CPU, (SECONDS, SECONDS))


# Returns what the program prints for a game, and expects it to succeed in time with no warning.
# With `by_the_clock`, any time that it spends waiting counts too.
def run(name, game, *options, by_the_clock=False):
    result = subprocess.run(
        [os.environ["PROGRAM"], *options],
        input=game,
        encoding="utf-8",
        capture_output=True,
        preexec_fn=limit_time,
        timeout=SECONDS if by_the_clock else None,
    )
    problem = f"too slow, or refused: {result.returncode} {result.stderr[:200]}"
    expect(name, result.returncode == 0 and not result.stderr, problem)
    return result.stdout


def finish():
    sys.exit("\n".join(f"{name}: {problem}" for name, problem in failures.items()) or 0)
