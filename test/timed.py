"""Runs the built program, $PROGRAM, with a limit on its time, and reads its report."""
import math
import os
import re
import resource
import subprocess

# A run may always take one second, on four cores. Processor time is what's limited, since other
# scripts share the machine, and this allows for one that's half as fast.
base_seconds = 8


def run(files, max_seconds=base_seconds, options=()):
    """Returns the exit code, the report and the processor time. `max_seconds` may be None."""
    for name, lines in files.items():
        with open(name, "w") as file:
            file.writelines(line + "\n" for line in lines)

    def set_limit():
        if max_seconds is not None:
            limit = math.ceil(max_seconds)
            resource.setrlimit(resource.RLIMIT_CPU, (limit, limit))

    before = resource.getrusage(resource.RUSAGE_CHILDREN)
    result = subprocess.run(
        [os.environ["PROGRAM"], "--brief", "yard", "plan", "matches", *options],
        capture_output=True,
        text=True,
        preexec_fn=set_limit,
    )
    after = resource.getrusage(resource.RUSAGE_CHILDREN)
    seconds = after.ru_utime + after.ru_stime - before.ru_utime - before.ru_stime
    assert result.returncode >= 0, f"stopped after {seconds:.1f} s of processor time"
    assert result.returncode in (0, 1), result.stderr
    return result.returncode, result.stdout, seconds


def entries_of(report):
    return [entry for entry in report.split("\n\n") if re.match(r"\d+\. ", entry)]
