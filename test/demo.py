#!/usr/bin/env python3
# Checks what the built demo prints and exits with, and that its probes add little to its time on
# large real folders. It prints the times.
import resource
import subprocess
import sys
import tempfile
from pathlib import Path


def cpu_time():
    """The time that this script's children have run, which other work hardly changes."""
    usage = resource.getrusage(resource.RUSAGE_CHILDREN)
    return usage.ru_utime + usage.ru_stime


def time_scan(demo, folder, entries):
    """Returns the best of three runs, each of which has to count so many entries."""
    times = []
    for _ in range(3):
        start = cpu_time()
        run = subprocess.run([demo, folder], capture_output=True, text=True, check=True)
        times.append(cpu_time() - start)
        last = run.stdout.splitlines()[-1]
        if last != f"100.00%: {entries} entries seen, 0 ± 0 to go" or run.stderr:
            sys.exit(f"the demo said: {last} {run.stderr}")
    return min(times)


def compare(name, taken, plain):
    print(f"{name}: {taken:.2f} s, against {plain:.2f} s", flush=True)
    return taken <= 3 * plain


def make_folders(parent, count):
    folders = [parent / str(number) for number in range(count)]
    for folder in folders:
        folder.mkdir(parents=True)
    return folders


def expect_run(command, code, out, err):
    run = subprocess.run(command, capture_output=True, text=True)
    if (run.returncode, run.stdout, run.stderr) != (code, out, err):
        sys.exit(f"that isn't what the demo should do: {run}")


def check_small_cases(demo, folder):
    for arguments in [[], [folder, folder]]:
        expect_run([demo, *arguments], 2, "", "usage: demo FOLDER\n")

    nothing = "100.00%: 0 entries seen, 0 ± 0 to go\n"
    folder.mkdir()
    expect_run([demo, folder], 0, nothing, "")

    file = folder / "sub" / "file"
    file.parent.mkdir()
    file.touch()
    expect_run([demo, file], 1, nothing, f'skipped "{file}": it isn\'t a folder\n')

    # Neither link is followed.
    (folder / "dangling").symlink_to("missing")
    (folder / "sub" / "back").symlink_to(folder)
    expect_run([demo, folder], 0, "100.00%: 4 entries seen, 0 ± 0 to go\n", "")


with tempfile.TemporaryDirectory() as scratch:
    demo, top = Path(scratch, "demo"), Path(scratch, "top")
    subprocess.run(["stet", "build", "demo/main.stet", "-o", demo], check=True)
    check_small_cases(demo, Path(scratch, "small"))

    # The walk takes the last name first, so the large folder waits and is probed meanwhile.
    large, many = top / "large", top / "many"
    for folder in make_folders(many, 100):
        make_folders(folder, 200)
    (large / "first").mkdir(parents=True)
    for number in range(100_000):
        (large / str(number)).touch()

    # With one subfolder there's no fork, so a single probe settles it.
    large_time, many_time = time_scan(demo, large, 100_001), time_scan(demo, many, 20_100)
    (large / "second").mkdir()
    results = [
        compare("a large folder with a fork", time_scan(demo, large, 100_002), large_time),
        compare("that beside many others", time_scan(demo, top, 120_104), large_time + many_time),
    ]

if not all(results):
    sys.exit("probes slowed the demo")
