#!/usr/bin/env python3
"""Times the built program, $PROGRAM, on the keen cook's ten best weeks with the seeds 1 to 20.

It also prints a digest of the output, which tuning mustn't change. Run it in an empty folder.
"""
import hashlib
import pathlib
import sys
import time

sys.dont_write_bytecode = True
sys.path.append(str(pathlib.Path(__file__).resolve().parent.parent / "test"))
from kitchens import FRIDGE_LIVES, keen_cook, with_lives
from program import kitchen_file, output_of


def run_seeds(path):
    start = time.perf_counter()
    outputs = [output_of(path, "--weeks", 10, "--seed", seed) for seed in range(1, 21)]
    return time.perf_counter() - start, hashlib.sha256("".join(outputs).encode()).hexdigest()[:16]


for title, text in [("no lives", keen_cook()), ("lives", with_lives(keen_cook(), FRIDGE_LIVES))]:
    path = kitchen_file(text)
    seconds, digest = sorted(run_seeds(path) for _ in range(5))[2]
    print(f"{title}: {seconds:.3f} s for 20 seeds (the median of 5 tries), output {digest}")
