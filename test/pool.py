#!/usr/bin/env python3
# Checks that the built program, $PROGRAM, copies each of a thread pool's jobs when the node limit
# binds, and that this takes at most twice as long as making no copies. An argument sets the number
# of random stacks, and the pool's samples grow with it.
import random, sys

from helpers import SECONDS_OF_NOISE, convert, engine, read_graph, stack_of, symbol, write_recording

STACKS = int(sys.argv[1]) if len(sys.argv) > 1 else 40_000
JOBS = 90

rng = random.Random(1)
stacks = [(["A", "Run"], STACKS * 3 // 8), (["B", "Run", "z"], STACKS * 3 // 8)]
for job in range(JOBS):
    stacks.append((["A", "Run", f"g{job}", "x"], STACKS // 40))
    stacks.append((["B", "Run", f"g{job}", "y"], STACKS // 40))
for _ in range(STACKS):
    stacks.append((["main", *(f"r{rng.randrange(1000)}" for _ in range(20))], 1))

numbers = {}
samples = [
    {"stack": stack_of([numbers.setdefault(name, len(numbers)) for name in stack]), "count": count}
    for stack, count in stacks
]
modules = [engine([symbol(name, number) for name, number in numbers.items()])]
write_recording("in", {"modules": modules, "samples": samples})

without_copies, with_copies = convert("in", "--max-copies", "0"), convert("in")
nodes = read_graph("in")["nodes"]
copied = {node["name"] for node in nodes if "via" in node}
print(f"{len(copied)} copied in {with_copies:.1f} s, against {without_copies:.1f} s")
assert len(nodes) == 500 and copied == {"Run", *(f"g{job}" for job in range(JOBS))}
assert with_copies <= 2 * without_copies + SECONDS_OF_NOISE
