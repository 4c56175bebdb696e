#!/usr/bin/env python3
# Checks that the built program, $PROGRAM, copies each of a thread pool's jobs when the node limit
# binds, and that this takes at most twice as long as making no copies. An argument sets the number
# of random stacks, and the pool's samples grow with it.
import json, os, random, resource, subprocess, sys

STACKS = int(sys.argv[1]) if len(sys.argv) > 1 else 40_000
JOBS, SECONDS_OF_NOISE = 90, 1

rng = random.Random(1)
stacks = [(["A", "Run"], STACKS * 3 // 8), (["B", "Run", "z"], STACKS * 3 // 8)]
for job in range(JOBS):
    stacks.append((["A", "Run", f"g{job}", "x"], STACKS // 40))
    stacks.append((["B", "Run", f"g{job}", "y"], STACKS // 40))
for _ in range(STACKS):
    stacks.append((["main", *(f"r{rng.randrange(1000)}" for _ in range(20))], 1))

starts = {}
samples = [
    {"stack": [hex(starts.setdefault(name, 16 * len(starts)) + 8) for name in stack[::-1]], "count": count}
    for stack, count in stacks
]
functions = [{"name": name, "start": hex(start), "size": "0x10"} for name, start in starts.items()]
engine = {"name": "engine", "start": "0x0", "size": hex(16 * len(starts)), "functions": functions}
with open("in.json", "w") as file:
    file.write(json.dumps({"modules": [engine], "samples": samples}))


# This is CPU time, which other work on the machine changes least.
def seconds_for(*options):
    before = resource.getrusage(resource.RUSAGE_CHILDREN)
    command = [os.environ["PROGRAM"], "in.json", "-o", "out", *options]
    subprocess.run(command, check=True, stdout=subprocess.DEVNULL, timeout=600)
    after = resource.getrusage(resource.RUSAGE_CHILDREN)
    return after.ru_utime + after.ru_stime - before.ru_utime - before.ru_stime


without_copies, with_copies = seconds_for("--max-copies", "0"), seconds_for()
with open("out/in.graph.json") as file:
    nodes = json.load(file)["nodes"]

copied = {node["name"] for node in nodes if "via" in node}
print(f"{len(copied)} copied in {with_copies:.1f} s, against {without_copies:.1f} s")
assert len(nodes) == 500 and copied == {"Run", *(f"g{job}" for job in range(JOBS))}
assert with_copies <= 2 * without_copies + SECONDS_OF_NOISE
