#!/usr/bin/env python3
# Checks that the built program, $PROGRAM, writes a small graph when thousands of functions each
# depend on the start of one long stack.
import json, os, subprocess

LENGTH, MAX_NODES = 6000, 500
names = [f"c{at}" for at in range(LENGTH)] + ["a", "b"]
A, B = LENGTH, LENGTH + 1


def address(function):
    return hex(function * 16 + 8)


# Under `a`, each function is sampled, in a task that the one before it launched.
tasks = [{"id": 0, "stack": [address(A)]}]
tasks += [{"id": at, "stack": [address(at - 1)], "parent": at - 1} for at in range(1, LENGTH)]
samples = [{"stack": [address(at)], "task": at} for at in range(LENGTH)]

# Under `b`, only the last is.
samples.append({"stack": [address(at) for at in reversed([B, *range(LENGTH)])]})

functions = [{"name": name, "start": hex(at * 16), "size": "0x10"} for at, name in enumerate(names)]
engine = {"name": "engine", "start": "0x0", "size": hex(len(names) * 16), "functions": functions}
with open("in.json", "w") as file:
    json.dump({"modules": [engine], "tasks": tasks, "samples": samples}, file)

command = [os.environ["PROGRAM"], "in.json", "-o", "out"]
subprocess.run(command, check=True, stdout=subprocess.DEVNULL, timeout=600)
assert os.path.getsize("out/in.graph.json") < 1_000_000
with open("out/in.graph.json") as file:
    graph = json.load(file)

# Every function in the chain but the last is a little more likely to call the next under `b`. The
# loss is listed if the function is kept, and counted if it isn't.
kept = {node["id"] for node in graph["nodes"] if node["name"].startswith("c")}
assert len(kept) == MAX_NODES - 2 and kept <= {loss["node"] for loss in graph["lost"]}
assert graph["unlisted"] == {"losses": LENGTH - 1 - len(kept), "largest": 1}
