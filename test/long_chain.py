#!/usr/bin/env python3
# Checks that the built program, $PROGRAM, writes a small graph when thousands of functions each
# depend on the start of one long stack.
import os

from helpers import convert, engine, graph_path, read_graph, stack_of, symbol, write_recording

LENGTH, MAX_NODES = 6000, 500
names = [f"c{at}" for at in range(LENGTH)] + ["a", "b"]
A, B = LENGTH, LENGTH + 1

# Under `a`, each function is sampled, in a task that the one before it launched.
tasks = [{"id": 0, "stack": stack_of([A])}]
tasks += [{"id": at, "stack": stack_of([at - 1]), "parent": at - 1} for at in range(1, LENGTH)]
samples = [{"stack": stack_of([at]), "task": at} for at in range(LENGTH)]

# Under `b`, only the last is.
samples.append({"stack": stack_of([B, *range(LENGTH)])})

modules = [engine([symbol(name, at) for at, name in enumerate(names)])]
write_recording("in", {"modules": modules, "tasks": tasks, "samples": samples})
convert("in")
assert os.path.getsize(graph_path("in")) < 1_000_000
graph = read_graph("in")

# Every function in the chain but the last is a little more likely to call the next under `b`. The
# loss is listed if the function is kept, and counted if it isn't.
kept = {node["id"] for node in graph["nodes"] if node["name"].startswith("c")}
assert len(kept) == MAX_NODES - 2 and kept <= {loss["node"] for loss in graph["lost"]}
assert graph["unlisted"] == {"losses": LENGTH - 1 - len(kept), "largest": 1}
