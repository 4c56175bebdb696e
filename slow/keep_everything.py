#!/usr/bin/env python3
# Checks that the built program, $PROGRAM, can keep every function and copy of test/large.py's busy
# recording in under two minutes. Run it in an empty folder.
import pathlib, sys, time

sys.dont_write_bytecode = True
sys.path.insert(0, str(pathlib.Path(__file__).resolve().parent.parent / "test"))
from large import busy_recording, checked_graph, inclusive_by_name

tasks, samples, expected = busy_recording()
started = time.monotonic()
graph = checked_graph("busy", tasks, samples, 1_000_000, "--min-percent", "0")
assert time.monotonic() - started < 120
assert len(graph["nodes"]) > 500_000 and inclusive_by_name(graph) == expected
