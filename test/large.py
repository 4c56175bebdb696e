#!/usr/bin/env python3
# Converts large recordings with the built program, $PROGRAM, and recounts their graphs.
# An argument sets the number of samples.
import collections, random, sys

from helpers import convert, engine, read_graph, stack_of, symbol, write_recording

SAMPLES = int(sys.argv[1]) if len(sys.argv) > 1 else 100_000
FUNCTIONS = 50_000
BASE, JIT = 0x7F00_0000_0000, 0xFFFF_8000_0000_0000


# Every tenth function has another inlined into it.
def names_at(function):
    return [f"f{function}"] + ([f"inline{function % 700}"] if function % 10 == 0 else [])


def symbol_at(function):
    outer, *inlined = [symbol(name, function) for name in names_at(function)]
    return {**outer, "inlined": inlined}


def checked_graph(name, tasks, samples, max_nodes, *options):
    jit = {"name": "jit", "start": hex(JIT), "size": "0x100000"}
    modules = [engine([symbol_at(function) for function in range(FUNCTIONS)], BASE), jit]
    write_recording(name, {"modules": modules, "tasks": tasks, "samples": samples})
    seconds = convert(name, "--max-nodes", str(max_nodes), *options)
    print(f"{name}: {seconds:.1f} s of CPU time")

    graph = read_graph(name)
    assert len(graph["nodes"]) <= max_nodes and len(graph["lost"]) <= 2 * max_nodes
    assert sum(node["self"] for node in graph["nodes"]) == graph["samples"] == len(samples)
    assert all(node["self"] <= node["inclusive"] for node in graph["nodes"])
    return graph


def inclusive_by_name(graph):
    counts = collections.Counter()
    for node in graph["nodes"]:
        counts[node["name"]] += node["inclusive"]
    return counts


def split_nodes(graph):
    nodes = [node for node in graph["nodes"] if "split" in node]
    return {(node["name"], *node.get("via", [])): node["inclusive"] for node in nodes}


# Random walks over a call graph with hot paths, shared utilities, cycles and a pool of workers.
def busy_recording():
    rng = random.Random(1)
    callees = [
        [int(FUNCTIONS ** rng.random()) for _ in range(rng.randint(1, 6))] for _ in range(FUNCTIONS)
    ]

    def walk(start, depth):
        stack = list(start)
        for _ in range(depth):
            choices = callees[stack[-1]]
            stack.append(choices[int(len(choices) * rng.random() ** 4)])
        return stack

    launches = [walk([0], rng.randint(3, 15)) + [49_990] for _ in range(2000)]
    tasks = [{"id": at, "stack": stack_of(stack, BASE)} for at, stack in enumerate(launches)]
    samples, expected = [], collections.Counter()
    for _ in range(SAMPLES):
        task = rng.randrange(len(tasks)) if rng.random() < 0.3 else None
        start = [0] if task is None else [49_991, 49_992, launches[task][2] + 1]
        stack = walk(start, rng.randint(5, 60))
        samples.append({"stack": stack_of(stack, BASE), "task": task})
        joined = stack if task is None else launches[task] + stack
        expected.update({name for function in joined for name in names_at(function)})
        if rng.random() < 0.05:
            samples[-1]["stack"].insert(0, hex(JIT + rng.randrange(0x10000)))
            expected["[unknown in jit]"] += 1

    return tasks, samples, expected


def busy_engine():
    tasks, samples, expected = busy_recording()
    ranked = [name for name, _ in expected.most_common() if name != "[unknown in jit]"]
    split, kept = ranked[:10], ranked[-100:]
    named = [f"--split={name}" for name in split] + [f"--keep={name}" for name in kept]
    for limits in [(500,), (5000, "--min-percent", "0"), (1000, *named)]:
        graph = checked_graph("busy", tasks, samples, *limits)
        counts = inclusive_by_name(graph)
        del counts["[other]"]
        assert all(count == expected[name] for name, count in counts.items())
        assert any("via" in node for node in graph["nodes"])
        assert sum(graph["unknown"][0]["addresses"].values()) == expected["[unknown in jit]"]

    assert {name for name, *_ in split_nodes(graph)} == set(split) and set(kept) <= set(counts)

    # Every second costly function is kept, so the stacks go in and out of [other].
    kept = ranked[:600:2]
    named = [f"--keep={name}" for name in kept]
    graph = checked_graph("busy", tasks, samples, 500, "--fold", "engine", *named)
    counts = inclusive_by_name(graph)
    del counts["[other]"]
    assert counts == {name: expected[name] for name in [*kept, "[unknown in jit]"]}
    assert [code["functions"] for code in graph["folded"]] == [len(ranked) - len(kept)]


def deep_recursion():
    samples = [{"stack": stack_of([1, 2] * (5 * SAMPLES), BASE)}]
    assert inclusive_by_name(checked_graph("deep", [], samples, 500)) == {"f1": 1, "f2": 1}
    graph = checked_graph("deep", [], samples, 500, "--split", "f1")
    assert split_nodes(graph) == {("f1", "[root]"): 0, ("f1", "f2"): 1}
    graph = checked_graph("deep", [], samples, 500, "--fold", "engine", "--keep", "f1")
    assert inclusive_by_name(graph) == {"f1": 1, "[other]": 1}


# Each task launches the next, so the joined stacks' total length is quadratic in the file's size.
def long_chain_of_tasks():
    tasks = [
        {"id": at, "stack": stack_of([1, 2], BASE), "parent": at - 1 if at else None}
        for at in range(SAMPLES)
    ]
    jobs = [3 if at < SAMPLES // 2 else 4 for at in range(SAMPLES)]
    samples = [{"stack": stack_of([1, job], BASE), "task": at} for at, job in enumerate(jobs)][::-1]
    graph = checked_graph("chain", tasks, samples, 500)
    expected = {"f1": SAMPLES, "f2": SAMPLES, "f3": jobs.count(3), "f4": jobs.count(4)}
    assert inclusive_by_name(graph) == expected
    graph = checked_graph("chain", tasks, samples, 500, "--split", "f1", "--split", "f2")
    assert split_nodes(graph) == {("f1", "[root]"): 0, ("f1", "f2"): SAMPLES, ("f2", "f1"): SAMPLES}
    graph = checked_graph("chain", tasks, samples, 500, "--fold", "engine")
    assert inclusive_by_name(graph) == {"[other]": SAMPLES}


if __name__ == "__main__":
    busy_engine()
    deep_recursion()
    long_chain_of_tasks()
