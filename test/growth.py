#!/usr/bin/env python3
# Checks that the built program, $PROGRAM, takes time in step with a recording's size.
import json, os, resource, subprocess

SMALL, FACTOR = 20_000, 8

# Caches and sorting add something to FACTOR. Quadratic work would multiply it by itself.
MOST_GROWTH = 3 * FACTOR


def address(function):
    return hex(function * 16 + 8)


def sample(*functions):
    return {"stack": [address(function) for function in reversed(functions)]}


def engine(count):
    functions = [{"name": f"f{at}", "start": hex(at * 16), "size": "0x10"} for at in range(count)]
    return [{"name": "engine", "start": "0x0", "size": hex(count * 16), "functions": functions}]


# One function meets the others in ascending order, and a second in `order`.
def many_callees(order):
    samples = [sample(0, at) for at in sorted(order)] + [sample(1, at) for at in order]
    return {"modules": engine(len(order)), "samples": samples}


# The least of `runs`, in CPU time, which other work on the machine hardly changes.
def seconds_for(recording, runs):
    with open("in.json", "w") as file:
        file.write(json.dumps(recording))

    def used():
        return resource.getrusage(resource.RUSAGE_CHILDREN).ru_utime

    times = []
    for _ in range(runs):
        before = used()
        command = [os.environ["PROGRAM"], "in.json", "-o", "out"]
        subprocess.run(command, check=True, stdout=subprocess.DEVNULL, timeout=600)
        times.append(used() - before)
    return min(times)


def descending(count):
    return list(reversed(range(count)))


small = seconds_for(many_callees(descending(SMALL)), runs=1)
large = seconds_for(many_callees(descending(SMALL * FACTOR)), runs=1)
print(f"{small:.2f} s, then {large:.2f} s")
assert large <= MOST_GROWTH * small
