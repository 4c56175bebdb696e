#!/usr/bin/env python3
# Checks that the built program, $PROGRAM, takes time in step with a recording's size, whichever of
# its parts grows. Each shape is given numbers in an order that's costly for a list kept sorted.
import random

from helpers import SECONDS_OF_NOISE, convert, engine, stack_of, symbol, write_recording

SMALL, FACTOR = 20_000, 8

# Caches and sorting add something to FACTOR. Quadratic work would multiply it by itself.
MOST_GROWTH = 3 * FACTOR


def sample(*functions):
    return {"stack": stack_of(functions)}


def modules_for(order):
    return [engine([symbol(f"f{at}", at) for at in order])]


# One function meets the others in ascending order, and a second in `order`.
def many_callees(order):
    samples = [sample(0, at) for at in sorted(order)] + [sample(1, at) for at in order]
    return {"modules": modules_for(order), "samples": samples}


def many_callers(order):
    samples = [sample(at) for at in sorted(order)] + [sample(at, 0, 1 + at % 2) for at in order]
    return {"modules": modules_for(order), "samples": samples}


# Each function depends on its caller, and so is worth a copy.
def many_copies(order):
    samples = [sample(caller, at, 2 + caller) for at in order if at > 3 for caller in [0, 1]]
    return {"modules": modules_for(order), "samples": samples}


# The copies all go through one function, which half of the functions reach by stacks of their own.
def many_copies_behind_one(order):
    samples = []
    for at in order:
        for caller in [0, 1] if at > 5 else []:
            samples.append(sample(caller, 4, at, 2 + caller) if at % 2 else sample(at, caller, 4, 5))
    return {"modules": modules_for(order), "samples": samples}


def many_tasks(order):
    tasks = [{"id": at, **sample(at), "parent": at // 2 if at else None} for at in order]
    samples = [{**sample(0, 1 + at % 2), "task": at} for at in order]
    return {"modules": modules_for(order), "tasks": tasks, "samples": samples}


def many_unknown_addresses(order):
    return {"samples": [sample(at, at + len(order)) for at in order]}


def many_modules_that_share_a_name(order):
    modules = [{**symbol(f"m{at}", at), "functions": [symbol("init", 0)]} for at in order]
    return {"modules": modules, "samples": [sample(at) for at in order]}


# Descending, but for a shuffled tenth.
def order_of(count):
    order = list(reversed(range(count)))
    order[: count // 10] = random.Random(1).sample(order[: count // 10], count // 10)
    return order


def time_shape(shape, count, options):
    write_recording("in", shape(order_of(count)))
    return convert("in", "--replace", *options)


ROOMY = ["--min-percent", "0", "--max-nodes", str(4 * SMALL * FACTOR)]

too_slow = []
for shape, *options in [
    (many_callees,),
    (many_callers,),
    (many_callers, "--split", "f0", *ROOMY),
    (many_callers, "--fold", "engine", "--keep", "f0"),
    (many_copies, *ROOMY),
    (many_copies, "--min-percent", "0", "--max-nodes", str(SMALL)),
    (many_copies_behind_one, *ROOMY),
    (many_tasks,),
    (many_tasks, "--fold", "engine"),
    (many_unknown_addresses,),
    (many_modules_that_share_a_name,),
    (many_modules_that_share_a_name, "--split", "init", *ROOMY),
]:
    small, large = (time_shape(shape, count, options) for count in [SMALL, SMALL * FACTOR])
    name = " ".join([shape.__name__, *options])
    print(f"{name}: {small:.2f} s, then {large:.2f} s")
    if large > MOST_GROWTH * small + SECONDS_OF_NOISE:
        too_slow.append(name)

assert not too_slow, too_slow
