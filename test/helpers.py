# Builds recordings for the scripts, and runs the built program, $PROGRAM, on them.
# A function is known by its number, which says where its code is in its module.
import json, os, resource, subprocess

FUNCTION_SIZE = 16

# What a comparison of two times allows for, besides the ratio that it expects.
SECONDS_OF_NOISE = 1


def symbol(name, function):
    return {"name": name, "start": hex(function * FUNCTION_SIZE), "size": hex(FUNCTION_SIZE)}


def engine(symbols, start=0):
    size = len(symbols) * FUNCTION_SIZE
    return {"name": "engine", "start": hex(start), "size": hex(size), "functions": symbols}


# The outermost function comes first, and `start` is their module's.
def stack_of(functions, start=0):
    return [hex(start + each * FUNCTION_SIZE + FUNCTION_SIZE // 2) for each in reversed(functions)]


def write_recording(name, recording):
    with open(f"{name}.json", "w") as file:
        file.write(json.dumps(recording))


# Returns the CPU seconds that it took, which other work on the machine changes least.
def convert(name, *options):
    before = resource.getrusage(resource.RUSAGE_CHILDREN)
    command = [os.environ["PROGRAM"], f"{name}.json", "-o", "out", *options]
    subprocess.run(command, check=True, stdout=subprocess.DEVNULL, timeout=600)
    after = resource.getrusage(resource.RUSAGE_CHILDREN)
    return after.ru_utime + after.ru_stime - before.ru_utime - before.ru_stime


def graph_path(name):
    return f"out/{name}.graph.json"


def read_graph(name):
    with open(graph_path(name)) as file:
        return json.load(file)
