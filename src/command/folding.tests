// What --fold does.
import server/scenarios
import /src/main { expect_report, expect_reports }

test "a module is folded however costly it is, and what it calls is kept" with scenarios {
  lines: List<Text> = [
    "main qsort@libc merge@libc compare 500",
    "main qsort@libc merge+swap@libc 300",
    "main qsort@libc 200",
  ]
  expected = """
    1,000 samples in 3 nodes
    Folded into [other]: 3 functions, 500 self samples

    No lost calling context was found.
    """
  expect_report(lines, "--fold libc", expected)
}

test "the room that a folded module frees goes to other functions" with scenarios {
  lines: List<Text> = [
    "main parse read@libc sys@libc 400",
    "main read@libc sys@libc 300",
    "main layout 150",
    "main paint 100",
    "main idle 30",
    "main log 20",
  ]
  expected = """
    1,000 samples in 5 nodes
    Folded into [other]: 4 functions, 750 self samples

    No lost calling context was found.
    """
  expect_report(lines, "--fold libc --max-nodes 5 --max-copies 0", expected)
}

test "what --keep and --split call for is kept in a folded module" with scenarios {
  lines: List<Text> = [
    "main malloc@libc grow@libc mmap@libc 400",
    "main qsort@libc merge@libc compare 350",
    "main find compare 250",
  ]
  expected = """
    1,000 samples in 7 nodes
    Folded into [other]: 3 functions, 400 self samples

    Copies that keep their callers apart:
    inclusive  self  function <- callers
          350   350  compare <- merge
          250   250  compare <- find

    Calling context that the graph loses:
    misplaced   of  actual  implied  in     function <- callers
          187  350     350      163  merge  [other] <- main
    """
  expect_report(lines, "--fold libc --keep malloc --split compare --max-copies 0", expected)
}

test "a folded module's unknown code keeps its node and its listing" with scenarios {
  expected = """
    80 samples in 5 nodes
    Folded into [other]: 2 functions, 30 self samples
    Unknown in gl: 1 address, 50 self samples

    Copies that keep their callers apart:
    inclusive  self  function <- callers
           30     0  [unknown in gl] <- main
           30    30  [other] <- [unknown in gl]

    No lost calling context was found.
    """
  expect_report(["main draw@gl ?gl 50", "main ?gl blend@gl 30"], "--fold gl", expected)
}

test "[other] gets automatic copies when it holds a module" with scenarios {
  lines: List<Text> = [
    "main a qsort@libc merge@libc byName 60",
    "main b qsort@libc merge@libc bySize 40",
  ]
  expected = """
    100 samples in 7 nodes
    Folded into [other]: 2 functions, 0 self samples

    Copies that keep their callers apart:
    inclusive  self  function <- callers
           40     0  [other] <- b

    No lost calling context was found.
    """
  expect_report(lines, "--fold libc", expected)
}

test "a folded module's functions keep their labels and losses" with scenarios {
  lines: List<Text> = [
    "main a init@libc fast@libc 60",
    "main b init@libc slow@libc 40",
    "main init 10",
  ]
  expected = """
    110 samples in 5 nodes
    Folded into [other]: 3 functions, 100 self samples

    Calling context that the graph loses:
    misplaced  of  actual  implied  in    function <- callers
           24  40      40       16  slow  init (libc) <- b
    """
  expect_report(lines, "--fold libc", expected)
}

test "every module may be folded" with scenarios {
  lines: List<Text> = ["main draw memcpy@libc 70", "main post => worker@libc job 30"]
  expected = """
    100 samples in 1 node
    Folded into [other]: 6 functions, 100 self samples

    No lost calling context was found.
    """
  expect_report(lines, "--fold app --fold libc --max-copies 0", expected)
}

test "each recording folds its own modules, and says which it lacks" with scenarios {
  recordings: List<(Str, List<Text>)> = [
    ("lone.json", ["main sin@libm 6000", "main 3999", "main tiny 1"]),
    ("absent.json", ["main draw 6000", "main 3999", "main tiny 1"]),
  ]
  expected = """
    lone.json -> lone.graph.json
    10,000 samples in 2 nodes
    Folded into [other]: 2 functions, 6,001 self samples

    No lost calling context was found.

    absent.json -> absent.graph.json
    10,000 samples in 3 nodes
    No module matches: libm

    No lost calling context was found.


    """
  expect_reports(recordings, "--fold libm", expected)
}

test "a module's name is taken whole, and those that match nothing are listed" with scenarios {
  lines: List<Text> = ["main memcpy@libc 50", "main sin@libm 30", "main 20"]
  options = "--fold gl --fold libc --fold Libc --fold lib --fold gl --fold libc,libm --fold main"
  expected = """
    100 samples in 3 nodes
    Folded into [other]: 1 function, 50 self samples
    No function matches: gone
    No module matches: Libc
    No module matches: gl
    No module matches: lib
    No module matches: libc,libm
    No module matches: main

    No lost calling context was found.
    """
  expect_report(lines, "{options} --keep gone", expected)
}

test "a module matches even if its code is all unknown, kept or in a launcher" with scenarios {
  lines: List<Text> = ["main ?gl 5", "main sin@libm 3", "post@libc => job 2", "? 1"]
  options = "--fold gl --fold libm --keep sin --fold libc --fold '' --fold -o --fold '\u{1b}'"
  expected = """
    11 samples in 6 nodes
    Folded into [other]: 1 function, 0 self samples
    Unknown in no module: 1 address, 1 self sample
    Unknown in gl: 1 address, 5 self samples
    No module matches:{" "}
    No module matches: \u{fffd}
    No module matches: -o

    No lost calling context was found.
    """
  expect_report(lines, options, expected)
}
