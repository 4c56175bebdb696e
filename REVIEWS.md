# Reviews

## 2027-01-09, of 4ae2cc8
Stacks are written outermost first, and `lib:f` is the function `f` of the module `lib`.

### Bug: when the node limit binds, copies that fit are dropped, and the run can take minutes
Convert these stacks, all of one module, with `--max-nodes 30`:

| Count | Stack | |
|-|-|-|
| 1,000 | `A Run` | |
| 1,000 | `B Run z` | |
| 100 | `A Run gN x` | for each of `g0`, `g1` and `g2` |
| 100 | `B Run gN y` | the same |
| 5 | `mN` | for each of `m0` to `m39` |

**The right answer** has four copies, `Run <- A` and each `gN <- Run <- A`, and no loss. SPEC.md keeps
copies of the functions that depend most on their caller, and NOTES.md gives them up to a fifth of the
nodes beyond the minimum, less only what they don't need. That's 5 here, which is enough even though
the last copy needs room for two. Each is far over both thresholds, and `--max-nodes 100` makes them.

**The program** makes only `Run <- A`, and reports three losses of 50 samples. Their nodes go to
functions with 5 samples each. It's the same at `--max-nodes` 40 and 45.

**It also happens with the default options, and is slow.** Take 150,000 each of the first two stacks,
10,000 each of the next two for `g0` to `g89`, and 400,000 single samples of `main` followed by 20
random functions out of 1,000 (136 MB). There's room for 99 copies, and these need 91. The graph has
1, and took 186 seconds, against 18 with `--max-copies 0`. This is the shape of a thread pool whose
jobs depend on their launcher. The busy recording of test/large.py is slowed too: 17 seconds at
`--max-nodes 1000`, against 4 at 900 and 5 at 2000.

### For the owner to decide
Each of these follows a rule in README.md or NOTES.md, but could hurt a user.
1. **A copy's name can say the opposite of what happened.** With 100 each of `b f c f g x` and
   `c f b f g y`, the copy `g <- f <- b` has just the samples in which `c` called the `f` that called
   `g`. The ticket and README.md say that this name means that `b` did, "even if `f` is split and
   recursive". But unless `f` is split, the name goes by the outermost `f`. `--fold` makes that
   common, since `[other]` then recurs. Should the copies change, or that sentence?
2. **Folding a module that starts every stack, as libc does, ends the copies through it.** With 100
   each of `libc:start main A libc:qsort cmp x` and `libc:start main B libc:qsort cmp y`, there's a
   copy `cmp <- qsort <- A`. With `--fold libc` there's no copy at all, since the later `[other]`
   counts as recursion. The loss is reported.
3. **Two functions with one name in one module become one, with no warning.** If one file's static
   `init` calls another's, the graph shows a single `init` that calls itself.
4. **Of two names for the same code, the second is lost, with no warning.** If `a` and `b` have the
   same range, `a` gets all the samples, and `--keep b` says `No function matches: b`.
5. **One overlap refuses a whole recording,** even between two symbols that no sample is in.
6. **`--fold` leaves a module's unknown code its node.** This is NOTES.md's open question.

### What else was tried, with no bug found
- 12,000 random recordings against a separate recount, with inlining, shared names, missing tasks,
  and random limits, `--keep`, `--split` and `--fold`. It checked each function's counts, which calls
  there are, the node limit, `folded`, `unjoined` and `No module matches`, and that shuffling the
  samples changes nothing. It didn't recount the losses or the calls' samples.
- No samples, totals at and over 2^63 - 1, the largest options, addresses at both ends of memory,
  inlining 130 deep (300 is refused), and control characters in names.
- A file that's cut short, a folder, a pipe and a graph as recordings. Long and non-UTF-8 file names,
  links in a graph's place, and twelve runs at once for one graph.
- README.md's examples, the limit of 64 callers, the settled limit on a split node's outer calls, and
  600,000 samples (25 to 61 seconds, by the node limit).

## 2027-01-09, second review, of 69ba419
The code is the same as in the review above, so that review's bug is still open.

### Bug: a copy can remove a loss from the report, though the graph's calls still lose it
Convert 100 each of `A lib:f g lib:h x` and `B lib:f g lib:h y` with `--fold lib`.

**The program** makes the copy `[other] <- A`, and says `No lost calling context was found.` But `g`
is one node. Both `[other]` nodes call it, and it calls each of them in 100 samples. So a viewer that
follows the calls sends half of `A`'s samples from `g` to the node that calls `y`, and `A` never led
to `y`. The recursion `A f g f x` and `B f g f y` does the same, with no options.

It also happens with no recursion. Convert these with `--split f`:

| Count | Stack | |
|-|-|-|
| 6 | `mN f g x` | for each of `m0` to `m3` |
| 6 | `kN f g y` | for each of `k0` to `k3` |
| 2,500 | `kN` | the same |

The graph has the copy `g <- f <- [other]`, and again no loss. But `f` is one node, which calls each
`g` in 24 samples, so the calls imply that half of `k0`'s go to `x`. They imply just the same with
`--max-copies 0`, and then the report does list `g <- f <- k0`.

**The right answer** either keeps the callers apart in the shared node too (`g` in the first case, and
`f` in the second), or lists a loss. SPEC.md's viewer stores only functions and calls, and the command
has to show what that loses. NOTES.md's rule 6 says the same, and only excuses a report when "copies
keep the callers apart". README.md lists a loss "for each `node` that hides a dependence", and says
that the shared callers along a `via` are copied too. The counts are right, and someone who reads the
copies' names can work out the truth, but the calls don't show it and nothing warns of that.

### Bug: asking to keep everything takes minutes, on an ordinary recording
Convert the busy recording of test/large.py (100,000 samples, 69 MB) with `--min-percent 0
--max-nodes 1000000`. I stopped it after 25 minutes, with no graph and nothing printed. It takes 4
seconds with `--max-copies 0`, and 10, 38 and 88 at `--max-nodes` 20,000, 40,000 and 80,000.

README.md warns of thousands of copies of one function, but it's slow with one copy each too. Take one
sample each of `A gN x` and `B gN y`, for many `gN`, with the same options. The node limit never
binds here, so this isn't the first review's bug.

| `gN` | File | CPU seconds | With `--max-copies 0` |
|-|-|-|-|
| 40,000 | 9 MB | 14 | 0.5 |
| 80,000 | 18 MB | 59 | 1 |
| 160,000 | 36 MB | 226 | 3 |

**The right answer** is the same graph in seconds, since each copy settles just two samples, and
README.md says that time grows in step with the callees and callers. Each time here is from one run,
with up to three others going on four cores.

### For the owner to decide
These go on from the list above. Each follows a rule in README.md or NOTES.md, but could hurt a user.

7. **A worker's job gets no copy for its launcher if both threads run the same loop,** as a browser's
   may. With 100 each of `main Run A Post` launching `Worker Run Job x`, and the same with `B` and
   `y`, the second `Run` counts as recursion. The loss is reported, but splitting `Run`, `Job`,
   `Worker` and `Post` together doesn't recover it. Without the first `Run`, the copies are made.
8. **A stripped library ends the copies through it, with no option given.** This is case 2 with
   libc's code unknown. The loss is reported, but unknown code can't be split. So README.md's advice
   for a row with one caller doesn't work on `[unknown in jit] <- A`: it gives `No function matches`.
9. **Two modules with one name mix their unknown addresses, with no warning.** With `jit` at 0x1000
   and another `jit` at 0x5000, 70 samples at 0x1010 and 30 at 0x5010 become one address, 0x10, with
   100. That suits a library that's loaded twice, but not two regions of generated code.
10. **`--split` can lose context that the graph had.** With 100 each of `A p f g x` and `B p f g y`,
    there's no loss. `--split f` removes the copies, and `g <- f <- p <- A` is reported as lost.

### What else was tried, with no bug found
- 19,110 random graphs against a separate recount of what the first review left out: each copy's
  counts, each call's samples, each node's worst loss and its numbers, and `unlisted`. They had
  recursion, tasks, unknown code and random options, but no inlining. The recount takes the graph's
  nodes as given, and tells callees apart by function, so it doesn't see the first bug in general.
- 1,000 more, with totals of exactly 2^63 - 1 or recursion about 64 deep. None had a larger loss than
  it listed. Graphs with a `cut_short` or a `skipped` were left out.
- Repeated JSON fields, a byte-order mark, counts that aren't whole, two documents in one file, half a
  surrogate pair, and odd hex.
- Names that look like options, repeated options, an `--out` that is blank, a file or a link,
  and a standard output that's full or closed.
- Thread pools of 200,000 samples (up to 33 seconds), shared chains of 200 callers, and an event loop
  of 20,000 tasks that each launch the next.
