# Reviews

## 2027-01-09, of 4ae2cc8
Stacks are written outermost first, and `lib:f` is the function `f` of the module `lib`.

### Bug: when the node limit binds, copies that fit are dropped, and the run can take minutes
Convert these stacks, all of one module, with `--max-nodes 30`:

| Count | Stack | |
|-|-|-|
| 1,000 | `A Run` | |
| 1,000 | `B Run z` | |
| 100 | `A Run gN x` | for each of `g0`, `g1` and `g2` |
| 100 | `B Run gN y` | the same |
| 5 | `mN` | for each of `m0` to `m39` |

**The right answer** has four copies, `Run <- A` and each `gN <- Run <- A`, and no loss. SPEC.md keeps
copies of the functions that depend most on their caller, and NOTES.md gives them up to a fifth of the
nodes beyond the minimum, less only what they don't need. That's 5 here, which is enough even though
the last copy needs room for two. Each is far over both thresholds, and `--max-nodes 100` makes them.

**The program** makes only `Run <- A`, and reports three losses of 50 samples. Their nodes go to
functions with 5 samples each. It's the same at `--max-nodes` 40 and 45.

**It also happens with the default options, and is slow.** Take 150,000 each of the first two stacks,
10,000 each of the next two for `g0` to `g89`, and 400,000 single samples of `main` followed by 20
random functions out of 1,000 (136 MB). There's room for 99 copies, and these need 91. The graph has
1, and took 186 seconds, against 18 with `--max-copies 0`. This is the shape of a thread pool whose
jobs depend on their launcher. The busy recording of test/large.py is slowed too: 17 seconds at
`--max-nodes 1000`, against 4 at 900 and 5 at 2000.

### For the owner to decide
Each of these follows a rule in README.md or NOTES.md, but could hurt a user.
1. **A copy's name can say the opposite of what happened.** With 100 each of `b f c f g x` and
   `c f b f g y`, the copy `g <- f <- b` has just the samples in which `c` called the `f` that called
   `g`. The ticket and README.md say that this name means that `b` did, "even if `f` is split and
   recursive". But unless `f` is split, the name goes by the outermost `f`. `--fold` makes that
   common, since `[other]` then recurs. Should the copies change, or that sentence?
2. **Folding a module that starts every stack, as libc does, ends the copies through it.** With 100
   each of `libc:start main A libc:qsort cmp x` and `libc:start main B libc:qsort cmp y`, there's a
   copy `cmp <- qsort <- A`. With `--fold libc` there's no copy at all, since the later `[other]`
   counts as recursion. The loss is reported.
3. **Two functions with one name in one module become one, with no warning.** If one file's static
   `init` calls another's, the graph shows a single `init` that calls itself.
4. **Of two names for the same code, the second is lost, with no warning.** If `a` and `b` have the
   same range, `a` gets all the samples, and `--keep b` says `No function matches: b`.
5. **One overlap refuses a whole recording,** even between two symbols that no sample is in.
6. **`--fold` leaves a module's unknown code its node.** This is NOTES.md's open question.

### What else was tried, with no bug found
- 12,000 random recordings against a separate recount, with inlining, shared names, missing tasks,
  and random limits, `--keep`, `--split` and `--fold`. It checked each function's counts, which calls
  there are, the node limit, `folded`, `unjoined` and `No module matches`, and that shuffling the
  samples changes nothing. It didn't recount the losses or the calls' samples.
- No samples, totals at and over 2^63 - 1, the largest options, addresses at both ends of memory,
  inlining 130 deep (300 is refused), and control characters in names.
- A file that's cut short, a folder, a pipe and a graph as recordings. Long and non-UTF-8 file names,
  links in a graph's place, and twelve runs at once for one graph.
- README.md's examples, the limit of 64 callers, the settled limit on a split node's outer calls, and
  600,000 samples (25 to 61 seconds, by the node limit).
