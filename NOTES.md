# Notes

## Rules that must always hold
1. The functions' own sample counts add up exactly to the recording's total.
2. Recursion never counts one sample twice toward a function's inclusive cost, even when that
   function is kept as several copies.
3. No node's `self` exceeds its `inclusive`.
4. Keeping, splitting or folding never changes what the nodes of a function that's shown add up to,
   self or inclusive.
5. A worker's samples count toward the code that launched its task.
6. Unknown addresses stay visible under their module, even one that's folded.
7. A graph never has more nodes than its limit, whatever is named, folded or copied, and never lists
   more than twice as many losses.
8. A function that `--keep` or `--split` names is never in `[other]`.
9. A split function's copy holds exactly its caller's calls.
10. When the node limit binds, a copy that's worth making and fits in the copies' fifth is made. It
    needs room for a node per caller in its name, even if some of those are there already. One that's
    only worth making, or only fits, because of the functions that took the last nodes isn't made.
11. The report says which callers a function behaves most differently for, if the graph hides it. A
    folded function's loss may only be counted, but every loss that's found is listed or counted.
12. A search that may have missed a worse loss says so, whatever is split.
13. Wherever the graph's calls mix a function's copies again, it says so.
14. Converting never overwrites a recording, and never leaves half a graph. Without `--replace`, it
    never replaces a graph made from other bytes either.

## Other rules
These are the ones that neither SPEC.md nor README.md gives.

### Recordings
- Symbols and modules of size 0 are ignored. But a symbol that sticks out of its owner refuses the
  recording, even if the owner's size is 0.
- A repeated task id refuses the recording, and so does a cycle of tasks that a sample leads to.
- A sample with an empty stack counts toward a function called `[no stack]`.

### Names
- A NAME or a MODULE is the argument after its option, even if it starts with a dash, as
  `-[View draw]` does.
- A function that's named `[root]`, `[self]` or `[other]` has its module in its label. If two labels
  would still be the same, the later one by module and name gets a `'` added.
- A NAME is compared with names, and not with labels, so a label's added `'` matches nothing. A real
  function that's named `[other]` does match, and so does `[no stack]`.
- A MODULE matches every module with that name, even one whose sampled code is all unknown or kept.
  Code that's in no module can't be named.

### Folding
- Functions are ranked by inclusive samples, then by their own samples, then by module and name.
- If nothing else is folded, even with `--fold`, a single minor function keeps its name if it fits,
  since folding it would save nothing.
- A run of folded frames, or of one module's unknown frames, is one frame, unless a task was
  launched inside it.

### Copies
- A sample counts once toward a caller's share of a split function, however often it has that call.
- Automatic copies are chosen by what a function's innermost call did. A loss in an outer call gets
  no copy.
- Automatic copies are chosen on the folded stacks, so none is made for one of the callers in
  `[other]`.
- An automatic copy has to put at least `--min-percent` of all samples right, and its callers'
  outcomes have to differ from the other callers' by at least a tenth.
- Automatic copies are made one at a time, each time the one that puts the most misplaced samples
  right per caller in its `via`. Of two callers that tie, the rarer gets the copy.
- The fifth's spare nodes go back to functions for as long as the copies that those call for fit too.
  If the next function's don't, it still gets its node. Then the copies that were made stay, new ones
  share what's left, and any rest goes to further functions.

### Losses
- Losses only compare callers that share a node. If copies keep the callers apart, no loss is
  listed, even if the callees that they differ by are all in `[other]`.
- Losses tell callees apart by function. A node that calls several copies of one is in `mixed`,
  however few the samples, and whether or not its callers go to different copies.
- Of a node's losses that tie, `outermost` is listed, then `innermost`, then the lowest call number.
- A folded function's loss is compared with `--min-percent` as it's printed, rounded up.
- Only a loss's own `via` is ever cut, and not a copy's, even where a loss's row names that copy.
- A function is in `cut_short` if the calls in a set that the limit left together misplace more, one
  by one, than the worst loss that was found for it in that node, by any of its calls. So a larger
  loss is possible but not certain, and a loss in one copy doesn't excuse another.

### Files
- A graph that's replaced takes the new run's path as its `source`.
- A recording that's refused leaves any earlier graph of the same name as it was.
- Runs that share an output folder take turns to check and save, by a lock (flock) on the folder.
