# Notes

## Open questions
- Does a copy "fit" under rule 17 if it's only worth making because of the functions that took the
  fifth's last nodes? I took it that it doesn't, since folding them to make room would remove the
  reason for it. So they keep their nodes, and the loss is reported. The other way leaves nodes
  unused, and still doesn't make the copy.
- Should a copy only need room for the nodes that it adds? The ticket doesn't name the rule below
  that it needs one per caller in its `via`, so I kept that. So the ticket's pool gets its four
  copies if the fifth is five nodes, but only three if it's four, or with `--max-copies 4`.

## Rules that must always hold
1. The functions' own sample counts add up exactly to the recording's total.
2. Recursion never counts one sample twice toward a function's inclusive cost, even when that
   function is kept as several copies.
3. Unknown addresses stay visible under their module, even one that I fold.
4. A graph never has more nodes than its limit, whatever I name or fold.
5. A worker's samples count toward the code that launched its task.
6. The report tells me which callers a function behaves most differently for, if the graph hides it.
   A folded function's loss may only be counted, but every loss that's found is listed or counted.
7. Converting never overwrites a recording, and never leaves half a graph.
8. Unless I give `--replace`, converting never replaces a graph made from other bytes.
9. A search that may have missed a worse loss says so, whatever I split.
10. A graph never lists more than twice as many losses as its node limit.
11. A function that I name is never in `[other]`.
12. A split function's copy holds exactly its caller's calls.
13. Keeping or splitting never changes what a function's nodes add up to, self or inclusive.
14. No node's `self` exceeds its `inclusive`.
15. Folding a module never changes what a function that's still shown adds up to, self or inclusive.
16. Wherever the graph's calls mix a function's copies again, it says so.
17. When the node limit binds, a copy that's worth making and fits in the copies' fifth is made, and
    the limit still holds.

## Other rules
- Functions are ranked by inclusive samples, then by their own samples, then by module and name.
- A single minor function keeps its name if it fits, since folding it would save nothing. But if
  `--fold` folds anything, `[other]` is there anyway, and it's folded too.
- `--fold` folds all of a module's functions, however costly, except those that `--keep` and `--split`
  call for. If it leaves none to fold, the graph is the same as without it.
- A MODULE matches if any of its code is on a sample's joined stack, even if that's all unknown or
  kept. It matches every module with that name, and code that's in no module can't be named.
- A run of folded frames, or of one module's unknown frames, is one frame, unless a task was
  launched inside it.
- A function is identified by its module's name and its own, so two with the same names are one.
- A function that's named `[root]`, `[self]` or `[other]` has its module in its label. If two labels
  would still be the same, the later one by module and name gets a `'` added.
- Of symbols with exactly the same range, the first listed is used. Symbols and modules of size 0
  are ignored. Any other overlap refuses the recording, and so does a symbol that sticks out of its
  owner, even if the owner's size is 0.
- The required minimum of nodes is one for each module's unknown code, those that `--keep` and
  `--split` call for, and one more if any function is left. A recording whose minimum is over the
  node limit is refused, and the message names the smallest limit that would do.
- A NAME or a MODULE is the argument after its option, even if it starts with a dash, as
  `-[View draw]` does.
- A NAME is compared with names, and not with labels, so a label's added `'` matches nothing. A real
  function that's named `[other]` does match, and so does `[no stack]`.
- A sample counts once toward a caller's share of a split function, however often it has that call.
- With `f` split and recursive, the copy `g <- f <- b` means that `b` called the `f` that called `g`.
  Unless `f` is split, and always in an `outermost` loss's `via`, it means that `b` called the
  outermost `f`.
- A repeated task id refuses the recording, and so does a cycle of tasks that a sample leads to.
- A sample with an empty stack counts toward a function called `[no stack]`.
- A file that's in a graph's place is only replaced if it reads as a graph. Any other is kept, even
  an empty one or a damaged graph, and even with `--replace`.
- A graph that's replaced takes the new run's path as its `source`.
- Runs that share an output folder take turns to check and save, by a lock (flock) on the folder.
- A recording that's refused leaves any earlier graph of the same name as it was.
- A function is in `cut_short` if the calls in a set that the limit left together misplace more, one
  by one, than the worst loss that was found for it in that node, by any of its calls. So a larger
  loss is possible but not certain, and a loss in one copy doesn't excuse another.
- A folded function's loss is compared with `--min-percent` as it's printed, rounded up.
- Only a loss's own `via` is ever cut, and not a copy's, even where a loss's row names that copy.
- Losses only compare callers that share a node. If copies keep the callers apart, no loss is
  listed, even if the callees that they differ by are all in `[other]`.
- Losses tell callees apart by function. A node that calls several copies of one is in `mixed`,
  however few the samples, and whether or not its callers go to different copies.
- Of a node's losses that tie, `outermost` is listed, then `innermost`, then the lowest call number.
- Automatic copies are chosen by what a function's innermost call did. A loss in an outer call gets
  no copy.
- They're chosen on the folded stacks, so none is made for one of the callers in `[other]`.
- They're made one at a time, each time the one that puts the most misplaced samples right per
  caller in its `via`. Of two callers that tie, the rarer gets the copy.
- An automatic copy needs room for a node per caller in its `via`, even if some of those are there
  already, as a split function's are.
- It has to put at least `--min-percent` of all samples right, and its callers' outcomes have to
  differ from the other callers' by at least a tenth.
- When the node limit binds, automatic copies get up to a fifth of the nodes beyond the required
  minimum. What they don't need goes back to functions, for as long as the copies that those call
  for fit too. If the next function's don't, it still gets its node. Then the copies that were made
  stay, new ones share what's left, and any rest goes to further functions.
