# Notes

## Open questions
- SPEC.md names no format for the recordings or for the viewer. Both are JSON of this project's own
  design. Do the team's archive and viewer need an adapter, or should the formats change?
- Two rules can collide: every module with unknown addresses needs a node, and there may be more
  such modules than the node limit allows. Neither rule gives way. The recording is refused, and the
  message names the smallest limit that would do.

## Rules that must always hold
1. The functions' own sample counts add up exactly to the recording's total.
2. Recursion never counts one sample twice toward a function's inclusive cost, even when that
   function is kept as several copies.
3. Unknown addresses stay visible under their module.
4. A graph never has more nodes than its limit.
5. A worker's samples count toward the code that launched its task.
6. If the graph hides that a function behaves differently for some caller, I'm told.
7. Converting never overwrites a recording, and never leaves half a graph.
