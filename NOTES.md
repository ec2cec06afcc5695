# Notes

## Open questions
- **Does every buoy count on every leg?** The spec doesn't say. As in the Racing Rules of Sailing, a buoy counts only just before and just after its turn in the course. Otherwise a boat would be wrong for passing either side of the start pin on her way downwind.
- **Is an extra circle around a mark, in the required direction, a fault?** It is here, since what remains isn't the course. The Racing Rules allow it, for a penalty turn for instance.
- **Does a track through a buoy need review before the start or after the finish?** It gets one here, since the spec makes no exception.

## Rules that must always hold
1. No boat is cleared unless she started, passed every mark in order on its required side, and finished.
2. A boat that sailed the course is never called wrong.
3. A wrong rounding that is fully unwound leaves no trace in the verdict.
4. Adding points along the same track never changes the result.
5. A track that passes exactly through a buoy is sent for human review, and no other track is.

## Other rules
Starting and finishing
- A boat that's over the line at the gun has to come back and cross it. Being exactly on the line isn't over it.
- If she crosses the start line several times before the first mark, the last counts. If she never gets past that mark, the start from which she came nearest to it counts.
- With no `gun`, the whole track counts, so a warm-up around the first mark can be taken for the race.
- She finishes on reaching the finish line with the course complete, and nothing later undoes that. Until then she can correct a mistake, even if she has crossed the line.
- A boat that started and went wrong is given her last crossing of the finish line after the last mark that she got right.
- Times and places are interpolated between points, and rounded down. So a point that's added with a time of its own, and not the interpolated one, can change a time, and with it whether a start was before the gun.

Marks
- If the course bends away from a `round` mark by less than a right angle, a boat only has to pass it on the required side. If it bends away by more, she has to loop around it.
- A course is refused if a leg has no length or runs along its start or finish line, if a `pass` mark isn't strictly further along its leg than the one before, or if a mark's ray meets the ray or line next to it. There's no instruction for a gate, where a boat may round either of two marks.

Mistakes
- The mark that's blamed is the first that the tight string doesn't pass properly. A boat that leaves out the first mark on one lap, and rounds it on the next, is still on her first leg till then, so she's found a lap short at a later mark.
- A mark that wasn't passed is `missed` if the course turns there by a right angle or more, or if the boat didn't finish. Otherwise it's `the wrong side`. The place given is where she came nearest to it.
- Coming around the same mark twice is `an extra circle` if the boat stayed within half the next leg's length of it, and otherwise means that she missed the next mark.
- `corrected` lists wrong-way roundings and extra circles that were unwound. Going back for a mark that was skipped leaves nothing to cancel, so it isn't listed.

Files
- A bad track is reported, and the other boats are still checked. A bad course, or two tracks with the same name, stops the run.
- A track's times may repeat, but may not go backward. Its other columns are ignored.
- A picture replaces any earlier one of the same name.
