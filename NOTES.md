# Notes

## Open questions
- **Does every buoy count on every leg?** The spec doesn't say. As in the Racing Rules of Sailing, a buoy counts only just before and just after its turn in the course. Otherwise a boat would be wrong for passing either side of the start pin on her way downwind.
- **Is an extra circle around a mark, in the required direction, a fault?** It is here, since what remains isn't the course. The Racing Rules allow it, for a penalty turn for instance.
- **Does a track through a buoy need review before the start or after the finish?** It gets one here, since the spec makes no exception.

## Rules that must always hold
1. No boat is cleared unless she started, passed every mark in order on its required side, and finished.
2. A boat that sailed the course is never called wrong.
3. A wrong rounding that is fully unwound leaves no trace in the verdict.
4. Adding points along the same track never changes the result.
5. A track that passes exactly through a buoy is sent for human review, and no other track is.
