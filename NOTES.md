# Notes

## Rules that must always hold
1. No boat is cleared unless her own track shows that she started, passed every mark in order on its required side, and finished. Neither a margin nor a rule for blame ever clears one.
2. A boat that sailed the course is never called wrong. She's judged on all of her track from the gun to the limit, or from its beginning and to its end without them, and any forward crossing of the start line can be her start. On a course that's accepted, the shortest proper way past the `pass` marks never takes her backward over a line. The exceptions are two limits in README.md: a `round` mark that lets the shortest way go backward over a line, and the rounding of a line's middle.
3. A wrong rounding that is fully unwound leaves no trace in the verdict, also for a boat that goes wrong later. How near she came to a mark may decide the blame or give her a close call, and crossing a line on the way may be a start or a finish, but the rounding itself counts for nothing. The one exception is the limit in README.md on crossing a ray three times, which never changes who is cleared.
4. Adding points along the same track never changes the result, close calls included.
5. A track that passes exactly through a buoy is sent for human review, at any time of day, and gets no close calls. Any other is sent, as too close to call, just if she'd otherwise be called wrong and close calls would clear her.
6. A boat's start, marks, finish, close calls, corrections and blame are those that she'd have if her track ended at the limit, exactly where she then was. So nothing that she sails later clears her, and the limit changes nothing that's printed or drawn for a cleared boat that finishes by it. If she goes through a buoy later, rule 5 comes first.
7. The rule for laps never blames a mark that a boat passed properly in its turn and didn't undo, whatever the shape of the course. The exceptions are two limits in README.md, for a boat that's a lap short: one that goes around the next buoy on a wide tack, and with a margin, one that goes close by a buoy out of its turn.

## Other rules
Starting and finishing
- A boat that's over the line at the gun has to come back and cross it. Being exactly on the line isn't over it.
- A boat that doesn't start was `over the line before the gun` if she crossed it and stayed on its course side until the gun. Otherwise she `missed the start line`.
- If she crosses the start line several times before the first mark, the last counts. If she never gets past that mark, the start from which she came nearest to it counts, leaving aside what she did after moving on from it.
- Going the wrong way past the first mark before her first start counts for nothing against a boat that's late, or that keeps a start. Late is further from the line's middle at the gun, or where her track begins, than half the way to that mark.
- A boat that sails the whole course without a start, and retraces all of it, is judged from her next start.
- She finishes on reaching the finish line with the course complete, and nothing later undoes that. Until then she can correct a mistake, even if she has crossed the line.
- A boat that started and went wrong is given her last crossing of the finish line after the last mark that she got right before her first mistake, other than one on her way to a mark.
- Times and places are interpolated between points, and rounded down. So a point that's added with a time of its own, and not the interpolated one, can change a time, and with it whether a start was before the gun, or a crossing after the limit.
- A boat that goes exactly through a buoy gets her times and `corrected` lines without these four finer rules: crossing the finish line on the way to a mark, drawing level with a `pass` mark, leaving her way home out of the rule for laps, and going the wrong way past the first mark on her way in.

Crossing the finish line on the way to a mark
- Say that a boat with no mistake so far crosses the finish line on the leg to a mark that's beyond that line, having rounded no other mark on that leg. If she later comes within three quarters of the distance that she then had to go, or exactly that, the crossing isn't a finish. So if she retires or runs out of time, she gets `did not finish`.
- The mark is the next one that she has to take, even if it's one to pass. One that's exactly on the line's extension isn't beyond it.
- She rounds another mark by coming from behind its buoy, crossing its ray either way, and going back behind it, by more than any margin. A close call counts. Going by a `pass` mark, or just tacking across a ray, doesn't.
- A mistake or a rounding that she unwinds doesn't count, even if she only unwinds it after the crossing. Nor does a mistake that she makes later, even undoing the mark before.

Marks
- If the course bends away from a `round` mark by less than a right angle, a boat only has to pass it on the required side. If it bends away by more, she has to loop around it.
- A course is refused if a leg has no length or runs along its start or finish line, if a `pass` mark isn't strictly further along its leg than the one before, or if a mark's ray meets the ray or line next to it. It's also refused if the course bends away from a `round` mark, and a `pass` mark next to it is so far off the leg that a boat would cross their rays in the wrong order.
- A course is refused if a `pass` mark on its first leg is behind the start line, or one on its last leg is beyond the finish line, unless the straight leg leaves that mark on its required side. Each line is taken as extended both ways, a mark exactly on that extension counts too, and a leg begins or ends at its line's middle.
- Such a mark is only reported if the course has no other flaw. The first such mark is named, and one that's both is `behind the start line`. The line's middle is exact for this, even at half a meter, and a leg that never comes abeam of a mark doesn't leave it on either side.

Mistakes
- Unless she sailed on to another lap, the mark that's blamed is the first that the tight string doesn't pass properly, with what she did in sailing by left out.
- A mark that wasn't passed is `missed` if the course turns there by a right angle or more, or if the boat didn't finish. Otherwise it's `the wrong side`. The place given is where she came nearest to it, up to her finish or her next mistake.
- Coming around the same mark twice is `an extra circle` if the boat stayed within half the next leg's length of it, and otherwise means that she missed the next mark. How far she went with an extra circle that she unwound doesn't count.
- A boat that goes back past a mark and passes it again got it right the first time, as far as her finish and the place of her mistake go. That's unless she has started again, or passed the next mark and undone it, in between.
- `corrected` lists wrong-way roundings and extra circles that were unwound. Going back for a mark that was skipped leaves nothing to cancel, so it isn't listed.

Laps, for a boat that isn't cleared
- Say that a boat misses a mark or takes it the wrong way, and the course comes back to that buoy later. If she then passes every mark in between, in order and on its required side, and doesn't unwind that, she has sailed on. Her next rounding of the buoy is the later lap's, and neither makes up for the mistake nor unwinds it.
- The first such mistake is blamed, in the words that it would get on a course of one lap. `where` and the close-up are on that lap, and for a missed mark they show where she came nearest to it before passing the next one. Her start is the last one before that place, and crossing the line further on in the race neither undoes nor renews it.
- The rule doesn't apply to a boat that turns back before she has passed all the marks in between, that simply sails a lap too few, or that never started.
- The marks in between count from where she came nearest to the mark. What she did around them before that was out of their turn.
- Her distance from the mark there is compared with that of the lap's furthest buoy. Within half of it, she can have sailed on, and at all of it or more she can't. Between the two, she has only if she then gets every mark right and finishes, and would otherwise be a lap short. Coming around the buoy that she has just rounded doesn't count from that far off.
- What she does after that finish is her way home, and counts for nothing there, unless she races on. That's to come within three quarters of her distance from the mark that she'd otherwise have to take next, and then to round it, to round any other after her nearest point, or to end within a quarter of its distance from the line.
- A short leg may be within that half from its beginning. So a boat that later rounds a `round` mark is treated like one between the two, unless she had also come within half the distance from the mark or line before it.
- Going back past an earlier mark, after the one that she missed, doesn't move the blame to it. If that's the mark just before, passing it again doesn't begin the leg afresh.
- Once she has taken the mark the wrong way, unwinding a wrong rounding of the next one isn't passing it.
- A boat that sailed on gets `corrected` lines only for what she unwound before passing the next mark.

Sailing by, for a boat that isn't cleared and that the rule for laps doesn't blame
- Take two marks in a row, neither of them a line. A boat has moved on from the first if, once it's due, she comes near it and later comes near the second. Near is within a quarter of the distance between the two, or exactly that.
- In moving on from a `pass` mark, drawing level with a `pass` mark along its leg, on either side, also counts as coming near it. That goes for both of the two. In moving on from a `round` mark, only the distance counts.
- From then on, what she does at the first buoy counts for or against that mark only if she afterward passes the second on its required side. Otherwise she's just sailing by. That doesn't undo her rounding, make up for a miss, count as the wrong side or give a `corrected` line. If she's blamed for missing the first mark, `where` and the close-up show her nearest point on the leg before she moved on.
- If she moves on with a wrong rounding or an extra circle of the first mark still to unwind, the rule doesn't apply to that mark, unless she unwinds it, passes the mark properly and moves on again.
- A pass of the second mark that she unwinds isn't one, and nor is unwinding a wrong rounding of it. Sailing by that buoy later doesn't take a pass away.
- If something that she did at the first buoy counts, so does retracing it. Two crossings that undo each other there, with none of the second mark's ray in between, aren't retraced by any other.
- A mark isn't due while she has an extra circle around the one before it to unwind.
- A boat that's already beyond level with a `pass` mark when it comes due has drawn level with it. If she's near the next mark as she draws level on the required side, she passes the first before she moves on.
- Cutting inside a mark, or going by a `pass` mark on the wrong side, is a miss. It leaves nothing to unwind, so the rule applies.

Close calls
- A close call adds one forward crossing, and all else that she did still counts. At a buoy, it's made on a visit, which is an unbroken stretch of her track within the margin, from the gun to the limit. It counts where the visit first comes nearest.
- For a close call, a mark or line is due while it's the next that she has to pass, even if she has a mistake to unwind. A call that's made during a wrong rounding is where `corrected` has it unwound.
- There's no start at the gun if the course has no `gun`, or her track begins after it or ends before it. Its distance is from the nearest point between the line's ends, which may be an end.
- A boat that's too close to call is given the fewest calls that would clear her, and then the earliest. Of two sets, the earlier is the one whose first call is earlier, then its second, and so on. If a line could be given in two ways at the very same place, the smaller distance is printed.
- A wrong boat gets the calls with which she passes the most marks and lines in order, skipping any that she got wrong. In a tie, a boat that doesn't finish gets those that leave her at the earliest mark. After that, it's those that have her near more of the marks and lines that she skipped, then earlier in the course, and then the fewest. She also gets any call on the leg to the blamed mark that would move the blame. The rules for laps and for sailing by then take all of these for passes.
- Each call that she needs before any mistake gets a `close` line, a purple ring in her picture, and a close-up with the margin drawn to scale.
- A wrong boat may get her finish from a close call after her mistake. That gets no `close` line.
- If she's blamed for undoing a pass that was a close call, that call is listed.
- In the guess for a wrong boat, she's near a mark within half the distance to its nearest neighbor in the course. All that she does there before leaving is for one lap. She's near the start line unless she's late.
- The leg to the start ends if she passes the first mark without one, unless she undoes that. So a later call at an end of the line isn't on that leg.
- A boat that's too close to call has no red ring or close-up. Close-ups follow the overview, three panels to a row.

The limit
- A boat that's exactly on the finish line or a ray at the limit has reached it in time. One that's exactly on the start line hasn't started.
- A visit that the limit cuts short counts where it had come nearest by then. So a boat that's late, but within the margin of an end of the finish line at the limit, can be too close to call.
- A wrong boat's picture has none of her track after the limit. If several of her points have the limit's time, her `limit` line has the last.
- A boat whose track begins after the limit gets `did not start: missed the start line` and no close calls. Her `where` and her picture have only her first point.
- A boat that needs review gets no `limit` line, and her picture isn't cut at the limit.

Files
- `margin` and `limit` may go anywhere in a course file.
- Two tracks with the same name stop the run.
- A track's times may repeat, but may not go backward. Its other columns are ignored, but they too have to be UTF-8 and proper CSV, and no two may have the same name.
- If the results can't be printed, the exit code is 101, or 141 for a closed pipe.
- A picture replaces any earlier one of the same name, unless that file is the course or one of the tracks.
- A picture's overview has her track from her start to her finish, and on to any place that's pointed out.
