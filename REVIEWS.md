# Reviews

## 2027-01-09, of 6e0b22c
Three bugs. In each, a boat that's rightly not cleared is blamed for a mark that she got right, or that was a close call. I found no boat wrongly cleared, no panic and no slow run.

What I tried, all on the built program:
- About 320,000 random tracks on small grids, with ties and repeated times. Added points never changed what's printed, and a limit always gave the result of a track that ends there.
- About 200,000 club races (windward-leeward, offset marks, triangles, trapezoids and random buoys, of up to three laps), with tacks, tracker noise, a mistake or a close call, a limit and a way home. The blame was compared with the mistake that was made, or with a twin that passed properly.
- Boats that drift for hours by a ray, line or buoy, a million points, and the largest times and positions.
- Files with a BOM, CR LF or odd names, cut short, doubled or piped in, and a picture's path that links to the track. Pictures were only checked to be well-formed XML.

Tracks below are rows of `time,x,y`, with a space for each new line. **Two laps** is examples/course.txt with its three `round` lines twice.

### Bugs
**1. A boat with a close call and no mistake is blamed for that mark, if she then runs out of time or retires.** Two laps, with `margin 10` and `limit 10:23:00`:

    10:00:00,20,-20 10:00:20,20,20 10:03:00,-250,450 10:06:00,30,930 10:06:30,-30,930 10:10:00,-600,400 10:14:00,0,-240 10:14:30,40,-200 10:22:00,0,896 10:26:00,-600,400 10:30:00,0,-240 10:30:30,40,-200 10:32:00,40,20

- Right: `did not finish: missed Wing (mark 5)`, no finish, and `close      Windward (mark 4) at 10:22:00, 4 m off`. README.md says that her first mistake that isn't a close call is blamed, and that she gets any call on the leg to the blamed mark that would move the blame. The program does print this without her tack on the first beat, at 10:03:00. With `limit 10:24:00` it also gives her the call, and with `limit 10:40:00` she's too close to call there.
- It printed `wrong course: missed Windward (mark 4)`, `finish     10:15:52` and `where      10:15:52 at (32, 0)`, which is 900 m from the mark. There's no `close` line, so nothing warns the committee. A track that ends at `10:23:00,-150,772` gets the same with no limit.
- It also happens without crossing the finish line. Add `buoy East 700 500` and `margin 10` to the example's buoys and lines, and round Windward, Wing, East, Windward and Wing to port, and then East to starboard. This boat is 5 m off East, so she should get that call and `did not finish: missed Windward (mark 4)`. She gets `the wrong side of East (mark 3)`, and no `close` line:

      10:00:00,20,-20 10:03:00,-300,450 10:06:00,30,930 10:06:30,-30,930 10:10:00,-600,430 10:10:30,-560,360 10:18:00,696,501 10:20:00,500,620

**2. Sailing home after the finish moves the blame from a skipped mark to one that she rounded, and changes her start.** Two laps, with no margin or limit. She leaves out Windward on the first lap, gets every other mark right, finishes, and sails home to the south:

    10:00:00,20,-20 10:00:20,20,20 10:04:00,-550,440 10:04:30,-600,400 10:08:00,0,-240 10:08:30,40,-200 10:16:00,30,930 10:16:30,-30,930 10:20:00,-600,400 10:24:00,0,-240 10:24:30,40,-200 10:26:00,40,20 10:27:00,150,20 10:40:00,150,-1500

- Right: `wrong course: missed Windward (mark 1)`, with start 10:00:10, as it prints without the last two points. By the rule for laps she sailed on, and NOTES.md says so of a boat that "then gets every mark right and finishes, and would otherwise be a lap short". README.md's limit is for one that makes another mistake or doesn't finish.
- It printed `wrong course: passed Leeward (mark 3), but undid that by going back the same way`, `start      10:09:49` and `where      10:32:50 at (150, -664)`, seven minutes after her finish. The skipped mark isn't mentioned. With three laps it blames mark 6, and going home on the other side of Leeward gets the right answer.

**3. With a margin, going close by a buoy out of its turn gets a boat blamed for a mark that she rounded properly.** Take the example's buoys and lines, but with `buoy Leeward 0 150` and `margin 10`. Round Windward, Leeward, Windward, Leeward and Windward, all to port. She goes 6 m from Leeward on her first beat, and simply sails a lap too few:

    10:00:00,-30,-20 10:02:00,-5,155 10:06:00,30,930 10:06:30,-30,930 10:11:00,-30,120 10:11:30,30,120 10:17:00,30,930 10:17:30,-30,930 10:23:00,-30,-20

- Right: `wrong course: missed Leeward (mark 4)`, as it prints without the margin. README.md gives a close call only while its mark is due, and says that the rule for laps doesn't apply to a boat that sails a lap too few. Rule 7 in NOTES.md forbids blaming mark 1. She never went around Leeward on that beat, so this isn't the limit for a wide tack.
- It printed `wrong course: missed Windward (mark 1)` and `where      10:01:57 at (-6, 150)`, with no `close` line.

### For the owner to decide
README.md or NOTES.md allows each of these. I saw them all, and they could hurt a boat. The likeliest come first.
1. **A boat that finishes in time needs review if she goes exactly through a buoy hours after the limit.** This is the open question in NOTES.md. About 1% of my club races went through a buoy at some time.
2. **A faultless boat that runs out of time on a later lap gets `wrong course` and a finish time,** if she crossed the line on her way up. If the next mark is one to pass, it reads `the wrong side of` a mark that she hasn't reached.
3. **A boat that retires is often told that she `passed` her last mark `but undid that`,** as her way home crosses its ray. She gets `wrong course`, and not `did not finish`.
4. **The way home counts at the last mark.** A boat that cut it can get a `where` long after her finish. One that circled it, crossed the line and sailed home back over it can get `did not finish: missed the finish line`, with the circle listed as corrected.
5. **A boat that skips mark 1 from far off, and is stopped by the limit on her next lap, is blamed at another mark.** Bug 2's boat with `limit 10:18:00` gets `did not finish: missed Wing (mark 2)` and a start at 10:09:49. A limit makes this commoner.
6. **A margin doesn't help some boats that are within it.** One that's 15 m over at the gun, and dips to 1 m from the middle of the line, gets `did not start`. So does one whose track begins 15 seconds after the gun, 5 m over. A slow, tight rounding that the tracker draws across the ray and back is blamed.
7. **A gap in a track gives no warning.** With no points for 150 seconds around a mark, she has simply `missed` it.
8. **Two accepted courses give `did not start` to a boat that sails the shortest way.** Both are under Other limits in README.md. So does retracing a course through a downwind finish, and then sailing it properly.
9. **A boat that goes around the leeward mark on her first beat, and is a lap short, is blamed for mark 1,** which she rounded.

Also, a track that's refused leaves her picture from an earlier run in place.

## 2027-01-09, of f9ef0e2
Three more bugs, none of them like the three above. Each blames a boat that's rightly not cleared for a mark or line that she got right, or that was a close call. I found no boat wrongly cleared, no boat that sailed the course called wrong, and no panic.

What I tried, all on the built program:
- About 220,000 races, mostly on courses that the last review doesn't list: `pass` marks taken up to 400 m off, a rock that's passed going out and coming back, starboard roundings, a figure of eight, a line's end as a mark, a separate finish line, and one mark or none. Boats made a mistake, had close calls, jumped the gun, retired, sailed home, or sailed a lap too few or too many.
- 20,000 of those on the program from before the limit, f54c9dc. Every result and picture was the same, as the ticket asks.
- Races of 30 to 300 laps with a margin. The slowest took about a second with 100 laps, and 11 seconds with 300.
- CSV with doubled or empty headings, ragged or blank rows and bare CRs, names that aren't UTF-8, and bad `--pictures` folders. Each was judged or refused with a reason. I read one close-up from its SVG, but saw no picture drawn.

Every course below has `buoy Pin -80 0`, `buoy Committee 80 0`, `gun 10:00:00` and `start Pin Committee`. **Out and back** adds `buoy Rock 0 500`, `buoy Windward 0 1500`, `pass Rock port`, `round Windward port` and `finish Pin Committee`.

### Bugs
**4. A boat that gives a `pass` mark a wide berth, and cuts the next mark, is blamed for the first, or gets `did not start`.** Out and back. She starts properly, leaves Rock 400 m to port, turns 30 m short of Windward, and runs to the finish:

    10:00:00,20,-20 10:00:20,20,20 10:04:00,400,500 10:11:00,0,1470 10:21:20,40,-20

- Right: `wrong course: missed Windward (mark 2)`, with `where      10:11:00 at (0, 1470)`, as it prints with 200 in place of 400. README.md says that a `pass` mark may be left "at any distance", and that a mark that was passed properly is never blamed, apart from two limits that don't fit her. The rule for sailing by does ask her to come near Rock, but no limit warns of this, and any owner would call the answer wrong.
- It printed `wrong course: passed Rock (mark 1), but undid that by going back the same way` and `where      10:17:43 at (26, 500)`. Windward isn't mentioned.
- If she then sails home, by `10:22:00,120,-40 10:30:00,900,700`, it prints `did not start: missed the start line`, with no start or finish. Its `where` is `10:00:10 at (20, 0)`, which is where she crossed that line properly.

**5. A boat that's wide on the wrong side of a `pass` mark is shown passing it properly, or is blamed for the mark that she rounded.** Out and back. She leaves Rock 400 m to starboard, rounds Windward and finishes:

    10:00:00,20,-20 10:00:20,20,20 10:04:00,-400,500 10:11:00,30,1530 10:11:30,-30,1530 10:21:20,-40,-20

- Right: `the wrong side of Rock (mark 1)`, with start 10:00:10, finish 10:21:12 and a place on her way out, since SPEC.md asks for the first place where she went wrong. With -200 in place of -400, it prints that in all three cases below.
- It printed those words, but `where      10:18:01 at (-37, 500)`, on her way back. So the close-up shows her leaving Rock to port, under a heading that says she had to. NOTES.md's "nearest to it, up to her finish" allows that place, but the picture argues against the verdict.
- If she then sails home over the line, by `10:22:00,20,-20 10:22:20,20,20 10:30:00,900,700`, it prints `did not finish: missed Windward (mark 2)`, `start      10:22:10` and no finish.
- With `margin 10`, and `10:18:00,-8,500` before her last point, it prints `wrong course: missed Windward (mark 2)` and `close      Rock (mark 1) at 10:18:00, 8 m off`.

**6. A boat that's over the line at the gun is given a start in mid-race, and blamed for a close call, if the pin is also a mark.** Add `buoy Windward 0 900`, `round Windward port`, `round Pin port`, `round Windward port`, `finish Pin Committee` and `margin 10`. She's 30 m over at the gun, never goes back, and is 4 m off each of the first two marks:

    09:59:30,20,-20 10:00:00,20,30 10:06:00,0,896 10:12:00,-80,4 10:18:00,30,930 10:18:30,-30,930 10:24:00,20,-20

- Right: `did not start: over the line before the gun`. README.md says that her first mistake that isn't a close call is blamed, and that a boat with one real mistake gets the words of a twin that passed properly. It prints that without the margin, or if she rounds either mark properly.
- It printed `wrong course: missed Windward (mark 1)`, `start      10:12:00` and `close      the start line at 10:12:00, 4 m off`. Nothing says that she was early, or that Windward was a close call.

### For the owner to decide
README.md or NOTES.md allows each of these too, and I saw them all.

10. **A boat that sails a lap too many can get `missed the finish line`, with a finish time right under it.** That happens on the example course if she goes outside the line after her first lap, and through it after her second. Nothing mentions the extra lap.
11. **A boat that's early can lose `over the line before the gun` on her way home.** If she sails a one-way course, comes back through its finish, and goes within the margin of the committee boat, she's given a start there and has `missed` mark 1.
12. **The way home can unwind a mistake.** A boat that rounds Windward the wrong way, finishes, and goes home around its north side has `missed` it, with a `corrected` line. After an extra circle, the blame can move to the next mark, which she rounded.
