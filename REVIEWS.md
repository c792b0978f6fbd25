# Reviews

## 2027-01-09, after "Thin out" (65298b4)

I drove the built page in Chromium: thinning against answers, notes, offers, changes of "close",
Undo and reloads; dense, repeated and reopened files; odd text in the CSV and KML; and full storage,
which warns. Two routes of 2,000 points in one trench took at most 2.5 s a step, even at 500 m. I
also thinned 6,000 generated studies with sites, undisclosed segments, answers and an offer. None
panicked, or lost a verdict, its note or an offer that could be taken.

Each case begins with a new study, and "close" is 20 m. A slash separates rows.

### Bugs

**1. Thinning loses a note that has no verdict, if "close" has been changed since.**

- Input: the main route is `0,0 / 100,0 / 200,0` and so on to `800,0`. The backup is
  `130,300 / 130,10 / 170,10 / 170,300 / 530,300 / 530,10 / 670,10 / 670,300`. Clear risk 1. Type
  "Rang Sam" under risk 2, with no verdict. Set "close" to 40 m (or 5 m), thin the main route, set
  it back to 20 m, and open risk 2.
- Right answer: the note is there, as it is after the same steps without thinning. The ticket says
  "Thinning costs me no work". README.md says that each risk keeps "its note with no verdict", also
  for what "close" meant when each answer was given, which here is 20 m.
- What happened: the field is empty, with no warning. A carrier's answer that was reopened to be
  corrected goes the same way. Undo brings it back, but Undo doesn't outlast a reload.

**2. Two straight lines that cross at 46° are called a stretch, if their points are 3 m apart.**

- Input: two GeoJSON lines of 101 evenly spaced points each. In latitude and longitude, the main
  route goes from `51.5,-0.1` to `51.501,-0.096`, and the backup from `51.499,-0.099` to
  `51.502,-0.097`.
- Right answer: a simple crossing and 0 m shared, which the same lines give with two points each.
  SPEC.md asks that stretches be told from simple crossings. README.md's stretch needs 30° or less,
  or over 80 m close together. The ticket says that carriers' files have a point every few metres.
- What happened: "Stretch, close together for 55 m", and 55 m shared. Thinning both routes leaves
  it so, and keeps 47 and 43 points, where the ticket wants one segment for a straight street.
- How often: of 20 generated crossings at 45° with points 3 m apart, 14 were stretches. So were 9 of
  20 at 40° and 5 m, and 10 of 20 at 60° and 2 m. None was with points 25 m apart.

**3. Thinning can change which part of a route an offer replaces.** This is minor.

- Input: the main route goes out and back along one street,
  `0,0 / 100,0 / 110,2 / 120,-2 / 130,2 / 140,0 / 300,0 / 400,0,Mill Exchange / 100,0 / 100,-200`.
  The backup is `0,500 / 400,500`. The main route's offer is `100,0 / 200,100 / 300,0`. Thin the main
  route, and take the offer.
- Right answer: it replaces the way back from the exchange, as it does without thinning. README.md
  says that after thinning "an offer replaces the same part".
- What happened: it replaced the way out. In one generated study, that changed how many answers
  lapsed when the offer was taken.

### For the owner to decide

I saw each of these. README.md allows them or is silent, but each could hurt. The first four can make
the bank look safer than it is.

1. **Should thinning be able to change an offer's figures, and which is Best?** The main route is
   `0,0 / 100,2 / 500,2 / 900,2 / 1000,0`, and the backup is
   `0,100 / 400,100 / 400,10 / 600,10 / 600,100 / 1000,100`. The backup's offer
   `0,100 / 100,21 / 900,21 / 1000,100` leaves 812 m shared, which is worse than doing nothing. After
   the main route is thinned it leaves 0 m and is Best, and taking it gives "Separate".
2. **Should thinning be able to hide most of an unanswered stretch?** With that main route and the
   backup `60,300 / 60,10 / 100,10 / 110,21 / 900,21 / 1000,100`, 864 m shared becomes 75 m. The
   carriers are then only asked about those 75 m, and clearing them gives "Separate".
3. **Should a KML folder called "Undisclosed" mark its lines?** A line called "Section 2" in one
   arrives as disclosed, and the routes can be called separate. The preview doesn't show the folder.
4. **Should a study's first rows in degrees be shown back before they're used?** Longitude first is
   taken with no question. `-0.1,51.5 / -0.1,51.51` and `-0.0998,51.5 / -0.0998,51.51` are
   "Separate", though the right way round they share 1,113 m.
5. **Should answers given after thinning survive opening the carrier's file again?** Thin the
   ticket's case 5, clear a stretch on it, and open the same file. The clearance lapses, and the risk
   says "To ask" without its note. Thinning again only shows the note as lapsed. README.md advises
   thinning before answering, so any revised file can send her back to the carriers.
6. **Is the 2 m for each press, or in all?** Two presses turn
   `0,0 / 100,-2 / 200,2 / 300,2 / 400,3 / 500,1 / 600,0` into `0,0 / 600,0`, which is 3 m from the
   carrier's `400,3`. A later offer that starts at that point is refused.
7. **Are lengths good enough on dense files?** Two straight lines of 501 points, in steps of 0.00004°
   north and 0.00003° east (4.9 m), share 2,266 m before thinning and 2,456 m after, which is the
   true length. At 1.8 m steps it's 750 m for 889 m.
8. **Should a line that's in a file twice be noticed?** The route goes out and back, so 2,083 m of
   trench is 4,166 m shared. The preview lists both lines, with no warning.
9. **Should an answered stretch be thinned too?** On a straight street that's all one cleared
   stretch, every point stays, and the page only says "There's nothing to remove."
10. **Should a note with no verdict be part of the saved study?** "Reopen" moves the carrier's words
    out of the study, so a file that's saved before the next verdict doesn't have them.

## 2027-01-09, a second review (cbc58fb)

I left thinning alone, and drove the built page in Chromium: answers that overrule one another,
names, offers, double clicks, two tabs, invalid fields, a saved study that's cut short, and lists
used unchanged near a pole and across 180°. About 5,500 random clicks, drags and keys gave no panic
or unreadable study. I loaded 476 generated studies, with repeated points and coordinates near the
limit. Those with two routes agreed with my own metre-by-metre walk and totals, and kept their
figures after a swap. The rest found bug 4. With routes of 2,000 points, and 2,000 undisclosed
segments, 200 sites on each or five offers, no step took over 9 s.

Each case begins with a new study, and "close" is 20 m. A slash separates rows.

### Bugs

**1. A clearance that she has since overruled comes back, and the routes are called separate.**

- Input: the main route is `0,0 / 1000,0`, and the backup is `0,10 / 900,10 / 900,22 / 1000,22`.
  Clear the stretch with "Opposite kerbs". Set "close" to 25 m, and the page says that this answer
  has lapsed. Confirm the stretch with "One duct", and set "close" back to 20 m. The page warns that
  a confirmed risk is left out. Now change the backup's last row to `1000,23`.
- Right answer: the 917 m still has to be asked about, or is confirmed. Her last word on those very
  segments is that they're shared, and none of them has moved. README.md lets the confirmation
  lapse, but the page's help says of a lapsed answer that "Only Undo brings it back".
- What happened: "Separate, as far as they're drawn", and "Cleared" with "Opposite kerbs". A passing
  notice says that one answer has lapsed. Then the warning has gone, and the risk doesn't show
  "One duct".
- It needs no change of "close". With that main route and the backup `0,10 / 500,10`, clear the
  stretch. Add the row `1000,10`, confirm the longer stretch, and remove that row. It's "Separate".

**2. "Bridge Street Exchange" and "BT Bridge Street Exchange" aren't paired.**

- Input: the main route is `0,0 / 500,0,Bridge Street Exchange / 1000,0`, and the backup is
  `0,70 / 500,70,BT Bridge Street Exchange / 1000,70`.
- Right answer: one risk, a building on both routes, as there is with "Mill" in place of "Bridge".
  README.md says that sites within 250 m whose names are alike are always listed. It calls likeness
  a guess, but here one name is the whole of the other.
- What happened: no risk, and "Separate". So it is with "Bridge Street Exchange 2" on the backup, and
  for "Tunnel Road Exchange" and "Tunnel Road Exchange (North)".

**3. A double click on "Use these points" adds a point to the main route.**

- Input: straight after New study, paste `0,0 / 1000,0` as the main route. Paste `0,100 / 1000,100`
  as the backup, and double-click "Use these points".
- Right answer: two routes of 1,000 m. Entering the backup shouldn't change the main route.
- What happened: in a window of 1366 by 800, the main route gained the point `928,-249`, and was
  saved as 1,259 m long. The new segment shows on the map, and counts as disclosed.

**4. Opening a risk panics while a route has just one point.** This is minor.

- Input: the main route is `0,0,High Street Branch / 1000,0`. Choose "Draw backup", click the branch,
  and name the new point "High St Branch". Under Risks, open risk 1.
- Right answer: the risk opens, or isn't listed until there are two routes, as that tab says.
- What happened: "Something went wrong", from "range out of bounds". No work was lost.

### For the owner to decide

I saw each of these. README.md allows them or is silent. The first six can make the bank look safer
than it is.

1. **Should an offer be Best for leaving out a site's name?** The main route is
   `0,0 / 500,0,Victoria Bridge / 1000,0`, and the backup is `0,30 / 500,30,Vic Br / 1000,30`.
   Confirm the bridge. The backup's offer `300,30 / 500,30 / 700,30` moves no cable, yet it leaves
   0 m and no risks, and is Best. Taking it gives "Separate".
2. **Should a file replace what she has marked by hand without saying so?** Open a route's file, tick
   one segment as undisclosed, and open the file again. The tick goes, and "Not shown to be separate"
   becomes "Separate". Neither the preview nor a notice mentions it.
3. **Should a GeoJSON file that names another datum be refused?** One whose `crs` is EPSG:4277
   (OSGB 36) is read as WGS 84, which in London is about 125 m out. `51.49949,-0.0984 /
   51.50949,-0.0984` in such a file is the same street as a main route of `51.5,-0.1 / 51.51,-0.1`.
   They're "Separate", with no warning.
4. **Should long sites be paired by all of their length?** `0,0 / 1000,0,Mersey Tunnel,tunnel,2000 /
   2000,0` and `0,25 / 1100,25,Queensway,tunnel,1800 / 2000,25` are in tunnels 25 m apart for
   1,800 m. They're "Separate", since the two points are over 60 m apart.
5. **Should a route that stops short of the branch get a warning?** `0,0,Dock PoP / 3000,0,High St
   Branch` and `0,100 / 500,500` are "Separate". There's none, since their other ends are near.
6. **Should 2 m of disclosed cable end an undisclosed run?** With `0,0 / 2000,0,undisclosed` and the
   backup `0,600 / 2000,600`, the main route's offer `999,0 / 1001,0` is Best. All of the backup
   becomes separate, as it once did after a bend.
7. **Should widening "close" take a confirmation out of the exports?** Confirm the stretch of bug 1's
   routes, and set 25 m. The CSV and the report say "Lapsed", with neither the verdict nor its note,
   and the report has 0 m confirmed. Neither has a warning. Narrowing can lapse a clearance too, as
   from 20 m to 15 m with the backup `0,10 / 900,10 / 900,18 / 1000,18`.
8. **Should Undo put a note back in its field?** Type a note, press the wrong verdict, and Undo. The
   field is empty, where "Reopen" would fill it. Only Redo has the note, until a reload.
9. **Should a list that was left open overwrite another tab's work?** Open a route's list, and add an
   undisclosed segment to that route in a second tab. Using the first list unchanged removes it,
   with no warning.
