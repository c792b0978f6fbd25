# Two Lines, One Trench

A bank pays two carriers so that a branch stays connected when one line fails. This page compares
their routes, and finds the ducts, bridges and buildings where one accident could cut both. You put
each of those risks to the carriers, record their answers, compare any detours that they offer, and
export what remains.

It runs in the browser with no server, and is written in Stet, whose pages are experimental.

    stet run --watch    # serves it at http://127.0.0.1:8080
    stet prove          # proves the rules
    stet test           # runs the tests, many of them in Chromium

## An example

1. The page opens on a made-up study. Choose Study → New study to start your own.
2. Under Routes, press the main route's "Type or paste". Paste these rows, and press "Use these
   points". Each row is a point, in metres east and north, and a name makes it a site.

       0,0
       500,0,Victoria Bridge
       1000,0

3. Do the same for the backup route.

       0,300
       400,300
       400,10
       500,10,Vic Br
       600,10
       600,300
       1000,100

4. Open Risks. Risk 1 is a stretch of 234 m, and risk 2 is a bridge of 100 m that the carriers name
   differently. The bridge is on the stretch, so 234 m is shared in all.
5. Open risk 1, type "Opposite kerbs" as what the carriers said, and press "Clear as separate". Open
   risk 2, and press "Confirm as shared". Now 100 m is shared.
6. Choose Export → Remaining risks as CSV. The file has one row under its headings. It says that
   risk 2 is Confirmed and 100 m long, at `450 to 550 m` along the main route and `740 to 840 m`
   along the backup.
7. The backup's carrier now offers another way. Under Detours, press the paste button beside "Draw a
   detour for Backup carrier", and use these rows.

       400,300
       600,300

   The offer leaves 0 m and no risks, and is marked "Best". Press "Take this detour", and the page
   says "Separate, as far as they're drawn".

## Your own study

You can also draw a route or an offer on the map, paste it as latitude and longitude, or open a
carrier's KML or GeoJSON file. There's no street map behind your own routes. If a carrier won't say
where a segment goes, tick it as undisclosed, or end its row with `undisclosed`. Once a list or a
file has been used, the map is in Select until you choose to draw.

The risks can be exported as a report with a map, too. A study in degrees gives each risk's latitude
and longitude, and can also be exported as KML. Every export has the page's warnings, which in the
CSV are rows of the kind "Warning".

The browser keeps one study, and the page asks before it replaces that with another. Save it as a
file to keep more.

## The rules, and which are proved

**A rule that begins in bold is proved,** in the files of site/src/rules that it names, apart from
what it calls only tested. Every other rule is only tested, even where a proved one builds on it. So
are reading the text of lists and files, the exports and all that the page shows. The tests also
check the geometry against a walk along generated routes, and degrees against Vincenty's formula.

The proofs are about the routes as the study keeps them, with each point and each segment's length
rounded to whole metres. They hold for every result that the page reaches, but it isn't proved that
it always reaches one.

### Finding risks

"Close" means within the reach of one accident, which is 20 m until you change it.

- **Nothing close is missed.** Wherever disclosed segments of the two routes come close, a risk names
  both, and covers each metre whose middle is close (survey.stet). It's only tested that nothing far
  off is listed, and how close parts join into one risk.
- A stretch is where the routes are close and run abreast, within 30°, for 10 m or more in all, or
  stay close for over four times "close". Kinks of up to 2 m and the spacing of the points don't
  count. Any other close place is a crossing or a pinch point, which is a risk with no length.
- A pinch point is part of a crossing if it's within 4 m of it on both routes, and at most 4 m long
  on one. Rounding leaves such scraps where points are a metre apart.
- **Two sites are always listed as a risk if they're close, or within 250 m with names that the page
  takes to match or be alike,** whatever their kinds and whichever comes first (survey.stet,
  names.stet). Judging names is a guess, with English filler words, and is only tested.
- Sites of one kind are also paired within 60 m, and within 1 km if their names match. Names with
  the same letters and digits in the same order always match, whatever their capitals, spaces and
  punctuation.
- **Swapping the routes finds the same places,** in the same order and with the same metres. Each
  place keeps its answer, each route its totals, and the headline is the same (survey.stet,
  proofs/swapping.stet). Each risk's name and position, and the offers' figures, are only tested
  after a swap. So are the totals and the headline, if the two routes are identical.

### Counting what's shared

- **Overlapping risks count once.** Each route's shared length is the number of its metres that are
  in at least one stretch or shared site that isn't cleared, and none of those metres counts as
  separate (assessment.stet, exposure.stet).
- A site covers half its length on each side of its point. The metres of a crossing or a pinch point
  count as separate.
- The headline's shared and unknown lengths are each for whichever route has more.
- **The routes are only called separate once every close place is cleared,** for today's "close" or
  a wider one (assessment.stet).

### Undisclosed paths

- **An undisclosed segment is never counted as separate.** It's always listed, it can't be cleared,
  and the routes aren't called separate while there is one. Nor are the other route's metres separate
  inside the circle that the map draws round it (assessment.stet, review.stet, survey.stet). The
  circle's centre and size are only tested.
- An undisclosed segment is measured as a straight line. Several that follow one another are a run,
  unless there's a site between them. Each is a risk of its own, but they share one circle, which is
  centred midway between the run's ends. Its diameter is the run's length along its segments, and
  never less than the straight line. Its radius then has "close" and one more metre added.
- **Adding a bend to an undisclosed segment never moves or shrinks its circle,** apart from a metre
  of radius that can be lost to rounding (proofs/bending.stet).
- **What remains of an undisclosed segment stays undisclosed** when a point is added to it, moved or
  removed, or a detour is taken. A detour's own segments are as disclosed as they were offered
  (path.stet, detour.stet, study.stet).

### Answers

- A stretch is answered as a whole. A site's answer rests on the segments at its point and any others
  that it covers, and isn't shared with another site of the same name.
- A note that has no verdict yet stays in the browser, and shows while its risk's segments are the
  same.
- **An answer lapses if any segment that its risk covers is redrawn.** Drawing the segment back
  doesn't restore it, though Undo does. Answers that don't rest on that segment stay (review.stet,
  proofs/lapsing.stet). A saved study is checked as it's opened, and is refused if an answer that
  hasn't lapsed rests on a segment that isn't there.
- **A clearance that you've overruled never counts again,** except by Undo. Confirming a risk makes
  each earlier clearance of any part of it lapse, whatever "close" was then. No confirmation lapses
  by this, and a site and the stretch that it's on keep their own answers (review.stet). Finding the
  clearances that are of a part of the risk is only tested.
- **Changing "close" never hides a confirmed risk without a warning.** Its segments are all in a risk
  that remains, or you've since cleared them all for at least the same distance. Otherwise it's
  counted as left out, and the routes aren't called separate (assessment.stet). That holds until the
  answer lapses, is reopened or is replaced. That the count isn't too high is only tested.
- Widening "close" reopens the clearances that were given for less. Set it back to see them, or a
  risk that's left out.
- An answer holds if only its risk's kind has changed. But one about a crossing or a pinch point
  doesn't hold for a stretch at another "close".
- In a study that an earlier version saved, an answer shows as lapsed if it has been overruled,
  doesn't name all its risk's segments, or fits more than one site.

### Detours

- An offer's two ends have to be on its route. The route passes an end each time that it comes within
  2 m, with or without a point there. That distance is rounded to the metre, so 2.2 m will do.
- **A detour never replaces more of its route than it has to.** If the route passes the detour's ends
  more than once, the shortest part between them goes, or the earliest of equals. Every segment
  before or after it stays (detour.stet). Measuring the parts is only tested. So a detour keeps a
  spur that it starts on or at the foot of, and has to start over 2 m before one to drop it.
- **A site that a detour's disclosed path still passes is never lost,** unless another site has its
  place. If a disclosed segment of the offer comes within 2 m of it, with no rounding, it stays where
  it is, or there's a site at its place on the offer (detour.stet, kept_sites.stet). It's only tested
  that this is the nearest place, and that a site further off goes.
- Such a site keeps its name, kind and length, and the offer's figures count it. It gives way to a
  site that's already at that place, and of two that would move to one place, the nearer stays.
- The best offer leaves the fewest metres shared or unknown, and then the fewest risks. Prices are
  shown, but not weighed.
- **An offer with any undisclosed segment of its own is never "Best",** and has no bearing on which
  other offer is. The rest are ranked against each other, and have to beat doing nothing
  (comparison.stet). The figures that they're ranked by are only tested.
- Such an offer's row keeps its figures and says "Path undisclosed", and it can still be tried and
  taken. An undisclosed segment elsewhere on a route doesn't bar an offer.

### Lists and the kinds of site

A row has a point, and may go on with a site's name, kind and length.

- A list is refused if a row's first or second cell is blank, and the page names the line. Rows that
  are wholly blank are skipped, and so are blank cells further on.
- A name that looks like "undisclosed", or is only a number, is refused unless its row gives a kind.
  A number there is usually a height, or comes from a thousands comma.
- A new site's kind is guessed from its name, whether that's pasted or typed. The last whole word
  that's in this list decides, in capitals or not, and spaces and punctuation separate words. A name
  with none of them, such as "MH1204", is a building. A kind or a length that you give always wins,
  and a site that's saved or renamed keeps both.
  - A bridge is 100 m long, and its words are bridge, br, brg and bdg.
  - A tunnel is 200 m long, and its word is tunnel.
  - A chamber is 2 m long, and its words are chamber, manhole and MH.
  - A building is 30 m long, and its words are building, exchange, TE, PoP and branch.
- **A pasted name whose kind the page can't tell never becomes a site unless you agree** to that name
  on that line (listing.stet). The guess is only tested, as is asking once for the whole list, after
  any refusal. A name with a listed word is taken with no question, even "unknown beyond bridge".

### Degrees

- A study is on a flat grid, or in degrees. One that has no points goes into degrees by its first
  file, or by pasted rows that look like degrees. Those are all within 180 with a decimal point
  somewhere, or else are under the heading "Latitude". Only Undo takes it back, and a study with any
  point on the flat grid refuses both.
- Positions are WGS 84, with latitude first, so rows in degrees are refused under a heading that puts
  east or x first. Each is kept to the nearest metre, and the last of its six decimals may not be as
  you gave it.
- **A position always means the same place.** Positions are measured from the study's first, and no
  change can move that (study.stet). Going between degrees and metres is only tested.
- A study reaches 200 km from its first position, which for a file is the start of the first line
  that's used. That's checked on every change. Within it, distances are true to 0.1%, apart from
  rounding. North is straight up at the first position. 200 km east or west of it, north leans by
  about 2° in Britain, and by more toward the poles.

### Map files

- A file's contents say which kind it is, whatever it's called. It's read as UTF-8, or as UTF-16 if
  it's marked so, or else as Latin-1. Save a KMZ as KML first. KML that defines entities of its own
  can't use them.
- A file is refused if it's malformed or cut short, has no line, or has a position that isn't in
  degrees, even in a shape that would be left out. A line that goes beyond 200 km stops the file from
  being used, until you leave it out.
- A shape's name is its placemark's, or its feature's property "name", in any capitals. A line with
  "undisclosed" in its name starts marked as undisclosed.
- The lines are joined from the first, by adding the one that has an end nearest to either end so
  far. Gaps that are the same to the centimetre are equals, and the earlier line wins. Ends within
  2 m meet at the one that's further west, and repeated points are dropped.
- **A gap of over 2 m between lines, or a line that's marked undisclosed, never arrives as
  disclosed.** It's undisclosed from end to end, whatever sites are put on it (map_file/plan.stet).
- A named point within 25 m of a line becomes a site at the nearest place on it, unless an earlier
  site has that place. A gap takes no sites. The 2 m and the 25 m are measured before anything is
  rounded to metres.
- **Every line and point that's read is either used, or given a reason for being left out.** Each
  line that's ticked is on the route, and each point that's called a site is one
  (map_file/plan.stet).
- The preview lists all that's left out. That includes polygons, a point with no name, a line with
  one point, a site on the end of a detour, and KML's rings, tracks, overlays and links.
- A route runs the way that its file's first line does, unless fewer answers would lapse if it ran
  the other way. So a revised file can have its lines in another order or direction. A new site
  between two points redraws that segment, as a bend does.

### Thinning out

"Thin out", under Routes, removes a route's points that are nearly in line. The page checks the
result on every press, and keeps more points until it has disturbed nothing. So the second and third
rules hold because of that check, and it's only tested that a press removes all that it should.

- **Each point that a press removes is within 2 m of the segment that took its place.** No end, site
  or undisclosed segment is lost, no point is moved or added, and the other route and the offers keep
  all their points (thinning/thin_out.stet).
- **No answer lapses, and an offer that could be taken still can.** Every confirmed or cleared risk
  keeps its verdict and its note. Each place that had a risk still has one of that kind, and no other
  place gains one (thinning/thin_out.stet).
- **No stretch comes, goes or has an end move over 10 m on either route, and the same offers are
  "Best".** That goes for the stretches that each offer would leave too, at today's "close"
  (thinning/thin_out.stet). Finding where an end is on the ground is only tested. The check allows
  8 m, which leaves 2 m for rounding.
- The study's own risks are checked at today's "close", and at what it was for each answer that
  hasn't lapsed for good. None splits or merges, and each keeps its reminder of a lapsed answer. One
  with no answer or note may get a little longer or shorter, and they may be numbered in another
  order.
- A segment stays whole if such an answer rests on it, or if a risk that's listed has a note about
  it. So an answered stretch keeps all its points, however straight it is. Thin a route before you
  answer, if you want those gone too.
- A point stays where the route turns back along itself for over 4 m, since that cable counts toward
  its length.
- Points near an offer's end stay if the route would otherwise pass that end anywhere else. On a
  street that's dead straight, an offer needs no point of its own.
- Each press measures from the points that are there then. A second press seldom finds more, unless
  the study has changed in between.

## Limits to know

The routes can look more separate than they are, with no warning:

- Routes that hover right at "close" can break into pinch points, which share no metres.
- Like names can be missed. "Bridge Street Exchange" and "BT Bridge Street Exchange", 70 m apart,
  aren't paired.
- Sites are paired by their points, so two long tunnels side by side can be missed.
- A route that stops short of the branch isn't noticed if the routes' other ends are near.
- Outside an undisclosed run's circle, the other route counts as separate, though the hidden cable
  could be anywhere.
- Even 2 m of disclosed cable, as in an offer, splits an undisclosed run and shrinks its circle. Such
  an offer can be "Best".
- Opening a route's file again drops an "undisclosed" tick that you set by hand.
- A KML folder's name doesn't count, so one called "Undisclosed" doesn't mark its lines.
- If a route's list is left open while another tab changes that route, using the list overwrites the
  change.
- A file in another datum is read as WGS 84, which for Britain's OSGB 36 is about 125 m out.
- A study's first rows in degrees are taken as latitude first, even if they aren't.
- Rounding can shorten a dense line, by 8% with points 5 m apart and by 16% with points 2 m apart.
- On a route that goes out and back along one street, thinning can change which of the two ways an
  offer replaces.

A note or an answer can be lost:

- Thinning only keeps a note with no verdict if its risk is listed, on the same segments, at that
  time. So if you've changed "close" since you wrote the note, set it back before you thin.
- A note with no verdict isn't in a saved file, and Undo of a verdict doesn't put its note back in
  the field.
- Answers that were given on a thinned route lapse if the carrier's file is opened again.
- If changing "close" changes a risk's segments, its answer shows as "Lapsed" until that's set back.
  The exports then have neither its verdict nor its note, even for a confirmation.

The page can show an error, or be too cautious:

- Opening a risk while a route is a single named point says "Something went wrong". No work is lost.
- After two presses of "Thin out", a point that went in the first may be over 2 m from the route. An
  offer that starts at that point can then be refused.
- With "close" at 1 m, rounding alone can make a crossing a stretch.

There's no limit on a route's size, but a large one is slow:

- Two routes of 2,000 points take a few seconds to open from files and compare, and two of 5,000 take
  about 15.
- Thinning takes a second or two at 5,000 points, and about three more for each offer. It can take
  over 30 if the routes graze each other in a thousand places.

## The code

It's all in site/src. desk.stet holds the study and its history, and map/, strip/, panel/ and
exports/ show it. rules/ has no vars or views, and each proofs/ folder has the longer proofs. Every
rule works in whole metres on a flat grid.

| To see how the page | Read, in rules/ |
|-|-|
| finds the risks | survey.stet, and then contacts.stet and encounters.stet |
| decides which answers count | review.stet, with reminders.stet and older_studies.stet beside it |
| adds up the figures | assessment.stet |
| takes a detour | detour.stet and kept_sites.stet |
| measures "within 2 m" | passing.stet |
| reads a list, a file or degrees | listing.stet, map_file/ and globe.stet |
| thins a route | thinning/, which gets its points from straightening.stet |

A file's tests are beside it. The page tests share their steps in driving.tests, and
walkthrough.tests runs the example above.

The page uses Stet's look, data table, gestures, undo, uploads, icons, dialogs, menus, tabs, toasts,
tooltips and shortcuts. It leaves two parts that might have fitted. extra/zoomable is for a picture
with edges, and the map has none, so only its buttons are used. extra/panes scrolls when its panes
don't fit, and this layout has to stack on a phone. A file's preview is short lists of tick boxes,
with no columns to sort or filter, so it isn't a data table.
