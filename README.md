# Two Lines, One Trench

A bank pays two carriers so that a branch stays connected when one line fails. This page compares
their routes, and finds the ducts, bridges and buildings where one accident could cut both. It runs
in the browser with no server, and is written in Stet, whose pages are experimental.

    stet run --watch    # serves it at http://127.0.0.1:8080
    stet prove          # proves the rules
    stet test           # runs the tests, many of them in Chromium

## Using it

It opens on a made-up example. Study → New study starts your own.

1. **Enter both routes.** Draw them on the map. Or under Routes, open a carrier's KML or GeoJSON
   file, or paste rows of metres, or of latitude and longitude. Name a point to make it a site, and
   tick any segment whose path is undisclosed. "Thin out" removes the points that add nothing. Once a
   list or a file has been used, the map is in Select until you choose to draw.
2. **Work through the risks.** Each has a question for the carriers. Confirm it, or clear it with a
   note of what they said.
3. **Compare detours.** Draw, paste or open each offer, see what it would leave, and take one.
4. **Export** the risks that remain, as a report with a map or as CSV. A study in degrees gives
   each risk's latitude and longitude, and can be exported as KML too. All carry the page's
   warnings, which in the CSV are rows of the kind "Warning".

The browser keeps one study, and the page asks before it replaces that with another. Save it as a
file to keep more. A note that has no verdict yet stays in the browser, and shows while its risk's
segments are the same. There's no street map behind your own routes.

## Limits to know

**Routes can look more separate than they are,** with no warning:

- Like names are a guess. "Bridge Street Exchange" and "BT Bridge Street Exchange", 70 m apart,
  aren't paired.
- Routes that hover right at "close" can break into pinch points, which share no metres.
- Sites are paired by their points, so two long tunnels side by side can be missed.
- A route that stops short of the branch isn't noticed if the routes' other ends are near.
- Even 2 m of disclosed cable, as in an offer, splits an undisclosed run and shrinks its circle. Such
  an offer can be "Best".
- Opening a route's file again drops an "undisclosed" tick that you set by hand. A KML folder called
  "Undisclosed" doesn't mark its lines.
- A list that was left open overwrites what another tab has done to that route.
- A file in another datum is read as WGS 84, which for OSGB 36 is about 125 m out. A study's first
  rows in degrees are taken as latitude first, even if they aren't.
- Rounding can shorten a dense line, by 8% with points 5 m apart and by 16% at 2 m.
- On a route that goes out and back along one street, thinning can change which of the two ways an
  offer replaces.

**A note can be lost:**

- Thinning only keeps a note with no verdict if its risk is listed, on the same segments, at that
  time. So set "close" back first.
- Such a note isn't in a saved file, and Undo of a verdict doesn't put its note back in the field.
- Answers that were given on a thinned route lapse if the carrier's file is opened again.
- If changing "close" changes a risk's segments, its answer shows as "Lapsed" until that's set back.
  The exports then have neither its verdict nor its note, even for a confirmation.

**The page can show an error:**

- Opening a risk while a route is a single named point says "Something went wrong". No work is lost.
- After two presses of "Thin out", an offer that starts at one of the carrier's own points can be
  refused, since the route may now be over 2 m from it.

## The rules that it keeps

These are proved, in site/src/rules, except where they say "only tested". "Close" means within the
reach of one accident, which is a distance that you set. Three limits apply to all the rules:

- They're about the routes as the study keeps them, with each point and each segment's length
  rounded to whole metres. That can put a dense line's length out, as above.
- They hold for every result that the page reaches. It isn't proved that it always reaches one.
- Reading the text of lists and files, the exports and all that the page shows are only tested.

### Finding and counting risks

- **Nothing close is missed.** Wherever disclosed segments of the two routes come close, a risk names
  both, and covers each metre whose middle is close. The routes are only called separate once every
  such place is cleared, for that distance or a wider one. No metre of a stretch or a shared site is
  separate until it's cleared (survey.stet, assessment.stet). It's only tested that nothing far off
  is listed, and how close parts join into one risk. So is telling a stretch from a crossing or a
  pinch point, whose metres do count as separate.
- **Two sites are always listed as a risk if they're close, or within 250 m with names that the
  page takes to match or be alike,** whatever their kinds and whichever comes first (survey.stet,
  names.stet). That's a guess, which is only tested, as are the other ways that sites pair.
- **Overlapping risks count once.** Each route's shared length is the number of its metres that are
  in at least one stretch or shared site that isn't cleared (assessment.stet, exposure.stet). Which
  metres a site covers is only tested.
- **Swapping the routes finds the same places,** in the same order and with the same metres. Each
  place keeps its answer, each route its totals, and the headline is the same (survey.stet,
  proofs/swapping.stet). Each risk's name and position, and the offers' figures, are only tested
  after a swap. So are the totals and the headline, if the two routes are identical.

### Undisclosed paths

- **An undisclosed segment is never counted as separate.** It's always listed, it can't be cleared,
  and the routes aren't called separate while there is one. Nor are the other route's metres separate
  inside the circle that the map draws round it (assessment.stet, review.stet, survey.stet). The
  circle's centre and size are only tested.
- **Adding a bend to an undisclosed segment never moves or shrinks its circle,** apart from a metre
  of radius that can be lost to rounding (proofs/bending.stet).
- **What remains of an undisclosed segment stays undisclosed** when a point is added to it, moved or
  removed, or a detour is taken. A detour's own segments are as disclosed as they were offered
  (path.stet, detour.stet, study.stet).

### Answers

- **A clearance lapses if any segment that its risk covers is redrawn.** Drawing the segment back
  doesn't restore it, though Undo does. Answers that don't rest on that segment stay (review.stet,
  proofs/lapsing.stet). A saved study is checked as it's opened, and is refused if an answer that
  hasn't lapsed rests on a segment that isn't there.
- **A clearance that you've overruled never counts again,** except by Undo. Confirming a risk makes
  each earlier clearance of any part of it lapse, whatever "close" was then, and so does opening a
  study that was saved with both. No confirmation lapses by this, and a site and the stretch that
  it's on keep their own answers (review.stet). Finding the clearances that are of a part of the
  risk is only tested, as is opening such a study.
- **Changing "close" never hides a confirmed risk without a warning.** Its segments are all in a risk
  that remains, or you've since cleared them all for at least the same distance. Otherwise it's
  counted as left out, and the routes aren't called separate (assessment.stet). That holds until the
  answer lapses, is reopened or is replaced. That the count isn't too high is only tested.

### Detours

- **A detour never replaces more of its route than it has to.** If the route passes the detour's ends
  more than once, the shortest part between them goes, or the earliest of equals. Every segment
  before or after it stays (detour.stet). Finding where the route passes and measuring the parts are
  only tested.
- **A site that a detour's disclosed path still passes is never lost,** unless another site has its
  place. If a disclosed segment of the offer comes within 2 m of it, it stays where it is, or there's
  a site at its place on the offer (detour.stet, kept_sites.stet). Which place is nearest is only
  tested, as is that a site further off goes.
- **An offer with any undisclosed segment of its own is never "Best",** and has no bearing on which
  other offer is. The rest are ranked against each other and against doing nothing
  (comparison.stet). The figures that they're ranked by are only tested.

### Lists and map files

- **A pasted name whose kind the page can't tell never becomes a site unless you agree** to that
  name on that line (listing.stet). Telling a kind from a name is only tested.
- **A gap of over 2 m between a file's lines, or a line that's marked undisclosed, never arrives as
  disclosed.** It's undisclosed from end to end, whatever sites are put on it (map_file/plan.stet).
  The order of the lines, dropping repeated points and marking a line by its name are only tested.
- **Every line and point that's read from a file is either used, or given a reason for being left
  out.** Each line that's ticked is on the route, and each point that's called a site is one
  (map_file/plan.stet). Which points become sites, and where, is only tested.
- **In a study in degrees, a position always means the same place.** Positions are measured from the
  study's first, and no change can move that (study.stet). The 200 km limit is checked on every change
  (desk.stet). Going between degrees and metres is only tested.

### Thinning

- **Each point that a press of "Thin out" removes is within 2 m of the segment that took its place.**
  After a second press, a point that went in the first may be further off. No end, site or
  undisclosed segment is lost, no point is moved or added, and the other route and the offers keep
  all their points (straightening.stet, thin_out.stet). That it removes all that it should, as on a
  straight street, is only tested.
- **Thinning makes no answer lapse.** Every confirmed or cleared risk keeps its verdict and its note,
  and an offer that could be taken still can. Each place that had a risk still has one of that kind,
  and no other place gains one. The page checks this on every press, and keeps more points until it's
  so (thin_out.stet). It's only tested that no risk splits or merges, and that reminders of
  lapsed answers stay, as do the notes with no verdict on the risks that are listed at the time.
- **A press of "Thin out" never moves a stretch's end over 10 m, on either route, or changes which
  offers are "Best".** That goes for the stretches that each offer would leave too, and none comes or
  goes. This is checked on every press as well (thin_out.stet, extents.stet). Finding where an
  end is on the ground is only tested.

The tests also check the geometry against a walk along generated routes, and degrees against
Vincenty's formula.

## What it decides where the brief is silent

- **Close** means within 20 m, which you can change. Widening it reopens clearances that were given
  for less. If changing it hides a confirmed risk, or one of its segments, the page says so. Set it
  back to see that risk, or to answer it again.
- **A stretch** is where the routes are close and run abreast, within 30°, for 10 m or more in all,
  or stay close for over four times "close". Both are measured as if the close parts were thinned,
  so kinks of up to 2 m and the spacing of the points don't count. Anything else is a crossing or a
  pinch point, which is a risk with no length. A stretch is answered as a whole, and lapses if any
  of its segments is redrawn. With "close" at 1 m, rounding alone can make a crossing a stretch.
- **An answer holds if only its risk's kind has changed,** as in a study that an earlier page saved.
  But one about a crossing or a pinch point doesn't hold for a stretch at another "close".
- **A scrap at a crossing's edge is part of that crossing.** That's a pinch point within 4 m of it on
  both routes, and at most 4 m long on one, as rounding leaves where points are a metre apart. If
  that adds a segment to the crossing, an answer that an earlier page saved for it shows as lapsed.
- **A site** covers half its length on each side of its point. Its answer rests on the segments at
  that point, and on any others that it covers, and isn't shared with another site of the same name.
  A saved answer shows as lapsed if it doesn't name all those segments, or fits more than one site.
- **A site's kind is guessed** from its name if none is given, whether the name is pasted or typed
  for a new site. The last whole word that's in this list decides, in capitals or not. Spaces and
  punctuation separate words, and a name with none of these is a building. A kind that you give
  always wins, as does a pasted length. Saved or renamed sites keep their kinds and lengths.
  - Bridge, 100 m: bridge, br, brg, bdg
  - Tunnel, 200 m: tunnel
  - Chamber, 2 m: chamber, manhole, MH
  - Building, 30 m: building, exchange, TE, PoP, branch
- **A list is refused if a row's first or second cell is blank,** and the page names the line. Rows
  that are wholly blank are skipped, and so are blank cells further on.
- **A pasted name that looks like "undisclosed", or is only a number,** is refused, unless its row
  gives a kind. A number there is usually a height, or comes from a thousands comma.
- **A pasted name with no kind in its row, and no word from the list,** only becomes a building if
  you agree. The page asks once for the whole route or detour, after any refusal. A name that has a
  listed word is taken as a site with no question, even "unknown beyond bridge".
- **Sites are paired** if they're close, whatever they're called. Sites of one kind are also paired
  within 60 m, within 250 m if their names are alike, and within 1 km if their names match. Sites of
  different kinds are paired within 250 m if their names match or are alike. This is a guess, with
  English filler words. Names with the same letters and digits in the same order always match,
  whatever their capitals, spaces and punctuation, though "MH1204" is guessed to be a building.
- **An undisclosed segment** counts as a straight line. The other route is unknown too, inside a
  circle round that line. Outside the circle it counts as separate, though the hidden cable could
  be anywhere.
- **Undisclosed segments that follow one another are a run,** unless there's a site between them.
  Each is a risk of its own, but they share one circle, which is centred midway between the run's
  ends. Its diameter is the run's length along its segments, and never less than the straight line.
  Its radius then has the reach and one more metre added.
- **The headline's shared and unknown lengths** are each for whichever route has more.
- **A route passes a detour's end** each time that it comes within 2 m, with or without a point
  there. So a detour keeps a spur that it starts on, or at the foot of. An offer that's meant to
  drop a spur starts more than 2 m before it.
- **An offer needn't name its sites.** A site on the part that it replaces stays, with its name,
  kind and length, if a disclosed segment of the offer comes within 2 m. It goes at the nearest place
  on such a segment, unless that has a site already, and the offer's figures count it. Of two sites
  that would have one place, the nearer stays. Answers lapse if their segments change, as ever.
- **The best detour** leaves the fewest metres shared or unknown, and then the fewest risks, and has
  to beat doing nothing. Prices are shown, but not weighed. An undisclosed offer isn't ranked. Its
  row keeps its figures and says "Path undisclosed", and it can still be tried and taken. An
  undisclosed segment elsewhere on a route doesn't bar an offer.

## Degrees and map files

- **A study is on a flat grid, or in degrees.** One with no point of a route or an offer goes into
  degrees by its first file, or by pasted rows that look like degrees: all within 180, with a decimal
  point somewhere, or else under the heading "Latitude". Only Undo takes it back. A study with any
  point on the flat grid refuses both.
- **Positions are WGS 84, latitude first.** Each is kept to the nearest metre, so the last of its six
  decimals may not be as you gave it. Rows in degrees under a heading that puts east or x first are
  refused.
- **The limit is 200 km** from the first position that the study was given, which for a file is the
  start of the first line that's used. Within that, distances are true to 0.1%, plus the rounding of
  each point and each segment to whole metres. That rounding adds up on a line whose points are only
  a few metres apart. North is straight up at the first position. 200 km east or west of it, north
  leans by about 2° in Britain, and by more toward the poles.
- **A file's lines are joined** from its first, by adding the one that has an end nearest to either
  end so far. Gaps that are the same to the centimetre are equals, and the earlier line wins. Ends
  within 2 m meet at the one that's further west, and a wider gap is an undisclosed segment.
- **A named point within 25 m of a line** becomes a site at the nearest place on it, unless an
  earlier site has that place. A gap isn't a line, so it takes no sites. The 2 m and the 25 m are
  measured before anything is rounded to metres.
- **The preview lists all that's left out.** That includes polygons, a point with no name, a line
  with one point, a site on the end of a detour, and KML's rings, tracks, overlays and links. A line
  that goes beyond 200 km stops the file from being used, until you leave it out.
- **A file is refused** if it's malformed or cut short, has no line, or has a position that isn't in
  degrees, even in a shape that would be left out. Save a KMZ as KML first. There's no limit on size,
  but two routes of 2,000 points take a few seconds to open and compare, and two of 5,000 about 15.
- **A file's contents say which kind it is,** whatever it's called. It's read as UTF-8, or as UTF-16
  if it's marked so, or else as Latin-1. KML that defines entities of its own can't use them.
- **A shape's name** is its placemark's, or its feature's property "name", in any capitals. A
  folder's name doesn't count. A line with "undisclosed" in its name starts marked.
- **A route runs the way that its file's first line does,** unless fewer answers would lapse if it
  ran the other way. So a revised file can have its lines in another order or direction. A new site
  between two points redraws that segment, as a bend does.

## Thinning out

"Thin out", under Routes, removes a route's points that are nearly in line. A point only goes if
it's within 2 m of the segment that takes its place. Nothing else is thinned, and no point is moved.
These points stay:

- **The route's two ends, and its sites.**
- **Both ends of each undisclosed segment,** so what's unknown and its circle stay as they were.
- **Both ends of each segment that an answer rests on,** unless that answer has already lapsed for
  good. A clearance lapses if its segment is redrawn, so a confirmed or cleared stretch keeps all its
  points, however straight it is. Thin a route before you answer, if you want those gone too.
- **A point where the route turns back** along itself for over 4 m, since that cable counts toward
  its length.
- **Points near a risk that would otherwise change.** Moving a route by 2 m can take it into reach
  or out of it. So enough points stay that no risk appears, goes, splits, merges or changes its kind,
  and each keeps its answer and its reminder of a lapsed answer. That goes for what "close" means
  now, and for what it meant when each answer was given, unless that has lapsed for good. A risk
  that's listed now also keeps its note with no verdict. One that has no answer or note may get a
  little longer or shorter, and the risks may be numbered in another order.
- **Points near a stretch's end,** if that would otherwise move over 8 m, which leaves 2 m of the 10
  for rounding. So do points near a stretch that an offer would leave, at what "close" means now.
- **Points near the risks and the offers' ends,** if another offer would otherwise be "Best", or
  none would.
- **Points near an offer's end,** if the route would otherwise pass that end anywhere else, or not
  at all. On a street that's dead straight, an offer needs no point of its own.

Each press measures from the points that are there then. A second press seldom finds more, unless
the study has changed in between. Thinning takes a second or two at 5,000 points, and about three
more for each offer. It can take over 30 if the routes graze each other in a thousand places.

## The code

In site/src, rules/ has no vars or views, and rules/proofs/ has its longer proofs. Every rule works
in whole metres on a flat grid, and rules/globe.stet goes between that and degrees. rules/map_file/
turns a file into a route. rules/straightening.stet picks the points to keep, and rules/thinning/
sees that the study's work and its figures survive. desk.stet holds the study and its history, and
map/, strip/, panel/ and exports/ show it.

It uses Stet's look, data table, gestures, undo, uploads, icons, dialogs, menus, tabs, toasts,
tooltips and shortcuts. It leaves two parts that might have fitted. extra/zoomable is for a picture
with edges, and the map has none, so only its buttons are used. extra/panes scrolls when its panes
don't fit, and this layout has to stack on a phone. A file's preview is short lists of tick boxes,
with no columns to sort or filter, so it isn't a data table.
