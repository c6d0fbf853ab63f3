# Stone Arch Thrust Line

An arch of loose blocks can stand if a line of compression fits inside it. On this page, a student
of building conservation shapes an arch, loads it and looks for such a line. The page draws the line
with its force polygon, and marks where it escapes, slides or would open a hinge. It's for learning,
and isn't an assessment of a building.

## Try it

The page runs in a browser, with no server. It's written in Stet, whose pages are experimental, and
it has only been tried in Chromium. Run this in the project's folder, and open the address that it
prints.

    stet run --watch

1. The page opens on a semicircle of 15 stones, with a load of 20 kN. (If you've been here before,
   press **Start over**.) The verdict is "This line doesn’t fit", and it goes on, "It escapes at
   joints 3 and 10–13."
2. Press **Find the safest line**. The points A, B and C move, the line turns green, and the verdict
   is "This line fits". The total weight is 156.9 kN, and the thrust is 33.9 kN.
3. Under Loads, press **Greatest load**. The verdict adds, "The arch can carry load 1 at 38 kN,
   which is the greatest weight for which a line was found." The total weight is now 174.9 kN.

Then press Undo twice, and try to make the line fit by dragging A, B and C yourself. Drag a square
handle to bend one curve, or the stones to move both. The arrow keys move the points, the handles,
the loads and the fill's surface too. **How it works** explains the method, and has more to try.

## The rules, and how sure they are

Each subject below gives its rules, and says what's proved and what's only tested. **The rules in
bold must always hold.** In short, the counting of the weights and the judging of a line are proved.
The geometry, the quality of the search and all that's drawn are only tested.

The statics is exact, in whole millimetres and newtons. The curves and the stones are worked out in
floating point, and then rounded. A proof covers every input for which the code returns. That
nothing overflows or panics is only tested, up to the heaviest arch that the sheet holds. Many tests
use *assorted rings*, which are the eight shapes at random sizes and thicknesses, with some handles
dragged, and with any stones, friction, fill and loads.

### The stones

An arch starts as one of eight shapes, and has 3 to 41 stones. Its ring has to be at least 5 cm
thick and 10 cm long. The arch and its fill are one metre from front to back. The stones don't
crush, and the abutments don't move.

**Every stone's weight is counted exactly once.** It's proved that from one joint to the next, the
force changes by just that stone's weight, its share of the fill and its parts of the loads, and
that the total is the sum of them all. It's also proved that each stone starts at the cut where the
last one ends, and that its weight acts at the centre that was found for it. Finding that weight and
centre is only tested, against formulas and by measuring assorted rings in slices. So is the absence
of gaps and overlaps.

**The thickness slider only puts more or less stone round the centre line.** It's proved that any
run of changes gives exactly the ring that one slide would, whatever is done between them to the
stones, material, friction, fill, loads or points. Choosing a shape begins a new run, and so does
moving a handle, unless it's put back. What one slide gives is only tested, as is a run's outlasting
Undo, a reload and a link.

### The fill and the loads

- The fill starts off. Its two sliders show only while it's on, and their settings are remembered.
  It weighs 5 to 27 kN/m³. Its level surface is −3.00 to 1.50 m above the ring's highest point, in
  steps of 5 cm, and keeps that depth as the shape changes.
- The fill is whatever lies below the surface and directly above the top of the ring, so there's
  none under an overhang or beyond the ring. Each vertical strip rests on the uppermost stone
  beneath it, and a stone's share acts at that share's own centre.
- Fill only presses straight down, and its sideways pressure is left out. It has no strength and
  isn't stone, so a line that passes a joint's outer corner still escapes.
- There can be six loads, of 1 to 150 kN each. A hung load acts at its hook, and exactly at a joint
  it hangs from the stone on the right, if there is one.
- A load on top stands on the vertical through the outer curve at its place, on the fill or the
  ring, whichever is higher. Under an overhang, that puts it on the stone above.
- It spreads evenly over a width equal to the depth of fill beneath it, centred on it. If that would
  pass an end of the ring, both sides narrow equally. Each stone, even a bare one, takes the part
  directly above it, at that part's middle. With no width, it all goes to the uppermost stone
  beneath it, or exactly at a joint to the one on the right.

**All the fill and every load are counted exactly once,** in "Total weight" and in every answer.
It's proved that the stones' shares add up to the weight that was found for the fill, and each
load's parts to that load, and that the statics is given each of them once. It's proved that no
share is negative, that a weight is divided as it was measured to within a newton, and that a hung
load acts whole, on the stone that has its place. The measuring is only tested, by slices and by
hand: what's really over each stone, where it acts, and that a hook is on its stone's underside.

### The line and the verdict

- Each of A, B and C is on a joint of its own, or on its extension. A point slides across its joint,
  and steps from one joint to the next. It may be left off the sheet, and Undo, the keys or "Centre
  the points" brings it back.
- Only the joints are judged. But if a line that fits is drawn more than 10 cm from every stone
  somewhere between two joints, the verdict names each such place. The abutments don't count.
- The line is at a face if it passes it, or comes within 2% of the thickness of it. A run of
  neighbouring joints at one face has one hinge and one crack, where the line is furthest out. Each
  other joint of the run *touches* if the line is inside it, and is marked and named as touching.
- A joint's ends are rounded to a millimetre, so one of 5 cm can be judged 1.6° from its true slope.

**A line is accepted only if it stays inside every joint and within the friction limit.** It's
proved that a line is accepted exactly when, at every joint, it presses, passes between the corners
or through one, and needs no more friction than there is. These are proved too:

- The stones, the line and the verdict are always those of the page's present study.
- The line passes exactly through its three points, and there's no line just when they're in a
  straight row. Each point is where the study puts it, to a millimetre, on the nearest joint unless
  the three would be crowded or out of order.
- The headline is "This line fits" exactly when the line is accepted. A joint is read as escaping
  exactly when the line doesn't press inside it, and as sliding exactly when it's pressed and needs
  more friction than there is.

Turning a drag or a key into a study is only tested, as are the hinges, the figures' values and the
other wording. On assorted rings, a line that's found is checked to hold each drawn stone still.

**A line that doesn't exist has no figures.** It's proved that with no line there's no thrust,
support, thickness used or friction used. A line always has its thrust and its supports, and has the
other two unless it pulls on a joint.

**The page says where a line touches a face or leaves the stone.** It's proved that a joint touches
just when it's found to be at a face, unless it escapes or has the hinge, and that a line that
doesn't fit is never said to leave the stone. Measuring the 2% and the 10 cm is only tested.

### The search

- The safest line is the one that uses least of whichever limit it's nearest to. A search that fails
  shows its nearest miss.
- The search puts A, B and C on the springings and the crown, unless rounding them there would spoil
  the line. "Search again at every change" moves only those points, and never changes a weight. It
  looks for the kind of line that was last asked for, and Undo doesn't change that.
- A lintel can take any thrust, so the search has a ceiling of ten times the total weight. If that
  gives no line, it tries 30, 100, 300 and 1000. The page says when a line has reached the ceiling.
- At the ceiling, "Most thrust" gives the safest line with that thrust. If the line on the page fits
  and pushes over 2% harder, it keeps about that thrust, and only moves to become a percentage point
  safer. A line of hundreds of times the weight may sag too little to be improved.

**A failed search is reported as finding no line, without claiming that the arch must fall.** It's
proved that the headline is "No line found" exactly when a search has failed, and that the page then
says that this doesn't show that the arch must fall. A line that's found is accepted, because the
search checks its answer on every call. It's proved that this is the line on the page, that a search
changes nothing but the points, that it doesn't fail if the line already fits, and that if one of
the three goals finds a line, they all do.

That the search finds good lines, or any at all, is only tested, mainly against a separate linear
program. The points are rounded to a millimetre, so **the search can miss a line that only just
fits.**

- It's tested to find a line whenever one uses at most 98% of the thickness and of the friction.
  Very rarely, on a small ring or a thin lintel, it has missed one that uses as little as 93%.
- The safest line is usually within one percentage point of the best, and rarely two or three out.
  The least and the most thrust are usually as extreme as any line that uses 97%.
- At the ceiling, a thin lintel's line can occasionally be far less safe than it might be.

### The greatest load

- "Greatest load" sets a load to the heaviest weight at which a line is found, in whole kilonewtons
  from 1 to 150, which may be more or less than it weighs now. It then shows the safest line for
  that weight, and the safest becomes the search's goal. One Undo takes back the weight and the
  points.
- If no weight will do, the load keeps its own, and the points go to the search's nearest miss.
- The verdict adds a sentence that names the load and its limit, or says that the slider ends at
  150 kN, or that no weight will do. It never says that more would bring the arch down. Nor does it
  promise lighter weights, since one load may balance another, or mention leaving the stone.
- The sentence goes at the next edit or search. It isn't saved or put in a link, but the weight is.

**"Greatest load" changes only that load's weight and the three points.** That's proved, and so is
that the weight changes only if the line that's then shown is accepted.

**"Greatest load" gives the heaviest weight at which a line is found.** It searches at every weight,
and tries the points from each at the others, so it can reach one at which a single search would
fail. It's proved that at every heavier weight "Find the safest line" fails, from the points as they
were or as they are now, whatever weights it's pressed at first. It's also proved that if that
search would succeed as things are, the load isn't made lighter, and that the sentence shows just
when the page has the button's answer. The sentence's words, Undo, each button's acting on its own
load and a second press's changing nothing are only tested.

**The limit may be short where no search finds the line,** and points that are placed in another way
may then do better. It's tested to miss no weight at which a line uses at most 98% of its limits.
An ordinary arch is occasionally 1 kN short. One that only just fits at many weights, as when the
load is on a springing, can be far short or get no weight at all.

The button usually takes under half a second, and about 2 s for a large study on a slow machine. An
arch that only just fits can take over 4 s, even on a fast one.

### Saves, tabs and links

- Each tab has its own study, and the page opens on the latest from any tab. The rest are listed
  under "Your other studies" until they're discarded, which can't be done while another tab has one
  open.
- A run of edits in one tab leaves one study. "Start over" is such an edit, so only Undo brings back
  what it replaces.
- A reload ends Undo, and counts as a new visit, so the next edit leaves the earlier study in the
  list. A tab that has saved nothing has no study of its own. While it sleeps, the tab that made the
  one that it shows can edit that away.
- "Copy link" shares a study. A link is refused if a setting is out of range, even while the fill is
  off, or if its depth isn't a multiple of 5 cm. Saves and links from before there was fill open
  with none, and with their loads hung.

**A study isn't lost to a link or to another tab.** It's proved that a save never removes what
another tab saved, even the same study, whether that tab is awake, asleep or closed. Of its own
tab's studies, it's proved to replace at most the one that the page says was edited. It's only
tested that each tab has a name of its own, and that the page tells an edit from a link through Undo
and Redo. Two losses are beyond the page: a browser that's killed can lose its last minute of saves,
and of two saves within a few milliseconds, one may be lost if its tab then sleeps.

### The drawing

No proof covers what's drawn, so all of this is only tested, by reading the page back.

**Every solid piece of the line is within 3° of the ray of one of its stone's joints,** whichever
way it runs, and before its ends are rounded to a millimetre. The line goes through the point where
it crosses each joint, and turns on the vertical through each stone's weight. A corner that lies
beyond a joint is cut. A piece that then matches neither ray is dashed, and a short solid stroke
through each of its ends is parallel to that joint's ray.

- Pointing at a joint, or using the slider under the force polygon, picks out its force and its ray.
- Where joint numbers would overlap, the springings keep theirs first, and then the even joints.
- Where joints are too close for a pair of slide arrows, the shafts lie on the joint and the barbs
  shrink. They don't overlap on the eight shapes as they start, but can on a much tighter ring.
- The sheet grows taller when the fill or a load on top needs it. It makes room for the deepest fill
  at once, so the arch doesn't move while the surface or a load does. A load on top has a post, so
  that it clears the handles.
- The surface can be dragged by its knob, or anywhere along it that's clear of the stones and of
  other things to drag. Up and Down move it by 5 cm. Its knob never goes below the ground.
- A finger on the drawing or a slider edits it, so a small phone that's held sideways has a bare
  margin down each side for scrolling. Moving a slider with a second finger ends a drag where it is.
- On a phone, the table has the clearance, friction and state first, and scrolls sideways to the
  rest. "Greatest load" scrolls the verdict's headline and its limit into view, either way up.

## Working on it

    stet test           # runs the tests, some of which need Chromium
    stet prove          # proves the claims
    stet release        # writes the site to site/dist

In site/src, `statics/` has the exact rules, `geometry/` has the curves, `study/` has what a person
chooses and what follows from it, and `search/` has the optimiser and the greatest load. None of
those has vars or views. `bench.stet` has the page's state, and `drawing/` and `panels/` show it.
`study/shelf.stet` decides which study a save replaces, and `kept.stet` stores the result.

A file's tests are beside it, and the tests of whole subjects, such as `tabs.tests`, are at the top
of site/src. Their shared helpers are in `steps.tests`, `study/built.tests`, `study/assorted.tests`
and `statics/samples.tests`. The spec functions, `search/model.tests`, `study/slices.tests` and the
tests' own ways of measuring repeat the code's work on purpose, so keep them apart from it.

The page uses Stet's look, icons, data table, undo, dialog, toasts and shortcuts. It leaves out
extra/zoomable, which pans with the drags and arrow keys that here move the arch, and extra/panes,
since the columns have to stack on a phone and the drawing keeps its proportions. The table's cards
are off, since a phone should show each joint in a row that can be compared with the next.
