# Stone Arch Thrust Line

An arch of loose blocks can stand if a line of compression fits inside it. On this page you shape
an arch and look for such a line. It runs in the browser, with no server. It's written in Stet,
whose pages are experimental, and has only been tried in Chromium.

    stet run --watch    # serves it, and prints its address
    stet test           # runs the tests, some of which need Chromium
    stet prove          # proves the claims
    stet release        # writes the site to site/dist

## Using it

- **Shape the arch.** Start from one of eight shapes. Drag a square handle to bend the inner or the
  outer curve, or the stones to move both. Choose 3 to 41 stones, their material and their friction.
- **Fill over the arch,** and set the fill's depth and weight, or drag its surface.
- **Add loads,** up to six, hung or on top, and drag them along the arch.
- **Move A, B and C.** The line passes through them. The page marks where it escapes, slides,
  would open a hinge or touches a face, and draws its force polygon. Point at a joint, or use the
  slider under the polygon, to see its force and its ray.
- **Search** for the safest line, or for the least or the most thrust, once or at every change.
- **Ask how much it can carry,** with a load's "Greatest load" button.

The arrow keys move the points, the handles, the loads and the surface too. Edits can be undone, the
study is kept in the browser, and "Copy link" shares it. If a link or another tab takes its place,
it's listed under "Your other studies".

## Fill, and loads on top

- **The fill** starts off, and its two settings are remembered while it's off. Its level surface is
  −3.00 to 1.50 m above the ring's highest point, in steps of 5 cm, and that depth stays as the
  shape changes. It weighs 5 to 27 kN/m³, and is one metre from front to back.
- It's whatever lies below the surface and directly above the top of the ring, from the ring's
  leftmost point to its rightmost. There's none under an overhang or beyond the ring. Each vertical
  strip rests on the uppermost stone beneath it, and a stone's share acts at its own centre.
- **Fill only presses straight down. Its sideways pressure is left out.** It has no strength and
  isn't stone, so a line that passes a joint's outer corner still escapes.
- **A load on top** stands on the vertical through the outer curve at its place, on the fill or the
  ring, whichever is higher there. It spreads evenly over a width equal to the depth of fill beneath
  it, centred on it. If that would pass the ring's leftmost or rightmost point, both sides narrow
  equally. Each stone takes the part directly above it, at that part's middle. With no width, it all
  goes to the uppermost stone beneath it, or exactly at a joint to the one on the right.
- "Total weight" is the stones, the fill and the loads. The verdict, the table, the line, the force
  polygon, the searches and their ceiling all take in all three.
- Older saves and links open with no fill, and their loads hung. A link with a setting out of range
  is refused.

## The greatest load

- **"Greatest load"** sets a load to the heaviest weight, in whole kilonewtons from 1 to 150, at
  which a line is found. That may be more or less than it weighs now. The load keeps its place and
  stays hung or on top. The stones, the fill and the other loads all count, just as they are.
- The points that a search finds at one weight are tried at the others too. So the button can reach
  a weight at which a single search would fail.
- The page then shows the safest line for that weight, as "Find the safest line" would. The verdict
  adds a sentence that names the load and gives its limit. At 150 kN, it says that the slider ends
  there. If no weight will do, the load keeps the weight that it had, and the sentence says so.
- The sentence goes at the next edit or search. It isn't saved or put in a link, but the weight is.
- The button changes nothing in the study but that load's weight and the three points, and one Undo
  takes both back.
- "Search again at every change" moves only the points, and never changes a weight. After the
  button, it looks for the safest line.

## The rules

The statics is done in whole millimetres and newtons, with exact fractions. The curves and the
stones are worked out in floating point, and then rounded. The proofs are about calls that return.
That nothing overflows or panics is only tested, up to an arch that nearly fills the sheet, under
the heaviest fill and loads. No proof covers what a view draws, so tests read the page back.

Below, an *assorted ring* is any of the eight shapes, from a sixth of its size up, at any thickness
and with some handles dragged. It has 3 to 41 stones, and any material, friction and hung
loads. A *filled ring* is one of those under any fill, with most of its loads on top.

**Every stone's weight is counted exactly once.**
- Proved: the statics is given each stone once. From one joint to the next, the force changes by
  that stone's weight, its share of the fill and its parts of the loads, and by nothing else. The
  total is the sum of them all.
- Proved: each stone's outline starts at the cut where the one before it ends, and its weight acts
  at the centre that was found for that outline. Each hung load acts whole at its hook, and hangs
  from the stone whose share of the arch has the load's place.
- Only tested: finding an outline's weight and centre, that the stones fill the ring with no gap or
  overlap, and that a hook is on the underside of its stone. Those are checked on assorted rings,
  by measuring in slices, and against formulas for round, pointed and lopsided ones.

**All the fill and every load are counted exactly once.**
- Proved: the stones' shares of the fill add up to the weight that was found for the whole, and each
  load's parts add up to that load, both to the newton. The statics is given each share and each
  part once.
- Proved: no share is negative. Given how much of a weight is over each stone, it's divided in that
  proportion, to less than a newton.
- Only tested: that each stone gets what's really over it, acting in the right place. That takes in
  the top of the ring, the fill's weight and a load's spread. They're checked on filled rings by
  measuring in slices, and against the owner's cases and a slope that's worked out by hand.

**With no fill and no load on top, every answer is as it was before there was fill.**
- Proved: the statics is then given no fill, and just one weight for each load, as above.
- Only tested: the answers themselves, by the older tests. In one run over 5,000 assorted rings and
  as many lintels, all three searches gave the same pins and figures as the older code.

**A line is accepted only if it stays inside every joint and within the friction limit.**
- Proved: a line is accepted exactly when, at every joint, it presses, passes between the corners
  or through one, and needs no more friction than there is. An accepted line never crosses a joint's
  bed beyond the stone. The joints that are judged are the ends of the stones' outlines, rounded to
  a millimetre.
- Proved: the stones, the line and the verdict are always those that the page's present study gives,
  with its shape, stones, material, friction, fill, loads and points.
- Proved: the line passes exactly through its three points, and there's no line just when they're
  in a straight row. Each point is as far across its joint as the study says, to a millimetre. That
  joint is the nearest to the point's place, unless the three would be crowded or out of order.
- Proved: the headline is "This line fits" exactly when the line is accepted. In the readings that
  the marks are drawn from, a joint escapes exactly when the line doesn't press inside it, and
  slides exactly when it's pressed and needs more friction than there is.
- Only tested: turning a drag or a key into a new study, finding the hinges, the figures' values,
  the other wording, and all that's drawn, including the force polygon. On assorted and filled
  rings, a line that's found is checked to hold each stone still, going by the outlines and not by
  the judge.

**Every solid piece of the line is within 3° of the ray of one of its stone's joints.**
- Only tested: every piece is measured on assorted and filled rings, wherever the points are, and
  some lines are read back from the page and compared with the drawn polygon. The drawing then
  rounds each end to a millimetre, which can turn a very short piece further.

**A line that doesn't exist has no figures.**
- Proved: with no line, there's no thrust, support, thickness used or friction used. A line always
  has its thrust and its supports, and has the other two unless it pulls on a joint.

**The page says where a line touches a face or leaves the stone.**
- Proved: no joint touches if the line escapes there or it has the hinge, and every other joint
  touches just when it's found to be at a face. Measuring that 2% is only tested.
- Proved: no stone is listed as left by a line that doesn't fit. Finding those that a line does
  leave is only tested, against the stones' outlines on assorted rings of up to 8 stones.

**A failed search is reported as finding no line, without claiming that the arch must fall.**
- Proved: a line that's reported as found is accepted. That holds because the search checks its
  answer on every call. The line on the page is the one that the report is about, and working it out
  again from the study gives that same line. A search changes nothing but the three points.
- Proved: if the line on the page already fits, the search doesn't fail. If one of the three goals
  finds a line, they all do.
- Proved: the headline is "No line found" exactly when the report is of a failed search, and the
  page's advice is then that this doesn't show that the arch must fall.
- Only tested: that the search finds good lines, or any at all. It's compared with a separate linear
  program on assorted and filled rings, with a grid of lines, and with the known least thickness of
  a semicircle, which is 10.75% of its radius.

**"Greatest load" changes only that load's weight and the three points.**
- Proved: nothing else in the study changes. The weight changes only if the line that's then shown
  is accepted, and that line comes from the search for the safest.
- Only tested: that each button acts on its own load, Undo, and that a second press changes nothing.

**"Greatest load" gives the heaviest weight at which a line is found.**
- Proved: if "Find the safest line" would find a line as things are, the button finds one too, and
  doesn't make the load lighter.
- Proved: at every heavier weight on the slider, "Find the safest line" fails, whether the three
  points are where the button puts them or where they were before. It doesn't help to press it at
  other weights first, in any order. If the button finds no weight, all 150 fail in that way.
- Not proved, and not always true: that no line fits a heavier weight. **The limit may be short
  where no search finds the line,** and points that were moved by hand, or by a search for the
  least or the most thrust, may then do better.
- Only tested: that it misses no weight at which a line uses at most 98% of the thickness and of the
  friction. That's checked against a separate linear program, on assorted and filled rings and
  lintels.
- Proved: the verdict has a sentence about the limit just when the page shows the button's answer.
  What it says, including the load and the weight that it names, is only tested.

**The thickness slider only puts more or less stone round the centre line.**
- Proved: a change of thickness leaves no trace in the ring that the next one gives, whatever is
  done between them to the stones, material, friction, fill, loads or points. So any run of changes
  gives exactly the ring that one slide would.
- Only tested: what one slide gives, and that a run outlasts Undo and a reload. A study keeps the
  shape that its run began with. Choosing a shape or moving a handle begins a new run.

**A study isn't lost to a link or to another tab.**
- Proved: a save never removes what another tab saved, even if both saved the same study. That
  doesn't depend on the other tab, which may be awake, asleep or closed. Of its own tab's studies, a
  save replaces at most the one that the page says was edited.
- Only tested: that each tab has a name of its own, and that the page picks the right study, through
  links, Undo, Redo and several tabs.
- Neither: a browser that's killed can lose its last minute of saves, and of two saves within a few
  milliseconds of each other, one may be lost if its tab then sleeps.

### How near the search comes

A line's points are rounded to a millimetre, so the search can miss one that only just fits. These
figures are measured, and none is proved.

- **It's tested to find a line whenever one uses at most 98% of the thickness and of the friction,**
  whatever its thrust, on assorted and filled rings and thin lintels. That includes the rings made
  as thin, and all of them made as slippery, as that allows.
- Longer runs do find misses. There were none in 457,000 such studies of assorted rings, three in
  530,000 of lintels, and three in 767,000 of rings at under half that size. The roomiest line that
  was missed used 95%, and one needed more thrust than the highest ceiling. Another run missed a
  line that used 94%, in an arch under 0.8 m with a friction of 0.05, and a third missed one that
  used 93%, in a lintel 67 mm deep with a friction of 0.15.
- On 200 fixed rings, the safest line is within one percentage point of the best that has a thrust
  of up to ten times the weight. The least and the most thrust are at least as extreme as any line
  that uses 97%, unless the search has stopped at its ceiling. Over 160,000 rings, the safest was at
  worst two points out, and a few extremes fell further short. On 2 of 15,000 rings, the least
  thrust was over 2% above that of a more careful line that the search could have tried.
- The same is tested on 200 filled rings. A longer run missed no line in 110,000 studies of them,
  and the safest was at worst 1.7 points out.
- At its ceiling, the most thrust is tested to be as safe as any line with that thrust, to within a
  percentage point and a millimetre. Longer runs find exceptions here too. Of 98,000 such lines in
  lintels under 26 cm deep, 80 were over two points out. In five of them no safer pins were found
  that kept the thrust, and the line was 13 to 80 points out.
- The greatest load can be well short of the linear program's if the arch only just fits over a
  range of weights, as when the load is on a springing and the trouble is elsewhere. One such arch
  gets 132 kN, and another no weight at all, though each has a line at 150 kN.
- "Greatest load" makes a search at each of the 150 weights. In Chromium, the eight shapes take 0.1
  to 0.2 s as they start. With 41 stones, fill and six loads they take up to 0.4 s, or about 2 s at
  a quarter of the speed. The slowest of 500 assorted and filled rings and lintels of 41 stones took
  0.9 s. **An arch that only just fits can take a few seconds:** of 1,000 such, seven took over a
  second, and the slowest 4.3 s.

## The owner's decisions

- **A piece of the line that matches no ray is dashed.** The line is drawn through the point where
  it crosses each joint, and turns on the vertical through each stone's weight. Where that corner
  lies beyond a joint, it's cut. A piece that's more than 3° from the rays of both of its stone's
  joints is dashed, and a short solid stroke through each of those two crossings is parallel to that
  joint's ray.
- **Only the joints are judged.** But if a line that fits is drawn more than 10 cm from the ring
  anywhere between two joints, the verdict names each such place.
- **A run of neighbouring joints at one face has one hinge and one crack,** where the line is
  furthest out. Each other joint of the run *touches*, if the line is inside it and within 2% of the
  face. That has a mark of its own, and the table and the verdict name it.
- **Where "Most thrust" stops at its ceiling,** it gives the safest line that has that thrust. If
  the line on the page fits and pushes over 2% harder than the ceiling, it doesn't go back to the
  ceiling. It gives the safest line with about that line's thrust, if that's a point safer. A line
  of hundreds of times the weight may sag too little to be improved.
- **A millimetre is fine enough,** though the search then has the limits that are given above, and a
  5 cm joint can be judged up to 1.6° from its true slope.
- **Where joint numbers would overlap, fewer are shown.**
- **A point may stay off the sheet.** Undo, the keys or "Centre the points" brings it back.
- **Undo ends at a reload, and a browser that's killed can lose its last saves.**
- **An edit never replaces a study that another tab made, even a closed one.** So a new visit leaves
  the last one's study in the list. A run of edits in one tab leaves just one.
- **"Start over" replaces her own study,** and only Undo brings it back.
- **The greatest load may be short where no search finds the line.** Its sentence needn't mention
  lighter weights, or that the line leaves the stone.
- **Undo doesn't restore the search's goal.** After "Greatest load" or a search, it doesn't change
  which line "Search again at every change" looks for.
- The fill's two sliders show only while it's on. A link is refused if its depth isn't a multiple of
  5 cm, or if a setting is out of range while the fill is off.
- The sheet grows taller when the fill or a load on top needs it. It makes room for the deepest fill
  at once, so the arch doesn't move while the surface or a load does.
- The surface can be dragged by its knob at the side of the sheet, or anywhere along it that isn't
  on the stones or near something else that can be dragged. Up and Down move it by 5 cm. If it's
  below the ground, its knob stays at the ground.
- A load on top is drawn on a post, so that it clears the handles. If its place is under an
  overhang, it stands on the stone above. Where part of its spread is over bare stone, that stone
  still takes it.

## Decisions where the brief is silent

- The arch is one metre from front to back. Its stones don't crush, and its abutments don't move.
  This isn't an assessment of a building.
- A ring has to be at least 5 cm thick and 10 cm long.
- Each of the three points is on a joint of its own, or on its extension, so it's always clear which
  stones are to each side. A point slides across a joint, and steps from one joint to the next.
- The line is at a face if it passes it, or comes within 2% of the thickness of it.
- The safest line is the one that uses least of whichever limit it's nearest to. If the search
  fails, it shows its nearest miss.
- A lintel can take any thrust, so the search has a ceiling of ten times the weight. If that gives
  no line, it tries 30, 100, 300 and 1000. The page says when a line has reached the ceiling.
- A piece counts as near a ray if it's nearly parallel, whichever way it runs. A line's distance
  from the ring is to the nearest part of any stone, and the abutments don't count.
- Where joints are too close for a pair of slide arrows, their shafts lie on the joint and their
  barbs shrink. It's tested that no two marks overlap on the eight shapes as they start, with any
  number of stones. On a much smaller or tighter ring they still can.
- A finger on the drawing or a slider edits it. So on a small phone that's held sideways, the page
  has a bare margin down each side, where a swipe only scrolls. The drawing is smaller for that.
- On a phone, the table has the clearance, friction and state first, and scrolls sideways to the
  weight and the force.
- The search puts A, B and C on the springings and the crown, unless rounding them there would spoil
  the line. It then moves them to other joints.
- A load that's exactly at a joint hangs from the stone on its right, if there is one.
- A load's limit is worded as the greatest weight for which a line was found, and never as the one
  that brings the arch down. Lighter weights aren't promised, since one load may balance another.
- If no weight will do, the points move to the search's nearest miss, as after any failed search.
- On a phone, either way up, the button scrolls the verdict's headline and its limit into view.
- Where there isn't room for every joint's number, the springings keep theirs first, and then the
  even joints.
- Each tab has its own study, and the page opens or reloads on the latest from any tab. The others
  are kept until they're discarded. One can't be discarded while another tab has it open. Undo's
  steps end at a reload, so an edit or "Start over" can't be taken back after one.
- A reload counts as a new visit, since the page can't tell it from a duplicated tab.
- A tab that has saved nothing has no study of its own. If it's asleep, the tab that made the one
  that it shows can still edit that away.
- Moving a slider with a second finger ends a drag where it has got to.

## The code

In site/src, `statics/` has the exact rules, `geometry/` the curves and the top of the ring,
`study/` what a person chooses and what follows from it, and `search/` the optimiser and the
greatest load, with the value that keeps a report beside its line. None of those has vars or views.
`bench.stet` has the page's state, `kept.stet` what's in the browser's storage, and `drawing/` and
`panels/` show them.

The page uses Stet's look, icons, data table, undo, dialog, toasts and shortcuts. It leaves out
extra/zoomable, which pans with the drags and arrow keys that here move the arch, and extra/panes,
since the columns have to stack on a phone and the drawing keeps its proportions. The table's cards
are off, since a phone should show each joint in a row that can be compared with the next.
