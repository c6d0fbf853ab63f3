# Stone Arch Thrust Line

An arch of loose blocks can stand if a line of compression fits inside it. On this page you shape
an arch and look for such a line. It runs in the browser, with no server. It's written in Stet,
whose pages are experimental, and has only been tried in Chromium.

    stet run --watch    # serves it, and prints its address
    stet test           # runs the tests, some of which need Chromium
    stet prove          # proves the claims
    stet release        # writes the site to site/dist

## Questions for the owner

1. **Should the line always be parallel to its rays?** It's drawn through the point where it crosses
   each joint, and turns on the vertical through each stone's weight. Where that corner lies beyond
   a joint, it's cut, and that piece matches no ray. Of 820 lines found on assorted rings, 293 had a
   piece more than 5° from both of its rays, and the worst was 86°. Drawing every corner would match
   the polygon exactly, but the line would then double back or miss its crossings.
2. **Should a line fit if it leaves the stone between two joints?** The brief only speaks of joints,
   so it does. With Pointed, 3 stones, a friction of 1.00 and no load, the line of least thrust goes
   off the top of the sheet. Checking inside the stones too would turn down lines that the brief
   accepts.
3. **Should each joint that the line touches get a hinge?** A run of neighbouring joints gets one,
   where the line is furthest out. So in that same study only one side of the keystone is cracked,
   though the line touches both. Marking them all would crack every joint of a long escape.
4. **Is a millimetre fine enough?** Points and corners are rounded to one, so the search can miss a
   line that only just fits (see below), and a 5 cm joint can be judged up to 1.6° from its true
   slope. A finer grid would move the lines in saved studies.
5. **Should a point be kept on the sheet?** It can be a whole thickness outside the stone, which in
   a thick ring is out of sight. Undo, the keys or "Centre the points" brings it back. Holding it on
   the sheet would change the line when the ring is thickened.

## Using it

- **Shape the arch.** Start from one of eight shapes. Drag a square handle to bend the inner or the
  outer curve, or the stones to move both. Choose 3 to 41 stones, their material and their friction.
- **Hang loads,** up to six, and drag them along the arch.
- **Move A, B and C.** The line passes through them. The page marks where it escapes, slides or
  would open a hinge, and draws its force polygon. Point at a joint, or use the slider under the
  polygon, to see its force and its ray.
- **Search** for the safest line, or for the least or the most thrust, once or at every change.

The arrow keys move the points, the handles and the loads too. Edits can be undone, the study
is kept in the browser, and "Copy link" shares it. If a link or another tab takes its place, it's
listed under "Your other studies".

## The rules

The statics is done in whole millimetres and newtons, with exact fractions. The curves and the
stones are worked out in floating point, and then rounded. The proofs are about calls that return.
That nothing overflows or panics is only tested, up to an arch that nearly fills the sheet. No
proof covers what a view draws, so tests read the page back.

Below, an *assorted ring* is any of the eight shapes, from a sixth of its size up, at any thickness
and with some handles dragged. It has 3 to 41 stones, and any material, friction and loads.

**Every stone's weight is counted exactly once.**
- Proved: the statics is given each stone and each load once. From one joint to the next, the force
  changes by that stone's weight and the loads that hang from it, and by nothing else. The total is
  the sum of them all.
- Proved: each stone's outline starts at the cut where the one before it ends, and its weight acts
  at the centre that was found for that outline. Each load acts at its hook, and hangs from the
  stone whose share of the arch has the load's place.
- Only tested: finding an outline's weight and centre, that the stones fill the ring with no gap or
  overlap, and that a hook is on the underside of its stone. Those are checked on assorted rings,
  by measuring in slices, and against formulas for round, pointed and lopsided ones.

**A line is accepted only if it stays inside every joint and within the friction limit.**
- Proved: a line is accepted exactly when, at every joint, it presses, passes between the corners
  or through one, and needs no more friction than there is. An accepted line never crosses a joint's
  bed beyond the stone. The joints that are judged are the ends of the stones' outlines, rounded to
  a millimetre.
- Proved: the stones, the line and the verdict are always those that the page's present study gives,
  with its shape, stones, material, friction, loads and points.
- Proved: the line passes exactly through its three points, and there's no line just when they're
  in a straight row. Each point is as far across its joint as the study says, to a millimetre. That
  joint is the nearest to the point's place, unless the three would be crowded or out of order.
- Proved: the headline is "This line fits" exactly when the line is accepted. In the readings that
  the marks are drawn from, a joint escapes exactly when the line doesn't press inside it, and
  slides exactly when it's pressed and needs more friction than there is.
- Only tested: turning a drag or a key into a new study, finding the hinges, the figures, the other
  wording, and all that's drawn, including the force polygon. On assorted rings, a line that's found
  is checked to hold each stone still, going by the outlines and not by the judge.

**A failed search is reported as finding no line, without claiming that the arch must fall.**
- Proved: a line that's reported as found is accepted. That holds because the search checks its
  answer on every call. The line on the page is the one that the report is about, and working it out
  again from the study gives that same line. A search changes nothing but the three points.
- Proved: if the line on the page already fits, the search doesn't fail. If one of the three goals
  finds a line, they all do.
- Proved: the headline is "No line found" exactly when the report is of a failed search, and the
  page's advice is then that this doesn't show that the arch must fall.
- Only tested: that the search finds good lines, or any at all. It's compared with a separate linear
  program on assorted rings, with a grid of lines, and with the known least thickness of a
  semicircle, which is 10.75% of its radius.

**A study isn't lost to a link or to another tab.**
- Proved: saving a study keeps every other one, apart from the one that it's said to be an edit of.
- Only tested: that the page names the right one, through links, Undo, Redo and two tabs.
- Neither: a browser that's killed can lose its last minute of saves.

### How near the search comes

A line's points are rounded to a millimetre, so the search can miss one that only just fits. These
figures are measured, and none is proved.

- **It's tested to find a line whenever one uses at most 98% of the thickness and of the friction,**
  whatever its thrust, on assorted rings and thin lintels. That includes the rings made as thin, and
  both made as slippery, as that allows.
- Longer runs do find misses. There were none in 457,000 such studies of assorted rings, three in
  530,000 of lintels, and three in 767,000 of rings at under half that size. The roomiest line that
  was missed used 95%, and one needed more thrust than the highest ceiling. Another run missed a
  line that used 94%, in an arch under 0.8 m with a friction of 0.05.
- On 200 fixed rings, the safest line is within one percentage point of the best that has a thrust
  of up to ten times the weight. The least and the most thrust are at least as extreme as any line
  that uses 97%, unless the search has stopped at its ceiling. Over 160,000 rings, the safest was at
  worst two points out, and a few extremes fell further short.

## Decisions where the brief is silent

- The arch is one metre deep. Its stones don't crush, and its abutments don't move. This isn't an
  assessment of a building.
- A ring has to be at least 5 cm thick and 10 cm long.
- Each of the three points is on a joint of its own, or on its extension, so it's always clear which
  stones are to each side. A point slides across a joint, and steps from one joint to the next.
- A hinge is marked where the line passes a face or comes within 2% of the thickness of one.
- The safest line is the one that uses least of whichever limit it's nearest to. If the search
  fails, it shows its nearest miss.
- A lintel can take any thrust, so the search has a ceiling of ten times the weight. If that gives
  no line, it tries 30, 100, 300 and 1000. The page says when a line has reached the ceiling.
- The search puts A, B and C on the springings and the crown, unless rounding them there would spoil
  the line. It then moves them to other joints.
- A load that's exactly at a joint hangs from the stone on its right, if there is one.
- Each tab has its own study, and the page opens or reloads on the latest from any tab. The others
  are kept until they're discarded. One can't be discarded while another tab has it open. Undo's
  steps end at a reload, so an edit or "Start over" can't be taken back after one.
- Moving a slider with a second finger ends a drag where it has got to.

## The code

In site/src, `statics/` has the exact rules, `geometry/` the curves, `study/` what a person chooses
and what follows from it, and `search/` the optimiser, with the value that keeps its report beside
its line. None of those has vars or views.
`bench.stet` has the page's state, `kept.stet` what's in the browser's storage, and `drawing/` and
`panels/` show them.

The page uses Stet's look, icons, data table, undo, dialog, toasts and shortcuts. It leaves out
extra/zoomable, which pans with the drags and arrow keys that here move the arch, and extra/panes,
since the columns have to stack on a phone and the drawing keeps its proportions.
