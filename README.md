# Stone Arch Thrust Line

An arch of loose blocks can stand if a line of compression fits inside it. On this page you shape
an arch and look for such a line. It runs in the browser, with no server. It's written in Stet,
whose pages are experimental, and has only been tried in Chromium.

    stet run --watch    # serves it, and prints its address
    stet test           # runs the tests, some of which need Chromium
    stet prove          # proves the claims
    stet release        # writes the site to site/dist

## Using it

- **Shape the arch.** Start from one of eight shapes. Drag a square handle to bend the inner or the
  outer curve, or the stones to move both. Choose 3 to 41 stones, their material and their friction.
- **Hang loads,** up to six, and drag them along the arch.
- **Move A, B and C.** The line passes through them. The page marks where it escapes, slides or
  would open a hinge, and draws its force polygon. Point at a joint to see its force and its ray.
- **Search** for the safest line, or for the least or the most thrust, once or at every change.

The arrow keys move the points, the handles and the loads too. Edits can be undone, the latest
study is kept in the browser, and "Copy link" shares it.

## The rules

The statics is done in whole millimetres and newtons, with exact fractions. The proofs are about
those numbers, and about calls that return. That nothing overflows or panics is only tested.

**Every stone's weight is counted exactly once.**
- Proved: the statics is given each stone and each load once. From one joint to the next, the force
  changes by that stone's weight and the loads that hang from it, and by nothing else. The total is
  the sum of them all.
- Only tested: that the stones fill the ring with no gap or overlap, each stone's weight and centre,
  and which stone a load hangs from.

**A line is accepted only if it stays inside every joint and within the friction limit.**
- Proved: a line is accepted exactly when, at every joint, it presses, passes between the corners
  or through one, and needs no more friction than there is. An accepted line never crosses a joint's
  bed beyond the stone. The verdict is always about the stones and loads that the page holds now.
- Proved: the line passes exactly through its three points, and there's no line just when they're
  in a straight row.
- Only tested: placing those points from A, B and C, finding the hinges, and everything that's drawn
  or put into words, including the force polygon.

**A failed search is reported as finding no line, without claiming that the arch must fall.**
- Proved: a line that's reported as found is accepted. That holds because the search checks its
  answer on every call. If the line on the page already fits, the search doesn't fail.
- Only tested: the wording, and that the search finds good lines. It's compared with a grid of
  lines, with a separate linear program's answers for the opening arch, and with the known least
  thickness of a semicircle, which is 10.75% of its radius.

## Decisions where the brief is silent

- The arch is one metre deep. Its stones don't crush, and its abutments don't move. Only joints are
  checked, so a line may leave the stone between two. This isn't an assessment of a building.
- Each of the three points is on a joint of its own, or on its extension, so it's always clear which
  stones are to each side. A point slides across a joint, and steps from one joint to the next.
- A hinge is marked where the line passes a face or comes within 2% of the thickness of one. A run
  of such joints gets one hinge, where the line is furthest out.
- The line is drawn through the point where it crosses each joint, and turns on the vertical through
  each stone's weight. Where that corner lies beyond a joint, as it can in a steep stone, it's cut.
  That piece of the line then isn't quite parallel to its rays.
- The safest line is the one that uses least of whichever limit it's nearest to. The search doesn't
  look past a thrust of ten times the weight, and may miss a line that only just fits. If it fails,
  it shows its nearest miss.
- A load that's exactly at a joint hangs from the stone on its right, if there is one.
- With several tabs open, each has its own study, and the latest edit is the one that's kept.

## The code

In site/src, `statics/` has the exact rules, `geometry/` the curves, `study/` what a person chooses
and what follows from it, and `search/` the optimiser. None of those has vars or views.
`bench.stet` has the page's state, and `drawing/` and `panels/` show it.

The page uses Stet's look, icons, data table, undo, dialog, toasts and shortcuts. It leaves out
extra/zoomable, which pans with the drags and arrow keys that here move the arch, and extra/panes,
since the columns have to stack on a phone and the drawing keeps its proportions.
