// What the marks mean, and how the method works.
import widgets/dialog
import widgets/shortcuts
import ./toolbar

pub view Legend() {
  <ul class="legend" aria-label="Key to the marks">
    <Key label="inside"><circle class="crossing" r="3.5"/></Key>
    <Key label="escapes"><circle class="crossing escape" r="4.6"/></Key>
    <Key label="hinge"><circle class="hinge" r="5.5"/></Key>
    <Key label="touches"><polygon class="touch" points="-7,0 0,7 7,0 0,-7"/></Key>
    <Key label="slides">
      <g class="slip"><polyline points="-8,-2 8,-2 3,-6"/><polyline points="8,3 -8,3 -3,7"/></g>
    </Key>
    <Key label="pulled apart"><polyline class="pulled" points="0,-7 0,7"/></Key>
    <Key label="matches no ray"><polyline class="thrust dashed" points="-8.5,0 8.5,0"/></Key>
    <Key label="along its ray">
      <circle class="crossing" r="3"/><polyline class="stroke" points="-8,6 8,-6"/>
    </Key>
  </ul>
}

view Key(label: Str, children: view()) {
  <li><svg viewBox="-10 -10 20 20" aria-hidden="true">children()</svg>{label}</li>
}

pub view Help(on.close) {
  <dialog.Dialog class="help" aria-label="How it works" on.close={on.close()}>
    <header><h2>"How it works"</h2><button on.click={on.close()}>"Close"</button></header>
    <p>
      "Loose stones can push on each other, but can’t pull. The line of thrust joins the points "
      "where that push crosses each joint. An arch has many possible lines, and the three points "
      "A, B and C pick out one. It fits if it stays inside every joint, and never meets one so "
      "obliquely that the stones would slide."
    </p>
    <p>
      "Where the line reaches a face, the joint can turn there like a hinge, and a crack opens on "
      "the other face. Many old arches have stood on three hinges for centuries. A run of "
      "neighbouring joints has one hinge. The others in the run are marked as touching, if the "
      "line is inside them and within 2% of the face."
    </p>
    <h3>"Fill, and loads on top"</h3>
    <p>
      "Fill lies under a level surface, and directly above the top of the ring. There’s none under "
      "an overhang or beyond the ring. Its depth is measured up from the ring’s highest point, so "
      "below zero only the haunches are filled. Each vertical strip rests on the uppermost stone "
      "beneath it, and a stone’s share acts at that share’s own centre."
    </p>
    <p>
      "Fill only presses straight down here, and its sideways pressure is left out. It has no "
      "strength and isn’t stone, so a line that passes a joint’s outer corner still escapes."
    </p>
    <p>
      "A load on top stands on the fill or the ring, whichever is higher. It spreads evenly over a "
      "width equal to the depth of fill beneath it, and near an end of the ring both sides narrow "
      "equally. Each stone takes the part directly above it. With no width, the whole load goes to "
      "the uppermost stone beneath it, or exactly at a joint to the one on the right."
    </p>
    <h3>"The greatest load"</h3>
    <p>
      "A load’s “Greatest load” button sets it to the heaviest weight at which a line is found, in "
      "whole kilonewtons from 1 to 150, and shows the safest line for that weight. It may be more "
      "or less than the load weighs now. The load stays where it is, and the stones, the fill and "
      "the other loads all count. If no weight will do, it keeps the one that it had. One Undo "
      "takes back the weight and the points."
    </p>
    <p>
      "The verdict gives the limit until your next edit or search. It has no margin of safety, and "
      "doesn’t show that more would bring the arch down, since the search can miss a line that only "
      "just fits. Nor is every lighter weight safe, as one load may be balancing another. “Search "
      "again at every change” moves only the points, so press the button again after a change."
    </p>
    <h3>"Things to try"</h3>
    <ul>
      <li>
        "Least thrust shows how the arch cracks if its abutments spread, and Most thrust if they close in."
      </li>
      <li>
        "Turn on “Search again at every change”, remove the load and thin the semicircle. How far can you go? Then try the catenary."
      </li>
      <li>"Drag a weight along the arch, and find where it does the most harm."</li>
      <li>"No line is found for the horseshoe. What’s the smallest change that gives it one?"</li>
    </ul>
    <h3>"The figures"</h3>
    <p>
      "Thrust is the sideways push on each abutment. Thickness used is 0% for a line in the middle "
      "of every joint, and 100% for one that touches a face. The safest line keeps the larger of "
      "that and the friction used as low as it can."
    </p>
    <p>
      "A ray is parallel to the force at its joint, and the line usually is too. In a steep or "
      "heavily loaded stone, the line may go straight from one joint to the next instead. Where "
      "that piece is more than 3° from the rays of both joints, it’s dashed, and a short solid "
      "stroke through each of its ends is parallel to that joint’s ray. Check your own drawing "
      "against the strokes, and not the dashes. Pick out a joint to see which way its force points."
    </p>
    <h3>"What’s assumed"</h3>
    <p>
      "The arch and its fill are one metre from front to back. The stones never crush and the "
      "abutments never move. Only the joints are checked, so a line may leave the stone between "
      "two of them. If one that fits does so by more than 10 cm, the verdict says where. Near the "
      "friction limit, a line shows that a balance is possible, and not that the stones will "
      "settle into it. This is for learning, and isn’t an assessment of a building."
    </p>
    <h3>"Keys"</h3>
    <p>
      "Tab to a point, a handle or a weight, and move it with the arrows. Shift makes finer steps. "
      "Up and Down move a point across its joint, and make a weight heavier or lighter. "
      "They also raise and lower the fill’s surface, by its knob at the side of the drawing. "
      "The slider under the force polygon picks out a joint’s force and its ray."
    </p>
    <shortcuts.Sheet commands={toolbar.commands}/>
  </dialog.Dialog>
}
