# Reviews

## 2027-01-08, after "Find the greatest load" (9b0daed)

Two bugs, both seen in the built page in Chromium. Each example starts from the opening study.

### 1. "Greatest load" can be far below a weight at which the page itself finds a line

The ticket asks for the heaviest weight that the arch can carry, and README.md for the heaviest at
which a line is found. In each of these, the slider and "Find the safest line" disprove the answer.

- **20 kN, where 132 fits.** Choose 25 stones and a friction of 0.32. Switch the fill on, with a
  depth of 1.40 m. Press "Hang a load" three times. Put load 1 on top, move it to the far left end,
  and press its button.
  - Right answer: at least 132 kN. With load 1 at 132, "Find the safest line" gives "This line
    fits". The tests' linear program has a line at 150.
  - The page says "The arch can carry load 1 at 20 kN, which is the greatest weight for which a line
    was found." That's just the weight that it had. Pressed with the load at 132, it says 132.
- **No weight, where 23 fits.** Choose Segmental, 13 stones and a friction of 0.12. Press "Hang a
  load" four times, move load 1 to the far right end, and press its button.
  - Right answer: at least 23 kN, at which "Find the safest line" gives "This line fits". The linear
    program has a line at 37.
  - The page says "No line was found with load 1 at any weight from 1 to 150 kN, so it stays at
    20 kN."
- **119 kN, where 120 fits, away from a springing.** Choose Pointed, set the thickness to 21 cm in
  one slide, and switch the fill on. Press "Hang a load" four times. Focus load 1 in the drawing,
  press Left 13 times, and press its button.
  - Right answer: 120 kN, at which "Find the safest line" gives "This line fits".
  - The page says 119 kN. Pressed with the load at 120, it says 120.

It's rare, and the answer was never too heavy. It happened in 9 of 150,000 studies that were made as
thin or as slippery as the sliders allow, most with the load at an end, and in none of 30,000
ordinary ones. README.md warns that tight weights are skipped, but the sentence that she copies
into her report doesn't.

### 2. The arrow keys on "Thickness" bend the ring out of shape, and change the verdict

Choose Pointed, set load 1 to 36 kN, and press "Find the safest line". The line fits, and uses 96%.
Focus the Thickness slider, which reads 56 cm. Press Left 46 times, and Right 46 times, so that it
reads 56 cm again. Press "Find the safest line".

- Right answer: the same arch to a few millimetres, and a line that fits. The slider should only put
  more or less stone round the centre line. The same trip by mouse, released at 10 cm, leaves the
  ring within 4 mm and its greatest load at 40 kN.
- The page says "No line found", at 105%. The crown has gone from 59 to 66 cm thick, and the haunch
  beside it from 57 to 52 cm. The total weight has gone from 161.4 to 158.5 kN, and the greatest
  load from 40 to 32 kN. Nothing says that the shape has changed.

A shorter trip can err the other way: Pointed, from 56 to 40 cm and back, carries 43 kN and not 40.
Basket, from 65 to 10 cm and back, carries 12 kN and not 17. Choosing the shape again restores it.

### For the owner to decide

Each is a gap that README.md or the help names, and could mislead a student.

- **The limit can be 1 kN short on an ordinary arch,** where no search finds the line. Basket with a
  friction of 0.62 gives 19 kN, and the linear program has a line at 20. That was so in 43 of the
  30,000 ordinary studies. Should the sentence say that the figure may be a little low?
- **The sentence doesn't say when lighter weights fail.** Set load 1 to 100 kN, hang a second, and
  press its button. It says "The arch can carry load 2 at 150 kN", but at 20 kN no line is found.
  Should it give the lightest weight too?
- **The limit can rest on a line that leaves the stone.** With 3 stones it's 121 kN, against 38 with
  15. The verdict says that the line leaves the stone, but not in the sentence that she'd copy.
- **Undo doesn't restore the goal,** though the ticket has it take back all that the button changed.
  Switch on "Search again at every change", press "Least thrust", the button and Undo, and choose
  granite. The page shows the safest line, at 39.8 kN, and not the least thrust, at 34.7 kN.
- **A slow phone can take over a second.** A barely fitting arch of 39 stones took 0.4 s, and 1.1 s
  at a quarter of the speed.

### What was tried

- The button on those 180,000 studies, with the rules built as a command. Each answer was compared
  with the linear program, with a search at each heavier weight that has a line, and with a second
  press. None panicked, and no second press changed anything.
- 120 links in Chromium, with 3 to 41 stones, fill and up to six loads, and then the button. Only
  that weight and the points changed. The verdict, the total, the thrust and the supports agreed
  with separate statics, worked out from the drawn stones.
- Undo and Redo by button and by key, Escape in a drag, removing a load after the button, a reload,
  a damaged link, two tabs, getting a replaced study back, and a phone's width. No study was lost.
- A dozen sessions of 80 random steps, with no panic. One stopped when a click missed just after the
  End key had scrolled the page. With a pause there, the click landed.
