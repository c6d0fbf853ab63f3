# Reviews

## 2027-01-08, after "Find the greatest load" (9b0daed)

Two bugs, both seen in the built page in Chromium. Each example starts from the opening study.

### 1. "Greatest load" can be far below a weight at which the page itself finds a line

The ticket asks for the heaviest weight that the arch can carry, and README.md for the heaviest at
which a line is found. In each of these, the slider and "Find the safest line" disprove the answer.

- **20 kN, where 132 fits.** Choose 25 stones and a friction of 0.32. Switch the fill on, with a
  depth of 1.40 m. Press "Hang a load" three times. Put load 1 on top, move it to the far left end,
  and press its button.
  - Right answer: at least 132 kN. With load 1 at 132, "Find the safest line" gives "This line
    fits". The tests' linear program has a line at 150.
  - The page says "The arch can carry load 1 at 20 kN, which is the greatest weight for which a line
    was found." That's just the weight that it had. Pressed with the load at 132, it says 132.
- **No weight, where 23 fits.** Choose Segmental, 13 stones and a friction of 0.12. Press "Hang a
  load" four times, move load 1 to the far right end, and press its button.
  - Right answer: at least 23 kN, at which "Find the safest line" gives "This line fits". The linear
    program has a line at 37.
  - The page says "No line was found with load 1 at any weight from 1 to 150 kN, so it stays at
    20 kN."
- **119 kN, where 120 fits, away from a springing.** Choose Pointed, set the thickness to 21 cm in
  one slide, and switch the fill on. Press "Hang a load" four times. Focus load 1 in the drawing,
  press Left 13 times, and press its button.
  - Right answer: 120 kN, at which "Find the safest line" gives "This line fits".
  - The page says 119 kN. Pressed with the load at 120, it says 120.

It's rare, and the answer was never too heavy. It happened in 9 of 150,000 studies that were made as
thin or as slippery as the sliders allow, most with the load at an end, and in none of 30,000
ordinary ones. README.md warns that tight weights are skipped, but the sentence that she copies
into her report doesn't.

### 2. The arrow keys on "Thickness" bend the ring out of shape, and change the verdict

Choose Pointed, set load 1 to 36 kN, and press "Find the safest line". The line fits, and uses 96%.
Focus the Thickness slider, which reads 56 cm. Press Left 46 times, and Right 46 times, so that it
reads 56 cm again. Press "Find the safest line".

- Right answer: the same arch to a few millimetres, and a line that fits. The slider should only put
  more or less stone round the centre line. The same trip by mouse, released at 10 cm, leaves the
  ring within 4 mm and its greatest load at 40 kN.
- The page says "No line found", at 105%. The crown has gone from 59 to 66 cm thick, and the haunch
  beside it from 57 to 52 cm. The total weight has gone from 161.4 to 158.5 kN, and the greatest
  load from 40 to 32 kN. Nothing says that the shape has changed.

A shorter trip can err the other way: Pointed, from 56 to 40 cm and back, carries 43 kN and not 40.
Basket, from 65 to 10 cm and back, carries 12 kN and not 17. Choosing the shape again restores it.

### For the owner to decide

Each is a gap that README.md or the help names, and could mislead a student.

- **The limit can be 1 kN short on an ordinary arch,** where no search finds the line. Basket with a
  friction of 0.62 gives 19 kN, and the linear program has a line at 20. That was so in 43 of the
  30,000 ordinary studies. Should the sentence say that the figure may be a little low?
- **The sentence doesn't say when lighter weights fail.** Set load 1 to 100 kN, hang a second, and
  press its button. It says "The arch can carry load 2 at 150 kN", but at 20 kN no line is found.
  Should it give the lightest weight too?
- **The limit can rest on a line that leaves the stone.** With 3 stones it's 121 kN, against 38 with
  15. The verdict says that the line leaves the stone, but not in the sentence that she'd copy.
- **Undo doesn't restore the goal,** though the ticket has it take back all that the button changed.
  Switch on "Search again at every change", press "Least thrust", the button and Undo, and choose
  granite. The page shows the safest line, at 39.8 kN, and not the least thrust, at 34.7 kN.
- **A slow phone can take over a second.** A barely fitting arch of 39 stones took 0.4 s, and 1.1 s
  at a quarter of the speed.

### What was tried

- The button on those 180,000 studies, with the rules built as a command. Each answer was compared
  with the linear program, with a search at each heavier weight that has a line, and with a second
  press. None panicked, and no second press changed anything.
- 120 links in Chromium, with 3 to 41 stones, fill and up to six loads, and then the button. Only
  that weight and the points changed. The verdict, the total, the thrust and the supports agreed
  with separate statics, worked out from the drawn stones.
- Undo and Redo by button and by key, Escape in a drag, removing a load after the button, a reload,
  a damaged link, two tabs, getting a replaced study back, and a phone's width. No study was lost.
- A dozen sessions of 80 random steps, with no panic. One stopped when a click missed just after the
  End key had scrolled the page. With a pause there, the click landed.

## 2027-01-08, a second look (f14b090)

Three more bugs, all seen in the built page in Chromium. The code is the same as in the review
above, so its two bugs still stand. The phones here are Chromium's emulation, with touch events.

### 1. A study is lost to another tab if its own tab is asleep

In one tab, choose Pointed and 27 stones. Leave that tab open, and let the browser put it to sleep,
as it may any background tab. To do that at once, discard it in chrome://discards. Open the page in
a second tab, press "Start over", and choose Flat. Go back to the first tab.

- Right answer: the pointed arch is still there, or is under "Your other studies". README.md says
  "A study isn't lost to a link or to another tab", and that each tab's study is kept until it's
  discarded from that list. If the first tab is awake, the same steps do keep it.
- The first tab shows Flat with 15 stones. There are no other studies, Undo is disabled, and the
  browser's storage has only the flat arch. Nothing warns her. Only Undo in the second tab could
  still bring it back, until that's closed or reloaded.

It's lost too if the first tab is frozen, or has gone on to another page, and is closed after the
second tab's edit. If it wakes, or she goes Back, before it's closed, the study is kept.

### 2. On a small phone held sideways, the page won't scroll past the drawing

Open the page on a touch screen of 667 × 375, 740 × 360 or 640 × 360, and swipe up to reach the
verdict and the controls.

- Right answer: she can scroll to them, as she can at 844 × 390 or with the phone upright. README.md
  and the ticket both have the page working on a phone.
- The drawing reaches from edge to edge, is taller than the screen, and doesn't scroll under a
  finger. Only the heading does, and swipes from there stopped after about 100 pixels, with the
  verdict still over 100 below the screen. No search button or slider could be reached.
- A swipe that starts on the arch reshapes it. At 667 × 375, one of 50 pixels from just above the
  crown took the total weight from 156.9 to 179.1 kN.
- Once the drawing fills the screen, as it does 150 pixels down at 667 × 375, no swipe moves the
  page either way, and a reload comes back to the same place.

Turning the phone upright gets her out. A hard flick on a real phone may too.

### 3. On a short phone, the greatest load's answer lands behind the drawing

On an upright touch screen of 375 × 553, choose Pointed, switch the fill on, put load 1 on top, and
press "Greatest load".

- Right answer: the verdict comes into view, as README.md says, with the sentence that names the
  load and its limit.
- The drawing covers the headline and "The arch can carry load 1 at 99 kN". What she can read starts
  "which is the greatest weight for which a line was found". She has to scroll back for the rest.

The ticket's case 3 does the same at that size and at 360 × 560. Both are fine at 390 × 664.

### For the owner to decide

- **Should "Start over" keep the study that it replaces?** README.md says that it can't be taken
  back after a reload. But it's the only way to begin a new study, it doesn't ask first, and a
  browser can reload a sleeping tab by itself. A link keeps the study that it replaces.

### What was tried

- 60,000 studies made by up to 120 drags of up to 2 m each way, far wilder than the assorted rings,
  with the rules built as a command. None panicked. The search missed no line that uses 98% or less,
  and found none that the linear program rules out. On the 17,042 that have a line, the safest was
  within three points of the best. Short of the ceiling, the least and the most thrust came within
  3% and 0.2 kN of any line that uses 95%. A second "Most thrust" changed nothing.
- The three searches on six symmetrical shapes with 4, 15 and 40 stones. The two supports agreed to
  0.3 kN.
- Back and Forward round a link, a held key with a second tab open, and storage that's blocked.
- Sorting the table by each column both ways, Undo and Redo by key from sliders, a select and a
  button that has just been disabled, removing a load ahead of one that's on top, releasing a drag
  outside the drawing, and dark mode at a tablet's width. All were right.
