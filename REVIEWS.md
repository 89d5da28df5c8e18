# Reviews

## 2027-01-09, at b900b6d

I found two small bugs, and no wrong type, length, mark or silent flip. Lengths below are in the order
ground, input, coupler, output.

### What I tried

All of it was on the built page in Chromium, and was compared with formulas of my own.

- Chapter 7: 9,000 random turns, choices, repinnings and presses of "Drive from the other end", mostly
  on borderline linkages. I checked the mirror image, the second press, the bars' lengths, the
  readings, the chart's marker and the notice of each switch.
- The names and map regions of 1,500 linkages, the dials of 146, the elbow's angle and shading in 2,300
  positions, 60 rounds of the game, the wiper's hints from 36 starts, and the motor with its flywheel.
- By mouse and by touch: cranking, dragging a label until the loop came apart and back, the map, double
  presses, and the contents' links and Back. Also leaving a wiper design and returning to it.
- Chapter 7's labels at 24 widths, other chapters' at four, and the sliders' places at every width from
  320 to 1129 pixels.

### Bugs

1. **The input can reach a stop without the page naming it or asking.** In chapter 7, set 100, 100, 50,
   50, which leaves the input at 60°, and press "Turn clockwise" four times.
   - It should say "Change point" and offer the way on. README.md says that the mechanism "stops at
     each dead point and change point and asks".
   - The readings are 0.0°, 0.0°, "undecided" and "undecided", but the controls say only "Drag the
     orange ring to turn the input by hand". A fifth press moves nothing, and then it asks.
   - A dead point does the same. Go on by pressing "Turn counterclockwise" four times. The readings are
     60.0°, 120.0°, "over 100" and 0.00, and "Dead point" appears only at a fifth press.
2. **In a narrow band of widths, a stretch moves the sliders.** In a window 1057 pixels wide, set 100,
   100, 100, 100 in chapter 7, repin the elbow, and press "Turn clockwise" five times. Then press the
   ground's plus button.
   - The sliders should stay where they are. README.md says that "a stretch doesn't move the sliders up
     or down".
   - They move 18 pixels down the page on reaching the stop, and 18 back up at the stretch. The buttons
     are 30 high. A left-hand kite does the same in chapters 6, 7 and 8, at 1057 and 1058 pixels with a
     mouse, and from 1057 to 1068 on a touch screen.

### For the owner to decide

1. **Should a press that can't be undone be allowed?** In chapter 7, set 50, 50, 100, 100, turn
   clockwise to 0°, and press "Drive from the other end". The lengths become 50, 100, 100, 50 and the
   button is disabled, so the student has to reset two sliders. README.md names this gap, but the ticket
   says that a second press must bring the linkage back.
2. **Should seeing a linkage from behind count as a switch?** Turn chapter 7's opening linkage clockwise
   to 340°, and press the button twice. Nothing has been repinned or pushed through, and the picture is
   as it was, but the strip says "Switch 2". README.md gives this as a choice. A student may take it to
   mean that the mechanism flipped.
3. **Should a jam stop the motor for good?** In chapter 1, press Run and then "Pulled taut". The button
   goes back to "Run" and is disabled, so the motor looks stopped and can't be paused. Choose "A short
   input", and it starts again by itself. README.md doesn't mention this.
4. **Should "Show me a design" keep the student's own?** It replaced my tractor's 33, 111, 77 with 37,
   121, 77 and ticked the job as done, and there's no way back to the old lengths.
5. **Should a label also keep clear of the input's ring?** At 320 pixels, choose "Locked flat" in chapter
   6. The middle of the input's label is under the ring, which takes a press there. Its slider still
   works. README.md promises only that labels stay apart from each other.

I also saw the gap that the owner has already accepted: with 50, 80, 170, 200 at 5°, shortening the
coupler by 1 mm moves the elbow 52 mm with no notice.

## 2027-01-09, a second review, at 30b9f37

I looked where the first review didn't, and found three more bugs. None is a wrong type, length or mark,
or a silent switch of assembly. The code hasn't changed, so the first review's two bugs are still open.

### What I tried

All of it was on the released page in Chromium, and was compared with formulas of my own. Touch was
emulated, and I had no real phone or screen reader.

- Chapter 4: the pen, its dotted curve, its ink and its red stretches, in 3,000 positions of 150
  linkages, many of them borderline or a millimeter from a kite. I also dragged each example's pen.
- The notice of a jump, with its pin and its figure, over 2,900 stretches, 88 of which jumped.
- Chapter 5's percentage, turning arrow and chart in 2,400 positions, and the wiper's four lines, tick
  and cleared glass for 1,200 designs, 139 of which passed.
- The keyboard alone at a dead point, in the game and in the wiper's hints. The wheel, a second button
  and letting go outside the picture during a drag. Scrolling by touch, upright and sideways.
- Reloading, leaving the page and coming back, a link to a chapter, dark mode and forced colors.
- The labels of random linkages, also with the browser's font at 20 and 24 pixels. At seven widths from
  320 to 1920, whether an example's button stays put when it's pressed, and whether the explanation of
  an open loop fits.

### Bugs

1. **Scrolling with a finger can change a length, and lose a finished design.** On a touch screen of 390
   by 844, press "Give me hints" and "Show me a design" in chapter 8. The tractor is ticked, with an
   input, coupler and output of 38, 119 and 80. Put a finger on the coupler's slider, in the middle of
   the screen, and swipe straight up to read on.
   - The page should scroll and the design should stay, since the finger never went along the slider.
   - The page scrolls 202 pixels, the coupler becomes 145, and the tick goes. Nothing gives the old
     length or brings it back.
   - The same swipe in chapter 3 changes the first puzzle's input from 35 to 145. A plain slider on an
     empty page does this too in this Chromium, but the essay has 33 of them in the way of a scroll.
2. **Near a kite, the pen inks lines that it never followed.** In chapter 4, set 200, 199, 100, 100, put
   the pen at 100% along and 0% across, and press "Turn clockwise" nine times.
   - The pen is on the elbow, so all its ink should be on the output's circle, as the dotted curve is.
   - The ink has sharp corners, and a straight line 127 mm long that passes 23 mm inside the circle.
   - The motor does it too. With 199, 200, 150, 150 and the opening pen, its ink is 16 mm off the curve.
3. **The picture's edge can cut the length off a label.** In chapter 1, in a window 1280 pixels wide,
   set 200, 40, 160, 20, and press "Turn clockwise" three times.
   - The output's label should read "output 20", as the other three give their lengths.
   - It reads "output", and the rest is outside the picture. The slider still gives the length. This
     happened to a label in 5 of 1,600 random positions, and not in the "Try" examples or the map's.

### For the owner to decide

1. **Should the motor slow down where the tip passes close to the output's pivot?** In chapter 1, set 99,
   100, 150, 150 and press Run. Once in each turn the elbow moves about 160 mm in each of two frames
   running. That's the linkage's true motion, in one assembly, so there's no notice. But a student may
   take it for the silent flip that the spec rules out. The motor does slow for a dead point.
2. **Should "Next linkage" keep the keyboard in the game?** Press it with Enter. It turns into a disabled
   button and loses the focus, and the next Tab goes to chapter 4's ring. The new guesses are reached
   by going backward, in every round.
3. **Should a finger be able to scroll past the map?** A swipe that starts on it moves the marker and
   never scrolls. On a phone of 390 by 844 it's 348 pixels square, and one swipe took "Found 1 of 11" to
   "Found 4 of 11". With the phone on its side, the map is taller than the screen.
