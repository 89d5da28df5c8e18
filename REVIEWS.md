# Reviews

## 2027-01-09, at b900b6d

I found two small bugs, and no wrong type, length, mark or silent flip. Lengths below are in the order
ground, input, coupler, output.

### What I tried

All of it was on the built page in Chromium, and was compared with formulas of my own.

- Chapter 7: 9,000 random turns, choices, repinnings and presses of "Drive from the other end", mostly
  on borderline linkages. I checked the mirror image, the second press, the bars' lengths, the
  readings, the chart's marker and the notice of each switch.
- The names and map regions of 1,500 linkages, the dials of 146, the elbow's angle and shading in 2,300
  positions, 60 rounds of the game, the wiper's hints from 36 starts, and the motor with its flywheel.
- By mouse and by touch: cranking, dragging a label until the loop came apart and back, the map, double
  presses, and the contents' links and Back. Also leaving a wiper design and returning to it.
- Chapter 7's labels at 24 widths, other chapters' at four, and the sliders' places at every width from
  320 to 1129 pixels.

### Bugs

1. **The input can reach a stop without the page naming it or asking.** In chapter 7, set 100, 100, 50,
   50, which leaves the input at 60°, and press "Turn clockwise" four times.
   - It should say "Change point" and offer the way on. README.md says that the mechanism "stops at
     each dead point and change point and asks".
   - The readings are 0.0°, 0.0°, "undecided" and "undecided", but the controls say only "Drag the
     orange ring to turn the input by hand". A fifth press moves nothing, and then it asks.
   - A dead point does the same. Go on by pressing "Turn counterclockwise" four times. The readings are
     60.0°, 120.0°, "over 100" and 0.00, and "Dead point" appears only at a fifth press.
2. **In a narrow band of widths, a stretch moves the sliders.** In a window 1057 pixels wide, set 100,
   100, 100, 100 in chapter 7, repin the elbow, and press "Turn clockwise" five times. Then press the
   ground's plus button.
   - The sliders should stay where they are. README.md says that "a stretch doesn't move the sliders up
     or down".
   - They move 18 pixels down the page on reaching the stop, and 18 back up at the stretch. The buttons
     are 30 high. A left-hand kite does the same in chapters 6, 7 and 8, at 1057 and 1058 pixels with a
     mouse, and from 1057 to 1068 on a touch screen.

### For the owner to decide

1. **Should a press that can't be undone be allowed?** In chapter 7, set 50, 50, 100, 100, turn
   clockwise to 0°, and press "Drive from the other end". The lengths become 50, 100, 100, 50 and the
   button is disabled, so the student has to reset two sliders. README.md names this gap, but the ticket
   says that a second press must bring the linkage back.
2. **Should seeing a linkage from behind count as a switch?** Turn chapter 7's opening linkage clockwise
   to 340°, and press the button twice. Nothing has been repinned or pushed through, and the picture is
   as it was, but the strip says "Switch 2". README.md gives this as a choice. A student may take it to
   mean that the mechanism flipped.
3. **Should a jam stop the motor for good?** In chapter 1, press Run and then "Pulled taut". The button
   goes back to "Run" and is disabled, so the motor looks stopped and can't be paused. Choose "A short
   input", and it starts again by itself. README.md doesn't mention this.
4. **Should "Show me a design" keep the student's own?** It replaced my tractor's 33, 111, 77 with 37,
   121, 77 and ticked the job as done, and there's no way back to the old lengths.
5. **Should a label also keep clear of the input's ring?** At 320 pixels, choose "Locked flat" in chapter
   6. The middle of the input's label is under the ring, which takes a press there. Its slider still
   works. README.md promises only that labels stay apart from each other.

I also saw the gap that the owner has already accepted: with 50, 80, 170, 200 at 5°, shortening the
coupler by 1 mm moves the elbow 52 mm with no notice.
