# Four Bars, Many Motions

An interactive essay on the four-bar linkage, for students of machine design. Its seven chapters go
from stretching and cranking a linkage, through guessing its motion, drawing with a pen on its
coupler and finding where force passes poorly, to a map of motion types and a wiper to tune.

Drag the orange ring to crank a linkage, or press Run. Drag a slider or a link's label to stretch it,
from 10 to 200 mm. The ring, the sliders and the map also take the arrow keys. Nothing is saved, so a
reload starts the puzzles again.

    stet run --watch    # serves it at http://127.0.0.1:8080
    stet test           # some of the tests need Chromium
    stet prove
    stet release        # writes the site to site/dist

It's written in Stet, has no server, and needs Node 22.15 or later to build. Stet's pages are
experimental, and this one has been tried only in Chromium.

## The rules that it keeps

The proofs are about the code in site/src/rules. That the page draws and says what that code works
out is only tested, by reading its figures back.

**Links keep their lengths.** It's proved, rounding included, that in every position each link is
within a thousandth of a millimeter of its length, and that turning never changes a length. It's only
tested that the input is at the angle shown, and that no pin jumps as it turns.

**The mechanism never flips silently.** It stops at each dead point and change point and asks, unless
its motor is running with the flywheel on. The picture's corner names the assembly, and announces each
switch. It's proved that the elbow is on its assembly's side of the diagonal, or on that line to
within rounding. It's also proved that turning, stretching and a motor with no flywheel never change
the assembly, and that pushing through, repinning the elbow and setting up an example each record the
switch that they make. Where the stops are, and the announcing itself, are only tested.

**The type of motion is exact, and borderline cases are named.** It's decided in whole numbers. It's
proved that a link is said to spin just when the other two can bridge every gap that it opens, and to
jam just when the loop can't move. It's proved that the five ordinary names match which links spin,
that a linkage gets a change point's name just when it can fold into a line and move on, and that
parallelograms, kites and rhombuses get their own. Tests also turn generated linkages all the way
round, and compare what spins.

**Lengths that can't form a loop get an explanation.** It's proved that there's no position to draw
just when the loop can't close. The explanation's words and sums are only tested.

It's also proved that a locked-in guess takes no new picks and can't be marked twice in a row, and
that no wiper is accepted unless its input spins and its output rocks. The pen's curves, the dials,
the transmission angle and its shading, the shapes on the map, and the wiper's sweep and hints are only
tested. The essay's remarks on history and on real machines are neither, and its limit of 100° on a
wiper's sweep was checked once, by a search of all lengths that isn't kept here.

## Choices that the brief left open

- A link *spins* if it can get all the way round by some route, even one through a dead point. A
  linkage *jams* when its longest link equals the other three. That one closes, so it's drawn, flat.
- The assemblies are called right-hand and left-hand, by the turn at the elbow. The usual "open" and
  "crossed" don't stay true all the way round.
- Force passes poorly where the transmission angle is under 40° or over 140°.
- A wiper has to be a crank-rocker, so a change point is refused. Its sweep is judged at the tenth of
  a degree that's shown.
- One motor runs at a time. The opening one starts by itself, unless the device asks for less motion.

## The code

- site/src/rules has the geometry, Grashof's rule, the map, the game and the wiper's brief. It has no
  vars or views. Start with motion.stet, pose.stet and mechanism.stet.
- site/src/figure has the parts that figures are made from.
- site/src/chapters has the essay, a file to a chapter. Their tests use site/src/reader.tests.

The page uses Stet's look, icons and tabs. It leaves out extra/zoomable and extra/gestures, since
each picture frames itself and a drag there moves the mechanism, and widgets/toasts, since a switch
of assembly has to stay beside its picture. It has no tables.
