# Four Bars, Many Motions

An interactive essay on the four-bar linkage, for students of machine design. Its eight chapters go
from stretching and cranking a linkage, through guessing its motion, drawing with a pen on its
coupler and finding where force passes poorly, to a map of motion types, a chart of a linkage's timing
and a wiper to tune.

Drag the orange ring to crank a linkage, or press Run. Drag a slider or a link's label to stretch it,
from 10 to 200 mm, or press the slider's minus and plus buttons for 1 mm at a time. The ring, the
sliders and the map also take the arrow keys. On the ring a key turns the input by 1°, or by 10° with
Shift, and on the map it moves the marker by 1 mm, or by 10.

    stet run --watch    # serves it at http://127.0.0.1:8080
    stet test           # some of the tests need Chromium
    stet prove
    stet release        # writes the site to site/dist

It's written in Stet, has no server, and needs Node 22.15 or later to build. Stet's pages are
experimental, and this one has been tried only in Chromium.

## The rules that it keeps

The input turns on one pivot, and the output on the other. The *tip* is the pin between the input and
the coupler, and the *elbow* is the pin between the coupler and the output. A *stop* is a dead point or
a change point.

The proofs are about the code in site/src/rules, and don't cover a call that panics or never ends. Two
things are only tested, for all the rules below:

- The page itself: that each key, button and drag reaches that code, and that the page draws and says
  what the code works out.
- Trigonometry, which the prover can't follow. That's every step that works out an angle from lengths,
  or a position from an angle.

**Links keep their lengths.** It's proved, rounding included, that in every position each link is
within a thousandth of a millimeter of its length, and that no turn, by hand or motor, and no choice
at a stop changes a length.

**The input goes where it's turned, and never skips a stop.** It's proved that its angle changes by
the amount of a turn, to a billionth of a degree, or else that it comes to rest against the first stop
on the way. That holds for a key, a hand and the motor, and the motor never slows to a halt short of a
stop. It's also proved that an input that can move has a dead point just when it rocks, and a change
point just when the linkage is borderline. The stops' angles are tested, for every stop that there can
be. It's only tested that the tip is drawn at the input's angle, and that no pin jumps as it turns. So
is the turn that's asked for: which way and how far a hand, a key, a button or a choice at a stop takes
the input, and when a hand that has slipped past a stop takes hold again.

**The mechanism never flips silently.** It stops at each dead point and change point and asks, unless
its motor is running with the flywheel on. A strip under the picture names the assembly, and announces
each switch. The asking and the announcing are only tested. It's proved that:

- The elbow is on its assembly's side of the line from the tip to the output's pivot, or on that line
  to within rounding.
- Turning, stretching and a motor with no flywheel never change the assembly. That motor stalls at a
  stop that's in its way.
- Pushing through and a flywheel change the assembly only at a stop.
- Every switch is recorded, including one made by repinning the elbow or setting up an example. An
  example with no drawing makes none.

**Nor does a stretch throw a pin silently.** It's proved that a stretch leaves the input at the angle
that it was last turned to, or as near as the stops allow. Even so it can throw a pin, as when the tip
passes the output's pivot and the elbow swings right round, still in the same assembly. So every
stretch is measured, and the strip announces a *jump* if either of these happens:

- A pin moves more than twice the total change in the lengths, plus a quarter of its arm. The tip's
  arm is the input, and the elbow's is the output.
- The elbow ends further from its old place than the other assembly's would have, by more than a
  quarter of the output.

It's proved that a jump is recorded just then, and that no turn or switch clears it, short of setting
up an example. The measuring of distances, and the pin and the figure that the notice gives, are only
tested. Nothing is measured when the loop comes apart or closes again, since there's only one drawing,
or when an example is set up.

**The type of motion is exact, and borderline cases are named.** It's decided in whole numbers. It's
proved that a link is said to spin just when the other two can bridge every gap that it opens, and to
jam just when the loop can't move. It's proved that the five ordinary names match which links spin,
that a linkage gets a change point's name just when it can fold into a line and move on, and that
parallelograms, kites and rhombuses get their own. Tests also turn generated linkages all the way
round, and compare what spins.

**Lengths that can't form a loop get an explanation.** It's proved that there's no position to draw
just when the loop can't close. The explanation's words and sums are only tested.

**The game marks fairly.** It's proved that a guess can be locked in just when it's complete and the
loop closes, and that it then takes no new picks. A round gets one mark, which is right just when all
three guesses match the motion of the lengths that were locked in. No guess is called right or wrong
before that, and the next round keeps the marks and the score. It's only tested that the linkage can't
be cranked until the guess is locked in, and that the one on show still has the locked-in lengths.

**The chart, the readings and the limit positions describe the linkage as it's drawn,** in its present
assembly. This is only tested. On generated linkages, the speed ratio is compared with how fast the
output is seen to turn, every point of a curve has to close the loop, and the marker has to stay on its
curve. At a limit position, the input and coupler have to be in line and the output at its furthest.
It's proved that "Turn to stretched" and "Turn to folded" are made of ordinary counterclockwise turns.
That they arrive is only tested.

**Driving from the other end shows the same linkage from behind.** It's proved that chapter 7's button
exchanges the input's and the output's lengths and keeps the other two, that it never records a jump or
clears one, and that it records a switch just when the assembly's name changes. It's also proved that
a second press straight after the first brings back exactly the lengths, the input's angle and the
assembly, unless the first has disabled the button. And it's proved that the button is disabled where
nothing can move, and otherwise only for a kite or a rhombus. That a press shows the mirror image is
only tested, to a hundredth of a millimeter, on generated linkages and right beside their stops. It's
also only tested that a press stops the motor, that a limit position becomes a dead point, and that a
kite's or a rhombus's button is disabled just when its elbow is on the input's pivot, which means
within a thousandth of a millimeter each way.

**The links' labels stay apart,** in a window of 320 pixels or more. One that would come too near
another moves along its link or to its other side, or failing that, straight up or down. This is only
tested: in Chromium at a selection of widths for chapter 7's examples, as they're set up and repinned,
and by the labels' worked-out places for generated linkages.

**No number is shown where there isn't one.** It's proved that there are ratios just when the loop can
move, and strokes just when it's a crank-rocker. It's also proved that both ratios are undecided when
the input rests at a change point, and that only a borderline linkage's ever are. The ratios at a dead
point, the chart's gaps, and that a jammed linkage has no chart are only tested.

**"Even" is exact.** It's decided in whole numbers. It's proved that the strokes are called even just
when ground² + input² = coupler² + output², and that "Quicker back" and "Quicker out" follow an exact
formula for which stroke is the longer. That they agree with the angles that are shown is only tested.

**A wiper is accepted just when it meets all four lines of the brief.** It's proved that it's accepted
just when it's a crank-rocker, its sweep is within 1.05° of the job's, its elbow is 40° or more from in
line with the input at 0° and at 180°, and its time ratio rounds into the job's range, all give or take
a millionth. That range is 1.13 to 1.17 for the tractor, and 1.02 or less for the van and the car. Its
input then spins and its output rocks. It's also proved that no job's starting design is accepted, and
that "Show me a design" always gives one that is. The proofs take the angles and the time ratio as the
code works them out, so a test also judges every design that the sliders allow against a plain version
of the brief. That the elbow is at its worst in those two positions, and that the sweep is what the
output swings through, are only tested.

**Following the hints always gets there.** It's proved that there's a hint just when the design isn't
accepted, that the sliders have room to follow it, and that each millimeter of following it shortens
the way to the nearest of a fixed list of accepted designs.

**The angle at the elbow agrees with its badge.** It's proved that the figure is within a tenth of a
degree of the angle that's worked out, and is from 40.0° to 140.0° just when it's called good.

**Any length can be set with a finger or a mouse alone.** In a window of 320 pixels or more, every
slider shows both its buttons, at least 24 pixels each way, and a press changes its amount by 1. The
controls keep room for their longest message, so a stretch doesn't move the sliders up or down. This is
only tested, at a selection of widths.

The pen's curves, the dials, the transmission angle and its shading, and the shapes on the map are
only tested. So is the essay's limit of 100° on a wiper's sweep, for every design that fits the three
vehicles. Its remarks on history and on real machines are neither proved nor tested.

## Choices that the owner has settled

- Only chapter 7 waits after a choice at a change point. Its input stays there until it's turned, so
  the ratios stay undecided.
- Chapter 7's chart leaves out an input's mirror range. An input that rocks between two dead points on
  one side of the ground line can't reach the mirror image of that range, even by repinning the elbow.
  Chapter 5 charts and shades both ranges.
- The wiper's time ratio doesn't ask which stroke is the quicker.

## Choices that the brief left open

- Nothing is saved, and a reload starts again. That includes the score, the map's discoveries and the
  wiper designs.
- A link *spins* if it can get all the way round by some route, even one through a dead point, or one
  that a flywheel wouldn't take from a change point. A linkage *jams* when its longest link equals the
  other three. That one closes, so it's drawn, flat.
- The assemblies are called right-hand and left-hand, by the turn at the elbow. The usual "open" and
  "crossed" don't stay true all the way round.
- A hand that goes on past a stop leaves the input there, until it comes back over it. With no
  flywheel, Run backs away from a stop.
- A stretch may throw a pin, and is announced past the threshold above. Under it, 1 mm of stretch can
  still move the elbow about 50 mm. Holding the elbow still would mean changing the assembly, and then
  undoing a stretch might not restore the position. The latest jump stays on show until an example is
  set up. A loop that comes apart and closes again needs no notice of a jump.
- A kite or rhombus with its tip on the output's pivot has one way on. A real one could also swing its
  coupler and output round together while the input stands still, but the page drives only the input,
  and says so at that stop. It's proved that this is the only change point with one way on, and the
  sentence is only tested.
- Force passes poorly where the transmission angle is under 40° or over 140°.
- A wiper has to be a crank-rocker, so a change point is refused. Its sweep is judged at the tenth of
  a degree that's shown, and its time ratio at the two decimals.
- After a choice at a stop, the input moves on by up to 12° to show what was chosen, except at a
  change point in chapter 7.
- Driving from the other end makes the old tip the elbow, and the loop may turn the other way there.
  The assembly then has the other name, and the strip announces a switch. If the press ends at a dead
  point or a change point, either name fits, so it stays, unless a second press is bringing back the
  old one. A press at a change point asks again for the way on.
- A kite or rhombus with its tip on the output's pivot can be driven from the other end. But that puts
  its elbow on the input's pivot, which disables the button, so there's no second press.
- Labels make way for each other in every chapter. They leave the room that a phone needs, at any width.
- One motor runs at a time. The opening one starts by itself, unless the device asks for less motion.

## The code

- site/src/rules has the geometry, Grashof's rule, the map, the game, the timing and the wiper's
  brief. It has no vars or views. Start with motion.stet, pose.stet and mechanism.stet.
- site/src/figure has the parts that figures are made from.
- site/src/chapters has the essay, a file to a chapter. Their tests use site/src/reader.tests.

The page uses Stet's look, icons and tabs. It leaves out extra/zoomable and extra/gestures, since
each picture frames itself and a drag there moves the mechanism, and widgets/toasts, since a switch
of assembly has to stay beside its picture. It has no tables, and draws its own charts, for which Stet
has no part.
