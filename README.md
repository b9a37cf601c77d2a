# Stampede on the Gong

Poppy seeds, salt and peppercorns lie on a flat dinner gong. Rub its edge, and they race for the
lines that stay still. Rest a finger on it, and the whole herd bolts into a new figure. There are
twenty figures to draw, and the page keeps a book of those that you've managed. Then roll the mallet,
which sounds a whole chord, and thin it finger by finger to earn each figure's mark.

It's a web page written in Stet. Stet's pages are experimental, and this one has been tried only in
Chromium.

    stet run --watch                  # serves it at http://127.0.0.1:8080
    stet prove --thorough             # proves the claims
    stet test --thorough --scripts    # runs the tests, which need Node 22.15 and Chromium
    stet release                      # writes the site to site/dist

## How to play

- **Press or drag on the rim** to put the bow at one of 24 notches. It rubs until you tap it again.
- **Tap the face** to rest a finger there. Drag a finger to move it, and tap it to lift it.
- **Pick the mallet** to strike instead, which lifts the bow, or **a jar** to pour more grains.
- **Hold the mallet down** for half a second, or press "Roll the mallet" or R, for a drum roll.
- **Choose a figure** in the book for a hint. Nine come from the bow alone, and the rest need a finger.
  A finger that's anywhere in the hint's ring is drawn to its middle. A ring that has drawn in a
  held finger goes on doing so until that press ends, even if the hint goes first.
- **Turn on "Slow motion",** or press T, to watch the stampede at a quarter of its speed.
- Sound is off until you turn it on. "How it works" lists the keys, which can do all of this too.

A figure goes in the book once four in five of the grains on the gong are on its lines, and they stand
out along 70% of those lines. That's judged in square patches, a twelfth of a radius across. A patch
stands out if it has over five times as many grains on the lines as the average patch has off them.
So a heap or another figure isn't enough, even with strays sprinkled evenly round it.

That rule won't always agree with the eye. With 90 strays or fewer, one grain is enough for a patch,
so a faint, dotted figure counts, even with a heap on it. So does one that lacks nearly a third of its
lines. And a figure that's plain to see has to wait while there are too many strays, even if they all
lie in one place.

The book is kept in the browser, and nothing else is. If a save fails, the page says so, and tries
again for as long as it's open.

"Scatter afresh" sprinkles every grain over the gong again, spilled ones too, or pours a new helping
if there are none. "Clear away" refills the jars, and starts the count from zero. Neither can be
undone, and a reload doesn't bring back the grains. That's by design.

If the browser's graphics restart, everything is painted again as soon as the canvases are back.

### Rolling

A roll follows the pointer that started it, to at most 0.9 radii from the middle, and goes on once
that's let go, whatever tool is picked next. The button starts it where it last rolled, and R at the
keyboard's aim. Enter strikes just one blow, however long it's held. Starting a roll lifts the bow.
Rubbing ends it, and so does a blow of the mallet.

A pattern's favor is its motion at the mallet, less twice its motion under all the fingers. A roll
drives every pattern whose favor is above zero: at the pressure, times its favor, divided by the
total of those favors, or by 0.2 if that's more. The caption names the most favored first, and the
earlier in the book on a tie. The book's bars and crosses show the roll while it lasts.

A figure earns a mallet mark when a roll drives it alone, not nearly choked, and the grains draw it.
It then counts as drawn too, with no second message unless that completes the book. Marks are kept as
safely as figures, and an older book opens with none.

### Hints

A hint has two sides, "Rub it" and "Roll it", and opens on the second during a roll.

"Rub it" is met, and goes three seconds later, once its pattern sounds with a pressure of at least 50%
and at least 2,000 grains on the gong. Until then it says which of those are lacking, and below 50%
a caption that gives a pitch says to press harder too. That isn't all that the book needs, and a figure
that's set up by hand gets no help. You may still have to scatter a heap, or press harder on salt
alone. At a light pressure, a herd that comes from a coarse figure can stop on too few of the new
lines, and needs scattering too.

"Set it up for me" places the bow and the finger, and raises any pressure below 80% to 80%. With
fewer than 2,000 grains on the gong, it pours each kind up to the opening helping, counting those
already poured, and scatters afresh. Otherwise it pours nothing, and scatters afresh only if a jar
has poured since the last scattering.

A gong that's then left alone has the figure in the book within 20 seconds, so long as the page is in
view and gets 20 frames a second. A herd that runs from a coarse figure can stop on too few of the
new lines. So if the figure isn't in the book after 6, 9 or 12 seconds, the gong gets a knock in the
middle, with the bow still on it. If it's still missing after 15, the grains are scattered afresh
even though no jar has poured. Slow motion has its own times, which are given below.

"Roll it" is met once the roll drives its figure alone, not nearly choked, with the same pressure and
grains. It places no finger. "Start the roll" lifts the fingers, rolls at a good place for the
figure, and provides pressure and grains as setting up does. While the roll is there, "Show me a
finger" adds a ring at each press, three at most, until a finger in each would leave the figure
alone. The rings go when the roll stops or moves. Showing one picks the finger tool, as choosing a
figure does.

From the moment that this side is met, the same knocks and scattering see its mark through, so at 80%
or more a gong that's left alone has the mark within 20 seconds. Two cases need more help than that,
to keep the 20 seconds:

- A figure that's alone with a favor below 0.2 gets as little as half of the pressure, which may never
  clear the metal. So if its mark is missing after 6 seconds at 80% or more, the roll is urged on: it
  drives that figure at the whole pressure, until the mark is earned or the guest takes over.
- The Hot cross bun can take six seconds to draw after a scattering. So if a jar has poured since the
  last one, its scattering comes at 12 seconds, in place of the third knock.

The guest takes over by changing the bow, the roll, the pressure or the fingers, or by pouring or
clearing away. However briefly that lasts, it calls off the knocks, the scattering and the urging for
good. Only setting a figure up again, or meeting a rolling hint that's open, starts the help afresh.
Raising a pressure that's already 80% or more isn't taking over. It calls nothing off and puts nothing
off, and a roll that's being urged on stays so, at the new pressure. A mark that's earned in another
tab ends this tab's urging until the next nudge, or for good after the scattering.

Messages show at the top of the window, and never cover a hint or take a press that's meant for the
gong. On a narrow screen they lie over the gong and let presses through, so those that go by
themselves have no button there.

On a short screen, a hint may lie over the book's last row, and a figure's tooltip over the hint.

### Slow motion

Slow motion is off when the page opens, and isn't kept. It slows what happens on the gong to a quarter
of its speed: the ringing, the hops, the rolling on the cloth, a blow's ripple and the mallet's
drumming. Every frame is still a step, so it's as smooth, and hops are as long and as high. A grain
waits a frame or two between hops at either speed, so a whole figure takes about three times as long,
and nearer four on a faster screen.

It doesn't slow the guest's hands, which include the bow's sawing, or the caption, the bars, hints
and messages. The same bow or roll sounds the same patterns, at the same pitches, and figures and marks
are earned by the same test. A flip takes effect in the next frame. It moves no grain, and leaves the
bow, the roll, the fingers and the pressure as they are.

A hint's 20 seconds are real ones in slow motion too, and the gong is never sped up to keep them.
Turning slow motion on part way through isn't leaving the gong alone, so the 20 seconds then count
from that flip. Once it has been on, however briefly, a figure or a mark at 80% or more is seen
through in this way, with the times still counted from when the help began:

- There are no knocks. They'd fall on a herd that's still running, and leave it no time to recover.
- If it's missing after 12 seconds, the grains are scattered afresh.
- The Hot cross bun and the Sliced pie take longer to draw, and get stuck only under a heap. So if a
  jar has poured since the last scattering, theirs comes at 3 seconds for the bun, and 9 for the pie.
  Otherwise they're left for a minute.
- A faint solo is urged on after 6 seconds as usual, or after 3 if it's the bun.

Below 80% there are no 20 seconds to keep, so a mark gets the usual knocks and scattering. Each moment
in slow motion counts a quarter toward the wait for them, and every other moment counts in full.

## The rules

A step is one frame's move of the gong and the grains. The proofs stop short of the screen: that the
page shows the right tally, caption and picture is only tested.

**Rubbing favors the patterns that move most at that spot and least under the resting fingers.**
Given how much each pattern moves at the bow and under the fingers, these are proved
(`rubbing.stet`):

- A pattern that moves no less at the bow than another, and no more under the fingers, is driven at
  least as hard. If it's better on either count, the other gets no more than 6% of full drive.
- A pattern's favor is its motion at the bow, less twice its motion under the fingers. The most
  favored is driven hardest, if its favor is above zero, and any with less gets no more than 6%.
- A pattern gets nothing if it's still at the bow, or moves half as much under the fingers as there.
- While any pattern has a favor of 0.2 or more, some pattern is driven in full.
- A pattern counts as killed, which the book shows by a cross, only if the bow moves it and the
  fingers leave it nothing.

It's also proved that each pattern is measured at the bow's notch and under every finger, that each
step of a rub works out the drive from those measures, that the pattern picked for the caption is a
most favored one, and that a later pattern in the book has a higher rate of fading (`gong.stet`).

Where each notch is, how much a pattern moves at one place, and rounding that to millionths are only
tested. So is the ringing itself: that it follows the drive, fades with the high notes first, and is
woken by the mallet and killed by a finger.

**A roll drives just the patterns that the fingers spare.** Given how much each pattern moves at the
mallet and under the fingers, these are proved (`rolling.stet`):

- A pattern gets a share of the roll exactly when its favor is above zero, and a more favored one
  never gets less.
- Its share is its favor over the total of those favors, or over 0.2 if that's more, rounded up to a
  millionth.
- The list that the caption is written from has just those patterns, most favored first, and in the
  book's order on a tie.

It's also proved that each step of a roll is shared out by what's measured at the mallet and under
every finger, and that no step is both a rub and a roll (`gong.stet`). That the ringing follows those
shares, times the pressure, is only tested.

**A grain hops only when the shaking beneath it is strong enough.** Each grain has its own
threshold. These are proved (`grain.stet`, `herd.stet`, `gong.stet`):

- In every step a resting grain takes off if the shaking at its place is beyond its threshold, and
  otherwise doesn't change at all. Pouring and scattering never start a hop.
- The shaking is made of just the patterns that sound, each at its own level, and no resting grain
  stirs while there are none.
- A step that's given to a hopping grain counts against the hop's time, and ends the hop once that
  has run out.

Adding those patterns up at a place is only tested. It's also only tested that every hop in a herd
does end, how far it goes, and that hops bring the grains to the still lines.

**Grains on the plate and grains spilled always total those poured.** It's proved that this holds
for every herd, whatever is done to it, and for the tally that's made from one. These are proved too:

- A grain counts as spilled exactly when it's off the metal, and shaking never brings it back.
- Shaking neither adds nor loses a grain, and nor does scattering afresh once any have been poured.
  No grain changes its kind.
- A pour adds as many of its kind as were asked for, or as the jar still holds, and leaves the other
  grains alone. No jar gives more than it holds.
- Topping up brings each kind to the opening helping, and adds none of a kind that has that many.

Where the metal ends, where poured grains land, and that scattering afresh leaves none on the cloth
are only tested.

**The fingers.** It's proved that at most five rest on the gong, all of them on the metal, and that
resting, sliding or lifting one does just that, and leaves the others alone (`hands.stet`).

**The book.** These are proved (`discovery.stet`, `collection.stet`):

- The page asks to add a figure or a mark only once it has judged that figure to be drawn.
- No figure is judged to be drawn while over a quarter of the grains on the gong are off its lines.
- The page asks for a mark only during a roll that favors that figure by at least 0.1, and no other
  at all.
- Adding figures or marks to a saved list drops none.

That doesn't prove that the grains look like the figure, since they could all be on just a few of its
lines. That they have to stand out along most of the lines is only tested, for every figure, against
heaps, other figures and even sprinklings. It's also only tested that the book gets just what was
asked for, that every figure that's drawn and mark that's earned goes in, and that the book outlasts
a crash, a failed save and another tab's save.

**The page hands those rules the right things.** These are proved (`dinner.stet`), assuming that
Stet's experimental model of a page is right:

- In each step the gong is given every finger, and the bow's notch and pressure exactly while it's
  rubbing. It's given the roll's place, and the pressure times any urging, exactly while the mallet
  rolls, which is never while the bow rubs. The grains are then shaken once, for the same time.
- That time is a quarter of what the frame counts for in slow motion, and otherwise all of it. The
  gong is given the same bow or roll, fingers and pressure at either speed. That a frame counts for
  its real length, up to a twentieth of a second, is only tested.
- Flipping slow motion changes no grain, and leaves the ringing, the bow, the roll, the fingers and
  the pressure as they are.
- Starting a roll lifts the bow, and rubbing ends a roll.
- A blow of the mallet lifts the bow, ends any roll, and strikes the gong once at the place that it's
  given. A jar that isn't empty pours one pinch, of the kind and at the place that it's given.
- Clearing away leaves no grains, and leaves the bow, the roll and the fingers alone.
- "Set it up for me" and "Start the roll" each see to the pressure once, and the grains once
  (`hint.stet`). "Start the roll" also lifts the fingers. Neither it nor "Show me a finger" rests one.
- Seeing to the pressure raises one that's below 80% to 80%, and leaves a higher one.
- Seeing to the grains tops them up and scatters them if fewer than 2,000 are on the gong. Otherwise
  it pours nothing, and scatters exactly if the page has noted a pour. Each pour is noted, and
  scattering afresh clears the note.

It's only tested that nothing else touches that note, that those two buttons don't then undo their
own work, and that every figure has a hint whose bow, roll and rings bring it out.

**A hint's 20 seconds are tested, and not proved.** What's proved is the timetable of knocks and
scatterings, given how long the figure has been missing and whether a jar has poured (`help.stet`):

- At full speed, knocks are due from 6 seconds, and the scattering at 15, or at 12 for the bun after
  a pour.
- On slow motion's timetable, which is for 80% or more, no knock is ever due. With no pour, no
  scattering is due until the figure has had the time that it needs.
- That timetable's scattering is due early enough to leave the figure that time within the 20
  seconds, except for the bun and the pie with no pour.

The time that a figure needs in slow motion was measured: 16 seconds for the bun, 10 for the pie and 7
for the rest. It's proved that any change of the bow, the roll, the pressure, the fingers or the count
of grains poured is taking over, unless it's a raise from 80% or more (`help.stet`). It's only tested that the page keeps the time, notices each flip of slow
motion, does what's due, and calls it off for that change or any other taking over. That no help
outlasts a change is checked after every event in the page's tests.

The compiler checks that the gong and the grains are stepped in just one place, that only saving the
book writes to the browser's storage, and that the page sends nothing (`app.stet`).

Everything else is only tested. That includes:

- Turning a press or a key into a place, when a press becomes a roll, and how far out a roll goes.
- When a hint is met, and when and how hard a roll is urged on.
- That slow motion sounds the same notes, and slows the ripples and the drumming but not the guest's
  hands.
- Where messages lie, and what's painted. The tests read lopsided figures and heaps back from the
  canvas, so a mirror image fails them. They compare a saved picture with the canvas too, and check
  that each kind of grain is painted above its place in a hop.
- That it's all painted again after the browser wipes a canvas. The scripts in test/ wipe each one,
  and crash Chromium's GPU process. That's a software GPU, and no real one has been tried.
- Which notes are sent to the speaker, and how loudly. Nobody has listened to them.

## What's simplified

Each pattern is one or two Bessel waves of a round plate, fixed in place and evened out so that
grains stir everywhere off its lines. The pitches are squeezed into three octaves. The bow locks on
to one pattern while its rivals murmur. A roll is a steady drive, whose single beats are only
painted. Grains don't collide, their hops lean toward the quiet, a new note flings them further, and
the edge throws most of them back.

## The code

The page is all in site/src.

| Part | Files |
|-|-|
| The gong's rules | `bessel`, `patterns`, `shape`, `contact`, `rubbing`, `rolling`, `hands`, `gong`, `shaking` |
| The grains' rules | `grain`, `herd`, `tools`, with `point` and `dice` |
| The book's rules | `outline`, `recipes`, `solos`, `rings`, `discovery` |
| State and input | `dinner`, `gestures`, `keys`, `collection`, `saving`, `hint`, `help`, `sound`, `speaker` |
| Views | `app`, `stage`, `controls`, `book`, `options`, `how_it_works`, `words` |
| Painting | `picture`, `framing` and paint/ |

The page uses Stet's look, icons, dialog, toasts, tooltips and shortcuts, and its tabs for a hint's two
sides. The tools aren't tabs, since they change what a press does, and have no panels. It leaves out
extra/gestures, which merges all the pointers into one pan or zoom, where each pointer here holds its
own bow, finger, mallet or jar.
