# Stampede on the Gong

This web page lets you play with the patterns in which a metal plate vibrates. Poppy seeds, salt and
peppercorns lie on a flat dinner gong. Rub its edge, and they race for the lines that stay still.
Rest a finger on it, and the whole herd bolts into a new figure. There are twenty figures to draw,
and the page keeps a book of those that you've managed. You can then earn a mark for each, by
rolling the mallet and thinning its chord with your fingers.

## Run it

The page is written in Stet, and needs Node 22.15 or later. Stet's pages are experimental, and this
one has been tried only in Chromium, which the tests need too.

    stet run --watch                  # serves it at http://127.0.0.1:8080
    stet prove --thorough             # proves the claims
    stet test --thorough --scripts    # runs the tests, in about ten minutes
    stet release                      # writes the site to site/dist

## Draw a first figure

1. Run `stet run --watch`, and open http://127.0.0.1:8080. The bow is already rubbing, unless you've
   asked your system for less motion, in which case press "Rub the rim". The caption under the gong
   reads "Rubbing at half past 2: Star anise, 564 Hz". On a first visit, a message says
   "Star anise is in your book." within a few seconds.
2. Press the gong's rim at 3 o'clock. The grains run into a cross, and the caption reads
   "Rubbing at 3 o’clock: Hot cross bun, 111 Hz". Within ten seconds, you'll see
   "Hot cross bun is in your book."
3. Choose Waffle in the book, which is the ninth figure, and press "Set it up for me". That moves
   the bow and rests a finger. You'll soon see "Waffle is in your book.", and the book's heading
   then reads "3 of 20 drawn, 0 rolled".

## What's proved, in short

The compiler proves, for every input, that:

- rubbing favors the patterns that move most at that spot and least under the resting fingers;
- a roll drives just the patterns that the fingers spare;
- a grain hops only when the shaking beneath it is strong enough;
- the grains on the plate and the grains spilled always total those poured.

The first two start from how much each pattern moves at a place, which is only tested. It's also
only tested that the grains reach the still lines, that a hint keeps its promise of 20 seconds, that
the book outlasts a crash, and that the page shows the right tally, caption and picture. The whole
list is under [The proofs and the tests](#the-proofs-and-the-tests).

## The rules

### Playing

- **Press or drag on the rim** to put the bow at one of 24 notches. It rubs until you tap it again.
- **Tap the face** to rest a finger there, up to five. Drag a finger to move it, and tap it to lift
  it.
- **Pick the mallet** to strike instead, or **a jar** to pour more grains.
- **Hold the mallet down** for half a second, or press "Roll the mallet" or R, for a drum roll.
- **"Scatter afresh"** sprinkles every grain over the gong again, spilled ones too, or pours a new
  helping if there are none. **"Clear away"** refills the jars, and starts the count from zero. By
  design, neither can be undone, and a reload doesn't bring back the grains.
- Sound is off until you turn it on. "How it works" lists the keys, which can do all of this too.

The gong is played in one way at a time. Starting a roll lifts the bow, rubbing ends a roll, and a
blow of the mallet ends either.

A roll follows the pointer that started it, to at most 0.9 radii from the middle. It goes on once
that's let go, whatever tool is picked next. The button starts it where it last rolled, and R at the
keyboard's aim. Enter strikes just one blow, however long it's held.

### Which patterns sound

A pattern's *favor* is its motion at the bow or the mallet, less twice its motion under all the
fingers. It's driven only while that's above zero.

- **A rub** drives the most favored pattern hardest, and in full if its favor is 0.2 or more. Any
  that has less favor gets no more than 6%.
- **A roll** drives each pattern at the pressure, times its favor, divided by the total of the
  favors above zero, or by 0.2 if that's more. The caption names the most favored first, and the
  earlier in the book on a tie. A figure that a roll drives alone is a *solo*.

Either way, a pattern is *nearly choked* while its favor is below 0.1. The book shows each favor as
a bar, and a pattern that the fingers have killed by a cross. Those follow the roll while it lasts.

### The book

A figure goes in the book once four in five of the grains on the gong are on its lines, and they
stand out along 70% of those lines. That's judged in square patches, a twelfth of a radius across. A
patch stands out if it has over five times as many grains on the lines as the average patch has off
them. So a heap or another figure isn't enough, even with strays sprinkled evenly round it.

That rule won't always agree with the eye. With 90 strays or fewer, one grain is enough for a patch,
so a faint, dotted figure counts, even with a heap on it. So does one that lacks nearly a third of
its lines. And a figure that's plain to see has to wait while there are too many strays, even if
they all lie in one place.

A figure earns its mark when the grains draw it as a solo that isn't nearly choked. It then counts
as drawn too, with no second message unless that completes the book.

The figures and the marks are kept in the browser, and nothing else is. An older book opens with no
marks. If a save fails, the page says so, and tries again for as long as it's open.

### Hints

Choose a figure in the book for a hint. Nine come from the bow alone, and the rest need a finger. A
hint has two sides, "Rub it" and "Roll it", and opens on the second during a roll.

A hint is *met* once its figure sounds without being nearly choked, with a pressure of at least 50%
and at least 2,000 grains on the gong. On "Roll it", the figure has to be a solo. The hint goes
three seconds later. Until it's met it says whether pressure or grains are lacking, and below 50% a
caption that gives a pitch says to press harder too.

- **"Set it up for me"** places the bow and the finger.
- **"Start the roll"** lifts the fingers, and rolls at a good place for the figure. That side places
  no finger. While the roll is there, "Show me a finger" adds a ring at each press, three at most,
  until a finger in each would leave a solo. The rings go when the roll stops or moves.
- **Setting up and starting the roll** both raise a pressure below 80% to 80%. With fewer than 2,000
  grains on the gong, they pour each kind up to the opening helping, counting those already poured,
  and scatter afresh. Otherwise they pour nothing, and scatter afresh only if there's a *heap*. Any
  pour from a jar since the last scattering counts as one, however small.

Choosing a figure or showing a ring picks the finger tool. A finger that's anywhere in a ring is
drawn to its middle. A ring that has drawn in a held finger goes on doing so until that press ends,
even if the hint goes first.

### The help

A herd that runs from a coarse figure can stop on too few of the new lines, so the page helps it on.
At a pressure of 80% or more, a gong that's left alone has the figure or the mark within 20 seconds
of the help's start, so long as the page is in view and gets 20 frames a second. Those are real
seconds even in slow motion, and the gong is never sped up to keep them. If slow motion is turned on
part way through, they count from that flip. Below 80% nothing is promised, though a rolling hint
may be met.

**The help starts** when you press "Set it up for me", or when an open hint's "Roll it" side is met.
Asking for that rolling hint again doesn't put off help that's under way. A figure that's set up by
hand gets no help, even if its hint is met. You may have to scatter a heap, or press harder on salt
alone. At a light pressure, you may have to scatter a herd that has stopped on too few lines.

**It nudges the gong** while the figure or the mark is missing, in three ways. It *knocks* the gong
in the middle, with the bow or the roll still at work. It scatters the grains afresh. And at 80% or
more it *urges on* a solo whose favor is below 0.2, which gets as little as half of the pressure and
may never clear the metal. The roll then drives that figure at the whole pressure. The times are in
seconds from the help's start. A nudge that falls due in a hidden tab waits until that's shown, and
the rest follow on.

| Timetable | Figure | Urging from | Knocks | Scattering |
|-|-|-|-|-|
| Usual | Hot cross bun, with a heap | 6 | 6, 9 | 12 |
| Usual | Any other case | 6 | 6, 9, 12 | 15 |
| Slow motion | Hot cross bun | 3 | none | 3 with a heap, or else 60 |
| Slow motion | Sliced pie | 6 | none | 9 with a heap, or else 60 |
| Slow motion | Any other figure | 6 | none | 12 |

The bun and the pie are the slowest to draw, and in slow motion only a heap gets them stuck. Slow
motion's timetable is for 80% or more, once slow motion has been on since the help started, however
briefly. It has no knocks, since they'd leave a running herd no time to recover. Below 80% the usual
timetable holds, but each moment in slow motion counts only a quarter toward it.

**The help ends** once the book has the figure or the mark, or with the scattering, though any
urging goes on until the mark is earned. A mark that's earned in another tab ends this tab's urging
too, until the next nudge, which comes every three seconds, or for good after the scattering.

It all ends when you *take over*, by changing the bow, the roll, the pressure or the fingers, or by
pouring or clearing away. However briefly that lasts, the help is off until it's started again,
which happens at once if a rolling hint is still open and met. Raising a pressure that's already 80%
or more isn't taking over. It calls nothing off and puts nothing off, even while a hint is open, and
a roll that's being urged on stays so, at the new pressure.

### Slow motion

Turn on "Slow motion", or press T, to watch the gong at a quarter of its speed. It's off when the
page opens, and isn't kept. It slows the ringing, the hops, the rolling on the cloth, a blow's
ripple and the mallet's drumming. Every frame is still a step, so it's as smooth, and hops are as
long and as high. A grain waits a frame or two between hops at either speed, so a whole figure takes
about three times as long, and nearer four on a faster screen.

It doesn't slow your hands, which include the bow's sawing, or the caption, the bars, hints and
messages. The same bow or roll sounds the same patterns, at the same pitches, and figures and marks
are earned by the same test. A flip takes effect in the next frame. It moves no grain, and leaves
the ringing, the bow, the roll, the fingers and the pressure as they are.

### The screen

Messages show at the top of the window, and never cover a hint or take a press that's meant for the
gong. On a narrow screen they lie over the gong and let presses through, so those that go by
themselves have no button there. On a short screen, a hint may lie over the book's last row, and a
figure's tooltip over the hint. If the browser's graphics restart, everything is painted again as
soon as the canvases are back.

### What's simplified

Each pattern is one or two Bessel waves of a round plate, fixed in place and evened out so that
grains stir everywhere off its lines. The pitches are squeezed into three octaves. The bow locks on
to one pattern while its rivals murmur. A roll is a steady drive, whose single beats are only
painted. Grains don't collide, their hops lean toward the quiet, a new note flings them further, and
the edge throws most of them back.

## The proofs and the tests

Any rule that isn't called proved here is only tested. A step is one frame's move of the gong and
the grains. The proofs about the page's state assume that Stet's experimental model of a page is
right.

**Which patterns sound** (`contact`, `rubbing`, `rolling`, `gong`). Given how much each pattern
moves at a place, these are proved:

- Each step is a rub, a roll or neither, and is shared out as above, by what's measured at that spot
  and under every finger. A roll's shares are rounded up to a millionth, and a more favored pattern
  never gets less.
- The pattern that's picked for a rub's caption is a most favored one, and a roll's list has just
  those that it drives, in order. A rub is nearly choked exactly when no share reaches a half.
- A pattern counts as killed only if the bow or the mallet moves it and the fingers leave it
  nothing.
- A later pattern in the book has a higher rate of fading.

Where each notch is, and measuring a pattern's motion in millionths, are only tested. So is the
ringing: that it follows the shares times the pressure, fades with the high notes first, and is
woken by the mallet and killed by a finger.

**The grains and the fingers** (`grain`, `herd`, `gong`, `hands`). These are proved:

- In every step a resting grain takes off if the shaking at its place is beyond its own threshold,
  and otherwise doesn't change at all. Pouring and scattering never start a hop. Each step of a hop
  counts against its time, and ends it once that has run out.
- The shaking is made of just the patterns that sound, each at its own level, and no resting grain
  stirs while there are none.
- Every herd adds up, and so does its tally. A grain is spilled exactly when it's off the metal, and
  shaking never brings it back. Shaking neither adds nor loses a grain, and nor does scattering
  afresh once any have been poured. No grain changes its kind.
- A pour adds as many of its kind as were asked for, or as the jar still holds, and leaves the other
  grains alone. No jar gives more than it holds. Topping up brings each kind to the opening helping,
  unless it has that many.
- At most five fingers rest on the gong, all on the metal. Resting, sliding or lifting one does just
  that, and leaves the others alone.

It's only tested that the patterns add up rightly at a place, that every hop in a herd ends, how far
it goes, where the metal ends, where poured grains land, and that scattering leaves none on the
cloth.

**The book** (`discovery`, `collection`, `saving`). These are proved:

- The page asks to add a figure or a mark only once it has judged that figure to be drawn, which it
  never does while over a quarter of the grains on the gong are off its lines.
- It asks for a mark only during a roll that favors that figure by at least 0.1, and no other at
  all.
- Adding figures or marks to a saved list drops none.

That doesn't prove that the grains look like the figure. That they have to stand out along its lines
is only tested, for every figure, against heaps, other figures and even sprinklings. It's also only
tested that the book gets just what was asked for, misses nothing that's earned, and outlasts a
crash, a failed save and another tab's save.

**The page hands those rules the right things** (`dinner`, `hint`). These are proved:

- In each step the gong is given every finger, the bow's notch and pressure exactly while it rubs,
  and the roll's place and pressure, times any urging, exactly while it rolls. The grains are then
  shaken once, for the same time. That's a quarter of the frame's time in slow motion, and otherwise
  all of it.
- The gong is played in one way at a time, and a flip of slow motion leaves it and the grains as
  they are.
- A blow strikes the gong once, and a jar that isn't empty pours one pinch of its kind, each at the
  place that it's given. Clearing away leaves no grains, and leaves the bow, the roll and the
  fingers alone.
- "Set it up for me" and "Start the roll" each see to the pressure once and the grains once, as
  above. "Start the roll" also lifts the fingers, and neither it nor "Show me a finger" rests one.
  Each pour is noted as a heap, and scattering afresh clears that note.

It's only tested that a frame counts for its real length, up to a twentieth of a second, that
nothing else touches that note, and that those two buttons don't then undo their own work. So are
when a hint is met, and that every figure has a hint whose bow, roll and rings bring it out.

**The help** (`help`). Given the time waited, the timetable and whether there's a heap, these are
proved:

- Urging is due as the table says, and so are the usual timetable's knocks and scattering.
- On slow motion's timetable no knock is due. With no heap, no scattering is due until the figure
  has had the time that it needs, which was measured as 16 seconds for the bun, 10 for the pie and 7
  for the rest. The scattering leaves it that time within the 20 seconds, except for the bun and the
  pie with no heap.

The rule that judges whether a change is taking over is proved too. It's only tested that the page
keeps the time, notices each flip, does what's due, urges as hard as it should, and calls it all
off. That no help outlasts a change is checked after every event in the page's tests.

**The whole page** (`app`). The compiler checks that the gong and the grains are stepped in just one
place, that only saving the book writes to the browser's storage, and that the page sends nothing.

**Input, painting and sound** are only tested. The tests read lopsided figures and heaps back from
the canvas, so a mirror image fails them. They compare a saved picture with the canvas, and check
that a hopping grain is painted above its place. The scripts in test/ wipe each canvas, and crash a
software GPU, but no real one has been tried. The notes that are sent to the speaker are checked,
but nobody has listened to them.

## The code

The page is all in site/src.

| Part | Files |
|-|-|
| The gong's rules | `bessel`, `patterns`, `shape`, `contact`, `rubbing`, `rolling`, `hands`, `gong`, `shaking` |
| The grains' rules | `grain`, `herd`, `tools`, with `point` and `dice` |
| The book's and the hints' rules | `outline`, `discovery`, `recipes`, `solos`, `rings` |
| State and input | `dinner`, `gestures`, `keys`, `collection`, `saving`, `hint`, `sound`, `speaker` |
| The help, with its timetable | `help` |
| Views | `app`, `stage`, `controls`, `book`, `options`, `how_it_works`, `words` |
| Painting | `picture`, `framing` and paint/ |

Each .tests file is named for the file or the subject that it tests, as `hint_roll` and
`help_ending` are. Their shared helpers are in `driving`, `reading`, `hinting`, `help_scenes` and
`photos`.

The page uses Stet's look, icons, dialog, toasts, tooltips and shortcuts, and its tabs for a hint's
two sides. The tools aren't tabs, since they change what a press does, and have no panels. It leaves
out extra/gestures, which merges all the pointers into one pan or zoom, where each pointer here
holds its own bow, finger, mallet or jar.
