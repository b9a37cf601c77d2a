# Stampede on the Gong

Poppy seeds, salt and peppercorns lie on a flat dinner gong. Rub its edge, and they race for the
lines that stay still. Rest a finger on it, and the whole herd bolts into a new figure. There are
twenty figures to draw, and the page keeps a book of those that you've managed.

It's a web page written in Stet. Stet's pages are experimental, and this one has been tried only in
Chromium.

    stet run --watch                  # serves it at http://127.0.0.1:8080
    stet prove --thorough             # proves the claims
    stet test --thorough --scripts    # runs the tests, which need Node 22.15 and Chromium
    stet release                      # writes the site to site/dist

## How to play

- **Press or drag on the rim** to put the bow at one of 24 notches. It rubs until you tap it again.
- **Tap the face** to rest a finger there. Drag a finger to move it, and tap it to lift it.
- **Pick the mallet** to strike instead, which lifts the bow, or **a jar** to pour more grains.
- **Choose a figure** in the book for a hint. Nine come from the bow alone, and the rest need a finger.
- Sound is off until you turn it on. "How it works" lists the keys, which can do all of this too.

A figure goes in the book once most of the grains are on its lines, and most of its lines have
grains. The book is kept in the browser, and nothing else is. "Scatter afresh" sprinkles every grain
over the gong again, spilled ones too. "Clear away" refills the jars, and starts the count from zero.

## The rules

**Rubbing favors the patterns that move most at that spot and least under the resting fingers.**
Given how much each pattern moves at the bow and under the fingers, these are proved
(`rubbing.stet`):

- A pattern that moves no less at the bow than another, and no more under the fingers, is driven at
  least as hard. If it's better on either count, the other gets no more than 6% of full drive.
- A pattern gets nothing if it's still at the bow, or moves half as much under the fingers as there.
- While the fingers leave any pattern a clear margin, some pattern is driven in full.

Working out how much a pattern moves at a place is only tested, against its formula. So is the
way that the ringing follows the drive, fades, and is woken by the mallet and killed by a finger.

**A grain hops only when the shaking beneath it is strong enough.** Each grain has its own
threshold. It's proved that in every step a resting grain takes off if the shaking at its place is
beyond that, and otherwise doesn't change at all, and that no resting grain stirs while no pattern
sounds (`grain.stet`, `herd.stet`). Working out the shaking is only tested, and so is the hop
itself: that it ends, and that hops bring the grains to the still lines.

**Grains on the plate and grains spilled always total those poured.** It's proved that this holds
for every herd, whatever is done to it, and for the tally that's made from one. It's also proved
that a grain counts as spilled exactly when it's off the metal, that shaking and scattering afresh
neither add nor lose a grain, and that shaking never brings a spilled one back.

It's proved too that at most five fingers rest on the gong, and all of them on the metal
(`hands.stet`).

Everything else is only tested. That includes the gestures, the keys, the book, the hints, that
every figure can be drawn, and that the page shows the right tally and the right picture. The tests
check which notes are sent to the speaker, but nobody has listened to them.

## What's simplified

Each pattern is one or two Bessel waves of a round plate, fixed in place and evened out so that
grains stir everywhere off its lines. The pitches are squeezed into three octaves. The bow locks on
to one pattern while its rivals murmur. Grains don't collide, their hops lean toward the quiet, a
new note flings them further, and the edge throws most of them back.

## The code

It's all in site/src.

| Part | Files |
|-|-|
| The gong's rules | `bessel`, `patterns`, `shape`, `rubbing`, `hands`, `gong`, `shaking` |
| The grains' rules | `grain`, `herd`, `tools`, with `point` and `dice` |
| The book's rules | `outline`, `recipes`, `discovery` |
| State and input | `dinner`, `gestures`, `keys`, `collection`, `hint`, `sound`, `speaker` |
| Views | `app`, `stage`, `controls`, `book`, `options`, `help`, `words` |
| Painting | `picture`, `framing` and paint/ |

The page uses Stet's look, icons, dialog, toasts, tooltips and shortcuts. It leaves out
extra/gestures, which merges all the pointers into one pan or zoom, where each pointer here holds its
own bow, finger or jar. It leaves out widgets/tabs too, since the tools change what a press does, and
have no panels.
