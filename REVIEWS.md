# Reviews

Bugs 1 to 6 below have since been fixed, and pressing harder no longer costs a mark. The owner settled
bug 7 and the other questions as they were, and README.md gives those limits.

## 2027-01-09, after slow motion (757ee5f)

I read the rules, the claims and the page's code, and played the page in Chromium from tests that
aren't committed. These were fine: T after using eleven of the controls, two tabs earning figures at
once, full storage, a book that's cut short, a minute in a hidden tab, 150 random steps, all 15,090
grains under a roll with slow motion flipping, and four sizes of screen. The tally always added up.

I also ran the gong's rules outside the page. In slow motion, nothing got the bun or the pie stuck
without a jar: I tried 130 chords, creeping from each figure at light pressures, and chains of
figures. From 2,000 scattered grains of salt, every figure was drawn in the time that README.md allows.

### Bugs, worst first

Each was seen in Chromium, at 20 frames a second unless it says otherwise. Places are in the gong's
radii, with y down. "A quiet page" is a first visit with less motion asked for. "The Starfish heap"
is a quiet page after these steps: clear away, pour 2,400 poppy seeds at (0.3, 0.2), press "Roll the
mallet", choose Starfish, and rest fingers at (-0.31, 0.09), (0.27, -0.17) and (-0.23, -0.69). Its
times count from the last finger, which meets the hint.

**1. Waffle goes in the book while the grains draw a Hot cross bun.**

- Input: on a quiet page, set the pressure to 100% and rub at 3 o'clock for 5.5 seconds. Set the
  pressure to 5%, and wait a second. Rest a finger at (-0.52, 0.08), and rub at half past 12.
- Right answer: the book has just the bun. The grains lie in a plain cross, with a few strays
  sprinkled evenly round it, and nobody could see a waffle in them.
- What it did: "Waffle is in your book.", and "2 of 20 drawn", with the cross still on the gong. The
  book has no way to take a figure out.
- It's rare. Rubs of 5.2 to 6.2 seconds did it, and those of 5 and 7 didn't. At 60 frames a second,
  4 seconds did it and 4.5 didn't. Outside the page, the bun's grains passed for Ravioli too, and no
  other figure passed for another.

**2. Taking over doesn't call off the knocks or the scattering, if things are soon put back.**

- Input: the Starfish heap, with slow motion turned on before the roll. Press "Stop the roll" at 3.5
  seconds, when the hint has gone, and "Roll the mallet" at 5.5.
- Right answer: the grains are left alone. README.md says "Stopping or moving the roll calls that
  off too", and a scattering can't be undone.
- What it did: it scattered every grain at 12 seconds. With the roll restarted at 6.5 seconds
  instead, it scattered nothing.
- The same at full speed: on a quiet page, set up the Hot cross bun, lift the bow at 1 second, and
  rub again at 5. The gong is knocked at 6. It's knocked too after "Clear away" at 2 seconds and
  "Scatter afresh" at 5. README.md says that changing the bow and clearing away both call this off.

**3. A short spell of slow motion doesn't stop the knocks.**

- Input: the Starfish heap. Press T at 0.5 seconds, and again at 2.5.
- Right answer: no knocks. README.md says of slow motion that "once it has been on", there are none
  at 80% or more.
- What it did: it knocked at 6 and 9 seconds.
- It can hit a herd that's still running. Clear away, pour 2,400 of salt in the middle, set up the
  bun, and have slow motion on from 0.2 to 2.8 seconds. It's knocked at 6, and is in the book at 8.5.
  With slow motion on until 3.2, there's no knock, and it's in the book at 6.5.

**4. Below 80%, the wait for a knock doesn't follow a flip.**

- Input: the Starfish heap at 75%, with slow motion on from the start. Turn it off at 0.2 seconds.
- Right answer: the first knock comes at about 6 seconds. README.md makes the waits four times as
  long only in slow motion, and says that a flip takes effect in the next frame.
- What it did: the first knock came at 15 seconds. Turning slow motion on at 0.2 seconds also gave
  15, where about 23 is right.

### For the owner to decide

README.md allows each of these, but a guest could mind.

- **A rolling hint can say "Watch them run" for a mark that doesn't come.** Start the bun's roll, show
  its ring, set 50%, and rest fingers at (0.5, 0.404) and in the ring. The hint is met, and the caption
  doesn't say to press harder. After three knocks, a scattering and a minute in all, there's no mark.
  Should the page say to press harder there?
- **One peppercorn counts as a heap.** In slow motion, start the bun's roll, pour one peppercorn, and
  rest a finger in the ring. Three seconds later, the stampede that the guest slowed down to watch is
  scattered afresh. Should so small a pour count?
- **A slow device misses the 20 seconds.** At 10 frames a second, the bun that's set up on a quiet page
  is knocked three times and scattered while it's still running, and takes 20.8 seconds. In slow motion
  it takes 21.6. Should the waits allow for frames that are lost?

## 2027-01-09, a second look (1370646)

The review above played the page from tests, and mostly tried the hints' timing. So I played the
released site in Chromium in real time, and tried what a browser can do to it. These were fine:

- The book: going back to a cached page or waking a frozen tab after another tab had saved, earning a
  figure after the site's data was cleared, restarting the browser, and blocked storage.
- The sound, measured at the output: two rubs had their captions' pitches, and slow motion didn't
  shift the one that I tried. 25 quick blows didn't clip, and it was silent when hidden or turned off.
- All twenty marks in turn, in slow motion at 100%, from 2,720 poppy seeds. The slowest took 9 seconds.
- Turning a phone during a held roll, Caps Lock, Enter held on an empty jar, and a two-minute roll.
  The tally always added up.
- With a hint open, every button could be scrolled to on 17 screens, from 320×256 to 2560×1300.

### Bugs, worst first

Places and "a quiet page" are as above, and the numbers go on from there.

**5. A heap and an even sprinkling earn figures and marks, with nothing drawn.**

- Input: on a quiet page, clear away, hold the salt over the middle for a second (1,200 grains), and
  scatter afresh. Hold the poppy seeds over the middle for 4 seconds (6,400). Rub at 3 o'clock.
- Right answer: the book stays empty until the grains draw a cross. They're one round heap, with salt
  spread evenly over the rest of the gong.
- What it did: "Hot cross bun is in your book." after 0.3 seconds, with no line to be seen. It did so
  in all four tries, which were at 80% at both speeds, and at 5%.
- At 5%, where the grains lie still, a roll at (-0.12, -0.8) with a finger at (-0.52, -0.4) earned the
  bun's mark. With the bow and the finger placed by hand where their hints put them, the same grains
  then passed for Sliced pie, Pretzel, Lemon slice, Waffle, Apple core and Squash blossom. That made
  "7 of 20 drawn, 1 rolled", and the book has no way to take them out.
- It's akin to bug 1, but needs no timing, no light pressure and no earlier figure.

**6. The gong vanishes when the browser's graphics restart, and doesn't come back.**

- Input: open the page in a Chromium that draws its canvases on the GPU, and restart the GPU's process,
  as a driver's crash would. I used a software GPU (`--enable-gpu --use-gl=angle --use-angle=swiftshader
  --enable-unsafe-swiftshader --ignore-gpu-blocklist --enable-gpu-rasterization`), and DevTools'
  `Browser.crashGpuProcess`. I had no real GPU to try.
- Right answer: the gong is painted again once the browser restores the canvas, as the grains are.
- What it did: in both tries the grains and the bow came back on bare cloth, with no brass, rim or
  notches. The gong was still missing after a minute, after clearing away and scattering, and from a
  saved picture. Resizing the window brought it back.

**7. A figure's tooltip covers "Roll it", and takes its press.** This one is small.

- Input: at 1366×650, choose Sunflower, and move the mouse away. Rest it on Sunflower again for a
  second, move it straight down to the middle of "Roll it", and click.
- Right answer: the hint turns to "Roll it". The roll's ticket asks that every button of a rolling
  hint can be read and pressed at this size.
- What it did: the tooltip "Sunflower" stayed over the tab, and the hint stayed on "Rub it". Going to
  the tab straight after choosing the figure works.

### For the owner to decide

README.md allows each of these, but a guest could mind.

- **Pressing harder can make the roll softer, and cost the mark.** On a quiet page, clear away, pour
  2,400 of salt in the middle, start the bun's roll, and show its ring. Rest fingers at (0.5, 0.404)
  and in the ring, and turn on slow motion. Left alone, it has the mark in 14 seconds. But raise the
  pressure to 100% at 5 seconds, and the urging ends: the bun's level falls from 0.8 to 0.5, there's
  no mark 90 seconds later, and nothing says why. Should more pressure keep the urging?
- **The keyboard's focus goes behind an open hint.** At 1366×650, choose the bun with Enter, and tab on
  through the book. The last four figures stay mostly or wholly under the hint, and their tooltips lie
  over its words. Should the page scroll them clear?
