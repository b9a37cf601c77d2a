#!/usr/bin/env node
// Whichever canvases the browser wipes, and in whichever order it restores them, the table is soon
// as it was. This finds the canvases for itself, so it covers any that the page comes to keep.
import { withQuietGong } from "./support/chromium.mjs";

// This runs in the page. Whatever is painted on a lost canvas is gone when it's restored.
async function wipe(numbers) {
  const lost = numbers.map((number) => kept[number]);
  for (const event of ["contextlost", "contextrestored"]) {
    for (const canvas of lost) {
      pens.get(canvas).reset();
      canvas.dispatchEvent(new Event(event));
      await waitFrames(2);
    }
  }
}

await withQuietGong([], async (tab) => {
  // The shaking has a canvas of its own.
  await tab.run(() => document.querySelectorAll("[role=switch]")[1].click());

  // A resize paints the gong afresh, and mustn't leave that painting unwatched.
  for (const width of [1100, 500]) {
    await tab.resize(width, 700);
    const count = await tab.run(() => (window.kept = [...pens.keys()]).length);
    const before = await tab.look();
    const all = [...Array(count).keys()];
    for (const numbers of [...all.map((number) => [number]), all, all.toReversed()]) {
      await tab.run(wipe, numbers);
      await tab.expectToLookAs(before, `after canvases ${numbers} were wiped at width ${width}`);
    }
  }
});
