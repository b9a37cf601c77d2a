#!/usr/bin/env node
// The gong is painted again after the GPU's process has crashed and restarted.
import { withQuietGong } from "./support/chromium.mjs";

// With these, Chromium keeps its canvases on a software GPU, and so loses them in a crash.
const softwareGpu = [
  "--enable-gpu",
  "--use-gl=angle",
  "--use-angle=swiftshader",
  "--enable-unsafe-swiftshader",
  "--ignore-gpu-blocklist",
  "--enable-gpu-rasterization",
];

await withQuietGong(softwareGpu, async (tab) => {
  const before = await tab.look();
  await tab.run(() => {
    const gong = document.querySelector("#gong");
    window.isRestored = false;
    gong.addEventListener("contextrestored", () => (isRestored = true));
  });

  await tab.crashGpu();

  // The canvases come back one at a time.
  await tab.run(() =>
    waitUntil(() => isRestored && [...pens.values()].every((pen) => !pen.isContextLost())),
  );
  await tab.expectToLookAs(before, "after the graphics restarted");
});
