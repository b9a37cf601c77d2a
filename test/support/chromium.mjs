// Opens the built site in Chromium, for the tests that need more of it than a page test can reach.
import assert from "node:assert/strict";
import { spawn } from "node:child_process";
import { once } from "node:events";
import { mkdtemp, readFile, rm } from "node:fs/promises";
import { createServer } from "node:http";
import { tmpdir } from "node:os";
import { extname, join } from "node:path";

const types = {
  ".css": "text/css",
  ".html": "text/html",
  ".js": "text/javascript",
  ".svg": "image/svg+xml",
};

function serveSite() {
  return createServer(async (request, response) => {
    const path = request.url === "/" ? "/index.html" : request.url;
    const body = await readFile(join(process.env.SITE, path)).catch(() => null);
    response.writeHead(body ? 200 : 404, { "content-type": types[extname(path)] ?? "" }).end(body);
  }).listen(0, "127.0.0.1");
}

// Returns a function that sends one of DevTools' commands, and gives its result.
function connect(chromium) {
  const waiting = [];
  let unread = "";
  chromium.stdio[4].setEncoding("utf8").on("data", (text) => {
    const messages = (unread + text).split("\0");
    unread = messages.pop();
    for (const reply of messages.map((message) => JSON.parse(message))) waiting[reply.id]?.(reply);
  });

  return async (method, params = {}, sessionId) => {
    const reply = await new Promise((resolve) => {
      const id = waiting.push(resolve) - 1;
      chromium.stdio[3].write(JSON.stringify({ id, method, params, sessionId }) + "\0");
    });
    assert.ifError(reply.error);
    return reply.result;
  };
}

// This runs in the page, before its own code. `pens` has each canvas that the page has painted on.
function addHelpers() {
  window.pens = new Map();
  for (const { prototype } of [HTMLCanvasElement, OffscreenCanvas]) {
    const { getContext } = prototype;
    prototype.getContext = function (...given) {
      pens.set(this, getContext.apply(this, given));
      return pens.get(this);
    };
  }

  window.waitFrames = async (count) => {
    for (let i = 0; i < count; i++) await new Promise(requestAnimationFrame);
  };

  window.waitUntil = async (condition) => {
    while (!condition()) await waitFrames(1);
  };

  window.savePicture = async () => {
    const kept = new Map(pens);
    const file = await new Promise((resolve) => {
      URL.createObjectURL = (blob) => (resolve(blob), "data:,");
      [...document.querySelectorAll("button")]
        .find((button) => button.textContent === "Save a picture")
        .click();
    });

    // The page has no more use for the picture's own canvas.
    pens = kept;
    return new Uint8Array(await file.arrayBuffer()).join();
  };
}

// Runs `steps` on a silent gong whose grains are at rest. `flags` are for Chromium.
export async function withQuietGong(flags, steps) {
  const server = serveSite();
  const profile = await mkdtemp(join(tmpdir(), "gong-"));
  const chromium = spawn(
    process.env.CHROME_PATH ?? "chromium",
    [
      "--headless",
      "--remote-debugging-pipe",
      "--disable-background-networking",
      "--force-prefers-reduced-motion",
      `--user-data-dir=${profile}`,
      // Chromium has no sandbox for root.
      ...(process.getuid() === 0 ? ["--no-sandbox"] : []),
      ...flags,
    ],
    { stdio: ["ignore", "ignore", "ignore", "pipe", "pipe"], timeout: 300_000 },
  );
  const closed = once(chromium, "close");
  const send = connect(chromium);
  try {
    await Promise.race([
      openTab(send, server).then(steps),
      closed.then(() => assert.fail("Chromium ended, or ran out of time")),
    ]);
  } finally {
    send("Browser.close");
    await closed;
    server.close();
    await rm(profile, { recursive: true, maxRetries: 10 });
  }
}

async function openTab(send, server) {
  await send("Browser.setDownloadBehavior", { behavior: "deny" });
  const { targetId } = await send("Target.createTarget", { url: "about:blank" });
  const { sessionId } = await send("Target.attachToTarget", { targetId, flatten: true });
  const tab = {
    crashGpu: () => send("Browser.crashGpuProcess"),

    // Calls a function in the page.
    async run(code, ...given) {
      const expression = `(${code})(...${JSON.stringify(given)})`;
      const options = { expression, awaitPromise: true, returnByValue: true };
      const { result, exceptionDetails } = await send("Runtime.evaluate", options, sessionId);
      assert.ifError(exceptionDetails?.exception.description);
      return result.value;
    },

    async resize(width, height) {
      const screen = { width, height, deviceScaleFactor: 1, mobile: false };
      await send("Emulation.setDeviceMetricsOverride", screen, sessionId);
      await tab.run(() => waitFrames(3));
    },

    // All that the guest can see of the table.
    look: () =>
      tab.run(async () => {
        await waitFrames(3);
        return {
          canvas: document.querySelector("#gong").toDataURL(),
          "saved picture": await savePicture(),
          tally: document.querySelector(".tally").textContent,
        };
      }),

    async expectToLookAs(before, when) {
      for (const [part, seen] of Object.entries(await tab.look())) {
        assert(seen === before[part], `the ${part} isn't as it was, ${when}`);
      }
    },
  };

  await send("Page.enable", {}, sessionId);
  await send("Page.addScriptToEvaluateOnNewDocument", { source: `(${addHelpers})()` }, sessionId);
  await send("Page.navigate", { url: `http://127.0.0.1:${server.address().port}/` }, sessionId);
  await tab.run(() => waitUntil(() => pens.has(document.querySelector("#gong"))));
  await tab.resize(1100, 700);
  return tab;
}
