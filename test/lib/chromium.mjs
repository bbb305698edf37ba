// Drives the built site in Chromium, for what Stet's page tests can't set up: windows that run side
// by side, a slow processor, forced colors, full local storage and a browser that refuses IndexedDB.
import { spawn } from "node:child_process";
import { once } from "node:events";
import { mkdtempSync, readFileSync, rmSync } from "node:fs";
import { createServer } from "node:http";
import { tmpdir } from "node:os";
import { extname, join } from "node:path";
import { setTimeout as sleep } from "node:timers/promises";

const types = { ".html": "text/html", ".js": "text/javascript", ".css": "text/css" };
const days = ["Mon", "Tue", "Wed", "Thu", "Fri", "Sat", "Sun"];

export const minuteOf = stamp =>
  days.indexOf(stamp.slice(0, 3)) * 1440 + Number(stamp.slice(4, 6)) * 60 + Number(stamp.slice(7));

// Gives `read`'s answer once it's the expected one, or else its last, after 20 seconds.
export async function settled(read, expected) {
  for (const deadline = Date.now() + 20_000; ; await sleep(50)) {
    const found = await read();
    if (JSON.stringify(found) === JSON.stringify(expected) || Date.now() > deadline) return found;
  }
}

// `check` is given a function that makes a fresh profile, whose windows share their storage.
export async function withChromium(check) {
  const server = createServer((request, response) => {
    if (request.url === "/hold") return server.emit("hold", response);
    const path = request.url === "/" ? "/index.html" : request.url;
    try {
      const body = readFileSync(join(process.env.SITE, path));
      response.writeHead(200, { "content-type": types[extname(path)] ?? "text/plain" }).end(body);
    } catch {
      response.writeHead(404).end();
    }
  }).listen(0, "127.0.0.1");
  await once(server, "listening");

  const folder = mkdtempSync(join(tmpdir(), "greenhouse-"));
  const chromium = spawn(
    process.env.CHROME_PATH ?? "chromium",
    ["--headless", "--no-sandbox", "--remote-debugging-pipe", `--user-data-dir=${folder}`],
    { stdio: ["ignore", "ignore", "ignore", "pipe", "pipe"] },
  );
  const send = connect(chromium.stdio[3], chromium.stdio[4]);

  async function newProfile() {
    const { browserContextId } = await send("Target.createBrowserContext");
    return {
      close: () => send("Target.disposeBrowserContext", { browserContextId }),
      async open() {
        const target = { url: "about:blank", browserContextId, newWindow: true };
        const { targetId } = await send("Target.createTarget", target);
        const { sessionId } = await send("Target.attachToTarget", { targetId, flatten: true });
        const window = new Window((method, params) => send(method, params, sessionId), server);
        await window.resize(1366, 1200);
        await window.load();
        return window;
      },
    };
  }

  try {
    await check(newProfile);
  } finally {
    server.close();
    send("Browser.close");
    await once(chromium, "exit");
    rmSync(folder, { recursive: true, force: true, maxRetries: 10 });
  }
}

// The DevTools protocol, whose messages are JSON that ends in a zero byte.
function connect(input, output) {
  const waiting = new Map();
  let lastId = 0, unread = "";
  output.setEncoding("utf8").on("data", text => {
    const messages = (unread + text).split("\0");
    unread = messages.pop();
    for (const message of messages.map(one => JSON.parse(one))) waiting.get(message.id)?.(message);
  });

  return (method, params = {}, sessionId) => new Promise((resolve, reject) => {
    waiting.set(++lastId, ({ result, error }) => error ? reject(new Error(error.message)) : resolve(result));
    input.write(JSON.stringify({ id: lastId, method, params, sessionId }) + "\0");
  });
}

class Window {
  constructor(send, server) { Object.assign(this, { send, server }); }

  // Runs a function in the page. It can't see the variables around it, so pass them as arguments.
  async run(code, ...args) {
    const expression = `(${code})(...${JSON.stringify(args)})`;
    const { result, exceptionDetails } =
      await this.send("Runtime.evaluate", { expression, awaitPromise: true, returnByValue: true });
    if (exceptionDetails) throw new Error(result.description);
    return result.value;
  }

  // Waits until the page would let its window close without asking, and then goes elsewhere.
  async leave() {
    await settled(() => this.run(() => dispatchEvent(new Event("beforeunload", { cancelable: true }))), true);
    await this.send("Page.navigate", { url: "about:blank" });
  }

  async load() {
    await this.leave();
    await this.send("Page.navigate", { url: `http://127.0.0.1:${this.server.address().port}/` });
    await settled(() => this.run(() => document.querySelector(".clock") !== null), true);
  }

  resize(width, height) {
    const screen = { width, height, deviceScaleFactor: 1, mobile: false };
    return this.send("Emulation.setDeviceMetricsOverride", screen);
  }

  type(selector, text) {
    return this.run((selector, text) => {
      const field = document.querySelector(selector);
      field.value = text;
      field.dispatchEvent(new Event("input", { bubbles: true }));
    }, selector, text);
  }

  slideTo(stamp) { return this.type(".timeline input", minuteOf(stamp)); }

  // Gives the focus to the last button whose label starts so.
  focus(label) {
    return this.run(label => [...document.querySelectorAll("button")]
      .findLast(one => (one.ariaLabel ?? one.textContent).startsWith(label))
      .focus(), label);
  }

  // This is real input, which a busy window takes before its other work.
  pressEnter() {
    return Promise.all(["keyDown", "keyUp"].map(type =>
      this.send("Input.dispatchKeyEvent", { type, key: "Enter", text: "\r", windowsVirtualKeyCode: 13 })));
  }

  async press(label) {
    await this.focus(label);
    await this.pressEnter();
  }

  // Keeps the window too busy to hear anything while `meanwhile` runs, and then presses the button.
  async pressAfter(label, meanwhile) {
    await this.focus(label);
    const held = once(this.server, "hold");
    const pressed = this.run(() => {
      const request = new XMLHttpRequest();
      request.open("GET", "/hold", false);
      request.send();
      document.activeElement.click();
    });

    const [response] = await held;
    await meanwhile().finally(() => response.end());
    await pressed;
  }
}
