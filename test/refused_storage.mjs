#!/usr/bin/env node
// A browser may refuse to open IndexedDB, where the grower's changes are kept. A page test can't
// set that up.
import assert from "node:assert/strict";
import { settled, withChromium } from "./lib/chromium.mjs";

const unread = "Your saved week couldn't be read, so this is a fresh one, without your changes.";
const unsaved = "Your changes couldn't be saved on this device.";

async function expectWarnings(window, expected) {
  const read = () => window.run(() => [...document.querySelectorAll(".toast, #notices > *")]
    .map(one => one.textContent.replace(/\s*(×|Dismiss)$/, ""))
    .sort());
  assert.deepEqual(await settled(read, expected.toSorted()), expected.toSorted());
}

await withChromium(async newProfile => {
  const window = await (await newProfile()).open();
  await window.send("Page.enable");
  await window.send("Page.addScriptToEvaluateOnNewDocument", {
    source: `IDBFactory.prototype.open = () => { throw new DOMException("Access is denied.", "SecurityError"); };`,
  });

  await window.load();
  await expectWarnings(window, [unread]);
  await window.press("Jam vent");
  await expectWarnings(window, [unread, unsaved]);
  assert.match(await window.run(() => document.querySelector(".device-vents .why").textContent), /^The motor is jammed/);
});
