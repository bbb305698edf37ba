#!/usr/bin/env node
// A window that's busy hears of another's save late, and its own copy of localStorage is as stale.
// Only real windows show that.
import assert from "node:assert/strict";
import { setTimeout as sleep } from "node:timers/promises";
import { settled, withChromium } from "./lib/chromium.mjs";

// Expects the seedlings' journal to have just these of the grower's changes, oldest first.
async function expectChanges(window, expected, story) {
  await window.slideTo("Sun 23:00");
  await window.type(".journal input[type=search]", "Seedlings You");
  const read = () => window.run(() => [...document.querySelectorAll(".journal tbody tr")]
    .map(row => [...row.cells].map(cell => cell.textContent))
    .filter(cells => cells[2] === "You")
    .map(cells => `${cells[0]} ${cells[3].split(".")[0]}`)
    .reverse());
  assert.deepEqual(await settled(read, expected), expected, story);
}

await withChromium(async newProfile => {
  for (const [rate, pause] of [[4, 400], [6, 500]]) {
    const profile = await newProfile();
    const [first, second] = [await profile.open(), await profile.open()];
    await first.press("Seedlings");
    await second.press("Seedlings");
    await second.slideTo("Sun 23:00");
    await second.focus("Jam vent");
    await second.send("Emulation.setCPUThrottlingRate", { rate });

    await first.press("Freeze sensor A");
    await sleep(pause);
    await first.press("Jam vent");
    await sleep(pause);
    await second.pressEnter();
    await second.send("Emulation.setCPUThrottlingRate", { rate: 1 });

    const all = ["Mon 11:00 Sensor A froze", "Mon 11:00 The vent motor jammed", "Sun 23:00 The vent motor jammed"];
    for (const window of [second, first]) await expectChanges(window, all);
    for (const window of [second, first]) {
      await window.load();
      await expectChanges(window, all);
    }

    await profile.close();
  }
});
