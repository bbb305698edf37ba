#!/usr/bin/env node
// A window that's busy hears of another's save late, and its own copy of localStorage is as stale.
// Only real windows show that.
import assert from "node:assert/strict";
import { setTimeout as sleep } from "node:timers/promises";
import { minuteOf, settled, withChromium } from "./lib/chromium.mjs";

// Expects the journal to have just these of the grower's changes, oldest first.
async function expectChanges(window, expected) {
  await window.slideTo("Sun 23:00");
  await window.type(".journal input[type=search]", "You");
  const read = () => window.run(() => [...document.querySelectorAll(".journal tbody tr")]
    .map(row => [...row.cells].map(cell => cell.textContent))
    .filter(cells => cells[2] === "You")
    .map(cells => `${cells[0]} ${cells[3].split(".")[0]}`)
    .reverse());
  assert.deepEqual(await settled(read, expected), expected);
}

async function slowWindowKeepsBoth(newProfile) {
  for (const [rate, pause] of [[4, 400], [6, 500]]) {
    const profile = await newProfile();
    const [first, second] = [await profile.open(), await profile.open()];
    await first.press("Seedlings");
    await second.press("Seedlings");
    await second.slideTo("Sun 23:00");
    await second.focus("Jam vent");
    await second.send("Emulation.setCPUThrottlingRate", { rate });

    await first.press("Freeze sensor A");
    await sleep(pause);
    await first.press("Jam vent");
    await sleep(pause);
    await second.pressEnter();
    await second.send("Emulation.setCPUThrottlingRate", { rate: 1 });

    const all = ["Mon 11:00 Sensor A froze", "Mon 11:00 The vent motor jammed", "Sun 23:00 The vent motor jammed"];
    for (const window of [second, first]) await expectChanges(window, all);
    for (const window of [second, first]) {
      await window.load();
      await expectChanges(window, all);
    }

    await profile.close();
  }
}

// Each way to save: when it's done, its buttons, and what the journal then has.
const ways = [
  ["Mon 11:45", ["Freeze sensor A"], "Mon 11:45 Sensor A froze"],
  ["Mon 12:00", ["Freeze sensor A"], "Mon 12:00 Sensor A froze"],
  ["Sun 12:00", ["Override heat", "Start override"], "Sun 12:00 Heat overridden to 100% until Sun 13:00"],
  ["Tue 12:00", ["Change limits", "Set limits"], "Tue 12:00 The alarm limits were set to 14 and 29 °C"],
  ["Wed 03:00", ["Acknowledge Cucumbers"], "Wed 03:00 The sensor alarm was acknowledged"],
  ["Mon 11:00", ["Jam a vent before the frost"], "Mon 15:00 The vent motor jammed"],
  ["Mon 11:00", ["Start over"]],
];

// However a window saves, it keeps what it hasn't heard of, even if the other has gone by then.
async function noSaveErasesAnother(newProfile) {
  for (const [stamp, buttons, entry] of ways) {
    const profile = await newProfile();
    const [first, busy] = [await profile.open(), await profile.open()];
    const expected = [
      "Mon 12:00 The vent motor jammed",
      "Mon 12:00 The alarm limits were set to 14 and 29 °C",
      ...entry ? [entry] : [],
      "Mon 12:00 The sensor alarm was acknowledged",
    ];

    await busy.slideTo(stamp);
    for (const label of buttons.slice(0, -1)) await busy.press(label);
    await busy.pressAfter(buttons.at(-1), async () => {
      await first.slideTo("Mon 12:00");
      for (const label of ["Jam vent", "Change limits", "Set limits", "Acknowledge"]) await first.press(label);
      await first.leave();
    });

    const inOrder = expected.toSorted((one, other) => minuteOf(one.slice(0, 9)) - minuteOf(other.slice(0, 9)));
    await expectChanges(busy, inOrder);
    await busy.load();
    await expectChanges(busy, inOrder);
    await profile.close();
  }
}

// Nor does it bring back what the grower agreed to lose.
async function noSaveUndoesAFreshStart(newProfile) {
  const profile = await newProfile();
  const [first, busy] = [await profile.open(), await profile.open()];
  await first.press("Jam vent");
  await expectChanges(busy, ["Mon 11:00 The vent motor jammed"]);
  await busy.pressAfter("Freeze sensor A", async () => {
    await first.press("Start over");
    await first.press("Start fresh");
  });

  for (const window of [first, busy]) await expectChanges(window, ["Sun 23:00 Sensor A froze"]);
  await profile.close();
}

// The save is read just after the page loads, which mustn't lose the grower's place on it.
async function reloadKeepsItsPlace(newProfile) {
  const window = await (await newProfile()).open();
  await window.run(() => scrollTo(0, 400));
  await window.run(() => { document.querySelector(".clock").remove(); location.reload(); });
  const read = () => window.run(() => document.querySelector(".clock") && scrollY).catch(() => "loading");
  assert.equal(await settled(read, 400), 400);
}

await Promise.all([reloadKeepsItsPlace, slowWindowKeepsBoth, noSaveErasesAnother, noSaveUndoesAFreshStart].map(withChromium));
