#!/usr/bin/env node
// Local storage can be full while there's still room for a change, which is kept in IndexedDB. A
// page test can only fill both at once.
import assert from "node:assert/strict";
import { settled, withChromium } from "./lib/chromium.mjs";

async function aChangeEndsTheWarning(newProfile) {
  // The room is taken up by something else, or by the old save itself.
  for (const fullKey of ["other", "greenhouse"]) {
    const window = await (await newProfile()).open();
    const warnings = () => window.run(() => document.querySelectorAll(".toast, #notices > *").length);
    await window.run(key => {
      localStorage.greenhouse = "nonsense";
      for (let size = 1 << 22; size >= 1; size /= 2) {
        try { localStorage[key] = (localStorage[key] ?? "") + "x".repeat(size); } catch {}
      }
    }, fullKey);

    await window.load();
    assert.equal(await settled(warnings, 1), 1);
    await window.press("Jam vent");
    await window.load();
    await window.focus("Free vent");
    assert.equal(await warnings(), 0);
  }
}

await withChromium(aChangeEndsTheWarning);
