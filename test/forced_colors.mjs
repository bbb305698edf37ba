#!/usr/bin/env node
// A high contrast theme takes away backgrounds, and with them whatever is drawn as one.
import assert from "node:assert/strict";
import { minuteOf, settled, withChromium } from "./lib/chromium.mjs";

function setColors(window, scheme, forced) {
  const features = [{ name: "prefers-color-scheme", value: scheme }, { name: "forced-colors", value: forced }];
  return window.send("Emulation.setEmulatedMedia", { features });
}

// For each time and distance from the timeline's top, whether a picture of the page has something
// there that stands out from the page's background by 3 to 1.
async function timelineShows(window, places) {
  const { data } = await window.send("Page.captureScreenshot");
  return window.run(async (data, places) => {
    const picture = await createImageBitmap(new Blob([Uint8Array.from(atob(data), one => one.charCodeAt(0))]));
    const pen = new OffscreenCanvas(picture.width, picture.height).getContext("2d");
    pen.drawImage(picture, 0, 0);
    const luminance = (x, y) => {
      const [red, green, blue] = [...pen.getImageData(x, y, 1, 1).data].map(one => (one / 255) ** 2.2);
      return 0.2126 * red + 0.7152 * green + 0.0722 * blue + 0.05;
    };

    const box = document.querySelector(".timeline").getBoundingClientRect();
    return places.map(([share, down]) => {
      const ratio = luminance(box.x + 1 + share * (box.width - 2), box.y + down) / luminance(0, 0);
      return Math.max(ratio, 1 / ratio) >= 3;
    });
  }, data, places.map(([stamp, down]) => [minuteOf(stamp) / minuteOf("Sun 23:59"), down]));
}

// The parts of the page that have no words, and show only by a background that differs from the page's.
function paintedShapes(window) {
  return window.run(() => {
    const opaque = color => color.replace(/^rgba(.*),.*/, "rgb$1)");
    const isPlain = color => color.endsWith(", 0)") && color.startsWith("rgba")
      || opaque(color) === getComputedStyle(document.body).backgroundColor;
    const names = new Set();
    for (const element of document.querySelectorAll(".desk :not(button, input, select, svg, svg *)")) {
      const words = [...element.childNodes].filter(child => !child.classList?.contains("sr-only"));
      for (const part of ["", "::before", "::after"]) {
        const style = getComputedStyle(element, part);
        const isShape = part ? style.content === '""' : words.every(child => child.textContent === "");
        const isPainted = style.backgroundImage.includes("gradient") || !isPlain(style.backgroundColor);
        if (isShape && isPainted && element.checkVisibility()) names.add(`${element.className}${part}`);
      }
    }

    return [...names].sort();
  });
}

await withChromium(async newProfile => {
  const window = await (await newProfile()).open();
  await window.slideTo("Sat 18:27");
  for (const scheme of ["light", "dark"]) {
    await setColors(window, scheme, "none");
    const shapes = await paintedShapes(window);
    assert(shapes.includes("mark"));
    await setColors(window, scheme, "active");
    const kept = await paintedShapes(window);
    assert.deepEqual(shapes.filter(shape => !kept.includes(shape)), []);

    const needle = [["Sat 18:27", 9], ["Sat 18:27", 32]];
    const marks = [["Mon 16:00", 4], ["Wed 09:00", 4], ["Thu 14:30", 4], ["Sat 14:30", 4]];
    const gaps = [["Mon 09:00", 4], ["Tue 12:00", 4], ["Fri 12:00", 4], ["Sat 21:00", 4], ["Sat 21:00", 32]];
    for (const [name, places, shows] of [["needle", needle, true], ["marks", marks, true], ["gaps", gaps, false]]) {
      const expected = { scheme, [name]: places.map(() => shows) };
      const read = async () => ({ scheme, [name]: await timelineShows(window, places) });
      assert.deepEqual(await settled(read, expected), expected);
    }
  }
});
