#!/usr/bin/env node
// The foot on a narrow screen, or with large text. A page test can't set the browser's font size.
import assert from "node:assert/strict";
import test from "node:test";
import { Phone } from "./helpers/chromium.mjs";

async function openAt(phone, width, fontSize) {
  const tab = await phone.newTab({ width, height: 740 });
  await tab.send("Page.setFontSizes", { fontSizes: { standard: fontSize } });
  await tab.load();
  return tab;
}

async function switchHands(tab) {
  for (const label of ["More", "Left-handed"]) await tab.click(label);
}

async function expectAllLettersShow(tab, label, text = "flourandthime") {
  await tab.type(label, text);
  const hidden = await tab.run((it) => control(it).scrollWidth - control(it).clientWidth, label);
  assert.equal(hidden, 0, `"${label}" hides ${hidden} pixels of its text`);
}

async function expectUsableFoot(tab, width) {
  await expectAllLettersShow(tab, "New spelling");
  assert.equal(await tab.run(() => document.documentElement.scrollWidth), width);
  for (const label of ["New spelling", "Add", "Undo", "More"]) {
    const box = await tab.box(label);
    assert.ok(box.left >= 0 && box.right <= width && box.top >= 0 && box.bottom <= 740, label);
    assert.ok(box.width >= 44 && box.height >= 44, label);
  }
}

for (const [width, fontSize] of [[360, 24], [260, 16]]) {
  test(`a spelling shows at ${width} pixels wide, with text of ${fontSize}`, async (t) => {
    const tab = await openAt(new Phone(t), width, fontSize);
    await expectUsableFoot(tab, width);
    await switchHands(tab);
    await expectUsableFoot(tab, width);
  });
}

test("with ordinary text on an ordinary phone, the foot stays short", async (t) => {
  const phone = new Phone(t);
  for (const width of [360, 390]) {
    const tab = await openAt(phone, width, 16);
    await tab.type("New spelling", "flourandthime");
    assert.ok((await tab.run(() => document.querySelector(".foot").offsetHeight)) <= 205);
  }
});

// Runs in the page. Gives the controls that are left behind the foot, with room above them.
function coveredByFoot() {
  const covered = [...document.querySelectorAll(".parts :is(button, input)")].filter((it) => {
    scrollTo(0, 0);
    it.scrollIntoView({ block: "nearest" });
    const foot = document.querySelector(".foot").getBoundingClientRect();
    const { top, bottom } = it.getBoundingClientRect();
    return bottom > foot.top && top >= 1;
  });
  return covered.map((it) => it.ariaLabel ?? it.textContent);
}

// The first is 360 pixels with text of 24, and the layout changes at 22.4 and at 56.
const widthsInEms = [15, 16.25, 18, 20, 22, 22.5, 24, 30, 56];

for (const fontSize of [16, 20, 24, 32]) {
  test(`with text of ${fontSize}, every field shows what's typed, at any width`, async (t) => {
    const phone = new Phone(t);
    for (const width of widthsInEms.map((ems) => ems * fontSize)) {
      const tab = await openAt(phone, width, fontSize);
      await expectUsableFoot(tab, width);
      await switchHands(tab);
      await expectUsableFoot(tab, width);
      assert.deepEqual(await tab.run(coveredByFoot), []);

      await expectAllLettersShow(tab, "Most to spend a year, in USD", "1200.50");
      await tab.click("Price and owner of flourandtime.com");
      await expectAllLettersShow(tab, "Price a year, in USD", "1200.50");
      await tab.click("I mistyped this row");
      await expectAllLettersShow(tab, "What they really spelled");
      for (const label of ["Cancel", "Start your own"]) await tab.click(label);
      await expectAllLettersShow(tab, "Your domain, spelled correctly");
      await tab.send("Page.close");
    }
  });
}
