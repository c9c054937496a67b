#!/usr/bin/env node
// Kills the browser, and taps just as the page opens again.
import assert from "node:assert/strict";
import test from "node:test";
import { setTimeout as sleep } from "node:timers/promises";
import { Phone } from "./helpers/chromium.mjs";

async function startWithAkme(phone) {
  const tab = await phone.open();
  await tab.startOnSample("acme.com");
  await tab.enter("akme");
  return tab;
}

async function tapTenAndCrash(phone, tab, pause) {
  for (let i = 0; i < 10; i++) await tab.click("Add a stroke to acme.com");
  await sleep(pause);
  await phone.kill();
}

// Runs in the page. Lets only the first click on a row through.
function allowOneTap() {
  const filter = (event) => {
    if (!window.hasTapped && event.target.closest("button.tally")) window.hasTapped = true;
    else event.stopImmediatePropagation();
  };
  addEventListener("click", filter, true);
}

// Runs in the page.
function clickSecondRowOnceDrawn() {
  new MutationObserver(() => document.querySelectorAll("button.tally")[1]?.click())
    .observe(document, { subtree: true, childList: true });
}

async function tapAsItOpens(phone, { touchAt, slowdown = 1 }) {
  const tab = await phone.newTab();
  await tab.send("Emulation.setCPUThrottlingRate", { rate: slowdown });
  await tab.runBeforeEachLoad(allowOneTap);
  if (!touchAt) await tab.runBeforeEachLoad(clickSecondRowOnceDrawn);
  await tab.startLoading();
  const touching = touchAt && setInterval(() => tab.touch(touchAt).catch(() => {}), 20);
  await tab.until(() => window.hasTapped).finally(() => clearInterval(touching));
  await tab.until(() => !document.querySelector(".unsaved"));
  await sleep(1000);

  // On a busy machine storage may be overdue, and the tap is then refused.
  const isRefused = (await tab.texts(".toast")).some((text) => text.includes("wasn’t recorded"));
  const expected = ["acme.com 10", isRefused ? "akme.com 1" : "akme.com 2"];
  assert.deepEqual(await tab.rows(), expected);
  assert.deepEqual(await (await phone.open()).rows(), expected);
}

for (const how of ["touch", "script's click"]) {
  for (const slowdown of [1, 6]) {
    test(`a ${how} after a crash loses nobody, at 1/${slowdown} speed`, async (t) => {
      const phone = new Phone(t);
      const { x, y } = await (await startWithAkme(phone)).box("Add a stroke to akme.com");
      await phone.quit();
      await tapTenAndCrash(phone, await phone.open(), 2000);
      await tapAsItOpens(phone, { touchAt: how === "touch" && { x: x + 40, y: y + 20 }, slowdown });
    });
  }
}

test("a survey that was started on a first visit outlasts a crash and an early tap", async (t) => {
  const phone = new Phone(t);
  await tapTenAndCrash(phone, await startWithAkme(phone), 1000);
  await tapAsItOpens(phone, {});
});
