#!/usr/bin/env node
// Tries every kind of change before the browser's storage has answered.
import assert from "node:assert/strict";
import test from "node:test";
import { setTimeout as sleep } from "node:timers/promises";
import { Phone } from "./helpers/chromium.mjs";

// A step is a control to press, or a field and its text. Each change can follow those before it.
const changes = {
  "a tap": ["Add a stroke to akme.com"],
  "a new spelling": [["New spelling", "ackme"], "Add"],
  "Undo": ["Undo"],
  "a tick": ["Buy acmy.com"],
  "a price": ["Price and owner of akme.com", ["Price a year, in USD", "7"], "Save"],
  "a list price": ["List price of .com", ["Price a year, in USD", "9"], "Save"],
  "a suggestion": [["Most to spend a year, in USD", "50"], "Tick only these"],
  "an owner": ["Price and owner of akme.com", "Already ours", "Save"],
  "a correction": [
    "Price and owner of acmy.com",
    "I mistyped this row",
    ["What they really spelled", "acne"],
    "Correct it",
  ],
  "a new survey": [
    "More",
    "New survey…",
    ["Your domain, spelled correctly", "other"],
    "Start",
    "Clear it",
  ],
};

// Returns false if the page doesn't offer the change.
async function attempt(tab, steps) {
  if (!(await tab.run((label) => !!control(label), steps.flat()[0]))) return false;
  for (const step of steps) await (Array.isArray(step) ? tab.type(...step) : tab.click(step));
  return true;
}

// Runs in the page. Keeps IndexedDB from opening until `letStorageAnswer` is called.
function holdStorage() {
  const released = new Promise((resolve) => (window.letStorageAnswer = resolve));
  const open = indexedDB.open.bind(indexedDB);
  indexedDB.open = (...args) => {
    const request = open(...args);
    const hold = (event) => {
      event.stopImmediatePropagation();
      released.then(() => request.dispatchEvent(new Event("success")));
    };
    request.addEventListener("success", hold, { once: true });
    window.isStorageHeld = true;
    return request;
  };
}

async function openHeld(phone) {
  const tab = await phone.newTab();
  await tab.runBeforeEachLoad(holdStorage);
  await tab.startLoading();
  await tab.until(() => window.isStorageHeld && !!document.querySelector("main"));
  return tab;
}

async function shown(tab) {
  return [await tab.rows(), await tab.texts("button.fee, .amount, .bill")];
}

// Saves a survey, and has its last three listeners taken as a crash takes them. Returns it whole.
async function saveAndCrash(phone) {
  const tab = await phone.open();
  await tab.startOnSample("acme.com");
  for (const spelling of ["akme", "acmy"]) await tab.enter(spelling);
  await attempt(tab, ["List price of .com", ["Price a year, in USD", "5"], "Save"]);
  await sleep(1000);
  const earlier = await tab.run(() => ({ ...localStorage }));
  for (let i = 0; i < 3; i++) await tab.enter("acme");
  await sleep(2000);
  const saved = await shown(tab);
  await tab.run((texts) => void Object.assign(localStorage, texts), earlier);
  await phone.quit();
  return saved;
}

for (const when of ["as the page opens", "once the page offers it"]) {
  test(`after a crash, no change that's tried ${when} harms the saved survey`, async (t) => {
    const phone = new Phone(t);
    const saved = await saveAndCrash(phone);
    const tab = await openHeld(phone);
    if (when === "once the page offers it") await tab.until(() => !!control("Undo"));
    let wasOffered = false;
    for (const steps of Object.values(changes)) if (await attempt(tab, steps)) wasOffered = true;

    await tab.run(() => letStorageAnswer());
    await sleep(1000);
    assert.deepEqual(await shown(await phone.open()), saved);
    if (wasOffered) await tab.until(() => document.body.textContent.includes("wasn’t recorded"));
    assert.deepEqual(await shown(tab), saved);
  });
}

test("work is held while storage doesn't answer, and saved once it does", async (t) => {
  const phone = new Phone(t);
  const tab = await openHeld(phone);
  await tab.startOnSample("acme.com");
  await tab.enter("akme");
  assert.deepEqual(await tab.rows(), ["acme.com 0", "akme.com 1"]);
  assert.equal((await tab.texts(".unsaved")).length, 1);

  await tab.run(() => letStorageAnswer());
  await tab.until(() => !document.querySelector(".unsaved"));
  await tab.click("Add a stroke to acme.com");
  assert.deepEqual(await (await phone.open()).rows(), ["acme.com 1", "akme.com 1"]);
});

// Runs in the page.
function block(stores) {
  const refuse = () => {
    throw new DOMException("Access is denied", "SecurityError");
  };
  for (const store of stores) Object.defineProperty(window, store, { get: refuse });
}

for (const stores of [["indexedDB"], ["indexedDB", "localStorage"]]) {
  test(`the page tallies with ${stores.join(" and ")} blocked`, async (t) => {
    const tab = await new Phone(t).newTab();
    await tab.runBeforeEachLoad(block, stores);
    await tab.load();
    await tab.startOnSample("acme.com");
    await tab.enter("akme");
    await tab.click("Add a stroke to akme.com");
    assert.deepEqual(await tab.rows(), ["acme.com 0", "akme.com 2"]);
    assert.equal((await tab.texts(".unsaved")).length, stores.includes("localStorage") ? 1 : 0);
  });
}
