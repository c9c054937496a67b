#!/usr/bin/env node
// Freezes a tab with a slip open, as a phone may, while another tab starts again.
import assert from "node:assert/strict";
import test from "node:test";
import { Phone } from "./helpers/chromium.mjs";

for (const [site, code, fee] of [
  ["acme.com", "INR", "₹900"],
  ["akmee.com", "USD", "$900"],
  ["acme.com", "USD", "$900"],
]) {
  test(`a frozen tab's slip doesn't save into a new survey of ${site} in ${code}`, async (t) => {
    const phone = new Phone(t);
    const one = await phone.open();
    await one.startOnSample("acme.com");
    await one.enter("akme");
    await one.click("Price and owner of akme.com");
    await one.type("Price a year, in USD", "99");
    await one.click("Already ours");
    await one.send("Page.setWebLifecycleState", { state: "frozen" });

    const other = await phone.open();
    await other.click("More");
    await other.click("New survey…");
    await other.type("Your domain, spelled correctly", site);
    await other.run((currency) => {
      const menu = document.querySelector("select");
      menu.value = currency;
      menu.dispatchEvent(new Event("input", { bubbles: true }));
      menu.dispatchEvent(new Event("change", { bubbles: true }));
    }, code.toLowerCase());
    for (const label of ["Start", "Clear it"]) await other.click(label);
    await other.until(() => !control("Start"));
    await other.enter("akme");
    await other.click("Price and owner of akme.com");
    await other.type(`Price a year, in ${code}`, "900");
    await other.click("Save");

    await one.send("Page.setWebLifecycleState", { state: "active" });
    await one.run(() => control("Save")?.click());
    for (const tab of [one, other, await phone.open()]) {
      await tab.until((fee) => control("Price and owner of akme.com")?.textContent === fee, fee);
    }
  });
}
