// Drives the built site in a real Chromium, for what a page test can't do, such as killing it.
import { spawn } from "node:child_process";
import { once } from "node:events";
import { mkdtempSync, readFile, rmSync } from "node:fs";
import { createServer } from "node:http";
import { tmpdir } from "node:os";
import { extname, join } from "node:path";
import { setTimeout as sleep } from "node:timers/promises";

const types = { ".html": "text/html", ".js": "text/javascript", ".css": "text/css" };
const server = createServer((request, response) => {
  const file = join(process.env.SITE, request.url === "/" ? "index.html" : request.url);
  readFile(file, (error, body) => {
    response.writeHead(error ? 404 : 200, {
      "content-type": types[extname(file)] ?? "text/plain",
      connection: "close",
    });
    response.end(body);
  });
});
await once(server.listen(0, "127.0.0.1").unref(), "listening");

// A phone whose browser keeps its storage from one run to the next, until the test ends.
export class Phone {
  #profile = mkdtempSync(join(tmpdir(), "tally-"));
  #replies = new Map();
  #lastId = 0;
  #process;

  constructor(test) {
    test.after(async () => {
      if (this.#process) await this.kill();
      rmSync(this.#profile, { recursive: true, maxRetries: 5 });
    });
  }

  // A blank tab, in a browser that's started if need be.
  async newTab({ width = 390, height = 740 } = {}) {
    if (!this.#process) this.#launch();
    const { targetId } = await this.#send("Target.createTarget", { url: "about:blank" });
    const { sessionId } = await this.#send("Target.attachToTarget", { targetId, flatten: true });
    const tab = new Tab((method, params) => this.#send(method, params, sessionId));
    await tab.send("Page.enable");
    await tab.send("Emulation.setTouchEmulationEnabled", { enabled: true });
    const screen = { width, height, deviceScaleFactor: 1, mobile: true };
    await tab.send("Emulation.setDeviceMetricsOverride", screen);
    return tab;
  }

  async open() {
    const tab = await this.newTab();
    await tab.load();
    return tab;
  }

  quit() {
    return this.#end(() => this.#send("Browser.close"));
  }

  kill() {
    return this.#end(() => process.kill(-this.#process.pid, "SIGKILL"));
  }

  async #end(how) {
    const closed = once(this.#process, "close");
    how();
    await closed;
    this.#process = undefined;
  }

  #launch() {
    const flags = ["--headless", "--no-sandbox", "--remote-debugging-pipe", "--lang=en-US"];
    this.#process = spawn(
      process.env.CHROME_PATH ?? "chromium",
      [...flags, `--user-data-dir=${this.#profile}`, "about:blank"],
      { stdio: ["ignore", "ignore", "ignore", "pipe", "pipe"], detached: true },
    );
    let unfinished = "";
    this.#process.stdio[4].setEncoding("utf8").on("data", (text) => {
      const messages = (unfinished + text).split("\0");
      unfinished = messages.pop();
      for (const message of messages.map(JSON.parse)) this.#replies.get(message.id)?.(message);
    });
  }

  #send(method, params, sessionId) {
    const id = ++this.#lastId;
    this.#process.stdio[3].write(JSON.stringify({ id, method, params, sessionId }) + "\0");
    return new Promise((resolve, reject) => {
      this.#replies.set(id, ({ result, error }) =>
        error ? reject(new Error(`${method}: ${error.message}`)) : resolve(result),
      );
    });
  }
}

// Runs in the page. Finds a control by its whole label.
function control(label) {
  return [...document.querySelectorAll("button, input, select")].find((it) =>
    [it.ariaLabel, it.textContent, it.labels[0]?.textContent.trim()].includes(label),
  );
}

const asCall = (code, args) =>
  `{ const control = ${control}; (${code})(...${JSON.stringify(args)}) }`;

class Tab {
  constructor(send) {
    this.send = send;
  }

  // These two run a function in the page, where it can call `control`.
  async run(code, ...args) {
    const call = { expression: asCall(code, args), awaitPromise: true, returnByValue: true };
    const { result, exceptionDetails } = await this.send("Runtime.evaluate", call);
    if (exceptionDetails) throw new Error(exceptionDetails.exception.description);
    return result.value;
  }

  runBeforeEachLoad(code, ...args) {
    return this.send("Page.addScriptToEvaluateOnNewDocument", { source: asCall(code, args) });
  }

  async until(code, ...args) {
    for (const end = Date.now() + 30_000; !(await this.run(code, ...args)); await sleep(20)) {
      if (Date.now() > end) throw new Error(`never true: ${code} ${args}`);
    }
  }

  startLoading() {
    return this.send("Page.navigate", { url: `http://127.0.0.1:${server.address().port}/` });
  }

  async load() {
    await this.startLoading();
    await this.until(() => !!control("Undo"));
  }

  async click(label) {
    await this.until((label) => control(label)?.disabled === false, label);
    await this.run((label) => control(label).click(), label);
  }

  async type(label, text) {
    await this.until((label) => !!control(label), label);
    await this.run((label) => (control(label).focus(), control(label).select()), label);
    await this.send("Input.insertText", { text });
  }

  async touch(point) {
    await this.send("Input.dispatchTouchEvent", { type: "touchStart", touchPoints: [point] });
    await this.send("Input.dispatchTouchEvent", { type: "touchEnd", touchPoints: [] });
  }

  box(label) {
    return this.run((label) => control(label).getBoundingClientRect().toJSON(), label);
  }

  texts(selector) {
    const read = (selector) => [...document.querySelectorAll(selector)].map((it) => it.textContent);
    return this.run(read, selector);
  }

  // Each row as "name count".
  async rows() {
    const counts = await this.texts("li .count");
    return (await this.texts("li .name")).map((name, i) => `${name} ${counts[i]}`);
  }

  async enter(spelling) {
    await this.type("New spelling", spelling);
    await this.click("Add");
  }

  async startOnSample(site) {
    await this.click("Start your own");
    await this.type("Your domain, spelled correctly", site);
    await this.click("Start");
    await this.until(() => !control("Start"));
  }
}
