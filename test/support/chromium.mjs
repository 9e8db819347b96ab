// Opens the built site in Chromium, for what a page test can't see.
import { spawn } from "node:child_process";
import { once } from "node:events";
import { mkdtemp, readFile, rm } from "node:fs/promises";
import { createServer } from "node:http";
import { tmpdir } from "node:os";
import { extname, join } from "node:path";
import { setTimeout as sleep } from "node:timers/promises";

const contentTypes = { ".html": "text/html", ".js": "text/javascript", ".css": "text/css" };

async function serve(folder) {
  const server = createServer(async (request, response) => {
    const file = join(folder, request.url === "/" ? "index.html" : request.url);
    const body = await readFile(file).catch(() => null);
    const type = contentTypes[extname(file)] ?? "application/octet-stream";
    response.writeHead(body ? 200 : 404, { "content-type": type }).end(body);
  });
  await once(server.listen(0, "127.0.0.1").unref(), "listening");
  return `http://127.0.0.1:${server.address().port}/`;
}

// This runs in the page, whose script may not have started yet.
function clickFor(label, awaited) {
  if (document.querySelector(awaited)) return true;
  [...document.querySelectorAll("button")].find((it) => it.textContent.trim() === label)?.click();
  return false;
}

export async function withSite(steps) {
  const address = await serve(process.env.SITE);
  const profile = await mkdtemp(join(tmpdir(), "chromium-"));
  const flags = ["--headless", "--remote-debugging-pipe", `--user-data-dir=${profile}`];
  if (process.getuid() === 0) flags.push("--no-sandbox");  // It has none for root.
  const browser = spawn(process.env.CHROME_PATH || "chromium", flags, {
    stdio: ["ignore", "ignore", "ignore", "pipe", "pipe"],
    timeout: 300_000,
  });
  const ended = once(browser, "exit");

  const waiting = [];
  const listeners = {};
  let unread = "";
  browser.stdio[4].setEncoding("utf8").on("data", (text) => {
    const messages = (unread + text).split("\0");
    unread = messages.pop();
    for (const message of messages.map((text) => JSON.parse(text))) {
      (waiting[message.id] ?? listeners[message.method])?.(message);
    }
  });

  async function send(method, params, sessionId) {
    const message = JSON.stringify({ id: waiting.length, method, params, sessionId });
    browser.stdio[3].write(`${message}\0`);
    const { result, error } = await new Promise((resolve) => waiting.push(resolve));
    const problem = error ?? result.exceptionDetails;
    if (problem) throw new Error(`${method}: ${JSON.stringify(problem)}`);
    return result;
  }

  try {
    const { targetId } = await send("Target.createTarget", { url: "about:blank" });
    const { sessionId } = await send("Target.attachToTarget", { targetId, flatten: true });
    const run = async (code, ...values) => {
      const expression = `(${code})(...${JSON.stringify(values)})`;
      const answer = await send("Runtime.evaluate", { expression, returnByValue: true }, sessionId);
      return answer.result.value;
    };

    const until = async (condition, ...values) => {
      while (!(await run(condition, ...values))) await sleep(50);
    };

    // Returns whether the browser asked first, in which case it chooses to stay.
    const reloadOrStay = async () => {
      const outcome = new Promise((resolve) => {
        listeners["Page.javascriptDialogOpening"] = () => resolve(true);
        listeners["Page.loadEventFired"] = () => resolve(false);
      });
      const reloading = send("Page.reload", {}, sessionId);
      const asked = await outcome;
      if (asked) await send("Page.handleJavaScriptDialog", { accept: false }, sessionId);
      await reloading;
      return asked;
    };

    await send("Page.enable", {}, sessionId);
    await send("Page.navigate", { url: address }, sessionId);
    await steps({
      run,
      until,
      click: (label, awaited) => until(clickFor, label, awaited),
      type: async (selector, text) => {
        await run((selector) => document.querySelector(selector).select(), selector);
        await send("Input.insertText", { text }, sessionId);
      },
      pressEnter: async () => {
        const key = { key: "Enter", text: "\r", windowsVirtualKeyCode: 13 };
        for (const type of ["keyDown", "keyUp"]) {
          await send("Input.dispatchKeyEvent", { type, ...key }, sessionId);
        }
      },
      reloadOrStay,
      print: async (paper) =>
        Buffer.from((await send("Page.printToPDF", paper, sessionId)).data, "base64"),
    });
  } finally {
    browser.kill();
    await ended;
    await rm(profile, { recursive: true, force: true, maxRetries: 10 });
  }
}

// Selects something on the plan, by the name that heads its fields.
export async function choose(tab, name) {
  await tab.until((name) => {
    const enter = new KeyboardEvent("keydown", { key: "Enter", bubbles: true });
    document.querySelector(`#plan [aria-label="${name}"]`)?.dispatchEvent(enter);
    return document.querySelector(".inspector h2")?.textContent === name;
  }, name);
}

// Opens a job from a file, in place of the example.
export async function open(tab, opened) {
  await tab.click("Crane and chart", ".crane-screen");
  await tab.run((text) => {
    const [chooser, chosen] = [document.querySelector("[type=file]"), new DataTransfer()];
    chosen.items.add(new File([text], "job.json"));
    chooser.files = chosen.files;
    chooser.dispatchEvent(new Event("change", { bubbles: true }));
  }, JSON.stringify(opened));
  await tab.until((title) => document.querySelector("hgroup input").value === title, opened.title);
}
