// Opens the built site in Chromium, and drives it through the DevTools protocol.
import { spawn, spawnSync } from "node:child_process";
import { once } from "node:events";
import { mkdtempSync, readFileSync, writeFileSync } from "node:fs";
import { rm } from "node:fs/promises";
import { createServer } from "node:http";
import { tmpdir } from "node:os";
import { extname, join } from "node:path";
import { pageFor } from "./page.mjs";

const types = { ".html": "text/html", ".js": "text/javascript", ".css": "text/css" };

async function serveSite() {
  const server = createServer((request, response) => {
    const path = request.url === "/" ? "/index.html" : request.url;
    try {
      const body = readFileSync(join(process.env.SITE, path));
      response.writeHead(200, { "content-type": types[extname(path)] ?? "text/plain" }).end(body);
    } catch {
      response.writeHead(404).end();
    }
  });
  await once(server.listen(0, "127.0.0.1"), "listening");
  return server;
}

// Each message on Chromium's pipe is JSON that ends with a zero byte.
function connect(chromium) {
  const waiting = new Map();
  let unread = "";
  let lastId = 0;
  chromium.stdio[4].setEncoding("utf8").on("data", (text) => {
    const messages = (unread + text).split("\0");
    unread = messages.pop();
    for (const message of messages.map((json) => JSON.parse(json))) waiting.get(message.id)?.(message);
  });
  return async (method, params, sessionId) => {
    const id = ++lastId;
    chromium.stdio[3].write(JSON.stringify({ id, method, params, sessionId }) + "\0");
    const reply = await new Promise((resolve) => waiting.set(id, resolve));
    if (reply.error) throw new Error(`${method}: ${reply.error.message}`);
    return reply.result;
  };
}

export async function withPage(steps) {
  const program = [process.env.CHROME_PATH, "chromium", "google-chrome"].find(
    (name) => name && spawnSync(name, ["--version"]).status === 0,
  );
  if (!program) return writeFileSync(process.env.SKIP_FILE, "There's no Chromium.");

  const server = await serveSite();
  const profile = mkdtempSync(join(tmpdir(), "pen-strokes-"));
  // It only ever loads our own page, and its sandbox can't start in most containers.
  const flags = ["--headless", "--no-sandbox", "--remote-debugging-pipe", `--user-data-dir=${profile}`];
  const stdio = ["ignore", "ignore", "ignore", "pipe", "pipe"];
  const chromium = spawn(program, [...flags, "--window-size=1280,900"], { stdio, timeout: 180_000 });
  const exited = once(chromium, "exit");
  const send = connect(chromium);
  // A write fails if Chromium has ended, which `exited` reports.
  chromium.stdio[3].on("error", () => {});
  try {
    const url = `http://127.0.0.1:${server.address().port}/`;
    const { targetId } = await send("Target.createTarget", { url: "about:blank" });
    const { sessionId } = await send("Target.attachToTarget", { targetId, flatten: true });
    const page = pageFor((method, params) => send(method, params, sessionId));
    await page.send("Page.navigate", { url });
    await page.waitFor("#ink path");
    await Promise.race([steps(page), exited.then(() => Promise.reject(new Error("Chromium ended.")))]);
  } finally {
    // If it were killed, its helpers would go on writing to the profile while that's removed.
    send("Browser.close").catch(() => {});
    await exited;
    server.close();
    await rm(profile, { recursive: true, force: true, maxRetries: 10 });
  }
}
