// Serves the built site on the loopback address, and opens it in a headless Chromium.
import { spawn } from "node:child_process";
import { once } from "node:events";
import { mkdtempSync, readFile } from "node:fs";
import { rm } from "node:fs/promises";
import { createServer } from "node:http";
import { tmpdir } from "node:os";
import { extname, join } from "node:path";

const contentTypes = { ".html": "text/html", ".js": "text/javascript", ".css": "text/css" };

async function serve(site) {
  const server = createServer((request, response) => {
    const path = new URL(request.url, "http://site").pathname.replace(/\/$/, "/index.html");
    readFile(join(site, path), (error, body) => {
      const type = contentTypes[extname(path)] ?? "application/octet-stream";
      response.writeHead(error ? 404 : 200, { "content-type": type }).end(body);
    });
  });
  await once(server.listen(0, "127.0.0.1"), "listening");
  return server;
}

// Returns a function that sends one command of the DevTools protocol, and waits for its answer.
function connect(chromium) {
  const waiting = [];
  let unread = "";
  chromium.stdio[4].setEncoding("utf8").on("data", (text) => {
    const messages = (unread + text).split("\0");
    unread = messages.pop();
    for (const message of messages.map((it) => JSON.parse(it))) waiting[message.id]?.(message);
  });
  return (method, params, sessionId) =>
    new Promise((resolve, reject) => {
      const answer = (it) => (it.error ? reject(Error(it.error.message)) : resolve(it.result));
      const id = waiting.push(answer) - 1;
      chromium.stdio[3].write(`${JSON.stringify({ id, method, params, sessionId })}\0`);
    });
}

// Calls `use` with a tab, and then stops the browser and the server.
export async function withTab(site, use) {
  const server = await serve(site);
  const origin = `http://127.0.0.1:${server.address().port}`;
  const profile = mkdtempSync(join(tmpdir(), "printout-"));
  const chromium = spawn(
    process.env.CHROME_PATH ?? "chromium",
    ["--headless", "--no-sandbox", "--remote-debugging-pipe", `--user-data-dir=${profile}`],
    { stdio: ["ignore", "ignore", "ignore", "pipe", "pipe"], timeout: 15 * 60_000 },
  );
  const exited = once(chromium, "exit");
  try {
    const command = connect(chromium);
    const { targetId } = await command("Target.createTarget", { url: "about:blank" });
    const { sessionId } = await command("Target.attachToTarget", { targetId, flatten: true });
    const send = (method, params) => command(method, params, sessionId);
    const run = async (code) => {
      const options = { expression: `(${code})()`, awaitPromise: true, returnByValue: true };
      const { result, exceptionDetails } = await send("Runtime.evaluate", options);
      if (exceptionDetails) throw Error(result.description);
      return result.value;
    };
    const visit = async (address) => {
      await send("Page.navigate", { url: origin + address });
      await run(async () => {
        while (!document.querySelector(".results") || location.search) {
          await new Promise(requestAnimationFrame);
        }
      });
    };
    await Promise.race([
      use({ send, run, visit }),
      exited.then(() => Promise.reject(Error("Chromium stopped"))),
    ]);
  } finally {
    server.close();
    chromium.kill();
    await exited;
    // Chromium's helpers may still be writing here. Unlike rmSync, rm looks for new files as it retries.
    await rm(profile, { recursive: true, force: true, maxRetries: 10 });
  }
}
