// Serves the built site on the loopback address, and opens it in Chromium.
import { spawn } from "node:child_process";
import { once } from "node:events";
import { mkdtempSync, readFileSync, rmSync } from "node:fs";
import { createServer } from "node:http";
import { tmpdir } from "node:os";
import { extname, join } from "node:path";

const types = { ".html": "text/html", ".js": "text/javascript", ".css": "text/css" };

function serve(site) {
  return createServer((request, response) => {
    const path = new URL(request.url, "http://site").pathname.replace(/\/$/, "/index.html");
    try {
      const body = readFileSync(join(site, path));
      response.writeHead(200, { "content-type": types[extname(path)] ?? "" }).end(body);
    } catch {
      response.writeHead(404).end();
    }
  }).listen(0, "127.0.0.1");
}

// Chromium reads commands from one pipe and answers on another. A zero byte ends each message.
function connect(commands, answers) {
  const waiting = new Map();
  let unread = "", lastId = 0;
  answers.setEncoding("utf8").on("data", (text) => {
    const messages = (unread + text).split("\0");
    unread = messages.pop();
    for (const answer of messages.map((it) => JSON.parse(it))) waiting.get(answer.id)?.(answer);
  });
  return (method, params = {}, sessionId) => new Promise((resolve, reject) => {
    waiting.set(++lastId, (it) => it.error ? reject(Error(it.error.message)) : resolve(it.result));
    commands.write(JSON.stringify({ id: lastId, method, params, sessionId }) + "\0");
  });
}

// Any function that runs in the page can call this. A tool's name comes after its number.
function buttonNamed(name) {
  return [...document.querySelectorAll("button")]
    .find((it) => (it.ariaLabel ?? it.textContent).replace(/^\d/, "") === name);
}

// `steps` is given `send`, for a DevTools command, and `run`, which calls a function in the page.
export async function withPage(site, steps) {
  const server = serve(site);
  await once(server, "listening");
  const profile = mkdtempSync(join(tmpdir(), "drapery-"));
  const flags = ["--headless", "--remote-debugging-pipe", `--user-data-dir=${profile}`];

  // Chromium won't start its sandbox as root.
  if (process.getuid() === 0) flags.push("--no-sandbox");
  const chromium = spawn(process.env.CHROME_PATH || "chromium", flags, {
    stdio: ["ignore", "ignore", "ignore", "pipe", "pipe"],
    timeout: 300_000,
  });
  const closed = once(chromium, "close");
  const command = connect(chromium.stdio[3], chromium.stdio[4]);

  async function visit() {
    const { targetId } = await command("Target.createTarget", { url: "about:blank" });
    const { sessionId } = await command("Target.attachToTarget", { targetId, flatten: true });
    const send = (method, params) => command(method, params, sessionId);
    async function run(code, ...args) {
      const expression = `(${code})(...${JSON.stringify(args)})`;
      const { result, exceptionDetails: thrown } =
        await send("Runtime.evaluate", { expression, awaitPromise: true, returnByValue: true });
      if (thrown) throw Error(thrown.exception?.description ?? thrown.text);
      return result.value;
    }

    await command("Browser.setDownloadBehavior", { behavior: "deny" });
    await send("Emulation.setDeviceMetricsOverride", {
      width: 1500, height: 1000, deviceScaleFactor: 1, mobile: false,
    });

    // The page then starts paused, in the same pose on every run.
    await send("Emulation.setEmulatedMedia", {
      features: [{ name: "prefers-reduced-motion", value: "reduce" }],
    });
    await send("Page.enable");
    await send("Page.addScriptToEvaluateOnNewDocument", { source: `${buttonNamed}` });
    await send("Page.navigate", { url: `http://127.0.0.1:${server.address().port}/` });
    while (!await run(() => document.querySelector("canvas") !== null));
    await steps({ send, run });
  }

  try {
    await Promise.race([visit(), closed.then(() => Promise.reject(Error("Chromium has gone")))]);
  } finally {
    server.close();
    command("Browser.close");
    await closed;
    rmSync(profile, { recursive: true, maxRetries: 5 });
  }
}
