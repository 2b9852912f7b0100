// Runs the page's script against the built server, so that the two are known to fit together.
import assert from "node:assert/strict";
import { spawn } from "node:child_process";
import { once } from "node:events";
import { test } from "node:test";
import { setTimeout as sleep } from "node:timers/promises";
import { openTab } from "./tab.mjs";

const url = `${process.env.URL}/?dataset=orders`;

// Returns a fetch that keeps its session's cookie, as a browser's does.
function newBrowser() {
  let cookie = "";
  return async (path, options = {}) => {
    const headers = { ...options.headers, cookie };
    const response = await fetch(new URL(path, url), { ...options, headers });
    cookie = response.headers.get("set-cookie")?.split(";")[0] ?? cookie;
    return response;
  };
}

const consumer = newBrowser();
const publisher = newBrowser();

async function publish(method, path, body) {
  const headers = { "content-type": "application/json" };
  const response = await publisher(path, { method, headers, body: JSON.stringify(body) });
  assert.ok(response.ok, await response.text());
}

const put = (path, body) => publish("PUT", path, body);

async function open() {
  // The script never ends, so its timers mustn't keep the test running.
  const timers = { setTimeout: (run, ms) => setTimeout(run, ms).unref(), clearTimeout };
  return openTab(url, await (await consumer(url)).text(), { fetch: consumer, ...timers });
}

async function until(tab, isReady) {
  for (const deadline = Date.now() + 60_000; !isReady(); await sleep(20)) {
    assert.ok(Date.now() < deadline, `waited for ${isReady} in ${JSON.stringify(tab)}`);
  }
}

async function start(context) {
  const server = spawn(process.env.PROGRAM, { stdio: ["ignore", "pipe", "ignore"] });
  context.after(() => server.kill("SIGKILL"));
  await once(server.stdout, "data");
  return server;
}

test("a consumer joins, and follows a verdict through an edit, a crash and a logout", async (t) => {
  const server = await start(t);
  const form = await open();
  const account = { name: "ann", password: "a long password" };
  await form.submit(account);
  assert.ok(form.reloads === 0 && form.status, "a failed login says why");
  await form.submit(account, "/join");
  assert.equal(form.reloads, 1);

  // The script counts on this heartbeat, and on the browser not keeping a copy of the page.
  const events = (await consumer("/events")).body.pipeThrough(new TextDecoderStream()).getReader();
  assert.match((await events.read()).value, /^heartbeat: 15000$/m);
  await events.cancel();
  assert.match((await consumer(url)).headers.get("cache-control"), /no-store/);

  await publish("POST", "/join", { name: "bo", password: "a long password" });
  await put("/definitions/base", { min_rows: 1 });
  await put("/datasets/orders/contract", { extends: ["base"] });
  const tab = await open();
  const shows = (text) => tab.status === "Live" && tab.verdicts.includes(text);
  await until(tab, () => shows("No version has been posted"));
  await put("/datasets/orders/versions/v1", { rows: 5, columns: {} });
  await until(tab, () => shows("Passed"));
  await put("/definitions/base", { min_rows: 6 });
  await until(tab, () => shows("needs at least 6"));

  server.kill("SIGKILL");
  await once(server, "exit");
  await until(tab, () => tab.status === "Reconnecting…" && tab.isDimmed);
  await start(t);
  await put("/definitions/base", { min_rows: 7 });
  await until(tab, () => shows("needs at least 7"));

  await consumer("/logout", { method: "POST" });
  await put("/definitions/base", { min_rows: 8 });
  await until(tab, () => tab.reloads > 0);
  assert.notEqual(tab.status, "Live");
});
