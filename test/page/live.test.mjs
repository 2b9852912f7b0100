// The page must never call an old verdict "Live". These tests play the server, the network and the
// clock, so that they can choose the order in which things happen.
import assert from "node:assert/strict";
import { test } from "node:test";
import { openTab } from "./tab.mjs";

const url = "http://verdicts.test/?dataset=orders";
const changed = "event: changed\ndata: \n\n";
const page = (revision) => `<span id="status"></span><main>${revision}</main>`;
const settle = () => new Promise(setImmediate);

// The page shows just `revision`, which stands for the server's verdicts.
class Scene {
  revision = 0;
  fetches = []; // the fetches of the page that haven't been answered
  stream = null;
  streamStatus = 200;
  now = 0;
  timers = new Set();

  tab = openTab(url, page(0), {
    fetch: (path, options) => (path === url ? this.#page(options) : this.#events(path, options)),
    setTimeout: (run, ms) => {
      const timer = { run, at: this.now + ms };
      this.timers.add(timer);
      return timer;
    },
    clearTimeout: (timer) => this.timers.delete(timer),
  });

  // The answer is from when it was asked for, however late it arrives.
  #page({ signal }) {
    const html = page(this.revision);
    return new Promise((resolve, reject) => {
      const fetch = { html, resolve, reject, signal };
      this.fetches.push(fetch);
      signal.addEventListener("abort", () => {
        this.fetches = this.fetches.filter((other) => other !== fetch);
        reject(signal.reason);
      });
    });
  }

  async #events(path, { signal }) {
    assert.equal(path, "/events?dataset=orders");
    if (this.streamStatus !== 200) return new Response("", { status: this.streamStatus });
    signal.addEventListener("abort", () => this.cut());
    const body = new ReadableStream({ start: (stream) => (this.stream = stream) });
    this.send(changed);
    return new Response(body);
  }

  send(text) {
    this.stream?.enqueue(Buffer.from(text));
    return settle();
  }

  edit() {
    this.revision++;
    return this.send(changed);
  }

  cut({ cleanly = false } = {}) {
    if (cleanly) this.stream?.close();
    else this.stream?.error(new Error("the connection broke"));
    this.stream = null;
    return settle();
  }

  // This takes the newest first, which is the wrong order if two are ever in flight.
  answer({ status = 200, html } = {}) {
    const fetch = this.fetches.pop();
    fetch?.resolve(new Response(html ?? fetch.html, { status }));
    return settle();
  }

  lose() {
    this.fetches.pop()?.reject(new Error("the server can't be reached"));
    return settle();
  }

  // The fetch's connection dies, and nothing tells the page.
  hang() {
    this.fetches.pop();
  }

  // Answers with just the headers, and returns the stream that the body would follow on.
  beginAnswer() {
    const fetch = this.fetches.pop();
    let stream;
    const body = new ReadableStream({ start: (started) => (stream = started) });
    fetch?.signal.addEventListener("abort", () => stream.error(fetch.signal.reason));
    fetch?.resolve(new Response(body));
    return stream;
  }

  async waitWithHeartbeats(seconds) {
    for (let left = seconds; left > 0; left -= 15) {
      await this.send(":\n\n");
      await this.wait(Math.min(left, 15));
    }
  }

  async wait(seconds) {
    for (let i = 0; i < seconds; i++) {
      this.now += 1000;
      for (const timer of [...this.timers].filter(({ at }) => at <= this.now)) {
        if (this.timers.delete(timer)) timer.run();
      }
      await settle();
    }
  }

  expect(status, revision) {
    const { tab } = this;
    assert.deepEqual([tab.status, tab.verdicts], [status, `${revision}`]);
    assert.equal(tab.isDimmed, status !== "Live");
  }
}

async function liveScene() {
  const scene = new Scene();
  await settle();
  scene.expect("Updating…", 0);
  await scene.answer();
  scene.expect("Live", 0);
  return scene;
}

test("an edit during a fetch gets a fetch of its own before the page is live", async () => {
  const scene = await liveScene();
  await scene.edit();
  await scene.edit();
  await scene.answer();
  scene.expect("Updating…", 1);
  await scene.answer();
  scene.expect("Live", 2);
});

test("an event that arrives in pieces is noticed", async () => {
  const scene = await liveScene();
  for (const character of changed) await scene.send(character);
  assert.equal(scene.fetches.length, 1);
});

test("a connection that dies silently is given up, and a quiet one is kept", async () => {
  const scene = await liveScene();
  for (let i = 0; i < 10; i++) {
    await scene.wait(15);
    await scene.send(":\n\n");
    scene.expect("Live", 0);
  }

  scene.revision++; // Its event never arrives.
  await scene.wait(45);
  scene.expect("Reconnecting…", 0);
  await scene.wait(3);
  await scene.answer();
  scene.expect("Live", 1);
});

test("a fetch whose connection dies silently is given up, and made again", async () => {
  const scene = await liveScene();
  await scene.edit();
  scene.hang();
  await scene.waitWithHeartbeats(60);
  scene.expect("Updating…", 0);
  await scene.answer();
  scene.expect("Live", 1);
});

test("a page that arrives slowly is waited for", async () => {
  const scene = await liveScene();
  await scene.edit();
  const body = scene.beginAnswer();
  for (const byte of Buffer.from(page("é"))) {
    await scene.waitWithHeartbeats(40);
    body.enqueue(Buffer.of(byte));
  }

  body.close();
  await settle();
  scene.expect("Live", "é");
});

test("once the session has ended, the page reloads and is never live again", async () => {
  const scene = await liveScene();
  await scene.edit();
  await scene.answer({ html: '<form id="log-in"></form>' });
  await scene.wait(10);
  scene.expect("Updating…", 0);
  assert.equal(scene.tab.reloads, 1);
});

test("a stream that's refused leads to the login form", async () => {
  const scene = await liveScene();
  scene.streamStatus = 401;
  await scene.cut();
  await scene.wait(3);
  await scene.answer({ html: '<form id="log-in"></form>' });
  scene.expect("Reconnecting…", 0);
  assert.equal(scene.tab.reloads, 1);
});

const steps = {
  edit: (scene) => scene.edit(),
  answer: (scene) => scene.answer(),
  fail: (scene) => scene.answer({ status: 503 }),
  lose: (scene) => scene.lose(),
  hang: (scene) => scene.hang(),
  stall: (scene) => (scene.beginAnswer(), settle()),
  cut: (scene) => scene.cut(),
  close: (scene) => scene.cut({ cleanly: true }),
  wait: (scene) => scene.wait(3),
};

function* sequences(length) {
  if (length === 0) return yield [];
  for (const rest of sequences(length - 1)) {
    for (const step in steps) yield [...rest, step];
  }
}

test("in any order of four events, a live page is current, and it ends up live", async () => {
  for (const sequence of sequences(4)) {
    const scene = await liveScene();
    for (const step of sequence) {
      await steps[step](scene);
      const isCurrent = scene.stream !== null && scene.tab.verdicts === `${scene.revision}`;
      assert.ok(isCurrent || (scene.tab.status !== "Live" && scene.tab.isDimmed), `${sequence}`);
    }

    if (sequence.includes("hang") || sequence.includes("stall")) {
      for (let i = 0; i < 3; i++) {
        await scene.waitWithHeartbeats(15);
        await scene.answer();
      }
    }

    await scene.wait(3);
    await scene.answer();
    await scene.answer();
    const { status, verdicts } = scene.tab;
    assert.deepEqual([status, verdicts], ["Live", `${scene.revision}`], `${sequence}`);
  }
});
