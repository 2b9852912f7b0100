// Keeps the page of verdicts up to date, and sends the login form without leaving the page.
const status = document.querySelector("#status");
const retryMs = 3000;
const maxSilenceMs = 45000; // The server sends a heartbeat every 15 s.

let isConnected = false;
let isStale = false; // The server has reported a change that no fetch has begun to cover.
let isFetching = false;

const sleep = (ms) => new Promise((resume) => setTimeout(resume, ms));

function showStatus() {
  const isLive = isConnected && !isStale && !isFetching;
  status.textContent = isLive ? "Live" : isConnected ? "Updating…" : "Reconnecting…";
  document.body.classList.toggle("stale", !isLive);
}

// Passes on the reply's text as it arrives, and returns whether the server accepted the request. It
// throws if the connection fails, or is silent for so long that it must have died.
async function read(path, onText) {
  const connection = new AbortController();
  const abortIfSilent = () => setTimeout(() => connection.abort(), maxSilenceMs);
  let watchdog = abortIfSilent();
  try {
    const response = await fetch(path, { cache: "no-store", signal: connection.signal });
    if (!response.ok) return false;

    const reader = response.body.getReader();
    const decoder = new TextDecoder();
    for (let chunk = await reader.read(); !chunk.done; chunk = await reader.read()) {
      clearTimeout(watchdog);
      watchdog = abortIfSilent();
      onText(decoder.decode(chunk.value, { stream: true }));
    }
    return true;
  } finally {
    clearTimeout(watchdog);
  }
}

async function fetchVerdicts() {
  let html = "";
  const isAccepted = await read(location.href, (text) => (html += text));
  if (!isAccepted) throw new Error("the page was refused");
  const page = new DOMParser().parseFromString(html, "text/html");
  const verdicts = page.querySelector("main");
  if (verdicts) return document.querySelector("main").replaceWith(verdicts);

  // The session has ended, so this is the login form. The old verdicts are on show until the reload
  // is done, so this fetch never counts as finished.
  location.reload();
  await new Promise(() => {});
}

// Only one fetch runs at a time, so that an older answer can't replace a newer one.
async function refresh() {
  isStale = true;
  if (isFetching) return;
  isFetching = true;
  showStatus();
  while (isStale) {
    isStale = false;
    try {
      await fetchVerdicts();
    } catch {
      isStale = true;
      await sleep(retryMs);
    }
  }
  isFetching = false;
  showStatus();
}

// Returns or throws once the stream is over. An EventSource hides the heartbeats, so it couldn't
// tell a connection that has died from a quiet one.
async function readEvents() {
  let unfinishedLine = "";
  const isAccepted = await read(`/events${location.search}`, (text) => {
    const lines = (unfinishedLine + text).split("\n");
    unfinishedLine = lines.pop();
    if (lines.includes("event: changed")) {
      isConnected = true;
      refresh();
    }
  });
  if (!isAccepted) refresh(); // If the session has ended, this leads to the login form.
}

// Each new stream begins with an event, which covers whatever was missed.
async function listen() {
  for (;;) {
    await readEvents().catch(() => {});
    isConnected = false;
    showStatus();
    await sleep(retryMs);
  }
}

async function logIn(event) {
  event.preventDefault();
  const path = event.submitter?.getAttribute("formaction") ?? "/login";
  const body = new URLSearchParams(new FormData(event.target));
  try {
    const response = await fetch(path, { method: "POST", body });
    if (response.ok) location.reload();
    else status.textContent = (await response.json()).message;
  } catch {
    status.textContent = "The server can't be reached.";
  }
}

const logInForm = document.querySelector("#log-in");
if (logInForm) logInForm.addEventListener("submit", logIn);
else listen();
