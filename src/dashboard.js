// Keeps the page of verdicts up to date, and sends the login form without leaving the page.
const status = document.querySelector("#status");
const retryMs = 3000;

let isConnected = false;
let isStale = false; // The server has reported a change that no fetch has begun to cover.
let isFetching = false;

function showStatus() {
  const isLive = isConnected && !isStale && !isFetching;
  status.textContent = isLive ? "Live" : isConnected ? "Updating…" : "Reconnecting…";
  document.body.classList.toggle("stale", !isLive);
}

async function fetchVerdicts() {
  const response = await fetch(location.href);
  if (!response.ok) throw new Error(`the page got ${response.status}`);
  const page = new DOMParser().parseFromString(await response.text(), "text/html");
  const verdicts = page.querySelector("main");
  if (verdicts) document.querySelector("main").replaceWith(verdicts);
  else location.reload(); // The session has ended, so this is the login form.
}

// Only one fetch runs at a time, so that an older answer can't replace a newer one.
async function refresh() {
  isStale = true;
  if (isFetching) return;
  isFetching = true;
  showStatus();
  while (isStale) {
    isStale = false;
    try {
      await fetchVerdicts();
    } catch {
      isStale = true;
      await new Promise((resume) => setTimeout(resume, retryMs));
    }
  }
  isFetching = false;
  showStatus();
}

function listen() {
  const events = new EventSource(`/events${location.search}`);
  events.addEventListener("changed", () => {
    isConnected = true;
    refresh();
  });
  events.addEventListener("error", () => {
    isConnected = false;
    showStatus();
    // A browser reconnects by itself, unless the stream was refused.
    if (events.readyState !== EventSource.CLOSED) return;
    refresh();
    setTimeout(listen, retryMs);
  });
}

async function logIn(event) {
  event.preventDefault();
  const path = event.submitter?.getAttribute("formaction") ?? "/login";
  const body = new URLSearchParams(new FormData(event.target));
  try {
    const response = await fetch(path, { method: "POST", body });
    if (response.ok) location.reload();
    else status.textContent = (await response.json()).message;
  } catch {
    status.textContent = "The server can't be reached.";
  }
}

const logInForm = document.querySelector("#log-in");
if (logInForm) logInForm.addEventListener("submit", logIn);
else listen();
