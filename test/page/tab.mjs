// Runs the page's script against a stand-in for the few parts of a browser that it uses.
import { readFileSync } from "node:fs";
import { runInNewContext } from "node:vm";

const script = readFileSync(new URL("../../src/dashboard.js", import.meta.url), "utf8");

const mainOf = (html) => html.match(/<main>(.*)<\/main>/s)?.[1];

// `world` has the script's `fetch`, `setTimeout` and `clearTimeout`.
export function openTab(url, html, world) {
  const tab = { verdicts: mainOf(html), status: "", isDimmed: false, reloads: 0 };
  const elements = {
    "#status": html.includes('id="status"') && {
      set textContent(text) {
        tab.status = text;
      },
    },
    main: { replaceWith: (main) => (tab.verdicts = main.html) },
    "#log-in": html.includes('id="log-in"') && {
      addEventListener(_, listener) {
        tab.submit = (fields, formaction = null) =>
          listener({
            preventDefault() {},
            submitter: { getAttribute: () => formaction },
            target: fields,
          });
      },
    },
  };

  class DOMParser {
    parseFromString(text) {
      return { querySelector: () => (mainOf(text) === undefined ? null : { html: mainOf(text) }) };
    }
  }

  class FormData extends Map {
    constructor(fields) {
      super(Object.entries(fields));
    }
  }

  runInNewContext(`"use strict";${script}`, {
    document: {
      querySelector: (selector) => elements[selector] || null,
      body: { classList: { toggle: (_, isOn) => (tab.isDimmed = isOn) } },
    },
    location: { href: url, search: new URL(url).search, reload: () => tab.reloads++ },
    AbortController,
    DOMParser,
    FormData,
    TextDecoder,
    URLSearchParams,
    ...world,
  });

  return tab;
}
