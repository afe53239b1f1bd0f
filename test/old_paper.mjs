#!/usr/bin/env node
// Opens papers that were saved before pins had times, before stories had a "Topic page only" box,
// and before a name's characters were limited, and checks that each has the same page at every hour.
// The last build without each of those wrote its folder in old_paper/, and gave the pages that are
// listed here.
import assert from "node:assert/strict";
import { mkdtempSync, readFileSync, readdirSync, rmSync, writeFileSync } from "node:fs";
import { tmpdir } from "node:os";
import { basename, join } from "node:path";
import { gunzipSync } from "node:zlib";
import { admin, call, serve } from "./server.mjs";

// One for each hour from the start of 2100. A star marks a pinned story. Budget, which is due at 5,
// has the first position, a withdrawn story has the second, and Bridge has the last.
const pages = [
  "-, -, -, Bridge*",
  "Fair, -, -, Bridge*",
  "Bake sale, Fair, -, Bridge*",
  "Bake sale, Fair, -, Bridge*",
  "Bake sale, Fair, -, -",
  "Budget*, Bake sale, Fair, -",
  "Budget*, Bake sale, Fair, -",
  "Budget*, -, -, -",
  "-, -, -, -",
];

// The same for the paper that has no boxes. Its fifth story is withdrawn.
const untickedPages = [
  "-, -, -",
  "Bridge, -, -",
  "Budget, Bridge, -",
  "Fair, Budget, Bridge",
  "Road works, Fair, Budget",
  "Bridge*, Road works, Fair",
  "Road works, Fair, Budget",
  "Fair, -, -",
  "-, -, -",
];

const hour = (number) => new Date(Date.UTC(2100, 0, 1, number)).toISOString();

async function placesAt(number) {
  const { blocks } = await call("desk/preview", { time: hour(number) });
  return blocks.flatMap((block) => block.places);
}

async function checkPages(expected) {
  for (const [number, page] of expected.entries()) {
    const places = await placesAt(number);
    const names = places.map((it) => (it.story?.headline ?? "-") + (it.is_pinned ? "*" : ""));
    assert.equal(names.join(", "), page);
  }
}

// Gives `use` the settings for a server that opens a copy of the paper.
async function withCopyOf(paper, use) {
  const saved = join(import.meta.dirname, "old_paper", paper);
  const folder = mkdtempSync(join(tmpdir(), "paper-"));
  try {
    for (const name of readdirSync(saved)) {
      writeFileSync(join(folder, basename(name, ".gz")), gunzipSync(readFileSync(join(saved, name))));
    }
    await use({ DATA: folder });
  } finally {
    rmSync(folder, { recursive: true });
  }
}

await withCopyOf("before_pin_times", async (settings) => {
  await serve({ settings }, async () => {
    await checkPages(pages);
    const { rows } = await call("desk_log/list", { query: {} });
    assert.equal(rows[1].what, "Pinned to Top, position 2");

    const { spot } = (await placesAt(0))[3];
    assert.deepEqual(spot.pins.map((pin) => pin.times), [{}]);
    await call("pins/retime", { seen: spot, chosen: spot.pins[0], times: { until: hour(3) } });
  });
  await serve({ settings }, () => checkPages(pages.with(3, "Bake sale, Fair, Bridge, -")));
});

await withCopyOf("before_topic_only", async (settings) => {
  await serve({ settings }, async () => {
    await checkPages(untickedPages);
    const { rows } = await call("stories/list", { query: {} });
    const filings = await Promise.all(rows.map(({ id }) => call("filing/to_edit", { id })));
    assert.deepEqual(filings.map((it) => it.is_topic_only), Array(5).fill(false));

    const was = filings[0];
    assert.equal(was.headline, "Road works");
    await call("filing/revise", { id: rows[0].id, change: { was, now: { ...was, is_topic_only: true } } });
  });
  const ticked = ["Fair, Budget, Bridge", "Bridge*, Fair, Budget", "Fair, Budget, Bridge"];
  await serve({ settings }, () => checkPages(untickedPages.toSpliced(4, 3, ...ticked)));
});

// Ann, a reporter, had added a blank Braille cell to her name.
await withCopyOf("before_name_rule", async (settings) => {
  const name = "Ann\u2800";
  const bylines = async () => (await placesAt(2)).map((it) => it.story.author);
  const annsDay = async () => {
    await checkPages(["-, -", "Bridge, -", "Fair, Bridge", "Bridge, -", "-, -"]);
    assert.deepEqual(await bylines(), [name, "Admin"]);

    const fair = await call("filing/to_edit", { id: (await placesAt(2))[0].story.id });
    await call("filing/add", { filing: { ...fair, headline: "Flood" } });
    assert.deepEqual(await bylines(), [name, name]);
    await call("account/rename", { name: { was: name, now: "Ann" } });
    assert.deepEqual(await bylines(), ["Ann", "Ann"]);
  };
  await serve({ settings, user: { ...admin, email: "ann@example.com" } }, annsDay);
});
