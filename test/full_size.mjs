#!/usr/bin/env node
// Runs the built server with the largest layout, the longest story and 2,000 stories that are live
// or coming, then with 3,000 and six pins in each position, and then with a flood of 8,000 more. It
// checks the answers, and prints how long each screen's query takes.
import assert from "node:assert/strict";
import { admin, call, serve } from "./server.mjs";

async function timed(name, args) {
  const start = performance.now();
  const answer = await call(name, args);
  console.log(`${name}: ${Math.round(performance.now() - start)} ms`);
  return answer;
}

async function withinASecond(name, args) {
  const start = performance.now();
  const answer = await timed(name, args);
  assert.ok(performance.now() - start < 1000, `${name} took over a second`);
  return answer;
}

const minutesFromNow = (minutes) => new Date(Date.now() + minutes * 60_000).toISOString();

// Every fifth story is scheduled, and they all expire at different times.
function filing(number, topic_id) {
  const start = number % 5 === 0 ? 30 + (number % 1300) : -1;
  return {
    headline: `Story ${number}`,
    summary: "s".repeat(300),
    body: "word ".repeat(600),
    topic_id,
    appears_at: minutesFromNow(start),
    expires_at: minutesFromNow(start + 60 + ((number * 37) % 2800)),
  };
}

async function fillNewsroom() {
  const topics = [];
  for (let i = 0; i < 8; i++) topics.push(await call("topics/add", { name: `Topic ${i}` }));
  for (let i = 0; i < 24; i++) {
    const settings = { title: `Block ${i}`, topic_id: topics[i % 12] ?? null, size: 12 };
    await call("blocks/add", { settings });
  }
  for (let i = 0; i < 2000; i += topics.length) {
    await Promise.all(topics.map((id, j) => call("filing/add", { filing: filing(i + j, id) })));
  }
  return topics;
}

async function checkScreens() {
  const front = await timed("paper/front");
  assert.equal(new Set(front.flatMap((block) => block.teasers.map((it) => it.id))).size, 288);
  assert.equal((await timed("desk/preview")).left_off.length, 2000 - 288);
  assert.equal((await timed("outlook/day")).blocks.length, 24);
  await timed("outlook/shortages");
  assert.equal((await timed("stories/list", { query: { search: "story 1999" } })).total, 1);
}

// Ticks "Topic page only" on every story that's on the page, and then clears it.
async function checkTicks() {
  const shown = async () => (await timed("paper/front")).flatMap((block) => block.teasers.map((it) => it.id));
  const before = await shown();
  const setBoxes = (is_topic_only) => async (id) => {
    const was = await call("filing/to_edit", { id });
    await call("filing/revise", { id, change: { was, now: { ...was, is_topic_only } } });
  };

  for (let i = 0; i < 288; i += 12) await Promise.all(before.slice(i, i + 12).map(setBoxes(true)));
  assert.equal(new Set([...before, ...(await shown())]).size, 2 * 288);
  const ticked = (await timed("desk/preview")).left_off.filter((it) => it.verdict === "topic_only");
  assert.deepEqual(ticked.map((it) => it.story.id).sort(), before.toSorted());
  assert.ok((await timed("outlook/day")).never_shown.every((it) => !before.includes(it.id)));

  for (let i = 0; i < 288; i += 12) await Promise.all(before.slice(i, i + 12).map(setBoxes(false)));
  assert.deepEqual(await shown(), before);
}

async function checkLongestStory(topic) {
  const body = "📰".repeat(40_000);
  const id = await call("filing/add", { filing: { ...filing(1, topic), body } });
  assert.equal((await timed("paper/full_story", { id })).body, body);
  await timed("filing/locks", { id });
  const was = await call("filing/to_edit", { id });
  const now = { ...was, body: "🗞".repeat(40_000), expires_at: minutesFromNow(600), is_topic_only: true };
  assert.deepEqual(await timed("filing/revise", { id, change: { was, now } }), now);
}

// Each position's pins begin 200 minutes apart and overlap, and its first acts at once.
async function checkPins(topic) {
  const file = (number) => ({ filing: { ...filing(1, topic), headline: `Pinned ${number}`, expires_at: minutesFromNow(3000) } });
  const ids = [];
  for (let i = 0; i < 1000; i += 20) {
    ids.push(...(await Promise.all(Array.from({ length: 20 }, (_, j) => call("filing/add", file(i + j))))));
  }
  const storyOf = (place, round) => ids[(place + 288 * round) % ids.length];
  const places = (preview) => preview.blocks.flatMap((block) => block.places);
  for (let round = 0; round < 6; round++) {
    const spots = places(await call("desk/preview")).map((place) => place.spot);
    const pin = (place, send) => {
      const start = 200 * round + (place % 100);
      const times = { from: round === 0 ? null : minutesFromNow(start), until: minutesFromNow(start + 300) };
      return send("pins/pin", { seen: spots[place], story_id: storyOf(place, round), times });
    };
    for (let i = 0; i < 287; i += 7) await Promise.all(Array.from({ length: 7 }, (_, j) => pin(i + j, call)));
    await pin(287, round === 5 ? withinASecond : call);
  }

  const leads = (round) => Array.from({ length: 288 }, (_, place) => storyOf(place, round));
  const front = await withinASecond("paper/front");
  assert.deepEqual(front.flatMap((block) => block.teasers.map((it) => it.id)), leads(0));
  const later = places(await withinASecond("desk/preview", { time: minutesFromNow(550) }));
  assert.deepEqual(later.map((place) => place.story.id), leads(2));
  assert.ok(later.every((place) => place.pins.length === 6));
  await withinASecond("filing/add", file(1000));

  const { spot } = later[287];
  const times = { ...spot.pins[5].times, until: null };
  await timed("pins/retime", { seen: spot, chosen: spot.pins[5], times });
  const { blocks } = await timed("outlook/day");
  assert.deepEqual(blocks[23].lanes[11].map((bar) => bar.story_id), [0, 1, 2, 3, 4, 5].map((round) => storyOf(287, round)));
  await timed("outlook/shortages");
  const last = places(await call("desk/preview"))[287].spot;
  await timed("pins/unpin", { seen: last, chosen: last.pins[5] });
  await timed("blocks/remove", { seen: (await timed("blocks/list"))[23] });
}

// One reporter's script could file these. Each has a time of its own within the next day.
async function checkFlood(topic) {
  const file = (number) => {
    const times = { appears_at: minutesFromNow(30 + number / 6), expires_at: minutesFromNow(3000) };
    return call("filing/add", { filing: { ...filing(number, topic), body: "Spam", ...times } });
  };
  for (let i = 0; i < 8000; i += 20) {
    await Promise.all(Array.from({ length: 20 }, (_, j) => file(i + j)));
  }
  const [stay] = await timed("outlook/stays", { id: await file(8100) });
  assert.deepEqual(stay.placing, { block_title: "Block 0", position: 0, is_pinned: false });
}

const settings = { ADMIN_EMAIL: admin.email, ADMIN_PASSWORD: admin.password };
await serve({ settings, seconds: 300 }, async () => {
  const topics = await fillNewsroom();
  await checkScreens();
  await checkTicks();
  await checkLongestStory(topics[0]);
  await checkPins(topics[0]);
  await checkFlood(topics[0]);
});
