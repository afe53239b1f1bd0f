// Starts the built server and calls it, for the scripts in this folder.
import assert from "node:assert/strict";
import { spawn } from "node:child_process";
import { once } from "node:events";
import { setTimeout as sleep } from "node:timers/promises";

const { PROGRAM, URL: address } = process.env;
export const admin = { email: "admin@example.com", password: "a-long-password" };
let cookie = "";

// Calls an export, which has to succeed, and returns its answer.
export async function call(name, args = {}) {
  const reply = await fetch(`${address}/_calls/${name}`, {
    method: "POST",
    headers: { "content-type": "application/json", cookie },
    body: JSON.stringify(args),
  });
  const text = await reply.text();
  assert.equal(reply.status, 200, `${name}: ${text}`);
  cookie ||= reply.headers.getSetCookie().map((line) => line.split(";")[0]).join("; ");
  return JSON.parse(text);
}

async function waitUntilUp() {
  for (let tries = 0; tries < 300; tries++) {
    if (await fetch(`${address}/healthz`).then((reply) => reply.ok, () => false)) return;
    await sleep(100);
  }
  assert.fail("the server didn't start");
}

// Starts the server with `settings`, signs `user` in and plays the scene. The server is stopped
// afterwards, or once `seconds` have passed.
export async function serve({ settings, user = admin, seconds = 60 }, scene) {
  const env = { ...process.env, ...settings };
  const server = spawn(PROGRAM, { env, stdio: "ignore", timeout: seconds * 1000 });
  const exit = once(server, "exit");
  try {
    await waitUntilUp();
    cookie = "";
    await call("account/sign_in", user);
    await scene();
  } finally {
    server.kill();
    await exit;
  }
}
