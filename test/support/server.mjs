// Runs the built server for a script, and calls it as a manager.
import assert from "node:assert/strict";
import { spawn } from "node:child_process";
import { once } from "node:events";
import { mkdtempSync, rmSync } from "node:fs";
import { tmpdir } from "node:os";
import { join } from "node:path";
import { setTimeout as sleep } from "node:timers/promises";

const { PROGRAM, URL } = process.env;
const manager = { email: "manager@example.com", password: "a-long-password" };
export const folder = mkdtempSync(join(tmpdir(), "laundry-"));
let server;
let cookie = "";

export async function start() {
  const settings = { ADMIN_EMAIL: manager.email, ADMIN_PASSWORD: manager.password };
  server = spawn(PROGRAM, { cwd: folder, env: { ...process.env, ...settings }, stdio: "ignore" });
  for (let tries = 0; tries < 600; tries++) {
    if (await fetch(`${URL}/healthz`).then((reply) => reply.ok, () => false)) return;
    await sleep(100);
  }
  throw new Error("the server didn't start");
}

export async function kill() {
  if (server.kill("SIGKILL")) await once(server, "exit");
}

export function post(name, body) {
  const headers = { "content-type": "application/json", origin: URL, cookie };
  return fetch(`${URL}/_calls/${name}`, { method: "POST", headers, body: JSON.stringify(body) });
}

export async function call(name, body = {}) {
  const reply = await post(name, body);
  const text = await reply.text();
  assert.equal(reply.status, 200, `${name}: ${text}`);
  return JSON.parse(text);
}

export async function seenWash(number) {
  const { progress, times_run_again } = (await call("floor/one", { number })).batch;
  return { batch: number, started_at: progress.washing.at, times_run_again };
}

export async function wash(number) {
  await call("floor/start_wash", { seen: { batch: number } });
  await call("floor/finish_wash", { seen: await seenWash(number) });
}

export async function signIn() {
  cookie = (await post("account/sign_in", manager)).headers.get("set-cookie").split(";")[0];
}

export async function cleanUp() {
  await kill();
  rmSync(folder, { recursive: true });
}
