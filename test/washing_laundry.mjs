#!/usr/bin/env node
// Opens a laundry that was saved by the last version before "Run again". Order 101 has batch 1 in a
// machine and batch 2 waiting. Order 102 has been split on both of its washes, and its batch 8, with
// 8 pairs that batch 3 sent back, is in a machine too.
import assert from "node:assert/strict";
import { cpSync } from "node:fs";
import { join } from "node:path";
import { call, cleanUp, folder, kill, seenWash, signIn, start } from "./support/server.mjs";

const orders = () => Promise.all([101, 102].map((number) => call("orders/one", { number })));
const numbers = (order) => order.batches.map((batch) => batch.number);

cpSync(join(import.meta.dirname, "support/washing_laundry"), join(folder, "data"), { recursive: true });
try {
  await start();
  await signIn();
  const before = await orders();
  assert.deepEqual(before[0].summary.tally, { received: 200, passed: 0, spoiled: 0, unfinished: 200 });
  assert.equal(before[0].history.length, 1);
  for (const number of [1, 8]) await call("floor/run_again", { seen: await seenWash(number) });

  await kill();
  await start();
  for (const [i, after] of (await orders()).entries()) {
    assert.deepEqual([after.summary, after.history], [before[i].summary, before[i].history]);
    assert.deepEqual(numbers(after), numbers(before[i]));
  }

  const { batch, reruns } = await call("floor/one", { number: 1 });
  assert.deepEqual([batch.pairs, batch.wash, batch.times_run_again], [100, 2, 1]);
  assert.deepEqual(reruns, [batch.progress.washing]);
  assert.notEqual(batch.progress.washing.at, before[0].batches[0].progress.washing.at);
  const rewash = (await call("floor/one", { number: 8 })).batch;
  assert.deepEqual([rewash.pairs, rewash.wash, rewash.carried_notes], [8, 3, [{ batch: 3, note: "Too dark" }]]);
} finally {
  await cleanUp();
}
