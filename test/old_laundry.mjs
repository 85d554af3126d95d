#!/usr/bin/env node
// Opens a laundry that was saved by the last version before combining and splitting. Its batches 1
// to 3 have sent back 12, 20 and 8 pairs, as batches 4 to 6.
import assert from "node:assert/strict";
import { cpSync } from "node:fs";
import { join } from "node:path";
import { call, cleanUp, folder, kill, signIn, start } from "./support/server.mjs";

const tally = { received: 300, passed: 257, spoiled: 3, unfinished: 40 };
const chosen = [{ number: 4, pairs: 12 }, { number: 5, pairs: 20 }, { number: 6, pairs: 8 }];

cpSync(join(import.meta.dirname, "support/old_laundry"), join(folder, "data"), { recursive: true });
try {
  await start();
  await signIn();
  const before = await call("orders/one", { number: 101 });
  assert.deepEqual(before.summary.tally, tally);
  const division = before.batches[0].progress.divided;
  assert.deepEqual([division.split.rewashed, division.rewash_batch], [12, 4]);
  await call("floor/combine", { chosen });

  await kill();
  await start();
  const [made, ...others] = (await call("floor/work"))[0].batches;
  assert.deepEqual([made.number, made.pairs, made.wash, others], [7, 40, 2, []]);
  assert.equal(made.progress.waiting, division.inspected.at);
  assert.deepEqual(made.carried_notes, [{ batch: 1, note: "Too dark" }, { batch: 2, note: "Streaks" }]);

  const after = await call("orders/one", { number: 101 });
  assert.deepEqual(after.summary.tally, tally);
  assert.deepEqual(after.batches.slice(0, 3), before.batches.slice(0, 3));
  assert.equal(after.batches[3].progress.replaced.first, 7);
  assert.deepEqual(after.history[0].amendment, { regrouped: { from: [4, 5, 6], first: 7, last: 7 } });
  assert.deepEqual(after.history.slice(1), before.history);
} finally {
  await cleanUp();
}
