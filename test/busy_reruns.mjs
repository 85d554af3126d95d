#!/usr/bin/env node
// On the built server, a million pairs in 200 batches are run again up to their twentieth wash, by
// someone with the longest name. Twenty presses race for each of the first batch's washes.
// Each batch is then put back, and only a Start for its last wash is accepted.
import assert from "node:assert/strict";
import { call, cleanUp, kill, post, seenWash, signIn, start } from "./support/server.mjs";

const numbers = Array.from({ length: 200 }, (_, i) => i + 1);

async function runToLimit(number) {
  await call("floor/start_wash", { seen: { batch: number } });
  for (let wash = 2; wash <= 20; wash++) {
    const seen = await seenWash(number);
    const presses = number === 1 ? 20 : 1;
    const replies = await Promise.all(Array.from({ length: presses }, () => post("floor/run_again", { seen })));
    assert.deepEqual(replies.map((reply) => reply.status).sort(), [200, ...Array(presses - 1).fill(400)]);
  }
  assert.equal((await post("floor/run_again", { seen: await seenWash(number) })).status, 400);

  await call("floor/put_back", { seen: await seenWash(number) });
  assert.equal((await post("floor/start_wash", { seen: { batch: number, times_run_again: 18 } })).status, 400);
  await call("floor/start_wash", { seen: { batch: number, times_run_again: 19 } });
}

try {
  await start();
  await signIn();
  const name = "é".repeat(100);
  await call("people/rename", { id: (await call("people/list"))[0].id, change: { was: "Manager", now: name } });
  const terms = { customer: "Harbor", style: "Slim", required: 999_990, wash_limit: 20 };
  await call("orders/enter", { order: { terms, delivery: { pairs: 1_000_000, batch_size: 5_000 } } });
  for (let from = 0; from < 200; from += 10) await Promise.all(numbers.slice(from, from + 10).map(runToLimit));

  await kill();
  await start();
  const began = performance.now();
  const [{ order, batches }] = await call("floor/work");
  console.log(`The floor came in ${Math.round(performance.now() - began)} ms.`);
  assert.deepEqual(order.tally, { received: 1_000_000, passed: 0, spoiled: 0, unfinished: 1_000_000 });
  assert.deepEqual(batches.map((batch) => [batch.pairs, batch.wash]), Array(200).fill([5_000, 20]));
  assert.equal((await call("orders/one", { number: 101 })).history.length, 1);
  assert.deepEqual((await call("floor/one", { number: 1 })).reruns.map((rerun) => rerun.name), Array(19).fill(name));
} finally {
  await cleanUp();
}
