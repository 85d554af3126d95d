#!/usr/bin/env node
// On the built server, a million pairs go back in 200 batches, each with the longest note. They're
// combined and split into 200 again twenty times over, and then three kinds of press race for one.
import assert from "node:assert/strict";
import { call, cleanUp, kill, post, signIn, start, wash } from "./support/server.mjs";

const slowest = {};

async function timed(name, body) {
  const began = performance.now();
  const result = await call(name, body);
  slowest[name] = Math.max(slowest[name] ?? 0, Math.round(performance.now() - began));
  return result;
}

async function onFloor() {
  return (await timed("floor/work"))[0].batches.map(({ number, pairs }) => ({ number, pairs }));
}

try {
  await start();
  await signIn();
  const terms = { customer: "Harbor", style: "Slim", required: 999_990, wash_limit: 2 };
  await call("orders/enter", { order: { terms, delivery: { pairs: 1_000_000, batch_size: 5_000 } } });
  for (let number = 1; number <= 200; number++) {
    await wash(number);
    const split = { passed: 0, rewashed: 5_000, spoiled: 0 };
    await call("floor/divide", { number, split, note: "é".repeat(200), is_confirmed: false });
  }

  for (let round = 0; round < 20; round++) {
    const { first } = await timed("floor/combine", { chosen: await onFloor() });
    await timed("floor/split_batch", { choice: { number: first, pairs: 1_000_000 }, batch_size: 5_000 });
  }

  const [choice, ...others] = await onFloor();
  assert.equal(others.length, 199);
  const replies = await Promise.all(others.slice(0, 7).flatMap((other) => [
    post("floor/combine", { chosen: [choice, other] }),
    post("floor/split_batch", { choice, batch_size: 25 }),
    post("floor/start_wash", { seen: { batch: choice.number } }),
  ]));
  assert.deepEqual(replies.map((reply) => reply.status).sort(), [200, ...Array(20).fill(400)]);

  await kill();
  await start();
  assert.equal((await onFloor()).reduce((sum, batch) => sum + batch.pairs, 0), 1_000_000);
  const order = await timed("orders/one", { number: 101 });
  assert.deepEqual(order.summary.tally, { received: 1_000_000, passed: 0, spoiled: 0, unfinished: 1_000_000 });
  assert.equal((await timed("floor/one", { number: others.at(-1).number })).batch.carried_notes.length, 200);
  console.log("The slowest of each call, in ms:", slowest);
} finally {
  await cleanUp();
}
