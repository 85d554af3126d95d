#!/usr/bin/env node
// Gives the built server ten of the largest orders that it takes, has twenty inspections race for
// one batch on its real cores and a recount race one for another, and checks the figures and a
// changed name after killing it.
import assert from "node:assert/strict";
import { call, cleanUp, kill, post, signIn, start, wash } from "./support/server.mjs";

try {
  await start();
  await signIn();
  for (let i = 0; i < 10; i++) {
    const terms = { customer: "é".repeat(80), style: "Slim", required: 999_990, wash_limit: 20 };
    await call("orders/enter", { order: { terms, delivery: { pairs: 1_000_000, batch_size: 5_000 } } });
  }

  // Batch 2000 is the last of order 110.
  await wash(2000);
  const split = { passed: 4_000, rewashed: 989, spoiled: 11 };
  const division = { number: 2000, split, note: "", is_confirmed: true };
  const replies = await Promise.all(Array.from({ length: 20 }, () => post("floor/divide", division)));
  assert.deepEqual(replies.map((reply) => reply.status).sort(), [200, ...Array(19).fill(400)]);

  // Some pairs go back, so the floor has 2,000 batches whichever is saved.
  await wash(1);
  const [recount, passing] = await Promise.all([
    post("orders/recount", { batch: 1, change: { was: 5_000, now: 4_999 } }),
    post("floor/divide", { ...division, number: 1, split: { passed: 4_000, rewashed: 1_000, spoiled: 0 } }),
  ]);
  assert.deepEqual([recount.status, passing.status].sort(), [200, 400]);
  await wash(201);
  await call("orders/recount", { batch: 201, change: { was: 5_000, now: 4_999 } });

  const name = "é".repeat(100);
  await call("people/rename", { id: (await call("people/list"))[0].id, change: { was: "Manager", now: name } });

  await kill();
  await start();
  const began = performance.now();
  const work = await call("floor/work");
  console.log(`The floor's 2,000 batches came in ${Math.round(performance.now() - began)} ms.`);
  assert.equal(work.flatMap((load) => load.batches).length, 2000);
  assert.equal(work[0].order.number, 110);
  assert.deepEqual(work[0].order.tally, { received: 1_000_000, passed: 4_000, spoiled: 11, unfinished: 995_989 });
  assert.equal(await call("orders/short_count"), 1);
  const { received, passed } = (await call("orders/one", { number: 101 })).summary.tally;
  assert.deepEqual([received, passed], recount.ok ? [999_999, 0] : [1_000_000, 4_000]);
  assert.equal((await call("floor/one", { number: 201 })).batch.pairs, 4_999);
  assert.equal((await call("account/me")).name, name);
} finally {
  await cleanUp();
}
