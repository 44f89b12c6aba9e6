#!/usr/bin/env node
// Reports a large fleet's trips to the built server, with one trailer that always shakes. It checks
// that the board names just that trailer, and that finding its fault clears its partners of the last
// 60 days, and leaves the rest to check. It searches the longest notes, and prints how long the
// heaviest queries take.
import assert from "node:assert/strict";
import { spawn } from "node:child_process";
import { setTimeout as sleep } from "node:timers/promises";

const tripCount = Number(process.env.TRIPS ?? 20_000);
const login = { email: "admin@example.com", password: "a-long-password" };

// As many different words as fit in a search. Every other trip's note has them all, after accents
// that bring it up to 500 characters.
const letters = [..."abcdefghijklm"];
const manyWords = letters.flatMap((a) => letters.map((b) => a + b)).slice(0, 166);
const longNote = manyWords.join("").toUpperCase().padStart(500, "é");

let cookie = "";
let serverLog = "";

async function call(name, body = {}) {
  const reply = await fetch(`${process.env.URL}/_calls/${name}`, {
    method: "POST",
    headers: { "content-type": "application/json", origin: process.env.URL, cookie },
    body: JSON.stringify(body),
  });
  const text = await reply.text();
  assert(reply.ok, `${name} got ${reply.status}: ${text}`);
  cookie ||= reply.headers.getSetCookie().map((line) => line.split(";")[0]).join("; ");
  return text && JSON.parse(text);
}

async function timed(name, body) {
  const start = performance.now();
  const result = await call(name, body);
  console.log(`${name} took ${Math.round(performance.now() - start)} ms`);
  return result;
}

async function waitForServer() {
  for (let tries = 0; tries < 300; tries++) {
    if (await fetch(`${process.env.URL}/healthz`).then((reply) => reply.ok, () => false)) return;
    await sleep(100);
  }
  assert.fail("the server didn't start");
}

// The server prints its mail, and the invitation's link is in that.
async function becomeMechanic() {
  const mo = { email: "mo@example.com", password: login.password };
  await call("people/invite", { name: "Mo", email: mo.email, role: "mechanic" });
  const mailedCode = () => serverLog.match(/reset#([\w.-]+)/)?.[1];
  for (let tries = 0; tries < 300 && !mailedCode(); tries++) await sleep(100);
  await call("reset/set_password", { code: mailedCode(), password: mo.password });
  cookie = "";
  await call("account/sign_in", mo);
}

async function addUnits(kind, count) {
  const numbers = Array.from({ length: count }, (_, i) => `${i}`);
  await call("units/add", { kind, numbers, description: "" });
  return (await call("units/tags")).filter((unit) => unit.kind === kind);
}

async function reportTrips(tractors, trailers) {
  const now = Date.now();
  let reported = 0;
  async function driver() {
    while (reported < tripCount) {
      const i = ++reported;
      const trailer = trailers[i % trailers.length];
      const sent = {
        tractor_id: tractors[i % tractors.length].id,
        trailer_id: trailer.id,
        set_off: new Date(now - i * 600_000).toISOString(),
        symptoms: trailer.number === "7" ? ["shake"] : [],
        note: i % 2 === 0 ? longNote : "Worse in the wet",
      };
      await call("trips/report", { sent });
    }
  }
  await Promise.all(Array.from({ length: 32 }, driver));
}

const server = spawn(process.env.PROGRAM, {
  env: { ...process.env, ADMIN_EMAIL: login.email, ADMIN_PASSWORD: login.password, SMTP: "log" },
  timeout: 300_000,
});
for (const stream of [server.stdout, server.stderr]) stream.on("data", (text) => serverLog += text);

try {
  await waitForServer();
  await call("account/sign_in", login);
  await becomeMechanic();
  await reportTrips(await addUnits("tractor", 200), await addUnits("trailer", 499));

  const board = await timed("board/current");
  assert.deepEqual(board.suspects.map(({ unit }) => `${unit.kind} ${unit.number}`), ["trailer 7"]);
  const drawing = await timed("pairings/drawing", { focus: "fleet", period: "ever" });
  assert.equal(drawing.links.length, 150);
  const log = await timed("trip_log/page", { scope: "everyone", query: {} });
  assert.equal(log.total, tripCount);

  // Trailer 7 ran every 499th trip, each time with another tractor, and 18 of those are in 60 days.
  const { unit, partners } = board.suspects[0];
  const repair = { unit_id: unit.id, work: "x".repeat(500), found: ["shake", "pull", "flicker"] };
  for (let i = 0; i < 1000; i++) await call("repairs/record", repair);
  const repaired = await timed("board/current");
  assert.deepEqual(repaired.suspects, []);
  assert.equal(repaired.to_check.length, partners.length - 18);
  const fleet = await timed("units/list");
  assert.equal(fleet.filter((it) => it.standing === "had_trouble").length, partners.length - 18);

  // The most units that one request can add, and a search of as many bytes as the log takes.
  const numbers = Array.from({ length: 1000 }, (_, i) => `MSKU${String(i).padStart(8, "0")}`);
  await timed("units/add", { kind: "trailer", numbers, description: "" });
  const query = { search: "trailer " + "498".padStart(492, "0") };
  const found = await timed("trip_log/page", { scope: "everyone", query });
  assert.equal(found.total, Math.floor((tripCount + 1) / 499));

  const search = (words) => timed("trip_log/page", { scope: "everyone", query: { search: words } });
  assert.equal((await search(manyWords.join(" "))).total, Math.floor(tripCount / 2));
  assert.equal((await search("wet mo")).total, Math.ceil(tripCount / 2));
} finally {
  server.kill();
}
