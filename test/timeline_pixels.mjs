#!/usr/bin/env node
// Compares pictures of the timeline with the plan, a column of pixels at a time. Marks can all be
// in the right place and still paint each other out, which only a picture shows.
import { execFileSync } from "node:child_process";
import { readFileSync } from "node:fs";
import { inflateSync } from "node:zlib";

// The days are named as in timeline.tests. Each is seen from before its reading, and from within it.
const days = [
  { day: "commuter", times: [26_280, 28_800] },
  { day: "long_read", times: [25_200, 32_400] },
  { day: "with_page_sleep(long_read, :idle)", times: [25_200] },
  { day: "crowded_day", times: [30_000] },
];
const scenes = days.flatMap(({ day, times }) =>
  times.flatMap((time) =>
    [375, 1400].flatMap((width) =>
      ["1 h", "3 h", "9 h"].map((hours) => ({ day, width, hours, time })),
    ),
  ),
);

// Returns a function that gives a pixel's color. Chromium writes 8-bit RGB or RGBA.
function readPng(path) {
  const file = readFileSync(path);
  const size = file[25] === 6 ? 4 : 3;
  const stride = file.readUInt32BE(16) * size + 1;
  const parts = [];
  for (let at = 8; at < file.length; at += file.readUInt32BE(at) + 12) {
    const body = file.subarray(at + 8, at + 8 + file.readUInt32BE(at));
    if (file.toString("latin1", at + 4, at + 8) === "IDAT") parts.push(body);
  }

  const bytes = inflateSync(Buffer.concat(parts));
  for (let row = 0; row < bytes.length; row += stride) {
    for (let at = row + 1; at < row + stride; at++) {
      const left = at - size > row ? bytes[at - size] : 0;
      const up = row > 0 ? bytes[at - stride] : 0;
      const corner = row > 0 && at - size > row ? bytes[at - stride - size] : 0;
      const error = (guess) => Math.abs(left + up - corner - guess);
      const paeth = [left, up, corner].reduce((best, it) => (error(it) < error(best) ? it : best));
      bytes[at] += [0, left, up, (left + up) >> 1, paeth][bytes[row]];
    }
  }

  return (x, y) => {
    const at = Math.floor(y) * stride + 1 + Math.floor(x) * size;
    return [...bytes.subarray(at, at + 3)];
  };
}

const isLike = (a, b, within) => a.every((part, i) => Math.abs(part - b[i]) <= within);
const boxOf = ([x, y, width, height]) => ({ x, y, width, height });

function faultsIn(colorAt, [boxes, gaps, turns]) {
  const [frame, sleep, now, pages, turnKey, ...depthKeys] = boxes.map(boxOf);
  const xOf = (time) => sleep.x + (sleep.width * time) / gaps.at(-1)[1];
  const isInFrame = (x) => frame.x + 2 <= x && x < frame.x + frame.width - 2;

  // The keys beside the lane give each depth's color, and how far down its bar hangs. Below a bar,
  // the wakeups' lines may only tint the sheet.
  const depthColors = depthKeys.map((key) => colorAt(key.x + key.width - 3, key.y + 7));
  const sheet = colorAt(depthKeys[0].x, depthKeys[0].y);
  const shows = (x, depth) =>
    depthKeys.every((key, row) => {
      const color = colorAt(x, key.y + 7);
      const isBar = isLike(color, depthColors[depth], 4);
      return row <= depth ? isBar : !isBar && isLike(color, sheet, 110);
    });

  // A line a pixel wide may part two sleeps, so long as such lines are well apart.
  const faults = [];
  let lastLine = -Infinity;
  for (let x = Math.ceil(frame.x + 2); isInFrame(x); x++) {
    const isUnderOutline = [now.x, now.x + now.width].some((edge) => Math.abs(x - edge) < 3);
    const here = gaps.filter(([from, to]) => xOf(from) < x + 1.5 && xOf(to) > x - 0.5);
    if (isUnderOutline || here.length === 0 || here.some(([, , depth]) => shows(x, depth))) continue;
    if (x - lastLine < 12 || !gaps.some(([, to]) => Math.abs(xOf(to) - x) <= 2)) {
      faults.push(`no sleep at x = ${x}`);
    }

    lastLine = x;
  }

  const turnColor = colorAt(turnKey.x + 4, turnKey.y + 4);
  for (const x of turns.map(xOf).filter(isInFrame)) {
    const isMarked = [12, 13].every((down) => isLike(colorAt(x, pages.y + down), turnColor, 16));
    if (!isMarked) faults.push(`no page turn at x = ${Math.floor(x)}`);
  }

  return faults;
}

const lines = scenes.map(
  ({ day, width, hours, time }, i) => `picture("timeline-${i}", ${day}, ${width}, "${hours}", ${time})`,
);
const answer = execFileSync(
  "stet",
  ["eval", "site/src/views/timeline.stet", "--json", "--for", "10m", ...lines],
  { maxBuffer: Infinity },
);

for (const [i, line] of JSON.parse(answer).lines.entries()) {
  const path = `tmp/screenshots/timeline-${i}.png`;
  const faults = faultsIn(readPng(path), JSON.parse(JSON.parse(line.cases[0].results[0])));
  if (faults.length > 0) {
    console.log(`${line.text}: ${faults.length} faults, from ${faults[0]} to ${faults.at(-1)}`);
    process.exitCode = 1;
  }
}
