#!/usr/bin/env node
// A link that's the first thing opened after the browser was killed is kept, with all that was there.
import assert from "node:assert/strict"
import { setTimeout as sleep } from "node:timers/promises"
import {
  address, keepLine, killAndRestart, photographDab, play, savedPages, showsTitle, visit,
} from "./chromium.mjs"

await play(async () => {
  await visit(address)
  await keepLine("Mine")

  // Chromium writes the design to disk in this time, and then puts off writing the photograph.
  await sleep(7000)
  const mine = await photographDab(500, 360)
  await sleep(5000)
  await killAndRestart()

  await visit(`${address}#circle.RnJpZW5k.wlH021H0.c739b698`)
  await showsTitle("Friend")
  await sleep(1000)
  const friends = await photographDab(500, 500)
  assert.deepEqual(await savedPages(), ["Friend", friends, "Mine", mine])
})
