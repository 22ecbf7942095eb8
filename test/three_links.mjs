#!/usr/bin/env node
// Links that open in three tabs at once are all kept, and one that's then deleted stays deleted.
import assert from "node:assert/strict"
import { setTimeout as sleep } from "node:timers/promises"
import {
  address, keepLine, openTab, play, read, savedPages, send, shows, visit,
} from "./chromium.mjs"

const links = ["TDA.wlDI21DI.46a616d3", "TDE.wlEs21Es.b0972dd8", "TDI.wlGQ21GQ.bb34335f"]

await play(async () => {
  await visit(address)
  await keepLine("Line")
  const tabs = [await openTab(), await openTab(), await openTab()]
  await Promise.all(tabs.map((tab, n) => send("Page.navigate", { url: `${address}#circle.${links[n]}` }, tab)))
  await sleep(5000)

  await openTab()
  const pages = await savedPages()
  assert.deepEqual(pages.toSorted(), ["L0", "L1", "L2", "Line"])
  await read(`document.querySelector("[aria-label='Delete L1']").click()`)
  await shows(".confirm")
  await read(`[...document.querySelectorAll(".confirm button")].find(it => it.textContent === "Delete").click()`)
  await sleep(5000)
  assert.deepEqual(await savedPages(), pages.filter(name => name !== "L1"))
})
