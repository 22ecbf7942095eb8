#!/usr/bin/env node
// Chalks the largest design with a shaky mouse in the built site, and opens its link, with the
// browser's own clipboard refusing to copy it. Then touches it up.
import assert from "node:assert/strict"
import { address, click, mouse, play, read, send, shows, textOf, until, visit } from "./chromium.mjs"

async function paintOnlyPage() {
  await click("Album")
  await shows(".my-designs li")
  assert.equal(await read(`document.querySelectorAll(".my-designs li").length`), 1)
  await click("Paint")
  await until(`!document.querySelector("dialog")`)
}

// 24 characters, and 319 bytes.
const name = "🧑🏽‍🌾".repeat(20) + "क्षि" + "永永a"

await play(async () => {
  await send("Emulation.setDeviceMetricsOverride", { width: 1366, height: 800, deviceScaleFactor: 1, mobile: false })
  await send("Browser.setPermission", { permission: { name: "clipboard-write" }, setting: "denied" })
  await visit(address)
  await click("Chalk your own")
  await shows(".name input")

  // Every move makes a corner, and each leg is about as short as it can be.
  for (let stroke = 0; stroke < 40; stroke++) {
    const [x, y] = [230 + stroke % 5 * 140, 70 + Math.floor(stroke / 5) * 80]
    const legs = stroke < 39 ? 14 : 60
    await mouse("mousePressed", x, y)
    for (let leg = 1; leg <= legs; leg++) await mouse("mouseMoved", x + leg % 20 * 6, y + leg % 2 * 6)
    await mouse("mouseReleased", x, y)
  }

  await until(`document.querySelector(".chalk dd").textContent === "0 units, 0 strokes"`)
  const total = `0 of ${await textOf(".total strong")}`
  await read(`document.querySelector(".name input").focus()`)
  await send("Input.insertText", { text: name + "too long" })
  await click("Paint it")
  await click("Take the photograph")
  await click("Copy link")
  await shows(".shown-link input")
  const link = await read(`document.querySelector(".shown-link input").value`)
  assert(link.startsWith(address) && link.length - address.length <= 2000)

  // The link opens it, and then so does the album, with no link.
  await visit(link)
  await until(`location.href === "${address}"`)
  assert.deepEqual([await textOf(".place h2"), await textOf(".total")], [name, total])
  await visit(address)
  await paintOnlyPage()
  assert.deepEqual([await textOf(".place h2"), await textOf(".total")], [name, total])

  // Touching up has all its chalk used, and saves it on the same page without its last stroke.
  await click("Album")
  await click("Touch up")
  await shows(".name input")
  assert.equal(await textOf(".chalk dd"), "0 units, 0 strokes")
  assert.equal(await read(`document.querySelector(".name input").value`), name)
  await click("Undo")
  await until(`document.querySelector(".chalk dd").textContent.endsWith(" 1 stroke")`)
  const smaller = `0 of ${await textOf(".total strong")}`
  assert.notEqual(smaller, total)
  await click("Paint it")
  await shows(".shutter")
  await visit(address)
  await paintOnlyPage()
  assert.deepEqual([await textOf(".place h2"), await textOf(".total")], [name, smaller])
})
