// Serves the built site, and drives it in Chromium, for the scripts beside this file.
import assert from "node:assert/strict"
import { spawn } from "node:child_process"
import { mkdtempSync, readFileSync, rmSync } from "node:fs"
import { createServer } from "node:http"
import { tmpdir } from "node:os"
import { extname, join } from "node:path"
import { setTimeout as sleep } from "node:timers/promises"

const types = { ".html": "text/html", ".js": "text/javascript", ".css": "text/css" }
const server = createServer((request, response) => {
  const file = join(process.env.SITE, request.url === "/" ? "index.html" : request.url)
  try {
    const body = readFileSync(file)
    response.writeHead(200, { "content-type": types[extname(file)] ?? "text/plain" }).end(body)
  } catch {
    response.writeHead(404).end()
  }
})
await new Promise(resolve => server.listen(0, "127.0.0.1", resolve))

export const address = `http://127.0.0.1:${server.address().port}/`

const profile = mkdtempSync(join(tmpdir(), "courtyard-"))
const waiting = []
let browser, exited, currentTab

// The browser's processes are a group of their own, so that they can all be killed at once.
function launch() {
  browser = spawn(
    process.env.CHROME_PATH ?? process.env.CHROME ?? "chromium",
    ["--headless", "--no-sandbox", "--remote-debugging-pipe", `--user-data-dir=${profile}`],
    { stdio: ["ignore", "ignore", "ignore", "pipe", "pipe"], timeout: 300_000, detached: true },
  )
  exited = new Promise(resolve => browser.on("exit", resolve))

  // Each message of the DevTools protocol is JSON, and ends with a zero byte.
  let unread = ""
  browser.stdio[4].setEncoding("utf8").on("data", text => {
    const messages = (unread + text).split("\0")
    unread = messages.pop()
    for (const message of messages.map(line => JSON.parse(line))) waiting[message.id]?.(message)
  })
}

async function kill() {
  if (browser.exitCode === null && browser.signalCode === null) process.kill(-browser.pid, "SIGKILL")
  await exited
}

export async function send(method, params, sessionId = currentTab) {
  const reply = await Promise.race([exited, new Promise(resolve => {
    const id = waiting.push(resolve) - 1
    browser.stdio[3].write(JSON.stringify({ id, sessionId, method, params }) + "\0")
  })])
  assert(reply?.result, `${method} gave ${JSON.stringify(reply)}`)
  return reply.result
}

// Opens a blank tab, in which the later steps are taken.
export async function openTab() {
  currentTab = undefined
  const { targetId } = await send("Target.createTarget", { url: "about:blank" })
  currentTab = (await send("Target.attachToTarget", { targetId, flatten: true })).sessionId
  await send("Page.enable")
  return currentTab
}

export async function turnTo(tab) {
  currentTab = tab
  await send("Page.bringToFront")
}

// The browser has no chance to write anything, and starts again with a blank tab.
export async function killAndRestart() {
  await kill()
  launch()
  await openTab()
}

export const read = async expression =>
  (await send("Runtime.evaluate", { expression, returnByValue: true })).result.value

export async function until(expression) {
  for (let tries = 0; !(await read(expression)); tries++) {
    assert(tries < 600, `this never came true: ${expression}`)
    await sleep(50)
  }
}

export const textOf = selector => read(`document.querySelector("${selector}")?.textContent`)
export const shows = selector => until(`!!document.querySelector("${selector}")`)

export async function click(label) {
  const find = `[...document.querySelectorAll("button")].find(it => it.textContent.includes("${label}"))`
  await until(`!!${find}`)
  await read(`${find}.click()`)
}

export async function visit(url) {
  await send("Page.navigate", { url: "about:blank" })
  await until(`location.href === "about:blank"`)
  await send("Page.navigate", { url })
  await shows(".total")
}

export async function press(letter) {
  const key = { key: letter, code: `Key${letter.toUpperCase()}` }
  for (const type of ["keyDown", "keyUp"]) await send("Input.dispatchKeyEvent", { type, ...key })
}

// The place is in the courtyard's own units.
export async function mouse(type, x, y) {
  const box = await read(`document.querySelector("#courtyard").getBoundingClientRect().toJSON()`)
  const at = { x: box.x + x * box.width / 960, y: box.y + y * box.width / 960 }
  await send("Input.dispatchMouseEvent", { type, ...at, button: "left", clickCount: 1 })
}

// Takes the steps in a blank tab, and then stops the browser and the server.
export async function play(steps) {
  launch()
  try {
    await openTab()
    await steps()
  } finally {
    await kill()
    server.close()
    rmSync(profile, { recursive: true, force: true, maxRetries: 10 })
  }
}

// Dabs at this place and takes the photograph. Gives its score.
export async function photographDab(x, y) {
  await mouse("mousePressed", x, y)
  await until(`parseInt(document.querySelector(".total strong").textContent) > 0`)
  await mouse("mouseReleased", x, y)
  await press("p")
  await shows(".final dd")
  return textOf(".final dd")
}

export async function keepLine(name) {
  await click("Chalk your own")
  await shows(".name input")
  await mouse("mousePressed", 300, 360)
  await mouse("mouseMoved", 700, 360)
  await mouse("mouseReleased", 700, 360)
  await read(`document.querySelector(".name input").focus()`)
  await send("Input.insertText", { text: name })
  await click("Paint it")
  await showsTitle(name)
}

export const showsTitle = name => until(`document.querySelector(".place h2")?.textContent === "${name}"`)

// Loads the page afresh, and gives each design's name, with its score if it has a photograph.
export async function savedPages() {
  await visit(address)
  await sleep(2000)
  await click("Album")
  await shows(".my-designs")
  return read(`[...document.querySelectorAll(".my-designs :is(.title, .best)")].map(it => it.textContent)`)
}
