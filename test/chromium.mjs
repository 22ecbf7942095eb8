// Serves the built site, and drives it in Chromium, for the scripts beside this file.
import assert from "node:assert/strict"
import { spawn } from "node:child_process"
import { mkdtempSync, readFileSync, rmSync } from "node:fs"
import { createServer } from "node:http"
import { tmpdir } from "node:os"
import { extname, join } from "node:path"
import { setTimeout as sleep } from "node:timers/promises"

const types = { ".html": "text/html", ".js": "text/javascript", ".css": "text/css" }
const server = createServer((request, response) => {
  const file = join(process.env.SITE, request.url === "/" ? "index.html" : request.url)
  try {
    const body = readFileSync(file)
    response.writeHead(200, { "content-type": types[extname(file)] ?? "text/plain" }).end(body)
  } catch {
    response.writeHead(404).end()
  }
})
await new Promise(resolve => server.listen(0, "127.0.0.1", resolve))

export const address = `http://127.0.0.1:${server.address().port}/`

const profile = mkdtempSync(join(tmpdir(), "courtyard-"))
const browser = spawn(
  process.env.CHROME_PATH ?? process.env.CHROME ?? "chromium",
  ["--headless", "--no-sandbox", "--remote-debugging-pipe", `--user-data-dir=${profile}`],
  { stdio: ["ignore", "ignore", "ignore", "pipe", "pipe"], timeout: 300_000 },
)
const exited = new Promise(resolve => browser.on("exit", resolve))

// Each message of the DevTools protocol is JSON, and ends with a zero byte.
const waiting = []
let unread = "", sessionId
browser.stdio[4].setEncoding("utf8").on("data", text => {
  const messages = (unread + text).split("\0")
  unread = messages.pop()
  for (const message of messages.map(line => JSON.parse(line))) waiting[message.id]?.(message)
})

export async function send(method, params) {
  const reply = await Promise.race([exited, new Promise(resolve => {
    const id = waiting.push(resolve) - 1
    browser.stdio[3].write(JSON.stringify({ id, sessionId, method, params }) + "\0")
  })])
  assert(reply?.result, `${method} gave ${JSON.stringify(reply)}`)
  return reply.result
}

export const read = async expression =>
  (await send("Runtime.evaluate", { expression, returnByValue: true })).result.value

export async function until(expression) {
  for (let tries = 0; !(await read(expression)); tries++) {
    assert(tries < 600, `this never came true: ${expression}`)
    await sleep(50)
  }
}

export async function press(letter) {
  const key = { key: letter, code: `Key${letter.toUpperCase()}` }
  for (const type of ["keyDown", "keyUp"]) await send("Input.dispatchKeyEvent", { type, ...key })
}

// The place is in the courtyard's own units.
export async function mouse(type, x, y) {
  const box = await read(`document.querySelector("#courtyard").getBoundingClientRect().toJSON()`)
  const at = { x: box.x + x * box.width / 960, y: box.y + y * box.width / 960 }
  await send("Input.dispatchMouseEvent", { type, ...at, button: "left", clickCount: 1 })
}

// Takes the steps in a blank tab, and then stops the browser and the server.
export async function play(steps) {
  try {
    const { targetId } = await send("Target.createTarget", { url: "about:blank" })
    sessionId = (await send("Target.attachToTarget", { targetId, flatten: true })).sessionId
    await send("Page.enable")
    await steps()
  } finally {
    browser.kill()
    await exited
    server.close()
    rmSync(profile, { recursive: true, force: true, maxRetries: 10 })
  }
}
