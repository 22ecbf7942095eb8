#!/usr/bin/env node
// With Sound off, the game is silent. A page test can't hear, so this plays the built site in
// Chromium, and measures the signal that reaches the loudspeaker.
import assert from "node:assert/strict"
import { spawn } from "node:child_process"
import { mkdtempSync, readFileSync, rmSync } from "node:fs"
import { createServer } from "node:http"
import { tmpdir } from "node:os"
import { extname, join } from "node:path"
import { setTimeout as sleep } from "node:timers/promises"

const silence = 0.0001

// This runs in the page before the game does. `peak` is the loudest sample since it was reset.
function listen() {
  window.peak = 0
  const connect = AudioNode.prototype.connect
  AudioNode.prototype.connect = function (target, ...rest) {
    if (target instanceof AudioDestinationNode) {
      const meter = this.context.createScriptProcessor(4096, 1, 1)
      meter.onaudioprocess = event => {
        window.peak = Math.max(window.peak, ...event.inputBuffer.getChannelData(0).map(Math.abs))
      }
      connect.call(this, meter)
      connect.call(meter, target)
    }
    return connect.call(this, target, ...rest)
  }
}

const types = { ".html": "text/html", ".js": "text/javascript", ".css": "text/css" }
const server = createServer((request, response) => {
  const file = join(process.env.SITE, request.url === "/" ? "index.html" : request.url)
  try {
    const body = readFileSync(file)
    response.writeHead(200, { "content-type": types[extname(file)] ?? "text/plain" }).end(body)
  } catch {
    response.writeHead(404).end()
  }
})
await new Promise(resolve => server.listen(0, "127.0.0.1", resolve))

const profile = mkdtempSync(join(tmpdir(), "silence-"))
const browser = spawn(
  process.env.CHROME_PATH ?? process.env.CHROME ?? "chromium",
  ["--headless", "--no-sandbox", "--remote-debugging-pipe", `--user-data-dir=${profile}`],
  { stdio: ["ignore", "ignore", "ignore", "pipe", "pipe"], timeout: 300_000 },
)
const exited = new Promise(resolve => browser.on("exit", resolve))

// Each message of the DevTools protocol is JSON, and ends with a zero byte.
const waiting = []
let unread = "", sessionId
browser.stdio[4].setEncoding("utf8").on("data", text => {
  const messages = (unread + text).split("\0")
  unread = messages.pop()
  for (const message of messages.map(line => JSON.parse(line))) waiting[message.id]?.(message)
})

async function send(method, params) {
  const reply = await Promise.race([exited, new Promise(resolve => {
    const id = waiting.push(resolve) - 1
    browser.stdio[3].write(JSON.stringify({ id, sessionId, method, params }) + "\0")
  })])
  assert(reply?.result, `${method} gave ${JSON.stringify(reply)}`)
  return reply.result
}

const read = async expression =>
  (await send("Runtime.evaluate", { expression, returnByValue: true })).result.value

async function until(expression) {
  for (let tries = 0; !(await read(expression)); tries++) {
    assert(tries < 600, `this never came true: ${expression}`)
    await sleep(50)
  }
}

async function press(letter) {
  const key = { key: letter, code: `Key${letter.toUpperCase()}` }
  for (const type of ["keyDown", "keyUp"]) await send("Input.dispatchKeyEvent", { type, ...key })
}

// The place is in the courtyard's own units.
async function mouse(type, x, y) {
  const box = await read(`document.querySelector("#courtyard").getBoundingClientRect().toJSON()`)
  const at = { x: box.x + x * box.width / 960, y: box.y + y * box.width / 960 }
  await send("Input.dispatchMouseEvent", { type, ...at, button: "left", clickCount: 1 })
}

const water = `parseInt(document.querySelector(".water dd").textContent)`

// Each step waits for the page to show that it has happened, however slow the machine is.
const steps = {
  async "a stroke"() {
    await mouse("mousePressed", 300, 300)
    for (const x of [340, 380, 420, 460]) {
      await mouse("mouseMoved", x, 300)
      await until(`${water} < ${await read(water)} - 5`)
    }
    await mouse("mouseReleased", 460, 300)
  },
  async "a dip"() {
    await mouse("mouseMoved", 150, 600)
    await until(`${water} === 400`)
  },
  async "a photograph"() {
    await press("p")
    await until(`!!document.querySelector("dialog[open]")`)
    await read(`[...document.querySelectorAll(".choices button")].at(-2).click()`)
    await until(`!document.querySelector("dialog") && document.activeElement.id === "courtyard"`)
  },
}

// Lets the last sound die away, and leaves `peak` ready for the next.
async function hush() {
  for (let tries = 0; ; tries++) {
    assert(tries < 40, "the game never falls silent")
    await read("window.peak = 0")
    await sleep(700)
    if ((await read("peak")) < silence) return
  }
}

try {
  const { targetId } = await send("Target.createTarget", { url: "about:blank" })
  sessionId = (await send("Target.attachToTarget", { targetId, flatten: true })).sessionId
  await send("Page.enable")
  await send("Page.addScriptToEvaluateOnNewDocument", { source: `(${listen})()` })
  await send("Page.navigate", { url: `http://127.0.0.1:${server.address().port}/` })
  await until(`document.activeElement?.id === "courtyard"`)
  await press("r")
  for (const isOn of [true, false]) {
    await until(`!!document.querySelector(".tools [aria-pressed='${isOn}']")`)
    await hush()
    for (const [name, step] of Object.entries(steps)) {
      await step()
      if (isOn) {
        await until(`peak > ${silence}`)
        await hush()
      } else {
        await sleep(1000)
        assert((await read("peak")) < silence, `${name} made a sound with Sound off`)
      }
    }
    await press("m")
  }
} finally {
  browser.kill()
  await exited
  server.close()
  rmSync(profile, { recursive: true, force: true, maxRetries: 10 })
}
