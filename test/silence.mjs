#!/usr/bin/env node
// With Sound off, the game is silent. A page test can't hear, so this plays the built site in
// Chromium, and measures the signal that reaches the loudspeaker.
import assert from "node:assert/strict"
import { setTimeout as sleep } from "node:timers/promises"
import { address, mouse, play, press, read, send, until } from "./chromium.mjs"

const silence = 0.0001

// This runs in the page before the game does. `peak` is the loudest sample since it was reset.
function listen() {
  window.peak = 0
  const connect = AudioNode.prototype.connect
  AudioNode.prototype.connect = function (target, ...rest) {
    if (target instanceof AudioDestinationNode) {
      const meter = this.context.createScriptProcessor(4096, 1, 1)
      meter.onaudioprocess = event => {
        window.peak = Math.max(window.peak, ...event.inputBuffer.getChannelData(0).map(Math.abs))
      }
      connect.call(this, meter)
      connect.call(meter, target)
    }
    return connect.call(this, target, ...rest)
  }
}

const water = `parseInt(document.querySelector(".water dd").textContent)`

// Each step waits for the page to show that it has happened, however slow the machine is.
const steps = {
  async "a stroke"() {
    await mouse("mousePressed", 300, 300)
    for (const x of [340, 380, 420, 460]) {
      await mouse("mouseMoved", x, 300)
      await until(`${water} < ${await read(water)} - 5`)
    }
    await mouse("mouseReleased", 460, 300)
  },
  async "a dip"() {
    await mouse("mouseMoved", 150, 600)
    await until(`${water} === 400`)
  },
  async "a photograph"() {
    await press("p")
    await until(`!!document.querySelector("dialog[open]")`)
    await read(`[...document.querySelectorAll(".choices button")].at(-2).click()`)
    await until(`!document.querySelector("dialog") && document.activeElement.id === "courtyard"`)
  },
}

// Lets the last sound die away, and leaves `peak` ready for the next.
async function hush() {
  for (let tries = 0; ; tries++) {
    assert(tries < 40, "the game never falls silent")
    await read("window.peak = 0")
    await sleep(700)
    if ((await read("peak")) < silence) return
  }
}

await play(async () => {
  await send("Page.addScriptToEvaluateOnNewDocument", { source: `(${listen})()` })
  await send("Page.navigate", { url: address })
  await until(`document.activeElement?.id === "courtyard"`)
  await press("r")
  for (const isOn of [true, false]) {
    await until(`!!document.querySelector(".tools [aria-pressed='${isOn}']")`)
    await hush()
    for (const [name, step] of Object.entries(steps)) {
      await step()
      if (isOn) {
        await until(`peak > ${silence}`)
        await hush()
      } else {
        await sleep(1000)
        assert((await read("peak")) < silence, `${name} made a sound with Sound off`)
      }
    }
    await press("m")
  }
})
