#!/usr/bin/env node
// Restarts Chromium's graphics under the built page, which a page test can't do, and expects every
// canvas to come back as it was.
import assert from "node:assert/strict"
import { spawn, spawnSync } from "node:child_process"
import { once } from "node:events"
import fs from "node:fs"
import http from "node:http"
import os from "node:os"
import path from "node:path"
import { setTimeout as sleep } from "node:timers/promises"

const { SITE, SKIP_FILE, CHROME, CHROME_PATH } = process.env

const chromium = [CHROME, CHROME_PATH, "chromium", "chromium-browser", "google-chrome"]
  .find(name => name && spawnSync(name, ["--version"]).status === 0)
if (!chromium) {
  fs.writeFileSync(SKIP_FILE, "Chromium wasn't found.")
  process.exit(0)
}

const types = { ".html": "text/html", ".js": "text/javascript", ".css": "text/css", ".wasm": "application/wasm" }
const server = http.createServer((request, reply) => {
  const file = path.join(SITE, new URL(request.url, address).pathname.replace(/\/$/, "/index.html"))
  if (!fs.existsSync(file)) return reply.writeHead(404).end()
  reply.writeHead(200, { "content-type": types[path.extname(file)] ?? "text/plain" })
  reply.end(fs.readFileSync(file))
}).listen(0, "127.0.0.1")
await once(server, "listening")
const address = `http://127.0.0.1:${server.address().port}/`

// These flags have canvases drawn on a GPU, which is itself in software.
const profile = fs.mkdtempSync(path.join(os.tmpdir(), "graphics-restart-"))
const browser = spawn(chromium, [
  "--headless", "--remote-debugging-pipe", `--user-data-dir=${profile}`, "--window-size=1280,900",
  "--enable-gpu", "--use-angle=swiftshader", "--enable-unsafe-swiftshader", "--ignore-gpu-blocklist",
  "--enable-gpu-rasterization", "--disable-gpu-process-crash-limit",
  ...(process.getuid() === 0 ? ["--no-sandbox"] : []),
], { stdio: ["ignore", "ignore", "ignore", "pipe", "pipe"], timeout: 240_000 })
const exited = once(browser, "exit")

// DevTools' messages are JSON, and each ends with a zero byte.
const waiting = []
let unread = ""
browser.stdio[4].setEncoding("utf8").on("data", text => {
  const messages = (unread + text).split("\0")
  unread = messages.pop()
  for (const message of messages.map(it => JSON.parse(it))) waiting[message.id]?.(message)
})

async function send(method, params = {}, sessionId) {
  const answer = new Promise(resolve => waiting.push(resolve))
  browser.stdio[3].write(JSON.stringify({ id: waiting.length - 1, method, params, sessionId }) + "\0")
  const gone = exited.then(() => ({ error: { message: "Chromium has exited" } }))
  const { result, error } = await Promise.race([answer, gone])
  assert.ifError(error)
  return result
}

let session
async function inPage(work, ...values) {
  const expression = `(${work})(...${JSON.stringify(values)})`
  const answer = await send("Runtime.evaluate", { expression, awaitPromise: true, returnByValue: true }, session)
  assert.ifError(answer.exceptionDetails?.exception)
  return answer.result.value
}

async function expectSoon(ask, expected) {
  for (const deadline = Date.now() + 30_000; ; await sleep(200)) {
    try {
      return assert.deepEqual(await ask(), expected)
    } catch (error) {
      if (Date.now() > deadline) throw error
    }
  }
}

const drawn = () => inPage(async () => {
  for (const _ of [1, 2]) await new Promise(requestAnimationFrame)
})

const painted = () => expectSoon(() => inPage(() => document.getElementById("adjusted")?.width), 900)

async function click(label) {
  await inPage(label => [...document.querySelectorAll("button")]
    .find(button => (button.ariaLabel ?? button.textContent) === label).click(), label)
  await drawn()
}

async function enterInput(index, input) {
  await inPage(index => document.getElementById(`point-${index}`).focus(), index)
  await drawn()
  await inPage(() => {
    document.getElementById("input").focus()
    document.getElementById("input").select()
  })
  await send("Input.insertText", { text: `${input}` }, session)
  await inPage(() => document.activeElement.blur())
  await drawn()
}

const points = () => inPage(() => [...document.querySelectorAll(".handle")].map(it => it.ariaValueText))

// A hash of each canvas. Reading one's own pixels would make Chromium move it off the GPU.
const pictures = () => inPage(() => Object.fromEntries([...document.querySelectorAll("canvas")].map(canvas => {
  const pen = new OffscreenCanvas(canvas.width, canvas.height).getContext("2d", { willReadFrequently: true })
  pen.drawImage(canvas, 0, 0)
  const bytes = pen.getImageData(0, 0, canvas.width, canvas.height).data
  return [canvas.id, bytes.some(byte => byte) ? bytes.reduce((hash, byte) => (hash * 31 + byte) | 0, 0) : "blank"]
})))

async function expectToSurviveRestart() {
  await drawn()
  const before = await pictures()
  assert.deepEqual(Object.keys(before).filter(id => before[id] === "blank"), [])
  await inPage(() => {
    window.restored = new Set()
    document.addEventListener("contextrestored", event => window.restored.add(event.target), true)
  })
  await send("Browser.crashGpuProcess")
  await expectSoon(() => inPage(() => window.restored.size), Object.keys(before).length)
  await expectSoon(pictures, before)
}

try {
  const { targetId } = await send("Target.createTarget", { url: address })
  session = (await send("Target.attachToTarget", { targetId, flatten: true })).sessionId
  await painted()

  // Misty lake, with lost shadows and blown highlights.
  await enterInput(0, 110)
  await enterInput(1, 180)
  await click("Split")
  await expectToSurviveRestart()
  await click("Undo")
  assert.deepEqual(await points(), ["110 to 0", "255 to 255"])

  // Whatever canvases each view has, however late they were made, and at every restart.
  await click("Pool hall")
  await painted()
  await enterInput(0, 60)
  for (const label of ["Before", "After", "Lookup tables"]) {
    await click(label)
    await expectToSurviveRestart()
  }
} finally {
  browser.kill()
  await exited
  server.close()
  fs.rmSync(profile, { recursive: true, force: true, maxRetries: 10 })
}
