#!/usr/bin/env node
// Restarts Chromium's graphics process under the built page, which wipes its canvases, and checks
// that every one comes back by itself. A page test has no step that does this.
import { spawn } from "node:child_process"
import { once } from "node:events"
import fs from "node:fs"
import http from "node:http"
import os from "node:os"
import path from "node:path"
import { setTimeout as sleep } from "node:timers/promises"

const twentiethDay = fs.readFileSync("site/src/rules/saves/twentieth_day.json", "utf8")

// This has every goal but one, which its next tick meets.
const nearlyDone = twentiethDay.replace(
  `"goals_met":["three_linked",`,
  `"goals_met":["first_wick","season_of_eight","season_of_twelve",`,
)

// A canvas has to come back as it was, unless it's `moving`, when it only has to be painted.
const scenes = [
  { name: "a new branch, paused", press: "[aria-label=Pause]" },
  { name: "the dry season, in play", save: twentiethDay, moving: ["branch", "close-up"] },
  { name: "the celebration", save: nearlyDone, shown: ".celebration" },
]

const types = { ".html": "text/html", ".js": "text/javascript" }

function serve(request, response) {
  const file = path.join(process.env.SITE, request.url == "/" ? "index.html" : request.url)
  if (!fs.existsSync(file)) return response.writeHead(404).end()
  response.writeHead(200, { "content-type": types[path.extname(file)] ?? "text/css" })
  response.end(fs.readFileSync(file))
}

// Calls `use` with a function that sends DevTools commands to a new Chromium.
async function withChromium(use) {
  const profile = fs.mkdtempSync(path.join(os.tmpdir(), "graphics-restart-"))
  const chromium = spawn(
    process.env.CHROME_PATH ?? process.env.CHROME ?? "chromium",
    [
      "--headless", "--no-sandbox", "--remote-debugging-pipe", `--user-data-dir=${profile}`,
      "--use-angle=swiftshader", "--enable-unsafe-swiftshader", "--ignore-gpu-blocklist",
      "--enable-gpu", "--enable-gpu-rasterization", "--window-size=1000,700",
    ],
    { stdio: ["ignore", "ignore", "ignore", "pipe", "pipe"], timeout: 180_000 },
  )

  const waiting = []
  let unread = ""
  chromium.stdio[4].on("data", chunk => {
    const messages = (unread + chunk).split("\0")
    unread = messages.pop()
    for (const message of messages.map(JSON.parse)) waiting[message.id]?.(message)
  })

  const exited = once(chromium, "exit")
  async function send(method, params = {}, sessionId) {
    const id = waiting.length
    const answered = new Promise(resolve => waiting.push(resolve))
    chromium.stdio[3].write(JSON.stringify({ id, method, params, sessionId }) + "\0")
    const reply = await Promise.race([answered, exited])
    if (!reply.result) throw new Error(`${method} failed: ${JSON.stringify(reply)}`)
    return reply.result
  }

  try {
    return await use(send)
  } finally {
    await send("Browser.close").catch(() => {})
    await exited
    fs.rmSync(profile, { recursive: true, force: true, maxRetries: 10 })
  }
}

// Runs in the page, and gives a canvas's mean red, green, blue and opacity.
function meanColor(canvas) {
  const pen = new OffscreenCanvas(64, 64).getContext("2d", { willReadFrequently: true })
  pen.drawImage(canvas, 0, 0, 64, 64)
  const sums = [0, 0, 0, 0]
  pen.getImageData(0, 0, 64, 64).data.forEach((value, i) => (sums[i % 4] += value))
  return sums.map(sum => sum / (64 * 64))
}

// Gives a line for each canvas that didn't come back.
async function restartGraphics(send, { name, save, press, shown = "main", moving = [] }) {
  const { targetId } = await send("Target.createTarget", { url: "about:blank" })
  const { sessionId } = await send("Target.attachToTarget", { targetId, flatten: true })

  async function run(expression) {
    const reply = await send("Runtime.evaluate", { expression, returnByValue: true }, sessionId)
    if (reply.exceptionDetails) throw new Error(reply.result.description)
    return reply.result.value
  }

  // This gives up when Chromium's time is over.
  async function until(condition) {
    while (!(await run(condition))) await sleep(100)
  }

  const source = `
    ${meanColor}
    addEventListener("contextrestored", event => (event.target.wasRestored = true), true)
    ${save ? `localStorage.setItem("branch", ${JSON.stringify(save)})` : ""}`
  await send("Page.enable", {}, sessionId)
  await send("Page.addScriptToEvaluateOnNewDocument", { source }, sessionId)
  await send("Page.navigate", { url: `http://127.0.0.1:${server.address().port}/` }, sessionId)
  await until(`document.querySelector("${shown}") && meanColor(branch)[3] > 0`)
  if (press) await run(`document.querySelector("${press}").click()`)
  await sleep(1000)

  const canvases = `[...document.querySelectorAll("canvas")]`
  const ids = await run(`${canvases}.map(it => it.id || it.parentElement.className)`)
  const before = await run(`${canvases}.map(meanColor)`)
  await send("Browser.crashGpuProcess")
  await until(`branch.wasRestored && meanColor(branch)[3] > 0`)
  await sleep(2000)
  const after = await run(`${canvases}.map(meanColor)`)

  return ids.flatMap((id, n) => {
    const isSame = before[n].every((value, i) => Math.abs(value - after[n][i]) < 1)
    if (after[n][3] > 0 && (isSame || moving.includes(id))) return []
    return [`${name}: ${id} was ${before[n].map(Math.round)}, and is ${after[n].map(Math.round)}`]
  })
}

const server = http.createServer(serve).listen(0, "127.0.0.1")
await once(server, "listening")
for (const scene of scenes) {
  for (const failure of await withChromium(send => restartGraphics(send, scene))) {
    console.error(failure)
    process.exitCode = 1
  }
}

server.close()
