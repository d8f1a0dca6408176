#!/usr/bin/env node
// Pastes into the built page with a real Ctrl+V. The page tests' `paste` leaves out what the browser
// does next, which is to put the text in whichever field has the focus by then.
import assert from "node:assert/strict"
import { spawn } from "node:child_process"
import { once } from "node:events"
import fs from "node:fs"
import http from "node:http"
import os from "node:os"
import path from "node:path"
import { setTimeout as sleep } from "node:timers/promises"

const { SITE, CHROME, CHROME_PATH } = process.env
const types = { ".html": "text/html", ".js": "text/javascript", ".css": "text/css" }
const server = http.createServer((request, response) => {
  const file = path.join(SITE, request.url === "/" ? "index.html" : request.url)
  fs.readFile(file, (error, body) => {
    response.writeHead(error ? 404 : 200, { "content-type": types[path.extname(file)] ?? "" })
    response.end(body)
  })
})
await once(server.listen(0, "127.0.0.1"), "listening")

// Chromium has no sandbox for root, and it only opens this project's page.
const profile = fs.mkdtempSync(path.join(os.tmpdir(), "paste-"))
const chromium = spawn(
  CHROME ?? CHROME_PATH ?? "chromium",
  ["--headless", "--no-sandbox", "--remote-debugging-pipe", `--user-data-dir=${profile}`],
  { stdio: ["ignore", "ignore", "ignore", "pipe", "pipe"], timeout: 300_000 },
)

// Otherwise a call would wait forever for its reply.
const ended = once(chromium, "exit").then(() => ({ error: new Error("Chromium has ended") }))
const replies = []
let unread = ""
chromium.stdio[4].setEncoding("utf8").on("data", chunk => {
  const messages = (unread + chunk).split("\0")
  unread = messages.pop()
  for (const message of messages.map(text => JSON.parse(text))) replies[message.id]?.(message)
})

async function send(method, params, sessionId) {
  const reply = new Promise(resolve => {
    const id = replies.push(resolve) - 1
    chromium.stdio[3].write(JSON.stringify({ id, method, params, sessionId }) + "\0")
  })
  const { result, error } = await Promise.race([reply, ended])
  assert.ifError(error)
  return result
}

// Each tab starts with nothing stored.
async function openTab() {
  const { browserContextId } = await send("Target.createBrowserContext")
  const url = `http://127.0.0.1:${server.address().port}/`
  await send("Browser.grantPermissions", { browserContextId, permissions: ["clipboardSanitizedWrite"] })
  const { targetId } = await send("Target.createTarget", { url, browserContextId, width: 1400, height: 900 })
  const { sessionId } = await send("Target.attachToTarget", { targetId, flatten: true })
  await send("Emulation.setFocusEmulationEnabled", { enabled: true }, sessionId)

  async function run(expression) {
    const options = { expression, awaitPromise: true, returnByValue: true, userGesture: true }
    const { result, exceptionDetails } = await send("Runtime.evaluate", options, sessionId)
    assert.equal(exceptionDetails, undefined)
    return result.value
  }

  const find = selector => `document.querySelector(${JSON.stringify(selector)})`
  async function waitFor(selector) {
    for (const deadline = Date.now() + 30_000; !(await run(`${find(selector)} != null`)); await sleep(50)) {
      assert(Date.now() < deadline, `${selector} never appeared`)
    }
  }

  async function use(selector, member) {
    await waitFor(selector)
    return run(`${find(selector)}.${member}`)
  }

  async function paste(text) {
    await run(`navigator.clipboard.writeText(${JSON.stringify(text)})`)
    const key = { key: "v", code: "KeyV", modifiers: 2 }
    await send("Input.dispatchKeyEvent", { ...key, type: "keyDown", commands: ["paste"] }, sessionId)
    await send("Input.dispatchKeyEvent", { ...key, type: "keyUp" }, sessionId)
  }

  // The suggestions come once the page's script is running.
  await waitFor(".suggestion")
  const type = text => send("Input.insertText", { text }, sessionId)
  const close = () => send("Target.disposeBrowserContext", { browserContextId })
  return { run, waitFor, use, paste, type, close }
}

const field = ".editor textarea"
const headless = "/,,0,100\napp.js,/,100,200\n"

async function aFirstTableWithNoHeaderCanBeMended() {
  const tab = await openTab()
  await tab.paste(headless)
  assert.equal(await tab.use(field, "value"), headless)
  assert.match(await tab.use(".editor .alert", "textContent"), /The first row has to name the columns/)

  await tab.use(field, "setSelectionRange(0, 0)")
  await tab.type("url,asked by,start,end\n")
  await tab.use(".editor .primary", "click()")
  await tab.waitFor("[aria-label='Explain /']")
  assert.equal(await tab.run(`document.querySelectorAll(".file").length`), 2)
  await tab.close()
}

const sizeField = "[aria-label='New size']"
const good = "url,start,end\na.js,0,100\n"
const texts = [good, headless, "url,start,end\na.js,9,0", '{"log": ']

async function focusOnSize(tab) {
  await tab.use(".file .choose", "click()")
  await tab.use(sizeField, "focus()")
}

// Each of these pastes a text from a different state of the page.
const ways = {
  async "with nothing focused"(tab, text) {
    await tab.paste(text)
  },
  async "in another field"(tab, text) {
    await focusOnSize(tab)
    await tab.paste(text)
  },
  async "in the editor"(tab, text) {
    await tab.use(".top .primary", "click()")
    await tab.waitFor(`${field}:focus`)
    await tab.paste(text)
    await tab.use(".editor .primary", "click()")
  },
  async "over another table"(tab, text) {
    await tab.paste("url,start,end\nold.js,0,100")
    await tab.waitFor("[aria-label='Explain old.js']")
    await tab.paste(text)
    await tab.use("dialog[open] button.danger", "click()")
  },
}

async function aPasteIsInTheEditorOnce(way, text) {
  const tab = await openTab()
  await ways[way](tab, text)
  if (text === good) {
    await tab.waitFor("[aria-label='Explain a.js']")
    await tab.use(".top .primary", "click()")
  }

  assert.equal(await tab.use(field, "value"), text)
  if (text !== good) await tab.waitFor(".editor .alert")
  await tab.close()
}

async function aFieldStillTakesAPasteThatIsNoTable() {
  const tab = await openTab()
  await focusOnSize(tab)
  await tab.paste("4 kB")
  assert.equal(await tab.use(sizeField, "value"), "4 kB")
  await tab.close()
}

async function check(title, test) {
  await test().catch(error => {
    console.error(`failed: ${title}: ${error.message}`)
    process.exitCode = 1
  })
}

try {
  await check("a first table with no header", aFirstTableWithNoHeaderCanBeMended)
  await check("a size", aFieldStillTakesAPasteThatIsNoTable)
  for (const way in ways) {
    for (const text of texts) {
      await check(`${JSON.stringify(text)} ${way}`, () => aPasteIsInTheEditorOnce(way, text))
    }
  }
} finally {
  server.close()
  server.closeAllConnections()
  chromium.kill()
  await ended
  fs.rmSync(profile, { recursive: true, force: true, maxRetries: 10 })
}
