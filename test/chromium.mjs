// Opens the built site in Chromium, for the scripts beside this file. They check what a page test
// can't see: where each word of a text is drawn, and which sheet of paper it comes out on.
import { spawn, spawnSync } from "node:child_process"
import { once } from "node:events"
import { existsSync, mkdtempSync, readFileSync, rmSync, writeFileSync } from "node:fs"
import { createServer } from "node:http"
import { tmpdir } from "node:os"
import { join } from "node:path"

// A relative is [name, fate, group, dollars given], where a name as the group means their children.
// Every list has been asked about. One whose name is "" stands for others in an open list.
export function estateOf(relatives, details = {}) {
  const people = relatives.map(([name, fate, group, dollars = 0]) => {
    const head = relatives.findIndex(([other]) => other === group)
    return { name, fate, group: head < 0 ? group : { children_of: head }, gift: dollars * 100, is_stand_in: name === "" }
  })

  const listed = ["spouse", "children", "parents", "siblings", ...people.map((_, id) => ({ children_of: id }))]
  return { deceased: "Pat", value: 90_000_00, code: "brackwater", family: { people, listed }, ...details }
}

export async function withPage(steps) {
  const program = [process.env.CHROME_PATH, "chromium", "chromium-browser", "google-chrome"]
    .find(name => name && spawnSync(name, ["--version"]).status === 0)
  if (!program) return writeFileSync(process.env.SKIP_FILE, "Chromium wasn't found.")

  const server = createServer(serve).listen(0, "127.0.0.1")
  await once(server, "listening")
  const profile = mkdtempSync(join(tmpdir(), "inherits-"))
  const flags = ["--headless", "--remote-debugging-pipe", "--window-size=1400,1000", `--user-data-dir=${profile}`]
  if (process.env.STET_NO_BROWSER_SANDBOX === "1") flags.push("--no-sandbox")
  const browser = spawn(program, flags, { stdio: ["ignore", "ignore", "ignore", "pipe", "pipe"] })
  const send = connect(browser)
  try {
    const { targetId } = await send("Target.createTarget", { url: "about:blank" })
    const { sessionId } = await send("Target.attachToTarget", { targetId, flatten: true })
    await steps(pageFor((method, params) => send(method, params, sessionId), server.address().port))
  } finally {
    send("Browser.close")
    await once(browser, "exit")
    server.close()
    rmSync(profile, { recursive: true, force: true, maxRetries: 5 })
  }
}

function serve(request, response) {
  const file = join(process.env.SITE, request.url === "/" ? "index.html" : request.url)
  if (!existsSync(file)) return response.writeHead(404).end()

  const type = { html: "text/html", js: "text/javascript", css: "text/css" }[file.split(".").pop()]
  response.writeHead(200, { "content-type": type ?? "application/octet-stream" }).end(readFileSync(file))
}

// The DevTools protocol, in which each message is JSON and ends with a zero byte.
function connect(browser) {
  const waiting = []
  let unread = ""
  browser.stdio[4].setEncoding("utf8").on("data", text => {
    const messages = (unread + text).split("\0")
    unread = messages.pop()
    for (const { id, result, error } of messages.map(message => JSON.parse(message))) {
      if (error) waiting[id].reject(new Error(error.message))
      else waiting[id]?.resolve(result)
    }
  })

  return (method, params, sessionId) => new Promise((resolve, reject) => {
    const id = waiting.push({ resolve, reject }) - 1
    browser.stdio[3].write(JSON.stringify({ id, method, params, sessionId }) + "\0")
  })
}

function pageFor(send, port) {
  // Calls a function in the page, once that has drawn its last change.
  async function run(action, ...values) {
    const expression = `new Promise(requestAnimationFrame).then(() => (${action})(...${JSON.stringify(values)}))`
    const { result, exceptionDetails } = await send("Runtime.evaluate", { expression, awaitPromise: true, returnByValue: true })
    if (exceptionDetails) throw new Error(exceptionDetails.exception.description)

    return result.value
  }

  async function visit() {
    await send("Page.navigate", { url: `http://127.0.0.1:${port}/` })
    await run(async () => {
      while (!document.querySelector("main")) await new Promise(requestAnimationFrame)
    })
  }

  return {
    send,
    run,
    setPrinting: isPrinting => send("Emulation.setEmulatedMedia", { media: isPrinting ? "print" : "" }),
    async open(estate) {
      await visit()
      await run(saved => localStorage.setItem("desk", JSON.stringify(saved)), { open: estate })
      await visit()
      await run(async () => {
        while (!document.querySelector(".workspace")) await new Promise(requestAnimationFrame)
      })
    },
  }
}
