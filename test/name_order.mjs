#!/usr/bin/env node
// Where names in Arabic and Hebrew are drawn among other words, on the screen and on paper.
import assert from "node:assert/strict"
import { estateOf, withPage } from "./chromium.mjs"

const [ali, sara, omar, dan, ruth, gil] = ["علي", "سارة", "عمر", "דן", "רות", "גיל"]

// In the page: these parts of an answer, as they're drawn from left to right.
function fromTheLeft(title, parts) {
  const row = [...document.querySelectorAll(".answers li")].find(it => it.querySelector("strong").textContent === title)
  const text = document.createTreeWalker(row.querySelector("p"), NodeFilter.SHOW_TEXT).nextNode()
  let end = 0
  const drawn = parts.map(part => {
    const range = new Range(), start = text.data.indexOf(part, end)
    range.setStart(text, start)
    range.setEnd(text, end = start + part.length)
    return { part, left: range.getBoundingClientRect().left }
  })

  return drawn.sort((a, b) => a.left - b.left).map(it => it.part)
}

await withPage(async page => {
  const expectOrder = async (title, parts) => assert.deepEqual(await page.run(fromTheLeft, title, parts), parts)

  for (const isPrinting of [false, true]) {
    await page.setPrinting(isPrinting)
    await page.open(estateOf([[ali, "living", "children", 10_000], [sara, "living", "children", 20_000], [omar, "died_earlier", "children"]]))
    await expectOrder("Children", [ali, sara, omar, "(died earlier)"])
    await expectOrder("Earlier gifts", ["$10,000 to", ali, "$20,000 to", sara])
    const amounts = await page.run(() => [...document.querySelectorAll(".shares .amount")].map(it => it.textContent))
    assert.deepEqual(amounts, ["$50,000.00", "$40,000.00"])

    await page.open(estateOf([[dan, "living", "children"], [ruth, "unknown", "children"], [gil, "unknown", "children"]]))
    await expectOrder("Children", [dan, ruth, "(unknown)", gil, "(unknown)"])
  }
})
