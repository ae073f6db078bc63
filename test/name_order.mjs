#!/usr/bin/env node
// Where names in Arabic and Hebrew are drawn among other words, on the screen and on paper.
import assert from "node:assert/strict"
import { estateOf, withPage } from "./chromium.mjs"

const [ali, sara, omar, dan, ruth, gil] = ["علي", "سارة", "عمر", "דן", "רות", "גיל"]

// In the page: these parts of an answer, as they're drawn from left to right.
function fromTheLeft(title, parts) {
  const row = [...document.querySelectorAll(".answers li")].find(it => it.querySelector("strong").textContent === title)
  const text = document.createTreeWalker(row.querySelector("p"), NodeFilter.SHOW_TEXT).nextNode()
  let end = 0
  const drawn = parts.map(part => {
    const range = new Range(), start = text.data.indexOf(part, end)
    range.setStart(text, start)
    range.setEnd(text, end = start + part.length)
    return { part, left: range.getBoundingClientRect().left }
  })

  return drawn.sort((a, b) => a.left - b.left).map(it => it.part)
}

// In the page: each line of text that isn't drawn in the order that it's written. A name counts as one
// piece, whose own first letter has to be to the right of its last.
function misordered(names) {
  const blocks = new Map(), wrong = []
  const walker = document.createTreeWalker(document.body, NodeFilter.SHOW_TEXT)
  for (let text; (text = walker.nextNode()); ) {
    let block = text.parentElement
    while (getComputedStyle(block).display === "inline") block = block.parentElement
    blocks.set(block, [...(blocks.get(block) ?? []), text])
  }

  const boxes = (text, from, size) => {
    const range = new Range()
    range.setStart(text, from)
    range.setEnd(text, from + size)
    return [...range.getClientRects()].filter(box => box.width > 0)
  }

  const isBeside = (a, b) => a && b && a.top < b.top + b.height / 2 && b.top + b.height / 2 < a.bottom
  const piece = new RegExp(`(${names.map(name => name.replace(/[.()]/g, "\\$&")).join("|")})|[!-~]`, "g")
  let namesSeen = 0
  for (const [block, texts] of blocks) {
    let before
    for (const text of texts) {
      for (const { 0: found, 1: name, index } of text.data.matchAll(piece)) {
        const drawn = boxes(text, index, found.length)
        if (drawn.length === 0) continue

        const [[first], [last]] = [boxes(text, index, 1), boxes(text, index + found.length - 1, 1)]
        const isBackward = name && isBeside(first, last) && first.left < last.left
        if (isBackward || (isBeside(before, drawn[0]) && drawn[0].left < before.left)) wrong.push(block.textContent)
        before = drawn.at(-1)
        if (name) namesSeen += 1
      }
    }
  }

  return namesSeen === 0 ? ["No name is showing."] : [...new Set(wrong)]
}

// It has gifts, namesakes, an open list, releases, and names that end in a stop, a digit or a bracket.
const names = [ali, sara, omar, dan, "רות ב.", "גיל 2", "نور (أم)"]
const mixed = estateOf([
  [names[6], "living", "spouse"],
  [ali, "living", "children", 10_000],
  [names[4], "unknown", "children", 2_000],
  [omar, "died_earlier", "children"],
  [ali, "living", omar],
  [names[5], "unknown", omar, 500],
  [dan, "living", names[4]],
  ["", "unknown", names[4]],
], { deceased: sara })

await withPage(async page => {
  const expectOrder = async (title, parts) => assert.deepEqual(await page.run(fromTheLeft, title, parts), parts)

  for (const isPrinting of [false, true]) {
    await page.setPrinting(isPrinting)
    await page.open(estateOf([[ali, "living", "children", 10_000], [sara, "living", "children", 20_000], [omar, "died_earlier", "children"]]))
    await expectOrder("Children", [ali, sara, omar, "(died earlier)"])
    await expectOrder("Earlier gifts", ["$10,000 to", ali, "$20,000 to", sara])
    const amounts = await page.run(() => [...document.querySelectorAll(".shares .amount")].map(it => it.textContent))
    assert.deepEqual(amounts, ["$50,000.00", "$40,000.00"])

    await page.open(estateOf([[dan, "living", "children"], [ruth, "unknown", "children"], [gil, "unknown", "children"]]))
    await expectOrder("Children", [dan, ruth, "(unknown)", gil, "(unknown)"])

    await page.open(mixed)
    assert.deepEqual(await page.run(misordered, names), [])
  }

  // Each person's panel, and then each question.
  await page.setPrinting(false)
  const controls = ".kin[role=button], .answers button"
  const count = await page.run(selector => document.querySelectorAll(selector).length, controls)
  for (let at = 0; at < count; at++) {
    await page.open(mixed)
    await page.run((selector, at) => document.querySelectorAll(selector)[at].dispatchEvent(new MouseEvent("click", { bubbles: true })), controls, at)
    assert.ok(await page.run(() => document.querySelector(".person-panel, .question") !== null))
    assert.deepEqual(await page.run(misordered, names), [])
  }
})
