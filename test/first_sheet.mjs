#!/usr/bin/env node
// Prints tall trees as real PDFs, and reads what's on the first sheet.
import assert from "node:assert/strict"
import { inflateSync } from "node:zlib"
import { estateOf, withPage } from "./chromium.mjs"

// In inches.
const papers = { A4: [8.27, 11.69], Letter: [8.5, 11] }

// The text of a PDF's first page, without its spaces. It knows only as much of the format as Chromium writes.
function firstPageText(pdf) {
  const objects = new Map([...pdf.matchAll(/^(\d+) 0 obj\n(.*?)\nendobj/gms)].map(([, id, body]) => [id, body]))
  const linked = (body, key) => objects.get(body.match(new RegExp(`/${key} \\[?(\\d+) 0 R`))[1])
  const stream = body => inflateSync(Buffer.from(body.slice(body.indexOf("stream\n") + 7), "latin1")).toString("latin1")
  const page = [...objects.values()].find(body => /\/Type \/Page\b/.test(body))

  let font, text = ""
  for (const [, name, glyphs] of stream(linked(page, "Contents")).matchAll(/\/(F\d+) [\d.]+ Tf|<(\w+)> Tj/g)) {
    if (name) font = lettersOf(stream(linked(linked(page, name), "ToUnicode")))
    else text += glyphs.match(/..../g).map(glyph => font.get(parseInt(glyph, 16))).join("")
  }

  return text.normalize("NFKC").replace(/\s/g, "")
}

// A font's table has a line for each glyph, or for each run of them, and then the letter.
function lettersOf(table) {
  const letters = new Map()
  for (const [, ...codes] of table.matchAll(/^<(\w+)> (?:<(\w+)> )?<(\w+)>$/gm)) {
    const [first, last, letter] = [codes[0], codes[1] ?? codes[0], codes[2]].map(code => parseInt(code, 16))
    for (let glyph = first; glyph <= last; glyph++) letters.set(glyph, String.fromCharCode(letter + glyph - first))
  }

  return letters
}

// The title is above the tree and the note is under it, so with both on the sheet, the tree isn't cut.
async function expectOnFirstSheet(page, estate, cards) {
  await page.open(estate)
  const expected = [`The estate of ${estate.deceased}`, ...cards, "Fractions are of the whole estate."]
  for (const [paper, [paperWidth, paperHeight]] of Object.entries(papers)) {
    for (const landscape of [true, false]) {
      const { data } = await page.send("Page.printToPDF", { paperWidth, paperHeight, landscape, pageRanges: "1" })
      const text = firstPageText(atob(data))
      const missing = expected.filter(words => !text.includes(words.replace(/\s/g, "")))
      assert.deepEqual({ paper, landscape, missing }, { paper, landscape, missing: [] })
    }
  }
}

const fiveRows = estateOf([
  ["Mo", "living", "parents"],
  ["Al", "living", "siblings"],
  ["Bo", "died_earlier", "siblings"],
  ["Cy", "living", "Bo"],
  ["Di", "died_earlier", "Bo"],
  ["Ed", "living", "Di"],
  ["Fy", "unknown", "Di"],
  ["Gus", "living", "Fy"],
], { unit: "dollar" })

// So many people who each died earlier and left one child, and then Zoe.
function lineOfDescent(dead) {
  const names = [...Array.from({ length: dead }, (_, at) => `P${at + 1}`), "Zoe"]
  return estateOf(names.map((name, at) => [name, at < dead ? "died_earlier" : "living", names[at - 1] ?? "children"]))
}

await withPage(async page => {
  await expectOnFirstSheet(page, fiveRows, ["Mo", "Al", "Bo", "Cy", "Di", "Ed", "Fy", "Gus", "Nothing yet could get $5,625"])
  await expectOnFirstSheet(page, lineOfDescent(8), ["to divide", "P1", "P8", "Zoe", "All $90,000.00"])

  // Each height near a sheet's, and one far past it, under a title of one line or of several.
  for (const dead of [1, 2, 3, 4, 5, 6, 40]) {
    for (const deceased of ["Pat", "Pat" + " Wilhelmina".repeat(25)]) {
      await expectOnFirstSheet(page, { ...lineOfDescent(dead), deceased }, ["to divide", "Zoe"])
    }
  }
})
