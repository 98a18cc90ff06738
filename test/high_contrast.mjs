#!/usr/bin/env node
// With forced colors, a button's state is plain to see, and its words can be read.
import assert from "node:assert/strict"
import { check } from "./chromium.mjs"

const opening = "3b4 3b4 1c5 3a5 1a2 3a3"

// In round 11, Plum has run out of two sizes of ball, and it's too late to pry.
const late = "1a1 1a7 1a2 1a6 1a1 1a7 1a2 1a6 1a1 1a7 2a2 2a6 2a1 2a7 2a2 2a6 2a1 2a7 3a2 3a6 3a1"

// Between them, these show every button, and the picker on, off and disabled, in both players' colors.
const screens = [
  { words: opening },
  { words: opening, keys: ["p", "ArrowLeft"] },
  { words: "3a4", keys: ["p", "l", "c", "ArrowLeft"] },
  { words: opening, button: "Pry" },
  { words: opening, button: "Hand A" },
  { words: late },
  { words: `${late} 3a7 3a2 3a6` },
  { words: "", size: { width: 1100, height: 600 } },
  { words: "", button: "New game", within: "dialog" },
  { words: "", button: "Rules", within: "dialog", size: { width: 640, height: 1400 } },
]

async function open(tab, theme, words, size = { width: 390, height: 844 }) {
  await tab.send("Emulation.setDeviceMetricsOverride", { ...size, deviceScaleFactor: 2, mobile: false })
  await tab.send("Emulation.setEmulatedMedia", { features: [
    { name: "forced-colors", value: "active" },
    { name: "prefers-color-scheme", value: theme },
    { name: "prefers-reduced-motion", value: "reduce" },
  ] })
  await tab.open(words)
}

async function picture(tab) {
  await tab.run(() => Promise.allSettled(document.getAnimations().map(animation => animation.finished)))
  return (await tab.send("Page.captureScreenshot")).data
}

// For each box, WCAG's ratio of contrast between the two pictures, at its best pixel, and the share
// of its pixels where that's at least 3.
function compare(tab, pictures, boxes) {
  return tab.run(async (pictures, boxes) => {
    const pens = await Promise.all(pictures.map(async data => {
      const image = await createImageBitmap(new Blob([Uint8Array.from(atob(data), byte => byte.charCodeAt(0))]))
      const pen = new OffscreenCanvas(image.width, image.height).getContext("2d", { willReadFrequently: true })
      pen.drawImage(image, 0, 0)
      return pen
    }))
    const linear = value => value <= 10 ? value / 255 / 12.92 : ((value / 255 + 0.055) / 1.055) ** 2.4
    const luminance = (data, at) => 0.2126 * linear(data[at]) + 0.7152 * linear(data[at + 1]) + 0.0722 * linear(data[at + 2])

    return boxes.map(box => {
      const area = [box.x, box.y, box.width, box.height].map(length => length * devicePixelRatio)
      const both = pens.map(pen => pen.getImageData(...area).data)
      const ratios = Array.from({ length: both[0].length / 4 }, (_, pixel) => {
        const levels = both.map(data => luminance(data, 4 * pixel) + 0.05)
        return Math.max(...levels) / Math.min(...levels)
      })
      return { best: ratios.reduce((a, b) => Math.max(a, b)), share: ratios.filter(ratio => ratio >= 3).length / ratios.length }
    })
  }, pictures, boxes)
}

// Compares the words in these buttons with what's behind them. It leaves them hidden.
async function expectReadable(tab, selector) {
  const shown = await picture(tab)
  const words = await tab.run(selector => [...document.querySelectorAll(selector)]
    .flatMap(button => [button, ...button.querySelectorAll("*")])
    .flatMap(element => [...element.childNodes].filter(node => node instanceof Text))
    .map(node => {
      const range = new Range()
      range.selectNode(node)
      const box = range.getBoundingClientRect().toJSON()
      range.surroundContents(Object.assign(document.createElement("hidden-words"), { style: "visibility: hidden" }))
      return { text: node.data, box }
    })
    .filter(word => word.box.width > 0), selector)
  assert(words.length > 0)

  const hidden = await picture(tab)
  const contrasts = await compare(tab, [shown, hidden], words.map(word => word.box))
  const faint = words.filter((_, index) => contrasts[index].best < 4.5).map(word => word.text)
  assert(faint.length == 0, `can't read ${JSON.stringify(faint)}`)
}

// The first key has to change much of the button, and the second has to bring its look back.
async function expectTwoLooks(tab, label, there, back) {
  const box = await tab.run(label => document.querySelector(`[aria-label="${label}"]`).getBoundingClientRect().toJSON(), label)
  const first = await picture(tab)
  await tab.press(there)
  const [changed] = await compare(tab, [first, await picture(tab)], [box])
  await tab.press(back)
  const [restored] = await compare(tab, [first, await picture(tab)], [box])
  assert(changed.share > 0.5, `${label} looks much the same after "${there}"`)
  assert(restored.share == 0, `${label} doesn't look as it did after "${back}"`)
}

await check(["light", "dark"].flatMap(theme => [
  [`the Pry switch looks different when it's on, in ${theme}`, async tab => {
    await open(tab, theme, opening)
    await expectTwoLooks(tab, "Pry", "p", "p")
  }],

  [`the picked ball and the marked hand can be read, in ${theme}`, async tab => {
    await open(tab, theme, opening)
    await expectReadable(tab, ".choice[aria-pressed=true]")
  }],

  [`a ball or a hand looks different when it's picked, in ${theme}`, async tab => {
    await open(tab, theme, opening)
    for (const [label, key] of [["Medium ball", "m"], ["Large ball", "l"]]) await expectTwoLooks(tab, label, key, "s")
    for (const [label, key] of [["Hand A", "a"], ["Hand C", "c"]]) await expectTwoLooks(tab, label, key, "b")
  }],

  ...screens.map(({ words, keys = [], button, within = "main", size }, index) => [
    `every button on screen ${index + 1} can be read, in ${theme}`,
    async tab => {
      await open(tab, theme, words, size)
      for (const key of keys) await tab.press(key)
      if (button) await tab.click(`[aria-label="${button}"]`)
      await expectReadable(tab, `${within} button`)
    },
  ]),
]))
