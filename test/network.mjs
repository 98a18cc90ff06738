#!/usr/bin/env node
// Once the page has loaded, Plum and Hint answer in time and at full strength, whatever the network does.
import assert from "node:assert/strict"
import { expectHint, pushAndBeAnswered } from "./answers.mjs"
import { check, healthy } from "./chromium.mjs"

// After these and 1b6 comes the crossroads of opponent.tests, where only the Lifeguard picks column 7.
const approach = "1c2 3b5 3c7 3b4 1a7 1c4 1b7 3c1 1c6 2b5"

const networks = {
  healthy,
  stalled: () => {},
  "cut off": response => response.destroy(),
  failing: response => response.writeHead(503).end(),
  slow: (response, file) => setTimeout(() => response.end(file), 6000).unref(),
  "stalled halfway": (response, file) => response.write(file.subarray(0, file.length / 2)),
  "answering with nothing": response => response.end(),
  "answering with a login page": response => response.end("<h1>Welcome to the hotel</h1>"),
}

await check(Object.entries(networks).flatMap(([name, network]) => [
  [`Plum answers at full strength on a network that's ${name}`, async tab => {
    await tab.open(approach, "lifeguard")
    tab.network = network
    await tab.press("b")
    await pushAndBeAnswered(tab, 6)
    assert.equal((await tab.savedMoves())[11].column + 1, 7)
  }],

  // Dropping a search ends its worker, so the next has to be fetched though one had been.
  [`Hint answers at full strength, before and after one is dropped, on a network that's ${name}`, async tab => {
    await tab.open(`${approach} 1b6`)
    await expectHint(tab, /into column 7/)
    tab.network = network
    for (const keys of [["Escape"], ["Escape", "h", "Escape"]]) {
      for (const key of keys) await tab.press(key)
      await expectHint(tab, /into column 7/)
    }
  }],
]))
