#!/usr/bin/env node
// A game goes on, and can be finished, while the server takes requests and doesn't answer them.
import assert from "node:assert/strict"
import { setTimeout as sleep } from "node:timers/promises"
import { expectHint, pushAndBeAnswered, waitForCalm } from "./answers.mjs"
import { check } from "./chromium.mjs"

await check([
  ...["paddler", "lifeguard"].map(rival => [`the ${rival} answers once on a stalled connection`, async tab => {
    await tab.open("", rival)
    const held = []
    tab.network = (response, file) => held.push(() => response.end(file))
    await pushAndBeAnswered(tab, 4)
    await pushAndBeAnswered(tab, 2)
    await tab.press("u")
    await pushAndBeAnswered(tab, 6)

    const made = await tab.savedMoves()
    for (const answer of held) answer()
    await sleep(2000)
    assert(held.length > 0 && made.length == 4)
    assert.deepEqual(await tab.savedMoves(), made)
  }]),

  ["Hint answers on a stalled connection", async tab => {
    await tab.open("3a4 1a7 3b4 1b7 1c1 1c7")
    tab.network = () => {}
    await expectHint(tab, /hand C .* small ball into column 4/)
  }],

  // The device is slowed, so that the key comes while the page is busy with the search.
  ["a pick cancels a Hint that the page is working out itself", async tab => {
    await tab.open("1c2 3b5 3c7 3b4 1a7 1c4 1b7 3c1 1c6 2b5 1b6")
    tab.network = () => {}
    await tab.send("Emulation.setCPUThrottlingRate", { rate: 20 })
    await tab.press("h")
    await sleep(1300)
    await tab.press("a")
    await sleep(1500)
    assert.equal(await tab.text(".commentary h2"), "Plum’s turn")
  }],

  ["a game can be finished on a stalled connection", async tab => {
    await tab.open("3a7 3a3 1b7 3b3 3c7 2c3 3a6 2a1 2a7 3a7 2a2 1a3 2b2 1a5 2c2 1a3 1a7 1a4 1a2 2b4 1a6 1c7", "swimmer")
    tab.network = () => {}
    await pushAndBeAnswered(tab, 3)
    await waitForCalm(tab)
    assert.match(await tab.text(".banner"), /win/)
  }],
])
