#!/usr/bin/env node
// Once the page has loaded, Plum and Hint answer within five seconds, whatever the network does.
import assert from "node:assert/strict"
import { setTimeout as sleep } from "node:timers/promises"
import { check } from "./chromium.mjs"

const usual = "3a4 1a7 3b4 1b7 1c1 1c7"

const heading = tab => tab.text(".commentary h2")

async function pushAndBeAnswered(tab, column) {
  const made = (await tab.savedMoves()).length
  await tab.click(`#column-${column}`)
  await tab.expectWithin(20, "Plum to think", async () =>
    await heading(tab) == "Plum is thinking…" || (await tab.savedMoves()).length == made + 2)
  await tab.expectWithin(5, "Plum's push", async () => (await tab.savedMoves()).length == made + 2)
  await tab.expectWithin(20, "Coral's turn", async () => await tab.run(() => !document.querySelector(".stage[aria-busy=true]")))
}

async function expectHint(tab) {
  await tab.press("h")
  await tab.expectWithin(5, "a hint", async () => await heading(tab) == "Looking ahead")
  assert.equal(await tab.text(".push"), "Coral’s hand C leaves column 1 and pushes a small ball into column 4.")
}

await check([
  ...["paddler", "lifeguard"].map(rival => [`the ${rival} answers once on a stalled connection`, async tab => {
    await tab.open("", rival)
    const held = []
    tab.network = (response, file) => held.push(() => response.end(file))
    await pushAndBeAnswered(tab, 4)
    await pushAndBeAnswered(tab, 2)
    await tab.press("u")
    await pushAndBeAnswered(tab, 6)

    const made = await tab.savedMoves()
    for (const answer of held) answer()
    await sleep(2000)
    assert(held.length > 0 && made.length == 4)
    assert.deepEqual(await tab.savedMoves(), made)
  }]),

  ["Hint answers on a stalled connection", async tab => {
    await tab.open(usual)
    tab.network = () => {}
    await expectHint(tab)
  }],
])
