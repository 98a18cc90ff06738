// Steps that expect Plum or Hint to answer within five seconds of starting to think.
import assert from "node:assert/strict"

const heading = tab => tab.text(".commentary h2")

export async function pushAndBeAnswered(tab, column) {
  await waitForCalm(tab)
  const made = (await tab.savedMoves()).length
  const isAnswered = async () => (await tab.savedMoves()).length == made + 2
  await tab.click(`#column-${column}`)
  await tab.expectWithin(20, "Plum to think", async () => await heading(tab) == "Plum is thinking…" || await isAnswered())
  await tab.expectWithin(5, "Plum's push", isAnswered)
}

export function waitForCalm(tab) {
  return tab.expectWithin(20, "the pool to calm down", () => tab.run(() => !document.querySelector(".stage[aria-busy=true]")))
}

export async function expectHint(tab, push) {
  await tab.press("h")
  await tab.expectWithin(5, "a hint", async () => (await heading(tab)).startsWith("Looking ahead"))
  assert.match(await tab.text(".push"), push)
}
