#!/usr/bin/env node
// What the page does when the browser won't let it read the shelf.
import { deepEqual } from "node:assert/strict"
import { heap, runTests, softSpot } from "./support/chromium.mjs"

const unread = "Your displays couldn't be read. Reload to try again."
const unsaved = "What you earn or keep here won't be saved."

// The page's first try at opening its database fails, and later ones work.
function badLoad() {
  IDBFactory.prototype.open = new Proxy(IDBFactory.prototype.open, {
    apply(open) {
      IDBFactory.prototype.open = open
      throw new DOMException("The database is locked.", "UnknownError")
    },
  })
}

// Every try fails, and the page only hears of it later.
function lockedLoad() {
  IDBFactory.prototype.open = new Proxy(IDBFactory.prototype.open, {
    apply(open, factory) {
      const request = open.call(factory, "locked")
      request.addEventListener("upgradeneeded", event => {
        event.stopImmediatePropagation()
        request.transaction.abort()
      })
      return request
    },
  })
}

// The database opens and can be written to, but can't be read.
function blindLoad() {
  IDBObjectStore.prototype.get = IDBObjectStore.prototype.getAll = () => {
    throw new DOMException("The disk couldn't be read.", "UnknownError")
  }
}

const shelf = tab => tab.run(() => [...document.querySelectorAll(".shelf .open")].map(
  row => [row.querySelector("b").textContent, row.querySelectorAll(".earned").length],
))

const warnings = tab => tab.texts(".play [role=alert], .shelf p")

async function expectOpen(tab, title, par) {
  deepEqual(await tab.texts(".chalkboard h2"), [title])
  deepEqual((await tab.texts(".chalkboard dd"))[3], `0 (par ${par})`)
}

async function withThreeStars(openTab) {
  const tab = await openTab()
  await tab.visit(heap)
  await tab.throwEach("Medium 32/60")
  deepEqual(await shelf(tab), [["Heap", 3]])
  return tab
}

async function rename(tab, from, to) {
  await tab.click(`Rename ${from}`)
  await tab.type("dialog input", to)
  await tab.click("Save")
  await tab.settle()
}

await runTests({
  async "a link still plays after a bad load, and its display keeps its stars"(openTab) {
    const tab = await withThreeStars(openTab)
    await tab.reload(badLoad)
    await expectOpen(tab, "Heap", 1)
    deepEqual(await warnings(tab), [unsaved, unread])
    await tab.throwEach("Small 5/5", "Medium 32/60")
    deepEqual(await tab.texts(".result h2"), ["Good as new"])
    await tab.reload()
    await expectOpen(tab, "Heap", 1)
    deepEqual(await shelf(tab), [["Heap", 3]])
    deepEqual(await warnings(tab), [])
  },

  async "Keep it, after a bad load, costs a display neither its stars nor its par"(openTab) {
    const tab = await withThreeStars(openTab)
    await tab.click("Edit a copy")
    await tab.visit("/", badLoad)
    deepEqual(await warnings(tab), [unread])
    await tab.click("Build a display")
    await tab.click("Try it")
    await tab.throwEach("Small 5/5", "Medium 32/60")
    deepEqual(await warnings(tab), [unsaved, unread])
    await tab.click("Keep it")
    await tab.settle()
    await tab.visit("/")
    deepEqual(await shelf(tab), [["Heap", 3]])
    await tab.click("Heap")
    await expectOpen(tab, "Heap", 1)
  },

  async "the twelve still earn their stars after a bad load, with no warning"(openTab) {
    const tab = await openTab()
    await tab.visit(heap)
    await tab.visit("/", badLoad)
    deepEqual(await warnings(tab), [unread])
    await tab.throwEach("Medium 32/60")
    await tab.reload()
    await expectOpen(tab, "2. The Far End", 1)
    deepEqual((await tab.texts(".levels .stars"))[0], "★★★")
    deepEqual(await shelf(tab), [["Heap", 0]])
  },

  async "an old link, after a bad load, doesn't undo a rename"(openTab) {
    const tab = await withThreeStars(openTab)
    await rename(tab, "Heap", "Tower")
    await tab.visit(heap, badLoad)
    await tab.visit("/")
    deepEqual(await shelf(tab), [["Tower", 3]])
  },

  async "a tab that couldn't read another's stars doesn't save worse ones over them"(openTab) {
    const [tab, other] = [await openTab(), await openTab()]
    for (const each of [tab, other]) await each.visit(heap)
    await tab.run(blindLoad)
    await other.throwEach("Medium 32/60")
    await tab.throwEach("Small 5/5", "Medium 32/60")
    deepEqual(await warnings(tab), [unsaved, unread])
    await tab.reload()
    deepEqual(await shelf(tab), [["Heap", 3]])
  },

  async "a link that came with a bad load is shelved by the next good one"(openTab) {
    const tab = await openTab()
    await tab.visit(heap, badLoad)
    await tab.reload()
    await expectOpen(tab, "Heap", 1)
    deepEqual(await shelf(tab), [["Heap", 0]])
  },

  async "a bad load doesn't bring back a removed display, unless its link is opened afresh"(openTab) {
    const [tab, other] = [await openTab(), await openTab()]
    await other.visit(heap)
    await tab.visit(heap, lockedLoad)
    await other.click("Remove Heap")
    await other.click("Remove")
    await other.settle()
    await tab.reload(badLoad)
    await tab.reload()
    await expectOpen(tab, "1. Top of the Heap", 1)
    deepEqual(await shelf(tab), [])

    await other.visit(heap, badLoad)
    await other.reload()
    await expectOpen(other, "Heap", 1)
    deepEqual(await shelf(other), [["Heap", 0]])
  },

  async "however a read fails, and whichever link is played, the shelf stays as it was"(openTab) {
    const tab = await withThreeStars(openTab)
    await tab.visit(softSpot)
    await tab.visit(heap.replace("Heap", "Twin"))
    await rename(tab, "Twin", "Tower")
    const links = [heap.replace("m32", "s5.5-m32"), heap.replace("Heap", "Twin"), heap.replace("Heap", "New")]
    for (const fault of [badLoad, lockedLoad, blindLoad]) {
      for (const link of links) {
        await tab.visit(link, fault)
        deepEqual(await warnings(tab), [unsaved, unread])
        await tab.throwEach("Medium 32/60")
        deepEqual(await tab.texts(".result h2"), ["A perfect swap!"])
      }

      await tab.visit("/")
      deepEqual(await shelf(tab), [["Heap", 3], ["Soft Spot", 0], ["Tower", 0]])
      await tab.click("Heap")
      await expectOpen(tab, "Heap", 1)
    }
  },
})
