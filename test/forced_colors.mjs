#!/usr/bin/env node
// How the page reads in the system's high contrast, light and dark.
import { deepEqual, ok } from "node:assert/strict"
import { heap, runTests, softSpot } from "./support/chromium.mjs"

// Runs in the page. For each piece of text in a match, it gives the text's contrast with what's
// behind it, and that background's contrast with the page's.
function measure(selector) {
  const pen = new OffscreenCanvas(1, 1).getContext("2d")
  const paint = (color, opacity) => {
    Object.assign(pen, { fillStyle: color, globalAlpha: opacity }).fillRect(0, 0, 1, 1)
    const [r, g, b] = [...pen.getImageData(0, 0, 1, 1).data].map(it => ((it / 255 + 0.055) / 1.055) ** 2.4)
    return 0.2126 * r + 0.7152 * g + 0.0722 * b + 0.05
  }

  const contrast = (a, b) => Math.max(a / b, b / a)
  const ownText = element => [...element.childNodes].filter(it => it.nodeType == Node.TEXT_NODE).map(it => it.data).join("")
  const stylesDownTo = element => element ? [...stylesDownTo(element.parentElement), getComputedStyle(element)] : []
  const elements = [...document.querySelectorAll(`:is(${selector}), :is(${selector}) *`)]
  return elements.filter(it => ownText(it).trim() && it.checkVisibility()).map(element => {
    const page = paint(getComputedStyle(document.body).backgroundColor, 1)
    let opacity = 1, behind
    for (const style of stylesDownTo(element)) behind = paint(style.backgroundColor, opacity *= style.opacity)
    const ink = paint(getComputedStyle(element).color, opacity)
    return { text: ownText(element), contrast: contrast(ink, behind), highlight: contrast(behind, page) }
  })
}

async function openIn(scheme, openTab) {
  const tab = await openTab()
  const settings = { "forced-colors": "active", "prefers-color-scheme": scheme, "prefers-reduced-motion": "reduce" }
  await tab.send("Emulation.setEmulatedMedia", { features: Object.entries(settings).map(([name, value]) => ({ name, value })) })
  await tab.visit("/")
  return tab
}

// Gives the labels, once no color is on its way to another. Each has to meet WCAG's minimum.
async function readLabels(tab, selector) {
  await tab.until(() => document.getAnimations().length == 0)
  const labels = await tab.run(measure, selector)
  ok(labels.length > 0)
  deepEqual(labels.filter(it => it.contrast < 4.5), [])
  return labels
}

const highlighted = labels => labels.filter(it => it.highlight >= 3).map(it => it.text)

await runTests(Object.assign(...["light", "dark"].map(scheme => ({
  async [`in ${scheme}, the picked fruit can be read, and told from its neighbors`](openTab) {
    const tab = await openIn(scheme, openTab)
    await tab.click("Display 2")
    await tab.click("Large")
    deepEqual(highlighted(await readLabels(tab, ".basket")), ["Large ×2", "takes 220 N"])
    await tab.click("Build a display")
    deepEqual(highlighted(await readLabels(tab, ".fillings")), ["Bruised", "to mend"])
  },

  async [`in ${scheme}, every label on every screen can be read, and just what's chosen stands out`](openTab) {
    const tab = await openIn(scheme, openTab)
    const chosen = async () => highlighted(await readLabels(tab, "main"))
    deepEqual(await chosen(), ["Medium ×2", "takes 240 N", "1", "☆", "☆", "☆"])
    await tab.visit(softSpot)
    await tab.visit(heap)
    await tab.throwEach("Small 5/5", "Medium 32/60")
    deepEqual(await chosen(), ["Medium ×1", "takes 240 N", "Heap", "★", "★", "☆"])
    for (const [open, close] of [
      ["How to play", "Got it"], ["Roll call", "Close"], ["Copy link", "Close"], ["Rename", "Cancel"], ["Remove", "Cancel"],
    ]) {
      await tab.click(open)
      await readLabels(tab, "dialog")
      await tab.click(close)
    }

    await tab.click("Build a display")
    await tab.click("Try it")
    deepEqual(await chosen(), ["Bruised", "to mend"])
    await tab.visit("/?rows=x")
    await readLabels(tab, "body")
  },
}))))
