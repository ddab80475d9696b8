# Reviews

## 2027-01-09, at e52998f

One bug, which loses no data. Heap is `?rows=x-oo-ooo&basket=smml&throws=m32.60&title=Heap`.

### Bug: a removed display comes back when a tab that slept is loaded again

- **Input.** Open Heap in one tab. Switch to a second, and let the browser put the first to sleep,
  as it does to save memory (Discard, in chrome://discards). In the second tab, Remove Heap and say
  yes. Then switch back to the first, which the browser reloads.
- **Right answer.** The shelf stays empty, and the first tab goes to display 1. README.md says that
  "a reload doesn't bring back one that has been removed", and that "in any tab where it was open,
  the game goes to where it would resume". Nobody opened the link again.
- **What it did.** Heap is back on the shelf, in both tabs, with no stars and no message.
- If Heap is renamed to Tower before it's removed, it comes back as "Heap". README.md says that a
  reload never brings the old title back.
- The same happens on reopening a closed tab, on reloading a frozen one, and on Back to the link
  once the browser no longer has that page in memory. While it does, Back leaves it removed.

### For the owner to decide

- **Should Edit a copy ask first?** It replaces the draft at one press, and there's no way to get
  that draft back. README.md says so, but the button is between Rename and Remove, which both ask.
- **Is it all right that the later save wins?** A rename that was saved just as another tab earned
  the display's stars was lost, with no message. It took a script to hit that: 20 ms later, both
  were kept.

### Too small to count

- If another tab renames a display while Copy link is showing, the heading takes the new title, and
  the address under it keeps the old one.
- On a phone 390 wide, Remove's question scrolls sideways for a title of 30 letters A.
- "This won't hit any tomato" was wrong for 18 of the throws below. Each was a nudge of less than
  1 N, more than two seconds after the throw.

### What was tried

- **The built page, in Chromium.** Renaming and removing while another tab was awake, frozen,
  discarded, closed or away on another page, and then reloads, Back and Forward. A removal during a
  throw or a replay, and a question that was left open while another tab renamed its display.
  Building, keeping, renaming and keeping the same draft again. Double clicks, keys pressed in
  dialogs, a pull that ends off the canvas, full storage, and narrow phones.
- **Titles.** Links with slashes, quotes, percent signs, line breaks, invisible characters and bad
  UTF-8. Typing in the middle of a full field, and through an input method.
- **The rules, outside the browser.** About 680,000 random throws, on 120,000 random displays of
  three to six rows. Every throw settled within 13 seconds of the game's time. No tomato came to
  rest off the tray and stayed in play, and none stirred in the 1.5 seconds after a verdict.
- **What's called proved.** Seven slips were planted in a copy, and every claim still held: a draft
  stacked as its mirror image, a basket of all small tomatoes, Try it ignoring a refusal, Hint
  giving the wrong strength, shelving over another display, Remove dropping the wrong one, and
  Rename dropping one unasked. The program does none of these, and README.md now says that the
  proofs don't cover them.
