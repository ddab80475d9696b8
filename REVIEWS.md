# Reviews

## 2027-01-09, again, at e051c0d

Three bugs. The first loses stars, but needs a rare fault in the browser's storage. The last
review's bug, further down, is still open. Heap is
`?rows=x-oo-ooo&basket=smml&throws=m32.60&title=Heap`.

### Bug 1: saved stars are lost if the shelf couldn't be read when a link opened

- **Input.** Open Heap, earn three stars with Medium 32/60, and close the browser. Open Heap again
  while the browser can't get at the site's database. I had another process lock the profile's
  `IndexedDB/….leveldb/LOCK` for eight seconds. Once that's over, throw Small 5/5 and Medium 32/60,
  which earn two stars. Then restart the browser.
- **Right answer.** Heap has three stars. README.md says that "stars that are already saved stay"
  must always hold, and that a display that's shelved again "keeps its stars and position".
- **What it did.** Heap opened with no stars, under "Your changes couldn't be saved on this device."
  That notice went when the round ended, and Heap had two stars, also after the restart.
- If only the page's first `indexedDB.open` fails, which I did by script, then just reloading Heap
  takes it from three stars to none, for good, with no throw and no message.
- With the lock and no link, nothing is lost. But a shelf of two displays says "None yet. Build one
  and keep it", with no warning, and still does after the lock has gone.

### Bug 2: on a small phone that's held sideways, the picture stops the page from scrolling

- **Input.** On a touch screen of 667 by 375, 780 by 360 or 800 by 360, press display 2. Swipe up
  to reach the basket, since this display's hint is a Large.
- **Right answer.** The player can get to the basket, Hint, Start again and the score, as they can
  on a phone that's upright, or one of 844 by 390.
- **What it did.** The picture is taller than the screen, and no control is in view. A swipe on the
  picture scrolls nothing, and one behind the band throws a tomato, so four tries at scrolling there
  ended the round with "What a mess". Only a swipe that starts in the 8 pixels at either edge of the
  screen scrolls. The first screen is the same, once its heading has been scrolled away.

### Bug 3: in high contrast, stars that weren't earned look the same as those that were

- **Input.** Turn on forced colors, as Windows' contrast themes do (in Chromium's DevTools, emulate
  `forced-colors: active`). In a fresh browser, open display 2, and throw all four at 5/5.
- **Right answer.** The card and the twelve's buttons show that no star has been earned.
- **What it did.** The card has three solid stars over "What a mess". Each of the twelve but the
  open one has three solid stars too, so there's no telling which have been mended.
- The label of whatever is picked can't be read either. "Large ×2" is black on near black in the
  dark theme, and the draft's "Bruised" is white on white in the light one.

### For the owner to decide

- **Should Slow replay and Next display bring the picture into view?** On a phone of 390 by 664, the
  picture is wholly off the screen by the time Slow replay is on it, and the replay starts unseen.
  The twelve's buttons and Try it do scroll to the picture.

### Too small to count

- If the browser's graphics process restarts, the picture is blank until the next change of aim.
- After Enter on Throw, the button loses the focus, and Tab goes on to Start again.

### What was tried

- **The released page, in Chromium.** Phones were emulated, and no other browser was tried. Dark
  mode, a processor six times slower, plain HTTP, blocked cookies, and site data cleared during a
  round. A worse result in a tab that was frozen, or away, while another earned three stars. Keys
  with a slider in focus, in capitals and with Ctrl, a right click or R during a pull, a round that
  ends behind How to play, and the highest aims through a draft and a trial.
- **How long a player waits,** since a blow is shown in slow motion. About 580,000 throws, in a
  scratch copy of the physics whose counts matched the page's on the throws that I compared. A third
  were in a search for the heaviest and most crooked stacks. The longest took 12 seconds on the
  screen, and no stack's own weight came near to passing for a blow.
- **Crooked stacks.** That search found tomatoes that rest in no place, two in one place, and 21
  sound of 21 with a row still open. I played two such rounds in the page, and each verdict matched
  the picture and the rules.

## 2027-01-09, at e52998f

One bug, which loses no data. Heap is `?rows=x-oo-ooo&basket=smml&throws=m32.60&title=Heap`.

### Bug: a removed display comes back when a tab that slept is loaded again

- **Input.** Open Heap in one tab. Switch to a second, and let the browser put the first to sleep,
  as it does to save memory (Discard, in chrome://discards). In the second tab, Remove Heap and say
  yes. Then switch back to the first, which the browser reloads.
- **Right answer.** The shelf stays empty, and the first tab goes to display 1. README.md says that
  "a reload doesn't bring back one that has been removed", and that "in any tab where it was open,
  the game goes to where it would resume". Nobody opened the link again.
- **What it did.** Heap is back on the shelf, in both tabs, with no stars and no message.
- If Heap is renamed to Tower before it's removed, it comes back as "Heap". README.md says that a
  reload never brings the old title back.
- The same happens on reopening a closed tab, on reloading a frozen one, and on Back to the link
  once the browser no longer has that page in memory. While it does, Back leaves it removed.

### For the owner to decide

- **Should Edit a copy ask first?** It replaces the draft at one press, and there's no way to get
  that draft back. README.md says so, but the button is between Rename and Remove, which both ask.
- **Is it all right that the later save wins?** A rename that was saved just as another tab earned
  the display's stars was lost, with no message. It took a script to hit that: 20 ms later, both
  were kept.

### Too small to count

- If another tab renames a display while Copy link is showing, the heading takes the new title, and
  the address under it keeps the old one.
- On a phone 390 wide, Remove's question scrolls sideways for a title of 30 letters A.
- "This won't hit any tomato" was wrong for 18 of the throws below. Each was a nudge of less than
  1 N, more than two seconds after the throw.

### What was tried

- **The built page, in Chromium.** Renaming and removing while another tab was awake, frozen,
  discarded, closed or away on another page, and then reloads, Back and Forward. A removal during a
  throw or a replay, and a question that was left open while another tab renamed its display.
  Building, keeping, renaming and keeping the same draft again. Double clicks, keys pressed in
  dialogs, a pull that ends off the canvas, full storage, and narrow phones.
- **Titles.** Links with slashes, quotes, percent signs, line breaks, invisible characters and bad
  UTF-8. Typing in the middle of a full field, and through an input method.
- **The rules, outside the browser.** About 680,000 random throws, on 120,000 random displays of
  three to six rows. Every throw settled within 13 seconds of the game's time. No tomato came to
  rest off the tray and stayed in play, and none stirred in the 1.5 seconds after a verdict.
- **What's called proved.** Seven slips were planted in a copy, and every claim still held: a draft
  stacked as its mirror image, a basket of all small tomatoes, Try it ignoring a refusal, Hint
  giving the wrong strength, shelving over another display, Remove dropping the wrong one, and
  Rename dropping one unasked. The program does none of these, and README.md now says that the
  proofs don't cover them.
