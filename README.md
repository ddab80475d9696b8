# Swap the Bruised Tomato

The grocer won't take his pyramid apart, so you throw fresh tomatoes at it. Hit a row well, and the
blow travels through it, the bruised one pops out of the far end, and yours stays behind. There are
twelve displays to mend.

It's a web page that draws on a 2D canvas, written in Stet. Stet's pages are experimental, and this
one has only been tried in Chromium.

    stet run --watch    # serves it at http://127.0.0.1:8080, with Node 22.15 or later
    stet test           # the page's tests need Chromium
    stet prove
    stet release        # writes the site to site/dist

## How to play

Pick a size, pull the tomato back against the band, and let go. The sliders do the same, and so do
the keys: the arrows aim, 1 to 3 pick a size, T throws and R starts again.

White lines show where weight is carried, and yellow ones show a blow. Dark tomatoes are soft, and
pale ones are firm. Point at one to see what it can take, or open the roll call to see them all. The
dotted line turns red if the first blow will bruise a tomato. It forecasts only that blow, so a soft
tomato further along can still be bruised.
Hint lines up a throw that works, and Slow replay shows the last one again.

## The rules

From the brief:

1. A tomato bruises only when a single contact exceeds its own firmness, and it never recovers.
2. Every tomato keeps its identity throughout.
3. The display is judged after it settles, by counting sound fruit and complete rows.

Where the brief was silent:

- A row is complete when each of its places holds a sound tomato. A display is mended when every
  row is complete and nothing bruised is left in it.
- A round ends when the display is mended or the basket is empty. Mending it earns two stars, or
  three within par. Otherwise there's one star if sound fruit and complete rows add up to more than
  they did at the start. Par is the length of a known solution, which may not be the shortest.
- The pile has settled when everything has been all but still for a quarter of a second. That means
  slower than a millionth of a medium tomato's radius a second, since one that's balanced on another
  can creep for a long time before it topples.
- A tomato that leaves the tray is gone for good. There's no undo, since that would heal a bruise.
- The first blow is the thrown tomato's contacts with other tomatoes, for 40 ms from its first one.
  Later knocks, knocks against the stand or the wall, and blows passed on aren't forecast.
- The forecast gives the tomato that's hit hardest, and that force. It warns of each sound tomato
  that the first blow hits harder than its own firmness, the thrown one included. They go from the
  hardest hit to the lightest, before rounding, with ties in the roll call's order and the thrown
  one last. If anyone is warned of, the sentence, the dotted line and the ring are red.
- Every display is open from the start, hints cost nothing, and the browser keeps your best stars.
- The physics is tuned for play. The fruit is slippery, and the grass mat behind it drags hard,
  which is what lets one row slide while those above it stay put.

## What's proved

- In each step of time, a sound tomato becomes bruised exactly when one of its own contacts is more
  than its own firmness. No step or throw makes a bruised one sound. Finding the contacts and their
  forces is only tested.
- No step or throw adds a tomato, removes one from the roll, or changes its name, size or firmness.
  Only a throw brings one into play, and it comes from the basket.
- There's no verdict and no throw until the pile has settled, and then nothing in play is moving
  faster than the settling limit. That it does settle is only tested.
- The verdict's count of sound fruit and its complete rows are exactly those of the tomatoes in
  play, and a display with a bruised one in play is never called mended. Working out which place a
  position belongs to, and which tomatoes have strayed out of play, is only tested.
- Of the contacts found in the first blow, the forecast warns of exactly the sound tomatoes that
  feel more than their own firmness, once each and in the order above. Finding those contacts, and
  putting the warning into words and color, is only tested.
- Stars come only at the end of a round. Two or more mean that it was mended, and three that it was
  within par. Recording a result never lowers a level's best.

## What's only tested

- The physics: pyramids stand, the tray carries their exact weight, and a blow keeps its momentum.
  Random throws settle, and no tomato jumps from one spot to another.
- Every display can be mended in par, even if each throw is a step off in height or in strength.
  All twelve are also played through in the browser.
- The forecast and the replay agree with the real throw. A tomato that's hit and bruised in the
  first blow was warned of, and one that's warned of is sound before the throw and bruised after it.
  That's tried at full strength for every size, height and display, and on random rounds.
- The page: the score, remarks, tags and roll call are read back, and so are sample pixels of the
  fruit, the lines and the aim. Other tests cover interrupted pulls, a second finger, held keys, two
  tabs, reloads and a phone's screen.

The sounds are played in the tests, but nobody has listened to them.

## The code

It's all in site/src.

| Files | What they hold |
|-|-|
| tomato, pile, judge, round, progress | The rules, and their claims |
| stand, physics, aim, forecast, playback | The simulation, in fixed steps |
| level, levels | The displays and their solutions |
| game, grip, keys, replay, effects, sound | The page's state and input |
| app, stage, controls, results, inspector, help | The views |
| art/ | The drawing |

The page uses Stet's look, icons, dialog, shortcuts and data_table. It leaves out these parts:

- tooltips, which attach to elements, while the tomatoes are drawn on a canvas
- toasts, since the grocer's remark has to stay up while you aim the next throw
- extra/gestures, which pans and zooms, while a pull needs one pointer's own position
- extra/undo, because of the first rule
