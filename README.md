# Swap the Bruised Tomato

The grocer won't take his pyramid apart, so you throw fresh tomatoes at it. Hit a row well, and the
blow travels through it, the bruised one pops out of the far end, and yours stays behind. There are
twelve displays to mend, and you can build your own and send them to a friend.

It's a web page that draws on a 2D canvas, written in Stet. Stet's pages are experimental, and this
one has only been tried in Chromium.

    stet run --watch    # serves it at http://127.0.0.1:8080, with Node 22.15 or later
    stet test           # the page's tests need Chromium, and --scripts adds those in test/
    stet prove
    stet release        # writes the site to site/dist

The tests start Chromium with its own sandbox, which it can't have as root or in some containers.
There, set `STET_NO_BROWSER_SANDBOX=1`, but know that a page that exploits a bug in Chromium then
gets your permissions.

## How to play

Pick a size, pull the tomato back against the band, and let go. The sliders do the same, and so do
the keys: the arrows aim, 1 to 3 pick a size, T throws and R starts again.

White lines show where weight is carried, and yellow ones show a blow. Dark tomatoes are soft, and
pale ones are firm. Point at one to see what it can take and what it carries, or open the roll call
to see them all. The dotted line turns red if the first blow will bruise a tomato. It forecasts only
that blow, so a soft tomato further along can still be bruised, and so can yours, against the wall.
Hint lines up a throw that works, and Slow replay shows the last one again.

Build a display opens your draft. Pick a kind of fruit, or a gap, and press the places that should
have it. From the keyboard, Tab or the arrows go to a place, and F, O, S, V, X or G fills it. Try it
starts a trial, and if you mend the display, Keep it puts it under Your displays. There, Copy link
gives an address to send, Rename changes its title, Edit a copy makes it the draft, and Remove drops
it.

## The rules

From the brief:

1. A tomato bruises only when a single contact exceeds its own firmness, and it never recovers.
2. Every tomato keeps its identity throughout.
3. The display is judged after it settles, by counting sound fruit and complete rows.

Where the brief was silent:

- A row is complete when each of its places holds a sound tomato. A display is mended when every
  row is complete and nothing bruised is left in it.
- A round ends when the display is mended or the basket is empty. Mending it earns two stars, or
  three within par. Otherwise there's one star if sound fruit and complete rows add up to more than
  they did at the start, and no more bruised tomatoes are on show than at the start.
- Only the counts at the start and at the end matter for that star. It makes no difference which
  tomatoes are bruised, how many were along the way, or how many have left the tray. Fewer bruised
  ones earn nothing by that alone.
- Whenever a round ends with more bruised tomatoes on show than at the start, its card says so after
  its counts: "More bruised fruit than you found: 2, up from 1." No other card has that sentence.
- Par is the length of the solution that the grocer advises, and a player who finds a shorter one
  earns three stars. So display 5's par is two, though Medium at height 5 and strength 82 mends it.
- A round doesn't outlast a reload, and nothing asks before one is ended. A round is six throws at
  most, and starting again should stay instant.
- The pile has settled when everything has been all but still for a quarter of a second. That means
  slower than a millionth of a medium tomato's radius a second, since one that's balanced on another
  can creep for a long time before it topples.
- A tomato that leaves the tray is gone for good. There's no undo, since that would heal a bruise.
- The first blow is the thrown tomato's contacts with other tomatoes, for 40 ms from its first one.
  Later knocks, knocks against the stand or the wall, and blows passed on aren't forecast.
- The forecast doesn't warn of the wall. It covers the first blow alone, and the rest is for the
  player to judge.
- The forecast gives the tomato that's hit hardest, and that force. It warns of each sound tomato
  that the first blow hits harder than its own firmness, the thrown one included. They go from the
  hardest hit to the lightest, before rounding, with ties in the roll call's order and the thrown
  one last. If anyone is warned of, the sentence, the dotted line and the ring are red.
- The aim outlasts a throw and a fresh start. While the size that you picked has run out, the
  largest that's left stands in for it, and throwing that one makes it your pick.
- Every display is open from the start, hints cost nothing, and the browser keeps your best stars.
- The physics is tuned for play. The fruit is slippery, and the grass mat behind it drags hard,
  which is what lets one row slide while those above it stay put.
- The card never covers a tomato. Where there's no room for it beside the pyramid, it goes under the
  picture.
- On a phone, either way up, every control can be reached without throwing a tomato. A swipe on the
  picture is a pull, so on any sideways screen from 568 by 320 up, the whole picture fits, and
  beside it are at least 80 pixels where a swipe scrolls.
- Slow replay, Next display and Try again bring the whole picture into view, and scroll nothing if
  it's already there.
- An earned star is solid, and an unearned one is an outline. With the system's forced colors, light
  or dark, every label can be read, and what's picked and the open display are highlighted.

## Displays of your own

These must always hold:

1. Every display on the shelf can be mended in par by following its hints, however it got there.
2. A display is set out just as it was built, and keeps the rules on bruises, identity and judging.
3. Nothing done with one display changes another's stars, and stars that are already saved stay.
4. A renamed display is the same puzzle, with the same places, basket, par and hints.
5. A rename that's cancelled or refused changes nothing.
6. A failure to read the shelf never loses or worsens anything that's saved.
7. A removed display comes back only if its link is opened afresh, or it's kept again.

**Building**

- There's one draft, which outlasts a reload and is the same in every tab. It begins as three rows
  of ordinary fruit, an empty title and one medium in the basket.
- It has three to six rows. They're added, full of ordinary fruit, or taken away at the bottom.
- Each place is firm, ordinary, soft, very soft, bruised or a gap. The fruit is as in the twelve.
- The basket holds one to six, of any sizes.
- The title has 30 characters at most, once spaces at its ends are dropped, and the field cuts off
  any more. A character is a Unicode code point, and a space is any white space.
- Try it is refused with the first of these that applies:
  1. "Give it a title."
  2. "Every tomato needs two beneath it." The bottom row is exempt.
  3. "There's nothing to mend."
  4. "The basket needs at least N." N counts the bruised fruit and the gaps.
- Otherwise it starts a trial, which is an ordinary round with no par, hint or stars. Back to
  building returns to the draft, which no throw changes.
- Only a trial that mends the display offers Keep it. That shelves the display that was tried, with
  the trial's throws as its solution, and opens it.

**The shelf**

- Your displays lists each by title, with its best stars, oldest first. It outlasts a reload, and
  two tabs keep each other's displays and stars.
- A shelved display starts with no stars, and plays by every rule of the twelve, par and Hint
  included. Its card has no Next display.
- Its stars are its own, whatever its title. They never count towards the 36, or change where the
  game resumes.
- Two displays are the same when title, places and basket all match. Shelving one again adds no
  second. It keeps its stars and position, and takes the new solution only if that's shorter. A
  round that's under way in another tab keeps the par that it began with.
- Edit a copy makes it the draft, in place of the one that was there, without asking first. It
  leaves the shelved one alone.
- Remove asks first, and drops it with its stars. In any tab where it was open, the game goes to
  where it would resume.
- While it can't be read, it lists nothing, and says "Your displays couldn't be read. Reload to try
  again." Nothing is saved to it meanwhile. A link still opens and plays, Keep it can't be pressed,
  and under the picture it says "What you earn or keep here won't be saved."
- If just one saved display can't be read, as when a later version wrote it, the shelf says the same
  and lists the rest. That one is never saved over, so its link plays unsaved.

**Renaming**

- Rename asks for a shelved display's title, with the present one filled in. Save or Enter takes it.
  Cancel, Escape or a click outside changes nothing. The twelve can't be renamed.
- The title follows the rules for a draft's. Saving the one that it already has just closes the
  question. A refusal leaves the question open, and is one of these:
  1. "Give it a title."
  2. "You already have this display under that title." Another on the shelf has that title, and the
     same places and basket, so the two would become the same, and one would lose its stars and
     position. Displays that differ in a place or in the basket may share a title.
- It needs no trial, keeps its stars and position, and leaves the draft alone.
- Every tab shows the new title at once, and Copy link and Edit a copy use it. A round that's under
  way goes on, and its stars are saved. Its tomatoes keep their names, though the next round's may
  differ, since a display's cast is picked by its title.
- A link in the address takes the new title too, so a reload never brings the old one back. Nor does
  a reload, Back or Forward in a tab that missed the rename, since each tab remembers which display
  its links stood for. Opening a link that was copied earlier shelves a display of its own, with the
  title that the link holds.
- If another tab renames a display while its link is showing, that box closes. Remove's question
  takes the new title, and goes if another tab removes the display.
- If two tabs change one display at the very same moment, as when one renames it just as the other
  earns its stars, the later save wins.

**Links**

Copy link shows and copies the page's address with the whole shelved display in it:

    ?rows=g-vx-ooo&basket=sl&throws=l18.35-s34.25&title=Soft%20Spot

- Rows go from the top down: f, o, s, v, x for bruised, and g for a gap. Sizes are s, m and l, in
  any order in the basket. A throw is size, height and strength. Other parameters are ignored, and
  so is a second one of the same name.
- Opening a link shelves its display and starts a fresh round, without showing the solution. The
  link stays in the address while that display is open, so a reload opens it again. It goes once the
  player leaves the display.
- A reload, Back, Forward or a restored tab never shelves a display that has been removed, under any
  title that it had. The game opens where it would resume, with no complaint, and the link leaves
  the address. For that, the browser keeps a list of what has been removed or renamed. Opening the
  link afresh still shelves it. A link that couldn't be saved at first is shelved by a reload.
- The display must pass the rules for building. Every throw must be one that a player could make at
  that point, and the last must mend it. Otherwise, or if only some of the four parts are there,
  nothing saved changes, and the game opens as usual and says "That link doesn't hold a display that
  can be mended."

## What's proved

The proofs cover the rules, and not the page around them. So it's only tested that each button uses
the right rule, that the page shows the answer, and that it saves the right thing for the right
display and reads it back. Writing and reading a link is only tested too. No proof says that the
game can't hang, or stop with an error.

**Bruises**

- In each step of time, a sound tomato becomes bruised exactly when one of its own contacts is more
  than its own firmness. Nothing that happens in a round makes a bruised one sound.
- Two tomatoes in play have a contact exactly when they press on each other, and its force follows
  Hertz's law for soft spheres. That no pair is counted twice is only tested. So are the contacts
  with the stand and the wall, and how a throw and its forces move the fruit.

**Identity**

- During a round, no tomato is added or dropped from the roll call, and none changes its name, size
  or firmness. None goes back to the basket, or comes back once it's gone.
- A tomato leaves the basket only by being thrown. While it's there, and once it's gone, it isn't
  moved or knocked.
- A tomato leaves play exactly when it's off the tray, and has dropped into the crate or slowed down
  on the counter. None vanishes from over the pyramid's base, or from high in the air. Just where
  the tray, the counter and the crate lie, and how slow is slow enough, is only tested.

**Judging**

- The display is judged exactly when it has settled: for a quarter of a second, nothing has been
  thrown, left play or moved faster than the limit in the rules above. That a display does settle,
  and then stays put, is only tested. So is its first settling, before the round begins.
- The counts of sound fruit, bruised fruit and complete rows are exactly those of the tomatoes in
  play. A display with a bruised one in play is never called mended.
- A tomato fills the place whose center is within half a row and half a column of it, give or take
  a thousandth of each, and no other. That a pyramid rests at those centers is only tested.

**Rounds**

- A throw is accepted exactly when the display has settled, the round isn't over and that size is in
  the basket. One that's refused changes nothing.
- The count of throws is the number of tomatoes that have left the basket.
- You throw the size that you picked if there's one left, and otherwise a size that is left. That
  it's the largest is only tested.
- A round ends, and earns its stars, exactly as the rules above say. One that ends with more bruised
  tomatoes on show than it began with earns none.
- Each of the twelve keeps its best stars, and a result on one changes no other's. Play resumes at
  the first that isn't mended, or at the very first if they all are.
- A slow replay that's left to run ends exactly when its fruit has settled. That it shows the same
  throw is only tested.

**The forecast**

- A throw can be forecast exactly when the display has settled and that size is in the basket.
- Of the contacts found in the first blow, it gives the hardest. It warns of exactly the sound
  tomatoes that they hit harder than their own firmness, once each and in the order above. Finding
  those contacts is only tested.

**Building**

- Filling a place in a draft changes no other, and rows come and go only at the bottom. The limits
  on its rows, basket and title are checked while the game runs.
- The rules for building refuse a draft exactly as above, for the first reason that applies.
- A display is set out just as it was built. What's proved of that is that each tomato on the tray
  starts at the center of a place, and that the basket holds the right number. Which fruit goes in
  which place, and the sizes in the basket, are only tested. From then on it's a round like any
  other, so all of the above holds for it.

**The shelf**

- Every display on the shelf can be mended in par. That's checked each time one is shelved: the game
  plays its solution, with no aim higher than a player's, and takes it only if it passes the rules
  for building and earns three stars. That good solutions get through is only tested. The check
  isn't repeated after a rename or a reload, so a solution that's edited in the browser's storage is
  trusted.
- Shelving takes two displays to be the same exactly when title, places and basket all match. One
  that has been renamed goes by its new title.
- A new display comes last, with no stars. One that's already there keeps its stars and position,
  and takes the new solution only if that's shorter. The list has each display once, oldest first.
- A result on a shelved display keeps its best stars, and changes nothing else about it.
- A rename is refused exactly when the title is blank, or would make the display the same as another
  on the shelf. Which reason is given is only tested. Otherwise it takes the title, less the spaces
  at its ends, and keeps its places, basket, solution, stars and position.
- Remove drops a display only after a yes. That rests on Stet's experimental model of a page. That
  it drops the one that was asked about, and that nothing else drops a display or saves over one,
  is only tested.
- A display is saved only if the browser's latest read of the shelf worked, and never over one that
  couldn't be read. That's proved of the one function that saves displays, and rests on the same
  model. That nothing goes around that function, and what the page says meanwhile, is only tested.

## What's only tested

- The physics: pyramids stand, the tray carries their exact weight, and a blow keeps its momentum.
  Random throws settle, and no tomato jumps from one spot to another. The contacts with the stand
  and the wall match a plain model, all over a stand for three rows.
- A verdict stands, and nothing stirs, if time runs on for ten more seconds. That's tried on each of
  the twelve and its solution, on random throws, and on throws that balance one tomato on another. A
  balance so fine that it creeps slower than the settling limit would still be judged too soon. None
  was found in a sweep of every first throw, and of 280,000 throws in random rounds.
- Each of the twelve is set out as it's written, with the right sizes and firmnesses.
- All 617 shapes that can be built stand as they were built, with nothing bruised by its own weight.
- A link reads back as it was written, on random displays and titles, and a badly written one is
  refused. The shelf accepts the same throws as a plain model does.
- The shelf agrees with a plain list as displays are shelved, renamed and removed at random. One
  display is played by its hints with each of the 40 casts, and ends just the same.
- Each of the twelve can be mended in par, even if each throw is a step off in height or in
  strength. All twelve are also played through in the browser.
- The forecast agrees with the real throw. It has every contact of the first 40 ms, and no later
  one. A tomato that's hit and bruised in the first blow was warned of, and one that's warned of is
  sound before the throw and bruised after it. That's tried at full strength for every size and
  height on each of the twelve, on gentle throws, and on random rounds.
- A replay ends just as its throw did, on random throws and at random frame rates.
- Every figure on a tomato's tag is in the roll call too, where a keyboard can reach it.
- The page: the score, cards, remarks, tags and roll call are read back, and so are sample pixels of
  the fruit, the lines and the aim. Other tests cover interrupted pulls, a second finger, held keys,
  two tabs, reloads and a phone's screen.
- Building, trials, the shelf, renaming and links are played in the browser, by pointer, touch and
  keyboard. The card is measured against the widest display in 18 sizes of window.
- A read of the shelf is made to fail in three ways, and what's saved is read back afterwards.
- No reload, Back or Forward changes the shelf, after displays are opened, renamed and removed at
  random, even in a tab that has forgotten its links. That needs the browser to report such a load
  as a reload or a step through its history, as Chromium does for a restored tab.
- The picture is measured on 84 sideways screens, and three are played by touch. The contrast of
  each label is measured in forced colors, light and dark. Phones and forced colors are emulated.

The sounds are played in the tests, but nobody has listened to them.

## The code

It's all in site/src. The scripts in test/ drive the built site, for what Stet's page tests can't
set up: a read that fails, and forced colors.

| Files | What they hold |
|-|-|
| tomato, pile, judge, round, progress | The rules, and their claims |
| stand, physics, aim, forecast, playback | The simulation, in fixed steps |
| filling, level, levels | The displays and their solutions |
| display, shelf, link | The rules for building, shelving and sending one |
| game, draft, sharing, grip, keys, replay, effects, sound | The page's state and input |
| app, stage, controls, results, inspector, help, builder, shelf_list | The views |
| art/ | The drawing |

The page uses Stet's look, icons, dialog, toasts, shortcuts and data_table. It leaves out these
parts:

- tooltips, which attach to elements, while the tomatoes are drawn on a canvas
- toasts for the grocer's remark, which has to stay up while you aim the next throw
- data_table for the shelf, which is a list of buttons in one fixed order
- list_keys, which moves along one axis, while a pyramid's places have two
- extra/gestures, which pans and zooms, while a pull needs one pointer's own position
- extra/undo, because of the first rule
