# Swap the Bruised Tomato

This is a puzzle game for the browser. The grocer won't take his pyramid apart, so you throw fresh
tomatoes at it. Hit a row well, and the blow travels through it, the bruised one pops out of the far
end, and yours stays behind. There are twelve displays to mend, and you can build your own and send
them to a friend.

It's written in Stet, whose pages are experimental, and it has only been tried in Chromium.

## Mend your first display

With Stet and Node 22.15 or later, run this in the project's folder:

    stet run --watch

1. Open http://127.0.0.1:8080. You'll see "1. Top of the Heap", a pyramid of six tomatoes with a
   brown, bruised one on top. The chalkboard counts 5 of 6 sound, and 2 of 3 rows complete.
2. Leave Medium picked, and set Height to 32 and Strength to 60. A dotted line shows the throw, and
   the forecast says "Hits Ezra with 99 N. That one's bruised already."
3. Press Throw. Ezra flies off, and yours takes his place. Once all is still, the grocer says "Out
   with Ezra! Gino is in.", and a card gives you three stars for "A perfect swap!"

You can also pull the tomato back against the band and let go, or use the keys that How to play
lists. White lines show where weight is carried, and yellow ones show a blow. Dark tomatoes are
soft, and pale ones are firm. Point at one to see what it can take, or open the roll call to see
them all. Hint lines up a throw that works, and Slow replay shows the last one again.

To make your own, press Build a display, fill the places of the draft, and press Try it. If you mend
it, Keep it puts it on the shelf, under Your displays, where Copy link gives an address to send.

## Rules that must always hold

The first three come from SPEC.md.

1. A tomato bruises only when a single contact exceeds its own firmness, and it never recovers.
2. Every tomato keeps its identity throughout.
3. The display is judged after it settles, by counting sound fruit and complete rows.
4. A player's display is set out just as it was built, and keeps those three rules.
5. Every display on the shelf can be mended in par by following its hints, however it got there.
6. Nothing done with one display changes another's stars, and stars that are already saved stay.
7. A renamed display is the same puzzle, with the same places, basket, par and hints.
8. A rename that's cancelled or refused changes nothing.
9. A failure to read the shelf never loses or worsens anything that's saved.
10. A removed display comes back only if its link is opened afresh, or it's kept again.

## The other rules

### A round

- A row is complete when each of its places holds a sound tomato. A display is mended when every
  row is complete and nothing bruised is left in it.
- A round ends when the display is mended or the basket is empty. Mending it earns two stars, or
  three within par. Par is the length of the hinted solution, even if there's a shorter one.
- Otherwise there's one star if sound fruit and complete rows add up to more than at the start, and
  no more bruised tomatoes are on show. Only the counts at the start and the end matter. If more are
  on show, the card says so after its counts: "More bruised fruit than you found: 2, up from 1."
- The pile has settled when, for a quarter of a second, nothing has moved faster than a millionth of
  a medium tomato's radius a second. A balanced one can creep for a long time before it topples.
- A tomato that leaves the tray is gone for good, and there's no undo.
- The fruit is slippery, and the mat behind it drags hard, so a row can slide under those above it.
- The aim outlasts a throw and a fresh start. While the size that you picked has run out, the
  largest that's left stands in for it, and throwing that one makes it your pick.
- Every display is open from the start, and hints cost nothing. The browser keeps your best stars,
  but not a round, and nothing asks before ending one. Play resumes at the first of the twelve that
  isn't mended, or at display 1 if they all are.

### The forecast

- It covers only the first blow, which is the thrown tomato's contacts with other tomatoes for 40 ms
  from its first one. Later knocks, the stand, the wall and blows passed on are yours to judge.
- It names the tomato that's hit hardest, and that force. It warns of each sound one that's hit
  harder than its firmness, and then the sentence, the dotted line and the ring are red.
- Warnings go from the hardest hit to the lightest, before rounding, with ties in the roll call's
  order and the thrown tomato last.

### The screen

- The card never covers a tomato. With no room beside the pyramid, it goes under the picture.
- On a phone, every control can be reached without throwing a tomato. On any sideways screen from
  568 by 320 up, the whole picture fits, with at least 80 pixels beside it where a swipe scrolls.
- Slow replay, Next display and Try again scroll the whole picture into view, if it isn't there.
- An earned star is solid, and an unearned one is an outline. In the system's forced colors, every
  label can be read, and what's picked and the open display are highlighted.

### Building

- There's one draft, which outlasts a reload and is the same in every tab. It begins as three rows
  of ordinary fruit, an empty title and one medium in the basket.
- It has three to six rows, which are added, full of ordinary fruit, or taken away at the bottom.
  Each place is firm, ordinary, soft, very soft, bruised or a gap, with fruit as in the twelve. The
  basket holds one to six, of any sizes.
- A title has at most 30 Unicode code points, not counting white space at its ends, which is
  trimmed. The field cuts off any more.
- Try it is refused with the first of these that applies:
  1. "Give it a title."
  2. "Every tomato needs two beneath it." The bottom row is exempt.
  3. "There's nothing to mend."
  4. "The basket needs at least N." N counts the bruised fruit and the gaps.
- Otherwise it starts a trial, which is a round with no par, hint or stars, and which never changes
  the draft. If the trial mends the display, Keep it shelves and opens the display that was tried,
  with those throws as its solution.

### The shelf

- It lists each display by title, with its best stars, oldest first. It outlasts a reload, and tabs
  keep each other's changes. If two change one display at the very same moment, the later save wins.
- A shelved display starts with no stars, and plays as the twelve do, but has no Next display. Its
  stars are its own, and never count towards the 36 or change where play resumes.
- Two displays are the same when title, places and basket all match. Shelving one again keeps its
  stars and position, and takes the new solution only if that's shorter. A round that's under way
  keeps the par that it began with.
- Edit a copy replaces the draft with a copy of the display, without asking.
- Remove asks first, and takes the display off with its stars. Any tab where it was open goes to
  where play would resume.
- While the shelf can't be read, it lists nothing, nothing is saved to it, and it says "Your
  displays couldn't be read. Reload to try again." Keep it can't be pressed. A link or a trial still
  plays, with the warning "What you earn or keep here won't be saved."
- If just one display can't be read, as when a later version wrote it, the shelf says the same and
  lists the rest. That one can't be removed from the page, and is never saved over, so its link
  plays unsaved.

### Renaming

- Rename asks for a shelved display's title, with the present one filled in. Save or Enter takes it,
  and Cancel, Escape or a click outside calls it off. It needs no trial, keeps the display's stars
  and position, and leaves the draft alone.
- The title follows the rules for a draft's. The question stays open with "Give it a title." if it's
  blank, or with "You already have this display under that title." if it would make two displays the
  same. Saving the present title just closes the question.
- Every tab shows the new title at once, in its address too, and Copy link and Edit a copy use it. A
  round that's under way goes on, and earns its stars. Its tomatoes keep their names, though the
  next round's may differ, since the title picks the cast.
- If another tab renames a display, its Copy link box closes, and Remove's question takes the new
  title. An open Rename question keeps what's in its field. If another tab removes the display, all
  three close.

### Links

A link is the page's address with a whole display and its solution in it:

    http://127.0.0.1:8080/?rows=g-vx-ooo&basket=sl&throws=l18.35-s34.25&title=Soft%20Spot

- Rows go from the top down, in the letters f, o, s, v, x for bruised, and g for a gap. Sizes are s,
  m and l, in any order in the basket. A throw is size, height and strength. Other parameters are
  ignored, and so is a second one of the same name.
- Opening a link afresh shelves its display, under the title that the link holds, and starts a round
  without showing the solution. The link stays in the address until the player leaves that display.
- A link is refused unless it has all four parts, its display passes the rules for building, a
  player could make each throw, and the last one mends it. Then nothing saved changes, and the game
  opens as usual and says "That link doesn't hold a display that can be mended."
- A reload, Back, Forward or a restored tab never undoes a rename or a removal, even in a tab that
  missed it. The link opens the display that it stood for in that tab, under its present title. If
  that has been removed, or was renamed and the tab has forgotten which it was, the link leaves the
  address, and play resumes with no complaint. A link that couldn't be saved at first is shelved.

## What's proved

The proofs cover the rules, and not the page around them. None says that the game can't hang, or
stop with an error.

- **Bruises.** In each step of time, a sound tomato bruises exactly when one of its own contacts is
  more than its firmness, and nothing in a round heals it. Two tomatoes in play have a contact
  exactly when they press on each other, and its force follows Hertz's law for soft spheres.
- **Identity.** During a round, no tomato joins or leaves the roll call, or changes its name, size
  or firmness. One leaves the basket only by being thrown, and leaves play exactly when it's off the
  tray and has dropped into the crate or slowed down on the counter. None vanishes from over the
  pyramid's base or from high in the air, and none returns to the basket or comes back once
  it's gone. Out of play, it isn't moved or knocked.
- **Judging.** The display is judged exactly when nothing has been thrown, left play or moved faster
  than the limit for a quarter of a second. The counts are exactly those of the tomatoes in play,
  and a display with a bruised one is never called mended. A tomato fills only the place whose
  center is within half a row and half a column of it, give or take a thousandth of each.
- **Throws.** A throw is accepted exactly when the display has settled, the round isn't over and
  that size is in the basket. One that's refused changes nothing, and each tomato that has left the
  basket counts as one throw. You throw the size that you picked if there's one left, and otherwise
  a size that is left. A replay that's left to run ends exactly when its fruit has settled.
- **Stars.** A round ends, and earns its stars, exactly as the rules say, so one that ends with more
  bruised fruit on show earns none. Each of the twelve keeps its best stars, a result on one changes
  no other's, and play resumes where the rules say.
- **The forecast.** There's one exactly when the display has settled and that size is in the basket.
  Of the contacts that were found in the first blow, it gives the hardest, and warns of exactly the
  sound tomatoes that they would bruise, once each and in order.
- **Building.** Filling a place changes no other, rows come and go only at the bottom, and a draft
  is refused exactly as the rules say. Each tomato on the tray starts at the center of a place, and
  the basket holds the right number. From then on, all of the above holds for its rounds.
- **Shelving.** Two displays are taken to be the same exactly when present title, places and basket
  match. A new one comes last, with no stars. One that's there keeps its stars and position, and
  takes only a shorter solution. The list has each once, oldest first. A result keeps a display's
  best stars, and changes nothing else about it.
- **Renaming.** A rename is refused exactly when the title is blank or would make two displays the
  same. Otherwise it takes the trimmed title, and keeps the places, basket, solution, stars and
  position.
- **Saving.** The one function that removes a display is only called after a yes. The one that saves
  a display is only called if the latest read of the shelf worked, and never for one that couldn't
  be read. Both proofs rest on Stet's experimental model of a page.

Two rules are checked while the game runs. One is the limits on a draft's rows, basket and title.
The other is that a shelved display can be mended in par: each time one is shelved, the game plays
its solution, and takes it only if it passes the rules for building and earns three stars. That
isn't repeated after a rename or a reload, so a solution that's edited in storage is trusted.

## What's only tested

- **The physics.** Pyramids rest at their places' centers, the tray carries their weight, a blow
  keeps its momentum, and random throws settle with no tomato jumping. Contacts match a plain model,
  with none counted twice. Where the tray, the counter and the crate lie, and how slow a tomato must
  be to leave play, are tried on examples.
- **That a verdict stands.** Nothing stirs in ten more seconds, on the twelve, on random throws and
  on balanced tomatoes. A balance that creeps slower than the limit would be judged too soon, but
  none was found among all first throws and 280,000 random ones.
- **Setting out.** Each display gets the right fruit in each place, and the right sizes in its
  basket. All 617 shapes that can be built settle as they were built, with nothing bruised. Each of
  the twelve can be mended in par, even if every throw is a step off in height or in strength.
- **Throws.** The largest size is the one that stands in. The forecast finds just the contacts of
  the real first blow, and its warnings come true, at every height on the twelve and in random
  rounds. A replay ends just as its throw did, at random frame rates.
- **The shelf and links.** The shelf accepts the same solutions as a plain model, and agrees with a
  plain list through random changes. A refused rename gives the right reason, and the cast makes no
  difference to play. A link reads back as it was written, and a badly written one is refused.
- **What a link does on loading.** No reload, Back or Forward changes the shelf after random renames
  and removals. That needs the browser to report such a load as one, as Chromium does even for a
  restored tab.
- **What's saved.** The page saves and removes the right display, and only by those two functions.
  A read of the shelf is made to fail in three ways, and what's saved is read back afterwards.
- **The page.** Each button uses the right rule, and the words and sample pixels are read back. The
  twelve, building, the shelf and links are played by pointer, touch and keyboard, and in two tabs.
  The roll call has every figure that a tomato's tag has. The card is measured in 18 windows, the
  picture on 84 sideways screens, and each label's contrast in light and dark forced colors.

Phones and forced colors are emulated. The sounds are played, but nobody has listened to them.

## Working on it

    stet test --scripts    # runs the tests, which need Chromium
    stet prove             # proves the claims
    stet release           # writes the site to site/dist

The tests start Chromium with its own sandbox, which it can't have as root or in some containers.
There, set `STET_NO_BROWSER_SANDBOX=1`, but know that a page that exploits a bug in Chromium then
gets your permissions.

The code is in site/src, where x.tests has the tests of x.stet. renaming.tests follows a rename
through the whole page, and helpers.tests has what the page's tests share.

| Files | What they hold |
|-|-|
| tomato, pile, judge, round, progress | The rules, and their claims |
| vector, stand, physics, aim, forecast, playback | The simulation, in fixed steps |
| filling, level, levels | The twelve displays and their solutions |
| display, shelf, link | The rules for building, shelving and sending one |
| saved_shelf, link_memory, draft | What the browser keeps of a player's own displays |
| sharing | What a link does on loading, and Copy link |
| game, replay, grip, keys | The page's state and input |
| frames, effects, sparks, sound, remarks | Animation, sound and the grocer's words |
| app, stage, controls, results, inspector, help, builder, shelf_list | The views |
| picture_box, title_field | Parts that several views share |
| camera, art/ | The drawing |

The styles are in site/style.css. The scripts in test/ drive the built site, for the two things that
Stet's page tests can't set up: a read that fails, and forced colors.

The page uses Stet's look, icons, dialog, toasts, shortcuts and data_table. It leaves out these
parts:

- Tooltips attach to elements, while the tomatoes are drawn on a canvas.
- Toasts don't suit the grocer's remark, which has to stay up while you aim the next throw.
- data_table doesn't suit the shelf, which is a list of buttons in one fixed order.
- list_keys moves along one axis, while a pyramid's places have two.
- extra/gestures pans and zooms, while a pull needs one pointer's own position.
- extra/undo would heal a bruise.
