# Sweeping Up the Spells

This is a chain-reaction game for one player, on a web page. After classes, the hall is full of
leftover scraps of magic. You knock your broom among them, and each scrap that bursts passes its quirk
to those it touches: wider, slower, doubled or inside out. The aim is to clear each of nine halls in
three knocks or fewer, and then to explore the tree of what triggered what.

## Start it and play

Run `stet run --watch`, which needs Node 22.15 or later, and open this link:

<http://127.0.0.1:8080/?sweep=charms-d6978237_0.2000.3000>

It shows a slow replay of one knock clearing Beginners’ Charms. The verdict is "Swept clean in 1 knock!",
and the count climbs to "30 of 30 cleared". Choose **Family tree** to see which scrap set off which.
Then press **Try it yourself**, wait for the scraps to crowd together, and click among them.

- **Click** the floor to knock. On a touch screen, slide to aim and lift to knock. With a keyboard, aim
  with the arrows (Shift takes small steps), and knock with Space or Enter.
- **P** pauses, **H** hurries the wait, and **R** starts over.
- **Z** takes back the latest knock. **Comma** and **period** wind the hall earlier and later.
- A finished round opens its review, which shows it as a family tree, on the floor or in a slow replay.
  You can **retry** it from any knock, and **Copy link** gives an address that replays it for a friend.
- **Look back**, in Halls, opens the round that earned a hall's best result.

## The rules

SPEC.md is the owner's brief, and these rules settle what it left open.

### Knocks and chains

- A scrap's own quirk doesn't change its own burst. It passes on all that it inherited, and then its
  own. The broom passes on nothing.
- A burst is a moving ring, and only the ring touches things. A scrap that's touched stops, and flares
  for eight ticks before its own ring starts.
- If several bursts touch a scrap in the same tick, the oldest wins. Of bursts that began in the same
  tick, the one whose scrap comes first in the hall's list wins.
- A knock has to fall on the floor, and the broom waits until a chain has faded. A knock that touches
  nothing still counts. The round is over once every burst has faded, and no scrap or no knock is left.
- The hall runs at 50 ticks a second, or 200 in a hurry. It stands still when it's paused, hidden or
  behind a dialog. A frame counts for at most a quarter of a second, so the hall slows down on a screen
  that draws fewer than four a second.
- A double click or tap that begins on a button or a dialog never knocks, even if its second half lands
  on the floor. That's any press within half a second and 30 pixels of the first.
- A finger knocks only if no other touched any part of the page while it was down, so a pinch costs
  nothing.

### Quirks

| Quirk | What it does to the burst so far | Why the order matters |
|-|-|-|
| Wider | Each ring reaches 200 further. | Before a doubling it sets the rings further apart, and after one it makes them larger. |
| Doubled | Each ring splits in two, up to eight rings, and later doublings change nothing. The halves move three fifths of the reach each way, and keep four fifths of it. | |
| Slower | It travels for 24 more ticks, and lingers for 30 more where it ends. | Before an inside-out it waits at the rim, and after one it waits at the heart. |
| Inside out | It plays in reverse, so two of these cancel. | |

The last column is for a burst that opens outward and has fewer than eight rings. One that's already
inside out waits at the other end.

When a burst has caught more than three doublings, its scrap's story says how many changed nothing, and
so does the panel for trying quirks. In the story their badges keep their places, but are hollow and
struck through.

### Second tries

- **Take back** undoes the latest knock and its chain, even while that's running. Holding Z takes back
  only one. **Retry from knock N** undoes that knock and all later ones. Either leaves the hall paused
  just before the knock fell, with the broom at its place.
- Until the next knock or a fresh start, a cross marks that place, and "Last try" says what the knock
  had cleared when it was undone.
- **Earlier** and **Later** pause the hall and move it five ticks, and repeat while they're held. They
  work only while the broom could knock. Earlier stops where the last standing chain faded, or at 0.
- Going back or winding ends a hurry. The round is then exactly what its standing knocks give if played
  straight through, and its stars go by those knocks. A result that was saved is never taken away.
- The keys for these, and for Pause, Hurry and Start over, are off in reviews and dialogs.
- A shared round that's retried is **borrowed**, however far back it's taken, and its review shows no
  stars. Start over, Try again, Try it yourself, Look back and choosing a hall all lead to a round of
  the player's own.

### Results

- A clear hall earns a star, and one more for each knock to spare. A shared or borrowed round earns
  nothing, and saves no result.
- The browser keeps each hall's best result, with its round as a link. A win is saved when the last
  scrap bursts, and a loss when the third chain has faded. A better result, which leaves fewer scraps
  or else uses fewer knocks, replaces the round. An equal one does so only if none is kept.
- Results and their rounds survive a forced quit that comes ten seconds or more after they're saved.
  They come back from a spare copy, a moment after the page opens.
- Look back is offered only if the kept round gives that very result in that hall. A result from before
  rounds were kept has no Look back, and that doesn't count as damage.
- A damaged or wrong round costs only its Look back. A damaged result costs only its own hall, which
  counts as not swept. If the saved text can't be made out as JSON, as when it's cut short, no hall is
  swept. In each case the page says so once as it opens, and the next save keeps the old text aside
  under `progress.unread`.

### Carrying on after a reload

- The round in play is remembered while it has a standing knock or a "Last try". It's forgotten when its
  review opens, when another round is begun (even by Try it yourself), and on Look back.
- It comes back paused and with a notice, with its hall, its standing knocks and any "Last try", and
  borrowed if it was. The broom is at the mark, or else in the middle.
- If the hall was paused, it's at the very same tick. Otherwise it's up to 50 ticks earlier, but never
  before the latest knock. A chain that was running goes on when play does. A round that comes back
  already won or lost saves its result again, in case that had failed.
- If Back or Forward returns to a round in play, the remembered round takes its place, just as after a
  reload. If the round has been ended since, its hall starts over. A review, a hall with no standing
  knock or "Last try", and a round that there was no room to remember are as they were left.
- A link opens in place of the remembered round, and watching it leaves that alone. Retrying the link
  makes it the round in play. If the link is damaged, the page says so and brings the round back.
- If what's remembered is damaged, the page says so once, drops it and opens as usual. It does the same
  if the hall's scraps have changed, or any chain would play out differently, even one that was running.
- If storage is full, play goes on with no notice. Nothing is remembered until there's room, so that a
  round never comes back without its latest moves. A result has first call on the room.

### What the page shows

- Picking a scrap on the canvas opens its branch in the list and scrolls to it, even if it was already
  selected. On a small screen the list is left alone, so that the canvas stays in sight.
- In the slow replay, the cleared count and the knocks' figures follow the moment shown. The verdict is
  always the whole round's.
- On the floor, the scraps that were left are faint, and lie where they were as the last chain faded.
  Knocks that would hide each other stand side by side, with a dotted line to where each fell.
- On a phone, a review puts the verdict and its buttons above the tabs.
- On a sideways phone, the buttons are beside the hall, and a review leaves out the hall's description.
- On an upright phone, a review opens at the top of the page, with the tree above the verdict's first
  line. The tree shrinks only if that line, the buttons and the tabs wouldn't fit, and not below 280
  pixels. Notices are at the top. If the window is under 800 pixels tall, the figures and the hall's
  description go under the buttons, in play too.
- If the browser's graphics restart, everything is drawn again as soon as they're back.

## Limits

- A lucky knock can earn three stars.
- In some windows, such as 639 by 800, the buttons for play need a scroll. On a short upright phone, so
  does the slow replay's slider.
- Only each hall's best round is kept, and one unfinished round. Start over, Look back or picking a hall
  (even the one in play) ends the round in play without asking, and a reload closes a review. A round's
  tree is then gone, unless it was a best or its link was copied.
- A knock that's undone can only be redone by knocking again, and only a keyboard can repeat it exactly.
- A browser takes a minute or so to write to disk. So after a forced quit the unfinished round may lack
  its latest knocks, be missing, or be one that had since been left or finished. Results are at risk
  too if storage has no room for their spare copy.
- All tabs share the one unfinished round, but their rounds are never mixed. The one that comes back is
  the last that any tab remembered, or none if a tab has since opened its review or begun another round.
- A link is refused if it's damaged, has no checksum, or would now play out differently. But its
  checksum covers its bursts and not its hall's name, so a link to three misses still opens under the
  name of another hall where they'd miss too.
- A link can't hold a knock that comes after about 16 months of the hall's time, and a round that has
  run for longer can't be brought back.

## What's proved, and what's only tested

What's proved holds for any scraps and any knocks, unless the code panics or never finishes. The proofs
are about the game's rules. It's only tested that the page gives those rules the right hall, round and
press, and shows their answers. What's proved of drawing and saving rests on Stet's experimental model
of a page.

**The chain.** It's proved that a round starts with all its scraps, that each bursts at most once and
only when an earlier burst touches it, and that no touch is missed. A scrap inherits from the first
burst to touch it, with ties settled as above, and its shape is those quirks applied in order. A burst
touches things only while its ring lasts. A knock is accepted, and a round is over, just when the rules
say, and a refused knock changes nothing. Time alone never changes a past burst, uses a knock or starts
a chain. Where a scrap is, that it stays on the floor, whether a ring of a given shape touches it, and
that each hall can be cleared in one knock are only tested.

**The quirks.** It's proved that each quirk does what the table says and nothing else, and that the
order matters as it says. A ring stays between its heart and its rim, and is at one before it sets out
and at the other once it has arrived. The quirks that are counted as changing nothing are just the
doublings that left the burst as it was. A plain burst's size and time, a ring's speed along the way,
and the page's sentence and badges for those doublings are only tested.

**Second tries.** It's proved that taking back removes just the latest knock and its chain, counts what
it had cleared, and returns to a tick where it can be made again. Winding is accepted just when the
broom could knock, and changes only the time, as far as the rules allow. Two rounds with the same scraps,
standing knocks and time are the same round, so nothing undone leaves a trace. That Retry goes back to
the right knock, that a step is five ticks, and the page's pausing, mark and buttons are only tested.

**The tree.** It's proved that the tree has every cleared scrap exactly once and no other, that each
hangs from the burst that set it off, and that following parents leads to a knock. The list is given one
row for each knock and cleared scrap, with the scrap's name and parent. The canvas is told to draw each
such scrap once, a level below its parent and joined to it. That the list shows and nests those rows,
where things land on the canvas, and a scrap's story and counts are only tested.

**The clock.** It's proved that a frame moves the hall's time on by just its length at the current
speed, loses no part of a tick, and takes the round through every tick in turn. So knocks at the same
ticks give the same chains at any frame rate. Measuring a frame is only tested.

**Results.** It's proved that a result has its round's own counts, and earns stars and replaces a best
just as the rules say. Recording it makes no best worse, and changes nothing in any other hall. Taking
in the spare copy makes no best worse, leaves each at least as good as the copy's if that has a good
round, and adds no result that neither had. The page saves a round's result only while the round is
marked as the player's own. That Look back opens a round with that hall's best result is checked on
every call, by playing it again. It's only tested that results are written and read back, that they
survive damage and a forced quit, that a borrowed round stays marked as one, and that Look back is
offered just when a good round is kept.

**Carrying on.** It's proved that if a round is read back at all, it's the very round that was written
down, as long as the hall and the rules haven't changed, and that its mark is on the floor. A round is
only ever stored whole, and its storage never overwrites the results. It's only tested that the latest
round is stored and forgotten at the right times, that a good one comes back and a damaged or changed
one doesn't, that remembering it never costs a result or its room, and what Back and Forward do.

**Links.** It's proved that a link only opens as a finished round that matches its checksum, under the
name of its hall. It's only tested that a round's link holds its knocks, that a good link plays them
among that hall's scraps, and that another round has another checksum. Look back relies on these too.

**The rest of the page.** The layouts, which presses knock, the keys, the hints, the figures, the replay,
the other drawings and a restart of the graphics are only tested. The limits on a result's counts, on a
path's arms and on a frame's length are checked at run time.

### What nobody has tried

Stet's pages are experimental, and this one has been tried only in Chromium. Touch was emulated, and the
forced quit, Back and Forward, and the restart of the graphics were tried in a headless browser. No real
phone or graphics driver has been tried. The tests run the sound, but nobody has listened to it.

## The code

    stet prove --thorough
    stet test --thorough --scripts
    stet build && slow/forced_quit.mjs    # waits for a real disk, so it's run by hand
    stet release                          # writes the site to site/dist

The modules, paint/ and the .tests files are in site/src. A module's tests and styles are beside it,
under its name.

| Files | What they hold |
|-|-|
| geometry, drift, shape, burst, round, family, pace | The rules of a round, and their claims. All that decides a chain is in whole numbers |
| hall, pattern | The nine halls |
| knock_log, link, unfinished | A round as its knocks, and the two forms that it's written in |
| progress, progress_text | The rule for a best result, and reading results from text that may be damaged |
| tally, report, listing, replay, words, look | What's worked out from a round, to show it |
| game, review, input, sound | The page's state, and what changes it |
| results_storage, unfinished_storage | What the browser keeps |
| device | Ports by which a test adds what only a real device does |
| paint/ | The canvas. A round can be drawn at any time, so play and replay share their drawing |
| app, and the other modules | The views |
| site/style.css, site/layout.css | The page's look, and its five layouts |
| samples.tests, page_steps.tests, kin.tests | What the tests share: known rounds, steps on the page, and the plain model of a tree |
| carrying_on, going_back, layout, looking_back and saving (.tests) | Page tests of subjects that cross several modules |
| test/, slow/ | Scripts that drive the built site in a whole Chromium, for what a page test's browser can't do |

The page uses Stet's look, icons, dialog, tabs, toasts, tooltips, shortcuts and tree_view. It leaves out
extra/zoomable, since the tree is fitted to the canvas and a drag there aims the broom. It leaves out
extra/undo, since a round from a link has no history of edits, but holds all that going back needs.
