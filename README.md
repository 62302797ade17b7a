# Sweeping Up the Spells

A chain-reaction game on a canvas. After classes, the hall is full of leftover scraps of magic.
Knock your broom among them, and each one that bursts passes its quirk to those it touches: wider,
slower, doubled or inside out. Clear the hall in three knocks, and then explore the tree of what
triggered what. There are nine halls.

- **Click** the floor to knock. On a touch screen, slide to aim and lift. With a keyboard, use the
  arrows (Shift for small steps) and Space.
- **P** pauses, **H** hurries the wait, and **R** starts over, until the round ends.
- **Z** takes back the latest knock. **Comma** and **period** wind the hall earlier and later.
- Afterward, see the round as a family tree, on the floor, or in a slow replay, or **retry** it from
  any knock. **Copy link** gives an address that replays it for a friend.
- **Look back**, in Halls, opens the round that earned a hall's best result.
- A reload brings back the round that you hadn't finished.

It's written in Stet, whose pages are experimental. It has been tried only in Chromium.

    stet run --watch    # serves it at http://127.0.0.1:8080, and needs Node 22.15 or later
    stet prove --thorough
    stet test --thorough --scripts
    stet build && slow/forced_quit.mjs
    stet release        # writes the site to site/dist

## The rules

These are choices that the brief left open.

- A scrap's own quirk doesn't change its own burst. It passes on all that it inherited, and then its
  own. The broom passes on nothing.
- A burst is a moving ring, and only the ring touches things. A scrap that's touched stops, and
  flares for a moment before its own ring starts.
- If several bursts touch a scrap in the same tick, the oldest wins. Of bursts that began in the
  same tick, the one whose scrap comes first in the hall's list wins.
- The broom waits until a chain has ended. A knock that touches nothing still counts.
- A double click or tap that begins on a button or a dialog never knocks, even if its second half
  lands on the floor. That's any press within half a second and 30 pixels of the first.
- A finger knocks only if no other touched any part of the page while it was down, so a pinch costs
  nothing.
- A clear hall earns a star, and one more for each knock to spare. The best result in each hall is
  kept in the browser. A win is saved when the last scrap bursts, and a loss when the third chain
  has faded. Watching a shared link earns nothing.
- A result and its Look back survive a forced quit that comes ten seconds or more after they're saved.
  They come back from a spare copy, a moment after the page opens.
- A saved result that's damaged costs only its own hall, which counts as not swept. If the saved text
  can't be made out as JSON, as when it's cut short, no hall is swept. Either way the page says so
  once as it opens, and the next save keeps the old text aside under `progress.unread`.
- Picking a scrap on the canvas opens its branch in the list and scrolls to it, even if it was already
  selected. On a small screen the list is left alone, so that the canvas stays in sight.
- The hall runs at 50 ticks a second, or 200 in a hurry. It stands still when it's paused, hidden or
  behind a dialog. A frame counts for at most a quarter of a second, so it slows down on a screen
  that draws fewer than four a second.
- If the browser's graphics restart, everything is drawn again as soon as they're back.

| Quirk | What it does to the burst so far | Why the order matters |
|-|-|-|
| Wider | Each ring reaches further | Before a doubling it sets the rings further apart, and after one it makes them larger |
| Doubled | Each ring splits into two smaller ones, up to eight. Later doublings change nothing | |
| Slower | It travels for longer, and lingers where it ends | Before an inside-out it waits at the rim, and after one it waits at the heart |
| Inside out | It plays in reverse, so two of these cancel | |

The last column is for a burst that opens outward and has fewer than eight rings. One that's already
inside out waits at the other end, and with eight rings a doubling makes no difference.

When a burst has caught more than three doublings, its scrap's story says how many changed nothing,
and so does the panel for trying quirks. In the story their badges keep their places, but are hollow
and struck through.

### Second tries

- **Take back** undoes the latest knock and its chain, even while that's running. **Retry from knock
  N**, in a review, undoes that knock and all later ones. Either leaves the hall paused just before
  the knock fell, with the broom at its place. Holding Z takes back only one.
- Until the next knock or a fresh start, a cross marks that place, and "Last try" says what the knock
  had cleared when it was undone.
- **Earlier** and **Later** pause the hall and move it five ticks, and repeat while they're held. They
  work only while the broom could knock. Earlier stops where the last standing chain faded, or at 0.
- Going back or winding also ends a hurry. Their keys are off in reviews and dialogs.
- After any of these, the round is exactly what its standing knocks give if played straight through.
  Stars go by those knocks, and going back never takes away a result that was saved.
- A shared round that's retried is **borrowed**, however far back it's taken. It earns and saves
  nothing, and its review shows no stars. Start over, Try again, Try it yourself, Look back and
  choosing a hall all lead to a round of the player's own.

### Best rounds and reviews

- A hall's best result keeps its round, as its link. A better result replaces the round, and an equal
  one does so only if none is kept.
- **Look back** is offered only if the kept round gives that very result in that hall. If it doesn't,
  or it's damaged, the result keeps its stars, and the page gives the notice about saved results. A
  result from before rounds were kept has no Look back, and no notice.
- In the slow replay, the cleared count and the knocks' figures follow the moment shown. The verdict
  is always the whole round's.
- On the floor, the scraps that were left are faint, and lie where they were as the last chain faded.
  Knocks that would hide each other stand side by side, with a dotted line to where each fell.
- On a phone that's held sideways, a review leaves out the hall's description, and puts the verdict
  and its buttons above the tabs.
- On one that's held upright, a review opens at the top of the page, with the tree, the verdict's first
  line, its buttons and then the tabs. The tree shrinks only if those wouldn't fit, and not below 280
  pixels. Notices are at the top. In a window under 800 pixels tall, the figures and the hall's
  description go under the buttons, in play too.

### Carrying on after a reload

- The round in play is remembered while it has a standing knock or a "Last try". It's forgotten when
  its review opens, when another round is begun (even by Try it yourself), and on Look back.
- It comes back paused, with a notice, and with its hall, its standing knocks and any "Last try". The
  broom is at the mark, or else in the middle. A borrowed round comes back borrowed.
- If the hall was paused, it's at the very same tick. Otherwise it's up to 50 ticks earlier, but never
  before the latest knock. A chain that was running goes on when play does.
- If Back or Forward returns to a round in play, the remembered round takes its place, paused, just as
  after a reload. If the round has been ended since, its hall starts over. A review, a hall with no
  standing knock or "Last try", and a round that there was no room to remember are as they were left.
- A link opens in its place, and watching that leaves what's remembered alone. Retrying the link makes
  that the round in play. If the link is damaged, the page says so and brings the round back.
- If what's remembered is damaged, the page says so once, drops it and opens as usual. So it does if
  the hall's scraps have changed, or any chain would play out differently, even one that was running.
- If storage is full, play goes on with no notice, and nothing is remembered until there's room, so
  that a round never comes back without its latest moves. A result has first call on the room.
- A round that comes back already won or lost saves its result again, in case that had failed.

## Limits

Only each hall's best round is kept, and one unfinished round. **Start over**, **Look back** or picking
a hall ends the round in play without asking, and its tree is gone unless it was a best or its link was
copied. Picking the hall that's in play starts it over. A reload closes a review. A knock that's undone
can't be redone, except by knocking again, and only a keyboard can repeat it exactly.

After a forced quit, the unfinished round may come back as it was a minute or so earlier, since a browser
takes that long to write it to disk. So it may lack its latest knocks, be missing, or be a round that had
since been left or finished. Results are safe from that because they're kept twice. If storage has room
for only one copy, they aren't.

All tabs share the one unfinished round. With several, any one tab's round may come back, but never a
mixture. It's that of the tab that last remembered its own, or none if a tab has since opened its
review or begun another round.

A link's checksum covers its bursts, and not its hall's name. So the link to three misses still opens
if someone writes in the name of another hall where they'd miss too. A link can't hold a knock that
comes after more than about 16 months of the hall's time, and a round that has run for longer can't be
brought back.

A lucky knock can earn three stars. In some windows, such as 639 by 800, the buttons for play need a
scroll. On a short upright phone, so does the slow replay's slider.

## What's proved

These hold for any scraps and any knocks, unless the code panics or never finishes. They're about the
game's rules. That the page gives those rules the right hall, round and press, and shows their answers,
is only tested. What's proved of drawing and saving rests on Stet's experimental model of a page.

**The chain**
- A round starts with all the scraps that it's given, and none has burst.
- Each scrap bursts at most once, and only when an earlier burst touches it. No touch is missed.
- It inherits from the first burst to touch it, and ties are settled as above.
- It inherits just what its parent inherited, followed by its parent's quirk. Its burst's shape is
  those quirks applied in that order.
- A burst touches things only while its ring lasts, and a scrap's ring starts eight ticks late.
- A round has at most three knocks. A knock is accepted just when every burst has faded, a scrap and
  a knock are left, and the place is on the floor. One that's refused changes nothing. The round is
  over just when every burst has faded, and no scrap or no knock is left.
- Time passing never changes a past burst, uses a knock, or starts a chain in a quiet hall.

Where a scrap is, and whether a ring of a given shape touches it, are only tested.

**Going back**
- Taking back removes just the latest knock and its chain, and counts the scraps that it had cleared.
  It returns to that knock's tick, where it can be made again. With no knock, it changes nothing.
- Winding is accepted just when the broom could knock. It changes only the time, by the ticks asked
  for, but stops where the last chain faded, or at 0.
- Both keep every rule of the chain above. Two rounds with the same scraps, standing knocks and time
  are the same round, however each came about. So nothing undone leaves a trace.

That Retry goes back to the right knock, that a step is five ticks, and the page's pausing, mark and
buttons are only tested.

**The quirks**
- Each quirk does what the table says to any burst so far, and nothing else, and the order matters
  as the table says. Wider adds 200 to the reach. Slower adds 24 ticks of travel and 30 of
  lingering. Doubled moves the halves three fifths of the reach each way, and leaves four fifths.
- A ring is at its heart until it sets out, at its rim once it has arrived, and never beyond it.
  One that's inside out does the same in reverse.
- The quirks that are counted as changing nothing are just those that left the burst as it was.
  There's one for each doubling past the third.

A plain burst's size and time, a ring's speed along the way, and the page's sentence and badges for
those doublings are only tested.

**The tree**
- The tree has every cleared scrap exactly once, and no other. Each hangs from the burst that set it
  off, and following parents always leads to a knock.
- The list is given one row for each knock and each cleared scrap. A scrap's row has its name, and
  says which row set it off.
- The canvas is told to draw each cleared scrap once in the tree, with one branch from its parent.
  Each is given the level just below its parent's.

That the list shows those rows and nests them rightly, where things land on the canvas, and a scrap's
story and the counts beside it are only tested.

**The clock**
- A frame moves the hall's time on by just its length: four times that in a hurry, and not at all in
  a pause. No part of a tick is lost, even when the speed changes.
- The round goes through every tick in turn, and a frame does nothing else to it. So however the
  time is cut into frames, knocks at the same ticks give the same chains.

Measuring a frame is only tested.

**Results**
- A result has the round's own counts of scraps left and knocks used, and earns stars as above.
- Recording it leaves that hall's best at least as good as it, and as the best before. It changes no
  other hall's result or round, and adds no other result.
- A better result is recorded with its own round's link, and so is an equal one if no round is kept.
  Otherwise nothing changes.
- Taking in the spare copy makes no hall's best worse. It leaves each at least as good as the copy's, if
  that has a good round, and adds no result that neither had. That a forced quit leads to this is only
  tested.
- Look back is only given a finished round whose link names that hall, and whose result is that hall's
  best. That's checked on every call, by playing it again.
- The page saves a result only while the round is marked as the player's own.

It isn't proved that results last: writing them and their spare to the browser, reading them back, and
keeping the good ones when some are damaged are only tested. It's also only tested that a borrowed round
stays marked as one, and that Look back is offered just when a good round is kept.

**Carrying on**
- If a round that was written down is read back at all, it's that very round: the same hall, tick,
  bursts and "Last try", and borrowed just if it was. So it plays on as it would have, as long as the
  hall and the rules haven't changed.
- Whatever is read back, the mark for its "Last try" is on the floor.
- A round is only ever stored whole. Remembering it, forgetting it and reading it back never overwrite
  the saved results.

It's only tested that the stored round is the latest one, that remembering it never costs a result, that
it's stored and forgotten at the right times, that a good one does come back, that a damaged or changed
one is refused, and that a result gets the room first.

**Links**
- A link only ever opens as a finished round that matches the link's checksum, under the name of the
  link's hall. So one without a checksum is refused.

It's only tested that a round's link holds its knocks, that a good link opens and plays them among that
hall's scraps, and that another round has another checksum. Look back relies on these too.

## What's only tested

- **Geometry.** The shapes and their touching are compared with a plain model. That covers the shape
  of every recipe of up to six quirks, generated ones, and some as long as a hall allows. Paths are
  tried by examples, and each hall's scraps stay on the floor at generated times.
- **The tree on the page.** The list's rows and the canvas's scraps and branches are read back in 19
  large rounds: each hall won in one knock and in two or three, and one loss. The outline and the
  layout are also compared with a plain model in generated rounds. Every node of the largest tree is
  picked, in the list and on the canvas. One is picked after any two moves, such as closing its branch.
- **Saving.** Each hall is lost and won on the page, and read back. So are all nine in a row, two tabs
  at once, an earlier visit's results, and storage that's full. Generated mixes of good and damaged
  results are read back before and after a save. All nine best rounds are opened again, and so is an
  older result's first. Eleven kinds of damaged or wrong round are tried on the readers.
- **A forced quit.** In a whole Chromium, local storage is put back to each of 13 moments in a session,
  and all its results and Look backs have to return. The gate can't wait for a real disk, so
  slow/forced_quit.mjs is run by hand. It kills the browser ten seconds into three reviews, after 30 to
  130 seconds of play.
- **Second tries.** Generated knocks, waits, take-backs and windings are compared with playing the
  standing knocks straight through. On the page, the tick after each way of going back is read from
  the round's link. Buttons are held by mouse and by finger.
- **Carrying on.** A round is written and read back after each of some generated moves, and at every
  tick of one chain. One text is cut, shortened and changed at each character. The page is reloaded
  paused, running, in a chain, after a win, borrowed, after a link, with two tabs, and with storage
  that's damaged, full or nearly full. In a whole Chromium, Back and Forward wake pages that were left
  running, paused or about to win, after each of five moves in a newer page.
- **The pace.** The page is played at 4, 7, 30, 60 and 144 frames a second, with Pause and Hurry, and
  gives the same knocks and score. A page test's frames fall on whole milliseconds, so finer ones are
  given to the page through a port at 144 a second, and tried without it at each rate from 4 to 360.
- **Three stars.** Each hall can be cleared in one knock. link.tests has a link for each.
- **Links.** A link gives back the same bursts. It has a checksum of them, so it's refused if it's
  damaged, or if a change to the rules or the hall would make it play out differently.
- **Which presses knock.** Double clicks and taps are tried across both dialogs, and so is each order
  in which up to three fingers can overlap, on the hall or on six other parts of the page. So is a tap
  while another finger scrolls, and one after a lift that was never reported.
- **The layout.** In 168 sizes of window, the whole hall can be seen and nothing overlaps. In six, with
  and without a touch screen, so can all its buttons for play, with no scrolling. On a phone that's
  held sideways they're beside the hall. At 844 by 390, so can the verdict's buttons and the tabs, for
  a win and a loss, whether it's the player's own, shared or borrowed. So can they and the tree on upright
  phones of 360 by 640, 375 by 667, 390 by 664 and 390 by 844, where the buttons for play are also clear
  of up to three notices.
- **A restart of the graphics.** Chromium's GPU process is crashed in play, in a pause and in each way
  of looking back, and every canvas has to come back as it was.
- **The rest of the page:** the keys, the hints, the figures, the replay, where crowded knocks stand
  on the floor, and sample pixels of the other drawings.

The limits on an outcome's counts and on a path's arms are checked at run time, and so is that a
frame's length isn't negative.

A page test's browser can't be killed, keep a page for Back, or lose its graphics. Those were tried in a
whole, headless Chromium, by the scripts in test/ and slow/. Touch was emulated, and no real phone or
graphics driver has been tried.

The sound is run by the tests, but nobody has listened to it.

## The code

It's all in site/src. The scripts in test/ and slow/ drive the built site in a whole Chromium, for what
a page test's browser can't do.

| Files | What they hold |
|-|-|
| geometry, drift, shape, burst, round, family, pace, progress, unfinished | The rules and their claims. They use whole numbers for all that decides a chain |
| hall, pattern | The nine halls |
| tally, report, listing, replay, link, words, look | What's worked out from a round, to show or share |
| game, review, input, sound, memory | The page's state, and what changes it |
| device | Ports by which a test adds what only a real device does |
| paint/ | The canvas. A round can be drawn at any time, so play and replay share their drawing |
| app, and the rest | The views |
| samples.tests, page_steps.tests, kin.tests | What the tests share: known rounds, steps on the page, and the plain model of a tree |

The page uses Stet's look, icons, dialog, tabs, toasts, tooltips, shortcuts and tree_view. It leaves
out extra/zoomable, since the tree is fitted to the canvas and a drag there aims the broom. It leaves
out extra/undo, since a round from a link has no history of edits, but holds all that going back needs.
