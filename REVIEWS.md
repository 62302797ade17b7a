# Reviews

Bugs 1 to 4 below have since been fixed, and so has question 5. The owner has settled the other questions:
the page stays as it is.

## 2027-01-09, of 55325da

Two bugs, both in carrying on after a reload. They were seen on the site from `stet build`, served on
the loopback address, in headless Chromium with a real clock and a profile on disk. Each starts with
nothing saved. A knock is given as its tick and place.

### Bug 1: remembering a round can cost a win, if the browser is then killed

**Input.** In Beginners’ Charms, miss at 0 (4450, 0), and let the hall run for 30 seconds. Start over,
and win with 0 (2000, 3000). Ten seconds into its review, kill the whole browser with SIGKILL, as a
forced quit would. Open the page again in the same profile.

**Right answer.** The hall has three stars and its Look back, and Applied Patience is running.
README.md says that a win is saved when the last scrap bursts. TICKET.md says that trouble with the
unfinished round never costs a saved result, and that a round is forgotten when another is begun.

**What it did.** The win was gone, with no warning. The abandoned miss came back at tick 250, with
"Carrying on where you left off."

That happened in all four tries, with the miss running for 30 to 130 seconds and the kill 10 to 20
seconds into the review. The page from before rounds were remembered (18c5796) was given three of
those tries, and kept the win each time, so it isn't just what a killed browser does to any page.
Today's page kept the win when the wait before it had no knock, and when the kill came after 65 seconds.

### Bug 2: in one tab, Back replaces the remembered round with an older one

**Input.** In Beginners’ Charms, knock at 0 (-1000, -2000), and let the chain fade. Don't pause. In
the same tab, open `?sweep=potions-dd186006_154.-1420.-950`, and reload to get the round back. Knock at
(4450, 0), and pause, so that the page shows +8, +0 and one unused. Press the browser's Back, wait two
seconds, and press Forward. The page again shows both knocks, paused. Reload.

**Right answer.** Both knocks come back, at the tick of the pause, which was 326. TICKET.md says that
a paused round comes back at the very same tick with its standing knocks. Its limit for several tabs
doesn't apply, since there was only one, and the player made no move after pausing.

**What it did.** It said "Carrying on where you left off.", at tick 350 with +8 and two unused. The
second knock was lost with no warning. If the hall is paused before the link is opened, both come back.

### For the owner to decide

README.md names each of these, and each was tried. They aren't counted as bugs, but can cost a player.

1. **Should a glance at a friend's link be able to end a round?** With a round paused in one tab, Try
   it yourself on a link in a second tab forgets it, though no knock is made there. The first tab still
   shows its round, and loses it on a reload with no notice. Retry on a link replaces the round too.
2. **Should Start over ask first, or be undoable?** One press of R ends for good a round that has just
   been brought back.
3. **Should the page say when a round can't be remembered?** With storage full, the next knock drops
   the copy that was kept. A reload then loses the whole round, with no notice before or after.
4. **Should results that are cut short be salvaged?** With only the last `}` missing, no hall is swept,
   though the result itself is whole. The page does give its notice.

The other two limits, a link of three misses opening in another hall and the 16 months, are as
README.md says, and harmless.

### What else was tried, with nothing found

- 108 random rounds over all nine halls, worked out by a separate model in Python, with knocks at the
  wall, on the tick that a chain fades, and near the last tick that a link holds. The page accepted each
  link's checksum, and its list had the model's tree, row for row.
- 18 of those were retried, wound, taken back and reloaded between moves, and 27 times in all after the
  last knock. Each ended with its first link and earned nothing. Their verdicts' buttons were in sight
  at 844 by 390.
- Killing only the tab's process brought the round back with its latest knock.
- Nine kinds of nonsense in place of the remembered round, including very deep JSON and huge numbers.
  Each was reported and left the results alone.
- Storage that's blocked, full, or full and then free. A result that can't be saved is reported, and is
  saved with the next one.
- Links that are empty, badly encoded, or among other parameters. Double clicks on each Retry button
  in six sizes of window. Ctrl+R, Ctrl+Z, keys in a dialog, and keys after a click off the canvas.

Only Chromium was tried, with no real phone, and the sound wasn't heard.

## 2027-01-09, of f3b5788

A second review of the same code, of what the first left out: touch, drawing, the review's controls,
small screens and slow devices. It found two small bugs, and neither loses saved work. The two above
are still open, and weren't tried again. All was seen on the site from `stet build`, in headless Chromium.

### Bug 3: a pinch knocks if one of its fingers is just outside the hall

**Input.** On a touch screen of 390 by 844, open the page and press Pause. Put one finger on the floor
at pixel (195, 280), and another just above the hall at (195, 185). Spread them by 60 pixels each, as
if to zoom in, and lift both.

**Right answer.** The hall is still paused, with three knocks unused. README.md says that "a pinch costs
nothing". Its rule speaks only of fingers that touch the hall, but a player can't see the canvas's edge.

**What it did.** It didn't zoom. It knocked where the first finger was lifted, for +0, and ended the
pause. Take back gets the knock back. The same happened with the fingers put down in the other order,
and at 844 by 390 with them at (290, 170) and (400, 150). With both on the hall, nothing was knocked.

### Bug 4: the floor and the wall vanish after the browser's graphics restart

**Input.** Open the page in a Chromium that draws canvases through its GPU process. Here that took
`--enable-gpu --ignore-gpu-blocklist --enable-gpu-rasterization --use-angle=swiftshader
--enable-unsafe-swiftshader`. Send the DevTools command `Browser.crashGpuProcess`, which stands in for
a graphics driver's reset, and wait ten seconds. The browser reports each canvas as lost, then restored.

**Right answer.** The whole hall is drawn again, as the scraps and the broom are. The wall is what shows
where a knock can fall.

**What it did.** In all three tries the floor and the wall were gone, and the scraps drifted over the
page's background. Start over and choosing another hall didn't bring them back. Resizing the window or
reloading did.

### For the owner to decide

These were tried, and aren't counted as bugs.

5. **Should an upright phone show the verdict without scrolling?** At 390 by 664, 375 by 667 and 360 by
   640, a review's verdict and all its buttons are below the window. Even at 390 by 844, no Retry
   button of a lost round is wholly in sight. The ticket asks only for 844 by 390, but its reason, that
   nobody would know they exist, holds here too.
6. **Should picking the hall that's already in play go back to its round?** In Halls, a click on the
   highlighted hall ends the round for good, without asking. README.md warns only of "a change of hall".
   Look back ends it too, as README.md says.
7. **Should a finger be able to repeat a knock that was undone?** Space does, but a finger has to hit the
   very spot. At 390 by 844, a tap three pixels from the mark lost the win in 7 of 36 tries, at worst
   clearing 7 of 30. A double tap on Take back also undoes two knocks, and only the earlier is marked.
8. **Are three stars meant to come by luck?** One knock at a random time and place cleared the hall in
   292 of 1,800 rounds. That ran from 13 of 200 in Detention to 68 of 200 in Copying Class.

### What else was tried, with nothing found

- About 12,000 random clicks, taps, keys, resizes, links and reloads, through 261 reviews. Nothing
  panicked, no best result got worse, and no shared or borrowed round earned one. All 86 reloads of a
  paused round showed the same figures as before.
- The white circles, in those 1,800 rounds. Each scrap that they'd mark did burst, and the broom set off
  no other.
- Double taps on Retry at 844 by 390, where Start over takes its place. A second tap within half a
  second is ignored.
- Eleven kinds of odd or damaged results, each followed by a save, and damage twice in a row. A win
  followed by the browser's Back to an older page, and storage cleared from another tab.
- The keys after a button is disabled, a dialog is closed or a notice is dismissed, and with Caps Lock
  and French keys. With a Russian layout, the keys in the places of P, comma and period do nothing.
- Holding Earlier to its limit, the replay's slider, a hidden tab, and a review in larger text.
- A processor slowed six times, with nine results saved: the longest stall was 0.35 seconds, on opening.
  Over the last 40 of 61 rounds in one tab, memory grew by under half a megabyte.

Touch and the graphics restart were emulated. No real phone or other browser was tried, and the sound
wasn't heard.
