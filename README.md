# Sweeping Up the Spells

A chain-reaction game on a canvas. After classes, the hall is full of leftover scraps of magic.
Knock your broom among them, and each one that bursts passes its quirk to those it touches: wider,
slower, doubled or inside out. Clear the hall in three knocks, and then explore the tree of what
triggered what. There are nine halls.

- **Click** the floor to knock. On a touch screen, slide to aim and lift. With a keyboard, use the
  arrows (Shift for small steps) and Space.
- **P** pauses, **H** hurries the wait, and **R** starts over.
- Afterward, see the round as a family tree, on the floor, or in a slow replay. **Copy link** gives
  an address that replays it for a friend.

It's written in Stet, whose pages are experimental. It has been tried only in Chromium.

    stet run --watch    # serves it at http://127.0.0.1:8080, and needs Node 22.15 or later
    stet prove --thorough
    stet test --thorough --scripts
    stet release        # writes the site to site/dist

## The rules

These are choices that the brief left open.

- A scrap's own quirk doesn't change its own burst. It passes on all that it inherited, and then its
  own. The broom passes on nothing.
- A burst is a moving ring, and only the ring touches things. A scrap that's touched stops, and
  flares for a moment before its own ring starts.
- If several bursts touch a scrap in the same tick, the oldest wins. Of bursts that began in the
  same tick, the one whose scrap comes first in the hall's list wins.
- The broom waits until a chain has ended. A knock that touches nothing still counts.
- A clear hall earns a star, and one more for each knock to spare. The best result in each hall is
  kept in the browser. Watching a shared link earns nothing.

| Quirk | What it does to the burst so far | Why the order matters |
|-|-|-|
| Wider | Each ring reaches further | Before a doubling it sets the rings further apart, and after one it makes them larger |
| Doubled | Each ring splits into two smaller ones, up to eight. Later doublings change nothing | |
| Slower | It travels for longer, and lingers where it ends | Before an inside-out it waits at the rim, and after one it waits at the heart |
| Inside out | It plays in reverse, so two of these cancel | |

## What's proved

These hold for any scraps and any knocks, in every call that returns.

- Each scrap bursts at most once, and only when an earlier burst touches it. No touch is missed.
- It inherits from the first burst to touch it, and ties are settled as above.
- It inherits just what its parent inherited, followed by its parent's quirk. Its burst's shape is
  those quirks applied in that order.
- The tree has every cleared scrap exactly once, and no other. Each hangs from the burst that set it
  off, and following parents always leads to a knock.
- A round has at most three knocks. A knock is accepted just when every burst has faded, a scrap and
  a knock are left, and the place is on the floor. One that's refused changes nothing.
- Time passing never changes a past burst, uses a knock, or starts a chain in a quiet hall.
- Recording a result never makes a hall's best worse, or stores one that wasn't played.

## What's only tested

- The geometry that those proofs take as given: where a scrap is, whether a ring touches it, when a
  burst has faded, what counts as the floor, and what each quirk does to a shape.
- Each hall can be cleared in one knock, for three stars, and its scraps stay on the floor.
- A link gives back the same bursts, and a damaged one is refused. A link holds only the knocks, so
  a change to the rules or the halls would spoil old ones.
- The counts and stars, the tree's layout, and all that the page does: the pointer, touch and keys,
  the figures, the list, sample pixels of the drawings, saving, and six sizes of screen.

The sound is run by the tests, but nobody has listened to it.

## The code

It's all in site/src.

| Files | What they hold |
|-|-|
| geometry, drift, shape, burst, round, family, progress | The rules and their claims. They use whole numbers for all that decides a chain |
| hall, pattern | The nine halls |
| tally, report, replay, link, words, look | What's worked out from a round, to show or share |
| game, review, input, sound | The page's state, and what changes it |
| paint/ | The canvas. A round can be drawn at any time, so play and replay share their drawing |
| app, and the rest | The views |

The page uses Stet's look, icons, dialog, tabs, toasts, shortcuts and tree_view. It leaves out
extra/zoomable, since the tree is fitted to the canvas and a drag there aims the broom, and
tooltips, since only two buttons and a row of badges need a hint, and `title` gives it.
