# Reviews

## 2027-01-08, at 6832a2b

I found one small bug, and nothing wrong in the results, the counts or the cards.

### What I tried

All of it was on the released site, in Chromium.

- 600 random steps against a model of my own, reading the total, every count and the first 24 cards after each. They mixed ticks, measurements at the charts' edges, rooms, the switch, sorts, choices, hearts, Undo, Back, reloads and a second tab. The page always agreed.
- About 300 entries in both units, some at the limits or not numbers, and two dozen phrases.
- Double clicks, the arrow keys on a card, edited links, a reload with a dialog open, and coming back to a tab after another had changed things.
- Saved text that's cut short or out of range, and storage that's full.
- Phones from 320 px wide, and big trays. The comparison opens in 0.6 s with 100 favorites, and in 4 s with 1,000.

### Bug

**A double click on "Forget them" saves the example as your measurements.** A double tap on a phone does too.

- Input: type chest 110 and waist 100, which gives 262 garments. Double-click "Forget them".
- Right answer: empty fields and 360 garments. The shopper never asked for the example, and a double click counts once on the offer of room, on "Remove" and on a tick's tag.
- What it did: the page says "Forgot your measurements.", but the fields hold 95, 78 and 101. There are 340 garments, with notes such as "Fits your waist and hips", and it's the same after a reload. Undo does bring back 110 and 100, for 10 seconds.
- It goes the other way too. With empty fields, set the hips' room to 12 cm, turn on "Next size up too", and double-click "Try an example". README.md says that the example leaves those choices alone. No example shows, the room is back at 6 cm, and the switch is off.

### For the owner to decide

Each of these is deliberate, or follows README.md, but could hurt a shopper.

1. **A change of unit can spoil a good measurement, with no warning.** Type chest 130, press "in", type waist 110, and press "cm". The chest is now saved as 51.1 cm, with no Undo. Should an entry that the page itself converted keep its length?
2. **The search lists five names at most, and doesn't say that there are more.** "hoodie" shows 5 of 15, and "noon" 5 of 7. Neither offers a tick that leads to the rest.
3. **A card can lose the size that you chose.** On Noon Tapered Pants choose XL, then green, which has no XL, and then teal again. The card shows Teal, M, and its heart would save that.
4. **Clicking the color that a card already shows isn't a choice.** Click teal on those pants, and heart Green, M in their dialog. The card turns green.
5. **The Undo of "Forget them" erases what another tab has saved since.** Forget chest 95, type waist 80 in a second tab, and press Undo. The waist is gone from both.
6. **In inches, the chart can seem to contradict the note.** Type chest 92.1, press "in", and open Birch Shirt Dress in Blue, S. It says "you: 36.2", gives S as 33.8–36.2, and says "Too tight at the chest".
7. **On a phone, Undo notices cover the comparison's "Remove" buttons.** At 360 by 640 that happens after two removals, until the notices go or are closed.

## 2027-01-08, a second review, at d601b61

I found two small bugs, and no wrong number or lost data. The code hasn't changed since the review above, so its bug and its questions still stand.

### What I tried

I looked where that review didn't, on the released site in Chromium.

- A model of my own for what's outside the rack, under 60 random sets of measurements, rooms, units and ticks. It read every garment's dialog once, 180 comparisons (before a removal, after it and after its Undo), the table of sizes with each reason for "None", and 60 suggestions with their counts. The page always agreed.
- Where the scroll and the focus end up after a dialog, a tick, a sort, a removal and Back. Also held keys, an input method in the search, and double clicks on a dozen controls.
- Leaving the site and coming back, with and without the browser's cache of pages. Restarting the browser, storage that's refused, two tabs pressing hearts in turn, and 251 quick presses of one tick.
- Dark mode, high contrast, a phone on its side, and windows from 280 to 2,560 px wide.

### Bugs

**1. On a phone, a new sort leaves you far down the list, past the garments that you sorted for.** It happens in a narrow desktop window too.

- Input: at 390 by 780, scroll down to the 21st card. In the header, which stays in view, choose "Price, low to high".
- Right answer: the rack shows its start, Thistle Crew Tee at $12, as it does after a tick or a search from that same header. The old position means nothing in the new order.
- What it did: it shows cards 21 to 24, all at $27, and then "Show more". The first 20 are above the screen, so $27 looks like the lowest price. "Price, high to low" lands on $159, though the dearest is $296. Sorting from the 61st card lands on the 23rd.

**2. Unticking a value whose count is zero loses the keyboard's place.**

- Input: in a wide window, open `?size=xs` and press "Try an example", which gives 0 garments. Tab to XS in the panel, press Space, and then Tab.
- Right answer: the focus goes on to S. With `?size=s`, whose count isn't zero, the same keys go on to M.
- What it did: after Space nothing has the focus. Tab then goes to the search, skipping the rest of the panel.

### For the owner to decide

These go on from the seven above.

8. **In high contrast (forced colors), sizes and colors don't show what's chosen.** Open `?size=m.l&color=blue.green`. In the panel, the ticked sizes and colors look just like the others. A card's colors are identical empty rings, and its chosen size isn't marked. The tags above the rack and the card's text are still right. Should the page support that mode?
9. **Inches as people write them are refused, with advice that they seem to meet.** Press "in", and type a waist of `36 1/2` or `36"`. The page says "Waist ignored. Enter 20 to 78 in.", and lists garments without regard to the waist. With two ignored entries, that sentence names only the first.
10. **A comma doesn't keep two values apart.** "navy, blue, teal" offers Navy · Teal and drops Blue, while "blue, navy" offers both. "shirt, dress" drops Shirts. That follows README.md's "commas don't matter".
