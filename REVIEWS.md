# Reviews

## 2027-01-08, at 6832a2b

I found one small bug, and nothing wrong in the results, the counts or the cards.

### What I tried

All of it was on the released site, in Chromium.

- 600 random steps against a model of my own, reading the total, every count and the first 24 cards after each. They mixed ticks, measurements at the charts' edges, rooms, the switch, sorts, choices, hearts, Undo, Back, reloads and a second tab. The page always agreed.
- About 300 entries in both units, some at the limits or not numbers, and two dozen phrases.
- Double clicks, the arrow keys on a card, edited links, a reload with a dialog open, and coming back to a tab after another had changed things.
- Saved text that's cut short or out of range, and storage that's full.
- Phones from 320 px wide, and big trays. The comparison opens in 0.6 s with 100 favorites, and in 4 s with 1,000.

### Bug

**A double click on "Forget them" saves the example as your measurements.** A double tap on a phone does too.

- Input: type chest 110 and waist 100, which gives 262 garments. Double-click "Forget them".
- Right answer: empty fields and 360 garments. The shopper never asked for the example, and a double click counts once on the offer of room, on "Remove" and on a tick's tag.
- What it did: the page says "Forgot your measurements.", but the fields hold 95, 78 and 101. There are 340 garments, with notes such as "Fits your waist and hips", and it's the same after a reload. Undo does bring back 110 and 100, for 10 seconds.
- It goes the other way too. With empty fields, set the hips' room to 12 cm, turn on "Next size up too", and double-click "Try an example". README.md says that the example leaves those choices alone. No example shows, the room is back at 6 cm, and the switch is off.

### For the owner to decide

Each of these is deliberate, or follows README.md, but could hurt a shopper.

1. **A change of unit can spoil a good measurement, with no warning.** Type chest 130, press "in", type waist 110, and press "cm". The chest is now saved as 51.1 cm, with no Undo. Should an entry that the page itself converted keep its length?
2. **The search lists five names at most, and doesn't say that there are more.** "hoodie" shows 5 of 15, and "noon" 5 of 7. Neither offers a tick that leads to the rest.
3. **A card can lose the size that you chose.** On Noon Tapered Pants choose XL, then green, which has no XL, and then teal again. The card shows Teal, M, and its heart would save that.
4. **Clicking the color that a card already shows isn't a choice.** Click teal on those pants, and heart Green, M in their dialog. The card turns green.
5. **The Undo of "Forget them" erases what another tab has saved since.** Forget chest 95, type waist 80 in a second tab, and press Undo. The waist is gone from both.
6. **In inches, the chart can seem to contradict the note.** Type chest 92.1, press "in", and open Birch Shirt Dress in Blue, S. It says "you: 36.2", gives S as 33.8–36.2, and says "Too tight at the chest".
7. **On a phone, Undo notices cover the comparison's "Remove" buttons.** At 360 by 640 that happens after two removals, until the notices go or are closed.
