# Clothes in Your Size

A catalog of 360 made-up garments, whose filters and counts look at single variants. Tick blue and medium, and you only see what's in stock in a blue medium. It's a web page with no server, written in Stet. Stet's pages are experimental, and this one has only been tried in Chromium.

    stet run --watch    # serves it at http://127.0.0.1:8080
    stet test           # runs the tests, some of them in Chromium
    stet prove          # proves the claims
    stet release        # writes the site to site/dist

## Using it

- **Tick** sizes, colors and the rest, or type a phrase such as "blue medium dress". The ticks are in the address, so Back undoes one and a link shares them.
- **Enter your chest, waist or hips** to see only your size at each maker. Measurements stay in your browser, and never go into a link.
- **Say how much room you'll accept** at each of them, and whether you'd take the next size up. The cards say how it will fit.
- **Open a garment** for the price of every color and size, what has sold out, and its maker's chart with you marked on it.
- **Press a heart** to put that color and size in the tray, and then compare your favorites side by side. The garment's card will start on it.

## Measurements

**Inches may be typed as they're read off a tape.** These mean the same as the decimal, with the same limits and rounding.

- A whole number may be followed by a space and a fraction below one in halves, quarters or eighths, as in `36 1/2` or `36 4/8`. Or it may be followed by ¼, ½ or ¾, with or without a space.
- Any entry in inches may end in `"`, `”` or `″` in place of "in".
- In centimeters they're ignored, and a change of unit treats them like any other entry.

The fields ask a phone for its keypad of digits, which may have no space or slash.

**Changing the unit** while no entry is ignored never changes a measurement or the rack.

- If an entry that's being ignored is an accepted length in the new unit, then every entry that's accepted in the new unit keeps its number and is read in that unit. The other measurements are converted. So 52, 46 and 54 become inches when you press "in", while 95 and 31 become 37.4 and 31.
- Otherwise all measurements are converted.
- An entry that neither unit accepts stays as typed, and ignored.

The page can't always know what was meant. A lone 52 passes as centimeters, so it's still converted, to 20.4 inches. And a number that the page itself converted counts like one that you typed: with a chest of 130 cm showing as 51.1 in, typing a waist of 110 and pressing "cm" makes the chest 51.1 cm, with no Undo.

**"Forget them" offers an Undo.** Forgetting also puts the rooms back to 6 cm and turns "Next size up too" off. Undo puts back the forgotten measurements and choices, in place of anything typed or chosen since, and saves them. They show in whichever unit is chosen by then. Ignored entries don't come back, and if there were only those and the starting choices, no Undo is offered. Each press has its own Undo, which also replaces what was typed in another tab.

**A double click or double tap counts as one press** on "Forget them", "Try an example", a unit, "Next size up too" and the offer of room. On a tick or a heart it counts as two.

## Room, and the next size up

**Chest, waist and hips each have a room** of 6, 12 or 18 cm, which starts at 6. A size is *wearable* if no given measurement that matters is over the chart's range, or further under it than that measurement's room. *Your size* is the smallest wearable one.

**"Next size up too"** is off at first. When it's on, the size just above yours counts as yours too, if it's wearable. The chart decides that, and never the stock.

- The table of sizes shows both, as in "M, L", and a card that shows the larger says "One size up".
- Where a given measurement matters, a tie in price goes to the smaller size, on a card and in the search. Elsewhere it goes to the size nearest to M.

**Both choices apply wherever your size does:** the results, counts, near misses, ways out, the search, a garment's dialog and the comparison. Changing either is a change of filters. They're saved with the measurements, and never go into a link. Changing the unit, editing a field and "Try an example" leave them alone. Measurements that were saved before there were any choices load with the starting ones.

**A note** is the first of these that's true of a size. It names just the places that make it true, in the order chest, waist, hips. What's to spare is measured to the bottom of the chart's range.

| When a measurement that matters is | The note is like |
|-|-|
| over the range | "Too tight at the waist" |
| under it by more than its room | "Too loose at the chest" |
| under it by more than 6 cm | "Loose by 9 cm at the chest and 11 cm at the hips", which is colored as neither a fit nor a warning |
| under it | "Fits, with room at the chest" |
| within it | "Fits your chest and waist" |

Amounts and rooms are written in the chosen unit, and rounded down to a tenth as other lengths are. So the rooms are 2.3, 4.7 and 7 in.

**"None" in the table says why,** by mouse, touch or keyboard. It takes the smallest size that's tight nowhere, and names the places beyond your room, as in "L would be loose by 7 cm at the hips". If every size is tight, it says where the largest is, as in "3XL is too tight at the waist".

**The rack offers more room** if raising every room to at least 12 cm would list more garments under your filters, as in "Allow 12 cm of room to see 161". The number is the new total. If 12 cm adds nothing it tries 18, and if neither helps there's no offer. It shows once, whether or not the rack is empty. Pressing it raises the rooms and lowers none, and nothing is loosened until you ask.

## The rack

**A near miss** is a garment that isn't listed, but has a variant for each ticked facet and a variant in your size, even sold-out ones. Where no given measurement matters to a garment, all its sizes count. The rack gives their number whenever it's above zero, even with nothing ticked.

**A tick or a new order shows the start of the rack,** however far down you were.

**"Show more" moves the focus** to the first new card, also after the last batch, and keeps it clear of the tray and the header. In a window too short for the card's picture to fit between them, they cover part of it.

## Where a card starts

**Under Featured, a card starts on its garment's favorite,** with the heart filled. Of several, it takes the one that stands last in the tray. With none, or under a sort by price, it starts on its cheapest match.

- **Only a favorite that meets your filters counts,** since every result has to be one that you can buy as described. One that's outside your ticks or your size, or has sold out, stays in the tray, and the card passes over it for the last one that does meet them. It lends the card neither its color nor its size.
- **What you choose on the card comes first,** until a change of filters or order, or a reload. Choosing a size also chooses the color that's showing. Clicking a color or a size that's already showing isn't a choice. Pressing the card's heart counts as choosing what it shows, so that never changes its color or size. The heart in a garment's dialog isn't a choice on the card.
- **Choosing a color keeps the size that you chose,** or chooses the one that's showing if you've chosen none. A color that lacks that size shows its cheapest match, and your size is back in the next color that has it. Only another size or the card's heart replaces it.
- **A card on which nothing is chosen follows the tray at once,** whether that changes in a dialog, in the comparison, by an Undo or in another tab.

Favorites never change the order of the cards, any count, or what the search offers.

## The search

**Only a phrase's last word may be unfinished.** Each earlier word must be a whole word for a value, or a word that's passed over. Otherwise no ticks are offered. A phrase replaces only the ticks in its own facets.

- The whole words are those of the labels other than prices, a category's singular, and "small", "medium", "large", "xxl", "xxxl", "grey", "sweater(s)" and "trouser(s)".
- "ash gray" and "ash grey" mean Gray, and "navy blue" means Navy. "alder & ash gray" and "navy or blue" are still two values each.
- "t shirt", "tshirt", "t-shirt", "tee shirt" and "tee-shirt" mean Tees, and "shirt dress" means Dresses. So do their plurals.
- "x small", "x large", "xx large" and "xxx large" mean XS, XL, 2XL and 3XL, and "extra small" and "extra large" mean XS and XL. Each may have a space or a hyphen.
- "a", "an", "the", "in", "on", "and", "or", "&" and "size" are passed over, even at the end, so "blue a" is just Blue. Capitals and commas don't matter, so "navy, blue" is just Navy too.
- A garment is also found by its name, any word of which may be shortened. A hyphen in a name may be typed as a space, as in "v neck". A word that's passed over doesn't count there either, so Arbor takes at least "ar". A phrase that gives ticks may also list names, as "shirt dress" does.

**It lists at most five sets of ticks and five garments,** and doesn't say when there are more.

**It never offers a garment that your filters hide.** When there's no suggestion, but the phrase would find garments by name with no ticks and no measurements, it says how many, as in "Your filters hide 7 garments with that name." That message can't be chosen, and Enter changes nothing.

**What it doesn't understand.** It knows those words, and no grammar.

- It offers no ticks for prices, "not", misspellings or any other word, as in "under 100", "not blue", "2 xl" or "blue jeans". Nor can a phrase mix values with a name, as "blue cardigan" does.
- A term with a space counts only once both its words are whole, so "t sh" and "x lar" offer no ticks yet. One with a hyphen is a single word, so "extra" already offers XS and XL.
- Neighbors are otherwise read one by one, so "short dress" offers Shorts · Dresses.

## Other limits

- **In inches, a chart can seem to contradict a note,** since lengths are compared in millimeters and written rounded down to a tenth. A chest of 92.1 cm shows as 36.2 in, and is too tight for a size that ends at 92 cm, which shows as 36.2 too.
- **On a phone, Undo notices can cover the comparison's "Remove" buttons,** until they go or are closed.
- **High contrast (forced colors) isn't supported.** There, ticked sizes and colors look unticked, a card's swatches are blank and its size isn't marked. The tags above the rack and a card's text are still right.

## The rules, and what's proved

These are proved of the functions in site/src/rules, for every catalog and every set of filters. A *variant* is a garment in one color and one size, and a *match* is a variant that meets your filters.

| Rule | Where |
|-|-|
| A garment appears if, and only if, one single variant in stock meets every filter. | results.stet, filters.stet |
| A tick matches just the variants that have its value. A price band goes by the price you'd pay, and "On sale" means below the full price. | facets.stet |
| With one color and one size ticked, every variant that's listed is in stock in that color and size. | promises.stet |
| Another tick in a facet never removes a garment, and the first tick in a facet never adds one. The order of the ticks makes no difference. | promises.stet |
| Ticking or unticking a value changes no other tick. Clearing a facet, or switching in a phrase's ticks, changes no other facet. None of them changes your measurements, your rooms or "Next size up too", which this table calls the switch. | filters.stet |
| Each count is the exact number of garments that match that value under the other facets' filters, your measurements, your rooms and the switch. It's the number of results that you'd get with that value as its facet's only tick. | counts.stet, promises.stet |
| A card's variant meets the filters, whatever is in the tray. | showing.stet, promises.stet |
| Under Featured, a card on which nothing is chosen shows the last of its garment's favorites that meets the filters, if any does. | showing.stet, results.stet |
| Any other card ignores the tray. It shows a match in the chosen color if there is one, and in the chosen size too if it can. Of those it takes the cheapest. A tie goes to the smaller size where a given measurement matters, or else to the nearest to M. | showing.stet, results.stet |
| Choosing a color keeps the size that's chosen, or else chooses the one that's showing. The card then shows that color and size if they're among its matches, whatever colors came between. | promises.stet |
| Once you've chosen the color and size that a card shows, it has that same color and size whatever the tray becomes. | promises.stet |
| A sort by price goes by each card's cheapest match, so with nothing chosen the prices read in order, whatever is in the tray. Ties, and Featured, keep the catalog's order. No card is lost or repeated. | showing.stet, promises.stet |
| Your size is the smallest for which no measurement that matters is over the chart's range, or further under it than its room. If there is such a size it's found. The size just above counts too just when the switch is on and it's wearable. Nothing listed is tight, or looser than you allowed, at a measurement that you've given and that matters to it. | sizing.stet, promises.stet |
| More room, or the next size up, never takes away a variant that met your filters. Choosing one room changes no other, nor the switch. | promises.stet, sizing.stet |
| A listed variant counts as "One size up" just when the switch is on and it's the size above your own. | promises.stet |
| More room is offered just when 12 or 18 cm would list more garments. The offer is for 12 if that's enough to add any, and its number is the exact new total. Raising the rooms lowers none, and leaves the switch alone. | hints.stet, sizing.stet |
| There's a reason for "None" just when no size is wearable. It picks the smallest size that's tight nowhere, and the places where that's looser than you allowed. If every size is tight, it picks 3XL and its tight places. | fit_notes.stet |
| A change of unit keeps or converts each entry by the rule above. It never empties a measurement. It changes none while no entry is ignored, but otherwise it may: 51.1 in can become 51.1 cm. | entries.stet |
| Once you've given a measurement that matters, a note begins "Fits" just when the size is tight nowhere and has 6 cm to spare at most, whatever your rooms. It begins "Loose by" just when the size is wearable with more, "Too tight" just when you're over somewhere, and otherwise "Too loose". No variant that meets the filters gets either warning. | fit_notes.stet, promises.stet |
| The number of near misses is exact under your ticks, measurements, rooms and switch. None of them is listed, and each is made in a size that you could wear. | hints.stet, promises.stet |
| The ways out of an empty rack are just the ticked facets whose clearing brings something back, each with the exact number. | hints.stet |
| Every tick that the search offers was named in full, or completes the last word typed. It offers none unless each earlier word is whole or passed over, and never the same list of ticks twice. | search.stet |
| The number beside a suggestion is the number of garments that meet your filters once its ticks replace those in their facets. | search.stet, filters.stet |
| A garment that's suggested by name matches every word that isn't passed over, and is offered in its cheapest variant that meets your filters. | search.stet |
| The search comes up empty only if no listed garment has that name. The number that it says your filters hide is exact. | search.stet |
| Looking up a garment's id, a color and a size, as a link or a favorite does, never gives another variant. It finds any that's made, as long as ids are unique. | products.stet |
| No favorite is in the tray twice, and adding or removing one leaves the others there, in their order. | shortlist.stet |
| The tray's Undo brings back just what was removed, and keeps the rest in their order. If favorites have only been removed since, it comes back to its old place among them. | shortlist.stet |

### Where the proofs stop

- **What the page does with those functions is only tested.** No proof says that it calls them with the right values, or draws their answers. Nor does any cover saving and loading, or writing and reading the address, which every tick passes through.
- **The proofs don't rule out a panic.** Overflows, indexes and ranges that the compiler can't prove safe are checked at run time.
- **They take the data as given:** the catalog, the charts' numbers, each style's category and the labels.
- **What counts as a choice on a card is only tested.** The proofs say what a card shows for a given choice, and what a new color does to that choice. Tests check that choosing a size or pressing the card's heart replaces it, and that the dialog's heart doesn't.
- **That favorites change no count and no card's place is only tested on the page.** The functions that work those out aren't given the tray.
- **The search's proofs mostly say what it never offers.** They promise some suggestion when a listed garment has the name, but not that garment, and never any ticks. They'd allow an offer that left out a value you named, or that read "x large" as L. They also trust the code to split a phrase into words, and to know which words name a value or are passed over.
- **Reading what you typed, and writing a length in a unit, are only tested.** The proofs about sizes work in millimeters. The proof about changing units trusts that reading and writing, and the code that says which entries are ignored.
- **The wording of notes and reasons is only tested,** apart from a note's first words. That includes the amounts, the places that a note names, and whether it says that there's room.
- **The tray's Undo is proved for one removal,** given the tray's earlier order. Remembering that order through several removals is only tested.

## What's only tested

The files are in site/src.

| What | How |
|-|-|
| The cards, their hearts and their order, the counts, near misses, ways out, "Loose by" notes and the offer on the page stay right as you use it. | visits.tests and random_visits.tests compare them with a separate, slow model after every step of six written visits and eight random ones, which are the same at each run. Those tick, untick, measure, change units, choose rooms, flip the switch, accept an offer, sort, search, choose on a card, press a heart on a card or in another tab's dialog, reload, and go Back and Forward. They read the cards that are showing, and app.tests reads the whole rack for five sets of filters. |
| A card starts on its favorite after a reload, follows the tray at once, stays put when its heart is pressed, and keeps its chosen size. | views/card.tests has examples, with a dialog, the comparison, Undo and two tabs. |
| The tray keeps its order through several removals and undos. | state/favorites.tests compares it with a model after each step of four random runs, which are the same each time. |
| Old links and saved favorites keep their meaning. | rules/published.txt pins all 360 ids with their names, colors and sizes, though not their prices or stock. rules/address.tests pins every word of an address. |
| The search does offer what a phrase names, up to five of each kind, and choosing a suggestion puts its ticks on the page. | rules/search.tests has a separate glossary, and tries every pair of terms and every word of every name. views/search_box.tests tries the page. |
| A note names the right places. | rules/fit_notes.tests tries every mix of tight, too loose, loose, roomy, right and not given, in one maker's M. |
| The rooms and the switch are saved, forgotten and brought back, stay out of links, and change only when you ask. "None" says why by mouse, touch and keyboard. | views/leeway.tests has examples, with two tabs and with measurements that were saved earlier. |
| "Show more" moves the focus, and the tray and the rack's header don't hide it. | views/tray.tests tabs both ways, and asks for each batch, in three sizes of window. |
| A double click leaves the measurements, rooms and switch that one click does. | views/double_click.tests presses each button and switch among the measurements, and the offer of room, once and twice for three shoppers. A test can't make a double tap, so that was only tried by hand, in Chromium's emulation of a phone. |
| A tick or a new order shows the start of the rack. | views/rack.tests tries each order, a search, a tick and a clearing on a phone, from two places in the list. |
| A length in inches is the same however it's written. | rules/units.tests tries every eighth of an inch up to 210, as a decimal and as each fraction, with each mark. |
| The keyboard keeps its place on a value whose count is zero. | views/facet_panel.tests unticks one in each facet, and on a phone, and takes one to zero by Back and from another tab. |
| Reading and writing lengths, categories, saving, forgetting and its Undo, keeping measurements out of links, and all that the dialogs and the tray show. | Examples, beside the code that they test. Lengths and links are also tried on generated input. |

## Where the brief was silent

- Tops go by chest and waist, bottoms by waist and hips, and dresses, coats and overalls by all three. If you've given none that matter to a garment, it appears in all its sizes, and its card says what to add.
- The starting room of 6 cm is for people whose measurements fall in different sizes. The card then says where there's room. On the line between two sizes, you get the smaller.
- Measurements and ticked sizes are separate filters, and a variant has to meet both.
- Measurements are rounded up to a whole millimeter. Decimal places past the twelfth don't count.
- An entry that isn't a length from 50 to 200 cm is ignored, and is gone after a reload. The page names all such entries, as in "Chest, waist and hips ignored".
- A value whose count is zero can't be ticked in the panel. If it has the focus when it's unticked or reaches zero, the focus stays there, and Tab goes on to the next control. That goes for the filters on a phone too.
- A change of filters or order forgets what was chosen on the cards, and goes back to the first 24.
- Favorites stand in the order that they were added, and Undo keeps to that, whichever removal is undone first. Each tab remembers the places by itself, so if another changes the tray meanwhile, a favorite may come back elsewhere.
- The filters decide the results, but not the tray or a garment's own dialog. Those also show variants that are outside the filters, and mark them.

## The code

In site/src, rules/ has the plain functions and their claims, state/ has what the page remembers, views/ has the markup, and art/ draws the garments.

The page uses Stet's look, icons, data_table, dialog, toasts, tooltips, menus' popover and combobox. The combobox's list hangs under a field of the page's own, so that Enter doesn't close the message about hidden garments. It leaves out range_slider, because a price band can have an exact count and a slider can't, and MultiSelect, because a facet's counts should all be in view at once. The rooms are the browser's own selects and not menus' Select, since their options need no markup and a phone has its own picker. It leaves out sortable too, since favorites just stay in the order that they were added.
