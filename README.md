# Clothes in Your Size

This is a clothing catalog in which every result can be bought as you described it. Many shops let you tick blue and medium, and then show a shirt whose blue only comes in small. This page lists a garment only if one color and size of it is in stock and meets all your filters. It can also work out your size at each maker from your measurements, and compare your favorites side by side. Its 360 garments are made up.

It's a web page with no server, written in Stet. Stet's pages are experimental, and this one has only been tried in Chromium.

## Running it

Run this in the project's folder, and open http://127.0.0.1:8080.

    stet run --watch

`stet test` runs the tests, some of them in Chromium. `stet prove` proves the claims, and `stet release` writes the site to site/dist.

## An example

The page opens on 360 garments. To find something blue in a medium that fits:

1. Tick **Blue**. There are 90 garments, and the count beside M is 48.
2. Tick **M**. Those 48 are left, starting with the Heath Shirt Dress at $125. The page says "41 near misses left out", since 41 more come in blue and in M but have no blue M in stock.
3. Press **Try an example**, which enters a chest of 95 cm, a waist of 78 and hips of 101. That dress is gone, since you'd take an L from its maker, Kinu. There are now 20 garments. The first is the Birch Shirt Dress at $118, which "Fits your chest, waist and hips".

## What you can rely on

**It's proved,** for any catalog and any filters, that the functions behind the page list just the right garments, count exactly, find your size by the rule below, and give each card a color and size that meets your filters.

**It's only tested** that the page calls those functions rightly and draws their answers. The same goes for reading what you type, saving, links, most wording, and whether the search offers what you asked for. [The details](#whats-proved-and-whats-tested) come after the rules.

## The rules

A *variant* is a garment in one color and one size, with its own price and stock. A *facet* is a group of values to tick, such as Color. Your *filters* are your ticks, your measurements, your rooms and the switch "Next size up too". A *match* is a variant that's in stock and meets them all. The *rack* is the list of results, and the *tray* holds your favorites.

### Ticks and counts

**A garment is listed just when it has a match.** Ticks within a facet widen the results, and ticks across facets narrow them, in whatever order they're made. A price band goes by the price you'd pay, and "On sale" means below the full price. Ticked sizes and measurements are separate filters, so a match meets both.

**Each count is the exact number of garments that you'd get** with that value as its facet's only tick. A value whose count is zero can't be ticked in the panel. If it has the focus when it's unticked or reaches zero, the focus stays there, and Tab goes on to the next control, also on a phone.

**The ticks are in the address,** so Back undoes one and a link shares them. Old links keep their meaning. Ticking or unticking a value, or clearing a facet, changes no other filter.

### Measurements

**Enter your chest, waist or hips to see only your size at each maker.** Tops go by chest and waist, bottoms by waist and hips, and dresses, coats and overalls by all three. If you've given none that matter to a garment, all its sizes count as yours, and its card says what to add.

**A measurement is a length from 50 to 200 cm,** typed in centimeters or inches. Any other entry is ignored, and is gone after a reload. The page names all such entries, as in "Chest, waist and hips ignored".

**Measurements are saved in your browser,** with the rooms and the switch, and none of them ever goes into a link. Those that were saved before there were rooms or a switch load with the starting ones.

**Lengths are compared in millimeters.** An entry is rounded up to a whole one, and its decimal places past the twelfth don't count. Every length is written in the chosen unit, rounded down to a tenth. So in inches a chart can seem to contradict a note: a chest of 92.1 cm is too tight for a size that ends at 92 cm, though both show as 36.2 in.

**Inches may be typed as they're read off a tape,** and mean the same as the decimal. In centimeters these forms are ignored entries like any other.

- A whole number may be followed by a space and a fraction below one in halves, quarters or eighths, as in `36 1/2` or `36 4/8`. Or it may be followed by ¼, ½ or ¾, with or without a space.
- Any entry in inches may end in `"`, `”` or `″` in place of "in".
- The fields ask a phone for its keypad of digits, which may have no space or slash.

**Changing the unit converts your measurements,** and so changes neither them nor the rack. An entry that neither unit accepts stays as typed, and ignored.

The exception is when an ignored entry is an accepted length in the new unit. Then every entry that the new unit accepts keeps its number and is read in that unit, and only the others are converted. So 52, 46 and 54 become inches when you press "in", while 95 and 31 become 37.4 and 31.

The page can't always know what was meant. A lone 52 passes as centimeters, so it's converted, to 20.4 inches. And a number that the page itself converted counts like one that you typed: with a chest of 130 cm showing as 51.1 in, typing a waist of 110 and pressing "cm" makes the chest 51.1 cm, with no Undo.

**"Forget them" empties the fields, resets the rooms and the switch, and offers an Undo.** Each press has its own Undo, which puts back and saves what was forgotten, in place of anything typed or chosen since, even in another tab. The lengths show in whichever unit is chosen by then. Ignored entries don't come back, and if there was nothing else to forget, no Undo is offered.

### Your size

**Your size is the smallest wearable one,** so on the line between two sizes you get the smaller. A size is *wearable* if no given measurement that matters is over the chart's range, or further under it than that measurement's room. The chart decides this, and never the stock.

**Chest, waist and hips each have a room** of 6, 12 or 18 cm, which show as 2.3, 4.7 and 7 in. Each starts at 6, for people whose measurements fall in different sizes.

**With "Next size up too", the size just above yours counts as yours too,** if it's wearable. It's off at first. The table of sizes shows both, as in "M, L", and a card that shows the larger says "One size up".

**The rooms and the switch apply wherever your size does:** in the results, counts, near misses, ways out, the search, a garment's dialog and the comparison. More room, or the next size up, never takes away a match. Each is chosen by itself, and changing the unit, editing a field and "Try an example" leave them all alone.

**A note says how a size would fit.** It's the first of these that's true, and names just the places that make it true, in the order chest, waist, hips. What's to spare is measured to the bottom of the chart's range.

| When a measurement that matters is | The note is like |
|-|-|
| over the range | "Too tight at the waist" |
| under it by more than its room | "Too loose at the chest" |
| under it by more than 6 cm | "Loose by 9 cm at the chest and 11 cm at the hips", which is colored as neither a fit nor a warning |
| under it | "Fits, with room at the chest" |
| within it | "Fits your chest and waist" |

**The table of sizes says "None" where no size is wearable, and says why** by mouse, touch or keyboard. It takes the smallest size that's tight nowhere, and names the places beyond your room, as in "L would be loose by 7 cm at the hips". If every size is tight, it says where the largest is, as in "3XL is too tight at the waist".

### The rack

**Featured keeps the catalog's order, and a sort by price goes by each garment's cheapest match.** Ties keep the catalog's order too. Favorites never change the order of the cards, any count, or what the search offers.

**The cards come 24 at a time.** "Show more" moves the focus to the first new card, also after the last batch, and keeps it clear of the tray and the header. In a window too short for the card's picture to fit between them, they cover part of it.

**A change of filters or order goes back to the first 24 cards.** A tick or a new order also shows the start of the rack, however far down you were.

**The rack gives the number of near misses** whenever it's above zero, even with nothing ticked. A *near miss* is a garment that isn't listed, but has a variant for each ticked facet and a variant in your size, even sold-out ones.

**An empty rack offers ways out.** Those are just the ticked facets whose clearing brings something back, each with the new total.

**The rack offers more room** if raising every room to at least 12 cm would list more garments, as in "Allow 12 cm of room to see 161". The number is the new total. If 12 cm adds nothing it tries 18, and if neither helps there's no offer. It shows once, whether or not the rack is empty. Nothing is loosened until you press it, and that lowers no room and leaves the switch alone.

### Cards

**A card always shows a match.** It takes the first of these that there is:

1. What you chose on the card: a match in the chosen color, and in the chosen size too if that color has it.
2. Under Featured, the match that stands last in the tray, with its heart filled.
3. The garment's cheapest match.

Where that leaves several, it takes the cheapest. A tie in price goes to the smaller size where a given measurement matters, and elsewhere to the size nearest to M.

**A choice lasts until a change of filters or order, or a reload.**

- Choosing a size also chooses the color that's showing.
- Choosing a color keeps the size that you chose, or chooses the one that's showing if you've chosen none. If a color lacks that size, it's back in the next color that has it. Only another size or the card's heart replaces it.
- Pressing the card's heart chooses what the card shows, so that never changes its color or size. The heart in a garment's dialog isn't a choice on the card.
- Clicking a color or a size that's already showing isn't a choice.

**A card on which nothing is chosen follows the tray at once,** whether that changes in a dialog, in the comparison, by an Undo or in another tab. A favorite that's outside your filters, or has sold out, lends it neither a color nor a size.

### Dialogs and favorites

**Open a garment** for the price of every color and size, what has sold out, and its maker's chart with you marked on it.

**Press a heart** to put that color and size in the tray, and then compare your favorites side by side. They're saved in your browser, where old ones keep their meaning.

**The filters don't decide what's in the tray or a garment's dialog.** Those also show variants that are outside the filters or have sold out, and the comparison and the dialog mark them.

**Favorites stand in the order that they were added,** and none is there twice. A removal's Undo brings back just what was removed, in its old place, whichever removal is undone first. Each tab remembers the places by itself, so if another changes the tray meanwhile, a favorite may come back elsewhere. On a phone, Undo notices can cover the comparison's "Remove" buttons, until they go or are closed.

### The search

**The search offers ticks for a phrase such as "blue medium dress", and garments by name.** It lists at most five sets of ticks and five garments, and doesn't say when there are more. A phrase may give both, as "shirt dress" does. Capitals and commas don't matter, and "a", "an", "the", "in", "on", "and", "or", "&" and "size" are passed over, even at the end. So "blue a" is just Blue.

**A phrase's ticks replace only those in their own facets,** and the number beside them is the total that you'd get. No list of ticks is offered twice. Only the last word may be unfinished. Each earlier one must be a whole word for a value, or be passed over, or else no ticks are offered.

- The whole words are those of the labels other than prices, a category's singular, and "small", "medium", "large", "xxl", "xxxl", "grey", "sweater(s)" and "trouser(s)".
- "ash gray" and "ash grey" mean Gray, and "navy blue" means Navy, as does "navy, blue". "alder & ash gray" and "navy or blue" are two values each.
- "t shirt", "tshirt", "t-shirt", "tee shirt" and "tee-shirt" mean Tees, and "shirt dress" means Dresses. So do their plurals.
- "x small", "x large", "xx large" and "xxx large" mean XS, XL, 2XL and 3XL, and "extra small" and "extra large" mean XS and XL. Each may have a space or a hyphen.
- A term with a space counts only once both its words are whole, so "t sh" and "x lar" offer no ticks yet. One with a hyphen is a single word, so "extra" already offers XS and XL.
- There's no grammar. Other neighbors are read one by one, so "short dress" offers Shorts · Dresses. No ticks are offered for prices, "not", misspellings or any other word, as in "under 100", "not blue", "2 xl" or "blue jeans". Nor can a phrase mix values with a name, as "blue cardigan" does.

**A garment is found if each word that you type begins a word of its name,** and is offered in its cheapest match, with ties settled as on a card. A hyphen in a name may be typed as a space, as in "v neck". A word that's passed over doesn't count, so Arbor takes at least "ar".

**It never offers a garment that your filters hide.** When there's no suggestion, but the phrase would find garments by name with no ticks and no measurements, it says how many, as in "Your filters hide 7 garments with that name." That message can't be chosen, and Enter changes nothing.

### Double clicks and high contrast

**A double click or double tap counts as one press** on "Forget them", "Try an example", a unit, "Next size up too" and the offer of room. On a tick or a heart it counts as two.

**High contrast (forced colors) isn't supported.** There, ticked sizes and colors look unticked, a card's swatches are blank and its size isn't marked. The tags above the rack and a card's text are still right.

## What's proved, and what's tested

### The proofs

These parts of the rules are proved of the functions in site/src/rules, for every catalog and every set of filters. promises.stet adds what follows for a shopper, such as that with one color and one size ticked, every match is in stock in that color and size.

| Subject | What's proved | What's only tested |
|-|-|-|
| Ticks and counts (results.stet, filters.stet, facets.stet, counts.stet) | Which garments are listed, and which variants a tick matches. That ticks widen and narrow, in any order, and that changing them changes no other filter. Every count. | Writing and reading the address, which every tick passes through. |
| Measurements (entries.stet) | Which entries a change of unit keeps and which it converts. It never empties a measurement, and changes none while no entry is ignored. | Reading an entry, writing a length, and saying which entries are ignored, all of which that proof trusts. Saving and forgetting. |
| Your size (size_rule.stet, fittings.stet, rooms.stet, promises.stet) | Which sizes count as yours, so that nothing listed is tight, or looser than you allowed. That more room or the switch takes away no match, and that choosing a room changes no other, nor the switch. Which matches are "One size up". | Saving the rooms and the switch, and that the page's other controls leave them alone. |
| Notes (fit_notes.stet, promises.stet) | Whether a note begins "Fits", "Loose by", "Too tight" or "Too loose", and that no match gets either warning. When "None" has a reason, and the size and places that it picks. | The rest of the wording: the amounts, the places that a note names, and whether it says that there's room. |
| The rack (showing.stet, hints.stet) | The order of the cards, with none lost or repeated. The number of near misses, the ways out and the offer of room, with their totals. What raising the rooms changes. | That favorites change no count and no card's place. The functions that work those out aren't given the tray. |
| Cards (showing.stet, promises.stet) | Which variant a card shows for a given choice, order and tray, and that it's a match. That a new color keeps the size. That once you've chosen what a card shows, no change to the tray moves it. | What counts as a choice: that choosing a size or pressing the card's heart replaces it, and that the dialog's heart doesn't. |
| Favorites (shortlist.stet, products.stet) | None is in the tray twice, and adding or removing one leaves the others in their order. One Undo brings back just what was removed, and to its old place if favorites have only been removed since. A link or a favorite never gives another variant, and finds any that's made, as long as ids are unique. | Remembering the order through several removals. Saving and loading. |
| The search (search.stet, phrases.stet, names.stet) | Every tick offered was named in full or completes the last word, each earlier word is whole or passed over, and no list comes twice. A garment that's offered has the name, and is in its cheapest match. The search comes up empty only if no listed garment has the name. The totals, and the number hidden. | That it offers any ticks, or the very garment that you named. The proofs would allow an offer that left out a value, or read "x large" as L. They trust vocabulary.stet to split a phrase and to know the words, and names.stet to split a name. |

No proof says what the page does with these functions. The proofs take the catalog, the charts' numbers, each style's category and the labels as given. Nor do they rule out a panic: overflows, indexes and ranges that the compiler can't prove safe are checked at run time.

### The tests

The files are in site/src. Most hold examples, beside the code that they test. These go further, or span several views.

| File | What it does |
|-|-|
| visits.tests, random_visits.tests | They compare the page with a separate, slow model (model.tests and shopper.tests) after every step of six written visits and eight random ones, which are the same at each run. The steps change every kind of filter, switch units, sort, search, choose on cards, press hearts in two tabs, reload, and go Back and Forward. They read the cards that are showing, the counts, near misses, ways out, "Loose by" notes and the offer of room. |
| app.tests | It compares the whole rack with that model for five sets of filters, and follows the example above. |
| state/favorites.tests | It compares the tray's order with a model after each step of four random runs, which are the same each time. |
| rules/catalog.tests, rules/address.tests | They pin what old links and favorites mean: every word of an address, and in rules/published.txt all 360 ids with their names, colors and sizes, though not their prices or stock. Links are also tried on generated input. |
| rules/search.tests | It has a separate glossary, and tries every pair of terms and every word of every name. |
| rules/fit_notes.tests | It tries every mix of tight, too loose, loose, roomy, right and not given, in one maker's M. |
| rules/units.tests | It tries every eighth of an inch up to 210, as a decimal and as each fraction, with each mark, and generated lengths too. |
| views/leeway.tests | It follows the rooms and the switch across the page, with two tabs and with measurements that were saved earlier. |
| views/focus.tests | It tabs both ways and asks for each batch in three sizes of window, and takes a value to zero in each facet, on a phone, by Back and from another tab. |
| views/double_click.tests | It presses each button and switch among the measurements, and the offer of room, once and twice for three shoppers. A test can't make a double tap, so that was only tried by hand, in Chromium's emulation of a phone. |

## The code

In site/src, rules/ has the plain functions and their claims, state/ has what the page remembers, views/ has the markup, and art/ draws the garments. The page's tests share the helpers in views/reading.tests and views/acting.tests. rules/size_rule.stet and the slow model check the code, so they work out their own answers, from just the catalog and the charts.

The page uses Stet's look, icons, data_table, dialog, toasts, tooltips, menus' popover and combobox. All four tables use data_table through views/cross_table.stet. The combobox's list hangs under a field of the page's own, so that Enter doesn't close the message about hidden garments. It leaves out range_slider, because a price band can have an exact count and a slider can't, and MultiSelect, because a facet's counts should all be in view at once. The rooms are the browser's own selects and not menus' Select, since their options need no markup and a phone has its own picker. It leaves out sortable too, since favorites just stay in the order that they were added.
