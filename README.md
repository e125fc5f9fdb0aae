# Clothes in Your Size

A catalog of 360 made-up garments, whose filters and counts look at single variants. Tick blue and medium, and you only see what's in stock in a blue medium. It's a web page with no server, written in Stet. Stet's pages are experimental, and this one has only been tried in Chromium.

    stet run --watch    # serves it at http://127.0.0.1:8080
    stet test           # runs the tests, some of them in Chromium
    stet prove          # proves the claims
    stet release        # writes the site to site/dist

## Using it

- **Tick** sizes, colors and the rest, or type a phrase such as "blue medium dress". The ticks are in the address, so Back undoes one and a link shares them.
- **Enter your chest, waist or hips** to see only your size at each maker. Measurements stay in your browser, and never go into a link.
- **Open a garment** for the price of every color and size, what has sold out, and its maker's chart with you marked on it.
- **Press a heart** to put that color and size in the tray, and then compare your favorites side by side.

## The search

**Only a phrase's last word may be unfinished.** Each earlier word must be a whole word for a value, or a word that's passed over. Otherwise no ticks are offered. A phrase replaces only the ticks in its own facets.

- The whole words are those of the labels, a category's singular, and "small", "medium", "large", "xxl", "xxxl", "grey", "sweater(s)" and "trouser(s)".
- "t shirt", "tshirt", "t-shirt" and their plurals mean Tees.
- "x small", "x large", "xx large" and "xxx large" mean XS, XL, 2XL and 3XL, with a space or a hyphen. "extra small" and "extra large" mean XS and XL.
- "a", "an", "the", "in", "on", "and", "or", "&" and "size" are passed over, even at the end, so "blue a" is just Blue. Capitals and commas don't matter.
- A garment is also found by its name, any word of which may be shortened. A word that's passed over doesn't count there either, so Arbor takes at least "ar".

**What it doesn't understand.** It knows those words, and no grammar.

- It offers no ticks for prices, "not", misspellings or any other word, as in "under 100", "not blue", "2 xl" or "blue jeans". Nor can a phrase mix values with a name, as "blue cardigan" does.
- A term with a space counts only once both its words are whole, so "t sh" and "x lar" offer no ticks yet.
- Neighbors are otherwise read one by one, so "navy blue" offers Navy · Blue, and "short dress" offers Shorts · Dresses.

## The rules, and what's proved

These are proved for every catalog and every set of filters. The files are in site/src/rules.

| Rule | Where |
|-|-|
| A garment appears if, and only if, one single variant in stock meets every filter. | results.stet, filters.stet |
| With one color and one size ticked, every variant that's listed is in stock in that color and size. | promises.stet |
| Another tick in a facet never removes a garment, and the first tick in a facet never adds one. | promises.stet |
| Each count is the exact number of garments that match that value under the other facets' filters and your measurements. It's the number of results that you'd get with that value as its facet's only tick. | counts.stet, promises.stet |
| A card's variant is one that meets the filters, and the cheapest of those until you choose another. Sorting neither loses nor repeats a card. | showing.stet |
| Your size is the smallest for which no measurement that matters is over the chart's range, or more than 6 cm under it. If there is such a size it's found, and nothing tighter or looser is listed. | sizing.stet, promises.stet |
| Every tick that the search offers was named in full, or completes the last word typed. It offers none unless each earlier word is whole or passed over. | search.stet |
| The number beside a suggestion is the number of garments that meet your filters once its ticks are switched in. | search.stet |
| No favorite is in the tray twice, and adding or removing one leaves the others there. | shortlist.stet |

## What's only tested

The proofs share some definitions with the code, so these are only tested: which price band, category or other value a variant belongs to, reading a range from a chart, and which measurements matter to which garments.

So is all that the page draws and saves, along with the order of a sort, units, the notes on fit, the address, the number of near misses and Undo. site/src/app.tests compares every count and every card on the page with a separate, slow model, for five sets of filters.

The search's proofs say what it never offers. That it does offer what a phrase names is only tested, against a separate glossary in site/src/rules/search.tests. So are splitting a phrase into words, which words name a value or are passed over, which ticks a phrase replaces, finding a garment by name, and that choosing a suggestion puts its ticks on the page.

## Where the brief was silent

- Tops go by chest and waist, bottoms by waist and hips, and dresses, coats and overalls by all three. If you've given none that matter to a garment, it appears in all its sizes, and its card says what to add.
- The 6 cm to spare is for people whose measurements fall in different sizes. The card then says where there's room. On the line between two sizes, you get the smaller.
- Measurements and ticked sizes are separate filters, and a variant has to meet both.
- Measurements are rounded up to a whole millimeter.
- An entry that isn't a length from 50 to 200 cm is ignored, and the page says so.
- A value whose count is zero can't be ticked in the panel.
- The filters decide the results, but not the tray or a garment's own dialog. Those also show variants that are outside the filters, and mark them.

## The code

In site/src, rules/ has the plain functions and their claims, state/ has what the page remembers, views/ has the markup, and art/ draws the garments.

The page uses Stet's look, icons, data_table, dialog, toasts, tooltips and combobox. It leaves out range_slider, because a price band can have an exact count and a slider can't, and MultiSelect, because a facet's counts should all be in view at once. It leaves out sortable too, since favorites just stay in the order that they were added.
