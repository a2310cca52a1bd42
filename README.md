# Cross Stitch Chart Maker

Design a sampler, and know what to buy before you begin. The page works out a route for the needle,
measures thread along it, helps you clear away lone stitches, and prints a symbol chart with a
shopping list in skeins. It runs in the browser, with no server.

It's written in Stet, whose pages are experimental. It has only been tried in Chromium.

    stet run --watch                  # serves it at http://127.0.0.1:8080
    stet prove --thorough
    stet test --thorough --scripts    # needs Node 22.15 or later, and Chromium
    stet release                      # writes the site to site/dist

## Using it

1. **Design.** Paint full and half crosses on the example, or choose New for bare cloth or to start
   from a picture. There are lines, outlines, fills, lettering, mirrors and copying. Enter your
   fabric's threads per inch, and slide the longest hop that you'll carry thread. **Travel** shows
   the chosen color's thread behind the cloth. Lone stitches are ringed and listed, to blend into a
   neighbor, keep or unpick.
2. **Shopping list** has each color's stitches, thread and skeins, and the size of fabric to cut.
3. **Print** makes a cover, the key and the chart, for A4 or Letter paper.

Pinch, or hold Ctrl and scroll, to zoom. Each tool's tooltip gives its key. On the cloth, the arrow
keys move and Space stitches. Escape drops a stroke. The browser keeps the design that's open, and
Save and Open keep others as files.

## The rules that it keeps

The rules are in site/src/rules, apart from the page's state/, paint/ and views/. The proofs are
about those functions, whenever they return. That the page calls them with the right values, and
draws and prints their answers, is only tested.

| Rule | Proved | Only tested |
|-|-|-|
| Every color has its own symbol | A chart's key repeats no color or symbol, and has every stitch's color | No two symbols have the same outline |
| A listed count matches the chart | A color's full and half counts are the numbers of those stitches in the grid | Every stitched color is on the shopping list |
| A run never hops past the limit | No hop in a run is longer, from a corner of one stitch to a corner of the next. A color's runs hold each of its stitches once, which rests on a check at each step that none is taken twice | A run only ends when nothing is left in reach |
| The overlap is shaded, and counted once | Each square is counted on one page. A page shades just what it shows and doesn't count. The pages' counts add up to the chart's | Each page fits its paper, at the largest size |
| You buy enough for the estimate | The skeins cover the estimated length, and one fewer wouldn't | The length itself, against sums by hand |
| Tidying only touches lone stitches | The list has just the lone stitches that aren't kept, and the suggestions are just the colors that touch one. Each step of Blend all recolors one lone stitch, which then isn't lone | The order of the suggestions, and that Blend all makes no new lone stitches |

The drawing tools, pictures, undo and saving are only tested.

## What was decided where the brief is silent

- **A hop** is measured from the hole where the needle goes down to the one where it next comes up.
  The limit is 2 to 12 squares, since even crosses that are side by side are a diagonal apart.
- **The route** goes to the nearest stitch in reach, and finishes each cross before the next. It's a
  likely route, and not the shortest.
- **Thread** is cut into 45 cm lengths that lose 4 cm at each end, and 15% is added unless you
  change that. A skein is 8 m of six strands. That comes to about 1,800 crosses a skein, with two
  strands on 14 count. It hasn't been checked against real stitching.
- **A lone stitch** touches no other of its color, at a side or a corner, whatever the hop limit is.
  Up to three touching colors are offered, the most similar first.
- **A page** repeats the last columns of the page to its left and the last rows of the one above. A
  repeated stitch is counted on the earlier page, where it isn't shaded.
- **A chart** has up to 200 × 200 squares, with one stitch in each, and up to 40 of 108 DMC shades.
  Their screen colors are approximate, and they and the names weren't checked against DMC's card.
- **Undo** goes back 100 steps. It's cleared by a reload, or when another tab changes the design.

## Stet's parts

The page uses the look, icons, uploads, dialog, toasts, tabs, menus, tooltips, shortcuts, combobox,
extra/data_table, extra/undo, extra/gestures and extra/zoomable's buttons. It leaves two that might
have fitted:

- **extra/zoomable's frame** pans on a drag and zooms on a double click, but here those stitch.
- **extra/panes** resizes panes that stay side by side. These panels gain nothing from more width,
  and have to stack on a phone.
