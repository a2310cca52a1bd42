# Cross Stitch Chart Maker

Design a sampler, and know what to buy before you begin. The page works out a route for the needle,
measures thread along it, helps you clear away lone stitches, and prints a symbol chart with a
shopping list in skeins. It runs in the browser, with no server.

It's written in Stet, whose pages are experimental. It has only been tried in Chromium.

    stet run --watch                  # serves it at http://127.0.0.1:8080
    stet prove --thorough
    stet test --thorough --scripts    # needs Node 22.15 or later, and Chromium
    stet release                      # writes the site to site/dist

## Using it

1. **Design.** Paint full and half crosses on the example, or choose New for bare cloth or to start
   from a picture. There are lines, outlines, fills, lettering, mirrors and copying, and
   **Backstitch** for outlines and stems, which is dragged from hole to hole. Enter your
   fabric's threads per inch, and slide the longest hop that you'll carry thread. **Travel** shows
   the chosen color's thread behind the cloth. Lone stitches are ringed and listed, to blend into a
   neighbor, keep or unpick.
2. **Shopping list** has each color's stitches, thread and skeins, and the size of fabric to cut.
3. **Print** makes a cover, the key and the chart, for A4 or Letter paper. The fabric and the chart go
   by what's stitched, so a roomy grid costs nothing.

Pinch, or hold Ctrl and scroll, to zoom. Each tool's tooltip gives its key. On the cloth, the arrow
keys move and Space stitches, or draws a line while it's held. Escape drops a stroke. The browser
keeps the design that's open, and Save and Open keep others as files.

## The rules that it keeps

The rules are in site/src/rules, apart from the page's state/, paint/ and views/. The proofs are
about those functions, whenever they return, and don't rule out a panic. That the page calls them
with the right values, and draws and prints their answers, is only tested.

| Rule | Proved | Only tested |
|-|-|-|
| Every color has its own symbol | A chart's key repeats no color or symbol, and has every stitch's color. Adding, removing or replacing a color leaves the others' symbols alone | The symbols look different. Each printed cross has the key's symbol, in black in both, and each half cross its own slant |
| A listed count matches the chart | The shopping list has each color with crosses or backstitch once, and no other. Each has the key's symbol, and the numbers of its full and half crosses in the grid | The tables on screen and on paper show those figures |
| A run never hops past the limit | No hop in a listed color's runs is longer than the chosen limit, from the end of one stitch's last leg to the start of the next one's first. A listed run goes on while the route's next hop is within the limit. Joining two stitches takes the shortest hop that the first one's start allows, without coming up through the same hole | That the route uses those joins and goes to the nearest stitch in reach, and so that a run only ends when nothing at all is left in reach |
| The stitched area is the smallest box round the design | Every cross is inside it, and every backstitch inside it or on its edge. No box of at least one square each way that holds them is narrower or shorter. It's on the grid, a single line takes the side that's given below, and with nothing stitched it's the whole grid | The list, "Copy list" and the cover go by it, and the arrows point to its middle |
| Bare cloth never changes a design's size | If anything is stitched, the area has the same size in squares on any grid and at any place on it, and so after any resize that cuts nothing off | The inches, the centimeters and the fabric to cut, which are worked out from that size |
| Pages break on heavy lines | The pages count the stitched area's squares, and show no others. They're measured off from the last heavy line at or before its left edge and its top, and only meet on heavy lines | The printed numbers and heavy lines are the editor's. No line of the page map runs through a number |
| The overlap is shaded, and counted once | Each square of the stitched area is counted on one page, and the pages' counts add up to the chart's. A page repeats the chosen number of lines, if the area has any before it, and shades just what it shows and doesn't count. Every floss's tint is lighter than the shading, by at least a fifth of the way from black to white | The pages' order. Those squares are printed in those colors, as the cover's legend shows. Each page fits its paper, at the largest size |
| You buy enough for the estimate | A color's length is that of its listed crosses and its runs' hops on your fabric, rounded up, with tails and the chosen spare. There are two tails for each run at least, and for each 37 cm. Its backstitch has a length of its own, from three times each one's side or diagonal, and its hops, tails and spare. The skeins cover the two, each times its own strands, one fewer wouldn't, and there's at least one | The exact number of tails. Nothing checks the model against real stitching |
| Tidying only touches lone stitches | The list has just the stitches that are alone and aren't kept, each once, in reading order. Blend all changes only those stitches, and only to a color that then touches them. It leaves no stitch newly alone, and reports how many changed. Blending, keeping or unpicking one changes no other square. Keep all and Review change only which are kept | The list and the rings show those stitches |
| Blend all prefers a patch, and spares what's kept | The suggestions are just the colors that touch a stitch, each once, in the order of their groups. A kept stitch that's alone is unchanged and still alone after Blend all. In one turn, a stitch that has a color of the first group joins a patch. One that's still listed at the end had no color outside the last group at its turn. Something changes just when a listed stitch has such a color | The order within a group, and that Blend all is made of those turns, each of which takes the top suggestion. These are compared with a plain model |
| Replacing a color and resizing keep the design | Replacing changes just that color's stitches, in nothing but their color. A color that's new to the key takes over the symbol. Resizing moves the stitches as one piece, adds none, and loses just those that fall outside, which is none if neither side shrinks | The warning's count of stitches that are cut off |
| A fill spares the other colors | Whatever mirrors are on, it only changes squares of the color that was clicked, or only bare ones | That it fills the whole patch, and no other but those under the mirrored clicks |
| A motif is placed whole | Every square of the cloth that it covers gets its stitch, and all of its backstitch that's on the grid is laid, or else nothing changes. No other square or backstitch changes, and a motif that needs no new color or line style isn't refused | That one with new colors is placed if they fit in the key and the six styles. What Copy, Cut and Clear take, and Flip |
| No two backstitch colors share a line style | Every chart has that, including one from a file. Its backstitches are on the grid and in the key's colors, and a color has a style just while it has any. Laying, unpicking, replacing, removing and resizing change no remaining color's style, and a replacement with none takes over the old one | That a drag is refused only if it would leave seven, which is compared with a plain model. That a style can be told in gray from the others and from the grid, and the symbol under it read |
| A backstitch count matches the chart | Each listed color has the chart's number of backstitches and its style. The pages' counts add up to that number, including those on the stitched area's edge | Which square a backstitch belongs to, and so which page counts or shades it. The tables and keys show those figures |
| Every backstitch is in exactly one run | A listed color's runs work each of its backstitches once, from one end to the other, and nothing else. No hop in them is longer than the limit | Where a run starts, that it goes on to the nearest end while one is in reach, and the ties. These are compared with a plain model |
| Backstitch and crosses leave each other alone | Laying or unpicking backstitch changes no cross, and a refused drag changes nothing. Stitching, Unpick, Fill and tidying change no backstitch. Replacing or removing a color changes just that color's backstitch. Resizing moves it with the crosses, and loses just those with a hole off the grid | Which holes a drag joins, with or without mirrors, and the resize warning's count |

Three things are checked as the page runs:

- **No stitch is worked twice.** The proof that a color's runs hold each of its stitches once rests
  on a check at each step of the route, which panics if it fails. Likewise, a backstitch run
  panics if it comes to a hole that has none left.
- **A stitch's color is in the key** before it's put on the chart, wherever that isn't proved.
- **Typed numbers and opened files** are refused if they're out of range or damaged.

The other drawing tools, pictures, undo and saving are only tested.

Five scripts check the printed pattern in the built site. test/printed_chart.mjs photographs a
four-page chart of 40 colors in gray, under the print styles, and reads every square back from its
pixels by the printed key. test/largest_chart.mjs prints the largest chart to PDF, and checks its
pages and every count in their keys. test/open_dialogs.mjs checks that each tab gives the same PDF
with a dialog or a notice open. test/printed_backstitch.mjs matches single backstitches to the key by
their pixels, with Small squares: on heavy lines, across each symbol, and in the shading.
test/largest_backstitch.mjs reloads, saves, opens and prints the largest chart with 20,000 of them.
Nothing has been checked on paper. A sixth, test/missed_release.mjs, checks a click that follows a
press whose release the page never heard.

## What was decided where the brief is silent

- **A hop** is measured from the hole where the needle goes down to the one where it next comes up.
  The limit is 2 to 12 squares, since even crosses that are side by side are a diagonal apart.
- **The route** goes to the nearest stitch in reach, and finishes each cross before the next. It's a
  likely route, and not the shortest.
- **Thread** is cut into 45 cm lengths that lose 4 cm at each end, and 15% is added unless you
  change that. A skein is 8 m of six strands. That comes to about 1,800 crosses a skein, with two
  strands on 14 count. It hasn't been checked against real stitching.
- **A skein's leftover strands count,** so all 48 m of its strands do. With four or five strands, the
  shopping list and the cover say to keep the leftovers and put them together.
- **A stitch is alone** if it touches no other of its color, at a side or a corner, whatever the hop
  limit is. It's listed as a lone stitch unless it's kept.
- **The colors that touch a lone stitch** are suggested in three groups. A color is last if a touching
  stitch of it is kept and alone. Otherwise it's first if a touching stitch of it isn't alone, and the
  rest are in the middle. Within a group the most similar comes first, and a tie goes by reading
  order. The top three are offered, whatever their group.
- **Blend all** goes once through the lone stitches in reading order, and judges each on the chart as
  it stands at its turn. It takes the top suggestion, but never one from the last group, so a stitch
  that has only those is left. The button is disabled when it would change nothing.
- **A page** repeats the last columns of the page to its left and the last rows of the one above. A
  repeated stitch is counted on the earlier page, where it isn't shaded.
- **The shading** is a dark gray, and a repeated square is never tinted. A counted square's tint is
  32% of its floss's color, or less for a dark floss, so that it can't pass for the shading even
  from a printer with only black ink. The darkest grays and black therefore have much the same tint.
- **The printed keys and the shopping list** draw each symbol as the chart does, in black. The
  editor draws it on the floss's full color, in white if that's dark.
- **Printing** leaves out an open dialog. The "Replace?" question still waits for its answer afterward.
- **A mirrored fill** also fills the patch across from the click, if that has the same color.
- **A motif** that would make more than 40 colors is refused, and stays in hand.
- **Cut** unpicks at once. A reload loses a cut motif that's still in hand.
- **Threads per inch and the spare** take effect as they're typed. A refused number leaves the
  design, Undo and Redo as they were before it was begun.
- **A chart** has up to 200 × 200 squares, with one stitch in each, and up to 40 of 108 DMC shades.
  Their screen colors are approximate, and they and the names weren't checked against DMC's card.
- **Undo** goes back 100 steps. It's cleared by a reload, or when another tab changes the design.
  Typing or sliding one setting several times in a row is one step, or none if it ends where it began.
- **If the browser's data is cleared** while the page is open, the design stays, with a warning. The
  next change saves it again.

## The stitched area

It's the smallest box of whole squares that has every cross inside it, and every backstitch inside
it or on its edge. With nothing stitched, it's the whole grid.

- **It's at least one square each way.** If all that's stitched lies along one upright line of the
  grid, it takes the column to the left, and along a level line, the row above. At the grid's edge it
  takes the only one.
- **The design's size and the fabric to cut** go by it, and so do the cover's size in squares, its
  picture and its page map. The editor, its mirrors, the size beside Resize and files go by the grid.
- **The chart** prints only that area, including any bare page inside it, and the arrows point to its
  middle. The overlap repeats nothing from outside it.
- **Columns and rows** keep the editor's numbers and heavy lines. Pages are measured off from the last
  heavy line at or before the area's left edge, and likewise its top. So moving a design on its grid
  can change how many pages it takes.
- **The page map** draws a thin page wide and tall enough to hold its number, and so not to scale.

## Backstitch

A backstitch joins two neighboring holes, along a square's side or either diagonal. It lies over the
crosses and changes none. Each pair of holes has one at most, so drawing again recolors it.

- **A drag** goes in the nearest of eight directions, and ends at the hole on that line that's nearest
  the pointer, or the farther of two. What's off the grid is left out. It follows the mirrors, and is
  one Undo step. Unpick backstitch works the same way.
- **Unpick, Fill and tidying** leave it alone, and it's no company for a lone cross.
- **Copy, Cut and Clear** take what's inside the box or on its edge, and Flip reflects it. Resizing
  moves it with the crosses, and warns of those that would have a hole off the grid.
- **Up to six colors** have backstitch, and they're among the 40. Each takes the first free line
  style, and keeps it while it has any backstitch. A replacement with no style takes it over. A drag
  or motif that would leave seven is refused whole, so one that covers all of another color isn't.
- **Thread** is three times a backstitch's length, and none of that is a hop. It has its own 1 to 3
  strands. The hop limit, tails and spare are as for crosses. A color's skeins cover its crosses and
  its backstitch, each times its own strands, rounded up once.
- **A run** starts at the first loose end in reading order, which is a hole with just one unworked
  backstitch of the color, or else at the first hole with any. It goes on to the nearest end of an
  unworked one, and works that from there, until none is within the hop limit.
- **Ties** go by reading order, which is row by row from the top, and left to right. Of holes that are
  equally near, the run takes the first. Of several backstitches at that hole, it takes the one whose
  other end comes first. So the order in which they were drawn changes no figure.
- **Its square** is the one that it crosses, or else the one to its left or above it, or at the
  stitched area's edge the only one inside. It's printed wherever that square is, and shaded or counted
  as that square is.
- **On the printed chart,** the styles are beads, double, zigzag, rings, barred and arrows. None is a
  plain line, and the grid is cleared under them. Across a cross, a backstitch leaves out its middle,
  and the symbol is as small as a half cross's. A half cross there has larger corner marks, which show
  on both sides of it. The shading spreads round a repeated backstitch on its strip's edge.
- **Choose Medium or Large squares** if a half cross has backstitch along its slant and on all four
  sides. With Small ones it's crowded, and its corner marks are hard to pick out.
- **The shopping list and the key** have a second table for it, and the first table's lengths are then
  the crosses' alone. The Thread panel and Travel add the two together. "Copy list" has the skeins for
  both. With no backstitch, the list and the pattern don't mention it.
- **Choosing a color** with Unpick backstitch in hand goes to Backstitch, and choosing a kind of cross
  goes to Stitch. Pick up color only looks at crosses.
- **A file** is damaged if it has a backstitch off the grid, or one line style for two colors. One from
  before backstitch opens with none, and keeps its counts, thread and skeins.

## Stet's parts

The page uses the look, icons, uploads, dialog, toasts, tabs, menus, tooltips, shortcuts, combobox,
extra/data_table, extra/undo, extra/gestures and extra/zoomable's buttons. It leaves two that might
have fitted:

- **extra/zoomable's frame** pans on a drag and zooms on a double click, but here those stitch.
- **extra/panes** resizes panes that stay side by side. These panels gain nothing from more width,
  and have to stack on a phone.
