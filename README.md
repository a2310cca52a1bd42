# Cross Stitch Chart Maker

Design a sampler, and know what to buy before you begin. The page works out a route for the needle,
measures thread along it, helps you clear away lone stitches, and prints a symbol chart with a
shopping list in skeins. It runs in the browser, with no server.

It's written in Stet, whose pages are experimental. It has only been tried in Chromium.

    stet run --watch                  # serves it at http://127.0.0.1:8080
    stet prove --thorough
    stet test --thorough --scripts    # needs Node 22.15 or later, and Chromium
    stet release                      # writes the site to site/dist

## Using it

1. **Design.** Paint full and half crosses on the example, or choose New for bare cloth or to start
   from a picture. There are lines, outlines, fills, lettering, mirrors and copying, and
   **Backstitch** for outlines and stems, which is dragged from hole to hole. Enter your
   fabric's threads per inch, and slide the longest hop that you'll carry thread. **Travel** shows
   the chosen color's thread behind the cloth. Lone stitches are ringed and listed, to blend into a
   neighbor, keep or unpick.
2. **Shopping list** has each color's stitches, thread and skeins, and the size of fabric to cut.
3. **Print** makes a cover, the key and the chart, for A4 or Letter paper. The fabric and the chart go
   by what's stitched, so a roomy grid costs nothing.

Pinch, or hold Ctrl and scroll, to zoom. Each tool's tooltip gives its key. On the cloth, the arrow
keys move and Space stitches, or draws a line while it's held. Escape drops a stroke, or a motif
that's been cut or copied. The browser keeps the design that's open, and Save and Open keep others as
files.

## The rules that it keeps

The proofs are about the calculations in site/src/rules. They show that an answer is right, and not
that one always comes, since a calculation could still stop with an error. **For every rule, what you
see on screen and on paper is only tested,** and so is passing your clicks and settings to those
calculations. The last column has what else is only tested. Words such as *hop*, *alone* and
*stitched area* are explained in the sections below.

| Rule | Proved | Only tested |
|-|-|-|
| Every color has its own symbol | Every stitch's color is in the key, and no color or symbol is there twice. Adding, removing or replacing a color leaves the others' symbols alone | The symbols look different from each other |
| No two backstitch colors share a line style | That holds of every chart, including one from a file. A color keeps its style while it has any backstitch, and a replacement with no style takes over the old one | The styles can be told apart in gray, and a symbol under one can be read. A drag is only refused if it would leave seven colors |
| A listed count matches the chart | The shopping list has each stitched color once, and no other. Each has the chart's symbol and line style, and its numbers of full crosses, half crosses and backstitches | |
| A run never hops past the limit | No hop is longer than the limit that you chose, for crosses or for backstitch. A color's runs work each of its crosses and backstitches once, and nothing else | The route is a sensible one: it starts where it should, goes to the nearest stitch, and only fastens off when none is in reach |
| You buy enough for the estimate | A color's thread is that of its stitches and its route's hops on your fabric, with tails and your spare. There are at least two tails for each run, and for each 37 cm. The skeins cover the crosses and the backstitch, each with its own strands, and one fewer wouldn't | The exact number of tails. Nothing at all checks the estimate against real stitching |
| The stitched area is the smallest box round the design | Every cross is inside it, every backstitch is inside it or on its edge, and no smaller box would do | With nothing stitched, it's the whole grid |
| Bare cloth never changes a design's size | Once anything is stitched, the size in squares is the same on any grid and at any place on it. So a resize that cuts nothing off leaves it alone | The inches, the centimeters and the fabric to cut |
| Pages break on heavy lines | The pages have all of the stitched area, and nothing outside it. They're measured off from the last heavy line at or before its left edge and its top, and only meet on heavy lines | The pages' order, and that each fits its paper |
| The overlap is shaded, and counted once | Each square is counted on just one page, and the pages' counts of crosses and of backstitches add up to the chart's. A page repeats as much of its earlier neighbors as you chose, and shades just those squares. No floss's tint is nearly as dark as the shading | Which page counts a backstitch, and which shade it |
| Tidying only touches lone stitches | The list has just the stitches that are alone and aren't kept. Blend all changes only those, each to a color that then touches it, and reports how many. It leaves no stitch newly alone. Blending, keeping or unpicking one changes no other square. Keep all and Review only change which are kept | |
| Blend all spares what's kept | A kept stitch that's alone stays as it is, and stays alone. Blend all only leaves a stitch lone if it had no neighbor to blend into, or none without doubling such a kept stitch | |
| A kept cross stays kept in its own color | No stroke or motif frees a kept cross and leaves its square that color, whatever the kind of cross. Neither keeps any other cross, except that a motif's kept crosses arrive kept | The stitch that a tool lays is never itself a kept one |
| Blend all prefers a patch | A stitch's suggestions are just the colors that touch it, with a patch's color first unless that would double a kept stitch. The step that blends one stitch takes such a color if there is one | Blend all takes that step for each lone stitch in turn. Among equally good colors, the most similar comes first |
| Replacing a color keeps the design | Only that color's crosses and backstitch change, and only in color. A color that's new to the key takes over the symbol | |
| Resizing keeps the design | The crosses and the backstitch move as one piece. None is added, and just those that fall off the grid are lost | The number that the warning gives |
| A fill spares the other colors | Whatever mirrors are on, it only changes squares of the color that was clicked, or only bare ones | It fills the whole patch, and no other but those under the mirrored clicks |
| A motif is placed whole, apart from what hangs over the edge | All of it that's on the grid is stitched, or else nothing changes. Nothing else is touched. One that needs no new color or line style is never refused | Where it lands, and that one with new colors is placed if there's room for them. What Copy, Cut, Clear and Flip do |
| Backstitch and crosses leave each other alone | Laying or unpicking backstitch changes no cross, and a refused drag changes nothing. Stitching, Unpick, Fill and tidying change no backstitch. Removing a color unpicks only its own | Which holes a drag joins, with or without mirrors |
| A gray picture is charted in plain shades | If every pixel that isn't clear is black, white or gray, the key has none but the eight plain shades, whatever the limit on colors | Shrinking the picture, that every such pixel is stitched, and which shade it takes |

Three things are checked as the page runs:

- **No stitch is worked twice.** The proof that runs work each stitch once rests on a check at each
  step of the route, which stops with an error if it fails.
- **A stitch's color is in the key** before it's put on the chart, wherever that isn't proved.
- **Typed numbers and opened files** are refused if they're out of range or damaged.

The other drawing tools, pictures in color, undo and saving are only tested.

Six scripts check the printed pattern in the built site. test/printed_chart.mjs photographs a
four-page chart of 40 colors in gray, under the print styles, and reads every square back from its
pixels by the printed key. test/largest_chart.mjs prints the largest chart to PDF, and checks its
pages and every count in their keys. test/open_dialogs.mjs checks that each tab gives the same PDF
with a dialog or a notice open. test/printed_backstitch.mjs matches single backstitches to the key by
their pixels, with Small squares: on heavy lines, across each symbol, and in the shading.
test/largest_backstitch.mjs reloads, saves, opens and prints the largest chart with 20,000 of them.
test/minimum_font.mjs checks that a minimum font size gives the same PDF as none, with no words cut
off or overlapping. Nothing has been checked on paper.

Three more check the screen. test/missed_release.mjs checks a click that follows a press whose release
the page never heard. test/double_clicks.mjs closes each dialog and menu with a double click, by
mouse and by finger. test/high_contrast.mjs compares each tab with and without a high-contrast theme,
which is emulated, and hasn't been tried on Windows.

## What was decided where the brief is silent

- **A hop** is measured from the hole where the needle goes down to the one where it next comes up.
  The limit is 2 to 12 squares, since even crosses that are side by side are a diagonal apart.
- **The route** goes to the nearest stitch in reach, and finishes each cross before the next. It's a
  likely route, and not the shortest. A run starts at the first unworked cross in reading order, and
  of crosses that are equally near, it takes the first.
- **Resize** centers the grid, and not what's stitched on it.
- **The alphabet** has no accents, and Blend all takes lettering's dots unless they've been kept.
- **Thread** is cut into 45 cm lengths that lose 4 cm at each end, and 15% is added unless you
  change that. A skein is 8 m of six strands. That comes to about 1,800 crosses a skein, with two
  strands on 14 count. It hasn't been checked against real stitching.
- **A skein's leftover strands count,** so all 48 m of its strands do. With four or five strands, the
  shopping list and the cover say to keep the leftovers and put them together.
- **A stitch is alone** if it touches no other of its color, at a side or a corner, whatever the hop
  limit is. It's listed as a lone stitch unless it's kept.
- **A kept cross** stays kept when it's stitched over in its own color, by any tool or motif, even as
  another kind of cross. Stitched over in another color, or unpicked, it's no longer kept. A motif's
  own kept crosses arrive kept.
- **The colors that touch a lone stitch** are suggested in three groups. A color is last if a touching
  stitch of it is kept and alone. Otherwise it's first if a touching stitch of it isn't alone, and the
  rest are in the middle. Within a group the most similar comes first, and a tie goes by reading
  order. The top three are offered, whatever their group.
- **Blend all** goes once through the lone stitches in reading order, and judges each on the chart as
  it stands at its turn. It takes the top suggestion, but never one from the last group, so a stitch
  that has only those is left. The button is disabled when it would change nothing.
- **A page** repeats the last columns of the page to its left and the last rows of the one above. A
  repeated stitch is counted on the earlier page, where it isn't shaded.
- **The shading** is a dark gray, and a repeated square is never tinted. A counted square's tint is
  32% of its floss's color, or less for a dark floss, so that it can't pass for the shading even
  from a printer with only black ink. The darkest grays and black therefore have much the same tint.
- **The printed keys and the shopping list** draw each symbol as the chart does, in black. The
  editor draws it on the floss's full color, in white if that's dark.
- **A minimum font size** of up to 24 changes nothing in the pattern. Every count prints whole, each
  page fits one sheet, and the squares keep their size. The type doesn't grow, on paper or on the
  Print tab's pages, but it does everywhere else.
- **With a high-contrast theme,** dark or light, the Print tab's pages look as they will on paper.
  Shades, cloths, the Thread panel's bar and every other sample keep their own colors. The chosen
  color's row is in the theme's highlight, and the chosen cloth is ringed in it.
- **Printing** leaves out an open dialog. The "Replace?" question still waits for its answer afterward.
- **A mirrored fill** also fills the patch across from the click, if that has the same color.
- **A motif** that would make more than 40 colors is refused, and stays in hand. Any part that hangs
  over the grid's edge is left out, with no warning.
- **Cut** unpicks at once. Escape drops a cut motif that's still in hand, with no notice, though Undo
  brings its stitches back. A reload loses it.
- **The cloth is only stitched by a press that was aimed at it.** When a click closes a dialog, a menu
  or a notice, the rest of that double click or double tap does nothing, whatever is behind. That's a
  press within half a second and 10 pixels, or 40 for a finger, or one that the browser counts as part
  of a double click. The browser's own drop-down lists, such as Strands, aren't covered, since the page
  isn't told where they're clicked. Nor is a double click that opens a dialog.
- **A picture's grays stay gray.** Once the picture is at its size in squares, a pixel is gray if its
  red, green and blue are all within 8 of each other, out of 255. If none of the three is above 40, its
  match is 310. Any other gray's match is the most similar of the eight plain shades: 310, 3799, 413,
  414, 318, 415, 762 and B5200. Any other pixel's is the most similar on the whole card. The limit on
  colors may still merge shades, and a pixel whose match has gone takes the most similar that's left.
- **Threads per inch and the spare** take effect as they're typed. A refused number leaves the
  design, Undo and Redo as they were before it was begun.
- **A chart** has up to 200 × 200 squares, with one stitch in each, and up to 40 of 108 DMC shades.
  Their screen colors are approximate, and they and the names weren't checked against DMC's card.
- **Undo** goes back 100 steps. It's cleared by a reload, or when another tab changes the design.
  Typing or sliding one setting several times in a row is one step, or none if it ends where it began.
- **If the browser's data is cleared** while the page is open, the design stays, with a warning. The
  next change saves it again.

## The stitched area

It's the smallest box of whole squares that has every cross inside it, and every backstitch inside
it or on its edge. With nothing stitched, it's the whole grid.

- **It's at least one square each way.** If all that's stitched lies along one upright line of the
  grid, it takes the column to the left, and along a level line, the row above. At the grid's edge it
  takes the only one.
- **The design's size and the fabric to cut** go by it, and so do the cover's size in squares, its
  picture and its page map. The editor, its mirrors, the size beside Resize and files go by the grid.
- **The chart** prints only that area, including any bare page inside it, and the arrows point to its
  middle. The overlap repeats nothing from outside it.
- **Columns and rows** keep the editor's numbers and heavy lines. Pages are measured off from the last
  heavy line at or before the area's left edge, and likewise its top. So moving a design on its grid
  can change how many pages it takes.
- **The page map** draws a thin page wide and tall enough to hold its number, and so not to scale.

## Backstitch

A backstitch joins two neighboring holes, along a square's side or either diagonal. It lies over the
crosses and changes none. Each pair of holes has one at most, so drawing again recolors it.

- **A drag** goes in the nearest of eight directions, and ends at the hole on that line that's nearest
  the pointer, or the farther of two. What's off the grid is left out. It follows the mirrors, and is
  one Undo step. Unpick backstitch works the same way.
- **Unpick, Fill and tidying** leave it alone, and it's no company for a lone cross.
- **Copy, Cut and Clear** take what's inside the box or on its edge, and Flip reflects it. Resizing
  moves it with the crosses, and warns of those that would have a hole off the grid.
- **Up to six colors** have backstitch, and they're among the 40. Each takes the first free line
  style, and keeps it while it has any backstitch. A replacement with no style takes it over. A drag
  or motif that would leave seven is refused whole, so one that covers all of another color isn't.
- **Thread** is three times a backstitch's length, and none of that is a hop. It has its own 1 to 3
  strands. The hop limit, tails and spare are as for crosses. A color's skeins cover its crosses and
  its backstitch, each times its own strands, rounded up once.
- **A run** starts at the first loose end in reading order, which is a hole with just one unworked
  backstitch of the color, or else at the first hole with any. It goes on to the nearest end of an
  unworked one, and works that from there, until none is within the hop limit.
- **Ties** go by reading order, which is row by row from the top, and left to right. Of holes that are
  equally near, the run takes the first. Of several backstitches at that hole, it takes the one whose
  other end comes first. So the order in which they were drawn changes no figure.
- **Its square** is the one that it crosses, or else the one to its left or above it, or at the
  stitched area's edge the only one inside. It's printed wherever that square is, and shaded or counted
  as that square is.
- **On the printed chart,** the styles are beads, double, zigzag, rings, barred and arrows. None is a
  plain line, and the grid is cleared under them. Across a cross, a backstitch leaves out its middle,
  and the symbol is as small as a half cross's. A half cross there has larger corner marks, which show
  on both sides of it. The shading spreads round a repeated backstitch on its strip's edge.
- **Choose Medium or Large squares** if a half cross has backstitch along its slant and on all four
  sides. With Small ones it's crowded, and its corner marks are hard to pick out.
- **The shopping list and the key** have a second table for it, and the first table's lengths are then
  the crosses' alone. The Thread panel and Travel add the two together. "Copy list" has the skeins for
  both. With no backstitch, the list and the pattern don't mention it.
- **Choosing a color** with Unpick backstitch in hand goes to Backstitch, and choosing a kind of cross
  goes to Stitch. Pick up color only looks at crosses.
- **A file** is damaged if it has a backstitch off the grid, or one line style for two colors. One from
  before backstitch opens with none, and keeps its counts, thread and skeins.

## Stet's parts

The page uses the look, icons, uploads, dialog, toasts, tabs, menus, tooltips, shortcuts, combobox,
extra/data_table, extra/undo, extra/gestures and extra/zoomable's buttons. It leaves two that might
have fitted:

- **extra/zoomable's frame** pans on a drag and zooms on a double click, but here those stitch.
- **extra/panes** resizes panes that stay side by side. These panels gain nothing from more width,
  and have to stack on a phone.
