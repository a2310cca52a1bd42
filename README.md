# Cross Stitch Chart Maker

This page is for stitchers who design their own samplers, and want to know what to buy before they
begin. It works out a route for the needle, measures thread along it, helps you clear away lone
stitches, and prints a symbol chart with a shopping list in skeins. It runs in the browser, with no
server.

## Running it

It's written in Stet, whose pages are experimental. You need Stet and Node 22.15 or later. Run this
in the project's folder, and open http://127.0.0.1:8080.

    stet run --watch

To put it on a host, run `stet release`, which writes the site to site/dist.

## Making a pattern

The first time that you open the page, it shows an example sampler. After that, New and then "The
example sampler" brings it back.

1. **Read the Thread panel,** on the Design tab. The example takes 34.12 m from 9 skeins, in 147
   runs. A *run* is a series of stitches that's worked without fastening off. A *hop* carries the
   thread behind the cloth from one stitch to the next, and Longest hop limits how far it may go.
   Each end of a length of thread is woven in as a *tail*, and some *spare* is added for mistakes.
2. **Look at Lone stitches,** which lists 12. A stitch is *alone* if it touches no other of its color,
   at a side or a corner. You can *blend* it into a neighbor's color, unpick it, or *keep* it, as you
   would an eye. A *lone stitch* is one that's alone and isn't kept, and stitches of one color that do
   touch make a *patch*.
3. **Choose Blend all.** The page says "Blended 12 stitches, which saves 1.09 m of thread." Now there
   are no lone stitches, and the design takes 33.03 m from 9 skeins, in 137 runs.
4. **Open Shopping list.** It has each color's stitches, thread and skeins, and says to cut the fabric
   to 11.5 × 10.6 in. That goes by the *stitched area*, which is the smallest box round the design,
   so a roomy grid costs nothing.
5. **Open Print,** and choose "Print 6 pages". You get a cover, the key and four pages of chart, for
   A4 or Letter paper. Every tenth line of the grid is heavy. Where a page repeats the edge of an
   earlier one, that *overlap* is shaded.

For a design of your own, choose New, and start from bare cloth or from a picture. Enter your
fabric's threads per inch, and paint full and half crosses. There are tools for lines, outlines,
fills, lettering and mirrors. A *motif* is a piece that you've copied, cut or typed, and can place
with a click. *Backstitch* is for outlines and stems, and is dragged from hole to hole. The chart
prints each color's crosses as a symbol, and its backstitch in a *line style*. Travel shows the chosen
color's thread behind the cloth.

To zoom, pinch or hold Ctrl and scroll. Each tool's tooltip gives its key. On the cloth, the arrow
keys move and Space stitches, or draws a line while it's held.

## What's proved, and what's only tested

The proofs are about the calculations in site/src/rules. They show that an answer is right, and not
that one always comes, since a calculation could still stop with an error. **What you see on screen
and on paper is only tested,** and so is passing your clicks and settings to those calculations.

### Symbols and counts

It's proved that:

- Every stitch's color is in the key, and no color or symbol is there twice. Adding, removing or
  replacing a color leaves the others' symbols alone.
- No two backstitch colors share a line style, even in a chart from a file. A color keeps its style
  while it has any backstitch, and a replacement with no style takes over the old one.
- The shopping list has each stitched color once, and no other. Each has the chart's symbol and line
  style, and the chart's numbers of full crosses, half crosses and backstitches.

It's only tested that the symbols and the styles can be told apart in gray, and that a symbol under a
backstitch can be read.

### Runs and thread

It's proved that:

- No hop is longer than the limit that you chose, for crosses or for backstitch.
- A color's runs work each of its crosses and backstitches once, and nothing else. That rests on a
  check at each step of the route, which stops with an error if a stitch would be worked twice.
- A color's thread is that of its stitches and its route's hops on your fabric, with tails and your
  spare. There are at least two tails for each run, and for each 37 cm.
- A color's skeins cover its crosses and its backstitch, each with its own strands, and one fewer
  wouldn't.

It's only tested that a run starts where it should, goes to the nearest stitch, and only fastens off
when none is in reach. The exact number of tails is only tested too, and so is adding up the totals.

### Tidying lone stitches

It's proved that:

- The list has just the lone stitches. A stitch's suggestions are just the colors that touch it, with
  a patch's color first unless that would double a kept stitch.
- Blend all changes only lone stitches, each to a color that then touches it, and reports how many.
  It leaves no stitch newly alone. A kept stitch that's alone stays as it is, and stays alone.
- Blend all only leaves a stitch lone if it had no neighbor to blend into, or none without doubling
  such a kept stitch. The step that blends one stitch takes a patch's color if it may.
- Blending, keeping or unpicking one stitch changes no other square. Keep all and Review only change
  which are kept.

It's only tested that Blend all takes that step for each lone stitch in turn, and that the most
similar of equally good colors comes first.

### Editing

It's proved that:

- No stroke or motif frees a kept cross and leaves its square that color. Neither keeps any other
  cross, except that a motif's kept crosses arrive kept. That a tool's own stitch is never a kept one
  is only tested.
- Replacing a color changes only its own crosses and backstitch, and only in color. A color that's
  new to the key takes over the symbol.
- Resizing moves the crosses and the backstitch as one piece. None is added, and just those that fall
  off the grid are lost. The number that the warning gives is only tested.
- A fill only changes squares of the color that was clicked, or only bare ones, whatever mirrors are
  on. That it fills the whole patch, and no other but those under the mirrored clicks, is only tested.
- All of a motif that's on the grid is stitched and nothing else is touched, or else nothing changes.
  One that needs no new color or line style is never refused. Where it lands is only tested, and so is
  placing one whose new colors have room.
- Laying or unpicking backstitch changes no cross, and a refused drag changes nothing. Stitching,
  Unpick, Fill and tidying change no backstitch, and removing a color unpicks only its own. Which holes
  a drag joins is only tested, and so is refusing it just when it would leave seven colors.
- If every pixel of a picture that isn't clear is black, white or gray, the key has none but the eight
  plain shades, whatever the limit on colors. Shrinking the picture is only tested, and so are that
  every such pixel is stitched and which shade it takes.

Copy, Cut, Clear, Flip, the other drawing tools, pictures in color, Undo and saving are only tested.
As it runs, the page refuses typed numbers that are out of range and files that are damaged. Wherever
it isn't proved that a stitch's color is in the key, that's checked before the stitch is put down.

### Size and pages

It's proved that:

- Every cross is inside the stitched area, every backstitch is inside it or on its edge, and no
  smaller box would do.
- Once anything is stitched, a design's size in squares is the same on any grid and at any place on
  it. So a resize that cuts nothing off leaves it alone.
- The pages have all of the stitched area, and nothing outside it. They're measured off from the last
  heavy line at or before its left edge and its top, and only meet on heavy lines.
- Each square is counted on just one page, and the pages' counts of crosses and of backstitches add
  up to the chart's.
- A page repeats as much of its earlier neighbors as you chose, and shades just those squares. No
  floss's tint is nearly as dark as the shading.

The sizes in inches and centimeters, the fabric to cut, the pages' order and their fit on paper are
only tested. So is which page counts a backstitch, and which pages shade it.

### What hasn't been tried

Nothing checks the thread estimate against real stitching, and nothing has been checked on paper. The
page has only been tried in Chromium, and not with a real touch screen or a screen reader. The
high-contrast theme was emulated, and hasn't been tried on Windows. The shades' screen colors are
approximate, and neither they nor the names were checked against DMC's card.

## Where the code and the tests are

The page starts in site/src/app.stet. Beside that, rules/ has the calculations and their claims,
state/ has what the page remembers, views/ has its markup and styles, and paint/ draws the canvas and
the printed paths. Tests are in the .tests files beside the code, and the page's tests share
site/src/steps.tests.

The scripts in test/ drive the built site in Chromium, with the helpers in test/support. They read
the printed chart back from its pixels, print the largest chart to PDF, and try double clicks, a
missed release, open dialogs, a minimum font size and high contrast. Each begins by saying what it
checks. A change has to pass these two commands, and the second needs Chromium.

    stet prove --thorough
    stet test --thorough --scripts

The page uses Stet's look, icons, uploads, dialog, toasts, tabs, menus, tooltips, shortcuts, combobox,
extra/data_table, extra/undo, extra/gestures and extra/zoomable's buttons. It leaves extra/zoomable's
frame, which pans on a drag and zooms on a double click, since here those stitch. It also leaves
extra/panes, since these panels gain nothing from more width, and have to stack on a phone.

## The rules

These add to SPEC.md, and to what's proved above. *Reading order* is row by row from the top, and
from left to right.

### Drawing

- **A chart** has up to 200 × 200 squares, with one cross in each, and up to 40 of 108 DMC shades. The
  editor draws a symbol on its floss's full color, in white if that's dark.
- **A mirrored fill** also fills the patch across from the click, if that has the same color.
- **The alphabet** has no accents. A letter that it lacks is left out, and the note under the words
  says so.
- **Copy, Cut and Clear** take the crosses in a box, and the backstitch that's inside it or on its
  edge. Flip reflects both.
- **Cut** unpicks at once. Escape drops a stroke, or a motif that's been cut or copied, with no notice.
  Undo then brings a cut motif's stitches back, but a reload loses them.
- **A motif** loses any part that hangs over the grid's edge, with no warning. One that would make
  more than 40 colors is refused, and stays in hand.
- **Resize** warns of the crosses that it would cut off, and of the backstitches that would have a hole
  off the grid. "Keep the design centered" centers the old grid, and not what's stitched on it, so it
  can cut off a design that would have fitted.
- **The cloth is only stitched by a press that was aimed at it.** When a click closes a dialog, a menu
  or a notice, the rest of that double click or double tap does nothing, whatever is behind. That's a
  press within half a second and 10 pixels, or 40 for a finger, or one that the browser counts as part
  of a double click.
- **Two kinds of double click aren't guarded.** One is in the browser's own drop-down lists, such as
  Strands, since the page isn't told where they're clicked. The other opens a dialog, and its second
  click can land in that dialog.

### Backstitch

- **A backstitch** joins two neighboring holes, along a square's side or either diagonal, and lies over
  the crosses. Each pair of holes has one at most, so drawing again recolors it.
- **A drag** goes in the nearest of eight directions, and ends at the hole on that line that's nearest
  the pointer, or the farther of two. What's off the grid is left out. It follows the mirrors, and is
  one Undo step. Unpick backstitch works the same way.
- **Up to six colors** have backstitch, and they're among the 40. Each takes the first free line
  style. A drag or a motif that would leave seven is refused whole, so one that covers all of another
  color isn't.
- **Choosing a color** with Unpick backstitch in hand goes to Backstitch, and choosing a kind of cross
  goes to Stitch. Pick up color only looks at crosses.

### Lone stitches

- **Only crosses are company.** Neither backstitch nor the hop limit changes whether a cross is alone.
- **A kept cross** stays kept when it's stitched over in its own color, by any tool or motif, even as
  another kind of cross. Stitched over in another color, or unpicked, it's no longer kept.
- **The colors that touch a lone stitch** are suggested in three groups. A color is last if a touching
  stitch of it is kept and alone. Otherwise it's first if a touching stitch of it isn't alone, and the
  rest are in the middle. Within a group the most similar comes first, and a tie goes by reading
  order. The top three are offered, whatever their group.
- **Blend all** goes once through the lone stitches in reading order, and judges each on the chart as
  it stands at its turn. It takes the top suggestion, but never one from the last group, so a stitch
  that has only those is left. The button is disabled when it would change nothing.
- **Lettering's dots** are lone stitches too. On a stitched background, Blend all takes the dot of an
  i or a period unless you've kept it first.

### Thread

- **A hop** is measured from the hole where the needle goes down to the one where it next comes up.
  The limit is 2 to 12 squares, since even crosses that are side by side are a diagonal apart.
- **A run of crosses** starts at the color's first unworked cross in reading order. It finishes each
  cross, and goes on to the nearest one whose hop is within the limit, until there's none. Here
  nearness is from square to square. That's a likely route, and not the shortest.
- **A run of backstitch** starts at the first loose end in reading order, which is a hole with just one
  unworked backstitch of the color, or else at the first hole with any. It goes on to the nearest end
  of an unworked one, and works that from there, until none is within the limit.
- **Ties** go by reading order, so the order in which you drew changes no figure. Of crosses or holes
  that are equally near, a run takes the highest, and then the one farthest left. A design's mirror
  image can therefore have more or fewer runs. Of several backstitches at one hole, a run takes the one
  whose other end comes first.
- **A backstitch** takes three times its length, and none of that is a hop. Backstitch has its own 1
  to 3 strands, and shares the hop limit, the tails and the spare with crosses.
- **Thread** is cut into 45 cm lengths that lose 4 cm at each end, and 15% is added unless you change
  that.
- **A skein** is 8 m of six strands, which comes to about 1,800 crosses with two strands on 14 count.
  A color's crosses and backstitch are added up, each times its own strands, and rounded up once.
  Leftover strands count, so with four or five strands the shopping list and the cover say to keep
  them and put them together.
- **The shopping list and the key** have a second table if there's any backstitch, and the first
  table's lengths are then the crosses' alone. The Thread panel and Travel add the two together, and
  "Copy list" has the skeins for both. Otherwise the list and the pattern don't mention backstitch.

### Pictures

- **A picture's grays stay gray.** Once the picture is at its size in squares, a pixel is gray if its
  red, green and blue are all within 8 of each other, out of 255. If none of the three is above 40, its
  match is 310. Any other gray's match is the most similar of the eight plain shades: 310, 3799, 413,
  414, 318, 415, 762 and B5200. Any other pixel's is the most similar on the whole card.
- **The limit on colors** may drop a pixel's match, and it then takes the most similar color that's
  left. In a picture with colors, that needn't be a plain shade, even for a gray.

### Size

- **The stitched area** is the whole grid if nothing is stitched, and is at least one square each way.
  If all that's stitched lies along one upright line of the grid, it takes the column to the left, and
  along a level line, the row above. At the grid's edge it takes the only one.
- **The design's size and the fabric to cut** go by that area, and so do the cover's size in squares,
  its picture and its page map. The editor, its mirrors, the size beside Resize and files go by the
  grid.

### Printing

- **The chart** prints only the stitched area, including any bare page inside it, and the arrows point
  to its middle. Columns and rows have the editor's numbers and heavy lines. Since pages break on
  those, moving a design on its grid can change how many it takes.
- **The page map** draws a thin page wide and tall enough to hold its number, and so not to scale.
- **A page** repeats the last columns of the page to its left and the last rows of the one above, but
  nothing from outside the stitched area. A repeated stitch is counted on the earlier page, where it
  isn't shaded.
- **A backstitch** is printed, shaded and counted with its square. That's the one that it crosses, or
  else the one to its left or above it, or at the stitched area's edge the only one inside.
- **The shading** is a dark gray, which spreads round a repeated backstitch on its strip's edge. A
  repeated square is never tinted. A counted square's tint is 32% of its floss's color, or less for a
  dark floss, so that it can't pass for the shading even from a printer with only black ink. The
  darkest grays and black therefore have much the same tint.
- **Symbols** are black on the chart, in the printed keys and in the shopping list.
- **The line styles** are beads, double, zigzag, rings, barred and arrows. None is a plain line, and
  the grid is cleared under them. Across a cross, a backstitch leaves out its middle, and the symbol is
  as small as a half cross's. A half cross there has larger corner marks, which show on both sides.
- **Small squares** are crowded where a half cross has backstitch along its slant and on all four
  sides. Its corner marks are then hard to pick out, so choose Medium or Large ones.
- **An open dialog** isn't printed. The "Replace?" question still waits for its answer afterward.

### Low vision

- **A minimum font size** of up to 24 changes nothing in the pattern. Every count prints whole, each
  page fits one sheet, and the squares keep their size. The type doesn't grow, on paper or on the
  Print tab's pages, but it does everywhere else.
- **With a high-contrast theme,** dark or light, the Print tab's pages look as they will on paper.
  Shades, cloths, the Thread panel's bar and every other sample keep their own colors. The chosen
  color's row is in the theme's highlight, and the chosen cloth is ringed in it.

### Saving and Undo

- **The browser keeps the design that's open,** and Save and Open keep others as files. If the
  browser's data is cleared while the page is open, the design stays, with a warning, and the next
  change saves it again.
- **A file** is damaged if it has a backstitch off the grid, or one line style for two colors. One from
  before there was backstitch opens with none.
- **Undo** goes back 100 steps. It's cleared by a reload, or when another tab changes the design.
  Typing or sliding one setting several times in a row is one step, or none if it ends where it began.
- **Threads per inch and the spare** take effect as they're typed. A refused number leaves the design,
  Undo and Redo as they were before it was begun.
