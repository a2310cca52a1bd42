# Reviews

## 2027-01-08, of dee38a0, a second look

Three bugs were found, and none loses work. The last two need a browser setting for low vision.
Everything was tried on the built site, in Chromium. The code is the same as in the review below, so
its bug and its questions are still open.

### Bug 1: a picture's black is charted and bought as brown

**Input.** Make a white PNG of 700 × 700, with a square of 500 × 500 in #111111 in its middle. Choose
New, From a picture, and "Leave white as bare cloth", and then Start.

**Right answer.** The square is 310 Black. It looks black and has no hue, and 310 is on the card.
The black of a photo, a scan or a logo is seldom exactly #000000.

**What it did.** The shopping list has 2 skeins of 938 Ultra Dark Coffee Brown, for 2,496 crosses,
and no 310. The stitcher has to notice, and replace the color.

- Every neutral gray from #090909 to #303030 becomes 938, and so does the #231f20 of many logos.
- With the square in #000000, it's 310, but with a rim of 196 crosses and a skein of 938.
- "Anna" in bold #000000 on white, with up to 2 colors and the white left bare, came out in 938 and
  318 Light Steel Gray, with no black.

### Bug 2: a minimum font size cuts counts off the printed chart

**Input.** Set Chromium's minimum font size to 16 (`--blink-settings=minimumFontSize=16`). On 40 × 50,
stitch five stripes of 8 columns, in 3713, 761, 760, 3328 and 347. Make the top 25 rows full crosses,
and the rest half crosses. Print to PDF on Letter paper.

**Right answer.** Page 3's key ends with "3713: 200 full, 200 half". A listed count matches the chart,
and the Print tab says that the pages fit.

**What it did.** The key runs off the right edge, and ends with "3713: 20" and a sliver of the next
digit. The chart shrinks too. With 40 colors, all eight in the key's last column lose their counts
of half crosses. At a minimum of 20, the example's page 3 cuts "437: 90 full" off in its 0.
A larger default font size, of 24, does no harm.

### Bug 3: with high contrast on, the chart on screen and the shade card can't be read

**Input.** Turn on a dark high-contrast theme, and open the example. This was tried by emulating
`forced-colors: active`, and not on Windows itself.

**Right answer.** The chart's symbols, the shades and the chosen color's name can be seen.

**What it did.** The chart still prints properly, but on screen:

- The Print tab has white symbols on the pale tints. The rulers' numbers, the arrows and the page map's
  numbers are black on black, and the legend's three crosses are blank squares.
- All 108 shades in Add color are black, and so are the seven cloth colors that aren't chosen.
- In Colors, the chosen color loses its number and its name.

### For the owner to decide

1. **Should Enter take a near miss for a DMC number?** Replace the example's 3347, type 520, and press
   Enter. That green isn't on the card, so all 650 crosses become B5200 Snow White, which the list
   did show. Likewise 371 offers 3713. "Dark green", "grey" and "blanc" find nothing.
2. **Should a kept stitch stay kept when it's stitched over in its own color?** Double-click a kept
   eye with Pick up color. The second click restitches it, and it's back among the lone stitches,
   where Blend all would take it.
3. **Should an accented letter be stitched without its accent?** "Zoë & José" is stitched as
   "Zo & Jos". The note under Words does say that the alphabet has no ë or é.
4. **Should Escape drop a motif that's been cut?** It does so with no notice. Undo brings the
   stitches back, but README.md only warns of a reload.

### What was tried, and held

- **A crash:** killing the browser 0, 0.3 and 1.5 seconds after a stitch lost nothing.
- **The most backstitch:** all 160,400 in one run, and 80,400 on linen over two. A stitch takes 0.3
  seconds, and the Print tab under 2. The length of the 80,400 matches a sum by hand.
- **Line, Box and Oval,** in 135 drags by mouse and finger, at three zooms and three pixel ratios. The
  only oddity is that a long oval two squares thick stops short of the drag's ends.
- **8,000 random events,** mixing keys, presses, the wheel and buttons in the middle of strokes. There
  was no error, and the Colors panel's counts matched the saved design at every 40th.
- **Stray input:** closing a menu by clicking the cloth, a dialog's backdrop, shortcuts in a dialog,
  zooming past the limit, and double clicks on Cut, Copy and a lone stitch's Unpick.
- **Pictures:** a rotated JPEG, a long Cyrillic name, and 36 exact floss colors, which all came back.
  An SVG is refused with a message.
- **Files:** opening the same one twice, and one with a byte order mark and Windows line ends.
- **Lists:** scrolling to the end of over 32,000 lone stitches, on a phone, a tablet and with large
  type, and sorting and printing a shopping list of 40 colors.

Paper itself, other browsers, a real touch screen and a screen reader weren't tried.

## 2027-01-08, of ea6d8e6

One bug was found. Everything was tried on the built site, in Chromium, in a window 1280 wide.

### The bug: a double click in a dialog also stitches on the cloth behind it

**Input.** On bare cloth of 120 × 120, fill columns 36 to 55 of rows 46 to 65 with 310. With Stitch
in hand, choose Add color, and double-click 666 on the shade card. The clicks were 120 ms apart.

**Right answer.** 666 is added with no stitches, and the design is as it was: 1.4 × 1.4 in, on fabric
of 7.4 × 7.4 in, with 1 skein and 3 pages. The stitcher aimed both clicks at the card, and never at
the cloth.

**What it did.** With no notice, it put a cross of 666 at column 102, row 33, which was behind the
card. The design became 4.8 × 2.4 in, on fabric of 10.8 × 8.4 in, with 2 skeins and 4 pages. Undo
takes it back, if the stitcher sees it.

It happens with other tools and buttons too, wherever the cloth is behind the button:

- With Fill in hand, the same double click fills all 14,000 bare squares.
- On the example, a double click on 699 restitches column 61, row 37, in a tree, in green. That adds
  a tenth skein.
- A double click on Start, in New design, leaves a cross on the new cloth.
- On cloth that's all stitched, with Unpick in hand, a double click on Resize's Cancel unpicks a cross.

### For the owner to decide

None of these breaks a rule, but each could surprise a stitcher.

1. **Should a motif that hangs over the edge get a warning?** Cut that 20 × 20 motif, and place it
   with its middle on column 9. 360 of its 400 crosses are left, and nothing is said. Resize does warn.
2. **Should "Keep the design centered" go by what's stitched?** It centers the old grid. Resizing that
   motif's grid to 40 × 40 warns that it cuts off 100 stitches, though the motif would fit.
3. **Should Blend all spare lettering's dots?** Stitch "Liz 5.6.27" on a filled background, and it
   blends away the dot of the i and both periods, unless they've been kept first.
4. **Should Undo survive another tab's change?** Choose New in a second tab, and close that tab. The
   first tab now has the bare cloth too, with Undo disabled, so its design is gone. The dialog does
   say to save it first, and README.md says that Undo is cleared.
5. **Should a small design's chart number its edges?** Columns 42–48 of rows 42–48 have no heavy
   line, and print with no numbers. Only the page's heading says where they are.

### What was tried, and held

- **The pattern,** for 150 random designs of up to 200 × 200, against a model written for this review:
  the stitched area, fabric, counts, runs, thread and skeins, and on 267 chart pages the headings,
  keys, arrows, and the place of each symbol and backstitch.
- **Editing,** in 250 random steps by mouse, against another model, with Undo and Redo: Blend all,
  resizing and its warning, replacing and removing a color, flipped copies, and mirrored fills and
  backstitch, including a seventh color.
- **Saving:** two tabs, a frozen tab, going Back to a stale one, full storage, a saved design that's
  cut short, nine damaged files, and odd titles. A failed save or an unreadable design gets a warning.
- **Paper:** 26 keys of 5 to 40 colors, with the longest names, fit A4 and Letter. Dark mode, a phone
  and an open menu print the right pages.
- **Odd input:** typed numbers such as 14.5, 7,5 and 1e1, a pinch, and pictures that are all white,
  transparent, 4,000 × 3 or 6,000 × 4,000.
- **Speed:** on 200 × 200 of noise in 40 colors, with 20,000 backstitches, a stitch takes under half
  a second, and Blend all about one.

Paper itself, other browsers and real stitching weren't tried.
