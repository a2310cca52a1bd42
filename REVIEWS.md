# Reviews

## 2027-01-08, of ea6d8e6

One bug was found. Everything was tried on the built site, in Chromium, in a window 1280 wide.

### The bug: a double click in a dialog also stitches on the cloth behind it

**Input.** On bare cloth of 120 × 120, fill columns 36 to 55 of rows 46 to 65 with 310. With Stitch
in hand, choose Add color, and double-click 666 on the shade card. The clicks were 120 ms apart.

**Right answer.** 666 is added with no stitches, and the design is as it was: 1.4 × 1.4 in, on fabric
of 7.4 × 7.4 in, with 1 skein and 3 pages. The stitcher aimed both clicks at the card, and never at
the cloth.

**What it did.** With no notice, it put a cross of 666 at column 102, row 33, which was behind the
card. The design became 4.8 × 2.4 in, on fabric of 10.8 × 8.4 in, with 2 skeins and 4 pages. Undo
takes it back, if the stitcher sees it.

It happens with other tools and buttons too, wherever the cloth is behind the button:

- With Fill in hand, the same double click fills all 14,000 bare squares.
- On the example, a double click on 699 restitches column 61, row 37, in a tree, in green. That adds
  a tenth skein.
- A double click on Start, in New design, leaves a cross on the new cloth.
- On cloth that's all stitched, with Unpick in hand, a double click on Resize's Cancel unpicks a cross.

### For the owner to decide

None of these breaks a rule, but each could surprise a stitcher.

1. **Should a motif that hangs over the edge get a warning?** Cut that 20 × 20 motif, and place it
   with its middle on column 9. 360 of its 400 crosses are left, and nothing is said. Resize does warn.
2. **Should "Keep the design centered" go by what's stitched?** It centers the old grid. Resizing that
   motif's grid to 40 × 40 warns that it cuts off 100 stitches, though the motif would fit.
3. **Should Blend all spare lettering's dots?** Stitch "Liz 5.6.27" on a filled background, and it
   blends away the dot of the i and both periods, unless they've been kept first.
4. **Should Undo survive another tab's change?** Choose New in a second tab, and close that tab. The
   first tab now has the bare cloth too, with Undo disabled, so its design is gone. The dialog does
   say to save it first, and README.md says that Undo is cleared.
5. **Should a small design's chart number its edges?** Columns 42–48 of rows 42–48 have no heavy
   line, and print with no numbers. Only the page's heading says where they are.

### What was tried, and held

- **The pattern,** for 150 random designs of up to 200 × 200, against a model written for this review:
  the stitched area, fabric, counts, runs, thread and skeins, and on 267 chart pages the headings,
  keys, arrows, and the place of each symbol and backstitch.
- **Editing,** in 250 random steps by mouse, against another model, with Undo and Redo: Blend all,
  resizing and its warning, replacing and removing a color, flipped copies, and mirrored fills and
  backstitch, including a seventh color.
- **Saving:** two tabs, a frozen tab, going Back to a stale one, full storage, a saved design that's
  cut short, nine damaged files, and odd titles. A failed save or an unreadable design gets a warning.
- **Paper:** 26 keys of 5 to 40 colors, with the longest names, fit A4 and Letter. Dark mode, a phone
  and an open menu print the right pages.
- **Odd input:** typed numbers such as 14.5, 7,5 and 1e1, a pinch, and pictures that are all white,
  transparent, 4,000 × 3 or 6,000 × 4,000.
- **Speed:** on 200 × 200 of noise in 40 colors, with 20,000 backstitches, a stitch takes under half
  a second, and Blend all about one.

Paper itself, other browsers and real stitching weren't tried.
