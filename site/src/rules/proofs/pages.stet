// The overlap is shaded, and whatever is in it is counted once.
part of pages

// A square is shaded just when the page shows it and doesn't count it.
pub proof fn repeats_are_shaded(chart: Chart, layout: Layout, square: Square) {
  claim every page in paginate(stitched_area(chart), layout) {
    page.repeats().any(strip => strip.has(square))
      == (page.shown.has(square) and not page.own.has(square))
  }
}

// The counts on the pages add up to the color's count in the whole chart.
pub proof fn page_counts_add_up(chart: Chart, layout: Layout, floss: Floss) {
  spec pages = paginate(stitched_area(chart), layout)
  spec stitches = chart.stitches_of(floss)
  claim pages.sum(page => page.count(stitches).full) == count_of(chart, floss).full
  claim pages.sum(page => page.count(stitches).half) == count_of(chart, floss).half

  counted_once(pages, stitches, it => it.square, it => it.stitch.kind == :full)
  counted_once(pages, stitches, it => it.square, it => it.stitch.kind != :full)
}

// The pages' counts of a color's backstitches add up to the chart's, even on the area's edges.
pub proof fn backstitch_counts_add_up(chart: Chart, layout: Layout, floss: Floss) {
  spec pages = paginate(stitched_area(chart), layout)
  spec links = chart.backstitching.links_of(floss)
  claim pages.sum(page => page.count_backstitches(links))
    == chart.backstitching.stitches.values().count(it => it == floss)

  spec whole = stitched_area(chart)
  counted_once(pages, links, link => link.square_in(whole), _ => true)
  sum_same(
    pages,
    page => page.count_backstitches(links),
    page => owned(page, links, link => link.square_in(whole), _ => true),
  )
}

// How many of the wanted items are in a page's own squares.
spec fn owned<T>(
  page: ChartPage,
  items: [T],
  square_of: fn(T) -> Square,
  is_wanted: fn(T) -> Bool,
) -> Int {
  items.count(item => page.own.has(square_of(item)) and is_wanted(item))
}

// This goes for crosses and backstitches alike. It takes one item off at a time.
proof fn counted_once<T>(
  pages: [ChartPage],
  items: [T],
  square_of: fn(T) -> Square,
  is_wanted: fn(T) -> Bool,
) {
  require every item in items { owners(pages, square_of(item)) == 1 }
  claim pages.sum(page => owned(page, items, square_of, is_wanted)) == items.count(is_wanted)

  if not items.is_empty() {
    counted_once(pages, items[1..], square_of, is_wanted)
    first_item_adds(pages, items, square_of, is_wanted)
  }
}

proof fn first_item_adds<T>(
  pages: [ChartPage],
  items: [T],
  square_of: fn(T) -> Square,
  is_wanted: fn(T) -> Bool,
) {
  require not items.is_empty()

  spec added = if is_wanted(items[0]) { owners(pages, square_of(items[0])) } else { 0 }
  claim pages.sum(page => owned(page, items, square_of, is_wanted))
    == pages.sum(page => owned(page, items[1..], square_of, is_wanted)) + added

  if not pages.is_empty() { first_item_adds(pages[1..], items, square_of, is_wanted) }
}
