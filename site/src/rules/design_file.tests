import ./sampler { sampler }
import ./sketches { Dab, Dash, black, dabbed, dashed, navy, outline, red, six_lines, sketch }
import ./symbols { Symbol }

fn reread(design: Design) -> Design? { (try parse(json.encode(to_file(design)))).design() }

expect color_letters.size >= Symbol.all.size
expect reread(sampler()) == sampler()

test "a design reads back as it was saved" (
  title: Text,
  dabs: List<Dab>,
  dashes: List<Dash>,
  fabric: Fabric,
  layout: Layout,
) {
  design = Design { title, chart: dashed(dabbed(dabs), dashes), fabric, layout }
  expect reread(design) == design
}

test "every kind of stitch, kept or not, reads back in each of 40 colors" {
  var chart = Chart(6, 40)
  for y, floss in Floss.all[..40] {
    expect chart.add_color(floss)
    for x in 0..6 {
      chart.put(Square { x, y }, Stitch { floss, kind: Kind.all[x % 3], is_kept: x >= 3 })
    }
  }

  design = Design { title: "", chart }
  expect reread(design) == design
}

test "a damaged file is refused" {
  good = to_file(Design { title: "", chart: sketch("R/ .N") })
  expect good.rows == ["AxAr", "..Bx"]
  for rows in ["", "AxAr ..", "AxA", "Cx", "Az", "é", "..".repeat(201)] {
    expect DesignFile { ..good, rows: rows.words().list().map(row => "{row}") }.design() is none
  }

  same_symbol = [KeyEntry { floss: red, symbol: :dot }, KeyEntry { floss: navy, symbol: :dot }]
  expect DesignFile { ..good, key: same_symbol }.design() is none
  expect parse(json.encode(good).replace(`"threads_per_inch":14`, `"threads_per_inch":0`)) is none
}

test "colors keep their line styles, even when those aren't the first ones" {
  var chart = six_lines()
  chart.remove_color(red)
  outline(edit chart, navy, [(0, 10), (10, 10), (10, 0), (0, 10)])
  design = Design { title: "", chart }
  expect reread(design) == design
}

test "a file from before backstitch opens with none, and one strand for it" {
  text = """
    \{"title":"Old","fabric":\{"cloth":"ivory","threads_per_inch":14,"threads_per_stitch":1,
    "strands":2,"hop_limit":4,"spare_percent":15},"layout":\{"scale":"medium","overlap":3,
    "is_in_color":true},"key":[\{"floss":"dmc_321","symbol":"dot"}],"rows":["AxAr"]}
    """
  expect parse(text)?.design() == Design { title: "Old", chart: sketch("R/") }
  expect parse(text)?.fabric.backstitch_strands == 1
}

fn outlined_file() -> DesignFile {
  var chart = sketch("R")
  outline(edit chart, red, [(0, 0), (1, 0), (0, 1)])
  outline(edit chart, navy, [(0, 1), (1, 1)])
  to_file(Design { title: "", chart })
}

test "a file is refused if a backstitch is off the grid, or its rows are damaged" {
  good = outlined_file()
  expect good.backstitch_rows == ["A....A..", "B......."] and good.design() is not none
  for rows in [
    "A...AA.. B.......", "AA...A.. B.......", "A....A.A B.......", "A....A.. B.B.....",
    "A....A.. B....... A.......", "A....A..A... B...........", "A....B..", "A....C.. B.......",
  ] {
    backstitch_rows = rows.words().list().map(row => "{row}")
    expect DesignFile { ..good, backstitch_rows }.design() is none
  }
}

test "a file is refused unless each backstitch color has one line style of its own" {
  good = outlined_file()
  damaged: List<List<(Floss, LineStyle)>> = [
    [(red, :rings), (navy, :rings)],
    [(red, :rings)],
    [(red, :rings), (navy, :beads), (navy, :double)],
    [(red, :rings), (navy, :beads), (black, :double)],
  ]
  for styles in damaged {
    line_styles = styles.map(((floss, style)) => StyleEntry { floss, style })
    expect DesignFile { ..good, line_styles }.design() is none
  }

  expect parse(json.encode(good).replace(`"backstitch_strands":1`, `"backstitch_strands":4`))
    is none
}
