import ./floss { Floss }
import ./sampler { sampler }
import ./sketches { Dab, dabbed, navy, red, sketch }
import ./symbols { Symbol }

fn reread(design: Design) -> Design? { (try parse(json.encode(to_file(design)))).design() }

expect color_letters.size >= Symbol.all.size
expect reread(sampler()) == sampler()

test "a design reads back as it was saved" (
  title: Text,
  dabs: List<Dab>,
  fabric: Fabric,
  layout: Layout,
) {
  design = Design { title, chart: dabbed(dabs), fabric, layout }
  expect reread(design) == design
}

test "every kind of stitch, kept or not, reads back in each of 40 colors" {
  var chart = Chart(6, 40)
  for y, floss in Floss.all[..40] {
    expect chart.add_color(floss)
    for x in 0..6 {
      chart.put(Square { x, y }, Stitch { floss, kind: Kind.all[x % 3], is_kept: x >= 3 })
    }
  }

  design = Design { title: "", chart }
  expect reread(design) == design
}

test "a damaged file is refused" {
  good = to_file(Design { title: "", chart: sketch("R/ .N") })
  expect good.rows == ["AxAr", "..Bx"]
  for rows in ["", "AxAr ..", "AxA", "Cx", "Az", "é", "..".repeat(201)] {
    expect DesignFile { ..good, rows: rows.words().list().map(row => "{row}") }.design() is none
  }

  same_symbol = [KeyEntry { floss: red, symbol: :dot }, KeyEntry { floss: navy, symbol: :dot }]
  expect DesignFile { ..good, key: same_symbol }.design() is none
  expect parse(json.encode(good).replace(`"threads_per_inch":14`, `"threads_per_inch":0`)) is none
}
