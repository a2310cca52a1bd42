import ./sampler { sampler }
import ./sketches { Dab, dabbed, navy, red, sketch }
import ./symbols { Symbol }

fn reread(design: Design) -> Design? { (try parse(json.encode(to_file(design)))).design() }

expect color_letters.size >= Symbol.all.size
expect reread(sampler()) == sampler()

test "a design reads back as it was saved" (
  title: Text,
  dabs: List<Dab>,
  fabric: Fabric,
  layout: Layout,
) {
  design = Design { title, chart: dabbed(dabs), fabric, layout }
  expect reread(design) == design
}

test "a damaged file is refused" {
  good = to_file(Design { title: "", chart: sketch("R/ .N") })
  expect good.rows == ["AxAr", "..Bx"]
  for rows in ["", "AxAr ..", "AxA", "Cx", "Az", "é", "..".repeat(201)] {
    expect DesignFile { ..good, rows: rows.words().list().map(row => "{row}") }.design() is none
  }

  same_symbol = [KeyEntry { floss: red, symbol: :dot }, KeyEntry { floss: navy, symbol: :dot }]
  expect DesignFile { ..good, key: same_symbol }.design() is none
  expect parse(json.encode(good).replace(`"threads_per_inch":14`, `"threads_per_inch":0`)) is none
}
