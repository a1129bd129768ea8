const header = "size,material,ohms_per_kft,ampacity\n"
const priced_header = "size,material,ohms_per_kft,ampacity, Price_per_ft\n"

test "a size can be written in several ways" {
  expect parse_gauge(each("12", "#12", "12 AWG", " 12awg ", "#12 AWG")) == :awg(12)
  expect parse_gauge(each("2/0", "#2/0", "2/0 AWG")) == :aught(2)
  expect parse_gauge(each("250", "250 kcmil", "250MCM")) == :kcmil(250)
}

test "what isn't a size is refused" {
  expect parse_gauge(each("", "#", "0", "41", "-12", "12/2", "5/0", "2.5", "12 kcmil", "250 AWG"))
    is none
}

test "a size reads back as it's printed" (gauge: Gauge) { expect parse_gauge("{gauge}") == gauge }

test "sizes rank from thin to thick" {
  sizes: List<Gauge> = [:awg(14), :awg(2), :awg(1), :aught(1), :aught(4), :kcmil(250), :kcmil(500)]
  for at in 1..sizes.size { expect sizes[at - 1].rank() < sizes[at].rank() }
}

test "a table is read as a spreadsheet saves it" {
  text = "\u{feff}Material, Size ,Note,Ampacity,Ohms_per_kft\r\nCu, 12 ,solid,20,1.93\r\n,,,,\r\n"
    + "AL,1/0,,120,0.201\r\n"
  expect parse_table(text) == [
    Conductor { gauge: :awg(12), material: :copper, resistance: 1.93, ampacity: 20 },
    Conductor { gauge: :aught(1), material: :aluminum, resistance: 0.201, ampacity: 120 },
  ]
}

test "a bad row is refused with its line" {
  row = each("13x,cu,1,20", "10,tin,1,20", "10,cu,0,20", "10,cu,-1,20", "10,cu,1,0", "10,cu,1,")
  expect parse_table("{header}12,cu,1.93,20\n{row}\n") fails TableError { line: 3, .. }
  expect parse_table("{header}12,cu,1.93\n") fails TableError { line: 2, .. }
}

test "a conductor can't be listed twice" {
  expect parse_table("{header}12,cu,1.93,20\n#12,copper,2,20\n") fails TableError {
    line: 3,
    reason: "12 AWG copper is listed twice",
  }
}

test "a table needs its columns and a row" {
  expect parse_table("size,material,ohms_per_kft\n12,cu,1.93\n") fails TableError {
    line: 1,
    reason: "there's no column named ampacity",
  }

  expect parse_table(each("", header)) fails TableError { line: 1, .. }
}

test "prices are read when they're asked for, and may be blank" {
  text = "{priced_header}14,cu,3.07,15,\n12,cu,1.93,20, \n10,cu,1.21,30, 0.981 \n8,cu,0.778,50,2\n"
  expect parse_table(text, with_prices: true).map(row => row.price) == [none, none, 0.981, 2]
  expect parse_table(text).all(row => row.price is none)
}

test "a bad price is refused only when prices are asked for" {
  price = each("0", "0.000", "-1", "0.9815", "$1", "call", `"1,25"`, "9223372036854775.808")
  text = "{priced_header}12,cu,1.93,20,0.61\n10,cu,1.21,30,{price}\n"
  expect parse_table(text).size == 2
  expect parse_table(text, with_prices: true) fails TableError {
    line: 3,
    reason: "price_per_ft must be blank, or a number above 0 with up to 3 decimals",
  }
}

test "prices need their column" {
  expect parse_table("{header}12,cu,1.93,20\n", with_prices: true) fails TableError {
    line: 1,
    reason: "there's no column named price_per_ft",
  }
}

test "the smallest conductor is found in an unsorted table" {
  conductors = parse_table(
    "{header}1/0,cu,0.122,150\n12,cu,1.93,20\n12,al,3.18,15\n14,cu,3.07,15\n2,cu,0.194,115\n"
  )
  expect smallest_for(conductors, :copper, each(0, 15_000))?.gauge == :awg(14)
  expect smallest_for(conductors, :copper, 15_001)?.gauge == :awg(12)
  expect smallest_for(conductors, :copper, 20_001)?.gauge == :awg(2)
  expect smallest_for(conductors, :copper, 150_000)?.gauge == :aught(1)
  expect smallest_for(conductors, :copper, 150_001) is none
  expect smallest_for(conductors, :aluminum, 1000)?.gauge == :awg(12)
  expect smallest_for(conductors, :aluminum, 15_001) is none
}
