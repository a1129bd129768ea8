import ./helpers/readers { read_run }
import ./helpers/samples { copper_12 }

test "a run can be written in several ways" {
  length = each("50 ft", "50ft.", "50.00 Feet", "50'", "50’")
  load = each("6.5 A", "6.5a", "6.500 amps")
  expect read_run("{length}, #12,{each("Cu", " copper ")}, {load}")
    == Run { length: 50, conductor: copper_12, load: 6.5 }
}

test "a run may name what it feeds" {
  expect read_run("50 ft, 12, cu, 6 A, 8 ft strip lights").name == "8 ft strip lights"
}

test "a name may mention one part of a run" {
  name = each(
    "two 4 ft x 2 ft troffers",
    "20 A receptacle",
    "8 ft aluminum pole",
    "12 AWG pigtail",
    "dog run: gate 2",
    "Al's office 2",
  )
  expect read_run("50 ft, 12, cu, 6 A, {name}").name == name
}

test "a second run isn't taken for a name" {
  name = each(
    "lights Run: 200 ft 14 cu 10 A",
    "lights RUN : 200 14 10",
    "200 ft 14 cu 10 A",
    "lights; 200 14 CU 10",
    "lights then 200' of #14 copper",
    "lights then 200 ft to a 10 A heater",
    "lights 14 AWG 10 amps",
  )
  expect read_run("50 ft, 12, cu, 5 A, {name}") fails :second_run
}

test "any length and load read back exactly" (length: Length, load: Load) {
  expect read_run("{length} ft, 12, cu, {load} A") == Run { length, conductor: copper_12, load }
}

test "a length is never guessed" {
  length = each("50", "15 m", "-5 ft", "ft", "5O ft", "1e3 ft", "1.005 ft", "50' 6\"", "1,200 ft")
  expect read_run("{length}, 12, cu, 6 A") fails :bad_length
  expect read_run("99999999999999999999 ft, 12, cu, 6 A") fails :bad_length
}

test "a load is never guessed" {
  expect read_run(
    "50 ft, 12, cu, {each("", "6", "720 W", "720 VA", "-6 A", "6 mA", "6,5 A")}"
  ) fails :bad_load
  expect read_run("50 ft, 12, cu, 6 A, 4 A") fails :second_load
}

test "the conductor has to be in the table" {
  expect read_run("50 ft, 12/2, cu, 6 A") fails :bad_size
  expect read_run("50 ft, 12, tin, 6 A") fails :bad_material
  expect read_run("50 ft, {each("10, cu", "12, al")}, 6 A") fails :not_in_table
}

test "half a run, or two on a line, is refused" {
  expect read_run(
    each("", "50 ft, 12, cu", "50 ft, 12, cu, 6 A, hall Run: 9 ft, 12, cu, 1 A")
  ) fails :wrong_fields
}

test "a run is noticed even without its commas and units" {
  expect may_be_run(
    each("Rn: 200 14 cu 10 A", "Run 2: 60 m; 14; AL; 10", "PS run: 200 14 10", "a 200-ft leg")
  )
  expect not may_be_run(
    each("Here's the home run:", "Fixed run 2: see below", "On 1/4/27 10:00, Al Ruiz wrote:")
  )
}

test "a run without its label is noticed, and small talk isn't" {
  expect may_be_run(each("Rn: 50, 12, cu, 6", "plus 40FT more", "then 50’ on", "it's all 14 AWG"))
  expect not may_be_run(each("", "Thanks, Al", "Suite 12A, 555-0100", "At 9 a.m., Bo wrote:", "7é"))
}

test "more loads aren't taken for a name" {
  expect read_run("50 ft, 12, cu, 6 A, {each("10 A + 4 A", "10 A.")}") fails :second_load
}

test "no list of loads passes for a name" (first: Load, others: List<Load>) {
  unit = each(" A", "a", " amps")
  loads = ([first] + others).map(load => "{load}{unit}").join(each(" + ", " and ", "/", " plus "))
  name = each(copy loads, "{loads}.", "({loads})", "+ {loads}", "and {loads}")
  expect read_run("50 ft, 12, cu, 6 A, {name}") fails :second_load
}

test "a run with no spaces doesn't pass for a tag" {
  expect may_be_run(each("200-14-cu-10", "200ft14cu10", "200 14cu10", "14/cu/10"))
}

test "a room's number isn't taken for loads" {
  name = each("1A1", "2A-3", "1-2A", "101A & 102", "2A and 2B")
  expect read_run("50 ft, 12, cu, 6 A, {name}").name == name
}

// Returns the ways to write a size that tell it from any other number.
fn spellings(gauge: conductors.Gauge) -> List<Text> {
  match gauge {
    :awg(number) => ["{gauge}", "#{number}", "# {number}", "#{number} AWG"]
    :aught(count) => ["{gauge}", "{count}/0", "#{count}/0"]
    :kcmil(area) => ["{gauge}", "{area}MCM"]
  }
}

test "a size in a name is one part of a run, however it's written" (gauge: conductors.Gauge) {
  other = each("100 ft", "a 10 A heater")
  for size in spellings(gauge) {
    expect parse_gauge(size) == gauge
    expect read_run("50 ft, 12, cu, 6 A, room {size}").name == "room {size}"
    for name in [
      "{other} on {size}",
      "{size} to {other}",
      "2x{size} THHN {other}",
      "{other} ({size})",
    ] {
      expect read_run("50 ft, 12, cu, 6 A, {name}") fails :second_run
    }
  }
}

test "a number that's no wire size isn't taken for one" {
  name = "room {each("12", "#0", "#41", "#101", "#250", "#", "5/0", "11/0", "1/05", "1/2", "/0")} "
    + each("8 ft strips", "20 A outlet")
  expect read_run("50 ft, 12, cu, 6 A, {name}").name == name
}

test "one number in a name isn't both a size and a load" {
  expect read_run("50 ft, 12, cu, 6 A, apt #2A bath 1").name == "apt #2A bath 1"
}

test "a size counts with letters after it" {
  expect read_run(
    "50 ft, 12, cu, 6 A, 100 ft of {each("#14THHN", "#12/2", "#10's", "1/0xhhw")}"
  ) fails :second_run
}
