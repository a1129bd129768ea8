import server/scenarios
import ./helpers/command { Refusal, expect_refused }
import ./helpers/readers { read_run }
import ./helpers/samples { copper_12, names }

test "a run can be written in several ways" {
  length = each("50 ft", "50ft.", "50.00 Feet", "50'", "50’")
  load = each("6.5 A", "6.5a", "6.500 amps")
  expect read_run("{length}, #12,{each("Cu", " copper ")}, {load}")
    == Run { length: 50, conductor: copper_12, load: 6.5 }
}

test "a run may name what it feeds" {
  expect read_run("50 ft, 12, cu, 6 A, 8 ft strip lights").name == "8 ft strip lights"
}

test "any length and load read back exactly" (length: Length, load: Load) {
  expect read_run("{length} ft, 12, cu, {load} A") == Run { length, conductor: copper_12, load }
}

test "a length is never guessed" {
  length = each("50", "15 m", "-5 ft", "ft", "5O ft", "1e3 ft", "1.005 ft", "50' 6\"", "1,200 ft")
  expect read_run("{length}, 12, cu, 6 A") fails :bad_length
  expect read_run("99999999999999999999 ft, 12, cu, 6 A") fails :bad_length
}

test "a load is never guessed" {
  expect read_run(
    "50 ft, 12, cu, {each("", "6", "720 W", "720 VA", "-6 A", "6 mA", "6,5 A")}"
  ) fails :bad_load
  expect read_run("50 ft, 12, cu, 6 A, 4 A") fails :second_load
}

test "the conductor has to be in the table" {
  expect read_run("50 ft, 12/2, cu, 6 A") fails :bad_size
  expect read_run("50 ft, 12, tin, 6 A") fails :bad_material
  expect read_run("50 ft, {each("10, cu", "12, al")}, 6 A") fails :not_in_table
}

test "half a run, or two on a line, is refused" {
  expect read_run(
    each("", "50 ft, 12, cu", "50 ft, 12, cu, 6 A, hall Run: 9 ft, 12, cu, 1 A")
  ) fails :wrong_fields
}

fn bad_run(fields: Str, reason: Str) -> Refusal {
  Refusal { text: "{names}Run: {fields}\n", line: "Run: {fields}", reason }
}

test "the report says what's wrong with a run" with scenarios {
  expect_refused([
    bad_run("40 ft, 14 AWG, copper", "a run is: length, size, material, load and an optional name"),
    bad_run("40 ft, 14/2, copper, 8 A", "the size must be like 12 AWG, 1/0 or 250 kcmil"),
    bad_run("40 ft, 14 AWG, tin, 8 A", "the material must be copper or aluminum"),
    bad_run("40 ft, 14 AWG, copper, 960 W", "the load must be like 6 A, with up to 3 decimals"),
    bad_run("40 ft, 14 AWG, aluminum, 8 A", "the table has no conductor of that size and material"),
  ])
}
