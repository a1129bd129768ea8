import ./helpers/readers { circuit_with, read_text }

test "case, line endings and odd spaces don't matter" {
  expect read_text("\u{feff}CIRCUIT:12\r\n panel :\u{a0}LP-1 \r\n\trun: 50\u{a0}ft,  12, cu, 6 A")
    == circuit_with(1)
}
