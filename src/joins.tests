fn passed_on(file: [u8], chunk_size: Int) -> List<u8> {
  var chunks = file.chunks(chunk_size), escaper = Escaper.new(), out = List<u8>()
  while escaper.next(() => copy try chunks.next()) is some(lines) { out.extend(lines) }
  out
}

type ChunkSize = Int where 1 <= it <= 100

test "a file with no join is passed on as it is" (lines: List<List<u8>>, chunk_size: ChunkSize) {
  file = concat(["From al@x Mon Jan  4 15:00:00 2027\n", lines.join("\nFrom ")])
  if joined_line(file) is none { expect passed_on(file, chunk_size) == file }
}

test "only a joined line that begins with From is escaped, in chunks of any size" {
  separator = "From al@x Mon Jan  4 15:00:00 2027"
  start = "{separator}\nThanks{separator}\n"
  joined = each("From Al{separator}", "From From MonJan1 0:0:0 0000") + each("", "\n", "\r\nHi")
  expect passed_on(start + joined, each(1..=130)).utf8_lossy() == "{start}>{joined}"
}
