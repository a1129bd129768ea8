import ./circuit_names { CircuitName }

fn entry(panel: Str, circuit: Str, hour: u8) -> Entry? {
  Entry { circuit: CircuitName { panel, circuit }.key(), sent: Moment.epoch() + 1h * hour }
}

test "the email that was sent last is used, wherever it is in the file" {
  expect decide([entry("A", "1", 1), entry("A", "1", 3), entry("A", "1", 2)])
    == [:superseded(1), :used, :superseded(1)]
}

test "of two that were sent together, the one saved last is used" {
  expect decide([entry("A", "1", 1), entry("A", "1", 1)]) == [:superseded(1), :used]
}

test "a circuit is known by its panel and its name, in any case" {
  expect decide([
    entry("LP", "1a", 1),
    entry("LP", "2", 2),
    entry("K", "1a", 3),
    entry("lp", "1A", 4),
  ]) == [:superseded(3), :used, :used, :used]
}

test "an unreadable email replaces nothing" {
  expect decide([entry("A", "1", 1), none]) == [:used, :unreadable]
  expect decide([]).is_empty()
}
