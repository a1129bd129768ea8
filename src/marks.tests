test without_marks {
  "Hall (east)"                          => "Hall (east)"
  "(closed)"                             => ""
  "Hall (CLOSED) east (closed)"          => "Hall east"
  "((closed) café)(clo\u{ad}sed)(closed" => "( café)(closed"
  "( closed ) closed)"                   => "( closed ) closed)"
}
