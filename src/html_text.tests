test from_page {
  "<style>p \{}</style><body>Run: 9 ft"    => "p \{}\nRun: 9 ft"
  "<tr><td>Run: <td><b>9</b>&nbsp;ft</tr>" => "\nRun: 9\u{a0}ft\n"
}
