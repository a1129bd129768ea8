// Why an email can't be read. `line` is none if the trouble isn't on any one line.
pub data Problem { reason: Text, line: Text? = none }
