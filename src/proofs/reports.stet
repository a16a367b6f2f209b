// Why printed lines are read back one for one.
part of reports

spec fn as_lines(lines: [Text]) -> [u8] { lines.flat_map(line => line.bytes + ['\n']) }

proof fn lines_read_back(lines: [Text]) {
  require every line in lines { not line.has('\n') and not line.has('\r') }
  claim as_lines(lines).line_list() == lines.map(line => line.bytes)

  if lines.size > 0 {
    lines_read_back(lines[1..])
    flat_map_join([lines[0]], lines[1..], line => line.bytes + ['\n'])
    prove as_lines(lines) == lines[0].bytes + ['\n'] + as_lines(lines[1..])
  }
}
