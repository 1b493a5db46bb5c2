// Reads a printed report back, as the estimator or the workshop would.

pub data Printout {
  seats: Int,
  pew_count: Int,
  wheelchair_spaces: Int,
  rows: Int,
  spacing: Int,
  way_out: WayOut?,
  cut_off_seats: Int,
  cut_off_pews: List<Text>,
  sections: List<Section>,
  other_parts: Map<Text, Int>,
  pews: List<Pew>,
}

pub data WayOut { legroom: Int, one_aisle: Int, two_aisles: Int, seats_given_up: Int }

// A line of the workshop list. Its `length` is as it's fitted.
pub data Section { count: Int, seats: Int, made_length: Int, length: Int, supports: List<Int> }

pub data Pew {
  name: Text,
  x: Int,
  y: Int,
  length: Int,
  seats: Int,
  sections: List<Int>,
  supports: List<Int>,
}

pub fn Printout.new(report: Str) -> Printout {
  counts = lines_under("SEAT COUNT", report)
  [seats, pew_count, wheelchair_spaces] = numbers_in(counts[0]) else panic("no totals")
  [rows, spacing] = numbers_in(counts[1]) else panic("no spacing")

  var sections = List<Section>(), other_parts = Map<Text, Int>()
  for line in lines_under("WORKSHOP LIST", report)[1..] {
    if line.contains("section") {
      sections.push(read_section(line))
    } else {
      (count, some(part)) = line.trim().cut(' ') else panic("not a part")
      other_parts.get_or_insert(part.trim(), 0) += number(count)
    }
  }

  way_out = read_way_out(counts[2..])
  warning = counts[if way_out is none { 2 } else { 4 }..]
  Printout {
    seats,
    pew_count,
    wheelchair_spaces,
    rows,
    spacing,
    way_out,
    cut_off_seats: if warning.is_empty() { 0 } else { numbers_in(warning[0])[0] },
    cut_off_pews: if warning.is_empty() {
      []
    } else {
      warning[1..].join(" ").words().map(name => "{name}")
    },
    sections,
    other_parts,
    pews: lines_under("PEWS", report)[2..].map(read_pew),
  }
}

fn lines_under(heading: Str, report: Str) -> List<Str> {
  (_, some(rest)) = report.cut_text("\n{heading}\n") else panic("a heading is missing")
  rest.cut_text("\n\n").0.lines()
}

fn read_way_out(lines: [Str]) -> WayOut? {
  limits = try (try lines.first()).strip_prefix("Way out: ")
  [legroom, one_aisle, two_aisles] = numbers_in(limits) else panic("no limits")
  WayOut { legroom, one_aisle, two_aisles, seats_given_up: numbers_in(lines[1])[0] }
}

fn read_section(line: Str) -> Section {
  numbers = numbers_in(line.replace("-seat", " seat"))
  length_at = if line.contains("cut to") { 3 } else { 2 }
  Section {
    count: numbers[0],
    seats: numbers[1],
    made_length: numbers[2],
    length: numbers[length_at],
    supports: numbers[length_at + 1..],
  }
}

fn read_pew(line: Str) -> Pew {
  packed = line.replace(" + ", ",").replace(", ", ",")
  [name, x, y, length, seats, sections, supports] = packed.words().list() else panic("not a pew")
  Pew {
    name,
    x: number(x),
    y: number(y),
    length: number(length),
    seats: number(seats),
    sections: sections.split(',').map(number),
    supports: if supports == "-" { [] } else { supports.split(',').map(number) },
  }
}

fn number(word: Str) -> Int { word.to_int() else panic("not a number") }

fn numbers_in(line: Str) -> List<Int> {
  line.words().filter_map(word => word.trim_chars(",").to_int())
}
