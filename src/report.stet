// Writes a plan out for the estimator and the workshop.
import unicode
import ./floor_plan
import ./job { Job }
import ./plan { Plan }
import ./rows
import ./workshop { Batch }

pub fn write(plan: Plan, job: Job) -> Text {
  [
    floor_plan.draw(plan, job),
    seat_count(plan, job),
    workshop_list(plan, job),
    pew_list(plan),
  ].join("\n")
}

fn seat_count(plan: Plan, job: Job) -> Text {
  spaces = job.room.features.count(feature => feature.kind == :wheelchair_space)
  (seats, pews) = (plan.seats().with_noun("seat"), plan.pews.size.with_noun("pew"))
  """
    SEAT COUNT
    {seats} in {pews}, and {spaces.with_noun("wheelchair space")}
    {plan.rows().size.with_noun("row")} at a spacing of {plan.grid.spacing} mm
    {way_out(plan, job)}{access_warning(plan, job)}
    """
}

fn way_out(plan: Plan, job: Job) -> Text {
  entry = plan.entry else return ""
  (to_one, between_two) = (entry.one_aisle.with_noun("seat"), entry.two_aisles.with_commas())
  limits = "at most {to_one} to one aisle or {between_two} between two"
  """
    Way out: {job.legroom_under(entry)} mm legroom, {limits}
    {plan.seats_given_up.with_noun("seat")} given up for the way out

    """
}

// Only the estimator can tell whether people can get around what's in the way.
fn access_warning(plan: Plan, job: Job) -> Text {
  room = job.room_under(plan.entry)
  var names = List<Text>(), seats = 0
  for row_index, row in plan.rows() {
    for index, pew in row {
      if rows.has_path_to_aisle(room, pew.footprint) { continue }
      names.push(pew_name(row_index, index))
      seats += pew.seats
    }
  }

  if names.is_empty() { return "" }

  var warning =
    "Check the way in to {seats.with_noun("seat")}. These pews have no straight path to an aisle:\n"
  for line in names.chunks(12) { warning.add("  {line.join("  ")}\n") }
  warning
}

fn workshop_list(plan: Plan, job: Job) -> Text {
  parts = workshop.parts_for(plan.pews, job)
  var lines: List<List<Text>> = [["Make", "Part"]]
  for length in reverse parts.sections.keys().sorted() {
    batch = parts.sections[length]
    lines.push(["{batch.count}", describe_section(length, batch, job)])
  }

  if parts.supports > 0 { lines.push(["{parts.supports}", "support"]) }
  for side in ["left", "right"] { lines.push(["{parts.pairs_of_ends}", "{side} end"]) }

  "WORKSHOP LIST\n" + unicode.format_table(lines, [:right])
}

fn describe_section(length: Int, batch: Batch, job: Job) -> Text {
  var text = "{length / job.design.seat_width}-seat section, {batch.made_length} mm long"
  if batch.made_length > length { text.add(", cut to {length} on site") }
  if not batch.supports.is_empty() { text.add(", supported at {joined(batch.supports, ", ")}") }
  text
}

fn pew_list(plan: Plan) -> Text {
  var lines: List<List<Text>> = [["Pew", "x", "y", "Length", "Seats", "Sections", "Supports at"]]
  for row_index, row in plan.rows() {
    for index, pew in row {
      lines.push([
        pew_name(row_index, index),
        "{pew.footprint.left}",
        "{pew.footprint.front}",
        "{pew.footprint.width()}",
        "{pew.seats}",
        joined(pew.sections, " + "),
        if pew.supports.is_empty() { "-" } else { joined(pew.supports, ", ") },
      ])
    }
  }

  """
    PEWS
    x and y are the front left corner. Supports are measured from inside the left end.
    {unicode.format_table(lines, [:right; 5])}
    """
}

// Pew 3.2 is the second from the left in the third row.
fn pew_name(row_index: Int, index: Int) -> Text { "{row_index + 1}.{index + 1}" }

fn joined(numbers: [Int], separator: Str) -> Text {
  numbers.map(number => "{number}").join(separator)
}
