import ./fixtures { hall, plain_job, random_room, round_pillar }

// The drawing, without its heading and legend.
fn picture_of(plan: Plan, job: Job) -> Text {
  draw(plan, job).lines().filter(line => line.has('#') and not line.contains("wall")).join("\n")
}

fn plan_for(job: Job) -> Plan { plan.make(job) else panic("no pew fits") }

test "every pew and joint is drawn" (seed: u32) {
  job = plain_job(random_room(seed))
  finished = plan_for(job)
  drawing = draw(finished, job).replace(legend, "")
  expect drawing.count("[") == finished.pews.size
  expect drawing.count("]") == finished.pews.size
  expect drawing.count("|") == finished.pews.sum(pew => pew.sections.size - 1)
}

test "a post that's thinner than a character is still drawn" (x: u8, y: u8) {
  job = plain_job(hall(4000, 4000, [round_pillar(2000 + Int(x), 2000 + Int(y), 10, 0)]))
  expect picture_of(plan_for(job), job).has('O')
}

test "a very wide room is drawn at a smaller scale" {
  job = plain_job(hall(80_000, 2000))
  expect picture_of(plan_for(job), job).lines().all(line => line.size == 150)
}
