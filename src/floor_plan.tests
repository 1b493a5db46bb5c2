import ./fixtures { block, hall, plain_job, random_room, round_pillar }
import ./shape { Shape }

// The drawing, without its heading and legend.
fn picture_of(plan: Plan, job: Job) -> Text {
  draw(plan, job).lines().filter(line => line.has('#') and not line.contains("wall")).join("\n")
}

fn plan_for(job: Job) -> Plan { plan.make(job) else panic("no pew fits") }

test "every pew and joint is drawn" (seed: u32) {
  job = plain_job(random_room(seed))
  finished = plan_for(job)
  drawing = draw(finished, job).replace(legend, "")
  expect drawing.count("[") == finished.pews.size
  expect drawing.count("]") == finished.pews.size
  expect drawing.count("|") == finished.pews.sum(pew => pew.sections.size - 1)
}

test "a post that's thinner than a character is still drawn" (x: u8, y: u8) {
  job = plain_job(hall(4000, 4000, [round_pillar(2000 + Int(x), 2000 + Int(y), 10, 0)]))
  expect picture_of(plan_for(job), job).has('O')
}

fn job_at(x: Int, y: Int) -> Job {
  outline = Shape.of_rect(Rect { left: x, right: x + 7000, front: y, back: y + 5000 })
  features = [
    block(:aisle, x + 2000, y, x + 3000, y + 5000),
    round_pillar(x + 5000, y + 2500, 300, 0),
  ]
  plain_job(Room { ..hall(1, 1, features), outline })
}

test "the drawing is the same wherever the survey has its origin" (x: i16, y: i16) {
  (home, moved) = (job_at(0, 0), job_at(x, y))
  expect draw(plan_for(moved), moved) == draw(plan_for(home), home)
}

test "a very wide room is drawn at a smaller scale" {
  job = plain_job(hall(80_000, 2000))
  expect picture_of(plan_for(job), job).lines().all(line => line.size == 150)
}

test "the back wall is drawn behind a shallow pew" {
  var job = plain_job(hall(4100, 2700))
  job.design.depth = 400
  job.room.legroom = 500
  expect picture_of(plan_for(job), job).lines().last() is some(wall) and not wall.has('=')
}

test "a post between two pews is drawn" {
  job = plain_job(hall(4900, 900, [round_pillar(each(2150..2350), 650, 50, 0)]))
  expect picture_of(plan_for(job), job).has('O')
}
