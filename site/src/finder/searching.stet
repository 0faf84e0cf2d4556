// Runs a search of the map, and keeps what it found for as long as that's still the answer.
import worker
import ../planner
import ../rules/fit { Ceiling }
import ../rules/off_aim { AimError }
import ../rules/oval { Lander }
import ../rules/placement { Placement }
import ../rules/sweep { Brief, Progress, advance, start }
import ../sites/figures { Site }
import ../world/region { Science }

data Question {
  region: Int,
  lander: Lander,
  ticked: List<Science>,
  error: AimError,
  ceiling: Ceiling,
}

data Search { question: Question, progress: Progress }

live question = Question {
  region: planner.region.number,
  lander: planner.placement.lander,
  ticked: Science.all.filter(science => planner.is_wanted(science)),
  error: planner.aim_error,
  ceiling: planner.ceiling,
}

var search: Search? = none

pub live has_targets = not @question.ticked.is_empty()

pub live progress = if @search is some(last) and last.question == @question {
  some(last.progress)
} else {
  none
}

pub live is_under_way = @progress is some(:under_way(_))

pub data Candidate { key name: Text, site: Site }

pub const safest_name = "Safest"
const letters: List<Text> = ["A", "B", "C", "D", "E"]

live found: List<(Text, Placement)> = match @progress {
  some(:done(:found(ranked, safest))) => List.filled_by(
    ranked.size,
    at => (letters[at], ranked[at].placement),
  ) + [(Text(safest_name), safest.placement)]
  else => []
}

live assessed = planner.assess(@found.map(((_, placement)) => placement))

pub live candidates =
  @found.map(((name, placement)) => Candidate { name, site: @assessed.site_at(placement) })

pub fn begin() {
  if @has_targets and not @is_under_way { run(@question) }
}

pub fn begin_at(ceiling: Ceiling) {
  planner.set_ceiling(ceiling)
  begin()
}

pub fn cancel() {
  run.stop()
  @search = none
}

task drop_old_search {
  restart on @question

  if @search?.question != @question { cancel() }
}

const patience = 2s
const rows_per_report = 40
const turn_on_this_thread = 5ms

action run(asked: Question) {
  restart if running

  @search = Search { question: asked, progress: :under_way(0) }
  brief = Brief {
    terrain: planner.region.terrain,
    corridor: planner.region.corridor,
    ticked: planner.region.targets
      .filter(it => asked.ticked.has(it.science))
      .map(it => it.distances),
    lander: asked.lander,
    error: asked.error,
    ceiling: asked.ceiling,
  }

  // A worker has to be fetched. Once the connection has dropped, that may fail, or never end.
  await race(() => await search_in_a_worker(asked, brief), () => await wait_for_a_stall())
  if @is_under_way { await search_on_this_thread(asked, brief) }
}

fn search_in_a_worker(asked: Question, brief: Brief) {
  var helper = await worker.keep(() => start(brief)) else return
  while @is_under_way {
    latest = await helper.run((edit sweep) => advance(edit sweep, rows_per_report))
    @search = Search { question: asked, progress: latest }
  }
}

fn wait_for_a_stall() {
  loop {
    before = copy @progress
    await sleep(patience)
    if @progress == before { return }
  }
}

// The turns are short, to leave most of each frame for dragging.
fn search_on_this_thread(asked: Question, brief: Brief) {
  var sweep = start(brief)
  while @is_under_way {
    began = Clock.monotonic()
    while @is_under_way and Clock.monotonic() - began < turn_on_this_thread {
      @search = Search { question: asked, progress: advance(edit sweep, 1) }
    }

    await sleep(1ms)
  }
}
