// The world that the page shows, and all that can change it.
import shading { Vec2 }
import widgets/toasts
import ../draw/scene { Highlights }
import ../draw/spotlight { Spotlight }
import ../floor/clock { ticks_per_second }
import ../floor/fault { Fault, hide_fault }
import ../floor/lessons { Lesson }
import ../floor/plan { Station }
import ../floor/street { Demand }
import ../floor/stroke { Stroke }
import ../floor/touch { Thing }
import ../floor/world { Ends, World }
import ../rules/chain { trace }
import ../rules/kit { Piece }
import ../rules/story { Story, untold }
import ../study/study { Study }
import ./words { mistake_in_words }

const deepest_shade = 0.8

pub table Speed | label: Str | factor: F64 {
  stopped       | "Stop"     | 0.0
  normal        | "Run"      | 1.0
  fast          | "Fast"     | 4.0
}

// The page shows either the floor as it is, or what the study has found. The study runs under both.
pub table Mode | label: Str {
  now          | "Now"
  study        | "Time study"
}

pub var world = World.in_full_swing()
pub var study = Study(@world)
pub var mode = Mode.now
pub var speed = Speed.normal
pub var chosen: Thing? = none
pub var passed = Set<Lesson>()
pub var is_one_why_at_a_time = false
pub var fault: Fault? = none

// How far the learner has got, one why at a time.
var told = untold

// The chain is traced afresh whenever the world changes, so it's never out of date.
live chain = if @mode == :now and @chosen is some(:bench(station)) {
  some(trace(@world.factory, Int(station)))
} else {
  none
}

// This is all that the floor, the panel and the lessons get to see of the chain.
pub live story = @chain.map(traced => if @is_one_why_at_a_time {
  @told.fitted_to(traced)
} else {
  Story.whole(traced)
})

// The Shop's trail stays while a belt is touched, since that's how a learner acts on it.
pub live trail_start = if @chosen is some(:bench(station)) { station } else { Station.shop }
pub live trail = if @mode == :study { @study.trail(@world, @trail_start) } else { none }

var seconds_since_touch = 0.0
var shade = 0.0

// The part of a tick that's left over from the last frame. It starts away from zero, so that
// jitter in the frames' times doesn't make some run two ticks and others none.
var spare_ticks = 0.5

pub fn pass_time(seconds: F64) {
  @spare_ticks += seconds * @speed.factor * F64(ticks_per_second)
  while @spare_ticks >= 1.0 {
    @world.tick()
    @study.observe(@world)
    if edit @fault is some(hidden) { hidden.observe(@world) }
    @spare_ticks -= 1.0
  }

  // A link that has left the story is forgotten, so that it can't come back unasked.
  if @story is some(shown) { @told = shown }
  mark_lessons()
  @seconds_since_touch += seconds
  is_tracing = highlights().spotlight.has_links()
  @shade = (@shade + seconds * (if is_tracing { 2.0 } else { -1.0 })).clamp(0.0, deepest_shade)
}

fn mark_lessons() {
  for lesson in Lesson.all {
    if @passed.has(lesson) or not lesson.is_done(@world, @story?.chain(), @fault) { continue }
    _ = @passed.add(lesson)
    toasts.show("Lesson {Int(lesson) + 1} is done: {lesson.title}.", kind: :success)
  }
}

pub fn highlights() -> Highlights {
  spotlight = Spotlight { story: @story, age: F32(@seconds_since_touch), shade: F32(@shade) }
  Highlights { spotlight, chosen: @chosen, trail: @trail }
}

pub fn choose(thing: Thing?) {
  (@chosen, @told, @seconds_since_touch) = (thing, untold, 0.0)
}

pub fn set_one_why_at_a_time(is_ticked: Bool) {
  (@is_one_why_at_a_time, @told) = (is_ticked, untold)
}

pub fn ask_why() {
  if @chain is some(traced) { @told = @told.after_why(traced) }
}

pub fn set_paused(station: Station, is_paused: Bool) {
  @world.set_paused(station, is_paused)
  @study.notice_change(@world)
}

pub fn lay_belt(ends: Ends, path: [Vec2]) {
  @world.lay_belt(ends.from, ends.to, path)
  @study.notice_change(@world)
  choose(Thing.belt(ends))
}

pub fn finish_stroke(stroke: Stroke) {
  // A tap with an unsteady hand begins a stroke, but never leaves its bench.
  if stroke.target() == stroke.from { return choose(Thing.bench(stroke.from)) }
  drawn = stroke.finish(@world.factory) catch mistake {
    return toasts.show(mistake_in_words(stroke.from, mistake))
  }

  lay_belt(Ends { from: drawn.from, to: drawn.to }, drawn.path)
}

pub fn add_card(belt: Size) {
  @world.add_card(belt)
  @study.notice_change(@world)
}

pub fn remove_card(belt: Size) {
  report_scrap(@world.remove_card(belt))
  @study.notice_change(@world)
}

pub fn remove_belt(belt: Size) {
  report_scrap(@world.remove_belt(belt))
  @study.notice_change(@world)
  choose(none)
}

fn report_scrap(pieces: [Piece]) {
  part = pieces.first()?.part else return
  toasts.show("{pieces.size.with_noun(part.name, part.plural)} went for scrap.")
}

pub fn set_demand(demand: Demand) {
  @world.set_demand(demand)
  @study.notice_change(@world)
}

pub fn set_speed(wanted: Speed) { @speed = wanted }

pub fn set_mode(wanted: Mode) { @mode = wanted }

pub fn hide_a_fault() {
  @fault = hide_fault(edit @world, Random.below(1000))
    else return toasts.show("A fault wouldn't show. Call some riders, and get the floor selling.")
  @study.notice_change(@world)
  choose(none)
  toasts.show("Two minutes later, something is wrong…")
}

pub fn start_over() {
  (@world, @chosen, @fault) = (World(), none, none)
  @study = Study(@world)
}
