// The lessons, one at a time.
import widgets/tabs
import ../floor/lessons { Lesson, moral }
import ./state

pub view LessonCard() {
  var lesson = Lesson.shortage
  live is_passed = state.passed.has(@lesson)

  <section class="lessons" aria-label="Lessons">
    <tabs.Tabs
      id="lessons"
      aria-label="Lessons"
      items={Lesson.all}
      selected={@lesson}
      on.select={@lesson = value}
    >
      view label(item) {
        "{Int(item) + 1}{if state.passed.has(item) { " ✓" } else { "" }}"
      }
    </tabs.Tabs>
    <tabs.Panel id="lessons">
      <h3>{@lesson.title}</h3>
      if @is_passed { <p class="moral">{moral(@lesson)}</p> } else { <Task lesson={@lesson}/> }
      if @lesson == :fault {
        <button class="small" on.click={state.hide_a_fault()}>"Hide a fault"</button>
      }
    </tabs.Panel>
  </section>
}

view Task(lesson: Lesson) {
  live progress = lesson.progress(state.world, state.fault)

  <p>{lesson.task()}</p>
  if @progress is some(words) { <p class="muted">{words}</p> }
}
