// Keeps the prediction form on one course at a time, and moves it when the organizer changes that.
import browser
import editing { Draft }
import ../../share/course { Checkpoint, km_text, section_span }
import ../../src/entering { Plan }

// A plan as the server has it, and the course that it's for, with a checkpoint for each section.
pub type CoursePlan { pub readonly plan: Plan, pub readonly course: List<Checkpoint> }

// The distances are the plan's. `named` only gives their names, since it's from another query.
pub fn CoursePlan.new(plan: Plan, named: [Checkpoint]) -> CoursePlan {
  course = plan.sections.map(section => Checkpoint {
    name: named.first_where(it => it.km == section.ends_at)?.name
      else km_text(section.ends_at.units),
    km: section.ends_at,
  })

  CoursePlan { plan, course }
}

fn CoursePlan.spans(self) -> List<(Int, Int)> {
  List.filled_by(@course.size, i => section_span(@course, i))
}

// This draws nothing. It brings a form's `in_force` and `draft` up to date with the server's
// `course` and `plan`, and changes them together, so that they always have the same sections.
pub view CourseFollower(
  course: [Checkpoint],
  plan: Plan,
  form_id: Str,
  edit in_force: CoursePlan,
  edit draft: Draft<Plan>,
  on.move,
) {
  task follow_server {
    restart on course, plan

    // These come from two queries, so this waits while one is ahead of the other.
    latest = CoursePlan(plan, course)
    if latest.course != course { return }
    if latest.spans() == @in_force.spans() { @in_force = latest } else { await move_to(latest) }
  }

  // Left to itself, the form would stop the next press to ask about the sections that have changed.
  // So it's reset once it has heard of the new ones, and then gets its entries back.
  fn move_to(new: CoursePlan) {
    (typed, old_spans) = (copy @draft, @in_force.spans())
    @in_force = new
    @draft.set(new.plan)
    await next_draw()
    await document.get_element_by_id(form_id)?.as<HTMLFormElement>()?.reset()
    await next_draw()

    @draft.wave_id.set(typed.wave_id.value())
    for i, span in new.spans() {
      if old_spans.find(span) is some(was) {
        editing.enter(edit @draft.sections[i].time, typed.sections[was].time.text())
      }
    }

    await on.move()
  }
}
