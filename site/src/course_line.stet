// The course, drawn as a line with a stop at each checkpoint.
import ../../share/course { Checkpoint, km_text, section_meters }

pub view CourseLine(course: [Checkpoint]) {
  <ol class="course" aria-label="Checkpoints">
    <li><b>"Start"</b></li>
    for i, checkpoint in course key i {
      <li>
        <b>{checkpoint.name}</b>
        <span class="muted">"at {km_text(checkpoint.km.units)}"</span>
        <small class="muted">"{km_text(section_meters(course, i))} section"</small>
      </li>
    }
  </ol>
}
