import ../../share/phase { Phase }

pub view PhaseBadge(phase: Phase) {
  <span
    class="badge"
    class.primary={phase is :entering}
    class.success={phase.is_under_way()}
    class.danger={phase is :called_off}
  >
    {phase.label}
  </span>
}
