// The words and colors for where an overlap stands.
import ../../src/overlap { Stage }

pub table label(stage: Stage) -> Str {
  :open          => "Nobody has asked"
  :you_asked     => "You asked to meet"
  :they_asked    => "They asked to meet"
  :you_declined  => "You declined"
  :they_declined => "They declined"
  :introduced    => "Ready to decide"
  :you_proposed  => "You proposed"
  :they_proposed => "Confirm their proposal"
  :joined        => "Joining forces"
  :separate      => "Continuing separately"
}

pub fn is_your_turn(stage: Stage) -> Bool { stage is :they_asked | :introduced | :they_proposed }

pub view StageBadge(stage: Stage) {
  <span
    class="badge"
    class.warning={is_your_turn(stage)}
    class.success={stage is :joined | :separate}
  >
    {label(stage)}
  </span>
}
