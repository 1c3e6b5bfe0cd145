// The badges that say where something stands.
import ../../src/records { Stage, Status }
import ./wording

pub view StageBadge(stage: Stage) {
  <span class="badge" class.primary={stage is :open} class.success={stage is :won}>
    {wording.stage(stage)}
  </span>
}

pub view StatusBadge(status: Status) {
  <span
    class="badge"
    class.warning={status is :requested}
    class.primary={status is :approved}
    class.success={status is :completed}
  >
    {wording.status(status)}
  </span>
}
