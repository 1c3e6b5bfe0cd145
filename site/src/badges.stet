// The badges that say where something stands.
import ../../src/records { Stage }
import ./wording

pub view StageBadge(stage: Stage) {
  <span class="badge" class.primary={stage is :open} class.success={stage is :won}>
    {wording.stage(stage)}
  </span>
}
