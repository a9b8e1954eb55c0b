// How far a round has got.
import ../../src/rounds { Phase }

pub view PhaseBadge(phase: Phase) {
  match phase {
    :copying => <span class="badge warning">"Copying"</span>
    :guessing => <span class="badge hue-1">"Tracing the tree"</span>
    :revealed => <span class="badge">"Revealed"</span>
    :called_off => <span class="badge danger">"Called off"</span>
  }
}
