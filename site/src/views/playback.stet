// The controls below the test ride and the morph.
import icons { Icon }
import ../state/trial

pub view Playback() {
  live percent = (100.0 * trial.seconds / trial.duration).round().to_int_clamped(0, 100)

  <div class="caption playback">
    <button class="ghost small" on.click={trial.replay()}>
      <Icon name={icons.rotate_ccw}/>"Replay"
    </button>
    <input
      type="range"
      aria-label="Time"
      min="0"
      max="100"
      value={@percent}
      on.input={trial.seek(F64(value) / 100.0)}
    />
  </div>
}
