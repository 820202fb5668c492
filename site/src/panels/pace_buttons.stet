// Pause, play and fast forward.
import icons { Icon }
import ../session { Pace }

pub view PaceButtons() {
  <div class="pace plate" role="group" aria-label="Pace">
    for pace in Pace.all {
      <button
        class="ghost icon"
        aria-label={pace.label}
        data-tip={pace.label}
        aria-pressed={session.pace == pace}
        on.click={session.set_pace(pace)}
      >
        match pace {
          :paused => <Icon name={icons.pause}/>
          :normal => <Icon name={icons.play}/>
          :fast => <Icon name={icons.fast_forward}/>
        }
      </button>
    }
  </div>
}
