// The experiments, and the way back to an untouched week.
import icons { Icon }
import ../clock
import ../desk/changes
import ../experiments

pub view Suggestions() {
  <section class="panel">
    <header>
      <h2>"Things to try"</h2>
      <button class="small" on.click={changes.start_over()}>
        <Icon name={icons.rotate_ccw}/>"Start over"
      </button>
    </header>
    <div>
      for experiment in experiments.all {
        <button
          class="plain experiment"
          aria-label={experiment.title}
          on.click={changes.run(experiment)}
        >
          <b>{experiment.title}</b>
          <small>{clock.stamp(experiment.minute)}</small>
          <span>{experiment.about}</span>
        </button>
      }
    </div>
  </section>
}
