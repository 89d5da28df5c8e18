// The last chapter, in which the reader tunes a wiper for each of three vehicles.
import icons { Icon }
import widgets/tabs
import ../figure/controls { Controls, RunButton }
import ../figure/shading { Shading }
import ../figure/sliders { Sliders }
import ../figure/stage { Stage }
import ../figure/state { bench }
import ../figure/windshield { Windshield }
import ../rules/lengths { Lengths, moving_links }
import ../rules/mechanism { Mechanism }
import ../rules/motion
import ../rules/wiper { Job }
import ./chapter { Section }

const starting_angle = 70.0

pub view Tuning() {
  var job = Job.tractor
  var wants_hint = false
  live linkage = bench("tuning", Mechanism(Job.tractor.start, starting_angle))

  // The designs for the jobs that the reader has left for now.
  var shelved = Map<Job, Lengths>()

  fn design_for(wanted: Job) -> Lengths {
    if wanted == @job { @linkage.lengths } else { @shelved.get(wanted) else wanted.start }
  }

  fn is_done(wanted: Job) -> Bool { wiper.is_accepted(wanted, design_for(wanted)) }

  fn choose(next: Job) {
    if next == @job { return }
    @shelved[@job] = @linkage.lengths
    @linkage.set_up(design_for(next), starting_angle)
    @job = next
    @wants_hint = false
  }

  <Section chapter={:tuning}>
    <div class="prose">
      <p>
        "Under the hood of most cars is a crank-rocker. A motor spins the "
        <b class="link-input">"input"</b>
        ", and the wiper is bolted to the shaft of the " <b class="link-output">"output"</b>
        ". The bodywork fixes the "
        <b class="link-ground">"ground"</b>
        ", and the other three lengths are "
        "yours. Fill the dashed outline without stalling the motor or straying into the red."
      </p>
      <p>
        "Mind the time ratio too. The tractor pushes mud slowly and returns quickly, while the van "
        "and the car should take about as long each way."
      </p>
    </div>
    <div class="figure paired">
      <div class="picture">
        <tabs.Tabs
          id="jobs"
          aria-label="Vehicle"
          items={Job.all}
          selected={@job}
          on.select={choose(value)}
        >
          view label(each) {
            "{each.title}, {each.sweep.to_fixed(0)}°"
            if is_done(each) {
              <Icon class="done" name={icons.check}/> <span class="sr-only">" (done)"</span>
            }
          }
        </tabs.Tabs>
        <tabs.Panel id="jobs"><Windshield bench={@linkage} wanted_sweep={@job.sweep}/></tabs.Panel>
        <div class="nearby">
          <RunButton bench={@linkage} disabled={not @linkage.mechanism.can_move()}/>
        </div>
      </div>
      <div class="machine">
        <Stage bench={@linkage} stretchy={moving_links}>
          view behind(pose, view_from) { <Shading lengths={pose.lengths} view_from={view_from}/> }
        </Stage>
        <Controls bench={@linkage}/>
      </div>
      <div class="panel">
        <div>
          <h4>"Your design"</h4>
          <Sliders bench={@linkage} links={moving_links}/>
        </div>
        <Checklist job={@job} lengths={@linkage.lengths}/>
        <div class="advice" aria-live="polite">
          if Job.all.all(each => is_done(each)) {
            <h3>"Three clear windshields"</h3>
            <p>"Every vehicle passes. You've done a machine designer's job, with four lengths."</p>
          } else if Job.all.first_where(each => not is_done(each)) is some(next) and is_done(@job) {
            <h3>"That's a wiper"</h3>
            <button class="small" on.click={choose(next)}>"On to the {next.name}"</button>
          } else {
            <Help
              wants_hint={edit @wants_hint}
              job={@job}
              lengths={@linkage.lengths}
              on.solve={@linkage.resize(value)}
            />
          }
        </div>
      </div>
    </div>
    <div class="prose">
      <p>
        "The wider the sweep, the fewer designs are left, and at 100° there would be none. That's why "
        "a wiper that has to reach further needs another pair of links, or gears. But a great many "
        "machines never ask for more: a bicycle's suspension, an excavator's bucket, a pair of locking "
        "pliers. Count the pins on the next one that you see."
      </p>
    </div>
  </Section>
}

view Checklist(job: Job, lengths: Lengths) {
  performance = wiper.measure(lengths)

  <div>
    <h4>"The brief"</h4>
    <ul class="brief">
      <Check is_met={performance is not none} found={motion.classify(lengths).title}>
        "A crank-rocker"
      </Check>
      <Check is_met={performance?.covers(job) else false} found={in_degrees(performance?.sweep)}>
        "Sweeps {job.sweep.to_fixed(0)}°, within 1°"
      </Check>
      <Check
        is_met={performance?.pushes_well() else false}
        found={in_degrees(performance?.worst_angle)}
      >
        "Elbow 40° or more from in line"
      </Check>
      <Check
        is_met={performance?.keeps_time(job) else false}
        found={performance?.time_ratio.to_fixed(2) else "–"}
      >
        "Time ratio {wanted_ratios(job)}"
      </Check>
    </ul>
  </div>
}

fn wanted_ratios(job: Job) -> Text {
  most = job.most_ratio.to_fixed(2)
  if job.least_ratio is some(least) { "{least.to_fixed(2)} to {most}" } else { "{most} or less" }
}

fn in_degrees(angle: F64?) -> Text {
  if angle is some(degrees) { "{degrees.to_fixed(1)}°" } else { "–" }
}

view Check(is_met: Bool, found: Str, children: view()) {
  <li class.met={is_met}>
    <Icon name={if is_met { icons.circle_check } else { icons.circle_x }}/>
    <span class="sr-only">
      if is_met { "Met: " } else { "Not met: " }
    </span>
    <span>children()</span>
    <b>{found}</b>
  </li>
}

view Help(job: Job, lengths: Lengths, edit wants_hint: Bool, on.solve: Lengths) {
  <h4>"Stuck?"</h4>
  if @wants_hint and wiper.hint(job, lengths) is some(hint) {
    <p class="hint">
      "Try a {if hint.is_too_short { "longer" } else { "shorter" }} "
      <b class="link-{hint.link.name}">{hint.link.name}</b> "."
    </p>
  } else {
    <p>
      "The input and the output set the sweep. The coupler balances the force and sets the time ratio."
    </p>
  }
  <button
    class="small"
    on.click={
      if not @wants_hint {
        @wants_hint = true
      } else if event.click_count < 2 {
        on.solve(wiper.nearest_design(job, lengths))
      }
    }
  >
    if @wants_hint { "Show me a design" } else { "Give me hints" }
  </button>
}
