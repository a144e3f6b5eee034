// What came of a trial: the customer's words, the chair's feelings, and the strain on its joints.
import icons { Icon }
import ./art/people { Avatar, Expression }
import ./art/stage { tint_for }
import ./care { OilButton, PolishButton }
import ./double_press
import ./game
import ./measured { Measured }
import ./rules/chair { Chair }
import ./rules/strain { Stress, creak_limit }
import ./rules/verdict { Trial, takes_to }
import ./words/phrases { joint_name }
import ./words/remarks { advice_after_fall, chairs_opinion, complaint }

const least_joints_listed = 4

// The customer holds their tongue until the trial `is_over`.
pub view VerdictCard(trial: Trial, number: Size, is_over: Bool) {
  live offer = trial.offer()
  live expression: Expression = if not is_over {
    :pleasant
  } else if @offer is none {
    :doubtful
  } else {
    :delighted
  }

  fn sell(click: PointerEvent) {
    double_press.note_press(click)
    game.sell(trial.chair.id, number)
  }

  <aside class="sheet verdict" aria-label="The verdict">
    <header>
      <Avatar customer={trial.customer} expression={@expression}/>
      <hgroup><h2>{trial.customer.name}</h2><p>"“{trial.customer.greeting}”"</p></hgroup>
    </header>
    <div class="speech" role="status">
      if is_over { <Speech trial={trial}/> } else { <p>"Let me just settle…"</p> }
    </div>
    if is_over {
      if @offer is some(crowns) {
        <button class="primary" on.click={sell(event)}>
          <span>"Sell {trial.chair.name} for " <span class="measure">"{crowns} crowns"</span></span>
        </button>
      }
      <div class="opinion">
        <Icon
          name={if takes_to(trial.chair, trial.customer) { icons.heart } else { icons.heart_crack }}
        />
        <p>{chairs_opinion(trial)}</p>
        <PolishButton chair={trial.chair}/>
      </div>
      if trial.sitting.tips() {
        <p class="remark">{advice_after_fall(trial.chair.frame)}</p>
      }
      if trial.sitting.instants.size > 1 { <Joints trial={trial}/> }
    }
  </aside>
}

view Speech(trial: Trial) {
  <p>
    <b>
      if trial.offer() is none {
        "Not this one, thank you."
      } else if trial.gripes.is_empty() {
        "Nothing bothered me at all. I'll take it!"
      } else {
        "I'll take it, though I must say:"
      }
    </b>
  </p>
  <ul class="gripes">
    for gripe in trial.gripes {
      <li class.serious={gripe.stops_sale}><Measured text={complaint(gripe, trial)}/></li>
    }
  </ul>
}

// The joints are listed by how strained they'd be with no oil, so that oiling one doesn't move it.
view Joints(trial: Trial) {
  live dry = Trial(Chair { ..trial.chair, oiled: [] }, trial.customer).sitting.peaks()
  live listed =
    min(max(@dry.count(stress => stress.strain > creak_limit), least_joints_listed), @dry.size)
  live peaks = trial.sitting.peaks()

  <hgroup>
    <h3>"Where the frame complains"</h3>
    <p>"A joint creaks above 100%. Oil takes 30% off its strain, for good."</p>
  </hgroup>
  <ul class="joints">
    for i, worst in @dry[..@listed] key i {
      stress =
        @peaks.first_where(peak => peak.joint == worst.joint) else panic("oil removed a joint")
      <JointRow chair={trial.chair} stress={stress}/>
    }
  </ul>
}

view JointRow(chair: Chair, stress: Stress) {
  <li data-tint={tint_for(stress.strain)?.name}>
    <span>{joint_name(chair.frame, stress.joint)}</span>
    <span class="gauge"><span style.width="{min(stress.strain, 200) / 2}%"></span></span>
    <b>"{stress.strain}%"</b>
    <OilButton chair={chair} joint={stress.joint}/>
  </li>
}
