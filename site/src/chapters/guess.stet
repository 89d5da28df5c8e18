// The chapter in which the reader predicts each link's motion, and then cranks to find out.
import icons { Icon }
import ../figure/controls { Controls }
import ../figure/dials { Dials }
import ../figure/sliders { Sliders }
import ../figure/stage { Stage }
import ../figure/state { bench }
import ../figure/verdict { Verdict }
import ../rules/lengths { Length, Lengths, Link, moving_links }
import ../rules/mechanism { Mechanism }
import ../rules/motion { Fate }
import ../rules/quiz { Phase, Quiz, puzzles }
import ./chapter { Section }

const starting_angle = 65.0

table next_step(phase: Phase) -> Str {
  :guessing => "Lock in my guess"
  :cranking => "Show the answer"
  :marked   => "Next linkage"
}

table Mark | opening: Str | icon: icons.Drawing {
  pending  | "You say"    | icons.circle_dashed
  right    | "Yes,"       | icons.circle_check
  wrong    | "No,"        | icons.circle_x
}

// No three of these lengths add up to less than a fourth, so the loop always closes.
fn random_length() -> Length { 45 + 5 * Random.below(18) }

fn deal(round: Int) -> Lengths {
  puzzles.get(round)
    else Lengths(random_length(), random_length(), random_length(), random_length())
}

pub view Guess() {
  var game = Quiz()
  live linkage = bench("guess", Mechanism(puzzles[0], starting_angle), starts_with_flywheel: true)
  live is_guessing = @game.phase == :guessing

  // The linkage that the reader cranks is the one that's marked.
  tested claim @game.locked is none or @game.locked == @linkage.lengths

  fn advance() {
    match @game.phase {
      :guessing => @game.lock_in(@linkage.lengths)
      :cranking => @game.mark()
      :marked => {
        @game.next_round()
        @linkage.stop_motor()
        @linkage.set_up(deal(@game.round()), starting_angle)
      }
    }
  }

  <Section chapter={:guess}>
    <div class="prose">
      <p>
        "Now call it before you crank it. For each moving link, will it spin, rock or jam? A link "
        "counts as spinning if it can get all the way round by any route, so push through any dead "
        "points that you meet. There are {puzzles.size} set puzzles, and random ones after that. You can "
        "stretch any of them before you commit."
      </p>
    </div>
    <div class="figure">
      <div>
        <Stage
          bench={@linkage}
          stretchy={Link.all.filter(_ => @is_guessing)}
          can_crank={not @is_guessing}
        />
        <Controls bench={@linkage} is_locked={@is_guessing}/>
      </div>
      <div class="panel">
        <Score game={@game}/>
        if @is_guessing {
          <Sliders bench={@linkage}/>
          <div class="guesses">
            for link in moving_links {
              <Picker
                link={link}
                chosen={@game.guesses.get(link)}
                on.pick={@game.guess(link, value)}
              />
            }
          </div>
        } else {
          <Dials swings={@linkage.rig.swings}/>
        }
        <div class="outcome" aria-live="polite">
          if not @is_guessing { <Marks game={@game}/> }
          if @game.phase == :cranking { <Advice lengths={@linkage.lengths}/> }
          if @game.phase == :marked { <Verdict lengths={@linkage.lengths}/> }
        </div>
        <button
          class="primary advance"
          disabled={@is_guessing and not @game.can_lock_in(@linkage.lengths)}
          // A double click would otherwise skip the step that its first click has just opened.
          on.click={if event.click_count < 2 { advance() }}
        >
          {next_step(@game.phase)}
        </button>
      </div>
    </div>
  </Section>
}

view Score(game: Quiz) {
  <div class="score">
    <b>"Linkage {game.round() + 1}"</b>
    if not game.marks.is_empty() {
      <span>"{game.score()} of {game.marks.size} right"</span>
    }
  </div>
}

view Picker(link: Link, chosen: Fate?, on.pick: Fate) {
  <div class="picker link-{link.name}" role="group" aria-label="Your guess for the {link.name}">
    <span>{link.title}</span>
    for fate in Fate.all {
      <button class="small" aria-pressed={chosen == fate} on.click={on.pick(fate)}>
        {fate.title}
      </button>
    }
  </div>
}

view Advice(lengths: Lengths) {
  <p>"The crank is free. Turn it until you're sure."</p>
  if lengths.slack() > 0 and motion.classify(lengths).is_borderline {
    <p>
      "The flywheel always leaves a change point the same way, so switch it off and try each way on."
    </p>
  }
}

view Marks(game: Quiz) {
  <ul class="marks">
    for link in moving_links {
      guess = game.guesses.get(link) else continue
      (mark, fate) = match game.answer(link) {
        none => (Mark.pending, guess)
        some(answer) => (if answer == guess { Mark.right } else { Mark.wrong }, answer)
      }
      <li class={mark.name}>
        <Icon name={mark.icon}/>
        <span>
          "{mark.opening} the " <b class="link-{link.name}">{link.name}</b> " {fate.name}."
        </span>
      </li>
    }
  </ul>
}
