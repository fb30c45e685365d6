// Explains the race to a newcomer, with an example that's scored as a real run would be.
import icons { Icon }
import ../../share/clock { Seconds, clock_text }
import ../../share/course { Checkpoint }
import ../../share/scoring
import ./pace_chart { PaceChart }
import ./sign_in { SignInForm }

const example_course: List<Checkpoint> = [
  Checkpoint { name: "10 km", km: 10 },
  Checkpoint { name: "20 km", km: 20 },
  Checkpoint { name: "30 km", km: 30 },
  Checkpoint { name: "Finish", km: 42.195 },
]

const example_prediction: List<Seconds> = [3900, 3960, 4080, 5160]
const example_times: List<Seconds?> = [3780, 7680, 11_820, 17_100]

// This is what a visitor sees, whichever address they came to.
pub view Welcome() {
  <main class="flow">
    <div class="hero">
      <div class="pitch">
        <p class="name"><Icon name={icons.timer_off}/>"Predict Your Own Marathon"</p>
        <h1>"The marathon that its slowest runner could win."</h1>
        <p>"No watches. No sprint finish. The prize goes to whoever knows their own pace best."</p>
      </div>
      <SignInForm/>
    </div>
    <HowItWorks/>
  </main>
}

pub view HowItWorks() {
  live run = scoring.stretches(example_prediction, example_times)

  <section aria-label="How it works">
    <h2>"How it works"</h2>
    <div class="columns">
      <ol class="steps">
        <li>
          <b>"Seal your prediction."</b>
          "Give a time for each section. Nobody else sees it until the start, and then it can't change."
        </li>
        <li>
          <b>"Run without a watch."</b>
          "Timekeepers note when you pass each checkpoint. If they miss you, two sections count as one."
        </li>
        <li>
          <b>"The smallest total error wins."</b>
          "Every second that you're off counts, whether it's fast or slow, so you can't make it up later."
        </li>
      </ol>
      <div class="card stack wide example">
        <p>
          "This runner finished in exactly the {clock_text(example_prediction.sum())} that they predicted. But they set off too fast and faded, so their total error is "
          <b>{clock_text(scoring.total_error(@run))}</b>
          "."
        </p>
        <PaceChart
          course={example_course}
          predicted={example_prediction.map(seconds => some(seconds))}
          run={@run}
        />
      </div>
    </div>
  </section>
}
