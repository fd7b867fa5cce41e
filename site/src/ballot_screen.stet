// A member's ballot.
import calls
import icons { Icon }
import widgets/toasts
import ../../src/amendments { Listed }
import ../../src/ballots
import ../../src/budgets
import ../../src/remarks
import ../../src/rows { Answer }
import ./amendment_card { AddsTo, AmendmentCard, Contest }
import ./budget_frame { BudgetFrame }
import ./discussion { Discussion }
import ./layout { Shell }

// The answers that haven't been cast yet, by budget and amendment. They last while the member looks
// at other screens, but aren't stored on the device, since a household may share one.
var pencilled = Map<(Text, Int), Bool>()

view BallotScreen(id: Text) at "/budgets/{id}/ballot" in Shell {
  live overview = await Server.budgets.overview(id)
  live listed = await Server.amendments.list(id)
  live cast = await Server.ballots.mine(id)
  live all_remarks = await Server.remarks.list(id)

  <BudgetFrame overview={@overview}>
    if @overview.allowed.has(:vote) {
      <BallotForm budget_id={id} listed={@listed} cast={@cast}>
        view discussion(amendment) {
          <Discussion
            overview={@overview}
            amendment={amendment}
            remarks={@all_remarks}
            is_read_only={true}
          />
        }
      </BallotForm>
    } else if not @cast.is_empty() {
      <CastBallot listed={@listed} cast={@cast}/>
    } else if @overview.phase is :drafting | :proposing {
      <p class="empty">"Voting hasn't opened yet."</p>
    } else {
      <p class="empty">"You didn't cast a ballot on this budget."</p>
    }
  </BudgetFrame>
}

view CastBallot(listed: List<Listed>, cast: List<Answer>) {
  <p class="privacy muted"><Icon name={icons.eye_off}/>"Only you can see your answers."</p>
  <ol class="cards">
    for amendment in listed {
      answer = cast.first_where(it => it.number == amendment.number) else continue
      <AmendmentCard amendment={amendment}>
        view side() {
          <span class="badge own-answer" class.primary={answer.is_yes}>
            if answer.is_yes { "You said yes" } else { "You said no" }
          </span>
        }
      </AmendmentCard>
    }
  </ol>
}

view BallotForm(
  budget_id: Text,
  listed: List<Listed>,
  cast: List<Answer>,
  discussion: view(Listed),
) {
  live decision = calls.deciding_on(cast)
  live answers = listed.filter_map(amendment => answer_to(budget_id, amendment.number, cast))
  live blanks = listed.filter(amendment => not @answers.any(it => it.number == amendment.number))
  live is_saved = @answers == cast and not cast.is_empty()
  var was_stopped = false

  fn send() {
    if @blanks.first() is some(blank) {
      @was_stopped = true
      Window.focus("amendment-{blank.number}")
      return
    }

    await Server.ballots.cast(budget_id, @decision.seen, @answers)
    @pencilled.retain((key, _) => key.0 != budget_id)
    toasts.show("Thank you. Your ballot has been cast.", kind: :success)
  }

  <p class="privacy muted">
    <Icon name={icons.eye_off}/>
    "Only you can see your answers. Not even the treasurer can, and there are no totals until voting closes."
  </p>
  if listed.any(it => not it.alternatives.is_empty()) {
    <p class="alert about-alternatives">
      "Some of these are alternatives to each other. You may say yes to several. Of those that pass, the best supported one that can be paid for shuts out its alternatives."
    </p>
  }
  <form class="ballot" data-never-store="" on.submit={await send()}>
    <ol class="cards">
      for amendment in listed {
        is_yes = @answers.first_where(it => it.number == amendment.number)?.is_yes
        is_missed = @was_stopped and is_yes is none
        <AmendmentCard amendment={amendment} class.missed={is_missed}>
          view side() {
            <YesOrNo
              number={amendment.number}
              is_yes={is_yes}
              on.answer={@pencilled[(budget_id, amendment.number)] = value}
            />
          }
          <AddsTo amendment={amendment} others={listed}/>
          <Contest amendment={amendment} others={listed}/>
          discussion(amendment)
          if is_missed {
            <p class="danger" role="alert">"Say yes or no to this one."</p>
          }
        </AmendmentCard>
      }
    </ol>
    <div class="casting card">
      <p role="status" class.success={@is_saved}>
        if @is_saved {
          <Icon name={icons.circle_check}/>
          "Your ballot is in. You can change it until voting closes."
        } else if cast.is_empty() {
          "You've answered {@answers.size} of {listed.size}. Your ballot isn't cast yet."
        } else {
          "Your changes aren't cast yet."
        }
      </p>
      if not @is_saved {
        <button class="primary">
          if cast.is_empty() { "Cast my ballot" } else { "Cast my changes" }
        </button>
      }
    </div>
  </form>
}

fn answer_to(budget_id: Str, number: Int, cast: [Answer]) -> Answer? {
  if @pencilled.get((budget_id, number)) is some(is_yes) { return Answer { number, is_yes } }
  cast.first_where(answer => answer.number == number)
}

view YesOrNo(number: Int, is_yes: Bool?, on.answer: Bool) {
  <div class="yes-or-no" role="radiogroup" aria-label="Amendment {number}">
    for choice in [true, false] key choice {
      word = if choice { "Yes" } else { "No" }
      <label>
        <input
          type="radio"
          name="answer-{number}"
          aria-label="{word} to amendment {number}"
          checked={is_yes == choice}
          on.change={on.answer(choice)}
        />
        {word}
      </label>
    }
  </div>
}
