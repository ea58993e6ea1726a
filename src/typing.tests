// What becomes of a student's typing when his prompt, his speech or his screen changes. Stet's
// pages keep and quote unsent text unasked, which would show him the speech.
import test_tabs { BrowserTab, css }
import server/scenarios { becomes_true, wait }
import ../share/prompts { Prompt }
import ../share/script { SpeechText }
import ./main { with_server }
import ./rehearsal { Conditions }
import ./run_through { Turn }
import ./tabs { open_rehearsal, practice_link, run_button }
import ./troupe { Stage, lady, staged }

with scenarios, test_tabs

fn expect_no_help(tab: BrowserTab) {
  expect tab.value("Your speech") == "" and not tab.screen().contains("must be thy lady")
}

type Meanwhile = new_cue | other_tab

test "what was typed from the full text and left isn't shown at No prompt, or in a run" {
  with_server(() => {
    stage = staged()
    tab = open_rehearsal(stage)
    tab.type("Your speech", lady)
    tab.click("My lines")
    match each(Meanwhile.all) {
      :new_cue => stage.rewrite(2, "Tarry, rash wanton: am not I thy king?")
      :other_tab => open_rehearsal(stage).click("No prompt")
    }

    if each(false, true) { tab.back() } else { tab.click(practice_link(2)) }
    wait(2s)
    tab.click("No prompt")
    expect tab.texts(css("[aria-pressed=true]")) == ["No prompt"]
    expect_no_help(tab)

    tab.click("My lines")
    tab.click(run_button(2))
    expect tab.is_visible("1 of 2")
    expect_no_help(tab)
  })
}

test "an attempt that his own choice of prompt overtakes is refused, and isn't quoted" {
  with_server(() => {
    stage = staged()
    tab = open_rehearsal(stage)
    tab.set_network(each(:late_request(5s), :late_reply(5s), :offline))
    tab.click("No prompt")
    tab.type("Your speech", lady)
    tab.press_in("Your speech", "enter")
    wait(3s)
    tab.set_network(:ok)
    expect becomes_true(30s, () => tab.screen().contains("so that try doesn't count"))
    wait(10s)

    effort = stage.report().speeches[3].efforts[0]
    expect effort.standing == :learning(:off_book) and effort.misses == 0
    expect tab.texts(css("[aria-pressed=true]")) == ["No prompt"]
    expect_no_help(tab)
    expect not tab.screen().contains("another screen")
  })
}

// ## In any order

type Step =
  | check
  | check_in_outage
  | choose(Prompt)
  | choose_slowly(Prompt, checks: Bool)
  | choose_elsewhere(Prompt)
  | new_cue
  | new_words
  | leave
  | practice
  | run_from_here
  | run_elsewhere
  | answer_elsewhere
  | back
  | reload

type Steps = List<Step> where it.size <= 10

// What a screen is taking an attempt at.
type Try = practice(Conditions) | run(Turn?)

// Ann never types the same thing twice, so `typed` says which try each text was for.
data Sitting {
  stage: Stage,
  tab: BrowserTab,
  typed: Map<Text, Try> = Map(),
  edits: Int = 0,
  earlier_screens: Int = 0,
}

fn Sitting.current_try(self) -> Try {
  ann = @stage.troupe.ann
  if @tab.address().starts_with("/run/") { return :run(@stage.cue_card(ann)?.turn) }
  :practice(@stage.card(ann, 3).conditions)
}

fn Sitting.type_for(edit self, attempt: Try) {
  text = "Try {@typed.size}."
  @tab.type("Your speech", text)
  @typed[text] = attempt
}

fn Sitting.click_if_able(edit self, target: Str) {
  address = @tab.address()
  if @tab.is_visible(target) and @tab.is_enabled(target) { @tab.click(target) }
  if @tab.address() != address { @earlier_screens += 1 }
}

// She begins each step by typing, if there's a field to type in.
fn Sitting.take_step(edit self, step: Step) {
  (ann, attempt, has_field) = (@stage.troupe.ann, @current_try(), @tab.is_visible("Your speech"))
  if has_field { @type_for(attempt) }
  match step {
    :check => @click_if_able("Check")
    :check_in_outage => if has_field {
      @tab.set_network(:offline)
      @tab.click("Check")
      wait(40s)
      @tab.set_network(:ok)
    }
    :choose(prompt) => @click_if_able(prompt.label)
    :choose_slowly(prompt, checks) => if @tab.is_visible(prompt.label) {
      @tab.set_network(:late_request(5s))
      @tab.click(prompt.label)
      @type_for(attempt)
      if checks { @tab.press("enter") }
    }
    :choose_elsewhere(prompt) => @stage.choose(ann, 3, prompt)
    :new_cue | :new_words => {
      @edits += 1
      at = if step is :new_cue { 2 } else { 3 }
      @stage.rewrite(at, SpeechText("{@stage.speech(at).content.text} {@edits}"))
    }
    :leave => @click_if_able("My lines")
    :practice | :run_from_here => {
      @click_if_able("My lines")
      @click_if_able(if step is :practice { practice_link(2) } else { run_button(2) })
    }
    :run_elsewhere => _ = @stage.start_from(ann, 3) catch _ {}
    :answer_elsewhere => if @stage.cue_card(ann) is not none { _ = @stage.answer(ann, none) }
    :back => if @earlier_screens > 0 {
      @tab.back()
      @earlier_screens -= 1
    }
    :reload => @tab.reload()
  }

  wait(15s)
  for button in ["Try again", "Next cue"] { @click_if_able(button) }
}

fn Sitting.check(self) {
  if not @tab.is_visible("Your speech") { return }
  (attempt, in_field) = (@current_try(), @tab.value("Your speech"))
  expect in_field == "" or @typed.get(in_field) == attempt

  elsewhere = @tab.screen().replace("<Your speech: \"{in_field}\">", "")
  for text, _ in @typed { expect not elsewhere.contains(text) }
  if attempt is :run(_) | :practice(Conditions { prompt: :off_book, .. }) {
    expect not elsewhere.contains("must be thy lady")
  }
}

test "whatever happens, his typing is shown only in the field of the try that it was for" (
  steps: Steps,
) {
  set_time_limit(5m)
  with_server(() => {
    stage = staged()
    var sitting = Sitting { stage, tab: open_rehearsal(stage) }
    for step in steps {
      sitting.take_step(step)
      sitting.check()
    }
  })
}
