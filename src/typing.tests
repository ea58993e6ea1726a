// What becomes of a student's typing when his prompt, his speech or his screen changes. Stet's
// pages keep and quote unsent text unasked, which would show him the speech.
import test_tabs { BrowserTab, css }
import server/scenarios { becomes_true, wait }
import ./main { with_server }
import ./troupe { Stage, staged_for_runs }

with scenarios, test_tabs

const lady = "Then I must be thy lady."

fn open_rehearsal(stage: Stage) -> BrowserTab {
  place = stage.place(3)
  stage.troupe.ann.open_tab("/rehearse/{place.play_id}/{place.scene_id}/{place.speech_id}")
}

fn expect_no_help(tab: BrowserTab) {
  expect tab.value("Your speech") == "" and not tab.screen().contains("must be thy lady")
}

type Meanwhile = new_cue | other_tab

test "what was typed from the full text and left isn't shown at No prompt, or in a run" {
  with_server(() => {
    stage = staged_for_runs()
    tab = open_rehearsal(stage)
    tab.type("Your speech", lady)
    tab.click("My lines")
    match each(Meanwhile.all) {
      :new_cue => stage.rewrite(2, "Tarry, rash wanton: am not I thy king?")
      :other_tab => open_rehearsal(stage).click("No prompt")
    }

    if each(false, true) { tab.back() } else { tab.click(css(".list li:nth-child(2) a")) }
    wait(2s)
    tab.click("No prompt")
    expect tab.texts(css("[aria-pressed=true]")) == ["No prompt"]
    expect_no_help(tab)

    tab.click("My lines")
    tab.click(css(".list li:nth-child(2) button", text: "Run from here"))
    expect tab.is_visible("1 of 2")
    expect_no_help(tab)
  })
}

test "an attempt that his own choice of prompt overtakes is refused, and isn't quoted" {
  with_server(() => {
    stage = staged_for_runs()
    tab = open_rehearsal(stage)
    tab.set_network(each(:late_request(5s), :late_reply(5s), :offline))
    tab.click("No prompt")
    tab.type("Your speech", lady)
    tab.press_in("Your speech", "enter")
    wait(3s)
    tab.set_network(:ok)
    expect becomes_true(30s, () => tab.screen().contains("so that try doesn't count"))
    wait(10s)

    effort = stage.report().speeches[3].efforts[0]
    expect effort.standing == :learning(:off_book) and effort.misses == 0
    expect tab.texts(css("[aria-pressed=true]")) == ["No prompt"]
    expect_no_help(tab)
    expect not tab.screen().contains("another screen")
  })
}
