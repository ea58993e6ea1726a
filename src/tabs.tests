// Opens the troupe's screens, and works the controls that several files of tests use.
import test_tabs { BrowserTab, css }
import ./rehearsal { Attempt }
import ./troupe { Stage }

// ## Ann's screens

pub fn open_lines(stage: Stage) -> BrowserTab {
  stage.troupe.ann.open_tab("/plays/{stage.troupe.play_id}/lines")
}

// Unless it's given another position, this opens her second speech, whose words are `lady`.
pub fn open_rehearsal(stage: Stage, at: Int = 3) -> BrowserTab {
  place = stage.place(at)
  stage.troupe.ann.open_tab("/rehearse/{place.play_id}/{place.scene_id}/{place.speech_id}")
}

pub fn open_run(stage: Stage) -> BrowserTab {
  stage.troupe.ann.open_tab("/run/{stage.troupe.play_id}/{stage.scene_id}")
}

// This takes an optional so that it can be given the answers in `titania`.
pub fn recite(tab: BrowserTab, typed: Attempt?) {
  tab.type("Your speech", typed else panic("it's to be typed"))
  tab.press("enter")
}

// These are in "My lines". `row` counts her speeches from 1.
pub fn practice_link(row: Int) -> Text { css(".list li:nth-child({row}) a") }

pub fn run_button(row: Int) -> Text {
  css(".list li:nth-child({row}) button", text: "Run from here")
}

// ## Dee's screens

pub fn open_editor(stage: Stage) -> BrowserTab {
  stage.troupe.dee.open_tab("/plays/{stage.troupe.play_id}/script/{stage.scene_id}")
}

pub fn open_readiness(stage: Stage) -> BrowserTab {
  stage.troupe.dee.open_tab("/plays/{stage.troupe.play_id}/readiness")
}
