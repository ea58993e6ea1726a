// The example in README.md, step by step. Change the two together.
import test_tabs { css, open_tab, role }
import server/scenarios
import ./account { join_by_form }
import ./main { with_server }
import ./tabs { recite }

test "a newcomer goes from a new account to a learned speech" with scenarios, test_tabs {
  set_time_limit(2m)
  with_server(() => {
    tab = open_tab("/")
    join_by_form(tab, "Dee")
    tab.type("Title", "The Dream")
    tab.click("Start a play")
    tab.type("New scene", "The quarrel")
    for button in ["Add a scene", "Paste several", "Show an example", "Add 4 speeches", "Cast"] {
      tab.click(button)
    }

    tab.type("Who plays OBERON", "Dee")
    tab.click(role(:option, "Dee"))
    tab.click("My lines")
    tab.click("Rehearse")
    expect tab.is_visible("You open the scene.")
    expect tab.texts(css(".prompt")) == ["Ill met by moonlight, proud Titania."]

    recite(tab, "ill met by moonlight titania")
    expect tab.is_visible("Not quite: 1 word dropped.")
    tab.click("Try again")
    for _ in 0..4 {
      recite(tab, "ill met by moonlight proud titania")
      tab.click("Go again")
    }

    expect tab.count(css(".prompt")) == 0
    recite(tab, "ill met by moonlight proud titania")
    expect tab.is_visible("Word perfect, with no prompt. You've learned this speech.")
  })
}
