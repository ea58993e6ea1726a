import test_tabs { css, open_tab }
import server/scenarios
import ./account { join_by_form, joined }
import ./main { with_server }

test "a director starts a play, which nobody else has in their list" with scenarios, test_tabs {
  with_server(() => {
    tab = open_tab("/")
    join_by_form(tab, "dee")
    tab.type("Title", "Hamlet")
    tab.click("Start a play")
    expect tab.texts(css("li h2")) == ["Hamlet"]
    expect joined("ann").send(Server.plays.mine()).is_empty()
  })
}
