// The screens for starting, joining and leaving a play.
import test_tabs { css, open_tab }
import server/scenarios
import ./account { join_by_form }
import ./main { with_server }
import ./troupe { gather, staged }

test "a director starts a play, renames it and deletes it" with scenarios, test_tabs {
  with_server(() => {
    tab = open_tab("/")
    join_by_form(tab, "flo")
    tab.type("Title", "Hamlet")
    tab.click("Start a play")
    expect tab.is_visible("Name the first scene, and then enter its speeches.")

    tab.click("Play options")
    tab.click("Rename the play")
    tab.type("New title", "Macbeth")
    tab.click("Save")
    expect tab.texts(css("h1")) == ["Macbeth"]
    expect gather().ann.send(Server.plays.mine()).map(it => it.billing.title) == ["The Dream"]

    tab.click("Play options")
    tab.click("Delete the play")
    tab.click("Delete")
    expect tab.address() == "/" and tab.has_text(css(".empty"), "The stage is bare.")
  })
}

test "a newcomer follows a link, makes an account, joins and leaves" with scenarios, test_tabs {
  with_server(() => {
    troupe = gather()
    tab = open_tab("/join/{troupe.cast_list().join_code}")
    join_by_form(tab, "cy")
    tab.click("Join the company")
    expect tab.address() == "/plays/{troupe.play_id}/lines" and troupe.cast_list().players.size == 4

    tab.visit("/plays/{troupe.play_id}/script")
    expect tab.texts(css("main nav a")) == ["My lines", "Script"]
    tab.click("Play options")
    tab.click("Leave the company")
    tab.click("Leave")
    expect tab.address() == "/" and troupe.cast_list().players.size == 3
  })
}

test "a playbill shows a student his speeches, and a director her scenes"
    with scenarios, test_tabs {
  with_server(() => {
    stage = staged()
    stage.learn(stage.troupe.ann, 1)
    ann = stage.troupe.ann.open_tab("/")
    expect ann.texts(css(".playbill p")) == ["Directed by Dee", "TITANIA"]
    expect ann.texts(css(".meter small")) == ["Speeches learned: 1 of 3"]

    stage.learn_all()
    for title in ["Second", "Third"] { _ = stage.troupe.add_scene(title, []) }
    expect stage.troupe.dee.open_tab("/").texts(css(".meter small")) == ["Scenes ready: 1 of 3"]
  })
}
