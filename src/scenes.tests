// A play's list of scenes.
import test_tabs { css }
import server/scenarios { becomes_true }
import ./main { with_server }
import ./troupe { staged }

test "a student sees scenes moved, renamed and cut, which resets nothing"
    with scenarios, test_tabs {
  with_server(() => {
    stage = staged()
    stage.learn_all()
    _ = stage.troupe.add_scene("Prologue", [])
    address = "/plays/{stage.troupe.play_id}/script"
    (dee, bo) = (stage.troupe.dee.open_tab(address), stage.troupe.bo.open_tab(address))
    expect bo.texts(css(".scenes small")) == ["6 speeches", "0 speeches"]
    expect not bo.is_visible("Add a scene")

    dee.press_in("Move Prologue", "space")
    dee.press("up")
    dee.press("space")
    dee.click("Options for The quarrel")
    dee.click("Rename the scene")
    dee.type("New title", "The wood")
    dee.click("Save")
    expect becomes_true(2s, () => bo.texts(css(".scenes h2")) == ["Prologue", "The wood"])

    dee.click("Options for Prologue")
    dee.click("Cut the scene")
    dee.click("Cut it")
    expect becomes_true(2s, () => bo.texts(css(".scenes h2")) == ["The wood"])
    expect stage.standings(stage.troupe.bo, 0) == [:learned, :learned, :learned]
  })
}

test "a play takes 100 scenes, and no more" with scenarios {
  with_server(() => {
    troupe = staged().troupe
    adding = Server.scenes.add(troupe.play_id, "More")
    for _ in 0..99 { _ = troupe.dee.send(adding) }
    expect troupe.dee.send(adding) fails e and e.message == "A play can have up to 100 scenes."
    expect troupe.dee.send(Server.scenes.list(troupe.play_id)).size == 100
  })
}
