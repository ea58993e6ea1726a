// "My lines", which lists a student's speeches. run_screen.tests has the runs that start there.
import test_tabs { css }
import server/scenarios { becomes_true }
import ../share/script { Content }
import ./main { with_server }
import ./tabs { open_lines }
import ./troupe { lady, run_clean, staged, titania }

with scenarios, test_tabs

test "a student's list has his own cues and figures, and leads to his first unlearned speech" {
  with_server(() => {
    stage = staged()
    ann = stage.troupe.ann
    stage.learn_all()
    stage.rewrite(2, "Stay!")
    later = stage.troupe.add_scene("The bower", List.filled(5, stage.speech(3).content))
    for at in 0..4 { _ = later.say(ann, at, lady) }
    later.learn(ann, 4)

    tab = open_lines(stage)
    expect tab.texts(css(".stats dd")) == ["3 of 8", "4", "1"]
    expect tab.texts(css("section header span")) == ["2 of 3 learned", "1 of 5 learned"]
    expect tab.texts(css(".line .speech"))[1..4]
      == ["“Stay!”", "“Give me that boy.”", "You open the scene."]
    expect tab.texts(css(".standing"))[..4] == ["Learned", "Changed", "Learned", "Step 2 of 5"]
    tab.click("Rehearse")
    expect tab.texts(css(".cue .speech")) == ["Stay!"]
  })
}

test "My lines counts his rusty speeches, and wishes him luck only once there are none" {
  with_server(() => {
    stage = run_clean()
    ann = stage.troupe.ann
    stage.run(ann, [titania[0], none, none])
    tab = open_lines(stage)
    says = css(".alert")
    expect tab.texts(says) == ["2 speeches are rusty. A right answer in a run clears that."]
    stage.run_from(ann, 5, titania[2..])
    one_left: List<Text> = ["1 speech is rusty. A right answer in a run clears that."]
    expect becomes_true(5s, () => tab.texts(says) == one_left)

    bower = stage.troupe.add_scene("The bower", [Content { part: "TITANIA", text: "Sing." }])
    expect becomes_true(5s, () => tab.is_visible("Rehearse")) and tab.texts(says) == one_left
    bower.learn(ann, 0)
    stage.run_from(ann, 3, titania[1..])
    expect becomes_true(
      5s,
      () => tab.texts(says) == ["You're off book for the whole play. Break a leg!"],
    )
  })
}
