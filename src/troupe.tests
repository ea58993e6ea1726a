// A small company for the tests to share.
import calls { Edit, Seen }
import server/scenarios { TestClient }
import ../share/prompts { Prompt }
import ../share/script { Content, Speech, SpeechText }
import ./account { joined }
import ./company
import ./plays
import ./progress { Standing }
import ./readiness
import ./rehearsal { Attempt, Card, Place, Verdict }
import ./run_through { CueCard, Outcome, Turn }
import ./scenes
import ./speeches

// Dee directs, and Ann and Bo have joined her company.
pub data Troupe { dee: TestClient, ann: TestClient, bo: TestClient, play_id: Text }

pub fn gather() -> Troupe {
  dee = joined("Dee")
  play_id = dee.send(Server.plays.start("The Dream"))
  troupe = Troupe { dee, ann: joined("Ann"), bo: joined("Bo"), play_id }
  troupe.let_in(troupe.ann)
  troupe.let_in(troupe.bo)
  troupe
}

pub fn Troupe.named(self, name: Str) -> TestClient {
  match name {
    "Dee" => @dee
    "Ann" => @ann
    "Bo" => @bo
    else => panic("not in the troupe")
  }
}

pub fn Troupe.cast_list(self) -> company.CastList { @dee.send(Server.company.cast_list(@play_id)) }

pub fn Troupe.let_in(self, student: TestClient) {
  _ = student.send(Server.company.join(@cast_list().join_code))
}

pub fn Troupe.id_of(self, name: Str) -> Text {
  @cast_list().players.first_where(player => player.name == name)?.id
    else panic("not in the company")
}

pub fn Troupe.cast(self, name: Str, part: Str, is_cast: Bool = true) {
  @dee.send(Server.company.set_cast(@play_id, part, @id_of(name), is_cast))
}

// One of the troupe's scenes.
pub data Stage { troupe: Troupe, scene_id: Text }

pub fn Troupe.add_scene(self, title: plays.Title, contents: List<Content>) -> Stage {
  scene_id = @dee.send(Server.scenes.add(@play_id, title))
  @dee.send(Server.speeches.add(@play_id, scene_id, none, contents))
  Stage { troupe: self, scene_id }
}

// Bo has Oberon's speeches, at 0, 2 and 4, and Ann has Titania's, at 1, 3 and 5.
pub fn staged() -> Stage {
  stage = gather().add_scene("The quarrel", [
    Content { part: "OBERON", text: "Ill met by moonlight, proud Titania." },
    Content { part: "TITANIA", text: "What, jealous Oberon!", direction: "Turning" },
    Content { part: "OBERON", text: "Tarry, rash wanton: am not I thy lord?" },
    Content { part: "TITANIA", text: "Then I must be thy lady." },
    Content { part: "OBERON", text: "Give me that boy." },
    Content { part: "TITANIA", text: "Not for thy fairy kingdom." },
  ])

  stage.troupe.cast("Bo", "OBERON")
  stage.troupe.cast("Ann", "TITANIA")
  stage
}

// Ann's second speech, as she types it.
pub const lady = "then i must be thy lady"

// A longer wording of her first, whose first three words wouldn't be in the next speech's cue.
pub const long_speech =
  "What, jealous Oberon! Fairies, skip hence: I have forsworn his bed and company."

pub fn Stage.speeches(self) -> List<Speech> {
  @troupe.dee.send(Server.scenes.text(@troupe.play_id, @scene_id)).speeches
}

pub fn Stage.speech(self, at: Int) -> Speech { @speeches()[at] }

pub fn Stage.rewrite(self, at: Int, text: SpeechText) {
  Speech { id, content, .. } = @speech(at)
  change = Edit.of(content, Content { ..content, text })
  _ = @troupe.dee.send(Server.speeches.rewrite(@troupe.play_id, @scene_id, id, change))
}

pub fn Stage.cut(self, at: Int) {
  @troupe.dee.send(Server.speeches.cut(@troupe.play_id, @scene_id, Seen.of(@speech(at))))
}

pub fn Stage.place(self, at: Int) -> Place {
  Place { play_id: @troupe.play_id, scene_id: @scene_id, speech_id: @speech(at).id }
}

pub fn Stage.card(self, student: TestClient, at: Int) -> Card {
  student.send(Server.rehearsal.card(@place(at)))
}

// How he stands with each of his speeches in the scene. `at` is any one of them.
pub fn Stage.standings(self, student: TestClient, at: Int) -> List<Standing> {
  @card(student, at).own_speeches.map(speech => speech.standing)
}

pub fn Stage.say(self, student: TestClient, at: Int, typed: Attempt) -> Verdict {
  student.send(Server.rehearsal.attempt(@place(at), @card(student, at).conditions, typed))
}

pub fn Stage.choose(self, student: TestClient, at: Int, prompt: Prompt) {
  student.send(Server.rehearsal.choose_prompt(@place(at), @speech(at).revision, prompt))
}

pub fn Stage.learn(self, student: TestClient, at: Int) {
  @choose(student, at, :off_book)
  expect @say(student, at, @speech(at).content.text).is_right
}

// Everyone learns each speech that he's cast in.
pub fn Stage.learn_all(self) {
  for at, speech in @report().speeches {
    for effort in speech.efforts { @learn(@troupe.named(effort.name), at) }
  }
}

// ## Runs

pub fn Stage.start_run(self, student: TestClient) {
  student.send(Server.run_through.start(@troupe.play_id, @scene_id))
}

pub fn Stage.start_from(self, student: TestClient, at: Int) {
  student.send(Server.run_through.start(@troupe.play_id, @scene_id, @speech(at).id))
}

// This is none unless he has a run open that takes answers.
pub fn Stage.cue_card(self, student: TestClient) -> CueCard? {
  student.send(Server.run_through.screen(@troupe.play_id, @scene_id)).card
}

pub fn Stage.turn(self, student: TestClient) -> Turn {
  @cue_card(student)?.turn else panic("he has no run open")
}

pub fn Stage.answer_at(self, student: TestClient, turn: Turn, typed: Attempt?) -> Outcome {
  student.send(Server.run_through.answer(@troupe.play_id, @scene_id, turn, typed))
}

pub fn Stage.answer(self, student: TestClient, typed: Attempt?) -> Outcome {
  @answer_at(student, @turn(student), typed)
}

// Starts a run, and gives these answers.
pub fn Stage.run(self, student: TestClient, answers: [Attempt?]) {
  @start_run(student)
  for typed in answers { _ = @answer(student, typed) }
}

// The same, from the speech at this position.
pub fn Stage.run_from(self, student: TestClient, at: Int, answers: [Attempt?]) {
  @start_from(student, at)
  for typed in answers { _ = @answer(student, typed) }
}

pub const titania: List<Attempt?> = [
  "what jealous oberon",
  "then i must be thy lady",
  "not for thy fairy kingdom",
]

pub const oberon: List<Attempt?> = [
  "ill met by moonlight proud titania",
  "tarry rash wanton am not i thy lord",
  "give me that boy",
]

// Both have run the scene with no miss.
pub fn run_clean() -> Stage {
  stage = staged()
  stage.run(stage.troupe.ann, titania)
  stage.run(stage.troupe.bo, oberon)
  stage
}

pub fn Stage.report(self) -> readiness.SceneReport {
  @troupe.dee.send(Server.readiness.of_scene(@troupe.play_id, @scene_id))
}

// The positions of the speeches in which anyone is rusty.
pub fn Stage.rusty(self) -> List<Int> {
  var found = List<Int>()
  for at, speech in @report().speeches {
    if speech.efforts.any(it => it.is_rusty) { found.push(at) }
  }

  found
}
