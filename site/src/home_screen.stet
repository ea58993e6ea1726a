// The first screen, which lists the user's plays.
import ../../src/plays
import ./layout { Field, Shell }

view HomeScreen() at "/" in Shell {
  live my_plays = await Server.plays.mine()

  <title>"Your plays"</title>
  <h1>"Your plays"</h1>
  <ul class="list">
    for play in @my_plays key play.billing.id { <li><h2>{play.billing.title}</h2></li> }
  </ul>
  <form
    class="card"
    on.submit={
      _ = await Server.plays.start(form)
      form.reset()
    }
  >
    <Field label="Title" name="title" required autocomplete="off"/>
    <button>"Start a play"</button>
  </form>
}
