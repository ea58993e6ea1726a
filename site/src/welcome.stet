// What a visitor sees, beside the form to sign in.
import icons { Icon }
import ../../share/prompts { Prompt }
import ./sign_in { SignInForm }

pub view Welcome() {
  <div class="welcome">
    <div class="poster">
      <Icon name={icons.drama}/>
      <h1>"Lines by Cue"</h1>
      <p>
        "Take your cue and type your speech. Each time you get it right, more of the prompt fades."
      </p>
      <div aria-hidden="true">
        for prompt in Prompt.all {
          <p class="speech" style.opacity="{100 - 20 * Int(prompt)}%">
            {prompt.show("Speak the speech, I pray you.")}
          </p>
        }
      </div>
    </div>
    <SignInForm/>
  </div>
}
