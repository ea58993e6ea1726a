// How one student is getting on with one speech, and what an attempt does to that.
import ../share/prompts { Prompt }
import ../share/words

pub data Wording { cue: Text, text: Text }

pub data Progress {
  revision: Int,            // This counts only while the speech is still at that revision.
  wording: Wording,         // This is kept to show him what has changed after a reset.
  prompt: Prompt = :whole,  // His next attempt is made with this.
  recital: Text? = none,    // This is what he typed when he learned the speech, if he has.
  misses: Int = 0,
  last_attempt: Moment? = none,  // A reset doesn't clear this.
  is_rusty: Bool = false,  // He'd learned it, and then missed it in the last run that asked for it.
}

pub fn Progress.is_learned(self) -> Bool { @recital is not none }

// Returns whether the attempt was right.
pub fn Progress.record(edit self, speech: Str, typed: Str, now: Moment) -> Bool {
  claim result == words.are_same(speech, typed)
  claim @recital
    == if result and old @prompt is :off_book { some(Text(typed)) } else { old @recital }
  claim if result and old @prompt is not :off_book {
    @prompt == (old @prompt).after_success(speech)
  } else {
    @prompt == old @prompt
  }

  claim @revision == old @revision and @is_rusty == old @is_rusty

  is_right = words.are_same(speech, typed)
  @last_attempt = now
  if not is_right {
    @misses += 1
  } else if @prompt is :off_book {
    @recital = typed
  } else {
    @prompt = @prompt.after_success(speech)
  }

  is_right
}

// A run shows no prompt, whatever his own is. `typed` is none if he called for the line. Returns
// whether he was right.
pub fn Progress.record_in_run(edit self, speech: Str, typed: Text?, now: Moment) -> Bool {
  claim result == (typed is some(said) and words.are_same(speech, said))
  claim self
    == if result {
      Progress { ..old self, recital: typed, prompt: :off_book, is_rusty: false, last_attempt: now }
    } else {
      Progress {
        ..old self,
        misses: old @misses + 1,
        is_rusty: old @recital is not none,
        last_attempt: now,
      }
    }

  @last_attempt = now
  if typed is some(said) and words.are_same(speech, said) {
    (@recital, @prompt, @is_rusty) = (some(said), :off_book, false)
    return true
  }

  @misses += 1
  @is_rusty = @is_learned()
  false
}

// `reset` is a speech that he'd worked on before the director changed it or its cue.
pub type Standing = unstarted | reset | learning(Prompt) | learned

pub fn standing(saved: Progress?, revision: Int) -> Standing {
  claim (result is :learned)
    == (saved is some(it) and it.revision == revision and it.recital is not none)

  progress = saved else return :unstarted
  if progress.revision != revision { return :reset }
  if progress.is_learned() { :learned } else { :learning(progress.prompt) }
}

pub fn is_rusty(saved: Progress?, revision: Int) -> Bool {
  saved is some(it) and it.revision == revision and it.is_rusty
}
