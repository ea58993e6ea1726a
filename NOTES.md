# Notes

## Open questions
Each says what the app does today.

- **Does a hyphen after an apostrophe join two lines?** It does, as in "will-o'-" and then "the-wisp". It isn't straight after a letter, but a hyphenated word has to be typeable as one wherever the line breaks. After any other punctuation, it parts the words.

## Rules that must always hold

### Who may see and do what
- Anyone who is signed in can start a play, and is its director for good.
- Only a play's company can see it. People join the company with a code, which only the director is shown.
- A code is too long to guess: it has ten characters besides its hyphen, each drawn at random from 31.
- Only its director can change a play, its script or its casting.
- A student's progress, results and rusty speeches are seen only by him and by the play's director.
- Staff and admins look after accounts. That gives them no way into a play.

### Learning
- Only a student who is cast in a speech's part can practice it, and nobody can practice for someone else.
- A speech counts as learned only when it's typed whole and correctly with no prompt.
- A screen that takes an attempt at "No prompt", or an answer in a run, shows none of the speech beyond what he's typing for that try.
- Nothing typed under one prompt or wording is shown under another, or in a run. He loses it instead.
- Capitals and punctuation never make an attempt wrong.
- A hyphenated word can be typed as one word or as two, wherever the line breaks.
- Each success hides more of the prompt, until there's none.
- No attempt or choice of prompt that was made for an old wording or cue changes a student's progress with the new one. It's refused, and he's told why.

### Editing
- A director's edit resets the speeches whose words or cues it changes, and no others.
- Apart from that, nobody loses what he has learned while the speech is in the play and he's in the company.
- A scene is ready only when it has speeches, each of its parts is cast, and everyone who is cast has learned all of his speeches in it.

### Runs
- A scene is "Run clean" only if everyone cast in it has typed all his speeches, as they now stand, in one run, in order, each right at the first try.
- A run shows no prompt for a speech, and takes one answer to it. A refused answer saves nothing.
- No run takes away what a student has learned.
- A run from a chosen speech asks for that one and each of his later ones in the scene, in order, and no other.
- It changes nothing of his progress with the speeches before it.

### Limits
- No change takes an account over 50 plays directed, or a play over 1,000,000 characters, or takes either further over.
- A refused change saves nothing.

### Pasting
- A speech that's headed in one of the ways in README.md goes to the part that it names, and none of its heading is among anyone's words.
- Pasting loses no word: each ends up in a part's name, a speech or a direction, or the paste is refused with a reason.

## Other rules that a user would notice
- A cue is the last ten words of the speech before. So rewriting the start of a long speech doesn't reset the next one.
- A scene's first speech has no cue, so moving or cutting a scene resets nothing in the others.
- A later mistake doesn't undo "learned".
- Changing a speech back doesn't restore progress. Each change is a reset.
- Accents count, so "beloved" isn't "belovèd". The dot on an i doesn't, since capitals lose or add it in Turkish.
- A Roman numeral or a fraction is a word, and can be typed with ordinary keys, as in "VIII" or "1 1/2".
- "&" is the word "and", in a speech or an attempt. It's a word by itself whatever it touches, so "R&D" is "R and D", and "b&" isn't "band". Cues count it, and prompts hide it as they would a word of one letter. It's enough for a speech, but not for a part's name.
- Other signs aren't words, so changing "£5" to "$5", "1.5" to "15" or "we'll" to "well" resets nothing.
- Changing "now here" to "now-here", and later to "nowhere", resets nothing, though one edit that did both would.
- A speech that was learned without its "&", when that was punctuation, stays learned.
- A student may read the script. "No prompt" means that the screen on which he typed showed none.
- There are five prompts: the full text, every other word, initials, blanks, and none. A short speech skips any that would look the same as the last.
- A mistake leaves the prompt as it was. A student can also choose any prompt, which clears what he has typed.
- An attempt is refused, and isn't a miss, if his prompt has changed since he began it. That may be on another screen, or by his own choice on a slow connection.
- Other screens quote unsent text that they can't put back in its field. The rehearsal screen and a run drop every such notice, whichever screen it came from.
- Neither the rehearsal screen nor a run takes pasted text.
- A single hyphen that ends a line, straight after a letter or a digit, counts as it does within a line. So does a soft hyphen, and spaces or blank lines beside the break make no difference. The script keeps its lines, and mending the word resets nothing.
- Otherwise, spaces and line breaks between words count. That includes a line that ends in a dash, two hyphens, or a hyphen after a space.
- Changing only a speech's capitals, punctuation, stage direction or part resets nothing. Nor does a new speaker for its cue.
- A stage direction isn't learned, and isn't part of a cue.
- A pasted heading can have several directions. Each can run over lines, but one in round brackets can't run into a line that begins like another heading.
- `NORA, RANK:` isn't a heading. `NORA. NO.` and `NORA. 10:30` are, and a colon after NORA settles them.
- `DR. I [sobbing] can't.` is said by a part called DR. I, since it has just the form of `MR. X [aside] Oh!`. A colon after DR settles it.
- A pasted square bracket that has no partner is just punctuation.
- A part is known by its name, in capitals. Students can share a part or have several, and the director can take one.
- Progress belongs to the student. He has it back if he's recast in a part, and loses it if he leaves or is removed.
- Someone who is removed can join again until the director replaces the code.
- A click beside a dialog that has a form does nothing. Cancel and Escape close it, and drop what was typed.
- A cut can't be undone.
- Cutting a speech is refused once, with a reason, if its words, part or direction were changed elsewhere while her screen was open, as when she was confirming. A new cue doesn't stop it, and nor does any edit that she made on that screen.
- "Last rehearsed" is the time of a student's latest attempt, or answer in a run, among the speeches that he now has. Neither a reset nor a choice of prompt changes it.
- A sticking point is a speech that a student has missed at least twice and hasn't learned. The director sees the worst five.
- A play has up to 100 scenes, a scene up to 500 speeches, and a speech up to 4,000 characters.
- A play's characters are the Unicode code points of each speech's words, part and direction, as they're saved. Titles don't count.
- A play or an account that's already over its limit works as any other does, but can't grow.

### Runs
- A student can run any scene in which he speaks, learned or not, unless one of his speeches there is "Changed". The run has all his speeches in the scene, in order.
- "Run from here" starts a run at any of his speeches, and his place counts from there. Only a "Changed" speech that would be in the run stops him, and the button is then disabled. From his first speech it's a run of the whole scene, and from any other it's "from part way".
- While a run from part way is open, the scene's button says "Run the scene" in place of "Start again", since it begins at his first speech.
- Starting from a speech that has been cut, or isn't his, is refused with a reason.
- He has one try at each, or calls "Line!", which is a miss. Enter checks a try and then goes on. In an empty field it does nothing, so a second press can't cost him a speech.
- His place is saved. A second answer to a speech, or one from an earlier run, is refused with a reason.
- He has one open run for each scene. Starting again abandons it, and so does an attempt or a choice of prompt in that scene, of which the rehearsal screen warns him. A call that's refused abandons nothing.
- Looking a speech up, in the script or on its rehearsal screen, doesn't end a run.
- Each answer counts at once, even if the run is then abandoned. A right one makes the speech learned, at "No prompt". A miss counts as any other, and leaves the prompt and "learned" as they were.
- A learned speech that's missed in a run is "Rusty" until he gets it right in a later run, finished or not, or it's reset. Ordinary practice neither sets nor clears that.
- Nobody is rusty in a part that he no longer has. It's back if he's recast in the part.
- While he has a rusty speech, "My lines" says how many, and doesn't say "Break a leg!". The director's card for the scene says who is rusty, and doesn't say "Everyone is off book." Both say so even while there's more to learn.
- A finished run replaces his result for the scene, which has when it began, his score and the speeches that he missed. He's shown those by their cues, and the director by their first words.
- A result from part way also says where he began, in the same two ways. While it's out of date, it only says "From part way".
- His result and his open run go when he leaves the company or the scene is cut. While he has no speech in the scene, they're kept but not listed.
- A run, open or finished, is out of date for good once any of its speeches is reset. It's also out of date while his speeches in the scene aren't the same ones in the same order, and stands again once they are. For a run from part way, only his speeches from its first to the scene's end count.
- An open run that's out of date takes no answer, and he's told why. Such a result says "Out of date", with only its date, its score and any "From part way".
- A scene is "Run clean" when it's ready, and everyone who is cast in it has a result that's up to date and has no miss, and isn't rusty in it. A result doesn't expire with age.
- If that result is from part way, his last run of the whole scene also has to be up to date and have no miss. That isn't needed while cuts or casting leave him no earlier speech, since the result then has them all.
- So a run from part way can't earn "Run clean", and with no miss doesn't take it away. It can bring it back by clearing "Rusty", if his last finished run of the whole scene had no miss and is up to date.
