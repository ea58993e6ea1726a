# Notes
SPEC.md and README.md give the rules that aren't here. There are no open questions.

## Rules that must always hold

### Who may see and do what
- Anyone who is signed in can start a play, and is its director for good. Only she can change the play, its script or its casting.
- Only a play's company can see it. Staff and admins have no way in.
- People join a company with a code, which only the director is shown. It's too long to guess, with ten characters besides its hyphen, each drawn at random from 31.
- A student's progress, results and rusty speeches are seen only by him and by the play's director.
- Only a student who is cast in a speech's part can practice it, and nobody can practice for someone else.

### Learning
- A speech counts as learned only when it's typed whole and correctly with no prompt. Each success hides more of the prompt, until there's none.
- A screen that takes an attempt at "No prompt", or an answer in a run, shows none of the speech beyond what he's typing for that try.
- Nothing typed under one prompt or wording is shown under another, or in a run. He loses it instead.
- Capitals and punctuation never make an attempt wrong.
- A hyphenated word can be typed as one word or as two, wherever the line breaks. So a single hyphen, even a soft one, joins two lines if it comes straight after a word's letter, digit or apostrophe, as in "will-o'-" and then "the-wisp". Spaces or blank lines beside that break make no difference, and mending the word resets nothing. Any other line break parts two words, as a space does.
- A run asks for each of a student's speeches from the one where he begins to the scene's end, in order, and takes one answer to each. It changes nothing of his progress with any other speech.
- No attempt or choice of prompt that was made for an old wording or cue changes a student's progress with the new one. It's refused, and he's told why.

### Edits and readiness
- A director's edit resets the speeches whose words or cues it changes, and no others.
- Apart from that, nobody loses what he has learned while the speech is in the play and he's in the company. No later mistake undoes it, even in a run.
- A scene is "Ready" just when it has speeches, each of its parts is cast, and everyone who is cast has learned all of his speeches in it.
- It's "Run clean" just when it's ready, nobody in it is rusty, and everyone in it has a result that's up to date and has no miss. Each of them must also have got all his speeches right, as they now stand, in one run, which is either that result or his last finished run of the whole scene. So a run that leaves out one of his speeches can't earn "Run clean", but can bring it back by clearing "Rusty".

### Limits and pasting
- No change takes an account over 50 plays directed, or a play over 1,000,000 characters, or takes either further over. Apart from that, one that's over its limit works as any other.
- A refused call saves nothing, and abandons no run.
- A pasted speech that's headed in one of the ways in README.md goes to the part that it names, and none of its heading is among anyone's words.
- Pasting loses no word: each ends up in a part's name, a speech or a direction, or the paste is refused with a reason.

## Other rules that a user would notice

### Words and cues
- A cue is the last ten words of the speech before, so rewriting the start of a long speech doesn't reset the next one. A scene's first speech has no cue, so moving or cutting a scene resets nothing in the others.
- A stage direction isn't learned, and isn't part of a cue.
- Spaces between words count, so "now here" isn't "nowhere".
- Accents count, so "beloved" isn't "belovèd". The dot on an i doesn't, since capitals lose or add it in Turkish.
- A Roman numeral or a fraction is a word, and can be typed with ordinary keys, as in "VIII" or "1 1/2".
- "&" is the word "and", in a speech or an attempt. It's a word by itself whatever it touches, so "R&D" is "R and D", and "b&" isn't "band". Cues count it, and prompts hide it as they would a word of one letter. It's enough for a speech, but not for a part's name.
- No other sign is a word, so "£5" has the same words as "$5", "1.5" as "15", and "we'll" as "well".

### Practice
- There are five prompts: the full text, every other word, initials, blanks, and none. A short speech skips any that would look the same as the last.
- A mistake leaves the prompt as it was. A student can also choose any prompt.
- An attempt is refused, and isn't a miss, if his prompt has changed since he began it. That may be on another screen, or by his own choice on a slow connection.
- A student may read the script. "No prompt" means that the screen on which he typed showed none.
- Neither the rehearsal screen nor a run takes pasted text.
- Other screens quote unsent text that they can't put back in its field. The rehearsal screen and a run drop every such notice, whichever screen it came from.

### Runs
- A student can run any scene in which he speaks, learned or not, unless a speech that would be in the run says "Changed".
- "Run from here" begins at any of his speeches, and his place counts from there. Unless that's his first, the run is "from part way", and while it's open the scene's button says "Run the scene" in place of "Start again". Its result says where he began, or only "From part way" while it's out of date.
- "Run from here" is disabled where a "Changed" speech would stop him. Starting from a speech that has been cut, or isn't his, is refused with a reason.
- He can call "Line!" in place of an answer, which is a miss. Enter checks an answer and then goes on. In an empty field it does nothing, so a second press can't cost him a speech.
- His place is saved. A second answer to a speech, or one from an earlier run, is refused with a reason.
- He has one open run for each scene. Starting again abandons it, and so does an attempt or a choice of prompt in that scene, of which the rehearsal screen warns him. Just looking a speech up doesn't.
- Each answer counts at once, even if the run is then abandoned. A right one makes the speech learned, at "No prompt". A miss counts as any other, and leaves the prompt as it was.
- A learned speech that's missed in a run is "Rusty" until he gets it right in a later run, finished or not, or it's reset. Ordinary practice neither sets nor clears that. He isn't rusty in a part while he isn't cast in it.
- While he has a rusty speech, "My lines" says how many, and doesn't say "Break a leg!". The director's card for the scene says who is rusty, and doesn't say "Everyone is off book." Both say so even while there's more to learn.
- A finished run replaces his result for the scene, which has when it began, his score and the speeches that he missed. A result names speeches to him by their cues, and to the director by their first words. It doesn't expire with age.
- His result and his open run go when he leaves the company or the scene is cut. While he has no speech in the scene, they're kept but not listed.
- A run, open or finished, is out of date for good once any of its speeches is reset. It's also out of date while his speeches in the scene aren't the same ones in the same order, and stands again once they are. For a run from part way, only those from its first to the scene's end count.
- An open run that's out of date takes no answer, and he's told why. Such a result says "Out of date", and names no speeches.

### Editing
- A speech that's reset says "Changed" to those who had worked on it. Each change is a reset, so changing a speech back doesn't restore progress.
- Changing only a speech's capitals, punctuation, stage direction or part resets nothing. Nor does a new speaker for its cue.
- Changing "now here" to "now-here", and later to "nowhere", resets nothing, though one edit that did both would.
- A cut can't be undone.
- Cutting a speech is refused once, with a reason, if its words, part or direction were changed elsewhere while her screen was open, as when she was confirming. A new cue doesn't stop it, and nor does any edit that she made on that screen.
- A click beside a dialog that has a form does nothing. Cancel and Escape close it, and drop what was typed.
- A pasted heading can have several directions. Each can run over lines, but one in round brackets can't run into a line that begins like another heading.
- A pasted `DR. I [sobbing] can't.` is said by a part called DR. I, since it has just the form of `MR. X [aside] Oh!`. A colon after DR settles it.
- A play has up to 100 scenes, a scene up to 500 speeches, and a speech up to 4,000 characters.
- A play's characters are the Unicode code points of each speech's words, part and direction, as they're saved. Titles don't count.

### The company
- A part is known by its name, in capitals. Students can share a part or have several, and the director can take one.
- Progress belongs to the student. He has it back if he's recast in a part, and loses it if he leaves or is removed.
- Someone who is removed can join again until the director replaces the code.
- "Last rehearsed" is the time of a student's latest attempt, or answer in a run, among the speeches that he now has. Neither a reset nor a choice of prompt changes it.
- A sticking point is a speech that a student has missed at least twice and hasn't learned. The director sees the worst five.
