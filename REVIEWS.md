# Reviews

## 2027-01-08, of 7be2cc2
There are four bugs, and none loses a student's progress or shows it to anyone else. I found none in "Run from here".

### What I tried
All of it was on the built server, and the page was in Chromium.
- 6,000 random starts, answers, edits and castings, against a model that I wrote from NOTES.md. Places, cues, results, "Rusty", "Ready" and "Run clean" always agreed.
- Ten calls each as a visitor, an outsider, an admin and a classmate, and 16 answers at once to one speech. Nothing leaked, and one answer counted.
- Killing the server during a run lost no answer. A second server on the same data, and a journal that was cut short, were both refused.
- On the page: Back, two tabs, double clicks, a held Enter, edits while someone types, and widths down to 320 pixels.
- Odd words and pastes, a scene of nearly 1,000,000 characters, and a play of 50,000 speeches. No call that I timed took over half a second.

### Bugs, worst first
These use the scene in which Dee directs, Bo is OBERON and Ann is TITANIA:

    1  OBERON: Ill met by moonlight, proud Titania.
    2  TITANIA: What, jealous Oberon!
    3  OBERON: Tarry, rash wanton: am not I thy lord?
    4  TITANIA: Then I must be thy lady.
    5  OBERON: Give me that boy.
    6  TITANIA: Not for thy fairy kingdom.

**1. When a director cuts a passage from the top down, each cut after the first is refused once.**
- Input: Dee has the scene open in one tab, and nobody else is using the play. She cuts speech 2, and then speech 3, confirming each.
- Right: both are cut. SPEC.md lets her cut speeches, and nobody but she has touched the scene.
- Seen: speech 3 stays, and she's told "That wasn't saved, because this has changed since you opened it. Please check it and try again." Waiting 15 seconds between cuts makes no difference. A second try works, and then speech 4 is refused in the same way, so cutting speeches 2 to 5 took seven tries. Cutting from the bottom up works.

**2. A "No prompt" screen can show the whole speech, and copying it counts as learned.**
- Input: at "Full text", Ann types out speech 4, and goes to "My lines" without checking it. Dee changes "lord" to "king" in speech 3. Ann opens speech 4 again, and chooses "No prompt". It also happens with no edit, if she chooses "No prompt" in another tab before she comes back.
- Right: none of the speech is on the screen. SPEC.md counts a speech only when it's typed with no prompt. NOTES.md says that this means "the screen on which he typed showed none", and that choosing a prompt clears what he has typed.
- Seen: a notice under the field says "You had typed: “Then I must be thy lady.”", and is still there after 20 seconds. She copies it, and gets "Word perfect, with no prompt. You've learned this speech."

**3. "Last rehearsed" forgets a rehearsal.**
- Input: Ann learns speech 4, and Dee's table of students says that she last rehearsed "now". Dee changes "lady" to "queen" in it, and the table still says so. Ann opens the speech and chooses "Half".
- Right: it still gives the time of her last attempt.
- Seen: it says "Not yet", as it does for Bo, who has never practiced.

**4. The marks blame a fraction that was typed correctly.**
- Input: the speech is "Add 1½ pounds of butter.", and the attempt is "add 1 1/2 pounds of sugar".
- Right: one word is changed. NOTES.md says that a fraction can be typed as "1 1/2", and with "butter" this attempt is right.
- Seen: "2 words added, 2 words changed". "1½" is marked as changed to "1", and "1" and "2" as added. Typing "1½" for a script's "1 1/2" is blamed in the same way.

### For the owner to decide
These follow the rules as they're written, or are gaps that the notes name, but each could hurt someone.
- **A student who dries can get "Run clean" back without running the scene again.** Ann and Bo have each run it clean. In a new run Ann calls "Line!" for speech 4, and it's no longer run clean. Without finishing, she runs from speech 4 and gets both right, and it's run clean again. If she first finishes the run in which she dried, it isn't. Dee sees the same "2 of 2 right" either way, with nothing to say why. The open question in NOTES.md says that he "has to run the whole scene again", which is true only of the second case.
- **The warning before an edit leaves out a student who is out of the part.** Ann learns speech 4, and Dee takes her out of TITANIA. Dee rewrites it, and is told "Nobody loses any progress by this." When Ann is cast again, it says "Changed".
- **One account can still fill the server.** A right answer can carry 6,000 characters of signs. Running a play of 2,000 one-letter speeches in that way added about 60 MB of memory and 70 MB of disk in 18 seconds. The limits allow an account 1,250 times as many speeches.
- **Some rewrites change what's said, and the scene stays "Ready".** I saw it with "We'll go." to "Well, go.", "£1.5 million" to "$15 million", and "now here" to "now-here" to "nowhere".
- **A paste can give words to the wrong part, and only the preview shows it.** A wrapped line that begins `BBC. They said no.` makes a part called BBC, and `NORA. I` at the end of a line makes one called NORA. I. With `NORA (turning to` and then the line `MRS. LINDE). Oh`, the speaker before has to learn "NORA (turning to".
- **A speech can be learned from its marks.** At "No prompt", typing "x" shows every word, and typing them straight back makes it learned.
