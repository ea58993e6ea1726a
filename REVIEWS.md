# Reviews

## 2027-01-08, of 7be2cc2
There are four bugs, and none loses a student's progress or shows it to anyone else. I found none in "Run from here".

### What I tried
All of it was on the built server, and the page was in Chromium.
- 6,000 random starts, answers, edits and castings, against a model that I wrote from NOTES.md. Places, cues, results, "Rusty", "Ready" and "Run clean" always agreed.
- Ten calls each as a visitor, an outsider, an admin and a classmate, and 16 answers at once to one speech. Nothing leaked, and one answer counted.
- Killing the server during a run lost no answer. A second server on the same data, and a journal that was cut short, were both refused.
- On the page: Back, two tabs, double clicks, a held Enter, edits while someone types, and widths down to 320 pixels.
- Odd words and pastes, a scene of nearly 1,000,000 characters, and a play of 50,000 speeches. No call that I timed took over half a second.

### Bugs, worst first
These use the scene in which Dee directs, Bo is OBERON and Ann is TITANIA:

    1  OBERON: Ill met by moonlight, proud Titania.
    2  TITANIA: What, jealous Oberon!
    3  OBERON: Tarry, rash wanton: am not I thy lord?
    4  TITANIA: Then I must be thy lady.
    5  OBERON: Give me that boy.
    6  TITANIA: Not for thy fairy kingdom.

**1. When a director cuts a passage from the top down, each cut after the first is refused once.**
- Input: Dee has the scene open in one tab, and nobody else is using the play. She cuts speech 2, and then speech 3, confirming each.
- Right: both are cut. SPEC.md lets her cut speeches, and nobody but she has touched the scene.
- Seen: speech 3 stays, and she's told "That wasn't saved, because this has changed since you opened it. Please check it and try again." Waiting 15 seconds between cuts makes no difference. A second try works, and then speech 4 is refused in the same way, so cutting speeches 2 to 5 took seven tries. Cutting from the bottom up works.

**2. A "No prompt" screen can show the whole speech, and copying it counts as learned.**
- Input: at "Full text", Ann types out speech 4, and goes to "My lines" without checking it. Dee changes "lord" to "king" in speech 3. Ann opens speech 4 again, and chooses "No prompt". It also happens with no edit, if she chooses "No prompt" in another tab before she comes back.
- Right: none of the speech is on the screen. SPEC.md counts a speech only when it's typed with no prompt. NOTES.md says that this means "the screen on which he typed showed none", and that choosing a prompt clears what he has typed.
- Seen: a notice under the field says "You had typed: “Then I must be thy lady.”", and is still there after 20 seconds. She copies it, and gets "Word perfect, with no prompt. You've learned this speech."

**3. "Last rehearsed" forgets a rehearsal.**
- Input: Ann learns speech 4, and Dee's table of students says that she last rehearsed "now". Dee changes "lady" to "queen" in it, and the table still says so. Ann opens the speech and chooses "Half".
- Right: it still gives the time of her last attempt.
- Seen: it says "Not yet", as it does for Bo, who has never practiced.

**4. The marks blame a fraction that was typed correctly.**
- Input: the speech is "Add 1½ pounds of butter.", and the attempt is "add 1 1/2 pounds of sugar".
- Right: one word is changed. NOTES.md says that a fraction can be typed as "1 1/2", and with "butter" this attempt is right.
- Seen: "2 words added, 2 words changed". "1½" is marked as changed to "1", and "1" and "2" as added. Typing "1½" for a script's "1 1/2" is blamed in the same way.

### For the owner to decide
These follow the rules as they're written, or are gaps that the notes name, but each could hurt someone.
- **A student who dries can get "Run clean" back without running the scene again.** Ann and Bo have each run it clean. In a new run Ann calls "Line!" for speech 4, and it's no longer run clean. Without finishing, she runs from speech 4 and gets both right, and it's run clean again. If she first finishes the run in which she dried, it isn't. Dee sees the same "2 of 2 right" either way, with nothing to say why. The open question in NOTES.md says that he "has to run the whole scene again", which is true only of the second case.
- **The warning before an edit leaves out a student who is out of the part.** Ann learns speech 4, and Dee takes her out of TITANIA. Dee rewrites it, and is told "Nobody loses any progress by this." When Ann is cast again, it says "Changed".
- **One account can still fill the server.** A right answer can carry 6,000 characters of signs. Running a play of 2,000 one-letter speeches in that way added about 60 MB of memory and 70 MB of disk in 18 seconds. The limits allow an account 1,250 times as many speeches.
- **Some rewrites change what's said, and the scene stays "Ready".** I saw it with "We'll go." to "Well, go.", "£1.5 million" to "$15 million", and "now here" to "now-here" to "nowhere".
- **A paste can give words to the wrong part, and only the preview shows it.** A wrapped line that begins `BBC. They said no.` makes a part called BBC, and `NORA. I` at the end of a line makes one called NORA. I. With `NORA (turning to` and then the line `MRS. LINDE). Oh`, the speaker before has to learn "NORA (turning to".
- **A speech can be learned from its marks.** At "No prompt", typing "x" shows every word, and typing them straight back makes it learned.

## 2027-01-08, a second review, of 4b88d92
There are two new bugs. Both come from pasting a printed script, and both mark a student wrong who has said his words. The code hasn't changed since the review above, so its four bugs are still open.

### What I tried
I looked where that review didn't, on the built server and with the page in Chromium.
- Accounts: invitations, reset links, changed passwords and disabling, a session that ends during a run, and a second student on the same browser. Nothing leaked.
- Data from two earlier releases, with a run and its page left open through the last upgrade. Progress, results and the run were kept. Going back to the earlier release after a run from part way was refused, and lost nothing.
- The director's screens: casting, moving, renaming, rewriting one speech in two tabs, and adding a speech while the server was down.
- Slow and lost connections, and Enter in an input method or with Shift.
- About 30 pastes with odd headings, and the marks for 26 odd attempts.
- 30 students running a play of 3,000 speeches at once, which is 45,000 answers. No call that I timed took over 0.6 seconds, and the director's screens opened in about 2.

### Bugs, worst first

**1. A pasted name that ends in a period loses its speech to the speaker before, or leaves its heading among the words.**
- Input: in "Paste several", add

      SARAH: Are you well?
      J.B.: I am.
      SARAH: Good.
      MR. T.J.: Come in.
      JOSEPH K. (rising): Who is it?

- Right: five speeches, with "I am." for J.B., "Come in." for MR. T.J., and "Who is it?" for JOSEPH K. with the direction "rising". README.md says that a name with a period in it "needs a colon or a line to itself", and these have colons. NOTES.md says that such a speech "goes to the part that it names, and none of its heading is among anyone's words".
- Seen: four speeches are saved, and only the preview shows that anything is wrong. J.B. has none, and SARAH's first is "Are you well? J.B.: I am.", so her student types "Are you well?" and is told "4 words dropped". A part called MR. T says "J.: Come in." JOSEPH K says "(rising): Who is it?", and is marked wrong for dropping "rising". `GEORGE JR. (aside):` and `MRS. B. (aside):` go the same way.

**2. A word that's hyphenated at the end of a line can't be typed as one word.**
- Input: Dee pastes this, as it's broken on a printed page. Ann runs it, and types "Not until tomorrow." and "Not for thy fairy kingdom."

      OBERON: Give me that boy.
      TITANIA: Not until to-
      morrow.
      OBERON: Why?
      TITANIA: Not for thy fairy king-
      dom.

- Right: "2 of 2 right". Her answers differ from the script only by a hyphen and a line break, and the screen on which she types says "Capitals, punctuation and line breaks don't count." NOTES.md says that "a hyphenated word can be typed as one word or as two".
- Seen: each is "Missed: 1 word dropped, 1 word changed", and she gets "0 of 2 right". "King dom" and "king-dom" are accepted, so she has to remember where the printer broke the line.

There's also a way into bug 2 of the review above that needs no edit and no second tab. With the connection down or slow, Ann chooses "No prompt", types the speech from the full text that's still showing, and presses Enter. She's then told that her prompt "was changed on another screen", and the "No prompt" screen quotes the whole speech.

### For the owner to decide
- **A cut can take away "Run clean" with no warning.** Ann and Bo have run the first review's scene clean, and Ann has another run open. Dee cuts speech 6, and is told "Nobody loses progress with any other speech." The scene is then no longer run clean, and Ann's open run is out of date. A cut can't be undone, so Ann has to run it all again.
- **Two students with the same name can't be told apart.** If both are cast as TITANIA, the company has two rows that say "Ann", and either one asks "Remove Ann?". Removing the wrong one deletes her progress. No screen lets anyone change the name of an account that's in use.
- **A disabled account's plays go on without it.** Dee's card says "Waiting for Bo (3 to learn)", with nothing to say that he can't sign in. If Dee is disabled, her code still lets a new account in to read the script, and nobody can replace the code or delete the play.
- **A speech's directions can have only 200 characters in all,** which neither README.md nor NOTES.md says. Two directions of a sentence each refuse the whole paste, with "NORA has a direction of over 200 characters", and nothing says which of her speeches it is.
- **Old editions leave students things to type that nobody says.** `Give me that boy. [Exit.`, whose bracket is never closed, is wrong without "Exit", and that word is in the next cue. "Caesar" is wrong for "Cæsar".
