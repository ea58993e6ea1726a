# Learning Lines by Cue

A rehearsal app for drama students, written in Stet. A director types or pastes a play's speeches, invites her students with a code, and casts them. A student is given his cue and types his speech. The app marks what he dropped, added or changed, and hides more of the prompt after each success, until he's off book. From "My lines" he can also run a scene to its end, from its start or from any of his speeches, with no prompt and one try at each speech. The director sees which scenes are ready and which have been run clean, and before she rewrites, moves or cuts a speech, whose progress that will reset.

    stet run --watch    # serves it at http://127.0.0.1:8081, and needs Node 22.15 or later
    stet test           # add --scripts to try the built server too
    stet prove

It needs no settings. Create an account with the code that's printed in place of a mail, and start a play. To try both sides alone, add a scene, choose "Paste several" and "Show an example", and cast yourself.

Anyone can make an account, unless share/joining.stet says otherwise. Staff and admins only look after accounts, at /people, and any admin can demote or disable another.

An account directs up to 50 plays, and can join any number. A play holds up to 1,000,000 characters, counting each speech's words, part and direction. An edit or a paste that would take it past that is refused whole.

## Pasting a script
A speech begins on a new line, with its part's name in capitals. The name is ended by a colon, a period or the end of the line, and a direction may stand before that, in square or round brackets. If the name is followed by a direction in square brackets, it needs nothing else to end it.

    HELMER: Is that my lark?
    HELMER. Is that my lark?
    HELMER
    Is that my lark?

    NORA [opening parcels]: Yes, it is!
    NORA (laughing). Yes, it is!
    NORA (at the door)
    Good night.
    NORA [aside] Oh!

    MRS. LINDE. How do you do, Nora?
    DR. RANK [going]. Good night.
    McMURPHY: Hello.

    J.B.: I am.
    JOSEPH K. (rising): Who is it?

A name has at least two capitals, and up to 40 characters. It may also have digits, spaces, hyphens, apostrophes and the signs #, & and /, but no comma. It has no small letter, except that a word may have Mc or Mac before its capitals, and the part is then saved in capitals. Any other line goes on with the speech before it. What's in square brackets is a direction wherever it stands, and a speech's directions are kept in order.

There are some limits, so look over the preview before you add the speeches:
- **Round brackets make a direction only between a name and its colon, period or end of line.** Anywhere else they're spoken, as in `HELMER: I know (and so do you) the sum.`
- **Only the period after MR, MRS, MS, DR or ST is known to be part of a name,** and only when the rest of the name follows, in capitals and ended in one of the ways above. So `DR. Come in.` is said by DR. Any other name with a period in it, such as PROF. HIGGINS, needs a colon or a line to itself.
- **A name can end in a period only if a colon follows,** at once or after its directions, or if it has a line to itself. That last period isn't saved, so `J.B.:` and `J.B.` both give the part J.B. Otherwise it's taken to end the heading, so `JOSEPH K. (rising) Who?` makes "rising" a spoken word, and `J.B. I am.` isn't a heading at all. And since `NORA. (aside): Oh.` has the colon, its "aside" is a direction.
- **Capitals after a name's period can be taken for more of the name.** `NORA. NO.` is a heading for a part called NORA. NO, and `NORA. 10:30` for one called NORA. 10, since they look just like PROF. HIGGINS. A colon after NORA settles them.
- **A square bracket that has no partner is just punctuation,** so an unclosed `[Exit.` is a word to learn.
- **`NORA, RANK:` isn't a heading,** so it goes on with the speech before. Write `NORA & RANK:`, which is a part of its own.

## What's proved
The proofs are about what the server saves and sends. **The page is only tested,** and the other gaps are under "Where the proofs stop".

A speech is *reset* when an edit makes its students start it afresh, and it then says "Changed" to those who had worked on it. A run is *up to date* while it has just its student's speeches, in order and with none reset. For a run from part way, only those from its first to the scene's end count.

**Who may do what**
- Only its director changes a play or its script, casts anyone, or gets its report.
- Joining succeeds only with the play's current code.
- Only the student himself saves his progress or answers in his run. He can do so only in a part that he's cast in, and for a speech's current wording.
- The code that fetches a student's progress and runs gives them only to him and his director. That no reply passes them on to a classmate is only tested.

**Words, cues and marks**
- Two texts have the same words just when they have the same letters and digits, and no two of those touch in one text and have a space between them in the other. Punctuation and signs never count, so "we'll" is "well", and "£1.5" is "$15". The exception is "&", which is the word "and". A line break is a space, unless it follows a word's hyphen, and telling those apart is only tested.
- A cue is the last ten words of the speech before, or all of a shorter one. A scene's first speech has none.
- Each prompt shows just the letters that its name says. After a success, either there's no prompt, or more letters are hidden and none has come back.
- The marks leave out nothing of the speech or the attempt, and show a mistake just when the attempt is wrong. What they mark as right is right. It isn't proved that they blame only the words that were wrong.

**Learning**
- A speech becomes learned only when its student gives its words, either at "No prompt" or as the answer that his run has just asked for. No edit or casting makes it learned, or brings back progress from before a reset.
- It then stays learned until it's reset or cut, or he's no longer in the company. So no run takes it away.
- He gets a speech's rehearsal screen just when he's cast in its part. It's sent the speech's cue, what his prompt shows, and whether he has learned it.
- His attempt is accepted just when he's cast, and it was typed for the current wording, cue and prompt. It's right just when it has the speech's words. A right one moves him to the next prompt, or with no prompt makes the speech learned. A wrong one does neither.
- His choice of prompt is accepted just when he's cast, and it was made for the current wording and cue. It saves that prompt, and leaves "learned" as it was.
- The time at which he last tried a speech is set by each attempt at it and each answer to it in a run. A choice of prompt leaves it, even after a reset, and no change clears it while his progress is kept. His director's report has that time. Picking his latest for "Last rehearsed" is only tested.
- An attempt or a choice of prompt abandons his open run of that scene, and leaves his result and "Rusty" as they were. The rehearsal screen is told just when he has a run open.

**Runs**
- He can run a scene just when he speaks in it, and none of his speeches there is "Changed". The run has all of them, in order.
- He can run from a chosen speech just when it's his, and neither it nor a later one of his in the scene is "Changed". The run has that one and each of his later ones, in order, and no other. It's from part way just when he has an earlier one.
- Starting a run leaves his result and all progress as they were.
- While he's asked for a speech, his screen is sent only the scene's title, his place, the cue and who says it, and his part and direction.
- His answer is accepted just when it's for the next speech of his open run, and that run is up to date. It changes his progress with that speech alone, so never with one before the run's first.
- An answer is right just when it has the speech's words. The speech is then learned, at "No prompt", and isn't rusty. Any other answer adds a miss and leaves the prompt and "learned" as they were, and a learned speech is then rusty.
- A refused start or answer saves nothing.
- Only a run's last answer makes or replaces a result. A result is deleted, with any open run, just when its scene is, or he's no longer in the company.

**The director's report**
- A scene is "Ready" just when it has speeches, someone is cast in each, and everyone who is cast has learned his.
- It's "Run clean" just when it's ready, and all three of these are true of everyone who is cast in it:
  - He isn't rusty in any of his speeches there.
  - His latest result is up to date, and has no miss.
  - He got all his speeches right, as they now stand, in one run. That run is either his latest result or his last finished run of the whole scene.
- So a run that leaves out one of his speeches is never enough by itself. It can bring "Run clean" back, though, as long as his last finished run of the whole scene had no miss and is up to date.

**Edits and limits**
- An edit resets each speech whose words or cue it changes, and no other. A cue counts as unchanged if the whole speech before still has the same words.
- However many edits there are, a speech's letters can't change without a reset. Its spaces can, as from "now here" to "now-here" and then to "nowhere".
- The warning before an edit is given just the speeches that the edit would reset. Which students it names is only tested, and it names only those who are now cast.
- A deleted play leaves no script, company, progress or runs, and a cut speech leaves no progress.
- No new play takes its director over 50, and no scene grows unless its play then has at most 1,000,000 characters. The two figures, and the counting, are only tested.

### Where the proofs stop
- "No prompt" is proved of the prompt that the server has saved, and not of what's on the student's screen. The server also takes the page's word for which wording and prompt it showed.
- The proofs take as given which characters are letters or apostrophes, and how capitals, accents, "&" and words that are broken at a line's end are evened out (`is_letter`, `is_spoken`, `is_apostrophe`, `folded` and `unbroken` in share/words.stet). Tests try every letter in both cases, every numeral, every punctuation mark, "&" and broken lines in drawn texts, and that a character has to be typed just when the prompts hide it.
- They know speeches and runs by their ids. It's only tested that a speech keeps its id through an edit, and so its progress, and that each run gets a new one, so that an answer from an earlier run is refused.
- They rely on Stet's store and its sign-in, and say nothing of a call that panics, which saves nothing.

## What's checked at run time
- No two speeches in a scene have the same id. The proofs about resets rest on that, and it's checked on every edit.
- A new release doesn't start on saved rows in which ids repeat, progress has outlived its speech or is ahead of it, or a run has outlived its scene or its student's place in the company. The proofs take it from there.
- Only staff can set someone else's name.

## What's only tested
- That an edit or a casting is accepted, and saves what was asked for. Runs of edits are compared with a plain model. A cut is tried after each kind of edit, and during a rewrite from elsewhere.
- That all that fits in the two limits is accepted, that deleting or cutting makes room, and that a play that's already too long can be rehearsed and edited.
- That lists of scenes, lines and players leave nothing out, and their counts, names and sticking points.
- The date, score, starting point and missed speeches that a result shows, where "Out of date" and "Changed" are shown, which speeches and students are listed or counted as rusty, and the reason that's given for a refusal. Runs, practice, edits and casting in any order are compared with a plain model.
- That the marks blame no more words than they have to. Generated attempts test that for plain words, hyphens, broken words, apostrophes and "&", but not for fractions.
- That outsiders see nothing of a play, that only the director sees its code, and that no reply gives away a classmate's progress or result.
- That a code to join has ten characters, each of which can be any of 31.
- That no other call lets someone into a company, and that joining again keeps his parts.
- That a director can't leave her play, and that a student's progress goes when he does.
- The reading of pasted scripts. Generated scripts test that each speech goes to its own part, and that no word is lost.
- That a change doesn't slow down with the scenes that it leaves alone. The test goes by the memory that each asks for.
- That a screen with no prompt doesn't show what was typed for another prompt, wording or turn. Prompts, edits, runs, Back, reloads and slow connections are tried in any order.
- All of the page, and races, lost replies and crashes.

Nothing can tell whether a student has the script open beside him.

## Finding your way
NOTES.md has the rules and the open questions. In the code, start with share/script.stet, src/progress.stet and src/runs.stet, and then src/state.stet and src/access.stet. The screens are in site/src/, and their tests are in src/. After changing a saved type, run `stet accept`.

The page uses Stet's look, data table, sortable lists, diff view, dialogs, menus, toasts, tooltips and comboboxes. It leaves four parts that might have fitted:
- **extra/diff_view** shows a director's changes, but not an attempt's marks, which have to ignore capitals and punctuation and name each kind of mistake.
- **extra/data_table** shows the students, but not each scene's run-throughs, where each player has a list of speeches under his name.
- **widgets/tabs,** since a play's sections are screens with addresses, and so are links.
- **widgets/shortcuts,** since rehearsing and running need only Enter.

## Putting it online
Stet's pages are experimental, and `stet doc KNOWN.pages` lists their known bugs.

**There's no limit on accounts, or on calls.** Nor do progress and runs count toward a play's length. So someone who makes many accounts, or edits or rehearses without stopping, can still fill the server, and then nobody's progress is saved. If strangers can reach it, use invitations: set `anyone_may_join` to false in share/joining.stet, and have staff invite people at /people.

For a hosting service, run `stet release --verify --target x86_64-linux-gnu` and then `stet deploy docker`, which adds a Dockerfile and out/backup. Ship everything in out/, and give it these settings. `stet doc DEPLOY BACKUPS` has the rest.
- HOST=0.0.0.0 serves other machines, and PORT is 8080 by default. HOSTS lists the names that people call it by, separated by commas, such as notes.example.com or a router's nas.lan or nas.fritz.box. The server refuses any other, apart from an address or a local name such as localhost.
- STET_BEHIND_PROXY=https says that a proxy in front of it handles TLS. With no proxy, as on a local network, set it to `none`. Passwords and cookies then travel unencrypted.
- DATA is the folder that it saves in, which has to be on a disk that lasts. After the first start, set DATA_THERE=1, so that it won't start empty if that disk is missing. Back it up with `out/backup --from FOLDER --to NEW_FOLDER`, and never with cp.
- ADMIN_EMAIL and ADMIN_PASSWORD add an admin. Use an address that's yours, since its mail can reset the password. If no admin can sign in, a new address adds another.
- SMTP is the mail relay's HOST:PORT, and SMTP_LOGIN is user:password@HOST if it needs a login. MAIL_FROM is the sender's address, and SITE_URL is where a mail's links lead.
