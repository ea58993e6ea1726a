# Learning Lines by Cue

This is a web app, written in Stet, that helps drama students learn their lines. A director enters a play's speeches, invites her students with a code, and casts them. A student is given his cue and types his speech. The app marks what he dropped, added or changed, and hides more of the prompt after each success, until he needs none. He can also *run* a scene, which asks for each of his speeches in turn, with no prompt and one try at each.

The director sees which scenes are ready, and which have been run clean. If she changes a speech's words or its cue, that speech is *reset*, and its students start it afresh. The rest of their progress is kept.

## Running it
You need Stet, and Node 22.15 or later. The app needs no settings on your own machine.

    stet run --watch    # serves it at http://127.0.0.1:8081
    stet test           # runs the tests, and with --scripts tries the built server too
    stet prove          # proves the claims

### From a new account to a learned speech
A director can take a part, so you can try both sides alone.

1. Run `stet run --watch`, and open http://127.0.0.1:8081.
2. Choose "Create an account". Enter `dee@example.com`, the name `Dee` and the password `a-password`, and choose "Join".
3. The terminal prints a code, in place of mailing it. Enter that, and choose "Join" again.
4. Enter the title `The Dream`, and choose "Start a play".
5. Name the first scene `The quarrel`, and choose "Add a scene".
6. Choose "Paste several", "Show an example" and "Add 4 speeches".
7. Choose "Cast". Type `Dee` in the field beside OBERON, and pick that name.
8. Choose "My lines", and then "Rehearse". You open the scene, and your prompt is the full text.
9. Type `ill met by moonlight titania`, and press Enter. You're told "Not quite: 1 word dropped." Choose "Try again".
10. Type `ill met by moonlight proud titania`, press Enter, and choose "Go again". Do that four times in all, and the prompt fades to nothing.
11. Type it once more, and press Enter. You're told "Word perfect, with no prompt. You've learned this speech."

## Limits
- An account directs up to 50 plays, and can join any number. A play holds up to 1,000,000 characters, and an edit or a paste that would take it past that is refused whole.
- A speech's directions have 200 characters in all.
- Nothing can tell whether a student has the script open beside him, and a speech can be learned straight after its marks have shown it.
- Beside another mistake, the marks can blame "1 1/2" for "1½".
- The warning before an edit names those whose progress it will reset. It leaves out students who are no longer cast, and says nothing of runs or "Run clean".
- Students with the same name look alike to the director.
- A student whose account is disabled isn't marked, and a disabled director's code still works.

## Pasting a script
A speech begins on a new line, with its part's name in capitals. The name is ended by a colon, a period or the end of the line, and a direction may stand before that, in square or round brackets. If the name is followed by a direction in square brackets, it needs nothing else to end it.

    HELMER: Is that my lark?
    HELMER. Is that my lark?
    HELMER
    Is that my lark?

    NORA [opening parcels]: Yes, it is!
    NORA (laughing). Yes, it is!
    NORA (at the door)
    Good night.
    NORA [aside] Oh!

    MRS. LINDE. How do you do, Nora?
    DR. RANK [going]. Good night.
    McMURPHY: Hello.

    J.B.: I am.
    JOSEPH K. (rising): Who is it?

A name has at least two capitals, and up to 40 characters. It may also have digits, spaces, hyphens, apostrophes and the signs #, & and /, but no comma. It has no small letter, except that a word may have Mc or Mac before its capitals, and the part is then saved in capitals. Any other line goes on with the speech before it. What's in square brackets is a direction wherever it stands, and a speech's directions are kept in order.

There are some limits, so look over the preview before you add the speeches:
- **Round brackets make a direction only between a name and its colon, period or end of line.** Anywhere else they're spoken, as in `HELMER: I know (and so do you) the sum.`
- **Only the period after MR, MRS, MS, DR or ST is known to be part of a name,** and only when the rest of the name follows, in capitals and ended in one of the ways above. So `DR. Come in.` is said by DR. Any other name with a period in it, such as PROF. HIGGINS, needs a colon or a line to itself.
- **A name can end in a period only if a colon follows,** at once or after its directions, or if it has a line to itself. That last period isn't saved, so `J.B.:` and `J.B.` both give the part J.B. Otherwise it's taken to end the heading, so `JOSEPH K. (rising) Who?` makes "rising" a spoken word, and `J.B. I am.` isn't a heading at all. And since `NORA. (aside): Oh.` has the colon, its "aside" is a direction.
- **Capitals after a name's period can be taken for more of the name.** `NORA. NO.` is a heading for a part called NORA. NO, and `NORA. 10:30` for one called NORA. 10, since they look just like PROF. HIGGINS. A colon after NORA settles them.
- **A square bracket that has no partner is just punctuation,** so an unclosed `[Exit.` is a word to learn.
- **A wrapped line can look like a heading,** so one that begins `BBC.` starts a part called BBC.
- **`NORA, RANK:` isn't a heading,** so it goes on with the speech before. Write `NORA & RANK:`, which is a part of its own.

## What's proved
The proofs are about what the server saves and sends. NOTES.md has the rules in full.

- **Only its director changes a play,** casts it or gets its report, and joining takes the play's current code. Only the student himself saves his progress, in a part that he's cast in. The code that fetches his progress and runs gives them only to him and his director.
- **An attempt is right just when it has the speech's words,** whatever its punctuation. The marks show a mistake just when there is one, and what they mark as right is right.
- **A student is sent his cue, and what his prompt shows of the speech.** The cue is the last ten words of the speech before. Each success hides more of the prompt, until there's none.
- **A speech becomes learned only when its student gives its words** at "No prompt" or in a run. It stays learned until it's reset or cut, or he's no longer in the company.
- **An edit resets each speech whose words or cue it changes, and no other.** An attempt or an answer that was typed for the old wording or cue is then refused.
- **A run asks for his speeches in order,** from the one where he begins to the scene's end. It sends no prompt, takes one answer to each, and makes a result only with its last.
- **The report calls a scene "Ready" or "Run clean" just when it is,** by the rules in NOTES.md. It also has the time at which each student last tried each speech.
- **A deleted play leaves nothing behind,** and no change takes an account or a play past its limit.

The proofs have these bounds:
- "No prompt" is proved of the prompt that the server has saved, and not of what's on the screen. The server takes the page's word for which wording and prompt it showed.
- They take as given which characters are letters, and how capitals, accents, "&" and words that are broken at a line's end are evened out.
- They know speeches and runs by their ids. That a scene's ids differ is checked on every edit, and a new release checks the saved rows before it starts.
- They rely on Stet's store and its sign-in, and say nothing of a call that panics, which saves nothing.

## What's only tested
- **All of the page is only tested,** including the example above, and that a screen with no prompt shows nothing that was typed for another try. So are races, lost replies and crashes.
- The reading of pasted scripts is tested with generated ones, in which each speech has to go to its own part, and no word may be lost.
- What the proofs take as given about words is tested with every letter, numeral and punctuation mark. Generated attempts test that the marks blame no more words than they have to, though not with fractions.
- Tests check that an edit or a casting is accepted and saves what was asked for, that a speech keeps its id, and that each run gets a new one. Edits, practice and runs in any order are compared with plain models.
- Tests check that outsiders see nothing of a play, that no reply gives away a classmate's progress, and that a code is hard to guess and shown only to the director. They also cover joining, leaving and accounts. That only staff can set someone else's name is checked on every change.
- Tests read back the lists, counts, results and reasons that people are shown, such as "Last rehearsed", who is rusty, and whom the warning before an edit names.
- Tests check the figures in the limits, how a play's characters are counted, and that all that fits is accepted. They also check, by the memory that it asks for, that a change doesn't slow down with the scenes that it leaves alone.

## Finding your way
The server is in src/, the page is in site/src/, and what both use is in share/. Start with share/script.stet, src/progress.stet and src/runs.stet. Then read src/state.stet for what's saved, src/rules.stet and src/rules/ for how it may change, and src/access.stet for who may do what. share/headings.stet has the forms of a pasted heading. The screens' tests are in src/ too. After changing a saved type, run `stet accept`.

The page uses Stet's look, data table, sortable lists, diff view, dialogs, menus, toasts, tooltips and comboboxes. It leaves four parts that might have fitted:
- **extra/diff_view** shows a director's changes, but not an attempt's marks, which have to ignore capitals and punctuation and name each kind of mistake.
- **extra/data_table** shows the students, but not each scene's run-throughs, where each player has a list of speeches under his name.
- **widgets/tabs,** since a play's sections are screens with addresses, and so are links.
- **widgets/shortcuts,** since rehearsing and running need only Enter.

## Putting it online
Stet's pages are experimental, and `stet doc KNOWN.pages` lists their known bugs.

Anyone can make an account. Staff and admins only look after accounts, at /people, and any admin can demote or disable another.

**There's no limit on accounts, or on calls.** Nor do progress and runs count toward a play's length. So someone who makes many accounts, or edits or rehearses without stopping, can still fill the server, and then nobody's progress is saved. If strangers can reach it, use invitations: set `anyone_may_join` to false in share/joining.stet, and have staff invite people at /people.

For a hosting service, run `stet release --verify --target x86_64-linux-gnu` and then `stet deploy docker`, which adds a Dockerfile and out/backup. Ship everything in out/, and give it these settings. `stet doc DEPLOY BACKUPS` has the rest.
- HOST=0.0.0.0 serves other machines, and PORT is 8080 by default. HOSTS lists the names that people call it by, separated by commas, such as notes.example.com or a router's nas.lan or nas.fritz.box. The server refuses any other, apart from an address or a local name such as localhost.
- STET_BEHIND_PROXY=https says that a proxy in front of it handles TLS. With no proxy, as on a local network, set it to `none`. Passwords and cookies then travel unencrypted.
- DATA is the folder that it saves in, which has to be on a disk that lasts. After the first start, set DATA_THERE=1, so that it won't start empty if that disk is missing. Back it up with `out/backup --from FOLDER --to NEW_FOLDER`, and never with cp.
- ADMIN_EMAIL and ADMIN_PASSWORD add an admin. Use an address that's yours, since its mail can reset the password. If no admin can sign in, a new address adds another.
- SMTP is the mail relay's HOST:PORT, and SMTP_LOGIN is user:password@HOST if it needs a login. MAIL_FROM is the sender's address, and SITE_URL is where a mail's links lead.
