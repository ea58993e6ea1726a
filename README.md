# Learning Lines by Cue

A rehearsal app for drama students, written in Stet. A director types or pastes a play's speeches, invites her students with a code, and casts them. A student is given his cue and types his speech. The app marks what he dropped, added or changed, and hides more of the prompt after each success, until he's off book. The director sees which scenes are ready, and before she rewrites, moves or cuts a speech, whose progress that will reset.

    stet run --watch    # serves it at http://127.0.0.1:8081, and needs Node 22.15 or later
    stet test           # add --scripts to try the built server too
    stet prove

It needs no settings. Create an account with the code that's printed in place of a mail, and start a play. To try both sides alone, add a scene, choose "Paste several" and "Show an example", and cast yourself.

Anyone can make an account, unless share/joining.stet says otherwise. Staff and admins only look after accounts, at /people, and any admin can demote or disable another.

## Pasting a script
A speech begins on a new line, with its part's name in capitals. The name is ended by a colon, a period or the end of the line, and a direction may stand before that, in square or round brackets.

    HELMER: Is that my lark?
    HELMER. Is that my lark?
    HELMER
    Is that my lark?

    NORA [opening parcels]: Yes, it is!
    NORA (laughing). Yes, it is!
    NORA (at the door)
    Good night.

    MRS. LINDE. How do you do, Nora?
    DR. RANK [going]. Good night.

A name has at least two capitals, and up to 40 characters. Any other line goes on with the speech before it. What's in square brackets is a direction wherever it stands, and a speech's directions are kept in order.

There are two limits:
- **Round brackets make a direction only between a name and its colon, period or end of line.** Anywhere else they're spoken, as in `HELMER: I know (and so do you) the sum.`
- **Only the period after MR, MRS, MS, DR or ST is known to be part of a name,** and only when the rest of the name follows, in capitals and ended in one of the three ways. So `DR. Come in.` is said by DR. Any other name with a period in it, such as PROF. HIGGINS, needs a colon or a line to itself.

## What's proved
These hold for every change that the server can make (src/rules.stet):
- A speech is saved as learned only when its student's saved prompt was "none", and the attempt that's saved with it has the speech's words. It then stays learned until it's reset or cut, or he leaves the company.
- Progress is saved only by its own student, in a part that he's cast in, and under the speech's current wording.
- An edit resets each speech whose words or cue it changes, and no other. This takes it that no two speeches have the same id.
- Only its director changes a play or its script, or gives anyone a part.

These are proved of the functions that decide them. That each is given the right rows, and that its answer is used and shown rightly, is only tested.
- An attempt is turned away as out of date just when it was typed for another wording, or with another prompt.
- A right attempt moves on to a later prompt, or with no prompt, makes the speech learned. A wrong one does neither.
- Progress from before a reset is never reported as learned.
- A scene is ready just when it has speeches, each has a player, and each of those has learned it.
- The one function through which queries can read progress gives it only to its student and his director.

## What's only tested
The proofs take three things as given: when two texts have the same words (share/words.stet), which words make a cue (share/script.stet), and the lookup of a student's parts. Those are tested, the first on generated texts too, and runs of edits are compared with a plain model.

The marks, what each prompt hides, the reading of pasted scripts, that outsiders see nothing of a play, and all of the page are only tested. So are races, lost replies and crashes. Generated scripts test that each pasted speech goes to its own part, and that no word is lost.

Nothing can tell whether a student has the script open beside him.

## Finding your way
NOTES.md has the rules and the open questions. In the code, start with share/script.stet and src/progress.stet, and then src/state.stet and src/access.stet. The screens are in site/src/, and their tests are in src/. After changing a saved type, run `stet accept`.

The page uses Stet's look, data table, sortable lists, diff view, dialogs, menus, toasts, tooltips and comboboxes. It leaves three parts that might have fitted:
- **extra/diff_view** shows a director's changes, but not an attempt's marks, which have to ignore capitals and punctuation and name each kind of mistake.
- **widgets/tabs,** since a play's sections are screens with addresses, and so are links.
- **widgets/shortcuts,** since rehearsing needs only Enter.

## Putting it online
Stet's pages are experimental, and `stet doc KNOWN.pages` lists their known bugs.

For a hosting service, run `stet release --verify --target x86_64-linux-gnu` and then `stet deploy docker`, which adds a Dockerfile and out/backup. Ship everything in out/, and give it these settings. `stet doc DEPLOY BACKUPS` has the rest.
- HOST=0.0.0.0 serves other machines, and PORT is 8080 by default. HOSTS lists the names that people call it by, separated by commas, such as notes.example.com or a router's nas.lan or nas.fritz.box. The server refuses any other, apart from an address or a local name such as localhost.
- STET_BEHIND_PROXY=https says that a proxy in front of it handles TLS. With no proxy, as on a local network, set it to `none`. Passwords and cookies then travel unencrypted.
- DATA is the folder that it saves in, which has to be on a disk that lasts. After the first start, set DATA_THERE=1, so that it won't start empty if that disk is missing. Back it up with `out/backup --from FOLDER --to NEW_FOLDER`, and never with cp.
- ADMIN_EMAIL and ADMIN_PASSWORD add an admin. Use an address that's yours, since its mail can reset the password. If no admin can sign in, a new address adds another.
- SMTP is the mail relay's HOST:PORT, and SMTP_LOGIN is user:password@HOST if it needs a login. MAIL_FROM is the sender's address, and SITE_URL is where a mail's links lead.
