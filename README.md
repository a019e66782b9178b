# One Message to the Boat

A shore team's desk for an ocean sailor's questions. The sailor can receive one short text a day, and the desk fits the most useful answers into it.

1. A **coordinator** types in each question, with an urgency and a short label.
2. **Advisers** write a full answer and a terse one, and see as they type whether it would fit. Their discussion goes in notes.
3. The desk fills the allowance with terse answers in order of urgency, and then expands them where there's room: `RIG: Reef at once | WX: Gale Tue`.
4. The coordinator presses **Copy message**, which holds that text still, sends it outside the app, and presses **Mark sent**. Whatever was left out, or has been revised meanwhile, waits for the next day.

One server is one desk, for one passage. NOTES.md has the rules, and the open questions.

## Starting it

    ADMIN_EMAIL=you@example.com ADMIN_PASSWORD=… stet run --watch

Sign in at http://127.0.0.1:8081, set the allowance under Passage, and invite the team under People. With no mail settings, each invitation is printed in the terminal. The server also starts with no settings at all, but nobody can sign in until there's an admin. Admins can demote or disable each other.

`stet prove` proves the claims, and `stet test --scripts` runs the tests. The tests and `--watch` need Node 22.15 or later. Run `stet accept` after changing a saved type.

Start reading at share/packing.stet, which fills a message, and src/sending.stet, which freezes one. src/state.stet has the data, src/rules.stet its rules, and site/src/ the page.

## What's proved

Of the packing, for any waiting answers and any allowance:
- The text never exceeds the allowance, counting labels and separators.
- It has only whole answers, terse or full, with their labels and separators.
- An answer is left out only if the terse answers that are at least as urgent leave it no room.
- An answer stays terse only if its full wording wouldn't fit in the room that's left.

Of every change to the saved data:
- A copied message fits the current allowance.
- What's marked sent is exactly the copy that was held, under a day from when it was copied up to today. A day's message is never changed, replaced or removed.
- A revision of an answer is marked sent only if a sent message carried that very revision. So one that was left out, or was written later, isn't.
- No question, note or revision is removed, and no note or revision is reworded.
- An adviser can't change a question or the passage, or copy, discard or send a message. Nobody can sign a question, an answer, a note or a message with another's account.

The proofs take Stet's store on trust. The compiler also checks that the code which drafts a message can't read a note.

## What's only checked or tested

That a copy is made of whole, saved, unsent answers is checked on every change, and isn't proved.

These are only tested:
- The order of the answers in a message, the order in which they're expanded, and the wording of labels. The packing is compared with a slow model too.
- Gathering the waiting answers from the store, and that a copy is the draft that the coordinator's screen showed.
- That visitors and people who have left are refused, and that advisers can't see email addresses.
- What each screen shows, and what happens with a stale screen, two people at once, a lost reply, midnight, a crash or a failing disk.

No test covers a browser that refuses to use the clipboard. The page is written to say so, and the held text can be selected by hand.

## Stet's parts

The page uses the look, extra/data_table, dialog, toasts, relative_time, avatar and icons. It leaves out three that might have fitted: extra/sortable, since urgency sets the order; extra/diff_view, since a revision is a line or two, which is easier to read whole; and extra/code_view, since its copy button wouldn't hold the text.

## Putting it online
Stet's pages are experimental.

For a hosting service, run `stet release --verify --target x86_64-linux-gnu` and then `stet deploy docker`, which adds a Dockerfile and out/backup. Ship everything in out/, and give it these settings. `stet doc DEPLOY BACKUPS` has the rest.
- HOST=0.0.0.0 serves other machines, and PORT is 8080 by default. HOSTS lists the names that people call it by, separated by commas, such as notes.example.com or a router's nas.lan or nas.fritz.box. The server refuses any other, apart from an address or a local name such as localhost.
- STET_BEHIND_PROXY=https says that a proxy in front of it handles TLS. With no proxy, as on a local network, set it to `none`. Passwords and cookies then travel unencrypted.
- DATA is the folder that it saves in, which has to be on a disk that lasts. After the first start, set DATA_THERE=1, so that it won't start empty if that disk is missing. Back it up with `out/backup --from FOLDER --to NEW_FOLDER`, and never with cp.
- ADMIN_EMAIL and ADMIN_PASSWORD add an admin. Use an address that's yours, since its mail can reset the password. If no admin can sign in, a new address adds another.
- SMTP is the mail relay's HOST:PORT, and SMTP_LOGIN is user:password@HOST if it needs a login. MAIL_FROM is the sender's address, and SITE_URL is where a mail's links lead.
