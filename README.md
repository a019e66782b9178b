# One Message to the Boat

This is a shore team's desk for an ocean sailor's questions. The sailor can receive one short text a day, and the desk fits the most useful answers into it.

A *coordinator* types in each question, with an urgency and a short label. *Advisers* write a full answer and a terse one, and keep their discussion in notes. The desk fills the character allowance with terse answers in order of urgency, and expands them where there's room. The coordinator copies that draft, sends it outside the app, and marks it sent. An *admin* can do all of this, and also gives out the roles.

## Sending a first message

Start the server from this folder. It needs Stet, and Node 22.15 or later.

    ADMIN_EMAIL=you@example.com ADMIN_PASSWORD=a-long-password stet run --watch

1. Open http://127.0.0.1:8081, and sign in with that address and password.
2. Go to **Passage**, set **Allowance** to 44, and press **Save**.
3. Go to **Desk**. For each row below, press **New question**, fill in the first three columns, and press **Add question**.

   | Question | Urgency | Label | Full answer | Terse answer |
   |-|-|-|-|-|
   | How is the cat? | Low | CAT | The cat is well | Cat is well |
   | Is a gale coming? | Urgent | WX | Gale from the west on Tuesday | Gale Tue |
   | Should I reef? | Critical | RIG | Reef at once | Reef |

4. For each row, click its question on the desk, type its two answers, press **Save answer**, and go back to **Desk**. The draft now uses all 44 characters, since each `|` counts as two:

       RIG: Reef at once | WX: Gale Tue | +1 more

   RIG goes in full and WX goes tersely. CAT doesn't fit, so the *ending*, `+1 more`, counts it.
5. Press **Copy message**. That puts the text on your clipboard, and *holds* the copy still while the team works on. This is when you would send it to the boat.
6. Press **Mark sent**, and then **Yes, it's sent**. The text is now in the **Log**, and tomorrow's draft is:

       CAT: The cat is well

To bring in the team, invite them under **People**. With no mail settings, each invitation is printed in the terminal.

## Later in the passage

- An answer is *waiting* if its newest revision hasn't been sent and its question isn't set aside. One that's revised after it has gone waits again, and goes as `WX UPD: …`.
- An answer can have a **Last day**, in UTC. The draft is for today, or for tomorrow once today's message has gone. A waiting answer whose last day is before that is *out of date*, and stays out until it's given a later day, or none.
- If an answered question is reworded, its answer needs a *recheck*. The desk says "Question changed since this answer" until someone revises it or presses **Answer still stands**.
- If the question or its answer changes while you're typing, your first save is stopped so that you can read the change.
- If a copy went although someone discarded it, a coordinator can mark it sent from the **Log**.

NOTES.md has the rest of the rules.

## What's proved

`stet prove` proves these for any answers, any allowance and any saved data:
- A draft or a new copy never exceeds the allowance, by the desk's count. It has only whole answers, each once and under its own label, and any ending. It says UPD exactly when a different answer has been sent.
- The draft is packed from every waiting answer that isn't out of date. They go in order of urgency, then of last day, and then of the question's age. One is left out only if the terse answers ahead of it leave no room.
- An ending has the true number that are left out. Answers are expanded in their order, wherever they fit beside it. The code that drafts a message can't read a note.
- **Copy message** holds exactly the draft that the coordinator saw. They're refused only if that has changed or is empty, a copy is held, or today's message has gone. A held copy never changes, and a coordinator can mark it sent on any free day from its copying up to today.
- Only a held or a discarded copy is logged, exactly as it was copied, and a day's message never changes. A revision counts as sent exactly when a logged message carried it, and none is in two messages.
- A save keeps what was typed, once it's tidied. If that has the same words as the saved answer, only the last day can change. A save is refused if the page says that the typing began before a rewording.
- Rewording an answered question calls for a recheck. Only a different answer clears that, or someone saying in their own name that the answer stands.
- No question, note or revision is removed. A label doesn't change while its answer is in the held copy, or once it has been sent.
- An adviser can't change a question or the passage, or copy, discard or send a message. Nobody can sign their work with another's account.
- The notice after a copy says "Copied" only if the browser took the text that it was offered.

The proofs take Stet's store and its handling of calls on trust, and say nothing of a call that panics. Apart from that notice they end at the server's replies, so what someone "saw" is what their page reports. Most actions aren't proved to do only what was asked. Data from another release is only checked, as the server starts, for agreement between its messages and what's marked sent.

## What's only tested

`stet test --scripts` runs the tests, some of which need Chromium. Only they cover these:
- They check what each screen shows and sends, including its lists, its warnings, the adviser's forecast and the text that goes to the clipboard.
- They check that the form knows what its typing began on, stops one save if that has changed, and keeps what was typed.
- They check which characters count as two, that tidying keeps every word, and that a terse answer can't be the longer.
- They check that an answer that's left out stays in line, and that other fair requests are accepted and do what was asked.
- They check that labels are unique, that visitors see nothing, that advisers see no email addresses, and who may invite, disable or promote whom.
- They check lost replies, midnight, crashes, a failing disk, people who act at once, and data from four earlier releases.

Drawn runs also compare the server and its screens with a slow, plain desk in src/model.tests.

## Limits

- One server is one desk, for one passage.
- The allowance is from 20 to 2,000 characters, and starts at 160. A label may have 10 letters or digits, a question 1,000 characters, each wording of an answer 2,000, and a note 4,000.
- The desk counts as an SMS does, so each of `| [ ] { } ~ ^ \ €` takes two of the allowance. An accent, an emoji or a backtick can shorten a real SMS to 70 characters, and the desk doesn't count that. It warns of any character beyond ASCII, but not of a backtick.
- The ending never takes a terse answer's room, so a message with no ending may still have left answers out.
- If two copies both went, only one can be logged. An answer that only the other carried will go again.
- An answer that's set aside stays in a held copy. The only warning is the general one, "The desk has changed since this was copied".
- Right-to-left answers can be drawn beside the wrong numbered label, although the text itself is in the right order.
- The page can't tell if something else has replaced the text on your clipboard, so press **Copy again** if in doubt. If the browser refuses the clipboard, the text has to be selected with a pointer.
- Escape drops a question that's being typed, without asking.
- If you type over a colleague's change and then reload, your save is still stopped, but you aren't asked whose words to keep.
- **Send again** shows the coordinator as the new revision's author.
- People choose the names that are shown for them, so one can pass for another. Any admin can demote or disable the rest.

## Putting it online

For a hosting service, run `stet release --verify --target x86_64-linux-gnu` and then `stet deploy docker`, which adds a Dockerfile and out/backup. Ship everything in out/, and give it these settings. Stet's pages are experimental, and `stet doc DEPLOY BACKUPS` has the rest.
- HOST=0.0.0.0 serves other machines, and PORT is 8080 by default. HOSTS lists the names that people call it by, separated by commas, such as notes.example.com or a router's nas.lan or nas.fritz.box. The server refuses any other, apart from an address or a local name such as localhost.
- STET_BEHIND_PROXY=https says that a proxy in front of it handles TLS. With no proxy, as on a local network, set it to `none`. Passwords and cookies then travel unencrypted.
- DATA is the folder that it saves in, which has to be on a disk that lasts. After the first start, set DATA_THERE=1, so that it won't start empty if that disk is missing. Back it up with `out/backup --from FOLDER --to NEW_FOLDER`, and never with cp.
- ADMIN_EMAIL and ADMIN_PASSWORD add an admin. Use an address that's yours, since its mail can reset the password. If no admin can sign in, a new address adds another.
- SMTP is the mail relay's HOST:PORT, and SMTP_LOGIN is user:password@HOST if it needs a login. MAIL_FROM is the sender's address, and SITE_URL is where a mail's links lead.

Back up the data before you upgrade, since an earlier release may not start on what a later one has saved.

## The code

Start reading at share/packing.stet, which fills a message, and src/sending.stet, which freezes one. AGENTS.md says where the rest is.

The page uses Stet's look, extra/data_table, drafts, dialog, toasts, relative_time, avatar and icons. It leaves out three parts that might have fitted: extra/sortable, since urgency sets the order; extra/diff_view, since a revision is short enough to read whole; and extra/code_view, since its copy button wouldn't hold the text.
