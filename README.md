# One Message to the Boat

A shore team's desk for an ocean sailor's questions. The sailor can receive one short text a day, and the desk fits the most useful answers into it.

1. A **coordinator** types in each question, with an urgency and a short label.
2. **Advisers** write a full answer and a terse one, and see as they type whether it would fit. Their discussion goes in notes.
3. The desk fills the allowance with terse answers in order of urgency, and then expands them where there's room: `RIG: Reef at once | WX: Gale Tue`. If answers are left out, the message ends with their number, as in `| +1 more`.
4. The coordinator presses **Copy message**, which holds that text still, sends it outside the app, and presses **Mark sent**. Whatever was left out, or has been revised meanwhile, waits for the next day. If a copy went although someone discarded it, it can be marked sent from the **Log**.

Until a coordinator's own browser has put the held text on its clipboard, the card tells them that it isn't there. The page can't know what's copied afterwards, so it won't warn if something else has replaced the text. Press **Copy again** if in doubt.

The ending takes its room before any full wording, but never from a terse answer. So a message that's full of terse answers goes without it, even if it leaves some out.

The desk counts as an SMS does: each of `| [ ] { } ~ ^ \ €` is two characters, so a separator is four. A character beyond ASCII can shorten an SMS to 70 characters. The desk warns of such a character, but doesn't count that.

If a question's words change once it has an answer, the desk marks it until someone revises the answer or presses **Answer still stands**.

An answer can have a **Last day**, in UTC. Among equally urgent answers, the earlier last day goes first. Once it's too late for the draft, the answer waits under **Out of date** until it's given a later day, or none.

If a question is reworded while someone is typing its answer, or a colleague changes that answer, their first save is stopped, even if they've reloaded or left the page meanwhile.

One server is one desk, for one passage. NOTES.md has the rules, and the open questions.

## Starting it

    ADMIN_EMAIL=you@example.com ADMIN_PASSWORD=… stet run --watch

Sign in at http://127.0.0.1:8081, set the allowance under Passage, and invite the team under People. With no mail settings, each invitation is printed in the terminal. The server also starts with no settings at all, but nobody can sign in until there's an admin. Admins can demote or disable each other.

`stet prove` proves the claims, and `stet test --scripts` runs the tests. The tests and `--watch` need Node 22.15 or later, and one test needs Chromium. Run `stet accept` after changing a saved type. An earlier release won't start on data that this one has saved, so back that up before you upgrade.

Start reading at share/packing.stet, which fills a message, and src/sending.stet, which freezes one. src/state.stet has the data, src/rules.stet its rules, and site/src/ the page.

## What's proved

These words are used below. src/meaning.stet defines the first two and the last for the claims.
- An answer is *waiting* if its newest revision hasn't been sent and its question isn't set aside.
- It's *out of date* if its last day is before the draft's day, which is today, or tomorrow once today's message has gone.
- A copy is *held* from **Copy message** until it's marked sent or discarded.
- A question's *mark* is the warning "Question changed since this answer".
- Two answers have the *same words* if they're equal once both are tidied, as saving does. Otherwise they're *different*.

Of how a message is filled, for any waiting answers and any allowance:
- The text never exceeds the allowance, counting labels, separators and the ending. That's by the desk's count. An accent, an emoji or a backtick can make a real SMS hold less, and the desk doesn't warn of a backtick.
- It has only whole answers, terse or full, with their labels and separators, and none of them twice. Nothing but the ending follows them.
- They're in order of urgency, whatever their last days. Among equals the earlier last day is first, those with none are last, and the older question's is first in a tie.
- An answer is left out only if the terse answers that are ahead of it leave it no room, so none is left out for the ending's sake.
- A message that leaves N answers out ends with `+N more`, if its terse answers leave room for that. So one with no ending may still have left some out. There's no ending if nothing is left out, or if no answer fits.
- Answers are expanded in the same order. Each goes in full exactly when that fits beside the ending, with those after it left terse.

Early releases counted every character as one, so an old answer's full wording may now be the shorter. It then stands in for the terse one.

Of what the server does when the page asks, for any saved data:
- The draft is packed from every waiting answer that isn't out of date, and no other, into the current allowance. Each is under its own question's label, and says UPD exactly when a different answer has been sent.
- The number in the draft's ending is exactly how many waiting answers it leaves out, apart from those that are out of date.
- The desk is given that draft and its day, the held copy and today's frozen message. The Questions table is given the same day. The log is given every frozen message, under its own day. A coordinator's log is also given the text of every discarded copy that's kept.
- Copying holds the current draft. It's refused if that differs from the one that the coordinator saw, in its text or its revisions. It's also refused if the draft is empty, a copy is held or today's message has gone, and a coordinator is refused for no other reason.
- Only the copy that the coordinator chose is marked sent or discarded. If marking succeeds, that copy is in the log, under the day that they meant.
- A coordinator can mark a held copy sent on any day from its copying up to today, whatever has been revised since, if that day has no message yet. The same goes for a discarded copy that's kept, whatever the allowance, unless another is held or one of its labels has changed.
- The desk and a question's page are told truly whether a question has a mark.
- Saying that an answer stands clears that question's mark and changes nothing else. It's refused if the question has been reworded, or the answer revised, since they were seen.
- Saving makes what was typed, once it's tidied, the question's newest answer and last day. But if it has the same words as the newest, only the last day changes, and the saved words stay exactly as they are.
- An answer isn't saved if its question has been reworded since the typing began. The server relies on the page to say when that was, which is only tested.
- **Send again** is refused for an answer that would be out of date.

Of every change to the saved data, even by code that's added later:
- A new copy is the draft, packed as above, and is made only on a day that has no message yet.
- A new copy is made of whole answers that are waiting, in their newest revision. Each appears once, under its own question's label, with nothing else in its heading but a UPD that's due. Any ending has the true number.
- No new copy carries an answer whose last day has passed, and each records its answers' last days.
- A last day is only set on an answer, and never before today. No revision is added under one that has passed.
- A new copy fits the allowance. A held copy never changes, and the allowance is never lowered below its length.
- A discarded copy is kept, unchanged, until a message is next marked sent, and no longer.
- What's marked sent is exactly the held copy. If none is held, it may be a discarded one whose labels haven't changed. It's logged under a day from its copying up to today. A day's message is never changed, replaced or removed.
- A revision counts as sent exactly when a sent message carried it, so one that was left out or written later doesn't. No revision is in two messages, since sending an answer again makes a new one.
- A label doesn't change while its answer is in the held copy, or once it has been sent.
- Changing an answered question's words marks it, and nothing else does. The mark goes only with a different answer, or when someone says in their own name that the answer stands.
- A new copy records how often each of its questions has been reworded, so that a later rewording can be noticed.
- No question, note or revision is removed, and no note or revision is reworded. A new revision comes after its question's others. It has different words from the one before, unless it repeats that one exactly and leaves the last day alone, as **Send again** does.
- An adviser can't change a question or the passage, or copy, discard or send a message. Nobody can sign a question, an answer, a note or a message with another's account, though they can take the same name.

Of the page:
- Once the server says that it holds a copy, the text is offered to the clipboard once, and one notice follows. That says "Copied" if the browser took the text, and "It isn't on your clipboard" if it didn't. That step notes the copy as being on the clipboard only if the browser took the text. No other code writes to the clipboard.

The compiler also checks that the code which drafts a message can't read a note, and that no change skips these proofs.

### Where the proofs stop
- They take Stet's store and its handling of calls on trust, and say nothing of a call that panics.
- Apart from that step, they end at the server's replies. Nothing is proved about what the page draws or sends, or which text it offers to the clipboard. So what someone "saw" is what their page says that it showed.
- That a copy is the draft that was seen is proved of **Copy message** alone.
- Most actions aren't proved to do only what was asked. A slip in one could copy or discard the message, set a question aside, change an urgency or a last day, or say that an answer stands. So an answer that's left out is proved to stay unsent, but that it stays in line is only tested.
- They start from the answer as it's saved. New words are proved to be the tidied text and never a shortening of that. Tidying twice is proved to change nothing more, but that it keeps every word is only tested.
- They cover this build's changes. Of rows that another release saved, a new build checks as it starts that what each message carried is marked with its day, and that the answers in a held or a discarded copy are unsent. It doesn't start if they aren't.

## What's only checked or tested

The rules about every change are also checked as each one is saved. That no two questions share a label is only checked, by the store.

These are only tested:
- What each screen shows, including that every question is listed, its status and the forecast for an adviser, that the clipboard gets the text that's held, and that the card warns until it has.
- Which characters count as two. The proofs take that from share/sms.stet, which is tested on every character there is.
- That a question is saved with the words and the urgency that were given, and that **Send again** repeats the same words.
- That saving refuses new words if the terse ones are the longer. The comparison is proved, but not that saving makes it.
- That the log names the questions that have been reworded since a message was copied.
- Which answers the desk and the Questions table call out of date or on their last day, which ones a copy warns of, and which the log says went after their last day.
- That the answer form knows which words of the question, and which answer, its typing began on, stops one save if either has changed, and keeps what was typed.
- That tidying an answer keeps every word and drops what can't be seen, and that labels are put in capitals.
- That other fair requests are accepted, such as revising an answer, saying that one stands, setting one aside or sending one again.
- That visitors and people who have left are refused and can't tell what's on the desk, that advisers can't tell anyone's email address, and who may invite, disable or promote whom.
- What happens with a stale screen, a lost reply, midnight, a crash or a failing disk.

Four files compare the real server with the slow, plain desk in src/model.tests:
- src/voyage.tests draws runs of several days that mix revising, changing last days, rewording, confirming, relabeling, setting aside, copying, discarding, sending a held or a discarded copy, sending again, stale screens and crashes. After each step it checks the draft, the copies, the log, the marks, the last days and what's waiting. Its desk has four questions, and the largest message has a test of its own.
- src/races.tests takes three steps at once, such as saving an answer while the message is copied or marked sent. The outcome has to match some order of those steps. With `--thorough`, each race is run about 200 times, in varied orders.
- src/forecast.tests checks what an adviser is told as they type against what saving it would lead to.
- src/standing.tests checks what the desk, the Questions table and a question's page say of each question.

src/upgrade.tests starts this build on data that each of four earlier releases saved, one of which kept invisible characters.

src/save_stop.tests draws runs in which an adviser types or pastes, and reloads, goes Back, follows a link or reopens the tab, while the question is reworded and a colleague changes the answer. It checks which saves are stopped, which fields are pointed out, and what the form holds.

src/handover.tests draws runs with two coordinators, and checks when one is warned that their copy was discarded. src/clipboard.tests does the same with lost and late replies, and checks the card against what's really on the clipboard.

A test's browser can't be made to refuse the clipboard, so only the proof covers that. The held text can then be selected with a pointer, but has no control that selects it from the keyboard.

## Stet's parts

The page uses the look, extra/data_table, drafts, dialog, toasts, relative_time, avatar and icons. It leaves out three that might have fitted: extra/sortable, since urgency sets the order; extra/diff_view, since a revision is a line or two, which is easier to read whole; and extra/code_view, since its copy button wouldn't hold the text.

## Putting it online
Stet's pages are experimental.

For a hosting service, run `stet release --verify --target x86_64-linux-gnu` and then `stet deploy docker`, which adds a Dockerfile and out/backup. Ship everything in out/, and give it these settings. `stet doc DEPLOY BACKUPS` has the rest.
- HOST=0.0.0.0 serves other machines, and PORT is 8080 by default. HOSTS lists the names that people call it by, separated by commas, such as notes.example.com or a router's nas.lan or nas.fritz.box. The server refuses any other, apart from an address or a local name such as localhost.
- STET_BEHIND_PROXY=https says that a proxy in front of it handles TLS. With no proxy, as on a local network, set it to `none`. Passwords and cookies then travel unencrypted.
- DATA is the folder that it saves in, which has to be on a disk that lasts. After the first start, set DATA_THERE=1, so that it won't start empty if that disk is missing. Back it up with `out/backup --from FOLDER --to NEW_FOLDER`, and never with cp.
- ADMIN_EMAIL and ADMIN_PASSWORD add an admin. Use an address that's yours, since its mail can reset the password. If no admin can sign in, a new address adds another.
- SMTP is the mail relay's HOST:PORT, and SMTP_LOGIN is user:password@HOST if it needs a login. MAIL_FROM is the sender's address, and SITE_URL is where a mail's links lead.
