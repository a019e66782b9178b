# Notes

README.md explains the words that are used here, such as waiting, held, out of date and recheck, and gives the limits.

## Rules that must always hold

### Who may do what
- A visitor sees nothing but the sign-in form. People join only by invitation.
- An **adviser** sees every question, answer, note and message. They write and revise answers, set their last days, say that an answer still stands, and add notes.
- A **coordinator** may also enter and edit questions, set their urgency, set the allowance, copy the message and mark it sent. They invite and disable advisers, and see the team's email addresses.
- An **admin** may also give out roles.
- Nobody can put anything under someone else's account.

### The message
- No new copy exceeds the allowance by the desk's count, with its labels, separators and any ending.
- No answer is ever cut short. Each is a waiting question's newest, and goes whole, at most once, under that question's label.
- Terse answers go in first, most urgent first. An answer never loses its place to a less urgent one, to anyone's full wording or to the ending. Answers are then expanded in the same order, wherever there's room beside the ending.
- A draft has an ending exactly when it carries some answers, leaves others out, and its terse answers leave room for one. The number is that of all the waiting answers that it leaves out, apart from those that are out of date.
- An out-of-date answer is in no draft and takes no room, however urgent it is, and no earlier revision goes instead. No new copy carries an answer whose last day has passed.
- Notes and last days never go to the boat.

### Sending
- Marking a message sent freezes exactly the text that a coordinator saw and copied, whatever has changed since. The log holds no other text. There's at most one message a day, and no revision is in two of them.
- A coordinator is never shown a held copy that their browser hasn't put on the clipboard without being told so.
- An answer stops waiting only when a logged message has carried it or its question is set aside, so one that's left out, since revised or out of date is never lost. One that went goes again only if it's revised, or a coordinator has it sent again.
- Every discarded copy is kept until a message is next marked sent.
- A sent message is never changed or removed. Nor is a note, or any revision of an answer.
- A copy keeps its text, and the last days that its answers had when it was taken. The log says, for good, where an answer went after that day, and where a question was reworded after the copy was taken.

### Changing an answer
- However an answer was entered, and wherever its author went meanwhile, it isn't saved past a rewording or a colleague's change that came after the typing began, until they've been told.
- An answer to a question that has since been reworded needs a recheck until someone saves a different answer or says that it stands. It still goes meanwhile.
- Saving the same words, with or without a new last day, never makes a revision, puts a sent answer back in line or clears a recheck, whichever release saved the answer.

## Other rules that you'd notice

### Questions
- A label is put in capitals, and no two questions share one. Left blank, it's Q and the question's number, or the next number that's free.
- A coordinator can set a question aside, which keeps it out of the draft until it's put back.
- A question is done once either wording of its answer has gone, so the full one doesn't follow on a later day. If only the full one is then revised, the same terse words may go again, as an UPD.
- Any change to an answered question's text calls for a recheck, and a change of label or urgency doesn't. The recheck outlasts changing the words back, sending, sending again and setting aside.
- **Answer still stands** changes nothing but the recheck. It's refused if the question has been reworded, or the answer revised, since the page showed them.

### Answers
- A question has one answer, which anyone on the team may revise. It's in line as soon as it's saved, with nobody's approval.
- Both wordings are needed, neither can contain `|`, and the terse one can't be the longer. If it's the longer in an old answer, the full one stands in for it, and only new words have to mend that.
- Saving tidies an answer onto one line, with single spaces and plain quotes and dashes, and drops invisible characters. Words that are equal once they're tidied are the same words, so an old answer keeps its invisible characters until one of its wordings really changes.
- Saving with a last day before today is refused, even if that day was there already.
- The forecast under the form goes by what's typed, including the last day. It's about the next message, which comes after any held copy. That's tomorrow's if the copy was taken today, and today's if it was taken earlier.
- Typing begins with the first change to any of the form's fields, and goes on until it's saved or discarded. A colleague's change to any field stops one save and is pointed out, and a rewording then stops another. The form keeps what was typed, and asks which to keep if both changed the same field.
- An unsaved answer is back in its form after a reload, Back, a link or a closed tab, with a button to discard it. Another tab offers to continue it. It stays on the device until its author signs out, or for six months.

### The desk
- An answer that doesn't fit is passed over, however urgent it is, and shorter ones take the room. Among equally urgent answers, those with no last day go last. A draft with no answers can't be copied.
- A question is in one list at most. An out-of-date answer is under "Out of date" even if it's in the held copy, and its page and the Questions table say that in place of "Waiting to go". One that needs a recheck is under "Needs another look" if it's sent or set aside, and isn't in the held copy.
- Warnings name the open critical questions, and the answers whose last day is the draft's day, whose newest revision isn't in the message shown. Another names each answer in the draft or the held copy that needs a recheck.
- The boat's day begins at midnight UTC, so two messages can go minutes apart. An open screen follows midnight within a minute.
- A character is a Unicode code point. Only the allowance, and the comparison of two wordings, count any as two.

### Copies
- A copy is held for everyone until a coordinator marks it sent or discards it. Meanwhile the allowance can't be lowered below its length, and its card says if the draft's text has since changed. One that was copied when every character counted as one may show as "2 over", and can still be marked sent.
- The card tells a coordinator "It isn't on your clipboard" until their browser has put that copy there, whoever took it. That's remembered through a reload, until they sign out or the browser refuses a later try. Selecting the text by hand doesn't count.
- Any coordinator may discard a copy. Whoever took it is then warned, on the device where they took it, until they dismiss that, take another copy or sign out, or it's marked sent.
- The Log lists the discarded copies for coordinators, newest first. One can be marked sent whatever the allowance is by then, but not while another is held, or if a question that it answers now has another label.
- A held or discarded copy names each answer whose last day, as copied, is before today, by the label that it has in that copy. It can still be marked sent.
- If a day has begun since a message was copied, the coordinator says which day it went.
- Marking a message sent can't be undone. If an answer never arrived, a coordinator can have it sent again, unless it would be out of date.

### Accounts
- A sign-in lasts 30 days, so on a long crossing people have to sign in again. What was being typed is kept.
- A person's new name shows on their earlier work too.
