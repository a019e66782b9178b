# Notes

## Open questions for the owner
None.

## Rules that must always hold

### Who may do what
- A visitor sees nothing but the sign-in form. People join only by invitation.
- An **adviser** sees every question, answer, note and message. They write and revise answers, set their last days, say that an answer still stands, and add notes.
- A **coordinator** may also enter and edit questions, set their urgency, set the allowance, copy the message and mark it sent. They invite and disable advisers, and see the team's email addresses.
- An **admin** may also give out roles.
- Nobody can put anything under someone else's account.

### The message
- No new copy exceeds the allowance, counting labels, separators and any ending. Each of `| [ ] { } ~ ^ \ €` counts as two, and any other character as one, so a separator takes four.
- No answer is ever cut short. It goes whole, in its terse or its full wording, or it waits.
- Terse answers go in first, most urgent first. An answer never loses its place to a less urgent one, or to anyone's full wording.
- A draft that leaves answers out ends with their number, as in `RIG: Reef now | +2 more`, if its terse answers leave room for that. No answer ever waits so that the ending can fit, so a message with no ending may still have left answers out.
- The number in a draft's ending is exactly how many waiting answers it leaves out, apart from those that are out of date. A message that leaves nothing out has no ending, and keeps no room for one.
- Answers are then expanded, most urgent first, wherever there's room beside the ending.
- Each answer is a waiting question's newest, goes at most once in a message, and is under that question's label.
- Notes never go to the boat.

### Sending
- Marking a message sent freezes exactly the text that the coordinator saw and copied, whatever has changed since.
- A coordinator is never shown a held copy that their browser hasn't put on the clipboard without being told so.
- An answer that was left out, or has been revised since, stays waiting.
- An answer that went stops waiting, and goes again only if it's revised or a coordinator has it sent again.
- The log holds only texts that a coordinator copied, exactly. There's at most one message a day, and no revision is in two of them.
- Every discarded copy is kept until a message is next marked sent.
- A sent message is never changed or removed. Nor is a note, or any revision of an answer.

### Last days
- The draft's day is today, or tomorrow once today's message has gone. A waiting answer whose last day is before that is out of date. It's in no draft and takes no room, however urgent it is, and no earlier revision goes instead.
- No new copy carries an answer whose last day has passed.
- An answer that's out of date is never lost. It stays waiting, and counts as sent only if a logged message carried it.
- A last day never puts an answer ahead of a more urgent one, and never changes a copy or a sent message. It never goes to the boat.
- Changing only a last day never makes a revision or clears a mark, whichever release saved the answer.
- A copy keeps the last days that its answers had when it was taken. The log says, for good, where one went after its last day.

### Reworded questions and colleagues' changes
- However an answer was entered, and wherever its author went meanwhile, it isn't saved past a rewording or a colleague's change that came after the typing began, until they've been told.
- An answer to a question that has since been reworded is marked until someone revises it or says that it stands. It still goes meanwhile.
- The log says, for good, where a question's words changed after that message was copied.

## Other rules that you'd notice
- Each question has a label of up to 10 letters or digits, in capitals, which no other question has. Left blank, it's Q and the question's number, or the next number that's free, although the sailor has never seen that number.
- A message reads `RIG: Reef now | WX: Gale Tue`. Among equally urgent answers, the earlier last day goes first, those with none go last, and then the older question's wins. That one order governs filling, expanding and the text.
- An answer that doesn't fit is passed over, however urgent it is. Shorter ones take the room, and the desk warns if it was critical.
- The ending counts an answer of any urgency, even one that's too long for any message. It never goes alone: a draft with no answers is empty, and can't be copied.
- The ending is part of the text, on the desk, the clipboard and the log. A copy keeps the ending that it was taken with, or its lack of one. If the draft's ending then differs, the held copy says that the desk has changed.
- A character is a Unicode code point. The page warns about any that isn't ASCII, but allows it.
- The boat's day begins at midnight UTC, so two messages can go minutes apart.
- A question is done once either wording of its answer has gone. The full one doesn't follow on a later day. If only the full one is then revised, the same terse words may go again, as an UPD.
- A question has one answer, which anyone on the team may revise. Both wordings are needed, and the terse one can't be the longer, by the message's count. In an older answer it may be, and the full one then goes wherever it fits. Its last day can be changed without mending that.
- An answer may have a last day, in UTC, which shows on its question's page and the desk. Saving with one before today is refused, even if it was there already.
- Changing only the last day brings no UPD, and doesn't put a sent answer back in line. "Answer still stands" leaves the day alone.
- The desk lists an out-of-date answer under "Out of date" alone, even if it's in the held copy, and its question's page and the Questions table say that in place of "Waiting to go". The table's Status filter has the two apart. The desk warns if one is critical and isn't in the message shown. A later day, or none, puts it back in line.
- The message panel names each waiting answer whose last day is the draft's day, and whose newest revision isn't in the message shown.
- The forecast uses the day that's in the form, and says when that's too early for the next message. An open desk, Questions table or question's page follows midnight within a minute.
- While a copy is held, the forecast's next message is tomorrow's if the copy was taken today, and today's if it was taken earlier. The desk and Send again go by the draft's day, whatever is held.
- A held or discarded copy names each answer whose last day, as copied, is before today, by the label that it has in that copy. It can still be marked sent.
- An answer is saved on one line, with single spaces and plain quotes and dashes, and without invisible characters such as direction marks. It can't contain `|`.
- Words that differ only in what saving drops or tidies are the same words, for revisions, marks and UPD. So an old answer keeps its invisible characters until one of its wordings really changes, when both are tidied.
- Copying the message holds its text, for everyone, until a coordinator marks it sent or discards it. Meanwhile the allowance can't be lowered below its length.
- The held copy's card tells a coordinator "It isn't on your clipboard" until their browser has put that copy there, whoever took it. That's remembered through a reload, until they sign out or the browser refuses a later try. Selecting the text by hand doesn't count. Advisers aren't told.
- A message that was copied when every character counted as one keeps its text, and can be marked sent. Its gauge uses today's count, and so may say "2 over".
- Any coordinator may discard a copy. Whoever took it is then warned, on the device where they took it, until they dismiss that, take another copy or sign out, or it's marked sent.
- The Log page lists the discarded copies that are kept, for coordinators only, newest first. Any coordinator can mark one sent, as they would a held copy, whatever the allowance is by then. That's refused while another copy is held, or if a question that it answers now has another label.
- If a day has begun since a message was copied, the coordinator says which day it went, which can be any from its copying up to today.
- An answer that's revised after it has gone waits again, and goes as `WX UPD: …`. It has no UPD if it's the only wording that the sailor has been sent.
- The allowance is from 20 to 2,000 characters, and starts at 160.
- A question is never deleted. A coordinator can set it aside, which keeps it out of the draft until it's put back.
- A label can't change while its answer is in the held copy, or once it has been sent. Editing a question leaves its answer as it is.
- Any change to an answered question's text marks it "Question changed since this answer", on its page and on the desk. A change of label or urgency doesn't, and nor do edits from before marks existed. The mark outlasts changing the words back, sending, sending again and setting aside.
- Anyone on the team clears the mark by saving a different answer, or by pressing "Answer still stands". That makes no revision, and is refused if the question has been reworded, or the answer has a new revision, since the page showed them.
- Typing an answer begins with the first change to any of its fields, the last day included, whether by a key or a paste. It goes on until it's saved or discarded. A rewording meanwhile refuses one save, and keeps what was typed. Saving again succeeds once the page shows the new words, unless they've changed again.
- A colleague's change to either wording or the last day meanwhile stops one save too, and is pointed out. The form has their change, and keeps what was typed. If both changed the same field, it asks which to keep. If the author typed over the change and then reloaded, the save is still stopped, but it doesn't ask.
- An unsaved answer is back in its form after a reload, Back, a link or a closed tab, with a button to discard it. Another tab offers to continue it. It stays on the device until its author signs out, or for six months.
- The desk lists a marked question that's sent or set aside under "Needs another look". The message panel names each marked label that's in the draft or the held copy.
- Marking a message sent can't be undone. If an answer never arrived, a coordinator can have it sent again, unless it would be out of date.
- An answer is in line for the message as soon as it's saved. Nobody approves it first, even if it replaces a colleague's.
- A question may have 1,000 characters, each wording of an answer 2,000, and a note 4,000. There, every character counts as one.
- A sign-in lasts 30 days, so on a long crossing people have to sign in again. What was being typed is kept.
- People choose the name that's shown for them. Names needn't be unique, and a new one shows on their earlier work too.
