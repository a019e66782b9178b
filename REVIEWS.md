# Reviews

## 2027-01-09, of 825bb8a

### Bugs

**1. A pasted answer is saved unchallenged after its question is reworded, if its author reloads or comes back to the page.**

Input:
1. A coordinator enters MED, "Can I take ibuprofen?"
2. An adviser opens it, **pastes** `Yes 400mg` into Full answer, types `Yes` as the terse one, and doesn't save.
3. The coordinator rewords it to "Can I take ibuprofen with warfarin?"
4. The adviser reloads, which puts both fields back, and presses Save answer.

The right answer is to refuse that save once, with "The question was reworded while you were typing". NOTES.md has it as a rule that must always hold, and says that typing "goes on through a reload".

The program says "Answer saved". The draft is `MED: Yes 400mg`, and the question isn't marked, so neither the adviser nor the coordinator is warned. If the question had an earlier answer, this save also clears its "Question changed since this answer" mark.

- Back, a link back to an unanswered question, and reopening a closed tab all do the same as the reload.
- So does a one-key correction in place of the paste, such as changing `Yes 20` to `Yes 200`.
- The save is stopped as it should be if the full answer is typed key by key, or if the adviser stays on the page.
- Seen in Chromium, with the built server. A scene shows it too, with `tab.paste("Full answer", "Yes 400mg")` where src/rewording.tests has `tab.type`.

**2. Minor: the page tells an adviser that they typed something that they didn't.**

Input: an adviser types an answer, and its question is reworded. On a slow connection (1.5 s of latency, in Chromium) they press Save answer, and go to the Log before the reply comes.

The page should give the refusal and quote only their answer. It does both, but adds a third notice: "This page has changed, and your text may not have been saved. You had typed: “1”". They never typed that.

### For the owner to decide
Each of these was seen. None breaks a rule in NOTES.md, but each could hurt someone.

- **The ending is often missing when answers are left out.** This is the open question in NOTES.md. With an allowance of 160 and six answers of 15 to 45 characters, all of 300 random drafts left something out, and 124 had no `+N more`. The sailor would take those for complete.
- **If two copies went, only one can be logged.** Cora sends `WX: Go N` on March 1, and that copy is discarded. The answer is revised, and `WX: Go S` is copied and sent on March 2, with no UPD. Marking either one sent drops the other for good: "That copy was discarded, and is no longer kept." The log then lacks a message that went, and any answer that only it carried goes again.
- **A backtick brings no warning.** ``Don`t reef`` is ASCII, so the desk says nothing. But the SMS alphabet has no backtick, so a service may replace it, or cut the text to 70 characters as it would for an emoji. No real SMS was sent.
- **The card says "Copied" when the clipboard still has an older text.** That happens if the replies to Copy message are lost for a minute. The only notice is "This may or may not have been saved. Please check." A coordinator who checks sees "Ready to send" and "Copied by cora", and may paste yesterday's message.
- **An adviser can pass for someone else.** Ann renames herself "cora", and her notes then show as cora's, with nothing to tell the two apart.
- **The Questions table says "Waiting to go" of an answer that's out of date,** and won't go. The desk and the question's page both say "Out of date".

### What else was tried, and held
- **The built server:** a stranger, an adviser and a disabled member; inviting, inviting again and withdrawing above one's rank; a repeated call; eight copies at once; a kill while a copy is held; and a store that's cut short, which starts with what's whole and says so in its log.
- **Limits and odd text:** the longest question, answer and note, in emoji; an invisible answer; an answer that ends in "+3 more"; clashing and blank labels; 234 people; and 500 long answers, where the desk's message took 14 ms and a key about 25 ms.
- **Chromium:** a whole day over plain HTTP; a refused clipboard, which gives the proved notice; double clicks on Save answer, Set aside, Send again and Copy message; half-typed and far-off last days; and random steps.
- **Scenes:** midnight or a discard while Mark sent is asking; typing during a slow save; leaving the desk during a slow copy; two people revising at once; a session that ends; going offline; and relabeling after a discard.

## 2027-01-09, second review, of ee64e4d

This one looked where the first didn't. The code is the same, so the two bugs above are still open.

### Bugs

**1. Giving an old answer a last day sends it again as an UPD, and clears its mark, if it has an invisible character.**

This only affects answers that were saved before c5516a2, when such characters were kept. An emoji such as ⚠️ has one, and so can pasted text.

Input:
1. With the build of df473ae, enter MED, "Ibuprofen?". Paste `Yes 400mg` with a zero-width space (U+200B) after it as the full answer, and `Yes` as the terse one. Copy the message and mark it sent.
2. Start today's build on that data.
3. Reword MED to "Ibuprofen with warfarin?". It's marked "Question changed since this answer".
4. An adviser sets Last day to a later date, touches nothing else, and presses Save answer.

MED should stay sent and marked. NOTES.md says: "Changing only the last day makes no revision, brings no UPD, doesn't put a sent answer back in line and doesn't clear a mark."

The program adds revision 2 in that adviser's name, and clears the mark. Tomorrow's draft has `MED UPD: Yes 400mg`, with no warning about the rewording, so the sailor would take the old answer for a new one that allows for the warfarin.

- With no rewording, a sent `⚠️ Gale Tue` (U+26A0 U+FE0F) goes again as `WX UPD: ⚠ Gale Tue`.
- A plain `Reef now`, on the same data, stays sent as it should.
- Seen in Chromium, with both built servers.

### For the owner to decide
Each of these was seen in Chromium. None breaks a rule in NOTES.md, but each could hurt someone.

- **Right-to-left answers can show beside the wrong label.** Label two questions 1 and 2, as the form suggests, and answer them `כן 270` (yes) and `לא` (no), after an answer in English. The desk draws the "no" straight after `1:`, and the "yes" at the far end. The text itself is in the right order. No real device was tried.
- **A reload skips the stop on a colleague's change, if it was to the other wording.** Ann changes the terse answer to `Yes, 2`, while Bo saves only a new full one, `Only if he is off warfarin`. Her save is stopped once if she stays on the page. If she reloads first, his words are in the form with nothing to point them out, and the mixed answer is saved.
- **Setting aside an answer that's in the held copy is easy to miss.** The desk still lists it under "In the message", as "Full". The only warning is "The desk has changed since this was copied", which any new answer brings too, and which doesn't name it.
- **Escape throws away a question that's being typed,** without asking or quoting it. A reload or Back quotes it.
- **Send again shows the coordinator as the author.** Ann's words become revision "2. bo", with nothing to say that he only had them sent again.

### What else was tried, and held
- **The stop on a reworded question, with typed answers:** a double click, a double tap and Enter twice on Save answer; two reloads; Back twice; Back and then a reload; a session that ends meanwhile; and a slow refusal followed by another question.
- **Two people at once:** editing one question, editing the passage, and replacing both wordings while the other reloads or is on another screen.
- **Accounts:** inviting a member's address in capitals; a disabled invitation's link, before and after enabling; someone else signing in over an ended session; restarting with the first admin disabled or demoted; a new ADMIN_EMAIL; and SITE_URL with a slash or a path.
- **Screens:** the Questions table's search, sorts, filters and bad addresses; odd allowances, such as `1,000` and `160.5`; a question of several lines; time zones of UTC−10 and UTC+14; a phone's width, with a message of nearly 2,000 characters; and an open desk through a restart.
- **Putting it online:** `stet release` passes. Its `--verify` step, `stet deploy docker` and so out/backup couldn't be tried, since this toolchain lacks their tools.
