// A save is stopped once if the question was reworded, or a colleague changed the answer, after the
// typing began. site/src/answer_editor.stet does that. A colleague's change comes first here, then
// a rewording, and then drawn runs that mix the two.
import random
import test_tabs { BrowserTab, css }
import time
import server/scenarios { TestClient, becomes_true, move_clock, wait }
import ./account { sign_in_by_form, signed_in }
import ./answers
import ./main { play }
import ./people { invited }
import ./questions
import ./recheck { ask_about_ibuprofen, needs_recheck, recheck_title, with_warfarin }
import ./team { Team, answer_as, march, set_last_day_as }

with scenarios, test_tabs

const overtaken: Text =
  "That wasn't saved, because this has changed since you opened it. Please check it and try again."

const stopped: Text =
  "The question was reworded while you were typing. Read it again before you save."

type Typing = first_answer | revision

// Ann has typed in MED's form, and hasn't saved. Returns the team, the adviser Bo and Ann's tab.
fn begin(typing: Typing) -> (Team, TestClient, BrowserTab) {
  team = Team()
  _ = team.cora.send(Server.questions.add("Can I take ibuprofen?", :routine, "MED"))
  if typing is :revision { team.answer(1, "Yes", "Yes, with food") }
  tab = team.ann.open_tab("/questions/1")
  match typing {
    :first_answer => type_answer(tab, "Yes 400mg")
    :revision => tab.type("Terse answer", "Yes, 2")
  }

  (team, invited("bo").0, tab)
}

fn type_answer(tab: BrowserTab, text: Str) {
  tab.type("Full answer", text)
  tab.type("Terse answer", text)
}

// A test that calls this is run once for each.
fn reload_or_come_back(tab: BrowserTab) {
  if each(true, false) { return tab.reload() }
  tab.click("Desk")
  tab.back()
}

fn pointed_out(tab: BrowserTab) -> List<Text> {
  tab.texts(css(".wording", showing: "while you were editing")).map(it => it.cut(' ').0)
}

test "an adviser is shown a colleague's answer before they can replace it" {
  play(() => {
    team = Team()
    rig = team.ask("RIG")
    tab = team.cora.open_tab("/questions/{rig}")
    tab.type("Full answer", "Tack now")
    tab.type("Terse answer", "Tack")
    team.answer(rig, "Reef", "Reef now")
    tab.click("Save answer")
    expect tab.has_text(css("form"), "This changed to “Reef now” while you were editing")
    expect tab.value("Full answer") == "Tack now"
    expect team.ann.send(Server.answers.history(rig)).size == 1
  })
}

test "an adviser is shown a colleague's last day before they can save over it" {
  play(() => {
    team = Team()
    team.answer(team.ask("WX"), "Gale Tue", "Gale Tue", until: march(2))
    tab = team.cora.open_tab("/questions/1")
    tab.type("Last day", "2027-03-09")
    team.set_last_day(1, march(1))
    tab.click("Save answer")
    expect tab.has_text(css("form.card"), "while you were editing")
    expect team.ann.send(Server.questions.one(1)).last_day == march(1)
  })
}

test "a colleague's other wording stops one save, even after a reload or Back" {
  play(() => {
    (_, bo, tab) = begin(:revision)
    answer_as(bo, 1, "Yes", "Only if he is off warfarin")
    reload_or_come_back(tab)
    tab.click("Save answer")
    expect tab.is_visible(overtaken) and pointed_out(tab) == ["Full"]
    expect tab.value("Full answer") == "Only if he is off warfarin"
    expect tab.value("Terse answer") == "Yes, 2" and tab.count(css(".revisions li")) == 2

    tab.click("Save answer")
    expect tab.count(css(".revisions li")) == 3
    expect tab.texts(css(".revisions dd"))[..2] == ["Only if he is off warfarin", "Yes, 2"]
  })
}

test "so does their last day, which the second save keeps" {
  play(() => {
    (team, bo, tab) = begin(:revision)
    set_last_day_as(bo, 1, march(4))
    reload_or_come_back(tab)
    tab.click("Save answer")
    expect tab.is_visible(overtaken) and pointed_out(tab) == ["Last"]
    expect tab.count(css(".revisions li")) == 1

    tab.click("Save answer")
    saved = team.ann.send(Server.questions.one(1))
    expect saved.terse_answer == "Yes, 2" and saved.last_day == march(4)
  })
}

test "if they changed both wordings, both are pointed out, and she chooses" {
  play(() => {
    (_, bo, tab) = begin(:revision)
    answer_as(bo, 1, "No", "Not with warfarin")
    reload_or_come_back(tab)
    tab.click("Save answer")
    expect pointed_out(tab) == ["Full", "Terse"] and tab.value("Terse answer") == "Yes, 2"

    tab.click("Use theirs")
    expect tab.value("Terse answer") == "No" and tab.count(css(".revisions li")) == 2
  })
}

test "a change that she has typed over is still pointed out after a reload" {
  play(() => {
    (_, bo, tab) = begin(:revision)
    answer_as(bo, 1, "Yes", "Not with warfarin")
    expect becomes_true(15s, () => tab.value("Full answer") == "Not with warfarin")
    tab.type("Full answer", "Yes, with food")
    reload_or_come_back(tab)
    tab.click("Save answer")
    expect tab.is_visible(overtaken) and tab.has_text(css("form"), "changed to “Not with warfarin”")

    tab.click("Save answer")
    expect tab.texts(css(".revisions dd"))[..2] == ["Yes, with food", "Yes, 2"]
  })
}

test "she's stopped only once, whether by the page or by the server" {
  play(() => {
    (team, bo, tab) = begin(:revision)
    if each(true, false) {
      tab.set_network(:late_request(2s))
      tab.click("Save answer")
      set_last_day_as(bo, 1, march(4))
    } else {
      set_last_day_as(bo, 1, march(4))
      expect becomes_true(15s, () => tab.value("Last day") == "2027-03-04")
      tab.click("Save answer")
    }

    expect becomes_true(15s, () => pointed_out(tab) == ["Last"])
    wait(1s)
    if each(true, false) { tab.reload() }
    tab.click("Save answer")
    expect team.ann.send(Server.questions.one(1)).terse_answer == "Yes, 2"
  })
}

test "a press that's refused for a field doesn't count as telling her" {
  play(() => {
    (_, bo, tab) = begin(:revision)
    answer_as(bo, 1, "Yes", "Not with warfarin")
    (label, unfit, fit) = each(("Terse answer", "", "Yes, 2"), ("Last day", "275760-01-01", ""))
    tab.reload()
    tab.type(label, unfit)
    tab.click("Save answer")
    tab.reload()
    tab.type(label, fit)
    tab.click("Save answer")
    expect tab.is_visible(overtaken) and pointed_out(tab) == ["Full"]
  })
}

test "typing that's continued from another tab is stopped too" {
  play(() => {
    team = Team()
    team.answer(team.ask("MED"), "Yes", "Yes, with food")
    (first, second) = (team.cora.open_tab("/questions/1"), team.cora.open_tab("/questions/1"))
    first.type("Terse answer", "Yes, 2")
    if each(true, false) { second.type("Terse answer", "Yes, 3") }
    team.answer(1, "Yes", "Not with warfarin")
    wait(15s)
    second.click("Continue here")
    second.click("Save answer")
    expect pointed_out(second) == ["Full"] and second.value("Terse answer") == "Yes, 2"
  })
}

test "her own save isn't taken for a colleague's, if she reloads before its reply" {
  play(() => {
    (_, _, tab) = begin(:revision)
    tab.set_network(:late_reply(20s))
    tab.click("Save answer")
    tab.reload()
    wait(1m)
    expect tab.value("Terse answer") == "Yes, 2"
    tab.type("Terse answer", "Yes, 3")
    tab.click("Save answer")
    expect tab.count(css(".revisions li")) == 3
  })
}

test "if nobody changed anything, the first save after a reload or Back succeeds" {
  play(() => {
    (team, _, tab) = begin(:revision)
    reload_or_come_back(tab)
    tab.click("Save answer")
    expect team.ann.send(Server.questions.one(1)).terse_answer == "Yes, 2"
  })
}

fn reword_on_screen(team: Team, tab: BrowserTab, text: Text) {
  team.reword(1, text)
  expect becomes_true(15s, () => tab.is_visible(text))
}

test "a save is stopped once if its question was reworded meanwhile, and the typing is kept" {
  play(() => {
    (team, _, tab) = begin(:first_answer)

    // The new words reach either the server or the page just ahead of the press.
    if each(true, false) {
      tab.set_network(:late_request(2s))
      tab.click("Save answer")
      team.reword(1, with_warfarin)
    } else {
      reword_on_screen(team, tab, with_warfarin)
      tab.click("Save answer")
    }

    expect becomes_true(15s, () => tab.is_visible(stopped) and tab.is_visible(with_warfarin))
    expect tab.value("Full answer") == "Yes 400mg" and tab.value("Terse answer") == "Yes 400mg"
    expect team.outlook().draft.text == ""

    tab.set_network(:ok)
    type_answer(tab, "No")
    tab.click("Save answer")
    expect team.outlook().draft.text == "MED: No" and not needs_recheck(tab)
  })
}

test "it's stopped again by another rewording, even one that changes the words back" {
  play(() => {
    (team, _, tab) = begin(:first_answer)
    for text in [with_warfarin, "Can I take ibuprofen?"] {
      reword_on_screen(team, tab, text)
      tab.click("Save answer")
      expect tab.is_visible(stopped) and team.statuses() == [:unanswered]
    }

    tab.click("Save answer")
    expect team.outlook().draft.text == "MED: Yes 400mg" and not tab.is_visible(stopped)
  })
}

type Distraction = types_on | adds_a_note | reloads | comes_back

test "nothing that its author does between the rewording and the save gets it past" {
  play(() => {
    (team, _, tab) = begin(:first_answer)
    reword_on_screen(team, tab, with_warfarin)
    match each(Distraction.all) {
      :types_on => tab.type("Last day", "2027-03-02")
      :adds_a_note => {
        tab.type("Note", "Checking the dose.")
        tab.click("Add note")
      }
      :reloads => tab.reload()
      :comes_back => {
        tab.click("Desk")
        wait(1h)
        tab.back()
      }
    }

    tab.click("Save answer")
    expect tab.is_visible(stopped) and team.statuses() == [:unanswered]
    tab.click("Save answer")
    expect team.outlook().draft.text == "MED: Yes 400mg"
  })
}

test "a save isn't stopped by a new label or urgency, or by words that came before the typing" {
  play(() => {
    (team, _, tab) = begin(:first_answer)
    team.set_urgency(1, :urgent)
    team.relabel(1, "DOC")
    tab.click("Save answer")
    expect team.outlook().draft.text == "DOC: Yes 400mg"

    reword_on_screen(team, tab, with_warfarin)
    type_answer(tab, "No")
    tab.click("Save answer")
    expect team.outlook().draft.text == "DOC: No"
  })
}

test "a pasted answer is stopped after a reload or Back, as a typed one is" {
  play(() => {
    team = Team()
    _ = team.cora.send(Server.questions.add("Can I take ibuprofen?", :routine, "MED"))
    tab = team.ann.open_tab("/questions/1")
    tab.paste("Full answer", "Yes 400mg")
    tab.type("Terse answer", "Yes")
    team.reword(1, with_warfarin)
    reload_or_come_back(tab)
    tab.click("Save answer")
    expect tab.is_visible(stopped) and team.outlook().draft.text == ""
    expect tab.value("Full answer") == "Yes 400mg" and tab.value("Terse answer") == "Yes"

    tab.click("Save answer")
    expect team.outlook().draft.text == "MED: Yes 400mg"
  })
}

test "so is a correction of one key, which leaves the recheck until it's saved" {
  play(() => {
    team = ask_about_ibuprofen()
    team.answer(1, "Yes", "Yes 20")
    tab = team.ann.open_tab("/questions/1")
    tab.press_in("Full answer", "end")
    tab.press("0")
    team.reword(1, with_warfarin)
    reload_or_come_back(tab)
    tab.click("Save answer")
    expect tab.is_visible(stopped) and tab.is_visible(recheck_title)
    expect team.outlook().draft.text == "MED: Yes 20"

    tab.click("Save answer")
    expect team.outlook().draft.text == "MED: Yes 200" and not needs_recheck(tab)
  })
}

test "the typing and its stop outlast a sign-in that runs out" {
  play(() => {
    (team, _, tab) = begin(:first_answer)
    team.reword(1, with_warfarin)
    move_clock(31 * 24h)
    wait(2m)
    if each(true, false) { tab.reload() }
    sign_in_by_form(tab, "ann", "a-password")
    tab.click("Save answer")
    expect tab.is_visible(stopped) and tab.value("Full answer") == "Yes 400mg"
    expect signed_in("cora").send(Server.questions.one(1)).revision == 0
  })
}

test "signing out takes an unsaved answer off the device, from any screen or tab" {
  play(() => {
    (team, _, first) = begin(:first_answer)
    if each(true, false) { first.click("Desk") }
    tab = if each(true, false) { copy first } else { team.ann.open_tab("/log") }
    tab.click("Sign out")
    sign_in_by_form(tab, "ann", "a-password")
    tab.visit("/questions/1")
    expect tab.value("Full answer") == "" and not tab.screen().contains("400mg")
  })
}

test "typing that's discarded takes its stop with it, and leaves the recheck" {
  play(() => {
    (team, _, tab) = begin(:revision)
    team.reword(1, with_warfarin)
    tab.reload()
    expect tab.has_text(css("form.card"), "You typed this earlier, and it hasn't been saved.")
    tab.click("Discard")
    expect tab.value("Terse answer") == "Yes" and tab.is_visible(recheck_title)

    type_answer(tab, "No")
    tab.click("Save answer")
    expect team.outlook().draft.text == "MED: No" and not needs_recheck(tab)
  })
}

test "a colleague's change and a rewording each stop one save, in that order" {
  play(() => {
    (team, bo, tab) = begin(:revision)
    answer_as(bo, 1, "Yes", "Only off warfarin")
    team.reword(1, with_warfarin)
    tab.reload()
    tab.click("Save answer")
    expect tab.is_visible(overtaken) and not tab.is_visible(stopped)
    tab.click("Save answer")
    expect tab.is_visible(stopped) and not tab.is_visible(overtaken)
    expect tab.count(css(".revisions li")) == 2

    tab.click("Save answer")
    expect tab.count(css(".revisions li")) == 3
    expect tab.texts(css(".revisions dd"))[..2] == ["Only off warfarin", "Yes, 2"]
    expect not needs_recheck(tab)
  })
}

test "typing stays with its own question, and a save of another doesn't stop it" {
  play(() => {
    (team, _, tab) = begin(:revision)
    team.answer(team.ask("RIG"), "Reef", "Reef now")
    tab.click("Desk")
    tab.click("What about RIG?")
    expect tab.value("Terse answer") == "Reef" and not tab.screen().contains("You typed this")
    tab.type("Terse answer", "Reef 2")
    tab.click("Save answer")

    tab.click("Desk")
    tab.click("Can I take ibuprofen?")
    expect tab.value("Terse answer") == "Yes, 2"
    tab.click("Save answer")
    expect team.ann.send(Server.questions.list()).map(it => (it.revision, it.terse_answer else ""))
      == [(2, "Yes, 2"), (2, "Reef 2")]
  })
}

// In the drawn runs, Ann works in her own way and goes where she likes, while the desk moves on.
const labels: List<Text> = ["Full answer", "Terse answer", "Last day"]

type Way = keys | paste | one_key | date
type Detour = reloads | comes_back | follows_a_link | reopens
type Change = rewording | full | terse | last_day
type Turn = enters(Way) | leaves(Detour, Change?) | stays_through(Change) | saves

// The tab is Ann's. `entered` has what Ann has put in each field since her last save, and
// `known` what was saved when she began, or was last told of a change.
data Sitting {
  team: Team,
  bo: TestClient,
  tab: BrowserTab,
  entered: Map<Text, Text> = Map(),
  known: List<Text> = [],
  typed_over: Set<Text> = Set(),  // The fields where she has replaced a change of Bo's, untold.
  is_reworded: Bool = false,
}

// What's saved for each of the labels.
fn Sitting.saved(self) -> List<Text> {
  newest = @bo.send(Server.answers.history(1)).first()?.wording
  last_day = @bo.send(Server.questions.one(1)).last_day
  [newest?.full else "", newest?.terse else "", last_day.map(day => "{day}") else ""]
}

fn Sitting.shown(self) -> List<Text> { labels.map(label => @tab.value(label)) }

// No two steps enter the same thing.
fn Sitting.enter(edit self, way: Way, step: Int) {
  (label, text): (Text, Text) = match way {
    :keys => ("Full answer", "Typed {step}")
    :paste => ("Full answer", "Pasted {step}")
    :one_key => ("Terse answer", "abcdefghijklmnopqrstuvwxyz"[step..step + 1])
    :date => ("Last day", "{march(step + 1)}")
  }

  if @entered.is_empty() { @known = @saved() }
  at = labels.find(label) else panic("it's a label")
  if not @entered.has(label) and @saved()[at] != @known[at] { @typed_over.add(label) }
  if way is :paste {
    @tab.press_in(label, "ctrl+a")
    @tab.paste(label, text)
  } else {
    @tab.type(label, text)
  }

  @entered[label] = text
}

fn Sitting.change(edit self, change: Change, step: Int) {
  var saved = @saved()
  if saved[0] == "" { saved = ["Bo's first", "B", ""] }
  match change {
    :rewording => {
      @is_reworded = not @entered.is_empty()
      return @team.reword(1, "Question {step}?")
    }
    :full => saved[0] = "Bo's {step}"
    :terse => saved[1] = "{step}"
    :last_day => saved[2] = "2027-04-{(step + 1).zero_pad(2)}"
  }

  answer_as(@bo, 1, saved[1], saved[0], until: time.Date.parse(saved[2]))
}

fn Sitting.leave(edit self, detour: Detour, meanwhile: Change?, step: Int) {
  match detour {
    :reloads => {}
    :comes_back | :follows_a_link => @tab.click("Questions")
    :reopens => @tab.close()
  }

  if meanwhile is some(change) { @change(change, step) }
  match detour {
    :reloads => @tab.reload()
    :comes_back => @tab.back()
    :follows_a_link => @tab.click("MED")
    :reopens => @tab = @team.ann.open_tab("/questions/1")
  }
}

// She's asked about a field that both have changed.
fn Sitting.keep_mine(self, position: Int) {
  button = css(".wording:nth-child({position} of .wording) button", text: "Keep mine")
  if @tab.count(button) == 0 { return }
  @tab.click(button)
  wait(1s)
}

fn Sitting.save(edit self) {
  (before, typed) = (@saved(), @shown())
  @tab.click("Save answer")
  if typed[..2].has("") {
    expect @saved() == before
  } else if not @entered.is_empty() and before != @known {
    expect @saved() == before and @tab.screen().contains("has changed since you opened it")
    pointed_out = @tab.texts(css(".wording")).map(it => it.contains("while you were editing"))
    expect pointed_out.has(true)
    for at, label in labels {
      expect pointed_out[at] == (before[at] != @known[at]) or @typed_over.has(label)
    }

    for at in 1..=3 { @keep_mine(at) }
    (@known, @typed_over) = (before, Set())
  } else if @is_reworded {
    expect @saved() == before and @tab.screen().contains("reworded while you were typing")
    @is_reworded = false
  } else {
    expect @saved() == typed
    @entered.clear()
  }
}

fn draw_turn(edit rng: random.Rng) -> Turn {
  change = Change.all[rng.below(Change.all.size)]
  detour = Detour.all[rng.below(Detour.all.size)]
  match rng.below(11) {
    0..=2 => :enters(Way.all[rng.below(Way.all.size)])
    3 | 4 => :leaves(detour, none)
    5 | 6 => :leaves(detour, change)
    7 => :stays_through(change)
    else => :saves
  }
}

test "a save is stopped exactly when its author hasn't been told of a change" (seed: u32) {
  set_time_limit(5m)
  play(() => {
    var rng = random.new(seed)
    (team, (bo, _)) = (Team(), invited("bo"))
    _ = team.ask("MED")
    if rng.chance(0.5) { answer_as(bo, 1, "Yes", "Yes, with food") }
    var sitting = Sitting { team, bo, tab: team.ann.open_tab("/questions/1") }
    for step in 0..26 {
      match draw_turn(edit rng) {
        :enters(way) => sitting.enter(way, step)
        :leaves(detour, meanwhile) => sitting.leave(detour, meanwhile, step)
        :stays_through(change) => sitting.change(change, step)
        :saves => sitting.save()
      }

      // The form has what she entered, and otherwise what's saved.
      wait(3s)
      for at, saved in sitting.saved() {
        expect sitting.tab.value(labels[at]) == (sitting.entered.get(labels[at]) else saved)
      }
    }
  })
}
