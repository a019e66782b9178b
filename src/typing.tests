// Ann works on an answer in her own way, and goes where she likes, while the desk moves on.
import random
import test_tabs { BrowserTab, css }
import time
import server/scenarios { TestClient, wait }
import ./answers
import ./main { play }
import ./people { invited }
import ./questions
import ./team { Team, answer_as, march }

with scenarios, test_tabs

const labels: List<Text> = ["Full answer", "Terse answer", "Last day"]

type Way = keys | paste | one_key | date
type Detour = reloads | comes_back | follows_a_link | reopens
type Change = rewording | full | terse | last_day
type Turn = enters(Way) | leaves(Detour, Change?) | stays_through(Change) | saves

// The tab is Ann's. `entered` has what Ann has put in each field since her last save, and
// `known` what was saved when she began, or was last told of a change.
data Sitting {
  team: Team,
  bo: TestClient,
  tab: BrowserTab,
  entered: Map<Text, Text> = Map(),
  known: List<Text> = [],
  typed_over: Set<Text> = Set(),  // The fields where she has replaced a change of Bo's, untold.
  is_reworded: Bool = false,
}

// What's saved for each of the labels.
fn Sitting.saved(self) -> List<Text> {
  newest = @bo.send(Server.answers.history(1)).first()?.wording
  last_day = @bo.send(Server.questions.one(1)).last_day
  [newest?.full else "", newest?.terse else "", last_day.map(day => "{day}") else ""]
}

fn Sitting.shown(self) -> List<Text> { labels.map(label => @tab.value(label)) }

// No two steps enter the same thing.
fn Sitting.enter(edit self, way: Way, step: Int) {
  (label, text): (Text, Text) = match way {
    :keys => ("Full answer", "Typed {step}")
    :paste => ("Full answer", "Pasted {step}")
    :one_key => ("Terse answer", "abcdefghijklmnopqrstuvwxyz"[step..step + 1])
    :date => ("Last day", "{march(step + 1)}")
  }

  if @entered.is_empty() { @known = @saved() }
  at = labels.find(label) else panic("it's a label")
  if not @entered.has(label) and @saved()[at] != @known[at] { @typed_over.add(label) }
  if way is :paste {
    @tab.press_in(label, "ctrl+a")
    @tab.paste(label, text)
  } else {
    @tab.type(label, text)
  }

  @entered[label] = text
}

fn Sitting.change(edit self, change: Change, step: Int) {
  var saved = @saved()
  if saved[0] == "" { saved = ["Bo's first", "B", ""] }
  match change {
    :rewording => {
      @is_reworded = not @entered.is_empty()
      return @team.reword(1, "Question {step}?")
    }
    :full => saved[0] = "Bo's {step}"
    :terse => saved[1] = "{step}"
    :last_day => saved[2] = "2027-04-{(step + 1).zero_pad(2)}"
  }

  answer_as(@bo, 1, saved[1], saved[0], until: time.Date.parse(saved[2]))
}

fn Sitting.leave(edit self, detour: Detour, meanwhile: Change?, step: Int) {
  match detour {
    :reloads => {}
    :comes_back | :follows_a_link => @tab.click("Questions")
    :reopens => @tab.close()
  }

  if meanwhile is some(change) { @change(change, step) }
  match detour {
    :reloads => @tab.reload()
    :comes_back => @tab.back()
    :follows_a_link => @tab.click("MED")
    :reopens => @tab = @team.ann.open_tab("/questions/1")
  }
}

// She's asked about a field that both have changed.
fn Sitting.keep_mine(self, position: Int) {
  button = css(".wording:nth-child({position} of .wording) button", text: "Keep mine")
  if @tab.count(button) == 0 { return }
  @tab.click(button)
  wait(1s)
}

fn Sitting.save(edit self) {
  (before, typed) = (@saved(), @shown())
  @tab.click("Save answer")
  if typed[..2].has("") {
    expect @saved() == before
  } else if not @entered.is_empty() and before != @known {
    expect @saved() == before and @tab.screen().contains("has changed since you opened it")
    pointed_out = @tab.texts(css(".wording")).map(it => it.contains("while you were editing"))
    expect pointed_out.has(true)
    for at, label in labels {
      expect pointed_out[at] == (before[at] != @known[at]) or @typed_over.has(label)
    }

    for at in 1..=3 { @keep_mine(at) }
    (@known, @typed_over) = (before, Set())
  } else if @is_reworded {
    expect @saved() == before and @tab.screen().contains("reworded while you were typing")
    @is_reworded = false
  } else {
    expect @saved() == typed
    @entered.clear()
  }
}

fn draw_turn(edit rng: random.Rng) -> Turn {
  change = Change.all[rng.below(Change.all.size)]
  detour = Detour.all[rng.below(Detour.all.size)]
  match rng.below(11) {
    0..=2 => :enters(Way.all[rng.below(Way.all.size)])
    3 | 4 => :leaves(detour, none)
    5 | 6 => :leaves(detour, change)
    7 => :stays_through(change)
    else => :saves
  }
}

test "a save is stopped exactly when its author hasn't been told of a change" (seed: u32) {
  set_time_limit(5m)
  play(() => {
    var rng = random.new(seed)
    (team, (bo, _)) = (Team(), invited("bo"))
    _ = team.ask("MED")
    if rng.chance(0.5) { answer_as(bo, 1, "Yes", "Yes, with food") }
    var sitting = Sitting { team, bo, tab: team.ann.open_tab("/questions/1") }
    for step in 0..26 {
      match draw_turn(edit rng) {
        :enters(way) => sitting.enter(way, step)
        :leaves(detour, meanwhile) => sitting.leave(detour, meanwhile, step)
        :stays_through(change) => sitting.change(change, step)
        :saves => sitting.save()
      }

      // The form has what she entered, and otherwise what's saved.
      wait(3s)
      for at, saved in sitting.saved() {
        expect sitting.tab.value(labels[at]) == (sitting.entered.get(labels[at]) else saved)
      }
    }
  })
}
