// Ann works on an answer in her own way, and goes where she likes, while the desk moves on.
import random
import test_tabs { BrowserTab }
import server/scenarios { wait }
import ./answers
import ./main { play }
import ./questions
import ./team { Team, march }

with scenarios, test_tabs

const labels: List<Text> = ["Full answer", "Terse answer", "Last day"]

type Way = keys | paste | one_key | date
type Detour = reloads | comes_back | follows_a_link | reopens
type Turn = enters(Way) | leaves(Detour) | cora_rewords | saves

// `entered` has what Ann has put in each field since her last save.
data Sitting {
  team: Team,
  tab: BrowserTab,
  entered: Map<Text, Text> = Map(),
  is_reworded: Bool = false,
}

// What's saved for each of the labels.
fn Sitting.saved(self) -> List<Text> {
  newest = @team.ann.send(Server.answers.history(1)).first()?.wording
  last_day = @team.ann.send(Server.questions.one(1)).last_day
  [newest?.full else "", newest?.terse else "", last_day.map(day => "{day}") else ""]
}

fn Sitting.shown(self) -> List<Text> { labels.map(label => @tab.value(label)) }

// No two steps enter the same thing.
fn Sitting.enter(edit self, way: Way, step: Int) {
  (label, text): (Text, Text) = match way {
    :keys => ("Full answer", "Typed {step}")
    :paste => ("Full answer", "Pasted {step}")
    :one_key => ("Terse answer", "abcdefghijklmnopqrstuvwxyz"[step..step + 1])
    :date => ("Last day", "{march(step + 1)}")
  }

  if way is :paste {
    @tab.press_in(label, "ctrl+a")
    @tab.paste(label, text)
  } else {
    @tab.type(label, text)
  }

  @entered[label] = text
}

fn Sitting.reword(edit self, step: Int) {
  @team.reword(1, "Question {step}?")
  @is_reworded = not @entered.is_empty()
}

// The rewording, if there is one, comes while she's away.
fn Sitting.leave(edit self, detour: Detour, step: Int, is_reworded: Bool) {
  match detour {
    :reloads => {}
    :comes_back | :follows_a_link => @tab.click("Questions")
    :reopens => @tab.close()
  }

  if is_reworded { @reword(step) }
  match detour {
    :reloads => @tab.reload()
    :comes_back => @tab.back()
    :follows_a_link => @tab.click("MED")
    :reopens => @tab = @team.ann.open_tab("/questions/1")
  }
}

fn Sitting.save(edit self) {
  (before, typed) = (@saved(), @shown())
  @tab.click("Save answer")
  if typed[..2].has("") {
    expect @saved() == before
  } else if @is_reworded {
    expect @saved() == before and @tab.screen().contains("reworded while you were typing")
    @is_reworded = false
  } else {
    expect @saved() == typed
    @entered.clear()
  }
}

fn draw_turn(edit rng: random.Rng) -> Turn {
  match rng.below(10) {
    0..=2 => :enters(Way.all[rng.below(Way.all.size)])
    3..=5 => :leaves(Detour.all[rng.below(Detour.all.size)])
    6 => :cora_rewords
    else => :saves
  }
}

test "a save is stopped exactly when its author hasn't been told of a change" (seed: u32) {
  set_time_limit(5m)
  play(() => {
    var rng = random.new(seed)
    team = Team()
    _ = team.ask("MED")
    if rng.chance(0.5) { team.answer(1, "Yes", "Yes, with food") }
    var sitting = Sitting { team, tab: team.ann.open_tab("/questions/1") }
    for step in 0..26 {
      match draw_turn(edit rng) {
        :enters(way) => sitting.enter(way, step)
        :leaves(detour) => sitting.leave(detour, step, rng.chance(0.3))
        :cora_rewords => sitting.reword(step)
        :saves => sitting.save()
      }

      // The form has what she entered, and otherwise what's saved.
      wait(3s)
      for at, saved in sitting.saved() {
        expect sitting.tab.value(labels[at]) == (sitting.entered.get(labels[at]) else saved)
      }
    }
  })
}
