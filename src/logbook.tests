import test_tabs { css }
import server/scenarios { wait }
import ./main { play }
import ./team { busy_day, busy_day_text }

test "the log has each message as it went, against the allowance of its day"
    with scenarios, test_tabs {
  play(() => {
    team = busy_day()
    empty = team.ann.open_tab("/log")
    expect empty.is_visible("Nothing has been sent yet.")
    empty.close()

    team.send_message()
    wait(24h)
    team.answer(2, "Calm", "Calm")
    team.set_allowance(20)
    team.send_message()

    tab = team.ann.open_tab("/log")
    expect tab.texts(css("h2")) == ["Tuesday, March 2, 2027", "Monday, March 1, 2027"]
    expect tab.has_text(css("main"), "Marked sent by cora, Mar 1, 2027")
    expect tab.texts(css(".message-text")) == ["WX UPD: Calm", busy_day_text]
    expect tab.texts(css(".tally span"))
      == ["12 of 20 characters", "8 spare", "44 of 44 characters", "0 spare"]
    expect tab.texts(css("li .label")) == ["WX", "RIG", "WX"]
    expect tab.texts(css("li .badge")) == ["Full", "Full", "Has a newer revision", "Terse"]
  })
}
