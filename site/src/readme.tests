// Plays the game that README.md walks through.
import test_tabs { css, open_tab, wait }
import ./music/speaker { Speaker }
import ./steps { SilentSpeaker }

with test_tabs, Speaker = SilentSpeaker {}

test "the README's game plays as shown every time, whatever the browser remembers" {
  tab = open_tab("/")
  tab.click("Play as Misty")
  tab.type("Opponent", "Tipsy")
  tab.visit("/?night=1&side=sunny")
  tab.type("Opponent", "Full strength")
  for _ in 0..10 {
    tab.click(css(".tray button", showing: "Cut nothing"))
    wait(10s)
    expect tab.texts(css(".deed"))
      == ["Sunny cut nothing", "Misty cut Almost → No Reply", "Misty picked Almost"]
    tab.click("Cold Coffee, mood −4, Misty picks next")
    expect tab.is_visible("Misty wins")
    expect tab.is_visible("The loop adds up to −5, so the medley is heartbroken.")
    expect tab.is_visible("Turn 1: Sunny cut nothing.")
    tab.click("What would have won?")
    expect tab.texts(css(".better"))
      == ["The way to win was to cut Cold Coffee → Almost or cut Almost → Cold Coffee."]
    tab.click("Try again")
  }
}
