// Plays whole games on the page, beside a plain model that shares none of the rules' code.
import random
import test_tabs { BrowserTab, css }
import ./music/score { Bar, medley_bar, phrase }
import ./music/songs { song }
import ./music/speaker { Speaker }
import ./puzzles/set_list { night, night_count }
import ./rules/jukebox { Mood, Record }
import ./steps { SilentSpeaker, open_with_friend }

with test_tabs, Speaker = SilentSpeaker {}

// Each turn is an arrow, or none for a pass. The first two are the cuts.
data Model { records: List<Record>, sunny_opens: Bool, turns: List<(Int, Int)?> = [] }

fn Model.path(self) -> List<Int> {
  var path: List<Int> = [0]
  for number, turn in @turns {
    if number >= 2 and turn is some((_, to)) { path.push(to) }
  }

  path
}

fn Model.current(self) -> Int { @path().last() else panic("a path has its first record") }

fn Model.exits(self, from: Int) -> List<(Int, Int)> {
  @records[from].exits.map(to => (from, to)).filter(arrow => not @turns.has(arrow))
}

fn Model.mood(self, id: Int) -> Mood {
  if @sunny_opens { @records[id].mood } else { -@records[id].mood }
}

fn Model.picker(self, id: Int) -> Str {
  if (@records[id].picker == :sunny) == @sunny_opens { "Sunny" } else { "Misty" }
}

// It's empty until a record has come up again.
fn Model.loop_moods(self) -> List<Int> {
  path = @path()
  start = path.find(@current()) else panic("the current record is on the path")
  path[start..path.size - 1].map(id => Int(@mood(id)))
}

fn Model.choices(self) -> List<(Int, Int)?> {
  if not @loop_moods().is_empty() { return [] }
  if @turns.size >= 2 { return @exits(@current()).map(arrow => some(arrow)) }
  var choices: List<(Int, Int)?> = [none]
  for from in 0..@records.size {
    if @exits(from).size > 1 { choices += @exits(from).map(arrow => some(arrow)) }
  }

  choices
}

fn Model.headline(self) -> Text {
  moods = @loop_moods()
  if not moods.is_empty() {
    return if moods.sum() > 0 { "Sunny wins" } else { "Misty wins" }
  }

  (opener, other) = if @sunny_opens { ("Sunny", "Misty") } else { ("Misty", "Sunny") }
  match @turns.size {
    0 => "{opener}, cut one arrow"
    1 => "{other}, cut one arrow"
    else => "{@picker(@current())}, pick a record"
  }
}

// The bar that the latest move starts, once the cuts are over.
fn Model.bar(self) -> Bar {
  moods = @loop_moods()
  if moods.is_empty() { return phrase(@mood(@current())) }
  medley_bar(moods.map(mood => Mood(mood)), if moods.sum() > 0 { :sunny } else { :misty }, 0)
}

// What a button says will come of following this arrow.
fn Model.outlook(self, arrow: (Int, Int)) -> Text {
  moods = Model { ..self, turns: @turns + [some(arrow)] }.loop_moods()
  if moods.is_empty() { return "{@picker(arrow.1)} picks next" }
  "Ends it: the loop is {moods.sum()}"
}

fn Model.is_sunnys_turn(self) -> Bool { @headline().starts_with("Sunny") }
fn Model.after(self, turn: (Int, Int)?) -> Model { Model { ..self, turns: @turns + [turn] } }
fn Model.first(self, turns: Int) -> Model { Model { ..self, turns: @turns[..turns] } }

// The endings of a patron's simplest winning plan, or none if they have no such plan.
fn Model.plan(self, for_sunny: Bool) -> List<Model>? {
  moods = @loop_moods()
  if not moods.is_empty() {
    return if (moods.sum() > 0) == for_sunny { [self] } else { none }
  }

  if @is_sunnys_turn() == for_sunny {
    plans = @choices().filter_map(choice => @after(choice).plan(for_sunny))
    return plans.min_by(plan => (plan.size, plan.sum(ending => ending.turns.size)))
  }

  var endings = List<Model>()
  for choice in @choices() { endings += try @after(choice).plan(for_sunny) }
  endings
}

// The endings that Show me why lists for a finished game.
fn Model.why(self) -> List<Model> {
  sunny_won = @loop_moods().sum() > 0
  var kept = @turns.size
  while kept > 1 and @first(kept - 1).plan(sunny_won) is not none { kept -= 1 }
  if kept == 1 and sunny_won == @sunny_opens { kept = 2 }
  endings = @first(kept).plan(sunny_won) else panic("the winner has a plan")
  sign = if sunny_won { 1 } else { -1 }
  endings.sorted_by(ending => (sign * ending.loop_moods().sum(), ending.turns.size))
}

fn Model.journey(self) -> Text {
  titles = @path().map(id => song(@mood(id)).title)
  "{titles[..titles.size - 1].join(", ")}, back to {titles[titles.size - 1]}: {@loop_moods().sum()}"
}

fn expect_plan(tab: BrowserTab, endings: [Model]) {
  tab.click("Show me why")
  expect tab.texts(css(".journey")).map(text => with_plain_signs(text))
    == endings.map(ending => ending.journey())
  tab.click(css(".ending:last-child input"))
  last = endings[endings.size - 1]
  expect tab.count(css(".wire:is(.cut, .traveled, .looped)"))
    == last.turns.count(turn => turn is not none)
  for number, turn in last.turns {
    (from, to) = turn else continue
    is_looped = number >= last.turns.size - last.loop_moods().size
    look = if number < 2 { "cut" } else if is_looped { "looped" } else { "traveled" }
    expect tab.count(css("#arrow-{from}-{to}.{look}")) == 1
  }

  expect Speaker.queue.calls.last()?.args.bar == last.bar()
}

fn expect_labels(tab: BrowserTab, model: Model) {
  ids = List.filled_by(model.records.size, id => id)
  expect numbers_in(tab, ".disc .mood") == ids.map(id => Int(model.mood(id)))
  expect ids.all(id => tab.count(css("#record-{id} .face.{model.picker(id).lower_ascii()}")) == 1)
}

fn expect_agreement(tab: BrowserTab, model: Model) {
  expect tab.texts(css(".marquee h2")) == [model.headline()]
  arrows = model.choices().filter_map(choice => choice).map(((from, to)) => "#arrow-{from}-{to}")
  expect tab.count(css(".wire[role=button]")) == arrows.size
  expect arrows.all(arrow => tab.count(css("{arrow}[role=button]")) == 1)
  expect tab.count(css(".disc.looped")) == model.loop_moods().size
  if model.turns.size < 2 { return }

  expect Speaker.queue.calls.last()?.args.bar == model.bar()
  picks = model.choices().filter_map(choice => choice)
  expect numbers_in(tab, ".strip strong") == picks.map(((_, to)) => Int(model.mood(to)))
  expect tab.texts(css(".strip small")).map(text => with_plain_signs(text))
    == picks.map(arrow => model.outlook(arrow))
}

fn with_plain_signs(text: Str) -> Text { text.replace("+", "").replace("−", "-") }

fn numbers_in(tab: BrowserTab, selector: Str) -> List<Int> {
  text = with_plain_signs(tab.texts(css(selector)).join(" "))
  text.split(' ').list().filter_map(word => word.to_int())
}

test "on every night, the page shows, offers and sounds the same game as the model" {
  number = each(1..=night_count)
  (sunny_opens, seed) = each((true, number), (false, -number))
  var rng = random.new(seed)
  tab = open_with_friend()
  tab.visit("/?night={number}")
  if not sunny_opens { tab.click("Play as Misty") }
  var model = Model { records: night(number).puzzle.jukebox.records, sunny_opens }
  expect_labels(tab, model)
  loop {
    expect_agreement(tab, model)
    choices = model.choices()
    if choices.is_empty() { break }
    choice = choices[rng.below(choices.size)]
    tab.click(if choice is some((from, to)) { css("#arrow-{from}-{to}") } else { "Cut nothing" })
    model.turns.push(choice)
  }

  expect numbers_in(tab, ".sum li:not(.total) strong") == model.loop_moods()
  expect numbers_in(tab, ".sum .total strong") == [model.loop_moods().sum()]
  expect_plan(tab, model.why())
}
