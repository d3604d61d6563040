// Plays in two tabs, and compares them with a model that shares no code with the page. It uses the
// keys, with the sound off, so that it can run in the simulated browser, which is much quicker.
import math { tau }
import random { Rng }
import test_tabs { BrowserTab, css, open_tab }
import ./player {
  board, choose_by_keys, contents, mount, open_game, says_helped, seat, ticket, tile, verdict,
}

with test_tabs

type Level = top | middle | bottom
type Loose = heavy | medium | light

// Twelve hours for each deck, from the top down.
type Place = Int where 0 <= it < 36

// What's at each place, in the words of a mount's label.
type Board = List<Text>

table Sample | number: Int | loose: [Str; 3] {
  first      | 1           | ["whale 6", "squid 3", "crab 1"]
  fifth      | 5           | ["squid 5", "squid 4", "crab 2"]
}

fn starting_board(sample: Sample) -> Board {
  var board = List.filled(36, Text("empty"))
  if sample == :first {
    board[10] = "squid 3, bolted on"
    board[14] = "whale 6, bolted on"
    board[31] = "crab 1, bolted on"
  } else {
    board[2] = "whale 7, bolted on"
    for place in [0, 4, 6, 10, 14, 18, 20, 22, 25, 28, 29, 31, 34] { board[place] = "broken" }
  }

  board
}

type Step =
  | seat(Loose, Place)
  | call_back(Loose)
  | turn(Level, is_clockwise: Bool)
  | undo
  | redo
  | reset
  | bookmark
  | go_back
  | clue
  | start
  | change_ride
  | reload
  | change_tab
  | solve

// Random steps would never balance a ride, so `:solve` stands for these.
fn answer(sample: Sample) -> List<Step> {
  if sample == :first {
    return [:reset, :seat(:heavy, 20), :seat(:medium, 4), :seat(:light, 25), :start]
  }

  var steps: List<Step> = [:reset]
  for _ in 0..5 { steps.push(:turn(:middle, false)) }
  for _ in 0..3 { steps.push(:turn(:bottom, true)) }
  steps + [:seat(:heavy, 8), :seat(:medium, 20), :seat(:light, 26), :start]
}

data Try { board: Board, is_helped: Bool = false }

data Window {
  sample: Sample = :first,
  undos: List<Try> = [],
  redos: List<Try> = [],
  is_inspected: Bool = false,
  has_aim: Bool = false,
  offers_move: Bool = false,
  bookmark: Try? = none,
}

data Model {
  tries: List<Try> = Sample.all.map(sample => Try { board: starting_board(sample) }),
  passes: Set<Sample> = Set(),
  golds: Set<Sample> = Set(),
  last_saved: Sample = :first,
  windows: [Window; 2] = [Window {}, Window {}],
  active: Int = 0,
}

fn Model.sample(self) -> Sample { @windows[@active].sample }
fn Model.current(self) -> Try { @tries[Int(@sample())] }
fn Model.board(self) -> Board { @current().board }

fn Model.take_step(edit self, step: Step) {
  var board = @board()
  sample = @sample()
  match step {
    :seat(animal, place) => {
      name = sample.loose[Int(animal)]
      if board[place] == "broken" or board[place].ends_with("bolted on") { return }
      if board.find(name) is some(from) { board.swap(from, place) } else { board[place] = name }
      @move_to(board)
    }
    :call_back(animal) => {
      board[board.find(sample.loose[Int(animal)]) else return] = "empty"
      @move_to(board)
    }
    :turn(level, is_clockwise) => {
      (first, shift) = (12 * Int(level), if is_clockwise { 1 } else { 11 })
      for hour in 0..12 { board[first + (hour + shift) % 12] = @board()[first + hour] }
      @move_to(board)
    }
    :reset => @step_to(Try { board: starting_board(sample) })
    :bookmark => @windows[@active].bookmark = @current()
    :go_back => if @windows[@active].bookmark is some(noted) and noted.board != board {
      @step_to(Try { board: noted.board, is_helped: noted.is_helped or @current().is_helped })
    }
    :clue => if not @windows[@active].offers_move
        and not finding(board, sample).starts_with("Passed") {
      @tries[Int(sample)].is_helped = true
      @windows[@active].has_aim = true
      @windows[@active].offers_move = true
      @last_saved = sample
    }
    :undo => if @windows[@active].undos.pop() is some(earlier) {
      @windows[@active].redos.push(@current())
      @bring_back(earlier)
    }
    :redo => if @windows[@active].redos.pop() is some(later) {
      @windows[@active].undos.push(@current())
      @bring_back(later)
    }
    :start => {
      @windows[@active].is_inspected = true
      @last_saved = sample
      if finding(board, sample).starts_with("Passed") {
        @passes.add(sample)
        if not @current().is_helped { @golds.add(sample) }
      }
    }
    :change_ride => {
      @last_saved = if sample == :first { :fifth } else { :first }
      @windows[@active] = Window { sample: @last_saved }
    }
    :reload => @windows[@active] = Window { sample: @last_saved }
    :change_tab => @active = 1 - @active
    :solve => panic("this is played as its steps")
  }
}

fn Model.move_to(edit self, board: Board) { @step_to(Try { ..@current(), board }) }

fn Model.step_to(edit self, next: Try) {
  if next == @current() { return }
  @windows[@active].undos.push(@current())
  @windows[@active].redos.clear()
  @show(next)
}

fn Model.bring_back(edit self, other: Try) {
  @show(Try { ..other, is_helped: other.is_helped or @current().is_helped })
}

// A change withdraws the verdict, and the other tab starts afresh if it's on the same ride. An aim
// stays for as long as the try is helped, and a bookmark stays regardless.
fn Model.show(edit self, next: Try) {
  sample = @sample()
  if next.board != @board() or not next.is_helped { @windows[@active].offers_move = false }
  if not next.is_helped { @windows[@active].has_aim = false }
  @tries[Int(sample)] = next
  @last_saved = sample
  @windows[@active].is_inspected = false
  if @windows[1 - @active].sample == sample {
    @windows[1 - @active] = Window {
      sample,
      has_aim: @windows[1 - @active].has_aim and next.is_helped,
      bookmark: @windows[1 - @active].bookmark,
    }
  }
}

fn finding(board: Board, sample: Sample) -> Text {
  waiting = sample.loose.count(name => not board.has(name))
  if waiting == 1 { return "Not yet: 1 animal is still waiting to board." }
  if waiting > 1 {
    return "Not yet: {waiting} animals are still waiting to board."
  }

  match (cancels(board, [1.0, 1.0, 1.0]), cancels(board, [3.0, 2.0, 1.0])) {
    (true, true) => "Passed: no sideways pull, and no rocking."
    (true, false) => "Failed: the pulls cancel, but the pole rocks."
    (false, true) => "Failed: the rocking cancels, but the ride pulls sideways."
    (false, false) => "Failed: the ride pulls sideways, and it rocks."
  }
}

fn cancels(board: Board, leverage: [F64]) -> Bool {
  var east = 0.0, north = 0.0
  for place, label in board {
    digit = label.bytes.first_where(byte => byte.is_digit()) else continue
    (pull, angle) = (F64(digit - '0') * leverage[place / 12], tau * F64(place) / 12.0)
    east += pull * angle.sin()
    north += pull * angle.cos()
  }

  east.hypot(north) < 1e-9
}

fn name_of(place: Int) -> Text { "{Level.all[place / 12].name}-{place % 12}" }

fn press_for(tab: BrowserTab, step: Step, model: Model) {
  (board, sample) = (model.board(), model.sample())
  match step {
    :seat(animal, place) => {
      name = sample.loose[Int(animal)]
      tab.press_in(
        board.find(name).map(from => mount(name_of(from))) else "Pick up {name}",
        "enter",
      )
      tab.press_in(mount(name_of(place)), "enter")
      tab.press("escape")
    }
    :call_back(animal) => if board.has(sample.loose[Int(animal)]) {
      tab.press_in("Call back {sample.loose[Int(animal)]}", "enter")
    }
    :turn(level, is_clockwise) =>
      tab.press((if is_clockwise { ["q", "a", "z"] } else { ["w", "s", "x"] })[Int(level)])
    :undo => tab.press("ctrl+z")
    :redo => tab.press("ctrl+shift+z")
    :reset => if board != starting_board(sample) or model.current().is_helped {
      tab.press_in("Reset", "enter")
    }
    :bookmark => tab.press("b")
    :go_back => tab.press("r")
    // The model can't tell which move a second press would make.
    :clue => if not model.windows[model.active].offers_move { tab.press("h") }
    :start => tab.press("g")
    :change_ride => choose_by_keys(tab, if sample == :first { 5 } else { 1 })
    :reload => tab.reload()
    :change_tab | :solve => {}
  }
}

fn expect_same(tab: BrowserTab, window: Window, model: Model) {
  sample = window.sample
  current = model.tries[Int(sample)]
  board = current.board
  star = if model.passes.has(sample) { " · Passed" } else { "" }
  expect tab.texts(css(".brief .eyebrow")) == ["Ride {sample.number}{star}"]
  expect tab.count(css(`.mount[aria-label$="empty"]`)) == board.count(label => label == "empty")
  for place, label in board {
    if label != "empty" { expect contents(tab, name_of(place)) == label }
  }

  said = if window.is_inspected { finding(board, sample) } else { "" }
  expect verdict(tab) == said
  expect tab.is_visible("Smooth sailing!") == said.starts_with("Passed")
  if said.starts_with("Passed") {
    expect ticket(tab) == if current.is_helped { "silver star" } else { "gold star" }
  }

  expect tab.is_disabled("Undo") == window.undos.is_empty()
  expect tab.is_disabled("Redo") == window.redos.is_empty()
  expect tab.is_disabled("Reset") == (board == starting_board(sample) and not current.is_helped)
  expect tab.is_enabled("Go back") == (window.bookmark is some(noted) and noted.board != board)
  expect says_helped(tab) == current.is_helped
  expect tab.is_visible("Show me") == window.offers_move
  expect tab.is_visible(css(".aim")) == window.has_aim
}

fn compare(plays: [Step]) {
  first = open_game()
  tabs = [first, open_tab("/")]
  var model = Model {}
  for play in plays {
    steps: List<Step> = if play == :solve { answer(model.sample()) } else { [play] }
    for step in steps {
      press_for(tabs[model.active], step, model)
      model.take_step(step)
    }

    for index, tab in tabs { expect_same(tab, model.windows[index], model) }
  }

  first.press_in("All rides", "enter")
  for sample in Sample.all {
    expect first.name_of(tile(sample.number)).ends_with("gold star") == model.golds.has(sample)
  }
}

fn random_step(edit rng: Rng) -> Step {
  (animal, level) = (Loose.all[rng.below(3)], Level.all[rng.below(3)])
  steps: List<Step> = [
    :seat(animal, rng.below(36)),
    :seat(animal, 4),
    :call_back(animal),
    :turn(level, rng.chance(0.5)),
    :undo,
    :undo,
    :redo,
    :reset,
    :clue,
    :start,
    :change_ride,
    :reload,
    :change_tab,
  ]

  steps[rng.below(steps.size)]
}

// Generated parameters would play 200 games, which takes minutes, so these are a few long ones.
test "two tabs agree with the model through a long game" {
  set_time_limit(120s)
  var rng = random.new(each(1, 2, 3)), steps = List<Step>()
  for _ in 0..60 {
    steps.push(if rng.chance(0.05) { :solve } else { random_step(edit rng) })
  }

  compare(steps)
}

test "two tabs agree with the model through a long game with bookmarks" {
  set_time_limit(120s)
  var rng = random.new(each(4, 5, 6)), steps = List<Step>()
  for _ in 0..45 {
    steps.push(if rng.chance(0.05) { :solve } else { random_step(edit rng) })
    if rng.chance(0.3) { steps.push(:go_back) }
    if rng.chance(0.25) { steps.push(:bookmark) }
  }

  compare(steps)
}

test "a bookmark leaves Redo, and outlasts Undo, Redo, Reset, Go back and another tab's move" {
  set_time_limit(120s)
  compare([
    :seat(:heavy, 20), :turn(:middle, true), :turn(:top, true), :undo, :bookmark, :go_back, :redo,
    :go_back, :undo, :undo, :undo, :go_back, :reset, :go_back, :change_tab, :call_back(:heavy),
    :bookmark, :change_tab, :go_back, :change_tab, :go_back, :reload,
  ])
}

test "an undo, a redo and a reset each withdraw the verdict, and are saved" {
  set_time_limit(120s)
  compare([
    :solve, :undo, :start, :redo, :start, :reset, :reload, :turn(:top, true), :undo, :reload,
  ])
}

test "a tab keeps its verdict and its Undo until the other changes its own ride" {
  set_time_limit(120s)
  compare([
    :solve, :change_tab, :start, :change_ride, :turn(:top, true), :start, :change_ride,
    :call_back(:light),
  ])
}

test "a ride that only pulls, or only rocks, earns no ticket and no pass" {
  set_time_limit(120s)
  rocks: List<Step> = [:seat(:heavy, 20), :seat(:light, 25), :seat(:medium, 28), :start]
  pulls: List<Step> = [
    :seat(:heavy, 6), :seat(:medium, 0), :seat(:light, 20), :turn(:bottom, true), :start,
  ]
  compare(rocks + pulls)
}

test "only Reset begins an unhelped try, whatever is undone, redone or reloaded" {
  set_time_limit(120s)
  compare([
    :turn(:top, true), :reset, :clue, :undo, :undo, :redo, :redo, :reset, :undo, :redo, :reload,
    :change_ride, :change_ride, :reset, :reload,
  ])
}

test "another tab's clue leaves this one's Undo, and its Reset takes this one's aim" {
  set_time_limit(120s)
  compare([
    :turn(:top, true), :start, :change_tab, :clue, :change_tab, :undo, :clue, :reset, :clue,
    :change_tab, :reset,
  ])
}
