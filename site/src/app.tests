import test_tabs { BoundingBox, BrowserTab, becomes_true, css, open_blank_tab, open_tab, wait }
import ./test_helpers/hall_view {
  click_at, color_at, colors_along, develop, drag_to, is_at, is_within, open_hall,
}
import ./test_helpers/visits { open_page }

with test_tabs

test "a machine is dragged from the tray, aimed by its knob, nudged and taken down" {
  set_time_limit(480s)
  tab = open_hall()
  drag_to(tab, "Add magnet", 150.0, 12.0)
  expect tab.count(css(".handle")) == 6 and is_at(tab, "Magnet 6", 150.0, 12.0)

  drag_to(tab, css(".knob"), 150.0, 24.0)
  expect (tab.value("Aim").to_int() else 0) is 88..=92
    and (tab.value("Power").to_int() else 0) is 48..=52
  develop(tab)
  expect color_at(tab, 150.0, 14.4).g < 80 and color_at(tab, 150.0, 14.4).r > 180

  drag_to(tab, "Magnet 6", 60.0, 10.0)
  tab.press_in("Magnet 6", "down")
  expect is_at(tab, "Magnet 6", 60.0, 11.0)
  tab.click("Take down")
  expect tab.count(css(".handle")) == 5 and tab.texts(css(".spare small")) == ["2", "3", "3", "3"]
}

// Whether every two machines are shown more than 9 units apart.
fn are_all_apart(tab: BrowserTab) -> Bool {
  unit = tab.bounding_box(css("canvas")).width / 192.0
  boxes = tab.bounding_boxes(css(".handle"))
  boxes.all(
    one => boxes.count(other => (one.x - other.x).hypot(one.y - other.y) <= 9.0 * unit) == 1
  )
}

test "the keys hang all twelve of Rush hour's machines apart, and the first seven on the hooks" {
  set_time_limit(480s)
  tab = open_tab("/")
  tab.click("Rush hour")
  for key in ["1", "2", "3", "4"] {
    for _ in 0..3 { tab.press(key) }
  }

  expect is_at(tab, "Air jet 1", 88.0, 36.0) and is_at(tab, "Air jet 2", 104.0, 26.0)
  expect is_at(tab, "Air jet 3", 120.0, 16.0) and is_at(tab, "Magnet 4", 136.0, 26.0)
  expect is_at(tab, "Magnet 5", 120.0, 38.0) and is_at(tab, "Magnet 6", 152.0, 16.0)
  expect is_at(tab, "Rotor 7", 152.0, 38.0)
  expect tab.count(css(".handle")) == 12 and are_all_apart(tab)
}

test "clicks hang all of the open day's spares apart" {
  set_time_limit(480s)
  tab = open_tab("/")
  for (kind, spares) in [("air jet", 2), ("magnet", 3), ("rotor", 3), ("divider", 3)] {
    for _ in 0..spares { tab.click("Add {kind}") }
  }

  expect tab.count(css(".handle")) == 16 and are_all_apart(tab)
}

test "a finger on one machine doesn't drag another that a second finger has touched" {
  set_time_limit(480s)
  tab = open_tab("/")
  tab.finger_down("Rotor 1", 20.0, 20.0)
  tab.finger_down("Magnet 2", 20.0, 20.0, finger: 2)
  tab.finger_move(css("canvas"), 200.0, 300.0)
  expect is_at(tab, "Magnet 2", 100.0, 36.0)
}

test "whatever a finger is dragging, it leaves alone a machine that's chosen meanwhile" {
  set_time_limit(480s)
  tab = open_page(frame_rate: 1)
  tab.click("Rotor 1")
  tab.finger_down(each("Rotor 1", css(".knob"), "Add divider"), 16.0, 16.0)
  tab.finger_move(css("canvas"), 600.0, 100.0)
  if each(true, false) {
    tab.finger_down("Magnet 2", 20.0, 20.0, finger: 2)
  } else {
    tab.press("1")
  }

  chosen = css(".handle[aria-pressed=true]")
  before = (tab.bounding_box(chosen), tab.value("Aim"), tab.value("Power"))
  tab.finger_move(css("canvas"), 200.0, 300.0)
  expect (tab.bounding_box(chosen), tab.value("Aim"), tab.value("Power")) == before
}

test "however a drag from the tray ends, it adds one machine and so does the next press" {
  set_time_limit(480s)
  tab = open_page(frame_rate: 1)
  if each(true, false) {
    tab.finger_down("Add rotor", 16.0, 16.0)
    tab.finger_move(css("canvas"), 600.0, 100.0)
    if each(true, false) { tab.finger_up() } else { tab.cancel_touch() }
  } else {
    drag_to(tab, "Add rotor", 150.0, 12.0)
  }

  expect tab.count(css(".handle")) == 6
  if each(true, false) { tab.press_in("Add rotor", "enter") } else { tab.tap("Add rotor") }
  expect tab.count(css(".handle")) == 7
}

test "a shift begins bare, is done when each bin has shipped, and stays done after a reload" {
  set_time_limit(480s)
  tab = open_page()
  tab.click("Tins")
  expect tab.texts(css(".gauge b")) == ["Steel", "Glass"] and tab.count(css(".handle")) == 0
  expect tab.count(css(".spare")) == 2 and tab.count(css(".done")) == 0

  tab.click("Show me a way")
  expect becomes_true(30s, () => tab.is_visible("Tins is done: every bin has shipped a bale."))
  tab.click("Next shift")
  expect tab.texts(css(".gauge b")) == ["Paper", "Glass", "Aluminum"]
  tab.reload()
  expect tab.count(css(".done")) == 1
}

test "each shift keeps its machines, and clearing them can be undone" {
  set_time_limit(480s)
  tab = open_tab("/")
  tab.click("Letters")
  for _ in 0..2 { tab.click("Add air jet") }
  tab.click("Tins")
  expect tab.count(css(".handle")) == 0
  tab.click("Letters")
  tab.click("Clear")
  expect tab.count(css(".handle")) == 0
  tab.click("Undo")
  expect tab.count(css(".handle")) == 2
}

test "a visitor's machines come back after a second press of Show me a way" {
  set_time_limit(480s)
  tab = open_tab("/")
  tab.click("Letters")
  for key in ["1", "1", "4"] { tab.press(key) }
  tab.click(each("Show me a way", "Clear"))
  tab.click("Show me a way")
  tab.click("Undo")
  expect tab.count(css(".handle")) == 3
}

// Each machine's name and place.
fn machines_shown(tab: BrowserTab) -> List<Text> {
  List.filled_by(tab.count(css(".handle")), k => {
    handle = css(".handle:nth-of-type({k + 1})")
    "{tab.name_of(handle)} {tab.attribute(handle, "style") else ""}"
  })
}

// Something that takes machines away, or might take away the offer to bring them back.
type Upset = clear | show | take_down | undo | linger | clear_elsewhere | reload | other_tab

fn upset(tab: BrowserTab, how: Upset) {
  match how {
    :clear => if tab.is_enabled("Clear") { tab.click("Clear") }
    :show => tab.click("Show me a way")
    :take_down => tab.press("x")
    :undo => _ = undo(tab)
    :linger => wait(15s)
    :clear_elsewhere => {
      for label in ["Tins", "Show me a way", "Clear", "Rush hour"] { tab.click(label) }
    }
    :reload => {
      tab.reload()
      tab.click("Rush hour")
    }
    :other_tab => {
      other = open_tab("/")
      for label in ["Rush hour", "Show me a way"] { other.click(label) }
      other.close()
    }
  }
}

fn undo(tab: BrowserTab) -> Bool {
  can_undo = tab.is_enabled("Undo")
  if can_undo { tab.click("Undo") }
  can_undo
}

test "whatever two upsets follow each other, Undo brings back all that was built before either" {
  set_time_limit(480s)
  (first, second) = (Upset.all[each(0..3)], each(Upset.all))
  tab = open_page(frame_rate: 1)
  tab.click("Rush hour")

  var lost = List<List<Text>>()
  for (key, how) in [("2", first), ("3", second)] {
    tab.press(key)
    lost.push(machines_shown(tab))
    upset(tab, how)
  }

  for _ in 0..6 {
    shown = machines_shown(tab)
    lost.retain(machines => machines != shown)
    if not undo(tab) { break }
  }

  expect lost == []
}

test "a visitor's machines are still there after a reload" {
  set_time_limit(480s)
  tab = open_tab("/")
  tab.click("Letters")
  for key in ["1", "4"] { tab.press(key) }
  tab.reload()
  tab.click("Letters")
  expect tab.is_visible("Air jet 1") and tab.is_visible("Divider 2")
}

// Each machine's name, place, aim and power.
fn settings_shown(tab: BrowserTab) -> List<Text> {
  var all = machines_shown(tab)
  for k in 0..all.size {
    tab.press_in(css(".handle:nth-of-type({k + 1})"), "enter")
    for slider in 1..=2 {
      all[k].add(" {tab.value(css(".settings label:nth-of-type({slider}) input"))}")
    }
  }

  all
}

test "every way of changing the machines is saved at once" {
  set_time_limit(480s)
  tab = open_page(frame_rate: 1)
  tab.click("Divider 5")
  match each(0..9) {
    0 => tab.click("Add rotor")
    1 => drag_to(tab, "Add air jet", 150.3, 12.7)
    2 => drag_to(tab, "Magnet 2", 60.3, 10.7)
    3 => drag_to(tab, css(".knob"), 80.0, 44.0)
    4 => tab.press_in("Magnet 2", "down")
    5 => tab.type("Length", "77")
    6 => tab.click("Take down")
    7 => tab.click("Clear")
    else => {
      for key in ["d", "x"] { tab.press(key) }
      tab.click("Undo")
    }
  }

  built = settings_shown(tab)
  tab.reload()
  expect settings_shown(tab) == built
}

test "two tabs build on each other's machines, and don't overwrite them" {
  set_time_limit(480s)
  (one, other) = (open_tab("/"), open_tab("/"))
  one.click("Tins")
  one.click("Add magnet")
  other.click("Letters")
  other.click("Add air jet")
  other.click("Tins")
  other.click("Add divider")
  expect one.is_visible("Magnet 1") and one.is_visible("Divider 2")

  // The first tab has chosen a machine that the second takes away.
  one.click("Divider 2")
  other.click("Take down")
  one.press("d")
  one.reload()
  for (shift, machine) in [("Tins", "Magnet 1"), ("Letters", "Air jet 1")] {
    one.click(shift)
    expect one.count(css(".handle")) == 1 and one.is_visible(machine)
  }
}

test "after a reload, Undo brings back what Show me a way replaced, and then the solution" {
  set_time_limit(480s)
  tab = open_page(frame_rate: 1)
  tab.click("Letters")
  for key in ["1", "d", "1", "w", "4", "a", "s"] { tab.press(key) }
  own = settings_shown(tab)
  tab.click("Show me a way")
  solution = settings_shown(tab)
  expect own.size == 3 and solution.size == 1

  tab.reload()
  expect tab.is_disabled("Undo")
  tab.click("Letters")
  expect settings_shown(tab) == solution
  for expected in [own, solution] {
    tab.click("Undo")
    expect settings_shown(tab) == expected
  }
}

test "Undo in one tab brings back what another cleared, in both" {
  set_time_limit(480s)
  (one, other) = (open_tab("/"), open_tab("/"))
  one.click("Clear")
  expect other.count(css(".handle")) == 0
  other.click("Undo")
  for tab in [one, other] {
    expect tab.count(css(".handle")) == 5 and tab.is_disabled("Undo")
  }
}

test "a tab that missed another's change loses none of it, and alters no machine by mistake" {
  set_time_limit(480s)
  tab = open_tab("/")
  tab.click("Rotor 1")

  // This is what another tab saves after taking the rotor down.
  other = open_tab("/", browser: "other")
  other.click("Rotor 1")
  other.press("x")
  tab.store(:local, "shreds.plans", other.stored(:local, "shreds.plans"), is_heard: false)

  (key, expected) = each(("x", 4), ("d", 4), ("4", 5))
  tab.press(key)
  expect tab.count(css(".handle")) == expected
  expect tab.count(css(".settings")) == (if key == "4" { 1 } else { 0 })
  tab.press_in("Magnet 1", "enter")
  expect tab.value("Aim") == "-161"
  tab.click("Undo")
  expect tab.count(css(".handle")) == 5 and tab.is_visible("Rotor 1")
}

test "machines and ticks that were saved without an Undo still open" {
  set_time_limit(480s)
  tab = open_blank_tab()
  jet = `{"kind":"jet","x":88,"y":36,"degrees":-17,"power":53}`
  tab.store(:local, "shreds.plans", `{"by_shift":{"open_day":[],"letters":[` + jet + "]}}")
  tab.store(:local, "shreds.progress", `{"finished":["tins","foil"]}`)
  tab.visit("/")
  expect tab.count(css(".done")) == 2 and tab.count(css(".handle")) == 0 and tab.is_disabled("Undo")
  tab.click("Letters")
  tab.press_in("Air jet 1", "enter")
  expect tab.value("Aim") == "-17" and tab.value("Power") == "53" and tab.is_disabled("Undo")
}

test "where saving fails, Undo still works, whatever another tab goes on to save" {
  set_time_limit(480s)
  (tab, other) = (open_tab("/"), open_tab("/"))
  tab.set_storage_full(true)
  tab.press("3")
  for label in ["Clear", "Tins", "Open day"] { tab.click(label) }
  if each(false, true) {
    tab.set_storage_full(false)
    other.press("1")
  }

  tab.click("Undo")
  expect tab.count(css(".handle")) == 6 and tab.is_visible("Rotor 6")
}

test "machines can still be put up when what's saved is unreadable, or there's no room to save" {
  set_time_limit(480s)
  tab = open_blank_tab()
  tab.store(:local, "shreds.plans", `{"by_shift": {"open_day": [{"kind": "crane"}]}}`)
  tab.set_storage_full(each(false, true))
  tab.visit("/")
  for key in ["3", "d"] { tab.press(key) }
  expect tab.is_visible("Rotor 6") and tab.value("Aim") == "-17"
}

test "no edit starts the plant over, and nor does another tab" {
  set_time_limit(480s)
  tab = open_page()
  tab.click("Pause")
  wait(500ms)
  gauges = tab.texts(css(".gauge"))
  expect tab.count(css(".shipped.some")) > 0

  for key in ["1", "d", "w", "x", "n", "escape"] { tab.press(key) }
  tab.press_in("Magnet 2", "down")
  for label in ["Clear", "Undo", "Show me a way", "Open day", "Help", "Close"] { tab.click(label) }
  open_tab("/").click("Add rotor")
  wait(500ms)
  expect tab.is_visible("Rotor 6") and tab.texts(css(".gauge")) == gauges
}

test "a pause holds the plant still, and fast forward runs it three times as fast" {
  set_time_limit(480s)
  tab = open_page()
  tab.click("Tins")
  tab.press("p")
  wait(20s)
  expect tab.texts(css(".gauge .reading"))[0] == "empty" and tab.count(css(".verdict")) == 0

  // At the usual pace, the first verdict comes after six seconds or so.
  tab.click("Fast forward")
  expect becomes_true(2500ms, () => tab.count(css(".verdict")) == 1)
}

test "the keys add, turn, strengthen and take down a machine, as the help says" {
  set_time_limit(480s)
  tab = open_tab("/")
  for key in ["3", "d", "d", "a", "w"] { tab.press(key) }
  expect tab.is_visible("Rotor 6") and tab.value("Aim") == "-17" and tab.value("Power") == "53"
  tab.press("x")
  expect tab.count(css(".handle")) == 5
  tab.click("Help")
  expect tab.has_text(css("dialog"), "Take it down")
}

test "Help explains Streams, trials and bests" {
  set_time_limit(480s)
  tab = open_tab("/")
  tab.click("Help")
  for words in [
    "last 5 seconds",
    "after 60 seconds",
    "at least 99.0%",
    "held up if 20 seconds or more",
    "Put up my best",
  ] {
    expect tab.has_text(css("dialog"), words)
  }
}

test "Help gives the rule that frees a scrap, its limit, and how Streams counts it" {
  set_time_limit(480s)
  tab = open_tab("/")
  tab.click("Help")
  for words in ["still loose 5 minutes after it left the shredder", "counts that as Round again"] {
    expect tab.has_text(css("dialog"), words)
  }
}

test "on a small screen, each dialog opens at its top" {
  set_time_limit(480s)
  tab = open_tab("/")
  tab.resize(844, 390)
  tab.click(each("Help", "Scales"))
  expect tab.bounding_box(css("dialog h2")).y >= tab.bounding_box(css("dialog")).y
}

test "neither the keys nor an undo put up more than a shift's kit holds" {
  set_time_limit(480s)
  tab = open_tab("/")
  tab.click("Letters")
  for key in ["1", "2", "3", "4", "4", "1", "1"] { tab.press(key) }
  expect tab.count(css(".handle")) == 3 and tab.texts(css(".spare small")) == ["0", "0"]
  tab.click("Clear")
  tab.click("Add divider")
  tab.click("Undo")
  expect tab.count(css(".handle")) == 3 and tab.texts(css(".spare small")) == ["0", "0"]
}

test "a scrap that's clicked gets a ring and a card" {
  set_time_limit(480s)
  tab = open_hall()
  tab.click("Letters")
  tab.click("Show me a way")
  wait(3s)
  tab.click("Pause")
  click_at(tab, 92.0, 60.0)
  develop(tab)
  expect tab.texts(css(".specimen b"))[0].ends_with(" g glass shard")
  ring = [58.0, 60.0, 62.0].flat_map(y => colors_along(tab, (84.0, y), (100.0, y), 60))
  expect ring.any(color => min(color.r, min(color.g, color.b)) > 220)

  click_at(tab, 160.0, 55.0)
  wait(200ms)
  expect tab.count(css(".specimen")) == 0
}

test "a scrap can be followed, and let go, without a pointer" {
  set_time_limit(480s)
  tab = open_tab("/")
  tab.press("n")
  wait(100ms)
  expect tab.count(css(".specimen")) == 1
  tab.press("escape")
  wait(500ms)
  expect tab.count(css(".specimen")) == 0
}

test "where the hall has to scroll, the keyboard can bring either end into view" {
  set_time_limit(480s)
  tab = open_page(frame_rate: 60, window: (390, 800))
  tab.focus("Help")
  for _ in 0..2 { tab.press("tab") }
  for (key, gauge) in [("right", ".gauge.material-aluminum"), ("left", ".gauge.material-paper")] {
    for _ in 0..12 { tab.press(key) }
    wait(500ms)
    box = tab.bounding_box(css(gauge))
    expect box.x >= 0.0 and box.x + box.width <= 390.0
  }
}

test "on a phone, the controls fit and the machines are in sight" {
  set_time_limit(480s)
  tab = open_hall()
  (width, height) = each((390, 800), (844, 390))
  tab.resize(width, height)
  tab.reload()
  tab.click("Magnet 2")
  for target in [
    "Add divider", "Help", "Power", "Undo", "Show me a way", "Start over", "Rotor 1", "Air jet 3",
  ] {
    box = tab.bounding_box(target)
    expect box.x >= 0.0 and box.x + box.width <= F64(width) and box.y + box.height <= F64(height)
  }

  expect tab.bounding_box(css("canvas")).height > 280.0
}

test "on a narrow or a low screen, every button on the bench is whole" {
  set_time_limit(480s)
  tab = open_page(has_touch_screen: each(true, false))
  for label in ["Pause", "Magnet 2", "Streams"] { tab.click(label) }
  for (width, height) in [(320, 568), (360, 740), (390, 800), (740, 900), (840, 900), (844, 390)] {
    tab.resize(width, height)
    window = BoundingBox { x: 0.0, y: 0.0, width: F64(width), height: F64(height) }
    boxes = tab.bounding_boxes(css(".bench button"))
    expect boxes.size == 13 and boxes.filter(box => not is_within(box, window)) == []
    expect not tab.overflows_horizontally(css(".bench, .tray, .bench button, .stream-table"))
  }
}
