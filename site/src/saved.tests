import test_tabs { wait }
import ./helpers {
  link_of, open_lane, open_page, reload_with_save, settings, shape_of, skip, text_of,
}

with test_tabs

test "each lane keeps its own rails and roller, and the page opens where it was left" {
  tab = open_page()
  tab.press_in("Gap at trestle 2", "shift+up")
  tab.press("up")
  tab.click("Undo")
  open_lane(tab, 2)
  tab.click("Lemon")
  tab.reload()
  expect text_of(tab, ".goals h2") == "The Old Tramway"
    and text_of(tab, ".rollers h3").starts_with("Lemon")
  open_lane(tab, 1)
  expect settings(tab, "gap") == "10 46 62 88 114 140 166 192"
  expect text_of(tab, ".rollers h3").starts_with("Double cone")
}

test "two tabs that play at once both keep what they win and set" {
  (first, second) = (open_page(), open_page())
  open_lane(second, 2)
  first.type("Time in the run", "950")
  first.click("Carry on")
  second.press_in("Gap at trestle 2", "up")
  first.show()
  wait(2s)
  second.reload()
  expect text_of(second, ".rosettes small") == "1 of 24 in all"
  expect settings(second, "gap") == "40 41 40 40 40 40 40 40"
}

test "a tab that was left open doesn't save its old rails over another's" {
  (stale, busy) = (open_page(), open_page())
  busy.press_in("Gap at trestle 2", "shift+up")
  stale.press_in("Gap at trestle 5", "up")
  busy.reload()
  expect settings(busy, "gap") == "10 46 62 88 115 140 166 192"
}

test "two tabs take turns at one lathe, and neither saves over the other" {
  (first, second) = (open_page(), open_page())
  first.click("Your own")
  second.press_in("Waist", "up")
  first.press_in("Width", "up")
  expect shape_of(second) == "201 61 47 34 20 7" and second.is_disabled("Undo")
  second.click("Lemon")
  expect not first.is_visible("The lathe")
  first.click("Your own")
  expect shape_of(first) == "201 61 47 34 20 7" and shape_of(second) == shape_of(first)
}

test "another tab's work on another lane doesn't disturb a run, or its Undo" {
  (watched, other) = (open_page(), open_page())
  watched.press_in("Gap at trestle 2", "up")
  watched.type("Time in the run", "500")
  open_lane(other, 2)
  other.click("Lemon")
  expect watched.is_visible("Carry on") and not watched.is_disabled("Undo")
}

type Step = spread | raise | undo | redo | reload

// Opening a page is slow, so the turns are drawn in one long session.
test "whatever two tabs do on one lane, each shows the rails that the other left" {
  set_time_limit(180s)
  (first, second) = (open_page(), open_page())
  for _ in 0..80 {
    (tab, other) = if Random.below(2) == 0 { (first, second) } else { (second, first) }
    step = Step.all[Random.below(Step.all.size)]
    match step {
      :spread => tab.press_in("Gap at trestle 2", "up")
      :raise => tab.press_in("Height at trestle 5", "up")
      :undo => tab.press("ctrl+z")
      :redo => tab.press("ctrl+shift+z")
      :reload => tab.reload()
    }

    for dial in ["gap", "height"] { expect settings(other, dial) == settings(tab, dial) }

    // A step that the other tab could take back would take this one's with it.
    if step is :spread | :raise {
      expect other.is_disabled("Undo") and other.is_disabled("Redo")
    }
  }
}

test "the page still opens if what was saved is damaged" {
  tab = open_page()
  reload_with_save(tab, `{"open":"nowhere"`)
  expect text_of(tab, ".goals h2") == "Orchard Lane"
}

test "the sound stays off once it's turned off" {
  tab = open_page()
  tab.click("Turn the sound off")
  tab.reload()
  expect tab.is_visible("Turn the sound on")
}

test "the game goes on when nothing can be saved" {
  tab = open_page()
  tab.set_storage_full(true)
  tab.press_in("Gap at trestle 2", "up")
  skip(tab)
  expect settings(tab, "gap").starts_with("10 37 ") and text_of(tab, ".rosettes .won b") == "Uphill"
}

// The page wrote this before there was a lathe.
const old_save = `{"open":"orchard","entries":[["orchard",{"layout":{"rails":{"trestles":[{"height":0,"gap":10},{"height":-5,"gap":21},{"height":12,"gap":30},{"height":18,"gap":40},{"height":24,"gap":50},{"height":30,"gap":60},{"height":36,"gap":70},{"height":42,"gap":80}]},"roller":"spindle"},"rosettes":["uphill"],"spares":[{"rails":{"trestles":[{"height":0,"gap":10},{"height":4,"gap":37},{"height":8,"gap":62},{"height":12,"gap":88},{"height":16,"gap":114},{"height":20,"gap":140},{"height":24,"gap":166},{"height":28,"gap":192}]},"roller":"lemon"}]}]],"is_muted":false}`

test "a save from before the lathe opens with its rails, those set aside and its rosettes" {
  tab = open_page()
  reload_with_save(tab, old_save)
  expect link_of(tab) == "orchard.spindle.0_10.-5_21.12_30.18_40.24_50.30_60.36_70.42_80"
  tab.click("Swap with the rails that are set aside")
  expect link_of(tab) == "orchard.lemon.0_10.4_37.8_62.12_88.16_114.20_140.24_166.28_192"
  expect text_of(tab, ".rosettes .won b") == "Uphill"
}

test "a save whose roller breaks a limit is damaged, whether that's in use or not" {
  set_time_limit(120s)
  tab = open_page()
  for field in [`"roller":{"own":SHAPE}`, `"roller":"log","shelved":SHAPE`] {
    for (sizes, expected) in [
      (`255,"radii":[60,47,34,20,7]`, "own_255_60_47_34_20_7"),
      (`256,"radii":[60,47,34,20,7]`, "own_200_60_47_34_20_7"),
      (`210,"radii":[60,34,47,20,7]`, "own_200_60_47_34_20_7"),
      (`210,"radii":[60,9223372036854775807,34,20,7]`, "own_200_60_47_34_20_7"),
    ] {
      roller = field.replace("SHAPE", `{"width":` + sizes + "}")
      reload_with_save(tab, old_save.replace(`"roller":"spindle"`, roller))
      tab.click("Your own")
      expect (roller, link_of(tab).starts_with("orchard.{expected}.")) == (roller, true)
    }
  }
}
