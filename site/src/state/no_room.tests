// Edits, picks and deletions while the browser can't store any more.
import random
import test_tabs { BrowserTab, css, open_tab }
import ../music/examples { late_starter }
import ../views/helpers { fern_tune, link_to, melody, raised_fern_tune, raised_star_tune }
import ../views/yours_helpers { delete, listed, open_with, pick, tunes }
import ./storage_helpers { fill_storage, free_storage, is_warning, stored_designs }

with test_tabs

test "a tab that found no room can save again, once another has made some" {
  (first, second) = (open_with(["A", "B"]), open_tab("/"))
  first.set_storage_full(true)
  first.click("Little Star")
  first.type("Name", "New")
  expect is_warning(first)

  first.set_storage_full(false)
  delete(second, "A")
  first.type("Name", "Newer")
  expect listed(first) == "Newer B" and listed(second) == "Newer B" and not is_warning(first)
}

test "a drag that finds no room doesn't take the place of a snowflake that it passes" {
  tab = open_tab("/")
  tab.type("Slow note", "50")
  tab.click("Little Star")
  tab.set_storage_full(true)
  tab.type("Slow note", "50")
  tab.set_storage_full(false)
  tab.type("Slow note", "51")
  expect stored_designs(tab).map(it => it.slow_note) == [50, 51]
}

test "a deletion that the browser refuses says so, and can be tried again" {
  tab = open_with(["A"])
  tab.set_storage_full(true)
  delete(tab, "A")
  expect listed(tab) == "A" and tab.has_text(css(".toast"), "wouldn't delete")
  tab.set_storage_full(false)
  delete(tab, "A")
  expect listed(tab) == "" and stored_designs(tab).is_empty()
}

// Yours has Little Star with its first note raised, and Fern is on show.
fn open_full_on_fern() -> BrowserTab {
  tab = open_tab("/")
  for target in ["Raise note 1", "Fern"] { tab.click(target) }
  fill_storage(tab)
  tab
}

test "edits of two snowflakes wait together, and go in at the next pick, in their order" {
  set_time_limit(120s)
  tab = open_full_on_fern()
  for target in ["Raise note 1", "Aurora", "Raise note 1"] { tab.click(target) }
  expect is_warning(tab) and tunes(tab) == [raised_star_tune]

  free_storage(tab)
  tab.click("Music Box")
  expect not is_warning(tab)
  expect tunes(tab) == ["D4 E4 G4 A4 F♯4 D4", raised_fern_tune, raised_star_tune]
  tab.reload()
  expect tab.texts(css(".gallery [aria-pressed=true]")) == ["Music Box"]
}

test "edits of one snowflake wait as one, through an Undo, and make one entry" {
  set_time_limit(120s)
  tab = open_full_on_fern()
  for target in ["Raise note 1", "Raise note 1", "Undo"] { tab.click(target) }
  expect is_warning(tab)

  free_storage(tab)
  tab.click("Raise note 2")
  expect not is_warning(tab) and tunes(tab) == ["D4 E♭4 E♭4 G4 E♭4 D4", raised_star_tune]
}

test "an edit that found no room has its warning after a reload, and goes in once there's room" {
  set_time_limit(120s)
  tab = open_full_on_fern()
  tab.click("Raise note 1")
  expect is_warning(tab)
  tab.reload()
  expect melody(tab) == raised_fern_tune and is_warning(tab) and tunes(tab) == [raised_star_tune]

  free_storage(tab)
  tab.reload()
  expect melody(tab) == raised_fern_tune and not is_warning(tab)
  expect tunes(tab) == [raised_fern_tune, raised_star_tune]
}

test "with no room even for its mark, the page opens on the last snowflake that was stored" {
  tab = open_with(["A"])
  tab.click("Fern")
  tab.set_storage_full(true)
  tab.click("Raise note 1")
  expect is_warning(tab)
  tab.reload()
  expect melody(tab) == fern_tune and not is_warning(tab)
}

// Yours has "A" and "B", and "New" is on show, with no room for it there.
fn open_with_waiting_edit() -> BrowserTab {
  tab = open_with(["A", "B"])
  fill_storage(tab)
  tab.click("Little Star")
  tab.type("Name", "New")
  expect is_warning(tab)
  tab
}

test "looking at other snowflakes, in any tab, doesn't cost a person an edit that's waiting" {
  set_time_limit(120s)
  other = open_tab("/")
  tab = open_with_waiting_edit()
  match each("preset", "link", "other tab") {
    "preset" => tab.click("Fern")
    "link" => tab.visit(link_to(late_starter))
    else => other.click("Fern")
  }

  tab.reload()
  expect is_warning(tab) and open_tab("/").value("Name") == "New"
  delete(tab, "B")
  expect listed(tab) == "New A" and not is_warning(tab)
}

test "a pick that had to give way to a waiting edit is remembered once that's in Yours" {
  tab = open_with_waiting_edit()
  pick(tab, "B")
  delete(tab, "A")
  tab.reload()
  expect tab.value("Name") == "B" and listed(tab) == "New B" and not is_warning(tab)
}

test "a waiting edit that another tab has put in Yours isn't put there again" {
  set_time_limit(120s)
  (first, second) = (open_with_waiting_edit(), open_tab("/"))
  delete(second, "B")
  expect listed(first) == "New A" and not is_warning(first) and not is_warning(second)
  delete(second, "New")
  delete(first, "A")
  first.reload()
  expect listed(first) == "" and first.value("Name") == "New" and not is_warning(first)
}

test "a snowflake that's deleted while its changes wait opens with no warning, and stays out" {
  tab = open_with(["A", "B"])

  // With spaces after it, the last save has room for the changes, though Yours hasn't.
  padding = " ".repeat(each(0, 200))
  tab.store(:local, "snowflake", (tab.stored(:local, "snowflake") else "") + padding)
  fill_storage(tab)
  tab.click("New ornament")
  expect is_warning(tab)
  delete(tab, "A")
  expect listed(tab) == "B" and not is_warning(tab)
  tab.reload()
  expect tab.is_visible("Edit Ornament 5") and listed(tab) == "B" and not is_warning(tab)
}

type Move = start | rename | delete_oldest | fill_or_free

test "as room comes and goes, both tabs list just what's stored, and say if an edit isn't" {
  set_time_limit(120s)
  tabs = [open_with(["A", "B", "C"]), open_tab("/")]
  var moves = [0, 1, 0, 1].flat_map(side => Move.all.map(move => (side, move)))
  var rng = random.new(each(0..6))
  rng.shuffle(edit moves)

  // For each tab, the name that its snowflake was last stored under, and any newer one.
  var bases: List<Text> = ["A", "A"], waiting: List<Text?> = [none, none]
  var stored: List<Text> = ["A", "B", "C"], is_full = false

  // The same pairs, for the edits that were still waiting when a tab went to another snowflake.
  var left_behind: List<List<(Text, Text)>> = [[], []]
  for number, (side, move) in moves {
    tab = tabs[side]
    match move {
      :start | :rename => {
        if move == :start {
          tab.click("Little Star")
          if waiting[side] is some(name) { left_behind[side].push((bases[side], name)) }
          bases[side] = "Turn"
        }

        tab.type("Name", "N{number}")
        waiting[side] = "N{number}"
      }
      :delete_oldest => {
        oldest = copy stored.last() else continue
        delete(tab, oldest)
        if not is_full { _ = stored.pop() }
        if not is_full and oldest == bases[side] { waiting[side] = none }
      }
      :fill_or_free => {
        is_full = not is_full
        for either in tabs { either.set_storage_full(is_full) }
        continue
      }
    }

    if not is_full {
      for (base, name) in replace(edit left_behind[side], []) {
        stored = [name] + stored.filter(it => it != base)
      }
    }

    if not is_full and waiting[side].take() is some(name) {
      stored = [name] + stored.filter(it => it != bases[side])
      bases[side] = name
    }

    expect stored_designs(tab).reversed().map(it => it.ornaments[0].name) == stored
    for either in tabs { expect listed(either) == stored.join(" ") }
    expect is_warning(tab) == (waiting[side] is not none or not left_behind[side].is_empty())
  }
}

type Step = start | rename | look_away | reload | delete_oldest | fill_or_free

// Every snowflake here takes as much room as any other, so the newest edit can always be marked.
test "through picks, reloads and deletions, the page warns just while some work isn't in Yours" {
  set_time_limit(120s)
  tab = open_with(["Anne", "Beth"])
  fill_storage(tab)
  var steps = Step.all.flat_map(it => [it, it]) + [Step.start], rng = random.new(each(0..5))
  rng.shuffle(edit steps)
  var made: List<Text> = ["Beth", "Anne"], missing: List<Text> = [], is_full = true
  for number, step in steps {
    match step {
      :start | :rename => {
        if step == :start { tab.click("Little Star") }
        edited = tab.value("Name")
        made = made.filter(it => it != edited) + ["N{number.zero_pad(3)}"]
        tab.type("Name", "N{number.zero_pad(3)}")
      }
      :look_away => tab.click("Little Star")
      :reload => {
        tab.reload()

        // There's room to keep only one of them.
        if missing.pop() is some(newest) { expect tab.value("Name") == newest }
        made.retain(it => not missing.has(it))
      }
      :delete_oldest => {
        oldest = copy stored_designs(tab).first()?.ornaments.first()?.name else continue
        delete(tab, oldest)
        made.retain(it => it != oldest)
      }
      :fill_or_free => {
        is_full = not is_full
        if is_full { fill_storage(tab) } else { free_storage(tab) }
        continue
      }
    }

    kept = stored_designs(tab).map(it => it.ornaments[0].name)
    missing = made.filter(it => not kept.has(it))
    expect (kept + missing).sorted() == made.sorted()
    expect is_warning(tab) == not missing.is_empty()
    expect is_full or missing.is_empty()
  }
}
