// What u takes back, when it asks first, and what it refuses.
import io
import system { FakeDisk }
import ./decisions { Choice }
import ./helpers { date, three_files, with_own_titles, write_ash }
import ./office { Refused }
import ./office_helpers {
  destroy, open_folder, open_sample, place_of, with_three_listed, with_three_signed,
}
import ./screen_helpers { Screen, answers, down, escape, left, record, right, up }

with Fs, Disk, FileInfo, FileControl = FakeDisk.new()

// The keys, and what each is meant to do.
table Press           | keys: Str        | is_decision: Bool {
  approve             | "a"              | true
  keep                | "p"              | true
  extend              | "e1"             | true
  extend_to_date      | "ed2050-01-01\r" | true
  undo                | "u"              | false
  undo_on_a_full_disk | "u"              | false
  go_up               | "\x1b[A"         | false
  go_down             | "\x1b[B"         | false
  cancel_extension    | "e\x1b"          | false
  unused_key          | "x"              | false
  unused_control_key  | "\x18"           | false
  click_first_row     | "\x1b[<0;20;5M"  | false
  redraw              | "\x0c"           | false
}

// All three files are signed for, and F2 and F3 are kept permanently. F1 is selected in Signed off.
fn with_two_signed_and_kept() -> Screen {
  var screen = Screen(with_three_signed(), :lists)
  _ = screen.press(left + left + down + "pp" + up + up)
  expect screen.statuses() == [:signed_off, :signed_kept, :signed_kept]
  screen
}

// Each extension and permanent keeping that stands, with its file's number.
fn Screen.keepings(self) -> List<(Text, decisions.Decision)> {
  review = @app.office.reviews[0]
  review.town.files.flat_map(file => {
    kept = review.ledger.standing(file).filter(decision => decision.choice is not :approve)
    kept.map(decision => (file.id, decision))
  })
}

// u is there four times, so that it often comes straight after each of the others.
const stray_keys = [
  "u",
  "u",
  "u",
  "u",
  "y",
  "y",
  "a",
  "p",
  "e",
  "1",
  "d",
  "r",
  "w",
  "s",
  "t",
  "B",
  "\r",
  escape,
  up,
  down,
  left,
  right,
  "dFire\rAl\ry",
]

test "u straight after a decision takes back that one, and not the next row's" {
  write_ash(three_files)
  var screen = Screen(open_folder())
  expect screen.press(down + "p" + up + up + "au").contains("Taken back: F1 approved")
  expect screen.statuses() == [:due, :permanent, :due] and screen.app.selected == 0
  expect Screen(open_folder()).statuses() == [:due, :permanent, :due]
  expect screen.press("u").contains("F1 has no decision to take back.")
  expect screen.statuses() == [:due, :permanent, :due]
  _ = screen.press(down + "uy")
  expect screen.statuses() == [:due, :due, :due]
}

test "u acts on the file that the last key decided, or else on the selected one" {
  write_ash(three_files)
  var screen = Screen(open_folder()), just_decided: Size? = none

  // The rows below have decisions to lose.
  _ = screen.press(down + "e1p" + up + up)
  for press in [each(Press.all), each(Press.all), :undo, :undo] {
    selected = screen.app.selected
    var expected = screen.decision_counts()
    review = screen.app.office.reviews[0]
    latest = review.town.files.map(file => review.ledger.latest(file)?.choice)
    Fs.free_bytes = if press is :undo_on_a_full_disk { 0 } else { 1_000_000 }
    _ = screen.press(press.keys)
    is_made = press.is_decision and screen.app.notice is some(:done(_))
    if is_made { expected[selected] += 1 }
    if press is :undo | :undo_on_a_full_disk {
      target = just_decided else selected
      expect screen.app.selected == target
      is_keeping = latest[target] is some(choice) and choice is not :approve
      expect (screen.app.dialog is not none) == (just_decided is none and is_keeping)
      if screen.app.dialog is not none { _ = screen.press("y") }
      if press is :undo and expected[target] > 0 { expected[target] -= 1 }
    }

    expect screen.decision_counts() == expected
    is_idle = press is :redraw or (press is :click_first_row and selected == 0)
    if not is_idle {
      just_decided = if is_made { selected } else { none }
    }
  }
}

test "an approval isn't shown as taken back if that can't be saved" {
  var screen = Screen(open_sample())
  _ = screen.press("a" + up)
  Fs.free_bytes = 0
  shown = screen.press("u")
  expect shown.contains("Not saved") and shown.contains("Approved 1")
}

test "u asks before it ends an extension, but not straight after a decision or for an approval" {
  write_ash(three_files)
  var screen = Screen(open_folder())
  _ = screen.press("pu")
  expect screen.statuses() == [:due, :due, :due]
  expect screen.press("e2" + up + "u").contains("F1 (Box) was extended through 2029-03-01.")
  _ = screen.press("a")
  expect screen.statuses() == [:extended, :due, :due] and screen.app.dialog is none
  _ = screen.press("uy")
  expect screen.statuses() == [:due, :due, :due]
  expect screen.press(down + "a" + up + "u").contains("Taken back: F2 approved")
  expect screen.statuses() == [:due, :due, :due] and screen.app.dialog is none
}

test "u asks about an extension that has run out, and Ctrl-L leaves it asking" {
  write_ash(with_own_titles(three_files))
  var screen = Screen(open_folder())
  _ = screen.press("ed2027-03-01\r")
  screen = Screen(open_folder("2027-03-02"))
  expect screen.statuses()[0] == :due
  question = screen.on_file("F1", "u")
  expect question.contains("F1 (File F1) was extended through 2027-03-01.")
  expect question.contains("Take that back?") and screen.press("\x0c") == question
  expect screen.press("y").contains("Due since 2008-01-02.")
}

test "any key but y cancels u's question, and does nothing else" {
  write_ash(three_files)
  var screen = Screen(open_folder())
  before = screen.press("p" + up)
  _ = screen.press("u\x0c")
  expect screen.app.dialog is not none
  key = each(
    "a",
    "e",
    "p",
    "u",
    "n",
    "Y",
    "q",
    "r",
    "t",
    "/",
    "?",
    "\r",
    "\t",
    "\x19",
    escape,
    down,
    right,
  )
  expect screen.press(key) == before and not screen.session.has_quit()
  expect screen.press("y") == before
}

test "a word that's typed after a refused d ends no keeping, but u and y do" {
  var screen = with_two_signed_and_kept()
  expect screen.press(down + "d").contains("Nothing was recorded")
  _ = screen.press("Burned" + escape)
  screen = Screen(open_folder())
  expect screen.statuses() == [:signed_off, :signed_kept, :signed_kept]
  expect screen.on_file("F2", "u").contains("Ash's file F2 (Box) was kept permanently.")
  expect screen.press("y").contains("Taken back: F2 kept permanently.")
  expect screen.statuses() == [:signed_off, :signed_off, :signed_kept]
}

test "whatever is typed, a keeping ends only by u straight after it, or by y once it's named" (
  is_signed: Bool,
  choices: List<u8>,
) {
  var screen = Screen(if is_signed { with_three_signed() } else { with_three_listed() })
  screen.app.open_tab(if is_signed { :signed_off } else { :approved })
  var shown = screen.press(down + "e1p" + up + up), just_made = List<(Text, decisions.Decision)>()
  for choice in choices.first_items(30) {
    key = stray_keys[choice % stray_keys.size]
    (before, question) = (screen.keepings(), shown)
    shown = screen.press(key)
    after = screen.keepings()
    for (id, decision) in before.filter(each => not after.has(each)) {
      words = if decision.choice is :extend(last) {
        "extended through {last}"
      } else {
        "kept permanently"
      }

      expect (key == "u" and just_made == [(id, decision)])
        or (key == "y" and question.contains("{id} (Box) was {words}."))
      expect shown.contains("Taken back: {id} {words}.")
    }

    just_made = after.filter(each => not before.has(each))
  }
}

test "u straight after a record says that it can't be undone, and ends no keeping" {
  var screen = with_two_signed_and_kept()
  shown = screen.press("d" + record + "u")
  expect screen.statuses() == [:destroyed, :signed_kept, :signed_kept]
  expect shown.contains("A record can't be undone.") and screen.app.dialog is none
}

test "the last line doesn't offer u straight after a record, or in Destroyed" {
  var screen = with_two_signed_and_kept()
  expect not screen.press("d" + record).contains("u undo")
  expect screen.press(down).contains("p permanent  u undo  enter why")
  expect not screen.press(right).contains("u undo")
}

test "u says so after any record, even in Lists, in an empty tab or with no certificate" {
  var screen = Screen(with_three_signed(), :lists)
  if each(false, true) { io.save("office/certificates", "a file in its place") }
  if each(false, true) { _ = screen.on_file("F1", "") }
  _ = screen.press("d" + record + each("", "\x0c"))
  saved = io.read("office/decisions/Ash.json")
  expect screen.press("u").contains("A record can't be undone.")
  expect io.read("office/decisions/Ash.json") == saved
}

test "u doesn't speak of a record that was refused, or that came before another key" {
  var screen = with_two_signed_and_kept()
  _ = screen.press("d" + answers)
  is_refused = each(false, true)
  if is_refused { write_ash(three_files, "Ash,F1,,Audit,") }
  shown = screen.press(if is_refused { "yu" } else { "y{down}u" })
  expect shown.contains(if is_refused { "has signed for it" } else { "F3 (Box) was kept" })
}

test "u on a retitled row doesn't reach the approval that was signed for" {
  var screen = Screen(with_three_signed(), :lists)
  write_ash(three_files.replace("F2,Box", "F2,Crate"))
  _ = screen.press("r")
  expect screen.on_file("F2", "au").contains("Taken back: F2 approved")
  expect screen.press("u").contains("its town signed for that approval, under the title \"Box\".")
  expect screen.decision_counts() == [1, 1, 1]
}

test "u can't undo a strike, and a new approval puts the file on a later list" {
  var screen = Screen(with_three_listed(), :lists)
  _ = screen.strike("F2")
  expect screen.on_file("F2", "au").contains("Taken back: F2 approved")
  expect screen.statuses()[1] == :due
  expect screen.press("u").contains("F2 wasn't changed: a strike can't be undone.")
  expect screen.statuses()[1] == :due

  _ = screen.approve("F2")
  expect screen.in_lists("w").contains("Wrote lists/Ash-2.txt") and screen.listed_keys() == ["f2"]
  expect not io.read_text("office/lists/Ash-2.txt").contains("This replaces")
  _ = screen.press("sy")
  expect screen.on_file("F2", "")
    .contains("Signed off for destruction on 2027-03-01, in Ash's list 2.")
}

test "a decision about a destroyed file stands, even under a new title" {
  var office = with_three_signed()
  f1 = place_of(office, "F1")
  office.decide(f1, :extend(date("2027-03-01")))
  office.move_to(date("2027-03-02"))
  _ = destroy(edit office)
  destroyed = "F1 wasn't changed: it's been destroyed."
  choice = each(Choice.approve, Choice.extend(date("2030-01-01")), Choice.keep_permanently)
  expect office.decide(f1, choice) fails Refused { why } and why == destroyed
  expect office.take_back(f1) fails Refused { why } and why == destroyed

  write_ash(three_files.replace("F1,Box", "F1,Crate"))
  office.reload()
  office.decide(f1, choice)
  expect office.take_back(f1) == choice
  expect office.take_back(f1) fails Refused {
    why: "F1 wasn't changed: that decision was about the destroyed file \"Box\".",
  }
}
