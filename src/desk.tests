import clock { FakeClock }
import file_details
import sim
import system { FakeLog }
import tasks
import ./helpers/files {
  behind_another_picker, fail_next_save_late, open_desk, saved, saved_holds, saved_parts,
}
import ./helpers/samples { at, header, id_of, tesla }

with Clock = FakeClock { ms: at("10:00:00").ms() },
  Fs, Disk, FileInfo, FileControl = files.disk(),
  Log = FakeLog.new()

fn Desk.usable(self, ticker: Str) -> i128 { @book.usable(id_of(@book, ticker), Clock.now()) }

fn unfilled(order: Str, shares: book.HeldShares) -> Chosen {
  Chosen { hold: tesla(order, shares), part_count: 0 }
}

test "a hold and its release both last through a restart" {
  var desk = open_desk()
  desk.place(tesla("A", 100))
  desk.place(tesla("B", 50))
  expect open_desk().usable("TSLA") == 150
  desk.release(unfilled("A", 100))
  expect desk.usable("TSLA") == 250 and open_desk().usable("TSLA") == 250
}

test "a saved hold is kept even if its security has no approvals" {
  Fs.write_file("holds.csv", "order,ticker,shares\nA,GONE,5\n")
  var desk = open_desk()
  desk.place(tesla("B", 1))
  expect Fs.files["holds.csv"] == "order,ticker,shares\nA,GONE,5\nB,TSLA,1\n"
  expect desk.book.uncovered(id_of(desk.book, "GONE"), Clock.now()) == 5
}

test "a saved hold counts though its cells have spaces around them" {
  Fs.write_file("holds.csv", "order,ticker,shares\nA , TSLA,200\n")
  var desk = open_desk()
  expect desk.place(tesla("B", 101)) fails Refusal.too_few_usable(100)
  expect desk.place(tesla("A", 1)) fails Refusal.already_held(tesla("A", 200))
}

test "a hold and a release keep the fills that were saved since the last reload, even expired" {
  var desk = open_desk()
  fills = """
    order,ticker,shares,time,lender,expires
    A,GONE,5,2020-01-07T09:00:00.000Z,,2020-01-08T09:00:00.000Z
    A,TSLA,200,2027-01-07T09:00:00.000Z,Northbank,2027-01-07T16:00:00.000Z

    """
  io.save("holds.csv", fills)
  expect desk.place(tesla("A", 101)) fails Refusal.too_few_usable(100)
  desk.place(tesla("A", 100))
  expect Fs.files["holds.csv"] == "{fills}A,TSLA,100,,,\n"
  desk.release(desk.book.choose(tesla("A", 100)))
  expect Fs.files["holds.csv"] == fills
}

test "a picker whose screen is out of date can't take shares that another has" {
  var first = open_desk(), second = open_desk()
  first.place(tesla("A", 200))
  expect second.place(tesla("B", 200)) fails Refusal.too_few_usable(100)
  second.release(unfilled("A", 200))
  expect first.release(unfilled("A", 200)) fails Refusal.not_held
}

test "a picker on a symbolic link shares the holds file, and leaves the link as it is" {
  io.save("approvals.csv", samples.tesla_until_1600)
  file_details.make_symlink("holds.csv", "link.csv")
  var linked = Desk.open("approvals.csv", "link.csv"), direct = open_desk()
  linked.place(tesla("A", 1000))
  expect file_details.link_target("link.csv") == "holds.csv"
  expect direct.place(tesla("B", 1)) fails Refusal.too_few_usable(0)
}

test "a hold that has been placed again isn't released in the old one's name" {
  var first = open_desk(), second = open_desk()
  first.place(tesla("A", 200))
  second.release(unfilled("A", 200))
  second.place(tesla("A", 250))
  expect first.release(unfilled("A", 200)) fails Refusal.changed(tesla("A", 250))
  expect open_desk().usable("TSLA") == 50
}

test "a change that can't be saved isn't made" {
  var desk = open_desk()
  desk.place(tesla("A", 100))
  Fs.free_bytes = 0
  expect desk.place(tesla("B", 100)) fails FileProblem { .. }
  expect desk.release(unfilled("A", 100)) fails FileProblem { .. }
  expect desk.usable("TSLA") == 200
}

test "a holds file that's damaged or gone is never started afresh under a running picker" {
  var desk = open_desk()
  damaged = each("shopping list", "shopping list\n")
  io.save("holds.csv", damaged)
  expect desk.place(tesla("A", 1)) fails FileProblem { .. }
  expect open_desk() fails FileProblem { .. }
  expect Fs.files["holds.csv"] == damaged

  io.remove("holds.csv")
  expect desk.place(tesla("A", 1)) fails FileProblem { .. }
  expect desk.release(unfilled("A", 1)) fails FileProblem { .. }
  expect not io.exists("holds.csv")
}

test "a start leaves every file as it was, and needs the holds file to be there" (
  contents: List<u8>?,
  has_heading: Bool,
) {
  io.remove("holds.csv")
  if contents is some(rest) {
    io.save("holds.csv", concat([if has_heading { samples.no_holds } else { "" }, rest]))
  }

  before = copy Fs.files
  has_started = {
    _ = open_desk()
    true
  } catch _ {
    false
  }

  expect Fs.files == before and not (has_started and contents is none)
}

test "once the holds file is mended, a hold is granted with no need to reload" {
  var desk = open_desk()
  io.save("holds.csv", "shopping list")
  desk.refresh()
  expect desk.problem() is not none

  io.save("holds.csv", "order,ticker,shares\nA,TSLA,100\n")
  desk.place(tesla("B", 50))
  expect desk.problem() is none and desk.usable("TSLA") == 150
}

fn approve_tesla(shares: Str) {
  io.save("approvals.csv", "{header}TSLA,Tesla,Elm,{shares},2027-01-07T16:00:00Z\n")
}

test "a reload changes the approvals and keeps the holds, even if they're no longer covered" {
  var desk = open_desk()
  desk.place(tesla("A", 200))
  for (approved, usable) in [("150", 0), ("950", 750)] {
    approve_tesla(approved)
    desk.refresh()
    expect desk.usable("TSLA") == usable and desk.book.all_holds() == [tesla("A", 200)]
  }
}

test "identical approval rows both count" {
  io.save("approvals.csv", header + "TSLA,Tesla,Elm,500,2027-01-07T16:00:00Z\n".repeat(2))
  expect open_desk().usable("TSLA") == 1000
}

test "a hold goes by the computer's clock, even if that's set back" {
  var desk = open_desk()
  Clock.ms = at("16:00:00").ms()
  expect desk.place(tesla("A", 300)) fails Refusal.too_few_usable(0)
  Clock.ms = at("15:00:00").ms()
  desk.place(tesla("A", 300))
}

test "a hold is judged by the file as it is now, with no need to reload" {
  var desk = open_desk()
  approve_tesla("10")
  expect desk.place(tesla("A", 11)) fails Refusal.too_few_usable(10)
}

test "while the approval file is bad or gone, holds can be released but not placed" {
  var desk = open_desk()
  desk.place(tesla("A", 100))
  if each(true, false) { approve_tesla("lots") } else { io.remove("approvals.csv") }

  expect desk.place(tesla("B", 1)) fails FileProblem { .. }
  desk.release(unfilled("A", 100))
  desk.refresh()
  expect desk.problem() is not none and desk.usable("TSLA") == 300

  io.save("approvals.csv", samples.approvals)
  desk.place(tesla("B", 1))
  expect desk.problem() is none
}

test "another picker's release is seen, though it puts the file back as it was" {
  var first = open_desk(), second = open_desk()
  first.place(tesla("A", 100))
  second.release(unfilled("A", 100))
  first.refresh()
  expect first.usable("TSLA") == 300
}

fn is_granted(hold: Hold) -> Bool {
  var desk = open_desk() catch _ { return false }
  desk.place(hold) catch _ { return false }
  true
}

test "of four traders who ask at once, three get the 300 shares" {
  answers = tasks.map(["A", "B", "C", "D"], order => is_granted(tesla(order, 100)))
  expect answers.count(it => it) == 3 and open_desk().book.all_holds().size == 3
}

test "whatever fails, traders never hold too much, and no granted hold is lost" {
  orders = ["A", "B", "C", "D"]
  answers = simulate(() => tasks.map(orders, order => is_granted(tesla(order, 100))))
  Disk.restart(Sim.below(9))

  kept = saved().holds
  expect kept.sum(it => it.shares) <= 300
  for i, order in orders { expect not answers[i] or kept.has(tesla(order, 100)) }
}

fn is_released(hold: Hold) -> Bool {
  var desk = open_desk() catch _ { return false }
  desk.release(Chosen { hold, part_count: 0 }) catch _ { return false }
  true
}

test "whatever fails, a hold is released once, and its shares go to one trader after that" {
  var desk = open_desk()
  desk.place(tesla("A", 100))
  desk.place(tesla("B", 200))
  done = simulate(() => tasks.map(["A", "C", "A", "D"], order => {
    if order == "A" { is_released(tesla("A", 100)) } else { is_granted(tesla(order, 100)) }
  }))

  Disk.restart(Sim.below(9))

  kept = saved().holds
  expect kept.has(tesla("B", 200)) and kept.sum(it => it.shares) <= 300
  expect not (done[0] and done[2])
  expect not (done[0] or done[2]) or not kept.has(tesla("A", 100))
  expect not done[1] or kept.has(tesla("C", 100))
  expect not done[3] or kept.has(tesla("D", 100))
}

// Starts with a new holds file, and holds 100 shares in it.
fn creates_and_holds(order: Str) -> Bool {
  var desk = Desk.open("approvals.csv", "holds.csv", new_holds: true) catch _ { return false }
  desk.place(tesla(order, 100)) catch _ { return false }
  true
}

test "of three pickers that are asked at once for a new holds file, exactly one creates it" {
  io.remove("holds.csv")
  created = tasks.map(["A", "B", "C"], order => creates_and_holds(order))
  expect created.count(it => it) == 1 and open_desk().book.all_holds().size == 1
}

test "whatever fails, a new holds file is whole, and never replaces another picker's" {
  io.remove("holds.csv")
  orders = ["A", "B", "C"]
  answers = simulate(() => tasks.map(orders, order => creates_and_holds(order)))
  Disk.restart(Sim.below(9))

  kept = if io.exists("holds.csv") { saved().holds } else { [] }
  expect kept.size <= 1
  for i, order in orders { expect not answers[i] or kept == [tesla(order, 100)] }
}

test "a picker that asks for a new holds file is told that it exists, even if it's busy" {
  expect behind_another_picker(5s, () => {
    _ = Desk.open("approvals.csv", "holds.csv", new_holds: true)
  }) fails FileProblem {
    message: "Can't create the holds: \"holds.csv\": it already exists. "
      + "To use it, start without --new-holds.",
    may_be_saved: false,
  }
}

test "a running picker follows a holds file that's made anew" {
  var desk = open_desk()
  desk.place(tesla("A", 200))
  io.remove("holds.csv")
  desk.refresh()
  expect creates_and_holds("B")
  desk.refresh()
  expect desk.problem() is none and desk.book.all_holds() == [tesla("B", 100)]
}

test "a save that fails once the file is replaced is reported, and a reload shows its hold" {
  var desk = open_desk()
  fail_next_save_late()
  expect desk.place(tesla("A", 100)) fails FileProblem { .. }
  desk.refresh()
  expect desk.book.all_holds() == [tesla("A", 100)] and desk.usable("TSLA") == 200
}

test "an approval that expires during the wait for another picker doesn't count" {
  var desk = open_desk()
  Clock.ms = (at("16:00:00") - 2s).ms()
  expect behind_another_picker(2s, () => desk.place(tesla("A", 1))) fails Refusal.too_few_usable(0)
}

test "a hold or a release waits 3 seconds for another picker, and no longer" {
  var desk = open_desk()
  behind_another_picker(2900ms, () => desk.place(tesla("A", 100)))
  expect behind_another_picker(3100ms, () => desk.place(tesla("B", 1))) fails FileProblem { .. }
  expect behind_another_picker(3100ms, () => desk.release(unfilled("A", 100))) fails FileProblem {
    ..,
  }

  expect open_desk().book.all_holds() == [tesla("A", 100)]

  behind_another_picker(2900ms, () => desk.release(unfilled("A", 100)))
  expect open_desk().book.all_holds().is_empty()
}

test "an approval that's cut during the wait for another picker doesn't count" {
  var desk = open_desk()
  expect tasks.all(
    () => behind_another_picker(2s, () => desk.place(tesla("A", 11))),
    () => {
      _ = tasks.sleep(2s)
      approve_tesla("10")
    },
  ) fails Refusal.too_few_usable(10)
}

test "nothing is granted if the approval file goes bad during the wait for another picker" {
  var desk = open_desk()
  expect tasks.all(
    () => behind_another_picker(2s, () => desk.place(tesla("A", 1))),
    () => {
      _ = tasks.sleep(2s)
      approve_tesla("lots")
    },
  ) fails FileProblem { .. }
}

fn desk_holding(shares: book.HeldShares) -> Desk {
  var desk = open_desk()
  desk.place(tesla("A", shares))
  desk
}

test "another picker's fills use up an approval's room, with no need to reload" {
  var first = desk_holding(200), second = open_desk()
  second.place(tesla("B", 100))
  expect second.fill(unfilled("B", 100), 100) == 0
  Fs.write_file("approvals.csv", samples.approvals.replace(",300,", ",250,"))
  expect first.fill(unfilled("A", 200), 200) == 50
  expect saved_holds().is_empty()
    and saved_parts() == ["100 Northbank", "150 Northbank", "50 uncovered"]
}

test "an approval's room lasts through a restart, though its expiry has a fraction of a second" {
  row = "TSLA,Tesla,Elm,300,2027-01-07T16:00:00.1234567Z\n"
  io.save("approvals.csv", header + row)
  var first = desk_holding(300)
  _ = first.fill(unfilled("A", 300), 200)
  io.save("approvals.csv", header + row.replace("300", "250"))
  var second = open_desk()
  expect second.fill(second.book.choose(tesla("A", 100)), 100) == 50
}

test "an equal hold that's placed after a fill isn't taken for the one that was filled" {
  var first = desk_holding(100), second = open_desk()
  chosen = first.book.choose(tesla("A", 100))
  _ = second.fill(chosen, 100)
  expect first.fill(chosen, 100) fails Refusal.not_held
  second.place(tesla("A", 100))
  expect first.fill(chosen, 100) fails Refusal.changed(_)
  expect first.release(chosen) fails Refusal.changed(_)
  expect saved_holds() == ["A 100 TSLA"] and saved_parts() == ["100 Northbank"]
}

type Trouble = bad_approvals | no_approvals | cut_holds | no_holds | full_disk

test "a fill changes nothing while either file is bad or missing, or the disk is full" {
  var desk = desk_holding(100)
  match each(Trouble.all) {
    :bad_approvals => approve_tesla("lots")
    :no_approvals => io.remove("approvals.csv")
    :cut_holds => io.save("holds.csv", "{samples.no_holds}A,TSLA,100")
    :no_holds => io.remove("holds.csv")
    :full_disk => Fs.free_bytes = 0
  }

  before = copy Fs.files
  expect desk.fill(unfilled("A", 100), 40) fails FileProblem { .. }
  expect Fs.files == before and desk.book.all_holds() == [tesla("A", 100)]
  expect desk.book.record.parts.is_empty()
}

test "a fill waits 3 seconds for another picker, and no longer" {
  var desk = desk_holding(100)
  expect behind_another_picker(3100ms, () => {
    _ = desk.fill(unfilled("A", 100), 1)
  }) fails FileProblem { .. }

  behind_another_picker(2900ms, () => { _ = desk.fill(unfilled("A", 100), 2) })
  expect saved_holds() == ["A 98 TSLA"] and saved_parts() == ["2 Northbank"]
}

test "a fill isn't charged to an approval that expires during the wait for another picker" {
  io.save("approvals.csv", samples.tesla_until_1600)
  var desk = desk_holding(600)
  Clock.ms = at("15:59:58").ms()  // The fill is entered a second from now.
  behind_another_picker(2s, () => { _ = desk.fill(unfilled("A", 600), 600) })
  expect saved_holds().is_empty() and saved_parts() == ["600 uncovered"]
  expect desk.book.record.parts[0].time.round_down(1s) == at("16:00:01")
}

test "a fill goes by an approval that's cut during the wait for another picker" {
  var desk = desk_holding(100)
  _ = tasks.all(
    () => behind_another_picker(2s, () => { _ = desk.fill(unfilled("A", 100), 100) }),
    () => {
      _ = tasks.sleep(2s)
      approve_tesla("10")
    },
  )
  expect saved_holds().is_empty() and saved_parts() == ["10 Elm", "90 uncovered"]
}

test "a fill that's saved but reported as failed isn't recorded again by a second try" {
  var desk = desk_holding(100)
  fail_next_save_late()
  expect desk.fill(unfilled("A", 100), 40) fails FileProblem { .. }
  expect desk.fill(unfilled("A", 100), 40) fails Refusal.changed(tesla("A", 60))
  expect saved_holds() == ["A 60 TSLA"] and saved_parts() == ["40 Northbank"]
}

fn is_filled(chosen: Chosen, shares: book.HeldShares) -> Bool {
  var desk = open_desk() catch _ { return false }
  _ = desk.fill(chosen, shares) catch _ { return false }
  true
}

test "of three traders who fill one hold at once, exactly one does" {
  _ = desk_holding(100)
  expect tasks.map([1, 2, 3], _ => is_filled(unfilled("A", 100), 30)).count(it => it) == 1
  expect saved_holds() == ["A 70 TSLA"] and saved_parts() == ["30 Northbank"]
}

test "whatever fails, each share is either held or recorded, once, and no fill is lost" {
  var desk = desk_holding(100)
  desk.place(tesla("B", 100))
  done = simulate(() => tasks.map(["A", "B", "C", "A"], order => match order {
    "A" => is_filled(unfilled("A", 100), 30)
    "B" => is_filled(unfilled("B", 100), 100)
    else => is_granted(tesla("C", 100))
  }))

  Disk.restart(Sim.below(9))

  kept = saved()
  for (order, size, was_told) in [("A", 30, done[0] or done[3]), ("B", 100, done[1])] {
    filled = kept.parts.filter(it => it.order == order).sum(it => it.shares)
    expect filled + kept.holds.filter(it => it.order == order).sum(it => it.shares) == 100
    expect filled == size or (filled == 0 and not was_told)
  }

  expect not (done[0] and done[3])
  expect not done[2] or kept.holds.has(tesla("C", 100))
}

test "a fill that's tried again after each crash is recorded once" {
  _ = desk_holding(100)
  simulate(() => sim.with_crashes(() => { _ = is_filled(unfilled("A", 100), 30) }))
  Disk.restart(Sim.below(9))
  expect (saved_holds() == ["A 70 TSLA"] and saved_parts() == ["30 Northbank"])
    or (saved_holds() == ["A 100 TSLA"] and saved_parts().is_empty())
}
