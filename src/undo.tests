import random
import ./change { Action }
import ./office { Office, helper, job, secretary, setup }

test "undo finishes the work once a name has been freed" {
  var office = Office([("a", "form")])
  office.write(job, "a", "XXXXXX")
  office.act(job, :remove("a"))
  office.write(secretary, "a", "new")
  expect office.undo(job) == [
    Conflict { number: 2, reason: :blocked(:name_in_use) },
    Conflict { number: 1, range: Range { start: 0, end: 6 }, reason: :gone },
  ]

  office.act(secretary, :move("a", "b"))
  expect office.undo(job).is_empty()
  expect office.state() == "a=form b=new"
}

test "undo finishes the work once the session in its way has been undone" {
  var office = Office([("a", "abcdef")])
  office.write(job, "a", "XXXXXX")
  office.write(secretary, "a", "12", :offset(2))
  expect office.undo(job).size == 1
  expect office.undo(secretary).is_empty()
  expect office.state() == "a=abXXef"
  expect office.undo(job).is_empty()
  expect office.state() == "a=abcdef"
}

test "one edited form doesn't hold up the others that were saved through the same temporary name" {
  var office = Office([("a", "one"), ("b", "two"), ("c", "three")])
  for name in ["a", "a", "a", "b", "c"] {
    office.write(job, "tmp", "XX")
    office.act(job, :move("tmp", name))
  }

  office.write(secretary, "c", "!", :end_of_file)
  has_tmp = each(false, true)
  if has_tmp { office.write(secretary, "tmp", "mine") }
  expect office.undo(job).map(each => Int(each.number)) == [20, 19, 18, 17]
  expect office.state() == "a=one b=two c=XX!" + if has_tmp { " tmp=mine" } else { "" }
}

test "a session can go on after an undo, and be undone again" {
  var office = Office([("a", "form")])
  for _ in 0..2 {
    office.write(job, "a", "XX")
    office.act(job, :remove("a"))
    expect office.undo(job).is_empty()
    expect office.state() == "a=form"
  }
}

test "someone's edit to a new file comes back under the file's first name, if the session removed it" {
  var office = Office([("a", "form")])
  for round in 0..2 {
    office.write(job, "tmp", "XX")
    office.act(job, :move("tmp", "a"))
    if round == 0 { office.write(secretary, "a", "!", :end_of_file) }
  }

  expect office.undo(job).map(each => Int(each.number)) == [2, 1]
  expect office.state() == "a=form tmp=XX!"
}

test "a file that's adopted by a move keeps its bytes, though the session moves or removes it" {
  var office = Office()
  office.write(job, "letter", "Dear Ann")
  office.act(secretary, :move("letter", "keep"))
  office.act(job, each(Action.move("keep", "sent"), :remove("keep")))
  office.write(secretary, "keep", "mine")
  expect office.undo(job).map(each => each.reason)
    == [:blocked(:name_in_use), :moved(secretary), :moved(secretary)]
  office.act(secretary, :move("keep", "notes"))
  expect office.undo(job).map(each => Int(each.number)) == [2, 1]
  expect office.state() == "keep=Dear Ann notes=mine"
}

test "what the session wrote over someone's edit to its new file is reversed, unless they moved it" {
  var office = Office()
  office.write(job, "a", "job1")
  office.write(secretary, "a", "hers")
  office.write(job, "a", "garbage longer")
  if each(false, true) {
    office.act(helper, :move("a", "b"))
    expect office.undo(job).map(each => Int(each.number)) == [3, 2, 1]
    expect office.state() == "b=garbage longer" and office.undo(helper).is_empty()
  }

  expect office.undo(job).map(each => Int(each.number)) == [2, 1]
  expect office.state() == "a=hers"
  for session in [secretary, job] { expect office.undo(session).is_empty() }
  expect office.state() == ""
}

test "an adopted file's writes are reversed from the first overwrite on, even by a second undo" {
  var office = Office()
  office.write(job, "a", "ab")
  office.write(secretary, "a", "1", :offset(0))
  office.write(job, "a", "cd", :end_of_file)
  office.write(job, "a", "X", :offset(0))
  office.write(job, "a", "YY", :offset(2))
  office.write(helper, "a", "2", :offset(3))
  expect office.undo(job).map(each => each.reason)
    == [:overwritten(helper), :holds_other_work, :holds_other_work, :holds_other_work]
  expect office.state() == "a=1bc2" and office.undo(helper).is_empty()
  expect office.undo(job).map(each => Int(each.number)) == [3, 2, 1]
  expect office.state() == "a=1bcd"
}

test "a file that's adopted by an edit comes back whole, if the session removed it" {
  var office = Office()
  office.write(job, "a", "Dear Ann")
  office.write(secretary, "a", "E", :offset(5))
  office.act(job, :remove("a"))
  expect office.undo(job).map(each => each.reason) == [:holds_other_work, :holds_other_work]
  expect office.state() == "a=Dear Enn"
}

test "writes are still reversed in an older file that's been moved, and in a folder that has" {
  var office = Office([("form", "one"), ("d/", "")])
  for path in ["form", "d/letter"] { office.write(job, path, "XXXX") }
  office.act(secretary, :move("form", "keep"))
  office.act(secretary, :move("d", "e"))
  expect office.undo(job).is_empty()
  expect office.state() == "e/ keep=one"
}

test "undoing a truncation first leaves a later append in conflict, until the tail is set aside" {
  var office = Office([("a", "abcdef")])
  office.act(job, :truncate("a", 0))
  office.write(secretary, "a", "12", :end_of_file)
  for _ in 0..2 {
    expect office.undo(job).map(each => each.reason) == [:overwritten(secretary)]
    expect office.undo(secretary).map(each => each.reason) == [:other_bytes_follow]
    expect office.state() == "a=12cdef"
  }

  office.act(helper, :truncate("a", 2))
  for session in [secretary, job, helper] { expect office.undo(session).is_empty() }
  expect office.state() == "a=abcdef"
}

test "a folder that the session created stays for someone's file that has yet to go back into it" {
  var office = Office()
  office.act(job, :make_folder("d"))
  office.write(secretary, "d/a", "mine")
  office.act(job, :move("d", "old"))
  office.act(job, :remove("old"))
  office.write(secretary, "old", "new")
  expect office.undo(job) == [Conflict { number: 1, reason: :blocked(:not_empty) }]
  expect office.state() == "d/ d/a=mine old=new"
}

test "the later of two removed files gets their name back, even if it has to wait for its folder" {
  var office = Office([("d/", ""), ("d/a", "one")])
  office.act(job, :remove("d/a"))
  office.write(secretary, "d/a", "two")
  office.act(job, :move("d", "old"))
  office.act(job, :remove("old"))
  office.write(secretary, "old", "new")
  expect office.undo(job) == [Conflict { number: 1, reason: :blocked(:name_in_use) }]
  expect office.state() == "d/ d/a=two old=new"
}

test "forms go back with their folder, and not into one that has the name it was removed under" {
  var office = Office([("forms/", ""), ("forms/a", "one")])
  office.act(job, :move("forms", "old"))
  office.act(job, :remove("old"))
  office.act(secretary, :make_folder("old"))
  expect office.undo(job).is_empty()
  expect office.state() == "forms/ forms/a=one old/"
}

test "a folder that has yet to go back doesn't stand in for one that the session removed" {
  var office = Office([("forms/", ""), ("forms/a", "one"), ("new/", "")])
  office.act(job, :remove("forms"))
  office.act(job, :move("new", "forms"))
  office.write(secretary, "new", "mine")
  expect office.undo(job).map(each => Int(each.number)) == [3, 2, 1]
  office.act(secretary, :move("new", "notes"))
  expect office.undo(job).is_empty()
  expect office.state() == "forms/ forms/a=one new/ notes=mine"
}

test "a folder that has yet to go back doesn't stand in for one that someone else removed" {
  var office = Office([("d/", ""), ("d/a", "one"), ("e/", "")])
  office.act(job, :move("e", "tmp"))
  office.act(job, :move("d/a", "a"))
  office.act(secretary, :remove("d"))
  office.act(job, :move("tmp", "d"))
  office.write(secretary, "tmp", "mine")
  expect office.undo(job) == [Conflict { number: 2, reason: :blocked(:no_folder) }]
  expect office.state() == "a=one e/ tmp=mine"
}

test "a folder with a removed one's name stands in for it, wherever the two have been moved" {
  var office = Office([("p/", ""), ("p/d/", ""), ("p/d/a", "one")])
  office.act(job, :remove("p/d"))
  office.act(secretary, :move("p", "q"))
  office.act(secretary, :make_folder("q/d"))
  expect office.undo(job) == [Conflict { number: 2, reason: :blocked(:name_in_use) }]
  expect office.state() == "q/ q/d/ q/d/a=one"
}

test "a swap through a name that a stand-in has stays in conflict until that's moved" {
  var office = Office([("a", "one"), ("d/", ""), ("d/b", "two"), ("e/", "")])
  office.act(job, :remove("d"))
  office.act(job, :move("e", "d"))
  office.act(job, :move("a", "e"))
  office.act(job, :move("d", "a"))
  office.act(secretary, :make_folder("d"))
  expect office.undo(job).map(each => Int(each.number)) == [5, 4, 3, 2]
  expect office.state() == "a/ d/ d/b=two e=one"
  office.act(secretary, :move("d", "mine"))
  expect office.undo(job).is_empty()
  expect office.state() == "a=one d/ e/ mine/ mine/b=two"
}

test "a swap through the name of a file that has gone back ahead of it stays in conflict" {
  var office = Office([("b", "one"), ("d/", ""), ("d/x", "two"), ("e/", "")])
  for (from, to) in [("b", "e/a"), ("d", "b"), ("e", "d"), ("b", "e"), ("d/a", "b")] {
    office.act(job, :move(from, to))
  }

  office.act(secretary, :make_folder("d/a"))
  expect office.undo(job).map(each => Int(each.number)) == [4, 3, 2]
  expect office.state() == "b=one d/ d/a/ e/ e/x=two"
  office.act(secretary, :move("b", "aside"))
  expect office.undo(job).is_empty()
  expect office.state() == "aside=one d/ d/x=two e/ e/a/"
}

test "a hole keeps a file's size even if the session had cut that byte off before the hole was made" {
  var office = Office([("a", "abcdefg")])
  office.act(secretary, :truncate("a", 6))
  office.act(job, :truncate("a", 1))
  office.write(secretary, "a", "!", :offset(9))
  office.write(job, "a", "J", :offset(6))
  office.act(secretary, :truncate("a", 7))
  expect office.undo(job).is_empty() and office.state() == "a=abcdef."
}

test "a hole stops counting once the truncation is undone, and appended bytes never count" {
  var office = Office([("a", "ab")])
  office.write(helper, "a", "END", :offset(10))
  office.write(job, "a", "JJ", :offset(4))
  office.act(secretary, :truncate("a", 6))
  for (session, state) in [(job, "a=ab...."), (secretary, "a=ab........END"), (helper, "a=ab")] {
    expect office.undo(session).is_empty() and office.state() == state
  }

  for _ in 0..2 { office.write(job, "a", "JJJJJJ", :offset(2)) }
  office.act(secretary, :truncate("a", 6))
  expect office.undo(job).size == 2 and office.state() == "a=ab"
}

// Sets the size of the file `a`, or patches or replaces it. The file is often left with holes.
data Edit { kind: Kind, start: Size, end: Size }
type Kind = truncate | patch | replace

fn any_edit(edit rng: random.Rng) -> Edit {
  start = rng.below(8)
  Edit {
    kind: [Kind.truncate, :patch, :patch, :replace][rng.below(4)],
    start,
    end: start + 1 + rng.below(2),
  }
}

fn Office.make(edit self, session: SessionId, step: Edit) {
  match step.kind {
    :truncate => @act(session, :truncate("a", step.end))
    :patch => @write(session, "a", "x".repeat(step.end - step.start), :offset(step.start))
    :replace => @write(session, "a", "y".repeat(step.end))
  }
}

fn Office.size(self) -> Size { @tree.contents[1].size() }

test "undoing writes inside a file leaves the size that it has without them" (seed: u32) {
  var rng = random.new(seed)
  for _ in 0..200 {
    var office = Office([("a", "ab")])
    office.write(setup, "a", "END", :offset(10))
    var without_job = copy office
    for _ in 0..rng.below(8) {
      step = any_edit(edit rng)
      if rng.below(2) == 0 {
        office.make(secretary, step)
        without_job.make(secretary, step)
      } else if step.end <= without_job.size() {
        office.make(job, step)
      }
    }

    // It makes no difference whether later work is undone before the job, or after it.
    if rng.below(2) == 0 { office.write(helper, "a", "!", :end_of_file) }
    for session in [[job, helper, job], [helper, job, job]][rng.below(2)] {
      _ = office.undo(session)
    }

    expect office.size() == without_job.size()
  }
}

test "undoing the latest work gives a file back exactly, whatever was undone before" (seed: u32) {
  var rng = random.new(seed)
  for _ in 0..40 {
    var office = Office([("a", "ab")])
    for _ in 0..12 {
      session = [setup, job, secretary][rng.below(3)]
      if session != setup and rng.below(3) == 0 {
        _ = office.undo(session)
      } else {
        office.make(session, any_edit(edit rng))
      }

      before = office.state()
      for _ in 0..rng.below(4) { office.make(helper, any_edit(edit rng)) }
      expect office.undo(helper).is_empty() and office.state() == before
    }
  }
}
