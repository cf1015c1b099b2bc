// Saved text that's been damaged mustn't load as something that nobody saved.
import sim
import totals { LoadError, Range, Sequence }
import ./helpers { id, next_id, offer, reloaded, the_three, three_in_layout_1, three_saved }

fn is_the_same(a: Sequence, b: Sequence) -> Bool {
  a.reports() == b.reports() and next_id(a) == next_id(b)
}

// What's left if one text is written over another, and that stops after some bytes.
fn overwritten(under: Str, over: Str, size: Size) -> Text {
  concat([over.bytes.first_items(size), under.bytes[min(size, under.size)..]]).utf8_lossy()
}

test "a text that's partly written over an older one fails to load, or is one of the two" {
  before = the_three()
  var after = copy before
  _ = after.revise([id(3)], [offer(5, 7, 25, "note")])
  expect after.total(Range(0, 14)) == 140

  (first, second) = (each(before.save(), three_in_layout_1), after.save())
  for place in 0..=max(first.size, second.size) {
    loaded = Sequence.load(overwritten(first, second, place)) catch _ { continue }
    expect is_the_same(loaded, before) or is_the_same(loaded, after)
  }
}

test "a changed number, label, id or count of ids fails to load as changed" {
  (was, now) = each(
    ("= 70", "= 7"),
    ("= 70", "= 71"),
    ("landlord", "landlady"),
    ("given: 3", "given: 4"),
    ("5..14", "5..15"),
    ("layout 2", "layout 1"),
    ("checksum ", "checksum 1"),
  )
  days = each(the_three(), Sequence.load(three_in_layout_1))
  expect Sequence.load(days.save().replace(was, now)) fails LoadError { line: 6, problem: :changed }
}

test "a changed id fails to load as changed" {
  var days = the_three()
  _ = days.withdraw(id(2))
  expect Sequence.load(days.save().replace("id 3", "id 2")) fails LoadError {
    line: 5,
    problem: :changed,
  }
}

test "a new text with the end line of layout 1 says that it was changed" {
  expect Sequence.load(three_in_layout_1.replace("layout 1", "layout 2")) fails LoadError(error)
    and "{error}"
      == "line 6: the text has been changed since it was saved, as its checksum doesn't match"
}

test "a lost character or a wrong digit anywhere fails to load, or does no harm" {
  text = the_three().save()
  for at, c in text.bytes {
    for patch in if c.is_digit() { "0 1 2 3 4 5 6 7 8 9 ".split(' ').list() } else { [""] } {
      loaded = Sequence.load(text[..at] + patch + text[at + 1..]) catch _ { continue }
      expect is_the_same(loaded, the_three())
    }
  }
}

test "a text in layout 1 still loads, with no checksum to show a change" {
  expect is_the_same(Sequence.load(three_in_layout_1), the_three())
  expect Sequence.load(three_in_layout_1.replace("= 70", "= 7")).total(Range(0, 14)) == 50
}

test "a damaged text is refused at or after the damage, or still has all its reports" (
  noise: Text,
) {
  saved = each(three_saved, three_in_layout_1)
  start = Sim.below(saved.size)
  end = min(start + Sim.below(4), saved.size)
  text = saved[..start] + sim.one_of([noise, "", "1", "-", "\n", "\""]) + saved[end..]
  days = Sequence.load(text) catch error {
    expect saved[..start].count("\n") < error.line <= text.count("\n") + 1
    return
  }

  expect days.reports().size == 3 and reloaded(days).reports() == days.reports()
}

// Adds a few reports, and may withdraw one. Small numbers make texts of much the same shape.
fn after_some_edits(take days: Sequence, label: Str) -> Sequence {
  for _ in 0..1 + Sim.below(3) {
    start = Sim.below(40) - 10
    source = sim.one_of([label, "bill", "a (b)\n"])
    _ = days.add(Range(start, start + Sim.below(20)), Sim.below(200) - 50, source) catch _ {
      continue
    }
  }

  _ = days.withdraw(id(Sim.below(8)))
  days
}

// Replaces a stretch of a text by nothing, by noise or by another stretch of it.
fn damaged(text: Str, noise: Str) -> Text {
  chars = text.char_list()
  (start, from) = (Sim.below(chars.size + 1), Sim.below(chars.size + 1))
  end = min(start + sim.one_of([0, 1, 1, 2, Sim.below(40)]), chars.size)
  copied = Text.from_chars(chars[from..].first_items(sim.one_of([1, end - start])))
  patch = sim.one_of(["", "{Sim.below(10)}", "-", "\n", "\r", "\"", noise, copied])
  Text.from_chars(chars[..start]) + patch + Text.from_chars(chars[end..])
}

test "any damaged text fails to load, or loads exactly as it was saved" (label: Text, noise: Text) {
  days = after_some_edits(Sequence(), label)
  text = sim.one_of([days.save(), days.save().replace("\n", "\r\n")])
  for _ in 0..30 {
    once = damaged(text, noise)
    loaded = Sequence.load(sim.one_of([once, damaged(once, noise)])) catch _ { continue }
    expect is_the_same(loaded, days)
  }
}

test "any mix of two saved texts fails to load, or is one of the two" (label: Text) {
  before = after_some_edits(Sequence(), label)
  after = after_some_edits(before, label)
  (first, second) = (before.save(), after.save())
  for place in 0..=second.size {
    // Either a write in place has stopped, or just its first part has missed the disk.
    for torn in [overwritten(first, second, place), overwritten(second, first, place)] {
      loaded = Sequence.load(torn) catch _ { continue }
      expect is_the_same(loaded, before) or is_the_same(loaded, after)
    }
  }
}
