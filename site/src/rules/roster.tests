import json
import unicode
import ./copies
import ./sample { sample_fair }

test "a line whose name is Name or whose role is Role is skipped as a heading, wherever it is" {
  roster = read("Ann, Vet\nNAME, Vet\nBo, role\nName Smith, Role Model", Fair(), none)
  expect roster.entries.map(entry => entry.name) == ["Ann", "Name Smith"]
  expect roster.rejects.is_empty()
}

test "a line that can't be used is kept, with the reason" {
  roster = read("Ann Lee\nIgor\tJudge\t\n, Vet\n{"x".repeat(71)}, Vet", Fair(), none)
  expect roster.entries.is_empty()
  expect roster.rejects.map(reject => reject.reason) == [
    "It has no role.",
    "It has no role.",
    "A name is needed.",
    "Keep a person’s name to 70 letters.",
  ]
}

test "someone who is listed already, or twice, is a repeat" {
  roster = read("bo yi, EXHIBITOR\nBo Yi, Vendor\nBo Yi, vendor", sample_fair(), none)
  expect roster.entries.map(entry => entry.is_repeat) == [true, false, true]
}

test "a held line names each role that its namesakes have" {
  var fair = sample_fair()
  enroll(edit fair, read("Bo Yi, Judge\nBo Yi, Judge", fair, none).entries)
  expect read("BO  YI", fair, "Vendor").entries[0].hold == :here_as(["Exhibitor", "Judge"])
}

test "adding the repeats doesn't add a held line that was pasted twice" {
  roster = read("Bo Yi, Vendor\nBo Yi, vendor", sample_fair(), none)
  var extras = Extras { has_repeats: true }
  expect roster.to_add(extras).is_empty() and roster.repeat_count(extras) == 0
  extras.held.add(roster.entries[0].identity())
  expect roster.to_add(extras).size == 2 and roster.repeat_count(extras) == 1
  extras.has_repeats = false
  expect roster.to_add(extras).size == 1
}

test "an unknown role is added once, and may go nowhere" {
  var fair = sample_fair()
  roster = read("Ann, Vet\nBen, VET\nCy, vendor", fair, none)
  expect new_roles(fair, roster.entries) == ["Vet"]
  enroll(edit fair, roster.entries)
  expect fair.passes()[10..].map(pass => "{pass.role}: {pass.zones_text()}")
    == ["Vet: no zones", "Vet: no zones", "Vendor: Main Gate, Food Court, Cash Office"]
}

test "a role that a saved fair has with extra spaces is neither added nor said to be new" {
  var fair = Fair()
  fair.add_role("Fair  Board")
  roster = read("Ann, fair board", fair, none)
  expect new_roles(fair, roster.entries).is_empty()
  enroll(edit fair, roster.entries)
  expect fair.roles.size == 1 and fair.people.size == 1
}

test "every entry becomes a person, whatever was pasted" (rows: List<(Text, Text)>) {
  var fair = Fair()
  roster = read(rows.map(((name, role)) => "{name},{role}").join("\n"), fair, none)
  enroll(edit fair, roster.entries)
  expect fair.passes().map(pass => pass.name) == roster.entries.map(entry => entry.name)
}

type Who = ann | bo | cy | di
type Job = judge | vet
type Id = Int where 0 <= it < 6

type Event =
  | paste(List<(Who, Job, Bool)>)
  | remove(Id)
  | rename(Id, Who)
  | new_season
  | reload
  | save_copy
  | open_copy(Bool)

test "by itself, a paste adds just the names that the fair has never had" (events: List<Event>) {
  var fair = Fair(), saved = Fair(), ever_listed = List<Who>()
  for event in events + [Event.paste(Who.all.map(who => (who, Job.judge, false)))] {
    match event {
      :paste(rows) => {
        var pasted = "", expected = fair.people.values().map(person => person.name)
        for (who, job, is_shouted) in rows {
          name: Text = if is_shouted { who.name.upper_ascii() } else { who.name }
          pasted += "{name}, {job.name}\n"
          if not ever_listed.has(who) { expected.push(name) }
          ever_listed.push(who)
        }

        enroll(edit fair, read(pasted, fair, none).to_add(Extras {}))
        expect fair.people.values().map(person => person.name) == expected
      }
      :remove(id) => fair.remove_person(id)
      :rename(id, who) => if fair.people.get(id) is some(person) {
        fair.set_person(id, Person { ..person, name: who.name })
        ever_listed.push(who)
      }
      :new_season => fair.forget_printing()
      :reload => fair = json.decode<Fair>(json.encode(fair))
      :save_copy => saved = fair
      :open_copy(keeps_passes) => fair = copies.opened(fair, saved, keeps_passes)
    }
  }
}

table Apostrophe | typed: Str {
  straight       | "'"
  left           | "‘"
  right          | "’"
  modifier       | "ʼ"
}

table Invisible    | typed: Str {
  soft_hyphen      | "\u{ad}"
  zero_width_space | "\u{200b}"
  joiner           | "\u{200d}"
  left_to_right    | "\u{200e}"
  embedding        | "\u{202a}"
  end_of_embedding | "\u{202c}"
  word_joiner      | "\u{2060}"
  isolate          | "\u{2066}"
  variation        | "\u{fe0f}"
  byte_order_mark  | "\u{feff}"
}

// These are different people, though they differ by little.
table Neighbor  | written: Str {
  apostrophe    | "Rene\u{301} O'Neil"
  no_apostrophe | "Rene\u{301} ONeil"
  spaced        | "Rene\u{301} O Neil"
  no_accent     | "Rene O'Neil"
}

// One of the ways to type a name that all read the same.
data Spelling { apostrophe: Apostrophe, marks: [(u8, Invisible?); 3], is_shouted: Bool }

fn Spelling.of_name(self, who: Neighbor) -> Text {
  var pieces = who.written.replace("'", @apostrophe.typed).chars.map(c => "{c}")
  for (at, mark) in @marks {
    pieces.insert(Int(at) % (pieces.size + 1), mark?.typed else "")
  }

  if @is_shouted { unicode.upper(pieces.join("")) } else { pieces.join("") }
}

type Whereabouts = listed | removed | earlier_line

test "however two names are typed, a paste takes them as one just when they read the same" (
  first: Neighbor,
  before: Spelling,
  now: Spelling,
  whereabouts: Whereabouts,
) {
  var fair = Fair(), earlier = ""
  role = fair.add_role("Vet")
  if whereabouts is :earlier_line {
    earlier = "{before.of_name(first)}, Vet\n"
  } else {
    enroll(edit fair, read("{before.of_name(first)}, Vet", fair, none).entries)
    if whereabouts is :removed { fair.remove_person(role + 1) }
  }

  for second in Neighbor.all {
    typed = now.of_name(second)
    entry = read("{earlier}{typed}, Vet", fair, none).entries.last() else panic("it was left out")
    expect entry.is_repeat == (second == first and whereabouts is not :removed)
    expect entry.hold
      == if second == first and whereabouts is :removed {
        some(Hold.no_longer_listed)
      } else {
        none
      }

    // The name is kept as it was typed. A byte order mark is part of a file, and not of a name.
    expect entry.name == typed.replace("\u{feff}", "")
  }
}
