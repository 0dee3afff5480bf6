// Text that's too long, or has nothing to see, is refused. The page wouldn't send it, so most of
// these post it by hand.
import calls { Edit }
import json
import test_tabs
import server/scenarios { Reply, TestClient, anonymous }
import ./classroom { Contest, Room, hand_in, next_pair }
import ./judging
import ./main { play }
import ./writing
import ./writing_tasks
import ./classes
import ./account

with scenarios

fn give_reason(judge: TestClient, task_id: Str, reason: Text) -> Reply {
  pair = next_pair(judge, task_id) else never
  fields = "\"task_id\":\"{task_id}\",\"pair_id\":\"{pair.id}\",\"stronger\":\"left\""
  judge.post("/_calls/judging/judge", "\{{fields},\"reason\":{json.encode(reason)}}")
}

fn join_as(name: Text) -> Reply {
  fields = `"email":"ed@example.com","password":"a-password"`
  anonymous().post("/_calls/account/join", "\{{fields},\"name\":{json.encode(name)}}")
}

test "a picture's stand-in is no reason by itself, and its judge keeps their pair" {
  play(() => {
    Contest { id, di, .. } = Contest.three_writers()
    pair = next_pair(di, id)
    for reason in ["\u{fffc}", "\u{fff9} \u{fffa}\u{fffb}\u{200b}"] {
      expect give_reason(di, id, reason).contains("Give a reason, in up to 1,000 characters.")
      expect di.send(Server.judging.turn(id)).pair == pair
    }

    expect give_reason(di, id, "\u{fffc}Vivid.").status() == 200
    expect di.send(Server.judging.turn(id)).progress.judged == 1
  })
}

test "a picture's stand-in is no piece by itself, though one character that can be seen is" {
  play(() => {
    room = Room()
    id = room.set_task()
    expect hand_in(room.enroll("Ann"), id, "\u{fffc}") fails e
      and e.message == "Write something, in up to 20,000 characters."
    for (name, text) in [("Bo", "雪"), ("Cy", "👍"), ("Di", "\u{fffc}Dust.")] {
      expect room.writer(name, id, text).send(Server.writing.own_piece(id)).text == text
    }
  })
}

test "nobody joins under a name that's just a picture's stand-in" {
  play(() => {
    expect join_as("\u{fffc}").contains("Enter a name of up to 100 characters.")
  })
}

test "a picture's stand-in is no name for a class, on starting or renaming one" with test_tabs {
  play(() => {
    room = Room()
    tab = room.teacher.open_tab("/")
    for (address, opening, saving) in [
      ("/", "Start a class", "Start the class"),
      ("/classes/{room.id}", "Rename", "Save"),
    ] {
      tab.visit(address)
      tab.click(opening)
      tab.type("Class name", "\u{fffc}")
      tab.click(saving)
      expect tab.is_visible("Name the class, in up to 80 characters.")
    }

    expect room.teacher.send(Server.classes.mine()).map(it => Text(it.name)) == ["Fiction"]
  })
}

test "a picture's stand-in is no title for a task, and its teacher can put that right"
    with test_tabs {
  play(() => {
    room = Room()
    tab = room.teacher.open_tab("/tasks/{room.set_task()}/edit")
    tab.type("Title", "\u{fffc}")
    tab.click("Save")
    expect tab.is_visible("Enter a title of up to 100 characters.")
    tab.type("Title", "Endings")
    tab.click("Save")
    expect tab.title().starts_with("Endings")
  })
}

// ## Every export that saves someone's words

table Entry   | longest: Int | refusal: Str {
  class_name  | 80           | "Name the class, in up to 80 characters."
  person_name | 100          | "Enter a name of up to 100 characters."
  title       | 100          | "Enter a title of up to 100 characters."
  question    | 200          | "Enter a question of up to 200 characters."
  reason      | 1_000        | "Give a reason, in up to 1,000 characters."
  prompt      | 3_000        | "Say what to write, in up to 3,000 characters."
  piece       | 20_000       | "Write something, in up to 20,000 characters."
}

// Sends the text to each export that takes such an entry, and returns their replies.
fn send_as(entry: Entry, contest: Contest, writing_id: Str, text: Text) -> List<Reply> {
  Contest { room, id, di, .. } = contest
  (teacher, quoted) = (room.teacher, json.encode(text))
  match entry {
    :piece => [di.post_call(Server.writing.hand_in(writing_id, Edit.of("", text)))]
    :reason => [give_reason(di, id, text)]
    :person_name => {
      invitation = "\{\"name\":{quoted},\"email\":\"flo@example.com\",\"role\":\"student\"}"
      [
        join_as(text),
        teacher.post("/_calls/account/rename", "\{\"name\":{quoted}}"),
        teacher.post("/_calls/people/invite", invitation),
      ]
    }
    :class_name => {
      renaming = "\{\"class_id\":\"{room.id}\",\"name\":\{\"was\":\"Fiction\",\"now\":{quoted}}}"
      [
        teacher.post("/_calls/classes/start", "\{\"name\":{quoted}}"),
        teacher.post("/_calls/classes/rename", renaming),
      ]
    }
    :title | :prompt | :question => {
      saved = teacher.post_call(Server.writing_tasks.brief_to_edit(id))
      (was, now) = (saved.body, saved.body.replace("\"{saved.text_at(entry.name)}\"", quoted))
      setting = "\{\"class_id\":\"{room.id}\",\"brief\":{now}}"
      editing = "\{\"task_id\":\"{id}\",\"change\":\{\"was\":{was},\"now\":{now}}}"
      [
        teacher.post("/_calls/writing_tasks/set", setting),
        teacher.post("/_calls/writing_tasks/update", editing),
      ]
    }
  }
}

fn expect_refused(entry: Entry, replies: [Reply]) {
  for reply in replies {
    expect 400 <= reply.status() < 500 and reply.contains(entry.refusal)
  }
}

fn expect_accepted(replies: [Reply]) {
  for reply in replies { expect reply.status() == 200 }
}

test "each kind of text is accepted at its longest, and refused when it's a character longer" {
  play(() => {
    contest = Contest.three_writers()
    writing_id = contest.room.set_task()
    for entry in Entry.all {
      longest = "é".repeat(entry.longest)
      expect_refused(entry, send_as(entry, contest, writing_id, longest + "é"))
      expect_accepted(send_as(entry, contest, writing_id, longest))
    }

    name = "é".repeat(Entry.person_name.longest)
    expect contest.room.enroll("Gus", alias: name).send(Server.account.my_name()) == name
  })
}

const blanks: List<Char> = [
  ' ', '\n', '\u{0}', '\u{85}', '\u{a0}', '\u{ad}', '\u{200b}', '\u{202e}', '\u{2800}', '\u{3164}',
  '\u{fe0f}', '\u{feff}', '\u{fff9}', '\u{fffa}', '\u{fffb}', '\u{fffc}', '\u{e0041}',
]

type Picks = List<u8> where 1 <= it.size <= 6

test "any mix of invisible characters is refused, until it has something to see" (picks: Picks) {
  set_time_limit(5m)
  play(() => {
    contest = Contest.three_writers()
    writing_id = contest.room.set_task()
    mix = picks.map(it => "{blanks[it % blanks.size]}").join("")
    for entry in Entry.all {
      for blank in ["\u{200b}", "\u{fff9}", "\u{fffa}", "\u{fffb}", "\u{fffc}", copy mix] {
        expect_refused(entry, send_as(entry, contest, writing_id, blank))
      }

      expect_accepted(send_as(entry, contest, writing_id, mix + "雪"))
    }
  })
}
