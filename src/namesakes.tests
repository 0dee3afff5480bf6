// Students choose their own names, so the teacher has to be able to tell them apart without those.
import test_tabs { css }
import server/scenarios
import ./classes
import ./classroom { Room, hand_in, judge_all }
import ./main { play }

with scenarios

table Alias | written: Str {
  plain     | "Sam"
  padded    | " Sam "
  cyrillic  | "S\u{430}m"
  different | "Al"
}

test "the teacher can tell who did what, whatever they call themselves" (aliases: [Alias; 3])
    with test_tabs {
  set_time_limit(5m)
  play(() => {
    room = Room()
    id = room.set_task()
    hand_in(room.enroll("Bo", alias: aliases[0].written), id, "Bells.")
    hand_in(room.enroll("Cy", alias: aliases[1].written), id, "Crows.")
    judge = room.enroll("Ed", alias: aliases[2].written)
    room.move_to(id, :judging)
    _ = judge_all(judge, id, "CB")
    (bo, cy, ed) = ("bo@example.com", "cy@example.com", "ed@example.com")

    tab = room.teacher.open_tab("/tasks/{id}")
    expect tab.texts(css("tbody .email")) == [cy, bo]
    tab.click("Download")
    sheet = tab.downloads()[0].text()
    expect sheet.lines()[1].contains(cy) and sheet.lines()[2].contains(bo)

    tab.click(css("tbody tr:first-child .opening"))
    expect tab.texts(css("dialog .email")) == [cy, ed]
    tab.click("Close")
    tab.click("Reasons")
    expect tab.texts(css("tbody .email")) == [ed]
    tab.click("Judges")
    expect tab.texts(css("tbody .email")) == [ed]
    tab.click("Students")
    at = tab.texts(css("tbody .status")).find("Not handed in") else never
    expect tab.texts(css("tbody .email"))[at] == ed

    tab.visit("/classes/{room.id}")
    row = tab.texts(css(".roster .email")).find(ed) else never
    tab.click(css(".roster li:nth-child({row + 1}) button"))
    expect judge.send(Server.classes.mine()).is_empty()
  })
}
