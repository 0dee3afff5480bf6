// Follows "A first lesson" in README.md, through the page. If this has to change, so does that.
import test_tabs { BrowserTab, css, open_tab }
import server/scenarios { wait }
import ./account { join_by_form, sign_in_by_form }
import ./main { play }
import ./screens { column, names_in }

with scenarios, test_tabs

table Pupil | title: Str | piece: Str | prefers: Str | reason: Str {
  ann       | "Ann"      | "Apples."  | "Bells."     | "I can hear it."
  bo        | "Bo"       | "Bells."   | "Crows."     | "It's darker."
  cy        | "Cy"       | "Crows."   | "Bells."     | "It rings."
}

fn click_each(tab: BrowserTab, labels: [Str]) {
  for label in labels {
    wait(1s)
    tab.click(label)
  }
}

test "README.md's first lesson goes as it says" {
  set_time_limit(2m)
  play(() => {
    (teacher, students) = (open_tab("/"), open_tab("/", browser: "private"))
    sign_in_by_form(teacher, "admin", "a-password")
    teacher.click("Start a class")
    teacher.type("Class name", "Fiction")
    teacher.click("Start the class")
    code = copy teacher.texts(css(".class-code"))[0]

    teacher.click("Set a task")
    teacher.type("Title", "Openings")
    teacher.type("What should they write?", "Begin a story.")
    teacher.click("Set the task")

    for pupil in Pupil.all {
      join_by_form(students, pupil.title)
      students.type("Class code", code)
      click_each(students, ["Join the class", "Openings"])
      students.type("Your piece", pupil.piece)
      click_each(students, ["Hand it in", "Sign out"])
    }

    click_each(teacher, ["Close the writing", "Start the judging"])
    for pupil in Pupil.all {
      sign_in_by_form(students, pupil.title, "a-password")
      click_each(students, ["Openings", "Show me a pair"])
      is_a = students.texts(css(".contender .prose"))[0] == pupil.prefers
      students.click(if is_a { "A is stronger" } else { "B is stronger" })
      students.type("Why is it stronger?", pupil.reason)
      click_each(students, ["Send my verdict", "Sign out"])
    }

    click_each(teacher, ["End the judging", "Start the checking", "Reasons"])
    expect column(teacher, 4) == ["It rings.", "It's darker.", "I can hear it."]
    click_each(teacher, ["Share the feedback", "Share it", "The order"])
    expect column(teacher, 1) == ["1", "2", "3"] and names_in(teacher, 2) == ["Bo", "Cy", "Ann"]
    expect column(teacher, 3) == ["Bells.", "Crows.", "Apples."]
    expect column(teacher, 4) == ["2 of 2", "1 of 2", "0 of 2"]
    expect column(teacher, 5) == ["100%", "50%", "0%"]

    sign_in_by_form(students, "Cy", "a-password")
    students.click("Openings")
    expect students.is_visible("Readers preferred yours in 1 of 2 comparisons")
    expect students.texts(css(".rival :is(.prose, strong, q)")) == [
      "Apples.", "A reader preferred yours", "It's darker.",
      "Bells.", "A reader preferred this rival", "I can hear it.",
    ]
  })
}
