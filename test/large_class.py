#!/usr/bin/env python3
"""Takes a large class through a task on the built server, with the longest pieces and reasons and
the most pairs. They all come from one address, as they would in a school, and judge at once."""
import re
from collections import Counter
from concurrent.futures import ThreadPoolExecutor
from fractions import Fraction

from built_server import LOG, PASSWORD, Person, Refusal, eventually, serving

CLASS_SIZE = 60
PAIRS_EACH = 50
SAVES_A_DAY = 5_000


def mail_lines():
    return "".join(line for line in LOG.read_text().splitlines(keepends=True) if " mail: " in line)


def sign_up(number):
    student = Person()
    account = {"name": str(number), "email": f"s{number}@example.com", "password": PASSWORD}
    student.call("account/join", **account)
    pattern = rf'"{account["email"]}": "Your code to join"\n.* mail: +(\S+)\n'
    mail = eventually(lambda: re.search(pattern, mail_lines()))
    student.call("account/join", **account, code=mail[1])
    return student


def new_colleague(admin, number):
    """Returns someone who has signed up as s{number}@example.com, and been made a teacher."""
    colleague = sign_up(number)
    account = next(row for row in admin.call("people/list") if row["name"] == str(number))
    admin.call("people/set_role", id=account["id"], role="teacher")
    return colleague


def piece_by(number):
    """Returns 2,000 words in 20,000 characters, which begin with their writer's number."""
    return f"{number:09} " + "wörterbär " * 1_999


def judge_all(student, number, task_id):
    """Returns the winner's and the loser's number for each of the student's pairs."""
    results = []
    student.call("judging/ask_for_pair", task_id=task_id)
    while pair := student.call("judging/turn", task_id=task_id).get("pair"):
        left, right = int(pair["left"][:9]), int(pair["right"][:9])
        side = "left" if (left + number) % 7 > right % 7 else "right"
        student.call("judging/judge", task_id=task_id, pair_id=pair["id"], stronger=side, reason="é" * 1_000)
        results.append((left, right) if side == "left" else (right, left))

    assert len(results) == len({frozenset(result) for result in results}) == PAIRS_EACH
    assert all(number not in result for result in results)
    return results


def set_and_close_task(teacher, students):
    class_id = teacher.call("classes/start", name="Lecture hall")
    code = teacher.call("roster/of_class", class_id=class_id)["code"]
    brief = {"title": "Epic", "prompt": "Go on.", "word_limit": 2_000, "pairs_each": PAIRS_EACH}
    task_id = teacher.call("writing_tasks/set", class_id=class_id, brief=brief)
    for number, student in enumerate(students):
        student.call("classes/join", code=code)
        student.call("writing/hand_in", task_id=task_id, change={"was": "", "now": piece_by(number)})
    teacher.call("writing_tasks/move_to", task_id=task_id, seen="writing", stage="judging")
    return task_id


def check_dealing_was_even(results):
    seen = Counter(number for result in results for number in result)
    assert all(abs(count - 2 * PAIRS_EACH) <= 2 for count in seen.values()), seen


def check_results(teacher, students, task_id, results):
    """`results` has the verdicts that aren't struck out."""
    wins = Counter(winner for winner, _ in results)
    seen = Counter(number for result in results for number in result)
    shares = [Fraction(wins[number], seen[number]) for number in range(CLASS_SIZE)]
    places = {int(row["writer"]): row["place"] for row in teacher.call("results/order", task_id=task_id)}
    marks = [verdict["is_struck"] for verdict in teacher.call("results/verdicts", task_id=task_id)]
    assert (len(marks), marks.count(False)) == (CLASS_SIZE * PAIRS_EACH, len(results))
    assert all(row["judged"] == PAIRS_EACH for row in teacher.call("results/students", task_id=task_id))
    for number, student in enumerate(students):
        assert places[number] == 1 + sum(share > shares[number] for share in shares)
        outcomes = student.call("writing/feedback", task_id=task_id)
        assert (sum(outcome["won"] for outcome in outcomes), len(outcomes)) == (wins[number], seen[number])


def check_striking(teacher, students, task_id, results):
    """The first student's verdicts are at the start of `results`."""
    judge_id = next(row["id"] for row in teacher.call("results/students", task_id=task_id) if row["name"] == "0")
    for is_struck, counted in [(True, results[PAIRS_EACH:]), (False, results)]:
        teacher.call("moderation/strike_verdicts", task_id=task_id, judge_id=judge_id, is_struck=is_struck)
        check_results(teacher, students, task_id, counted)


def check_busiest_teacher_is_served(teacher, student, task_id):
    def hide(verdict):
        teacher.call("moderation/hide_reason", task_id=task_id, verdict_id=verdict["id"], is_hidden=True)

    with ThreadPoolExecutor(4) as pool:
        list(pool.map(hide, teacher.call("results/verdicts", task_id=task_id)))
    assert {outcome.get("reason") for outcome in student.call("writing/feedback", task_id=task_id)} == {None}


def check_flood_is_stopped(teacher, pest, classmate):
    """The server keeps each save's reply for a day, even if the save changed nothing."""
    class_id = teacher.call("classes/mine")[0]["id"]
    code = teacher.call("roster/of_class", class_id=class_id)["code"]
    try:
        for _ in range(SAVES_A_DAY):
            pest.call("classes/join", code=code)
    except Refusal as refusal:
        assert refusal.status == 429, refusal
    else:
        raise AssertionError("one account's saves weren't limited")
    classmate.call("classes/join", code=code)


def hold_lesson():
    teacher = Person()
    teacher.call("account/sign_in", email="admin@example.com", password=PASSWORD)
    with ThreadPoolExecutor(CLASS_SIZE) as pool:
        students = list(pool.map(sign_up, range(CLASS_SIZE)))
        task_id = set_and_close_task(teacher, students)
        judged = pool.map(lambda number: judge_all(students[number], number, task_id), range(CLASS_SIZE))
        results = [result for by_student in judged for result in by_student]
    teacher.call("writing_tasks/move_to", task_id=task_id, seen="judging", stage="checking")
    teacher.call("writing_tasks/move_to", task_id=task_id, seen="checking", stage="feedback")
    check_dealing_was_even(results)
    check_results(teacher, students, task_id, results)
    check_striking(teacher, students, task_id, results)
    check_busiest_teacher_is_served(teacher, students[0], task_id)
    check_flood_is_stopped(teacher, students[0], students[1])


if __name__ == "__main__":
    with serving():
        hold_lesson()
