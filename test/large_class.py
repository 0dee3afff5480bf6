#!/usr/bin/env python3
"""Takes a large class through a task on the built server, with the longest pieces and reasons and
the most pairs. They all come from one address, as they would in a school, and judge at once."""
from collections import Counter
from concurrent.futures import ThreadPoolExecutor

from built_server import Refusal, serving, signed_in
from lecture_hall import CLASS_SIZE, PAIRS_EACH, check_scores, judge_all, set_and_close_task
from steps import share, sign_up

SAVES_A_DAY = 5_000


def check_dealing_was_even(results):
    seen = Counter(number for result in results for number in result)
    assert all(abs(count - 2 * PAIRS_EACH) <= 2 for count in seen.values()), seen


def check_results(teacher, students, task_id, results):
    """`results` has the verdicts that aren't struck out."""
    wins = Counter(winner for winner, _ in results)
    seen = Counter(number for result in results for number in result)
    marks = [verdict["is_struck"] for verdict in teacher.call("results/verdicts", task_id=task_id)]
    assert (len(marks), marks.count(False)) == (CLASS_SIZE * PAIRS_EACH, len(results))
    check_scores(teacher, students, task_id, wins, seen)


def check_striking(teacher, students, task_id, results):
    """The first student's verdicts are at the start of `results`."""
    judge_id = next(row["id"] for row in teacher.call("results/students", task_id=task_id) if row["name"] == "0")
    for is_struck, counted in [(True, results[PAIRS_EACH:]), (False, results)]:
        teacher.call("moderation/strike_verdicts", task_id=task_id, judge_id=judge_id, is_struck=is_struck)
        check_results(teacher, students, task_id, counted)


def check_busiest_teacher_is_served(teacher, student, task_id):
    def hide(verdict):
        teacher.call("moderation/hide_reason", task_id=task_id, verdict_id=verdict["id"], is_hidden=True)

    with ThreadPoolExecutor(4) as pool:
        list(pool.map(hide, teacher.call("results/verdicts", task_id=task_id)))
    assert {outcome.get("reason") for outcome in student.call("writing/feedback", task_id=task_id)} == {None}


def check_flood_is_stopped(teacher, pest, classmate):
    """The server keeps each save's reply for a day, even if the save changed nothing."""
    class_id = teacher.call("classes/mine")[0]["id"]
    code = teacher.call("roster/of_class", class_id=class_id)["code"]
    try:
        for _ in range(SAVES_A_DAY):
            pest.call("classes/join", code=code)
    except Refusal as refusal:
        assert refusal.status == 429, refusal
    else:
        raise AssertionError("one account's saves weren't limited")
    classmate.call("classes/join", code=code)


def hold_lesson():
    teacher = signed_in("admin")
    with ThreadPoolExecutor(CLASS_SIZE) as pool:
        students = list(pool.map(sign_up, range(CLASS_SIZE)))
        task_id = set_and_close_task(teacher, students)
        judged = pool.map(lambda number: judge_all(students[number], number, task_id), range(CLASS_SIZE))
        results = [result for by_student in judged for result in by_student]
    share(teacher, task_id)
    check_dealing_was_even(results)
    check_results(teacher, students, task_id, results)
    check_striking(teacher, students, task_id, results)
    check_busiest_teacher_is_served(teacher, students[0], task_id)
    check_flood_is_stopped(teacher, students[0], students[1])


with serving():
    hold_lesson()
