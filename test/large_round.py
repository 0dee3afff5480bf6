#!/usr/bin/env python3
"""Takes a large class through a task and then a round of second drafts, on the built server.
Both have the longest pieces and reasons and the most pairs. It's then handed over."""
from collections import Counter
from concurrent.futures import ThreadPoolExecutor

from built_server import serving, signed_in
from lecture_hall import CLASS_SIZE, PAIRS_EACH, check_scores, judge_all, piece_by, set_and_close_task
from steps import hand_to_new_colleague, share, sign_up


def second_draft_by(number):
    """It differs from the first only at its very end."""
    return piece_by(number)[:-2] + "n "


def judge_drafts(student, number, round_id):
    """Returns the writer's number, and whether the second draft won, for each of the student's pairs."""
    results = []
    student.call("judging/ask_for_pair", task_id=round_id)
    while pair := student.call("judging/turn", task_id=round_id).get("pair"):
        writer = int(pair["left"][:9])
        assert {pair["left"], pair["right"]} == {piece_by(writer), second_draft_by(writer)}
        second_won = number % 7 < writer % 8
        side = "left" if second_won == (pair["left"] == second_draft_by(writer)) else "right"
        student.call("judging/judge", task_id=round_id, pair_id=pair["id"], stronger=side, reason="é" * 1_000)
        results.append((writer, second_won))

    assert len(results) == len({writer for writer, _ in results} - {number}) == PAIRS_EACH
    return results


def start_and_close_round(teacher, students, task_id):
    round_id = teacher.call("writing_tasks/start_round", task_id=task_id)
    for number, student in enumerate(students):
        student.call("writing/hand_in", task_id=round_id, change={"was": "", "now": second_draft_by(number)})
    teacher.call("writing_tasks/move_to", task_id=round_id, seen="writing", stage="judging")
    return round_id


def check_results(teacher, students, round_id, results):
    seen = Counter(writer for writer, _ in results)
    wins = Counter(writer for writer, second_won in results if second_won)
    assert all(abs(seen[number] - PAIRS_EACH) <= 2 for number in range(CLASS_SIZE)), seen
    listed = teacher.call("results/verdicts", task_id=round_id)
    assert Counter((int(row["winner"]), row["winning_draft"] == "second") for row in listed) == Counter(results)
    check_scores(teacher, students, round_id, wins, seen)


with serving(), ThreadPoolExecutor(CLASS_SIZE) as pool:
    teacher, numbers = signed_in("admin"), range(CLASS_SIZE)
    students = list(pool.map(sign_up, numbers))
    task_id = set_and_close_task(teacher, students)
    list(pool.map(lambda number: judge_all(students[number], number, task_id), numbers))
    share(teacher, task_id)
    first_order = teacher.call("results/order", task_id=task_id)

    round_id = start_and_close_round(teacher, students, task_id)
    judged = pool.map(lambda number: judge_drafts(students[number], number, round_id), numbers)
    results = [result for by_student in judged for result in by_student]
    share(teacher, round_id)
    assert teacher.call("results/first_order", task_id=round_id) == first_order

    # Withholding a first draft goes through both tasks' pairs, and leaves its verdicts counting.
    teacher.call("moderation/withhold_piece", task_id=task_id, piece_id=first_order[0]["id"], is_withheld=True)
    check_results(teacher, students, round_id, results)

    [taught] = teacher.call("classes/mine")
    colleague = hand_to_new_colleague(teacher, taught["id"], CLASS_SIZE)
    assert teacher.call("classes/mine") == []
    check_results(colleague, students, round_id, results)
