#!/usr/bin/env python3
"""Starts the built server on data_before_rounds/, which the build of commit 07d4898 saved. That has
a task at each of the four stages, with Bo's piece withheld. In the later three, one reason is hidden
and Di's verdicts are struck out. The answers here are the ones that that build gave."""
from built_server import signed_in
from saved_data import JUDGED, UNJUDGED, serving_copy_of, states_by_title
from steps import hand_to_new_colleague

ANNS_FEEDBACK = [
    {"rival": "Crows.", "own_side": "left", "won": False},
    {"own_side": "left", "won": False, "reason": "B beats A"},
]

with serving_copy_of("data_before_rounds"):
    teacher, ann = signed_in("admin"), signed_in("ann")
    class_id = teacher.call("classes/mine")[0]["id"]
    tasks = [listed["details"] for listed in teacher.call("agenda/of_class", class_id=class_id)]
    loaded = states_by_title(tasks, teacher, ann)
    assert loaded == {
        "Left at writing": ("writing", UNJUDGED, ["Bo"], [], []),
        "Left at judging": ("judging", JUDGED, ["Bo"], ["Di"] * 3, []),
        "Left at checking": ("checking", JUDGED, ["Bo"], ["Di"] * 3, []),
        "Left at feedback": ("feedback", JUDGED, ["Bo"], ["Di"] * 3, ANNS_FEEDBACK),
    }, loaded
    assert not any(task.get("first_task_id") or task.get("round_id") for task in tasks), tasks

    # A round's box starts with what own_piece gives for its first task.
    shared_id = next(task["id"] for task in tasks if task["stage"] == "feedback")
    round_id = teacher.call("writing_tasks/start_round", task_id=shared_id)
    first_task_id = ann.call("writing_tasks/one", task_id=round_id)["first_task_id"]
    assert ann.call("writing/own_piece", task_id=first_task_id)["text"] == "Apples."
    ann.call("writing/hand_in", task_id=round_id, change={"was": "", "now": "Ripe apples."})

    # A class that was saved before there was any handing over can be handed over too.
    colleague = hand_to_new_colleague(teacher, class_id, 1)
    assert states_by_title(tasks, colleague, ann) == loaded
