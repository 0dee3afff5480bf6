#!/usr/bin/env python3
"""Starts the built server on data_before_rounds/, which the build of commit 07d4898 saved. That has
a task at each of the four stages, with Bo's piece withheld. In the later three, one reason is hidden
and Di's verdicts are struck out. The answers here are the ones that that build gave."""
import shutil
from pathlib import Path

from built_server import serving, signed_in
from large_class import new_colleague

UNJUDGED = [("Ann", None, 0, 0), ("Bo", None, 0, 0), ("Cy", None, 0, 0)]
JUDGED = [("Bo", 1, 2, 2), ("Cy", 2, 1, 2), ("Ann", 3, 0, 2)]
ANNS_FEEDBACK = [
    {"rival": "Crows.", "own_side": "left", "won": False},
    {"own_side": "left", "won": False, "reason": "B beats A"},
]


def state_of(task, teacher, ann):
    standings = teacher.call("results/order", task_id=task["id"])
    assert [row["writer"] for row in standings if row["is_withheld"]] == ["Bo"]
    order = [(row["writer"], row.get("place"), row["wins"], row["comparisons"]) for row in standings]
    struck = [row["judge"] for row in teacher.call("results/verdicts", task_id=task["id"]) if row["is_struck"]]
    return task["stage"], order, struck, ann.call("writing/feedback", task_id=task["id"])


shutil.copytree(Path(__file__).parent / "data_before_rounds", "data")
with serving():
    teacher, ann = signed_in("admin"), signed_in("ann")
    class_id = teacher.call("classes/mine")[0]["id"]
    tasks = [listed["details"] for listed in teacher.call("agenda/of_class", class_id=class_id)]
    loaded = {task["brief"]["title"]: state_of(task, teacher, ann) for task in tasks}
    assert loaded == {
        "Left at writing": ("writing", UNJUDGED, [], []),
        "Left at judging": ("judging", JUDGED, ["Di"] * 3, []),
        "Left at checking": ("checking", JUDGED, ["Di"] * 3, []),
        "Left at feedback": ("feedback", JUDGED, ["Di"] * 3, ANNS_FEEDBACK),
    }, loaded
    assert not any(task.get("first_task_id") or task.get("round_id") for task in tasks), tasks

    # A round's box starts with what own_piece gives for its first task.
    shared_id = next(task["id"] for task in tasks if task["stage"] == "feedback")
    round_id = teacher.call("writing_tasks/start_round", task_id=shared_id)
    first_task_id = ann.call("writing_tasks/one", task_id=round_id)["first_task_id"]
    assert ann.call("writing/own_piece", task_id=first_task_id)["text"] == "Apples."
    ann.call("writing/hand_in", task_id=round_id, change={"was": "", "now": "Ripe apples."})

    # A class that was saved before there was any handing over can be handed over too.
    colleague = new_colleague(teacher, 1)
    teacher.call("classes/hand_over", class_id=class_id, email="s1@example.com")
    assert {task["brief"]["title"]: state_of(task, colleague, ann) for task in tasks} == loaded
