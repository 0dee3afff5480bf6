#!/usr/bin/env python3
"""Starts the built server on old_data/, which the build of commit 80e6d6e saved. That has a task at
each of its three stages. Ann, Bo and Cy wrote for all of them, and judged in the later two."""
import shutil
from pathlib import Path

from built_server import serving, signed_in

UNJUDGED = [("Ann", None, 0, 0), ("Bo", None, 0, 0), ("Cy", None, 0, 0)]
JUDGED = [("Bo", 1, 2, 2), ("Cy", 2, 1, 2), ("Ann", 3, 0, 2)]
ANNS_FEEDBACK = [
    {"rival": "Bells.", "own_side": "right", "won": False, "reason": "B beats A"},
    {"rival": "Crows.", "own_side": "right", "won": False},
]


def state_of(task, teacher, ann):
    standings = teacher.call("results/order", task_id=task["id"])
    order = [(row["writer"], row.get("place"), row["wins"], row["comparisons"]) for row in standings]
    assert not any(verdict["is_struck"] for verdict in teacher.call("results/verdicts", task_id=task["id"]))
    return task["stage"], order, ann.call("writing/feedback", task_id=task["id"])


shutil.copytree(Path(__file__).parent / "old_data", "data")
with serving():
    teacher, ann = signed_in("admin"), signed_in("ann")
    tasks = [listed["details"] for listed in teacher.call("agenda/latest")]
    loaded = {task["brief"]["title"]: state_of(task, teacher, ann) for task in tasks}
    assert loaded == {
        "Left at writing": ("writing", UNJUDGED, []),
        "Left at judging": ("judging", JUDGED, []),
        "Left at feedback": ("feedback", JUDGED, ANNS_FEEDBACK),
    }, loaded
