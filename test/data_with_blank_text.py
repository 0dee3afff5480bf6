#!/usr/bin/env python3
"""Starts the built server on data_with_blank_text/, which the build of commit 385a4b6 saved. That has
a task at the judging. Its title, its class's name, Ann's piece and reason, and Cy's piece and name
have nothing to see. The order here is the one that that build gave, and the sides are those picked."""
from built_server import signed_in
from saved_data import serving_copy_of
from steps import hand_to_new_colleague, share

BLANK = "\ufffc"


def order_of(teacher, task_id):
    standings = teacher.call("results/order", task_id=task_id)
    return [(row["writer"], row["text"], row["place"], row["wins"], row["comparisons"]) for row in standings]


with serving_copy_of("data_with_blank_text"):
    teacher, bo, cy, di = map(signed_in, ["admin", "bo", "cy", "di"])
    [taught], [listed] = teacher.call("classes/mine"), teacher.call("agenda/latest")
    class_id, task_id, brief = taught["id"], listed["details"]["id"], listed["details"]["brief"]
    assert taught["name"] == brief["title"] == cy.call("account/my_name") == BLANK
    order = order_of(teacher, task_id)
    assert order == [("Bo", "Bells.", 1, 2, 2), (BLANK, "\ufff9\ufffa\ufffb", 2, 1, 2), ("Ann", BLANK, 3, 0, 2)], order
    verdicts = teacher.call("results/verdicts", task_id=task_id)
    assert [(row["judge"], row["winner_side"], row["reason"]) for row in verdicts] == [
        (BLANK, "right", "Clearer."),
        ("Bo", "left", "Clearer."),
        ("Ann", "right", BLANK),
    ], verdicts

    di.call("judging/ask_for_pair", task_id=task_id)
    while pair := di.call("judging/turn", task_id=task_id).get("pair"):
        di.call("judging/judge", task_id=task_id, pair_id=pair["id"], stronger="left", reason="Vivid.")
    teacher.call("writing_tasks/update", task_id=task_id, change={"was": brief, "now": brief | {"pairs_each": 2}})
    for is_hidden in [True, False]:
        teacher.call("moderation/hide_reason", task_id=task_id, verdict_id=verdicts[2]["id"], is_hidden=is_hidden)
    share(teacher, task_id)
    reasons = sorted(outcome["reason"] for outcome in bo.call("writing/feedback", task_id=task_id))
    assert reasons == ["Clearer.", "Vivid.", "Vivid.", BLANK], reasons

    round_id = teacher.call("writing_tasks/start_round", task_id=task_id)
    cy.call("writing/hand_in", task_id=round_id, change={"was": "", "now": "Crows."})
    teacher.call("roster/change_code", class_id=class_id)
    colleague = hand_to_new_colleague(teacher, class_id, 1)
    assert colleague.call("classes/rename", class_id=class_id, name={"was": BLANK, "now": "Fiction"}) == "Fiction"
